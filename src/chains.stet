// Byte strings of any length, each kept in a chain of pages and known by its first page.
//
// Page 0 is the header. Every other page has the number of the next page in its chain (8 bytes),
// the size of its part of the string (2 bytes), and that part. The free pages are a chain too.
import bytes { Bytes }
import ./damage { Damaged }
import ./page_file { Access, PageFile }

const magic = "rowdiff 1\n"
const link_size = 10

// How long a string can be and still take just one page.
pub const page_room = page_file.body_size - link_size

// No chain has the header in it, so its number can stand for the end of one.
const no_page = 0

data Header { page_count: Size, first_free: Size = no_page }
Header is Bytes

data Link { next: Size, part: List<u8> }

pub type Chains { pages: PageFile, first_free: Size }

fn header_body(header: Header) -> List<u8> { magic.bytes + bytes.encode(header) }

fn link_body(next: Size, part: [u8]) -> List<u8> {
  require part.size <= page_room

  concat([u64(next).le_bytes(), u16(part.size).le_bytes(), part])
}

fn parse_link(body: [u8]) -> Link? {
  next = try Size.of(try body.le64(0))
  Link { next, part: try body.slice(link_size, link_size + Int(try body.le16(8))) }
}

// Makes a store that has these short strings, at pages 1, 2 and so on.
pub fn create(folder: Path, strings: [List<u8>]) {
  var bodies: List<List<u8>> = [header_body(Header { page_count: strings.size + 1 })]
  for string in strings { bodies.push(link_body(no_page, string)) }
  page_file.create(folder, bodies)
}

pub fn open(folder: Path, access: Access) -> Chains {
  pages = page_file.open(folder, access)
  body = pages.read(0)
  var at = magic.size
  header = bytes.try_decode_at<Header>(body, edit at)
  if not body.starts_with(magic) { fail Damaged { problem: "the file isn't in this format" } }
  Header { page_count, first_free } = header
    else fail Damaged { problem: "the header can't be read" }
  if page_count != pages.page_count {
    fail Damaged { problem: "the file has {pages.page_count} pages, and should have {page_count}" }
  }

  Chains { pages, first_free }
}

pub fn Chains.commit(take self) {
  header = Header { page_count: @pages.page_count, first_free: @first_free }
  @pages.write(0, header_body(header))
  (take @pages).commit()
}

pub fn Chains.page_count(self) -> Size { @pages.page_count }

fn Chains.link(self, number: Size) -> Link {
  parse_link(@pages.read(number)) else fail Damaged { problem: "page {number} isn't in a chain" }
}

fn Chains.walk(self, first: Size, visit: fn(Size, [u8])) {
  var number = first
  for _ in 0..@pages.page_count {
    if number == no_page { return }
    link = @link(number)
    visit(number, link.part)
    number = link.next
  }

  fail Damaged { problem: "the chain at page {first} has no end" }
}

pub fn Chains.read(self, first: Size) -> List<u8> {
  var string = List<u8>()
  @walk(first, (_, part) => string.extend(part))
  string
}

pub fn Chains.pages_of(self, first: Size) -> List<Size> {
  var numbers = List<Size>()
  @walk(first, (number, _) => numbers.push(number))
  numbers
}

pub fn Chains.free_pages(self) -> List<Size> { @pages_of(@first_free) }

// Starts a chain that holds an empty string. The file only grows if no page is free.
pub fn Chains.add(edit self) -> Size {
  var number = @pages.page_count
  if @first_free != no_page {
    number = @first_free
    @first_free = @link(number).next
  }

  @pages.write(number, link_body(no_page, []))
  number
}

fn Chains.free_page(edit self, number: Size) {
  @pages.write(number, link_body(@first_free, []))
  @first_free = number
}

pub fn Chains.free(edit self, first: Size) {
  for number in reverse @pages_of(first) { @free_page(number) }
}

// Replaces a chain's string, and adds or frees pages to fit.
pub fn Chains.write(edit self, first: Size, string: [u8]) {
  needed = max(string.size.ceil_div(page_room), 1)
  var numbers = @pages_of(first)
  while numbers.size < needed { numbers.push(@add()) }
  for number in reverse numbers[needed..] { @free_page(number) }
  for i in 0..needed {
    next = if i + 1 < needed { numbers[i + 1] } else { no_page }
    @pages.write(numbers[i], link_body(next, string[i * page_room..].first_items(page_room)))
  }
}
