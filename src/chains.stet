// Byte strings of any length, each kept in a chain of pages and known by its first page.
//
// Page 0 is the header, and the last pages are the ledger. Every other page has the number of the
// next page in its chain (8 bytes), the size of its part of the string (2 bytes), and that part.
// The free pages are a chain too.
import bytes { Bytes }
import ./damage { Damaged }
import ./ledger { Ledger }
import ./page_file { PageFile }
import ./store_folder { StoreFolder, page_size }

const magic = "rowdiff 1\n"
const link_size = 10

// How long a string can be and still take just one page.
pub const page_room = page_file.body_size - link_size

// No chain has the header in it, so its number can stand for the end of one.
const no_page = 0

// Its `page_count` is of the pages before the ledger, and keeps the name that it was saved under.
data Header { page_count: Size, first_free: Size = no_page, ledger_seal: u32? = none }
Header is Bytes

data Link { next: Size, part: List<u8> }

pub type Chains { pages: PageFile, ledger: Ledger, first_free: Size }

pub data FileUsage { file_bytes: Int, free_bytes: Int }

fn header_body(listed: Ledger, first_free: Size) -> List<u8> {
  header = Header {
    page_count: listed.pages_before_ledger(),
    first_free,
    ledger_seal: listed.seal(),
  }

  magic.bytes + bytes.encode(header)
}

fn link_body(next: Size, part: [u8]) -> List<u8> {
  require part.size <= page_room

  concat([u64(next).le_bytes(), u16(part.size).le_bytes(), part])
}

fn parse_link(body: [u8]) -> Link? {
  next = try Size.of(try body.le64(0))
  Link { next, part: try body.slice(link_size, link_size + Int(try body.le16(8))) }
}

// Makes a store that has these short strings, at pages 1, 2 and so on.
pub fn create(folder: Path, strings: [List<u8>]) {
  links = strings.map(string => link_body(no_page, string))
  var listed = Ledger()
  for at, body in links { listed.note(at + 1, body) }
  page_file.create(folder, [header_body(listed, no_page)] + links + listed.bodies())
}

fn read_header(pages: PageFile) -> Header {
  body = pages.read(0)
  if not body.starts_with(magic) { fail Damaged { problem: "the file isn't in this format" } }
  var at = magic.size
  bytes.try_decode_at<Header>(body, edit at)
    else fail Damaged { problem: "the header can't be read" }
}

// Fails unless every page is sound, and is from the same commit as the header.
fn check_one_commit(pages: PageFile) {
  header = read_header(pages)
  listed = ledger.load(pages, header.page_count, header.ledger_seal)
  for number in 1..listed.pages_before_ledger() { _ = listed.read(pages, number) }
}

pub fn open(take folder: StoreFolder) -> Chains {
  pages = page_file.open(folder, check_one_commit)
  header = read_header(pages)
  listed = ledger.load(pages, header.page_count, header.ledger_seal)
  Chains { pages, ledger: listed, first_free: header.first_free }
}

fn Chains.write_header_and_ledger(edit self) {
  @pages.write(0, header_body(@ledger, @first_free))
  for at, body in @ledger.bodies() { @pages.write(@pages_before_ledger() + at, body) }
}

pub fn Chains.commit(take self) {
  @write_header_and_ledger()
  (take @pages).commit()
}

pub fn Chains.pages_before_ledger(self) -> Size { @ledger.pages_before_ledger() }

fn Chains.link(self, number: Size) -> Link {
  body = @ledger.read(@pages, number)
  parse_link(body) else fail Damaged { problem: "page {number} isn't in a chain" }
}

fn Chains.set_link(edit self, number: Size, next: Size, part: [u8]) {
  body = link_body(next, part)
  @pages.write(number, body)
  @ledger.note(number, body)
}

fn Chains.walk(self, first: Size, visit: fn(Size, [u8])) {
  var number = first
  for _ in 0..@pages_before_ledger() {
    if number == no_page { return }
    link = @link(number)
    visit(number, link.part)
    number = link.next
  }

  fail Damaged { problem: "the chain at page {first} has no end" }
}

pub fn Chains.read(self, first: Size) -> List<u8> {
  var string = List<u8>()
  @walk(first, (_, part) => string.extend(part))
  string
}

pub fn Chains.pages_of(self, first: Size) -> List<Size> {
  var numbers = List<Size>()
  @walk(first, (number, _) => numbers.push(number))
  numbers
}

pub fn Chains.free_pages(self) -> List<Size> { @pages_of(@first_free) }

pub fn Chains.file_usage(self) -> FileUsage {
  FileUsage {
    file_bytes: @pages.page_count * page_size,
    free_bytes: @free_pages().size * page_size,
  }
}

// Starts a chain that holds an empty string. The file only grows if no page is free.
pub fn Chains.add(edit self) -> Size {
  var number = @pages_before_ledger()
  if @first_free != no_page {
    number = @first_free
    @first_free = @link(number).next
  }

  @set_link(number, no_page, [])
  number
}

fn Chains.free_page(edit self, number: Size) {
  @set_link(number, @first_free, [])
  @first_free = number
}

pub fn Chains.free(edit self, first: Size) {
  for number in reverse @pages_of(first) { @free_page(number) }
}

fn pages_needed(string: [u8]) -> Size { max(string.size.ceil_div(page_room), 1) }

// Replaces a chain's string, and adds or frees pages to fit.
pub fn Chains.write(edit self, first: Size, string: [u8]) {
  needed = pages_needed(string)
  var numbers = @pages_of(first)
  while numbers.size < needed { numbers.push(@add()) }
  for number in reverse numbers[needed..] { @free_page(number) }
  for i in 0..needed {
    next = if i + 1 < needed { numbers[i + 1] } else { no_page }
    @set_link(numbers[i], next, string[i * page_room..].first_items(page_room))
  }
}

// What `pages_before_ledger` would be with just these strings.
pub fn pages_to_hold(strings: [List<u8>]) -> Size {
  1 + strings.sum(string => pages_needed(string))
}

// Leaves the file with just these strings, at pages 1, 2 and so on, and with no free pages.
pub fn Chains.replace(edit self, strings: [List<u8>]) {
  @pages.clear()
  @ledger = Ledger()
  @first_free = no_page
  @write_header_and_ledger()
  for _ in strings { _ = @add() }
  for at, string in strings { @write(at + 1, string) }

  // The file's size counts the ledger.
  @write_header_and_ledger()
}
