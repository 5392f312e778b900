// A file of numbered pages, whose changes are made all together or not at all.
//
// A store is a folder with the file `pages` in it. Changes wait in memory until `commit`, which
// saves the pages' old contents as `journal`, writes the new ones in place, and removes the
// journal. That removal is the moment at which the change happens: as long as a journal is there,
// readers take its pages in place of the file's, and the next writer puts them back.
//
// A change that shortens the file takes one more step, which `cut` explains. This module decides
// what is written and in what order, and store_folder.stet does the writing.
import bytes { Bytes }
import crc
import io
import ./damage { Damaged }
import ./store_folder { Replaced, StoreFolder, page_size }

const checksum_size = 4

// What a page holds, apart from its checksum.
pub const body_size = page_size - checksum_size

// The file as it was before a change: its size, and the pages that the change overwrites.
data Journal { page_count: Size, originals: Map<Size, List<u8>> = Map() }
Journal is Bytes

pub type PageFile {
  folder: StoreFolder,
  // What the file holds as of the last commit. For a reader, that includes a journal's pages.
  committed: Journal,
  changed: Map<Size, List<u8>> = Map(),
  pub readonly page_count: Size,
}

// The checksum covers the page's number too, so a page that's in the wrong place is noticed.
fn checksum(number: Size, body: [u8]) -> u32 {
  crc.crc32c(crc.crc32c(0, u64(number).le_bytes()), body)
}

fn sealed(number: Size, body: [u8]) -> List<u8> {
  require body.size <= body_size

  var page = copy body
  page.grow_to(body_size, 0)
  page.put_le32(checksum(number, page))
  page
}

// The next command accepts these bytes, and reads them as this journal.
spec fn spells_journal(saved: [u8], journal: Journal) -> Bool {
  end = saved.size - checksum_size
  end >= 0
    and bytes.spells(saved[..end], journal)
    and saved[end..] == crc.crc32c(0, saved[..end]).le_bytes()
    and is_well_formed(journal)
}

spec fn is_well_formed(journal: Journal) -> Bool {
  every number, page in journal.originals { number < journal.page_count and page.size == page_size }
}

// A file with these contents has this page at this number.
spec fn has_page(contents: [u8], number: Int, page: [u8]) -> Bool {
  page.size == page_size and appears_at(contents, page, number * page_size)
}

fn encode_journal(journal: Journal) -> List<u8> {
  claim if is_well_formed(journal) { spells_journal(result, journal) }

  var saved = bytes.encode(journal)
  saved.put_le32(crc.crc32c(0, saved))
  saved
}

fn decode_journal(saved: [u8]) -> Journal? {
  claim every written: Journal {
    if spells_journal(saved, written) { result == written }
  }

  end = saved.size - checksum_size
  if end < 0 or saved.load_le32(end) != crc.crc32c(0, saved[..end]) { return none }
  journal = try bytes.try_decode<Journal>(saved[..end])
  if journal.originals.any(
    (number, page) => number >= journal.page_count or page.size != page_size
  ) {
    return none
  }

  journal
}

fn read_journal(folder: StoreFolder) -> Journal? {
  // It's the journal that a commit saved, and is none only if there's no such file.
  claim before io.Folder.read(_, name, _) { name == store_folder.journal_name }
  claim if succeeds and result is none { io.Folder.read failed io.Error { reason: :missing, .. } }
  claim if succeeds and result is some(journal) {
    any io.Folder.read(_, _, _) returned saved {
      every written: Journal {
        if spells_journal(saved, written) { journal == written }
      }
    }
  }

  decode_journal(try folder.read_journal())
    else fail Damaged { problem: "the journal can't be read" }
}

// Makes a store whose first pages have these bodies.
pub fn create(folder: Path, bodies: [List<u8>]) {
  var contents = List<u8>()
  for number, body in bodies { contents.append(sealed(number, body)) }
  store_folder.create(folder, contents)
}

// A journal may be left beside pages that it wasn't made for, such as a restored backup's, and
// would ruin them. So `check_undone` is first shown the file as it would be, and can fail.
pub fn open(
  take folder: StoreFolder,
  check_undone: fn(PageFile) fails Damaged | Replaced | io.Error,
) -> PageFile {
  // A journal that's there is never ignored: a reader uses its pages, and a writer puts them back.
  claim if succeeds {
    any read_journal(_) returned found {
      if found is some(journal) {
        result.page_count == journal.page_count
          and if folder.access is :read_only {
            result.committed.originals == journal.originals
          } else {
            any roll_back(_, undone) returned _ { undone == journal }
          }
      }
    }
  }

  claim if succeeds and folder.access is :writable { result.committed.originals.is_empty() }

  size = folder.pages.size()
  found = read_journal(folder)
  is_writer = folder.access is :writable
  committed = found else Journal { page_count: size / page_size }
  if committed.page_count > size / page_size { fail Damaged { problem: "the file is cut short" } }

  var pages = PageFile { folder, page_count: committed.page_count, committed }
  if found is some(journal) and is_writer {
    check_undone(pages)
    roll_back(edit pages.folder, journal)
    pages.committed.originals.clear()
  }

  pages
}

fn roll_back(edit folder: StoreFolder, journal: Journal) {
  claim before StoreFolder.write_pages(_, pages) { pages == journal.originals }
  claim before StoreFolder.remove_journal(_) {
    StoreFolder.write_pages returned _
      and any io.File.resize(_, size) returned _ { size == journal.page_count * page_size }
  }

  claim if succeeds { StoreFolder.remove_journal returned _ }

  folder.put_back(journal.originals, journal.page_count)
  folder.remove_journal()
}

fn PageFile.committed_page(self, number: Size) -> List<u8> {
  claim if succeeds and @committed.originals.is_empty() { result.size == page_size }
  claim if @committed.originals.get(number) is some(page) { succeeds and result == page }

  if @committed.originals.get(number) is some(page) { return page }
  @folder.read_page(number)
}

// Returns a page's body, padded with zeros.
pub fn PageFile.read(self, number: Size) -> List<u8> {
  claim if succeeds
      and not @changed.has(number)
      and @committed.originals.get(number) is some(original) {
    result.is_prefix_of(original) and result.size == body_size
  }

  if number >= @page_count { fail Damaged { problem: "page {number} is missing" } }
  if @changed.get(number) is some(page) { return page[..body_size] }

  var page = @committed_page(number)
  if page.load_le32(body_size) != checksum(number, page[..body_size]) {
    fail Damaged { problem: "page {number} fails its checksum" }
  }

  page.truncate(body_size)
  page
}

// Replaces a page, or adds one just past the end.
pub fn PageFile.write(edit self, number: Size, body: [u8]) {
  require number <= @page_count, body.size <= body_size

  @changed[number] = sealed(number, body)
  if number == @page_count { @page_count += 1 }
}

// Leaves the file with no pages, so that it can be written afresh.
pub fn PageFile.clear(edit self) {
  @changed.clear()
  @page_count = 0
}

// Makes the changes durable, and lets the next command have its turn.
pub fn PageFile.commit(take self) {
  // Nothing is written in place until a journal is saved that has every page it overwrites. It's
  // saved durably, where the next command looks for it, and in a form that the next command reads.
  claim before StoreFolder.write_pages(_, pages) {
    last encode_journal(undo) returned saved
      and (any StoreFolder.save_journal(_, contents) returned _ { contents == saved })
      and undo.page_count == @committed.page_count
      and (every number, _ in pages { number >= undo.page_count or undo.originals.has(number) })
      and if @committed.originals.is_empty() { spells_journal(saved, undo) }
  }

  // A writer's journal has the pages as the file has them, before any is overwritten. Only `cut`
  // makes another, once they're all on the disk.
  claim before encode_journal(undo) {
    if StoreFolder.write_pages called {
      StoreFolder.write_pages returned _ and undo == Journal { page_count: @page_count }
    } else {
      every contents: List<u8> {
        if @committed.originals.is_empty() and io.holds(@folder.pages.name, contents) {
          every number, page in undo.originals { has_page(contents, number, page) }
        }
      }
    }
  }

  // Every changed page is written, unless the file has it already. The first page is read again
  // after a write, so what the file holds is only spoken of before one.
  claim before StoreFolder.write_pages(_, pages) {
    every contents: List<u8> {
      if @committed.originals.is_empty() and io.holds(@folder.pages.name, contents) {
        every number, page in @changed {
          has_page(contents, number, page) or pages.get(number) == page
        }
      }
    }
  }

  claim if succeeds and @committed.originals.is_empty() {
    StoreFolder.write_pages returned _
      or (StoreFolder.write_pages never called and every contents: List<u8> {
        if io.holds(@folder.pages.name, contents) {
          every number, page in @changed { has_page(contents, number, page) }
        }
      })
  }

  // The journal stays until the pages are on the disk.
  claim before StoreFolder.remove_journal(_) { StoreFolder.write_pages returned _ }
  claim if succeeds {
    after StoreFolder.save_journal(_, _) returned _ { StoreFolder.remove_journal returned _ }
  }

  // A file that gets shorter is cut, but only once the pages that remain are on the disk.
  claim before cut(_, page_count) {
    StoreFolder.write_pages returned _ and page_count == @page_count
  }

  claim if succeeds and @page_count < @committed.page_count { cut returned _ }
  claim StoreFolder.save_journal.calls.size
    <= if @page_count < @committed.page_count { 2 } else { 1 }
  claim never uses files except [
    files.read,
    StoreFolder.if_replaced_drop_journal_and_stop,
    StoreFolder.remove_leftovers,
    StoreFolder.save_journal,
    StoreFolder.write_pages,
    StoreFolder.remove_journal,
    cut,
  ]

  @folder.remove_leftovers()

  var journal = Journal { page_count: @committed.page_count }
  for number, page in @changed {
    invariant if @committed.originals.is_empty() { is_well_formed(journal) }
    invariant every contents: List<u8> {
      if @committed.originals.is_empty() and io.holds(@folder.pages.name, contents) {
        every seen, new_page in @changed {
          _rest.has(seen)
            or seen >= journal.page_count
            or journal.originals.has(seen)
            or has_page(contents, seen, new_page)
        }
      }
    }

    if number >= journal.page_count { continue }
    original = @committed_page(number)
    if original != page { journal.originals[number] = original }
  }

  @changed.retain((number, _) => number >= journal.page_count or journal.originals.has(number))
  is_shorter = @page_count < journal.page_count
  if not @changed.is_empty() or is_shorter {
    @folder.save_journal(encode_journal(journal))
    @folder.overwrite(@changed)
    if is_shorter { cut(edit @folder, @page_count) } else { @folder.remove_journal() }
  }

  (take @folder).finish_change()
}

// Ends a change that leaves fewer pages. Its journal doesn't have those that are cut off, so that's
// first replaced by one that only has the new size. That is the moment at which the change happens:
// readers then ignore the rest of the file, and the next writer cuts it if this one couldn't.
fn cut(edit folder: StoreFolder, page_count: Size) {
  claim before io.File.resize(_, size) {
    size == page_count * page_size
      and any StoreFolder.save_journal(_, contents) returned _ {
        spells_journal(contents, Journal { page_count })
      }
  }

  claim before io.File.sync(_) { io.File.resize returned _ }
  claim before StoreFolder.remove_journal(_) { io.File.sync returned _ }
  claim never uses files except [
    files.read,
    StoreFolder.if_replaced_drop_journal_and_stop,
    StoreFolder.save_journal,
    io.File.resize,
    io.File.sync,
    StoreFolder.remove_journal,
  ]

  folder.save_journal(encode_journal(Journal { page_count }))
  folder.shorten(page_count)
  folder.remove_journal()
}
