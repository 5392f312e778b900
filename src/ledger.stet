// A checksum for each page of a store, as one commit left it.
//
// A page's own checksum shows that this program wrote it, but not when. So a copy of the file that
// was made during a change could mix sound pages from two commits. The ledger ties them together:
// it lists every page but the header, and the header has its seal. It's kept after the pages that
// it lists, and moves along as they grow.
import crc
import ./damage { Damaged }
import ./page_file { PageFile, body_size }

const entry_size = 4
const padding: [u8; body_size] = [0; body_size]

// The entries are for pages 1, 2 and so on.
pub type Ledger { entries: List<u8> = [] }

pub fn Ledger.new() -> Ledger { Ledger {} }

fn checksum(body: [u8]) -> u32 { crc.crc32c(crc.crc32c(0, body), padding[body.size..]) }

pub fn Ledger.pages_before_ledger(self) -> Size { 1 + @entries.size / entry_size }

pub fn Ledger.seal(self) -> u32 { crc.crc32c(0, @entries) }

pub fn Ledger.bodies(self) -> List<List<u8>> { @entries.chunks(body_size).map(body => copy body) }

// Notes a page's new body. The page may be just past the last one.
pub fn Ledger.note(edit self, number: Size, body: [u8]) {
  require 1 <= number <= @pages_before_ledger()

  @entries.grow_to(number * entry_size, 0)
  @entries.store_le32((number - 1) * entry_size, checksum(body))
}

// Returns a page's body, if it's the one that's listed here.
pub fn Ledger.read(self, pages: PageFile, number: Size) -> List<u8> {
  body = pages.read(number)
  if @entries.le32((number - 1) * entry_size) != checksum(body) {
    fail Damaged { problem: "page {number} and the ledger are from different commits" }
  }

  body
}

// Reads the ledger of a file whose header gives this many pages before it, and this seal. A store
// from before there were ledgers has no seal, and its pages are taken as they are.
pub fn load(pages: PageFile, pages_before: Size, seal: u32?) -> Ledger {
  size = max(pages_before - 1, 0) * entry_size
  expected = pages_before + if seal is none { 0 } else { size.ceil_div(body_size) }
  if pages.page_count != expected {
    fail Damaged { problem: "the file has {pages.page_count} pages, and should have {expected}" }
  }

  var ledger = Ledger {}
  if seal is none {
    for number in 1..pages_before { ledger.note(number, pages.read(number)) }
    return ledger
  }

  for number in pages_before..expected { ledger.entries.append(pages.read(number)) }
  ledger.entries.truncate(size)
  if ledger.seal() != seal {
    fail Damaged { problem: "the header and the ledger are from different commits" }
  }

  ledger
}
