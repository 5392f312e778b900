import file_details
import io
import system { FakeDisk }
import ./store_folder { Access, FolderProblem, take_turn }

with Fs, Disk, FileInfo, FileControl = FakeDisk.new()

fn create_store() { create("store", ["a".bytes, "b".bytes]) }

fn open_store(access: Access) -> PageFile {
  open(take_turn("store", access), _ => {})
}

// The first byte of each page.
fn initials(access: Access) -> Text {
  pages = open_store(access)
  List.filled_by(pages.page_count, number => pages.read(number)[0]).utf8_lossy()
}

fn change_store() {
  var pages = open_store(:writable)
  for number, body in ["A", "B", "C"] { pages.write(number, body) }
  pages.commit()
}

test "a change is seen at once by its writer, and by others after its commit" {
  create_store()
  var pages = open_store(:writable)
  pages.write(1, "x")
  expect pages.read(1).starts_with("x\0")
  _ = take pages
  expect initials(:read_only) == "ab"

  change_store()
  expect initials(:read_only) == "ABC"
  expect not io.exists("store/journal")
}

test "a store has to be made, and only once" {
  expect initials(:writable) fails FolderProblem.no_store
  create_store()
  expect create_store() fails FolderProblem.already_a_store

  io.rename("store/pages", "store/journal")
  expect create_store() fails FolderProblem.already_a_store
}

test "a power cut at any point leaves the old pages or the new ones" {
  create_store()
  Disk.power_loss_after = each(0..16)
  var is_done = true
  change_store() catch _ { is_done = false }
  Disk.restart(each(0..10))

  seen = initials(:read_only)
  expect seen == "ABC" or (seen == "ab" and not is_done)
  expect initials(:writable) == seen
  expect not io.exists("store/journal") and initials(:read_only) == seen
}

test "a change that finds the disk full is undone, and works once there's room" {
  create_store()
  Fs.free_bytes = each(0, page_size, 2 * page_size + 1000)
  expect change_store() fails io.Error { reason: :full, .. }
  expect initials(:read_only) == "ab"

  Fs.free_bytes = 1_000_000
  change_store()
  expect initials(:read_only) == "ABC"
}

test "a private store's journal is private" {
  create_store()
  file_details.chmod("store/pages", 0o600)

  // There's room for the journal, but not for the new page.
  Fs.free_bytes = 2 * page_size + 1000
  expect change_store() fails io.Error { reason: :full, .. }
  expect file_details.metadata("store/journal", false)?.mode == 0o600
}

test "the pages may be a link to another name in the folder" {
  create_store()
  io.rename("store/pages", "store/real")
  file_details.make_symlink("real", "store/pages")
  change_store()
  expect initials(:read_only) == "ABC"
}

// Leaves a store of "abcd" with just these two pages.
fn shorten_store(first: Str, second: Str) {
  var pages = open_store(:writable)
  pages.clear()
  for number, body in [first, second] { pages.write(number, body) }
  pages.commit()
}

fn create_longer_store() {
  create("store", ["a".bytes, "b".bytes, "c".bytes, "d".bytes])
}

test "a power cut as the file is shortened leaves all the old pages or just the new ones" {
  create_longer_store()
  (first, second) = each(("A", "B"), ("a", "b"))
  operations = each(0..=30)
  Disk.power_loss_after = operations
  var is_done = true
  shorten_store(first, second) catch _ { is_done = false }
  expect is_done or operations < 30
  Disk.restart(each(0..10))

  seen = initials(:read_only)
  expect seen == first + second or (seen == "abcd" and not is_done)
  expect initials(:writable) == seen
  expect not io.exists("store/journal") and initials(:read_only) == seen
  expect io.read("store/pages").size == seen.size * page_size
}

test "shortening the file needs room for just the pages that are overwritten" {
  create_longer_store()
  Fs.free_bytes = page_size
  expect shorten_store("A", "B") fails io.Error { reason: :full, .. }
  expect initials(:read_only) == "abcd"

  Fs.free_bytes = 2 * page_size + 100
  shorten_store("A", "B")
  expect initials(:read_only) == "AB"
}

test "what a change that was cut short left is gone after the next, even if that changes nothing" {
  create_longer_store()
  Disk.power_loss_after = each(0..30)
  shorten_store("A", "B") catch _ {}
  Disk.restart(each(0..10))

  open_store(:writable).commit()
  expect io.list_names("store") == ["pages"]
}

test "a page that's altered or out of place is damage" {
  create_store()
  good = io.read("store/pages")
  at = each(0, 100, page_size - 1, page_size)
  Fs.files["store/pages"][at] ^= 1
  expect initials(:read_only) fails Damaged { .. }

  Fs.files["store/pages"] = good[page_size..] + good[..page_size]
  expect initials(:read_only) fails Damaged { problem: "page 0 fails its checksum" }
}

test "a damaged journal isn't rolled back" {
  create_store()
  var saved = encode_journal(Journal { page_count: 1 })
  saved[each(0..saved.size)] ^= 2
  io.save("store/journal", saved)
  expect initials(:writable) fails Damaged { problem: "the journal can't be read" }
  expect io.read("store/pages").size == 2 * page_size
}

test "a journal that's for a longer file isn't rolled back" {
  create_store()
  io.save("store/journal", encode_journal(Journal { page_count: 3 }))
  expect initials(:writable) fails Damaged { problem: "the file is cut short" }
}
