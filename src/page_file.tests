import file_details
import io
import system { FakeDisk }
import tasks
import ./store_folder { Access, FolderProblem, take_turn }

with Fs, Disk, FileInfo, FileControl = FakeDisk.new()

fn create_store() { create("store", ["a".bytes, "b".bytes]) }

fn open_store(access: Access) -> PageFile {
  open(take_turn("store", access), _ => {})
}

// The first byte of each page.
fn initials(access: Access) -> Text {
  pages = open_store(access)
  List.filled_by(pages.page_count, number => pages.read(number)[0]).utf8_lossy()
}

fn change_store() {
  var pages = open_store(:writable)
  for number, body in ["A", "B", "C"] { pages.write(number, body) }
  pages.commit()
}

test "a change is seen at once by its writer, and by others after its commit" {
  create_store()
  var pages = open_store(:writable)
  pages.write(1, "x")
  expect pages.read(1).starts_with("x\0")
  _ = take pages
  expect initials(:read_only) == "ab"

  change_store()
  expect initials(:read_only) == "ABC"
  expect not io.exists("store/journal")
}

test "a store has to be made, and only once" {
  expect initials(:writable) fails FolderProblem.no_store
  create_store()
  expect create_store() fails FolderProblem.already_a_store

  io.rename("store/pages", "store/journal")
  expect create_store() fails FolderProblem.already_a_store
}

test "a power cut at any point leaves the old pages or the new ones" {
  create_store()
  Disk.power_loss_after = each(0..16)
  var is_done = true
  change_store() catch _ { is_done = false }
  Disk.restart(each(0..10))

  seen = initials(:read_only)
  expect seen == "ABC" or (seen == "ab" and not is_done)
  expect initials(:writable) == seen
  expect not io.exists("store/journal") and initials(:read_only) == seen
}

test "a change that finds the disk full is undone, and works once there's room" {
  create_store()
  Fs.free_bytes = each(0, page_size, 2 * page_size + 1000)
  expect change_store() fails io.Error { reason: :full, .. }
  expect initials(:read_only) == "ab"

  Fs.free_bytes = 1_000_000
  change_store()
  expect initials(:read_only) == "ABC"
}

test "a private store's journal is private" {
  create_store()
  file_details.chmod("store/pages", 0o600)

  // There's room for the journal, but not for the new page.
  Fs.free_bytes = 2 * page_size + 1000
  expect change_store() fails io.Error { reason: :full, .. }
  expect file_details.metadata("store/journal", false)?.mode == 0o600
}

test "the pages may be a link to another name in the folder" {
  create_store()
  io.rename("store/pages", "store/real")
  file_details.make_symlink("real", "store/pages")
  change_store()
  expect initials(:read_only) == "ABC"
}

// Leaves a store of "abcd" with just these two pages.
fn shorten_store(first: Str, second: Str) {
  var pages = open_store(:writable)
  pages.clear()
  for number, body in [first, second] { pages.write(number, body) }
  pages.commit()
}

fn create_longer_store() {
  create("store", ["a".bytes, "b".bytes, "c".bytes, "d".bytes])
}

test "a power cut as the file is shortened leaves all the old pages or just the new ones" {
  create_longer_store()
  (first, second) = each(("A", "B"), ("a", "b"))
  changes = each(0..=30)
  Disk.power_loss_after = changes
  var is_done = true
  shorten_store(first, second) catch _ { is_done = false }
  expect is_done or changes < 30
  Disk.restart(each(0..10))

  seen = initials(:read_only)
  expect seen == first + second or (seen == "abcd" and not is_done)
  expect initials(:writable) == seen
  expect not io.exists("store/journal") and initials(:read_only) == seen
  expect io.read("store/pages").size == seen.size * page_size
}

test "shortening the file needs room for just the pages that are overwritten" {
  create_longer_store()
  Fs.free_bytes = page_size
  expect shorten_store("A", "B") fails io.Error { reason: :full, .. }
  expect initials(:read_only) == "abcd"

  Fs.free_bytes = 2 * page_size + 100
  shorten_store("A", "B")
  expect initials(:read_only) == "AB"
}

test "what a change that was cut short left is gone after the next, even if that changes nothing" {
  create_longer_store()
  Disk.power_loss_after = each(0..30)
  shorten_store("A", "B") catch _ {}
  Disk.restart(each(0..10))

  open_store(:writable).commit()
  expect io.list_names("store") == ["pages"]
}

test "a page that's altered or out of place is damage" {
  create_store()
  good = io.read("store/pages")
  at = each(0, 100, page_size - 1, page_size)
  Fs.files["store/pages"][at] ^= 1
  expect initials(:read_only) fails Damaged { .. }

  Fs.files["store/pages"] = good[page_size..] + good[..page_size]
  expect initials(:read_only) fails Damaged { problem: "page 0 fails its checksum" }
}

test "a damaged journal isn't rolled back" {
  create_store()
  var saved = encode_journal(Journal { page_count: 1 })
  saved[each(0..saved.size)] ^= 2
  io.save("store/journal", saved)
  expect initials(:writable) fails Damaged { problem: "the journal can't be read" }
  expect io.read("store/pages").size == 2 * page_size
}

test "a journal that's for a longer file isn't rolled back" {
  create_store()
  io.save("store/journal", encode_journal(Journal { page_count: 3 }))
  expect initials(:writable) fails Damaged { problem: "the file is cut short" }
}

// A command that starts after `delay`, and keeps the store open for `length`.
data Visit { access: Access, delay: Duration, length: Duration }

// Makes the visits at the same time, and returns when each of them got its turn.
fn turns(visits: [Visit]) -> List<Duration> {
  create_store()
  start = Clock.monotonic()
  tasks.map(visits, visit => {
    _ = tasks.sleep(visit.delay)
    _pages = open_store(visit.access)
    turn = Clock.monotonic() - start
    _ = tasks.sleep(visit.length)
    turn
  })
}

test "a reader that comes after a waiting writer doesn't go ahead of it" {
  [_, writer, later_reader] = turns([
    Visit { access: :read_only, delay: 0s, length: 1s },
    Visit { access: :writable, delay: 100ms, length: 0s },
    Visit { access: :read_only, delay: 200ms, length: 1s },
  ]) else panic("there are three visits")
  expect writer <= later_reader
}

test "a reader doesn't follow an earlier reader past a waiting writer" {
  [_, _, writer, later_reader] = turns([
    Visit { access: :writable, delay: 0s, length: 900ms },
    Visit { access: :read_only, delay: 100ms, length: 10ms },
    Visit { access: :writable, delay: 200ms, length: 10ms },
    Visit { access: :read_only, delay: 300ms, length: 10ms },
  ]) else panic("there are four visits")
  expect writer <= later_reader
}

// Early in its wait, a command tries a lock at least this often.
const retry_time = 10ms

fn any_reader() -> Visit {
  Visit { access: :read_only, delay: each(0ms, 100ms, 200ms), length: each(20ms, 250ms) }
}

test "a writer waits for just the readers that came before it, and has the store alone" {
  writer = Visit { access: :writable, delay: each(50ms, 150ms), length: 100ms }
  visits: List<Visit> = [any_reader(), any_reader(), any_reader()]
  granted = turns(visits + [writer])
  writer_turn = granted[visits.size]

  var due = writer.delay
  for at, reader in visits {
    if reader.delay < writer.delay {
      expect granted[at] <= reader.delay + retry_time
      expect granted[at] + reader.length <= writer_turn
      due = max(due, granted[at] + reader.length)
    } else {
      expect granted[at] >= writer_turn + writer.length
    }
  }

  expect writer_turn <= due + retry_time
}

test "whoever is running or waiting, a reader comes after the writers before it" {
  visits = List.filled_by(5, at => {
    length = if at == 0 { 300ms } else { each(5ms, 60ms) }
    Visit { access: each(Access.all), delay: 50ms * at, length }
  })

  granted = turns(visits)
  for later, visit in visits {
    for earlier, other in visits[..later] {
      is_after = granted[later] >= granted[earlier] + other.length
      if other.access is :writable and visit.access is :read_only { expect is_after }
      if other.access is :writable or visit.access is :writable {
        expect is_after or granted[earlier] >= granted[later] + visit.length
      }
    }
  }
}

test "writers that keep coming don't hold a reader up for ever" {
  reader = Visit { access: :read_only, delay: 150ms, length: 0s }
  writers = List.filled_by(60, at => Visit { access: :writable, delay: 100ms * at, length: 110ms })
  expect turns([reader] + writers)[0] < 3s
}
