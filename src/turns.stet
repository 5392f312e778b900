// Whose turn it is to use a store. Readers share the folder's lock, and a writer has it alone.
//
// That lock isn't given out in order. So from the start of its wait until its end, each writer also
// has a place, which is a lock on one byte far past the end of the pages. A reader notes which
// places are taken as it comes, and lets just those writers go first.
import io
import system { Disk }
import tasks

const first_place = 1 << 61
const place_count = 1 << 16
const retry_time = 50ms

// The writer keeps its place until `pages` is closed.
pub fn wait_to_write(folder: io.Folder, pages: io.File) -> io.Lock {
  loop {
    match Disk.lock(pages.handle, first_place + Random.below(place_count), 1, :exclusive) {
      :done => return folder.lock()
      :failed(:busy) => _ = tasks.sleep(1ms)
      :failed(reason) => fail pages.error(reason)
    }
  }
}

pub fn wait_to_read(folder: io.Folder, pages: io.File) -> io.Lock {
  earlier = taken_places(pages, first_place, place_count)
  loop {
    lock = folder.lock(shared: true)
    if not earlier.any(place => is_any_taken(pages, place, 1)) { return lock }
    _ = take lock
    _ = tasks.sleep(retry_time)
  }
}

fn taken_places(pages: io.File, from: Int, count: Int) -> List<Int> {
  if not is_any_taken(pages, from, count) { return [] }
  if count == 1 { return [from] }
  half = count / 2
  taken_places(pages, from, half) + taken_places(pages, from + half, count - half)
}

fn is_any_taken(pages: io.File, from: Int, count: Int) -> Bool {
  match Disk.is_locked(pages.handle, from, count) {
    :locked => true
    :unlocked => false
    :failed(reason) => fail pages.error(reason)
  }
}
