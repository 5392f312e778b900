import system { FakeDisk }
import ./store_folder { Access, take_turn }

with Fs, Disk, FileInfo, FileControl = FakeDisk.new()

// A command that starts after `delay`, and keeps the store open for `length`.
data Visit { access: Access, delay: Duration, length: Duration }

// Makes the visits at the same time, and returns when each of them got its turn.
fn turn_times(visits: [Visit]) -> List<Duration> {
  store_folder.create("store", [])
  start = Clock.monotonic()
  tasks.map(visits, visit => {
    _ = tasks.sleep(visit.delay)
    _store = take_turn("store", visit.access)
    turn = Clock.monotonic() - start
    _ = tasks.sleep(visit.length)
    turn
  })
}

test "a reader that comes after a waiting writer doesn't go ahead of it" {
  [_, writer, later_reader] = turn_times([
    Visit { access: :read_only, delay: 0s, length: 1s },
    Visit { access: :writable, delay: 100ms, length: 0s },
    Visit { access: :read_only, delay: 200ms, length: 1s },
  ]) else panic("there are three visits")
  expect writer <= later_reader
}

test "a reader doesn't follow an earlier reader past a waiting writer" {
  [_, _, writer, later_reader] = turn_times([
    Visit { access: :writable, delay: 0s, length: 900ms },
    Visit { access: :read_only, delay: 100ms, length: 10ms },
    Visit { access: :writable, delay: 200ms, length: 10ms },
    Visit { access: :read_only, delay: 300ms, length: 10ms },
  ]) else panic("there are four visits")
  expect writer <= later_reader
}

// Early in a wait, std tries the folder's lock at least this often.
const lock_poll_time = 10ms

fn any_reader() -> Visit {
  Visit { access: :read_only, delay: each(0ms, 100ms, 200ms), length: each(20ms, 250ms) }
}

test "a writer waits for just the readers that came before it, and has the store alone" {
  writer = Visit { access: :writable, delay: each(50ms, 150ms), length: 100ms }
  visits: List<Visit> = [any_reader(), any_reader(), any_reader()]
  granted = turn_times(visits + [writer])
  writer_turn = granted[visits.size]

  var due = writer.delay
  for at, reader in visits {
    if reader.delay < writer.delay {
      expect granted[at] <= reader.delay + lock_poll_time
      expect granted[at] + reader.length <= writer_turn
      due = max(due, granted[at] + reader.length)
    } else {
      expect granted[at] >= writer_turn + writer.length
    }
  }

  expect writer_turn <= due + lock_poll_time
}

test "whoever is running or waiting, a reader comes after the writers before it" {
  visits = List.filled_by(5, at => {
    length = if at == 0 { 300ms } else { each(5ms, 60ms) }
    Visit { access: each(Access.all), delay: 50ms * at, length }
  })

  granted = turn_times(visits)
  for later, visit in visits {
    for earlier, other in visits[..later] {
      is_after = granted[later] >= granted[earlier] + other.length
      if other.access is :writable and visit.access is :read_only { expect is_after }
      if other.access is :writable or visit.access is :writable {
        expect is_after or granted[earlier] >= granted[later] + visit.length
      }
    }
  }
}

test "writers that keep coming don't hold a reader up for ever" {
  reader = Visit { access: :read_only, delay: 150ms, length: 0s }
  writers = List.filled_by(60, at => Visit { access: :writable, delay: 100ms * at, length: 110ms })
  expect turn_times([reader] + writers)[0] < 3s
}
