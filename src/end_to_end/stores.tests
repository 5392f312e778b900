// States that the tests put the store `s` in, and changes that they then make to it.
import server/scenarios { main_host, read_file_bytes, run_command, write_file }
import ../catalog
import ../store_folder
import ./machine { output_of }

// The anchor `hub` has three parts, and each of its dependents has two of them.
pub fn put_hub() {
  parts = List.filled_by(3, seed => catalog.prose(seed, 100))
  _ = output_of("put hub", parts.join(""))
  for i in 0..3 { _ = output_of("put spoke{i}", parts[i] + parts[(i + 1) % 3]) }
}

pub fn leave_free_pages() {
  _ = output_of("put long", catalog.prose(8, 9000))
  _ = output_of("remove long")
}

// What a store held after one of its commits.
pub data Snapshot { pages: List<List<u8>>, rows: Text }

fn snapshot() -> Snapshot {
  file = read_file_bytes("s/pages") else panic("init makes it")
  Snapshot {
    pages: file.chunks(store_folder.page_size).map(page => copy page),
    rows: output_of("export"),
  }
}

// Rows and anchors are replaced, a chain is rewritten in place, and the file grows and frees pages.
pub fn history() -> List<Snapshot> {
  write_edits()
  put_hub()
  _ = output_of("put long", catalog.prose(8, 5000))
  [
    ("put spoke0", catalog.prose(0, 100)),
    ("put long", catalog.prose(9, 5000)),
    ("remove hub", ""),
  ].map(((command, row)) => {
    _ = output_of(command, row)
    snapshot()
  })
}

// Leaves a journal in the store, by a change that has room for that but not for its new pages.
pub fn interrupt_a_change() {
  main_host().edit_disk((edit disk) => disk.free_bytes = 60_000)
  expect run_command("s put huge", catalog.prose(20, 100_000)).exit_code == 4
  main_host().edit_disk((edit disk) => disk.free_bytes = 1_000_000)
  expect read_file_bytes("s/journal") is not none
}

// What follows `s` on the command line. Each of these works on the store that `history` leaves.
pub table Change | arguments: Str {
  add            | "put a one"
  replace        | "put spoke1 two"
  remove         | "remove spoke1"
  remove_long    | "remove long"
  import         | "import edits.tsv"
  nothing        | "import"
  pack           | "pack"
}

// The input of `Change.import`, which has the rows that `add` and `replace` put.
pub fn write_edits() { write_file("edits.tsv", "spoke1\tfour\na\tfive\n") }
