import file_details
import io
import random
import system { FakeDisk }
import ./catalog
import ./chains
import ./page_file
import ./records as records_file
import ./records { Key }
import ./session
import ./store_folder { page_size, take_turn }

with Fs, Disk, FileInfo, FileControl = FakeDisk.new()

fn change<T, E>(folder: Path, make_change: fn(edit Records) -> T fails E) -> T {
  session.change(take_turn(folder, :writable), make_change)
}

fn pack_store(folder: Path) -> Packing { change(folder, (edit records) => pack(edit records)) }

fn put_each(folder: Path, rows: [(Key, Text)]) {
  change(folder, (edit records) => {
    for (key, text) in rows { _ = store.put(edit records, key, text) }
  })
}

fn remove_row(key: Key) {
  change("store", (edit records) => { _ = store.remove(edit records, key) })
}

fn new_store(folder: Path, rows: [(Key, Text)]) {
  records_file.create(folder)
  put_each(folder, rows)
}

// What the commands that only read would show of a sound store.
data Seen { rows: List<(Key, Text)>, listing: Text, report: Report }

fn look_at(folder: Path) -> Seen {
  var records = records_file.open(take_turn(folder, :read_only))
  store.check(edit records)
  Seen {
    rows: records.all_rows()
      .map(((key, row)) => (key, store.text_of(edit records, row).utf8_lossy())),
    listing: report.listing(edit records),
    report: report.measure(edit records),
  }
}

// Packs the store, expects every rule of packing to hold, and returns what it's then like.
fn packed() -> Seen {
  before = look_at("store")
  packing = pack_store("store")
  after = look_at("store")
  file = copy Fs.files["store/pages"]
  expect after.rows == before.rows
  expect packing == Packing { before: before.report, after: after.report }
  expect after.report.stored_bytes <= before.report.stored_bytes
  expect after.report.file_bytes <= before.report.file_bytes
  expect after.report.hidden_copies <= before.report.hidden_copies
  expect after.report.free_bytes == 0 and after.report.file_bytes == file.size
  expect io.list_names("store") == ["pages"]

  io.remove_tree("new")
  new_store("new", before.rows)
  _ = pack_store("new")
  fresh = look_at("new")
  is_worse = fresh.report.stored_bytes > before.report.stored_bytes
    or fresh.report.file_bytes > before.report.file_bytes
  expect after.listing == if is_worse { before.listing } else { fresh.listing }

  expect pack_store("store") == Packing { before: after.report, after: after.report }
  expect Fs.files["store/pages"] == file
  after
}

test "a whole row can become a difference, and new rows then find its anchor" {
  // The short row can be a difference from the long one, but not the other way round.
  text = catalog.prose(1, 900)
  new_store("store", [("b", text[..300]), ("a", text)])
  expect look_at("store").report.whole_rows == 2
  expect packed().listing == "a\t900\t900\twhole\nb\t300\t4\tdiffers from row a\n"

  put_each("store", [("c", text + "!")])
  expect look_at("store").listing.ends_with("c\t901\t8\tdiffers from row a\n")
}

test "if regrouping would raise the stored bytes, the rows keep their hidden copy" {
  parts = List.filled_by(3, seed => catalog.prose(seed, 100))
  new_store("store", [("hub", parts.join("")), ("long", catalog.prose(8, 9000))])
  put_each("store", List.filled_by(3, i => ("spoke{i}", parts[i] + parts[(i + 1) % 3])))
  for key in ["hub", "long"] { remove_row(key) }

  report = packed().report
  expect (report.hidden_copies, report.stored_bytes, report.file_bytes) == (1, 315, 32_768)
}

test "if regrouping would raise the file bytes, the rows keep their grouping" {
  // Row b's difference would save bytes, but wouldn't fit in the page that has the long keys.
  text = catalog.prose(1, 900)
  long_key: Key = "c".repeat(1980)
  new_store("store", [
    ("b", text[..200] + catalog.prose(2, 150)),
    ("a", text),
    (long_key, "one"),
    ("d".repeat(1980), "two"),
  ])
  before = look_at("store")
  expect packed().listing == before.listing
  fresh = look_at("new").report
  expect fresh.stored_bytes < before.report.stored_bytes
  expect fresh.file_bytes > before.report.file_bytes
}

test "a packed store has the permissions that it had" {
  new_store("store", [("a", "one"), ("long", catalog.prose(8, 9000))])
  remove_row("long")
  file_details.chmod("store/pages", 0o640)
  expect packed().report.file_bytes == 32_768
  expect (try file_details.metadata("store/pages", false)).mode % 0o1000 == 0o640
}

// Makes a small store what it would have been before there were ledgers.
fn drop_ledger() {
  file = io.read("store/pages")
  var bodies = file.chunks(page_size).map(page => copy page[..page_file.body_size])
  _ = bodies.pop()
  bodies[0] = chains.header_without_ledger(bodies.size)
  io.remove("store/pages")
  page_file.create("store", bodies)
}

test "a store from before there were ledgers is regrouped, though its ledger adds a page" {
  text = catalog.prose(1, 900)
  new_store("store", [("b", text[..300]), ("a", text)])
  drop_ledger()
  expect pack_store("store").text() == """
    packed 2 rows
    stored bytes: 1,200 before, 904 after
    file bytes: 28,672 before, 32,768 after

    """
  expect packed().rows == [("a", text), ("b", text[..300])]
}

fn any_text(edit rng: random.Rng) -> Text {
  match rng.below(8) {
    0 => catalog.prose(rng.below(3), [0, 5, 2500, 9000][rng.below(4)])
    1 => catalog.prose(rng.below(3), 100) + catalog.prose(rng.below(3), 100)
    2 => catalog.record(0, 0, 0)[rng.below(300)..]
    else => catalog.record(rng.below(3), rng.below(3), rng.below(20))
  }
}

test "whatever a store's history, packing keeps its rows and takes no more room" (seed: u8) {
  var rng = random.new(u64(seed)), model = Map<Key, Text>()
  new_store("store", [])
  for _ in 0..3 {
    change("store", (edit records) => {
      for _ in 0..rng.below(60) {
        slot = rng.below(40)
        key: Key = "{slot}{"k".repeat([0, 0, 0, 700, 5000][slot % 5] * (Int(seed) % 2))}"
        if rng.below(4) == 0 {
          _ = store.remove(edit records, key)
          _ = model.swap_remove(key)
        } else {
          model[key] = any_text(edit rng)
          _ = store.put(edit records, key, model[key])
        }
      }
    })

    expect packed().rows == model.keys().sorted().map(key => (key, model[key]))
  }
}
