import random
import system { FakeDisk }
import ./catalog
import ./records as records_file

with Fs, Disk, FileInfo, FileControl = FakeDisk.new()

fn new_store() -> Records {
  records_file.create("store")
  records_file.open("store", :writable)
}

fn put_text(edit records: Records, key: Key, text: [u8]) { _ = put(edit records, key, text) }

fn anchor_of(edit records: Records, key: Key) -> Anchor {
  row = records.row(key) else panic("no row {key}")
  records.anchor(row.anchor_id())
}

test "a row is a difference from a similar one, and is whole if there's none" {
  var records = new_store()
  put_text(edit records, "lipstick", catalog.record(1, 0, 0))
  put_text(edit records, "mascara", catalog.record(2, 0, 0))
  put_text(edit records, "coral", catalog.record(1, 0, 1))
  expect records.row("mascara") is some(:whole(_))
  expect records.row("coral") is some(:difference(_, changes)) and changes.size < 30
  expect anchor_of(edit records, "coral").owner == "lipstick"
}

test "the right anchor is found among hundreds with the same wording" {
  var records = new_store()
  wording = catalog.prose(9999, 200)
  for product in 0..200 {
    put_text(edit records, "{product}", wording + catalog.record(product, 0, 0))
  }

  for product in 0..200 {
    put_text(edit records, "variant", wording + catalog.record(product, 0, 1))
    expect anchor_of(edit records, "variant").owner == "{product}"
  }
}

test "a row that's edited away from its anchor becomes one, and others follow it" {
  var records = new_store()
  for variant, key in ["a", "b", "c"] { put_text(edit records, key, catalog.record(1, 0, variant)) }
  put_text(edit records, "b", catalog.record(2, 0, 1))
  put_text(edit records, "c", catalog.record(2, 0, 2))
  expect records.row("b") is some(:whole(_))
  expect anchor_of(edit records, "c").owner == "b"
}

// Each of these has half of the hub's text and none of the other's, so neither can stand in for it.
fn store_with_hub() -> Records {
  var records = new_store()
  put_text(edit records, "hub", catalog.prose(1, 200) + catalog.prose(2, 200))
  put_text(edit records, "left", catalog.prose(1, 200).repeat(2))
  put_text(edit records, "right", catalog.prose(2, 200).repeat(2))
  records
}

test "a hidden copy serves its dependents, and doesn't outlast them" {
  var records = store_with_hub()
  id = (try records.row("hub")).anchor_id()
  expect remove(edit records, "hub")?.weighing is some(weighing) and not weighing.promotes()
  expect records.anchor(id).owner is none
  expect get(edit records, "hub") is none
  expect get(edit records, "left") == catalog.prose(1, 200).repeat(2).bytes

  for key in ["left", "right"] { _ = remove(edit records, key) }
  expect records.anchor(id) fails Damaged { .. }
}

test "editing an anchor can promote a dependent, and the old anchor then goes" {
  var records = new_store()
  for variant, key in ["a", "b"] { put_text(edit records, key, catalog.record(1, 0, variant)) }
  id = (try records.row("a")).anchor_id()
  put_text(edit records, "a", catalog.record(1, 0, 5))
  expect anchor_of(edit records, "a").owner == "b"
  expect get(edit records, "b") == catalog.record(1, 0, 1).bytes
  expect records.anchor(id) fails Damaged { .. }
}

test "rows that are edited away together get a new anchor" {
  var records = new_store()
  for n in 0..60 { put_text(edit records, "{n}", catalog.record(1, 0, n)) }
  for n in 30..60 { put_text(edit records, "{n}", catalog.record(1, 1, n)) }
  expect anchor_of(edit records, "29").owner == "0"
  expect anchor_of(edit records, "59").text.contains(catalog.prose(1011, 150))
  for n in 0..60 {
    expect get(edit records, "{n}") == catalog.record(1, n / 30, n).bytes
  }
}

test "a hidden copy goes once it no longer pays" {
  var records = new_store()
  parts = List.filled_by(3, seed => catalog.prose(10 + seed, 100))
  put_text(edit records, "hub", parts.join(""))
  for i in 0..3 { put_text(edit records, "{i}", parts[i] + parts[(i + 1) % 3]) }
  _ = remove(edit records, "hub")
  expect anchor_of(edit records, "2").owner is none
  for key in ["0", "1"] { _ = remove(edit records, key) }
  expect anchor_of(edit records, "2").owner == "2"
}

test "a row that has little in common with the heir is stored whole after a promotion" {
  var records = new_store()
  put_text(
    edit records,
    "hub",
    catalog.prose(1, 100) + catalog.prose(2, 100) + catalog.prose(3, 30),
  )
  put_text(edit records, "left", catalog.prose(1, 100))
  put_text(edit records, "right", catalog.prose(2, 100))
  expect anchor_of(edit records, "left").owner == "hub"
  expect anchor_of(edit records, "right").owner == "hub"

  expect remove(edit records, "hub")?.weighing
    == Weighing { hidden_size: 236, promoted_size: 200, heir: "left" }
  for key in ["left", "right"] { expect records.row(key) is some(:whole(_)) }
  expect check(edit records) succeeds
}

test "the check reads every difference" {
  var records = store_with_hub()
  records.replace_row("left", :difference(1, [0, 0]))
  expect check(edit records) fails Damaged { problem: "a difference doesn't fit its anchor" }
}

type Few = Int where 0 <= it < 3
const slot_count = 16
type Slot = Int where 0 <= it < slot_count

type Step =
  | put_record(Slot, product: Few, language: Few, variant: Few)
  | put_blend(Slot, first: Few, second: Few)
  | put_bytes(Slot, List<u8>)
  | remove(Slot)
  | reopen

fn slot_key(slot: Slot) -> Key { "row {slot}" }

// The row that a step changes, and its new text.
fn Step.edit_made(self) -> (Key, List<u8>?)? {
  match self {
    :put_record(slot, product, language, variant) =>
      (slot_key(slot), catalog.record(product, language, variant).into_bytes())
    :put_blend(slot, first, second) =>
      (slot_key(slot), concat([catalog.prose(first, 100), catalog.prose(second, 100)]))
    :put_bytes(slot, text) => (slot_key(slot), text)
    :remove(slot) => (slot_key(slot), none)
    :reopen => none
  }
}

fn expect_to_agree_with_map(steps: [Step]) {
  var records = new_store(), model = Map<Key, List<u8>>()
  for step in steps {
    match step.edit_made() {
      some((key, some(text))) => {
        put_text(edit records, key, text)
        model[key] = text
      }
      some((key, none)) =>
        expect (remove(edit records, key) is none) == (model.swap_remove(key) is none)
      none => {
        records.commit()
        records = records_file.open("store", :writable)
        check(edit records)
      }
    }

    for slot in 0..slot_count {
      expect get(edit records, slot_key(slot)) == model.get(slot_key(slot))
    }
  }
}

test "after every step, every row is what was last put there" (steps: List<Step>) {
  expect_to_agree_with_map(steps)
}

// Generated lists are mostly too short for a family to be regrouped.
test "the same holds over a long run" (seed: u8) {
  var rng = random.new(u64(seed))
  expect_to_agree_with_map(List<Step>.filled_by(120, _ => {
    slot = rng.below(slot_count)
    match rng.below(20) {
      0 => :reopen
      1..=3 => :remove(slot)
      4..=5 => :put_blend(slot, rng.below(3), rng.below(3))
      else => :put_record(slot, rng.below(8) / 7, rng.below(3), rng.below(3))
    }
  }))
}
