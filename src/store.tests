import random
import system { FakeDisk }
import xxh
import ./catalog
import ./differences { Encoder }
import ./records as records_file
import ./report
import ./store_folder { take_turn }

with Fs, Disk, FileInfo, FileControl = FakeDisk.new()

fn new_store() -> Records {
  records_file.create("store")
  records_file.open(take_turn("store", :writable))
}

fn put_text(edit records: Records, key: Key, text: [u8]) { _ = put(edit records, key, text) }

fn anchor_of(edit records: Records, key: Key) -> Anchor {
  row = records.row(key) else panic("no row {key}")
  records.anchor(row.anchor_id())
}

test "a row is a difference from a similar one, and is whole if there's none" {
  var records = new_store()
  put_text(edit records, "lipstick", catalog.record(1, 0, 0))
  put_text(edit records, "mascara", catalog.record(2, 0, 0))
  put_text(edit records, "coral", catalog.record(1, 0, 1))
  expect records.row("mascara") is some(:whole(_))
  expect records.row("coral") is some(:difference(_, difference)) and difference.size < 30
  expect anchor_of(edit records, "coral").owner == "lipstick"
}

test "the right anchor is found among hundreds with the same wording" {
  var records = new_store()
  wording = catalog.prose(9999, 200)
  for product in 0..200 {
    put_text(edit records, "{product}", wording + catalog.record(product, 0, 0))
  }

  for product in 0..200 {
    put_text(edit records, "variant", wording + catalog.record(product, 0, 1))
    expect anchor_of(edit records, "variant").owner == "{product}"
  }
}

test "a row that's edited away from its anchor becomes one, and others follow it" {
  var records = new_store()
  for variant, key in ["a", "b", "c"] { put_text(edit records, key, catalog.record(1, 0, variant)) }
  put_text(edit records, "b", catalog.record(2, 0, 1))
  put_text(edit records, "c", catalog.record(2, 0, 2))
  expect records.row("b") is some(:whole(_))
  expect anchor_of(edit records, "c").owner == "b"
}

// Each of these has half of the hub's text and none of the other's, so neither can stand in for it.
fn store_with_hub() -> Records {
  var records = new_store()
  put_text(edit records, "hub", catalog.prose(1, 200) + catalog.prose(2, 200))
  put_text(edit records, "left", catalog.prose(1, 200).repeat(2))
  put_text(edit records, "right", catalog.prose(2, 200).repeat(2))
  records
}

test "a hidden copy serves its dependents, and doesn't outlast them" {
  var records = store_with_hub()
  id = (try records.row("hub")).anchor_id()
  expect remove(edit records, "hub")?.weighing is some(weighing) and not weighing.promotes()
  expect records.anchor(id).owner is none
  expect get(edit records, "hub") is none
  expect get(edit records, "left") == catalog.prose(1, 200).repeat(2).bytes

  for key in ["left", "right"] { _ = remove(edit records, key) }
  expect records.anchor(id) fails Damaged { .. }
}

test "editing an anchor can promote a dependent, and the old anchor then goes" {
  var records = new_store()
  for variant, key in ["a", "b"] { put_text(edit records, key, catalog.record(1, 0, variant)) }
  id = (try records.row("a")).anchor_id()
  put_text(edit records, "a", catalog.record(1, 0, 5))
  expect anchor_of(edit records, "a").owner == "b"
  expect get(edit records, "b") == catalog.record(1, 0, 1).bytes
  expect records.anchor(id) fails Damaged { .. }
}

test "rows that are edited away together get a new anchor" {
  var records = new_store()
  for n in 0..60 { put_text(edit records, "{n}", catalog.record(1, 0, n)) }
  for n in 30..60 { put_text(edit records, "{n}", catalog.record(1, 1, n)) }
  expect anchor_of(edit records, "29").owner == "0"
  expect anchor_of(edit records, "59").text.contains(catalog.prose(1011, 150))
  for n in 0..60 {
    expect get(edit records, "{n}") == catalog.record(1, n / 30, n).bytes
  }
}

test "a hidden copy goes once it no longer pays" {
  var records = new_store()
  parts = List.filled_by(3, seed => catalog.prose(10 + seed, 100))
  put_text(edit records, "hub", parts.join(""))
  for i in 0..3 { put_text(edit records, "{i}", parts[i] + parts[(i + 1) % 3]) }
  _ = remove(edit records, "hub")
  expect anchor_of(edit records, "2").owner is none
  for key in ["0", "1"] { _ = remove(edit records, key) }
  expect anchor_of(edit records, "2").owner == "2"
}

test "a row that has little in common with the heir is stored whole after a promotion" {
  var records = new_store()
  put_text(
    edit records,
    "hub",
    catalog.prose(1, 100) + catalog.prose(2, 100) + catalog.prose(3, 30),
  )
  put_text(edit records, "left", catalog.prose(1, 100))
  put_text(edit records, "right", catalog.prose(2, 100))
  expect anchor_of(edit records, "left").owner == "hub"
  expect anchor_of(edit records, "right").owner == "hub"

  expect remove(edit records, "hub")?.weighing
    == Weighing { hidden_size: 236, promoted_size: 200, heir: "left" }
  for key in ["left", "right"] { expect records.row(key) is some(:whole(_)) }
  expect check(edit records) succeeds
}

test "the check reads every difference" {
  var records = store_with_hub()
  records.replace_row("left", :difference(1, [0, 0]))
  expect check(edit records) fails Damaged { problem: "a difference doesn't fit its anchor" }
}

type Few = Int where 0 <= it < 3
const slot_count = 48
type Slot = Int where 0 <= it < slot_count

type Step =
  | put_record(Slot, product: Few, language: Few, variant: Few)
  | put_blend(Slot, first: Few, second: Few)
  | put_bytes(Slot, List<u8>)
  | put_part(Slot, start: u8)
  | remove(Slot)
  | edit_anchor_of(Slot, variant: Few)
  | remove_anchor_of(Slot)
  | reopen

// With fewer keys than slots, steps meet more often.
fn slot_key(slot: Slot, key_count: Size) -> Key { "row {slot % key_count}" }

// The row that this one differs from, or else this one.
fn Census.anchor_key(self, key: Key) -> Key {
  row = @rows.get(key) else return key
  @anchors[row.anchor_id()].owner else key
}

// The row that a step changes, and its new text.
fn Step.edit_made(self, held: Census, key_count: Size) -> (Key, List<u8>?)? {
  match self {
    :put_record(slot, product, language, variant) =>
      (slot_key(slot, key_count), catalog.record(product, language, variant).into_bytes())
    :put_blend(slot, first, second) =>
      (slot_key(slot, key_count), concat([catalog.prose(first, 100), catalog.prose(second, 100)]))
    :put_bytes(slot, text) => (slot_key(slot, key_count), text)
    :put_part(slot, start) =>
      (slot_key(slot, key_count), copy catalog.record(0, 0, 0).bytes[Int(start)..].first_items(120))
    :remove(slot) => (slot_key(slot, key_count), none)
    :edit_anchor_of(slot, variant) =>
      (held.anchor_key(slot_key(slot, key_count)), catalog.record(0, 0, 3 + variant).into_bytes())
    :remove_anchor_of(slot) => (held.anchor_key(slot_key(slot, key_count)), none)
    :reopen => none
  }
}

// The records as they stand, read without the help of the store or the report.
data Census { rows: Map<Key, Row>, anchors: Map<AnchorId, Anchor> }

fn census(edit records: Records) -> Census {
  Census { rows: Map.of_pairs(records.all_rows()), anchors: Map.of_pairs(records.all_anchors()) }
}

fn Census.differences_from(self, id: AnchorId) -> List<Size> {
  @rows.filter_map((_, row) => {
    if row is :difference(anchor_id, difference) and anchor_id == id {
      difference.size
    } else {
      none
    }
  })
}

fn Census.family_bytes(self, id: AnchorId) -> Int {
  @anchors[id].text.size + @differences_from(id).sum()
}

fn Census.stored_bytes(self) -> Int { @anchors.keys().sum(id => @family_bytes(id)) }

fn Census.own_bytes(self, key: Key) -> Int {
  match @rows[key] {
    :whole(id) => @anchors[id].text.size
    :difference(_, difference) => difference.size
  }
}

// The row `key` now has this text, or is gone. There's a weighing if it had dependents, and the
// store has to hold the smaller remedy, in just the bytes that were weighed.
fn expect_true_outcome(outcome: Outcome, before: Census, after: Census, key: Key, text: List<u8>?) {
  if before.rows.get(key) is not some(:whole(id))
      or before.differences_from(id).is_empty()
      or text == before.anchors[id].text {
    expect outcome.weighing is none
    return
  }

  weighing = outcome.weighing else panic("{key} had dependents")
  var elsewhere = before.stored_bytes() - before.family_bytes(id)
  if weighing.hidden_size != before.family_bytes(id) {
    // The new text joined the family.
    joined = Encoder(before.anchors[id].text).encode(text else panic("nothing was added"))
    expect weighing.hidden_size == before.family_bytes(id) + joined.size
  } else if text is not none {
    elsewhere += after.own_bytes(key)
  }

  expect after.stored_bytes() == elsewhere + min(weighing.hidden_size, weighing.promoted_size)
  if weighing.promoted_size <= weighing.hidden_size {
    expect not after.anchors.has(id) and after.rows[weighing.heir] is :whole(_)
  } else {
    expect after.anchors[id] == Anchor { text: before.anchors[id].text, owner: none }
  }
}

fn expect_true_report(edit records: Records, held: Census, model: Map<Key, List<u8>>) {
  measured = report.measure(edit records)
  whole_rows = held.anchors.count((_, anchor) => anchor.owner is not none)
  expect measured == report.Report {
    ..measured,
    whole_rows,
    differences: model.size - whole_rows,
    hidden_copies: held.anchors.size - whole_rows,
    row_bytes: model.values().sum(text => text.size),
    stored_bytes: held.stored_bytes(),
  }
}

// Returns the most dependents that an anchor had as it went away.
fn expect_to_agree_with_map(steps: [Step], key_count: Size) -> Size {
  var records = new_store(), model = Map<Key, List<u8>>(), most_dependents: Size = 0
  var before = census(edit records)
  for step in steps {
    made = step.edit_made(before, key_count)
    var outcome = Outcome {}
    match made {
      some((key, some(text))) => {
        outcome = put(edit records, key, text)
        model[key] = text
      }
      some((key, none)) => {
        removed = remove(edit records, key)
        expect (removed is none) == (model.swap_remove(key) is none)
        outcome = removed else Outcome {}
      }
      none => {
        records.commit()
        records = records_file.open(take_turn("store", :writable))
        check(edit records)
      }
    }

    for slot in 0..key_count {
      key = slot_key(slot, key_count)
      expect get(edit records, key) == model.get(key)
    }

    after = census(edit records)
    for key, row in after.rows {
      if row is :difference(_, difference) { expect 2 * difference.size <= model[key].size }
    }

    expect_true_report(edit records, after, model)
    if made is some((key, text)) {
      expect_true_outcome(outcome, before, after, key, text)
      if outcome.weighing is not none {
        most_dependents =
          max(most_dependents, before.differences_from(before.rows[key].anchor_id()).size)
      }
    }

    before = after
  }

  most_dependents
}

test "after every step, every row is what was last put there" (steps: List<Step>) {
  _ = expect_to_agree_with_map(steps, 16)
}

// Generated lists are mostly too short for a family to be split.
test "the same holds over a long run" (seed: u8) {
  var rng = random.new(u64(seed))
  steps = List<Step>.filled_by(120, _ => {
    slot = rng.below(slot_count)
    match rng.below(20) {
      0 => :reopen
      1..=3 => :remove(slot)
      4..=5 => :put_blend(slot, rng.below(3), rng.below(3))
      else => :put_record(slot, rng.below(8) / 7, rng.below(3), rng.below(3))
    }
  })

  _ = expect_to_agree_with_map(steps, 16)
}

// Only some of such a family's rows are tried for promotion.
test "the same holds of a family of over 32" (seed: u8) {
  var rng = random.new(u64(seed))
  var steps = List<Step>.filled_by(slot_count, slot => {
    if slot % 8 == 7 {
      :put_part(slot, u8(rng.below(256)))
    } else {
      :put_record(slot, 0, 0, rng.below(3))
    }
  })

  steps.push(:remove_anchor_of(1))
  steps.append(List<Step>.filled_by(24, _ => {
    slot = rng.below(slot_count)
    match rng.below(10) {
      0 => :reopen
      1 => :remove(slot)
      2 => :put_part(slot, u8(rng.below(256)))
      3..=4 => :edit_anchor_of(slot, rng.below(3))
      5..=6 => :remove_anchor_of(slot)
      else => :put_record(slot, 0, rng.below(3), rng.below(3))
    }
  }))

  expect expect_to_agree_with_map(steps, slot_count) > 32
}

// Stores a thousand rows, and then edits or removes the first 900 in order. Returns how many of
// those changes weighed the remedies, each of which re-encodes the whole family many times.
fn weighings_in_sweep(row: fn(Size) -> Text, edited: fn(Str) -> Text?) -> Size {
  var records = new_store(), weighings = 0
  for n in 0..1000 { put_text(edit records, "{n.zero_pad(7)}", row(n)) }
  for n in 0..900 {
    key: Key = "{n.zero_pad(7)}"
    outcome = if edited(row(n)) is some(text) {
      put(edit records, key, text)
    } else {
      remove(edit records, key) else panic("{key} was put there")
    }

    if outcome.weighing is not none { weighings += 1 }
  }

  weighings
}

// Heirs that had nothing to do with the order would need two or three.
const max_weighings_in_sweep = 10

test "editing numbered rows in order doesn't promote one after another" {
  wording = catalog.prose(1, 200)
  weighings = weighings_in_sweep(
    n => "{wording}; sku={n.zero_pad(7)}",
    text => text[..100] + "NEWFORMULA" + text[110..],
  )
  expect weighings <= max_weighings_in_sweep
}

type Sweep = reword | append | rewrite | remove

test "no sweep in order keeps meeting the anchor, wherever the rows have their numbers" {
  wording = catalog.prose(1, 120)
  (at, radix, sweep) = (each(0, 90, 120), each(2, 10, 32), each(Sweep.all))
  weighings = weighings_in_sweep(
    n => "{wording[..at]}sku={n.to_radix(radix, 10)}{wording[at..]}",
    text => match sweep {
      :reword => text[..40] + "NEWFORMULA" + text[50..]
      :append => "{text}; recalled"
      :rewrite => text
        .replace(wording[..60], catalog.prose(2, 60))
        .replace(wording[90..], catalog.prose(3, 30))
      :remove => none
    },
  )

  expect weighings <= max_weighings_in_sweep
}

// A row has 20 ingredients. One row in each period has the standard amounts, and others vary some.
fn formula(n: Size, period: Size) -> Text {
  var rng = random.new(u64(n))
  List
      .filled_by(20, at => {
        is_standard = n % period == 0 or rng.below(3) > 0
        "ingredient {at}: {if is_standard { "standard" } else { "{rng.below(100_000)} mg" }}; "
      })
      .join("")
    + "sku {n.zero_pad(6)}"
}

type LineOrder = by_key | reversed | shuffled | as_heirs_are_tried | nearest_first

fn LineOrder.arrange(self, edit rows: List<Line>, held: Census) {
  var rng = random.new(1)
  match self {
    :by_key => {}
    :reversed => rows.reverse()
    :shuffled => rng.shuffle(edit rows)
    :as_heirs_are_tried =>
      rows.sort_by(row => (held.rows[row.key] is not :whole(_), xxh.xxh64(row.key)))
    :nearest_first =>
      rows.sort_by(row => (held.rows[row.key] is not :whole(_), held.own_bytes(row.key)))
  }
}

// A family is re-encoded whenever it gets a new anchor, so that's where the time goes.
test "in any order, an import promotes no row that it then has to replace" {
  set_time_limit(120s)
  (period, order, keeps_text) = (each(2, 40, 1000), each(LineOrder.all), each(false, true))
  var records = new_store()
  rows =
    List.filled_by(300, n => Line { key: "{n.zero_pad(6)}", text: formula(n, period).into_bytes() })
  put_all(edit records, rows)
  before = census(edit records)

  var edited = rows.map(row => Line {
    key: row.key,
    text: concat(["New! ", if keeps_text { row.text } else { [] }]),
  })

  order.arrange(edit edited, before)
  put_all(edit records, edited)
  for row in edited { expect get(edit records, row.key) == row.text }

  // Ids aren't used twice, so the anchors that came and went are the ones that are missing.
  after = census(edit records)
  newest = after.anchors.keys().max() else panic("a row needs an anchor")
  for id in 1..=newest { expect before.anchors.has(id) or after.anchors.has(id) }
}

// One of a product's 20 rows. Every product has the same first `shared` bytes of its 700.
fn variant_of(product: Size, variant: Size, shared: Size) -> Text {
  catalog.prose(999, shared)
    + catalog.prose(product, 700 - shared)
    + catalog.shade_and_country(variant)
}

fn put_products(edit records: Records, count: Size, shared: Size) {
  for product in 0..count {
    for variant in 0..20 {
      put_text(edit records, "{product} {variant}", variant_of(product, variant, shared))
    }
  }
}

// What those rows would take if each product's first row were the anchor of its others.
fn bytes_by_product(count: Size, shared: Size) -> Int {
  List<Int>
    .filled_by(count, product => {
      anchor = variant_of(product, 0, shared)
      encoder = Encoder(anchor)
      anchor.size
        + List<Int>
          .filled_by(19, at => encoder.encode(variant_of(product, at + 1, shared)).size)
          .sum()
    })
    .sum()
}

test "products that are edited apart get their own anchors, though they share most of their text" {
  var records = new_store()
  put_products(edit records, 40, shared: 700)
  put_products(edit records, 40, shared: 420)
  expect census(edit records).stored_bytes() <= 2 * bytes_by_product(40, 420)
}

test "however much products share, they take at most twice what an anchor for each would" {
  set_time_limit(120s)
  (shared, were_alike) = (each(0, 300, 400, 500, 600), each(false, true))
  var records = new_store()
  if were_alike { put_products(edit records, 30, shared: 700) }
  put_products(edit records, 30, shared)
  expect census(edit records).stored_bytes() <= 2 * bytes_by_product(30, shared)
}

type Order = by_product | by_shade | shuffled

// Each product and shade, in the order in which they arrive.
fn Order.arrivals(self, products: Size, shades: Size, seed: u64) -> List<(Size, Size)> {
  var rows = List<(Size, Size)>.filled_by(products * shades, at => (at / shades, at % shades))
  var rng = random.new(seed)
  match self {
    :by_product => {}
    :by_shade => rows.sort_by(((_, shade)) => shade)
    :shuffled => rng.shuffle(edit rows)
  }

  rows
}

table Range  | brands: Size | own_size: Size | shades: Size {
  one_brand  | 1            | 240            | 8
  two_brands | 2            | 280            | 6
  much_alike | 1            | 140            | 12
}

// Its 640 bytes have wording that every product has, then its brand's, and then its own.
fn Range.product_text(self, product: Size, seed: Size) -> Text {
  catalog.prose(10_000 + seed, 150)
    + catalog.prose(20_000 + 10 * seed + product % @brands, 490 - @own_size)
    + catalog.prose(product, @own_size)
}

test "in any order, many small products take little more than an anchor for each would" {
  set_time_limit(120s)
  (range, order, seed) = (each(Range.all), each(Order.all), each(0..3))
  products = 300
  var records = new_store()
  rows = order.arrivals(products, range.shades, u64(seed)).map(((product, shade)) => {
    ("{product} {shade}", "{range.product_text(product, seed)}shade {shade}")
  })

  for (key, text) in rows { put_text(edit records, key, text) }
  for (key, text) in rows { expect get(edit records, key) == text.bytes }

  // A product needs one whole row, and under 10 bytes for each of its others.
  needed = products * (647 + 10 * (range.shades - 1))
  expect census(edit records).stored_bytes() <= needed + needed / 10
}

test "an import leaves the rows that its lines would, put one by one" (
  batches: List<List<(Few, Few, Few)>>,
) {
  var records = new_store(), model = Map<Key, List<u8>>()
  for key in ["row 0", "row 1", "other"] { model[key] = catalog.record(0, 0, 0).into_bytes() }
  for key, text in model { put_text(edit records, key, text) }
  for batch in batches {
    rows = batch.map(((slot, product, variant)) => Line {
      key: "row {slot}",
      text: catalog.record(product, 0, variant).into_bytes(),
    })

    put_all(edit records, rows)
    for row in rows { model[row.key] = row.text }
    for key, text in model { expect get(edit records, key) == text }
    expect records.all_rows().size == model.size
  }
}

// An older build could leave such a store, and so can a promotion.
test "a long anchor's rows are read, listed and checked in about the time that they take" {
  var records = new_store()
  long = catalog.prose(1, 20_000).repeat(1000).into_bytes()
  put_text(edit records, "long", long)
  difference = Encoder(long).encode(long[..100])
  for n in 0..20_000 { records.add_row("{n}", :difference(1, difference)) }

  // Copying the anchor for each row would take far longer than a test may.
  check(edit records)
  expect report.measure(edit records).row_bytes == long.size + 20_000 * 100
  expect report.listing(edit records).count("differs from row long") == 20_000
  for n in 0..20_000 { expect get(edit records, "{n}") == long[..100] }
}
