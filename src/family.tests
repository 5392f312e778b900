import ./catalog

// The rows are named 0, 1 and so on.
fn family_of(anchor: [u8], rows: [Text]) -> Family {
  encoder = Encoder(anchor)
  dependents =
    List.filled_by(rows.size, at => Dependent { key: "{at}", difference: encoder.encode(rows[at]) })
  Family { anchor: Anchor { text: anchor, owner: none }, dependents }
}

fn rows_in(family: Family) -> Map<Text, List<u8>> {
  var rows = Map<Text, List<u8>>()
  if family.anchor.owner is some(key) { rows[key] = family.anchor.text }
  for dependent in family.dependents {
    rows[dependent.key] = rebuild(family.anchor, dependent.difference)
  }

  rows
}

// No row may be in two of the families.
fn rows_in_all(families: [Family]) -> Map<Text, List<u8>> {
  var rows = Map<Text, List<u8>>()
  for family in families {
    for key, text in rows_in(family) {
      expect not rows.has(key)
      rows[key] = text
    }
  }

  rows
}

test "the only dependent is promoted" {
  row = catalog.record(1, 0, 1)
  (kept, _) = family_of(catalog.record(1, 0, 0), [row]).remedied(none)
  expect kept == [Family { anchor: Anchor { text: row.bytes, owner: "0" }, dependents: [] }]
}

test "a hidden copy is kept if each dependent has a different part of it" {
  parts = List.filled_by(3, seed => catalog.prose(seed, 100))
  family =
    family_of(parts.join(""), [parts[0] + parts[1], parts[1] + parts[2], parts[2] + parts[0]])
  (kept, weighing) = family.remedied(none)
  expect kept == [family]
  expect weighing.hidden_size < 330 and weighing.promoted_size > 400
}

test "the row that's being edited isn't the one promoted" {
  family = family_of(catalog.record(1, 0, 0), [catalog.record(1, 0, 0), catalog.record(1, 0, 1)])
  expect family.remedied(none).0[0].anchor.owner == "0"
  expect family.remedied("0").1.heir == "1"
}

test "a twin of the anchor is found among hundreds of dependents" {
  anchor = catalog.prose(0, 1000)
  var rows = List.filled_by(300, at => anchor[..3 * at] + "#" + anchor[3 * at + 1..])
  rows[217] = anchor
  expect family_of(anchor, rows).remedied(none).0[0].anchor.owner == "217"
}

test "a promotion keeps a difference of just half its row's size, and no larger one" {
  heir = catalog.prose(0, 60)
  new_size = each(44, 45)
  row = catalog.prose(1, new_size) + heir[..50]
  expect Encoder(heir).encode(row).size == new_size + 3
  expect family_of(row, [heir, row]).promoted(0).size == if new_size == 44 { 1 } else { 2 }
}

test "a tie promotes" {
  expect Weighing { hidden_size: 9, promoted_size: 9, heir: "a" }.promotes()
}

test "rows that share a change get an anchor of their own, once there are enough of them" {
  english = List.filled_by(10, variant => catalog.record(1, 0, variant))
  french = List.filled_by(10, variant => catalog.record(1, 1, variant))
  var few = family_of(english[0], english + french[..3])
  expect few.split_off_groups().is_empty()

  var many = family_of(english[0], english + french)
  [group] = many.split_off_groups() else panic("expected one new family")
  expect rows_in(group).values().sorted() == french.map(row => copy row.bytes).sorted()
  expect many == family_of(english[0], english)
}

test "one review finds every small product that has rows enough to pay for an anchor" {
  wording = catalog.prose(999, 400)
  var rows = List<Text>()
  for shade in 0..4 {
    for product in 0..100 {
      if shade <= product % 4 {
        rows.push("{wording}{catalog.prose(product, 240)}shade {shade}")
      }
    }
  }

  before = family_of(wording, rows)
  var rest = copy before
  founded = rest.split_off_groups()
  expect founded.map(group => group.dependents.size) == List.filled(25, 3)
  expect rows_in_all(founded + [rest]) == rows_in(before)
}

type Part = Int where 0 <= it < 5
type Parts = List<Part> where it.size <= 6
type Rows = List<Parts> where 1 <= it.size <= 8

fn text_of(parts: Parts) -> Text {
  parts.map(part => catalog.prose(part, 20 + 10 * part)).join("")
}

// The bytes that these rows take with `anchor` stored whole.
fn size_with(anchor: Str, rows: [Text]) -> Int {
  anchor.size + rows.sum(row => Encoder(anchor).encode(row).size)
}

// The same after a promotion, which stores a row whole unless its difference would halve it.
fn size_with_heir(heir: Str, rows: [Text]) -> Int {
  heir.size + rows.sum(row => {
    size = Encoder(heir).encode(row).size
    if size <= row.size / 2 { size } else { row.size }
  })
}

test "no remedy takes fewer bytes than the chosen one, and no row changes" (
  anchor: Parts,
  parts: Rows,
) {
  rows = parts.map(row => text_of(row))
  var least = size_with(text_of(anchor), rows)
  for at, heir in rows {
    least = min(least, size_with_heir(heir, rows[..at] + rows[at + 1..]))
  }

  family = family_of(text_of(anchor), rows)
  (kept, _) = family.remedied(none)
  expect kept.sum(group => group.stored_size()) == least
  expect rows_in_all(kept) == rows_in(family)
}

test "splitting groups off changes no row, and never takes more bytes" (
  anchor: Parts,
  parts: Rows,
) {
  rows = parts.map(row => text_of(row))
  before = family_of(text_of(anchor), rows + rows + rows)
  var rest = copy before
  founded = rest.split_off_groups()
  expect rows_in_all(founded + [rest]) == rows_in(before)
  expect rest.stored_size() + founded.sum(group => group.stored_size()) <= before.stored_size()
}
