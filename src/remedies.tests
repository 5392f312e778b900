import ./catalog

test "the only dependent is promoted" {
  row = catalog.record(1, 0, 1)
  (kept, _) = family_of(catalog.record(1, 0, 0), [row]).remedied(none)
  expect kept == [Family { anchor: Anchor { text: row.bytes, owner: "0" }, dependents: [] }]
}

test "a hidden copy is kept if each dependent has a different part of it" {
  parts = List.filled_by(3, seed => catalog.prose(seed, 100))
  family =
    family_of(parts.join(""), [parts[0] + parts[1], parts[1] + parts[2], parts[2] + parts[0]])
  (kept, weighing) = family.remedied(none)
  expect kept == [family]
  expect weighing.hidden_size < 330 and weighing.promoted_size > 400
}

test "the row that's being edited isn't the one promoted" {
  family = family_of(catalog.record(1, 0, 0), [catalog.record(1, 0, 0), catalog.record(1, 0, 1)])
  expect family.remedied(none).0[0].anchor.owner == "0"
  expect family.remedied("0").1.heir == "1"
}

test "a twin of the anchor is found among hundreds of dependents" {
  anchor = catalog.prose(0, 1000)
  var rows = List.filled_by(300, at => anchor[..3 * at] + "#" + anchor[3 * at + 1..])
  rows[217] = anchor
  expect family_of(anchor, rows).remedied(none).0[0].anchor.owner == "217"
}

test "a promotion keeps a difference of just half its row's size, and no larger one" {
  heir = catalog.prose(0, 60)
  new_size = each(44, 45)
  row = catalog.prose(1, new_size) + heir[..50]
  expect Encoder(heir).encode(row).size == new_size + 3
  expect family_of(row, [heir, row]).promoted(0).size == if new_size == 44 { 1 } else { 2 }
}

test "a tie promotes" {
  expect Weighing { hidden_size: 9, promoted_size: 9, heir: "a" }.promotes()
}

// The bytes that these rows take with `anchor` stored whole.
fn size_with(anchor: Str, rows: [Text]) -> Int {
  anchor.size + rows.sum(row => Encoder(anchor).encode(row).size)
}

// The same after a promotion, which stores a row whole unless its difference would halve it.
fn size_with_heir(heir: Str, rows: [Text]) -> Int {
  heir.size + rows.sum(row => {
    size = Encoder(heir).encode(row).size
    if size <= row.size / 2 { size } else { row.size }
  })
}

test "no remedy takes fewer bytes than the chosen one, and no row changes" (
  anchor: Parts,
  parts: Rows,
) {
  rows = parts.map(row => text_of(row))
  var least = size_with(text_of(anchor), rows)
  for at, heir in rows {
    least = min(least, size_with_heir(heir, rows[..at] + rows[at + 1..]))
  }

  family = family_of(text_of(anchor), rows)
  (kept, _) = family.remedied(none)
  expect kept.sum(group => group.stored_size()) == least
  expect rows_in_all(kept) == rows_in(family)
}
