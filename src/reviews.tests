import ./catalog

test "rows that share a change get an anchor of their own, once there are enough of them" {
  english = List.filled_by(10, variant => catalog.record(1, 0, variant))
  french = List.filled_by(10, variant => catalog.record(1, 1, variant))
  var few = family_of(english[0], english + french[..3])
  expect few.split_off_groups().is_empty()

  var many = family_of(english[0], english + french)
  [group] = many.split_off_groups() else panic("expected one new family")
  expect rows_in(group).values().sorted() == french.map(row => copy row.bytes).sorted()
  expect many == family_of(english[0], english)
}

test "one review finds every small product that has rows enough to pay for an anchor" {
  wording = catalog.prose(999, 400)
  var rows = List<Text>()
  for shade in 0..4 {
    for product in 0..100 {
      if shade <= product % 4 {
        rows.push("{wording}{catalog.prose(product, 240)}shade {shade}")
      }
    }
  }

  before = family_of(wording, rows)
  var rest = copy before
  founded = rest.split_off_groups()
  expect founded.map(group => group.dependents.size) == List.filled(25, 3)
  expect rows_in_all(founded + [rest]) == rows_in(before)
}

test "splitting groups off changes no row, and never takes more bytes" (
  anchor: Parts,
  parts: Rows,
) {
  rows = parts.map(row => text_of(row))
  before = family_of(text_of(anchor), rows + rows + rows)
  var rest = copy before
  founded = rest.split_off_groups()
  expect rows_in_all(founded + [rest]) == rows_in(before)
  expect rest.stored_size() + founded.sum(group => group.stored_size()) <= before.stored_size()
}
