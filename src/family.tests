// What the tests of remedies and of reviews share.
import ./catalog

// The rows are named 0, 1 and so on.
fn family_of(anchor: [u8], rows: [Text]) -> Family {
  encoder = Encoder(anchor)
  dependents =
    List.filled_by(rows.size, at => Dependent { key: "{at}", difference: encoder.encode(rows[at]) })
  Family { anchor: Anchor { text: anchor, owner: none }, dependents }
}

fn rows_in(family: Family) -> Map<Text, List<u8>> {
  var rows = Map<Text, List<u8>>()
  if family.anchor.owner is some(key) { rows[key] = family.anchor.text }
  for dependent in family.dependents {
    rows[dependent.key] = rebuild(family.anchor, dependent.difference)
  }

  rows
}

// No row may be in two of the families.
fn rows_in_all(families: [Family]) -> Map<Text, List<u8>> {
  var rows = Map<Text, List<u8>>()
  for family in families {
    for key, text in rows_in(family) {
      expect not rows.has(key)
      rows[key] = text
    }
  }

  rows
}

type Part = Int where 0 <= it < 5
type Parts = List<Part> where it.size <= 6
type Rows = List<Parts> where 1 <= it.size <= 8

fn text_of(parts: Parts) -> Text {
  parts.map(part => catalog.prose(part, 20 + 10 * part)).join("")
}
