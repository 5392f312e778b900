// Reads and changes rows, in terms of the records that hold them.
import ./damage { Damaged }
import ./delta
import ./records { Anchor, AnchorId, Key, Records, Row }
import ./search

pub fn get(edit records: Records, key: Key) -> List<u8>? {
  row = try records.row(key)
  text_of(edit records, row)
}

pub fn text_of(edit records: Records, row: Row) -> List<u8> {
  anchor = records.anchor(row.anchor_id())
  match row {
    :whole(_) => anchor.text
    :difference(_, changes) => delta.apply(anchor.text, changes)
      else fail Damaged { problem: "a difference doesn't fit its anchor" }
  }
}

pub fn put(edit records: Records, key: Key, text: [u8]) {
  if get(edit records, key) == text { return }
  left = if records.remove_row(key) is some(row) { leave_anchor(edit records, row) } else { none }
  row = search.best_difference(edit records, text, left)
    else Row.whole(records.add_anchor(Anchor { text, owner: key }))
  records.add_row(key, row)
}

// Returns false if there's no such row.
pub fn remove(edit records: Records, key: Key) -> Bool {
  row = records.remove_row(key) else return false
  _ = leave_anchor(edit records, row)
  true
}

// Updates the anchor of a row that was just removed, and returns it if it's still needed.
fn leave_anchor(edit records: Records, row: Row) -> AnchorId? {
  id = row.anchor_id()
  if row is :whole(_) { records.hide_anchor(id) }
  if records.anchor(id).owner is none and records.remove_anchor_if_unused(id) { return none }
  id
}
