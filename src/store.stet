// Reads and changes rows, in terms of the records that hold them.
import ./damage { Damaged }
import ./family { Dependent, Family, Weighing }
import ./records { Anchor, AnchorId, Key, Records, Row }
import ./search

pub fn get(edit records: Records, key: Key) -> List<u8>? {
  row = try records.row(key)
  text_of(edit records, row)
}

pub fn text_of(edit records: Records, row: Row) -> List<u8> {
  anchor = records.anchor(row.anchor_id())
  match row {
    :whole(_) => anchor.text
    :difference(_, changes) => family.rebuild(anchor, changes)
  }
}

// What else a change did: if the row was an anchor with dependents, how its remedy was chosen.
pub data Outcome { weighing: Weighing? = none }

pub fn put(edit records: Records, key: Key, text: [u8]) -> Outcome {
  if get(edit records, key) == text { return Outcome {} }
  left = if records.remove_row(key) is some(row) { leave_anchor(edit records, row) } else { none }

  // The new text goes in first. If it depends on the old one, both remedies have to pay for it.
  row = search.best_difference(edit records, text, left?.id)
    else Row.whole(records.add_anchor(Anchor { text, owner: key }))
  records.add_row(key, row)
  settle(edit records, left, key)
}

// Returns none if there's no such row.
pub fn remove(edit records: Records, key: Key) -> Outcome? {
  row = try records.remove_row(key)
  left = leave_anchor(edit records, row)
  settle(edit records, left, key)
}

// An anchor that a row has left, and that other rows still need.
data Left { id: AnchorId, has_lost_owner: Bool }

// Updates the anchor of a row that was just removed. Returns none if it's no longer needed.
fn leave_anchor(edit records: Records, row: Row) -> Left? {
  id = row.anchor_id()
  has_lost_owner = row is :whole(_)
  if has_lost_owner { records.hide_anchor(id) }
  if records.anchor(id).owner is none and records.remove_anchor_if_unused(id) { return none }
  Left { id, has_lost_owner }
}

fn settle(edit records: Records, left: Left?, edited: Key) -> Outcome {
  some(Left { id, has_lost_owner: true }) = left else return Outcome {}
  Outcome { weighing: remedy(edit records, id, edited) }
}

// Keeps a hidden copy or promotes a dependent in its place, whichever takes fewer bytes.
fn remedy(edit records: Records, id: AnchorId, edited: Key?) -> Weighing {
  (kept, weighing) = load_family(edit records, id).remedied(edited)
  if weighing.promotes() {
    move_rows(edit records, kept)
    _ = records.remove_anchor_if_unused(id)
  }

  weighing
}

fn load_family(edit records: Records, id: AnchorId) -> Family {
  var dependents = List<Dependent>()
  for key in records.dependents_of(id) {
    if records.row(key) is not some(:difference(anchor_id, delta)) or anchor_id != id {
      fail Damaged { problem: "row {key} is wrongly listed under anchor {id}" }
    }

    dependents.push(Dependent { key, delta })
  }

  Family { anchor: records.anchor(id), dependents }
}

// Stores a new family, in place of its rows' old records.
fn move_rows(edit records: Records, to: Family) {
  id = records.add_anchor(to.anchor)
  if to.anchor.owner is some(key) { records.replace_row(key, :whole(id)) }
  for dependent in to.dependents {
    records.replace_row(dependent.key, :difference(id, dependent.delta))
  }
}
