// Reads and changes rows, in terms of the records that hold them.
import ./damage { Damaged }
import ./family { Dependent, Family, Weighing }
import ./records { Anchor, AnchorId, Key, Records, Row }
import ./search
import ./trees { Trees }

pub fn get(edit records: Records, key: Key) -> List<u8>? {
  // A row comes from at most two stored records.
  claim Trees.get.calls.size <= 2 and Trees.scan never called

  row = try records.row(key)
  text_of(edit records, row)
}

pub fn text_of(edit records: Records, row: Row) -> List<u8> {
  anchor = records.anchor(row.anchor_id())
  match row {
    :whole(_) => anchor.text
    :difference(_, changes) => family.rebuild(anchor, changes)
  }
}

// Fails unless the records agree with each other, and every row can be read.
pub fn check(edit records: Records) {
  records.check()
  for (_, row) in records.all_rows() { _ = text_of(edit records, row) }
}

// What else a change did: if the row was an anchor with dependents, how its remedy was chosen.
pub data Outcome { weighing: Weighing? = none }

pub fn put(edit records: Records, key: Key, text: [u8]) -> Outcome {
  if get(edit records, key) == text { return Outcome {} }
  left = if records.remove_row(key) is some(row) { leave_anchor(edit records, row) } else { none }

  // The new text goes in first. If it depends on the old one, both remedies have to pay for it.
  row = search.best_difference(edit records, text, left?.id)
    else Row.whole(records.add_anchor(Anchor { text, owner: key }))
  records.add_row(key, row)

  outcome = settle(edit records, left, key)

  // The row is looked up again, since settling may have moved it.
  if records.row(key) is some(:difference(id, changes)) and outcome.weighing is none {
    count_change(edit records, id, drift_weight(changes.size, text.size))
  }

  outcome
}

// Returns none if there's no such row.
pub fn remove(edit records: Records, key: Key) -> Outcome? {
  row = try records.remove_row(key)
  left = leave_anchor(edit records, row)
  settle(edit records, left, key)
}

// An anchor that a row has left, and that other rows still need.
data Left { id: AnchorId, has_lost_owner: Bool }

// Updates the anchor of a row that was just removed. Returns none if it's no longer needed.
fn leave_anchor(edit records: Records, row: Row) -> Left? {
  id = row.anchor_id()
  has_lost_owner = row is :whole(_)
  if has_lost_owner { records.hide_anchor(id) }
  if records.anchor(id).owner is none and records.remove_anchor_if_unused(id) { return none }
  Left { id, has_lost_owner }
}

fn settle(edit records: Records, left: Left?, edited: Key) -> Outcome {
  Left { id, has_lost_owner } = left else return Outcome {}
  if has_lost_owner {
    return Outcome { weighing: remedy(edit records, id, load_family(edit records, id), edited) }
  }

  count_change(edit records, id, 1)
  Outcome {}
}

// Keeps a hidden copy or promotes a dependent in its place, whichever takes fewer bytes.
fn remedy(edit records: Records, id: AnchorId, hidden: Family, edited: Key?) -> Weighing {
  (kept, weighing) = hidden.remedied(edited)
  if weighing.promotes() {
    for group in kept { move_rows(edit records, group) }
    _ = records.remove_anchor_if_unused(id)
  }

  weighing
}

// A row that's far from its anchor counts as several changes, so drift brings a review sooner.
fn drift_weight(delta_size: Size, row_size: Size) -> Size { 1 + 16 * delta_size / (row_size + 1) }

// Notes that a dependent has come or gone. A review reads the whole family, so the next one waits
// for half as many changes as it has dependents, and each change pays a bounded share.
fn count_change(edit records: Records, id: AnchorId, weight: Size) {
  remaining = records.countdown(id) - weight
  if remaining > 0 { records.set_countdown(id, remaining) } else { review(edit records, id) }
}

// Picks new anchors for dependents that have drifted, and asks again whether a hidden copy pays.
fn review(edit records: Records, id: AnchorId) {
  var members = load_family(edit records, id)
  for group in members.regroup() { move_rows(edit records, group) }
  records.set_countdown(id, members.dependents.size / 2)
  if members.anchor.owner is none and not records.remove_anchor_if_unused(id) {
    _ = remedy(edit records, id, members, none)
  }
}

fn load_family(edit records: Records, id: AnchorId) -> Family {
  var dependents = List<Dependent>()
  for key in records.dependents_of(id) {
    if records.row(key) is not some(:difference(anchor_id, delta)) or anchor_id != id {
      fail Damaged { problem: "row {key} is wrongly listed under anchor {id}" }
    }

    dependents.push(Dependent { key, delta })
  }

  Family { anchor: records.anchor(id), dependents }
}

// Stores a new family, in place of its rows' old records.
fn move_rows(edit records: Records, to: Family) {
  id = records.add_anchor(to.anchor)
  records.set_countdown(id, to.dependents.size / 2)
  if to.anchor.owner is some(key) { records.replace_row(key, :whole(id)) }
  for dependent in to.dependents {
    records.replace_row(dependent.key, :difference(id, dependent.delta))
  }
}
