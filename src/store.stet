// Reads, puts, imports, removes and regroups rows, in terms of the records that hold them. It also
// stores what a remedy or a review makes of a family.
part rules, proofs/store

import ./damage { Damaged }
import ./differences
import ./family { Dependent, Family, Weighing }
import ./lines { Line }
import ./records { Anchor, AnchorId, Contents, Key, Records, Row }
import ./review_timing
import ./search
import ./trees { Trees }

pub fn get(edit records: Records, key: Key) -> List<u8>? {
  // A row comes from at most two stored records.
  claim Trees.get.calls.size <= 2 and Trees.scan never called
  claim identical(records.contents, old records.contents)
  claim if records.is_faithful() { (old records).is_faithful() }
  claim if succeeds and records.is_faithful() { result == text_at(records.contents, key) }

  row = try records.row(key)
  text_of(edit records, row)
}

pub fn text_of(edit records: Records, row: Row) -> List<u8> {
  claim identical(records.contents, old records.contents)
  claim if records.is_faithful() { (old records).is_faithful() }
  claim if succeeds and records.is_faithful() { text_in(records.contents, row) == result }

  anchor = records.anchor(row.anchor_id())
  match row {
    :whole(_) => anchor.text
    :difference(_, difference) => family.rebuild(anchor, difference)
  }
}

// Fails unless the records agree with each other, and every row can be read.
pub fn check(edit records: Records) {
  claim identical(records.contents, old records.contents)
  claim if records.is_faithful() { (old records).is_faithful() }

  records.check()
  for (_, row) in records.all_rows() { _ = text_of(edit records, row) }
}

// What else a change did: if the row was an anchor with dependents, how its remedy was chosen.
pub data Outcome { weighing: Weighing? = none }

pub fn put(edit records: Records, key: Key, text: [u8]) -> Outcome {
  // The row reads back exactly, no other row changes, and none is stranded.
  claim if succeeds and is_covered(old records, records) {
    text_at(records.contents, key) == text
      and keeps_rows(old records.contents, records.contents, key)
  }

  // If other rows depended on its old text, the store holds the smaller remedy, in just the bytes
  // that were weighed. They include the new text's difference if that joined the family.
  claim if succeeds and is_covered(old records, records) {
    before = old records.contents
    if needed_anchor(before, key) is some(id) and text_at(before, key) != text {
      result.weighing is some(weighing) and holds_remedy(records.contents, id, weighing) and {
        joined = weighing.hidden_size - family_bytes(before, id)
        apart = stored_bytes(records.contents)
          - bytes_outside(before, id)
          - min(weighing.hidden_size, weighing.promoted_size)
        (apart == 0 and 0 <= 2 * joined <= text.size)
          or (joined == 0
            and records.contents.rows.get(key) is some(row)
            and apart == if row is :whole(_) { text.size } else { difference_size(row) })
      }
    } else {
      result.weighing is none
    }
  }

  claim if succeeds and result.weighing is some(weighing) { is_weighed(weighing) }
  claim if records.is_faithful() { (old records).is_faithful() }

  if get(edit records, key) == text { return Outcome {} }
  left = if records.remove_row(key) is some(row) { leave_anchor(edit records, row) } else { none }
  spec vacated = records.contents
  proof if is_covered(old records, records) {
    a_row_is_taken_out(old records.contents, vacated, key, left)
  }

  // The new text goes in first. If it depends on the old one, both remedies have to pay for it.
  row = search.best_difference(edit records, text, left?.id)
    else Row.whole(records.add_anchor(Anchor { text, owner: key }))
  records.add_row(key, row)
  proof if is_covered(old records, records) {
    a_row_is_put_in(vacated, records.contents, key, text, row, left)
  }

  outcome = settle(edit records, left, key)

  // The row is looked up again, since settling may have moved it.
  if records.row(key) is some(:difference(id, difference)) and outcome.weighing is none {
    count_edit(edit records, id, review_timing.arrival_weight(difference, text))
  }

  outcome
}

// Puts each of the rows. Of two with one key, the later wins.
//
// Editing an anchor re-encodes its whole family, and the heir may be a row that's soon to be edited
// too. So anchors go last, when every row that could be an heir already has its new text.
pub fn put_all(edit records: Records, rows: [Line]) {
  // Each key has the text of its last line, and no other row changes.
  claim if succeeds and is_covered(old records, records) {
    is_sound(records.contents) and every key: Key {
      text_at(records.contents, key) == text_after(old records.contents, rows, key)
    }
  }

  // For each row that others depend on, the position of its last line.
  var postponed_lines = Map<Key, Size>()
  for at, row in rows {
    invariant every _, last in postponed_lines { last < rows.size }
    invariant if is_covered(old records, records) {
      is_sound(records.contents) and every key: Key {
        text_after(old records.contents, rows[..at], key)
          == if postponed_lines.get(key) is some(last) {
            rows[last].text
          } else {
            text_at(records.contents, key)
          }
      }
    }

    if postponed_lines.has(row.key) or is_depended_on(edit records, row.key) {
      postponed_lines[row.key] = at
    } else {
      _ = put(edit records, row.key, row.text)
    }
  }

  for key, at in postponed_lines {
    invariant if is_covered(old records, records) {
      is_sound(records.contents) and every name: Key {
        _rest.has(name)
          or text_at(records.contents, name) == text_after(old records.contents, rows, name)
      }
    }

    _ = put(edit records, key, rows[at].text)
  }
}

fn is_depended_on(edit records: Records, key: Key) -> Bool {
  records.row(key) is some(:whole(id)) and records.has_dependents(id)
}

// Returns none if there's no such row.
pub fn remove(edit records: Records, key: Key) -> Outcome? {
  // The row is gone, no other row changes, and none is stranded.
  claim if succeeds and is_covered(old records, records) {
    (result is not none) == (old records.contents).rows.has(key)
      and not records.contents.rows.has(key)
      and keeps_rows(old records.contents, records.contents, key)
  }

  // If other rows depended on it, the store holds the smaller remedy, in just the bytes that were
  // weighed.
  claim if succeeds and is_covered(old records, records) and result is some(outcome) {
    before = old records.contents
    if needed_anchor(before, key) is some(id) {
      outcome.weighing is some(weighing)
        and holds_remedy(records.contents, id, weighing)
        and weighing.hidden_size == family_bytes(before, id)
        and stored_bytes(records.contents)
          == bytes_outside(before, id) + min(weighing.hidden_size, weighing.promoted_size)
    } else {
      outcome.weighing is none
    }
  }

  claim if succeeds and result?.weighing is some(weighing) { is_weighed(weighing) }

  row = try records.remove_row(key)
  left = leave_anchor(edit records, row)
  proof if is_covered(old records, records) {
    a_row_is_taken_out(old records.contents, records.contents, key, left)
  }

  settle(edit records, left, key)
}

// Each row's key and text, in the order of their keys.
fn all_texts(edit records: Records) -> List<(Key, List<u8>)> {
  spec held = old records.contents
  claim if records.is_faithful() { (old records).is_faithful() }
  claim if succeeds and records.is_faithful() {
    (every pair in result { text_at(held, pair.0) == pair.1 }) and every key: Key {
      held.rows.has(key) == any pair in result { pair.0 == key }
    }
  }

  var texts = List<(Key, List<u8>)>()
  rows = records.all_rows()
  spec listed = records
  for done, (key, row) in rows {
    invariant identical(records.contents, held) and texts.size == done
    invariant if records.is_faithful() {
      listed.is_faithful() and every at in 0..done {
        texts[at].0 == rows[at].0 and text_in(held, rows[at].1) == texts[at].1
      }
    }

    texts.push((key, text_of(edit records, row)))
  }

  texts
}

// Stores every row again, just as importing the export into a new store would.
pub fn regroup_all(edit records: Records) {
  claim if records.is_faithful() { (old records).is_faithful() }
  claim if succeeds and records.is_faithful() {
    has_same_rows(old records.contents, records.contents)
      and is_sound(records.contents)
      and is_lean(records.contents)
  }

  rows = all_texts(edit records)
  spec listed = records
  records.clear()
  for done, (key, text) in rows {
    invariant if records.is_faithful() {
      listed.is_faithful()
        and is_sound(records.contents)
        and is_lean(records.contents)
        and every name: Key {
          text_at(records.contents, name)
            == if rows[..done].any(pair => pair.0 == name) {
              text_at(old records.contents, name)
            } else {
              none
            }
        }
    }

    _ = put(edit records, key, text)
  }
}

// An anchor that a row has left, and that other rows still need.
data Left { id: AnchorId, has_lost_owner: Bool }

// Updates the anchor of a row that was just removed. Returns none if it's no longer needed.
fn leave_anchor(edit records: Records, row: Row) -> Left? {
  claim if records.is_faithful() { (old records).is_faithful() }
  claim if succeeds and records.is_faithful() {
    has_left(old records.contents, records.contents, row, result)
  }

  id = row.anchor_id()
  has_lost_owner = row is :whole(_)
  if has_lost_owner { records.hide_anchor(id) }

  if records.anchor(id).owner is none and records.remove_anchor_if_unused(id) { return none }
  Left { id, has_lost_owner }
}

fn settle(edit records: Records, left: Left?, edited: Key) -> Outcome {
  claim if records.is_faithful() { (old records).is_faithful() }
  claim if succeeds and is_covered(old records, records) {
    keeps_rows(old records.contents, records.contents, none)
  }

  claim if succeeds and is_covered(old records, records) {
    if left is some(Left { id: anchor_id, has_lost_owner: true }) {
      result.weighing is some(weighing)
        and is_remedied(old records.contents, records.contents, anchor_id, weighing)
    } else {
      result.weighing is none
    }
  }

  Left { id, has_lost_owner } = left else return Outcome {}
  if has_lost_owner {
    return Outcome { weighing: remedy(edit records, id, edited) }
  }

  count_edit(edit records, id, review_timing.departure_weight)
  Outcome {}
}

// Keeps a hidden copy or promotes a dependent in its place, whichever takes fewer bytes.
fn remedy(edit records: Records, id: AnchorId, edited: Key?) -> Weighing {
  claim if records.is_faithful() { (old records).is_faithful() }
  claim if succeeds and is_covered(old records, records) {
    keeps_rows(old records.contents, records.contents, none)
  }

  claim if succeeds and is_covered(old records, records) {
    is_remedied(old records.contents, records.contents, id, result)
  }

  // What's weighed is the whole family, so the claims on `remedied` are about the stored rows.
  claim if succeeds and records.is_faithful() {
    any Family.remedied(members, _) returned choice {
      is_family_of(old records.contents, id, members) and choice.1 == result
    }
  }

  hidden = load_family(edit records, id)
  proof if is_covered(old records, records) {
    a_loaded_family_has_its_size(records.contents, id, hidden)
  }

  (kept, weighing) = hidden.remedied(edited)
  if weighing.promotes() {
    proof if is_covered(old records, records) {
      families_can_move(records.contents, id, hidden, kept)
    }

    move_families(edit records, proof_only(id), kept)
    proof all_have_left(old records.contents, records.contents, id, hidden, kept)
    _ = records.remove_anchor_if_unused(id)
  }

  weighing
}

// Notes that a dependent has come or gone, and reviews the family if that's due.
fn count_edit(edit records: Records, id: AnchorId, weight: Size) {
  claim if records.is_faithful() { (old records).is_faithful() }
  claim if succeeds and is_covered(old records, records) {
    keeps_rows(old records.contents, records.contents, none)
  }

  if review_timing.count_down(edit records, id, weight) { review(edit records, id) }
}

// Picks new anchors for dependents that have drifted, and asks again whether a hidden copy pays.
fn review(edit records: Records, id: AnchorId) {
  claim if records.is_faithful() { (old records).is_faithful() }
  claim if succeeds and is_covered(old records, records) {
    keeps_rows(old records.contents, records.contents, none)
  }

  var members = load_family(edit records, id)
  spec loaded = members
  groups = members.split_off_groups()
  proof if is_covered(old records, records) {
    a_loaded_family_is_sound(records.contents, id, loaded)
    families_can_move(records.contents, id, loaded, groups)
  }

  move_families(edit records, proof_only(id), groups)
  review_timing.start_countdown(edit records, id, members)
  if members.anchor.owner is none and not records.remove_anchor_if_unused(id) {
    _ = remedy(edit records, id, none)
  }
}

fn load_family(edit records: Records, id: AnchorId) -> Family {
  claim identical(records.contents, old records.contents)
  claim if records.is_faithful() { (old records).is_faithful() }
  claim if succeeds and records.is_faithful() { is_family_of(records.contents, id, result) }

  var dependents = List<Dependent>()
  keys = records.dependents_of(id)
  spec listed = records
  for at, key in keys {
    invariant if records.is_faithful() {
      listed.is_faithful()
        and (every dependent in dependents {
          records.contents.rows.get(dependent.key) == Row.difference(id, dependent.difference)
        })
        and every name: Key {
          dependents.count(dependent => dependent.key == name) == Int(keys[..at].has(name))
        }
    }

    if records.row(key) is not some(:difference(anchor_id, difference)) or anchor_id != id {
      fail Damaged { problem: "row {key} is wrongly listed under anchor {id}" }
    }

    dependents.push(Dependent { key, difference })
  }

  Family { anchor: records.anchor(id), dependents }
}

// Stores new families for some of the dependents of the anchor `from`.
fn move_families(edit records: Records, from: ProofOnly<AnchorId>, groups: [Family]) {
  spec before = old records.contents
  spec is_ready = is_sound(before) and every group in groups { can_move(before, group) }
  spec are_lean = every group in groups { family.is_lean(group) }
  claim if records.is_faithful() { (old records).is_faithful() }
  claim if succeeds and records.is_faithful() and is_ready {
    only_moves(before, records.contents, are_lean)
  }

  claim if succeeds and records.is_faithful() and can_leave(before, from, groups) {
    have_left(before, records.contents, from, groups)
  }

  for at, group in groups {
    invariant if records.is_faithful() and can_leave(before, from, groups) {
      have_left(before, records.contents, from, groups[..at])
    }

    spec so_far = records.contents
    move_rows(edit records, from, group)
    proof one_more_family_leaves(before, so_far, records.contents, from, groups, at)
  }
}

// Stores a new family, in place of its rows' old records.
fn move_rows(edit records: Records, from: ProofOnly<AnchorId>, to: Family) {
  spec before = old records.contents
  spec is_ready = is_sound(before) and can_move(before, to)
  claim if records.is_faithful() { (old records).is_faithful() }
  claim if succeeds and records.is_faithful() and is_ready {
    only_moves(before, records.contents, family.is_lean(to))
  }

  claim if succeeds and records.is_faithful() and can_leave(before, from, [to]) {
    have_left(before, records.contents, from, [to])
  }

  id = records.add_anchor(to.anchor)
  review_timing.start_countdown(edit records, id, to)
  if to.anchor.owner is some(key) { records.replace_row(key, :whole(id)) }
  proof the_owner_leaves(before, from, to, id)
  for at, dependent in to.dependents {
    invariant if records.is_faithful() and is_ready {
      only_moves(before, records.contents, family.is_lean(to))
        and records.contents.anchors.get(id) == to.anchor
    }

    invariant if records.is_faithful() and can_leave(before, from, [to]) {
      not before.anchors.has(id) and is_leaving(before, records.contents, from, to, at)
    }

    proof a_dependent_leaves(before, records.contents, from, to, at, id)
    records.replace_row(dependent.key, :difference(id, dependent.difference))
  }

  proof a_family_has_left(before, records.contents, from, to)
}
