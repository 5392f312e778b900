// The terms in which claims state the store's rules: those on reading and changing a row, on an
// import, on `pack` and on the report.
part of store

// What a row reads as, or none if it isn't there or can't be read.
pub spec fn text_at(held: Contents, key: Key) -> List<u8>? { text_in(held, try held.rows.get(key)) }

pub spec fn text_in(held: Contents, row: Row) -> List<u8>? {
  match row {
    :whole(id) => (try held.anchors.get(id)).text
    :difference(id, difference) => differences.spelled((try held.anchors.get(id)).text, difference)
  }
}

// What a row should read as after these lines are imported.
spec fn text_after(held: Contents, rows: [Line], key: Key) -> List<u8>? {
  decreases rows.size

  final = rows.last() else return text_at(held, key)
  if final.key == key { final.text } else { text_after(held, rows[..rows.size - 1], key) }
}

// No row is stranded: each can be read, and one that's whole owns its anchor.
pub spec fn is_sound(held: Contents) -> Bool {
  every key: Key {
    if held.rows.get(key) is some(row) {
      text_at(held, key) is not none
        and if row is :whole(id) { held.anchors.get(id) is some(anchor) and anchor.owner == key }
    }
  }
}

// No difference takes more than half the size of its row.
pub spec fn is_lean(held: Contents) -> Bool {
  every key: Key {
    if held.rows.get(key) is some(:difference(_, difference)) {
      text_at(held, key) is some(text) and 2 * difference.size <= text.size
    }
  }
}

pub spec fn difference_size(row: Row) -> Int {
  if row is :difference(_, difference) { difference.size } else { 0 }
}

// The bytes that the anchors and the differences take.
pub spec fn stored_bytes(held: Contents) -> Int {
  held.anchors.entry_list().sum(entry => entry.value.text.size)
    + held.rows.entry_list().sum(entry => difference_size(entry.value))
}

// The same, of just one anchor and its dependents.
spec fn family_bytes(held: Contents, id: AnchorId) -> Int {
  (if held.anchors.get(id) is some(anchor) { anchor.text.size } else { 0 })
    + difference_bytes(held, id)
}

spec fn difference_bytes(held: Contents, id: AnchorId) -> Int {
  held.rows.entry_list()
    .sum(entry => if entry.value.anchor_id() == id { difference_size(entry.value) } else { 0 })
}

spec fn bytes_outside(held: Contents, id: AnchorId) -> Int {
  stored_bytes(held) - family_bytes(held, id)
}

// The store holds the remedy that this weighing chose for the anchor.
spec fn holds_remedy(held: Contents, id: AnchorId, weighing: Weighing) -> Bool {
  if weighing.promoted_size <= weighing.hidden_size {
    not held.anchors.has(id) and held.rows.get(weighing.heir) is some(:whole(_))
  } else {
    held.anchors.get(id) is some(anchor) and anchor.owner is none
  }
}

// The anchor that this row owns, if other rows depend on it.
spec fn needed_anchor(held: Contents, key: Key) -> AnchorId? {
  if held.rows.get(key) is some(:whole(id)) and held.has_dependents(id) { id } else { none }
}

// Every row but the edited one reads as it did, and the store is as sound and as lean as it was.
spec fn keeps_rows(before: Contents, after: Contents, edited: Key?) -> Bool {
  is_sound(after)
    and (every key: Key { key == edited or text_at(after, key) == text_at(before, key) })
    and if is_lean(before) { is_lean(after) }
}

// No row is lost, added or changed.
pub spec fn has_same_rows(before: Contents, after: Contents) -> Bool {
  every key: Key {
    after.rows.has(key) == before.rows.has(key) and text_at(after, key) == text_at(before, key)
  }
}

// A new store is sound and lean, so `put` and `remove` keep it so for good.
pub proof fn an_empty_store_is_sound(held: Contents) {
  claim if held.rows.is_empty() { is_sound(held) and is_lean(held) }
}

// The store's claims are about a call that began with a sound store, and whose trees were faithful.
spec fn is_covered(before: Records, after: Records) -> Bool {
  is_sound(before.contents) and after.is_faithful()
}

// The weighing is one that `remedy` made, and so its claims hold of both sizes.
spec fn is_weighed(weighing: Weighing) -> Bool {
  any remedy(_, _, _) returned made { made == weighing }
}
