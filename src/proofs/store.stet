// What each step of a change does to the records, and the lemmas that join the steps up.
part of store

// The row's anchor is hidden if the row owned it, and is gone if it's hidden and has no dependents.
spec fn has_left(before: Contents, after: Contents, row: Row, left: Left?) -> Bool {
  id = row.anchor_id()
  anchor = before.anchors.get(id) else return false
  was_owner = row is :whole(_)
  hidden = if was_owner {
    before.with_anchor(id, Anchor { text: anchor.text, owner: none })
  } else {
    before
  }

  if (was_owner or anchor.owner is none) and not before.has_dependents(id) {
    left is none and identical(after, hidden.without_anchor(id))
  } else {
    left == Left { id, has_lost_owner: was_owner } and identical(after, hidden)
  }
}

// The weighing is of the family as it was stored, and only that family has changed.
spec fn is_remedied(before: Contents, after: Contents, id: AnchorId, weighing: Weighing) -> Bool {
  holds_remedy(after, id, weighing)
    and weighing.hidden_size == family_bytes(before, id)
    and stored_bytes(after)
      == bytes_outside(before, id) + min(weighing.hidden_size, weighing.promoted_size)
    and every key: Key {
      before.depends(key, id) or after.rows.get(key) == before.rows.get(key)
    }
}

// The family is this anchor and all its dependents, as they're stored.
spec fn is_family_of(held: Contents, id: AnchorId, members: Family) -> Bool {
  held.anchors.get(id) == members.anchor
    and (every dependent in members.dependents {
      held.rows.get(dependent.key) == Row.difference(id, dependent.difference)
    })
    and every key: Key {
      members.dependents.count(dependent => dependent.key == key) == Int(held.depends(key, id))
    }
}

// Each of the family's rows is in the store, with the same text.
spec fn can_move(held: Contents, to: Family) -> Bool {
  (if to.anchor.owner is some(key) { text_at(held, key) == to.anchor.text })
    and (every dependent in to.dependents {
      held.rows.has(dependent.key)
        and text_at(held, dependent.key)
          == differences.spelled(to.anchor.text, dependent.difference)
    })
}

// The anchors that were there are as they were.
spec fn keeps_anchors(before: Contents, after: Contents) -> Bool {
  every id: AnchorId {
    if before.anchors.has(id) { after.anchors.get(id) == before.anchors.get(id) }
  }
}

spec fn only_moves(before: Contents, after: Contents, is_still_lean: Bool) -> Bool {
  is_sound(after)
    and (every key: Key { text_at(after, key) == text_at(before, key) })
    and keeps_anchors(before, after)
    and if is_lean(before) and is_still_lean { is_lean(after) }
}

// Of the anchor's dependents, just these families' rows have left it, and they take just their
// size.
spec fn have_left(before: Contents, after: Contents, from: AnchorId, groups: [Family]) -> Bool {
  opaque
  bytes_outside(after, from) == bytes_outside(before, from) + family.size_of_all(groups)
    and keeps_anchors(before, after)
    and (every key: Key {
      if family.copies_in_all(groups, key) == 0 {
        after.rows.get(key) == before.rows.get(key)
      } else {
        not after.depends(key, from)
      }
    })
    and every group in groups {
      if group.anchor.owner is some(key) { after.rows.get(key) is some(:whole(_)) }
    }
}

// The families' rows are dependents of this anchor, and none is there twice.
spec fn can_leave(held: Contents, from: AnchorId, groups: [Family]) -> Bool {
  opaque
  held.anchors.has(from) and every key: Key {
    family.copies_in_all(groups, key) <= Int(held.depends(key, from))
  }
}

proof fn a_loaded_family_is_sound(held: Contents, id: AnchorId, members: Family) {
  require is_sound(held), is_family_of(held, id, members)
  claim family.is_sound(members) and if is_lean(held) { family.is_lean(members) }
  claim every key: Key, text: List<u8> {
    if family.has_dependent(members.anchor.text, members.dependents, key, text) {
      text_at(held, key) == text
    }
  }
}

proof fn families_can_move(held: Contents, id: AnchorId, members: Family, groups: [Family]) {
  require is_sound(held), is_family_of(held, id, members)
  require every group in groups { family.is_readable(group) }
  require every key: Key, text: List<u8> {
    if family.any_has_row(groups, key, text) {
      family.has_dependent(members.anchor.text, members.dependents, key, text)
    }
  }

  claim every group in groups { can_move(held, group) }
}

// A sum over a map can be taken over a list, if that has each of the keys that count just once.
pub proof fn sum_by_list<K: Key, V, T: Exact>(
  entries: SpecMap<K, V>,
  term: fn(MapEntry<K, V>) -> Int,
  items: [T],
  key_of: fn(T) -> K,
  item_term: fn(T) -> Int,
) {
  require every j in 0..items.size {
    every i in 0..j { key_of(items[i]) != key_of(items[j]) }
  }

  require every item in items {
    entries.get(key_of(item)) is some(value)
      and item_term(item) == term(MapEntry { key: key_of(item), value })
  }

  require every entry in entries.entry_list() {
    term(entry) == 0 or any item in items { key_of(item) == entry.key }
  }

  decreases items.size
  claim entries.entry_list().sum(term) == items.sum(item_term)

  if items.last() is some(last) {
    sum_by_list(entries.without(key_of(last)), term, items[..items.size - 1], key_of, item_term)
  }
}

proof fn a_loaded_family_has_its_size(held: Contents, id: AnchorId, members: Family) {
  require is_family_of(held, id, members)
  claim family.size_of(members) == family_bytes(held, id)

  sum_by_list(
    held.rows,
    entry => if entry.value.anchor_id() == id { difference_size(entry.value) } else { 0 },
    members.dependents,
    dependent => dependent.key,
    dependent => dependent.difference.size,
  )
}

// As `have_left`, for the family's owner and its first `count` dependents.
spec fn is_leaving(
  before: Contents,
  after: Contents,
  from: AnchorId,
  to: Family,
  count: Int,
) -> Bool {
  opaque

  require 0 <= count <= to.dependents.size

  moved = to.dependents[..count]
  bytes_outside(after, from)
      == bytes_outside(before, from)
        + to.anchor.text.size
        + moved.sum(dependent => dependent.difference.size)
    and keeps_anchors(before, after)
    and (every key: Key {
      if to.anchor.owner == key or moved.count(dependent => dependent.key == key) > 0 {
        not after.depends(key, from)
      } else {
        after.rows.get(key) == before.rows.get(key)
      }
    })
    and if to.anchor.owner is some(key) { after.rows.get(key) is some(:whole(_)) }
}

proof fn a_row_is_removed(held: Contents, key: Key, id: AnchorId) {
  claim if held.rows.get(key) is some(row) {
    stored_bytes(held.without_row(key)) == stored_bytes(held) - difference_size(row)
      and difference_bytes(held.without_row(key), id)
        == difference_bytes(held, id) - if row.anchor_id() == id { difference_size(row) } else { 0 }
  }
}

proof fn a_row_is_added(held: Contents, key: Key, row: Row, id: AnchorId) {
  claim if not held.rows.has(key) {
    stored_bytes(held.with_row(key, row)) == stored_bytes(held) + difference_size(row)
      and difference_bytes(held.with_row(key, row), id)
        == difference_bytes(held, id) + if row.anchor_id() == id { difference_size(row) } else { 0 }
  }
}

proof fn an_anchor_is_set(held: Contents, id: AnchorId, anchor: Anchor) {
  claim stored_bytes(held.with_anchor(id, anchor))
    == stored_bytes(held)
      + anchor.text.size
      - if held.anchors.get(id) is some(was) { was.text.size } else { 0 }

  map_sum_with(held.anchors.entry_list(), id, anchor, entry => entry.value.text.size)
}

proof fn a_row_leaves(held: Contents, from: AnchorId, key: Key, row: Row) {
  require held.depends(key, from), row.anchor_id() != from
  claim bytes_outside(held.without_row(key).with_row(key, row), from)
    == bytes_outside(held, from) + difference_size(row)

  a_row_is_removed(held, key, from)
  a_row_is_added(held.without_row(key), key, row, from)
}

proof fn the_owner_leaves(before: Contents, from: AnchorId, to: Family, id: AnchorId) {
  spec founded = before.with_anchor(id, to.anchor)
  claim if can_leave(before, from, [to]) and not before.anchors.has(id) {
    if to.anchor.owner is some(key) {
      before.rows.has(key)
        and is_leaving(before, founded.without_row(key).with_row(key, :whole(id)), from, to, 0)
    } else {
      is_leaving(before, founded, from, to, 0)
    }
  }

  if can_leave(before, from, [to]) and not before.anchors.has(id) {
    unfold can_leave(before, from, [to])
    prove bytes_outside(founded, from) == bytes_outside(before, from) + to.anchor.text.size
    if to.anchor.owner is some(key) {
      prove family.copies_in_all([to], key) >= 1
      a_row_leaves(founded, from, key, :whole(id))
    }
  }
}

proof fn a_dependent_leaves(
  before: Contents,
  now: Contents,
  from: AnchorId,
  to: Family,
  at: Int,
  id: AnchorId,
) {
  require 0 <= at < to.dependents.size

  spec key = to.dependents[at].key
  spec row = Row.difference(id, to.dependents[at].difference)
  spec applies = can_leave(before, from, [to])
    and not before.anchors.has(id)
    and is_leaving(before, now, from, to, at)
  claim if applies {
    now.rows.has(key)
      and is_leaving(before, now.without_row(key).with_row(key, row), from, to, at + 1)
  }

  if applies { a_row_leaves(now, from, key, row) }
}

proof fn a_family_has_left(before: Contents, after: Contents, from: AnchorId, to: Family) {
  claim if is_leaving(before, after, from, to, to.dependents.size) {
    have_left(before, after, from, [to])
  }
}

proof fn one_more_family_leaves(
  before: Contents,
  so_far: Contents,
  after: Contents,
  from: AnchorId,
  groups: [Family],
  at: Int,
) {
  require 0 <= at < groups.size

  spec applies = can_leave(before, from, groups) and have_left(before, so_far, from, groups[..at])
  claim if applies { can_leave(so_far, from, [groups[at]]) }
  claim if applies and have_left(so_far, after, from, [groups[at]]) {
    have_left(before, after, from, groups[..at + 1])
  }

  prove every key: Key {
    family.copies_in_all(groups[..at + 1], key)
        == family.copies_in_all(groups[..at], key) + family.copies_in_all([groups[at]], key)
      and family.copies_in_all(groups[..at + 1], key) <= family.copies_in_all(groups, key)
      and family.copies_in_all(groups[..at], key) >= 0
      and family.copies_in_all([groups[at]], key) >= 0
  }
}

// Once a hidden anchor's rows are all in other families, it's all that's left of its own.
proof fn all_have_left(
  before: Contents,
  after: Contents,
  id: AnchorId,
  hidden: Family,
  kept: [Family],
) {
  spec applies = is_family_of(before, id, hidden)
    and hidden.anchor.owner is none
    and every key: Key {
      family.copies_in_all(kept, key) == family.copies(hidden, key)
    }

  claim if applies { can_leave(before, id, kept) }
  claim if applies and have_left(before, after, id, kept) {
    not after.has_dependents(id)
      and stored_bytes(after.without_anchor(id))
        == bytes_outside(before, id) + family.size_of_all(kept)
      and (every key: Key {
        before.depends(key, id) or after.rows.get(key) == before.rows.get(key)
      })
      and every group in kept {
        if group.anchor.owner is some(key) { after.rows.get(key) is some(:whole(_)) }
      }
  }

  unfold have_left(before, after, id, kept)
  if applies and have_left(before, after, id, kept) {
    prove not after.has_dependents(id)
    prove difference_bytes(after, id) == 0
  }
}

proof fn a_row_is_taken_out(before: Contents, after: Contents, key: Key, left: Left?) {
  require is_sound(before)
  require if before.rows.get(key) is some(row) {
    has_left(before.without_row(key), after, row, left)
  } else {
    identical(after, before) and left is none
  }

  claim keeps_rows(before, after, key) and not after.rows.has(key)
  claim if needed_anchor(before, key) is some(id) {
    left == Left { id, has_lost_owner: true }
      and after.anchors.has(id)
      and stored_bytes(after) == stored_bytes(before)
      and family_bytes(after, id) == family_bytes(before, id)
  } else {
    left is not some(Left { has_lost_owner: true, .. })
  }

  if before.rows.get(key) is some(:whole(id)) {
    prove every other: Key {
      before.without_row(key).depends(other, id) == before.depends(other, id)
    }

    a_row_is_removed(before, key, id)
    if before.anchors.get(id) is some(was) {
      an_anchor_is_set(before.without_row(key), id, Anchor { text: was.text, owner: none })
    }
  }
}

proof fn a_row_is_put_in(
  before: Contents,
  after: Contents,
  key: Key,
  text: [u8],
  row: Row,
  left: Left?,
) {
  require is_sound(before), not before.rows.has(key), text.size <= 1 << 48
  require if row is :whole(id) {
    not before.anchors.has(id)
      and identical(after, before.with_anchor(id, Anchor { text, owner: key }).with_row(key, row))
  } else {
    search.fits(before, row, text) and identical(after, before.with_row(key, row))
  }

  claim keeps_rows(before, after, key)
    and text_at(after, key) == text
    and after.rows.get(key) == row
  claim if left is some(Left { id, .. }) and before.anchors.has(id) {
    stored_bytes(after)
        == stored_bytes(before) + (if row is :whole(_) { text.size } else { difference_size(row) })
      and family_bytes(after, id)
        == family_bytes(before, id)
          + (if after.depends(key, id) { difference_size(row) } else { 0 })
  }

  if left is some(Left { id, .. }) {
    a_row_is_added(before, key, row, id)
    an_anchor_is_set(before, row.anchor_id(), Anchor { text, owner: key })
  }
}
