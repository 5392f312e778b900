// How the trees' entries stand for the records, and the lemmas about their keys.
part of records

// The trees' entries are these records, and each dependent is listed under its anchor.
spec fn encodes(held: Entries, contents: Contents, next_id: AnchorId) -> Bool {
  encodes_rows(held, contents)
    and encodes_anchors(held, contents)
    and lists_dependents(held, contents)
    and (every id: AnchorId { id < next_id or not contents.anchors.has(id) })
    and if held.get((:counters, next_id_key.bytes)) is some(saved) {
      bytes.spells(saved, next_id)
    } else {
      next_id == 1
    }
}

spec fn encodes_rows(held: Entries, contents: Contents) -> Bool {
  every key: Key {
    if held.get((:rows, key.bytes)) is some(saved) {
      contents.rows.get(key) is some(row) and bytes.spells(saved, row)
    } else {
      not contents.rows.has(key)
    }
  }
}

spec fn encodes_anchors(held: Entries, contents: Contents) -> Bool {
  every id: AnchorId {
    if held.get((:anchors, id_bytes(id))) is some(saved) {
      contents.anchors.get(id) is some(anchor) and bytes.spells(saved, anchor)
    } else {
      not contents.anchors.has(id)
    }
  }
}

spec fn lists_dependents(held: Entries, contents: Contents) -> Bool {
  (every id: AnchorId, key: Key {
    held.has((:dependents, listing(id, key))) == contents.depends(key, id)
  })
    and every listed: List<u8> {
      if held.has((:dependents, listed)) {
        any id: AnchorId, key: Key { listed == listing(id, key) }
      }
    }
}

spec fn id_bytes(id: AnchorId) -> List<u8> {
  opaque
  size = id.bit_width().ceil_div(8)
  [u8(size)] + u64(id).be_bytes()[8 - size..]
}

spec fn listing(id: AnchorId, key: Key) -> List<u8> {
  opaque
  id_bytes(id) + key.bytes
}

// No id's key starts another's.
proof fn ids_are_told_apart(a: AnchorId, b: AnchorId, rest: [u8]) {
  claim if id_bytes(a).is_prefix_of(id_bytes(b) + rest) { a == b } by {
    unfold id_bytes(a)
    unfold id_bytes(b)
    cases a.bit_width().ceil_div(8)
  }
}

proof fn ids_differ(a: AnchorId, b: AnchorId) {
  about id_bytes(a), id_bytes(b)
  claim if id_bytes(a) == id_bytes(b) { a == b }

  ids_are_told_apart(a, b, [])
}

proof fn listings_differ(a: AnchorId, first: Key, b: AnchorId, second: Key) {
  about listing(a, first), listing(b, second)
  claim if listing(a, first) == listing(b, second) { a == b and first == second }
}

proof fn listing_starts_with_id(id: AnchorId, other: AnchorId, key: Key) {
  about id_bytes(id), listing(other, key)
  claim id_bytes(id).is_prefix_of(listing(other, key)) == (id == other)
  claim if id == other { listing(other, key)[id_bytes(id).size..] == key.bytes }
}
