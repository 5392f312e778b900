// Lemmas that tie a family in memory to the records that it came from.
part of store

proof fn a_loaded_family_is_sound(held: Contents, id: AnchorId, members: Family) {
  require is_sound(held), is_family_of(held, id, members)
  claim family.is_sound(members) and if is_lean(held) { family.is_lean(members) }
  claim every key: Key, text: List<u8> {
    if family.has_dependent(members.anchor.text, members.dependents, key, text) {
      text_at(held, key) == text
    }
  }
}

proof fn a_family_can_move(held: Contents, group: Family) {
  require family.is_readable(group)
  require every key: Key, text: List<u8> {
    if family.has_row(group, key, text) { text_at(held, key) == text }
  }

  claim can_move(held, group)

  if group.anchor.owner is some(key) { prove family.has_row(group, key, group.anchor.text) }
  prove every dependent in group.dependents {
    delta.spelled(group.anchor.text, dependent.delta) is some(text)
      and family.has_row(group, dependent.key, text)
  }
}

proof fn families_can_move(held: Contents, id: AnchorId, members: Family, groups: [Family]) {
  require is_sound(held), is_family_of(held, id, members)
  require every group in groups { family.is_readable(group) }
  require every key: Key, text: List<u8> {
    if family.any_has_row(groups, key, text) {
      family.has_dependent(members.anchor.text, members.dependents, key, text)
    }
  }

  claim every group in groups { can_move(held, group) } by {
    a_loaded_family_is_sound(held, id, members)
    a_family_can_move(held, group)
  }
}
