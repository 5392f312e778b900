// An anchor with its dependents, and the terms in which claims speak of such a family. Its two
// parts are the ways to store the same rows in fewer bytes.
part remedies, reviews

import xxh
import ./damage { Damaged }
import ./differences { Encoder }
import ./grouping
import ./records { Anchor, Key }
import ./samples { Clustering }

pub data Dependent { key: Key, difference: List<u8> }
pub data Family { anchor: Anchor, dependents: List<Dependent> }

// The bytes that a family takes. The claims use these two, which can't overflow.
pub spec fn size_of(family: Family) -> Int {
  family.anchor.text.size + family.dependents.sum(dependent => dependent.difference.size)
}

pub spec fn size_of_all(families: [Family]) -> Int { families.sum(family => size_of(family)) }

pub fn Family.stored_size(self) -> Int {
  claim result == size_of(self)

  @anchor.text.size + @dependents.sum(dependent => dependent.difference.size)
}

fn stored_size_of(families: [Family]) -> Int {
  claim result == size_of_all(families)

  families.sum(family => family.stored_size())
}

// One of the family's rows has this key, and reads as this text.
pub spec fn has_row(family: Family, key: Key, text: [u8]) -> Bool {
  (family.anchor.owner == key and family.anchor.text == text)
    or has_dependent(family.anchor.text, family.dependents, key, text)
}

pub spec fn any_has_row(families: [Family], key: Key, text: [u8]) -> Bool {
  any family in families { has_row(family, key, text) }
}

pub spec fn has_dependent(anchor: [u8], dependents: [Dependent], key: Key, text: [u8]) -> Bool {
  any dependent in dependents {
    dependent.key == key and differences.spelled(anchor, dependent.difference) == text
  }
}

// How many of the family's rows have this key.
pub spec fn copies(family: Family, key: Key) -> Int {
  Int(family.anchor.owner == key) + family.dependents.count(dependent => dependent.key == key)
}

pub spec fn copies_in_all(families: [Family], key: Key) -> Int {
  families.sum(family => copies(family, key))
}

// Every difference fits the anchor, so nothing here has a reason to fail.
pub spec fn is_sound(family: Family) -> Bool {
  every dependent in family.dependents {
    differences.spelled(family.anchor.text, dependent.difference) is not none
  }
}

// Every difference fits the anchor, and spells a row that a list has room for.
pub spec fn is_readable(family: Family) -> Bool {
  every dependent in family.dependents {
    differences.spelled(family.anchor.text, dependent.difference) is some(row)
      and row.size <= 1 << 48
  }
}

// No difference takes more than half the size of its row.
pub spec fn is_lean(family: Family) -> Bool {
  every dependent in family.dependents {
    differences.spelled(family.anchor.text, dependent.difference) is some(row)
      and 2 * dependent.difference.size <= row.size
  }
}

pub fn rebuild(anchor: Anchor, difference: [u8]) -> List<u8> {
  claim fails == (differences.spelled(anchor.text, difference) is none)
  claim if succeeds { differences.spelled(anchor.text, difference) == result }

  differences.apply(anchor.text, difference)
    else fail Damaged { problem: "a difference doesn't fit its anchor" }
}
