// What becomes of a family whose anchor has lost its row: it keeps a hidden copy, or promotes one
// of its dependents.
part of family

// Each heir that's tried has every other dependent re-encoded against it.
const max_heirs = 32

// Returns the same dependents' rows, with the one at `heir` as the anchor of the rest. Its family
// comes first. A row whose difference would be over half its size is a family of its own.
fn Family.promoted(self, heir: Size) -> List<Family> {
  require heir < @dependents.size
  claim if is_sound(self) { succeeds }
  claim if succeeds {
    result.size > 0 and result[0].anchor.owner == @dependents[heir].key
  }

  claim if succeeds {
    every family in result { is_readable(family) and is_lean(family) }
  }

  claim if succeeds {
    every key: Key, text: List<u8> {
      any_has_row(result, key, text) == has_dependent(@anchor.text, @dependents, key, text)
    }
  }

  claim if succeeds {
    every key: Key {
      copies_in_all(result, key) == @dependents.count(dependent => dependent.key == key)
    }
  }

  text = rebuild(@anchor, @dependents[heir].difference)
  encoder = Encoder(text)
  var dependents = List<Dependent>(), loners = List<Family>()
  for at, dependent in @dependents {
    invariant every key: Key, row: List<u8> {
      has_dependent(@anchor.text, @dependents[..at], key, row)
        == (has_dependent(text, dependents, key, row)
          or any_has_row(loners, key, row)
          or (heir < at and key == @dependents[heir].key and row == text))
    }

    invariant every key: Key {
      @dependents[..at].count(each => each.key == key)
        == dependents.count(each => each.key == key)
          + copies_in_all(loners, key)
          + Int(heir < at and key == @dependents[heir].key)
    }

    if at == heir { continue }
    own_text = rebuild(@anchor, dependent.difference)
    difference = encoder.encode(own_text)
    if grouping.is_worth_storing(difference, own_text) {
      dependents.push(Dependent { key: dependent.key, difference })
    } else {
      loners.push(Family {
        anchor: Anchor { text: own_text, owner: dependent.key },
        dependents: [],
      })
    }
  }

  loners.insert(0, Family { anchor: Anchor { text, owner: @dependents[heir].key }, dependents })
  loners
}

// Returns the dependents that are tried for promotion. If there are too many, they're a scattering
// of them, and last the one nearest to the anchor. Neither the first few by key nor the nearest may
// be favored: numbered rows are nearest to their neighbors, so editing them in order would edit
// each heir next, and re-encode the family every time.
fn Family.heirs(self, edited: Key?) -> List<Size> {
  claim every at in result { at < @dependents.size and @dependents[at].key != edited }
  claim if @dependents.size <= 32 {
    result.size <= 32
      and every at, dependent in @dependents { dependent.key == edited or result.has(at) }
  }

  others =
    List<Size>.filled_by(@dependents.size, at => at).filter(at => @dependents[at].key != edited)
  if others.size <= max_heirs { return others }

  scattered = others.sorted_by(at => xxh.xxh64(@dependents[at].key))
  nearest = scattered.min_by(at => @dependents[at].difference.size) else panic("there are many")
  var heirs = copy scattered.first_items(max_heirs)
  heirs.push_unique(nearest)
  heirs
}

// What the two remedies would take, for an anchor that has lost its row.
pub data Weighing { hidden_size: Int, promoted_size: Int, heir: Key }

pub fn Weighing.promotes(self) -> Bool { @promoted_size <= @hidden_size }

// Returns the rows as they should be stored, given that their anchor has lost its row, and why.
// The row that's being `edited` isn't promoted, so there has to be another dependent.
pub fn Family.remedied(self, edited: Key?) -> (List<Family>, Weighing) {
  require @anchor.owner is none, @dependents.any(dependent => dependent.key != edited)
  claim if is_sound(self) { succeeds }

  // No row is lost, added or changed.
  claim if succeeds {
    every key: Key, text: List<u8> { any_has_row(result.0, key, text) == has_row(self, key, text) }
  }

  claim if succeeds {
    every key: Key { copies_in_all(result.0, key) == copies(self, key) }
  }

  // The weighing says truly what was chosen, and that's the smaller.
  claim if succeeds {
    result.1.hidden_size == size_of(self)
      and size_of_all(result.0) == min(result.1.hidden_size, result.1.promoted_size)
      and if result.1.promotes() {
        result.0.size > 0 and result.0[0].anchor.owner == result.1.heir and result.1.heir != edited
      } else {
        result.0 == [self]
      }
  }

  // The promotion's size is true even if it wasn't chosen.
  claim if succeeds {
    any at, dependent in @dependents {
      dependent.key == result.1.heir
        and if @promoted(at) returns families { size_of_all(families) == result.1.promoted_size }
    }
  }

  // A promotion leaves no difference that's over half the size of its row.
  claim if succeeds and result.1.promotes() {
    every family in result.0 { is_readable(family) and is_lean(family) }
  }

  // In a family of up to 32, no other row's promotion would take fewer bytes.
  claim if succeeds and @dependents.size <= 32 {
    every at, dependent in @dependents {
      dependent.key == edited or size_of_all(result.0) <= size_of_all(@promoted(at))
    }
  }

  var best: List<Family>? = none
  spec var chosen: Size = 0
  heirs = @heirs(edited)
  for tried, heir in heirs {
    invariant if best is some(so_far) {
      so_far.size > 0
        and chosen < @dependents.size
        and so_far[0].anchor.owner == @dependents[chosen].key
        and size_of_all(@promoted(chosen)) == size_of_all(so_far)
        and (every key: Key { copies_in_all(so_far, key) == copies(self, key) })
        and so_far[0].anchor.owner != edited
        and (every family in so_far { is_readable(family) and is_lean(family) })
        and (every at in heirs[..tried] { size_of_all(so_far) <= size_of_all(@promoted(at)) })
        and every key: Key, text: List<u8> {
          any_has_row(so_far, key, text) == has_row(self, key, text)
        }
    } else {
      tried == 0
    }

    // The nearest row is only tried if the hidden copy would win without it.
    if tried == max_heirs and best is some(so_far) and stored_size_of(so_far) <= @stored_size() {
      break
    }

    promoted = @promoted(heir)
    if best is not some(so_far) or stored_size_of(promoted) < stored_size_of(so_far) {
      best = promoted
      spec chosen = heir
    }
  }

  cheapest = best else panic("there's a dependent to try")
  weighing = Weighing {
    hidden_size: @stored_size(),
    promoted_size: stored_size_of(cheapest),
    heir: cheapest[0].anchor.owner else panic("a promoted anchor belongs to its heir"),
  }

  (if weighing.promotes() { cheapest } else { [self] }, weighing)
}
