// An anchor with its dependents, and the ways to store the same rows in fewer bytes.
import xxh
import ./damage { Damaged }
import ./delta { Encoder }
import ./records { Anchor, Key }

pub data Dependent { key: Key, delta: List<u8> }
pub data Family { anchor: Anchor, dependents: List<Dependent> }

// Each heir that's tried has every other dependent re-encoded against it.
const max_heirs = 32

pub fn Family.stored_size(self) -> Int {
  @anchor.text.size + @dependents.sum(dependent => dependent.delta.size)
}

pub fn rebuild(anchor: Anchor, changes: [u8]) -> List<u8> {
  delta.apply(anchor.text, changes)
    else fail Damaged { problem: "a difference doesn't fit its anchor" }
}

// Returns the same dependents' rows, with the one at `heir` as the anchor of the rest.
fn Family.promoted(self, heir: Size) -> Family {
  require heir < @dependents.size

  text = rebuild(@anchor, @dependents[heir].delta)
  encoder = Encoder(text)
  var dependents = List<Dependent>()
  for at, dependent in @dependents {
    if at == heir { continue }
    changes = encoder.encode(rebuild(@anchor, dependent.delta))
    dependents.push(Dependent { key: dependent.key, delta: changes })
  }

  Family { anchor: Anchor { text, owner: @dependents[heir].key }, dependents }
}

// Returns the dependents that are tried for promotion. If there are too many, they're the one
// nearest to the anchor and a scattering of the rest. The first few by key wouldn't do: removing
// rows in order would then remove each heir next, and re-encode the family every time.
fn Family.heirs(self, edited: Key?) -> List<Size> {
  others =
    List<Size>.filled_by(@dependents.size, at => at).filter(at => @dependents[at].key != edited)
  if others.size <= max_heirs { return others }

  scattered = others.sorted_by(at => xxh.xxh64(@dependents[at].key))
  nearest = scattered.min_by(at => @dependents[at].delta.size) else panic("there are many")
  var heirs: List<Size> = [nearest]
  heirs.extend(scattered.filter(at => at != nearest).first_items(max_heirs - 1))
  heirs
}

// What the two remedies would take, for an anchor that has lost its row.
pub data Weighing { hidden_size: Int, promoted_size: Int, heir: Key }

pub fn Weighing.promotes(self) -> Bool { @promoted_size <= @hidden_size }

// Returns the family as it should be stored, given that its anchor has lost its row, and why.
// The row that's being `edited` isn't promoted, so there has to be another dependent.
pub fn Family.remedied(self, edited: Key?) -> (Family, Weighing) {
  var best: Family? = none
  for heir in @heirs(edited) {
    promoted = @promoted(heir)
    if best is not some(so_far) or promoted.stored_size() < so_far.stored_size() { best = promoted }
  }

  cheapest = best else panic("an anchor is only kept for a row other than the edited one")
  weighing = Weighing {
    hidden_size: @stored_size(),
    promoted_size: cheapest.stored_size(),
    heir: cheapest.anchor.owner else panic("a promoted anchor belongs to its heir"),
  }

  (if weighing.promotes() { cheapest } else { self }, weighing)
}
