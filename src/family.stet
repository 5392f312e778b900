// An anchor with its dependents, and the ways to store the same rows in fewer bytes.
import xxh
import ./damage { Damaged }
import ./differences { Encoder }
import ./grouping
import ./records { Anchor, Key }
import ./samples { Clustering }

pub data Dependent { key: Key, difference: List<u8> }
pub data Family { anchor: Anchor, dependents: List<Dependent> }

// Each heir that's tried has every other dependent re-encoded against it.
const max_heirs = 32

// How many dependents are tried as new anchors, of a whole family or of one of its clusters.
const max_founders = 8

// The bytes that a family takes. The claims use these two, which can't overflow.
pub spec fn size_of(family: Family) -> Int {
  family.anchor.text.size + family.dependents.sum(dependent => dependent.difference.size)
}

pub spec fn size_of_all(families: [Family]) -> Int { families.sum(family => size_of(family)) }

pub fn Family.stored_size(self) -> Int {
  claim result == size_of(self)

  @anchor.text.size + @dependents.sum(dependent => dependent.difference.size)
}

fn stored_size_of(families: [Family]) -> Int {
  claim result == size_of_all(families)

  families.sum(family => family.stored_size())
}

// One of the family's rows has this key, and reads as this text.
pub spec fn has_row(family: Family, key: Key, text: [u8]) -> Bool {
  (family.anchor.owner == key and family.anchor.text == text)
    or has_dependent(family.anchor.text, family.dependents, key, text)
}

pub spec fn any_has_row(families: [Family], key: Key, text: [u8]) -> Bool {
  any family in families { has_row(family, key, text) }
}

pub spec fn has_dependent(anchor: [u8], dependents: [Dependent], key: Key, text: [u8]) -> Bool {
  any dependent in dependents {
    dependent.key == key and differences.spelled(anchor, dependent.difference) == text
  }
}

// How many of the family's rows have this key.
pub spec fn copies(family: Family, key: Key) -> Int {
  Int(family.anchor.owner == key) + family.dependents.count(dependent => dependent.key == key)
}

pub spec fn copies_in_all(families: [Family], key: Key) -> Int {
  families.sum(family => copies(family, key))
}

// Every difference fits the anchor, so nothing here has a reason to fail.
pub spec fn is_sound(family: Family) -> Bool {
  every dependent in family.dependents {
    differences.spelled(family.anchor.text, dependent.difference) is not none
  }
}

// Every difference fits the anchor, and spells a row that a list has room for.
pub spec fn is_readable(family: Family) -> Bool {
  every dependent in family.dependents {
    differences.spelled(family.anchor.text, dependent.difference) is some(row)
      and row.size <= 1 << 48
  }
}

// No difference takes more than half the size of its row.
pub spec fn is_lean(family: Family) -> Bool {
  every dependent in family.dependents {
    differences.spelled(family.anchor.text, dependent.difference) is some(row)
      and 2 * dependent.difference.size <= row.size
  }
}

pub fn rebuild(anchor: Anchor, difference: [u8]) -> List<u8> {
  claim fails == (differences.spelled(anchor.text, difference) is none)
  claim if succeeds { differences.spelled(anchor.text, difference) == result }

  differences.apply(anchor.text, difference)
    else fail Damaged { problem: "a difference doesn't fit its anchor" }
}

// Returns the same dependents' rows, with the one at `heir` as the anchor of the rest. Its family
// comes first. A row whose difference would be over half its size is a family of its own.
fn Family.promoted(self, heir: Size) -> List<Family> {
  require heir < @dependents.size
  claim if is_sound(self) { succeeds }
  claim if succeeds {
    result.size > 0 and result[0].anchor.owner == @dependents[heir].key
  }

  claim if succeeds {
    every family in result { is_readable(family) and is_lean(family) }
  }

  claim if succeeds {
    every key: Key, text: List<u8> {
      any_has_row(result, key, text) == has_dependent(@anchor.text, @dependents, key, text)
    }
  }

  claim if succeeds {
    every key: Key {
      copies_in_all(result, key) == @dependents.count(dependent => dependent.key == key)
    }
  }

  text = rebuild(@anchor, @dependents[heir].difference)
  encoder = Encoder(text)
  var dependents = List<Dependent>(), loners = List<Family>()
  for at, dependent in @dependents {
    invariant every key: Key, row: List<u8> {
      has_dependent(@anchor.text, @dependents[..at], key, row)
        == (has_dependent(text, dependents, key, row)
          or any_has_row(loners, key, row)
          or (heir < at and key == @dependents[heir].key and row == text))
    }

    invariant every key: Key {
      @dependents[..at].count(each => each.key == key)
        == dependents.count(each => each.key == key)
          + copies_in_all(loners, key)
          + Int(heir < at and key == @dependents[heir].key)
    }

    if at == heir { continue }
    own_text = rebuild(@anchor, dependent.difference)
    difference = encoder.encode(own_text)
    if grouping.is_worth_storing(difference, own_text) {
      dependents.push(Dependent { key: dependent.key, difference })
    } else {
      loners.push(Family {
        anchor: Anchor { text: own_text, owner: dependent.key },
        dependents: [],
      })
    }
  }

  loners.insert(0, Family { anchor: Anchor { text, owner: @dependents[heir].key }, dependents })
  loners
}

// Returns the dependents that are tried for promotion. If there are too many, they're a scattering
// of them, and last the one nearest to the anchor. Neither the first few by key nor the nearest may
// be favored: numbered rows are nearest to their neighbors, so editing them in order would edit
// each heir next, and re-encode the family every time.
fn Family.heirs(self, edited: Key?) -> List<Size> {
  claim every at in result { at < @dependents.size and @dependents[at].key != edited }
  claim if @dependents.size <= 32 {
    result.size <= 32
      and every at, dependent in @dependents { dependent.key == edited or result.has(at) }
  }

  others =
    List<Size>.filled_by(@dependents.size, at => at).filter(at => @dependents[at].key != edited)
  if others.size <= max_heirs { return others }

  scattered = others.sorted_by(at => xxh.xxh64(@dependents[at].key))
  nearest = scattered.min_by(at => @dependents[at].difference.size) else panic("there are many")
  var heirs = copy scattered.first_items(max_heirs)
  heirs.push_unique(nearest)
  heirs
}

// What the two remedies would take, for an anchor that has lost its row.
pub data Weighing { hidden_size: Int, promoted_size: Int, heir: Key }

pub fn Weighing.promotes(self) -> Bool { @promoted_size <= @hidden_size }

// Returns the rows as they should be stored, given that their anchor has lost its row, and why.
// The row that's being `edited` isn't promoted, so there has to be another dependent.
pub fn Family.remedied(self, edited: Key?) -> (List<Family>, Weighing) {
  require @anchor.owner is none, @dependents.any(dependent => dependent.key != edited)
  claim if is_sound(self) { succeeds }

  // No row is lost, added or changed.
  claim if succeeds {
    every key: Key, text: List<u8> { any_has_row(result.0, key, text) == has_row(self, key, text) }
  }

  claim if succeeds {
    every key: Key { copies_in_all(result.0, key) == copies(self, key) }
  }

  // The weighing says truly what was chosen, and that's the smaller.
  claim if succeeds {
    result.1.hidden_size == size_of(self)
      and size_of_all(result.0) == min(result.1.hidden_size, result.1.promoted_size)
      and if result.1.promotes() {
        result.0.size > 0 and result.0[0].anchor.owner == result.1.heir and result.1.heir != edited
      } else {
        result.0 == [self]
      }
  }

  // The promotion's size is true even if it wasn't chosen.
  claim if succeeds {
    any at, dependent in @dependents {
      dependent.key == result.1.heir
        and if @promoted(at) returns families { size_of_all(families) == result.1.promoted_size }
    }
  }

  // A promotion leaves no difference that's over half the size of its row.
  claim if succeeds and result.1.promotes() {
    every family in result.0 { is_readable(family) and is_lean(family) }
  }

  // In a family of up to 32, no other row's promotion would take fewer bytes.
  claim if succeeds and @dependents.size <= 32 {
    every at, dependent in @dependents {
      dependent.key == edited or size_of_all(result.0) <= size_of_all(@promoted(at))
    }
  }

  var best: List<Family>? = none
  spec var chosen: Size = 0
  heirs = @heirs(edited)
  for tried, heir in heirs {
    invariant if best is some(so_far) {
      so_far.size > 0
        and chosen < @dependents.size
        and so_far[0].anchor.owner == @dependents[chosen].key
        and size_of_all(@promoted(chosen)) == size_of_all(so_far)
        and (every key: Key { copies_in_all(so_far, key) == copies(self, key) })
        and so_far[0].anchor.owner != edited
        and (every family in so_far { is_readable(family) and is_lean(family) })
        and (every at in heirs[..tried] { size_of_all(so_far) <= size_of_all(@promoted(at)) })
        and every key: Key, text: List<u8> {
          any_has_row(so_far, key, text) == has_row(self, key, text)
        }
    } else {
      tried == 0
    }

    // The nearest row is only tried if the hidden copy would win without it.
    if tried == max_heirs and best is some(so_far) and stored_size_of(so_far) <= @stored_size() {
      break
    }

    promoted = @promoted(heir)
    if best is not some(so_far) or stored_size_of(promoted) < stored_size_of(so_far) {
      best = promoted
      spec chosen = heir
    }
  }

  cheapest = best else panic("there's a dependent to try")
  weighing = Weighing {
    hidden_size: @stored_size(),
    promoted_size: stored_size_of(cheapest),
    heir: cheapest[0].anchor.owner else panic("a promoted anchor belongs to its heir"),
  }

  (if weighing.promotes() { cheapest } else { [self] }, weighing)
}

// Returns what would be left of the family if the dependent at `founder` became an anchor, and
// that anchor's family.
fn Family.split(self, founder: Size) -> (Family, Family) {
  require founder < @dependents.size
  claim if is_sound(self) { succeeds and is_sound(result.0) }
  claim if succeeds { result.0.anchor == @anchor and is_readable(result.1) }
  claim if succeeds and is_lean(self) { is_lean(result.0) and is_lean(result.1) }
  claim if succeeds {
    every key: Key, text: List<u8> {
      has_dependent(@anchor.text, @dependents, key, text)
        == (has_dependent(@anchor.text, result.0.dependents, key, text)
          or has_row(result.1, key, text))
    }
  }

  text = rebuild(@anchor, @dependents[founder].difference)
  encoder = Encoder(text)
  var staying = List<Dependent>(), leaving = List<Dependent>()
  for at, dependent in @dependents {
    invariant every key: Key, row: List<u8> {
      has_dependent(@anchor.text, @dependents[..at], key, row)
        == (has_dependent(@anchor.text, staying, key, row)
          or has_dependent(text, leaving, key, row)
          or (founder < at and key == @dependents[founder].key and row == text))
    }

    if at == founder { continue }
    difference = encoder.encode(rebuild(@anchor, dependent.difference))
    if grouping.is_worth_moving(difference, dependent.difference) {
      leaving.push(Dependent { key: dependent.key, difference })
    } else {
      staying.push(dependent)
    }
  }

  new_anchor = Anchor { text, owner: @dependents[founder].key }
  (
    Family { anchor: @anchor, dependents: staying },
    Family { anchor: new_anchor, dependents: leaving },
  )
}

// Returns a scattering of the dependents, in which those far from the anchor are likelier to be.
// The family's size is the seed, so a later look tries other rows.
fn Family.founders(self) -> List<Key> {
  seed = u64(@stored_size())
  drawn = List<Size>.filled_by(@dependents.size, at => at).sorted_by(at => {
    xxh.xxh64(@dependents[at].key, seed) / u64(@dependents[at].difference.size + 1)
  })

  drawn.first_items(max_founders).map(at => copy @dependents[at].key)
}

// Some of the dependents of `before` have left for the `founded` families, and the rest are
// `after`.
pub spec fn is_split_off(before: Family, after: Family, founded: [Family]) -> Bool {
  // The anchor and its own row stay. No other row is lost, added or changed.
  after.anchor == before.anchor
    and (every name: Key, text: List<u8> {
      has_dependent(before.anchor.text, before.dependents, name, text)
        == (has_dependent(before.anchor.text, after.dependents, name, text)
          or any_has_row(founded, name, text))
    })
    and size_of(after) + size_of_all(founded) <= size_of(before)
    and every group in founded {
      is_readable(group) and if is_lean(before) { is_lean(group) }
    }
}

// Tries a few dependents as new anchors. Removes the rows that follow one, where that saves bytes,
// and returns their new families.
fn Family.try_founders(edit self) -> List<Family> {
  claim if is_sound(old self) { succeeds and is_sound(self) }
  claim if succeeds and is_lean(old self) { is_lean(self) }
  claim if succeeds { is_split_off(old self, self, result) }

  var founded = List<Family>()
  for key in @founders() {
    invariant if is_sound(old self) { is_sound(self) }
    invariant every name: Key, text: List<u8> {
      has_dependent(@anchor.text, (old self).dependents, name, text)
        == (has_dependent(@anchor.text, @dependents, name, text)
          or any_has_row(founded, name, text))
    }

    invariant if is_lean(old self) {
      is_lean(self) and every group in founded { is_lean(group) }
    }

    founder = @dependents.find_where(dependent => dependent.key == key) else continue
    (rest, group) = @split(founder)
    if grouping.is_worth_an_anchor(rest.stored_size() + group.stored_size(), @stored_size()) {
      self = rest
      founded.push(group)
    }
  }

  founded
}

spec fn difference_bytes(dependents: [Dependent]) -> Int {
  dependents.sum(dependent => dependent.difference.size)
}

// The clusters have just these dependents, in as many bytes.
spec fn is_divided(dependents: [Dependent], clusters: [List<Dependent>]) -> Bool {
  clusters.sum(cluster => difference_bytes(cluster)) == difference_bytes(dependents)
    and every dependent: Dependent {
      dependents.has(dependent) == any cluster in clusters { cluster.has(dependent) }
    }
}

// Returns the dependents in clusters whose differences are alike. A row that hasn't drifted isn't
// worth sampling, and is a cluster by itself.
fn Family.clusters(self) -> List<List<Dependent>> {
  claim is_divided(@dependents, result)

  var clustering = Clustering(), clusters = List<List<Dependent>>()
  for done, dependent in @dependents {
    invariant is_divided(@dependents[..done], clusters)

    has_drifted = grouping.has_drifted(dependent.difference, @anchor.text)
    at = clustering.place(if has_drifted { dependent.difference } else { [] })
    if at < clusters.size { clusters[at].push(dependent) } else { clusters.push([dependent]) }
  }

  clusters
}

// The cluster's differences take more bytes than a new anchor for them would.
fn could_pay(anchor: Anchor, cluster: [Dependent]) -> Bool {
  cluster.size > 1
    and grouping.is_worth_an_anchor(
      rebuild(anchor, cluster[0].difference).size,
      cluster.sum(dependent => dependent.difference.size),
    )
}

// Gives new anchors to groups of dependents that have drifted away together, where that saves
// bytes. Removes those rows from this family, and returns their new families.
pub fn Family.split_off_groups(edit self) -> List<Family> {
  claim if is_sound(old self) { succeeds }
  claim if succeeds { is_split_off(old self, self, result) }

  var founded = @try_founders()

  // That keeps up with a few groups. If there are many, each is tried as a family by itself, so
  // that its founders are only compared with its own rows.
  clusters = @clusters()
  if clusters.count(cluster => could_pay(@anchor, cluster)) <= max_founders { return founded }
  spec undivided = self
  @dependents.clear()
  for at, cluster in clusters {
    invariant @anchor == undivided.anchor
    invariant size_of(self)
        + size_of_all(founded)
        + clusters[at..].sum(each => difference_bytes(each))
      <= size_of(old self)
    invariant every group in founded {
      is_readable(group) and if is_lean(old self) { is_lean(group) }
    }

    invariant every name: Key, text: List<u8> {
      has_dependent(@anchor.text, (old self).dependents, name, text)
        == (has_dependent(@anchor.text, @dependents, name, text)
          or any_has_row(founded, name, text)
          or any each in clusters[at..] { has_dependent(@anchor.text, each, name, text) })
    }

    if could_pay(@anchor, cluster) {
      var alike = Family { anchor: copy @anchor, dependents: cluster }
      founded.append(alike.try_founders())
      @dependents.append(alike.dependents)
    } else {
      @dependents.extend(cluster)
    }
  }

  founded
}
