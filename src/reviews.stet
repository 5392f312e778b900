// How a review finds the dependents that have drifted away together, and gives them new anchors.
// review_timing.stet says when there is one.
part of family

// How many dependents are tried as new anchors, of a whole family or of one of its clusters.
const max_founders = 8

// Returns what would be left of the family if the dependent at `founder` became an anchor, and
// that anchor's family.
fn Family.split(self, founder: Size) -> (Family, Family) {
  require founder < @dependents.size
  claim if is_sound(self) { succeeds and is_sound(result.0) }
  claim if succeeds { result.0.anchor == @anchor and is_readable(result.1) }
  claim if succeeds and is_lean(self) { is_lean(result.0) and is_lean(result.1) }
  claim if succeeds {
    every key: Key, text: List<u8> {
      has_dependent(@anchor.text, @dependents, key, text)
        == (has_dependent(@anchor.text, result.0.dependents, key, text)
          or has_row(result.1, key, text))
    }
  }

  text = rebuild(@anchor, @dependents[founder].difference)
  encoder = Encoder(text)
  var staying = List<Dependent>(), leaving = List<Dependent>()
  for at, dependent in @dependents {
    invariant every key: Key, row: List<u8> {
      has_dependent(@anchor.text, @dependents[..at], key, row)
        == (has_dependent(@anchor.text, staying, key, row)
          or has_dependent(text, leaving, key, row)
          or (founder < at and key == @dependents[founder].key and row == text))
    }

    if at == founder { continue }
    difference = encoder.encode(rebuild(@anchor, dependent.difference))
    if grouping.is_worth_moving(difference, dependent.difference) {
      leaving.push(Dependent { key: dependent.key, difference })
    } else {
      staying.push(dependent)
    }
  }

  new_anchor = Anchor { text, owner: @dependents[founder].key }
  (
    Family { anchor: @anchor, dependents: staying },
    Family { anchor: new_anchor, dependents: leaving },
  )
}

// Returns a scattering of the dependents, in which those far from the anchor are likelier to be.
// The family's size is the seed, so a later look tries other rows.
fn Family.founders(self) -> List<Key> {
  seed = u64(@stored_size())
  drawn = List<Size>.filled_by(@dependents.size, at => at).sorted_by(at => {
    xxh.xxh64(@dependents[at].key, seed) / u64(@dependents[at].difference.size + 1)
  })

  drawn.first_items(max_founders).map(at => copy @dependents[at].key)
}

// Some of the dependents of `before` have left for the `founded` families, and the rest are
// `after`.
pub spec fn is_split_off(before: Family, after: Family, founded: [Family]) -> Bool {
  // The anchor and its own row stay. No other row is lost, added or changed.
  after.anchor == before.anchor
    and (every name: Key, text: List<u8> {
      has_dependent(before.anchor.text, before.dependents, name, text)
        == (has_dependent(before.anchor.text, after.dependents, name, text)
          or any_has_row(founded, name, text))
    })
    and size_of(after) + size_of_all(founded) <= size_of(before)
    and every group in founded {
      is_readable(group) and if is_lean(before) { is_lean(group) }
    }
}

// Tries a few dependents as new anchors. Removes the rows that follow one, where that saves bytes,
// and returns their new families.
fn Family.try_founders(edit self) -> List<Family> {
  claim if is_sound(old self) { succeeds and is_sound(self) }
  claim if succeeds and is_lean(old self) { is_lean(self) }
  claim if succeeds { is_split_off(old self, self, result) }

  var founded = List<Family>()
  for key in @founders() {
    invariant if is_sound(old self) { is_sound(self) }
    invariant every name: Key, text: List<u8> {
      has_dependent(@anchor.text, (old self).dependents, name, text)
        == (has_dependent(@anchor.text, @dependents, name, text)
          or any_has_row(founded, name, text))
    }

    invariant if is_lean(old self) {
      is_lean(self) and every group in founded { is_lean(group) }
    }

    founder = @dependents.find_where(dependent => dependent.key == key) else continue
    (rest, group) = @split(founder)
    if grouping.is_worth_an_anchor(rest.stored_size() + group.stored_size(), @stored_size()) {
      self = rest
      founded.push(group)
    }
  }

  founded
}

spec fn difference_bytes(dependents: [Dependent]) -> Int {
  dependents.sum(dependent => dependent.difference.size)
}

// The clusters have just these dependents, in as many bytes.
spec fn is_divided(dependents: [Dependent], clusters: [List<Dependent>]) -> Bool {
  clusters.sum(cluster => difference_bytes(cluster)) == difference_bytes(dependents)
    and every dependent: Dependent {
      dependents.has(dependent) == any cluster in clusters { cluster.has(dependent) }
    }
}

// Returns the dependents in clusters whose differences are alike. A row that hasn't drifted isn't
// worth sampling, and is a cluster by itself.
fn Family.clusters(self) -> List<List<Dependent>> {
  claim is_divided(@dependents, result)

  var clustering = Clustering(), clusters = List<List<Dependent>>()
  for done, dependent in @dependents {
    invariant is_divided(@dependents[..done], clusters)

    has_drifted = grouping.has_drifted(dependent.difference, @anchor.text)
    at = clustering.place(if has_drifted { dependent.difference } else { [] })
    if at < clusters.size { clusters[at].push(dependent) } else { clusters.push([dependent]) }
  }

  clusters
}

// The cluster's differences take more bytes than a new anchor for them would.
fn could_pay(anchor: Anchor, cluster: [Dependent]) -> Bool {
  cluster.size > 1
    and grouping.is_worth_an_anchor(
      rebuild(anchor, cluster[0].difference).size,
      cluster.sum(dependent => dependent.difference.size),
    )
}

// Gives new anchors to groups of dependents that have drifted away together, where that saves
// bytes. Removes those rows from this family, and returns their new families.
pub fn Family.split_off_groups(edit self) -> List<Family> {
  claim if is_sound(old self) { succeeds }
  claim if succeeds { is_split_off(old self, self, result) }

  var founded = @try_founders()

  // That keeps up with a few groups. If there are many, each is tried as a family by itself, so
  // that its founders are only compared with its own rows.
  clusters = @clusters()
  if clusters.count(cluster => could_pay(@anchor, cluster)) <= max_founders { return founded }
  spec undivided = self
  @dependents.clear()
  for at, cluster in clusters {
    invariant @anchor == undivided.anchor
    invariant size_of(self)
        + size_of_all(founded)
        + clusters[at..].sum(each => difference_bytes(each))
      <= size_of(old self)
    invariant every group in founded {
      is_readable(group) and if is_lean(old self) { is_lean(group) }
    }

    invariant every name: Key, text: List<u8> {
      has_dependent(@anchor.text, (old self).dependents, name, text)
        == (has_dependent(@anchor.text, @dependents, name, text)
          or any_has_row(founded, name, text)
          or any each in clusters[at..] { has_dependent(@anchor.text, each, name, text) })
    }

    if could_pay(@anchor, cluster) {
      var alike = Family { anchor: copy @anchor, dependents: cluster }
      founded.append(alike.try_founders())
      @dependents.append(alike.dependents)
    } else {
      @dependents.extend(cluster)
    }
  }

  founded
}
