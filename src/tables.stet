// The store's trees by name, and the point at which the proofs about rows stop.
//
// That a tree acts as a map is only tested. So a proof keeps `entries`, the map that the trees
// should be, and `is_faithful` says that every call so far has succeeded and has agreed with it.
// The claims about rows have that as their condition. Neither is there when the program runs.
import ./chains { FileUsage }
import ./store_folder { StoreFolder }
import ./trees { Entry, Layout, Trees }

// A tree's position here is part of the file's format.
pub table Tree {
  rows        // a key, and its Row
  anchors     // an id, and its Anchor
  dependents  // an id followed by the key of one of its dependents
  samples     // a sample followed by the id of an anchor that has it
  countdowns  // an id, and how many more edits its family can have before it's reviewed
  counters    // the next id
}

fn Tree.root(self) -> Size { Int(self) + 1 }

pub type Entries = SpecMap<(Tree, List<u8>), List<u8>>

pub type Tables {
  trees: Trees,
  pub readonly entries: ProofOnly<Entries>,
  pub readonly is_faithful: ProofOnly<Bool>,
}

pub fn create(folder: Path) { trees.create(folder, Tree.all.size) }

// A proof can't see into the file, so it starts with an empty map here. That limits no claim about
// rows: each is proved for every map, and so for the one that the file really holds.
pub fn open(take folder: StoreFolder) -> Tables {
  claim if succeeds { result.entries.is_empty() }

  Tables {
    trees: trees.open(folder),
    entries: proof_only(SpecMap<(Tree, List<u8>), List<u8>>()),
    is_faithful: proof_only(true),
  }
}

pub fn Tables.commit(take self) { (take @trees).commit() }

pub fn Tables.file_usage(self) -> FileUsage { @trees.file_usage() }

pub fn Tables.get(edit self, tree: Tree, key: [u8]) -> List<u8>? {
  claim identical(@entries, old @entries)
  claim @is_faithful == (old @is_faithful and succeeds and result == @entries.get((tree, key)))

  was_faithful = replace(edit @is_faithful, proof_only(false))
  value = @trees.get(tree.root(), key)
  @is_faithful = proof_only(was_faithful and value == @entries.get((tree, key)))
  value
}

// These are entries of the tree whose keys start with `prefix`, and none is there twice. Unless
// they reach the limit, they're all that it has.
pub spec fn Tables.is_scan(self, tree: Tree, prefix: [u8], limit: Size?, found: [Entry]) -> Bool {
  (every entry in found {
    prefix.is_prefix_of(entry.key) and @entries.get((tree, entry.key)) == entry.value
  })
    and (every j in 0..found.size {
      every i in 0..j { found[i].key != found[j].key }
    })
    and (limit == found.size or every key: List<u8> {
      if prefix.is_prefix_of(key) and @entries.has((tree, key)) {
        any entry in found { entry.key == key }
      }
    })
}

// In the order of their keys.
pub fn Tables.scan(edit self, tree: Tree, prefix: [u8], limit: Size? = none) -> List<Entry> {
  claim identical(@entries, old @entries)
  claim @is_faithful == (old @is_faithful and succeeds and @is_scan(tree, prefix, limit, result))

  was_faithful = replace(edit @is_faithful, proof_only(false))
  found = @trees.scan(tree.root(), prefix, limit)
  @is_faithful = proof_only(was_faithful and @is_scan(tree, prefix, limit, found))
  found
}

pub fn Tables.put(edit self, tree: Tree, key: [u8], take value: List<u8>) {
  claim identical(@entries, (old @entries).with_entry((tree, key), value))
  claim @is_faithful == (old @is_faithful and succeeds)

  @entries = proof_only(@entries.with_entry((tree, key), value))
  was_faithful = replace(edit @is_faithful, proof_only(false))
  @trees.put(tree.root(), key, value)
  @is_faithful = was_faithful
}

pub fn Tables.remove(edit self, tree: Tree, key: [u8]) {
  claim identical(@entries, (old @entries).without((tree, key)))
  claim @is_faithful == (old @is_faithful and succeeds)

  @entries = proof_only(@entries.without((tree, key)))
  was_faithful = replace(edit @is_faithful, proof_only(false))
  @trees.remove(tree.root(), key)
  @is_faithful = was_faithful
}

pub fn Tables.clear(edit self) {
  claim @entries.is_empty()
  claim @is_faithful == (old @is_faithful and succeeds)

  @entries = proof_only(Entries())
  was_faithful = replace(edit @is_faithful, proof_only(false))
  @trees.clear(Tree.all.size)
  @is_faithful = was_faithful
}

// The trees' entries at one time, laid out with no room to spare.
pub type Packed {
  layout: Layout,
  pub readonly entries: ProofOnly<Entries>,
  pub readonly is_faithful: ProofOnly<Bool>,
}

pub fn Tables.packed(edit self) -> Packed {
  claim identical(@entries, old @entries) and @is_faithful == old @is_faithful
  claim if succeeds {
    identical(result.entries, @entries) and result.is_faithful == @is_faithful
  }

  Packed { layout: @trees.packed(Tree.all.size), entries: @entries, is_faithful: @is_faithful }
}

pub fn Tables.replace(edit self, packed: Packed) {
  claim identical(@entries, packed.entries)
  claim @is_faithful == (old @is_faithful and succeeds and packed.is_faithful)

  @entries = packed.entries
  was_faithful = replace(edit @is_faithful, proof_only(false))
  @trees.replace(packed.layout)
  @is_faithful = proof_only(was_faithful and packed.is_faithful)
}

pub fn Tables.pages_before_ledger(self) -> Size { @trees.pages_before_ledger() }

// Fails unless every page is sound, and every tree is in order.
pub fn Tables.check(edit self) { @trees.check(Tree.all.map(tree => tree.root())) }
