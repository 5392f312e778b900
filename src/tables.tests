import system { FakeDisk }
import ./store_folder { take_turn }

with Fs, Disk, FileInfo, FileControl = FakeDisk.new()

// With two letters, keys often meet, and often start one another.
type Name = List<Bool> where it.size <= 3

fn bytes_of(name: Name) -> List<u8> { name.map(letter => u8(Int(letter))) }

type Step = put(Tree, Name, value: u8, is_long: Bool) | remove(Tree, Name) | reopen

// This is what the proofs about rows suppose.
test "the trees are faithful to one map, and a commit keeps it" (steps: List<Step>, prefix: Name) {
  create("store")
  var held = open(take_turn("store", :writable)), model = Map<(Tree, List<u8>), List<u8>>()
  for step in steps {
    match step {
      :put(tree, name, value, is_long) => {
        model[(tree, bytes_of(name))] = List.filled(if is_long { 2500 } else { 1 }, value)
        held.put(tree, bytes_of(name), model[(tree, bytes_of(name))])
      }
      :remove(tree, name) => {
        _ = model.swap_remove((tree, bytes_of(name)))
        held.remove(tree, bytes_of(name))
      }
      :reopen => {
        held.commit()
        held = open(take_turn("store", :writable))
      }
    }
  }

  start = bytes_of(prefix)
  for tree in Tree.all {
    matching = model
      .filter_map(((owner, key), value) => {
        if owner == tree and key.starts_with(start) { Entry { key, value } } else { none }
      })
      .sorted_by(entry => entry.key[..])

    expect held.get(tree, start) == model.get((tree, copy start))
    expect held.scan(tree, start) == matching
    expect held.scan(tree, start, 1) == matching.first_items(1)
  }

  expect held.check() succeeds
}
