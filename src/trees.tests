import bytes
import random
import system { FakeDisk }

with Fs, Disk, FileInfo, FileControl = FakeDisk.new()

const root = 1

fn new_trees() -> Trees {
  create("store", 2)
  open("store", :writable)
}

fn reopened(take trees: Trees) -> Trees {
  trees.commit()
  open("store", :writable)
}

fn sorted_entries(model: Map<List<u8>, List<u8>>) -> List<Entry> {
  model.keys().sorted().map(key => Entry { key, value: model[key] })
}

// Long keys make a deep tree out of few entries, and some are longer than a page.
fn long_key(n: Int) -> List<u8> {
  "{n}-{"k".repeat(if n % 29 == 0 { 5000 } else { 700 })}".bytes
}

test "a tree agrees with a map" (seed: u8) {
  var rng = random.new(u64(seed)), trees = new_trees(), model = Map<List<u8>, List<u8>>()
  for turn in 0..200 {
    key = long_key(rng.below(120))
    expect trees.get(root, key) == model.get(key)
    if rng.below(4) == 0 {
      _ = model.swap_remove(key)
      trees.remove(root, key)
    } else {
      model[key] = List.filled([0, 5, 300, 2500, 9000][rng.below(5)], u8.wrap(turn))
      trees.put(root, key, model[key])
    }

    if turn % 70 == 69 { trees = reopened(trees) }
  }

  trees = reopened(trees)
  all = sorted_entries(model)
  expect trees.scan(root, "") == all
  for prefix in ["1", "11", "5-", "x"] {
    matching = all.filter(entry => entry.key.starts_with(prefix))
    expect trees.scan(root, prefix) == matching
    expect trees.scan(root, prefix, 3) == matching.first_items(3)
  }

  expect trees.nodes[root].height >= 2
  expect trees.scan(2, "").is_empty()
  expect trees.check([root, 2]) succeeds

  // Emptying the tree gives back every page but the header and the roots.
  var keys = model.keys()
  rng.shuffle(edit keys)
  for i, key in keys {
    expect trees.get(root, key) == model[key]
    trees.remove(root, key)
    if i % 25 == 0 { trees.check([root, 2]) }
  }

  trees = reopened(trees)
  expect trees.scan(root, "").is_empty()
  expect trees.chains.free_pages().size == trees.chains.page_count() - 3
}

test "keys that come in order fill their pages" {
  var trees = new_trees()
  for n in 0..1000 { trees.put(root, n.zero_pad(8), List.filled(89, 0)) }

  // Forty of these entries fit in a page. The header and the two roots take three more.
  expect reopened(trees).chains.page_count() == 25 + 3
}

test "a branch that points back up is damage" {
  var trees = new_trees()
  circle = Node { height: 1, entries: [branch_entry("", root), branch_entry("m", root)] }
  trees.chains.write(root, bytes.encode(circle))
  expect trees.get(root, "a") fails Damaged { problem: "the node at page 1 is malformed" }
}

test "small entries that arrive backward after a large one share pages" {
  var trees = new_trees()
  trees.put(root, "a", List.filled(page_room, 0))
  for n in reverse 0..100 { trees.put(root, "b{n.zero_pad(2)}", []) }
  expect trees.nodes[root].entries.size == 2
}

test "the check finds keys that are out of order, and pages that are lost" {
  var trees = new_trees()
  for key in ["a", "b"] { trees.put(root, key, []) }
  expect trees.check([root]) fails Damaged { problem: "a page is lost, or is used twice" }
  trees.nodes[root].entries.reverse()
  expect trees.check([root, 2]) fails Damaged { problem: "the node at page 1 is malformed" }
}

test "a node that can't be read, or a branch with one child, is damage" {
  var trees = new_trees()
  lone = bytes.encode(Node { height: 1, entries: [branch_entry("", 2)] })
  trees.chains.write(root, if each(true, false) { lone } else { lone[..3] })
  expect trees.get(root, "a") fails Damaged { problem: "the node at page 1 is malformed" }
}
