import bytes
import random
import system { FakeDisk }
import ./store_folder { take_turn }

with Fs, Disk, FileInfo, FileControl = FakeDisk.new()

const root = 1

fn new_trees() -> Trees {
  create("store", 2)
  open(take_turn("store", :writable))
}

fn reopened(take trees: Trees) -> Trees {
  trees.commit()
  open(take_turn("store", :writable))
}

fn sorted_entries(model: Map<List<u8>, List<u8>>) -> List<Entry> {
  model.keys().sorted().map(key => Entry { key, value: model[key] })
}

// Long keys make a deep tree out of few entries, and some are longer than a page.
fn long_key(n: Int) -> List<u8> {
  "{n}-{"k".repeat(if n % 29 == 0 { 5000 } else { 700 })}".bytes
}

test "a tree agrees with a map" (seed: u8) {
  var rng = random.new(u64(seed)), trees = new_trees(), model = Map<List<u8>, List<u8>>()
  for turn in 0..200 {
    key = long_key(rng.below(120))
    expect trees.get(root, key) == model.get(key)
    if rng.below(4) == 0 {
      _ = model.swap_remove(key)
      trees.remove(root, key)
    } else {
      model[key] = List.filled([0, 5, 300, 2500, 9000][rng.below(5)], u8.wrap(turn))
      trees.put(root, key, model[key])
    }

    if turn % 70 == 69 { trees = reopened(trees) }
  }

  trees = reopened(trees)
  all = sorted_entries(model)
  expect trees.scan(root, "") == all
  for prefix in ["1", "11", "5-", "x"] {
    matching = all.filter(entry => entry.key.starts_with(prefix))
    expect trees.scan(root, prefix) == matching
    expect trees.scan(root, prefix, 3) == matching.first_items(3)
  }

  expect trees.nodes[root].height >= 2
  expect trees.scan(2, "").is_empty()
  expect trees.check([root, 2]) succeeds

  // Emptying the tree gives back every page but the header and the roots.
  var keys = model.keys()
  rng.shuffle(edit keys)
  for i, key in keys {
    expect trees.get(root, key) == model[key]
    trees.remove(root, key)
    if i % 25 == 0 { trees.check([root, 2]) }
  }

  trees = reopened(trees)
  expect trees.scan(root, "").is_empty()
  expect trees.chains.free_pages().size == trees.chains.pages_before_ledger() - 3
}

test "keys that come in order fill their pages" {
  var trees = new_trees()
  for n in 0..1000 { trees.put(root, n.zero_pad(8), List.filled(89, 0)) }

  // Forty of these entries fit in a page. The header and the two roots take three more.
  expect reopened(trees).chains.pages_before_ledger() == 25 + 3
}

// Packs the trees, and expects that to keep their entries and to take no more pages.
fn repacked(take trees: Trees) -> Trees {
  trees = reopened(trees)
  entries = [trees.scan(root, ""), trees.scan(2, "")]
  used = trees.pages_before_ledger() - trees.chains.free_pages().size
  trees.replace(trees.packed(2))
  usage = trees.file_usage()
  trees = reopened(trees)
  expect trees.check([root, 2]) succeeds
  expect [trees.scan(root, ""), trees.scan(2, "")] == entries
  expect trees.pages_before_ledger() <= used
  expect usage == FileUsage { file_bytes: Fs.files["store/pages"].size, free_bytes: 0 }

  file = copy Fs.files["store/pages"]
  trees.replace(trees.packed(2))
  trees = reopened(trees)
  expect Fs.files["store/pages"] == file
  trees
}

test "packed trees keep their entries, and go on agreeing with a map" (seed: u8) {
  var rng = random.new(u64(seed)), trees = new_trees(), model = Map<List<u8>, List<u8>>()
  for turn in 0..150 {
    key = long_key(rng.below(120))
    if rng.below(4) == 0 {
      _ = model.swap_remove(key)
      trees.remove(root, key)
    } else {
      model[key] = List.filled([0, 5, 300, 2500, 9000][rng.below(5)], u8.wrap(turn))
      trees.put(root, key, model[key])
    }

    if turn % 10 == 0 { trees.put(2, key, []) }
    if turn % 50 == Int(seed) % 50 { trees = repacked(trees) }
  }

  expect trees.scan(root, "") == sorted_entries(model)
  for key, value in model { expect trees.get(root, key) == value }
  expect trees.check([root, 2]) succeeds
}

test "packing fills the pages of keys that came in no order" {
  var trees = new_trees()
  for n in 0..1000 {
    trees.put(root, (n * 337 % 1000).zero_pad(8), List.filled(89, 0))
  }

  expect trees.pages_before_ledger() > 30
  expect repacked(trees).pages_before_ledger() == 25 + 3
}

test "packing leaves no branch with one child, however many leaves there are" {
  var trees = new_trees()
  for n in 0..each(0..40) { trees.put(root, "{n.zero_pad(900)}", List.filled(2500, 0)) }
  _ = repacked(trees)
}

test "if full leaves would put a long key in a branch, packing only closes the gaps" {
  var trees = new_trees()
  trees.put(2, "gap", List.filled(3 * page_room, 0))
  trees = reopened(trees)

  // Each leaf starts with a short key that would also fit at the end of the leaf before it.
  for n in 0..6 { trees.put(root, "{n}", List.filled(3000, 0)) }
  for n in 0..6 {
    trees.put(root, "{n}", [])
    trees.put(root, "{n}{"k".repeat(3000)}", [])
    if n < 5 { trees.put(root, "{n}z", []) }
  }

  trees.remove(2, "gap")
  trees = reopened(trees)
  var refilled = empty_roots(2)
  add_tree(edit refilled, root, trees.scan(root, ""))
  expect chains.pages_to_hold(refilled)
    > trees.pages_before_ledger() - trees.chains.free_pages().size
  expect not trees.chains.free_pages().is_empty()
  _ = repacked(trees)
}

test "a branch that points back up is damage" {
  var trees = new_trees()
  circle = Node { height: 1, entries: [branch_entry("", root), branch_entry("m", root)] }
  trees.chains.write(root, bytes.encode(circle))
  expect trees.get(root, "a") fails Damaged { problem: "the node at page 1 is malformed" }
}

test "small entries that arrive backward after a large one share pages" {
  var trees = new_trees()
  trees.put(root, "a", List.filled(page_room, 0))
  for n in reverse 0..100 { trees.put(root, "b{n.zero_pad(2)}", []) }
  expect trees.nodes[root].entries.size == 2
}

test "the check finds keys that are out of order, and pages that are lost" {
  var trees = new_trees()
  for key in ["a", "b"] { trees.put(root, key, []) }
  expect trees.check([root]) fails Damaged { problem: "a page is lost, or is used twice" }
  trees.nodes[root].entries.reverse()
  expect trees.check([root, 2]) fails Damaged { problem: "the node at page 1 is malformed" }
}

test "a node that can't be read, or a branch with one child, is damage" {
  var trees = new_trees()
  lone = bytes.encode(Node { height: 1, entries: [branch_entry("", 2)] })
  trees.chains.write(root, if each(true, false) { lone } else { lone[..3] })
  expect trees.get(root, "a") fails Damaged { problem: "the node at page 1 is malformed" }
}
