// B+ trees of byte strings, which share one file. A tree is known by the page of its root, which
// never moves. A node is a chain, so one with a long key or value just takes more pages.
part layout

import bytes { Bytes }
import leb128
import ./chains { Chains, FileUsage, page_room }
import ./damage { Damaged }
import ./store_folder { StoreFolder }

pub data Entry { key: List<u8>, value: List<u8> }

// A leaf has height 0. In a branch, each entry has the lowest key that a child may hold, and that
// child's page as a varint.
data Node { height: Size = 0, entries: List<Entry> = [] }
Node is Bytes

pub type Trees { chains: Chains, nodes: Map<Size, Node> = Map(), changed: Set<Size> = Set() }

// One node on the way from a root to a key, and the position in it where the key belongs.
data Stop { page: Size, index: Size }

// These two follow the encoding of a Node. If they were too low, a node would spill onto a second
// page, and nothing would be lost.
const node_overhead = 16

fn encoded_size(string: [u8]) -> Size {
  string.size + if string.size < 24 { 1 } else { 1 + string.size.bit_width().ceil_div(8) }
}

fn Entry.size(self) -> Size { encoded_size(@key) + encoded_size(@value) }

fn Node.size(self) -> Size { node_overhead + @entries.sum(entry => entry.size()) }

fn Node.min_entries(self) -> Size {
  if @height == 0 { 1 } else { 2 }
}

fn Node.needs_split(self) -> Bool { @entries.size >= 2 * @min_entries() and @size() > page_room }

fn Node.is_short(self) -> Bool { @entries.size < @min_entries() }

fn Node.middle(self) -> Size {
  half = @size() / 2
  var at = 0, size = 0
  while at < @entries.size and size + @entries[at].size() / 2 < half {
    size += @entries[at].size()
    at += 1
  }

  at
}

fn branch_entry(key: [u8], child: Size) -> Entry {
  var value = List<u8>()
  leb128.put(edit value, u64(child))
  Entry { key, value }
}

fn Entry.child_page(self) -> Size? {
  var at = 0
  Size.of(try leb128.read(@value, edit at))
}

// Makes a store of empty trees, whose roots are pages 1, 2 and so on.
pub fn create(folder: Path, tree_count: Size) { chains.create(folder, empty_roots(tree_count)) }

pub fn open(take folder: StoreFolder) -> Trees { Trees { chains: chains.open(folder) } }

pub fn Trees.commit(take self) {
  for page in @changed { @chains.write(page, bytes.encode(@nodes[page])) }
  (take @chains).commit()
}

pub fn Trees.file_usage(self) -> FileUsage { @chains.file_usage() }

fn bad_node(page: Size) -> Damaged { Damaged { problem: "the node at page {page} is malformed" } }

fn Trees.load(edit self, page: Size) {
  if @nodes.has(page) { return }
  node = bytes.try_decode<Node>(@chains.read(page)) else fail bad_node(page)
  if node.height > 0 and node.entries.size < 2 { fail bad_node(page) }
  @nodes[page] = node
}

// Loads a branch's child, and returns its page.
fn Trees.child(edit self, parent: Size, index: Size) -> Size {
  page = @nodes[parent].entries[index].child_page() else fail bad_node(parent)
  @load(page)
  if @nodes[page].height != @nodes[parent].height - 1 { fail bad_node(page) }
  page
}

fn Trees.add_node(edit self, take node: Node) -> Size {
  page = @chains.add()
  @nodes[page] = node
  @changed.add(page)
  page
}

fn Trees.remove_node(edit self, page: Size) -> Node {
  @chains.free(page)
  _ = @changed.swap_remove(page)
  @nodes.swap_remove(page) else panic("a node is loaded before it's removed")
}

// Returns the child of a branch that would hold `key`.
fn Node.child_index(self, key: [u8]) -> Size {
  @entries[1..].partition_point(entry => not key.less(entry.key))
}

// Returns the branches above the leaf that would hold `key`, from the root down, and the leaf.
fn Trees.descend(edit self, root: Size, key: [u8]) -> (List<Stop>, Stop) {
  @load(root)
  var branches = List<Stop>(), page = root
  while @nodes[page].height > 0 {
    index = @nodes[page].child_index(key)
    branches.push(Stop { page, index })
    page = @child(page, index)
  }

  index = @nodes[page].entries.partition_point(entry => entry.key.less(key))
  (branches, Stop { page, index })
}

fn Trees.has_key_at(self, leaf: Stop, key: [u8]) -> Bool {
  @nodes[leaf.page].entries.get(leaf.index) is some(entry) and entry.key == key
}

pub fn Trees.get(edit self, root: Size, key: [u8]) -> List<u8>? {
  (_, leaf) = @descend(root, key)
  if not @has_key_at(leaf, key) { return none }
  @nodes[leaf.page].entries[leaf.index].value
}

// Returns the entries whose keys start with `prefix`, in order, and at most `limit` of them.
pub fn Trees.scan(edit self, root: Size, prefix: [u8], limit: Size? = none) -> List<Entry> {
  var found = List<Entry>()
  @load(root)
  @scan_node(root, prefix, limit, edit found)
  found
}

fn Trees.scan_node(edit self, page: Size, prefix: [u8], limit: Size?, edit found: List<Entry>) {
  if @nodes[page].height == 0 {
    entries = @nodes[page].entries
    for entry in entries[entries.partition_point(each => each.key.less(prefix))..] {
      if found.size == limit or not entry.key.starts_with(prefix) { return }
      found.push(entry)
    }

    return
  }

  first = @nodes[page].child_index(prefix)
  for index in first..@nodes[page].entries.size {
    if found.size == limit { return }
    if index > first and not @nodes[page].entries[index].key.starts_with(prefix) { return }
    @scan_node(@child(page, index), prefix, limit, edit found)
  }
}

pub fn Trees.put(edit self, root: Size, key: [u8], take value: List<u8>) {
  (branches, leaf) = @descend(root, key)
  is_new = not @has_key_at(leaf, key)
  edit entries = @nodes[leaf.page].entries
  is_append = leaf.index == entries.size
  if is_new {
    entries.insert(leaf.index, Entry { key, value })
  } else {
    entries[leaf.index].value = value
  }

  @changed.add(leaf.page)
  @rebalance(root, branches, is_append)
}

pub fn Trees.remove(edit self, root: Size, key: [u8]) {
  (branches, leaf) = @descend(root, key)
  if not @has_key_at(leaf, key) { return }
  _ = @nodes[leaf.page].entries.remove(leaf.index)
  @changed.add(leaf.page)
  @rebalance(root, branches, false)
}

// Restores the nodes' sizes after a change to the leaf below these branches.
fn Trees.rebalance(edit self, root: Size, branches: [Stop], is_append: Bool) {
  for parent in reverse branches {
    last = @split(parent.page, parent.index, is_append)
    @merge_if_small(parent.page, last)
    if not @changed.has(parent.page) { return }
  }

  while @nodes[root].needs_split() {
    height = @nodes[root].height + 1
    child = @add_node(replace(edit @nodes[root], Node { height }))
    @nodes[root].entries.push(branch_entry("", child))
    _ = @split(root, 0, is_append)
  }

  while @nodes[root].height > 0 and @nodes[root].is_short() {
    only_child = @remove_node(@child(root, 0))
    @nodes[root] = only_child
  }
}

// Splits a branch's child until each part is small enough, and returns the last part's index.
// After an append it leaves the left part full, so keys that come in order fill their pages.
fn Trees.split(edit self, parent: Size, index: Size, is_append: Bool) -> Size {
  page = @child(parent, index)
  edit node = @nodes[page]
  if not node.needs_split() { return index }

  latest = node.entries.size - node.min_entries()
  at = if is_append and node.height == 0 {
    latest
  } else {
    node.middle().clamp(node.min_entries(), latest)
  }

  right = Node { height: node.height, entries: node.entries.split_off(at) }
  key = copy right.entries[0].key
  entry = branch_entry(key, @add_node(right))
  @nodes[parent].entries.insert(index + 1, entry)
  @changed.extend([parent, page])

  last_of_left = @split(parent, index, false)
  @split(parent, last_of_left + 1, false)
}

// Joins a branch's child to its neighbor if it has too few entries, or if it's small and they fit
// in one page. A branch always keeps its first entry, which has its own lowest key.
fn Trees.merge_if_small(edit self, parent: Size, index: Size) {
  page = @child(parent, index)
  must_merge = @nodes[page].is_short()
  if not must_merge and @nodes[page].size() > page_room / 4 { return }

  left_index = min(index, @nodes[parent].entries.size - 2)
  left = @child(parent, left_index)
  right = @child(parent, left_index + 1)
  if not must_merge and @nodes[left].size() + @nodes[right].size() > page_room { return }

  moved = @remove_node(right).entries
  @nodes[left].entries.append(moved)
  _ = @nodes[parent].entries.remove(left_index + 1)
  @changed.extend([parent, left])
  _ = @split(parent, left_index, false)
}

// Fails unless these trees' keys are in order, and each page is either free or in just one node.
pub fn Trees.check(edit self, roots: [Size]) {
  var pages = @chains.free_pages()
  for root in roots {
    @load(root)
    @check_node(root, "", none, edit pages)
  }

  if pages.sorted() != List<Size>.filled_by(@chains.pages_before_ledger() - 1, i => i + 1) {
    fail Damaged { problem: "a page is lost, or is used twice" }
  }
}

// The node's keys have to be at least `low`, and below `high`.
fn Trees.check_node(edit self, page: Size, low: [u8], high: [u8]?, edit pages: List<Size>) {
  pages.append(@chains.pages_of(page))
  keys = @nodes[page].entries.map(entry => copy entry.key)
  for i, key in keys {
    if key.less(low) or (high is some(end) and not key.less(end)) { fail bad_node(page) }
    if i > 0 and not keys[i - 1].less(key) { fail bad_node(page) }
  }

  if @nodes[page].height == 0 { return }
  if keys[0] != low { fail bad_node(page) }
  for i, key in keys {
    end: [u8]? = if i + 1 < keys.size { keys[i + 1] } else { high }
    @check_node(@child(page, i), key, end, edit pages)
  }
}
