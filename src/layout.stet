// Lays the trees out afresh, with no free pages, and puts such a layout in place of the file's.
part of trees

// The nodes of some trees, encoded, for the chains at pages 1, 2 and so on.
pub type Layout { strings: List<List<u8>> }

fn empty_roots(tree_count: Size) -> List<List<u8>> {
  List.filled(tree_count, bytes.encode(Node {}))
}

// Returns the trees' entries in full nodes. That can take more pages than they have now, if it puts
// longer keys in the branches, and then the nodes are kept as they are.
pub fn Trees.packed(edit self, tree_count: Size) -> Layout {
  var refilled = empty_roots(tree_count)
  for root in 1..=tree_count { add_tree(edit refilled, root, @scan(root, "")) }

  // Those scans have loaded every node.
  kept = renumbered(@nodes)
  is_worse = chains.pages_to_hold(refilled) > chains.pages_to_hold(kept)
  Layout { strings: if is_worse { kept } else { refilled } }
}

// Builds a tree from its leaves up.
fn add_tree(edit strings: List<List<u8>>, root: Size, take entries: List<Entry>) {
  var level = full_nodes(0, entries)
  while level.size > 1 {
    var children = List<Entry>()
    for at, node in level {
      strings.push(bytes.encode(node))
      children.push(branch_entry(if at == 0 { [] } else { node.entries[0].key }, strings.size))
    }

    level = full_nodes(level[0].height + 1, children)
  }

  strings[root - 1] = bytes.encode(level[0])
}

// Returns the entries in order, with as many in each node as fit in a page.
fn full_nodes(height: Size, take entries: List<Entry>) -> List<Node> {
  var nodes = List<Node>(), node = Node { height }, size = node_overhead
  for entry in take entries {
    if size + entry.size() > page_room and not node.is_short() {
      nodes.push(replace(edit node, Node { height }))
      size = node_overhead
    }

    size += entry.size()
    node.entries.push(entry)
  }

  // A branch can't have just one child, so its neighbor spills onto another page instead.
  if node.is_short() and edit nodes.last() is some(neighbor) {
    neighbor.entries.append(node.entries)
  } else {
    nodes.push(node)
  }

  nodes
}

// Returns the same nodes with no gaps between their pages. They keep their order, so no child's
// number goes up, and no branch gets longer.
fn renumbered(nodes: Map<Size, Node>) -> List<List<u8>> {
  pages = nodes.keys().sorted()
  pages.map(page => {
    node = nodes[page]
    if node.height == 0 { return bytes.encode(node) }
    entries = node.entries.map(entry => {
      child = entry.child_page() else panic("each child was loaded")
      branch_entry(entry.key, 1 + pages.partition_point(each => each < child))
    })

    bytes.encode(Node { height: node.height, entries })
  })
}

// Replaces everything in the file.
pub fn Trees.replace(edit self, layout: Layout) {
  @nodes.clear()
  @changed.clear()
  @chains.replace(layout.strings)
}

pub fn Trees.clear(edit self, tree_count: Size) {
  @replace(Layout { strings: empty_roots(tree_count) })
}

pub fn Trees.pages_before_ledger(self) -> Size { @chains.pages_before_ledger() }
