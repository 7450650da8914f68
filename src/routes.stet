// Which parts of a message lead to which. Part 0 is the header, where every route starts.
//
// Parts are numbered so that each link leads to a later one. So one pass over the links meets all
// the ways into a part before any way out of it.

pub type PartId = u32

pub data Link { from: PartId, to: PartId }

pub type Routes { pub readonly last_part: PartId = 0, pub readonly links: List<Link> = [] }
  claim every link in @links { link.from < link.to <= @last_part }
  claim every j in 0..@links.size {
    every i in 0..j { @links[i].to <= @links[j].to }
  }

pub fn Routes.new() -> Routes { Routes {} }

pub fn Routes.part_count(self) -> Size { Int(@last_part) + 1 }

pub fn Routes.reserve(edit self, link_count: Size) { @links.reserve(link_count) }

// Adds a part, with its first link.
pub fn Routes.add_part(edit self, from: PartId) -> PartId {
  require from <= @last_part

  @last_part += 1
  @links.push(Link { from, to: @last_part })
  @last_part
}

// Adds one more link to the part that was added last.
pub fn Routes.add_link(edit self, from: PartId) {
  require from < @last_part

  @links.push(Link { from, to: @last_part })
}

// Says which parts can still be reached once some are removed. The header always can.
pub fn Routes.reachable(self, is_removed: [Bool]) -> List<Bool> {
  require is_removed.size == @part_count()
  claim result.size == is_removed.size and result[0]

  // Whatever a reachable part leads to is reachable, unless it's removed, and nothing else is.
  claim every link in @links {
    if result[link.from] and not is_removed[link.to] { result[link.to] }
  }

  claim every part in 1..result.size {
    if result[part] {
      not is_removed[part] and any link in @links { link.to == part and result[link.from] }
    }
  }

  var is_reached = List.filled(is_removed.size, false)
  is_reached[0] = true
  for link in @links {
    if is_reached[link.from] and not is_removed[link.to] { is_reached[link.to] = true }
  }

  is_reached
}

// Returns each part's immediate dominator: the nearest part that every route to it passes through.
// The header's is itself.
pub fn Routes.dominators(self) -> List<PartId> {
  var tree = List.filled(@part_count(), Node {}), previous: PartId = 0
  for link in @links {
    parent = if link.to == previous {
      common_ancestor(tree, tree[link.to].parent, link.from)
    } else {
      link.from
    }

    tree[link.to] = child_of(tree, parent)
    previous = link.to
  }

  tree.map(node => node.parent)
}

// A node of the dominator tree. `jump` is a further ancestor, chosen as in Myers's skew-binary
// lists, so that a climb takes a logarithmic number of steps. Without it, a long chain of tables
// that share a vtable would take quadratic time.
data Node { parent: PartId = 0, jump: PartId = 0, depth: u32 = 0 }

fn child_of(tree: [Node], parent: PartId) -> Node {
  above = tree[parent]
  further = tree[above.jump]
  are_equal_jumps = above.depth - further.depth == further.depth - tree[further.jump].depth
  Node { parent, jump: if are_equal_jumps { further.jump } else { parent }, depth: above.depth + 1 }
}

fn common_ancestor(tree: [Node], first: PartId, second: PartId) -> PartId {
  depth = min(tree[first].depth, tree[second].depth)
  var a = ancestor_at(tree, first, depth), b = ancestor_at(tree, second, depth)
  while a != b {
    (a, b) = if tree[a].jump == tree[b].jump {
      (tree[a].parent, tree[b].parent)
    } else {
      (tree[a].jump, tree[b].jump)
    }
  }

  a
}

fn ancestor_at(tree: [Node], part: PartId, depth: u32) -> PartId {
  var at = part
  while tree[at].depth > depth {
    node = tree[at]
    at = if tree[node.jump].depth >= depth { node.jump } else { node.parent }
  }

  at
}
