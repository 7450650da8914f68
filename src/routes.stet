// Which parts of a message lead to which. Part 0 is the header, where every route starts.
//
// Parts are numbered so that each link leads to a later one. So one pass over the links meets all
// the ways into a part before any way out of it.
part proofs/dominators

pub type PartId = u32

pub data Link { from: PartId, to: PartId }

pub type Routes { pub readonly last_part: PartId = 0, pub readonly links: List<Link> = [] }
  claim every link in @links { link.from < link.to <= @last_part }
  claim every j in 0..@links.size {
    every i in 0..j { @links[i].to <= @links[j].to }
  }

  // No part is skipped, so each has a link, and can be reached.
  claim every j in 0..@links.size { @links[j].to <= latest_part(@links, j) + 1 }
  claim latest_part(@links, @links.size) == @last_part

// The last part that the first `count` links lead to.
pub spec fn latest_part(links: [Link], count: Int) -> Int {
  if 0 < count <= links.size { links[count - 1].to } else { 0 }
}

// Whether these links lead from the header to a part, one after another.
pub spec fn Routes.is_route(self, route: [Link], part: Int) -> Bool {
  latest_part(route, route.size) == part and every at in 0..route.size {
    @links.has(route[at]) and route[at].from == latest_part(route, at)
  }
}

// Whether every route to `part` passes through `other` on its way.
pub spec fn is_unavoidable(routes: Routes, other: Int, part: Int) -> Bool {
  opaque
  every route: [Link] {
    if routes.is_route(route, part) {
      any link in route { link.from == other }
    }
  }
}

pub fn Routes.new() -> Routes { Routes {} }

pub fn Routes.part_count(self) -> Size { Int(@last_part) + 1 }

pub fn Routes.reserve(edit self, link_count: Size) { @links.reserve(link_count) }

// Adds a part, with its first link.
pub fn Routes.add_part(edit self, from: PartId) -> PartId {
  require from <= @last_part

  @last_part += 1
  @links.push(Link { from, to: @last_part })
  @last_part
}

// Adds one more link to the part that was added last.
pub fn Routes.add_link(edit self, from: PartId) {
  require from < @last_part

  @links.push(Link { from, to: @last_part })
}

// Says which parts can still be reached once some are removed. The header always can.
pub fn Routes.reachable(self, is_removed: [Bool]) -> List<Bool> {
  require is_removed.size == @part_count()
  claim result.size == is_removed.size and result[0]

  // Whatever a reachable part leads to is reachable, unless it's removed, and nothing else is.
  claim every link in @links {
    if result[link.from] and not is_removed[link.to] { result[link.to] }
  }

  claim every part in 1..result.size {
    if result[part] {
      not is_removed[part] and any link in @links { link.to == part and result[link.from] }
    }
  }

  var is_reached = List.filled(is_removed.size, false)
  is_reached[0] = true
  for link in @links {
    if is_reached[link.from] and not is_removed[link.to] { is_reached[link.to] = true }
  }

  is_reached
}

// Returns each part's immediate dominator: the nearest part that every route to it passes through.
// The header's is itself.
pub fn Routes.dominators(self) -> List<PartId> {
  claim result.size == @part_count()
  claim terminates

  // Every route to a part passes through its dominator.
  claim every part in 1..result.size {
    result[part] < part and is_unavoidable(self, result[part], part)
  }

  // Any other part that they all pass through is on every route to that dominator, so it's further.
  claim every part in 1..result.size {
    every other in 0..result.size {
      if is_unavoidable(self, other, part) and other != result[part] {
        is_unavoidable(self, other, result[part])
      }
    }
  }

  var tree = List.filled(@part_count(), Node {}), previous: PartId = 0
  for at, link in @links {
    invariant tree.size == @last_part + 1 and previous == latest_part(@links, at)
    invariant is_built(self, tree, max(previous, 1))
    invariant previous == 0 or is_started(self, tree[previous], previous, at)

    proof if link.to != previous and previous != 0 {
      is_finished(self, tree[previous], previous, at)
    }

    parent = if link.to == previous {
      common_ancestor(proof_only(self), tree, tree[link.to].parent, link.from)
    } else {
      link.from
    }

    tree[link.to] = child_of(proof_only(self), tree, parent)
    previous = link.to
  }

  proof if previous != 0 { is_finished(self, tree[previous], previous, @links.size) }
  proof nearest_dominators_are_right(self)
  tree.map(node => node.parent)
}

// A node of the dominator tree. `jump` is a further ancestor, chosen as in Myers's skew-binary
// lists, so that a climb takes a logarithmic number of steps. Without it, a long chain of tables
// that share a vtable would take quadratic time.
data Node { parent: PartId = 0, jump: PartId = 0, depth: u32 = 0 }

fn child_of(routes: ProofOnly<Routes>, tree: [Node], parent: PartId) -> Node {
  proved require parent <= routes.last_part and is_built(routes, tree, parent + 1)
  claim is_child(routes, result, parent)

  above = tree[parent]
  further = tree[above.jump]
  are_equal_jumps = above.depth - further.depth == further.depth - tree[further.jump].depth
  Node { parent, jump: if are_equal_jumps { further.jump } else { parent }, depth: above.depth + 1 }
}

fn common_ancestor(
  routes: ProofOnly<Routes>,
  tree: [Node],
  first: PartId,
  second: PartId,
) -> PartId {
  proved require max(first, second) <= routes.last_part
  proved require is_built(routes, tree, max(first, second) + 1)
  claim result <= first and is_level_climb(routes, first, second, result, result)
  claim terminates

  depth = min(tree[first].depth, tree[second].depth)
  var a = ancestor_at(routes, tree, first, depth), b = ancestor_at(routes, tree, second, depth)
  while a != b {
    invariant a <= first and b <= second and is_level_climb(routes, first, second, a, b)
    decreases a

    spec before = (a, b)
    (a, b) = if tree[a].jump == tree[b].jump {
      (tree[a].parent, tree[b].parent)
    } else {
      (tree[a].jump, tree[b].jump)
    }

    proof climbs(routes, first, second, before.0, before.1, a, b)
  }

  a
}

fn ancestor_at(routes: ProofOnly<Routes>, tree: [Node], part: PartId, depth: u32) -> PartId {
  proved require part <= routes.last_part and is_built(routes, tree, part + 1)
  proved require depth <= depth_of(routes, part)
  claim result <= part and dominates(routes, result, part) and depth_of(routes, result) == depth
  claim terminates

  var at = part
  while tree[at].depth > depth {
    invariant at <= part and dominates(routes, at, part) and depth_of(routes, at) >= depth
    decreases at

    node = tree[at]
    at = if tree[node.jump].depth >= depth { node.jump } else { node.parent }
  }

  at
}
