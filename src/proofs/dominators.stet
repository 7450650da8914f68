// Why Routes.dominators is right. `dominates` is defined by recursion on the links, and shown to
// mean the same as the definition by routes. The rest shows that the code's tree follows it.
part of routes

// A part dominates itself, and any part all of whose links come from parts that it dominates.
spec fn dominates(routes: Routes, top: Int, part: Int) -> Bool {
  decreases part

  top == part
    or (0 <= top < part and every link in routes.links {
      if link.to == part { dominates(routes, top, link.from) }
    })
}

// The last part before `end` that dominates `part`.
spec fn last_dominator(routes: Routes, part: Int, end: Int) -> Int {
  decreases end
  claim 0 <= result < max(end, 1) and (result == 0 or dominates(routes, result, part))
  claim every top in result + 1..end { not dominates(routes, top, part) }

  if end <= 1 { return 0 }
  if dominates(routes, end - 1, part) { end - 1 } else { last_dominator(routes, part, end - 1) }
}

spec fn parent_of(routes: Routes, part: Int) -> Int { last_dominator(routes, part, part) }

spec fn depth_of(routes: Routes, part: Int) -> Int {
  decreases part
  claim result >= 0 and (result == 0) == (part <= 0)

  if part <= 0 { 0 } else { depth_of(routes, parent_of(routes, part)) + 1 }
}

// How deep a node's jump lands depends only on its own depth, so two nodes can jump in step.
spec fn jump_depth(depth: Int) -> Int {
  decreases depth
  claim 0 <= result < max(depth, 1)

  if depth <= 0 { return 0 }
  above = depth - 1
  further = jump_depth(above)
  if above - further == further - jump_depth(further) { jump_depth(further) } else { above }
}

spec fn has_jump(routes: Routes, node: Node) -> Bool {
  node.jump <= node.parent
    and dominates(routes, node.jump, node.parent)
    and depth_of(routes, node.jump) == jump_depth(node.depth)
}

spec fn is_child(routes: Routes, node: Node, parent: Int) -> Bool {
  node.parent == parent and node.depth == depth_of(routes, parent) + 1 and has_jump(routes, node)
}

spec fn is_node(routes: Routes, node: Node, part: Int) -> Bool {
  node.parent == parent_of(routes, part)
    and node.depth == depth_of(routes, part)
    and has_jump(routes, node)
}

// Whether the first `count` nodes are final.
spec fn is_built(routes: Routes, tree: [Node], count: Int) -> Bool {
  count <= tree.size and every part in 0..count { is_node(routes, tree[part], part) }
}

// Whether `parent` is dominated by just what dominates all the ways into `part`, among the first
// `count` links.
spec fn covers(routes: Routes, parent: Int, part: Int, count: Int) -> Bool {
  0 <= parent < part and count <= routes.links.size and every top in 0..=routes.last_part {
    dominates(routes, top, parent) == every at in 0..count {
      if routes.links[at].to == part { dominates(routes, top, routes.links[at].from) }
    }
  }
}

spec fn is_started(routes: Routes, node: Node, part: Int, count: Int) -> Bool {
  is_child(routes, node, node.parent) and covers(routes, node.parent, part, count)
}

// Whether `a` and `b` are equally deep, and have the same common dominators as the two that they
// climbed from.
spec fn is_level_climb(routes: Routes, first: Int, second: Int, a: Int, b: Int) -> Bool {
  depth_of(routes, a) == depth_of(routes, b) and every top in 0..=routes.last_part {
    (dominates(routes, top, a) and dominates(routes, top, b))
      == (dominates(routes, top, first) and dominates(routes, top, second))
  }
}

proof fn has_link(routes: Routes, part: Int, count: Int) {
  require 0 <= count <= routes.links.size, 0 < part <= latest_part(routes.links, count)
  claim any link in routes.links { link.to == part }
  decreases count

  if routes.links[count - 1].to != part { has_link(routes, part, count - 1) }
}

proof fn header_dominates(routes: Routes, part: Int) {
  require part >= 0
  claim dominates(routes, 0, part)
  decreases part

  prove every link in routes.links {
    if link.to == part { dominates(routes, 0, link.from) }
  } by {
    header_dominates(routes, link.from)
  }
}

proof fn is_transitive(routes: Routes, top: Int, middle: Int, part: Int) {
  require dominates(routes, top, middle), dominates(routes, middle, part)

  about dominates(routes, top, middle), dominates(routes, middle, part)
  claim dominates(routes, top, part)

  decreases part

  if middle != part {
    prove every link in routes.links {
      if link.to == part { dominates(routes, top, link.from) }
    } by {
      is_transitive(routes, top, middle, link.from)
    }
  }
}

// A part's dominators form a chain.
proof fn earlier_dominates(routes: Routes, top: Int, middle: Int, part: Int) {
  require dominates(routes, top, part), dominates(routes, middle, part)
  require top <= middle, part <= routes.last_part
  claim dominates(routes, top, middle)
  decreases part

  if middle != part {
    has_link(routes, part, routes.links.size)
    if routes.links.first_where(link => link.to == part) is some(link) {
      earlier_dominates(routes, top, middle, link.from)
    }
  }
}

proof fn parent_dominates(routes: Routes, part: Int) {
  require part >= 0

  about parent_of(routes, part)
  claim dominates(routes, parent_of(routes, part), part)

  header_dominates(routes, part)
}

proof fn dominates_parent(routes: Routes, top: Int, part: Int) {
  require dominates(routes, top, part), top != part, part <= routes.last_part
  claim dominates(routes, top, parent_of(routes, part))

  earlier_dominates(routes, top, parent_of(routes, part), part)
}

proof fn is_shallower(routes: Routes, top: Int, part: Int) {
  require dominates(routes, top, part), part <= routes.last_part
  claim top == part or depth_of(routes, top) < depth_of(routes, part)
  decreases part

  if top != part {
    dominates_parent(routes, top, part)
    is_shallower(routes, top, parent_of(routes, part))
  }
}

proof fn shallower_dominates(routes: Routes, top: Int, middle: Int, part: Int) {
  require dominates(routes, top, part), dominates(routes, middle, part), part <= routes.last_part
  claim if depth_of(routes, top) <= depth_of(routes, middle) { dominates(routes, top, middle) }

  if top <= middle { earlier_dominates(routes, top, middle, part) }
}

// Nor does a step from two different parts to their parents, or to ancestors that still differ.
proof fn climbs(routes: Routes, first: Int, second: Int, a: Int, b: Int, next_a: Int, next_b: Int) {
  require is_level_climb(routes, first, second, a, b), a != b
  require 0 <= a <= routes.last_part, 0 <= b <= routes.last_part
  require dominates(routes, next_a, a), dominates(routes, next_b, b)
  require depth_of(routes, next_a) == depth_of(routes, next_b)
  require next_a != next_b or depth_of(routes, next_a) == depth_of(routes, a) - 1
  claim is_level_climb(routes, first, second, next_a, next_b)

  prove every top in 0..=routes.last_part {
    if dominates(routes, top, a) and dominates(routes, top, b) {
      dominates(routes, top, next_a) and dominates(routes, top, next_b)
    }
  } by {
    is_shallower(routes, top, a)
    is_shallower(routes, top, b)
    if depth_of(routes, top) > depth_of(routes, next_a) {
      shallower_dominates(routes, next_a, next_b, top)
    }
  }
}

// Once all of a part's links have been met, its node is final.
proof fn is_finished(routes: Routes, node: Node, part: Int, count: Int) {
  require 0 <= count, part <= routes.last_part, is_started(routes, node, part, count)
  require every at in count..routes.links.size { routes.links[at].to != part }
  claim is_node(routes, node, part)

  prove dominates(routes, node.parent, part)
}

proof fn route_passes(routes: Routes, top: Int, part: Int, route: [Link]) {
  require dominates(routes, top, part), top != part, routes.is_route(route, part)
  claim any link in route { link.from == top }
  decreases route.size

  last = route[route.size - 1]
  if last.from != top {
    route_passes(routes, top, last.from, route[..route.size - 1])
  }
}

// A route to a part, which avoids `top` unless that dominates it.
spec fn route_around(routes: Routes, top: Int, part: Int) -> [Link] {
  decreases part

  link = routes.links.first_where(found => {
    found.to == part and not dominates(routes, top, found.from)
  }) else return []

  route_around(routes, top, link.from) + [link]
}

proof fn route_avoids(routes: Routes, top: Int, part: Int) {
  require top >= 0, 0 <= part <= routes.last_part, not dominates(routes, top, part)
  claim routes.is_route(route_around(routes, top, part), part)
  claim route_around(routes, top, part).size <= part
  claim every link in route_around(routes, top, part) { link.from != top }
  decreases part

  if part > 0 { has_link(routes, part, routes.links.size) }
  if routes.links.first_where(found => {
    found.to == part and not dominates(routes, top, found.from)
  }) is some(link) {
    route_avoids(routes, top, link.from)
  }
}

proof fn definitions_agree(routes: Routes, top: Int, part: Int) {
  require top >= 0, 0 <= part <= routes.last_part
  claim if top != part {
    is_unavoidable(routes, top, part) == dominates(routes, top, part)
  }

  claim not is_unavoidable(routes, part, part)

  if top != part and dominates(routes, top, part) {
    prove every route: [Link] {
      if routes.is_route(route, part) {
        any link in route { link.from == top }
      }
    } by {
      route_passes(routes, top, part, route)
    }
  } else if top != part {
    route_avoids(routes, top, part)
  }

  route_avoids(routes, part + 1, part)
}

proof fn nearest_dominators_are_right(routes: Routes) {
  claim every part in 1..=routes.last_part {
    is_unavoidable(routes, parent_of(routes, part), part)
  } by {
    definitions_agree(routes, parent_of(routes, part), part)
  }

  claim every part in 1..=routes.last_part {
    every other in 0..=routes.last_part {
      if is_unavoidable(routes, other, part) and other != parent_of(routes, part) {
        is_unavoidable(routes, other, parent_of(routes, part))
      }
    }
  } by {
    definitions_agree(routes, other, part)
    dominates_parent(routes, other, part)
    definitions_agree(routes, other, parent_of(routes, part))
  }
}
