import random

// `sources` has, for each part after the header, the parts that lead to it.
fn routes_of(sources: [List<Int>]) -> Routes {
  var routes = Routes()
  for from in sources {
    _ = routes.add_part(u32(from[0]))
    for other in from[1..] { routes.add_link(u32(other)) }
  }

  routes
}

// Searches from the header, without entering the avoided parts.
fn plain_reach(routes: Routes, avoided: [Int]) -> Set<Int> {
  var found = Set.of([0]), size = 0
  while found.size != size {
    size = found.size
    for link in routes.links {
      if found.has(link.from) and not avoided.has(link.to) { found.add(link.to) }
    }
  }

  found
}

// One part dominates another if the other can't be reached without it. The nearest is the last.
fn plain_dominators(routes: Routes) -> List<PartId> {
  var nearest = List.filled(routes.part_count(), u32(0))
  for avoided in 1..nearest.size {
    found = plain_reach(routes, [avoided])
    for part in avoided + 1..nearest.size {
      if not found.has(part) { nearest[part] = u32(avoided) }
    }
  }

  nearest
}

// Every way to link five parts.
fn each_small_graph(visit: fn(Routes)) {
  for choice in 0..3 * 7 * 15 {
    masks = [1, choice % 3 + 1, choice / 3 % 7 + 1, choice / 21 + 1]
    visit(routes_of(masks.map(mask => [0, 1, 2, 3].filter(from => (mask >> from) & 1 == 1))))
  }
}

test "a diamond's foot belongs to its top" {
  expect routes_of([[0], [1], [1], [2, 3], [4, 4]]).dominators() == [0, 0, 1, 1, 1, 4]
}

test "dominators match their definition in every small graph" {
  each_small_graph(routes => { expect routes.dominators() == plain_dominators(routes) })
}

test "dominators match their definition in deep graphs" {
  var rng = random.new(u64(each(0..20)))
  var sources = List<List<Int>>()
  for part in 1..100 {
    var from: List<Int> = [part - 1 - rng.below(min(part, 3))]
    if rng.below(8) == 0 { from.push(rng.below(part)) }
    sources.push(from)
  }

  routes = routes_of(sources)
  expect routes.dominators() == plain_dominators(routes)
}

test "what's reachable matches a search, for every removal from every small graph" {
  each_small_graph(routes => {
    for mask in 0..16 {
      removed = [1, 2, 3, 4].filter(part => (mask >> (part - 1)) & 1 == 1)
      found = plain_reach(routes, removed)
      expect routes.reachable(List.filled_by(5, part => removed.has(part)))
        == List.filled_by(5, part => found.has(part))
    }
  })
}
