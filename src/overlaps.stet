// Finds the parts of a message that share bytes, so that those bytes can be charged once.
import ./message { Message, Part, are_sound }
import ./routes { Link, PartId }

// Returns parts that don't overlap, by position. Each run of parts that do is replaced by a new one
// that they all lead to, which makes it shared, and keeps it as long as any of them is reachable.
pub fn separate(edit message: Message, size: ProofOnly<Size>) -> List<PartId> {
  proved require are_sound(message.parts, message.routes, size)
  claim are_sound(message.parts, message.routes, size) and only_adds_overlaps(old message, message)
  claim are_apart(message.parts, result) and uses_no_more((old message).parts, message.parts)
  claim every id in 0..message.parts.size { is_billed(message, result, id) }

  keys = sorted_keys(message.parts)
  var order = List<PartId>(), next = 0
  order.reserve(keys.size)
  while next < keys.size {
    invariant every id in order {
      next == keys.size or message.parts[id].end <= start_in(keys[next])
    }

    invariant every at in 0..next { is_billed(message, order, id_in(keys[at])) }
    invariant every id in (old message).parts.size..message.parts.size { order.has(u32(id)) }

    first = next
    (after_run, end) = find_run(message.parts, keys, first)
    next = after_run
    id = if next - first > 1 {
      add_overlap(edit message, keys[first..next], end)
    } else {
      id_in(keys[first])
    }

    order.push(id)
  }

  order
}

// Whether a slot is in any overlap of a message that has been separated. Their links come last.
pub fn has_overlapping_slot(message: Message) -> Bool {
  for _, link in reverse message.routes.links {
    if message.parts[link.to].role is not :overlap { break }
    if message.parts[link.from].role is :slot(_, _) { return true }
  }

  false
}

// A part's start and then its id, which sorts faster than the two apart.
fn key_of(start: u32, id: PartId) -> u64 {
  claim start_in(result) == start and id_in(result) == id

  (u64(start) << 32) | u64(id)
}

fn start_in(key: u64) -> u32 { u32(key >> 32) }
fn id_in(key: u64) -> PartId { u32.wrap(key) }

fn sorted_keys(parts: [Part]) -> List<u64> {
  claim are_keys(parts, result)
  claim every id in 0..parts.size {
    any key in result { id_in(key) == id }
  }

  var keys = List.filled_by(parts.size, id => key_of(parts[id].start, u32(id)))
  keys.sort()
  keys
}

// Finds the parts that overlap the one at `first`, even by way of others. Returns the index of the
// key after theirs, and where their bytes end.
fn find_run(parts: [Part], keys: [u64], first: Size) -> (Size, u32) {
  proved require first < keys.size and are_keys(parts, keys)
  claim first < result.0 <= keys.size and is_run(parts, keys[first..result.0], result.1)
  claim result.0 == keys.size or result.1 <= start_in(keys[result.0])

  var next = first + 1, end = parts[id_in(keys[first])].end
  while next < keys.size and start_in(keys[next]) < end {
    // The run so far leaves no gap, so its overlap takes no byte that's unreachable.
    invariant every at in start_in(keys[first])..end { is_used(parts, at) }

    end = max(end, parts[id_in(keys[next])].end)
    next += 1
  }

  (next, end)
}

fn add_overlap(edit message: Message, run: [u64], end: u32) -> PartId {
  proved require message.parts.size == message.routes.last_part + 1
  proved require is_run(message.parts, run, end)
  claim result == (old message).parts.size and result == message.routes.last_part
  claim message.parts
    == (old message).parts + [overlap_from((old message).parts[id_in(run[0])], end)]
  claim only_adds_overlaps(old message, message)
  claim every key in run { stands_for(message, result, id_in(key)) }

  message.parts.push(overlap_from(message.parts[id_in(run[0])], end))
  id = message.routes.add_part(id_in(run[0]))
  for at in 1..run.size { message.routes.add_link(id_in(run[at])) }
  id
}

fn overlap_from(first: Part, end: u32) -> Part { Part { ..first, role: :overlap, end } }

// The rest is for the claims.

pub spec fn is_used(parts: [Part], at: Int) -> Bool {
  any part in parts { part.start <= at < part.end }
}

// Whether each of these parts ends before the next starts.
pub spec fn are_apart(parts: [Part], ids: [PartId]) -> Bool {
  (every id in ids { id < parts.size }) and every j in 0..ids.size {
    every i in 0..j { parts[ids[i]].end <= parts[ids[j]].start }
  }
}

pub spec fn encloses(parts: [Part], outer: Int, inner: Int) -> Bool {
  0 <= outer < parts.size
    and 0 <= inner < parts.size
    and parts[outer].start <= parts[inner].start
    and parts[inner].end <= parts[outer].end
}

pub spec fn stands_for(message: Message, outer: Int, inner: Int) -> Bool {
  encloses(message.parts, outer, inner)
    and (outer == inner
      or any link in message.routes.links { link.from == inner and link.to == outer })
}

// Whether all that's new is overlaps, and links to them from parts that they enclose.
spec fn only_adds_overlaps(before: Message, after: Message) -> Bool {
  before.parts.is_prefix_of(after.parts)
    and before.routes.links.is_prefix_of(after.routes.links)
    and (every id in before.parts.size..after.parts.size { after.parts[id].role is :overlap })
    and every at in before.routes.links.size..after.routes.links.size {
      link = after.routes.links[at]
      link.to >= before.parts.size and encloses(after.parts, link.to, link.from)
    }
}

// Whether the parts that were added have only bytes that were in a part before.
spec fn uses_no_more(before: [Part], after: [Part]) -> Bool {
  every part in after {
    every at in part.start..part.end { is_used(before, at) }
  }
}

// Whether the parts in this order are apart, and stand for all of a message's parts.
pub spec fn is_separated(message: Message, order: [PartId], size: Int) -> Bool {
  are_sound(message.parts, message.routes, size)
    and are_apart(message.parts, order)
    and every id in 0..message.parts.size { is_billed(message, order, id) }
}

// Whether each byte of an overlap is also in a part that was read from the message.
pub spec fn overlaps_add_no_bytes(parts: [Part]) -> Bool {
  every part in parts {
    every at in part.start..part.end {
      any found in parts { found.role is not :overlap and found.start <= at < found.end }
    }
  }
}

spec fn is_billed(message: Message, order: [PartId], id: Int) -> Bool {
  any outer in order { stands_for(message, outer, id) }
}

spec fn are_keys(parts: [Part], keys: [u64]) -> Bool {
  (every key in keys {
    id_in(key) < parts.size and parts[id_in(key)].start == start_in(key)
  })
    and every j in 0..keys.size {
      every i in 0..j { start_in(keys[i]) <= start_in(keys[j]) }
    }
}

// Whether these parts lie between the first one's start and `end`, and leave no gap there.
spec fn is_run(parts: [Part], run: [u64], end: Int) -> Bool {
  run.size > 0
    and are_keys(parts, run)
    and (every key in run { parts[id_in(key)].end <= end })
    and (any key in run { parts[id_in(key)].end == end })
    and every at in start_in(run[0])..end { is_used(parts, at) }
}
