// Why a bill's unreachable bytes are right: the parts that are charged cover all the parts, so what
// lies between them is in none.
part of billing

// A part's bytes add to neither count.
proof fn counts_part(parts: [Part], bytes: [u8], id: Int, end: Int) {
  require 0 <= id < parts.size, parts[id].start <= end <= parts[id].end
  claim unused_count(parts, end) == unused_count(parts, parts[id].start)
  claim stray_count(parts, bytes, end) == stray_count(parts, bytes, parts[id].start)
  decreases end

  if end > parts[id].start { counts_part(parts, bytes, id, end - 1) }
}

// Whether these bytes lie between the part at `next` in the order and the one before it.
spec fn is_gap(parts: [Part], order: [PartId], next: Int, start: Int, end: Int) -> Bool {
  are_apart(parts, order)
    and 0 <= next <= order.size
    and 0 <= start <= end
    and (next == 0 or parts[order[next - 1]].end <= start)
    and (next == order.size or end <= parts[order[next]].start)
}

// A gap's bytes are all unused.
proof fn counts_gap(parts: [Part], order: [PartId], bytes: [u8], next: Int, start: Int, end: Int) {
  require covers(parts, order, bytes.size),
    is_gap(parts, order, next, start, end),
    end <= bytes.size
  claim unused_count(parts, end) == unused_count(parts, start) + end - start
  claim stray_count(parts, bytes, end) <= stray_count(parts, bytes, start) + end - start
  claim if bytes[start..end].all(byte => byte == 0) {
    stray_count(parts, bytes, end) == stray_count(parts, bytes, start)
  }

  decreases end

  if end > start { counts_gap(parts, order, bytes, next, start, end - 1) }
}
