// Charges each byte of a message to one part, or else lists it as unreachable.
part proofs/gaps

import ./message { Message, Part, are_sound, fits }
import ./overlaps {
  are_apart, holds, is_used, only_adds_overlaps, separate, stands_for, uses_no_more,
}
import ./routes { PartId }

// `table` is the format's own bookkeeping: vtables, offsets, lengths, tags and terminators.
pub data Cost { payload: Int = 0, table: Int = 0, padding: Int = 0 }

pub fn Cost.total(self) -> Int {
  claim result == bytes_in(self)

  @payload + @table + @padding
}

pub spec fn bytes_in(cost: Cost) -> Int { cost.payload + cost.table + cost.padding }

pub fn Cost.add(edit self, other: Cost) {
  @payload += other.payload
  @table += other.table
  @padding += other.padding
}

pub data Charge { part: PartId, cost: Cost }
pub data Bill { charges: List<Charge>, unreachable: Int }

pub spec fn has_no_negative(cost: Cost) -> Bool {
  min(cost.payload, min(cost.table, cost.padding)) >= 0
}

// Whether a bill divides up exactly `size` bytes.
pub spec fn Bill.adds_up_to(self, size: Int) -> Bool {
  @charges.sum(charge => bytes_in(charge.cost)) + @unreachable == size
    and @unreachable >= 0
    and every charge in @charges { has_no_negative(charge.cost) }
}

// Parts that overlap get no charge of their own. A new part is added to the message for their
// bytes.
pub fn Bill.new(edit message: Message, bytes: [u8]) -> Bill {
  proved require are_sound(message.parts, message.routes, bytes.size)
  claim result.adds_up_to(bytes.size) and are_sound(message.parts, message.routes, bytes.size)

  // No byte of a part is called unreachable, and any other byte is, unless it's a zero.
  claim stray_count((old message).parts, bytes, bytes.size)
    <= result.unreachable
    <= unused_count((old message).parts, bytes.size)

  // A part is charged for its own bytes, and for no more zeros than could be there to align it.
  claim every at, charge in result.charges { is_fair(message.parts, charge, is_first: at == 0) }

  // No byte is in two parts that are charged.
  claim are_apart(message.parts, result.charges.map(charge => charge.part))

  // Each part is charged, or else leads to a part that holds its bytes and is.
  claim every id in 0..(old message).parts.size {
    any charge in result.charges { stands_for(message, charge.part, id) }
  }

  claim only_adds_overlaps(old message, message)

  order = separate(edit message, proof_only(bytes.size))
  charge_in_order(message.parts, order, bytes)
}

// How many of the bytes before `end` are in no part.
pub spec fn unused_count(parts: [Part], end: Int) -> Int {
  range_list(0, end).count(at => not is_used(parts, at))
}

// How many of those aren't zeros.
pub spec fn stray_count(parts: [Part], bytes: [u8], end: Int) -> Int {
  range_list(0, end).count(at => not is_used(parts, at) and bytes.get(at) != 0)
}

// A part may get a gap on each side, and the first may also get the one at the message's end.
pub spec fn is_fair(parts: [Part], charge: Charge, is_first: Bool) -> Bool {
  part = parts.get(charge.part) else return false
  gaps = charge.cost.padding - part.padding
  charge.cost.table == part.overhead
    and bytes_in(charge.cost) == part.end - part.start + gaps
    and 0 <= gaps <= 2 * part.alignment + if is_first { parts[0].alignment } else { 0 }
}

// FlatBuffers are usually written back to front, which puts the padding that aligns a part after
// it. So a gap goes to the part before it if that could explain it, and else to the part after it.
fn charge_in_order(parts: [Part], order: [PartId], bytes: [u8]) -> Bill {
  proved require are_apart(parts, order) and every part in parts { fits(part, bytes.size) }
  proved require every id in 0..parts.size {
    any outer in order { holds(parts, outer, id) }
  }

  claim result.charges.sum(charge => bytes_in(charge.cost)) + result.unreachable == bytes.size
  claim result.charges.size == order.size
  claim every at, charge in result.charges {
    charge.part == order[at] and has_no_negative(charge.cost) and is_fair(parts, charge, at == 0)
  }

  claim stray_count(parts, bytes, bytes.size)
    <= result.unreachable
    <= unused_count(parts, bytes.size)

  var charges = List<Charge>(), unreachable = 0, done = 0
  charges.reserve(order.size)
  for at, id in order {
    invariant charges.size == at and 0 <= done <= bytes.size
    invariant charges.sum(charge => bytes_in(charge.cost)) + unreachable == done
    invariant every i, charge in charges {
      charge.part == order[i] and has_no_negative(charge.cost) and is_fair(parts, charge, false)
    }

    invariant stray_count(parts, bytes, done) <= unreachable <= unused_count(parts, done)

    part = parts[id]
    var cost = Cost {
      payload: part.end - part.start - part.overhead - part.padding,
      table: part.overhead,
      padding: part.padding,
    }

    before = bytes[done..part.start]
    proof counts_gap(parts, order, bytes, at, done, part.start)
    if is_padding(before, part.alignment) {
      cost.padding += before.size
    } else {
      unreachable += before.size
    }

    proof counts_part(parts, bytes, id, part.end)
    after = bytes[
      part.end..if order.get(at + 1) is some(next) { Int(parts[next].start) } else { bytes.size }
    ]
    done = part.end
    proof counts_gap(parts, order, bytes, at + 1, done, done + after.size)
    if is_padding(after, part.alignment) {
      cost.padding += after.size
      done += after.size
    }

    charges.push(Charge { part: id, cost })
  }

  // Some writers round the whole message up to the header's alignment.
  rest = bytes[done..]
  proof counts_gap(parts, order, bytes, order.size, done, bytes.size)
  if is_padding(rest, parts[0].alignment) {
    charges[0].cost.padding += rest.size
  } else {
    unreachable += rest.size
  }

  Bill { charges, unreachable }
}

// Whether a writer could have left this gap just to align a part beside it.
fn is_padding(gap: [u8], alignment: Int) -> Bool {
  gap.size < alignment and gap.all(byte => byte == 0)
}
