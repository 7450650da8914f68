// Charges each byte of a message to one part, or else lists it as unreachable.
import ./message { Message, Part }
import ./routes { PartId }

// `table` is the format's own bookkeeping: vtables, offsets, lengths, tags and terminators.
pub data Cost { payload: Int = 0, table: Int = 0, padding: Int = 0 }

pub fn Cost.total(self) -> Int {
  claim result == bytes_in(self)

  @payload + @table + @padding
}

pub spec fn bytes_in(cost: Cost) -> Int { cost.payload + cost.table + cost.padding }

pub fn Cost.add(edit self, other: Cost) {
  @payload += other.payload
  @table += other.table
  @padding += other.padding
}

pub data Charge { part: PartId, cost: Cost }
pub data Bill { charges: List<Charge>, unreachable: Int }

// Parts that overlap get no charge of their own. A new part is added to the message for their
// bytes.
pub fn Bill.new(edit message: Message, bytes: [u8]) -> Bill {
  claim result.charges.sum(charge => bytes_in(charge.cost)) + result.unreachable == bytes.size

  order = separate(edit message)
  charge_in_order(message.parts, order, bytes)
}

// Returns parts that don't overlap, by position. Each run of parts that do is replaced by a new one
// that they all lead to, which makes it shared, and keeps it as long as any of them is reachable.
fn separate(edit message: Message) -> List<PartId> {
  var keys =
    List.filled_by(message.parts.size, id => (u64(message.parts[id].start) << 32) | u64(id))
  keys.sort()

  var order = List<PartId>(), next = 0
  order.reserve(keys.size)
  while next < keys.size {
    var id = u32.wrap(keys[next]), end = message.parts[id].end
    first = next
    next += 1
    while next < keys.size and keys[next] >> 32 < end {
      end = max(end, message.parts[u32.wrap(keys[next])].end)
      next += 1
    }

    if next - first > 1 {
      message.parts.push(Part { ..message.parts[id], role: :overlap, end })
      id = message.routes.add_part(id)
      for key in keys[first + 1..next] { message.routes.add_link(u32.wrap(key)) }
    }

    order.push(id)
  }

  order
}

// FlatBuffers are usually written back to front, which puts the padding that aligns a part after
// it. So a gap goes to the part before it if that could explain it, and else to the part after it.
fn charge_in_order(parts: [Part], order: [PartId], bytes: [u8]) -> Bill {
  claim result.charges.sum(charge => bytes_in(charge.cost)) + result.unreachable == bytes.size

  var charges = List<Charge>(), unreachable = 0, done = 0
  charges.reserve(order.size + 1)
  for at, id in order {
    part = parts[id]
    var cost = Cost {
      payload: part.end - part.start - part.overhead - part.padding,
      table: part.overhead,
      padding: part.padding,
    }

    before = bytes[done..part.start]
    if is_padding(before, part.alignment) {
      cost.padding += before.size
    } else {
      unreachable += before.size
    }

    after = bytes[
      part.end..if order.get(at + 1) is some(next) { Int(parts[next].start) } else { bytes.size }
    ]
    done = part.end
    if is_padding(after, part.alignment) {
      cost.padding += after.size
      done += after.size
    }

    charges.push(Charge { part: id, cost })
  }

  // Some writers round the whole message up to the header's alignment.
  rest = bytes[done..]
  if is_padding(rest, parts[0].alignment) {
    charges.push(Charge { part: order[0], cost: Cost { padding: rest.size } })
  } else {
    unreachable += rest.size
  }

  Bill { charges, unreachable }
}

// Whether a writer could have left this gap just to align a part beside it.
fn is_padding(gap: [u8], alignment: Int) -> Bool {
  gap.size < alignment and gap.all(byte => byte == 0)
}
