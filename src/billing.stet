// Charges each byte of a message to one part, or else lists it as unreachable.
part proofs/gaps

import ./message { Message, NestedEnd, Part, fits }
import ./overlaps { are_apart, encloses, is_separated, is_used, stands_for }
import ./routes { PartId }

// `table` is the format's own bookkeeping: vtables, offsets, lengths, tags and terminators.
pub data Cost { payload: Int = 0, table: Int = 0, padding: Int = 0 }

pub fn Cost.total(self) -> Int {
  claim result == bytes_in(self)

  @payload + @table + @padding
}

pub spec fn bytes_in(cost: Cost) -> Int { cost.payload + cost.table + cost.padding }

pub fn Cost.add(edit self, other: Cost) {
  @payload += other.payload
  @table += other.table
  @padding += other.padding
}

pub data Charge { part: PartId, cost: Cost }

// A gap that isn't padding. If it's in a nested message, it's freed with the part that's charged
// for that message's header.
pub data UnreachableGap { start: Size, size: Size, freed_with: PartId? = none }

pub data Bill { charges: List<Charge> = [], unreachable: List<UnreachableGap> = [] }

pub fn Bill.unreachable_size(self) -> Int {
  claim result == bytes_in_gaps(@unreachable)

  @unreachable.sum(gap => gap.size)
}

pub spec fn bytes_in_gaps(gaps: [UnreachableGap]) -> Int { gaps.sum(gap => gap.size) }

pub spec fn has_no_negative(cost: Cost) -> Bool {
  min(cost.payload, min(cost.table, cost.padding)) >= 0
}

// Whether a bill divides up exactly `size` bytes.
pub spec fn Bill.adds_up_to(self, size: Int) -> Bool {
  @charges.sum(charge => bytes_in(charge.cost)) + bytes_in_gaps(@unreachable) == size
    and every charge in @charges { has_no_negative(charge.cost) }
}

// Parts that overlap get no charge of their own, since the overlap that they lead to has their
// bytes.
pub fn Bill.new(message: Message, take order: List<PartId>, bytes: [u8]) -> Bill {
  proved require is_separated(message, order, bytes.size)
  claim result.adds_up_to(bytes.size)

  // No byte of a part is called unreachable, and any other byte is, unless it's a zero.
  claim stray_count(message.parts, bytes, bytes.size)
    <= bytes_in_gaps(result.unreachable)
    <= unused_count(message.parts, bytes.size)

  // A part is charged for its own bytes, and for no more zeros than could be there to align it. The
  // first may also get the gap at the message's end.
  claim every at, charge in result.charges {
    is_fair(
      message.parts,
      message.nested_ends,
      charge,
      if at == 0 { message.parts[0].alignment } else { 0 },
    )
  }

  // No byte is in two parts that are charged.
  claim are_apart(message.parts, result.charges.map(charge => charge.part))

  // Each part is charged, or else leads to a part that encloses it and is.
  claim every id in 0..message.parts.size {
    any charge in result.charges { stands_for(message, charge.part, id) }
  }

  var bill = charge_in_order(message.parts, message.nested_ends, order, bytes)
  place_gaps(edit bill.unreachable, message.parts, message.nested_ends, order)
  bill
}

// Finds the innermost nested message that each gap is in, which is the one that starts last. The
// gaps are in order, and none crosses a message's start or end.
fn place_gaps(
  edit gaps: [UnreachableGap],
  parts: [Part],
  nested_ends: [NestedEnd],
  order: [PartId],
) {
  proved require encloses_all(parts, order)
  claim bytes_in_gaps(gaps) == bytes_in_gaps(old gaps)

  if gaps.is_empty() { return }
  by_start = nested_ends.sorted_by(nested_end => parts[nested_end.header].start)
  var entered = List<NestedEnd>(), next = 0
  for edit gap in gaps {
    while by_start.get(next) is some(nested_end) and parts[nested_end.header].start < gap.start {
      entered.push(nested_end)
      next += 1
    }

    while entered.last() is some(nested_end) and nested_end.at <= gap.start { entered.pop() }
    if entered.last() is some(nested_end) {
      gap.freed_with = order[enclosing_charge(parts, order, nested_end.header)]
    }
  }
}

// How many of the bytes before `end` are in no part.
pub spec fn unused_count(parts: [Part], end: Int) -> Int {
  range_list(0, end).count(at => not is_used(parts, at))
}

// How many of those aren't zeros.
pub spec fn stray_count(parts: [Part], bytes: [u8], end: Int) -> Int {
  range_list(0, end).count(at => not is_used(parts, at) and bytes.get(at) != 0)
}

// A part may get a gap on each side, and `extra` more bytes.
pub spec fn is_fair(parts: [Part], nested_ends: [NestedEnd], charge: Charge, extra: Int) -> Bool {
  part = parts.get(charge.part) else return false
  gaps = charge.cost.padding - part.padding
  in_table = if part.role is :slot(_, table_alignment) { table_alignment } else { 0 }
  on_both_sides = Int(part.alignment) + max(part.alignment, in_table)
  charge.cost.table == part.overhead
    and bytes_in(charge.cost) == part.end - part.start + gaps
    and 0 <= gaps <= on_both_sides + nested_end_gaps(parts, nested_ends, charge.part) + extra
}

// A part that encloses a nested message's header may also get a gap on each side of that one's end.
pub spec fn nested_end_gaps(parts: [Part], nested_ends: [NestedEnd], part: Int) -> Int {
  nested_ends.sum(nested_end => if encloses(parts, part, nested_end.header) {
    2 * Int(parts[nested_end.header].alignment)
  } else {
    0
  })
}

// Whether the parts in this order are apart, and enclose all the parts.
spec fn encloses_all(parts: [Part], order: [PartId]) -> Bool {
  are_apart(parts, order)
    and (every part in parts { part.start <= part.end })
    and every id in 0..parts.size {
      any outer in order { encloses(parts, outer, id) }
    }
}

spec fn covers(parts: [Part], order: [PartId], size: Int) -> Bool {
  encloses_all(parts, order) and every part in parts { fits(part, size) }
}

fn charge_in_order(parts: [Part], nested_ends: [NestedEnd], order: [PartId], bytes: [u8]) -> Bill {
  proved require covers(parts, order, bytes.size)
  claim result.charges.sum(charge => bytes_in(charge.cost)) + bytes_in_gaps(result.unreachable)
    == bytes.size
  claim result.charges.size == order.size
  claim every at, charge in result.charges {
    charge.part == order[at]
      and has_no_negative(charge.cost)
      and is_fair(parts, nested_ends, charge, if at == 0 { parts[0].alignment } else { 0 })
  }

  claim stray_count(parts, bytes, bytes.size)
    <= bytes_in_gaps(result.unreachable)
    <= unused_count(parts, bytes.size)

  var biller = Biller { parts, nested_ends, order, bytes }
  biller.bill.charges.reserve(order.size)
  for at, id in order {
    invariant biller.bill.charges.size == at

    biller.pass_nested_ends(parts[id].start)
    biller.pass_part(id)
  }

  biller.pass_nested_ends(bytes.size)
  proof counts_gap(parts, order, bytes, order.size, biller.done, bytes.size)
  prove every id in order {
    nested_end_gaps(parts, nested_ends[..biller.ends_done], id)
      <= nested_end_gaps(parts, nested_ends, id)
  }

  // Some writers round the whole message up to the header's alignment.
  var bill = take biller.bill
  header = Side { charge: 0, alignment: parts[0].alignment }
  bill.add_gap(bytes[biller.done..], biller.done, biller.latest, header, biller.latest_table)
  bill
}

// What's on one side of a gap, by its index in the bill.
data Side { charge: Size, alignment: u32 }

// Goes through a message's parts and nested ends by position.
type Biller {
  parts: [Part],
  nested_ends: [NestedEnd],
  order: [PartId],
  bytes: [u8],
  bill: Bill = Bill {},
  done: Size = 0,  // How many bytes the bill has.
  ends_done: Size = 0,
  latest: Side = Side { charge: 0, alignment: 0 },  // What may get the gap that starts at `done`.
  latest_table: Side? = none,  // If that's a slot, its charge again, aligned as its table is.
}
  claim covers(@parts, @order, @bytes.size) and @ends_done <= @nested_ends.size
  claim is_gap(@parts, @order, @bill.charges.size, @done, @done) and @done <= @bytes.size
  claim @bill.charges.sum(charge => bytes_in(charge.cost)) + bytes_in_gaps(@bill.unreachable)
    == @done
  claim stray_count(@parts, @bytes, @done)
    <= bytes_in_gaps(@bill.unreachable)
    <= unused_count(@parts, @done)
  claim @latest.charge < @bill.charges.size or @latest.alignment == 0
  claim if @latest_table is some(table) { table.charge < @bill.charges.size }
  claim every at, charge in @bill.charges {
    charge.part == @order[at]
      and has_no_negative(charge.cost)
      and is_fair(
        @parts,
        @nested_ends[..@ends_done],
        charge,
        -max(share_of(@latest, at), share_of(@latest_table, at)),
      )
  }

fn Biller.pass_part(edit self, id: PartId) {
  proved require @order.get(@bill.charges.size) == id

  part = @parts[id]
  cost = Cost {
    payload: part.end - part.start - part.overhead - part.padding,
    table: part.overhead,
    padding: part.padding,
  }

  side = Side { charge: @bill.charges.size, alignment: part.alignment }
  proof counts_gap(@parts, @order, @bytes, side.charge, @done, part.start)
  proof counts_part(@parts, @bytes, id, part.end)
  @bill.charges.push(Charge { part: id, cost })
  @bill.add_gap(@bytes[@done..part.start], @done, @latest, side, @latest_table)
  @done = part.end
  @latest = side
  @latest_table = if part.role is :slot(_, alignment) { Side { ..side, alignment } } else { none }
}

// A gap stops where a nested message ends. Its header stands for the part after the gap inside, and
// for the part before the gap outside.
fn Biller.pass_nested_ends(edit self, end: Size) {
  proved require is_gap(@parts, @order, @bill.charges.size, @done, end) and end <= @bytes.size

  while @nested_ends.get(@ends_done) is some(nested_end) and nested_end.at <= end {
    if nested_end.at >= @done {  // Else it's inside a part that overlaps the vector.
      side = Side {
        charge: enclosing_charge(@parts, @order, nested_end.header),
        alignment: @parts[nested_end.header].alignment,
      }

      proof counts_gap(@parts, @order, @bytes, @bill.charges.size, @done, nested_end.at)
      @bill.add_gap(@bytes[@done..nested_end.at], @done, @latest, side, @latest_table)
      @done = nested_end.at
      @latest = side
      @latest_table = none
    }

    @ends_done += 1
  }
}

// Returns the place in the order of a part, or of the overlap that's charged for it.
fn enclosing_charge(parts: [Part], order: [PartId], id: PartId) -> Size {
  proved require encloses_all(parts, order)
  require id < parts.size and parts[id].start < parts[id].end
  claim result < order.size and encloses(parts, order[result], id)

  order.partition_point(other => parts[other].end <= parts[id].start)
}

inline fn Bill.add_gap(edit self, gap: [u8], start: Size, before: Side, after: Side, table: Side?) {
  require after.charge < @charges.size

  if gap.is_empty() { return }
  if padded_side(gap, before, after, table) is some(side) {
    @charges[side.charge].cost.padding += gap.size
  } else {
    @unreachable.push(UnreachableGap { start, size: gap.size })
  }
}

// FlatBuffers are usually written back to front, which puts the padding that aligns a part after
// it. So a gap goes to the part before it if that could explain it, and else to the part after it.
// Failing those, a writer may have rounded a table up to its widest field's alignment.
inline fn padded_side(gap: [u8], before: Side, after: Side, table: Side?) -> Side? {
  if is_padding(gap, before.alignment) { return before }
  if is_padding(gap, after.alignment) { return after }
  if is_padding(gap, (try table).alignment) { table } else { none }
}

// The most that a charge can get of the gap on this side.
spec fn share_of(side: Side?, charge: Int) -> Int {
  if side is some(found) and found.charge == charge { found.alignment } else { 0 }
}

// Whether a writer could have left this gap just to align a part beside it.
fn is_padding(gap: [u8], alignment: Int) -> Bool {
  gap.size < alignment and gap.all(byte => byte == 0)
}
