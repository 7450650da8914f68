// Splits one FlatBuffers message into its parts, and records which leads to which.
import ./clashes
import ./layout { Layout, Shape, Slot, Type, TypeId, max_message_size, offset_shape }
import ./message { Damage, Message, NestedEnd, Part, Role, are_sound, fits }
import ./overlaps { has_overlapping_slot, is_separated, overlaps_add_no_bytes, separate }
import ./routes { PartId, Routes }
import ./tables { Table, vtable_of }

// Parts may overlap, but a small message whose vectors all overlap could take quadratic time.
const max_overlap_factor = 8

// Starting with room for this many saves a small message from regrowing its lists.
const usual_part_count = 64
const usual_value_count = 32

pub table Framing | prefix_size: Int {
  size_prefixed   | 4
  bare            | 0
}

// `order` has the parts that are to be charged, by position. An overlap stands there for the parts
// that it's made of. It's apart from the message so that its memory can be freed sooner.
pub data Reading { message: Message, order: List<PartId> }

// Every refusal of a message's bytes comes from here.
pub fn read_message(layout: Layout, bytes: [u8], framing: Framing) -> Reading {
  require bytes.size <= max_message_size + framing.prefix_size
  claim if succeeds {
    is_separated(result.message, result.order, bytes.size)
      and overlaps_add_no_bytes(result.message.parts)
  }

  var reader = Reader(bytes, read_header(layout, bytes, framing))
  damage = reader.read_parts(layout, framing)
  var message = reader.into_message()
  order = if damage is none { separate(edit message, proof_only(bytes.size)) } else { [] }

  // A clash is reported in place of other damage, as a bad offset may have been read from its two
  // fields. Looking for one is slow, and a whole message can't have one unless a slot overlaps.
  if damage is not none or has_overlapping_slot(message) {
    clashes.check(layout, message.parts, bytes)
  }

  if damage is some(first) { fail first }
  Reading { message, order }
}

// Where a message lies, which may be a nested one.
data Bounds { start: u32, end: u32 }

fn Bounds.common_with(self, other: Bounds) -> Bounds {
  Bounds { start: max(@start, other.start), end: min(@end, other.end) }
}

fn Bounds.name(self) -> Str {
  if @start == 0 { "the message" } else { "the nested message" }
}

fn Bounds.overrun(self, at: Int, what: Str) -> Damage {
  Damage { at, problem: "{what} runs past the end of {@name()}" }
}

// An offset that has been read but not yet followed. The key is its target and then its type.
data Pending { key: u64, from: PartId, bounds: Bounds }

fn Pending.new(target: Int, type_id: TypeId, from: PartId, bounds: Bounds) -> Pending {
  Pending { key: (u64(target) << 32) | u64(type_id), from, bounds }
}

fn Pending.target(self) -> Int { Int(@key >> 32) }
fn Pending.type_id(self) -> u32 { u32.wrap(@key) }
fn is_earlier(a: Pending, b: Pending) -> Bool { a.key < b.key }

data VtableUse { start: Int, size: Int, table: PartId, type_id: TypeId }

type Reader {
  bytes: [u8],
  bounds: Bounds,  // Of the message that the latest value is in.
  budget: Int,     // How many more bytes the parts may add up to.
  parts: List<Part>,
  routes: Routes,
  nested_ends: List<NestedEnd> = [],
  pending: Heap<Pending> = Heap(),
  vtable_uses: List<VtableUse> = [],
}
  claim are_sound(@parts, @routes, @bytes.size) and @bounds.end <= @bytes.size
  claim every part in @parts { part.role is not :overlap }
  claim every use in @vtable_uses { use.start + use.size <= @bytes.size }

fn Reader.new(bytes: [u8], header: Part) -> Reader {
  proved require fits(header, bytes.size) and header.role is :header

  var parts = List<Part>(), routes = Routes()
  parts.reserve(usual_part_count)
  routes.reserve(usual_part_count)
  parts.push(header)
  bounds = Bounds { start: 0, end: u32(bytes.size) }
  var reader = Reader { bytes, bounds, budget: max_overlap_factor * bytes.size, parts, routes }
  reader.pending.reserve(usual_value_count)
  reader.vtable_uses.reserve(usual_value_count)
  reader
}

fn Reader.enter(edit self, bounds: Bounds) {
  require bounds.end <= @bytes.size

  @bounds = bounds
}

fn Reader.check_room(self, start: Int, size: Int, what: Str) {
  if size > @bounds.end - start { fail @bounds.overrun(start, what) }
}

inline fn Reader.add_part(
  edit self,
  from: PartId,
  role: Role,
  start: Int,
  shape: Shape,
) -> ignorable PartId {
  proved require shape.size <= @bytes.size - start and role is not :overlap

  @budget -= shape.size
  if @budget < 0 {
    fail Damage {
      at: start,
      problem: "parts overlap to over {max_overlap_factor} times the message's size",
    }
  }

  @parts.push(Part(role, start, shape))
  @routes.add_part(from)
}

inline fn Reader.add_offset(edit self, from: PartId, at: Int, type_id: TypeId) {
  @pending.push(Pending(@target_of(at), type_id, from, @bounds), is_earlier)
}

fn Reader.target_of(self, at: Int) -> Int {
  offset = Int(@bytes.load_le32(at))
  if offset == 0 { fail Damage { at, problem: "an offset points to itself" } }
  if offset >= @bounds.end - at {
    fail Damage { at, problem: "an offset points outside {@bounds.name()}" }
  }

  at + offset
}

fn read_header(layout: Layout, bytes: [u8], framing: Framing) -> Part {
  bounds = Bounds { start: 0, end: u32(bytes.size) }
  Part(:header, 0, measure_header(layout, bytes, bounds, framing, layout.identifier))
}

// A header is aligned as widely as anything that may be in its message.
inline fn measure_header(
  layout: Layout,
  bytes: [u8],
  bounds: Bounds,
  framing: Framing,
  identifier: [u8]?,
) -> Shape {
  size = header_size(bytes, bounds, framing, identifier)
  Shape { size, alignment: layout.widest_alignment, overhead: size }
}

fn header_size(bytes: [u8], bounds: Bounds, framing: Framing, identifier: [u8]?) -> Int {
  size = framing.prefix_size + 4
  at = bounds.start + size
  if at > bounds.end { fail bounds.overrun(bounds.start, "the header") }
  expected = identifier else return size
  found = bytes[..bounds.end].slice(at, at + 4) else return size
  if found == expected { return size + 4 }

  // Other bytes may just be the next part, since a message needn't have an identifier.
  if not found.all(byte => is_printable(byte)) { return size }
  fail Damage {
    at,
    problem: "the file identifier is {quoted(found)}, but the layout's is {quoted(expected)}",
  }
}

fn is_printable(byte: u8) -> Bool { ' ' <= byte <= '~' }

fn quoted(identifier: [u8]) -> Text {
  shown =
    identifier.map(byte => if is_printable(byte) { "{Char(byte)}" } else { `\x` + byte.hex(2) })
  "\"{shown.join("")}\""
}

// Stops at the first damage, and returns it.
inline fn Reader.read_parts(edit self, layout: Layout, framing: Framing) -> Damage? {
  {
    @add_offset(0, framing.prefix_size, layout.root)
    @read_values(layout)
    @read_vtables(layout)
  } catch damage {
    return damage
  }

  none
}

fn Reader.into_message(take self) -> Message {
  var nested_ends = take @nested_ends
  nested_ends.sort_by(end => (end.at, -Int(end.header)))
  Message { parts: @parts, routes: @routes, nested_ends }
}

// Offsets only point forward, so taking their targets in order brings together all the offsets to
// one value, and comes to it after everything that leads to it.
fn Reader.read_values(edit self, layout: Layout) {
  var sharers = List<PartId>()
  while @pending.pop(is_earlier) is some(first) {
    // A value has to be inside every message that leads to it.
    var bounds = first.bounds
    sharers.clear()
    while @pending.peek() is some(next) and next.key == first.key {
      sharers.push(next.from)
      bounds = bounds.common_with(next.bounds)
      @pending.pop(is_earlier)
    }

    @enter(bounds)
    @read_value(layout, Target {
      start: first.target(),
      type_id: first.type_id(),
      from: first.from,
      sharers,
    })
  }
}

// A value that's yet to be read. `from` has the first offset to it, and `sharers` have the others.
data Target { start: Int, type_id: u32, from: PartId, sharers: [PartId] }

inline fn Reader.read_value(edit self, layout: Layout, target: Target) {
  Type { name, kind } = layout.types[target.type_id]
  match kind {
    :inline(shape) => {
      @check_room(target.start, shape.size, name)
      @add_value(target, shape)
    }
    :string => @read_string(target, name)
    :vector(element, alignment) => @read_vector(layout, target, name, element, alignment)
    :nested(root) => @read_nested(layout, target, name, root)
    :table(slots) => @read_table(layout, target, name, slots)
    :union(_) => panic("an offset leads to a union's member, and not to the union")
  }
}

inline fn Reader.add_value(edit self, target: Target, shape: Shape) -> ignorable PartId {
  proved require shape.size <= @bytes.size - target.start

  id = @add_part(target.from, :value(target.type_id), target.start, shape)
  for from in target.sharers { @routes.add_link(from) }
  id
}

// A string, a vector and a nested message each start with their length.
inline fn Reader.length_at(self, start: Int, name: Str) -> Int {
  @check_room(start, 4, name)
  Int(@bytes.load_le32(start))
}

fn Reader.read_string(edit self, target: Target, name: Str) {
  start = target.start
  size = @length_at(start, name) + 5
  @check_room(start, size, name)
  if @bytes[start + size - 1] != 0 {
    fail Damage { at: start, problem: "a string doesn't end with a zero" }
  }

  @add_value(target, Shape { size, alignment: 4, overhead: 5 })
}

fn Reader.read_vector(
  edit self,
  layout: Layout,
  target: Target,
  name: Str,
  element: TypeId,
  alignment: Int,
) {
  start = target.start
  length = @length_at(start, name)
  element_kind = layout.types[element].kind
  item = if element_kind is :inline(shape) { shape } else { offset_shape }
  if length > (@bounds.end - start - 4) / item.size { fail @bounds.overrun(start, name) }

  size = 4 + length * item.size
  id = @add_value(target, Shape {
    size,
    alignment,
    overhead: 4 + length * item.overhead,
    padding: length * item.padding,
  })

  if element_kind is not :inline(_) {
    for at in start + 4..start + size by 4 { @add_offset(id, at, element) }
  }
}

// The value's part is just the message's header.
fn Reader.read_nested(edit self, layout: Layout, target: Target, name: Str, root: TypeId) {
  start = target.start
  size = 4 + @length_at(start, name)
  @check_room(start, size, name)
  @enter(Bounds { start: u32(start), end: u32(start + size) })

  identifier = layout.nested_identifiers.get(root)
  header = @add_value(target, measure_header(layout, @bytes, @bounds, :size_prefixed, identifier))
  @nested_ends.push(NestedEnd { at: @bounds.end, header })
  @add_offset(header, start + 4, root)
}

fn Reader.read_table(edit self, layout: Layout, target: Target, name: Str, slots: [Slot]) {
  start = target.start
  @check_room(start, offset_shape.size, name)
  id = @add_value(target, offset_shape)

  vtable = vtable_of(start, @bytes)
  size = @vtable_size(start, vtable)
  @vtable_uses.push(VtableUse { start: vtable, size, table: id, type_id: target.type_id })
  @read_slots(layout, id, Table(start, slots, @bytes))
}

fn Reader.vtable_size(self, table_start: Int, vtable: Int) -> Int {
  if not @bounds.start <= vtable <= Int(@bounds.end) - 2 {
    fail Damage { at: table_start, problem: "a table's vtable is outside {@bounds.name()}" }
  }

  size = Int(@bytes.load_le16(vtable))
  if size < 4 or size % 2 != 0 {
    fail Damage { at: vtable, problem: "a vtable can't be {size} bytes long" }
  }

  @check_room(vtable, size, "a vtable")
  size
}

inline fn Reader.read_slots(edit self, layout: Layout, id: PartId, table: Table) {
  table_alignment = u32(table.alignment())
  for index, slot in table.slots {
    at = table.slot_start(index) else continue
    if slot.content is :union_vector {
      fail Damage {
        at: table.start,
        problem: "{layout.fields[slot.field].name} is present, but vectors of unions aren't supported",
      }
    }

    shape = slot.shape()
    if shape.size > @bounds.end - at { fail @bounds.overrun(at, layout.fields[slot.field].name) }
    part = @add_part(id, :slot(u32(slot.field), table_alignment), at, shape)
    match slot.content {
      :inline(_) | :tag | :union_vector => {}
      :offset(held) => @add_offset(part, at, held)
      :nested(message, if_empty) =>
        @add_offset(part, at, if @bytes.le32(@target_of(at)) == 0 { if_empty } else { message })
      :member(union) => {
        // The slot before is the tag. If that's absent or 0, the union holds nothing.
        tag = @bytes[table.slot_start(index - 1) else continue]
        if tag == 0 { continue }
        member = layout.member(union, tag) else fail Damage {
          at,
          problem: "{layout.fields[slot.field].name} has the tag {tag}, which the layout lacks",
        }

        @add_offset(part, at, member)
      }
    }
  }
}

// A vtable may be on either side of its tables, so vtables are numbered after all of them.
fn Reader.read_vtables(edit self, layout: Layout) {
  var uses = replace(edit @vtable_uses, [])
  uses.sort_by(use => use.start)
  for sharers in uses.chunks_by(use => use.start) {
    VtableUse { start, size, .. } = sharers[0]
    @add_part(sharers[0].table, :vtable, start, Shape { size, alignment: 2, overhead: size })
    for use in sharers[1..] { @routes.add_link(use.table) }

    last_used = @bytes[start + 4..start + size].find_last_where(byte => byte != 0) else continue
    for use in sharers {
      table_type = layout.types[use.type_id]
      if table_type.kind is :table(slots) and last_used / 2 >= slots.size {
        fail Damage {
          at: @parts[use.table].start,
          problem: "{table_type.name} has a field with id {last_used / 2}, which the layout lacks",
        }
      }
    }
  }
}
