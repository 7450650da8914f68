// Writes random messages for a design, back to front, and remembers what it wrote. So the tests
// know each byte's owner without reading the message.
import random
import ./designs { Design, Table, element_of, root_of }

// A piece is a header, a value, a slot or a vtable. `name` is its type's, or for a slot its
// field's.
pub data Piece {
  name: Text,
  is_slot: Bool = false,
  payload: Int = 0,
  table: Int = 0,
  padding: Int = 0,
  alignment: Int = 4,
  gap: Int = 0,  // The zeros after it, which align it.
  targets: List<Int> = [],
  position: Int = 0,         // Where it starts, counted from the end.
  message_end: Int? = none,  // For a nested message's header, the position where its vector ends.
}

pub fn Piece.size(self) -> Int { @payload + @table + @padding }

pub fn Piece.overlaps(self, other: Piece) -> Bool {
  @position > other.position - other.size() and other.position > @position - @size()
}

pub data Sample { bytes: List<u8>, pieces: List<Piece> }

// A tidy message has only what the root leads to and the zeros that align it, and no overlaps.
pub fn random_sample(design: Design, seed: u64, is_bare: Bool, is_tidy: Bool = false) -> Sample {
  var writer = Writer { design, is_tidy, rng: random.new(seed) }
  if writer.is_untidy(1) { writer.bytes.grow_by(writer.rng.below(10), 0) }
  root = writer.new_value(design.tables[0].name, depth: 0)
  prefix = List.filled(if is_bare { 0 } else { 4 }, u8(0))
  identifier = if writer.rng.below(2) == 0 { "TEST" } else { "" }
  size = prefix.size + 4 + identifier.size
  header = Piece { name: "header", table: size, alignment: 8, targets: [root] }
  writer.put(header, prefix, after: identifier)
  if not is_bare { writer.bytes.store_le32(0, u32(writer.bytes.size - 4)) }
  Sample { bytes: writer.bytes, pieces: writer.pieces }
}

// Past either of these, the writer adds no more tables than it has to.
const max_depth = 7
const max_piece_count = 60

type Writer {
  design: Design,
  is_tidy: Bool,
  rng: random.Rng,
  bytes: List<u8> = [],
  pieces: List<Piece> = [],
  scope: Scope = Scope {},
}

// The message that's being written, which may only use its own pieces and vtables.
data Scope { message_end: Int = 0, first_piece: Int = 0, vtables: Map<List<u8>, Int> = Map() }

fn Writer.is_untidy(edit self, odds: Int) -> Bool { not @is_tidy and @rng.below(odds) == 0 }

// Writes `before`, an offset to each target, and `after`. What follows the first `skew` is aligned.
fn Writer.put(
  edit self,
  take piece: Piece,
  take before: List<u8>,
  after: [u8] = [],
  skew: Int = 0,
) -> ignorable Int {
  size = before.size + 4 * piece.targets.size + after.size
  piece.gap = (skew - @bytes.size - size).floor_mod(piece.alignment)
  piece.position = @bytes.size + piece.gap + size
  for target in piece.targets {
    before.put_le32(u32(piece.position - before.size - @pieces[target].position))
  }

  @bytes = before + after + List.filled(piece.gap, u8(0)) + @bytes
  @pieces.push(piece)
  @pieces.size - 1
}

fn counted(count: Int, size: Int) -> List<u8> { [u8(count), 0, 0, 0] + List.filled(size, u8('x')) }

table inline_size(type_name: Str) -> Int? {
  "bool" or "ubyte" => 1
  "short"           => 2
  "long"            => 8
  "Point"           => 16
  else              => none
}

fn inline_piece(type_name: Str) -> Piece? {
  size = try inline_size(type_name)
  padding = if type_name == "Point" { 7 } else { 0 }
  Piece { name: type_name, payload: size - padding, padding, alignment: min(size, 8) }
}

// The message's pieces so far, with those of the messages in it.
fn Writer.written(self, is_wanted: fn(Piece) -> Bool) -> List<Int> {
  List.filled_by(@pieces.size, id => id)[@scope.first_piece..].filter(id => is_wanted(@pieces[id]))
}

// Returns a value to point to, which may be one that's already written.
fn Writer.value(edit self, type_name: Str, depth: Int) -> Int {
  if @is_untidy(12) { _ = @new_value(type_name, max_depth) }
  written = @written(piece => piece.name == type_name)
  if @rng.below(5) < 2 and @rng.choice(written.last_items(3)) is some(id) { return id }
  if type_name == "[ubyte]" and @is_untidy(2) and @overlapping_bytes() is some(id) { return id }
  if root_of(type_name) is not none and @rng.below(6) == 0 {
    return @written(piece => piece.name == "[ubyte]" and piece.payload == 0).last()
      else @put(Piece { name: "[ubyte]", table: 4 }, counted(0, 0))
  }

  @new_value(type_name, depth)
}

// Returns a [ubyte] that's also a string or a nested message, or that runs on into whatever was
// written last.
fn Writer.overlapping_bytes(edit self) -> Int? {
  if @rng.below(2) == 0 {
    count = min(@rng.below(40), @bytes.size - @scope.message_end)
    return @put(Piece { name: "[ubyte]", payload: count, table: 4 }, counted(count, 0))
  }

  id = try @written(piece => piece.name == "string" or piece.message_end is not none).last()
  position = @pieces[id].position
  if @pieces.any(piece => piece.name == "[ubyte]" and piece.position == position) { return none }
  payload = Int(@bytes.load_le32(@bytes.size - position))
  @pieces.push(Piece { name: "[ubyte]", payload, table: 4, position })
  @pieces.size - 1
}

// An untidy vector may have any number of zeros on each side of its end.
fn Writer.nested(edit self, root_name: Str, depth: Int) -> Int {
  outer_gap = if @is_untidy(2) { @rng.below(10) } else { (-@bytes.size).floor_mod(8) }
  @bytes = List.filled(outer_gap, u8(0)) + @bytes
  message_end = @bytes.size
  var outer = replace(edit @scope, Scope { message_end, first_piece: @pieces.size })
  if @is_untidy(2) { @bytes = List.filled(@rng.below(10), u8(0)) + @bytes }

  root = @new_value(root_name, depth)
  identifier = if root_name == @design.tables[0].name and @rng.below(2) == 0 { "TEST" } else { "" }
  header = Piece {
    name: "nested {root_name}",
    table: 8 + identifier.size,
    alignment: 8,
    targets: [root],
    message_end,
  }

  id = @put(header, [0, 0, 0, 0], after: identifier)
  @pieces[id].gap += outer_gap
  @bytes.store_le32(0, u32(@bytes.size - 4 - message_end))

  if @is_untidy(3) {
    for bytes, vtable in @scope.vtables { outer.vtables[bytes] = vtable }
  }

  @scope = outer
  id
}

fn Writer.new_value(edit self, name: Str, depth: Int) -> Int {
  if @design.table_named(name) is some(found) { return @table(found, depth) }
  if root_of(name) is some(root) { return @nested(root, depth) }
  if inline_piece(name) is some(piece) { return @put(piece, List.filled(piece.size(), u8(1))) }
  element = element_of(name) else {
    size = @rng.below(10)
    return @put(Piece { name, payload: size, table: 5 }, counted(size, size) + [0])
  }

  count = @rng.below(4)
  item = inline_piece(element) else {
    targets = List.filled_by(count, _ => @value(element, depth))
    return @put(Piece { name, table: 4 + 4 * count, targets }, counted(count, 0))
  }

  piece = Piece {
    name,
    payload: count * item.payload,
    table: 4,
    padding: count * item.padding,
    alignment: max(item.alignment, 4),
  }

  @put(piece, counted(count, count * item.size()), skew: 4)
}

// Some fields are left out. A slot that's yet to be written is a piece and its first bytes.
fn Writer.table(edit self, owner: Table, depth: Int) -> Int {
  var planned = List<(Piece, List<u8>)?>()
  for field in owner.fields {
    slot = Piece { name: "{owner.name}.{field.name}", is_slot: true }
    inline = inline_piece(field.type_name)
    is_full = depth >= max_depth or @pieces.size >= max_piece_count
    if @rng.below(5) == 0 or (is_full and inline is none) {
      planned.grow_by(if field.type_name == "Extra" { 2 } else { 1 }, none)
    } else if inline is some(value) {
      piece = Piece { ..value, name: slot.name, is_slot: true }
      planned.push((piece, List.filled(value.size(), u8(1))))
    } else {
      var type_name = field.type_name
      if type_name == "Extra" {
        member = @rng.below(@design.members.size)
        planned.push((Piece { ..slot, table: 1, alignment: 1 }, [u8(member + 1)]))
        type_name = @design.members[member]
      }

      planned.push((Piece { ..slot, table: 4, targets: [@value(type_name, depth + 1)] }, []))
    }
  }

  // An untidy table may have any number of zeros after each field.
  var slots = List<Int?>()
  for plan in planned {
    if plan is not none and @is_untidy(4) { @bytes = List.filled(@rng.below(10), u8(0)) + @bytes }
    slots.push(if plan is some((piece, bytes)) { @slot(piece, bytes, slots) } else { none })
  }

  head = @put(Piece { name: owner.name, table: 4 }, [0, 0, 0, 0])
  vtable = @vtable(@pieces[head].position, slots)
  @pieces[head].targets = slots.filter_map(slot => slot) + [vtable]
  head
}

// Writes a slot, or sometimes gives it the bytes of an earlier one that holds the same.
fn Writer.slot(edit self, take piece: Piece, take bytes: List<u8>, earlier: [Int?]) -> Int {
  twin = earlier.filter_map(id => id).map(id => @pieces[id]).first_where(other => {
    other.payload == piece.payload and other.targets == piece.targets and other.table != 1
  })

  if piece.table == 1 or not @is_untidy(3) { return @put(piece, bytes) }
  @pieces.push(Piece { ..twin else return @put(piece, bytes), name: piece.name })
  @pieces.size - 1
}

// Finds or writes the vtable for the table at `start`, and points the table to it.
fn Writer.vtable(edit self, start: Int, slots: [Int?]) -> Int {
  var bytes: List<u8> = [u8(4 + 2 * slots.size), 0, 0, 0]
  for slot in slots {
    bytes.put_le16(if slot is some(id) { u16(start - @pieces[id].position) } else { 0 })
  }

  id = @scope.vtables.get(bytes)
    else @put(Piece { name: "vtables", table: bytes.size, alignment: 2 }, bytes)
  @scope.vtables[bytes] = id
  @bytes.store_le32(@bytes.size - start, u32.wrap(@pieces[id].position - start))
  id
}
