// Writes random messages for shop.fbs, back to front, and remembers what it wrote. So the tests
// know each byte's owner without reading the message.
import random

pub const shop_layout: Str = embed "../test/layouts/shop.fbs"

// A piece is a value, a slot or a vtable. `name` is its type's, or for a slot its field's.
pub data Piece {
  name: Text,
  is_slot: Bool = false,
  payload: Int = 0,
  table: Int = 0,
  padding: Int = 0,
  gap: Int = 0,  // The zeros after it, which align it.
  targets: List<Int> = [],
  position: Int = 0,  // Where it starts, counted from the end.
}

// The last piece is the header.
pub data Shop { bytes: List<u8>, pieces: List<Piece> }

pub fn random_shop(seed: u64, is_bare: Bool) -> Shop {
  var writer = Writer { rng: random.new(seed) }
  for _ in 0..1 + writer.rng.below(4) { writer.string() }
  for _ in 0..1 + writer.rng.below(2) { writer.points() }
  for _ in 0..1 + writer.rng.below(2) { writer.vector("string") }
  for _ in 0..1 + writer.rng.below(3) { writer.table("Maker", ["name string", "year 2"]) }
  for _ in 0..1 + writer.rng.below(4) {
    writer.table("Item", [
      "flag 1", "name string", "tags [string]", "points [Point]", "maker Maker", "at 16",
    ])
  }

  writer.vector("Item")
  writer.table("Shop", [
    "first Item", "items [Item]", "name string", "extra tag", "extra member", "count 8",
  ])
  prefix = List.filled(if is_bare { 0 } else { 4 }, u8(0))
  header = Piece { name: "header", table: prefix.size + 4, targets: [writer.pick("Shop")] }
  writer.put(header, prefix, 8)
  if not is_bare { writer.bytes.store_le32(0, u32(writer.bytes.size - 4)) }
  Shop { bytes: writer.bytes, pieces: writer.pieces }
}

type Writer {
  rng: random.Rng,
  bytes: List<u8> = [],
  pieces: List<Piece> = [],
  vtables: Map<List<u8>, Int> = Map(),
}

// Writes the bytes, and then an offset to each target. What follows the first `skew` is aligned.
fn Writer.put(edit self, take piece: Piece, take bytes: List<u8>, alignment: Int, skew: Int = 0) {
  size = bytes.size + 4 * piece.targets.size
  piece.gap = (skew - @bytes.size - size).floor_mod(alignment)
  piece.position = @bytes.size + piece.gap + size
  for target in piece.targets {
    bytes.put_le32(u32(piece.position - bytes.size - @pieces[target].position))
  }

  @bytes = bytes + List.filled(piece.gap, u8(0)) + @bytes
  @pieces.push(piece)
}

fn Writer.pick(edit self, name: Str) -> Int {
  ids = List.filled_by(@pieces.size, id => id).filter(id => @pieces[id].name == name)
  ids[@rng.below(ids.size)]
}

fn counted(count: Int, size: Int) -> List<u8> { [u8(count), 0, 0, 0] + List.filled(size, u8('x')) }

fn Writer.string(edit self) {
  size = 1 + @rng.below(9)
  @put(Piece { name: "string", payload: size, table: 5 }, counted(size, size) + [0], 4)
}

fn Writer.points(edit self) {
  count = 1 + @rng.below(2)
  piece = Piece { name: "[Point]", payload: 9 * count, table: 4, padding: 7 * count }
  @put(piece, counted(count, 16 * count), 8, skew: 4)
}

fn Writer.vector(edit self, element: Str) {
  count = 1 + @rng.below(3)
  targets = List.filled_by(count, _ => @pick(element))
  @put(Piece { name: "[{element}]", table: 4 + 4 * count, targets }, counted(count, 0), 4)
}

// Each field is its name, and then its type or its inline size. Some are left out.
fn Writer.table(edit self, name: Str, fields: [Str]) {
  tag = @rng.below(4)
  var slots = List<Int?>()
  for field in fields {
    (field_name, some(kind)) = field.cut(' ') else panic("a field has two words")
    is_absent = if kind is "tag" | "member" { tag == 0 } else { @rng.below(4) == 0 }
    if not is_absent { @slot("{name}.{field_name}", kind, tag) }
    slots.push(if is_absent { none } else { @pieces.size - 1 })
  }

  head = @pieces.size
  @put(Piece { name, table: 4 }, [0, 0, 0, 0], 4)
  start = @pieces[head].position
  var vtable: List<u8> = [u8(4 + 2 * slots.size), 0, 0, 0]
  for slot in slots {
    vtable.put_le16(if slot is some(id) { u16(start - @pieces[id].position) } else { 0 })
  }

  if not @vtables.has(vtable) {
    @vtables[vtable] = @pieces.size
    @put(Piece { name: "vtables", table: vtable.size }, vtable, 2)
  }

  vtable_id = @vtables.get(vtable) else panic("it was just added")
  @bytes.store_le32(@bytes.size - start, u32.wrap(@pieces[vtable_id].position - start))
  @pieces[head].targets = slots.filter_map(slot => slot) + [vtable_id]
}

fn Writer.slot(edit self, name: Str, kind: Str, tag: Int) {
  slot = Piece { name, is_slot: true }
  if kind.to_int() is some(size) {
    padding = if size == 16 { 7 } else { 0 }
    @put(Piece { ..slot, payload: size - padding, padding }, List.filled(size, u8(1)), min(size, 8))
  } else if kind == "tag" {
    @put(Piece { ..slot, table: 1 }, [u8(tag)], 1)
  } else {
    target = @pick(if kind == "member" { ["Item", "Maker", "string"][tag - 1] } else { kind })
    @put(Piece { ..slot, table: 4, targets: [target] }, [], 4)
  }
}
