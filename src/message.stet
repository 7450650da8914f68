// The parts of one FlatBuffers message, and which leads to which.
//
//   header  the size prefix if there is one, the offset to the root, and the file identifier
//   table   a signed offset back to its vtable. Each of its slots is a part of its own
//   vtable  its own size, the table's size, and each slot's offset in the table, or 0 if it's absent
//   slot    a scalar, a struct, a union's tag, or an offset forward to a value
//   string  a length, the bytes and a zero
//   vector  a length and the elements, which are inline values or offsets
//
// A nested message is split in the same way, and its vector's length is its size prefix. The vector
// isn't a part itself, so that each of its bytes is in just one.
import ./layout { Shape }
import ./routes { PartId, Routes }

pub type Role =
  | header
  | vtable
  | slot(field: u32, table_alignment: u32)  // With the widest alignment among its table's slots.
  | value(type_id: u32)
  | overlap

// A run of bytes. Those that are neither overhead nor padding are payload.
pub data Part { role: Role, start: u32, end: u32, overhead: u32, padding: u32, alignment: u32 }

pub fn Part.new(role: Role, start: Int, shape: Shape) -> Part {
  Part {
    role,
    start: u32(start),
    end: u32(start + shape.size),
    overhead: u32(shape.overhead),
    padding: u32(shape.padding),
    alignment: u32(shape.alignment),
  }
}

pub data NestedEnd { at: u32, header: PartId }

// The nested ends are in order. If messages end together, the innermost comes first.
pub data Message { parts: List<Part>, routes: Routes, nested_ends: List<NestedEnd> }

// Whether a part is the first slot of a field. A table's slots come right after the table, so two
// in a row for one field are a union's tag and offset.
pub fn Message.starts_field(self, id: PartId) -> Bool {
  @parts[id].role is :slot(_, _) and @parts[id].role != @parts[id - 1].role
}

// Whether a part lies within `size` bytes, and has room for its own overhead and padding.
pub spec fn fits(part: Part, size: Int) -> Bool {
  part.start + part.overhead + part.padding <= part.end <= size
}

pub spec fn are_sound(parts: [Part], routes: Routes, size: Int) -> Bool {
  parts.size == routes.last_part + 1 and every part in parts { fits(part, size) }
}

// `at` counts from the start of the message, including its size prefix.
pub data Damage { at: Int, problem: Text }
