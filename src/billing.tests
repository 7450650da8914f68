import ./designs { random_design, shop_design }
import ./helpers { hex, layout_of, results_layout, results_message }
import ./reader { Reading, read_message }
import ./samples { random_sample }

// Returns what's charged to the part at `start`, and how many bytes are unreachable.
fn billed(layout_text: Str, bytes: [u8], start: Int) -> (Cost, Int) {
  Reading { message, order } = read_message(layout_of(layout_text), bytes, :size_prefixed)
  bill = Bill(message, order, bytes)
  var cost = Cost {}
  for charge in bill.charges {
    if message.parts[charge.part].start == start { cost.add(charge.cost) }
  }

  (cost, bill.unreachable_size())
}

test "padding goes to the part that it aligns" {
  bytes = results_message()
  expect billed(results_layout, bytes, 32) == (Cost { table: 12, padding: 2 }, 0)

  // The rank at 68 needs no alignment, so the gap after it is for the table at 72.
  expect billed(results_layout, bytes, 68) == (Cost { payload: 1 }, 0)
  expect billed(results_layout, bytes, 72) == (Cost { table: 4, padding: 3 }, 0)
}

test "the zeros that a writer adds go to the piece that it was aligning" (seed: u16) {
  for design in [shop_design(), random_design(seed)] {
    sample = random_sample(design, seed, is_bare: false, is_tidy: true)
    Reading { message, order } =
      read_message(layout_of(design.schema()), sample.bytes, :size_prefixed)
    bill = Bill(message, order, sample.bytes)
    var padding = Map<Int, Int>()
    for Charge { part, cost } in bill.charges {
      padding.get_or_insert(sample.bytes.size - message.parts[part].start, 0) += cost.padding
    }

    expect padding == Map.of(sample.pieces, piece => (piece.position, piece.padding + piece.gap))
    expect bill.unreachable_size() == 0
  }
}

test "a table that's rounded up to its widest field has no unreachable bytes" (choices: List<u8>) {
  kinds: List<(Text, Int)> = [("bool", 1), ("short", 2), ("int", 4), ("long", 8), ("Wide", 32)]
  fields = choices.first_items(6).map(choice => kinds[Int(choice) % kinds.size])

  // The table is at 28, and is followed by its vtable, which needs little alignment.
  var text = `struct Wide (force_align: 32) { x: [byte:32]; } root_type T; table T {`
  var bytes = hex(["00000000 18000000"]) + List.filled(24, u8(0)), entries = List<Int>()
  for at, (type_name, size) in fields {
    text.add("f{at}: {type_name};")
    bytes.grow_to(bytes.size.round_up(size), 0)
    entries.push(bytes.size - 28)
    bytes.grow_by(size, 1)
  }

  bytes.grow_to(bytes.size.round_up(fields.map(field => max(field.1, 2)).max() else 2), 0)
  bytes.store_le32(28, u32.wrap(28 - bytes.size))
  for number in [4 + 2 * entries.size, bytes.size - 28] + entries { bytes.put_le16(u16(number)) }

  // Only the 20 bytes between the header and the table aren't there to align anything.
  bytes[8] = 1
  expect billed(text + "}", bytes, 0).1 == 20
}

test "a field that overlaps another part gets no padding for its table" {
  text = `table T { id: long; flag: bool; twin: bool; } root_type T;`
  (twin, cost, unreachable) =
    each(("0000", Cost { payload: 1, padding: 7 }, 0), ("0c00", Cost { payload: 1 }, 7))
  bytes = hex([
    "00000000 08000000 00000000 ecffffff 07000000 00000000 01000000 00000000",
    "0a00 1400 0400 0c00 {twin}",
  ])

  expect billed(text, bytes, 24) == (cost, unreachable)
}

test "a string's length and terminator are overhead" {
  expect billed(results_layout, results_message(), 108)
    == (Cost { payload: 2, table: 5, padding: 1 }, 0)
}

test "a gap that isn't zeros, or is too long, is unreachable" {
  var bytes = results_message()
  bytes[115] = 1
  expect billed(results_layout, bytes, 108) == (Cost { payload: 2, table: 5 }, 1)
  expect billed(results_layout, results_message() + List.filled(6, u8(0)), 0)
    == (Cost { table: 12, padding: 7 }, 0)
  expect billed(results_layout, results_message() + List.filled(7, u8(0)), 0)
    == (Cost { table: 12 }, 8)
}

// Both fields lead to the value at 32.
fn twice(value: Str) -> List<u8> {
  hex(["00000000 10000000 00000000 0800 0c00 0400 0800 08000000 08000000 04000000", value])
}

test "a vector of structs has their padding" {
  text = `struct S { a: byte; b: short; } table T { x: [S]; y: [S]; } root_type T;`
  expect billed(text, twice("02000000 01ff0200 03ff0400"), 32)
    == (Cost { payload: 6, table: 4, padding: 2 }, 0)
}

test "bytes that are read as two types are charged once" {
  text = `table T { x: [ubyte]; y: string; } root_type T;`
  expect billed(text, twice("02000000 68690000"), 32)
    == (Cost { payload: 2, table: 5, padding: 1 }, 0)
}

// The vector at 32 holds an empty table, which is at 44, and then some zeros. More follow it.
fn nested_with_zeros(inside: Int, outside: Int) -> List<u8> {
  twice("{(12 + inside).hex(2)}000000 08000000 0400 0400 04000000")
    + List.filled(inside + outside, u8(0))
}

const nested_e = `[ubyte] (nested_flatbuffer: "E")`

test "a gap stops at a nested message's end, and its header may get each side" {
  text = "table E \{} table T \{ x: {nested_e}; y: {nested_e}; } root_type T;"
  expect billed(text, nested_with_zeros(3, 7), 44) == (Cost { table: 4, padding: 3 }, 0)
  expect billed(text, nested_with_zeros(3, 7), 32) == (Cost { table: 8, padding: 7 }, 0)
  expect billed(text, nested_with_zeros(7, 7), 32) == (Cost { table: 8, padding: 14 }, 0)
  expect billed(text, nested_with_zeros(8, 1), 32) == (Cost { table: 8, padding: 1 }, 8)
  expect billed(text, nested_with_zeros(0, 8), 32) == (Cost { table: 8 }, 8)
}

test "a nested message that's also read in another way is charged once" {
  text = "table E \{} table F \{} table T \{ x: {nested_e}; y: OTHER; } root_type T;"
  expect billed(text.replace("OTHER", "[ubyte]"), nested_with_zeros(8, 4), 32)
    == (Cost { payload: 20, table: 4, padding: 4 }, 0)
  expect billed(text.replace("OTHER", nested_e.replace("E", "F")), nested_with_zeros(8, 4), 32)
    == (Cost { table: 8, padding: 4 }, 8)
}

// Returns each unreachable gap's start and size, and where the part starts that it's freed with.
fn unreachable_gaps(layout_text: Str, bytes: [u8]) -> List<(Int, Int, Int?)> {
  Reading { message, order } = read_message(layout_of(layout_text), bytes, :size_prefixed)
  Bill(message, order, bytes).unreachable.map(gap => {
    (Int(gap.start), Int(gap.size), gap.freed_with.map(id => Int(message.parts[id].start)))
  })
}

test "where nested messages cross, an unreachable gap goes with the one that starts last" {
  text = "table E \{} table T \{ x: {nested_e}; y: {nested_e}; } root_type T;"
  bytes = hex([
    "00000000 10000000 00000000 0800 0c00 0400 0800 08000000 08000000 18000000",
    "24000000 08000000 0400 0400 04000000 ffffffff",           // 32: ends at 72
    "14000000 08000000 0400 0400 04000000 ffffffff ffffffff",  // 52: ends at 76
    "ffffffff",
  ])

  expect unreachable_gaps(text, bytes) == [(48, 4, 32), (68, 4, 52), (72, 4, 52), (76, 4, none)]
}

test "a message whose parts overlap too much is refused" {
  // The vector's 50 strings start 4 bytes apart, and each is 256 bytes long.
  var bytes = twice("32000000")
  for _ in 0..50 { bytes.put_le32(200) }
  for _ in 0..120 { bytes.put_le32(256) }
  text = `table T { x: [string]; y: [string]; } root_type T;`
  expect billed(text, bytes, 0) fails message.Damage {
    problem: "parts overlap to over 8 times the message's size",
    ..,
  }
}
