import random
import ./helpers { hex, layout_of, patched, results_layout, results_message, survey_of }

// Each part is like "string 88..98 from 9".
fn parts_of(layout_text: Str, bytes: [u8], framing: Framing) -> List<Text> {
  layout = layout_of(layout_text)
  message = read_message(layout, bytes, framing).message
  List.filled_by(message.parts.size, id => {
    part = message.parts[id]
    name: Text = match part.role {
      :slot(field, _) => layout.fields[field].name
      :value(type_id) => layout.types[type_id].name
      else => "{part.role}"
    }

    sources = message.routes.links.filter(link => link.to == id).map(link => link.from).sorted()
    "{name} {part.start}..{part.end} from {sources}"
  })
}

fn damage_in(layout_text: Str, bytes: [u8], framing: Framing) -> Text {
  _ = read_message(layout_of(layout_text), bytes, framing) catch e {
    return if e is Damage(damage) { "{damage.at}: {damage.problem}" } else { "{e}" }
  }

  // Whatever can be read has to get through the later steps too.
  _ = survey_of(layout_of(layout_text), [copy bytes], framing: framing)
  "no damage"
}

fn damage_after(at: Int, patch: Str) -> Text {
  damage_in(results_layout, patched(results_message(), [(at, patch)]), :size_prefixed)
}

test "a shared string or vtable is one part" {
  expect parts_of(results_layout, results_message(), :size_prefixed) == [
    "header 0..12 from []",
    "Results 20..24 from [0]",
    "Results.hits 24..28 from [1]",
    "Results.language 28..32 from [1]",
    "[Hit] 32..44 from [2]",
    "Hit 56..60 from [4]",
    "Hit.title 60..64 from [5]",
    "Hit.language 64..68 from [5]",
    "Hit.rank 68..69 from [5]",
    "Hit 72..76 from [4]",
    "Hit.title 76..80 from [9]",
    "Hit.language 80..84 from [9]",
    "Hit.rank 84..85 from [9]",
    "string 88..98 from [6]",
    "string 100..108 from [10]",
    "string 108..115 from [3, 7, 11]",
    "vtable 12..20 from [1]",
    "vtable 46..56 from [5, 9]",
  ]
}

// Every way to write one byte in a string.
fn spellings(byte: u8, quote: u8) -> List<Text> {
  var ways: List<Text> = [`\x` + byte.hex(2)]
  if byte < 0x80 { ways.push(`\u` + byte.hex(4)) }
  if ' ' <= byte <= '~' and byte != quote and byte != '\\' { ways.push("{Char(byte)}") }
  if byte is '"' | '\'' | '\\' | '/' { ways.push("\\{Char(byte)}") }
  if 8 <= byte <= 13 and byte != 11 { ways.push("\\{Char("btn fr"[byte - 8])}") }
  ways
}

test "an identifier is any four bytes, however they're written" (
  written: List<(u8, u8)>,
  is_double_quoted: Bool,
) {
  quote: u8 = if is_double_quoted { '"' } else { '\'' }
  for size in 0..=min(written.size, 5) {
    var literal = "", bytes = results_message()
    for at, (byte, choice) in written[..size] {
      ways = spellings(byte, quote)
      literal.add(ways[Int(choice) % ways.size])
      if at < 4 { bytes[8 + at] = byte }
    }

    text = results_layout.replace(`"RSLT"`, "{Char(quote)}{literal}{Char(quote)}")
    if size == 4 {
      expect parts_of(text, bytes, :size_prefixed)[0] == "header 0..12 from []"
    } else {
      expect damage_in(text, bytes, :size_prefixed).ends_with("has to be 4 bytes long")
    }
  }
}

// The bytes on each side of printable ASCII's limits, and some others.
type Mark = u8 where it is 0 | 31 | 32 | '"' | 'R' | 126 | 127 | 255

test "a message is refused just when it shows another printable identifier" (
  marks: [Mark; 4],
  framing: Framing,
) {
  // Each of the four bytes is tried in the layout, in the message, in both and in neither.
  for choice in 0..256 {
    [wanted, found] = [choice % 16, choice / 16].map(mask => {
      List.filled_by(4, at => if (mask >> at) & 1 == 1 { u8(marks[at]) } else { "RSLT"[at] })
    }) else panic("there are two")

    literal = wanted.map(byte => `\x` + byte.hex(2)).join("")
    bytes = results_message()[4 - framing.prefix_size..8] + found + results_message()[12..]
    outcome = damage_in(results_layout.replace("RSLT", literal), bytes, framing)
    if found != wanted and found.all(byte => 32 <= byte <= 126) {
      expect outcome.starts_with("{framing.prefix_size + 4}: the file identifier is ")
    } else {
      expect outcome == "no damage"
    }

    unmarked = results_layout.replace(`file_identifier "RSLT";`, "")
    expect damage_in(unmarked, bytes, framing) == "no damage"
  }
}

test "an identifier that can't be printed is shown with escapes" {
  expect damage_in(results_layout.replace("RSLT", `R\x00\xff~`), results_message(), :size_prefixed)
    == `8: the file identifier is "RSLT", but the layout's is "R\x00\xff~"`
}

const union_layout = `table T { u: U; } union U { string, S } struct S { x: short; } root_type T;`

// The vtable comes after its table.
fn union_message(tag: Str) -> List<u8> {
  hex(["04000000 f4ffffff 10000000 {tag}000000 0800 0c00 0800 0400 01000000 6100"])
}

test "a union's tag says what its offset leads to" {
  expect parts_of(union_layout, union_message("01"), :bare)[4] == "string 24..30 from [3]"
  expect parts_of(union_layout, union_message("02"), :bare)[4] == "S 24..26 from [3]"
  expect parts_of(union_layout, union_message("00"), :bare)[4] == "vtable 16..24 from [1]"
  expect damage_in(union_layout, union_message("03"), :bare)
    == "8: T.u has the tag 3, which the layout lacks"
}

test "either id of a vector of unions refuses a message" {
  text = `table T { n: int (id: 2); us: [U] (id: 1`
    + each("", ", deprecated")
    + `); } union U { T } root_type T;`
  (tags, members) = (each("0000", "0400"), each("0000", "0400"))
  bytes = hex(["10000000 0a00 0c00 {tags} {members} 0800 0000 0c000000 08000000 07000000 00000000"])
  expect damage_in(text, bytes, :bare)
    == if tags == "0000" and members == "0000" {
      "no damage"
    } else {
      "16: T.us is present, but vectors of unions aren't supported"
    }
}

test "damage is reported where it is" {
  expect damage_in(results_layout, [1, 0, 0], :bare)
    == "0: the header runs past the end of the message"
  expect damage_after(24, "00") == "24: an offset points to itself"
  expect damage_after(24, each("5c", "ffffffff")) == "24: an offset points outside the message"
  expect damage_after(24, "5a") == "114: [Hit] runs past the end of the message"
  expect damage_after(32, each("15", "ffffffff")) == "32: [Hit] runs past the end of the message"
  expect damage_after(108, "04") == "108: string runs past the end of the message"
  expect damage_after(108, "01") == "108: a string doesn't end with a zero"
  expect damage_after(20, each("15", "00000080")) == "20: a table's vtable is outside the message"
  expect damage_after(12, "02") == "12: a vtable can't be 2 bytes long"
  expect damage_after(12, "07") == "12: a vtable can't be 7 bytes long"
  expect damage_after(12, "6a") == "12: a vtable runs past the end of the message"
  expect damage_after(54, "2c") == "116: Hit.rank runs past the end of the message"
}

test "a field that the layout lacks is refused, unless it's absent" {
  older = results_layout.replace("rank: ubyte;", "")
  var bytes = results_message()
  expect damage_in(older, bytes, :size_prefixed)
    == "56: Hit has a field with id 2, which the layout lacks"
  bytes[54] = 0
  expect damage_in(older, bytes, :size_prefixed) == "no damage"
}

// The name and size of each slot of a field.
fn slots_of(name: Str, type_name: Str) -> List<(Text, Int)> {
  match type_name {
    "U" => [("{name}'s tag", 1), ("{name}'s offset", 4)]
    "bool" => [(name, 1)]
    "short" => [(name, 2)]
    "long" => [(name, 8)]
    "Wide" => [(name, 70)]
    else => [(name, 4)]
  }
}

test "two fields of a table may overlap only if they start at the same byte" (seed: u32) {
  var rng = random.new(seed)
  types: List<Text> = ["bool", "short", "int", "long", "Wide", "U", "string"]
  for _ in 0..20 {
    fields = List.filled_by(2 + rng.below(5), _ => types[rng.below(types.size)])
    var text = `struct Wide { x: [byte:70]; } union U { T } root_type T; table T {`
    var slots = List<(Text, Int)>()
    for at, type_name in fields {
      text.add("f{at}: {type_name};")
      slots.extend(slots_of("T.f{at}", type_name))
    }

    // The table is at 4, and its vtable at 304. Its fields are all zeros.
    room = [8, 24, 70, 200][rng.below(4)]
    entries = slots.map(_ => if rng.below(5) == 0 { 0 } else { 4 + rng.below(room) })
    var bytes = hex(["04000000 d4feffff"]) + List.filled(296, u8(0))
    for number in [4 + 2 * slots.size, 300] + entries { bytes.put_le16(u16(number)) }

    var overlaps = List<Text>()
    for a, (first, size) in slots {
      for b, (second, _) in slots {
        if 0 < entries[a] < entries[b] < entries[a] + size {
          overlaps.push("{4 + entries[b]}: {first} and {second} overlap")
        }
      }
    }

    // An overlap comes before the bad offset that it may have caused.
    outcome = damage_in(text + "}", bytes, :bare)
    if overlaps.is_empty() {
      expect outcome == "no damage"
        or (fields.has("string") and outcome.ends_with("points to itself"))
    } else {
      expect overlaps.has(outcome)
    }
  }
}

test "the fields of two tables may overlap" {
  text = `table T { n: long; } table R { a: T; b: T; } root_type R;`
  bytes = hex([
    "0c000000 0800 0c00 0400 0800 08000000 10000000 10000000",
    "0600 1000 0800 0000 08000000 0c000000 01010101 01010101 01010101",
  ])

  parts = parts_of(text, bytes, :bare)
  expect parts.has("T.n 40..48 from [4]") and parts.has("T.n 44..52 from [6]")
  expect damage_in(text, bytes, :bare) == "no damage"
}

const nested_layout = `table T { text: string; inner: [ubyte] (nested_flatbuffer: "T"); }`
  + `file_identifier "NEST"; root_type T;`

fn nested_message() -> List<u8> {
  hex([
    "0c000000 0800 0c00 0400 0800",  // 0: the root's offset and vtable
    "08000000 34000000 04000000",    // 12: the root, with text and inner
    "24000000 10000000 4e455354",    // 24: the nested header
    "0800 0800 0400 0000",           // 36: its vtable
    "08000000 04000000",             // 44: its root, with text
    "05000000 696e6e6572 00 0000",   // 52: "inner"
    "00000000 02000000 6f6b 00 00",  // 64: the vector has ended, and at 68 is "ok"
  ])
}

fn nested_damage(patches: [(Int, Str)]) -> Text {
  damage_in(nested_layout, patched(nested_message(), patches), :bare)
}

test "a nested message's header stands for its vector" {
  expect parts_of(nested_layout, nested_message(), :bare)[4..8] == [
    "nested T 24..36 from [3]",
    "T 44..48 from [4]",
    "T.text 48..52 from [5]",
    "string 52..62 from [6]",
  ]

  expect parts_of(nested_layout, patched(nested_message(), [(24, "00")]), :bare)[4]
    == "[ubyte] 24..28 from [3]"
}

test "nothing in a nested message may leave its vector" {
  expect nested_damage([(24, each("31", "ffffffff"))])
    == "24: nested T runs past the end of the message"
  expect nested_damage([(24, each("01", "03"))])
    == "24: the header runs past the end of the nested message"
  expect nested_damage([(24, each("04", "10"))])
    == "28: an offset points outside the nested message"
  expect nested_damage([(24, "13")]) == "44: T runs past the end of the nested message"
  expect nested_damage([(24, "17")]) == "48: T.text runs past the end of the nested message"
  expect nested_damage([(24, "21")]) == "52: string runs past the end of the nested message"
  expect nested_damage([(24, "22")]) == "no damage"
  expect nested_damage([(48, "14")]) == "48: an offset points outside the nested message"
  expect nested_damage([(44, each("28", "edffffff"))])
    == "44: a table's vtable is outside the nested message"
  expect nested_damage([(36, "1e")]) == "36: a vtable runs past the end of the nested message"
}

test "a part that the outer message shares still has to stay in the vector" {
  expect parts_of(nested_layout, patched(nested_message(), [(16, "24")]), :bare)[7]
    == "string 52..62 from [2, 6]"
  expect nested_damage([(16, "24"), (52, "08")])
    == "52: string runs past the end of the nested message"
}

test "a nested message's identifier is checked, but only inside its vector" {
  expect nested_damage([(32, "4c4f4753")])
    == `32: the file identifier is "LOGS", but the layout's is "NEST"`
  expect nested_damage([(32, "4c4f477f")]) == "no damage"
  expect nested_damage([(32, "4c4f4753"), (24, "07")])
    == "28: an offset points outside the nested message"
}
