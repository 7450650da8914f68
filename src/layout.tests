import ./helpers { layout_of }

fn kind_of(name: Str, declarations: Str) -> Kind {
  types = layout_of("table Root \{} root_type Root; {declarations}").types
  (types.first_where(found => found.name == name) else panic("no such type")).kind
}

fn mistake_in(text: Str) -> Text {
  _ = layout_of(text) catch e { return "{e}".trim_prefix("a.fbs:1: ") }
  "no mistake"
}

test "a struct's padding includes that of the structs in it" {
  structs =
    `struct A { x: byte; y: E; z: short; } struct B (force_align: 16) { a: [A:3]; b: byte; }`
  text = "{structs} enum E: int \{ X }"
  expect kind_of("A", text) == :inline(Shape { size: 12, alignment: 4, padding: 5 })
  expect kind_of("B", text) == :inline(Shape { size: 48, alignment: 16, padding: 26 })
}

// Each scalar without digits, with them, and its size.
const spellings: List<(Text, Text, Int)> = [
  ("bool", "bool", 1),
  ("byte", "int8", 1),
  ("ubyte", "uint8", 1),
  ("short", "int16", 2),
  ("ushort", "uint16", 2),
  ("int", "int32", 4),
  ("uint", "uint32", 4),
  ("float", "float32", 4),
  ("long", "int64", 8),
  ("ulong", "uint64", 8),
  ("double", "float64", 8),
]

test "a scalar's two spellings are one type, named without digits, and no other is that type" {
  for (plain, with_digits, size) in spellings {
    for (other, other_with_digits, _) in spellings {
      for (first, second) in [
        (plain, other_with_digits),
        (with_digits, other),
        (with_digits, other_with_digits),
      ] {
        made = layout_of(
          "table T \{ a: {first}; b: {second}; c: [{first}]; d: [{second}]; } root_type T;"
        )
        ids = made.fields.map(field => field.type_id)
        expect ids.map(id => made.types[id].name) == [plain, other, "[{plain}]", "[{other}]"]
        expect (ids[0] == ids[1]) == (plain == other) and (ids[2] == ids[3]) == (plain == other)
        expect made.types[ids[0]].kind == :inline(Shape { size, alignment: size })
      }
    }
  }
}

test "slots follow the ids, and a union takes two" {
  made = layout_of(
    `table T { u: U (id: 2); n: long (id: 0); } union U { T, s: string = 5, T } root_type T;`
  )
  expect made.fields.map(field => field.name) == ["T.n", "T.u"]
  union = made.fields[1].type_id
  expect made.types[made.root].kind == :table([
    Slot { field: 0, content: :inline(Shape { size: 8, alignment: 8 }) },
    Slot { field: 1, content: :tag },
    Slot { field: 1, content: :member(union) },
  ])
  expect made.types[union].kind is :union(members) and members.keys() == [1, 5, 6]
}

test "tables that hold each other are in one recursion group" {
  made =
    layout_of(`table R { a: A; } table A { b: [B]; } table B { u: U; } union U { A } root_type R;`)
  groups = made.fields.map(field => made.recursion_groups[field.table])
  expect groups[0] != groups[1] and groups[1] == groups[2]
}

test "a nested message's root is found as a field's type is" {
  made = layout_of(
    `table X {} namespace A; table X {} namespace A.B; root_type R; table R {`
      + `a: [ubyte] (nested_flatbuffer: "X"); b: [uint8] (force_align: 8, nested_flatbuffer: 'A.\x58'); }`
  )
  expect made.fields[0].type_id == made.fields[1].type_id
  expect made.types[made.fields[0].type_id].name == "nested A.X"
}

test "a nested message has LAYOUT's identifier, or else the first that's included for its root" {
  made = layout_of(`table A {} root_type A; file_identifier "MAIN";`, [
    `root_type A; file_identifier "AAAA";`,
    `table B {} root_type B;`,
    `file_identifier "NONE";`,
    `root_type Missing; file_identifier "MISS";`,
    `namespace N; root_type B; file_identifier "BBB1";`,
    `root_type B; file_identifier "BBB2";`,
  ])

  expect made.nested_identifiers.map((root, id) => "{made.types[root].name} {id.utf8_lossy()}")
    == ["A MAIN", "B BBB1"]

  unmarked = layout_of(`root_type A;`, [`table A {} root_type A; file_identifier "AAAA";`])
  expect unmarked.identifier is none and unmarked.nested_identifiers.get(unmarked.root) == "AAAA"
}

test "only LAYOUT's root and identifier count for the outermost message" {
  included = `table A {} root_type A; file_identifier "AAAA";`
  expect layout_of(`table B {}`, [included]) fails NoRoot {}
  made = layout_of(`table B {} root_type B;`, [included])
  expect made.types[made.root].name == "B" and made.identifier is none
}

test "a nested message needs a table for its root" {
  root = each("S", "E", "U", "int", "string")
  others = `struct S { n: int; } enum E: ubyte { X } union U { T }`
  expect mistake_in("table T \{ x: [ubyte] (nested_flatbuffer: '{root}'); } {others}")
    == "the root of a nested message, {root}, isn't a table"
  expect mistake_in(`table T { x: [ubyte] (nested_flatbuffer); }`).starts_with("expected ")
}

test "a field holds the tables that it leads to with no other field between" {
  made = layout_of("""
    table Far \{} table Near \{ far: Far; } table Other \{}
    union Either \{ Other, text: string, Near }
    table Root \{
      one: Near; many: [Near]; member: Either; members: [Either]; again: Root;
      nested: [ubyte] (nested_flatbuffer: "Near"); bytes: [ubyte]; text: string; number: int;
    }
    root_type Root;
    """)

  var held = List<Text>()
  for field, Field { name, .. } in made.fields {
    for id, found in made.types {
      if found.kind is :table(_) and made.can_hold(field, id) { held.push("{name}:{found.name}") }
    }
  }

  expect held == [
    "Near.far:Far", "Root.one:Near", "Root.many:Near", "Root.member:Near", "Root.member:Other",
    "Root.members:Near", "Root.members:Other", "Root.again:Root", "Root.nested:Near",
  ]
}

test "only a vector of ubyte can hold a nested message" {
  keyword = each("table", "struct")
  type_name = each("ubyte", "string", "T", "[byte]", "[bool]", "[uint]", "[E]", "[T]")
  others = `table T {} enum E: ubyte { X }`
  expect mistake_in("{keyword} H \{ x: {type_name} (nested_flatbuffer: 'T'); } {others}")
    == "x can't hold a nested T, as it isn't [ubyte] or [uint8]"
}

test "a layout that makes no sense is refused" {
  expect mistake_in(`table T {}`) == "the layout has no root_type"
  expect mistake_in(`root_type int;`) == "the root, int, isn't a table"
  expect mistake_in(`table T { x: Y; }`) == "no type is named Y"
  expect mistake_in(`table T {} table T {}`) == "T is already a type"
  expect mistake_in(`table T { x: int; x: int; }`) == "T.x is already a field"
  expect mistake_in(`table T { x: [int:2]; }`) == "only a struct can hold an array"
  expect mistake_in(`table T { x: [U] (id: 0); } union U { T }`)
    == "ids count up from 0, and a union takes two, so expected id 1"
  expect mistake_in(each(`table T { x: int (id: 1); }`, `table T { x: int (id: 1); y: int; }`))
    == "ids count up from 0, and a union takes two, so expected id 0"
  expect mistake_in(`struct S {}`) == "a struct needs a field"
  expect mistake_in(`struct S { s: S; }`) == "S isn't a scalar, an enum or an earlier struct"
  expect mistake_in(`struct S { x: [int]; }`) == "a struct's array needs a length of 1 or more"
  expect mistake_in(`struct S { x: [long:0x7fffffffffffffff]; }`) == "S is too large for a message"
  expect mistake_in(`struct S (force_align: 3) { x: int; }`)
    == "force_align has to be a power of two that fits in a message"
  expect mistake_in(`union U { V } union V {}`) == "a union can't hold a union"
  expect mistake_in(`union U { a: string = 255, b: string }`)
    == "each member of a union needs its own tag, from 1 to 255"
}
