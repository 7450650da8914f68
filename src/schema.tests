fn parse(text: Str) -> Schema {
  var schema = Schema {}
  schema.add_file("a.fbs", text)
  schema
}

fn mistake_in(text: Str) -> Text {
  _ = parse(text) catch e { return "{e}" }
  "no mistake"
}

const every_statement: Str = embed "../test/layouts/every_statement.fbs"

test "every kind of statement is read" {
  schema = parse(every_statement)
  expect schema.files[0].root
    == Name { text: "Monster", namespace: "My.Game", file: 0, place: "a.fbs:15" }
  expect schema.files[0].identifier == "MONS"
  expect schema.declarations.map(each_one => each_one.name.text)
    == ["Color", "Any", "Grid", "Monster"]

  expect schema.declarations[0].body is :enum(base) and base.text == "ubyte"
  expect schema.declarations[1].body is :union([first, second])
    and (first.type_name.text, first.tag) == ("Monster", none)
    and (second.type_name.text, second.tag) == ("Base.Thing", 7)
  expect schema.declarations[2].body is :struct([cells], some(16)) and cells.repeat == :array(16)
  expect schema.declarations[3].body is :table([speed, names])
    and (speed.repeat, speed.attributes.id) == (:once, 1)
    and (names.repeat, names.attributes.id) == (:vector, 0)
}

test "each file has its own root and identifier" {
  var schema = parse(`table A {} root_type A; file_identifier "AAAA";`)
  second = schema.add_file("b.fbs", "\u{feff}table B \{}")
  expect schema.declarations.size == 2 and schema.files[second] == File { name: "b.fbs" }
  expect schema.files[0].root?.text == "A" and schema.files[0].identifier == "AAAA"
}

test "an include line is kept without its folders" {
  path = each("b.fbs", "/s/b.fbs", `..\\s\\b.fbs`, `s\/b.fbs`, `\x62.fbs`)
  expect parse("include '{path}';").files == [File { name: "a.fbs", included: ["b.fbs"] }]
}

test "a mistake says where it is" {
  expect mistake_in("\n\ntabel A \{}") == "a.fbs:3: expected a declaration, but found tabel"
  expect mistake_in(`table A { x: int;`) == "a.fbs:1: expected a field or }"
  expect mistake_in(`table A { x: [[int]]; }`) == "a.fbs:1: expected a type"
  expect mistake_in(`table A { x: int (id: -1); }`) == "a.fbs:1: expected a whole number, 0 or more"
  expect mistake_in(`table A { x: [int] (vector64); }`)
    == "a.fbs:1: 64-bit offsets aren't supported"
  expect mistake_in(`file_identifier "AB";`) == "a.fbs:1: a file_identifier has to be 4 bytes long"
  expect mistake_in(`file_identifier "ABC` + each(`\q`, `\x1`, `\xzz`, `\ud800`) + `";`)
    == "a.fbs:1: a file_identifier has an escape that isn't valid"
  expect mistake_in("include \"é") == "a.fbs:1: a string isn't closed"
  expect mistake_in("include \"a\n\n;") == "a.fbs:1: a string isn't closed"
}

test "a schema that is cut short anywhere is read or refused" {
  for size in 0..every_statement.size {
    outcome = mistake_in(every_statement[..size])
    expect outcome == "no mistake" or outcome.starts_with("a.fbs:")
  }
}
