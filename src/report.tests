import ./helpers { hex, layout_of, results_layout, results_message, survey_of }

fn report_on(layout_text: Str, messages: [List<u8>], dropped: [Text] = []) -> Text {
  text(survey_of(layout_of(layout_text), messages, dropped))
}

test "the report on two messages, worked by hand" {
  expect report_on(results_layout, [results_message(), results_message() + [0, 0, 0, 1]]) == """
    2 messages, 236 bytes

    bytes     %  payload  table  padding  shared
      231  97.9       24    186       21      35  Results
      160  67.8       20    120       20      20  ├─ Results.hits
       62  26.3       16     36       10       0  │  ├─ Hit.title
       20   8.5        0     20        0      20  │  ├─ (shared vtables)
       16   6.8        0     16        0       0  │  ├─ Hit.language
        4   1.7        4      0        0       0  │  └─ Hit.rank
       15   6.4        4     10        1      15  ├─ (shared string)
        8   3.4        0      8        0       0  └─ Results.language
        5   2.1                                   (unreachable)

    """
}

test "a part that's shared through one field is named for it" {
  var bytes = results_message()
  bytes[18] = 0  // The root has no language, so only the hits lead to "en".
  expect report_on(results_layout, [bytes]).contains("8     ├─ (shared string, via Hit.language)\n")
}

test "the fields of a recursive table are listed once" {
  chain = hex([
    "34000000 0c000000 0800 0c00 0400 0800",
    "08000000 08000000 01000000",
    "14000000 08000000 02000000",
    "f8ffffff 03000000 0800 0800 0000 0400",
  ])

  expect report_on(`table Node { next: Node; n: int; } root_type Node;`, [chain]) == """
    1 message, 56 bytes

    bytes      %  payload  table  padding  shared
       56  100.0       12     44        0       8  Node
       24   42.9        0     24        0       0  ├─ Node.next
       12   21.4       12      0        0       0  ├─ Node.n
        8   14.3        0      8        0       8  └─ (shared vtables)
        0    0.0                                   (unreachable)

    """
}

test "an empty stream has an empty report" {
  expect report_on(results_layout, []).lines() == [
    "0 messages, 0 bytes",
    "",
    "bytes    %  payload  table  padding  shared",
    "    0  0.0        0      0        0       0  Results",
    "    0  0.0                                   (unreachable)",
  ]
}

test "bytes that two fields read as different types are freed only with both" {
  text_and_bytes = `table T { x: [ubyte]; y: string; } root_type T;`
  bytes =
    hex(["20000000 0c000000 0800 0c00 0400 0800 08000000 08000000 04000000 02000000 68690000"])
  expect report_on(text_and_bytes, [bytes], ["T.x", "T.y"]) == """
    1 message, 36 bytes

    bytes      %  payload  table  padding  shared
       36  100.0        2     33        1       8  T
        8   22.2        2      5        1       8  ├─ (overlapping parts)
        4   11.1        0      4        0       0  ├─ T.x
        4   11.1        0      4        0       0  └─ T.y
        0    0.0                                   (unreachable)

    freed     %  payload  table  padding  by dropping
        4  11.1        0      4        0  T.x
        4  11.1        0      4        0  T.y
       16  44.4        2     13        1  (all of these)

    """
}

test "tables that hold each other are listed side by side, under the field that leads to them" {
  // Four tables, each of which leads to the next, and an empty one.
  chain = hex([
    "38000000 0c000000 0600 0800 0400 0000",
    "08000000 04000000 10000000 04000000 18000000 04000000 20000000 04000000",
    "f8ffffff 00000001 0400 0400",
  ])

  layout_text = `table R { a: A; } table A { b: B; } table B { a: A; } root_type R;`
  expect report_on(layout_text, [chain]).lines()[3..].map(line => copy line[46..])
    == ["R", "├─ R.a", "│  ├─ A.b", "│  └─ B.a", "└─ (shared vtables)", "(unreachable)"]
}

// Each vector has two tables, which share the next vector.
fn ladder(rung_count: Int) -> List<u8> {
  var bytes = hex(["00000000 0c000000 0600 0800 0400 0000 08000000 04000000"])
  for _ in 0..rung_count {
    to_vtable = u32(bytes.size + 4)
    for word in [2, 8, 12, to_vtable, 12, to_vtable + 8, 4] { bytes.put_le32(word) }
  }

  bytes.put_le32(0)
  bytes.store_le32(0, u32(bytes.size - 4))
  bytes
}

test "shared vectors that hold each other get the same rows, however deep they go" {
  layout_text = `table Node { kids: [Node]; } root_type Node;`
  lines = report_on(layout_text, [ladder(each(10, 30))]).lines()
  expect lines[3..].map(line => copy line[47..]) == [
    "Node",
    "├─ (shared [Node], via Node.kids)",
    "│  ├─ (shared [Node], via Node.kids)",
    "│  └─ Node.kids",
    "├─ Node.kids",
    "└─ (shared vtables)",
    "(unreachable)",
  ]
}
