// Messages that hold other messages.
import server/scenarios { write_file }
import /src/helpers { hex }
import /src/main { printed, refusal, run_on, with_tool }

const doc_table = "table Doc \{ title: string; body: string; }\n"
const doc_vector = `[ubyte] (nested_flatbuffer: "Doc")`
const hit_layout = doc_table + "table Hit \{ id: uint; doc: {doc_vector}; }\nroot_type Hit;\n"

// The root has two slots, and the vector at 28 holds a Doc.
fn hit_message() -> List<u8> {
  hex([
    "5c000000 0c000000 0800 0c00 0400 0800 08000000 07000000 04000000",
    "40000000 0c000000 0800 0c00 0400 0800 08000000 24000000 04000000",
    "17000000 416c6c20 61626f75 74206361 74732061 6e642064 6f677300",
    "04000000 43617473 00000000",
  ])
}

test "the fields of a nested message have rows, and can be dropped" with scenarios {
  with_tool(() => {
    expect run_on(hit_layout, hit_message(), "--drop Doc.body --drop Hit.doc") == printed("""
      1 message, 96 bytes

      bytes      %  payload  table  padding  shared
         96  100.0       31     62        3       0  Hit
         72   75.0       27     42        3       0  ├─ Hit.doc
         32   33.3       23      9        0       0  │  ├─ Doc.body
         16   16.7        4      9        3       0  │  └─ Doc.title
          4    4.2        4      0        0       0  └─ Hit.id
          0    0.0                                   (unreachable)

      freed     %  payload  table  padding  by dropping
         32  33.3       23      9        0  Doc.body
         72  75.0       27     42        3  Hit.doc
         72  75.0       27     42        3  (all of these)
      """)
  })
}

test "a nested message can be shared" with scenarios {
  text = doc_table + "table Page \{ first: {doc_vector}; best: {doc_vector}; } root_type Page;"
  var sample = hit_message()
  sample[20] = 8
  with_tool(() => {
    expect run_on(text, sample, "--drop Page.first --drop Doc.title") == printed("""
      1 message, 96 bytes

      bytes      %  payload  table  padding  shared
         96  100.0       27     66        3      68  Page
         68   70.8       27     38        3      68  ├─ (shared nested Doc)
         32   33.3       23      9        0      32  │  ├─ Doc.body
         16   16.7        4      9        3      16  │  └─ Doc.title
          4    4.2        0      4        0       0  ├─ Page.best
          4    4.2        0      4        0       0  └─ Page.first
          0    0.0                                   (unreachable)

      freed     %  payload  table  padding  by dropping
          4   4.2        0      4        0  Page.first
         16  16.7        4      9        3  Doc.title
         20  20.8        4     13        3  (all of these)
      """)
  })
}

test "a nested message has its own identifier and unreachable bytes, or is empty" with scenarios {
  text = `include "doc.fbs"; table Hit { doc: `
    + doc_vector
    + `; } file_identifier "HITS"; root_type Hit;`
  sample = hex([
    "44000000 10000000 48495453 0000 0600 0800 0400 06000000 04000000",
    "28000000 10000000 444f4353 0000 0600 0800 0400 06000000 04000000",
    "03000000 43617400 03000000 6f6c6400",
    "1c000000 10000000 48495453 0000 0600 0800 0400 06000000 04000000 00000000",
  ])

  with_tool(() => {
    write_file("doc.fbs", doc_table + `file_identifier "DOCS"; root_type Doc;`)
    expect run_on(text, sample, "--include doc.fbs --drop Hit.doc") == printed("""
      2 messages, 104 bytes

      bytes     %  payload  table  padding  shared
         96  92.3        3     87        6       0  Hit
         48  46.2        3     43        2       0  └─ Hit.doc
         12  11.5        3      9        0       0     └─ Doc.title
          8   7.7                                   (unreachable)

      freed     %  payload  table  padding  by dropping
         56  53.8       11     43        2  Hit.doc
      """)
  })
}

test "unreachable bytes are freed with the innermost nested message that they're in"
    with scenarios {
  text = """
    table Note \{ text: string; }
    table Doc \{ note: [ubyte] (nested_flatbuffer: "Note"); }
    table Hit \{ doc: [ubyte] (nested_flatbuffer: "Doc"); }
    root_type Hit;
    """

  sample = hex([
    "0c000000 00000600 08000400 06000000 04000000 4c000000 0c000000 00000600 08000400 06000000",
    "04000000 24000000 0c000000 00000600 08000400 06000000 04000000 03000000 6e657700 03000000",
    "6f6c6400 0b000000 7374616c 65206472 61667400 04000000 676f6e65 00000000",
  ])

  with_tool(() => {
    expect run_on(text, sample, "--bare -d Note.text -d Doc.note -d Hit.doc") == printed("""
      1 message, 112 bytes

      bytes     %  payload  table  padding  shared
         76  67.9        3     67        6       0  Hit
         60  53.6        3     53        4       0  └─ Hit.doc
         36  32.1        3     31        2       0     └─ Doc.note
         12  10.7        3      9        0       0        └─ Note.text
         36  32.1                                   (unreachable)

      freed     %  payload  table  padding  by dropping
         12  10.7        3      9        0  Note.text
         44  39.3       11     31        2  Doc.note
         84  75.0       27     53        4  Hit.doc
         84  75.0       27     53        4  (all of these)
      """)
  })
}

test "a shared nested message keeps its unreachable bytes while a field holds it" with scenarios {
  text = "table Doc \{ title: string; }"
    + "table Page \{ first: {doc_vector}; second: {doc_vector}; } root_type Page;"
  before = hex([
    "38000000 0c000000 08000c00 04000800 08000000 08000000 04000000 1c000000 0c000000 00000600",
    "08000400 06000000 04000000 03000000 61626300",
  ])

  now = hex([
    "50000000 0c000000 08000c00 04000800 08000000 08000000 04000000 34000000 0c000000 00000600",
    "08000400 06000000 04000000 03000000 61626300 13000000 616e2061 62616e64 6f6e6564 20647261",
    "66742e00",
  ])

  with_tool(() => {
    write_file("old.bin", before)
    expect run_on(text, now, "-b old.bin --drop Page.first --drop Page.second") == printed("""
      before: 1 message, 60 bytes
      now: 1 message, 84 bytes

      before   now  change  bytes per message
        60.0  60.0     0.0  Page
        32.0  32.0     0.0  ├─ (shared nested Doc)
        12.0  12.0     0.0  │  └─ Doc.title
         4.0   4.0     0.0  ├─ Page.first
         4.0   4.0     0.0  └─ Page.second
         0.0  24.0   +24.0  (unreachable)

      before   now  change  by count  by size  count before  count now  own bytes per message
         0.0  24.0   +24.0       0.0    +24.0          1.00       1.00  (unreachable)
        20.0  20.0     0.0       0.0      0.0          1.00       1.00  (shared nested Doc)
        12.0  12.0     0.0       0.0      0.0          1.00       1.00  Doc.title
        20.0  20.0     0.0       0.0      0.0          1.00       1.00  Page
         4.0   4.0     0.0       0.0      0.0          1.00       1.00  Page.first
         4.0   4.0     0.0       0.0      0.0          1.00       1.00  Page.second

      before   now  change  freed per message by dropping
         4.0   4.0     0.0  Page.first
         4.0   4.0     0.0  Page.second
        40.0  64.0   +24.0  (all of these)
      """)
  })
}

test "a part that leaves its nested message is damage" with scenarios {
  var sample = hit_message()
  sample[28] = 56
  problem = "string runs past the end of the nested message"
  with_tool(() => {
    expect run_on(hit_layout, sample)
      == refusal(1, "sample.bin: message 1, byte 84 of the file: {problem}")
  })
}

test "a nested message's root has to be in the layout" with scenarios {
  with_tool(() => {
    expect run_on(hit_layout.replace(`"Doc"`, `"Document"`), hit_message())
      == refusal(2, "layout.fbs:2: no type is named Document")
  })
}
