// Comparing a sample with a baseline.
import server/scenarios { run_command, write_file }
import /src/helpers { hex, patched }
import /src/main { printed, refusal, run_on, with_tool }

const growing_layout = """
  table Hit \{ snippet: string; }
  table Results \{ hits: [Hit]; rank: uint (deprecated); trace: string; }
  root_type Results;
  """

fn old_results() -> List<u8> {
  hex([
    "38000000 0c000000 08000c00 04000800 08000000 08000000 01000000 01000000 0c000000 00000600",
    "08000400 06000000 04000000 03000000 73737300 3c000000 0c000000 08000c00 04000800 08000000",
    "08000000 02000000 01000000 0c000000 00000600 08000400 06000000 04000000 07000000 73737373",
    "73737300",
  ])
}

fn new_results() -> List<List<u8>> {
  [
    hex([
      "60000000 0c000000 00000600 08000400 06000000 04000000 02000000 30000000 0c000000 00000600",
      "08000400 06000000 04000000 0b000000 73737373 73737373 73737300 00000600 08000400 06000000",
      "04000000 0b000000 73737373 73737373 73737300",
    ]),
    hex([
      "60000000 0c000000 00000600 08000400 06000000 04000000 02000000 2c000000 0c000000 00000600",
      "08000400 06000000 04000000 07000000 73737373 73737300 00000600 08000400 06000000 04000000",
      "0f000000 73737373 73737373 73737373 73737300",
    ]),
    hex([
      "74000000 10000000 00000a00 0c000400 00000800 0a000000 14000000 04000000 04000000 736c6f77",
      "00000000 02000000 30000000 0c000000 00000600 08000400 06000000 04000000 0b000000 73737373",
      "73737373 73737300 00000600 08000400 06000000 04000000 0b000000 73737373 73737373 73737300",
    ]),
  ]
}

fn with_samples(scene: fn()) {
  with_tool(() => {
    write_file("layout.fbs", growing_layout)
    write_file("old.bin", old_results())
    write_file("new.bin", new_results().flat_map(bytes => bytes))
    scene()
  })
}

test "a comparison shows the fields that grew, came and went" with scenarios {
  with_samples(() => {
    expect run_command("--baseline old.bin layout.fbs new.bin") == printed("""
      before: 2 messages, 124 bytes
      now: 3 messages, 320 bytes

      before    now  change  bytes per message
        62.0  106.7   +44.7  Results
        38.0   80.0   +42.0  ├─ Results.hits
        14.0   42.0   +28.0  │  └─ Hit.snippet
         0.0    5.3    +5.3  ├─ Results.trace
         4.0    0.0    -4.0  └─ Results.rank
         0.0    0.0     0.0  (unreachable)

      before   now  change  by count  by size  count before  count now  own bytes per message
        14.0  42.0   +28.0     +14.0    +14.0          1.00       2.00  Hit.snippet
        24.0  38.0   +14.0       0.0    +14.0          1.00       1.00  Results.hits
         0.0   5.3    +5.3      +5.3      0.0          0.00       0.33  Results.trace
        20.0  21.3    +1.3       0.0     +1.3          1.00       1.00  Results
         0.0   0.0     0.0       0.0      0.0          1.00       1.00  (unreachable)
         4.0   0.0    -4.0      -4.0      0.0          1.00       0.00  Results.rank
      """)
  })
}

test "a comparison follows a table that's no longer shared" with scenarios {
  text = """
    table Site \{ icon: [ubyte]; }
    table Page \{ first: Site; second: Site; top: Site; }
    root_type Page;
    """

  before = hex([
    "3c000000 10000000 00000a00 12000400 08000c00 0a000000 14000000 10000000 0c000000 00000600",
    "08000400 06000000 04000000 08000000 69696969 69696969",
  ])

  now = hex([
    "5c000000 10000000 00000a00 12000400 08000c00 0a000000 34000000 10000000 2c000000 00000600",
    "08000400 06000000 04000000 0c000000 69696969 69696969 69696969 00000600 08000400 06000000",
    "04000000 08000000 69696969 69696969 4c000000 0c000000 08000e00 04000800 08000000 28000000",
    "0c000000 00000600 08000400 06000000 04000000 04000000 69696969 00000600 08000400 06000000",
    "04000000 08000000 69696969 69696969",
  ])

  with_tool(() => {
    write_file("old.bin", before)
    expect run_on(text, now, "-b old.bin --drop Page.second --drop Page.first") == printed("""
      before: 1 message, 64 bytes
      now: 2 messages, 176 bytes

      before   now  change  bytes per message
        64.0  88.0   +24.0  Page
         4.0  33.0   +29.0  ├─ Page.second
         0.0  18.0   +18.0  │  └─ Site.icon
         4.0  17.0   +13.0  ├─ Page.first
         0.0   8.0    +8.0  │  └─ Site.icon
         6.0   3.0    -3.0  ├─ Page.top
        26.0  13.0   -13.0  └─ (shared Site)
        16.0   8.0    -8.0     └─ Site.icon
         0.0   0.0     0.0  (unreachable)

      before   now  change  by count  by size  count before  count now  own bytes per message
        16.0  34.0   +18.0     +16.0     +2.0          1.00       2.00  Site.icon
         4.0  15.0   +11.0       0.0    +11.0          1.00       1.00  Page.second
         4.0   9.0    +5.0       0.0     +5.0          1.00       1.00  Page.first
         0.0   0.0     0.0       0.0      0.0          1.00       1.00  (unreachable)
        24.0  22.0    -2.0       0.0     -2.0          1.00       1.00  Page
         6.0   3.0    -3.0      -3.0      0.0          1.00       0.50  Page.top
        10.0   5.0    -5.0      -5.0      0.0          1.00       0.50  (shared Site)

      before   now  change  freed per message by dropping
         4.0  33.0   +29.0  Page.second
         4.0  17.0   +13.0  Page.first
         8.0  50.0   +42.0  (all of these)
      """)
  })
}

test "a comparison of bare messages, with unions and nested messages" with scenarios {
  text = """
    table Doc \{ body: string; }
    union Extra \{ Doc }
    table Hit \{ doc: [ubyte] (nested_flatbuffer: "Doc"); extra: Extra; }
    root_type Hit;
    """

  first = hex([
    "0c000000 00000600 08000400 06000000 04000000 1c000000 0c000000 00000600 08000400 06000000",
    "04000000 03000000 62626200",
  ])

  second = hex([
    "10000000 00000a00 12000800 07000c00 0a000000 00000001 20000000 0c000000 00000600 08000400",
    "06000000 04000000 03000000 62626200 1c000000 0c000000 00000600 08000400 06000000 04000000",
    "03000000 62626200",
  ])

  now = hex([
    "10000000 00000a00 12000800 07000c00 0a000000 00000001 20000000 0c000000 00000600 08000400",
    "06000000 04000000 03000000 62626200 24000000 0c000000 00000600 08000400 06000000 04000000",
    "0b000000 62626262 62626262 62626200 05000000 7374616c 65000000",
  ])

  with_tool(() => {
    write_file("a.bin", first)
    write_file("b.bin", second)
    expect run_on(text, now, "--bare -b a.bin -b b.bin") == printed("""
      before: 2 messages, 140 bytes
      now: 1 message, 108 bytes

      before   now  change  bytes per message
        70.0  96.0   +26.0  Hit
        14.5  29.0   +14.5  ├─ Hit.extra
         6.0  12.0    +6.0  │  └─ Doc.body
        36.0  44.0    +8.0  └─ Hit.doc
        12.0  20.0    +8.0     └─ Doc.body
         0.0  12.0   +12.0  (unreachable)

      before   now  change  by count  by size  count before  count now  own bytes per message
        18.0  32.0   +14.0      +6.0     +8.0          1.50       2.00  Doc.body
         0.0  12.0   +12.0       0.0    +12.0          1.00       1.00  (unreachable)
         8.5  17.0    +8.5      +8.5      0.0          0.50       1.00  Hit.extra
        19.5  23.0    +3.5       0.0     +3.5          1.00       1.00  Hit
        24.0  24.0     0.0       0.0      0.0          1.00       1.00  Hit.doc
      """)
  })
}

test "a comparison is sorted before it's rounded" with scenarios {
  empty = hex(["0c000000 08000000 04000400 04000000"])
  only_b = hex(["14000000 0c000000 08000800 00000400 08000000 01000000"])
  a_b_c = hex(["20000000 10000000 00000a00 10000400 08000c00 0a000000 01000000 01000000 01000000"])
  b_c = hex(["1c000000 10000000 00000a00 0c000000 04000800 0a000000 01000000 01000000"])
  long_text = concat([
    hex(["20100000 10000000 0c000800 00000000 00000400 0c000000 04000000 03100000"]),
    "t".repeat(4099),
    [0],
  ])
  empties = List.filled(14, empty).flat_map(bytes => bytes)
  with_tool(() => {
    write_file(
      "layout.fbs",
      `table Log { a: uint; b: uint; c: uint; text: string; } root_type Log;`,
    )
    write_file("new.bin", b_c + empties + only_b + long_text)
    result = run_command("--baseline - layout.fbs new.bin", input: a_b_c + only_b + empties)
    expect result == printed("""
      before: 16 messages, 284 bytes
      now: 17 messages, 4,412 bytes

      before    now  change  bytes per message
        17.8  259.5  +241.8  Log
         0.0  241.6  +241.6  ├─ Log.text
         0.3    0.2     0.0  ├─ Log.c
         0.5    0.5     0.0  ├─ Log.b
         0.3    0.0    -0.3  └─ Log.a
         0.0    0.0     0.0  (unreachable)

      before    now  change  by count  by size  count before  count now  own bytes per message
         0.0  241.6  +241.6    +241.6      0.0          0.00       0.06  Log.text
        16.8   17.2    +0.4       0.0     +0.4          1.00       1.00  Log
         0.0    0.0     0.0       0.0      0.0          1.00       1.00  (unreachable)
         0.3    0.2     0.0       0.0      0.0          0.06       0.06  Log.c
         0.5    0.5     0.0       0.0      0.0          0.13       0.12  Log.b
         0.3    0.0    -0.3      -0.3      0.0          0.06       0.00  Log.a
      """)
  })
}

test "a sample that's repeated and reordered hasn't changed" with scenarios {
  reordered = new_results().reversed().flat_map(bytes => bytes)
  with_samples(() => {
    result = run_command("-b new.bin -b new.bin -d Hit.snippet layout.fbs", input: reordered)
    expect result == printed("""
      before: 6 messages, 640 bytes
      now: 3 messages, 320 bytes

      before    now  change  bytes per message
       106.7  106.7     0.0  Results
        80.0   80.0     0.0  ├─ Results.hits
        42.0   42.0     0.0  │  └─ Hit.snippet
         5.3    5.3     0.0  └─ Results.trace
         0.0    0.0     0.0  (unreachable)

      before   now  change  by count  by size  count before  count now  own bytes per message
         0.0   0.0     0.0       0.0      0.0          1.00       1.00  (unreachable)
        42.0  42.0     0.0       0.0      0.0          2.00       2.00  Hit.snippet
        21.3  21.3     0.0       0.0      0.0          1.00       1.00  Results
        38.0  38.0     0.0       0.0      0.0          1.00       1.00  Results.hits
         5.3   5.3     0.0       0.0      0.0          0.33       0.33  Results.trace

      before   now  change  freed per message by dropping
        42.0  42.0     0.0  Hit.snippet
      """)
  })
}

test "damage in either sample stops a comparison, and the baseline's comes first" with scenarios {
  var damaged = old_results()
  damaged[64] = 120
  with_samples(() => {
    write_file("bad.bin", damaged)
    write_file("cut.bin", new_results().flat_map(bytes => bytes)[..96])
    expect run_command(each("-b bad.bin layout.fbs cut.bin", "-b old.bin layout.fbs bad.bin"))
      == refusal(1, "bad.bin: message 2, byte 64 of the file: an offset points outside the message")
    expect run_command("-b x layout.fbs new.bin") == refusal(2, "x: no such file or folder")
  })
}

test "a sample with no messages can't be compared" with scenarios {
  with_samples(() => {
    write_file("empty", "")
    write_file("bad.bin", "x")
    expect run_command("-b empty layout.fbs {each("new.bin", "empty", "bad.bin")}")
      == refusal(2, `the baseline ("before") has no messages`)
    expect run_command("-b old.bin layout.fbs") == refusal(2, `the input ("now") has no messages`)
    expect run_command("-b empty -b old.bin layout.fbs new.bin empty")
      == run_command("-b old.bin layout.fbs new.bin")
  })
}

test "only one sample can come from standard input" with scenarios {
  baseline = each("--baseline -", "-b missing -b -")
  files = each("", "-", "new.bin -")
  with_samples(() => {
    expect run_command("{baseline} layout.fbs {files}", input: old_results())
      == refusal(2, "the two samples can't both come from standard input")
  })
}

test "a string that stops being shared grows by size, while its shared line shrinks"
    with scenarios {
  text = `table Hit { language: string; } table Results { hits: [Hit]; } root_type Results;`
  two_hits = hex([
    "00000000 0c000000 0600 0800 0400 0000 08000000 04000000",  // 0: the header and Results
    "02000000 08000000 0c000000",                               // 24: [Hit]
    "1c000000 0c000000 24000000 00000000",                      // 36: two hits
    "02000000 656e0000",                                        // 52: "en"
  ])

  before = patched(two_hits, [(0, "38"), (48, "04")])
  now = patched(two_hits + two_hits[52..], [(0, "40"), (48, "0c")])
  with_tool(() => {
    write_file("old.bin", before)
    lines =
      run_on(text, now, "-b old.bin").stdout.lines().map(line => line.words().list().join(" "))
    expect lines.has("8.0 24.0 +16.0 0.0 +16.0 2.00 2.00 Hit.language")
    expect lines.has("8.0 0.0 -8.0 -8.0 0.0 1.00 0.00 (shared string, via Hit.language)")
  })
}
