// What dropping a field or a pair frees.
import server/scenarios { run_command, write_file }
import /src/helpers { hex }
import /src/main { freed, printed, refusal, run_on, with_results, with_tool }

const ads_layout = """
  table Site \{ host: string; }
  table Hit \{ id: int; snippet: string; site: Site; }
  table Results \{ hits: [Hit]; ads: [Hit]; }
  root_type Results;
  """

fn hit_and_ad() -> List<u8> {
  hex([
    "6c000000 0c000000 08000c00 04000800 08000000 30000000 04000000 01000000 0c000000 08000c00",
    "04000800 08000000 02000000 04000000 07000000 62757920 6e6f7700 01000000 0c000000 08000c00",
    "04000800 08000000 01000000 04000000 09000000 72656420 73686f65 73000000",
  ])
}

fn two_ads() -> List<u8> {
  hex([
    "64000000 0c000000 08000800 00000400 08000000 04000000 02000000 34000000 0c000000 08000c00",
    "04000800 08000000 04000000 04000000 0b000000 74776f20 666f7220 6f6e6500 08000c00 04000800",
    "08000000 03000000 04000000 04000000 73616c65 00000000",
  ])
}

fn hit_with_site() -> List<u8> {
  hex([
    "60000000 0c000000 00000600 08000400 06000000 04000000 01000000 10000000 00000a00 12000400",
    "08000c00 0a000000 05000000 24000000 0c000000 00000600 08000400 06000000 04000000 05000000",
    "612e6f72 67000000 04000000 68617473 00000000",
  ])
}

fn no_field(name: Str) -> Text {
  "the layout has no field named {name} (name one as TABLE.FIELD)"
}

test "a shared string is freed only when all its fields are dropped" with scenarios {
  with_results(() => {
    report = run_command("r.fbs two -d Hit.language --drop Results.language -d Hit.language").stdout
    expect report.lines().last_items(5) == [
      "",
      "freed     %  payload  table  padding  by dropping",
      "   16   6.9        0     16        0  Hit.language",
      "    8   3.4        0      8        0  Results.language",
      "   40  17.2        4     34        2  (all of these)",
    ]
  })
}

test "dropping a field frees all that only it leads to" with scenarios {
  with_results(() => {
    expect run_command("r.fbs two -d Results.hits").stdout.lines().last_items(2) == [
      "freed     %  payload  table  padding  by dropping",
      "  160  69.0       20    120       20  Results.hits",
    ]
    expect run_command("r.fbs two -d hits")
      == refusal(2, "the layout has no field named hits (name one as TABLE.FIELD)")
  })
}

test "a pair drops a field only from the tables that its first field holds" with scenarios {
  with_tool(() => {
    expect run_on(ads_layout, hit_and_ad() + two_ads(), "--drop Results.ads/Hit.snippet")
      == printed("""
        2 messages, 216 bytes

        bytes      %  payload  table  padding  shared
          216  100.0       47    164        5       0  Results
          128   59.3       34     91        3       0  ├─ Results.ads
           52   24.1       22     27        3       0  │  ├─ Hit.snippet
           12    5.6       12      0        0       0  │  └─ Hit.id
           48   22.2       13     33        2       0  └─ Results.hits
           20    9.3        9      9        2       0     ├─ Hit.snippet
            4    1.9        4      0        0       0     └─ Hit.id
            0    0.0                                   (unreachable)

        freed     %  payload  table  padding  by dropping
           52  24.1       22     27        3  Results.ads/Hit.snippet
        """)
  })
}

test "pairs and plain drops are listed in the order given, and each once" with scenarios {
  options = "-d Results.ads/Hit.snippet -d Hit.id -d Results.ads/Hit.site"
    + " -d Results.ads/Hit.snippet -d Results.hits/Hit.site -d Results.ads/Hit.id"
  with_tool(() => {
    expect run_on(ads_layout, hit_and_ad() + two_ads() + hit_with_site(), options) == printed("""
      3 messages, 316 bytes

      bytes      %  payload  table  padding  shared
        316  100.0       60    240       16       0  Results
        128   40.5       34     91        3       0  ├─ Results.ads
         52   16.5       22     27        3       0  │  ├─ Hit.snippet
         12    3.8       12      0        0       0  │  └─ Hit.id
        128   40.5       26     91       11       0  └─ Results.hits
         36   11.4       13     18        5       0     ├─ Hit.snippet
         32   10.1        5     23        4       0     ├─ Hit.site
         16    5.1        5      9        2       0     │  └─ Site.host
          8    2.5        8      0        0       0     └─ Hit.id
          0    0.0                                   (unreachable)

      freed     %  payload  table  padding  by dropping
         52  16.5       22     27        3  Results.ads/Hit.snippet
         20   6.3       20      0        0  Hit.id
          0   0.0        0      0        0  Results.ads/Hit.site
         32  10.1        5     23        4  Results.hits/Hit.site
         12   3.8       12      0        0  Results.ads/Hit.id
        104  32.9       47     50        7  (all of these)
      """)
  })
}

test "a field holds its table, its union's member or its nested message's root" with scenarios {
  text = """
    table Doc \{ title: string; }
    table Map \{ title: string; }
    union Card \{ m1: Doc = 1, m2: Map = 2 }
    table Page \{ best: Doc; card: Card; cached: [ubyte] (nested_flatbuffer: "Doc"); }
    root_type Page;
    """

  sample = hex([
    "54000000 10000000 00000a00 12000800 07000c00 0a000000 00000001 2c000000 0c000000 00000600",
    "08000400 06000000 04000000 06000000 7365636f 6e640000 00000600 08000400 06000000 04000000",
    "03000000 6f6e6500 68000000 10000000 0c001000 00000700 08000c00 0c000000 00000002 3c000000",
    "04000000 28000000 0c000000 00000600 08000400 06000000 04000000 0f000000 74686520 74686972",
    "64207469 746c6500 00000600 08000400 06000000 04000000 05000000 61206d61 70000000",
  ])

  options = "-d Page.best/Doc.title -d Page.card/Doc.title -d Page.cached/Doc.title"
  with_tool(() => {
    expect run_on(text, sample, options) == printed("""
      2 messages, 196 bytes

      bytes      %  payload  table  padding  shared
        196  100.0       29    148       19       0  Page
         66   33.7       11     48        7       0  ├─ Page.card
         18    9.2        6      9        3       0  │  ├─ Doc.title
         16    8.2        5      9        2       0  │  └─ Map.title
         50   25.5       15     31        4       0  ├─ Page.cached
         24   12.2       15      9        0       0  │  └─ Doc.title
         26   13.3        3     23        0       0  └─ Page.best
         12    6.1        3      9        0       0     └─ Doc.title
          0    0.0                                   (unreachable)

      freed     %  payload  table  padding  by dropping
         12   6.1        3      9        0  Page.best/Doc.title
         18   9.2        6      9        3  Page.card/Doc.title
         24  12.2       15      9        0  Page.cached/Doc.title
         54  27.6       24     27        3  (all of these)
      """)
  })
}

test "a field doesn't hold the root, or the tables further down" with scenarios {
  text = `table Node { name: string; left: Node; right: Node; } root_type Node;`
  sample = hex([
    "60000000 0c000000 08000e00 04000800 08000000 48000000 10000000 00000a00 0e000400 00000800",
    "0a000000 20000000 0c000000 00000600 08000400 06000000 04000000 01000000 72000000 08000000",
    "6c656674 68616e64 00000000 03000000 746f7000",
  ])

  with_tool(() => {
    expect run_on(text, sample, "--drop Node.left/Node.name") == printed("""
      1 message, 100 bytes

      bytes      %  payload  table  padding  shared
        100  100.0       12     79        9       0  Node
         44   44.0       12     27        5       0  ├─ Node.name
         20   20.0        0     18        2       0  ├─ Node.left
         16   16.0        0     14        2       0  └─ Node.right
          0    0.0                                   (unreachable)

      freed     %  payload  table  padding  by dropping
         20  20.0        8      9        3  Node.left/Node.name
      """)
  })
}

test "a comparison has a line for a pair" with scenarios {
  options = "--baseline old.bin --drop Results.ads/Hit.snippet --drop Hit.snippet"
  with_tool(() => {
    write_file("old.bin", hit_and_ad() + hit_with_site() + hit_and_ad())
    expect run_on(ads_layout, hit_and_ad() + two_ads(), options) == printed("""
      before: 3 messages, 324 bytes
      now: 2 messages, 216 bytes

      before    now  change  bytes per message
       108.0  108.0     0.0  Results
        29.3   64.0   +34.7  ├─ Results.ads
        10.7   26.0   +15.3  │  ├─ Hit.snippet
         2.7    6.0    +3.3  │  └─ Hit.id
        58.7   24.0   -34.7  └─ Results.hits
         4.0    2.0    -2.0     ├─ Hit.id
        18.7   10.0    -8.7     ├─ Hit.snippet
        10.7    0.0   -10.7     └─ Hit.site
         5.3    0.0    -5.3        └─ Site.host
         0.0    0.0     0.0  (unreachable)

      before   now  change  by count  by size  count before  count now  own bytes per message
        16.0  32.0   +16.0      +8.0     +8.0          0.67       1.00  Results.ads
        29.3  36.0    +6.7      +5.9     +0.8          1.67       2.00  Hit.snippet
         6.7   8.0    +1.3      +1.3      0.0          1.67       2.00  Hit.id
         0.0   0.0     0.0       0.0      0.0          1.00       1.00  (unreachable)
        20.0  20.0     0.0       0.0      0.0          1.00       1.00  Results
         5.3   0.0    -5.3      -5.3      0.0          0.33       0.00  Hit.site
         5.3   0.0    -5.3      -5.3      0.0          0.33       0.00  Site.host
        25.3  12.0   -13.3     -12.7     -0.7          1.00       0.50  Results.hits

      before   now  change  freed per message by dropping
        10.7  26.0   +15.3  Results.ads/Hit.snippet
        29.3  36.0    +6.7  Hit.snippet
        29.3  36.0    +6.7  (all of these)
      """)
  })
}

test "a table that two fields hold keeps what either of them still needs" with scenarios {
  // The ads are the vector at 28, which is also the hits, or else the one at 36.
  (to_ads, hits_cost) = each(("04000000", 4), ("0c000000", 12))
  sample = hex([
    "40000000 0c000000 0800 0c00 0400 0800",  // 0: the header, and the vtable of Results
    "08000000 08000000 {to_ads}",             // 16: Results
    "01000000 14000000 01000000 0c000000",    // 28: two vectors of the same Hit
    "0800 0800 0000 0400 08000000 04000000",  // 44: the vtable of Hit, and at 52 the Hit
    "03000000 6e657700",                      // 60: its snippet
  ])

  pair = "-d Results.ads/Hit.snippet"
  with_tool(() => {
    expect freed(run_on(ads_layout, sample, "{pair} -d Results.hits/Hit.snippet")) == [0, 0, 12]
    expect freed(run_on(ads_layout, sample, "{pair} -d Results.hits/Hit.id")) == [0, 0, 0]
    expect freed(run_on(ads_layout, sample, "{pair} -d Results.hits"))
      == [0, hits_cost, hits_cost + 12]
  })
}

test "a wrong pair is refused before any message is read" with scenarios {
  sample: List<u8> = each(hit_with_site(), [1])
  too_many = "has more than two fields (name a pair as TABLE.FIELD/TABLE.FIELD)"
  with_tool(() => {
    for (name, problem) in [
      ("Results.hits/Hit.site/Site.host", "Results.hits/Hit.site/Site.host {too_many}"),
      ("no/such/fields", "no/such/fields {too_many}"),
      ("Results.ads//Hit.id", "Results.ads//Hit.id {too_many}"),
      ("Results.ads/Hit.snipet", no_field("Hit.snipet")),
      ("Results.adds/Hit.snippet", no_field("Results.adds")),
      ("Results.adds/Hit.snipet", no_field("Results.adds")),
      ("Hit.id/Hit.snipet", no_field("Hit.snipet")),
      ("Results.ads/", no_field("")),
      ("Results.hits/Site.host", "Results.hits doesn't hold the table that has Site.host"),
      ("Hit.snippet/Results.ads", "Hit.snippet doesn't hold the table that has Results.ads"),
      ("Hit.id/Hit.id -d a/b/c", "Hit.id doesn't hold the table that has Hit.id"),
    ] {
      expect run_on(ads_layout, sample, "-d Hit.id -d {name}") == refusal(2, problem)
    }
  })
}

test "a string that's shared through one field is freed with that field" with scenarios {
  text = """
    table Hit \{ id: uint; language: string; }
    table Results \{ hits: [Hit]; }
    root_type Results;
    """

  sample = hex([
    "48000000 0c000000 00000600 08000400 06000000 04000000 02000000 10000000 18000000 08000c00",
    "04000800 08000000 01000000 10000000 14000000 02000000 04000000 02000000 656e0000",
  ])

  with_tool(() => {
    expect run_on(text, sample, "--drop Hit.language --drop Hit.id") == printed("""
      1 message, 76 bytes

      bytes      %  payload  table  padding  shared
         76  100.0       10     63        3      16  Results
         56   73.7       10     45        1      16  └─ Results.hits
          8   10.5        2      5        1       8     ├─ (shared string, via Hit.language)
          8   10.5        0      8        0       8     ├─ (shared vtables)
          8   10.5        8      0        0       0     ├─ Hit.id
          8   10.5        0      8        0       0     └─ Hit.language
          0    0.0                                   (unreachable)

      freed     %  payload  table  padding  by dropping
         16  21.1        2     13        1  Hit.language
          8  10.5        8      0        0  Hit.id
         24  31.6       10     13        1  (all of these)
      """)
  })
}

test "parts that overlap are freed only with all their fields" with scenarios {
  text = """
    table Doc \{ text: string; raw: [ubyte]; size: uint; length: uint; }
    root_type Doc;
    """

  sample = hex([
    "2c000000 10000000 0c001000 04000800 0c000c00 0c000000 0c000000 08000000 05000000 05000000",
    "68656c6c 6f000000",
  ])

  options = "--drop Doc.text --drop Doc.raw --drop Doc.size"
  with_tool(() => {
    expect run_on(text, sample, options) == printed("""
      1 message, 48 bytes

      bytes      %  payload  table  padding  shared
         48  100.0        9     37        2      16  Doc
         16   33.3        9      5        2      16  ├─ (overlapping parts)
          4    8.3        0      4        0       0  ├─ Doc.raw
          4    8.3        0      4        0       0  ├─ Doc.text
          0    0.0        0      0        0       0  ├─ Doc.length
          0    0.0        0      0        0       0  └─ Doc.size
          0    0.0                                   (unreachable)

      freed     %  payload  table  padding  by dropping
          4   8.3        0      4        0  Doc.text
          4   8.3        0      4        0  Doc.raw
          0   0.0        0      0        0  Doc.size
         20  41.7        5     13        2  (all of these)
      """)
  })
}

test "a pair frees nothing of a hit that's also an ad" with scenarios {
  text = """
    table Hit \{ snippet: string; }
    table Results \{ hits: [Hit]; ads: [Hit]; }
    root_type Results;
    """

  sample = hex([
    "64000000 0c000000 08000c00 04000800 08000000 2c000000 04000000 02000000 30000000 0c000000",
    "00000600 08000400 06000000 04000000 03000000 62757900 01000000 0c000000 00000600 08000400",
    "06000000 04000000 09000000 72656420 73686f65 73000000",
  ])

  options = "--drop Results.ads/Hit.snippet --drop Results.hits/Hit.snippet"
  with_tool(() => {
    expect run_on(text, sample, options) == printed("""
      1 message, 104 bytes

      bytes      %  payload  table  padding  shared
        104  100.0       12     86        6      30  Results
         40   38.5        3     35        2       0  ├─ Results.ads
         12   11.5        3      9        0       0  │  └─ Hit.snippet
         30   28.8        9     19        2      30  ├─ (shared Hit)
         20   19.2        9      9        2      20  │  └─ Hit.snippet
         14   13.5        0     12        2       0  └─ Results.hits
          0    0.0                                   (unreachable)

      freed     %  payload  table  padding  by dropping
         12  11.5        3      9        0  Results.ads/Hit.snippet
          0   0.0        0      0        0  Results.hits/Hit.snippet
         32  30.8       12     18        2  (all of these)
      """)
  })
}

test "a drop frees nothing of an empty stream" with scenarios {
  text = """
    table Results \{ query: string; }
    root_type Results;
    """

  with_tool(() => {
    write_file("layout.fbs", text)
    expect run_command("layout.fbs --drop Results.query") == printed("""
      0 messages, 0 bytes

      bytes    %  payload  table  padding  shared
          0  0.0        0      0        0       0  Results
          0  0.0                                   (unreachable)

      freed    %  payload  table  padding  by dropping
          0  0.0        0      0        0  Results.query
      """)
  })
}
