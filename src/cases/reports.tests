// What a report charges to each row.
import server/scenarios
import /src/helpers { hex }
import /src/main { printed, run_on, with_tool }

test "a vector is shared, however its fields spell its type" with scenarios {
  text = """
    table Site \{ icon: [ubyte]; thumb: [uint8]; ranks: [int32]; old_ranks: [int32]; }
    root_type Site;
    """

  sample = hex([
    "4c000000 10000000 0c001400 04000800 0c001000 0c000000 20000000 1c000000 08000000 04000000",
    "03000000 01000000 02000000 03000000 14000000 30313233 34353637 38396162 63646566 6768696a",
  ])

  with_tool(() => {
    expect run_on(text, sample, "--drop Site.icon --drop Site.thumb") == printed("""
      1 message, 80 bytes

      bytes      %  payload  table  padding  shared
         80  100.0       32     48        0      40  Site
         24   30.0       20      4        0      24  ├─ (shared [ubyte])
         16   20.0       12      4        0      16  ├─ (shared [int])
          4    5.0        0      4        0       0  ├─ Site.icon
          4    5.0        0      4        0       0  ├─ Site.old_ranks
          4    5.0        0      4        0       0  ├─ Site.ranks
          4    5.0        0      4        0       0  └─ Site.thumb
          0    0.0                                   (unreachable)

      freed     %  payload  table  padding  by dropping
          4   5.0        0      4        0  Site.icon
          4   5.0        0      4        0  Site.thumb
         32  40.0       20     12        0  (all of these)
      """)
  })
}

const ad_flag_layout = `table Hit { id: ulong; title: string; is_ad: bool; } root_type Hit;`

test "the zeros that round a table up to its widest field are padding" with scenarios {
  sample = hex([
    "34000000 10000000 0a001c00 04000c00 10000000 0c000000 07000000 00000000 0c000000 01000000",
    "00000000 07000000 666c6967 68747300",
  ])

  with_tool(() => {
    expect run_on(ad_flag_layout, sample, "--drop Hit.is_ad") == printed("""
      1 message, 56 bytes

      bytes      %  payload  table  padding  shared
         56  100.0       16     31        9       0  Hit
         16   28.6        7      9        0       0  ├─ Hit.title
          8   14.3        8      0        0       0  ├─ Hit.id
          8   14.3        1      0        7       0  └─ Hit.is_ad
          0    0.0                                   (unreachable)

      freed     %  payload  table  padding  by dropping
          8  14.3        1      0        7  Hit.is_ad
      """)
  })
}

test "zeros that are as long as the widest field that's present are unreachable" with scenarios {
  sample = hex([
    "2c000000 10000000 0a001400 00000400 08000000 0c000000 0c000000 01000000 00000000 07000000",
    "666c6967 68747300 34000000 10000000 00000000 08001000 04000c00 08000000 07000000 00000000",
    "0c000000 00000000 00000000 07000000 666c6967 68747300",
  ])

  with_tool(() => {
    expect run_on(ad_flag_layout, sample) == printed("""
      2 messages, 104 bytes

      bytes     %  payload  table  padding  shared
         89  85.6       23     60        6       0  Hit
         32  30.8       14     18        0       0  ├─ Hit.title
          8   7.7        8      0        0       0  ├─ Hit.id
          1   1.0        1      0        0       0  └─ Hit.is_ad
         15  14.4                                   (unreachable)
      """)
  })
}

test "a struct is one value with its own padding, alone or in a vector" with scenarios {
  text = """
    enum Kind: short \{ Page, Image }
    struct Score \{ relevance: float; tier: ubyte; }
    table Hit \{ history: [Score] (id: 2); kind: Kind (id: 0); score: Score (id: 1); }
    root_type Hit;
    """

  sample = hex([
    "40000000 10000000 00000a00 14000600 08001000 0a000000 00000100 0000003f 01000000 04000000",
    "03000000 0000003e 01000000 0000003d 01000000 0000003c 01000000",
  ])

  with_tool(() => {
    expect run_on(text, sample, "--drop Hit.history --drop Hit.score") == printed("""
      1 message, 68 bytes

      bytes      %  payload  table  padding  shared
         68  100.0       22     30       16       0  Hit
         32   47.1       15      8        9       0  ├─ Hit.history
          8   11.8        5      0        3       0  ├─ Hit.score
          2    2.9        2      0        0       0  └─ Hit.kind
          0    0.0                                   (unreachable)

      freed     %  payload  table  padding  by dropping
         32  47.1       15      8        9  Hit.history
          8  11.8        5      0        3  Hit.score
         40  58.8       20      8       12  (all of these)
      """)
  })
}

test "an undeclared identifier is unreachable, and an unused force_align widens padding"
    with scenarios {
  text = """
    table Unused \{ data: [ubyte] (force_align: 32); }
    table Results \{ query: string; }
    root_type Results;
    """

  sample = hex([
    "38000000 10000000 53524348 00000600 08000400 06000000 04000000 04000000 63617473 00000000",
    "00000000 00000000 00000000 00000000 00000000",
  ])

  with_tool(() => {
    expect run_on(text, sample) == printed("""
      1 message, 60 bytes

      bytes     %  payload  table  padding  shared
         54  90.0        4     27       23       0  Results
         13  21.7        4      9        0       0  └─ Results.query
          6  10.0                                   (unreachable)
      """)
  })
}
