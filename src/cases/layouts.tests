// Layouts, and the schemas that they include.
import server/scenarios { run_command, write_file }
import /src/helpers { hex, results_layout }
import /src/main { printed, refusal, run_on, with_results, with_tool }

test "a layout can be in several files" with scenarios {
  with_results(() => {
    write_file("top.fbs", `include "r.fbs"; file_identifier "RSLT"; root_type Results;`)
    expect run_command("top.fbs -i r.fbs two") == run_command("r.fbs two")
    expect run_command("top.fbs two") == refusal(2, "top.fbs:1: no type is named Results")
  })
}

test "a type in LAYOUT doesn't change what an included schema means" with scenarios {
  text = """
    include "hit.fbs";
    namespace Search;
    table Meta \{ took_ms: uint; }
    table Results \{ hit: Hit; }
    root_type Results;
    """

  sample = hex([
    "58000000 0c000000 00000600 0a000400 06000000 0c000000 00000600 0a000400 06000000 0c000000",
    "00000600 08000400 06000000 04000000 1f000000 74686520 63726177 6c206f66 206c6173 74205475",
    "65736461 79206e69 67687400",
  ])

  with_tool(() => {
    write_file("common.fbs", `table Meta { source: string; }`)
    write_file("hit.fbs", `include "common.fbs"; namespace Search; table Hit { meta: Meta; }`)
    expect run_on(text, sample, "-i common.fbs -i hit.fbs --drop Hit.meta") == printed("""
      1 message, 92 bytes

      bytes      %  payload  table  padding  shared
         92  100.0       31     55        6       0  Results
         72   78.3       31     37        4       0  └─ Results.hit
         56   60.9       31     23        2       0     └─ Hit.meta
         40   43.5       31      9        0       0        └─ Meta.source
          0    0.0                                   (unreachable)

      freed     %  payload  table  padding  by dropping
         56  60.9       31     23        2  Hit.meta
      """)
  })
}

test "an included schema looks in what it includes, in any folder, and then in all" with scenarios {
  text = """
    include "stats.fbs";
    include "hit.fbs";
    namespace Search;
    table Site \{ rank: uint; }
    table Results \{ hit: Hit; meta: Meta; }
    root_type Results;
    """

  sample = hex([
    "6c000000 0c000000 08000e00 04000800 08000000 20000000 0c000000 00000600 08000400 06000000",
    "2a000000 08000e00 04000800 08000000 20000000 0c000000 00000600 0a000400 06000000 07000000",
    "00000600 08000400 06000000 04000000 09000000 74686520 63726177 6c000000",
  ])

  options = "-i s/stats.fbs -i s/hit.fbs -i s/base/all.fbs -i s/base/common.fbs"
    + " --drop Hit.meta/Meta.source --drop Results.meta/Search.Meta.took_ms"
  with_tool(() => {
    write_file("s/stats.fbs", `namespace Search; table Meta { took_ms: uint; }`)
    write_file("s/base/common.fbs", `table Meta { source: string; }`)
    write_file("s/base/all.fbs", `include "common.fbs";`)
    write_file(
      "s/hit.fbs",
      `include "base/all.fbs"; namespace Search; table Hit { meta: Meta; site: Site; }`,
    )
    expect run_on(text, sample, options) == printed("""
      1 message, 112 bytes

      bytes      %  payload  table  padding  shared
        112  100.0       17     87        8       0  Results
         72   64.3       13     53        6       0  ├─ Results.hit
         34   30.4        9     23        2       0  │  ├─ Hit.meta
         20   17.9        9      9        2       0  │  │  └─ Meta.source
         22   19.6        4     14        4       0  │  └─ Hit.site
          6    5.4        4      0        2       0  │     └─ Site.rank
         20   17.9        4     14        2       0  └─ Results.meta
          4    3.6        4      0        0       0     └─ Search.Meta.took_ms
          0    0.0                                   (unreachable)

      freed     %  payload  table  padding  by dropping
         20  17.9        9      9        2  Hit.meta/Meta.source
          4   3.6        4      0        0  Results.meta/Search.Meta.took_ms
         24  21.4       13      9        2  (all of these)
      """)
  })
}

test "a layout's strings can have escapes, and single quotes" with scenarios {
  with_results(() => {
    identifier = each(`"RS\x4c\u0054"`, `'RSLT'`)
    write_file("other.fbs", results_layout.replace(`"RSLT"`, identifier))
    expect run_command("other.fbs two") == run_command("r.fbs two")
  })
}

test "a byte that isn't UTF-8 is skipped in a comment, and else refused by line" with scenarios {
  byte: u8 = each(0x80, 0xa9, 0xc3, 0xe9, 0xf0, 0xff)
  with_results(() => {
    write_file("latin1.fbs", concat(["/* ", [byte], "*/ // ", [byte], "\n", results_layout]))
    expect run_command("latin1.fbs two") == run_command("r.fbs two")
    write_file("damaged.fbs", concat([results_layout, [byte]]))
    expect run_command("damaged.fbs two") == refusal(2, "damaged.fbs:5: expected a declaration")

    write_file("top.fbs", `file_identifier "RSLT"; root_type Results;`)
    expect run_command("top.fbs -i latin1.fbs two") == run_command("r.fbs two")
  })
}
