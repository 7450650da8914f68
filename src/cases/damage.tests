// Messages that are refused.
import server/scenarios { run_command, write_file }
import /src/helpers { hex, results_message }
import /src/main { freed, printed, refusal, run_on, with_results, with_tool }

test "a damaged stream gets no report" with scenarios {
  with_results(() => {
    var damaged = results_message()
    damaged[24] = 0
    for (second, problem) in [
      (damaged, "byte 140 of the file: an offset points to itself"),
      (copy results_message()[..2], "byte 116 of the file: the input ends inside a message's size"),
      (
        copy results_message()[..50],
        "byte 116 of the file: the message's size is 112, but only 46 bytes follow",
      ),
      ([0, 0, 0, 128], "byte 116 of the file: a message can't be 2 GiB or larger"),
    ] {
      write_file("bad", results_message() + second)
      expect run_command("r.fbs two bad") == refusal(1, "bad: message 2, {problem}")
    }
  })
}

test "a message of another kind gets no report" with scenarios {
  text = `table Results { query: string; } file_identifier "SRCH"; root_type Results;`
  sample = hex([
    "24000000 10000000 53524348 0000 0600 0800 0400 06000000 04000000 04000000 63617473 00000000",
    "28000000 10000000 4c4f4753 0000 0600 0800 0400 06000000 04000000",
    "09000000 6469736b 2066756c 6c000000",
  ])

  problem = `the file identifier is "LOGS", but the layout's is "SRCH"`
  with_tool(() => {
    expect run_on(text, sample)
      == refusal(1, "sample.bin: message 2, byte 48 of the file: {problem}")
  })
}

test "a vector of unions refuses only a message that has it" with scenarios {
  text = """
    table Ad \{}
    union Card \{ Ad }
    table Results \{ cards: [Card]; query: string; }
    file_identifier "SRCH";
    root_type Results;
    """

  without_cards = hex([
    "24000000 10000000 0000 0a00 0800 0000 0000 0400 0a000000 04000000 04000000 63617473 00000000",
  ])

  with_cards = hex([
    "48000000 14000000 53524348 0000 0a00 1000 0400 0800 0c00",
    "0a000000 28000000 14000000 04000000 04000000 63617473 00000000",
    "01000000 08000000 0400 0400 04000000 01000000 01000000",
  ])

  problem = "Results.cards is present, but vectors of unions aren't supported"
  with_tool(() => {
    expect run_on(text, without_cards) == printed("""
      1 message, 40 bytes

      bytes      %  payload  table  padding  shared
         40  100.0        4     31        5       0  Results
         16   40.0        4      9        3       0  └─ Results.query
          0    0.0                                   (unreachable)
      """)

    expect run_on(text, without_cards, "--drop Results.cards").stdout.lines().last()
      == "    0  0.0        0      0        0  Results.cards"
    expect freed(
      run_on(text.replace("Ad \{}", "Ad \{ id: int; }"), without_cards, "-d Results.cards/Ad.id")
    ) == [0]
    expect run_on(text, with_cards)
      == refusal(1, "sample.bin: message 1, byte 24 of the file: {problem}")
  })
}

test "a baseline in which a field was narrower gets no report" with scenarios {
  text = `table Hit { id: ulong; rank: uint; title: string; } root_type Hit;`
  before = hex([
    "2c000000 10000000 00000a00 10000400 08000c00 0a000000 07000000 01000000 04000000 05000000",
    "68656c6c 6f000000",
  ])

  now = hex([
    "34000000 10000000 00000a00 18000c00 04000800 0a000000 01000000 10000000 07000000 00000000",
    "00000000 05000000 68656c6c 6f000000",
  ])

  with_tool(() => {
    write_file("old.bin", before)
    expect run_on(text, now, "-b old.bin")
      == refusal(1, "old.bin: message 1, byte 28 of the file: Hit.id and Hit.rank overlap")
  })
}

test "a union's tag may not be inside its offset" with scenarios {
  text = """
    table Ad \{}
    union Card \{ Ad }
    table Hit \{ card: Card; }
    root_type Hit;
    """

  sample = hex(["1c000000 0c000000 08000800 07000400 08000000 08000001 04000400 04000000"])

  problem = "Hit.card's offset and Hit.card's tag overlap"
  with_tool(() => {
    expect run_on(text, sample)
      == refusal(1, "sample.bin: message 1, byte 23 of the file: {problem}")
  })
}

test "a later message with a field that the layout lacks stops the run" with scenarios {
  text = """
    table Hit \{ id: uint; }
    root_type Hit;
    """

  sample = hex([
    "14000000 0c000000 00000600 08000400 06000000 01000000 24000000 0c000000 08000c00 04000800",
    "08000000 02000000 04000000 04000000 68617473 00000000",
  ])

  problem = "Hit has a field with id 1, which the layout lacks"
  with_tool(() => {
    expect run_on(text, sample)
      == refusal(1, "sample.bin: message 2, byte 40 of the file: {problem}")
  })
}

// Each level has the next as a nested message and as plain bytes. The innermost has just the bytes.
fn boxes(depth: Int, innermost_size: Int) -> List<u8> {
  var bytes = List<u8>()
  bytes.put_le32(u32(innermost_size))
  bytes.grow_by(innermost_size, 'x')
  for level in 0..=depth {
    inner_entry = if level == 0 { "0000" } else { "0400" }
    head = hex(["00000000 0c000000 0800 0c00 {inner_entry} 0800 08000000 08000000 04000000"])
    bytes = head + bytes
    bytes.store_le32(0, u32(bytes.size - 4))
  }

  bytes
}

test "levels that are also read as plain bytes are refused sooner if the innermost is large"
    with scenarios {
  text = `table Box { inner: [ubyte] (nested_flatbuffer: "Box"); raw: [ubyte]; } root_type Box;`
  (innermost_size, refused_depth) = each((10_000, 8), (0, 14))
  with_tool(() => {
    expect run_on(text, boxes(refused_depth - 1, innermost_size)).exit_code == 0
    result = run_on(text, boxes(refused_depth, innermost_size))
    expect result.exit_code == 1
      and result.stderr.ends_with(": parts overlap to over 8 times the message's size\n")
  })
}
