import codec
import ./layout { Layout }
import ./reader { Framing }
import ./schema { Schema }
import ./survey { Survey }

pub fn layout_of(text: Str, included: [Str] = []) -> Layout {
  var source = Schema {}
  for other in included { source.add_file("included.fbs", other) }
  layout_file = source.add_file("a.fbs", text)
  Layout(source, layout_file)
}

pub fn survey_of(
  take layout: Layout,
  messages: [List<u8>],
  dropped: [Text] = [],
  framing: Framing = :size_prefixed,
  is_counting: Bool = false,
) -> Survey {
  var survey = Survey(layout, dropped, is_counting)
  for bytes in messages { survey.add(bytes, framing) }
  survey
}

pub fn hex(lines: [Str]) -> List<u8> {
  codec.from_hex(lines.join("").replace(" ", "")) else panic("bad hex in a test")
}

// Each patch is a place, and the hex to write there.
pub fn patched(take bytes: List<u8>, patches: [(Int, Str)]) -> List<u8> {
  for (at, patch) in patches {
    for i, byte in hex([patch]) { bytes[at + i] = byte }
  }

  bytes
}

pub const results_layout: Str = embed "../test/layouts/results.fbs"

// Two hits with their own titles, which share a vtable, and share "en" with the root.
pub fn results_message() -> List<u8> {
  hex([
    "70000000 10000000 52534c54",            // 0: the size, the root's offset and "RSLT"
    "0800 0c00 0400 0800",                   // 12: the vtable of Results
    "08000000 08000000 50000000",            // 20: Results, with hits and language
    "02000000 14000000 20000000",            // 32: [Hit]
    "0000 0a00 1000 0400 0800 0c00",         // 44: padding, and at 46 the vtable of Hit
    "0a000000 1c000000 2c000000 07 000000",  // 56: Hit, with title, language and rank
    "1a000000 18000000 1c000000 09 000000",  // 72: Hit
    "05000000 6669727374 00 0000",           // 88: "first"
    "03000000 74776f 00",                    // 100: "two"
    "02000000 656e 00 00",                   // 108: "en"
  ])
}
