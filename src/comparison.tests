import ./designs { Design, random_design, shop_design }
import ./helpers { hex, layout_of, survey_of }
import ./model { expected_comparison, parse_comparison }
import ./samples { random_sample }

fn counted(layout_text: Str, messages: [List<u8>], dropped: [Text] = []) -> Survey {
  survey_of(layout_of(layout_text), messages, dropped, is_counting: true)
}

fn check_comparison(design: Design, dropped: [Text], seeds: [u16], cut: u8) {
  samples = seeds.map(seed => random_sample(design, seed, is_bare: false))
  messages = samples.map(sample => sample.bytes)
  at = 1 + Int(cut) % (seeds.size - 1)
  before = counted(design.schema(), messages[..at], dropped)
  now = counted(design.schema(), messages[at..], dropped)
  expect parse_comparison(text(before, now))
    == expected_comparison(design, samples[..at], samples[at..], dropped)
}

test "a comparison matches a slow model" (seeds: [u16; 3], cut: u8, choices: List<u8>) {
  design = shop_design()
  check_comparison(design, design.chosen_fields(choices.first_items(3)), seeds, cut)
}

test "a comparison matches a slow model on any layout" (
  design_seed: u16,
  seeds: [u16; 5],
  cut: u8,
  choices: List<u8>,
) {
  design = random_design(design_seed)
  check_comparison(design, design.chosen_fields(choices.first_items(3)), seeds, cut)
}

test "a comparison with pairs matches a slow model" (design_seed: u16, seeds: [u16; 3], cut: u8) {
  design = random_design(design_seed)
  check_comparison(design, design.random_drops(design_seed), seeds, cut)
}

fn tables(before: Survey, now: Survey) -> List<Text> {
  text(before, now).lines()[3..].map(line => copy line)
}

test "repeating a sample or reordering its messages changes only its heading" (
  design_seed: u16,
  seeds: [u16; 5],
) {
  design = random_design(design_seed)
  (schema, dropped) = (design.schema(), design.field_names())
  messages = seeds.map(seed => random_sample(design, seed, is_bare: false).bytes)
  [a, b, c, d, e] = messages else panic("each seed gives a message")
  expect tables(counted(schema, [a, b], dropped), counted(schema, [c, d, e], dropped)) == tables(
    counted(schema, [b, a, a, b, b, a], dropped),
    counted(schema, [e, d, c, c, d, e], dropped),
  )
}

test "two rows with one label stay apart, in the layout's order if their changes tie" {
  layout_text = """
    table T \{ a: [ubyte]; b: [ubyte]; c: [ubyte] (force_align: 8); d: [ubyte] (force_align: 8); }
    root_type T;
    """

  plain = hex([
    "24000000 10000000 0c00 0c00 0400 0800 0000 0000 0c000000 08000000 04000000 04000000 61616161",
  ])

  aligned = hex([
    "28000000 10000000 0c00 0c00 0000 0000 0400 0800 0c000000 08000000 04000000",
    "08000000 61616161 61616161",
  ])

  survey = counted(layout_text, each([plain, aligned], [aligned, plain]))
  expect tables(survey, survey)[2..4]
    == ["   4.0   4.0     0.0  ├─ (shared [ubyte])", "   6.0   6.0     0.0  ├─ (shared [ubyte])"]
  expect own_cells(survey, "(shared [ubyte])") == "10.0 10.0 0.0 0.0 0.0 1.00 1.00"
}

// Returns the figures in a name's line of own bytes, when a sample is compared with itself.
fn own_cells(survey: Survey, name: Str) -> Text {
  output = text(survey, survey)
  line = output.lines().last_where(found => found.ends_with("  {name}")) else panic("no such line")
  line.trim_suffix(name).words().list().join(" ")
}

test "a union counts once, whether a table has its tag, its offset or both" {
  entries = each("0400 0000", "0000 0800", "0400 0800")
  bytes = hex(["18000000 0c000000 0800 0c00 {entries} 08000000 00000000 04000000"])
  survey = counted(`table A {} union U { A } table T { u: U; } root_type T;`, [bytes])
  expect own_cells(survey, "T.u").ends_with(" 1.00 1.00")
}

test "fields whose slots overlap still count, and their bytes are one part" {
  bytes = hex(["14000000 0c000000 0800 0800 0400 0400 08000000 07000000"])
  survey = counted(`table T { a: int; b: int; } root_type T;`, [bytes])
  expect own_cells(survey, each("T.a", "T.b")) == "0.0 0.0 0.0 0.0 0.0 1.00 1.00"
  expect own_cells(survey, "(overlapping parts)") == "4.0 4.0 0.0 0.0 0.0 1.00 1.00"
}
