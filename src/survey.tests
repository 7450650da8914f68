// Compares the printed report with a slow model, which works from the pieces that were written.
import ./designs { Design, random_design, shop_design }
import ./helpers { hex, layout_of, survey_of }
import ./message { Damage }
import ./model { Line, expected_lines, parse_report }
import ./report
import ./samples { random_sample }

fn check_report(design: Design, dropped: [Text], seeds: [u16], framing: Framing) {
  samples = seeds.map(seed => random_sample(design, seed, is_bare: framing is :bare))
  messages = samples.map(sample => sample.bytes)
  survey = survey_of(layout_of(design.schema()), messages, dropped, framing)
  expect parse_report(report.text(survey)) == expected_lines(design, samples, dropped)
}

test "the report matches a slow model" (seeds: [u16; 2], choices: List<u8>, framing: Framing) {
  design = shop_design()
  check_report(design, design.chosen_fields(choices.first_items(4)), seeds, framing)
}

test "the report matches a slow model on any layout" (
  design_seed: u16,
  seeds: [u16; 3],
  choices: List<u8>,
  framing: Framing,
) {
  design = random_design(design_seed)
  check_report(design, design.chosen_fields(choices.first_items(4)), seeds, framing)
}

test "the savings of pairs and fields together match a slow model" (
  design_seed: u16,
  drop_seed: u16,
  seeds: [u16; 2],
  framing: Framing,
) {
  for design in [shop_design(), random_design(design_seed)] {
    check_report(design, design.random_drops(drop_seed), seeds, framing)
  }
}

test "the random samples have the rows that are hardest to get right" {
  var labels = Set<Text>()
  for seed in 0..120 {
    design = random_design(u64(seed))
    sample = random_sample(design, u64(seed), is_bare: false)
    for Line { path, .. } in expected_lines(design, [sample], []) { labels.add(path.join("/")) }
  }

  expect labels.any(path => path.contains("/(overlapping parts)"))
  expect labels.any(path => path.count("(shared T") == 2)
  expect labels.any(path => path.count("(shared [T") == 2)
  expect labels.any(path => path.count("(shared nested T") == 2)
}

fn check_refused_or_adds_up(take layout: Layout, bytes: [u8], framing: Framing) {
  dropped = layout.fields.first_items(2).map(field => field.name)
  var survey = Survey(layout, dropped)
  survey.add(bytes, framing) catch _ {
    expect survey.tree.input_size == 0
    return
  }

  lines = parse_report(report.text(survey))
  expect lines.all(line => line.numbers.all(number => number >= 0))
  expect lines.filter(line => line.path.size == 1)[..2].sum(line => line.numbers[0]) == bytes.size
}

test "a message with any bytes changed is refused, or still adds up" (
  seed: u8,
  changes: List<(u16, u8)>,
  framing: Framing,
) {
  for design in [shop_design(), random_design(seed)] {
    var bytes = random_sample(design, seed, is_bare: framing is :bare).bytes
    for (at, byte) in changes.first_items(3) { bytes[Int(at) % bytes.size] = byte }
    check_refused_or_adds_up(layout_of(design.schema()), bytes, framing)
  }
}

// Returns where a message is damaged, or else its report.
type Outcome = damaged(at: Int) | report(List<Line>)

fn outcome_of(take layout: Layout, take bytes: List<u8>, dropped: [Text]) -> Outcome {
  survey = survey_of(layout, [bytes], dropped) catch Damage(damage) { return :damaged(damage.at) }

  :report(parse_report(report.text(survey)))
}

// An Outer is these bytes and then its vector.
const outer_layout = `table Outer { inner: [ubyte] (nested_flatbuffer: "T0"); } root_type Outer;`

fn outer_head() -> List<u8> {
  hex(["00000000 0c000000 0600 0800 0400 0000 08000000 04000000"])
}

test "a message with any bytes changed is read or refused when it's nested, just as it is alone" (
  seed: u8,
  changes: List<(u16, u8)>,
) {
  design = random_design(seed)
  var inner = random_sample(design, seed, is_bare: false).bytes
  for (at, byte) in changes.first_items(2) { inner[4 + Int(at) % (inner.size - 4)] = byte }

  // Whatever leaves the vector at its end finds more bytes that look like its own.
  head = outer_head()
  dropped = design.field_names()
  nested = outcome_of(layout_of(outer_layout, [design.schema()]), head + inner + inner, dropped)
  match outcome_of(layout_of(design.schema()), inner, dropped) {
    :damaged(at) => expect nested == :damaged(head.size + at)
    :report(alone) => {
      var lines = List<Line>()
      for Line { path, numbers } in alone[1..] {
        lines.push(match path {
          ["(unreachable)"] => Line { path, numbers: [numbers[0] + inner.size] }
          ["T0", ..] => Line { path: ["Outer", "Outer.inner"] + path[1..], numbers }
          else => Line { path, numbers }
        })
      }

      expect nested is :report(found) and found[2..] == lines
    }
  }
}

test "dropping a nested message frees its offset and its whole vector, whatever is in it" (
  seed: u16,
  changes: List<(u16, u8)>,
) {
  design = random_design(seed)
  var inner = random_sample(design, seed, is_bare: false).bytes
  for (at, byte) in changes.first_items(2) { inner[4 + Int(at) % (inner.size - 4)] = byte }

  // Dropping the fields inside it too frees no byte twice, and what follows it is never freed.
  dropped = design.field_names() + ["Outer.inner"]
  outer = layout_of(outer_layout, [design.schema()])
  bytes = outer_head() + inner + "junk".bytes
  survey = survey_of(outer, [bytes], dropped) catch Damage(_) { return }
  for each_removal in survey.removals.last_items(2) {
    expect each_removal.freed.total() == 4 + inner.size
  }
}

test "a message that's read with the wrong layout is refused, or still adds up" (seeds: [u16; 2]) {
  bytes = random_sample(random_design(seeds[0]), seeds[0], is_bare: true).bytes
  check_refused_or_adds_up(layout_of(random_design(seeds[1]).schema()), bytes, :bare)
}

test "a layout with any word changed is refused with a place, or can be used" (
  seed: u8,
  changed: u8,
  source: u8,
) {
  design = random_design(seed)
  var words = design.schema().replace(";", " ; ").words().map(word => copy word)
  words[Int(changed) % words.size] = words[Int(source) % words.size]
  changed_layout = layout_of(words.join(" ")) catch e {
    expect "{e}".starts_with("a.fbs:1: ") or "{e}" == "the layout has no root_type"
    return
  }

  check_refused_or_adds_up(changed_layout, random_sample(design, seed, is_bare: true).bytes, :bare)
}

// A vector of unions has a union's two ids, so one can take the other's place in a layout.
test "vectors of unions change nothing for a message that has none, and refuse any other" (
  seeds: [u16; 2],
  framing: Framing,
) {
  for design in [shop_design(), random_design(seeds[0])] {
    sample = random_sample(design, seeds[1], is_bare: framing is :bare)
    dropped = design.field_names()
    lines = expected_lines(design, [sample], dropped)
    unions = design.tables.flat_map(owner => {
      owner.fields
        .filter(field => field.type_name == "Extra")
        .map(field => "{owner.name}.{field.name}")
    })

    used = unions.filter(name => lines.any(line => line.path[1..].has(name)))
    changed = layout_of(design.schema().replace(": Extra;", ": [Extra];"))
    survey = survey_of(changed, [sample.bytes], dropped, framing) catch Damage(damage) {
      (name, problem) = damage.problem.cut(' ')
      expect used.has(name) and problem == "is present, but vectors of unions aren't supported"
      continue
    }

    expect used.is_empty() and parse_report(report.text(survey)) == lines
  }
}
