import ./designs { Design, random_design, shop_design }
import ./helpers { hex, layout_of, survey_of }
import ./samples { random_sample }

// Returns what each name frees, and then what they all do.
fn savings(design: Design, seed: u64, dropped: [Text]) -> List<Cost> {
  bytes = random_sample(design, seed, is_bare: false).bytes
  survey_of(layout_of(design.schema()), [bytes], dropped).removals.map(removal => removal.freed)
}

test "a pair frees no more than its field, and the same if there's no other way to its table" (
  design_seed: u16,
  seed: u16,
) {
  for design in [shop_design(), random_design(design_seed)] {
    for name in design.field_names() {
      table_name = name.cut('.').0
      pairs = design.holders_of(table_name).map(holder => "{holder}/{name}")
      if pairs.is_empty() { continue }

      everywhere = savings(design, seed, [name])[0]
      by_pair = savings(design, seed, pairs)
      for freed in by_pair {
        expect freed.payload <= everywhere.payload
        expect freed.table <= everywhere.table and freed.padding <= everywhere.padding
      }

      // The last is that of the only pair, or else of them all.
      if table_name != design.tables[0].name { expect by_pair.last() == everywhere }
    }
  }
}

test "a pair is refused just if its first field can't hold the second's table" (seed: u16) {
  design = random_design(seed)
  (made, names, pairs) = (layout_of(design.schema()), design.field_names(), design.pair_names())
  for holder in names {
    for field in names {
      pair = "{holder}/{field}"
      if pairs.has(pair) {
        expect plan(made, [pair]).map(removal => removal.name) == [pair]
      } else {
        expect plan(made, [pair]) fails drops.BadName.not_held(holder, field)
      }
    }
  }
}

test "the random samples have tables that two fields hold" {
  var count = 0
  for seed in 0..100 {
    // Neither pair frees such a table's flag alone.
    dropped: List<Text> = ["Shop.first/Item.flag", "Shop.items/Item.flag"]
    freed = savings(shop_design(), u64(seed), dropped).map(cost => cost.total())
    if freed[0] + freed[1] < freed[2] { count += 1 }
  }

  expect count >= 10
}

test "a vector that nests two kinds of message frees its unreachable bytes once, and only with both" {
  text = `table E {} table F {} root_type T; table T {`
    + `x: [ubyte] (nested_flatbuffer: "E"); y: [ubyte] (nested_flatbuffer: "F"); }`
  bytes = hex([
    "30000000 0c000000 0800 0c00 0400 0800 08000000 08000000 04000000",
    "14000000 08000000 0400 0400 04000000 ffffffff ffffffff",
  ])

  expect survey_of(layout_of(text), [bytes], ["T.x", "T.y"]).removals.map(removal => removal.freed)
    == [Cost { table: 4 }, Cost { table: 4 }, Cost { payload: 8, table: 24 }]
}
