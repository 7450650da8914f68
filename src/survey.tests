// Compares the printed report with a slow model, which works from the pieces that were written.
import ./helpers { layout_of }
import ./model { expected_lines, parse_report }
import ./report
import ./shops { random_shop, shop_layout }

test "the report matches a slow model" (seeds: [u16; 2], choices: List<u8>, framing: Framing) {
  layout = layout_of(shop_layout)
  dropped = choices.first_items(4).map(at => layout.fields[Int(at) % layout.fields.size].name)
  shops = seeds.map(seed => random_shop(seed, is_bare: framing is :bare))
  var survey = Survey(layout, dropped)
  for shop in shops { survey.add(shop.bytes, framing) }
  expect parse_report(report.text(survey)) == expected_lines(shops, dropped)
}

test "a message with any bytes changed is refused, or still adds up" (
  seed: u8,
  changes: List<(u16, u8)>,
  framing: Framing,
) {
  var bytes = random_shop(seed, is_bare: framing is :bare).bytes
  for (at, byte) in changes.first_items(3) { bytes[Int(at) % bytes.size] = byte }
  var survey = Survey(layout_of(shop_layout), ["Shop.items"])
  survey.add(bytes, framing) catch _ {
    expect survey.tree.input_size == 0
    return
  }

  totals = parse_report(report.text(survey)).filter_map(line => {
    if line.path is ["Shop" | "(unreachable)"] { line.numbers[0] } else { none }
  })

  expect totals.sum() == bytes.size
}
