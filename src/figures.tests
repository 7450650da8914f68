fn change_text(before: (Int, Int), now: (Int, Int)) -> Text {
  change(
    BeforeAndNow { before: before.0, now: now.0 },
    BeforeAndNow { before: before.1, now: now.1 },
  ).signed_text()
}

test "halves are rounded away from zero" {
  expect per_message(1, 4).text(1) == "0.3" and per_message(1, 8).text(2) == "0.13"
  expect per_message(29, 200).text(2) == "0.15"  // As a float, it's just under the half.
  expect change_text((0, 1), (1, 4)) == "+0.3" and change_text((1, 4), (0, 1)) == "-0.3"
}

test "a figure has commas, even where rounding carries into them" {
  expect per_message(19_999, 20).text(1) == "1,000.0"
  expect per_message(1_234_567, 1).text(2) == "1,234,567.00"
  expect change_text((123_456, 1), (0, 1)) == "-123,456.0"
}

test "a change that prints as 0.0 has no sign" {
  expect change_text((0, 1), (1, 21)) == "0.0" and change_text((1, 21), (0, 1)) == "0.0"
  expect change_text((0, 1), (1, 20)) == "+0.1" and change_text((1, 20), (0, 1)) == "-0.1"
}

test "a change is exact for the largest samples" {
  most = Int.max_value()
  expect change_text((most, 1), (0, most)) == "-9,223,372,036,854,775,807.0"

  // One byte in all of these messages decides which way it's rounded.
  many = 400_000_000_000_000_000
  expect change_text((20 * many, many), (20 * many + many / 20, many)) == "+0.1"
  expect change_text((20 * many + 1, many), (20 * many + many / 20, many)) == "0.0"
}

test "a change is split exactly where the products outgrow 128 bits" {
  Split { by_count, by_size } = split(
    BeforeAndNow { before: 9_223_372_036_854_775_807, now: 8_223_372_036_854_775_807 },
    BeforeAndNow { before: 700_000_000_000_000_003, now: 1_000_000_000_000_000_007 },
    BeforeAndNow { before: 1_000_000_000_000_001, now: 600_000_000_000_011 },
  )

  // These are from Python's fractions.
  expect by_count.signed_text() == "+12,737.0" and by_size.signed_text() == "-8,254.8"
}
