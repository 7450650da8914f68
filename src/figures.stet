// The figures in a comparison, which are exact until they're printed.
import big { Integer }

// A total in each of the two samples.
pub data BeforeAndNow { before: Int = 0, now: Int = 0 }

// How many messages each sample has.
pub type MessageCounts = BeforeAndNow where it.before > 0 and it.now > 0

// It isn't kept in its lowest terms. Its two numbers may be products of several Ints.
pub type Fraction { numerator: Integer, denominator: Integer } where denominator.sign() > 0

pub spec fn Fraction.equals(self, numerator: Int, denominator: Int) -> Bool {
  @numerator.value() * denominator == numerator * @denominator.value()
}

pub spec fn Fraction.is_sum_of(self, a: Fraction, b: Fraction) -> Bool {
  @equals(
    a.numerator.value() * b.denominator.value() + b.numerator.value() * a.denominator.value(),
    a.denominator.value() * b.denominator.value(),
  )
}

// The numerator of now / messages.now - before / messages.before. Every change has the same
// denominator, which is messages.before * messages.now.
pub spec fn growth(before: Int, now: Int, messages: BeforeAndNow) -> Int {
  now * messages.before - before * messages.now
}

pub fn per_message(total: Int, message_count: Int) -> Fraction {
  require message_count > 0
  claim result.equals(total, message_count)

  Fraction { numerator: Integer.from_int(total), denominator: Integer.from_int(message_count) }
}

// Returns the change per message, times both counts of messages. So it sorts as the change does.
pub fn scaled_change(total: BeforeAndNow, messages: MessageCounts) -> i128 {
  claim result == growth(total.before, total.now, messages)

  i128(total.now) * messages.before - i128(total.before) * messages.now
}

pub fn change(total: BeforeAndNow, messages: MessageCounts) -> Fraction {
  claim result.numerator.value() == growth(total.before, total.now, messages)
  claim result.denominator.value() == messages.before * messages.now

  Fraction {
    numerator: Integer.from_i128(scaled_change(total, messages)),
    denominator: Integer.from_int(messages.before).mul_int(messages.now),
  }
}

pub data Split { by_count: Fraction, by_size: Fraction }

// Splits a change in bytes into what the change in count would cost at the old average size, and
// the rest. With no old size to go by, it's all by count.
pub fn split(bytes: BeforeAndNow, count: BeforeAndNow, messages: MessageCounts) -> Split {
  require count.before >= 0
  claim change(bytes, messages).is_sum_of(result.by_count, result.by_size)
  claim if count.before == 0 {
    result.by_size.equals(0, 1)
  } else {
    result.by_count.equals(
      growth(count.before, count.now, messages) * bytes.before,
      messages.before * messages.now * count.before,
    )
  }

  // The count isn't blamed if it's the same per message, and nor is the size if its average is.
  claim if count.before > 0 and growth(count.before, count.now, messages) == 0 {
    result.by_count.equals(0, 1)
  }

  claim if bytes.now * count.before == bytes.before * count.now { result.by_size.equals(0, 1) }

  whole = change(bytes, messages)
  by_count = if count.before == 0 {
    whole
  } else {
    change(count, messages).times(bytes.before, count.before)
  }

  Split { by_count, by_size: whole.minus(by_count) }
}

fn Fraction.times(self, numerator: Int, denominator: Int) -> Fraction {
  require denominator > 0

  Fraction {
    numerator: @numerator.mul_int(numerator),
    denominator: @denominator.mul_int(denominator),
  }
}

fn Fraction.minus(self, other: Fraction) -> Fraction {
  Fraction {
    numerator: @numerator.mul(other.denominator).sub(other.numerator.mul(@denominator)),
    denominator: @denominator.mul(other.denominator),
  }
}

// Returns the number in units of its last place, with halves rounded away from zero.
fn Fraction.rounded(self, units_in_one: Int) -> Integer {
  spec exact = @numerator.value() * units_in_one
  spec whole = @denominator.value()
  claim if exact >= 0 {
    -whole < 2 * (result.value() * whole - exact) <= whole
  } else {
    -whole <= 2 * (result.value() * whole - exact) < whole
  }

  @numerator.mul_int(units_in_one).div_rounded(@denominator, :half_up) else never
}

pub type Places = Int where 1 <= it <= 2

pub fn Fraction.text(self, places: Places) -> Text {
  units = @rounded(10.pow(places))
  digits = units.abs().decimal().pad_start(places + 1, '0')
  point = digits.size - places
  "{if units.negative { "-" } else { "" }}{digits[..point].with_commas()}.{digits[point..]}"
}

// Returns a change to one place, with its sign unless it prints as 0.0.
pub fn Fraction.signed_text(self) -> Text {
  if @rounded(10).sign() > 0 { "+{@text(1)}" } else { @text(1) }
}
