// Reads and writes lengths. A length is a whole number of ticks, so nothing is ever rounded.

// Both a thousandth of a unit and a sixty-fourth are a whole number of ticks.
pub const ticks_per_unit = 8000

// This is far beyond any building, and keeps every sum of lengths well inside an Int.
const max_units = 1_000_000_000
const max_ticks = max_units * ticks_per_unit

pub type Length = Int where -max_ticks <= it <= max_ticks

pub table Units | word: Str | title: Str {
  millimeters   | "mm"      | "millimeters"
  inches        | "in"      | "inches"
}

pub table BadLength | message: Str {
  malformed         | "isn't a number"
  improper          | "isn't a fraction below 1: write one and a half as 1-1/2"
  too_fine          | "is too fine: use up to 3 decimal places, or fractions down to 1/64"
  too_large         | "is too large: the limit is 1,000,000,000"
  too_many_inches   | "has 12 or more inches after its feet"
  not_metric        | "is in feet or inches, but the units are mm"
}

// The word is exactly this length, with any sign, feet and inch mark that it has.
pub spec fn means(word: [u8], units: Units, ticks: Int) -> Bool {
  unsigned = word.strip_prefix("-") else word
  distance = if word.starts_with("-") { -ticks } else { ticks }
  if units is :inches {
    spells_feet_and_inches(unsigned, distance)
  } else {
    spells(unsigned, distance)
  }
}

// If feet are written, they're all the whole feet that the length has.
spec fn spells_feet_and_inches(text: [u8], ticks: Int) -> Bool {
  (feet, some(inches)) = text.cut('\'') else return spells_inches(text, ticks)
  beyond_feet = ticks - value_of(feet) * 12 * ticks_per_unit
  is_numeral(feet)
    and beyond_feet < 12 * ticks_per_unit
    and if inches.is_empty() {
      beyond_feet == 0
    } else {
      spells_inches(inches.strip_prefix("-") else inches, beyond_feet)
    }
}

spec fn spells_inches(text: [u8], ticks: Int) -> Bool {
  spells(text.strip_suffix("\"") else text, ticks)
}

// The text is exactly this many ticks, as a person reads 40, 12.5, 3/4 or 1-1/2.
pub spec fn spells(text: [u8], ticks: Int) -> Bool {
  if text.cut('.') is (whole, some(places)) {
    is_numeral(whole) and spells_places(places, ticks - value_of(whole) * ticks_per_unit)
  } else if text.cut('-') is (whole, some(fraction)) {
    is_numeral(whole) and spells_fraction(fraction, ticks - value_of(whole) * ticks_per_unit)
  } else if text.has('/') {
    spells_fraction(text, ticks)
  } else {
    is_numeral(text) and ticks == value_of(text) * ticks_per_unit
  }
}

spec fn spells_places(places: [u8], ticks: Int) -> Bool {
  is_numeral(places) and ticks * 10.power(places.size) == value_of(places) * ticks_per_unit
}

spec fn spells_fraction(text: [u8], ticks: Int) -> Bool {
  text.cut('/') is (above, some(below))
    and is_numeral(above)
    and is_numeral(below)
    and value_of(above) < value_of(below)
    and ticks * value_of(below) == value_of(above) * ticks_per_unit
}

spec fn is_numeral(text: [u8]) -> Bool {
  text.size > 0 and every byte in text { '0' <= byte <= '9' }
}

spec fn value_of(numeral: [u8]) -> Int { value_of_digits(numeral, 10) }

// Reads 40, -12.5, 3/4 or 1-1/2. In inches it also reads 6", 8' and 8'6-1/2".
pub fn read(word: Str, units: Units) -> Length {
  claim if succeeds { means(word, units, result) }

  unsigned = word.trim_prefix("-")
  ticks = match units {
    :inches => read_feet_and_inches(unsigned)
    :millimeters if unsigned.has('\'') or unsigned.has('"') => fail BadLength.not_metric
    :millimeters => read_number(unsigned)
  }

  Length.of(if word.starts_with("-") { -ticks } else { ticks }) else fail BadLength.too_large
}

fn read_feet_and_inches(word: Str) -> Int {
  claim if succeeds { spells_feet_and_inches(word, result) }

  (feet, some(inches)) = word.cut('\'') else return read_number(word.trim_suffix("\""))
  ticks = read_digits(feet) * 12 * ticks_per_unit
  if inches.is_empty() { return ticks }

  // Drawings put a hyphen after the feet, as in 8'-6". It isn't a minus sign.
  beyond_feet = read_number(inches.trim_prefix("-").trim_suffix("\""))
  if beyond_feet >= 12 * ticks_per_unit { fail BadLength.too_many_inches }
  ticks + beyond_feet
}

fn read_number(word: Str) -> Int {
  claim if succeeds { spells(word, result) }

  if word.cut('.') is (whole, some(places)) {
    return read_digits(whole) * ticks_per_unit + read_decimal_places(places)
  }

  if word.cut('-') is (whole, some(fraction)) {
    return read_digits(whole) * ticks_per_unit + read_fraction(fraction)
  }

  if word.has('/') { read_fraction(word) } else { read_digits(word) * ticks_per_unit }
}

fn read_decimal_places(places: Str) -> Int {
  claim if succeeds { spells_places(places, result) }

  if not is_digits(places) { fail BadLength.malformed }

  // A tick is 0.000125, so no length needs more than six places.
  if places.bytes.last_items(max(places.size - 6, 0)).any(digit => digit != '0') {
    fail BadLength.too_fine
  }

  millionths = places.first_bytes(6).pad_end(6, '0')
  ticks = exact_ticks(read_digits(millionths), 1_000_000)
  prove places.char_count() == places.size
  prove millionths.size == 6 and 10.power(6) == 1_000_000
  prove spells_places(millionths, ticks)
  proof if places.size <= 6 {
    zeros_change_nothing(places, millionths, ticks)
  } else {
    prove millionths == places.bytes[..6]
    zeros_change_nothing(millionths, places, ticks)
  }

  ticks
}

// Decimal places mean the same with zeros after them.
proof fn zeros_change_nothing(places: [u8], padded: [u8], ticks: Int) {
  require is_numeral(places), places.is_prefix_of(padded)
  require every at in places.size..padded.size { padded[at] == '0' }
  decreases padded.size
  claim spells_places(padded, ticks) == spells_places(places, ticks)

  if padded.size > places.size {
    zeros_change_nothing(places, padded[..padded.size - 1], ticks)
  }
}

// The fraction has to be less than 1, since 11/2 is most likely a slip for 1-1/2.
fn read_fraction(word: Str) -> Int {
  claim if succeeds { spells_fraction(word, result) }

  (above, some(below)) = word.cut('/') else fail BadLength.malformed
  numerator = read_digits(above)
  denominator = read_digits(below)
  if numerator >= denominator { fail BadLength.improper }
  exact_ticks(numerator, denominator)
}

fn exact_ticks(numerator: Int, denominator: Int) -> Int {
  require numerator >= 0, denominator > 0
  claim if succeeds { result * denominator == numerator * ticks_per_unit }

  if numerator * ticks_per_unit % denominator != 0 { fail BadLength.too_fine }
  numerator * ticks_per_unit / denominator
}

fn read_digits(digits: Str) -> Int {
  claim if succeeds { is_numeral(digits) and result == value_of(digits) }

  if not is_digits(digits) { fail BadLength.malformed }
  number = digits.to_int() else fail BadLength.too_large
  if number > max_units { fail BadLength.too_large }
  number
}

fn is_digits(text: Str) -> Bool {
  not text.is_empty() and text.bytes.all(byte => byte.is_digit())
}

// Writes a distance exactly. Inches are written as a tape shows them, where that's exact.
pub fn Units.write(self, ticks: Int) -> Text {
  require ticks >= 0
  claim spells(result, ticks)

  whole = ticks / ticks_per_unit
  rest = ticks % ticks_per_unit
  if rest == 0 { return write_digits(whole) }

  common = rest.gcd(ticks_per_unit)
  denominator = ticks_per_unit / common
  if self is :inches and 64 % denominator == 0 {
    fraction = write_fraction(rest, common)
    if whole == 0 { return fraction }
    return "{write_digits(whole)}-{fraction}"
  }

  "{write_digits(whole)}.{write_decimal_places(rest)}"
}

fn write_fraction(ticks: Int, common: Int) -> Text {
  require 0 < ticks < ticks_per_unit, common > 0, ticks % common == 0, ticks_per_unit % common == 0
  claim spells_fraction(result, ticks) and not result.has('.') and not result.has('-')

  above = write_digits(ticks / common)
  below = write_digits(ticks_per_unit / common)
  "{above}/{below}"
}

// This is long division. It ends within six places, since a tick is 0.000125.
fn write_decimal_places(ticks: Int) -> Text {
  require 0 < ticks < ticks_per_unit
  claim spells_places(result, ticks)

  var places = "", rest = ticks
  while rest != 0 {
    invariant 0 <= rest < ticks_per_unit and (rest == ticks or places.size > 0)
    invariant ticks * 10.power(places.size) == value_of(places) * ticks_per_unit + rest

    places.push('0' + u8(rest * 10 / ticks_per_unit))
    rest = rest * 10 % ticks_per_unit
  }

  places
}

fn write_digits(number: Int) -> Text {
  require number >= 0
  claim is_numeral(result) and value_of(result) == number

  "{number}"
}
