test "whole numbers, decimals and fractions" {
  units = each(Units.all)
  expect read("40", units) == 40 * ticks_per_unit
  expect read("-12.5", units) == -100_000
  expect read("0.001", units) == 8
  expect read("2.50000000000000000000000", units) == 20_000
  expect read("3/4", units) == 6000
  expect read("-1-1/64", units) == -8125
}

test "feet and inches" {
  expect read(`8'`, :inches) == 96 * ticks_per_unit
  expect read(`6"`, :inches) == 6 * ticks_per_unit
  expect read(each(`8'6-1/2`, `8'6.5"`, `8'-6-1/2"`), :inches) == 820_000
  expect read(`-1'6"`, :inches) == -18 * ticks_per_unit
  expect read(each(`8'`, `6"`), :millimeters) fails :not_metric
}

test "what isn't a number is refused" {
  word = each("", "-", "--1", "+1", "1.", ".5", "1.2.3", "1,5", "1e3", "1-2", "4mm")
  expect read(word, each(Units.all)) fails :malformed
  expect read(each(`'`, `"`, `8'-`, `8'"`, `1.5'`, `8'6'`, `6""`), :inches) fails :malformed
}

test "a fraction is less than 1" {
  expect read(each("1/0", "11/2", "1-2/2"), each(Units.all)) fails :improper
}

test "a length that would have to be rounded is refused" {
  expect read(each("1/3", "1/128", "0.0001", "1.0000001"), each(Units.all)) fails :too_fine
}

test "the largest length" {
  expect read("1000000000", :millimeters) == max_ticks
  expect read("-1000000000", :millimeters) == -max_ticks
  word = each("1000000000.001", "-1000000001", "99999999999999999999999", `1000000000'`)
  expect read(word, :inches) fails :too_large
}

test "lengths are written as a tape shows them" {
  expect Units.millimeters.write(800_000) == "100"
  expect Units.millimeters.write(12_000) == "1.5"
  expect Units.inches.write(0) == "0"
  expect Units.inches.write(12_000) == "1-1/2"
  expect Units.inches.write(125) == "1/64"
  expect Units.inches.write(8800) == "1.1"
}

test "every part of a unit reads back as it was written" {
  for units in Units.all {
    for ticks in 0..2 * ticks_per_unit { expect read(units.write(ticks), units) == ticks }
  }
}

test "any length reads back as it was written" (length: Length, units: Units) {
  expect read(units.write(length.abs()), units) == length.abs()
}

// The claims say that a length which is accepted is right. These say which ones are accepted.
test "a fraction is accepted just when it's a whole number of ticks" {
  for below in 1..=200 {
    for above in 0..below {
      if above * 8000 % below == 0 {
        expect read("{above}/{below}", :millimeters) == above * 8000 / below
        expect read("-2'3-{above}/{below}\"", :inches) == -27 * 8000 - above * 8000 / below
      } else {
        expect read("{above}/{below}", :millimeters) fails :too_fine
        expect read("-2'3-{above}/{below}\"", :inches) fails :too_fine
      }
    }
  }
}

test "so is a decimal" {
  for millionths in 0..1_000_000 by 25 {
    word = "7.{millionths.zero_pad(6)}"
    if millionths % 125 == 0 {
      expect read(word, :millimeters) == 7 * 8000 + millionths / 125
    } else {
      expect read(word, :millimeters) fails :too_fine
    }
  }
}

test "inches after feet are accepted just when they're less than 12, however they're written" {
  (sign, direction) = each(("", 1), ("-", -1))
  (part, part_ticks) = each(("", 0), (".0", 0), (".999875", 7999), ("-63/64", 7875))
  feet = each(0, 8)
  hyphen = each("", "-")
  mark = each("", "\"")
  for inches in 0..=200 {
    word = "{sign}{feet}'{hyphen}{inches}{part}{mark}"
    ticks = inches * 8000 + part_ticks
    if inches < 12 {
      expect read(word, :inches) == direction * (feet * 96_000 + ticks)
    } else {
      expect read(word, :inches) fails :too_many_inches
    }

    expect read(word, :millimeters) fails :not_metric
    expect read("{sign}{inches}{part}{mark}", :inches) == direction * ticks
  }
}

test "64ths of an inch are written in lowest terms, and all else as the shortest decimal" {
  for ticks in 1..8000 {
    decimal = "5.{(ticks * 125).zero_pad(6)}".without_trailing_zeros()
    expect Units.millimeters.write(5 * 8000 + ticks) == decimal
    below = [2, 4, 8, 16, 32, 64].first_where(parts => ticks * parts % 8000 == 0)
    expect Units.inches.write(5 * 8000 + ticks)
      == if below is some(parts) { "5-{ticks * parts / 8000}/{parts}" } else { decimal }
  }
}
