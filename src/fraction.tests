import ./helpers { number }

test "a decimal is read and written exactly" {
  expect number("1200").text() == "1200"
  expect number("-0.50").text() == "-0.5"
  expect number("+007.250").text() == "7.25"
  expect number("-0.0").text() == "0"
  long = "123456789012345678901234567890123456789012345.000000000000000000000000000001"
  expect number(long).text() == long
}

test "only plain decimals are numbers" {
  text = each("", "-", ".", "1.", ".5", "1.2.3", "1,200", "1e3", "--1", "-+1", "+-1", "1.-2", " 1")
  expect parse(text) is none
}

test "the last place counts trailing zeros" {
  expect parse("12.50")?.last_place.text() == "0.01"
  expect parse("1200")?.last_place.text() == "1"
}

test "a decimal that never ends is marked, however small it is" {
  expect number("-3").reciprocal().text() == "-0.333333333333..."
  expect number("30000").reciprocal().text() == "0.0000333333333333..."
  expect number("1000000000000000").times(Fraction.one_over(3)).text() == "333333333333333.3..."
  expect number("3").times(Fraction.one_over(3072)).text() == "0.0009765625"
}

test "the exact text of a decimal that never ends is a ratio" {
  expect number("-0.60").reciprocal().exact_text() == "-5/3"
  expect number("0.80").reciprocal().exact_text() == "1.25"
}

test "arithmetic adds no rounding" {
  expect number("0.1").plus(number("0.2")).compare(number("0.3")) == 0
  expect number("0.1").minus(number("0.25")).text() == "-0.15"
  expect number("7").reciprocal().times(number("7")).text() == "1"
}

test "multiples" {
  expect number("-3000").is_multiple_of(number("1000"))
  expect number("0.15").is_multiple_of(number("0.05"))
  expect not number("1234").is_multiple_of(number("1000"))
}

test "what's written reads back" (units: Int, halvings: u8) {
  fraction = Fraction.whole(units).times(Fraction.one_over(1 << (Int(halvings) % 60)))
  expect number(fraction.text()).compare(fraction) == 0
}
