// Exact fractions of any size, so that the program adds no rounding of its own.
import big { Integer, Nat }
import system
import ./ratio { Ratio }

// A fraction isn't kept in lowest terms, so use `compare` and not `==`.
pub type Fraction { pub readonly numerator: Integer, pub readonly denominator: Integer }
  claim @denominator.value() > 0

pub spec fn Fraction.value(self) -> Ratio {
  Ratio { top: @numerator.value(), bottom: @denominator.value() }
}

pub fn Fraction.whole(n: Int) -> Fraction {
  claim result.value() == Ratio { top: n, bottom: 1 }

  Fraction { numerator: Integer.from_int(n), denominator: Integer.from_int(1) }
}

pub fn Fraction.one_over(n: Int) -> Fraction {
  require n > 0
  claim result.value() == Ratio { top: 1, bottom: n }

  Fraction { numerator: Integer.from_int(1), denominator: Integer.from_int(n) }
}

fn power_of_ten(exponent: Size) -> Integer { Nat.from_u64(10).pow(exponent).to_integer() }

// A number as it was written. `last_place` is what its last digit counts, such as 0.01 for 12.50.
pub data Written { number: Fraction, last_place: Fraction }

// Reads a plain decimal, such as 1200, +3 or -0.50.
pub fn parse(text: Str) -> Written? {
  is_negative = text.starts_with("-")
  (whole, after_point) = (text.strip_prefix("-") else text.trim_prefix("+")).cut('.')
  if whole.is_empty() or after_point == "" { return none }
  decimals = after_point else ""
  digits = try Nat.parse_decimal("{whole}{decimals}", system.no_limit)
  numerator = Integer.from_sign_and_magnitude(is_negative, digits)
  denominator = power_of_ten(decimals.size)
  Written {
    number: Fraction { numerator, denominator },
    last_place: Fraction { numerator: Integer.from_int(1), denominator },
  }
}

// Returns -1, 0 or 1, as this fraction is less than, equal to or greater than `other`.
pub fn Fraction.compare(self, other: Fraction) -> Int {
  claim (result <= 0) == @value().is_at_most(other.value())
  claim (result >= 0) == other.value().is_at_most(@value())

  @numerator.mul(other.denominator).compare(other.numerator.mul(@denominator))
}

pub fn Fraction.sign(self) -> Int {
  claim result == @value().top.sign()

  @numerator.sign()
}

pub fn Fraction.min(self, other: Fraction) -> Fraction {
  claim result.value() == @value().min(other.value())

  if @compare(other) <= 0 { self } else { other }
}

pub fn Fraction.max(self, other: Fraction) -> Fraction {
  claim result.value() == @value().max(other.value())

  if @compare(other) >= 0 { self } else { other }
}

pub fn Fraction.negated(self) -> Fraction {
  claim result.value() == @value().negated()

  Fraction { numerator: @numerator.neg(), denominator: @denominator }
}

// Adds over the least common denominator, which keeps a long sum of decimals small.
pub fn Fraction.plus(self, other: Fraction) -> Fraction {
  claim result.value().equals(@value().plus(other.value()))

  (own_part, other_part) = without_common_factor(@denominator, other.denominator)
  Fraction {
    numerator: @numerator.mul(other_part).add(other.numerator.mul(own_part)),
    denominator: @denominator.mul(other_part),
  }
}

pub fn Fraction.minus(self, other: Fraction) -> Fraction { @plus(other.negated()) }

pub fn Fraction.times(self, other: Fraction) -> Fraction {
  claim result.value() == @value().times(other.value())

  Fraction {
    numerator: @numerator.mul(other.numerator),
    denominator: @denominator.mul(other.denominator),
  }
}

pub fn Fraction.reciprocal(self) -> Fraction {
  require @sign() != 0
  claim @value().reciprocal() == result.value()

  numerator = if @sign() < 0 { @denominator.neg() } else { @denominator }
  Fraction { numerator, denominator: @numerator.abs() }
}

pub fn Fraction.is_multiple_of(self, step: Fraction) -> Bool {
  exact_quotient(@numerator.mul(step.denominator), step.numerator.mul(@denominator)) is not none
}

fn exact_quotient(dividend: Integer, divisor: Integer) -> Integer? {
  claim if result is some(quotient) { quotient.value() * divisor.value() == dividend.value() }

  division = try dividend.div_rem_floor(divisor)
  if division.remainder.is_zero() { division.quotient } else { none }
}

fn without_common_factor(a: Integer, b: Integer) -> (Integer, Integer) {
  claim result.0.value() * b.value() == result.1.value() * a.value()
  claim if b.value() > 0 { result.1.value() > 0 }

  factor = a.magnitude.gcd(b.magnitude).to_integer()
  (
    exact_quotient(a, factor) else panic("a common divisor divides both numbers"),
    exact_quotient(b, factor) else panic("a common divisor divides both numbers"),
  )
}

// How many significant digits are shown of a decimal that never ends.
const shown_digits = 12

// Returns the whole decimal if it ends, and otherwise its first digits and "...".
pub fn Fraction.text(self) -> Text {
  if @finite_decimal() is some(decimal) { return decimal }

  var places = 1
  while @scaled(places).quotient.decimal().size < shown_digits { places += 1 }
  "{@with_point(@scaled(places).quotient, places)}..."
}

// Returns the whole decimal if it ends, and otherwise a ratio in lowest terms, such as 1/3.
pub fn Fraction.exact_text(self) -> Text {
  if @finite_decimal() is some(decimal) { return decimal }
  (numerator, denominator) = without_common_factor(@numerator, @denominator)
  "{numerator}/{denominator}"
}

fn Fraction.finite_decimal(self) -> Text? {
  // A decimal that ends needs a place for each factor of 2 or 5 in the denominator, at most.
  places = @denominator.magnitude.bit_length()
  division = @scaled(places)
  if not division.remainder.is_zero() { return none }

  var decimal = @with_point(division.quotient, places)
  while decimal.ends_with("0") { _ = decimal.pop() }
  decimal.trim_suffix(".")
}

// Returns the fraction's magnitude, with its decimal point moved `places` to the right.
fn Fraction.scaled(self, places: Size) -> big.Division {
  @numerator.abs().mul(power_of_ten(places)).div_rem_floor(@denominator)
    else panic("a denominator isn't zero")
}

fn Fraction.with_point(self, scaled: Integer, places: Size) -> Text {
  digits = scaled.decimal().pad_start(places + 1, '0')
  point = digits.size - places
  "{if @sign() < 0 { "-" } else { "" }}{digits[..point]}.{digits[point..]}"
}
