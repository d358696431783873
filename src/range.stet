// The true values that a rounded number could stand for, and arithmetic on them.
import ./fraction { Fraction }

// Both ends are included.
pub type Range { pub readonly low: Fraction, pub readonly high: Fraction }

pub fn Range.exactly(number: Fraction) -> Range { Range { low: number, high: number } }

// The values that `number` could have had before it was rounded to the nearest `step`.
pub fn Range.rounded(number: Fraction, step: Fraction) -> Range {
  require step.sign() >= 0

  half_step = step.times(Fraction.one_over(2))
  Range { low: number.minus(half_step), high: number.plus(half_step) }
}

pub fn Range.is_same(self, other: Range) -> Bool {
  @low.compare(other.low) == 0 and @high.compare(other.high) == 0
}

pub fn Range.negated(self) -> Range { Range { low: @high.negated(), high: @low.negated() } }

pub fn Range.absolute(self) -> Range {
  Range { low: @low.max(@high.negated()).max(Fraction.whole(0)), high: @high.max(@low.negated()) }
}

// Returns none if the range holds zero, since the reciprocals then have no bound.
pub fn Range.reciprocal(self) -> Range? {
  if @low.sign() <= 0 and @high.sign() >= 0 { return none }
  Range { low: @high.reciprocal(), high: @low.reciprocal() }
}

pub fn Range.plus(self, other: Range) -> Range {
  Range { low: @low.plus(other.low), high: @high.plus(other.high) }
}

pub fn Range.times(self, other: Range) -> Range {
  by_low = @scaled(other.low)
  by_high = @scaled(other.high)
  Range { low: by_low.low.min(by_high.low), high: by_low.high.max(by_high.high) }
}

fn Range.scaled(self, factor: Fraction) -> Range {
  if factor.sign() >= 0 {
    Range { low: @low.times(factor), high: @high.times(factor) }
  } else {
    Range { low: @high.times(factor), high: @low.times(factor) }
  }
}

pub fn Range.min(self, other: Range) -> Range {
  Range { low: @low.min(other.low), high: @high.min(other.high) }
}

pub fn Range.max(self, other: Range) -> Range {
  Range { low: @low.max(other.low), high: @high.max(other.high) }
}

// The distance between the nearest values of two ranges, which is 0 if they overlap.
pub fn Range.gap(self, other: Range) -> Fraction {
  @low.minus(other.high).max(other.low.minus(@high)).max(Fraction.whole(0))
}

pub fn Range.text(self) -> Text {
  if @low.compare(@high) == 0 { "exactly {@low.text()}" } else { "{@low.text()} to {@high.text()}" }
}

// A symbol comes before any that it starts with, so that a parser can try them in this order.
pub table Comparison | symbol: Str {
  equal              | "="
  at_most            | "<="
  at_least           | ">="
  below              | "<"
  above              | ">"
}

// Returns whether some value on the left and some value on the right satisfy the comparison.
pub fn Comparison.could_hold(self, left: Range, right: Range) -> Bool {
  match self {
    :equal => left.low.compare(right.high) <= 0 and left.high.compare(right.low) >= 0
    :at_most => left.low.compare(right.high) <= 0
    :at_least => left.high.compare(right.low) >= 0
    :below => left.low.compare(right.high) < 0
    :above => left.high.compare(right.low) > 0
  }
}
