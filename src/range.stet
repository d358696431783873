// The true values that a rounded number could stand for, and arithmetic on them.
part range_lemmas

import ./fraction { Fraction }
import ./ratio { Ratio }

// Both ends are included.
pub type Range { pub readonly low: Fraction, pub readonly high: Fraction }
  claim @low.value().is_at_most(@high.value())

pub spec fn Range.holds(self, x: Ratio) -> Bool {
  @low.value().is_at_most(x) and x.is_at_most(@high.value())
}

pub proof fn Range.holds_equal(self, x: Ratio, y: Ratio) {
  claim if @holds(x) and x.equals(y) { @holds(y) }
}

pub fn Range.exactly(number: Fraction) -> Range {
  claim every x: Ratio { result.holds(x) == x.equals(number.value()) }
  claim result.is_centered_on(number.value())

  Range { low: number, high: number }
}

// The values that `number` could have had before it was rounded to the nearest `step`.
pub fn Range.rounded(number: Fraction, step: Fraction) -> Range {
  require step.sign() >= 0
  spec half = step.value().times(Ratio { top: 1, bottom: 2 })
  claim result.low.value().equals(number.value().plus(half.negated()))
  claim result.high.value().equals(number.value().plus(half))

  half_step = step.times(Fraction.one_over(2))
  Range { low: number.minus(half_step), high: number.plus(half_step) }
}

pub spec fn Range.is_centered_on(self, x: Ratio) -> Bool {
  x.equals(@low.value().plus(@high.value()).times(Ratio { top: 1, bottom: 2 }))
}

// So a figure's range is enough to tell what was submitted.
pub proof fn rounding_is_centered(number: Fraction, step: Fraction) {
  require step.sign() >= 0
  claim if Range.rounded(number, step) returns range { range.is_centered_on(number.value()) }

  half = step.value().times(Ratio { top: 1, bottom: 2 })
  if Range.rounded(number, step) returns range { ends_are_centered(range, number.value(), half) }
}

pub fn Range.middle(self) -> Fraction {
  claim @is_centered_on(result.value())

  @low.plus(@high).times(Fraction.one_over(2))
}

// It holds just one number.
pub spec fn Range.is_exact(self) -> Bool {
  every x: Ratio, y: Ratio {
    if @holds(x) and @holds(y) { x.equals(y) }
  }
}

pub spec fn Range.has_ends_of(self, other: Range) -> Bool {
  @low.value().equals(other.low.value()) and @high.value().equals(other.high.value())
}

pub fn Range.is_same(self, other: Range) -> Bool {
  claim result == @has_ends_of(other)

  @low.compare(other.low) == 0 and @high.compare(other.high) == 0
}

pub fn Range.negated(self) -> Range {
  claim every x: Ratio {
    if @holds(x) { result.holds(x.negated()) }
  }

  claim every z: Ratio {
    if result.holds(z) { @holds(z.negated()) }
  }

  Range { low: @high.negated(), high: @low.negated() }
}

pub fn Range.absolute(self) -> Range {
  claim every x: Ratio {
    if @holds(x) { result.holds(x.absolute()) }
  }

  claim every z: Ratio {
    if result.holds(z) { z.top >= 0 and (@holds(z) or @holds(z.negated())) }
  }

  Range { low: @low.max(@high.negated()).max(Fraction.whole(0)), high: @high.max(@low.negated()) }
}

// Returns none if the range holds zero, since the reciprocals then have no bound.
pub fn Range.reciprocal(self) -> Range? {
  claim (result is none) == @holds(Ratio { top: 0, bottom: 1 })
  claim every x: Ratio {
    if @holds(x) and result is some(range) { x.reciprocal() is some(y) and range.holds(y) }
  }

  claim every z: Ratio {
    if result is some(range) and range.holds(z) { z.reciprocal() is some(x) and @holds(x) }
  }

  if @low.sign() <= 0 and @high.sign() >= 0 { return none }
  Range { low: @high.reciprocal(), high: @low.reciprocal() }
}

pub fn Range.plus(self, other: Range) -> Range {
  claim every x: Ratio, y: Ratio {
    if @holds(x) and other.holds(y) { result.holds(x.plus(y)) }
  } by {
    sums_keep_order(@low.value(), x, other.low.value(), y, result.low.value(), x.plus(y))
    sums_keep_order(x, @high.value(), y, other.high.value(), x.plus(y), result.high.value())
  }

  claim every z: Ratio {
    if result.holds(z) {
      any x: Ratio, y: Ratio { @holds(x) and other.holds(y) and x.plus(y).equals(z) }
    }
  } by {
    ratio.order_is_transitive(@low.value().plus(other.low.value()), result.low.value(), z)
    sum_is_reached(self, other, z)
  }

  low = @low.plus(other.low)
  high = @high.plus(other.high)
  proof sums_keep_order(
    @low.value(),
    @high.value(),
    other.low.value(),
    other.high.value(),
    low.value(),
    high.value(),
  )
  Range { low, high }
}

pub spec fn is_product(z: Ratio, a: Range, b: Range) -> Bool {
  any x: Ratio, y: Ratio { a.holds(x) and b.holds(y) and x.times(y).equals(z) }
}

pub fn Range.times(self, other: Range) -> Range {
  claim every x: Ratio, y: Ratio {
    if @holds(x) and other.holds(y) { result.holds(x.times(y)) }
  } by {
    product_is_between(x, y, other)
    hull_holds_between(
      @scaled(other.low),
      @scaled(other.high),
      result,
      x.times(other.low.value()),
      x.times(other.high.value()),
      x.times(y),
    )
  }

  claim every z: Ratio {
    if result.holds(z) { is_product(z, self, other) }
  } by {
    product_is_reached(self, other, z)
  }

  by_low = @scaled(other.low)
  by_high = @scaled(other.high)
  Range { low: by_low.low.min(by_high.low), high: by_low.high.max(by_high.high) }
}

fn Range.scaled(self, factor: Fraction) -> Range {
  claim every x: Ratio {
    if @holds(x) { result.holds(x.times(factor.value())) }
  } by {
    ratio.scaling_keeps_or_reverses_order(@low.value(), x, factor.value())
    ratio.scaling_keeps_or_reverses_order(x, @high.value(), factor.value())
  }

  proof ratio.scaling_keeps_or_reverses_order(@low.value(), @high.value(), factor.value())
  if factor.sign() >= 0 {
    Range { low: @low.times(factor), high: @high.times(factor) }
  } else {
    Range { low: @high.times(factor), high: @low.times(factor) }
  }
}

pub fn Range.min(self, other: Range) -> Range {
  claim every x: Ratio, y: Ratio {
    if @holds(x) and other.holds(y) { result.holds(x.min(y)) }
  }

  claim every z: Ratio {
    if result.holds(z) {
      (@holds(z) and z.is_at_most(other.high.value()))
        or (other.holds(z) and z.is_at_most(@high.value()))
    }
  }

  Range { low: @low.min(other.low), high: @high.min(other.high) }
}

pub fn Range.max(self, other: Range) -> Range {
  claim every x: Ratio, y: Ratio {
    if @holds(x) and other.holds(y) { result.holds(x.max(y)) }
  }

  claim every z: Ratio {
    if result.holds(z) {
      (@holds(z) and other.low.value().is_at_most(z))
        or (other.holds(z) and @low.value().is_at_most(z))
    }
  }

  Range { low: @low.max(other.low), high: @high.max(other.high) }
}

// The distance between the nearest values of two ranges, which is 0 if they overlap.
pub fn Range.gap(self, other: Range) -> Fraction {
  @low.minus(other.high).max(other.low.minus(@high)).max(Fraction.whole(0))
}

pub fn Range.text(self) -> Text {
  if @low.compare(@high) == 0 { "exactly {@low.text()}" } else { "{@low.text()} to {@high.text()}" }
}

// A symbol comes before any that it starts with, so that a parser can try them in this order.
pub table Comparison | symbol: Str {
  equal              | "="
  at_most            | "<="
  at_least           | ">="
  below              | "<"
  above              | ">"
}

pub spec fn Comparison.holds(self, x: Ratio, y: Ratio) -> Bool {
  match self {
    :equal => x.equals(y)
    :at_most => x.is_at_most(y)
    :at_least => y.is_at_most(x)
    :below => not y.is_at_most(x)
    :above => not x.is_at_most(y)
  }
}

// For exact ranges, one pair of values speaks for all of them.
pub proof fn Comparison.is_settled_by(self, left: Range, right: Range, x: Ratio, y: Ratio) {
  require left.is_exact(), right.is_exact(), left.holds(x), right.holds(y)
  claim every a: Ratio, b: Ratio {
    if left.holds(a) and right.holds(b) { @holds(a, b) == @holds(x, y) }
  } by {
    ratio.equals_are_alike(a, x, b, y)
  }
}

// Returns whether some value on the left and some value on the right satisfy the comparison.
pub fn Comparison.could_hold(self, left: Range, right: Range) -> Bool {
  claim result == any x: Ratio, y: Ratio { left.holds(x) and right.holds(y) and @holds(x, y) }

  match self {
    :equal => left.low.compare(right.high) <= 0 and left.high.compare(right.low) >= 0
    :at_most => left.low.compare(right.high) <= 0
    :at_least => left.high.compare(right.low) >= 0
    :below => left.low.compare(right.high) < 0
    :above => left.high.compare(right.low) > 0
  }
}

// Returns whether some value on the left and some value on the right don't satisfy the comparison.
pub fn Comparison.could_break(self, left: Range, right: Range) -> Bool {
  claim result == any x: Ratio, y: Ratio { left.holds(x) and right.holds(y) and not @holds(x, y) }

  match self {
    :equal => left.low.compare(right.high) < 0 or left.high.compare(right.low) > 0
    :at_most => left.high.compare(right.low) > 0
    :at_least => left.low.compare(right.high) < 0
    :below => left.high.compare(right.low) >= 0
    :above => left.low.compare(right.high) <= 0
  }
}
