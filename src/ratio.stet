// Rational numbers for claims. They're the true values that the ranges are proved to hold, and
// none of this is built into the program.

pub spec data Ratio { top: Int, bottom: Int } where bottom > 0

pub spec fn Ratio.is_at_most(self, other: Ratio) -> Bool {
  @top * other.bottom <= other.top * @bottom
}

pub spec fn Ratio.equals(self, other: Ratio) -> Bool { @top * other.bottom == other.top * @bottom }

pub spec fn Ratio.negated(self) -> Ratio { Ratio { top: -@top, bottom: @bottom } }

pub spec fn Ratio.absolute(self) -> Ratio {
  if @top < 0 { @negated() } else { self }
}

pub spec fn Ratio.plus(self, other: Ratio) -> Ratio {
  Ratio { top: @top * other.bottom + other.top * @bottom, bottom: @bottom * other.bottom }
}

pub spec fn Ratio.times(self, other: Ratio) -> Ratio {
  Ratio { top: @top * other.top, bottom: @bottom * other.bottom }
}

// Zero has no reciprocal.
pub spec fn Ratio.reciprocal(self) -> Ratio? {
  if @top == 0 { return none }
  if @top > 0 {
    Ratio { top: @bottom, bottom: @top }
  } else {
    Ratio { top: -@bottom, bottom: -@top }
  }
}

pub spec fn Ratio.min(self, other: Ratio) -> Ratio {
  if @is_at_most(other) { self } else { other }
}

pub spec fn Ratio.max(self, other: Ratio) -> Ratio {
  if other.is_at_most(self) { self } else { other }
}

pub proof fn order_is_transitive(a: Ratio, b: Ratio, c: Ratio) {
  claim if a.is_at_most(b) and b.is_at_most(c) { a.is_at_most(c) }
}

pub proof fn sum_keeps_order(a: Ratio, b: Ratio, c: Ratio, d: Ratio) {
  claim if a.is_at_most(b) and c.is_at_most(d) { a.plus(c).is_at_most(b.plus(d)) }
}

pub proof fn scaling_keeps_or_reverses_order(a: Ratio, b: Ratio, factor: Ratio) {
  claim if a.is_at_most(b) and factor.top >= 0 { a.times(factor).is_at_most(b.times(factor)) }
  claim if a.is_at_most(b) and factor.top <= 0 { b.times(factor).is_at_most(a.times(factor)) }

  if a.is_at_most(b) {
    mul_monotonic(a.top * b.bottom, b.top * a.bottom, factor.top.abs() * factor.bottom)
  }
}

pub proof fn equality_is_transitive(a: Ratio, b: Ratio, c: Ratio) {
  claim if a.equals(b) and b.equals(c) { a.equals(c) }
}

// It doesn't matter how each of two numbers is written.
pub proof fn equals_are_alike(a: Ratio, b: Ratio, c: Ratio, d: Ratio) {
  require a.equals(b), c.equals(d)
  claim a.is_at_most(c) == b.is_at_most(d) and c.is_at_most(a) == d.is_at_most(b)
  claim a.plus(c).equals(b.plus(d))
  claim a.times(c).equals(b.times(d))
}
