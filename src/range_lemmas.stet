// Facts that the claims in range.stet rest on.
part of range

// `Fraction.plus` may write a sum over a smaller denominator than `Ratio.plus` does.
proof fn sums_keep_order(a: Ratio, b: Ratio, c: Ratio, d: Ratio, lower: Ratio, upper: Ratio) {
  require a.is_at_most(b), c.is_at_most(d), lower.equals(a.plus(c)), upper.equals(b.plus(d))
  claim lower.is_at_most(upper)

  // lower = a + c <= b + d = upper
  ratio.sum_keeps_order(a, b, c, d)
}

spec fn is_between(z: Ratio, a: Ratio, b: Ratio) -> Bool {
  (a.is_at_most(z) and z.is_at_most(b)) or (b.is_at_most(z) and z.is_at_most(a))
}

proof fn product_is_between(x: Ratio, y: Ratio, range: Range) {
  require range.holds(y)
  claim is_between(x.times(y), x.times(range.low.value()), x.times(range.high.value()))

  ratio.scaling_keeps_or_reverses_order(range.low.value(), y, x)
  ratio.scaling_keeps_or_reverses_order(y, range.high.value(), x)
}

proof fn hull_holds_between(a: Range, b: Range, hull: Range, x: Ratio, y: Ratio, z: Ratio) {
  require a.holds(x), b.holds(y), is_between(z, x, y)
  require hull.low.value() == a.low.value().min(b.low.value())
  require hull.high.value() == a.high.value().max(b.high.value())
  claim hull.holds(z)

  ratio.order_is_transitive(hull.low.value(), a.low.value(), x)
  ratio.order_is_transitive(hull.low.value(), b.low.value(), y)
  ratio.order_is_transitive(x, a.high.value(), hull.high.value())
  ratio.order_is_transitive(y, b.high.value(), hull.high.value())
  ratio.order_is_transitive(hull.low.value(), x, z)
  ratio.order_is_transitive(hull.low.value(), y, z)
  ratio.order_is_transitive(z, x, hull.high.value())
  ratio.order_is_transitive(z, y, hull.high.value())
}

// Either `a` stays at its low end while `b` makes up the rest, or `b` stays at its high end.
proof fn sum_is_reached(a: Range, b: Range, z: Ratio) {
  require a.low.value().plus(b.low.value()).is_at_most(z),
    z.is_at_most(a.high.value().plus(b.high.value()))
  claim any x: Ratio, y: Ratio { a.holds(x) and b.holds(y) and x.plus(y).equals(z) }

  low = a.low.value()
  high = b.high.value()
  if z.is_at_most(low.plus(high)) {
    y = z.plus(low.negated())
    prove a.holds(low) and b.holds(y) and low.plus(y).equals(z)
  } else {
    x = z.plus(high.negated())
    prove a.holds(x) and b.holds(high) and x.plus(high).equals(z)
  }
}

// Whatever lies between two multiples of `factor` is a multiple of something in between.
proof fn multiple_is_reached(range: Range, factor: Ratio, z: Ratio) {
  require is_between(z, range.low.value().times(factor), range.high.value().times(factor))
  claim any x: Ratio { range.holds(x) and x.times(factor).equals(z) }

  low = range.low.value()
  high = range.high.value()
  ratio.scaling_keeps_or_reverses_order(low, high, factor)
  if factor.reciprocal() is some(inverse) {
    x = z.times(inverse)
    ratio.order_is_transitive(z, low.times(factor), high.times(factor))
    ratio.order_is_transitive(low.times(factor), high.times(factor), z)
    ratio.order_is_transitive(z, high.times(factor), low.times(factor))
    ratio.order_is_transitive(high.times(factor), low.times(factor), z)
    prove x.times(factor).equals(z)
    prove range.holds(x)
  } else {
    prove range.holds(low) and low.times(factor).equals(z)
  }
}

// Walks from corner to corner, moving one factor at a time.
proof fn product_is_reached(a: Range, b: Range, z: Ratio) {
  spec corners = [
    a.low.value().times(b.low.value()),
    a.high.value().times(b.low.value()),
    a.low.value().times(b.high.value()),
    a.high.value().times(b.high.value()),
  ]

  require any corner in corners { corner.is_at_most(z) }
  require any corner in corners { z.is_at_most(corner) }

  claim is_product(z, a, b)

  if is_between(z, corners[0], corners[1]) {
    multiple_is_reached(a, b.low.value(), z)
  } else if is_between(z, corners[2], corners[3]) {
    multiple_is_reached(a, b.high.value(), z)
  } else {
    multiple_is_reached(b, a.low.value(), z)
    prove every y: Ratio { y.times(a.low.value()) == a.low.value().times(y) }
  }
}

proof fn ends_are_centered(range: Range, x: Ratio, reach: Ratio) {
  require range.low.value().equals(x.plus(reach.negated())),
    range.high.value().equals(x.plus(reach))
  claim range.is_centered_on(x)

  // x = ((x - reach) + (x + reach)) / 2 = (low + high) / 2
  half = Ratio { top: 1, bottom: 2 }
  ends = range.low.value().plus(range.high.value())
  twice = x.plus(reach.negated()).plus(x.plus(reach))

  // The ends add up to twice x.
  ratio.equals_are_alike(
    range.low.value(),
    x.plus(reach.negated()),
    range.high.value(),
    x.plus(reach),
  )
  ratio.equals_are_alike(ends, twice, half, half)
  prove x.equals(twice.times(half))
  ratio.equality_is_transitive(x, twice.times(half), ends.times(half))  // So x is half their sum.
}
