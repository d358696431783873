// Facts that the claims in range.stet rest on.
part of range

// `Fraction.plus` may write a sum over a smaller denominator than `Ratio.plus` does.
proof fn sums_keep_order(a: Ratio, b: Ratio, c: Ratio, d: Ratio, lower: Ratio, upper: Ratio) {
  require a.is_at_most(b), c.is_at_most(d), lower.equals(a.plus(c)), upper.equals(b.plus(d))
  claim lower.is_at_most(upper)

  // lower = a + c <= b + d = upper
  ratio.sum_keeps_order(a, b, c, d)
  ratio.order_is_transitive(lower, a.plus(c), b.plus(d))
  ratio.order_is_transitive(lower, b.plus(d), upper)
}

spec fn is_between(z: Ratio, a: Ratio, b: Ratio) -> Bool {
  (a.is_at_most(z) and z.is_at_most(b)) or (b.is_at_most(z) and z.is_at_most(a))
}

proof fn product_is_between(x: Ratio, y: Ratio, range: Range) {
  require range.holds(y)
  claim is_between(x.times(y), x.times(range.low.value()), x.times(range.high.value()))

  ratio.scaling_keeps_or_reverses_order(range.low.value(), y, x)
  ratio.scaling_keeps_or_reverses_order(y, range.high.value(), x)
}

proof fn hull_holds_between(a: Range, b: Range, hull: Range, x: Ratio, y: Ratio, z: Ratio) {
  require a.holds(x), b.holds(y), is_between(z, x, y)
  require hull.low.value() == a.low.value().min(b.low.value())
  require hull.high.value() == a.high.value().max(b.high.value())
  claim hull.holds(z)

  ratio.order_is_transitive(hull.low.value(), a.low.value(), x)
  ratio.order_is_transitive(hull.low.value(), b.low.value(), y)
  ratio.order_is_transitive(x, a.high.value(), hull.high.value())
  ratio.order_is_transitive(y, b.high.value(), hull.high.value())
  ratio.order_is_transitive(hull.low.value(), x, z)
  ratio.order_is_transitive(hull.low.value(), y, z)
  ratio.order_is_transitive(z, x, hull.high.value())
  ratio.order_is_transitive(z, y, hull.high.value())
}
