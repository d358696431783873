import ./helpers { number }

fn between(low: Int, high: Int) -> Range {
  Range { low: Fraction.whole(low), high: Fraction.whole(high) }
}

test "a rounded number stands for half a step on each side" {
  expect Range.rounded(number("12000"), number("1000")).text() == "11500 to 12500"
  expect Range.rounded(number("-0.10"), number("0.01")).text() == "-0.105 to -0.095"
  expect Range.rounded(number("7"), number("0")).text() == "exactly 7"
}

test "a range that holds zero has no reciprocal" {
  expect each(between(-1, 1), between(0, 1), between(-1, 0), between(0, 0)).reciprocal() is none
  expect between(2, 4).reciprocal()?.text() == "0.25 to 0.5"
  expect between(-4, -2).reciprocal()?.text() == "-0.5 to -0.25"
}

// Every range with whole ends from -2 to 2, beside the whole numbers that it holds.
fn small_ranges() -> List<(Range, List<Int>)> {
  var ranges = List<(Range, List<Int>)>()
  for low in -2..=2 {
    for high in low..=2 {
      ranges.push((between(low, high), List.filled_by(high - low + 1, i => low + i)))
    }
  }

  ranges
}

fn is_hull(range: Range, values: [Int]) -> Bool {
  values.min() is some(low) and values.max() is some(high) and range.is_same(between(low, high))
}

test "each operation gives the narrowest range that holds every result" {
  for (a, xs) in small_ranges() {
    expect is_hull(a.negated(), xs.map(x => -x))
    expect is_hull(a.absolute(), xs.map(x => x.abs()))
    for (b, ys) in small_ranges() {
      expect is_hull(a.plus(b), xs.flat_map(x => ys.map(y => x + y)))
      expect is_hull(a.times(b), xs.flat_map(x => ys.map(y => x * y)))
      expect is_hull(a.min(b), xs.flat_map(x => ys.map(y => min(x, y))))
      expect is_hull(a.max(b), xs.flat_map(x => ys.map(y => max(x, y))))
      nearest = xs.flat_map(x => ys.map(y => (x - y).abs())).min() else panic("neither is empty")
      expect a.gap(b).text() == "{nearest}"
    }
  }
}

test "a comparison could hold if some pair of values satisfies it" {
  for (a, xs) in small_ranges() {
    for (b, ys) in small_ranges() {
      expect Comparison.equal.could_hold(a, b) == xs.any(x => ys.any(y => x == y))
      expect Comparison.at_most.could_hold(a, b) == xs.any(x => ys.any(y => x <= y))
      expect Comparison.at_least.could_hold(a, b) == xs.any(x => ys.any(y => x >= y))
      expect Comparison.below.could_hold(a, b) == xs.any(x => ys.any(y => x < y))
      expect Comparison.above.could_hold(a, b) == xs.any(x => ys.any(y => x > y))
    }
  }
}

test "a comparison could break if some pair of values doesn't satisfy it" {
  for (a, xs) in small_ranges() {
    for (b, ys) in small_ranges() {
      expect Comparison.equal.could_break(a, b) != xs.all(x => ys.all(y => x == y))
      expect Comparison.at_most.could_break(a, b) != xs.all(x => ys.all(y => x <= y))
      expect Comparison.at_least.could_break(a, b) != xs.all(x => ys.all(y => x >= y))
      expect Comparison.below.could_break(a, b) != xs.all(x => ys.all(y => x < y))
      expect Comparison.above.could_break(a, b) != xs.all(x => ys.all(y => x > y))
    }
  }
}
