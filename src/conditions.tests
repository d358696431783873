import ./expression { Expression }
import ./helpers { about, looked_up }
import ./range { Comparison }

fn exactly(n: Int) -> Range? { Range.exactly(Fraction.whole(n)) }

// Compares `left` with the second input.
fn weighed(left: Expression, comparison: Comparison, all_ranges: [Range?]) -> Text {
  ranges = looked_up(all_ranges)
  finding = weigh(Relation(left, comparison, :input(1), []), ranges, as_submitted(ranges))
  sides = finding.submitted else return finding.truth.words
  "{finding.truth.words}: {sides.left.exact_text()} {sides.right.exact_text()}"
}

test "a condition is false as submitted, with no allowance for rounding" {
  expect weighed(:input(0), :above, [about(0), exactly(0)]) == "false: 0 0"
  expect weighed(:input(0), :equal, [about(100), about(101)]) == "false: 100 101"
}

test "a condition is in doubt if rounding could break it" {
  expect weighed(:input(0), :equal, [about(0), exactly(0)]) == "in doubt: 0 0"
  expect weighed(:input(0), :equal, [exactly(0), exactly(0)]) == "true: 0 0"

  // The two ranges touch at 1.5.
  expect weighed(:input(0), :below, [about(1), about(2)]) == "in doubt: 1 2"
  expect weighed(:input(0), :at_most, [about(1), about(2)]) == "true: 1 2"
}

test "a side comes to its value as submitted, and not to the middle of its own range" {
  expect weighed(:unary(:reciprocal, :input(0)), :above, [about(3), exactly(0)]) == "true: 1/3 0"
  expect weighed(:unary(:absolute, :input(0)), :above, [about(0), exactly(0)]) == "false: 0 0"
}

test "a condition is unknown if a side would lack data, even if it's false as submitted" {
  expect weighed(:input(0), :above, each([none, about(1)], [about(1), none])) == "unknown"

  difference = Expression.binary(:sum, :input(0), :unary(:negated, :input(1)))
  expect weighed(:unary(:reciprocal, difference), :above, [about(6), about(5)]) == "unknown"
}
