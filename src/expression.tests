import ./helpers { looked_up }

fn about(n: Int) -> Range? { Range.rounded(Fraction.whole(n), Fraction.whole(1)) }

// The first input equals the sum of the others.
fn adds_up(inputs: [Range?]) -> Verdict {
  parts = List.filled_by(inputs.size - 1, at => Expression.input(at + 1))
  Relation(:input(0), :equal, combine(:sum, parts), []).judge(looked_up(inputs))
}

test "each part of a sum adds its own uncertainty" {
  parts = [about(10), about(20), about(30)]
  expect adds_up([about(60)] + parts).right?.text() == "58.5 to 61.5"
  expect adds_up([about(each(58..=62))] + parts).outcome == :passed
  expect adds_up([about(each(57, 63))] + parts).outcome == :failed
}

test "a missing input isn't zero" {
  verdict = adds_up([about(10), about(10), none])
  expect verdict.outcome == :lacking_data
  expect verdict.left?.text() == "9.5 to 10.5" and verdict.right is none
}

test "a divisor that could be zero leaves the outcome open" {
  one = Expression.constant(Fraction.whole(1))
  relation = Relation(:unary(:reciprocal, :input(0)), :above, one, [])
  expect relation.judge(looked_up([about(0)])).outcome == :lacking_data
  expect relation.judge(looked_up([about(1)])).outcome == :passed
  expect relation.judge(looked_up([about(2)])).outcome == :failed
}
