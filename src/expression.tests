import random
import ./helpers { about, looked_up }

// The first input equals the sum of the others.
fn adds_up(ranges: [Range?]) -> Verdict {
  parts = List.filled_by(ranges.size - 1, at => Expression.input(at + 1))
  Relation(:input(0), :equal, combine(:sum, parts), []).judge(looked_up(ranges))
}

test "each part of a sum adds its own uncertainty" {
  parts = [about(10), about(20), about(30)]
  expect adds_up([about(60)] + parts).right?.text() == "58.5 to 61.5"
  expect adds_up([about(each(58..=62))] + parts).outcome == :passed
  expect adds_up([about(each(57, 63))] + parts).outcome == :failed
}

test "a missing input isn't zero" {
  verdict = adds_up([about(10), about(10), none])
  expect verdict.outcome == :lacking_data
  expect verdict.left?.text() == "9.5 to 10.5" and verdict.right is none
}

test "a divisor that could be zero leaves the outcome open" {
  one = Expression.constant(Fraction.whole(1))
  relation = Relation(:unary(:reciprocal, :input(0)), :above, one, [])
  expect relation.judge(looked_up([about(0)])).outcome == :lacking_data
  expect relation.judge(looked_up([about(1)])).outcome == :passed
  expect relation.judge(looked_up([about(2)])).outcome == :failed
}

fn text_of(range: Range?) -> Text? {
  range.map(own => "{own.low.exact_text()} {own.high.exact_text()}")
}

// Many of its branches are alike, and some are shared parts, as in an `over` that's written out.
fn draw_expression(edit rng: random.Rng, edit parts: SharedParts, depth: Int) -> Expression {
  match if depth == 0 { rng.below(6) } else { 6 + rng.below(10) } {
    0 => :constant(Fraction.whole(rng.between(-1, 2)))
    1 if not parts.is_empty() => {
      at = rng.below(parts.size)
      :shared(at, parts[at])
    }
    1..=5 => :input(rng.below(8))
    6 => :unary(Unary.all[rng.below(3)], draw_expression(edit rng, edit parts, depth - 1))
    7 => {
      part = Frozen.of(draw_expression(edit rng, edit parts, depth - 1))
      parts.push(part)
      :shared(parts.size - 1, part)
    }
    else => {
      first = draw_expression(edit rng, edit parts, depth - 1)
      :binary(Operator.all[rng.below(4)], first, draw_expression(edit rng, edit parts, depth - 1))
    }
  }
}

test "an outline changes no side's range" (seed: u64) {
  var rng = random.new(seed), parts: SharedParts = []
  left = draw_expression(edit rng, edit parts, rng.below(5))
  right = draw_expression(edit rng, edit parts, rng.below(5))
  relation = Relation(left, :equal, right, parts)
  outline = Outline(relation, Set.of(List.filled_by(6, at => Size(at))))
  usual = Frozen.of(List<Range?>.filled(8, Range.exactly(Fraction.whole(0))))
  for _ in 0..20 {
    var ranges = InputRanges { usual, found: Map() }
    for _ in 0..rng.below(5) {
      ranges.found[rng.below(8)] = if rng.chance(0.1) { none } else { about(rng.between(-3, 3)) }
    }

    plain = relation.judge(ranges)
    (quick_left, quick_right) = outline.sides(ranges)
    expect text_of(quick_left) == text_of(plain.left)
      and text_of(quick_right) == text_of(plain.right)
  }
}
