// The arithmetic of a check, once each figure in it has been given a position in a list of inputs.
part expression_lemmas, expression_outline, expression_outline_lemmas

import ./fraction { Fraction }
import ./index { Index }
import ./input_ranges { InputRanges }
import ./range { Comparison, Range }
import ./ratio { Ratio }

pub type Unary = negated | absolute | reciprocal
pub type Operator = sum | product | min | max

pub type Expression =
  | constant(Fraction)
  | input(Size)
  | unary(Unary, Expression)
  | binary(Operator, Expression, Expression)
  | shared(Size, Frozen<Expression>)  // a part that's used many times, and its number

// What the expression comes to if its inputs truly have these values.
pub spec fn Expression.true_value(self, truths: [Ratio]) -> Ratio? {
  match self {
    :constant(number) => number.value()
    :input(at) => truths.get(at)
    :unary(unary, operand) => unary.true_value(try operand.true_value(truths))
    :binary(operator, a, b) =>
      operator.true_value(try a.true_value(truths), try b.true_value(truths))
    :shared(_, part) => part.true_value(truths)
  }
}

pub spec fn Unary.true_value(self, x: Ratio) -> Ratio? {
  match self {
    :negated => x.negated()
    :absolute => x.absolute()
    :reciprocal => x.reciprocal()
  }
}

pub spec fn Operator.true_value(self, x: Ratio, y: Ratio) -> Ratio {
  match self {
    :sum => x.plus(y)
    :product => x.times(y)
    :min => x.min(y)
    :max => x.max(y)
  }
}

// Each known input's range holds its true value.
pub spec fn are_possible(truths: [Ratio], ranges: [Range?]) -> Bool {
  truths.size == ranges.size and every at in 0..ranges.size {
    if ranges[at] is some(range) { range.holds(truths[at]) }
  }
}

pub spec fn are_exact(ranges: [Range?]) -> Bool {
  every own in ranges {
    if own is some(range) { range.is_exact() }
  }
}

pub spec fn Expression.needs_missing(self, ranges: [Range?]) -> Bool {
  match self {
    :constant(_) => false
    :input(at) => ranges.get(at) is not some(some(_))
    :unary(_, operand) => operand.needs_missing(ranges)
    :binary(_, a, b) => a.needs_missing(ranges) or b.needs_missing(ranges)
    :shared(_, part) => part.needs_missing(ranges)
  }
}

// A value for an expression, and for each of its operands in turn.
pub spec data Working { value: Ratio, operands: List<Working> }

// Each use of an input has some value in that input's range, and the arithmetic is right.
pub spec fn Expression.allows(self, working: Working, ranges: [Range?]) -> Bool {
  match self {
    :constant(number) => working.value.equals(number.value())
    :input(at) => ranges.get(at) is some(some(range)) and range.holds(working.value)
    :unary(unary, operand) =>
      working.operands is [x] and operand.allows(x, ranges) and unary.gives(x.value, working.value)
    :binary(operator, a, b) => working.operands is [x, y]
      and a.allows(x, ranges)
      and b.allows(y, ranges)
      and operator.gives(x.value, y.value, working.value)
    :shared(_, part) => part.allows(working, ranges)
  }
}

pub spec fn Expression.can_be(self, z: Ratio, ranges: [Range?]) -> Bool {
  opaque
  any working: Working { working.value == z and @allows(working, ranges) }
}

pub spec fn Unary.gives(self, x: Ratio, z: Ratio) -> Bool {
  opaque
  @true_value(x) is some(y) and y.equals(z)
}

pub spec fn Operator.gives(self, x: Ratio, y: Ratio, z: Ratio) -> Bool {
  opaque
  @true_value(x, y).equals(z)
}

pub spec fn Expression.can_divide_by_zero(self, ranges: [Range?]) -> Bool {
  match self {
    :constant(_) | :input(_) => false
    :unary(unary, operand) => operand.can_divide_by_zero(ranges)
      or (unary == :reciprocal and operand.can_be(Ratio { top: 0, bottom: 1 }, ranges))
    :binary(_, a, b) => a.can_divide_by_zero(ranges) or b.can_divide_by_zero(ranges)
    :shared(_, part) => part.can_divide_by_zero(ranges)
  }
}

// The range holds just the values that the expression can be. It's unknown just if an input is
// missing or a divisor could be zero.
pub spec fn Expression.has_range(self, range: Range?, ranges: [Range?]) -> Bool {
  (range is none) == (@needs_missing(ranges) or @can_divide_by_zero(ranges))
    and if range is some(known) {
      every z: Ratio { known.holds(z) == @can_be(z, ranges) }
    }
}

// The bounds hold the true value, whatever the inputs truly are. `has_range` implies this.
pub spec fn Expression.is_bounded_by(self, bounds: Range?, ranges: [Range?]) -> Bool {
  every truths: List<Ratio> {
    if are_possible(truths, ranges) and bounds is some(range) {
      @true_value(truths) is some(x) and range.holds(x)
    }
  }
}

pub spec fn Expression.has_input(self, at: Int) -> Bool {
  match self {
    :constant(_) => false
    :input(own) => own == at
    :unary(_, operand) => operand.has_input(at)
    :binary(_, a, b) => a.has_input(at) or b.has_input(at)
    :shared(_, part) => part.has_input(at)
  }
}

pub type SharedParts = List<Frozen<Expression>>

// Each shared part of the expression is the one that has its number in `parts`.
pub spec fn Expression.draws_on(self, parts: [Frozen<Expression>]) -> Bool {
  every at: Size, part: Frozen<Expression> {
    if @shares(at, part) { parts.get(at) == part }
  }
}

pub spec fn Expression.shares(self, at: Size, part: Frozen<Expression>) -> Bool {
  match self {
    :constant(_) | :input(_) => false
    :unary(_, operand) => operand.shares(at, part)
    :binary(_, a, b) => a.shares(at, part) or b.shares(at, part)
    :shared(number, own) => (number == at and own == part) or own.shares(at, part)
  }
}

// The operands, in order, if the expression joins `count` of them by this operator.
pub spec fn Expression.operands(self, operator: Operator, count: Int) -> List<Expression>? {
  claim if result is some(parts) { parts.size == count }

  if count == 1 { return [self] }
  :binary(joiner, a, b) = self else return none
  if joiner != operator { return none }
  (try a.operands(operator, count / 2)) + (try b.operands(operator, count - count / 2))
}

// Joins the operands in a balanced tree, so that a sum of very many is still shallow.
pub fn combine(operator: Operator, operands: [Expression]) -> Expression {
  require operands.size > 0
  claim result.operands(operator, operands.size) is some(parts) and parts == operands
  claim every at: Size {
    result.has_input(at) == any operand in operands { operand.has_input(at) }
  }

  claim every at: Size, part: Frozen<Expression> {
    result.shares(at, part) == any operand in operands { operand.shares(at, part) }
  }

  if operands.size == 1 { return operands[0] }
  half = operands.size / 2
  :binary(operator, combine(operator, operands[..half]), combine(operator, operands[half..]))
}

// The range of each shared part that has been worked out, by its number.
type Worked = Map<Size, Range?>

spec fn is_right(worked: Worked, parts: [Frozen<Expression>], ranges: [Range?]) -> Bool {
  every at, range in worked {
    parts.get(at) is some(part) and part.has_range(range, ranges)
  }
}

// Returns none if an input that it needs is missing, or a divisor could be zero.
fn Expression.range(
  self,
  ranges: InputRanges,
  parts: ProofOnly<SharedParts>,
  edit worked: Worked,
) -> Range? {
  proved require @draws_on(parts) and is_right(worked, parts, ranges.list())
  claim @has_range(result, ranges.list()) and is_right(worked, parts, ranges.list())

  proof can_be_by_operands(self, ranges.list())

  match self {
    :constant(number) => Range.exactly(number)
    :input(at) => ranges.of_input(at)
    :unary(unary, operand) => unary.apply(try operand.range(ranges, parts, edit worked))
    :binary(operator, a, b) => {
      first = try a.range(ranges, parts, edit worked)
      operator.apply(first, try b.range(ranges, parts, edit worked))
    }
    :shared(at, part) => {
      if worked.get(at) is some(earlier) { return earlier }
      range = part.range(ranges, parts, edit worked)
      worked[at] = range
      range
    }
  }
}

fn Unary.apply(self, operand: Range) -> Range? {
  claim every x: Ratio {
    if operand.holds(x) and result is some(range) { @true_value(x) is some(y) and range.holds(y) }
  }

  claim (result is none) == (self == :reciprocal and operand.holds(Ratio { top: 0, bottom: 1 }))
  claim every x: Ratio, z: Ratio {
    if result is some(range) and operand.holds(x) and @gives(x, z) { range.holds(z) }
  } by {
    if result is some(range) and @true_value(x) is some(y) { range.holds_equal(y, z) }
  }

  claim every z: Ratio {
    if result is some(range) and range.holds(z) {
      any x: Ratio { operand.holds(x) and @gives(x, z) }
    }
  } by {
    // Undoing the operation gives the operand.
    match self {
      :negated => { prove @gives(z.negated(), z) }
      :absolute => { prove @gives(z, z) and @gives(z.negated(), z) }
      :reciprocal => { prove z.reciprocal() is some(x) and @gives(x, z) }
    }
  }

  match self {
    :negated => operand.negated()
    :absolute => operand.absolute()
    :reciprocal => operand.reciprocal()
  }
}

fn Operator.apply(self, a: Range, b: Range) -> Range {
  claim every x: Ratio, y: Ratio {
    if a.holds(x) and b.holds(y) { result.holds(@true_value(x, y)) }
  }

  claim every x: Ratio, y: Ratio, z: Ratio {
    if a.holds(x) and b.holds(y) and @gives(x, y, z) { result.holds(z) }
  } by {
    result.holds_equal(@true_value(x, y), z)
  }

  claim every z: Ratio {
    if result.holds(z) {
      any x: Ratio, y: Ratio { a.holds(x) and b.holds(y) and @gives(x, y, z) }
    }
  } by {
    // For a minimum or a maximum, one operand is z and the other stays at its far end.
    match self {
      :sum => {
        prove every x: Ratio, y: Ratio { @gives(x, y, z) == x.plus(y).equals(z) }
      }
      :product => {
        prove every x: Ratio, y: Ratio { @gives(x, y, z) == x.times(y).equals(z) }
      }
      :min => {
        prove a.holds(a.high.value()) and b.holds(b.high.value())
        prove (a.holds(z) and @gives(z, b.high.value(), z))
          or (b.holds(z) and @gives(a.high.value(), z, z))
      }
      :max => {
        prove a.holds(a.low.value()) and b.holds(b.low.value())
        prove (a.holds(z) and @gives(z, b.low.value(), z))
          or (b.holds(z) and @gives(a.low.value(), z, z))
      }
    }
  }

  match self {
    :sum => a.plus(b)
    :product => a.times(b)
    :min => a.min(b)
    :max => a.max(b)
  }
}

pub type Relation {
  pub readonly left: Expression,
  pub readonly comparison: Comparison,
  pub readonly right: Expression,
  parts: SharedParts,
}
  claim @left.draws_on(@parts) and @right.draws_on(@parts)

pub fn Relation.new(
  take left: Expression,
  comparison: Comparison,
  take right: Expression,
  take parts: SharedParts,
) -> Relation {
  proved require left.draws_on(parts) and right.draws_on(parts)

  Relation { left, comparison, right, parts }
}

pub spec fn Relation.is_true(self, truths: [Ratio]) -> Bool {
  @left.true_value(truths) is some(x)
    and @right.true_value(truths) is some(y)
    and @comparison.holds(x, y)
}

pub spec fn Relation.has_input(self, at: Int) -> Bool {
  @left.has_input(at) or @right.has_input(at)
}

pub spec fn Relation.needs_missing(self, ranges: [Range?]) -> Bool {
  @left.needs_missing(ranges) or @right.needs_missing(ranges)
}

pub type Outcome = passed | failed | lacking_data | not_applicable

pub data Verdict { outcome: Outcome, left: Range?, right: Range? }

// An outline only makes it quicker.
pub fn Relation.judge(self, ranges: InputRanges, outline: read Outline? = none) -> Verdict {
  proved require if outline is some(own) { own.suits(self, ranges.usual.value) }
  spec all_ranges = ranges.list()

  // Rounding alone never fails a check.
  claim every truths: List<Ratio> {
    if are_possible(truths, all_ranges) and @is_true(truths) { result.outcome != :failed }
  }

  claim @left.is_bounded_by(result.left, all_ranges)
    and @right.is_bounded_by(result.right, all_ranges)

  // Each side's range is exact, so it's no wider than it need be.
  claim @left.has_range(result.left, all_ranges) and @right.has_range(result.right, all_ranges)

  // A check passes exactly when some value of each side satisfies it. For an equality, that's when
  // the sides overlap.
  claim if result.left is some(a) and result.right is some(b) {
    (result.outcome == :passed)
      == any x: Ratio, y: Ratio { a.holds(x) and b.holds(y) and @comparison.holds(x, y) }
  }

  // It lacks data if an input is missing, and otherwise only if a divisor could be zero.
  claim (result.outcome == :lacking_data) == (result.left is none or result.right is none)
  claim if @needs_missing(all_ranges) { result.outcome == :lacking_data }
  claim if result.outcome == :lacking_data {
    @needs_missing(all_ranges)
      or @left.can_divide_by_zero(all_ranges)
      or @right.can_divide_by_zero(all_ranges)
  }

  // Only a check's conditions can make it not applicable.
  claim result.outcome != :not_applicable

  (left, right) = @sides(ranges, outline)

  // A range that holds just what a side can be holds its true value.
  proof range_is_bound(@left, left, all_ranges)
  proof range_is_bound(@right, right, all_ranges)  // So does the other side's.
  outcome: Outcome = if left is some(a) and right is some(b) {
    if @comparison.could_hold(a, b) { :passed } else { :failed }
  } else {
    :lacking_data
  }

  Verdict { outcome, left, right }
}

fn Relation.sides(self, ranges: InputRanges, outline: read Outline?) -> (Range?, Range?) {
  proved require if outline is some(own) { own.suits(self, ranges.usual.value) }
  claim @left.has_range(result.0, ranges.list()) and @right.has_range(result.1, ranges.list())

  // There's little to skip if a group has as many figures as there are rare inputs.
  if outline is some(own) and ranges.found.size < own.places.by_key.size {
    return own.sides(ranges)
  }

  var worked: Worked = Map()
  left = @left.range(ranges, proof_only(@parts), edit worked)
  (left, @right.range(ranges, proof_only(@parts), edit worked))
}
