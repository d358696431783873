// The arithmetic of a check, once each figure in it has been given a position in a list of inputs.
part expression_lemmas, expression_outline, expression_outline_lemmas

import ./fraction { Fraction }
import ./index { Index }
import ./inputs { Inputs }
import ./range { Comparison, Range }
import ./ratio { Ratio }

pub type Unary = negated | absolute | reciprocal
pub type Operator = sum | product | min | max

pub type Expression =
  | constant(Fraction)
  | input(Size)
  | unary(Unary, Expression)
  | binary(Operator, Expression, Expression)
  | shared(Size, Frozen<Expression>)  // a part that's used many times, and its number

// What the expression comes to if its inputs truly have these values.
pub spec fn Expression.true_value(self, truths: [Ratio]) -> Ratio? {
  match self {
    :constant(number) => number.value()
    :input(at) => truths.get(at)
    :unary(unary, operand) => unary.true_value(try operand.true_value(truths))
    :binary(operator, a, b) =>
      operator.true_value(try a.true_value(truths), try b.true_value(truths))
    :shared(_, part) => part.true_value(truths)
  }
}

pub spec fn Unary.true_value(self, x: Ratio) -> Ratio? {
  match self {
    :negated => x.negated()
    :absolute => x.absolute()
    :reciprocal => x.reciprocal()
  }
}

pub spec fn Operator.true_value(self, x: Ratio, y: Ratio) -> Ratio {
  match self {
    :sum => x.plus(y)
    :product => x.times(y)
    :min => x.min(y)
    :max => x.max(y)
  }
}

// Each known input's range holds its true value.
pub spec fn are_possible(truths: [Ratio], inputs: [Range?]) -> Bool {
  truths.size == inputs.size and every at in 0..inputs.size {
    if inputs[at] is some(range) { range.holds(truths[at]) }
  }
}

pub spec fn are_exact(inputs: [Range?]) -> Bool {
  every input in inputs {
    if input is some(range) { range.is_exact() }
  }
}

pub spec fn Expression.needs_missing(self, inputs: [Range?]) -> Bool {
  match self {
    :constant(_) => false
    :input(at) => inputs.get(at) is not some(some(_))
    :unary(_, operand) => operand.needs_missing(inputs)
    :binary(_, a, b) => a.needs_missing(inputs) or b.needs_missing(inputs)
    :shared(_, part) => part.needs_missing(inputs)
  }
}

// A value for an expression, and for each of its operands in turn.
pub spec data Working { value: Ratio, operands: List<Working> }

// Each use of an input has some value in that input's range, and the arithmetic is right.
pub spec fn Expression.allows(self, working: Working, inputs: [Range?]) -> Bool {
  match self {
    :constant(number) => working.value.equals(number.value())
    :input(at) => inputs.get(at) is some(some(range)) and range.holds(working.value)
    :unary(unary, operand) =>
      working.operands is [x] and operand.allows(x, inputs) and unary.gives(x.value, working.value)
    :binary(operator, a, b) => working.operands is [x, y]
      and a.allows(x, inputs)
      and b.allows(y, inputs)
      and operator.gives(x.value, y.value, working.value)
    :shared(_, part) => part.allows(working, inputs)
  }
}

pub spec fn Expression.can_be(self, z: Ratio, inputs: [Range?]) -> Bool {
  opaque
  any working: Working { working.value == z and @allows(working, inputs) }
}

pub spec fn Unary.gives(self, x: Ratio, z: Ratio) -> Bool {
  opaque
  @true_value(x) is some(y) and y.equals(z)
}

pub spec fn Operator.gives(self, x: Ratio, y: Ratio, z: Ratio) -> Bool {
  opaque
  @true_value(x, y).equals(z)
}

pub spec fn Expression.can_divide_by_zero(self, inputs: [Range?]) -> Bool {
  match self {
    :constant(_) | :input(_) => false
    :unary(unary, operand) => operand.can_divide_by_zero(inputs)
      or (unary == :reciprocal and operand.can_be(Ratio { top: 0, bottom: 1 }, inputs))
    :binary(_, a, b) => a.can_divide_by_zero(inputs) or b.can_divide_by_zero(inputs)
    :shared(_, part) => part.can_divide_by_zero(inputs)
  }
}

// The range holds just the values that the expression can be. It's unknown just if an input is
// missing or a divisor could be zero.
pub spec fn Expression.has_range(self, range: Range?, inputs: [Range?]) -> Bool {
  (range is none) == (@needs_missing(inputs) or @can_divide_by_zero(inputs))
    and if range is some(known) {
      every z: Ratio { known.holds(z) == @can_be(z, inputs) }
    }
}

pub spec fn Expression.has_input(self, at: Int) -> Bool {
  match self {
    :constant(_) => false
    :input(own) => own == at
    :unary(_, operand) => operand.has_input(at)
    :binary(_, a, b) => a.has_input(at) or b.has_input(at)
    :shared(_, part) => part.has_input(at)
  }
}

pub type SharedParts = List<Frozen<Expression>>

// Each shared part of the expression is the one that has its number in `parts`.
pub spec fn Expression.draws_on(self, parts: [Frozen<Expression>]) -> Bool {
  every at: Size, part: Frozen<Expression> {
    if @shares(at, part) { parts.get(at) == part }
  }
}

pub spec fn Expression.shares(self, at: Size, part: Frozen<Expression>) -> Bool {
  match self {
    :constant(_) | :input(_) => false
    :unary(_, operand) => operand.shares(at, part)
    :binary(_, a, b) => a.shares(at, part) or b.shares(at, part)
    :shared(number, own) => (number == at and own == part) or own.shares(at, part)
  }
}

// The operands, in order, if the expression joins `count` of them by this operator.
pub spec fn Expression.operands(self, operator: Operator, count: Int) -> List<Expression>? {
  claim if result is some(parts) { parts.size == count }

  if count == 1 { return [self] }
  :binary(joiner, a, b) = self else return none
  if joiner != operator { return none }
  (try a.operands(operator, count / 2)) + (try b.operands(operator, count - count / 2))
}

// Joins the operands in a balanced tree, so that a sum of very many is still shallow.
pub fn combine(operator: Operator, operands: [Expression]) -> Expression {
  require operands.size > 0
  claim result.operands(operator, operands.size) is some(parts) and parts == operands
  claim every at: Size {
    result.has_input(at) == any operand in operands { operand.has_input(at) }
  }

  claim every at: Size, part: Frozen<Expression> {
    result.shares(at, part) == any operand in operands { operand.shares(at, part) }
  }

  if operands.size == 1 { return operands[0] }
  half = operands.size / 2
  :binary(operator, combine(operator, operands[..half]), combine(operator, operands[half..]))
}

pub spec fn Expression.is_bounded_by(self, bounds: Range?, inputs: [Range?]) -> Bool {
  every truths: List<Ratio> {
    if are_possible(truths, inputs) and bounds is some(range) {
      @true_value(truths) is some(x) and range.holds(x)
    }
  }
}

// The range of each shared part that has been worked out, by its number.
type Worked = Map<Size, Range?>

spec fn is_right(worked: Worked, parts: [Frozen<Expression>], inputs: [Range?]) -> Bool {
  every at, range in worked {
    parts.get(at) is some(part)
      and part.is_bounded_by(range, inputs)
      and part.has_range(range, inputs)
  }
}

// Returns none if an input that it needs is missing, or a divisor could be zero.
fn Expression.range(
  self,
  inputs: Inputs,
  parts: ProofOnly<SharedParts>,
  edit worked: Worked,
) -> Range? {
  proved require @draws_on(parts) and is_right(worked, parts, inputs.list())
  claim @is_bounded_by(result, inputs.list()) and @has_range(result, inputs.list())
  claim is_right(worked, parts, inputs.list())

  proof can_be_by_operands(self, inputs.list())

  match self {
    :constant(number) => Range.exactly(number)
    :input(at) => inputs.range(at)
    :unary(unary, operand) => unary.apply(try operand.range(inputs, parts, edit worked))
    :binary(operator, a, b) => {
      first = try a.range(inputs, parts, edit worked)
      operator.apply(first, try b.range(inputs, parts, edit worked))
    }
    :shared(at, part) => {
      if worked.get(at) is some(earlier) { return earlier }
      range = part.range(inputs, parts, edit worked)
      worked[at] = range
      range
    }
  }
}

fn Unary.apply(self, operand: Range) -> Range? {
  claim every x: Ratio {
    if operand.holds(x) and result is some(range) { @true_value(x) is some(y) and range.holds(y) }
  }

  claim (result is none) == (self == :reciprocal and operand.holds(Ratio { top: 0, bottom: 1 }))
  claim every x: Ratio, z: Ratio {
    if result is some(range) and operand.holds(x) and @gives(x, z) { range.holds(z) }
  } by {
    if result is some(range) and @true_value(x) is some(y) { range.holds_equal(y, z) }
  }

  claim every z: Ratio {
    if result is some(range) and range.holds(z) {
      any x: Ratio { operand.holds(x) and @gives(x, z) }
    }
  } by {
    // Undoing the operation gives the operand.
    match self {
      :negated => { prove @gives(z.negated(), z) }
      :absolute => { prove @gives(z, z) and @gives(z.negated(), z) }
      :reciprocal => { prove z.reciprocal() is some(x) and @gives(x, z) }
    }
  }

  match self {
    :negated => operand.negated()
    :absolute => operand.absolute()
    :reciprocal => operand.reciprocal()
  }
}

fn Operator.apply(self, a: Range, b: Range) -> Range {
  claim every x: Ratio, y: Ratio {
    if a.holds(x) and b.holds(y) { result.holds(@true_value(x, y)) }
  }

  claim every x: Ratio, y: Ratio, z: Ratio {
    if a.holds(x) and b.holds(y) and @gives(x, y, z) { result.holds(z) }
  } by {
    result.holds_equal(@true_value(x, y), z)
  }

  claim every z: Ratio {
    if result.holds(z) {
      any x: Ratio, y: Ratio { a.holds(x) and b.holds(y) and @gives(x, y, z) }
    }
  } by {
    // For a minimum or a maximum, one operand is z and the other stays at its far end.
    match self {
      :sum => {
        prove every x: Ratio, y: Ratio { @gives(x, y, z) == x.plus(y).equals(z) }
      }
      :product => {
        prove every x: Ratio, y: Ratio { @gives(x, y, z) == x.times(y).equals(z) }
      }
      :min => {
        prove a.holds(a.high.value()) and b.holds(b.high.value())
        prove (a.holds(z) and @gives(z, b.high.value(), z))
          or (b.holds(z) and @gives(a.high.value(), z, z))
      }
      :max => {
        prove a.holds(a.low.value()) and b.holds(b.low.value())
        prove (a.holds(z) and @gives(z, b.low.value(), z))
          or (b.holds(z) and @gives(a.low.value(), z, z))
      }
    }
  }

  match self {
    :sum => a.plus(b)
    :product => a.times(b)
    :min => a.min(b)
    :max => a.max(b)
  }
}

pub type Relation {
  pub readonly left: Expression,
  pub readonly comparison: Comparison,
  pub readonly right: Expression,
  parts: SharedParts,
}
  claim @left.draws_on(@parts) and @right.draws_on(@parts)

pub fn Relation.new(
  take left: Expression,
  comparison: Comparison,
  take right: Expression,
  take parts: SharedParts,
) -> Relation {
  proved require left.draws_on(parts) and right.draws_on(parts)

  Relation { left, comparison, right, parts }
}

pub spec fn Relation.is_true(self, truths: [Ratio]) -> Bool {
  @left.true_value(truths) is some(x)
    and @right.true_value(truths) is some(y)
    and @comparison.holds(x, y)
}

pub spec fn Relation.has_input(self, at: Int) -> Bool {
  @left.has_input(at) or @right.has_input(at)
}

pub spec fn Relation.needs_missing(self, inputs: [Range?]) -> Bool {
  @left.needs_missing(inputs) or @right.needs_missing(inputs)
}

pub type Outcome = passed | failed | lacking_data | not_applicable

pub data Verdict { outcome: Outcome, left: Range?, right: Range? }

// An outline only makes it quicker.
pub fn Relation.judge(self, inputs: Inputs, outline: read Outline? = none) -> Verdict {
  proved require if outline is some(own) { own.suits(self, inputs.usual.value) }
  spec ranges = inputs.list()

  // Rounding alone never fails a check.
  claim every truths: List<Ratio> {
    if are_possible(truths, ranges) and @is_true(truths) { result.outcome != :failed }
  }

  claim @left.is_bounded_by(result.left, ranges) and @right.is_bounded_by(result.right, ranges)

  // Each side's range is exact, so it's no wider than it need be.
  claim @left.has_range(result.left, ranges) and @right.has_range(result.right, ranges)

  // A check passes exactly when some value of each side satisfies it. For an equality, that's when
  // the sides overlap.
  claim if result.left is some(a) and result.right is some(b) {
    (result.outcome == :passed)
      == any x: Ratio, y: Ratio { a.holds(x) and b.holds(y) and @comparison.holds(x, y) }
  }

  // It lacks data if an input is missing, and otherwise only if a divisor could be zero.
  claim (result.outcome == :lacking_data) == (result.left is none or result.right is none)
  claim if @needs_missing(ranges) { result.outcome == :lacking_data }
  claim if result.outcome == :lacking_data {
    @needs_missing(ranges) or @left.can_divide_by_zero(ranges) or @right.can_divide_by_zero(ranges)
  }

  // Only a check's conditions can make it not applicable.
  claim result.outcome != :not_applicable

  (left, right) = @sides(inputs, outline)

  // A range that holds just what a side can be holds its true value.
  proof range_is_bound(@left, left, ranges)
  proof range_is_bound(@right, right, ranges)  // So does the other side's.
  outcome: Outcome = if left is some(a) and right is some(b) {
    if @comparison.could_hold(a, b) { :passed } else { :failed }
  } else {
    :lacking_data
  }

  Verdict { outcome, left, right }
}

fn Relation.sides(self, inputs: Inputs, outline: read Outline?) -> (Range?, Range?) {
  proved require if outline is some(own) { own.suits(self, inputs.usual.value) }
  claim @left.has_range(result.0, inputs.list()) and @right.has_range(result.1, inputs.list())

  // There's little to skip if a group has as many figures as there are rare inputs.
  if outline is some(own) and inputs.found.size < own.places.by_key.size {
    return own.sides(inputs)
  }

  var worked: Worked = Map()
  left = @left.range(inputs, proof_only(@parts), edit worked)
  (left, @right.range(inputs, proof_only(@parts), edit worked))
}
