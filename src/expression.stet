// The arithmetic of a check, once each figure in it has been given a position in a list of inputs.
import ./fraction { Fraction }
import ./range { Comparison, Range }
import ./ratio { Ratio }

pub type Unary = negated | absolute | reciprocal
pub type Operator = sum | product | min | max

pub type Expression =
  | constant(Fraction)
  | input(Size)
  | unary(Unary, Expression)
  | binary(Operator, Expression, Expression)

// What the expression comes to if its inputs truly have these values.
pub spec fn Expression.true_value(self, truths: [Ratio]) -> Ratio? {
  match self {
    :constant(number) => number.value()
    :input(at) => truths.get(at)
    :unary(unary, operand) => unary.true_value(try operand.true_value(truths))
    :binary(operator, a, b) =>
      operator.true_value(try a.true_value(truths), try b.true_value(truths))
  }
}

pub spec fn Unary.true_value(self, x: Ratio) -> Ratio? {
  match self {
    :negated => x.negated()
    :absolute => x.absolute()
    :reciprocal => x.reciprocal()
  }
}

pub spec fn Operator.true_value(self, x: Ratio, y: Ratio) -> Ratio {
  match self {
    :sum => x.plus(y)
    :product => x.times(y)
    :min => x.min(y)
    :max => x.max(y)
  }
}

// Each known input's range holds its true value.
pub spec fn are_possible(truths: [Ratio], inputs: [Range?]) -> Bool {
  truths.size == inputs.size and every at in 0..inputs.size {
    if inputs[at] is some(range) { range.holds(truths[at]) }
  }
}

pub spec fn Expression.needs_missing(self, inputs: [Range?]) -> Bool {
  match self {
    :constant(_) => false
    :input(at) => inputs.get(at) is not some(some(_))
    :unary(_, operand) => operand.needs_missing(inputs)
    :binary(_, a, b) => a.needs_missing(inputs) or b.needs_missing(inputs)
  }
}

pub spec fn Expression.divides(self) -> Bool {
  match self {
    :constant(_) | :input(_) => false
    :unary(unary, operand) => unary == :reciprocal or operand.divides()
    :binary(_, a, b) => a.divides() or b.divides()
  }
}

// Joins the operands in a balanced tree, so that a sum of very many is still shallow.
pub fn combine(operator: Operator, operands: [Expression]) -> Expression {
  require operands.size > 0

  if operands.size == 1 { return operands[0] }
  half = operands.size / 2
  :binary(operator, combine(operator, operands[..half]), combine(operator, operands[half..]))
}

// Returns none if an input that it needs is missing, or a divisor could be zero.
fn Expression.range(self, inputs: [Range?]) -> Range? {
  claim every truths: List<Ratio> {
    if are_possible(truths, inputs) and result is some(range) {
      @true_value(truths) is some(x) and range.holds(x)
    }
  }

  claim if @needs_missing(inputs) { result is none }
  claim if result is none { @needs_missing(inputs) or @divides() }

  match self {
    :constant(number) => Range.exactly(number)
    :input(at) => inputs[at]
    :unary(unary, operand) => unary.apply(try operand.range(inputs))
    :binary(operator, a, b) => operator.apply(try a.range(inputs), try b.range(inputs))
  }
}

fn Unary.apply(self, operand: Range) -> Range? {
  claim every x: Ratio {
    if operand.holds(x) and result is some(range) { @true_value(x) is some(y) and range.holds(y) }
  }

  match self {
    :negated => operand.negated()
    :absolute => operand.absolute()
    :reciprocal => operand.reciprocal()
  }
}

fn Operator.apply(self, a: Range, b: Range) -> Range {
  claim every x: Ratio, y: Ratio {
    if a.holds(x) and b.holds(y) { result.holds(@true_value(x, y)) }
  }

  match self {
    :sum => a.plus(b)
    :product => a.times(b)
    :min => a.min(b)
    :max => a.max(b)
  }
}

pub data Condition { left: Expression, comparison: Comparison, right: Expression }

pub spec fn Condition.is_true(self, truths: [Ratio]) -> Bool {
  @left.true_value(truths) is some(x)
    and @right.true_value(truths) is some(y)
    and @comparison.holds(x, y)
}

pub spec fn Condition.needs_missing(self, inputs: [Range?]) -> Bool {
  @left.needs_missing(inputs) or @right.needs_missing(inputs)
}

pub type Outcome = passed | failed | lacking_data

pub data Verdict { outcome: Outcome, left: Range?, right: Range? }

pub fn Condition.judge(self, inputs: [Range?]) -> Verdict {
  // Rounding alone never fails a check.
  claim every truths: List<Ratio> {
    if are_possible(truths, inputs) and @is_true(truths) { result.outcome != :failed }
  }

  // A check passes exactly when some value of each side satisfies it. For an equality, that's when
  // the sides overlap.
  claim if result.left is some(a) and result.right is some(b) {
    (result.outcome == :passed)
      == any x: Ratio, y: Ratio { a.holds(x) and b.holds(y) and @comparison.holds(x, y) }
  }

  // It lacks data if an input is missing, and otherwise only for a division.
  claim (result.outcome == :lacking_data) == (result.left is none or result.right is none)
  claim if @needs_missing(inputs) { result.outcome == :lacking_data }
  claim if result.outcome == :lacking_data {
    @needs_missing(inputs) or @left.divides() or @right.divides()
  }

  left = @left.range(inputs)
  right = @right.range(inputs)
  outcome: Outcome = if left is some(a) and right is some(b) {
    if @comparison.could_hold(a, b) { :passed } else { :failed }
  } else {
    :lacking_data
  }

  Verdict { outcome, left, right }
}
