// The arithmetic of a check, once each figure in it has been given a position in a list of inputs.
import ./fraction { Fraction }
import ./range { Comparison, Range }

pub type Unary = negated | absolute | reciprocal
pub type Operator = sum | product | min | max

pub type Expression =
  | constant(Fraction)
  | input(Size)
  | unary(Unary, Expression)
  | binary(Operator, Expression, Expression)

// Joins the operands in a balanced tree, so that a sum of very many is still shallow.
pub fn combine(operator: Operator, operands: [Expression]) -> Expression {
  require operands.size > 0

  if operands.size == 1 { return operands[0] }
  half = operands.size / 2
  :binary(operator, combine(operator, operands[..half]), combine(operator, operands[half..]))
}

// Returns none if an input that it needs is missing, or a divisor could be zero.
fn Expression.range(self, inputs: [Range?]) -> Range? {
  match self {
    :constant(number) => Range.exactly(number)
    :input(at) => inputs[at]
    :unary(unary, operand) => unary.apply(try operand.range(inputs))
    :binary(operator, a, b) => operator.apply(try a.range(inputs), try b.range(inputs))
  }
}

fn Unary.apply(self, operand: Range) -> Range? {
  match self {
    :negated => operand.negated()
    :absolute => operand.absolute()
    :reciprocal => operand.reciprocal()
  }
}

fn Operator.apply(self, a: Range, b: Range) -> Range {
  match self {
    :sum => a.plus(b)
    :product => a.times(b)
    :min => a.min(b)
    :max => a.max(b)
  }
}

pub data Condition { left: Expression, comparison: Comparison, right: Expression }

pub type Outcome = passed | failed | lacking_data

pub data Verdict { outcome: Outcome, left: Range?, right: Range? }

pub fn Condition.judge(self, inputs: [Range?]) -> Verdict {
  left = @left.range(inputs)
  right = @right.range(inputs)
  outcome: Outcome = if left is some(a) and right is some(b) {
    if @comparison.could_hold(a, b) { :passed } else { :failed }
  } else {
    :lacking_data
  }

  Verdict { outcome, left, right }
}
