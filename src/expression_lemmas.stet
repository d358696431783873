// Facts that the claims in expression.stet rest on.
part of expression

proof fn can_be_by_operands(expression: Expression, ranges: [Range?]) {
  claim every z: Ratio {
    expression.can_be(z, ranges) == can_be_given_operands(expression, z, ranges)
  } by {
    match expression {
      :constant(_) | :input(_) => {
        prove expression.allows(Working { value: z, operands: [] }, ranges)
          == can_be_given_operands(expression, z, ranges)
      }
      :unary(unary, operand) => {
        prove every x: Working {
          if operand.allows(x, ranges) and unary.gives(x.value, z) { expression.can_be(z, ranges) }
        } by {
          prove expression.allows(Working { value: z, operands: [x] }, ranges)
        }
      }
      :binary(operator, a, b) => {
        prove every x: Working, y: Working {
          if a.allows(x, ranges) and b.allows(y, ranges) and operator.gives(x.value, y.value, z) {
            expression.can_be(z, ranges)
          }
        } by {
          prove expression.allows(Working { value: z, operands: [x, y] }, ranges)
        }
      }
      :shared(_, _) => {}
    }
  }
}

spec fn can_be_given_operands(expression: Expression, z: Ratio, ranges: [Range?]) -> Bool {
  match expression {
    :constant(number) => z.equals(number.value())
    :input(at) => ranges.get(at) is some(some(range)) and range.holds(z)
    :unary(unary, operand) => any x: Ratio { operand.can_be(x, ranges) and unary.gives(x, z) }
    :binary(operator, a, b) => any x: Ratio, y: Ratio {
      a.can_be(x, ranges) and b.can_be(y, ranges) and operator.gives(x, y, z)
    }
    :shared(_, part) => part.can_be(z, ranges)
  }
}

// With no rounding, an expression comes to just one number.
pub proof fn stays_exact(expression: Expression, range: Range, ranges: [Range?]) {
  require are_exact(ranges), expression.has_range(range, ranges)
  claim range.is_exact()

  prove every a: Working, b: Working {
    if expression.allows(a, ranges) and expression.allows(b, ranges) { a.value.equals(b.value) }
  } by {
    workings_agree(expression, a, b, ranges)
  }
}

proof fn workings_agree(expression: Expression, a: Working, b: Working, ranges: [Range?]) {
  require are_exact(ranges), expression.allows(a, ranges), expression.allows(b, ranges)
  claim a.value.equals(b.value)

  match expression {
    :constant(_) | :input(_) => {}
    :unary(unary, operand) => if (a.operands, b.operands) is ([x], [y]) {
      workings_agree(operand, x, y, ranges)
      unary_gives_one(unary, x.value, y.value, a.value, b.value)
    }
    :binary(operator, first, second) => if (a.operands, b.operands) is ([w, x], [y, z]) {
      workings_agree(first, w, y, ranges)
      workings_agree(second, x, z, ranges)
      operator_gives_one(operator, w.value, x.value, y.value, z.value, a.value, b.value)
    }
    :shared(_, part) => workings_agree(part.value, a, b, ranges)
  }
}

proof fn unary_gives_one(unary: Unary, x: Ratio, y: Ratio, a: Ratio, b: Ratio) {
  require x.equals(y), unary.gives(x, a), unary.gives(y, b)
  claim a.equals(b)

  if unary.true_value(x) is some(p) and unary.true_value(y) is some(q) { prove p.equals(q) }
}

proof fn operator_gives_one(
  operator: Operator,
  w: Ratio,
  x: Ratio,
  y: Ratio,
  z: Ratio,
  a: Ratio,
  b: Ratio,
) {
  require w.equals(y), x.equals(z), operator.gives(w, x, a), operator.gives(y, z, b)
  claim a.equals(b)

  p = operator.true_value(w, x)
  q = operator.true_value(y, z)
  ratio.equals_are_alike(w, y, x, z)
  ratio.equality_is_transitive(a, p, q)
}

// A range that holds just what an expression can be holds its true value.
proof fn range_is_bound(expression: Expression, range: Range?, ranges: [Range?]) {
  require expression.has_range(range, ranges)
  claim expression.is_bounded_by(range, ranges)

  prove every truths: List<Ratio> {
    if are_possible(truths, ranges) and range is not none {
      expression.true_value(truths) is some(x) and expression.can_be(x, ranges)
    }
  } by {
    if are_possible(truths, ranges) and range is not none {
      can_be_true_value(expression, truths, ranges)
    }
  }
}

proof fn can_be_true_value(expression: Expression, truths: [Ratio], ranges: [Range?]) {
  require are_possible(truths, ranges)
  require not expression.needs_missing(ranges), not expression.can_divide_by_zero(ranges)
  claim expression.true_value(truths) is some(x) and expression.can_be(x, ranges)

  can_be_by_operands(expression, ranges)
  match expression {
    :constant(_) | :input(_) => {}
    :unary(unary, operand) => {
      can_be_true_value(operand, truths, ranges)
      if operand.true_value(truths) is some(x) {
        can_be_equal(operand, x, Ratio { top: 0, bottom: 1 }, ranges)
      }
    }
    :binary(operator, a, b) => {
      can_be_true_value(a, truths, ranges)
      can_be_true_value(b, truths, ranges)
    }
    :shared(_, part) => can_be_true_value(part.value, truths, ranges)
  }
}

proof fn can_be_equal(expression: Expression, x: Ratio, z: Ratio, ranges: [Range?]) {
  claim if expression.can_be(x, ranges) and x.equals(z) { expression.can_be(z, ranges) }

  can_be_by_operands(expression, ranges)

  match expression {
    :constant(_) | :unary(_, _) | :binary(_, _, _) => {}
    :input(at) => if ranges.get(at) is some(some(range)) { range.holds_equal(x, z) }
    :shared(_, part) => can_be_equal(part.value, x, z, ranges)
  }
}
