// Facts that the claims in expression.stet rest on.
part of expression

proof fn can_be_by_operands(expression: Expression, inputs: [Range?]) {
  claim every z: Ratio {
    expression.can_be(z, inputs) == can_be_given_operands(expression, z, inputs)
  } by {
    match expression {
      :constant(_) | :input(_) => {
        prove expression.allows(Working { value: z, operands: [] }, inputs)
          == can_be_given_operands(expression, z, inputs)
      }
      :unary(unary, operand) => {
        prove every x: Working {
          if operand.allows(x, inputs) and unary.gives(x.value, z) { expression.can_be(z, inputs) }
        } by {
          prove expression.allows(Working { value: z, operands: [x] }, inputs)
        }
      }
      :binary(operator, a, b) => {
        prove every x: Working, y: Working {
          if a.allows(x, inputs) and b.allows(y, inputs) and operator.gives(x.value, y.value, z) {
            expression.can_be(z, inputs)
          }
        } by {
          prove expression.allows(Working { value: z, operands: [x, y] }, inputs)
        }
      }
      :shared(_, _) => {}
    }
  }
}

spec fn can_be_given_operands(expression: Expression, z: Ratio, inputs: [Range?]) -> Bool {
  match expression {
    :constant(number) => z.equals(number.value())
    :input(at) => inputs.get(at) is some(some(range)) and range.holds(z)
    :unary(unary, operand) => any x: Ratio { operand.can_be(x, inputs) and unary.gives(x, z) }
    :binary(operator, a, b) => any x: Ratio, y: Ratio {
      a.can_be(x, inputs) and b.can_be(y, inputs) and operator.gives(x, y, z)
    }
    :shared(_, part) => part.can_be(z, inputs)
  }
}
