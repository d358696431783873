// Turns a check into arithmetic on a flat list of references, which is the same for every group.
import ./checks { Check, Formula, Reference }
import ./expression { Condition, Expression }

pub data Plan {
  condition: Condition,
  references: List<Reference>,  // one for each of the condition's inputs
  varied: List<Text>,           // the dimensions in which a group's figures may differ
}

pub fn Plan.new(check: Check) -> Plan {
  var positions = Map<Reference, Size>()
  left = expand(check.left, edit positions)
  right = expand(check.right, edit positions)
  references = positions.keys()
  varied = Set.of(references.flat_map(reference => reference.overrides.map(o => o.dimension)))
  Plan {
    condition: Condition { left, comparison: check.comparison, right },
    references,
    varied: varied.keys(),
  }
}

// `positions` numbers the distinct references, in the order that they're met.
fn expand(formula: Formula, edit positions: Map<Reference, Size>) -> Expression {
  match formula {
    :constant(number) => :constant(number)
    :figure(reference) => {
      next = positions.size
      :input(positions.get_or_insert(reference, next))
    }
    :unary(unary, operand) => :unary(unary, expand(operand, edit positions))
    :combined(operator, operands) =>
      expression.combine(operator, operands.map(operand => expand(operand, edit positions)))
  }
}
