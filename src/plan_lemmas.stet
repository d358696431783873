// What writing out a formula does to the references' positions, for the proofs in plan.stet.
part of plan

spec fn is_in_order(positions: Positions) -> Bool {
  every at, entry in positions.entry_list() { entry.value == at }
}

spec fn extends(after: Positions, before: Positions) -> Bool {
  every reference, at in before { after.get(reference) == at }
}

spec fn is_kept_right(shared: Shared, submission: Submission, positions: Positions) -> Bool {
  shared.searches.are_of(submission) and every key, at in shared.numbers {
    shared.parts.get(at) is some(part)
      and part.draws_on(shared.parts)
      and is_written_out(part.value, key.0, key.1, submission, positions)
  }
}

spec fn keeps_parts(after: Shared, before: Shared) -> Bool {
  every at, part in before.parts { after.parts.get(at) == part }
}

spec fn adds_only_inputs(parts: [Expression], after: Positions, before: Positions) -> Bool {
  every reference, at in after {
    before.has(reference) or any part in parts { part.has_input(at) }
  }
}

spec fn adds_only_varied(
  formula: Formula,
  bound: [Override],
  after: Positions,
  before: Positions,
) -> Bool {
  every reference, _ in after {
    before.has(reference) or every override in reference.overrides {
      formula.varies(override.dimension) or checks.sets(bound, override.dimension)
    }
  }
}

// Each reference is an input of one of the tests, and overrides only what a condition varies.
spec fn has_only_used(positions: Positions, tests: [Test], conditions: [Condition]) -> Bool {
  every reference, at in positions {
    (any planned in tests { planned.has_input(at) }) and every override in reference.overrides {
      any condition in conditions { condition.varies(override.dimension) }
    }
  }
}

proof fn stays_written_out(
  expression: Expression,
  formula: Formula,
  bound: [Override],
  submission: Submission,
  before: Positions,
  after: Positions,
) {
  require extends(after, before), is_written_out(expression, formula, bound, submission, before)
  claim is_written_out(expression, formula, bound, submission, after)

  match formula {
    :constant(_) | :figure(_) => {}
    :unary(_, operand) => if expression is :unary(_, part) {
      stays_written_out(part, operand, bound, submission, before, after)
    }
    :combined(operator, operands) => if expression.operands(operator, operands.size)
        is some(parts) {
      prove every at, operand in operands {
        is_written_out(parts[at], operand, bound, submission, after)
      } by {
        stays_written_out(parts[at], operand, bound, submission, before, after)
      }
    }
    :over(operator, body, spans) => {
      inherited = formula.inherited(bound)
      if inherited.size < bound.size {
        if expression is :shared(_, part) {
          stays_written_out(part.value, formula, inherited, submission, before, after)
        }

        return
      }

      prove every all: List<List<Override>> {
        if joins(expression, operator, body, spans, all, bound, submission, before) {
          joins(expression, operator, body, spans, all, bound, submission, after)
        }
      } by {
        if all.is_empty() and operator != :sum {
          stays_written_out(expression, body, empty_pass(spans, bound), submission, before, after)
        } else if all.is_empty() and expression is :binary(_, _, part) {
          stays_written_out(part, body, empty_pass(spans, bound), submission, before, after)
        } else if expression.operands(operator, all.size) is some(parts) {
          prove every at, inner in all {
            is_written_out(parts[at], body, inner, submission, after)
          } by {
            stays_written_out(parts[at], body, inner, submission, before, after)
          }
        }
      }
    }
  }
}

proof fn stays_kept_right(
  shared: Shared,
  submission: Submission,
  before: Positions,
  after: Positions,
) {
  require extends(after, before), is_kept_right(shared, submission, before)
  claim is_kept_right(shared, submission, after)

  prove every key, at in shared.numbers {
    is_written_out(shared.parts[at].value, key.0, key.1, submission, after)
  } by {
    stays_written_out(shared.parts[at].value, key.0, key.1, submission, before, after)
  }
}

proof fn stay_tests_of(
  tests: [Test],
  conditions: [Condition],
  submission: Submission,
  before: Positions,
  after: Positions,
) {
  require extends(after, before), are_tests_of(tests, conditions, submission, before)
  claim are_tests_of(tests, conditions, submission, after)

  prove every at, condition in conditions {
    is_test_of(tests[at], condition, submission, after)
  } by {
    if condition is :compared(left, _, right) and tests[at] is :compared(relation) {
      stays_written_out(relation.left, left, [], submission, before, after)
      stays_written_out(relation.right, right, [], submission, before, after)
    }
  }
}
