// Turns a check into arithmetic on a flat list of references, which is the same for every group.
import ./checks { Check, Formula, Override, Reference, Span }
import ./expression { Condition, Expression, Operator }
import ./figures { Submission }
import ./fraction { Fraction }
import ./members

pub data Plan {
  condition: Condition,
  references: List<Reference>,  // one for each of the condition's inputs
  varied: List<Text>,           // the dimensions in which a group's figures may differ
  scope: List<Span>,            // what a group's tags have to satisfy
}

pub fn Plan.new(check: Check, submission: Submission) -> Plan {
  var expander = Expander { submission, positions: Map() }
  left = expander.expand(check.left, [])
  right = expander.expand(check.right, [])
  references = expander.positions.keys()
  varied = Set.of(references.flat_map(reference => reference.overrides.map(o => o.dimension)))

  // A dimension of the `for each` stays in the group, even if some references look elsewhere in it.
  Plan {
    condition: Condition { left, comparison: check.comparison, right },
    references,
    varied: varied.keys()
      .filter(dimension => not check.scope.any(span => span.dimension == dimension)),
    scope: check.scope,
  }
}

pub fn Plan.items(self) -> Set<Text> { Set.of(@references.map(reference => reference.item)) }

// `positions` numbers the distinct references, in the order that they're met.
type Expander { submission: read Submission, positions: Map<Reference, Size> }

// `bound` is what each enclosing `over` has chosen for its dimensions.
fn Expander.expand(edit self, formula: Formula, bound: [Override]) -> Expression {
  match formula {
    :constant(number) => :constant(number)
    :figure(reference) => {
      next = @positions.size
      :input(@positions.get_or_insert(reference.within(bound), next))
    }
    :unary(unary, operand) => :unary(unary, @expand(operand, bound))
    :combined(operator, operands) =>
      expression.combine(operator, operands.map(operand => @expand(operand, bound)))
    :over(operator, body, spans) => @expand_over(operator, body, spans, bound)
  }
}

fn Expander.expand_over(
  edit self,
  operator: Operator,
  body: Formula,
  spans: [Span],
  bound: [Override],
) -> Expression {
  outer = checks.passed_through(bound, spans)
  operands = members.of(body, spans, outer, @submission).map(member => {
    chosen =
      member.list.map(tag => Override { dimension: tag.dimension, choice: :value(tag.value) })
    @expand(body, chosen + copy outer)
  })

  if not operands.is_empty() { return expression.combine(operator, operands) }

  // With no members the result is 0, but only if the body allows for its figures being missing.
  unreported = spans.map(span => Override { dimension: span.dimension, choice: :unreported })
  :binary(:product, :constant(Fraction.whole(0)), @expand(body, outer + unreported))
}
