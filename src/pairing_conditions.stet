// Tests a check's conditions on the figures of one group.
part of pairing

pub spec fn ranges_of(inputs: [Input]) -> List<Range?> { inputs.map(input => input.range) }

pub spec fn has_number(inputs: [Input], at: Int) -> Bool {
  inputs.get(at) is some(input) and input.figure is some(figure) and figure.amount is not none
}

// The condition holds if the figures have these values.
pub spec fn is_met(planned: Test, values: [Ratio], inputs: [Input]) -> Bool {
  match planned {
    :compared(relation) => relation.is_true(values)
    :reported(at) => has_number(inputs, at)
  }
}

// A missing figure that has no `or 0` leaves a comparison unknown, and so can't make it false.
pub spec fn is_known(planned: Test, plan: Plan, group: Tags, inputs: [Input]) -> Bool {
  match planned {
    :compared(relation) => not conditions.lacks_data(relation, ranges_of(inputs))
    :reported(at) => has_number(inputs, at)
      or plan.references.get(at) is some(reference) and reaches_periods(reference, group)
  }
}

pub spec fn are_findings(findings: [Finding], plan: Plan, group: Tags, inputs: [Input]) -> Bool {
  findings.size == plan.tests.size
    and every at, planned in plan.tests { is_finding(findings[at], planned, plan, group, inputs) }
}

pub spec fn is_finding(
  finding: Finding,
  planned: Test,
  plan: Plan,
  group: Tags,
  inputs: [Input],
) -> Bool {
  match planned {
    :compared(relation) =>
      finding.is_of(relation, ranges_of(inputs)) and finding.is_safe(relation, ranges_of(inputs))
    :reported(at) => finding.submitted is none
      and finding.truth != :in_doubt
      and (finding.truth == :holds) == has_number(inputs, at)
      and (finding.truth != :unknown) == is_known(planned, plan, group, inputs)
  }
}

fn Evaluator.test_conditions(self, group: Tags, inputs: Inputs) -> List<Finding> {
  proved require inputs.ranges.usual == @usual and ranges_of(inputs.list()) == inputs.ranges.list()
  claim are_findings(result, @plan, group, inputs.list())

  // A check without conditions has no use for the numbers as submitted.
  if @plan.tests.is_empty() { return [] }

  exact = conditions.as_submitted(inputs.ranges)
  List.filled_by(@plan.tests.size, number => match @plan.tests[number] {
    :compared(relation) => conditions.weigh(relation, inputs.ranges, exact, @test_outlines[number])
    :reported(at) => Finding {
      truth: presence(@plan.references[at], group, inputs.figures.get(at)),
    }
  })
}

fn presence(reference: Reference, group: Tags, figure: read Figure?) -> Truth {
  if figure?.amount is not none { return :holds }
  if reference.has_bad_step(group) { :unknown } else { :broken }
}
