// Finds the groups of figures that a check applies to, and evaluates it on each. SHORTCUTS.md says
// how the surveys, the leads and the Finder fit together.
part pairing_conditions, pairing_groups
part pairing_surveys, pairing_leads, pairing_finder, pairing_finder_lemmas

import ./checks { Check, Choice, Override, Reference, Span }
import ./conditions { Finding, Test, Truth }
import ./expression { Outcome, Outline, Relation, Verdict }
import ./figures { Figure, Query, Submission }
import ./fraction { Fraction }
import ./index { Index }
import ./input_ranges { InputRanges }
import ./period
import ./plan { Plan }
import ./range { Range }
import ./ratio { Ratio }
import ./tags { Tag, Tags }

// The figure was submitted, and is the one that the reference names in this group. It has what the
// reference asks for in each dimension that's overridden, and agrees with the group on all others.
// That includes having no dimension that the group lacks.
pub spec fn belongs(
  figure: Figure,
  reference: Reference,
  submission: Submission,
  group: Tags,
) -> Bool {
  submission.holds(figure)
    and figure.item == reference.item
    and obeys(figure.tags, reference.overrides, group)
}

pub spec fn obeys(tags: Tags, overrides: [Override], group: Tags) -> Bool {
  (every override in overrides { is_chosen(tags.get(override.dimension), override, group) })
    and every dimension: Text {
      overrides.any(override => override.dimension == dimension)
        or tags.get(dimension) == group.get(dimension)
    }
}

pub spec fn is_chosen(value: Str?, override: Override, group: Tags) -> Bool {
  match override.choice {
    :value(chosen) => value == chosen
    :absent => value is none
    :earlier(_) => period_reached(override, group) is some(reached) and value == reached
    :unreported => false
  }
}

pub spec fn period_reached(override: Override, group: Tags) -> Text? {
  :earlier(months) = override.choice else return none
  period.earlier(try group.get(override.dimension), months)
}

// Each of the reference's steps back lands on a period.
pub spec fn reaches_periods(reference: Reference, group: Tags) -> Bool {
  every override in reference.overrides {
    override.choice is not :earlier(_) or period_reached(override, group) is not none
  }
}

fn find(reference: Reference, submission: Submission, group: Tags) -> read Figure? {
  from submission
  claim if result is some(figure) { belongs(figure, reference, submission, group) }
  claim every figure: Figure {
    if belongs(figure, reference, submission, group) { result == figure }
  }

  wanted = try tags_named(reference, group)
  submission.find(reference.item, wanted)
}

// Returns the only tags that obey the reference in this group, or none if there are no such tags.
fn tags_named(reference: Reference, group: Tags) -> Tags? {
  claim if result is some(named) { obeys(named, reference.overrides, group) }
  claim every other: Tags {
    if obeys(other, reference.overrides, group) { result == other }
  } by {
    if result is some(named) { obeying_is_unique(named, other, reference.overrides, group) }
  }

  var tags = group
  for override in reference.overrides {
    tags = match override.choice_in(group) {
      :value(value) => tags.setting(override.dimension, value)
      :absent => tags.setting(override.dimension, none)
      :earlier(_) | :unreported => return none
    }
  }

  tags
}

proof fn obeying_is_unique(a: Tags, b: Tags, overrides: [Override], group: Tags) {
  require obeys(a, overrides, group), obeys(b, overrides, group)
  claim a == b

  tags.equal_if_they_agree(a, b)
}

// What one reference stands for in one group. `range` is none if that's unknown.
pub data Input { figure: read Figure?, range: Range? }

// The input has the figure that belongs, if any does. A number stands for its own range. Without
// one the input is 0 just when the check says so and each step back reaches a period.
pub spec fn Input.is_faithful(
  self,
  reference: Reference,
  submission: Submission,
  group: Tags,
) -> Bool {
  is_zero = reference.is_zero_if_missing and reaches_periods(reference, group)

  (every figure: Figure {
    (@figure == figure) == belongs(figure, reference, submission, group)
  })
    and match (@figure?.amount, @range) {
      (some(amount), _) => @range == amount.range
      (none, some(range)) => is_zero and every x: Ratio { range.holds(x) == (x.top == 0) }
      (none, none) => not is_zero
    }
}

fn input_for(reference: Reference, submission: Submission, group: Tags) -> Input {
  from submission
  claim result.is_faithful(reference, submission, group)

  figure = find(reference, submission, group)
  if figure is some(found) and found.amount is some(amount) {
    return Input { figure: found, range: amount.range }
  }

  // A step that reaches no period names no figure, so there's none to take as zero.
  Input { figure, range: if reference.has_bad_step(group) { none } else { if_missing(reference) } }
}

spec fn is_usual(range: Range?, reference: Reference) -> Bool {
  (range is not none) == reference.is_zero_if_missing
    and if range is some(zero) {
      every x: Ratio { zero.holds(x) == (x.top == 0) }
    }
}

fn if_missing(reference: Reference) -> Range? {
  claim is_usual(result, reference)

  if reference.is_zero_if_missing { Range.exactly(Fraction.whole(0)) } else { none }
}

// What each of a plan's references stands for in one group, by its position.
pub data Inputs { figures: Map<Size, read Figure>, ranges: InputRanges }

pub spec fn Inputs.list(self) -> List<Input> {
  opaque

  claim result.size == @ranges.list().size
  claim every at, input in result {
    input.figure == @figures.get(at) and input.range == @ranges.list()[at]
  }

  range_list(0, @ranges.list().size)
    .map(at => Input { figure: @figures.get(at), range: @ranges.list()[at] })
}

pub fn Inputs.get(self, at: Size) -> Input {
  claim result == @list()[at]

  Input { figure: @figures.get(at), range: @ranges.of_input(at) }
}

pub fn Inputs.is_unknown(self, at: Size) -> Bool { @ranges.of_input(at) is none }

// Evaluates one plan in any group, in a time that goes by the figures that the group has.
pub type Evaluator {
  pub readonly plan: read Plan,
  pub readonly submission: read Submission,
  finder: Finder,
  usual: Frozen<List<Range?>>,    // what each reference stands for where it finds nothing
  test_outlines: List<Outline?>,  // one for each of the plan's tests
  outline: Outline?,
}
  claim @finder.is_for(@plan, @submission)
  claim are_usual(@usual.value, @plan.references)
  claim suits(@outline, @plan.relation, @usual.value)
  claim @test_outlines.size == @plan.tests.size and every at, planned in @plan.tests {
    if planned is :compared(relation) { suits(@test_outlines[at], relation, @usual.value) }
  }

spec fn are_usual(ranges: [Range?], references: [Reference]) -> Bool {
  ranges.size == references.size and every at, range in ranges { is_usual(range, references[at]) }
}

spec fn suits(outline: Outline?, relation: Relation, usual: [Range?]) -> Bool {
  if outline is some(own) { own.suits(relation, usual) }
}

// `group_count` only decides which shortcuts are worth taking.
pub fn Evaluator.new(plan: Plan, submission: Submission, group_count: Size) -> Evaluator {
  claim identical(result.plan, plan) and identical(result.submission, submission)

  // What's rare depends on the number of groups, so this isn't the Finder that sifted the
  // candidates. If few of those stayed, that one would call for outlines that cost more than they
  // save.
  finder = Finder(plan, submission, group_count)
  zeros = finder.rare.filter(at => plan.references[at].is_zero_if_missing)
  usual = plan.references.map(reference => if_missing(reference))
  prove every at in zeros { expression.is_zero(usual, at) }
  Evaluator {
    plan,
    submission,
    finder,
    usual: Frozen.of(usual),
    test_outlines: plan.tests.map(planned => match planned {
      :compared(relation) => outline_of(relation, zeros)
      :reported(_) => none
    }),
    outline: outline_of(plan.relation, zeros),
  }
}

fn outline_of(relation: Relation, zeros: Set<Size>) -> Outline? {
  claim every usual: List<Range?> {
    if every at in zeros { expression.is_zero(usual, at) } { suits(result, relation, usual) }
  }

  if zeros.is_empty() { none } else { Outline(relation, zeros) }
}

fn Evaluator.look_up(self, group: Tags) -> Inputs {
  claim result.ranges.usual == @usual
  claim every at, input in result.list() {
    input.is_faithful(@plan.references[at], @submission, group)
  }

  positions = @finder.positions_in(group)
  var inputs = Inputs { figures: Map(), ranges: InputRanges { usual: @usual, found: Map() } }
  inputs.figures.reserve(positions.size)
  inputs.ranges.found.reserve(positions.size)
  for done, at in positions {
    invariant inputs.ranges.usual == @usual
    invariant every own: Size { inputs.ranges.found.has(own) == positions[..done].has(own) }
    invariant every own, _ in inputs.figures { inputs.ranges.found.has(own) }
    invariant every own, range in inputs.ranges.found {
      @plan.references.get(own) is some(reference)
        and Input { figure: inputs.figures.get(own), range }.is_faithful(
          reference, @submission, group,
        )
    }

    Input { figure, range } = input_for(@plan.references[at], @submission, group)
    if figure is some(found) { inputs.figures[at] = found }
    inputs.ranges.found[at] = range
  }

  prove every at, reference in @plan.references {
    inputs.ranges.found.has(at) or not matters(reference, @submission, group)
  }

  prove every at, reference in @plan.references {
    inputs.list()[at].is_faithful(reference, @submission, group)
  } by {
    if inputs.ranges.found.get(at) is some(range) {
      prove identical(inputs.list()[at], Input { figure: inputs.figures.get(at), range })
    } else {
      missing_is_faithful(inputs.list()[at], reference, @submission, group)
    }
  }

  inputs
}

pub data Evaluation {
  group: Tags,
  inputs: Inputs,           // in the order of the plan's references
  findings: List<Finding>,  // one for each condition
  verdict: Verdict,         // on the comparison alone, whatever the conditions say
  outcome: Outcome,
}

pub fn Evaluator.evaluate(self, group: Tags) -> Evaluation {
  spec plan = @plan
  claim result.group == group and result.inputs.list().size == plan.references.size
  claim every at, input in result.inputs.list() {
    input.is_faithful(plan.references[at], @submission, group)
  }

  claim result.verdict == plan.relation.judge(result.inputs.ranges, @outline)
  claim are_findings(result.findings, plan, group, result.inputs.list())
  claim result.outcome == conditions.outcome(result.findings, result.verdict.outcome)

  // Rounding alone never fails a check, with conditions or without.
  claim every truths: List<Ratio> {
    if result.outcome == :failed
        and expression.are_possible(truths, ranges_of(result.inputs.list())) {
      not plan.relation.is_true(truths)
        and every planned in plan.tests { is_met(planned, truths, result.inputs.list()) }
    }
  }

  // It's not applicable just when a condition is false as submitted.
  claim every numbers: List<Ratio> {
    if conditions.are_submitted(numbers, ranges_of(result.inputs.list())) {
      (result.outcome == :not_applicable) == any planned in plan.tests {
        is_known(planned, plan, group, result.inputs.list())
          and not is_met(planned, numbers, result.inputs.list())
      }
    }
  }

  inputs = @look_up(group)
  findings = @test_conditions(group, inputs)
  verdict = @plan.relation.judge(inputs.ranges, @outline)
  outcome = conditions.outcome(findings, verdict.outcome)
  Evaluation { group, inputs, findings, verdict, outcome }
}

// From a check as it was written to the figures that are compared: on a dimension that it doesn't
// vary, each has its group's value, so no euros are ever set against dollars.
pub proof fn paired_figures_agree(
  check: Check,
  submission: Submission,
  group_count: Size,
  group: Tags,
  dimension: Text,
) {
  require not check.varies(dimension)
  claim if Plan(check, submission) returns plan {
    if Evaluator(plan, submission, group_count).evaluate(group) returns evaluation {
      every input in evaluation.inputs.list() {
        if input.figure is some(figure) { figure.tags.get(dimension) == group.get(dimension) }
      }
    }
  }
}
