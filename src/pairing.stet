// Finds the groups of figures that a check applies to, and evaluates it on each.
import ./checks { Reference }
import ./expression { Verdict }
import ./figures { Figure, Submission }
import ./fraction { Fraction }
import ./period
import ./plan { Plan }
import ./range { Range }
import ./tags { Tags }

// Returns, in order, each group in scope where the check finds at least one figure. A group is the
// tags that its figures share.
pub fn groups(plan: Plan, submission: Submission) -> List<Tags> {
  var candidates = Set<Tags>()
  for item in plan.items() {
    for tags in submission.tags_of(item) { candidates.add(tags.without(plan.varied)) }
  }

  candidates.extend(later_groups(plan, candidates.keys()))
  candidates.keys().filter(group => applies(plan, submission, group)).sorted()
}

// Moves groups forward to each reported period that steps back to them. Otherwise a currency that
// has dropped out since the last period would never be checked against its opening balance.
fn later_groups(plan: Plan, known: [Tags]) -> List<Tags> {
  var steps = Set<period.Months>()
  for reference in plan.references {
    for override in reference.overrides {
      if override.choice is :earlier(months) { steps.add(months) }
    }
  }

  var by_period = Map<Text, List<Tags>>()
  for group in known {
    by_period.get_or_insert(group.get(period.dimension) else continue, []).push(group)
  }

  var moved = List<Tags>()
  for months in steps {
    for later, _ in by_period {
      opening = by_period.get(period.earlier(later, months) else continue) else continue
      moved.append(opening.map(group => group.setting(period.dimension, later)))
    }
  }

  moved
}

fn applies(plan: Plan, submission: Submission, group: Tags) -> Bool {
  plan.scope.all(span => span.admits(group))
    and plan.references.any(reference => find(reference, submission, group) is not none)
}

// The figure has to have exactly the group's tags, apart from what the reference overrides.
fn find(reference: Reference, submission: Submission, group: Tags) -> read Figure? {
  from submission

  var tags = group
  for override in reference.overrides {
    tags = match override.choice_in(group) {
      :value(value) => tags.setting(override.dimension, value)
      :absent => tags.setting(override.dimension, none)
      :earlier(_) | :unreported => return none
    }
  }

  submission.find(reference.item, tags)
}

// What one reference stands for in one group. `range` is none if that's unknown.
pub data Input { figure: Figure?, range: Range? }

fn input(reference: Reference, submission: Submission, group: Tags) -> Input {
  figure = find(reference, submission, group)
  if figure is some(found) and found.amount is some(amount) {
    return Input { figure: found, range: amount.range }
  }

  // A step that reaches no period names no figure, so there's none to take as zero.
  is_zero = reference.is_zero_if_missing and not reference.has_bad_step(group)
  range: Range? = if is_zero { Range.exactly(Fraction.whole(0)) } else { none }
  Input { figure, range }
}

// `inputs` are in the order of the plan's references.
pub data Evaluation { group: Tags, inputs: List<Input>, verdict: Verdict }

pub fn evaluate(plan: Plan, submission: Submission, group: Tags) -> Evaluation {
  inputs = plan.references.map(reference => input(reference, submission, group))
  verdict = plan.condition.judge(inputs.map(each_input => each_input.range))
  Evaluation { group, inputs, verdict }
}
