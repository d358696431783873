// Finds the groups of figures that a check applies to, and evaluates it on each.
import ./checks { Reference }
import ./expression { Verdict }
import ./figures { Figure, Submission }
import ./fraction { Fraction }
import ./period
import ./plan { Plan }
import ./range { Range }
import ./ratio { Ratio }
import ./tags { Tags }

// Returns, in order, each group in scope where the check finds at least one figure. A group is the
// tags that its figures share.
pub fn groups(plan: Plan, submission: Submission) -> List<Tags> {
  // No group is repeated.
  claim every i in 0..result.size {
    every j in 0..i { result[i] != result[j] }
  }

  claim every group in result { applies(plan, submission, group) }

  // No figure's group is left out, if the check applies to it.
  claim every reference in plan.references {
    every tags in submission.tags_of(reference.item) {
      if applies(plan, submission, tags.without(plan.varied)) {
        result.has(tags.without(plan.varied))
      }
    }
  }

  var candidates = reported_groups(plan, submission)
  candidates.extend(later_groups(plan, candidates.keys()))
  candidates.keys().filter(group => applies(plan, submission, group)).sorted()
}

// Returns the group of each figure of the check's items.
fn reported_groups(plan: Plan, submission: Submission) -> Set<Tags> {
  claim every reference in plan.references {
    every tags in submission.tags_of(reference.item) { result.has(tags.without(plan.varied)) }
  }

  var found = Set<Tags>()
  items = plan.items().keys()
  for at, item in items {
    invariant every done in items[..at] {
      every tags in submission.tags_of(done) { found.has(tags.without(plan.varied)) }
    }

    found.extend(submission.tags_of(item).map(tags => tags.without(plan.varied)))
  }

  found
}

// Moves groups forward to each reported period that steps back to them. Otherwise a currency that
// has dropped out since the last period would never be checked against its opening balance.
fn later_groups(plan: Plan, known: [Tags]) -> List<Tags> {
  var steps = Set<period.Months>()
  for reference in plan.references {
    for override in reference.overrides {
      if override.choice is :earlier(months) { steps.add(months) }
    }
  }

  var by_period = Map<Text, List<Tags>>()
  for group in known {
    by_period.get_or_insert(group.get(period.dimension) else continue, []).push(group)
  }

  var moved = List<Tags>()
  for months in steps {
    for later, _ in by_period {
      opening = by_period.get(period.earlier(later, months) else continue) else continue
      moved.append(opening.map(group => group.setting(period.dimension, later)))
    }
  }

  moved
}

fn applies(plan: Plan, submission: Submission, group: Tags) -> Bool {
  plan.scope.all(span => span.admits(group))
    and plan.references.any(reference => find(reference, submission, group) is not none)
}

// The figure is of the reference's item, and agrees with the group on every dimension that the
// reference doesn't override. That includes having no dimension that the group lacks.
pub spec fn belongs(figure: Figure, reference: Reference, group: Tags) -> Bool {
  figure.item == reference.item and every dimension: Text {
    reference.overrides.any(override => override.dimension == dimension)
      or figure.tags.get(dimension) == group.get(dimension)
  }
}

fn find(reference: Reference, submission: Submission, group: Tags) -> read Figure? {
  from submission
  claim if result is some(figure) { belongs(figure, reference, group) }

  var tags = group
  for at, override in reference.overrides {
    invariant every dimension: Text {
      reference.overrides[..at].any(done => done.dimension == dimension)
        or tags.get(dimension) == group.get(dimension)
    }

    tags = match override.choice_in(group) {
      :value(value) => tags.setting(override.dimension, value)
      :absent => tags.setting(override.dimension, none)
      :earlier(_) | :unreported => return none
    }
  }

  submission.find(reference.item, tags)
}

// What one reference stands for in one group. `range` is none if that's unknown.
pub data Input { figure: Figure?, range: Range? }

// A figure stands for its own range, and a missing one for 0 or for nothing.
pub spec fn Input.is_faithful(self, reference: Reference) -> Bool {
  if @figure?.amount is some(amount) { return @range == amount.range }
  range = @range else return true
  reference.is_zero_if_missing and every x: Ratio { range.holds(x) == (x.top == 0) }
}

fn input(reference: Reference, submission: Submission, group: Tags) -> Input {
  claim if result.figure is some(figure) { belongs(figure, reference, group) }
  claim result.is_faithful(reference)

  figure = find(reference, submission, group)
  if figure is some(found) and found.amount is some(amount) {
    return Input { figure: found, range: amount.range }
  }

  // A step that reaches no period names no figure, so there's none to take as zero.
  is_zero = reference.is_zero_if_missing and not reference.has_bad_step(group)
  range: Range? = if is_zero { Range.exactly(Fraction.whole(0)) } else { none }
  Input { figure, range }
}

// `inputs` are in the order of the plan's references.
pub data Evaluation { group: Tags, inputs: List<Input>, verdict: Verdict }

pub fn evaluate(plan: Plan, submission: Submission, group: Tags) -> Evaluation {
  claim result.group == group and result.inputs.size == plan.references.size
  claim every at, used in result.inputs {
    if used.figure is some(figure) { belongs(figure, plan.references[at], group) }
  }

  claim every at, used in result.inputs { used.is_faithful(plan.references[at]) }
  claim result.verdict == plan.condition.judge(result.inputs.map(used => used.range))

  inputs = plan.references.map(reference => input(reference, submission, group))
  verdict = plan.condition.judge(inputs.map(used => used.range))
  Evaluation { group, inputs, verdict }
}
