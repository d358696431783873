// Decides which groups a check is evaluated for.
part of pairing

// A check is evaluated for each group in its `for each` where it finds a figure, if the group is
// reported or a step back brings it forward.
pub spec fn is_due(group: Tags, plan: Plan, submission: Submission) -> Bool {
  (every span in plan.scope { span.covers(group) })
    and has_figure(group, plan, submission)
    and (is_reported(group, plan, submission) or is_brought_forward(group, plan, submission))
}

// The run is for one period alone, and the group has another.
pub spec fn is_left_out(group: Tags, only_period: Text?) -> Bool {
  only_period is some(wanted) and group.get(period.dimension) is some(own) and own != wanted
}

// One of the check's evaluations that aren't left out has this value.
pub spec fn is_evaluated(tag: Tag, only_period: Text?, plan: Plan, submission: Submission) -> Bool {
  any group: Tags {
    is_due(group, plan, submission)
      and not is_left_out(group, only_period)
      and group.get(tag.dimension) == tag.value
  }
}

pub spec fn has_figure(group: Tags, plan: Plan, submission: Submission) -> Bool {
  opaque
  any reference in plan.references {
    any figure: Figure { belongs(figure, reference, submission, group) }
  }
}

pub spec fn is_reported(group: Tags, plan: Plan, submission: Submission) -> Bool {
  opaque
  any reference in plan.references {
    is_reported_for(reference.item, group, plan.varied, submission)
  }
}

// A figure of the item has the group's tags, apart from the dimensions that are varied.
pub spec fn is_reported_for(
  item: Str,
  group: Tags,
  varied: [Text],
  submission: Submission,
) -> Bool {
  opaque
  any tags: Tags {
    submission.find(item, tags) is not none and is_group_of(group, tags, varied)
  }
}

pub spec fn is_group_of(group: Tags, tags: Tags, varied: [Text]) -> Bool {
  every dimension: Text {
    group.get(dimension) == if varied.has(dimension) { none } else { tags.get(dimension) }
  }
}

// Something is reported in the group's period, and the group itself was reported a step earlier.
pub spec fn is_brought_forward(group: Tags, plan: Plan, submission: Submission) -> Bool {
  (any current: Tags {
    is_reported(current, plan, submission) and have_same_period(current, group)
  })
    and any opening: Tags, months: period.Months {
      is_reported(opening, plan, submission)
        and steps_back(plan, months)
        and follows(group, opening, months)
    }
}

pub spec fn have_same_period(a: Tags, b: Tags) -> Bool {
  a.get(period.dimension) == b.get(period.dimension)
}

pub spec fn steps_back(plan: Plan, months: period.Months) -> Bool {
  opaque
  any reference in plan.references {
    any override in reference.overrides { override.choice == :earlier(months) }
  }
}

pub spec fn follows(group: Tags, opening: Tags, months: period.Months) -> Bool {
  opaque
  group.get(period.dimension) is some(later)
    and period.earlier(later, months) is some(reached)
    and opening.get(period.dimension) == reached
    and every dimension: Text {
      dimension == period.dimension or group.get(dimension) == opening.get(dimension)
    }
}

// So a comparison isn't made again for each value of a dimension that the check varies.
pub proof fn has_no_varied_dimension(
  group: Tags,
  plan: Plan,
  submission: Submission,
  dimension: Text,
) {
  require plan.varied.has(dimension)
  claim if is_due(group, plan, submission) { group.get(dimension) is none }
}

// Returns, in order, each group that the check is evaluated for. A group is the tags that its
// figures share. `only_period` picks among groups and not figures, since a step back or an `over`
// still needs those of other periods.
pub fn groups(
  plan: Plan,
  submission: Submission,
  only_period: Text?,
  edit surveys: Surveys,
) -> List<Tags> {
  proved require surveys.are_of(submission)
  claim surveys.are_of(submission)

  // Only the groups of another period are left out, and none is made up.
  claim every group: Tags {
    result.has(group) == (is_due(group, plan, submission) and not is_left_out(group, only_period))
  }

  // No group is repeated: any two differ in some dimension.
  claim every i in 0..result.size {
    every j in 0..i {
      any dimension: Text { result[i].get(dimension) != result[j].get(dimension) }
    }
  } by {
    tags.equal_if_they_agree(result[i], result[j])
  }

  var found = candidates(plan, submission, edit surveys).into_list()
  found.retain(group => stays(group, only_period) and is_in_scope(group, plan))
  prove every group: Tags {
    (found.has(group) and has_figure(group, plan, submission))
      == (is_due(group, plan, submission) and not is_left_out(group, only_period))
  }

  keep_those_with_figures(edit found, plan, submission)
  found.sort()
  found
}

fn is_in_scope(group: Tags, plan: Plan) -> Bool {
  claim result == every span in plan.scope { span.covers(group) }

  plan.scope.all(span => span.admits(group))
}

fn stays(group: Tags, only_period: Text?) -> Bool {
  wanted = only_period else return true
  own = group.get(period.dimension) else return true
  own == wanted
}

fn candidates(plan: Plan, submission: Submission, edit surveys: Surveys) -> Set<Tags> {
  proved require surveys.are_of(submission)
  claim surveys.are_of(submission)
  claim every group: Tags {
    if result.has(group) {
      is_reported(group, plan, submission) or is_brought_forward(group, plan, submission)
    }
  }

  claim every group: Tags {
    if is_due(group, plan, submission) { result.has(group) }
  }

  surveyed = surveys.of(plan, submission)
  var found = Set.of(reported_groups(plan, submission, surveyed))
  all_steps = steps(plan)
  if all_steps.is_empty() { return found }

  reported = found.keys()
  periods = reported_periods(plan, proof_only(submission), surveyed).keys()
  prove every name: Text {
    periods.has(name) == any group: Tags {
      is_reported(group, plan, submission) and group.get(period.dimension) == name
    }
  }

  for at, months in all_steps {
    invariant every group: Tags {
      found.has(group)
        == (reported.has(group)
          or any done in all_steps[..at] { is_moved_from(reported, group, periods, done) })
    }

    found.extend(later_groups(reported, periods, months))
  }

  prove every group: Tags, months: period.Months {
    if all_steps.has(months) and is_moved_from(reported, group, periods, months) {
      is_brought_forward(group, plan, submission)
    }
  }

  prove every group: Tags {
    if is_due(group, plan, submission) { is_reached(group, reported, plan) }
  }

  prove every group: Tags {
    if is_due(group, plan, submission) and group.get(period.dimension) is some(own) {
      periods.has(own)
    }
  } by {
    period_is_reported(group, plan, submission)
  }

  prove every group: Tags, months: period.Months {
    if is_due(group, plan, submission)
        and steps_back(plan, months)
        and follows_any(group, reported, months) {
      is_moved_from(reported, group, periods, months)
    }
  }

  found
}

proof fn period_is_reported(group: Tags, plan: Plan, submission: Submission) {
  claim if is_due(group, plan, submission) {
    any current: Tags {
      is_reported(current, plan, submission) and have_same_period(current, group)
    }
  }
}

// The group is one of those that are known, or a step back from it reaches one.
spec fn is_reached(group: Tags, known: [Tags], plan: Plan) -> Bool {
  known.has(group) or any months: period.Months {
    steps_back(plan, months) and follows_any(group, known, months)
  }
}

// Returns enough of the reported groups to reach each one that's due. They come from the leads if
// that's quicker, and otherwise from the surveys.
fn reported_groups(plan: Plan, submission: Submission, all: [Frozen<Survey>]) -> List<Tags> {
  proved require are_for(all, plan, submission)
  claim every group in result { is_reported(group, plan, submission) }
  claim every group: Tags {
    if is_due(group, plan, submission) { is_reached(group, result, plan) }
  }

  surveyed_count = all.sum(survey => survey.samples.size)
  if cheapest_leads(plan, submission, surveyed_count) is some(leads) {
    return groups_led_to(leads, plan.varied, submission)
  }

  surveyed_groups(plan, submission, all)
}

fn group_of(figure_tags: Tags, varied: [Text]) -> Tags {
  claim is_group_of(result, figure_tags, varied)
  claim every group: Tags {
    if is_group_of(group, figure_tags, varied) { group == result }
  } by {
    tags.equal_if_they_agree(group, result)
  }

  figure_tags.without(varied)
}

fn steps(plan: Plan) -> List<period.Months> {
  claim every months: period.Months { result.has(months) == steps_back(plan, months) }

  overrides = plan.references.flat_map(reference => reference.overrides)
  Set.of(overrides.filter_map(o => if o.choice is :earlier(months) { months } else { none })).keys()
}

spec fn is_moved_from(known: [Tags], group: Tags, periods: [Text], months: period.Months) -> Bool {
  group.get(period.dimension) is some(own)
    and periods.has(own)
    and follows_any(group, known, months)
}

spec fn follows_any(group: Tags, openings: [Tags], months: period.Months) -> Bool {
  opaque
  any opening in openings { follows(group, opening, months) }
}

// Moves groups forward to each reported period that steps back to them. Otherwise a currency that
// has dropped out since the last period would never be checked against its opening balance.
fn later_groups(known: [Tags], periods: [Text], months: period.Months) -> List<Tags> {
  claim every group: Tags {
    result.has(group) == is_moved_from(known, group, periods, months)
  }

  by_period = group_by_period(known)
  var moved = List<Tags>()
  for later in periods {
    moved.append(moved_to(later, months, by_period, proof_only(known)))
  }

  moved
}

spec fn is_by_period(by_period: Map<Text, List<Tags>>, known: [Tags]) -> Bool {
  every name: Text, group: Tags {
    (by_period.get(name) is some(listed) and listed.has(group))
      == (known.has(group) and group.get(period.dimension) == name)
  }
}

fn group_by_period(known: [Tags]) -> Map<Text, List<Tags>> {
  claim is_by_period(result, known)

  var by_period = Map<Text, List<Tags>>()
  for group in known {
    by_period.get_or_insert(group.get(period.dimension) else continue, []).push(group)
  }

  by_period
}

// Returns the groups that a step back from `later` reaches, with `later` as their period.
fn moved_to(
  later: Str,
  months: period.Months,
  by_period: Map<Text, List<Tags>>,
  known: ProofOnly<List<Tags>>,
) -> List<Tags> {
  proved require is_by_period(by_period, known)
  claim every group in result {
    group.get(period.dimension) == later and follows_any(group, known, months)
  }

  claim every group: Tags, opening: Tags {
    if known.has(opening)
        and group.get(period.dimension) == later
        and follows(group, opening, months) {
      result.has(group)
    }
  } by {
    tags.equal_if_they_agree(group, opening.setting(period.dimension, later))
  }

  openings = by_period.get(period.earlier(later, months) else return []) else return []
  prove every opening in openings {
    known.has(opening) and follows(opening.setting(period.dimension, later), opening, months)
  }

  openings.map(group => group.setting(period.dimension, later))
}

fn keep_those_with_figures(edit all: List<Tags>, plan: Plan, submission: Submission) {
  claim every group: Tags {
    all.has(group) == ((old all).has(group) and has_figure(group, plan, submission))
  }

  claim if (old all).all_distinct(group => group) { all.all_distinct(group => group) }

  // This one is sized for the candidates. `Evaluator.new` makes its own, for the groups that stay.
  finder = Finder(plan, submission, all.size)
  all.retain(group => finds_figure(plan, submission, group, finder))
}

fn finds_figure(plan: Plan, submission: Submission, group: Tags, finder: Finder) -> Bool {
  proved require finder.is_for(plan, submission)
  claim result == has_figure(group, plan, submission)

  finder.positions_in(group).any(at => find(plan.references[at], submission, group) is not none)
}
