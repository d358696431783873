// Finds the groups that a check's items are reported in, without going through all of their figures
// for each check.
part of pairing

// The surveys that earlier checks have made, by the item and the dimensions that are varied.
pub type Surveys { made: Map<(Text, List<Text>), Frozen<Survey>> = Map() }

// `samples` has the position of one figure for each of the item's groups. The groups themselves
// could take as much memory as the figures, for each survey.
type Survey { item: Text, samples: List<Size>, periods: Set<Text> }

pub fn Surveys.new() -> Surveys { Surveys {} }

pub spec fn Surveys.are_of(self, submission: Submission) -> Bool {
  every key, survey in @made { survey.item == key.0 and survey.is_right(key.1, submission) }
}

spec fn Survey.is_right(self, varied: [Text], submission: Submission) -> Bool {
  opaque
  (every group: Tags {
    is_reported_for(@item, group, varied, submission) == any at in @samples {
      submission.tags_at(@item, at) is some(tags) and is_group_of(group, tags, varied)
    }
  })
    and every name: Text {
      @periods.has(name) == any group: Tags {
        is_reported_for(@item, group, varied, submission) and group.get(period.dimension) == name
      }
    }
}

fn Survey.new(item: Str, varied: [Text], submission: Submission) -> Survey {
  claim result.item == item and result.is_right(varied, submission)

  var samples = Map<Tags, Size>()
  for at in 0..submission.count(item) { samples[group_at(item, at, varied, submission)] = at }

  var periods = Set<Text>()
  for group, _ in samples { periods.add(group.get(period.dimension) else continue) }
  Survey { item, samples: samples.values(), periods }
}

fn Survey.groups(self, varied: [Text], submission: Submission) -> List<Tags> {
  proved require @is_right(varied, submission)
  claim every group: Tags {
    result.has(group) == is_reported_for(@item, group, varied, submission)
  }

  @samples.map(at => group_at(@item, at, varied, submission))
}

fn group_at(item: Str, at: Size, varied: [Text], submission: Submission) -> Tags {
  group_of(submission.tags_at(item, at) else panic("the item has a figure there"), varied)
}

fn group_of(figure_tags: Tags, varied: [Text]) -> Tags {
  claim is_group_of(result, figure_tags, varied)
  claim every group: Tags {
    if is_group_of(group, figure_tags, varied) { group == result }
  } by {
    tags.equal_if_they_agree(group, result)
  }

  figure_tags.without(varied)
}

// There's a survey for each of the check's items, and for no other.
spec fn are_for(all: [Frozen<Survey>], plan: Plan, submission: Submission) -> Bool {
  (every survey in all { survey.is_right(plan.varied, submission) }) and every item: Text {
    (any survey in all { survey.item == item })
      == any reference in plan.references { reference.item == item }
  }
}

fn Surveys.of(edit self, plan: Plan, submission: Submission) -> List<Frozen<Survey>> {
  proved require @are_of(submission)
  claim @are_of(submission) and are_for(result, plan, submission)

  var all = List<Frozen<Survey>>()
  for item in plan.items().keys() {
    key = (copy item, copy plan.varied)
    if not @made.has(key) {
      @made[key] = Frozen.of(Survey(item, plan.varied, submission))
    }

    all.push(@made[key])
  }

  all
}

fn reported_periods(
  plan: Plan,
  submission: ProofOnly<Submission>,
  all: [Frozen<Survey>],
) -> Set<Text> {
  proved require are_for(all, plan, submission)
  claim every name: Text {
    result.has(name) == any group: Tags {
      is_reported(group, plan, submission) and group.get(period.dimension) == name
    }
  }

  Set.of(all.flat_map(survey => survey.periods.keys()))
}

// The group is one of those that are known, or a step back from it reaches one.
spec fn is_reached(group: Tags, known: [Tags], plan: Plan) -> Bool {
  known.has(group) or any months: period.Months {
    steps_back(plan, months) and follows_any(group, known, months)
  }
}

// Returns enough of the reported groups to reach each one that's due.
fn reported_groups(plan: Plan, submission: Submission, all: [Frozen<Survey>]) -> List<Tags> {
  proved require are_for(all, plan, submission)
  claim every group in result { is_reported(group, plan, submission) }
  claim every group: Tags {
    if is_due(group, plan, submission) { is_reached(group, result, plan) }
  }

  leads = shortcut(plan, submission, all.sum(survey => survey.samples.size))
    else return all.flat_map(survey => survey.groups(plan.varied, submission))
  leads.flat_map(lead => {
    submission.tags_having(lead.item, lead.tags).map(tags => group_of(tags, plan.varied))
  })
}

// Leads to those of the item's figures that have all of the tags.
type Lead { item: Text, tags: List<Tag> }

// Returns leads that reach each group that's due, if following them takes less work than `limit`.
fn shortcut(plan: Plan, submission: Submission, limit: Int) -> List<Lead>? {
  var ways = List<List<Lead>>()
  if plan.references.size < limit and plan.references.all(r => stays_in_group(r, plan.varied)) {
    ways.push(plan.references.map(r => Lead { item: r.item, tags: r.named_tags() }))
  }

  // A list of periods doesn't say which ones a step back reaches.
  for span in plan.scope {
    :listed(values) = span.values else continue
    items = plan.items().keys()
    if span.dimension == period.dimension or items.size * values.size >= limit { continue }
    ways.push(items.flat_map(item => {
      values.map(value => Lead { item, tags: [Tag { dimension: span.dimension, value }] })
    }))
  }

  best = try ways.min_by(leads => work(leads, submission))
  if work(best, submission) < limit { best } else { none }
}

fn work(leads: [Lead], submission: Submission) -> Int {
  leads.sum(lead => submission.search_size(lead.item, lead.tags))
}

// Its figure is in the group itself, or a step before it, unlike `capital[counterparty = none]`
// under `for each counterparty`.
fn stays_in_group(reference: Reference, varied: [Text]) -> Bool {
  reference.overrides.all(override => {
    varied.has(override.dimension)
      or (override.dimension == period.dimension and override.choice is :earlier(_))
  })
}
