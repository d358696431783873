// Finds the groups that a check's items are reported in, without going through all of their figures
// for each check.
part of pairing

// The surveys that earlier checks have made, by the item and the dimensions that are varied.
pub type Surveys { made: Map<(Text, List<Text>), Frozen<Survey>> = Map() }

// `samples` has the position of one figure for each of the item's groups. The groups themselves
// could take as much memory as the figures, for each survey.
type Survey { item: Text, samples: List<Size>, periods: Set<Text> }

pub fn Surveys.new() -> Surveys { Surveys {} }

pub spec fn Surveys.are_of(self, submission: Submission) -> Bool {
  every key, survey in @made { survey.item == key.0 and survey.is_right(key.1, submission) }
}

spec fn Survey.is_right(self, varied: [Text], submission: Submission) -> Bool {
  are_samples(@samples, @item, varied, submission)
    and are_periods(@periods, @item, varied, submission)
}

spec fn are_samples(samples: [Size], item: Str, varied: [Text], submission: Submission) -> Bool {
  opaque
  every group: Tags {
    is_reported_for(item, group, varied, submission)
      == any at in samples { is_sample(at, group, item, varied, submission) }
  }
}

spec fn are_periods(periods: Set<Text>, item: Str, varied: [Text], submission: Submission) -> Bool {
  opaque
  every name: Text {
    periods.has(name) == any group: Tags {
      is_reported_for(item, group, varied, submission) and group.get(period.dimension) == name
    }
  }
}

fn Survey.new(item: Str, varied: [Text], submission: Submission) -> Survey {
  claim result.item == item and result.is_right(varied, submission)

  var samples = Map<Tags, Size>()
  for at in 0..submission.count(item) {
    invariant every group, sample in samples { is_sample(sample, group, item, varied, submission) }
    invariant every done: Size, group: Tags {
      if done < at and is_sample(done, group, item, varied, submission) { samples.has(group) }
    }

    samples[group_at(item, at, varied, submission)] = at
  }

  prove every group: Tags {
    samples.has(group) == is_reported_for(item, group, varied, submission)
  }

  Survey { item, samples: samples.values(), periods: periods_of(samples) }
}

fn periods_of(samples: Map<Tags, Size>) -> Set<Text> {
  claim every name: Text {
    result.has(name)
      == any group: Tags { samples.has(group) and group.get(period.dimension) == name }
  }

  var periods = Set<Text>()
  for group, _ in samples {
    invariant every name: Text {
      periods.has(name) == any done: Tags {
        samples.has(done) and not _rest.has(done) and done.get(period.dimension) == name
      }
    }

    periods.add(group.get(period.dimension) else continue)
  }

  periods
}

fn Survey.groups(self, varied: [Text], submission: Submission) -> List<Tags> {
  proved require @is_right(varied, submission)
  claim every group: Tags {
    result.has(group) == is_reported_for(@item, group, varied, submission)
  }

  @samples.map(at => group_at(@item, at, varied, submission))
}

// The item's figure at this position is in the group.
spec fn is_sample(
  at: Size,
  group: Tags,
  item: Str,
  varied: [Text],
  submission: Submission,
) -> Bool {
  submission.tags_at(item, at) is some(tags) and is_group_of(group, tags, varied)
}

fn group_at(item: Str, at: Size, varied: [Text], submission: Submission) -> Tags {
  claim every group: Tags {
    is_sample(at, group, item, varied, submission) == (group == result)
  }

  group_of(submission.tags_at(item, at) else panic("the item has a figure there"), varied)
}

fn group_of(figure_tags: Tags, varied: [Text]) -> Tags {
  claim is_group_of(result, figure_tags, varied)
  claim every group: Tags {
    if is_group_of(group, figure_tags, varied) { group == result }
  } by {
    tags.equal_if_they_agree(group, result)
  }

  figure_tags.without(varied)
}

// Between them, the surveys have just the groups that the check's items are reported in.
spec fn are_for(all: [Frozen<Survey>], plan: Plan, submission: Submission) -> Bool {
  (every survey in all { survey.is_right(plan.varied, submission) }) and every group: Tags {
    is_reported(group, plan, submission)
      == any survey in all { is_reported_for(survey.item, group, plan.varied, submission) }
  }
}

fn Surveys.of(edit self, plan: Plan, submission: Submission) -> List<Frozen<Survey>> {
  proved require @are_of(submission)
  claim @are_of(submission) and are_for(result, plan, submission)

  var all = List<Frozen<Survey>>()
  items = plan.items().keys()
  for at, item in items {
    invariant @are_of(submission) and all.size == at
    invariant every i in 0..at {
      all[i].item == items[i] and all[i].is_right(plan.varied, submission)
    }

    key = (copy item, copy plan.varied)
    if not @made.has(key) {
      @made[key] = Frozen.of(Survey(item, plan.varied, submission))
    }

    all.push(@made[key])
  }

  all
}

fn reported_periods(
  plan: Plan,
  submission: ProofOnly<Submission>,
  all: [Frozen<Survey>],
) -> Set<Text> {
  proved require are_for(all, plan, submission)
  claim every name: Text {
    result.has(name) == any group: Tags {
      is_reported(group, plan, submission) and group.get(period.dimension) == name
    }
  }

  var periods = Set<Text>()
  for at, survey in all {
    invariant every name: Text {
      periods.has(name) == any done in all[..at] { done.periods.has(name) }
    }

    periods.add_all(survey.periods)
  }

  periods
}

// The group is one of those that are known, or a step back from it reaches one.
spec fn is_reached(group: Tags, known: [Tags], plan: Plan) -> Bool {
  known.has(group) or any months: period.Months {
    steps_back(plan, months) and follows_any(group, known, months)
  }
}

// Returns enough of the reported groups to reach each one that's due.
fn reported_groups(plan: Plan, submission: Submission, all: [Frozen<Survey>]) -> List<Tags> {
  proved require are_for(all, plan, submission)
  claim every group in result { is_reported(group, plan, submission) }
  claim every group: Tags {
    if is_due(group, plan, submission) { is_reached(group, result, plan) }
  }

  if shortcut(plan, submission, all.sum(survey => survey.samples.size)) is some(leads) {
    return groups_led_to(leads, plan.varied, submission)
  }

  surveyed_groups(plan, submission, all)
}

fn surveyed_groups(plan: Plan, submission: Submission, all: [Frozen<Survey>]) -> List<Tags> {
  proved require are_for(all, plan, submission)
  claim every group: Tags { result.has(group) == is_reported(group, plan, submission) }

  var found = List<Tags>()
  for at, survey in all {
    invariant every group: Tags {
      found.has(group)
        == any done in all[..at] { is_reported_for(done.item, group, plan.varied, submission) }
    }

    found.append(survey.groups(plan.varied, submission))
  }

  found
}

// A lead is a query whose figures' groups are worth looking at.
spec fn leads_to(lead: Query, group: Tags, varied: [Text], submission: Submission) -> Bool {
  opaque
  any tags: Tags {
    submission.find(lead.item, tags) is not none
      and lead.fits(tags)
      and is_group_of(group, tags, varied)
  }
}

fn groups_of(lead: Query, varied: [Text], submission: Submission) -> List<Tags> {
  claim every group: Tags {
    result.has(group) == leads_to(lead, group, varied, submission)
  }

  submission.search(lead).map(tags => group_of(tags, varied))
}

fn groups_led_to(leads: [Query], varied: [Text], submission: Submission) -> List<Tags> {
  claim every group: Tags {
    result.has(group) == any lead in leads { leads_to(lead, group, varied, submission) }
  }

  leads.flat_map(lead => groups_of(lead, varied, submission))
}

// The group is the opening itself, or one of the check's steps back from it reaches that.
spec fn comes_from(group: Tags, opening: Tags, plan: Plan) -> Bool {
  group == opening
    or any months: period.Months { steps_back(plan, months) and follows(group, opening, months) }
}

// They're for the check's items, and each group that's due comes from one that they lead to.
spec fn are_enough(leads: [Query], plan: Plan, submission: Submission) -> Bool {
  opaque
  (every lead in leads {
    any reference in plan.references { reference.item == lead.item }
  })
    and every group: Tags {
      if is_due(group, plan, submission) { is_led_to(group, leads, plan, submission) }
    }
}

spec fn is_led_to(group: Tags, leads: [Query], plan: Plan, submission: Submission) -> Bool {
  any lead in leads {
    any opening: Tags {
      leads_to(lead, opening, plan.varied, submission) and comes_from(group, opening, plan)
    }
  }
}

// Returns the leads that take the least work to follow, if that's less than `limit`.
fn shortcut(plan: Plan, submission: Submission, limit: Int) -> List<Query>? {
  claim if result is some(leads) { are_enough(leads, plan, submission) }

  figures: ProofOnly<Submission> = proof_only(submission)
  var ways = plan.scope.filter_map(span => leads_by_list(span, plan, figures, limit))
  if leads_by_brackets(plan, figures, limit) is some(leads) { ways.push(leads) }
  prove every leads in ways { are_enough(leads, plan, submission) }
  best = ways[try ways.find_min_by(leads => work(leads, submission))]
  if work(best, submission) < limit { best } else { none }
}

// Each group has one of the values that a `for each` lists.
fn leads_by_list(
  span: Span,
  plan: Plan,
  submission: ProofOnly<Submission>,
  limit: Int,
) -> List<Query>? {
  proved require plan.scope.has(span)
  claim if result is some(leads) { are_enough(leads, plan, submission) }

  :listed(values) = span.values else return none
  items = plan.items().keys()

  // A list of periods doesn't have the ones that a step back reaches.
  if span.dimension == period.dimension or items.size * values.size >= limit { return none }
  leads = leads_for(items, span.dimension, values)
  prove every item: Text {
    items.has(item) == any reference in plan.references { reference.item == item }
  }

  prove every opening: Tags, item: Text, value: Text {
    if items.has(item)
        and values.has(value)
        and opening.get(span.dimension) == value
        and is_reported_for(item, opening, plan.varied, submission) {
      any lead in leads { leads_to(lead, opening, plan.varied, submission) }
    }
  }

  prove every opening: Tags {
    if is_reported(opening, plan, submission) and span.covers(opening) {
      any lead in leads { leads_to(lead, opening, plan.varied, submission) }
    }
  }

  prove every group: Tags {
    if is_due(group, plan, submission) {
      any opening: Tags {
        is_reported(opening, plan, submission)
          and span.covers(opening)
          and comes_from(group, opening, plan)
      }
    }
  }

  leads
}

fn leads_for(items: [Text], dimension: Str, values: [Text]) -> List<Query> {
  claim every lead in result { items.has(lead.item) }
  claim every item: Text, value: Text {
    if items.has(item) and values.has(value) {
      any lead in result { lead == Query { item, tags: [Tag { dimension, value }] } }
    }
  }

  items.flat_map(item => values.map(value => Query { item, tags: [Tag { dimension, value }] }))
}

// In each group, some reference finds a figure that has what it asks for.
fn leads_by_brackets(plan: Plan, submission: ProofOnly<Submission>, limit: Int) -> List<Query>? {
  claim if result is some(leads) { are_enough(leads, plan, submission) }

  if plan.references.size >= limit { return none }
  if not plan.references.all(reference => stays_in_group(reference, plan.varied)) { return none }
  leads = plan.references.map(reference => lead_of(reference, plan.varied))
  prove every group: Tags, figure: Figure, at: Size {
    if is_due(group, plan, submission)
        and at < leads.size
        and belongs(figure, plan.references[at], submission, group) {
      is_led_to(group, leads, plan, submission)
    }
  } by {
    brackets_lead_to(group, figure, plan.references[at], leads[at], plan, submission)
  }

  leads
}

// An item that gives no value for a varied dimension means the figure without it.
fn lead_of(reference: Reference, varied: [Text]) -> Query {
  claim is_lead_of(result, reference, varied)

  lacking = varied.filter(dimension => {
    reference.overrides.all(o => o.dimension != dimension or o.choice == :absent)
  })

  Query { item: reference.item, tags: reference.named_tags(), lacking }
}

spec fn is_lead_of(lead: Query, reference: Reference, varied: [Text]) -> Bool {
  lead.item == reference.item and every tags: Tags, group: Tags {
    if obeys(tags, reference.overrides, group) and every own in varied { group.get(own) is none } {
      lead.fits(tags)
    }
  }
}

fn work(leads: [Query], submission: Submission) -> Int {
  leads.sum(lead => submission.search_size(lead))
}

// Its figure is in the group itself, or a step before it, unlike `capital[counterparty = none]`
// under `for each counterparty`.
fn stays_in_group(reference: Reference, varied: [Text]) -> Bool {
  reference.overrides.all(override => {
    varied.has(override.dimension)
      or (override.dimension == period.dimension and override.choice is :earlier(_))
  })
}
