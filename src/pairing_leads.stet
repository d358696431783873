// A lead is a search for the figures that a check's brackets or its `for each` ask for. If they're
// few, their groups are the only ones worth looking at, however many others the surveys have.
part of pairing

// The lead finds a figure that's in the group.
spec fn leads_to(lead: Query, group: Tags, varied: [Text], submission: Submission) -> Bool {
  opaque
  any tags: Tags {
    submission.find(lead.item, tags) is not none
      and lead.fits(tags)
      and is_group_of(group, tags, varied)
  }
}

fn groups_of(lead: Query, varied: [Text], submission: Submission) -> List<Tags> {
  claim every group: Tags {
    result.has(group) == leads_to(lead, group, varied, submission)
  }

  submission.search(lead).map(tags => group_of(tags, varied))
}

fn groups_led_to(leads: [Query], varied: [Text], submission: Submission) -> List<Tags> {
  claim every group: Tags {
    result.has(group) == any lead in leads { leads_to(lead, group, varied, submission) }
  }

  leads.flat_map(lead => groups_of(lead, varied, submission))
}

// The group is the opening itself, or one of the check's steps back from it reaches that.
spec fn comes_from(group: Tags, opening: Tags, plan: Plan) -> Bool {
  group == opening
    or any months: period.Months { steps_back(plan, months) and follows(group, opening, months) }
}

// They're for the check's items, and each group that's due comes from one that they lead to.
spec fn are_enough(leads: [Query], plan: Plan, submission: Submission) -> Bool {
  opaque
  (every lead in leads {
    any reference in plan.references { reference.item == lead.item }
  })
    and every group: Tags {
      if is_due(group, plan, submission) { is_led_to(group, leads, plan, submission) }
    }
}

spec fn is_led_to(group: Tags, leads: [Query], plan: Plan, submission: Submission) -> Bool {
  any lead in leads {
    any opening: Tags {
      leads_to(lead, opening, plan.varied, submission) and comes_from(group, opening, plan)
    }
  }
}

// Returns the leads that look at the fewest figures, if that's fewer than `limit`.
fn cheapest_leads(plan: Plan, submission: Submission, limit: Int) -> List<Query>? {
  claim if result is some(leads) { are_enough(leads, plan, submission) }

  figures: ProofOnly<Submission> = proof_only(submission)
  var ways = plan.scope.filter_map(span => leads_by_list(span, plan, figures, limit))
  if leads_by_brackets(plan, figures, limit) is some(leads) { ways.push(leads) }
  prove every leads in ways { are_enough(leads, plan, submission) }
  best = ways[try ways.find_min_by(leads => figures_searched(leads, submission))]
  if figures_searched(best, submission) < limit { best } else { none }
}

// Each group has one of the values that a `for each` lists.
fn leads_by_list(
  span: Span,
  plan: Plan,
  submission: ProofOnly<Submission>,
  limit: Int,
) -> List<Query>? {
  proved require plan.scope.has(span)
  claim if result is some(leads) { are_enough(leads, plan, submission) }

  :listed(values) = span.values else return none
  items = plan.items().keys()

  // A list of periods doesn't have the ones that a step back reaches.
  if span.dimension == period.dimension or items.size * values.size >= limit { return none }
  leads = leads_for(items, span.dimension, values)
  prove every item: Text {
    items.has(item) == any reference in plan.references { reference.item == item }
  }

  prove every opening: Tags, item: Text, value: Text {
    if items.has(item)
        and values.has(value)
        and opening.get(span.dimension) == value
        and is_reported_for(item, opening, plan.varied, submission) {
      any lead in leads { leads_to(lead, opening, plan.varied, submission) }
    }
  }

  prove every opening: Tags {
    if is_reported(opening, plan, submission) and span.covers(opening) {
      any lead in leads { leads_to(lead, opening, plan.varied, submission) }
    }
  }

  prove every group: Tags {
    if is_due(group, plan, submission) {
      any opening: Tags {
        is_reported(opening, plan, submission)
          and span.covers(opening)
          and comes_from(group, opening, plan)
      }
    }
  }

  leads
}

fn leads_for(items: [Text], dimension: Str, values: [Text]) -> List<Query> {
  claim every lead in result { items.has(lead.item) }
  claim every item: Text, value: Text {
    if items.has(item) and values.has(value) {
      any lead in result { lead == Query { item, tags: [Tag { dimension, value }] } }
    }
  }

  items.flat_map(item => values.map(value => Query { item, tags: [Tag { dimension, value }] }))
}

// In each group, some reference finds a figure that has what it asks for.
fn leads_by_brackets(plan: Plan, submission: ProofOnly<Submission>, limit: Int) -> List<Query>? {
  claim if result is some(leads) { are_enough(leads, plan, submission) }

  if plan.references.size >= limit { return none }
  if not plan.references.all(reference => stays_in_group(reference, plan.varied)) { return none }
  leads = plan.references.map(reference => lead_of(reference, plan.varied))
  prove every group: Tags, figure: Figure, at: Size {
    if is_due(group, plan, submission)
        and at < leads.size
        and belongs(figure, plan.references[at], submission, group) {
      is_led_to(group, leads, plan, submission)
    }
  } by {
    brackets_lead_to(group, figure, plan.references[at], leads[at], plan, submission)
  }

  leads
}

// An item that gives no value for a varied dimension means the figure without it.
fn lead_of(reference: Reference, varied: [Text]) -> Query {
  claim is_lead_of(result, reference, varied)

  lacking = varied.filter(dimension => {
    reference.overrides.all(o => o.dimension != dimension or o.choice == :absent)
  })

  Query { item: reference.item, tags: reference.named_tags(), lacking }
}

spec fn is_lead_of(lead: Query, reference: Reference, varied: [Text]) -> Bool {
  lead.item == reference.item and every tags: Tags, group: Tags {
    if obeys(tags, reference.overrides, group) and every own in varied { group.get(own) is none } {
      lead.fits(tags)
    }
  }
}

fn figures_searched(leads: [Query], submission: Submission) -> Int {
  leads.sum(lead => submission.search_size(lead))
}

// Its figure is in the group itself, or a step before it, unlike `capital[counterparty = none]`
// under `for each counterparty`.
fn stays_in_group(reference: Reference, varied: [Text]) -> Bool {
  reference.overrides.all(override => {
    varied.has(override.dimension)
      or (override.dimension == period.dimension and override.choice is :earlier(_))
  })
}

proof fn brackets_lead_to(
  group: Tags,
  figure: Figure,
  reference: Reference,
  lead: Query,
  plan: Plan,
  submission: Submission,
) {
  require is_due(group, plan, submission), belongs(figure, reference, submission, group)
  require plan.references.has(reference), stays_in_group(reference, plan.varied)
  require is_lead_of(lead, reference, plan.varied)
  claim any opening: Tags {
    leads_to(lead, opening, plan.varied, submission) and comes_from(group, opening, plan)
  }

  prove every dimension: Text {
    if plan.varied.has(dimension) { group.get(dimension) is none }
  }

  opening = figure.tags.without(plan.varied)
  prove leads_to(lead, opening, plan.varied, submission)

  prove every override in reference.overrides {
    if override.dimension == period.dimension and override.choice is :earlier(months) {
      steps_back(plan, months) and follows(group, opening, months)
    }
  }

  tags.equal_if_they_agree(group, opening)
}
