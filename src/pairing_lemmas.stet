// Facts that the claims on a check's groups rest on.
part of pairing

proof fn period_is_reported(group: Tags, plan: Plan, submission: Submission) {
  claim if is_due(group, plan, submission) {
    any current: Tags {
      is_reported(current, plan, submission) and have_same_period(current, group)
    }
  }
}

proof fn tag_leads_to(group: Tags, lead: Lead, tag: Tag, varied: [Text], submission: Submission) {
  claim if lead.tags == [tag]
      and group.get(tag.dimension) == tag.value
      and is_reported_for(lead.item, group, varied, submission) {
    lead.leads_to(group, varied, submission)
  }
}

proof fn brackets_lead_to(
  group: Tags,
  figure: Figure,
  reference: Reference,
  lead: Lead,
  plan: Plan,
  submission: Submission,
) {
  require is_due(group, plan, submission), belongs(figure, reference, submission, group)
  require plan.references.has(reference), stays_in_group(reference, plan.varied)
  require lead.item == reference.item
  require every tag in lead.tags {
    any override in reference.overrides {
      override.dimension == tag.dimension and override.choice == :value(tag.value)
    }
  }

  claim any opening: Tags {
    lead.leads_to(opening, plan.varied, submission) and comes_from(group, opening, plan)
  }

  prove every dimension: Text {
    if plan.varied.has(dimension) { group.get(dimension) is none }
  }

  opening = figure.tags.without(plan.varied)
  prove is_group_of(opening, figure.tags, plan.varied)
  prove lead.leads_to(opening, plan.varied, submission)
  prove every dimension: Text {
    dimension == period.dimension or group.get(dimension) == opening.get(dimension)
  }

  prove every override in reference.overrides {
    if override.dimension == period.dimension and override.choice is :earlier(months) {
      steps_back(plan, months) and follows(group, opening, months)
    }
  }

  tags.equal_if_they_agree(group, opening)
  prove comes_from(group, opening, plan)
}
