// A survey lists the groups that an item is reported in. It's made once for each item and list of
// varied dimensions, so that thousands of checks on one item don't each go through its figures.
part of pairing

// The surveys that earlier checks have made, by the item and the dimensions that are varied.
pub type Surveys { made: Map<(Text, List<Text>), Frozen<Survey>> = Map() }

// `samples` has the position of one figure for each of the item's groups. The groups themselves
// could take as much memory as the figures, for each survey.
type Survey { item: Text, samples: List<Size>, periods: Set<Text> }

pub fn Surveys.new() -> Surveys { Surveys {} }

pub spec fn Surveys.are_of(self, submission: Submission) -> Bool {
  every key, survey in @made { survey.item == key.0 and survey.is_right(key.1, submission) }
}

spec fn Survey.is_right(self, varied: [Text], submission: Submission) -> Bool {
  are_samples(@samples, @item, varied, submission)
    and are_periods(@periods, @item, varied, submission)
}

spec fn are_samples(samples: [Size], item: Str, varied: [Text], submission: Submission) -> Bool {
  opaque
  every group: Tags {
    is_reported_for(item, group, varied, submission)
      == any at in samples { is_sample(at, group, item, varied, submission) }
  }
}

spec fn are_periods(periods: Set<Text>, item: Str, varied: [Text], submission: Submission) -> Bool {
  opaque
  every name: Text {
    periods.has(name) == any group: Tags {
      is_reported_for(item, group, varied, submission) and group.get(period.dimension) == name
    }
  }
}

fn Survey.new(item: Str, varied: [Text], submission: Submission) -> Survey {
  claim result.item == item and result.is_right(varied, submission)

  var samples = Map<Tags, Size>()
  for at in 0..submission.count(item) {
    invariant every group, sample in samples { is_sample(sample, group, item, varied, submission) }
    invariant every done: Size, group: Tags {
      if done < at and is_sample(done, group, item, varied, submission) { samples.has(group) }
    }

    samples[group_at(item, at, varied, submission)] = at
  }

  prove every group: Tags {
    samples.has(group) == is_reported_for(item, group, varied, submission)
  }

  Survey { item, samples: samples.values(), periods: periods_of(samples) }
}

fn periods_of(samples: Map<Tags, Size>) -> Set<Text> {
  claim every name: Text {
    result.has(name)
      == any group: Tags { samples.has(group) and group.get(period.dimension) == name }
  }

  var periods = Set<Text>()
  for group, _ in samples {
    invariant every name: Text {
      periods.has(name) == any done: Tags {
        samples.has(done) and not _rest.has(done) and done.get(period.dimension) == name
      }
    }

    periods.add(group.get(period.dimension) else continue)
  }

  periods
}

fn Survey.groups(self, varied: [Text], submission: Submission) -> List<Tags> {
  proved require @is_right(varied, submission)
  claim every group: Tags {
    result.has(group) == is_reported_for(@item, group, varied, submission)
  }

  @samples.map(at => group_at(@item, at, varied, submission))
}

// The item's figure at this position is in the group.
spec fn is_sample(
  at: Size,
  group: Tags,
  item: Str,
  varied: [Text],
  submission: Submission,
) -> Bool {
  submission.tags_at(item, at) is some(tags) and is_group_of(group, tags, varied)
}

fn group_at(item: Str, at: Size, varied: [Text], submission: Submission) -> Tags {
  claim every group: Tags {
    is_sample(at, group, item, varied, submission) == (group == result)
  }

  group_of(submission.tags_at(item, at) else panic("the item has a figure there"), varied)
}

// Between them, the surveys have just the groups that the check's items are reported in.
spec fn are_for(all: [Frozen<Survey>], plan: Plan, submission: Submission) -> Bool {
  (every survey in all { survey.is_right(plan.varied, submission) }) and every group: Tags {
    is_reported(group, plan, submission)
      == any survey in all { is_reported_for(survey.item, group, plan.varied, submission) }
  }
}

fn Surveys.of(edit self, plan: Plan, submission: Submission) -> List<Frozen<Survey>> {
  proved require @are_of(submission)
  claim @are_of(submission) and are_for(result, plan, submission)

  var all = List<Frozen<Survey>>()
  items = plan.items().keys()
  for at, item in items {
    invariant @are_of(submission) and all.size == at
    invariant every i in 0..at {
      all[i].item == items[i] and all[i].is_right(plan.varied, submission)
    }

    key = (copy item, copy plan.varied)
    if not @made.has(key) {
      @made[key] = Frozen.of(Survey(item, plan.varied, submission))
    }

    all.push(@made[key])
  }

  all
}

fn reported_periods(
  plan: Plan,
  submission: ProofOnly<Submission>,
  all: [Frozen<Survey>],
) -> Set<Text> {
  proved require are_for(all, plan, submission)
  claim every name: Text {
    result.has(name) == any group: Tags {
      is_reported(group, plan, submission) and group.get(period.dimension) == name
    }
  }

  var periods = Set<Text>()
  for at, survey in all {
    invariant every name: Text {
      periods.has(name) == any done in all[..at] { done.periods.has(name) }
    }

    periods.add_all(survey.periods)
  }

  periods
}

fn surveyed_groups(plan: Plan, submission: Submission, all: [Frozen<Survey>]) -> List<Tags> {
  proved require are_for(all, plan, submission)
  claim every group: Tags { result.has(group) == is_reported(group, plan, submission) }

  var found = List<Tags>()
  for at, survey in all {
    invariant every group: Tags {
      found.has(group)
        == any done in all[..at] { is_reported_for(done.item, group, plan.varied, submission) }
    }

    found.append(survey.groups(plan.varied, submission))
  }

  found
}
