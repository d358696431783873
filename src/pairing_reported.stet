// Finds the groups that a check's items are reported in, without going through all of their figures
// for each check.
part of pairing

// The surveys that earlier checks have made, by the item and the dimensions that are varied.
pub type Surveys { made: Map<(Text, List<Text>), Frozen<Survey>> = Map() }

// `samples` has the position of one figure for each of an item's groups. The groups themselves
// could take as much memory as the figures, for each survey.
type Survey { samples: List<Size> }

pub fn Surveys.new() -> Surveys { Surveys {} }

pub spec fn Surveys.are_of(self, submission: Submission) -> Bool {
  every key, survey in @made { survey.is_of(key.0, key.1, submission) }
}

spec fn Survey.is_of(self, item: Str, varied: [Text], submission: Submission) -> Bool {
  every group: Tags {
    is_reported_for(item, group, varied, submission) == any at in @samples {
      submission.tags_at(item, at) is some(tags) and is_group_of(group, tags, varied)
    }
  }
}

fn Survey.new(item: Str, varied: [Text], submission: Submission) -> Survey {
  claim result.is_of(item, varied, submission)

  var samples = Map<Tags, Size>()
  for at, tags in submission.tags_of(item) { samples[group_of(tags, varied)] = at }
  Survey { samples: samples.values() }
}

fn Surveys.of(edit self, item: Str, varied: [Text], submission: Submission) -> Frozen<Survey> {
  proved require @are_of(submission)
  claim @are_of(submission) and result.is_of(item, varied, submission)

  key = (copy item, copy varied)
  if not @made.has(key) { @made[key] = Frozen.of(Survey(item, varied, submission)) }
  @made[key]
}

// Returns the group of each figure of the check's items.
fn reported_groups(plan: Plan, submission: Submission, edit surveys: Surveys) -> Set<Tags> {
  proved require surveys.are_of(submission)
  claim surveys.are_of(submission)
  claim every group: Tags { result.has(group) == is_reported(group, plan, submission) }

  var found = Set<Tags>()
  items = plan.items().keys()
  for at, item in items {
    invariant surveys.are_of(submission)
    invariant every group: Tags {
      found.has(group)
        == any done in items[..at] { is_reported_for(done, group, plan.varied, submission) }
    }

    found.extend(groups_of(item, plan.varied, submission, edit surveys))
  }

  found
}

fn groups_of(
  item: Str,
  varied: [Text],
  submission: Submission,
  edit surveys: Surveys,
) -> List<Tags> {
  proved require surveys.are_of(submission)
  claim surveys.are_of(submission)
  claim every group: Tags {
    result.has(group) == is_reported_for(item, group, varied, submission)
  }

  surveys.of(item, varied, submission).samples.map(at => {
    group_of(
      submission.tags_at(item, at) else panic("a sample is one of the item's figures"),
      varied,
    )
  })
}

fn group_of(figure_tags: Tags, varied: [Text]) -> Tags {
  claim is_group_of(result, figure_tags, varied)
  claim every group: Tags {
    if is_group_of(group, figure_tags, varied) { group == result }
  } by {
    tags.equal_if_they_agree(group, result)
  }

  figure_tags.without(varied)
}
