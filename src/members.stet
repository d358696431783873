// Finds what an `over` runs through.
part members_searches

import ./checks { Formula, Override, Reference, Span }
import ./figures { Query, Submission }
import ./tags { Tag, Tags }

// A member has a value for each of the spans, and nothing else. Its values for those without a list
// have to be reported together, by a figure that has what one of the body's references asks for.
pub spec fn is_member(
  member: Tags,
  body: Formula,
  spans: [Span],
  outer: [Override],
  submission: Submission,
) -> Bool {
  (every span in spans { span.covers(member) })
    and (every dimension: Text {
      checks.includes(spans, dimension) or member.get(dimension) is none
    })
    and ((every span in spans { span.values is :listed(_) }) or any reported: Tags {
      is_offered(reported, body, spans, outer, submission) and every span in spans {
        span.values is :listed(_) or member.get(span.dimension) == reported.get(span.dimension)
      }
    })
}

pub spec fn is_offered(
  reported: Tags,
  body: Formula,
  spans: [Span],
  outer: [Override],
  submission: Submission,
) -> Bool {
  opaque
  any reference: Reference {
    body.leaves_open(reference, spans, outer) and could_pick(reference, reported, spans, submission)
  }
}

pub spec fn could_pick(
  reference: Reference,
  reported: Tags,
  spans: [Span],
  submission: Submission,
) -> Bool {
  opaque
  submission.find(reference.item, reported) is not none
    and (every span in spans { span.covers(reported) })
    and every override in reference.overrides { override.could_pick(reported) }
}

// Each member is there, just once.
pub spec fn are_all(
  all: [Tags],
  body: Formula,
  spans: [Span],
  outer: [Override],
  submission: Submission,
) -> Bool {
  opaque
  (every member: Tags {
    all.has(member) == is_member(member, body, spans, outer, submission)
  })
    and every i in 0..all.size {
      every j in 0..i {
        any dimension: Text { all[i].get(dimension) != all[j].get(dimension) }
      }
    }
}

// `outer` is what the enclosing `over`s have chosen for other dimensions.
pub fn of(
  body: Formula,
  spans: [Span],
  outer: [Override],
  submission: Submission,
  edit searches: Searches,
) -> List<Tags> {
  require are_distinct(spans)
  proved require searches.are_of(submission)
  claim searches.are_of(submission)
  claim are_all(result, body, spans, outer, submission) by {
    prove every i in 0..result.size {
      every j in 0..i {
        any dimension: Text { result[i].get(dimension) != result[j].get(dimension) }
      }
    } by {
      tags.equal_if_they_agree(result[i], result[j])
    }
  }

  unlisted = spans.filter(span => span.values is :except(_)).map(span => span.dimension)
  stems = if unlisted.is_empty() {
    [Tags.new()]
  } else {
    reported_stems(body, spans, outer, submission, unlisted, edit searches)
  }

  all = with_listed(stems, spans)
  prove every dimension: Text {
    unlisted.has(dimension) == (checks.includes(spans, dimension) and not lists(spans, dimension))
  }

  prove every span in spans {
    unlisted.has(span.dimension) == (span.values is not :listed(_))
  }

  prove every member: Tags, stem: Tags {
    if stems.has(stem) and grows_from(member, stem, spans) {
      is_member(member, body, spans, outer, submission)
    }
  }

  prove every member in all { is_member(member, body, spans, outer, submission) }
  prove every member: Tags {
    if is_member(member, body, spans, outer, submission) { all.has(member) }
  } by {
    stem = stem_of(member, unlisted)
    prove grows_from(member, stem, spans)
    if unlisted.is_empty() {
      tags.equal_if_they_agree(stem, stems[0])
    } else {
      prove every reported: Tags {
        if every span in spans {
          span.values is :listed(_) or member.get(span.dimension) == reported.get(span.dimension)
        } {
          is_stem_of(stem, reported, unlisted)
        }
      }
    }
  }

  // The set keeps a value that's listed twice from counting twice.
  Set.of(all).keys()
}

fn are_distinct(spans: [Span]) -> Bool {
  claim result == spans.all_distinct(span => span.dimension)

  Set.of(spans.map(span => span.dimension)).size == spans.size
}

// Returns, in order, each combination of values that's reported for the `unlisted` dimensions. Such
// a stem becomes a member once the listed dimensions are added.
fn reported_stems(
  body: Formula,
  spans: [Span],
  outer: [Override],
  submission: Submission,
  unlisted: [Text],
  edit searches: Searches,
) -> List<Tags> {
  proved require searches.are_of(submission)
  claim searches.are_of(submission)
  claim every stem: Tags {
    result.has(stem) == any reported: Tags {
      is_offered(reported, body, spans, outer, submission) and is_stem_of(stem, reported, unlisted)
    }
  }

  references = body.references_open_to(spans, outer)
  var found = Set<Tags>()
  for at, reference in references {
    invariant every stem: Tags {
      found.has(stem)
        == any done in references[..at] { gives_stem(done, stem, spans, submission, unlisted) }
    }

    invariant searches.are_of(submission)

    search = Search { reference, spans: copy spans, unlisted: copy unlisted }
    if not searches.stems.has(search) {
      searches.stems[search] = stems_of(reference, spans, submission, unlisted)
    }

    found.extend(searches.stems[search])
  }

  found.keys().sorted()
}

spec fn is_stem_of(stem: Tags, tags: Tags, unlisted: [Text]) -> Bool {
  opaque
  every dimension: Text {
    stem.get(dimension) == if unlisted.has(dimension) { tags.get(dimension) } else { none }
  }
}

fn stem_of(reported: Tags, unlisted: [Text]) -> Tags {
  claim is_stem_of(result, reported, unlisted)
  claim every stem: Tags {
    if is_stem_of(stem, reported, unlisted) { stem == result }
  } by {
    tags.equal_if_they_agree(stem, result)
  }

  reported.only(unlisted)
}

spec fn lists(spans: [Span], dimension: Str) -> Bool {
  any span in spans { span.dimension == dimension and span.values is :listed(_) }
}

// The member has a listed value for each span with a list, and is otherwise the stem.
spec fn grows_from(member: Tags, stem: Tags, spans: [Span]) -> Bool {
  opaque
  (every span in spans { span.values is not :listed(_) or span.covers(member) })
    and every dimension: Text {
      lists(spans, dimension) or member.get(dimension) == stem.get(dimension)
    }
}

// Returns each of the stems with each combination of the listed values.
fn with_listed(stems: [Tags], spans: [Span]) -> List<Tags> {
  proved require spans.all_distinct(span => span.dimension)
  claim every member: Tags {
    result.has(member) == any stem in stems { grows_from(member, stem, spans) }
  }

  var all = copy stems
  prove every member: Tags, stem: Tags {
    grows_from(member, stem, spans[..0]) == (member == stem)
  } by {
    tags.equal_if_they_agree(member, stem)
  }

  for at, span in spans {
    invariant every member: Tags {
      all.has(member) == any stem in stems { grows_from(member, stem, spans[..at]) }
    }

    prove every member: Tags, stem: Tags {
      grows_from(member, stem, spans[..at + 1])
        == if span.values is :listed(_) {
          any before: Tags {
            grows_from(before, stem, spans[..at]) and takes_value(member, before, span)
          }
        } else {
          grows_from(member, stem, spans[..at])
        }
    } by {
      grows_by_one(member, stem, spans, at)
    }

    if span.values is :listed(values) { all = with_values(all, span, values) }
  }

  all
}

spec fn takes_value(member: Tags, before: Tags, span: Span) -> Bool {
  opaque
  span.covers(member) and every dimension: Text {
    dimension == span.dimension or member.get(dimension) == before.get(dimension)
  }
}

fn with_values(all: [Tags], span: Span, values: [Text]) -> List<Tags> {
  proved require span.values is :listed(listed) and listed == values
  claim every member in result {
    any before in all { takes_value(member, before, span) }
  }

  claim every member: Tags, before: Tags {
    if all.has(before) and takes_value(member, before, span) { result.has(member) }
  } by {
    tags.equal_if_they_agree(member, before.setting(span.dimension, member.get(span.dimension)))
  }

  all.flat_map(member => values.map(value => member.setting(span.dimension, value)))
}

proof fn grows_by_one(member: Tags, stem: Tags, spans: [Span], at: Int) {
  require 0 <= at < spans.size, spans.all_distinct(span => span.dimension)
  claim grows_from(member, stem, spans[..at + 1])
    == if spans[at].values is :listed(_) {
      any before: Tags {
        grows_from(before, stem, spans[..at]) and takes_value(member, before, spans[at])
      }
    } else {
      grows_from(member, stem, spans[..at])
    }

  span = spans[at]
  before = member.setting(span.dimension, stem.get(span.dimension))
  prove if span.values is :listed(_) and grows_from(member, stem, spans[..at + 1]) {
    grows_from(before, stem, spans[..at]) and takes_value(member, before, span)
  }
}
