// Searches the figures for the values that a reference gives an `over`, and remembers each search
// while a comparison is written out.
part of members

// What `stems_of` has given so far. A reference that ignores an outer `over` is asked about again
// for each of its members.
pub type Searches { stems: Map<Search, List<Tags>> = Map() }
type Search { reference: Reference, spans: List<Span>, unlisted: List<Text> }

pub fn Searches.new() -> Searches { Searches {} }

pub spec fn Searches.are_of(self, submission: Submission) -> Bool {
  every search, stems in @stems {
    every stem: Tags {
      stems.has(stem)
        == gives_stem(search.reference, stem, search.spans, submission, search.unlisted)
    }
  }
}

spec fn gives_stem(
  reference: Reference,
  stem: Tags,
  spans: [Span],
  submission: Submission,
  unlisted: [Text],
) -> Bool {
  opaque
  any reported: Tags {
    could_pick(reference, reported, spans, submission) and is_stem_of(stem, reported, unlisted)
  }
}

fn stems_of(
  reference: Reference,
  spans: [Span],
  submission: Submission,
  unlisted: [Text],
) -> List<Tags> {
  claim every stem: Tags {
    result.has(stem) == gives_stem(reference, stem, spans, submission, unlisted)
  }

  picked = within_reach(reference, spans, submission).filter(tags => {
    spans.all(span => span.admits(tags)) and reference.overrides.all(o => o.admits(tags))
  })

  prove every reported: Tags {
    picked.has(reported) == could_pick(reference, reported, spans, submission)
  }

  Set.of(picked.map(reported => stem_of(reported, unlisted))).keys()
}

// An inner `over` comes here for each outer member, and thousands of checks may share an item, so
// this looks only at the figures that the brackets or a list lead to.
fn within_reach(reference: Reference, spans: [Span], submission: Submission) -> List<Tags> {
  claim every tags in result { submission.find(reference.item, tags) is not none }
  claim every tags: Tags {
    if could_pick(reference, tags, spans, submission) { result.has(tags) }
  }

  query = Query {
    item: reference.item,
    tags: reference.named_tags(),
    having: spans.map(span => span.dimension),
    lacking: reference.overrides.filter(o => o.choice == :absent).map(o => o.dimension),
  }

  prove every tags: Tags {
    if could_pick(reference, tags, spans, submission) { query.fits(tags) }
  }

  if spans.first_where(span => is_narrower(span, query, submission)) is some(span)
      and span.values is :listed(values) {
    return with_any_value(query, span.dimension, values, submission)
  }

  submission.search(query)
}

// Returns whether the span has a list that leads to fewer figures than the query alone does.
fn is_narrower(span: Span, query: Query, submission: Submission) -> Bool {
  :listed(values) = span.values else return false
  limit = submission.search_size(query)
  values.size < limit
    and limit > values.sum(value => submission.search_size(query.with_tag(Tag {
      dimension: span.dimension,
      value,
    })))
}

fn with_any_value(
  query: Query,
  dimension: Str,
  values: [Text],
  submission: Submission,
) -> List<Tags> {
  claim every tags: Tags {
    result.has(tags)
      == (submission.find(query.item, tags) is not none
        and query.fits(tags)
        and any value in values { tags.list.has(Tag { dimension, value }) })
  }

  values.flat_map(value => submission.search(query.with_tag(Tag { dimension, value })))
}
