// Why a Finder misses no figure, for the proofs in pairing_finder.stet and of `Evaluator.look_up`.
part of pairing

proof fn splits_by_pattern(
  figure_tags: Tags,
  reference: Reference,
  pattern: Reference,
  set: [Text],
  cell: Tags,
  group: Tags,
) {
  require obeys(figure_tags, reference.overrides, group), is_pattern_of(pattern, reference)
  require are_set_by(set, pattern), is_cell_of(cell, reference.overrides)
  claim figure_tags.only(set) == cell
  claim obeys(figure_tags.without(set), pattern.overrides, group)

  is_only(cell, figure_tags, set)
}

proof fn is_only(cell: Tags, whole: Tags, set: [Text]) {
  require every tag: Tag {
    cell.list.has(tag) == (set.has(tag.dimension) and whole.list.has(tag))
  }

  claim whole.only(set) == cell

  own = whole.only(set)
  prove every tag: Tag { own.list.has(tag) == (own.get(tag.dimension) == tag.value) }
  prove every tag: Tag { cell.list.has(tag) == (cell.get(tag.dimension) == tag.value) }
  prove every tag: Tag { own.list.has(tag) == cell.list.has(tag) }
  tags.equal_if_they_agree(own, cell)
}

proof fn cell_has_rests(
  rests: [Tags],
  reference: Reference,
  pattern: Reference,
  set: [Text],
  cell: Tags,
  by_cell: Map<Tags, List<Tags>>,
  submission: Submission,
) {
  require is_pattern_of(pattern, reference),
    are_set_by(set, pattern),
    is_cell_of(cell, reference.overrides)
  require every tags: Tags {
    if submission.find(pattern.item, tags) is not none { is_split(tags, set, by_cell) }
  }

  require if by_cell.get(cell) is some(own) { rests == own }
  claim are_rests(rests, reference, pattern, submission)

  prove every figure: Figure, group: Tags {
    if belongs(figure, reference, submission, group) {
      any rest in rests { obeys(rest, pattern.overrides, group) }
    }
  } by {
    if belongs(figure, reference, submission, group) {
      prove is_split(figure.tags, set, by_cell)
      splits_by_pattern(figure.tags, reference, pattern, set, cell, group)
      prove rests.has(figure.tags.without(set))
    }
  }
}

proof fn missing_is_faithful(
  input: Input,
  reference: Reference,
  submission: Submission,
  group: Tags,
) {
  require not matters(reference, submission, group)
  require input.figure is none, is_usual(input.range, reference)
  claim input.is_faithful(reference, submission, group)
}
