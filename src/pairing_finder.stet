// Tells which of a plan's references to look up in a group. If each counterparty has its own few
// facilities, an `over` has a member for everyone's, and nearly all of them are missing in a group.
part of pairing

// A reference is rare if fewer than one group in this many has its figure. For any other, it's
// about as quick to look in each group.
const rarity = 4

// `common` and `rare` are positions in the plan's references, and each is in one of them.
type Finder { common: List<Size>, rare: Set<Size>, indexes: List<PatternIndex> }

// Some rare references that have the same pattern. `by_rest` has their positions, by the tags that
// each figure of theirs has apart from those that they set.
type PatternIndex { pattern: Reference, positions: List<Size>, by_rest: Index<Tags> }

// The reference has something to say in this group, other than that its figure is missing.
spec fn matters(reference: Reference, submission: Submission, group: Tags) -> Bool {
  opaque
  (any figure: Figure { belongs(figure, reference, submission, group) })
    or not reaches_periods(reference, group)
}

spec fn Finder.is_for(self, plan: Plan, submission: Submission) -> Bool {
  (every index in @indexes { index.is_for(plan, submission) })
    and every at in 0..plan.references.size {
      @common.has(at) or any index in @indexes { index.positions.has(at) }
    }
}

fn Finder.new(plan: Plan, submission: Submission, group_count: Size) -> Finder {
  claim result.is_for(plan, submission)

  all = List.filled_by(plan.references.size, at => Size(at))
  if group_count <= rarity { return Finder { common: all, rare: Set(), indexes: [] } }

  var indexes = List<PatternIndex>()
  for pattern, positions in by_pattern(plan.references) {
    invariant every index in indexes { index.is_for(plan, submission) }

    // An index goes through all of the item's figures, which a small check can't afford.
    if positions.size > 1
        and positions.size * group_count > rarity * submission.count(pattern.item) {
      indexes.push(PatternIndex(pattern, positions, plan, submission, group_count))
    }
  }

  rare = Set.of(indexes.flat_map(index => index.positions))
  Finder { common: all.filter(at => not rare.has(at)), rare, indexes }
}

// Returns the position of each reference that matters in this group, and perhaps of others.
fn Finder.positions_in(self, group: Tags) -> List<Size> {
  claim every plan: Plan, submission: Submission, at: Size {
    if @is_for(plan, submission)
        and plan.references.get(at) is some(reference)
        and matters(reference, submission, group) {
      result.has(at)
    }
  }

  @common + @indexes.flat_map(index => index.positions_in(group))
}

spec fn is_pattern_of(pattern: Reference, reference: Reference) -> Bool {
  opaque
  pattern.item == reference.item
    and pattern.overrides.size == reference.overrides.size
    and every at, own in reference.overrides {
      pattern.overrides[at].dimension == own.dimension
        and pattern.overrides[at].choice
          == if own.choice is :earlier(_) { own.choice } else { Choice.absent }
    }
}

spec fn have_pattern(positions: [Size], references: [Reference], pattern: Reference) -> Bool {
  every at in positions {
    references.get(at) is some(reference) and is_pattern_of(pattern, reference)
  }
}

fn by_pattern(references: [Reference]) -> Map<Reference, List<Size>> {
  claim every pattern, positions in result { have_pattern(positions, references, pattern) }

  var all = Map<Reference, List<Size>>()
  for at, reference in references {
    invariant every pattern, positions in all { have_pattern(positions, references, pattern) }

    if reference.overrides.is_empty() { continue }  // It's no member of an `over`.
    all.get_or_insert(pattern_of(reference), []).push(at)
  }

  all
}

// The reference without the values that it sets, which the members of an `over` have in common.
fn pattern_of(reference: Reference) -> Reference {
  claim is_pattern_of(result, reference)

  overrides = reference.overrides.map(override => {
    if override.choice is :earlier(_) { override } else { Override { ..override, choice: :absent } }
  })

  Reference { item: reference.item, overrides }
}

spec fn PatternIndex.is_for(self, plan: Plan, submission: Submission) -> Bool {
  have_pattern(@positions, plan.references, @pattern) and every at in @positions {
    any rests: List<Tags> {
      are_rests(rests, plan.references[at], @pattern, submission)
        and every rest in rests { @by_rest.has(rest, at) }
    }
  }
}

// Wherever the reference finds a figure, its pattern names one of these.
spec fn are_rests(
  rests: [Tags],
  reference: Reference,
  pattern: Reference,
  submission: Submission,
) -> Bool {
  opaque
  every figure: Figure, group: Tags {
    if belongs(figure, reference, submission, group) {
      any rest in rests { obeys(rest, pattern.overrides, group) }
    }
  }
}

// Takes those of the references at `positions` that are rare.
fn PatternIndex.new(
  pattern: Reference,
  positions: [Size],
  plan: Plan,
  submission: Submission,
  group_count: Size,
) -> PatternIndex {
  proved require have_pattern(positions, plan.references, pattern)
  claim result.is_for(plan, submission)

  set = set_by(pattern)
  by_cell = rests_by_cell(pattern.item, set, submission)
  var index = PatternIndex { pattern, positions: [], by_rest: Index {} }
  for at in positions {
    reference = plan.references[at]
    cell = cell_of(reference)
    rests = by_cell.get(cell) else []
    if rests.size * rarity >= group_count { continue }

    proof cell_has_rests(rests, reference, pattern, set, cell, by_cell, submission)
    index.positions.push(at)
    index.by_rest.add_under_each(rests, at)
  }

  index
}

fn set_by(pattern: Reference) -> List<Text> {
  claim are_set_by(result, pattern)

  pattern.overrides.filter(o => o.choice == :absent).map(o => o.dimension)
}

spec fn are_set_by(set: [Text], pattern: Reference) -> Bool {
  every dimension: Text {
    set.has(dimension)
      == any o in pattern.overrides { o.dimension == dimension and o.choice == :absent }
  }
}

// A figure's cell is its tags for the dimensions in `set`, and its rest is its other tags.
fn rests_by_cell(item: Str, set: [Text], submission: Submission) -> Map<Tags, List<Tags>> {
  claim every tags: Tags {
    if submission.find(item, tags) is not none { is_split(tags, set, result) }
  }

  var by_cell = Map<Tags, List<Tags>>()
  all = submission.tags_of(item)
  for at, tags in all {
    invariant every done in all[..at] { is_split(done, set, by_cell) }

    by_cell.get_or_insert(tags.only(set), []).push(tags.without(set))
  }

  by_cell
}

spec fn is_split(tags: Tags, set: [Text], by_cell: Map<Tags, List<Tags>>) -> Bool {
  tags.only(set) returns _
    and tags.without(set) returns _
    and by_cell.get(tags.only(set)) is some(rests)
    and rests.has(tags.without(set))
}

// The cell has just the values that the overrides set.
spec fn is_cell_of(cell: Tags, overrides: [Override]) -> Bool {
  every tag: Tag {
    cell.list.has(tag) == any o in overrides {
      o.dimension == tag.dimension and o.choice == :value(tag.value)
    }
  }
}

fn cell_of(reference: Reference) -> Tags {
  claim is_cell_of(result, reference.overrides)

  var cell = Tags.new()
  for at, override in reference.overrides {
    invariant is_cell_of(cell, reference.overrides[..at])

    if override.choice is :value(value) { cell = cell.setting(override.dimension, value) }
  }

  cell
}

fn PatternIndex.positions_in(self, group: Tags) -> List<Size> {
  claim every plan: Plan, submission: Submission, at: Size {
    if @is_for(plan, submission)
        and @positions.has(at)
        and plan.references.get(at) is some(reference)
        and matters(reference, submission, group) {
      result.has(at)
    }
  }

  rest = tags_named(@pattern, group) else return @positions
  prove every reference: Reference {
    if is_pattern_of(@pattern, reference) { reaches_periods(reference, group) }
  }

  prove every rests: List<Tags>, reference: Reference, submission: Submission {
    if is_pattern_of(@pattern, reference)
        and are_rests(rests, reference, @pattern, submission)
        and matters(reference, submission, group) {
      rests.has(rest)
    }
  }

  @by_rest.under(rest)
}
