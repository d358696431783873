// Tells which of a plan's references to look up in a group. If each counterparty has its own few
// facilities, an `over` has a member for everyone's, and nearly all of them are missing in a group.
part of pairing

// A reference is rare if fewer than one group in this many has its figure. For any other, it's
// about as quick to look in each group.
const rarity = 4

// `common` and `rare` are positions in the plan's references, and each is in one of them.
type Finder { common: List<Size>, rare: Set<Size>, indexes: List<Index> }

// Some rare references that have the same pattern. `by_rest` has their positions, by the tags that
// each figure of theirs has apart from those that they set.
type Index { pattern: Reference, positions: List<Size>, by_rest: Map<Tags, List<Size>> }

fn Finder.new(plan: Plan, submission: Submission, group_count: Size) -> Finder {
  all = List.filled_by(plan.references.size, at => Size(at))
  if group_count <= rarity { return Finder { common: all, rare: Set(), indexes: [] } }

  var indexes = List<Index>()
  for pattern, positions in all.group_by(at => pattern_of(plan.references[at])) {
    // An index goes through all of the item's figures, which a small check can't afford.
    if positions.size > 1
        and positions.size * group_count > rarity * submission.count(pattern.item) {
      indexes.push(Index(pattern, positions, plan, submission, group_count))
    }
  }

  rare = Set.of(indexes.flat_map(index => index.positions))
  Finder { common: all.filter(at => not rare.has(at)), rare, indexes }
}

// Returns the position of each reference that finds a figure in this group or steps back to no
// period, and perhaps of others.
fn Finder.positions_in(self, group: Tags) -> List<Size> {
  @common + @indexes.flat_map(index => index.positions_in(group))
}

// The reference without the values that it sets, which the members of an `over` have in common.
fn pattern_of(reference: Reference) -> Reference {
  overrides = reference.overrides.map(override => {
    if override.choice is :earlier(_) { override } else { Override { ..override, choice: :absent } }
  })

  Reference { item: reference.item, overrides }
}

// Takes those of the references at `positions` that are rare.
fn Index.new(
  pattern: Reference,
  positions: [Size],
  plan: Plan,
  submission: Submission,
  group_count: Size,
) -> Index {
  set = pattern.overrides.filter(o => o.choice == :absent).map(o => o.dimension)
  by_cell = submission.tags_of(pattern.item).group_by(tags => tags.only(set))
  var index = Index { pattern, positions: [], by_rest: Map() }
  for at in positions {
    figures = by_cell.get(cell_of(plan.references[at])) else []
    if figures.size * rarity >= group_count { continue }
    index.positions.push(at)
    for tags in figures { index.by_rest.get_or_insert(tags.without(set), []).push(at) }
  }

  index
}

fn cell_of(reference: Reference) -> Tags {
  var cell = Tags.new()
  for tag in reference.named_tags() { cell = cell.setting(tag.dimension, tag.value) }
  cell
}

fn Index.positions_in(self, group: Tags) -> List<Size> {
  rest = tags_named(@pattern, group) else return @positions
  @by_rest.get(rest) else []
}
