// The figures that a team submits.
import ./index { Index }
import ./period
import ./range { Range }
import ./tags { Tag, Tags }

pub data Source { file: Text, line: Int }

pub fn Source.text(self) -> Text { "{@file}:{@line}" }

// A number as it was written, and the true values that it could stand for.
pub data Amount { written: Text, range: Range }

// `amount` is none if the row's value was left blank.
pub data Figure { item: Text, tags: Tags, amount: Amount?, source: Source }

// The same figure was already submitted, at `earlier`, with another range.
pub data Conflict { earlier: Source }

// Holds at most one figure for each item and tags, so that nothing can be counted twice.
pub type Submission {
  by_item: Map<Text, ItemFigures>,
  dimensions: Set<Text> = Set(),  // those of every row, whatever its item
  all_tags: Set<Tag> = Set(),
  // Each item's first row with no period. In `by_item`, a later row may have replaced it.
  undated: Map<Text, Source> = Map(),
}
  claim every item, own in @by_item {
    every tags, figure in own.by_tags { figure.item == item and figure.tags == tags }
  }

// `by_tag` has the positions in `by_tags` of the figures that have each tag, and `by_dimensions` of
// those that have just each list of dimensions. `common` has the dimensions that all of them have.
type ItemFigures {
  by_tags: Map<Tags, Figure> = Map(),
  by_tag: Index<Tag> = Index {},
  by_dimensions: Index<List<Text>> = Index {},
  common: List<Text> = [],
}
  claim every at in 0..@by_tags.size {
    any dimensions: List<Text> {
      are_dimensions_of(dimensions, @by_tags.key_at(at)) and @by_dimensions.has(dimensions, at)
    }
  }

  claim every dimension: Text {
    @common.has(dimension)
      == (not @by_tags.is_empty() and every tags, _ in @by_tags { tags.get(dimension) is not none })
  }

  claim every at in 0..@by_tags.size {
    every tag in @by_tags.key_at(at).list { @by_tag.has(tag, at) }
  }

spec fn are_dimensions_of(dimensions: [Text], tags: Tags) -> Bool {
  opaque
  every dimension: Text {
    dimensions.has(dimension) == (tags.get(dimension) is not none)
  }
}

fn ItemFigures.put(edit self, take figure: Figure) {
  if not @by_tags.has(figure.tags) {
    dimensions = figure.tags.list.map(tag => tag.dimension)
    prove are_dimensions_of(dimensions, figure.tags)
    if @by_tags.is_empty() { @common = dimensions }
    @common.retain(dimension => dimensions.has(dimension))
    @by_tag.add_under_each(figure.tags.list, @by_tags.size)
    @by_dimensions.add(dimensions, @by_tags.size)
  }

  @by_tags.put(figure.tags, figure)
}

pub spec fn Submission.holds(self, figure: Figure) -> Bool {
  @find(figure.item, figure.tags) == figure
}

pub fn Submission.new() -> Submission {
  claim every figure: Figure { not result.holds(figure) }
  claim every dimension: Text { not result.has_dimension(dimension) }
  claim every tag: Tag { not result.has_tag(tag) }
  claim every item: Text { result.first_undated(item) is none }

  Submission { by_item: Map() }
}

pub fn Submission.add(edit self, take figure: Figure) {
  spec added = old figure
  spec before = (old self).find(added.item, added.tags)

  // A figure is refused just when it already has a number, and this one's range is another.
  claim fails
    == (before?.amount is some(known)
      and added.amount is some(amount)
      and not amount.range.has_ends_of(known.range))

  // From now on it's found, unless it already had a number, which then stays.
  claim @find(added.item, added.tags) == if before?.amount is none { added } else { before }

  // No other figure is lost or changed.
  claim every item: Text, tags: Tags {
    (item == added.item and tags == added.tags) or @find(item, tags) == (old self).find(item, tags)
  }

  // Its dimensions and their values are known from now on, even if it has no number.
  claim every dimension: Text {
    @has_dimension(dimension)
      == ((old self).has_dimension(dimension) or added.tags.get(dimension) is not none)
  }

  claim every tag: Tag {
    @has_tag(tag) == ((old self).has_tag(tag) or added.tags.get(tag.dimension) == tag.value)
  }

  // An item's first row with no period stays its first.
  claim every item: Text {
    @first_undated(item)
      == if (old self).first_undated(item) is none
          and item == added.item
          and added.tags.get(period.dimension) is none {
            added.source
          } else {
            (old self).first_undated(item)
          }
  }

  if figure.tags.get(period.dimension) is none and not @undated.has(figure.item) {
    @undated[figure.item] = figure.source
  }

  for tag in figure.tags.list { @dimensions.add(tag.dimension) }
  @all_tags.extend(figure.tags.list)
  if @find(figure.item, figure.tags) is some(earlier) and earlier.amount is some(known) {
    if figure.amount is some(amount) and not amount.range.is_same(known.range) {
      fail Conflict { earlier: earlier.source }
    }

    return
  }

  @by_item.get_or_insert(figure.item, ItemFigures {}).put(figure)
}

pub fn Submission.find(self, item: Str, tags: Tags) -> read Figure? {
  from self
  claim if result is some(figure) { figure.item == item and figure.tags == tags }

  (try @by_item.get(item)).by_tags.get(tags)
}

pub fn Submission.has_item(self, item: Str) -> Bool { @by_item.has(item) }

pub fn Submission.has_dimension(self, dimension: Str) -> Bool { @dimensions.has(dimension) }

pub fn Submission.has_tag(self, tag: Tag) -> Bool { @all_tags.has(tag) }

// The item has figures, and each of them has the dimension.
pub spec fn Submission.is_always_tagged(self, item: Str, dimension: Str) -> Bool {
  (any tags: Tags { @find(item, tags) is not none })
    and every tags: Tags { @find(item, tags) is none or tags.get(dimension) is not none }
}

pub fn Submission.always_has(self, item: Str, dimension: Str) -> Bool {
  claim result == @is_always_tagged(item, dimension)

  @by_item.get(item) is some(own) and own.common.has(dimension)
}

pub fn Submission.first_undated(self, item: Str) -> Source? { @undated.get(item) }

pub fn Submission.count(self, item: Str) -> Size {
  claim every tags: Tags {
    (@find(item, tags) is not none) == any at in 0..result { @tags_at(item, at) == tags }
  }

  @by_item.get(item)?.by_tags.size else 0
}

// Returns the tags of the figure that's at this position among the item's.
pub fn Submission.tags_at(self, item: Str, at: Size) -> read Tags? {
  from self

  own = try @by_item.get(item)
  if at < own.by_tags.size { own.by_tags.key_at(at) } else { none }
}

// Returns the tags of each of the item's figures.
pub fn Submission.tags_of(self, item: Str) -> List<Tags> {
  claim every tags: Tags { result.has(tags) == (@find(item, tags) is not none) }

  own = @by_item.get(item) else return []
  own.by_tags.keys()
}

// Asks for the item's figures that have all of `tags`, some value for each dimension in `having`,
// and none for those in `lacking`.
pub data Query { item: Text, tags: List<Tag>, having: List<Text> = [], lacking: List<Text> = [] }

pub spec fn Query.fits(self, tags: Tags) -> Bool {
  (every tag in @tags { tags.list.has(tag) })
    and (every dimension in @having { tags.get(dimension) is not none })
    and every dimension in @lacking { tags.get(dimension) is none }
}

pub fn Query.with_tag(self, tag: Tag) -> Query {
  claim result.item == @item
  claim every tags: Tags { result.fits(tags) == (@fits(tags) and tags.list.has(tag)) }

  Query { ..self, tags: @tags + [tag] }
}

fn Query.admits(self, tags: Tags) -> Bool {
  claim result == @fits(tags)

  @tags.all(tag => tags.list.has(tag))
    and @having.all(dimension => tags.get(dimension) is not none)
    and @lacking.all(dimension => tags.get(dimension) is none)
}

fn Query.allows(self, dimensions: [Text]) -> Bool {
  claim every tags: Tags {
    if are_dimensions_of(dimensions, tags) and @fits(tags) { result }
  }

  @having.all(dimension => dimensions.has(dimension))
    and not @lacking.any(dimension => dimensions.has(dimension))
}

// Returns how many figures `search` would look at.
pub fn Submission.search_size(self, query: Query) -> Int {
  own = @by_item.get(query.item) else return 0
  if own.best_tag(query) is some(tag) { own.count_with(tag) } else { own.count_allowed(query) }
}

// Returns the tags of each figure that fits the query.
pub fn Submission.search(self, query: Query) -> List<Tags> {
  claim every tags: Tags {
    result.has(tags) == (@find(query.item, tags) is not none and query.fits(tags))
  }

  own = @by_item.get(query.item) else return []
  positions = own.positions_near(query)

  var found = List<Tags>()
  for done, at in positions {
    invariant every earlier in positions[..done] {
      0 <= earlier < own.by_tags.size
        and (found.has(own.by_tags.key_at(earlier)) or not query.fits(own.by_tags.key_at(earlier)))
    }

    if query.admits(own.by_tags.key_at(at)) { found.push(own.by_tags.key_at(at)) }
  }

  found
}

fn ItemFigures.positions_near(self, query: Query) -> List<Size> {
  claim every at in 0..@by_tags.size {
    if query.fits(@by_tags.key_at(at)) { result.has(at) }
  }

  if @best_tag(query) is some(tag) { return @by_tag.under(tag) }
  var found = List<Size>()
  for dimensions, positions in @by_dimensions.by_key {
    invariant every done: List<Text>, at: Size {
      if @by_dimensions.has(done, at) and not _rest.has(done) and query.allows(done) {
        found.has(at)
      }
    }

    if query.allows(dimensions) { found.extend(positions) }
  }

  found
}

// Returns the query's rarest tag, unless fewer figures have the dimensions that it asks for.
fn ItemFigures.best_tag(self, query: Query) -> read Tag? {
  from query
  claim if result is some(tag) { query.tags.has(tag) }

  rarest = query.tags[try query.tags.find_min_by(tag => @count_with(tag))]
  count = @count_with(rarest)

  // Counting those others mustn't take longer than the search itself.
  if count <= @by_dimensions.by_key.size or count <= @count_allowed(query) { rarest } else { none }
}

fn ItemFigures.count_with(self, tag: Tag) -> Size { @by_tag.under(tag).size }

fn ItemFigures.count_allowed(self, query: Query) -> Int {
  var count = 0
  for dimensions, positions in @by_dimensions.by_key {
    if query.allows(dimensions) { count += positions.size }
  }

  count
}
