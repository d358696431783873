// The figures that a team submits.
import ./range { Range }
import ./tags { Tags }

pub data Source { file: Text, line: Int }

pub fn Source.text(self) -> Text { "{@file}:{@line}" }

// A number as it was written, and the true values that it could stand for.
pub data Amount { written: Text, range: Range }

// `amount` is none if the row's value was left blank.
pub data Figure { item: Text, tags: Tags, amount: Amount?, source: Source }

// The same figure was already submitted, at `earlier`, with another range.
pub data Conflict { earlier: Source }

// Holds at most one figure for each item and tags, so that nothing can be counted twice.
pub type Submission { by_item: Map<Text, Map<Tags, Figure>> }
  claim every item, figures in @by_item {
    every tags, figure in figures { figure.item == item and figure.tags == tags }
  }

pub spec fn Submission.holds(self, figure: Figure) -> Bool {
  @find(figure.item, figure.tags) == figure
}

pub fn Submission.new() -> Submission {
  claim every figure: Figure { not result.holds(figure) }

  Submission { by_item: Map() }
}

pub fn Submission.add(edit self, take figure: Figure) {
  spec added = old figure
  spec before = (old self).find(added.item, added.tags)

  // A figure is refused just when it already has a number, and this one's range is another.
  claim fails
    == (before?.amount is some(known)
      and added.amount is some(amount)
      and not amount.range.has_ends_of(known.range))

  // From now on it's found, unless it already had a number, which then stays.
  claim @find(added.item, added.tags) == if before?.amount is none { added } else { before }

  // No other figure is lost or changed.
  claim every item: Text, tags: Tags {
    (item == added.item and tags == added.tags) or @find(item, tags) == (old self).find(item, tags)
  }

  if @find(figure.item, figure.tags) is some(earlier) and earlier.amount is some(known) {
    if figure.amount is some(amount) and not amount.range.is_same(known.range) {
      fail Conflict { earlier: earlier.source }
    }

    return
  }

  @by_item.get_or_insert(figure.item, Map()).put(figure.tags, figure)
}

pub fn Submission.find(self, item: Str, tags: Tags) -> read Figure? {
  from self
  claim if result is some(figure) { figure.item == item and figure.tags == tags }

  (try @by_item.get(item)).get(tags)
}

pub fn Submission.has_item(self, item: Str) -> Bool { @by_item.has(item) }

// Returns the tags of each of the item's figures.
pub fn Submission.tags_of(self, item: Str) -> List<Tags> {
  claim every tags: Tags { result.has(tags) == (@find(item, tags) is not none) }

  figures = @by_item.get(item) else return []
  figures.keys()
}
