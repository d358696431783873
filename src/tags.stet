// The dimensions that tell one figure of an item from another, such as its period and currency.
import ./spelling

pub data Tag { dimension: Text, value: Text }
Tag is Ordered

// A value for each of some dimensions. The list is kept in one order, so that `==` and a Map don't
// depend on the order of a file's columns.
pub type Tags { pub readonly list: List<Tag> }
  claim @list.strictly_sorted((a, b) => comes_before(a.dimension, b.dimension))

Tags is Ordered

// So `==` and `!=` compare just what the tags say, however they were built.
pub proof fn equal_if_they_agree(a: Tags, b: Tags) {
  claim (a == b) == every dimension: Text { a.get(dimension) == b.get(dimension) }

  if every dimension: Text { a.get(dimension) == b.get(dimension) } {
    prove every tag in a.list { a.get(tag.dimension) == tag.value and b.list.has(tag) }
    prove every tag in b.list { b.get(tag.dimension) == tag.value and a.list.has(tag) }
    same_members_sorted(a.list, b.list, (x, y) => comes_before(x.dimension, y.dimension))
  }
}

pub fn Tags.new() -> Tags {
  claim every dimension: Text { result.get(dimension) is none }

  Tags { list: [] }
}

pub fn Tags.get(self, dimension: Str) -> Str? {
  claim every value: Text { (result == value) == @list.has(Tag { dimension, value }) }

  tag = try @list.first_where(tag => tag.dimension == dimension)
  tag.value
}

// Returns these tags with `dimension` set to `value`, or left out if that's none.
pub fn Tags.setting(self, dimension: Str, value: Str?) -> Tags {
  claim result.get(dimension) == value
  claim every other: Text { other == dimension or result.get(other) == @get(other) }

  var list = @list.filter(tag => tag.dimension != dimension)
  if value is some(text) {
    at = list.find_where(tag => comes_before(dimension, tag.dimension)) else list.size
    list.insert(at, Tag { dimension, value: text })
  }

  Tags { list }
}

pub fn Tags.without(self, dimensions: [Text]) -> Tags {
  claim every dimension: Text {
    result.get(dimension) == if dimensions.has(dimension) { none } else { @get(dimension) }
  }

  Tags { list: @list.filter(tag => not dimensions.has(tag.dimension)) }
}

pub fn Tags.only(self, dimensions: [Text]) -> Tags {
  claim every dimension: Text {
    result.get(dimension) == if dimensions.has(dimension) { @get(dimension) } else { none }
  }

  Tags { list: @list.filter(tag => dimensions.has(tag.dimension)) }
}

// The period and the currency come first, and then the rest by name.
fn comes_before(a: Str, b: Str) -> Bool { (rank(a), a) < (rank(b), b) }

table rank(dimension: Str) -> Int {
  "period"   => 0
  "currency" => 1
  else       => 2
}

pub fn Tag.text(self) -> Text { "{@dimension} = {spelling.of_value(@value)}" }

pub fn Tags.text(self) -> Text { @list.map(tag => tag.text()).join(", ") }

test "the order in which dimensions are set doesn't matter" {
  one = Tags.new().setting("country", "FR").setting("currency", "EUR").setting("period", "2026")
  other = Tags.new().setting("period", "2026").setting("country", "FR").setting("currency", "EUR")
  expect one == other
  expect one.text() == "period = 2026, currency = EUR, country = FR"
}

test "a dimension is replaced or left out" {
  tags = Tags.new().setting("sector", "banks").setting("period", "2026")
  expect tags.setting("sector", "firms").text() == "period = 2026, sector = firms"
  expect tags.setting("sector", none) == tags.without(["sector"])
  expect tags.get("sector") == "banks" and tags.get("country") is none
}
