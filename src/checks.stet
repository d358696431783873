// Checks as they're written, before they meet any figures.
import ./expression { Operator, Unary }
import ./fraction { Fraction }
import ./period
import ./range { Comparison }
import ./tags { Tag, Tags }

pub type Choice =
  | value(Text)             // [sector = banks]
  | absent                  // [sector = none], for a figure without the dimension
  | earlier(period.Months)  // [period - 1 quarter]
  | unreported              // for a breakdown of which nothing was submitted

pub fn Choice.text(self) -> Text {
  match self {
    :value(value) => value
    :absent => "none"
    :earlier(months) => "{months.with_noun("month", "months")} earlier"
    :unreported => "*"
  }
}

pub data Override { dimension: Text, choice: Choice }

// In some group, a figure with these tags has what the override asks for.
pub spec fn Override.could_pick(self, tags: Tags) -> Bool {
  match tags.get(@dimension) {
    some(value) => @choice == :value(value) or @choice is :earlier(_)
    none => @choice == :absent
  }
}

pub fn Override.admits(self, tags: Tags) -> Bool {
  claim result == @could_pick(tags)

  match @choice {
    :value(value) => tags.get(@dimension) == value
    :absent => tags.get(@dimension) is none
    :earlier(_) => tags.get(@dimension) is not none
    :unreported => false
  }
}

// Turns a step back into the period that it reaches from this group, if there is one.
pub fn Override.choice_in(self, group: Tags) -> Choice {
  if @choice is :earlier(months)
      and group.get(@dimension) is some(later)
      and period.earlier(later, months) is some(value) {
    return :value(value)
  }

  @choice
}

pub spec fn sets(overrides: [Override], dimension: Str) -> Bool {
  any override in overrides { override.dimension == dimension }
}

// Names one figure in each group. It overrides no dimension twice.
pub data Reference { item: Text, overrides: List<Override> = [], is_zero_if_missing: Bool = false }
  where every i in 0..overrides.size {
    every j in 0..i { overrides[i].dimension != overrides[j].dimension }
  }

pub fn Reference.has_override(self, dimension: Str) -> Bool {
  @overrides.any(override => override.dimension == dimension)
}

// Returns the tags that its figure has in any group.
pub fn Reference.named_tags(self) -> List<Tag> {
  claim every tag: Tag {
    result.has(tag) == any override in @overrides {
      override.dimension == tag.dimension and override.choice == :value(tag.value)
    }
  }

  @overrides.filter_map(o => {
    if o.choice is :value(value) { Tag { dimension: o.dimension, value } } else { none }
  })
}

// `bound` is what each enclosing `over` has chosen. The reference's own brackets win over that.
pub fn Reference.within(self, bound: [Override]) -> Reference {
  claim result.item == @item and result.is_zero_if_missing == @is_zero_if_missing
  claim every override: Override {
    result.overrides.has(override)
      == (@overrides.has(override)
        or (bound.has(override) and not sets(@overrides, override.dimension)))
  }

  inherited = bound.filter(override => not @has_override(override.dimension))
  Reference { ..self, overrides: @overrides + inherited }
}

// Returns whether the reference steps back to no period at all, as a month before 2026-Q4 does.
pub fn Reference.has_bad_step(self, group: Tags) -> Bool {
  @overrides.any(override => override.choice_in(group) is :earlier(_))
}

// `sector in (banks, firms)` or `sector except (total)`. A bare `sector` excepts nothing.
pub type Values = listed(List<Text>) | except(List<Text>)
pub data Span { dimension: Text, values: Values }

pub spec fn Span.covers(self, tags: Tags) -> Bool {
  tags.get(@dimension) is some(value)
    and (@values is not :listed(listed) or listed.has(value))
    and (@values is not :except(excepted) or not excepted.has(value))
}

pub fn Span.admits(self, tags: Tags) -> Bool {
  claim result == @covers(tags)

  value = tags.get(@dimension) else return false
  match @values {
    :listed(values) => values.has(value)
    :except(values) => not values.has(value)
  }
}

pub spec fn includes(spans: [Span], dimension: Str) -> Bool {
  any span in spans { span.dimension == dimension }
}

// Returns the choices that still hold inside an `over` of these spans.
pub fn passed_through(bound: [Override], spans: [Span]) -> List<Override> {
  claim every override: Override {
    result.has(override) == (bound.has(override) and not includes(spans, override.dimension))
  }

  bound.filter(override => not spans.any(span => span.dimension == override.dimension))
}

// A difference is a sum with a negated operand, and a quotient is a product with a reciprocal.
pub type Formula =
  | constant(Fraction)
  | figure(Reference)
  | unary(Unary, Formula)
  | combined(Operator, List<Formula>)
  | over(Operator, Formula, List<Span>)

// `open` is one of the formula's references, with the choices in `bound` that reach it. Neither its
// brackets nor an inner `over` takes a dimension of `spans`.
pub spec fn Formula.leaves_open(self, open: Reference, spans: [Span], bound: [Override]) -> Bool {
  match self {
    :constant(_) => false
    :figure(reference) => (every span in spans { not sets(reference.overrides, span.dimension) })
      and reference.within(bound) returns _
      and open == reference.within(bound)
    :unary(_, operand) => operand.leaves_open(open, spans, bound)
    :combined(_, operands) => any operand in operands { operand.leaves_open(open, spans, bound) }
    :over(_, body, inner) => (every span in spans { not includes(inner, span.dimension) })
      and passed_through(bound, inner) returns _
      and body.leaves_open(open, spans, passed_through(bound, inner))
  }
}

// Returns the references that leave all of these dimensions to an `over` around the formula. Each
// has the choices in `bound` that reach it.
pub fn Formula.references_open_to(self, spans: [Span], bound: [Override]) -> List<Reference> {
  claim every open: Reference { result.has(open) == @leaves_open(open, spans, bound) }

  match self {
    :constant(_) => []
    :figure(reference) => if spans.any(span => reference.has_override(span.dimension)) {
      []
    } else {
      [reference.within(bound)]
    }
    :unary(_, operand) => operand.references_open_to(spans, bound)
    :combined(_, operands) => operands.flat_map(operand => operand.references_open_to(spans, bound))
    :over(_, body, inner) => {
      is_taken = spans.any(span => inner.any(other => other.dimension == span.dimension))
      if is_taken { [] } else { body.references_open_to(spans, passed_through(bound, inner)) }
    }
  }
}

// One of the formula's references takes the dimension from an `over` around the formula.
pub spec fn Formula.inherits(self, dimension: Str) -> Bool {
  match self {
    :constant(_) => false
    :figure(reference) => not sets(reference.overrides, dimension)
    :unary(_, operand) => operand.inherits(dimension)
    :combined(_, operands) => any operand in operands { operand.inherits(dimension) }
    :over(_, body, spans) => not includes(spans, dimension) and body.inherits(dimension)
  }
}

fn Formula.depends_on(self, dimension: Str) -> Bool {
  claim result == @inherits(dimension)

  match self {
    :constant(_) => false
    :figure(reference) => not reference.has_override(dimension)
    :unary(_, operand) => operand.depends_on(dimension)
    :combined(_, operands) => operands.any(operand => operand.depends_on(dimension))
    :over(_, body, spans) =>
      not spans.any(span => span.dimension == dimension) and body.depends_on(dimension)
  }
}

// Returns the choices in `bound` that reach one of the formula's references.
pub fn Formula.inherited(self, bound: [Override]) -> List<Override> {
  claim every override: Override {
    result.has(override) == (bound.has(override) and @inherits(override.dimension))
  }

  bound.filter(override => @depends_on(override.dimension))
}

// Some use of the item gets no value for the dimension from its brackets or an `over` around it.
pub spec fn Formula.leaves_unset(self, item: Str, dimension: Str) -> Bool {
  match self {
    :constant(_) => false
    :figure(reference) => reference.item == item and not sets(reference.overrides, dimension)
    :unary(_, operand) => operand.leaves_unset(item, dimension)
    :combined(_, operands) => any operand in operands { operand.leaves_unset(item, dimension) }
    :over(_, body, spans) => not includes(spans, dimension) and body.leaves_unset(item, dimension)
  }
}

fn Formula.items_without(self, dimension: Str) -> List<Text> {
  claim every item: Text { result.has(item) == @leaves_unset(item, dimension) }

  match self {
    :constant(_) => []
    :figure(reference) => if reference.has_override(dimension) { [] } else { [reference.item] }
    :unary(_, operand) => operand.items_without(dimension)
    :combined(_, operands) => operands.flat_map(operand => operand.items_without(dimension))
    :over(_, body, spans) => if spans.any(span => span.dimension == dimension) {
      []
    } else {
      body.items_without(dimension)
    }
  }
}

// The formula names the dimension in brackets or after `over`.
pub spec fn Formula.varies(self, dimension: Str) -> Bool {
  match self {
    :constant(_) => false
    :figure(reference) => sets(reference.overrides, dimension)
    :unary(_, operand) => operand.varies(dimension)
    :combined(_, operands) => any operand in operands { operand.varies(dimension) }
    :over(_, body, spans) => includes(spans, dimension) or body.varies(dimension)
  }
}

// The formula names the value in brackets, or after `in` or `except`.
pub spec fn Formula.names_value(self, tag: Tag) -> Bool {
  match self {
    :constant(_) => false
    :figure(reference) => any override in reference.overrides {
      override.dimension == tag.dimension and override.choice == :value(tag.value)
    }
    :unary(_, operand) => operand.names_value(tag)
    :combined(_, operands) => any operand in operands { operand.names_value(tag) }
    :over(_, body, spans) => includes_value(spans, tag) or body.names_value(tag)
  }
}

pub spec fn includes_value(spans: [Span], tag: Tag) -> Bool {
  any span in spans {
    match span.values {
      :listed(values) | :except(values) => span.dimension == tag.dimension and values.has(tag.value)
    }
  }
}

// What a check can spell wrong, apart from an item.
pub type Name = dimension(Text) | value(Tag)

fn Override.names(self) -> List<Name> {
  :value(value) = @choice else return [:dimension(@dimension)]
  [:dimension(@dimension), :value(Tag { dimension: @dimension, value })]
}

fn Span.names(self) -> List<Name> {
  match @values {
    :listed(values) | :except(values) => [Name.dimension(@dimension)]
      + values.map(value => Name.value(Tag { dimension: @dimension, value }))
  }
}

fn Formula.names(self) -> List<Name> {
  claim every dimension: Text { result.has(:dimension(dimension)) == @varies(dimension) }
  claim every tag: Tag { result.has(:value(tag)) == @names_value(tag) }

  match self {
    :constant(_) => []
    :figure(reference) => reference.overrides.flat_map(override => override.names())
    :unary(_, operand) => operand.names()
    :combined(_, operands) => operands.flat_map(operand => operand.names())
    :over(_, body, spans) => body.names() + spans.flat_map(span => span.names())
  }
}

pub type Condition =
  | compared(Formula, Comparison, Formula)  // loans > 0
  | reported(Reference)                     // loans is reported

pub spec fn Condition.varies(self, dimension: Str) -> Bool {
  match self {
    :compared(left, _, right) => left.varies(dimension) or right.varies(dimension)
    :reported(reference) => sets(reference.overrides, dimension)
  }
}

pub spec fn Condition.names_value(self, tag: Tag) -> Bool {
  match self {
    :compared(left, _, right) => left.names_value(tag) or right.names_value(tag)
    :reported(reference) => Formula.figure(reference).names_value(tag)
  }
}

fn Condition.names(self) -> List<Name> {
  claim every dimension: Text { result.has(:dimension(dimension)) == @varies(dimension) }
  claim every tag: Tag { result.has(:value(tag)) == @names_value(tag) }

  match self {
    :compared(left, _, right) => left.names() + right.names()
    :reported(reference) => Formula.figure(reference).names()
  }
}

pub spec fn Condition.leaves_unset(self, item: Str, dimension: Str) -> Bool {
  match self {
    :compared(left, _, right) =>
      left.leaves_unset(item, dimension) or right.leaves_unset(item, dimension)
    :reported(reference) => Formula.figure(reference).leaves_unset(item, dimension)
  }
}

fn Condition.items_without(self, dimension: Str) -> List<Text> {
  claim every item: Text { result.has(item) == @leaves_unset(item, dimension) }

  match self {
    :compared(left, _, right) => left.items_without(dimension) + right.items_without(dimension)
    :reported(reference) => Formula.figure(reference).items_without(dimension)
  }
}

pub data Check {
  name: Text,
  text: Text,                   // the check as it was written, from its name on
  scope: List<Span>,            // its `for each`
  conditions: List<Condition>,  // what's between its `if` and `then`
  left: Formula,
  comparison: Comparison,
  right: Formula,
}

pub spec fn Check.varies(self, dimension: Str) -> Bool {
  (any condition in @conditions { condition.varies(dimension) })
    or @left.varies(dimension)
    or @right.varies(dimension)
}

pub spec fn Check.names_dimension(self, dimension: Str) -> Bool {
  includes(@scope, dimension) or @varies(dimension)
}

pub spec fn Check.names_value(self, tag: Tag) -> Bool {
  includes_value(@scope, tag)
    or (any condition in @conditions { condition.names_value(tag) })
    or @left.names_value(tag)
    or @right.names_value(tag)
}

// Returns each use of a dimension or a value.
pub fn Check.names(self) -> List<Name> {
  claim every dimension: Text {
    result.has(:dimension(dimension)) == @names_dimension(dimension)
  }

  claim every tag: Tag { result.has(:value(tag)) == @names_value(tag) }

  @scope.flat_map(span => span.names())
    + @conditions.flat_map(condition => condition.names())
    + @left.names()
    + @right.names()
}

// Some use of the item gets no value for the dimension, even from the `for each`. In a check that
// steps back, that includes the period.
pub spec fn Check.leaves_unset(self, item: Str, dimension: Str) -> Bool {
  not includes(@scope, dimension)
    and ((any condition in @conditions { condition.leaves_unset(item, dimension) })
      or @left.leaves_unset(item, dimension)
      or @right.leaves_unset(item, dimension))
}

// Returns the item of each use that gets no value for the dimension.
pub fn Check.items_without(self, dimension: Str) -> List<Text> {
  claim every item: Text { result.has(item) == @leaves_unset(item, dimension) }

  if @scope.any(span => span.dimension == dimension) { return [] }
  @conditions.flat_map(condition => condition.items_without(dimension))
    + @left.items_without(dimension)
    + @right.items_without(dimension)
}

// Its `for each` has the value after `in`.
pub spec fn Check.lists(self, tag: Tag) -> Bool {
  any span in @scope {
    span.dimension == tag.dimension and span.values is :listed(values) and values.has(tag.value)
  }
}

// Returns, in text order, each value that its `for each` lists and that none of the groups has.
pub fn Check.listed_outside(self, groups: [Tags]) -> List<Tag> {
  claim every tag: Tag {
    result.has(tag)
      == (@lists(tag) and every group in groups { group.get(tag.dimension) != tag.value })
  }

  @scope.flat_map(span => span.listed_outside(groups)).sorted()
}

fn Span.listed_outside(self, groups: [Tags]) -> List<Tag> {
  :listed(values) = @values else return []
  found = Set.of(groups.filter_map(group => group.get(@dimension)))
  values.filter(value => not found.has(value)).map(value => Tag { dimension: @dimension, value })
}
