// Draws random figures and checks, for model_cases.tests.
import random { Rng }
import ./model {
  Amount, Condition, Dimension, Item, Operation, Picks, Place, Relation, Row, Rule, Side, Sweep,
  Term,
}

pub fn one_of<T: Copy>(edit rng: Rng, choices: [T]) -> T { choices[rng.below(choices.size)] }

pub fn some_of<T: Copy>(edit rng: Rng, choices: [T], fewest: Int, most: Int) -> List<T> {
  var shuffled = copy choices
  rng.shuffle(edit shuffled)
  copy shuffled[..rng.between(fewest, most)]
}

// The figures fill a grid with a few holes, since checks on scattered ones would all lack data.
fn draw_places(edit rng: Rng, dimensions: [Dimension]) -> List<Place> {
  var places: List<Place> = [Map()]
  for dimension in dimensions {
    var wider = if rng.chance(0.6) { copy places } else { List<Place>() }
    for value in some_of(edit rng, dimension.values(), 2, if places.size > 4 { 2 } else { 3 }) {
      for place in places {
        wider.push(Map.of_pairs(place.map((d, v) => (d, v)) + [(dimension, value)]))
      }
    }

    places = wider
  }

  places
}

// Returns the cells for the value and the rounding, and what they mean.
fn draw_amount(edit rng: Rng) -> (Text, Amount?) {
  n = rng.between(-2, 3)
  match rng.below(3) {
    0 => ("{n},exact", Amount { number: n, halves: (2 * n, 2 * n) })
    1 => ("{n},", Amount { number: n, halves: (2 * n - 1, 2 * n + 1) })
    else => ("{2 * n},2", Amount { number: 2 * n, halves: (4 * n - 2, 4 * n + 2) })
  }
}

pub fn draw_figures(edit rng: Rng, dimensions: [Dimension]) -> (List<Row>, List<Text>) {
  wanted = draw_places(edit rng, dimensions).flat_map(p => Item.all.map(item => (item, p)))
  deal(edit rng, wanted, one_of(edit rng, [0.0, 0.0, 0.05, 0.3, 0.6, 0.8]))
}

// Each group has few of the members, and each value is in few of the groups. Those are the figures
// that the program takes shortcuts through.
pub fn draw_scattered(edit rng: Rng) -> (List<Row>, List<Text>) {
  var wanted = List<(Item, Place)>()
  for item in Item.all {
    for _ in 0..one_of(edit rng, [3, 10, 25]) {
      dimensions = Dimension.all.filter(_ => rng.chance(0.85))
      wanted.push_unique((item, Map.of(dimensions, d => (d, one_of(edit rng, d.values())))))
    }
  }

  deal(edit rng, wanted, 0.1)
}

// Deals the rows in any order to two files, f0 and f1, whose columns are in any order too. `holes`
// is the share that's left out.
fn deal(edit rng: Rng, take wanted: List<(Item, Place)>, holes: F64) -> (List<Row>, List<Text>) {
  columns = List.filled_by(2, _ => some_of(edit rng, Dimension.all, 4, 4))
  var files = columns.map(names => "item,{names.map(d => d.name).join(",")},value,rounding\n")
  rng.shuffle(edit wanted)
  var rows = List<Row>()
  for (item, place) in wanted {
    if rng.chance(holes) { continue }
    (cells, amount) = if rng.chance(holes / 2.0) { (",", none) } else { draw_amount(edit rng) }
    at = rng.below(2)
    tags = columns[at].map(dimension => place.get(dimension).map(value => "{value}") else "")
    files[at].add("{item.name},{tags.join(",")},{cells}\n")
    rows.push(Row { item, place, amount, file: at, line: files[at].count("\n") })
  }

  (rows, files)
}

fn draw_sweeps(edit rng: Rng, dimensions: [Dimension]) -> List<Sweep> {
  most = if rng.chance(0.5) { min(2, dimensions.size) } else { 1 }
  some_of(edit rng, dimensions, 1, most).map(dimension => {
    is_listed = rng.chance(0.3)
    values = some_of(edit rng, dimension.values(), if is_listed { 1 } else { 0 }, 2)
    Sweep { dimension, is_listed, values: if is_listed or rng.chance(0.5) { values } else { [] } }
  })
}

fn draw_term(edit rng: Rng, dimensions: [Dimension]) -> Term {
  var picks: Picks = Map()
  for dimension in dimensions {
    if dimension == :period and rng.chance(0.2) {
      picks[dimension] = :years_back(one_of(edit rng, [1, 1, 2]))
    } else if rng.chance(0.12) {
      value = one_of(edit rng, dimension.values())
      picks[dimension] = if rng.chance(0.4) { :absent } else { :value(value) }
    }
  }

  Term { item: one_of(edit rng, Item.all), picks, or_zero: rng.chance(0.5) }
}

fn draw_side(edit rng: Rng, dimensions: [Dimension], depth: Int) -> Side {
  if depth == 0 { return :term(draw_term(edit rng, dimensions)) }
  inner = draw_side(edit rng, dimensions, depth - 1)
  match rng.below(10) {
    0 => :negated(inner)
    1 => :abs(inner)
    2 => :pair(one_of(edit rng, Operation.all), :number(rng.below(3)), inner)
    3..=5 => {
      other = draw_side(edit rng, dimensions, rng.below(depth))
      :pair(one_of(edit rng, Operation.all), other, inner)
    }
    else => draw_over(edit rng, dimensions, inner)
  }
}

fn draw_over(edit rng: Rng, dimensions: [Dimension], body: Side) -> Side {
  // The parser refuses these two, as parser.tests shows.
  sweeps = draw_sweeps(edit rng, dimensions)
  if not body.terms().any(term => term.is_open_to(sweeps)) { return body }
  if not body.steps().is_empty() and sweeps.any(s => s.dimension == :period) { return body }
  :over(one_of(edit rng, [Operation.plus, :plus, :min, :max]), body, sweeps)
}

// Nests three deep, which `draw_side` seldom does. The term beside an inner `over` lets an outer
// one run through the same dimension again.
fn draw_nest(edit rng: Rng, dimensions: [Dimension]) -> Side {
  var side = Side.term(draw_term(edit rng, dimensions))
  for _ in 0..3 {
    side = draw_over(edit rng, dimensions, side)
    if rng.chance(0.6) {
      side = :pair(:plus, side, :term(draw_term(edit rng, dimensions)))
    }
  }

  side
}

pub fn draw_rule(edit rng: Rng, dimensions: [Dimension]) -> Rule {
  Rule {
    for_each: if rng.chance(0.3) { draw_sweeps(edit rng, dimensions) } else { [] },
    left: draw_side(edit rng, dimensions, rng.below(2)),
    relation: one_of(edit rng, Relation.all),
    right: if rng.chance(0.3) {
      draw_nest(edit rng, dimensions)
    } else {
      draw_side(edit rng, dimensions, rng.below(4))
    },
  }
}

fn draw_condition(edit rng: Rng, dimensions: [Dimension]) -> Condition {
  if rng.chance(0.25) {
    return :reported(Term { ..draw_term(edit rng, dimensions), or_zero: false })
  }

  left = if rng.chance(0.1) {
    draw_nest(edit rng, dimensions)
  } else {
    draw_side(edit rng, dimensions, rng.below(3))
  }

  right: Side = if rng.chance(0.5) {
    :number(rng.below(3))
  } else {
    draw_side(edit rng, dimensions, rng.below(2))
  }

  :compared(left, one_of(edit rng, Relation.all), right)
}

pub fn draw_conditional_rule(edit rng: Rng, dimensions: [Dimension]) -> Rule {
  conditions =
    List.filled_by(one_of(edit rng, [1, 1, 2, 3]), _ => draw_condition(edit rng, dimensions))
  Rule { ..draw_rule(edit rng, dimensions), conditions }
}

// Most terms have `or 0`, or nearly every evaluation on scattered figures would lack data.
fn with_zeros(edit rng: Rng, side: Side) -> Side {
  match side {
    :number(_) => side
    :term(term) => :term(Term { ..term, or_zero: rng.chance(0.9) })
    :negated(inner) => :negated(with_zeros(edit rng, inner))
    :abs(inner) => :abs(with_zeros(edit rng, inner))
    :pair(operation, a, b) => :pair(operation, with_zeros(edit rng, a), with_zeros(edit rng, b))
    :over(operation, body, sweeps) => :over(operation, with_zeros(edit rng, body), sweeps)
  }
}

pub fn draw_rule_with_zeros(edit rng: Rng, dimensions: [Dimension]) -> Rule {
  rule = if rng.chance(0.3) {
    draw_conditional_rule(edit rng, dimensions)
  } else {
    draw_rule(edit rng, dimensions)
  }

  Rule { ..rule, left: with_zeros(edit rng, rule.left), right: with_zeros(edit rng, rule.right) }
}
