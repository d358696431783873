// A slow model of the spec, which model_cases.tests compares with the whole program. It tries every
// possible group and member, and calls none of the program's code.
import big { Integer }

pub type Item = a | b

// These are in the order of a group's tags.
pub type Dimension = period | currency | country | sector

pub fn Dimension.values(self) -> List<Int> {
  if self == :period { [2025, 2026, 2027] } else { [1, 2, 3] }
}

pub type Place = Map<Dimension, Int>

// `halves` are the ends of the number's range.
pub data Amount { number: Int, halves: (Int, Int) }

// `amount` is none if it's blank.
pub data Row { item: Item, place: Place, amount: Amount?, file: Int, line: Int }

pub fn Row.source(self) -> Text { "f{@file}:{@line}" }

pub type Pick =
  | value(Int)
  | absent
  | years_back(Int)
  | unreported  // by an `over` that has no members
  | swept       // by an `over` that has yet to choose

pub type Picks = Map<Dimension, Pick>
pub data Term { item: Item, picks: Picks, or_zero: Bool }

// `values` are the ones that it takes if it's listed, and otherwise the ones that it excepts.
pub data Sweep { dimension: Dimension, is_listed: Bool, values: List<Int> }

pub type Operation = plus | minus | times | divided | min | max

pub type Side =
  | number(Int)
  | term(Term)
  | negated(Side)
  | abs(Side)
  | pair(Operation, Side, Side)
  | over(Operation, Side, List<Sweep>)

pub type Relation = equal | at_most | at_least | below | above
pub type Condition = compared(Side, Relation, Side) | reported(Term)

pub data Rule {
  for_each: List<Sweep>,
  conditions: List<Condition> = [],
  left: Side,
  relation: Relation,
  right: Side,
}

// All of the rule's formulas as one, since a condition's figures count just as a side's do.
fn Rule.whole(self) -> Side {
  var whole = Side.pair(:minus, @left, @right)
  for condition in @conditions {
    part: Side = match condition {
      :compared(left, _, right) => :pair(:minus, left, right)
      :reported(term) => :term(term)
    }

    whole = :pair(:plus, part, whole)
  }

  whole
}

// In lowest terms, with a positive bottom.
pub data Number { top: Integer, bottom: Integer }

pub fn Number.new(top: Integer, bottom: Integer) -> Number {
  factor = top.magnitude.gcd(bottom.magnitude).to_integer().mul(Integer.from_int(bottom.sign()))
  Number { top: divided(top, factor), bottom: divided(bottom, factor) }
}

fn divided(a: Integer, b: Integer) -> Integer {
  (a.div_rem_floor(b) else panic("the model never divides by zero")).quotient
}

fn in_halves(n: Int) -> Number { Number(Integer.from_int(n), Integer.from_int(2)) }

fn Number.is_below(self, other: Number) -> Bool {
  @top.mul(other.bottom).compare(other.top.mul(@bottom)) < 0
}

fn Operation.of(self, x: Number, y: Number) -> Number {
  match self {
    :plus => Number(x.top.mul(y.bottom).add(y.top.mul(x.bottom)), x.bottom.mul(y.bottom))
    :minus => Number(x.top.mul(y.bottom).sub(y.top.mul(x.bottom)), x.bottom.mul(y.bottom))
    :times => Number(x.top.mul(y.top), x.bottom.mul(y.bottom))
    :divided => Number(x.top.mul(y.bottom), x.bottom.mul(y.top))
    :min => if x.is_below(y) { x } else { y }
    :max => if x.is_below(y) { y } else { x }
  }
}

pub data Bounds { low: Number, high: Number }

fn exactly(n: Int) -> Bounds { Bounds { low: in_halves(2 * n), high: in_halves(2 * n) } }

fn Bounds.has_zero(self) -> Bool { @low.top.sign() <= 0 <= @high.top.sign() }

fn hull(take numbers: List<Number>) -> Bounds {
  numbers.sort_with((x, y) => x.is_below(y))
  Bounds { low: numbers[0], high: numbers[numbers.size - 1] }
}

// Each operation has its extremes where its operands have theirs.
fn Operation.bounds(self, left: Bounds?, right: Bounds?) -> Bounds? {
  a = try left
  b = try right
  if self == :divided and b.has_zero() { return none }
  hull([@of(a.low, b.low), @of(a.low, b.high), @of(a.high, b.low), @of(a.high, b.high)])
}

fn Bounds.absolute(self) -> Bounds {
  ends = [@low, @high].map(end => Number(end.top.abs(), end.bottom))
  hull(if @has_zero() { ends + [in_halves(0)] } else { ends })
}

fn Sweep.takes(self, place: Place) -> Bool {
  place.get(@dimension) is some(value) and @values.has(value) == @is_listed
}

// Every place that has no dimensions but these.
fn places(dimensions: [Dimension]) -> List<Place> {
  var all: List<Place> = [Map()]
  for dimension in dimensions {
    for place in copy all {
      for value in dimension.values() {
        all.push(Map.of_pairs(place.map((d, v) => (d, v)) + [(dimension, value)]))
      }
    }
  }

  all
}

pub fn Side.terms(self) -> List<Term> {
  match self {
    :number(_) => []
    :term(term) => [term]
    :negated(side) | :abs(side) => side.terms()
    :pair(_, a, b) => a.terms() + b.terms()
    :over(_, body, sweeps) => body.terms().map(term => term.within(all_set_to(:swept, sweeps)))
  }
}

fn all_set_to(pick: Pick, sweeps: [Sweep]) -> Picks { Map.of(sweeps, s => (s.dimension, pick)) }

fn overlaid(inner: Picks, outer: Picks) -> Picks {
  var picks = outer
  for dimension, pick in inner { picks[dimension] = pick }
  picks
}

fn Term.within(self, outer: Picks) -> Term { Term { ..self, picks: overlaid(@picks, outer) } }

pub fn Term.is_open_to(self, sweeps: [Sweep]) -> Bool {
  sweeps.all(sweep => not @picks.has(sweep.dimension))
}

pub fn Side.steps(self) -> List<Int> {
  @terms()
    .filter_map(term => if term.picks.get(:period) is some(:years_back(n)) { n } else { none })
}

fn Term.could_pick(self, row: Row) -> Bool {
  row.item == @item and @picks.all((dimension, pick) => match pick {
    :value(value) => row.place.get(dimension) == value
    :absent => not row.place.has(dimension)
    :years_back(_) => row.place.has(dimension)
    :unreported => false
    :swept => true
  })
}

fn members(body: Side, sweeps: [Sweep], outer: Picks, rows: [Row]) -> List<Picks> {
  var kept = outer
  kept.retain((dimension, _) => sweeps.all(sweep => sweep.dimension != dimension))
  terms = body.terms().filter(term => term.is_open_to(sweeps)).map(term => term.within(kept))
  reported = rows.filter(row => {
    sweeps.all(sweep => sweep.takes(row.place)) and terms.any(term => term.could_pick(row))
  })

  unlisted = sweeps.filter(sweep => not sweep.is_listed).map(sweep => sweep.dimension)
  places(sweeps.map(sweep => sweep.dimension))
    .filter(place => sweeps.all(sweep => sweep.takes(place)))
    .filter(place => {
      unlisted.is_empty() or reported.any(row => unlisted.all(d => row.place[d] == place[d]))
    })
    .map(place => Map.of_pairs(place.map((dimension, value) => (dimension, Pick.value(value)))))
}

// A figure that an evaluation asked for, and what it was taken to be. `unreported` are the
// dimensions of an `over` with no members.
pub data Used { item: Item, place: Place, unreported: Set<Dimension>, row: Row?, bounds: Bounds? }

fn look_up(term: Term, group: Place, rows: [Row]) -> Used {
  var picks = term.picks, place = group
  if picks.get(:period) is some(:years_back(n)) { picks[:period] = :value(group[:period] - n) }
  place.retain((dimension, _) => not picks.has(dimension))
  for dimension, pick in picks {
    if pick is :value(value) { place[dimension] = value }
  }

  unreported = Set.of(picks.filter((_, pick) => pick == :unreported).keys())
  is_named = unreported.is_empty()
  row: Row? = rows.first_where(row => is_named and row.item == term.item and row.place == place)
  bounds: Bounds? = match row?.amount?.halves {
    some((low, high)) => Bounds { low: in_halves(low), high: in_halves(high) }
    none => if term.or_zero { exactly(0) } else { none }
  }

  Used { item: term.item, place, unreported, row, bounds }
}

type Evaluator { rows: [Row], group: Place, used: List<Used> = [] }

// Each figure is noted once. It's unknown if any use of it is.
fn Evaluator.note(edit self, used: Used) {
  same = @used.find_where(other => Used { ..other, bounds: used.bounds } == used)
  at = same else return @used.push(used)
  if used.bounds is none { @used[at] = used }
}

fn Evaluator.bounds(edit self, side: Side, outer: Picks) -> Bounds? {
  match side {
    :number(n) => exactly(n)
    :term(term) => {
      used = look_up(term.within(outer), @group, @rows)
      @note(used)
      used.bounds
    }
    :negated(inner) => Operation.minus.bounds(exactly(0), @bounds(inner, outer))
    :abs(inner) => @bounds(inner, outer)?.absolute()
    :pair(operation, a, b) => operation.bounds(@bounds(a, outer), @bounds(b, outer))
    :over(operation, body, sweeps) => {
      parts = members(body, sweeps, outer, @rows).map(m => @bounds(body, overlaid(m, outer)))
      if parts.is_empty() {
        unreported = @bounds(body, overlaid(all_set_to(:unreported, sweeps), outer))
        return if operation == :plus { unreported.map(_ => exactly(0)) } else { unreported }
      }

      var total = parts[0]
      for part in parts[1..] { total = operation.bounds(total, part) }
      total
    }
  }
}

fn Relation.outcome(self, left: Bounds?, right: Bounds?) -> Str {
  (some(a), some(b)) = (left, right) else return "lacking_data"
  difference = Operation.minus.bounds(a, b) else panic("both sides are known")
  could_hold = match self {
    :equal => difference.has_zero()
    :at_most => difference.low.top.sign() <= 0
    :at_least => difference.high.top.sign() >= 0
    :below => difference.low.top.sign() < 0
    :above => difference.high.top.sign() > 0
  }

  if could_hold { "passed" } else { "failed" }
}

// The relation holds of two numbers whose difference has this sign.
table Relation.allows(self, sign: Int) -> Bool {
  :equal or :at_most or :at_least | 0  => true
  :at_most or :below              | -1 => true
  :at_least or :above             | 1  => true
  _                               | _  => false
}

// `sides` are what a comparison's sides come to as submitted.
pub data Tested { result: Text, sides: (Number, Number)? = none }

fn without_rounding(row: Row) -> Row {
  Row { ..row, amount: row.amount.map(a => Amount { ..a, halves: (2 * a.number, 2 * a.number) }) }
}

// No step in the model lands on no period, so `is reported` is never unknown.
fn Evaluator.tested(edit self, condition: Condition) -> Tested {
  match condition {
    :reported(term) => {
      _ = @bounds(:term(term), Map())
      has_number = look_up(term, @group, @rows).row?.amount is not none
      Tested { result: if has_number { "true" } else { "false" } }
    }
    :compared(left, relation, right) => {
      difference = @bounds(:pair(:minus, left, right), Map())
        else return Tested { result: "unknown" }
      rows = @rows.map(row => without_rounding(row))
      var exact = Evaluator { rows, group: @group }
      x = (exact.bounds(left, Map()) else panic("the left side is known")).low
      y = (exact.bounds(right, Map()) else panic("the right side is known")).low
      signs = [-1, 0, 1].filter(n => difference.low.top.sign() <= n <= difference.high.top.sign())
      result: Text = if not relation.allows(Operation.minus.of(x, y).top.sign()) {
        "false"
      } else if signs.all(sign => relation.allows(sign)) {
        "true"
      } else {
        "in_doubt"
      }

      Tested { result, sides: (x, y) }
    }
  }
}

// The groups that the rule's items are reported in, or were a step before one of their periods.
fn candidates(rule: Rule, rows: [Row]) -> List<Place> {
  whole = rule.whole()
  terms = whole.terms()
  steps = whole.steps()
  named = rows.filter(row => terms.any(term => term.item == row.item))
  shared = Dimension.all.filter(dimension => {
    rule.for_each.any(sweep => sweep.dimension == dimension)
      or (dimension == :period and not steps.is_empty())
      or terms.all(term => not term.picks.has(dimension))
  })

  places(shared).filter(group => {
    if not rule.for_each.all(sweep => sweep.takes(group)) { return false }
    if steps.is_empty() {
      return named.any(row => shared.all(d => row.place.get(d) == group.get(d)))
    }

    year = group.get(:period) else return false
    named.any(row => row.place.get(:period) == year) and named.any(row => {
      (steps + [0]).any(step => row.place.get(:period) == year - step)
        and shared.all(d => d == :period or row.place.get(d) == group.get(d))
    })
  })
}

pub data Entry {
  group: Place,
  outcome: Text,
  reason: Text?,  // why it lacks data
  conditions: List<Tested> = [],
  left: Bounds? = none,
  right: Bounds? = none,
  used: List<Used> = [],
}

// Returns the outcome, and the reason if it lacks data. `own` is the comparison's outcome.
fn decide(conditions: [Tested], own: Str, used: [Used]) -> (Text, Text?) {
  results = conditions.map(condition => condition.result)
  shortfall = match used.count(figure => figure.bounds is none) {
    0 => "A divisor could be zero."
    1 => "1 figure is missing."
    missing => "{missing} figures are missing."
  }

  if results.has("false") { return ("not_applicable", none) }
  if results.has("unknown") { return ("lacking_data", shortfall) }
  if own == "failed" and results.has("in_doubt") {
    return ("lacking_data", "Rounding leaves a condition in doubt.")
  }

  (own, if own == "lacking_data" { shortfall } else { none })
}

// `year` is the one that --period gives.
pub fn entries(rule: Rule, rows: [Row], year: Int? = none) -> List<Entry> {
  found = candidates(rule, rows).filter_map(group => {
    if year is not none and group.has(:period) and group.get(:period) != year { return none }
    var evaluator = Evaluator { rows, group }
    conditions = rule.conditions.map(condition => evaluator.tested(condition))
    left = evaluator.bounds(rule.left, Map())
    right = evaluator.bounds(rule.right, Map())
    if evaluator.used.all(used => used.row is none) { return none }
    (outcome, reason) = decide(conditions, rule.relation.outcome(left, right), evaluator.used)
    Entry { group, outcome, reason, conditions, left, right, used: evaluator.used }
  })

  if found.is_empty() { return [unmatched(Map())] }

  var left_out = List<Entry>()
  for sweep in rule.for_each {
    for value in sweep.values {
      if sweep.dimension == :period and year is not none and year != value { continue }
      if sweep.is_listed and found.all(entry => entry.group[sweep.dimension] != value) {
        left_out.push(unmatched(Map.of_pairs([(sweep.dimension, value)])))
      }
    }
  }

  in_order(found) + in_order(left_out)
}

fn unmatched(group: Place) -> Entry {
  subject = if group.is_empty() { "check" } else { "value" }
  Entry { group, outcome: "lacking_data", reason: "No figures match this {subject}." }
}

fn in_order(all: [Entry]) -> List<Entry> {
  all.sorted_by(entry => entry.group.map((dimension, value) => "{dimension.name} {value}"))
}

fn Side.sweeps(self) -> List<Sweep> {
  match self {
    :number(_) | :term(_) => []
    :negated(side) | :abs(side) => side.sweeps()
    :pair(_, a, b) => a.sweeps() + b.sweeps()
    :over(_, body, sweeps) => body.sweeps() + sweeps
  }
}

// What the warnings say after the check's name, in text order.
pub fn warnings(rule: Rule, rows: [Row]) -> List<Text> {
  whole = rule.whole()
  terms = whole.terms()
  sweeps = rule.for_each + whole.sweeps()
  var all = List<Text>()
  for item in Item.all {
    uses_of_item = terms.filter(term => term.item == item)
    if uses_of_item.is_empty() { continue }
    if rows.all(row => row.item != item) {
      all.push("names the item \"{item.name}\", which no file has")
    }

    own_rows = rows.filter(row => row.item == item)
    for dimension in Dimension.all {
      is_from_group = rule.for_each.any(sweep => sweep.dimension == dimension)
        or (dimension == :period and not whole.steps().is_empty())
      if terms.any(term => term.picks.has(dimension))
          and not is_from_group
          and uses_of_item.any(term => not term.picks.has(dimension))
          and not own_rows.is_empty()
          and own_rows.all(row => row.place.has(dimension)) {
        all.push(
          "names the item \"{item.name}\" without the dimension \"{dimension.name}\", "
            + "which all of its rows have"
        )
      }
    }

    undated = rows.filter(row => row.item == item and not row.place.has(:period))
    is_asked_for = uses_of_item.any(term => term.picks.get(:period) == Pick.absent)
    if not whole.steps().is_empty()
        and not is_asked_for
        and undated.min_by(row => (row.file, row.line)) is some(first) {
      all.push(
        "steps back, but the item \"{item.name}\" has a row with no period, at {first.source()}"
      )
    }
  }

  for dimension in Dimension.all {
    own = sweeps.filter(sweep => sweep.dimension == dimension)
    picks = terms.filter_map(term => term.picks.get(dimension))
    if own.is_empty() and picks.is_empty() { continue }
    if rows.all(row => not row.place.has(dimension)) {
      all.push("names the dimension \"{dimension.name}\", which no row has")
      continue
    }

    for value in dimension.values() {
      is_named = picks.has(:value(value)) or own.any(sweep => sweep.values.has(value))
      if is_named and rows.all(row => row.place.get(dimension) != value) {
        all.push("names {dimension.name} = {value}, which no row has")
      }
    }
  }

  all.sorted()
}
