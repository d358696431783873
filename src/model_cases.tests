// Draws checks and figures, and expects the whole program to say of them what the model does.
import big { Integer, Nat }
import json
import random { Rng }
import system
import server/scenarios { CommandResult, run_command, write_file }
import ./main
import ./model {
  Amount, Bounds, Condition, Dimension, Entry, Item, Number, Operation, Pick, Picks, Place,
  Relation, Row, Rule, Side, Sweep, Term,
}

fn one_of<T: Copy>(edit rng: Rng, choices: [T]) -> T { choices[rng.below(choices.size)] }

fn some_of<T: Copy>(edit rng: Rng, choices: [T], fewest: Int, most: Int) -> List<T> {
  var shuffled = copy choices
  rng.shuffle(edit shuffled)
  copy shuffled[..rng.between(fewest, most)]
}

// The figures fill a grid with a few holes, since checks on scattered ones would all lack data.
fn draw_places(edit rng: Rng, dimensions: [Dimension]) -> List<Place> {
  var places: List<Place> = [Map()]
  for dimension in dimensions {
    var wider = if rng.chance(0.6) { copy places } else { List<Place>() }
    for value in some_of(edit rng, dimension.values(), 2, if places.size > 4 { 2 } else { 3 }) {
      for place in places {
        wider.push(Map.of_pairs(place.map((d, v) => (d, v)) + [(dimension, value)]))
      }
    }

    places = wider
  }

  places
}

// Returns the cells for the value and the rounding, and what they mean.
fn draw_amount(edit rng: Rng) -> (Text, Amount?) {
  n = rng.between(-2, 3)
  match rng.below(3) {
    0 => ("{n},exact", Amount { number: n, halves: (2 * n, 2 * n) })
    1 => ("{n},", Amount { number: n, halves: (2 * n - 1, 2 * n + 1) })
    else => ("{2 * n},2", Amount { number: 2 * n, halves: (4 * n - 2, 4 * n + 2) })
  }
}

fn draw_figures(edit rng: Rng, dimensions: [Dimension]) -> (List<Row>, List<Text>) {
  wanted = draw_places(edit rng, dimensions).flat_map(p => Item.all.map(item => (item, p)))
  deal(edit rng, wanted, one_of(edit rng, [0.0, 0.0, 0.05, 0.3, 0.6, 0.8]))
}

// Each group has few of the members, and each value is in few of the groups. Those are the figures
// that the program takes shortcuts through.
fn draw_scattered(edit rng: Rng) -> (List<Row>, List<Text>) {
  var wanted = List<(Item, Place)>()
  for item in Item.all {
    for _ in 0..one_of(edit rng, [3, 10, 25]) {
      dimensions = Dimension.all.filter(_ => rng.chance(0.85))
      wanted.push_unique((item, Map.of(dimensions, d => (d, one_of(edit rng, d.values())))))
    }
  }

  deal(edit rng, wanted, 0.1)
}

// Deals the rows in any order to two files, f0 and f1, whose columns are in any order too. `holes`
// is the share that's left out.
fn deal(edit rng: Rng, take wanted: List<(Item, Place)>, holes: F64) -> (List<Row>, List<Text>) {
  columns = List.filled_by(2, _ => some_of(edit rng, Dimension.all, 4, 4))
  var files = columns.map(names => "item,{names.map(d => d.name).join(",")},value,rounding\n")
  rng.shuffle(edit wanted)
  var rows = List<Row>()
  for (item, place) in wanted {
    if rng.chance(holes) { continue }
    (cells, amount) = if rng.chance(holes / 2.0) { (",", none) } else { draw_amount(edit rng) }
    at = rng.below(2)
    tags = columns[at].map(dimension => place.get(dimension).map(value => "{value}") else "")
    files[at].add("{item.name},{tags.join(",")},{cells}\n")
    rows.push(Row { item, place, amount, file: at, line: files[at].count("\n") })
  }

  (rows, files)
}

fn draw_sweeps(edit rng: Rng, dimensions: [Dimension]) -> List<Sweep> {
  most = if rng.chance(0.5) { min(2, dimensions.size) } else { 1 }
  some_of(edit rng, dimensions, 1, most).map(dimension => {
    is_listed = rng.chance(0.3)
    values = some_of(edit rng, dimension.values(), if is_listed { 1 } else { 0 }, 2)
    Sweep { dimension, is_listed, values: if is_listed or rng.chance(0.5) { values } else { [] } }
  })
}

fn draw_term(edit rng: Rng, dimensions: [Dimension]) -> Term {
  var picks: Picks = Map()
  for dimension in dimensions {
    if dimension == :period and rng.chance(0.2) {
      picks[dimension] = :years_back(one_of(edit rng, [1, 1, 2]))
    } else if rng.chance(0.12) {
      value = one_of(edit rng, dimension.values())
      picks[dimension] = if rng.chance(0.4) { :absent } else { :value(value) }
    }
  }

  Term { item: one_of(edit rng, Item.all), picks, or_zero: rng.chance(0.5) }
}

fn draw_side(edit rng: Rng, dimensions: [Dimension], depth: Int) -> Side {
  if depth == 0 { return :term(draw_term(edit rng, dimensions)) }
  inner = draw_side(edit rng, dimensions, depth - 1)
  match rng.below(10) {
    0 => :negated(inner)
    1 => :abs(inner)
    2 => :pair(one_of(edit rng, Operation.all), :number(rng.below(3)), inner)
    3..=5 => {
      other = draw_side(edit rng, dimensions, rng.below(depth))
      :pair(one_of(edit rng, Operation.all), other, inner)
    }
    else => draw_over(edit rng, dimensions, inner)
  }
}

fn draw_over(edit rng: Rng, dimensions: [Dimension], body: Side) -> Side {
  // The parser refuses these two, as parser.tests shows.
  sweeps = draw_sweeps(edit rng, dimensions)
  if not body.terms().any(term => term.is_open_to(sweeps)) { return body }
  if not body.steps().is_empty() and sweeps.any(s => s.dimension == :period) { return body }
  :over(one_of(edit rng, [Operation.plus, :plus, :min, :max]), body, sweeps)
}

// Nests three deep, which `draw_side` seldom does. The term beside an inner `over` lets an outer
// one run through the same dimension again.
fn draw_nest(edit rng: Rng, dimensions: [Dimension]) -> Side {
  var side = Side.term(draw_term(edit rng, dimensions))
  for _ in 0..3 {
    side = draw_over(edit rng, dimensions, side)
    if rng.chance(0.6) {
      side = :pair(:plus, side, :term(draw_term(edit rng, dimensions)))
    }
  }

  side
}

fn draw_rule(edit rng: Rng, dimensions: [Dimension]) -> Rule {
  Rule {
    for_each: if rng.chance(0.3) { draw_sweeps(edit rng, dimensions) } else { [] },
    left: draw_side(edit rng, dimensions, rng.below(2)),
    relation: one_of(edit rng, Relation.all),
    right: if rng.chance(0.3) {
      draw_nest(edit rng, dimensions)
    } else {
      draw_side(edit rng, dimensions, rng.below(4))
    },
  }
}

fn draw_condition(edit rng: Rng, dimensions: [Dimension]) -> Condition {
  if rng.chance(0.25) {
    return :reported(Term { ..draw_term(edit rng, dimensions), or_zero: false })
  }

  left = if rng.chance(0.1) {
    draw_nest(edit rng, dimensions)
  } else {
    draw_side(edit rng, dimensions, rng.below(3))
  }

  right: Side = if rng.chance(0.5) {
    :number(rng.below(3))
  } else {
    draw_side(edit rng, dimensions, rng.below(2))
  }

  :compared(left, one_of(edit rng, Relation.all), right)
}

fn draw_conditional_rule(edit rng: Rng, dimensions: [Dimension]) -> Rule {
  conditions =
    List.filled_by(one_of(edit rng, [1, 1, 2, 3]), _ => draw_condition(edit rng, dimensions))
  Rule { ..draw_rule(edit rng, dimensions), conditions }
}

fn sweeps_text(sweeps: [Sweep]) -> Text {
  sweeps
    .map(sweep => {
      if sweep.values.is_empty() { return "{sweep.dimension.name}" }
      values = sweep.values.map(value => "{value}").join(", ")
      "{sweep.dimension.name} {if sweep.is_listed { "in" } else { "except" }} ({values})"
    })
    .join(", ")
}

fn pick_text(pick: Pick) -> Text {
  match pick {
    :value(value) => "= {value}"
    :absent => "= none"
    :years_back(years) => "- {years} years"
    :unreported | :swept => "= *"
  }
}

table operation_text(operation: Operation) -> Str {
  :plus    => "+"
  :minus   => "-"
  :times   => "*"
  :divided => "/"
  :min     => "min"
  :max     => "max"
}

table relation_text(relation: Relation) -> Str {
  :equal    => "="
  :at_most  => "<="
  :at_least => ">="
  :below    => "<"
  :above    => ">"
}

fn side_text(side: Side) -> Text {
  match side {
    :number(n) => "{n}"
    :term(term) => {
      picks = term.picks.map((dimension, pick) => "{dimension.name} {pick_text(pick)}").join(", ")
      brackets = if picks.is_empty() { "" } else { "[{picks}]" }
      "{term.item.name}{brackets}{if term.or_zero { " or 0" } else { "" }}"
    }
    :negated(inner) => "-{side_text(inner)}"
    :abs(inner) => "abs({side_text(inner)})"
    :pair(operation, a, b) if operation is :min | :max =>
      "{operation_text(operation)}({side_text(a)}, {side_text(b)})"
    :pair(operation, a, b) => "({side_text(a)} {operation_text(operation)} {side_text(b)})"
    :over(operation, body, sweeps) => {
      name: Str = if operation == :plus { "sum" } else { operation_text(operation) }
      "{name}({side_text(body)} over {sweeps_text(sweeps)})"
    }
  }
}

fn condition_text(condition: Condition) -> Text {
  match condition {
    :compared(left, relation, right) =>
      "{side_text(left)} {relation_text(relation)} {side_text(right)}"
    :reported(term) => "{side_text(:term(term))} is reported"
  }
}

fn rule_text(rule: Rule) -> Text {
  scope = if rule.for_each.is_empty() { "" } else { " for each {sweeps_text(rule.for_each)}" }
  conditions = rule.conditions.map(condition => condition_text(condition)).join(" and ")
  opening = if conditions.is_empty() { "" } else { "if {conditions} then " }
  "check c{scope}: {opening}{condition_text(:compared(rule.left, rule.relation, rule.right))}"
}

fn bounds_text(bounds: Bounds?) -> Text {
  known = bounds else return "unknown"
  "{known.low.top}/{known.low.bottom} to {known.high.top}/{known.high.bottom}"
}

// What's compared of an evaluation. The order of its figures is left open.
data Seen {
  group: List<Text>,
  outcome: Text,
  sides: (Text, Text),
  figures: List<Text>,
  conditions: List<Text>,
  reason: Text?,  // left out for a failure
}

fn tested_text(result: Str, sides: (Number, Number)?) -> Text {
  (x, y) = sides else return result
  "{result} of {x.top}/{x.bottom} and {y.top}/{y.bottom}"
}

fn figure_text(item: Str, tags: [Text], source: Str?, bounds: Bounds?) -> Text {
  "{item}{tags.sorted()} at {source else "no row"} is {bounds_text(bounds)}"
}

fn expected(entry: Entry) -> Seen {
  figures = entry.used.map(used => {
    tags = used.place.map((dimension, value) => "{dimension.name} = {value}")
      + used.unreported.map(dimension => "{dimension.name} = *")
    figure_text(used.item.name, tags, used.row?.source(), used.bounds)
  })

  Seen {
    group: entry.group.map((dimension, value) => "{dimension.name} = {value}"),
    outcome: entry.outcome,
    sides: (bounds_text(entry.left), bounds_text(entry.right)),
    figures: figures.sorted(),
    conditions: entry.conditions.map(tested => tested_text(tested.result, tested.sides)),
    reason: entry.reason,
  }
}

data PrintedBounds { low: Text, high: Text }
data PrintedCondition { result: Text, left: Text?, right: Text? }
data PrintedFigure { item: Text, varied: Map<Text, Text?>, range: PrintedBounds?, source: Text? }

data Printed {
  outcome: Text,
  group: Map<Text, Text> = Map(),
  conditions: List<PrintedCondition> = [],
  left: PrintedBounds?,
  right: PrintedBounds?,
  figures: List<PrintedFigure>,
  reason: Text?,
}

Printed is json.Json

fn integer(text: Str) -> Integer {
  digits = Nat.parse_decimal(text.trim_prefix("-"), system.no_limit) else panic("that's a number")
  Integer.from_sign_and_magnitude(text.starts_with("-"), digits)
}

// Reads a number such as 19/6 or -2.95.
fn number(text: Str) -> Number {
  if text.cut('/') is (top, some(bottom)) { return Number(integer(top), integer(bottom)) }
  places = text.cut('.').1?.size else 0
  Number(integer(text.replace(".", "")), integer("1{"0".repeat(places)}"))
}

fn read_bounds(printed: PrintedBounds?) -> Bounds? {
  printed.map(ends => Bounds { low: number(ends.low), high: number(ends.high) })
}

fn seen(line: Str) -> Seen {
  printed = json.decode<Printed>(line)
  figures = printed.figures.map(figure => {
    shared = printed.group.filter((dimension, _) => not figure.varied.has(dimension))
    tags = shared.map((dimension, value) => "{dimension} = {value}")
      + figure.varied.filter_map((dimension, value) => "{dimension} = {try value}")
    figure_text(figure.item, tags, figure.source, read_bounds(figure.range))
  })

  conditions = printed.conditions.map(condition => {
    (some(left), some(right)) = (condition.left, condition.right) else return condition.result
    tested_text(condition.result, (number(left), number(right)))
  })

  Seen {
    group: printed.group.map((dimension, value) => "{dimension} = {value}"),
    outcome: printed.outcome,
    sides: (bounds_text(read_bounds(printed.left)), bounds_text(read_bounds(printed.right))),
    figures: figures.sorted(),
    conditions,
    reason: if printed.outcome == "failed" { none } else { printed.reason },
  }
}

// The title of each evaluation in the plain report, with the rows that it cites.
fn cited(report: Str) -> List<(Text, List<Text>)> {
  var all = List<(Text, List<Text>)>()
  for line in report.lines() {
    if line.starts_with("    ") {
      last_word = line.cut_last(' ').1 else ""
      if last_word.contains(":") { all[all.size - 1].1.push(last_word) }
    } else if line.starts_with("  ") {
      all.push((line.trim(), []))
    }
  }

  all.map(((title, rows)) => (title, rows.sorted()))
}

fn to_cite(entry: Entry) -> (Text, List<Text>) {
  var group = expected(entry).group.join(", ")
  if entry.used.is_empty() {
    group = if group.is_empty() {
      "no figures match this check"
    } else {
      "no figures match {group}"
    }
  }

  title = "{entry.outcome.upper_ascii().replace("_", " ")}  {group}"
  (title.trim(), entry.used.filter_map(used => used.row?.source()).sorted())
}

fn summary(entries: [Entry]) -> Text {
  counts = ["passed", "failed", "lacking_data", "not_applicable"].map(
    name => entries.count(e => e.outcome == name)
  )
  ending = if counts[3] == 0 { "" } else { ", {counts[3]} not applicable" }
  "{counts[0]} passed, {counts[1]} failed, {counts[2]} lacking data{ending}"
}

fn exit_code(entries: [Entry]) -> Int {
  outcomes = entries.map(entry => entry.outcome)
  if outcomes.has("failed") { 1 } else if outcomes.has("lacking_data") { 3 } else { 0 }
}

fn compare_with_model(
  seed: u64,
  draw: fn(edit Rng, [Dimension]) -> Rule,
  is_scattered: Bool = false,
) {
  var rng = random.new(seed)
  dimensions = some_of(edit rng, Dimension.all, 1, 4)
  (rows, files) = if is_scattered {
    draw_scattered(edit rng)
  } else {
    draw_figures(edit rng, dimensions)
  }

  scenarios.run(main.main, autostart: false, files: [("f0", files[0]), ("f1", files[1])], () => {
    // The last two checks may name dimensions that no row has.
    for round in 0..12 {
      rule = if round < 10 { draw(edit rng, dimensions) } else { draw(edit rng, Dimension.all) }
      write_file("c", rule_text(rule))
      result = run_command("--json c f0 f1")
      entries = model.entries(rule, rows)
      Log.line("{rule_text(rule)}")  // A failure shows this.
      expect result.stdout.lines().map(line => seen(line)) == entries.map(entry => expected(entry))
      expect result.exit_code == exit_code(entries)
      expect result.stderr.lines().map(line => copy line).sorted()
        == model.warnings(rule, rows).map(warning => "crosscheck: warning: check c {warning}")

      plain = run_command("c f0 f1")
      expect cited(plain.stdout) == entries.map(entry => to_cite(entry))
      expect plain.stdout.lines().last() == summary(entries)
      expect plain.exit_code == exit_code(entries)
      expect plain.stderr == result.stderr
    }
  })
}

test "the groups, outcomes, ranges, figures and warnings match the model" (seed: u64)
    with scenarios {
  compare_with_model(seed, draw_rule)
}

test "checks with conditions match the model" (seed: u64) with scenarios {
  compare_with_model(seed, draw_conditional_rule)
}

// Most terms have `or 0`, or nearly every evaluation on scattered figures would lack data.
fn with_zeros(edit rng: Rng, side: Side) -> Side {
  match side {
    :number(_) => side
    :term(term) => :term(Term { ..term, or_zero: rng.chance(0.9) })
    :negated(inner) => :negated(with_zeros(edit rng, inner))
    :abs(inner) => :abs(with_zeros(edit rng, inner))
    :pair(operation, a, b) => :pair(operation, with_zeros(edit rng, a), with_zeros(edit rng, b))
    :over(operation, body, sweeps) => :over(operation, with_zeros(edit rng, body), sweeps)
  }
}

fn draw_rule_with_zeros(edit rng: Rng, dimensions: [Dimension]) -> Rule {
  rule = if rng.chance(0.3) {
    draw_conditional_rule(edit rng, dimensions)
  } else {
    draw_rule(edit rng, dimensions)
  }

  Rule { ..rule, left: with_zeros(edit rng, rule.left), right: with_zeros(edit rng, rule.right) }
}

test "checks on scattered figures match the model" (seed: u64) with scenarios {
  compare_with_model(seed, draw_rule_with_zeros, is_scattered: true)
}

test "a check is reported the same, whatever checks come before it" (seed: u64) with scenarios {
  var rng = random.new(seed)
  dimensions = some_of(edit rng, Dimension.all, 1, 3)
  (_, files) = draw_figures(edit rng, dimensions)
  checks = List.filled_by(6, at => {
    rule_text(draw_rule(edit rng, dimensions)).replace("check c", "check c{at}")
  })

  scenarios.run(main.main, autostart: false, files: [("f0", files[0]), ("f1", files[1])], () => {
    apart = checks.map(check => {
      write_file("c", check)
      run_command("--json c f0 f1")
    })

    write_file("c", checks.join("\n"))
    together = run_command("--json c f0 f1")
    expect together.stdout == apart.map(result => result.stdout).join("")
    expect together.stderr == apart.map(result => result.stderr).join("")
  })
}

// The lines of JSON for evaluations, and not those that say that no figures match.
fn evaluation_lines(report: Str) -> List<Str> {
  report.lines().filter(line => not line.contains(`"figures":[]`))
}

// The plain report's evaluations, each with all of its lines.
fn evaluation_blocks(report: Str) -> List<Str> {
  report.split_text("\n\n").filter(block => block.contains("left side"))
}

fn compare_one_period(rule: Rule, rows: [Row], year: Int) {
  result = run_command("--period {year} --json c f0 f1")
  if rows.all(row => row.place.get(:period) != year) {
    stderr = "crosscheck: no row has the period \"{year}\"\n"
    expect result == CommandResult { exit_code: 2, stderr }
    return
  }

  entries = model.entries(rule, rows, year)
  expect result.stdout.lines().map(line => seen(line)) == entries.map(entry => expected(entry))
  expect result.exit_code == exit_code(entries)

  plain = run_command("--period {year} c f0 f1")
  expect cited(plain.stdout) == entries.map(entry => to_cite(entry))
  expect plain.stdout.lines().last() == summary(entries)
  expect plain.exit_code == exit_code(entries)

  // What stays is word for word as it is without the option.
  whole = run_command("--json c f0 f1")
  expect evaluation_lines(result.stdout) == evaluation_lines(whole.stdout).filter(line => {
    line.contains("\"group\":\{\"period\":\"{year}\"") or not line.contains(`"group":{"period"`)
  })

  whole_plain = run_command("c f0 f1")
  expect evaluation_blocks(plain.stdout) == evaluation_blocks(whole_plain.stdout).filter(block => {
    block.contains("  period = {year}") or not block.contains("  period = ")
  })

  expect result.stderr == whole.stderr and plain.stderr == whole.stderr
}

test "one period alone matches the model, and the report on all periods" (seed: u64)
    with scenarios {
  var rng = random.new(seed)
  dimensions = [Dimension.period] + some_of(edit rng, Dimension.all.filter(d => d != :period), 0, 2)
  (rows, files) = draw_figures(edit rng, dimensions)
  scenarios.run(main.main, autostart: false, files: [("f0", files[0]), ("f1", files[1])], () => {
    for round in 0..8 {
      rule = if round < 6 {
        draw_rule(edit rng, dimensions)
      } else {
        draw_conditional_rule(edit rng, dimensions)
      }

      year = one_of(edit rng, Dimension.period.values())
      write_file("c", rule_text(rule))
      Log.line("{rule_text(rule)}")  // A failure shows this.
      compare_one_period(rule, rows, year)
    }
  })
}
