// Puts the program's reports and the model's entries in the same forms, so that they can be
// compared.
import big { Integer, Nat }
import json
import system
import ./model { Bounds, Entry, Number }

fn bounds_text(bounds: Bounds?) -> Text {
  known = bounds else return "unknown"
  "{known.low.top}/{known.low.bottom} to {known.high.top}/{known.high.bottom}"
}

// What's compared of an evaluation. The order of its figures is left open.
pub data Seen {
  group: List<Text>,
  outcome: Text,
  sides: (Text, Text),
  figures: List<Text>,
  conditions: List<Text>,
  reason: Text?,  // left out for a failure
}

fn tested_text(result: Str, sides: (Number, Number)?) -> Text {
  (x, y) = sides else return result
  "{result} of {x.top}/{x.bottom} and {y.top}/{y.bottom}"
}

fn figure_text(item: Str, tags: [Text], source: Str?, bounds: Bounds?) -> Text {
  "{item}{tags.sorted()} at {source else "no row"} is {bounds_text(bounds)}"
}

pub fn expected(entry: Entry) -> Seen {
  figures = entry.used.map(used => {
    tags = used.place.map((dimension, value) => "{dimension.name} = {value}")
      + used.unreported.map(dimension => "{dimension.name} = *")
    figure_text(used.item.name, tags, used.row?.source(), used.bounds)
  })

  Seen {
    group: entry.group.map((dimension, value) => "{dimension.name} = {value}"),
    outcome: entry.outcome,
    sides: (bounds_text(entry.left), bounds_text(entry.right)),
    figures: figures.sorted(),
    conditions: entry.conditions.map(tested => tested_text(tested.result, tested.sides)),
    reason: entry.reason,
  }
}

data PrintedBounds { low: Text, high: Text }
data PrintedCondition { result: Text, left: Text?, right: Text? }
data PrintedFigure { item: Text, varied: Map<Text, Text?>, range: PrintedBounds?, source: Text? }

data Printed {
  outcome: Text,
  group: Map<Text, Text> = Map(),
  conditions: List<PrintedCondition> = [],
  left: PrintedBounds?,
  right: PrintedBounds?,
  figures: List<PrintedFigure>,
  reason: Text?,
}

Printed is json.Json

fn integer(text: Str) -> Integer {
  digits = Nat.parse_decimal(text.trim_prefix("-"), system.no_limit) else panic("that's a number")
  Integer.from_sign_and_magnitude(text.starts_with("-"), digits)
}

// Reads a number such as 19/6 or -2.95.
fn number(text: Str) -> Number {
  if text.cut('/') is (top, some(bottom)) { return Number(integer(top), integer(bottom)) }
  places = text.cut('.').1?.size else 0
  Number(integer(text.replace(".", "")), integer("1{"0".repeat(places)}"))
}

fn read_bounds(printed: PrintedBounds?) -> Bounds? {
  printed.map(ends => Bounds { low: number(ends.low), high: number(ends.high) })
}

pub fn seen(line: Str) -> Seen {
  printed = json.decode<Printed>(line)
  figures = printed.figures.map(figure => {
    shared = printed.group.filter((dimension, _) => not figure.varied.has(dimension))
    tags = shared.map((dimension, value) => "{dimension} = {value}")
      + figure.varied.filter_map((dimension, value) => "{dimension} = {try value}")
    figure_text(figure.item, tags, figure.source, read_bounds(figure.range))
  })

  conditions = printed.conditions.map(condition => {
    (some(left), some(right)) = (condition.left, condition.right) else return condition.result
    tested_text(condition.result, (number(left), number(right)))
  })

  Seen {
    group: printed.group.map((dimension, value) => "{dimension} = {value}"),
    outcome: printed.outcome,
    sides: (bounds_text(read_bounds(printed.left)), bounds_text(read_bounds(printed.right))),
    figures: figures.sorted(),
    conditions,
    reason: if printed.outcome == "failed" { none } else { printed.reason },
  }
}

// The title of each evaluation in the plain report, with the rows that it cites.
pub fn cited(report: Str) -> List<(Text, List<Text>)> {
  var all = List<(Text, List<Text>)>()
  for line in report.lines() {
    if line.starts_with("    ") {
      last_word = line.cut_last(' ').1 else ""
      if last_word.contains(":") { all[all.size - 1].1.push(last_word) }
    } else if line.starts_with("  ") {
      all.push((line.trim(), []))
    }
  }

  all.map(((title, rows)) => (title, rows.sorted()))
}

pub fn to_cite(entry: Entry) -> (Text, List<Text>) {
  var group = expected(entry).group.join(", ")
  if entry.used.is_empty() {
    group = if group.is_empty() {
      "no figures match this check"
    } else {
      "no figures match {group}"
    }
  }

  title = "{entry.outcome.upper_ascii().replace("_", " ")}  {group}"
  (title.trim(), entry.used.filter_map(used => used.row?.source()).sorted())
}

pub fn summary(entries: [Entry]) -> Text {
  counts = ["passed", "failed", "lacking_data", "not_applicable"].map(
    name => entries.count(e => e.outcome == name)
  )
  ending = if counts[3] == 0 { "" } else { ", {counts[3]} not applicable" }
  "{counts[0]} passed, {counts[1]} failed, {counts[2]} lacking data{ending}"
}

pub fn exit_code(entries: [Entry]) -> Int {
  outcomes = entries.map(entry => entry.outcome)
  if outcomes.has("failed") { 1 } else if outcomes.has("lacking_data") { 3 } else { 0 }
}

// The lines of JSON for evaluations, and not those that say that no figures match.
pub fn evaluation_lines(report: Str) -> List<Str> {
  report.lines().filter(line => not line.contains(`"figures":[]`))
}

// The plain report's evaluations, each with all of its lines.
pub fn evaluation_blocks(report: Str) -> List<Str> {
  report.split_text("\n\n").filter(block => block.contains("left side"))
}
