// Reads figures from CSV. Every column but item, value and rounding is a dimension.
import csv
import unicode
import ./figures { Amount, Conflict, Figure, Source, Submission }
import ./fraction { Fraction }
import ./range { Range }
import ./tags { Tags }

pub data BadRow { line: Int, message: Text }

const own_columns: List<Text> = ["item", "value", "rounding"]

// `file` is the name by which a report refers to this text.
pub fn read_into(edit submission: Submission, file: Str, text: Str) {
  add_rows(edit submission, file, text) catch csv.ParseError(e) {
    fail BadRow { line: e.line, message: "{e.kind.message()}" }
  }
}

fn add_rows(edit submission: Submission, file: Str, text: Str) {
  var reader = csv.named_reader(text, ',')
  reader.rename_columns(name => unicode.name_key(name))
  for column in ["item", "value"] {
    if not reader.names.has(column) {
      fail BadRow { line: 1, message: "the first row has to name a column \"{column}\"" }
    }
  }

  while reader.next() {
    // A spreadsheet saves an empty row as a row of commas.
    if reader.row.all(cell => unicode.trim(cell).is_empty()) { continue }

    line = reader.line
    submission.add(read_figure(reader, Source { file, line })) catch Conflict(conflict) {
      earlier = conflict.earlier.text()
      fail BadRow { line, message: "this figure has another value or rounding at {earlier}" }
    }
  }
}

fn read_figure(reader: csv.Reader, source: Source) -> Figure {
  line = source.line
  item = cell(reader, "item") else fail BadRow { line, message: "the item is blank" }
  var tags = Tags.new()
  for at, name in reader.names {
    value = unicode.trim(reader.row[at])
    if value.is_empty() or own_columns.has(name) { continue }
    if name.is_empty() {
      fail BadRow { line, message: "column {at + 1} has a cell but no name" }
    }

    tags = tags.setting(name, value)
  }

  written = cell(reader, "value") else return Figure { item, tags, amount: none, source }
  Figure { item, tags, amount: read_amount(written, cell(reader, "rounding"), line), source }
}

// Returns none if the cell is blank, or the file has no such column.
fn cell(reader: csv.Reader, column: Str) -> Text? {
  text = unicode.trim(try reader.get(column))
  if text.is_empty() { none } else { text }
}

fn read_amount(written: Str, rounding: Text?, line: Int) -> Amount {
  value = fraction.parse(written) else fail BadRow {
    line,
    message: "the value \"{written}\" isn't a plain number, such as -1200.50",
  }

  step = match rounding {
    none => value.last_place
    some("exact") => return Amount { written, range: Range.exactly(value.number) }
    some(text) => read_step(text, line)
  }

  // This catches a value that's given in thousands, whose range would be far too wide.
  if not value.number.is_multiple_of(step) {
    fail BadRow { line, message: "{written} isn't a multiple of its rounding, {step.text()}" }
  }

  Amount { written, range: Range.rounded(value.number, step) }
}

fn read_step(text: Str, line: Int) -> Fraction {
  if fraction.parse(text) is some(step) and step.number.sign() > 0 { return step.number }
  fail BadRow { line, message: "the rounding \"{text}\" isn't a positive number or \"exact\"" }
}
