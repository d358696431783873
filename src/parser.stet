// Reads a file of checks. README.md describes the language.
import scan
import unicode
import ./checks { Check, Choice, Condition, Formula, Override, Reference, Span, Values }
import ./expression { Operator }
import ./fraction { Fraction }
import ./period
import ./range { Comparison }
import ./spelling { label_bytes, name_bytes, reserved_words }

table Unit | months: Int {
  month    | 1
  quarter  | 3
  year     | 12
}

type Parser {
  input: scan.Scanner,
  lists: Map<Text, List<Text>> = Map(),
  steps_back: Int = 0,   // how many selectors such as `period - 1 year` have been read
  open_calls: Int = 0,   // how many functions' parentheses the input is inside
  parentheses: Int = 0,  // how many have been opened in formulas, a function's included
}

pub fn parse(text: Str) -> List<Check> {
  // The scanner ends a comment, and counts a line, only at LF.
  lines = text.trim_prefix("\u{feff}").replace("\r\n", "\n").replace("\r", "\n")
  input = scan.new(lines, scan.Comments { line: "#" })
  var parser = Parser { input }
  parser.file() catch TooDeep(_) { fail parser.input.error("this is nested too deeply") }
}

fn Parser.file(edit self) -> List<Check> {
  var checks = List<Check>(), names = Set<Text>()
  while checks.is_empty() or @input.skip_to_token() is not none {
    if @eat_keyword("list") {
      @define_list()
      continue
    }

    if not @eat_keyword("check") { fail @input.error("expected \"check\" or \"list\"") }
    start = @next_offset()
    name = @word(label_bytes, "a name for the check")
    if names.has(name) { fail @input.error_at(start, "another check has this name") }
    names.add(name)
    checks.push(@check(name, start))
  }

  checks
}

fn Parser.define_list(edit self) {
  start = @next_offset()
  name = @word(label_bytes, "a name for the list")
  if @lists.has(name) { fail @input.error_at(start, "another list has this name") }
  @input.expect_token("=")
  values = @values()
  @lists[name] = values
}

fn Parser.check(edit self, name: Str, start: Size) -> Check {
  var scope = List<Span>()
  if @eat_keyword("for") {
    if not @eat_keyword("each") { fail @input.error("expected \"each\"") }
    scope = @spans()
  }

  @input.expect_token(":")
  steps_before = @steps_back
  conditions = @conditions()
  left = @sum()
  comparison = @comparison()
  right = @sum()

  // A step back starts from the group's period, so it implies `for each period`.
  if @steps_back > steps_before and not has_period(scope) {
    scope.push(Span { dimension: period.dimension, values: :except([]) })
  }

  text = on_one_line(@input.text_since(start))
  Check { name, text, scope, conditions, left, comparison, right }
}

fn Parser.conditions(edit self) -> List<Condition> {
  if not @eat_keyword("if") { return [] }
  var conditions: List<Condition> = [@condition()]
  while @eat_keyword("and") { conditions.push(@condition()) }
  if not @eat_keyword("then") { fail @input.error("expected \"and\" or \"then\"") }
  conditions
}

fn Parser.condition(edit self) -> Condition {
  start = @next_offset()
  parentheses_before = @parentheses
  left = @sum()
  if not @eat_keyword("is") {
    comparison = @comparison()
    return :compared(left, comparison, @sum())
  }

  if not @eat_keyword("reported") { fail @input.error("expected \"reported\"") }

  // `(a)` and `sum(a)` are read as the same formula as `a`.
  if left is :figure(reference)
      and not reference.is_zero_if_missing
      and @parentheses == parentheses_before {
    return :reported(reference)
  }

  fail @input.error_at(start, "\"is reported\" needs one item, with no \"or 0\"")
}

fn has_period(spans: [Span]) -> Bool { spans.any(span => span.dimension == period.dimension) }

// Joins a check's lines, without their comments.
fn on_one_line(source: Str) -> Text {
  var parts = List<Str>()
  for line in source.lines() {
    var end = 0, is_quoted = false
    while end < line.size and (is_quoted or line[end] != '#') {
      if line[end] == '"' { is_quoted = not is_quoted }
      end += 1
    }

    if not line[..end].is_blank() { parts.push(line[..end].trim()) }
  }

  parts.join(" ")
}

fn Parser.comparison(edit self) -> Comparison {
  for comparison in Comparison.all {
    if @input.eat_token(comparison.symbol) { return comparison }
  }

  fail @input.error("expected =, <=, >=, < or >")
}

fn Parser.sum(edit self) -> Formula {
  var operands: List<Formula> = [@product()]
  loop {
    if @input.eat_token("+") {
      operands.push(@product())
    } else if @input.eat_token("-") {
      operands.push(:unary(:negated, @product()))
    } else {
      return combined(:sum, operands)
    }
  }
}

fn Parser.product(edit self) -> Formula {
  var operands: List<Formula> = [@operand()]
  loop {
    if @input.eat_token("*") {
      operands.push(@operand())
    } else if @input.eat_token("/") {
      operands.push(:unary(:reciprocal, @operand()))
    } else {
      return combined(:product, operands)
    }
  }
}

fn combined(operator: Operator, take operands: List<Formula>) -> Formula {
  if operands.size == 1 { operands.remove(0) } else { :combined(operator, operands) }
}

fn Parser.operand(edit self) -> Formula {
  max_depth 1000  // This only keeps the stack from overflowing.

  if @input.eat_token("-") { return :unary(:negated, @operand()) }
  if @eat_opening() { return @rest_of_parentheses() }
  if @input.peek_byte() is some(byte) and byte.is_digit() { return :constant(@number()) }

  start = @input.offset()
  name = @word(name_bytes, "an item, a number or \"(\"")
  if not @eat_opening() { return :figure(@reference(name)) }
  @open_calls += 1
  call: Formula = match name[..] {
    "abs" => :unary(:absolute, @rest_of_parentheses())
    "sum" => @arguments(:sum)
    "min" => @arguments(:min)
    "max" => @arguments(:max)
    else => fail @input.error_at(start, "the only functions are sum, min, max and abs")
  }

  @open_calls -= 1
  call
}

fn Parser.eat_opening(edit self) -> Bool {
  if not @input.eat_token("(") { return false }
  @parentheses += 1
  true
}

fn Parser.rest_of_parentheses(edit self) -> Formula {
  inner = @sum()
  @input.expect_token(")")
  inner
}

fn Parser.arguments(edit self, operator: Operator) -> Formula {
  steps_before = @steps_back
  var operands: List<Formula> = [@sum()]
  while @input.eat_token(",") { operands.push(@sum()) }
  var formula = combined(operator, operands)
  start = @next_offset()
  if @eat_keyword("over") {
    spans = @spans()
    if formula.references_open_to(spans, []).is_empty() {
      fail @input.error_at(start, "no figure here is left to vary over these dimensions")
    }

    if @steps_back > steps_before and has_period(spans) {
      fail @input.error_at(start, "a figure can't step back inside an \"over period\"")
    }

    formula = :over(operator, formula, spans)
  }

  @input.expect_token(")")
  formula
}

fn Parser.spans(edit self) -> List<Span> {
  var spans = List<Span>()
  loop {
    dimension = @dimension(spans.map(span => span.dimension))
    values: Values = if @eat_keyword("in") {
      :listed(@values())
    } else if @eat_keyword("except") {
      :except(@values())
    } else {
      :except([])
    }

    spans.push(Span { dimension, values })
    if not @input.eat_token(",") { return spans }
  }
}

fn Parser.values(edit self) -> List<Text> {
  if not @input.eat_token("(") {
    start = @input.offset()
    name = @word(label_bytes, "values in parentheses, or a list's name")
    return @lists.get(name) else fail @input.error_at(start, "no list above has this name")
  }

  var values = Set<Text>()
  loop {
    start = @next_offset()
    value = @value()
    if values.has(value) { fail @input.error_at(start, "this value is listed twice") }
    values.add(value)
    if not @input.eat_token(",") { break }
  }

  @input.expect_token(")")
  values.keys()
}

fn Parser.number(edit self) -> Fraction {
  start = @input.offset()
  word = @input.eat_while(name_bytes)
  written = fraction.parse(word)
    else fail @input.error_at(start, "this isn't a number, and an item like this needs quotes")

  // Returns number their rows 0010, 0020 and so on.
  if word.bytes is ['0', second, ..] and second.is_digit() {
    fail @input.error_at(start, "put an item's code in quotes, or drop the number's leading zero")
  }

  @refuse_joined_number()
  if not @input.eat_token("%") { return written.number }
  @refuse_joined_number()
  written.number.times(Fraction.one_over(100))
}

// Call this right after a number, before any space is skipped. Otherwise `1,500` or `2,5%` could be
// read as two arguments.
fn Parser.refuse_joined_number(self) {
  var ahead = copy @input
  if @open_calls > 0 and ahead.eat(",") and ahead.peek_byte() is some(byte) and byte.is_digit() {
    message = "write the number without a comma, or put a space after the comma"
    fail @input.error_at(@input.offset(), message)
  }
}

fn Parser.reference(edit self, item: Str) -> Reference {
  var reference = Reference { item }
  if @input.eat_token("[") {
    loop {
      @selector(edit reference)
      if not @input.eat_token(",") { break }
    }

    @input.expect_token("]")
  }

  if @eat_keyword("or") {
    if not @eat_keyword("0") { fail @input.error("expected 0") }
    @refuse_joined_number()
    reference.is_zero_if_missing = true
  }

  reference
}

fn Parser.selector(edit self, edit reference: Reference) {
  dimension = @dimension(reference.overrides.map(override => override.dimension))
  reference.overrides.push(Override { dimension, choice: @choice(dimension) })
}

fn Parser.choice(edit self, dimension: Str) -> Choice {
  if dimension == period.dimension and @input.eat_token("-") {
    @steps_back += 1
    return :earlier(@months())
  }

  @input.expect_token("=")
  if @input.eat_keyword("none", label_bytes) { :absent } else { :value(@value()) }
}

fn Parser.months(edit self) -> period.Months {
  start = @next_offset()
  digits = @input.eat_word(name_bytes)
  unit_name = @input.eat_word(name_bytes).trim_suffix("s")
  if digits.to_int() is some(count) and Unit.from_name(unit_name) is some(unit) {
    return period.Months.of(i128(count) * i128(unit.months))
      else fail @input.error_at(start, "a step is from 1 month to 10,000 years")
  }

  fail @input.error_at(start, "expected a number of months, quarters or years")
}

// A dimension is a column's name, whose case doesn't matter.
fn Parser.dimension(edit self, already_named: [Text]) -> Text {
  start = @next_offset()
  dimension = unicode.name_key(@word(name_bytes, "a dimension"))
  if already_named.has(dimension) { fail @input.error_at(start, "this dimension is named twice") }
  dimension
}

fn Parser.value(edit self) -> Text { @word(label_bytes, "a value") }

// Reads a run of `bytes`, or else any text in quotes.
fn Parser.word(edit self, bytes: AsciiSet, expected: Str) -> Text {
  start = @next_offset()
  if @input.eat("\"") { return @rest_of_quotes(start) }
  word = @input.eat_while(bytes)
  if word.is_empty() or reserved_words.has(word) {
    fail @input.error_at(start, "expected {expected}")
  }

  word
}

// As in CSV, two quotes stand for one.
fn Parser.rest_of_quotes(edit self, start: Size) -> Text {
  stops = ascii_set("\"\n")
  var text = ""
  loop {
    text.add(@input.eat_until_one_of(stops))
    if not @input.eat("\"") {
      fail @input.error_at(start, "this quote isn't closed on its line")
    }

    if not @input.eat("\"") { break }
    text.push('"')
  }

  if text.is_empty() {
    fail @input.error_at(start, "there's nothing in these quotes")
  }

  text
}

fn Parser.eat_keyword(edit self, keyword: Str) -> Bool { @input.eat_keyword(keyword, name_bytes) }

fn Parser.next_offset(edit self) -> Size {
  _ = @input.skip_to_token()
  @input.offset()
}
