// Writes a formula with its structure in plain view.
fn shape(formula: Formula) -> Text {
  match formula {
    :constant(number) => number.text()
    :figure(reference) => {
      overrides = reference.overrides.map(o => "[{o.dimension}={o.choice.text()}]").join("")
      "{reference.item}{overrides}{if reference.is_zero_if_missing { "?" } else { "" }}"
    }
    :unary(unary, operand) => "{unary.name}({shape(operand)})"
    :combined(operator, operands) => "{operator.name}({operands.map(o => shape(o)).join(" ")})"
    :over(operator, body, spans) => {
      dimensions = spans.map(span => "{span.dimension} {span.values}").join(" ")
      "{operator.name}({shape(body)} over {dimensions})"
    }
  }
}

fn parsed(formula: Str) -> Text { shape(parse("check c: {formula} = 0")[0].left) }

fn refusal(text: Str) -> Text {
  _ = parse(text) catch e { return "{e.line}:{e.column}: {e.message}" }
  "accepted"
}

test "arithmetic has the usual precedence" {
  expect parsed("a - b - c * 2.5 / d") == "sum(a negated(b) negated(product(c 2.5 reciprocal(d))))"
  expect parsed("-(a+b) * 8%") == "product(negated(sum(a b)) 0.08)"
  expect parsed("max(a, abs(b), min(sum(c, d), 0))") == "max(a absolute(b) min(sum(c d) 0))"
}

test "a reference picks values for dimensions, and may be zero if it's missing" {
  expect parsed("F01.r10[Period = 2026-12-31, sector = none] or 0 + order")
    == "sum(F01.r10[period=2026-12-31][sector=none]? order)"
  expect parsed(`"net ""A"" loans"["risk class" = "a b"]`) == `net "A" loans[risk class=a b]`
  expect parse(`check c: a[b = "none"] = 0`)[0].left is :figure(reference)
    and reference.overrides[0].choice == :value("none")
  expect parsed("sum + a[b = none-of-these]") == "sum(sum a[b=none-of-these])"
}

test "if, and and then are names only in quotes" {
  word = each("if", "and", "then")
  expect refusal("check c: 1 = {word}") == `1:14: expected an item, a number or "("`
  expect refusal("check c: a[s = {word}] = 1") == "1:16: expected a value"
  expect refusal("check {word}: a = 1") == "1:7: expected a name for the check"
  expect parsed("\"{word}\" + {word}s[s = {word}-x]") == "sum({word} {word}s[s={word}-x])"
}

test "a step back is counted in months" {
  expect parsed("a[period-1 month] + a[period - 2 quarters] + a[period - 1 year]")
    == "sum(a[period=1 month earlier] a[period=6 months earlier] a[period=12 months earlier])"
  expect refusal("check a: x[period - 1 week] = 1")
    == "1:21: expected a number of months, quarters or years"
  expect refusal("check a: x[period - {each(0, 10_001, Int.max_value())} years] = 1")
    == "1:21: a step is from 1 month to 10,000 years"
  expect refusal("check a: sum(x - x[period - 1 year] over period) = 1")
    == `1:37: a figure can't step back inside an "over period"`
}

test "a list's name stands for its values" {
  checks = parse("list l = (x, y)\ncheck a: sum(v over s in l) = sum(v over s in (x, y))")
  expect shape(checks[0].left) == shape(checks[0].right)
  expect refusal("check a: sum(v over s in l) = 1") == "1:26: no list above has this name"
  expect refusal("list l = (x)\nlist l = (y)") == "2:6: another list has this name"
}

test "a file has checks over several lines, with comments" {
  checks = parse("\u{feff}# top\r\ncheck v-1:\r\n a # x\r\n\r\n <= \"#\"\r\n# y\r\ncheck b: a>1")
  expect checks.map(check => "{check.name} {check.comparison.name} ({check.text})")
    == ["v-1 at_most (v-1: a <= \"#\")", "b above (b: a>1)"]
}

test "a comment ends at a carriage return" {
  checks = parse("check a: x > 0 # a note\rcheck b: x < 0\r")
  expect checks.map(check => check.text) == ["a: x > 0", "b: x < 0"]
}

table LineEnd | characters: Str {
  lf          | "\n"
  crlf        | "\r\n"
  cr          | "\r"
}

// What comes between two lines of a file.
data Gap { comment: Text?, end: LineEnd }

fn Gap.text(self) -> Text {
  comment = @comment.map(words => " #{words.replace("\n", "").replace("\r", "")}") else ""
  "{comment}{@end.characters}"
}

test "each check is read whole, whatever ends its lines" (
  first: (Gap, Gap),
  rest: List<(Gap, Gap)>,
) {
  gaps = [first] + rest
  var file = ""
  for at, (inside, after) in gaps {
    file.add("check c{at}: x{inside.text()}= {at}{after.text()}")
  }

  expect parse(file).map(check => check.text) == List.filled_by(gaps.size, at => "c{at}: x = {at}")
  expect refusal("{file}?") == "{2 * gaps.size + 1}:1: expected \"check\" or \"list\""
}

table Argument | written: Str                 | starts_with_number: Bool | ends_with_number: Bool {
  whole        | "500"                        | true                     | true
  decimal      | "1.5"                        | true                     | true
  percent      | "5%"                         | true                     | true
  negative     | "-1"                         | false                    | true
  doubled      | "a * 2"                      | false                    | true
  scaled       | "100 * a"                    | true                     | false
  or_zero      | "a or 0"                     | false                    | true
  item         | "r010"                       | false                    | false
  dotted       | "F1.10"                      | false                    | false
  quoted       | `"1,500"`                    | false                    | false
  picked       | "a[s = 1,2 = 3]"             | false                    | false
  bracketed    | "(1)"                        | false                    | false
  call         | "min(1, 2)"                  | false                    | false
  total        | "sum(a over s in (10,20),1)" | false                    | false
}

const split_number = "write the number without a comma, or put a space after the comma"

test "arguments are read as if spaced, unless a bare comma joins two numbers" {
  (first, second) = (each(Argument.all), each(Argument.all))
  (opening, closing) = each(("sum(", ")"), ("max(a, ", " over t)"), ("abs(min(abs(a), ", ", a))"))
  (before, after) = ("{opening}{first.written}", "{second.written}{closing}")
  spaced = parsed("{before}, {after}")
  for comma in [" ,", ",\n", ",# a note\n"] { expect parsed("{before}{comma}{after}") == spaced }

  if first.ends_with_number and second.starts_with_number {
    column = "check c: {before},".size
    expect refusal("check c: {before},{after} = 0") == "1:{column}: {split_number}"
  } else {
    expect parsed("{before},{after}") == spaced
  }
}

test "a split number is explained in any function, and is a plain mistake outside one" {
  expect refusal("check c: abs(a - 2,5%) < 1") == "1:19: {split_number}"
  expect refusal("check c: max(a, (1,500)) < 1") == "1:19: {split_number}"
  expect refusal("check c: abs(a) < 1,500") == `1:20: expected "check" or "list"`
}

// What comes before and after an operand, in each kind of place that a check has for one.
const operand_places: List<(Str, Str)> = [
  ("", " = a"),
  ("a <= ", ""),
  ("a=-", "*b"),
  ("a + (  ", ") > b"),
  ("a / abs(", ") > b"),
  ("max(a,", " over s) > b"),
  ("if ", " < a then a > b"),
  ("if a is reported and a > ", " then a > b"),
]

test "digits are a number only if they have no zero to spare" {
  (first, rest) = (each("0", "1", "9"), each("", "0", "5", "010", "1010"))
  written = "{first}{rest}{each("", ".0", ".05", "%", ".5 %")}"
  (before, after) = each(operand_places)
  column = "check c: {before}".size + 1
  message = "1:{column}: put an item's code in quotes, or drop the number's leading zero"
  expected: Text = if first == "0" and rest != "" { message } else { "accepted" }
  expect refusal("check c: {before}{written}{after}") == expected
  expect refusal("check c: {before}\"{written}\"{after}") == "accepted"
}

test "zeros are kept in whatever isn't a number of a formula" {
  expect parsed(`"0010"[row = 0010, period - 01 year] + r0010`)
    == "sum(0010[row=0010][period=12 months earlier] r0010)"
  check = parse("list 01 = (007)\ncheck 0010 for each row in 01: sum(a over s except (00)) = 0")[0]
  expect check.name == "0010" and check.scope[0].values == :listed(["007"])
  expect check.left is :over(_, _, [span]) and span.values == :except(["00"])
}

test "a mistake is refused with its position" {
  expect refusal("# nothing\n") == `2:1: expected "check" or "list"`
  expect refusal("check a: x = y z") == `1:16: expected "check" or "list"`
  expect refusal("check a: x = y\ncheck a: x = y") == "2:7: another check has this name"
  expect refusal("check a for s: x = y") == `1:13: expected "each"`
  expect refusal("check a: x y") == "1:12: expected =, <=, >=, < or >"
  expect refusal("check a: x =\ncheck b: x = y") == `2:1: expected an item, a number or "("`
  expect refusal("check a: avg(x) = 1") == "1:10: the only functions are sum, min, max and abs"
  expect refusal("check a: 1x = 1")
    == "1:10: this isn't a number, and an item like this needs quotes"
  expect refusal("check a: x or 0.5 = 1") == "1:15: expected 0"
  expect refusal("check a: x[s = a, S = b] = 1") == "1:19: this dimension is named twice"
  expect refusal("check a: sum(x over s, s) = 1") == "1:24: this dimension is named twice"
  expect refusal("check a: sum(x over s in (a, a)) = 1") == "1:30: this value is listed twice"
  expect refusal("check a: sum(x[s = a] over s) = 1")
    == "1:23: no figure here is left to vary over these dimensions"
  expect refusal("check a: x[s = \"\"] = 1") == "1:16: there's nothing in these quotes"
  expect refusal("check a: \"x\n\" = 1") == "1:10: this quote isn't closed on its line"
  expect refusal("check a: {"(".repeat(5000)}").ends_with("this is nested too deeply")
}

fn conditions(text: Str) -> List<Text> {
  parse("check c: if {text} then x = 0")[0].conditions.map(condition => match condition {
    :compared(left, comparison, right) => "{shape(left)} {comparison.symbol} {shape(right)}"
    :reported(reference) => "reported {shape(:figure(reference))}"
  })
}

test "a condition compares two formulas, or asks whether one item is reported" {
  expect conditions("(a) + 1 >= 5% and b[s = x] is # a note\n reported and c or 0 > d or 0")
    == ["sum(a 1) >= 0.05", "reported b[s=x]", "c? > d?"]
  expect conditions("is is reported and reported is reported and is < reported")
    == ["reported is", "reported reported", "is < reported"]
}

test "only a bare item can be asked whether it's reported" {
  subject = each("a or 0", "a[s = x] or 0", "(a)", "sum(a)", "min(a over s)", "-a", "a + b", "5")
  expect refusal("check c: if {subject} is reported then x = 0")
    == `1:13: "is reported" needs one item, with no "or 0"`
}

test "any other condition is refused with its position" {
  expect refusal("check c: if then x = 0") == `1:13: expected an item, a number or "("`
  expect refusal("check c: if a then x = 0") == "1:15: expected =, <=, >=, < or >"
  expect refusal("check c: if a is not reported then x = 0") == `1:18: expected "reported"`
  expect refusal("check c: if a > 0 {each("", "x = 0", "or b > 0 then x = 0", "< b then x = 0")}")
    == `1:19: expected "and" or "then"`
  expect refusal("check c: if a > 0 {each("and then", "then if b > 0 then")} x = 0")
    .ends_with(`: expected an item, a number or "("`)
  expect refusal("check c: if (a > 0) then x = 0").starts_with("1:16: ")
  expect refusal("check c: if a > 0 then x is reported") == "1:26: expected =, <=, >=, < or >"
  expect refusal("check c: if a > 0 then x = 0 and y = 0") == `1:30: expected "check" or "list"`
}
