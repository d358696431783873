fn submitted(files: [Str]) -> Submission {
  var submission = Submission.new()
  for at, text in files { read_into(edit submission, "file{at + 1}", text) }
  submission
}

// Describes each figure of the item "cash".
fn cash(files: [Str]) -> List<Text> {
  submission = submitted(files)
  submission.tags_of("cash").map(tags => {
    figure = submission.find("cash", tags) else panic("it was just listed")
    "{figure.source.text()} [{tags.text()}] {figure.amount?.range.text() else "blank"}"
  })
}

fn refusal(text: Str) -> Text {
  _ = submitted([text]) catch e { return "{e.line}: {e.message}" }
  "accepted"
}

test "the rounding is a step, exact, or else the last digit that's written" {
  expect cash(["item,value,rounding\ncash,12000,1000"]) == ["file1:2 [] 11500 to 12500"]
  expect cash(["item,value,rounding\ncash,12000,exact"]) == ["file1:2 [] exactly 12000"]
  expect cash(["item,value,rounding\ncash,12000,"]) == ["file1:2 [] 11999.5 to 12000.5"]
  expect cash(["item,value\ncash,-1.50"]) == ["file1:2 [] -1.505 to -1.495"]
}

test "other columns are dimensions, and a blank cell leaves its dimension out" {
  text = "\u{feff}Sector, Item ,value,PERIOD,\r\n banks ,cash,1,2026,\r\n,,,,\r\n,cash,,2026,\r\n"
  expect cash([text])
    == ["file1:2 [period = 2026, sector = banks] 0.5 to 1.5", "file1:4 [period = 2026] blank"]
}

test "a figure that's repeated in another file counts once" {
  first = "item,a,b,value\ncash,x,y,10"
  second = "b,c,a,value,item,rounding\ny,,x,10.0,cash,1"
  expect cash([first, second]) == ["file1:2 [a = x, b = y] 9.5 to 10.5"]
}

test "a blank value gives way to a number, in either order" {
  expect cash(["item,value\ncash,\ncash,1"]) == ["file1:3 [] 0.5 to 1.5"]
  expect cash(["item,value\ncash,1\ncash,"]) == ["file1:2 [] 0.5 to 1.5"]
}

test "a figure that's repeated with another range is refused" {
  expect refusal("item,value\ncash,1\ncash,{each("2", "1.0")}")
    == "3: this figure has another value or rounding at file1:2"
}

test "a bad row is refused with its line" {
  expect refusal("") == `1: the first row has to name a column "item"`
  expect refusal("item,amount\n") == `1: the first row has to name a column "value"`
  expect refusal("item,value\n,1") == "2: the item is blank"
  expect refusal("item,value,\ncash,1,EUR") == "2: column 3 has a cell but no name"
  expect refusal("item,value\ncash,\"1,200\"")
    == `2: the value "1,200" isn't a plain number, such as -1200.50`
  expect refusal("item,value,rounding\ncash,1234,1000")
    == "2: 1234 isn't a multiple of its rounding, 1000"
  step = each("0", "-3", "INF")
  expect refusal("item,value,rounding\ncash,1,{step}")
    == "2: the rounding \"{step}\" isn't a positive number or \"exact\""
  expect refusal("item,value\n\ncash,1,2").starts_with("3: ")
  expect refusal("item,value,Value\n").starts_with("1: ")
}

type Places = Int where 0 <= it <= 6
type Step = Int where 1 <= it <= 5000

// Writes `units` with its last `places` digits after the point.
fn decimal(units: Int, places: Int) -> Text {
  digits = units.abs().zero_pad(places + 1)
  point = digits.size - places
  "{if units < 0 { "-" } else { "" }}{digits[..point]}{if places > 0 { "." } else { "" }}{digits[point..]}"
}

// The proofs start from a figure's range, so this is what ties that to the cells.
test "a range is half a step on each side of the value" (steps: i32, step: Step?, places: Places) {
  size = step else 1
  units = Int(steps) * size
  rounding = step.map(n => decimal(n, places)) else ""
  submission = submitted(["item,value,rounding\ncash,{decimal(units, places)},{rounding}"])
  range = submission.find("cash", Tags.new())?.amount?.range else panic("it was just submitted")

  half_unit = Fraction.one_over(2 * 10.pow(places))
  expect range.low.compare(Fraction.whole(2 * units - size).times(half_unit)) == 0
  expect range.high.compare(Fraction.whole(2 * units + size).times(half_unit)) == 0
  expect range.middle().compare(Fraction.whole(2 * units).times(half_unit)) == 0
}
