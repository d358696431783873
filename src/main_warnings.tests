// What the command warns of on standard error.
import server/scenarios { CommandResult, run_command, write_file }
import ./main_helpers { positions, warned, with_files }

const undated_outflow = "item,period,value\nstock,2026-Q3,100\nstock,2026-Q4,100\noutflow,,40"

fn named_without(check: Str, item: Str, dimension: Str) -> Text {
  "check {check} names the item \"{item}\" without the dimension \"{dimension}\", "
    + "which all of its rows have"
}

fn no_period(check: Str, item: Str, row: Str) -> Text {
  "check {check} steps back, but the item \"{item}\" has a row with no period, at {row}"
}

// Rows that agree on all but `is_blank` are the same figure, which the model test never repeats.
data DrawnRow { is_dated: Bool, has_sector: Bool, is_blank: Bool }

fn DrawnRow.text(self) -> Text {
  period = if @is_dated { "2026" } else { "" }
  "a,{period},{if @has_sector { "x" } else { "" }},{if @is_blank { "" } else { "1" }}\n"
}

test "an item that no file has gets a warning" with scenarios {
  with_files("check c: loans >= lones or 0", "item,value\nloans,1", () => {
    expect run_command("--problems checks a.csv") == CommandResult {
      stdout: "1 passed, 0 failed, 0 lacking data\n",
      stderr: "crosscheck: warning: check c names the item \"lones\", which no file has\n",
    }
  })
}

test "a value that no row has gets a warning" with scenarios {
  check = "check fx: position[currency = UDS] or 0 <= 2% * capital[currency = USD]"
  with_files(check, positions, () => {
    expect run_command("--problems checks a.csv") == CommandResult {
      stdout: "1 passed, 0 failed, 0 lacking data\n",
      stderr: warned(["check fx names currency = UDS, which no row has"]),
    }
  })
}

test "a dimension that no row has gets a warning, and its values don't" with scenarios {
  values = each("", " in (EUR, USD)", " except (EUR)")
  with_files("check fx: sum(position or 0 over curency{values}) <= 2% * capital", positions, () => {
    expect run_command("--problems checks a.csv") == CommandResult {
      stdout: "2 passed, 0 failed, 0 lacking data\n",
      stderr: warned([`check fx names the dimension "curency", which no row has`]),
    }
  })
}

test "each check warns once of each name that it uses and no row has" with scenarios {
  checks = """
    list unused = (w)
    list used = (x, y, z)
    check c for each s in used: a[s = z] + a[s = none] + a[period - 1 year] = a[s = "none"]
    check d: sum(a over s except used) = a[s = 2026, T = none]
    """
  with_files(checks, "item,period,s,t,value\na,2026,x,,1\nb,2026,y,,", () => {
    expect run_command("{each("", "--json ")}checks a.csv").stderr == warned([
      "check c names s = z, which no row has",
      `check c names s = "none", which no row has`,
      "check d names s = z, which no row has",
      "check d names s = 2026, which no row has",
      `check d names the dimension "t", which no row has`,
    ])
  })
}

test "a forgotten for each gets a warning" with scenarios {
  stdout = """
    fx: position or 0 <= 2% * capital[currency = none]

      PASSED
        position[currency = none]  missing  taken as 0
        capital[currency = none]      1000  999.5 to 1000.5  a.csv:2
        left side                           exactly 0
        right side                          19.99 to 20.01

    1 passed, 0 failed, 0 lacking data

    """
  figures = "item,currency,value\ncapital,,1000\nposition,USD,500\n"
  with_files("check fx: position or 0 <= 2% * capital[currency = none]", figures, () => {
    expect run_command("checks a.csv")
      == CommandResult { stdout, stderr: warned([named_without("fx", "position", "currency")]) }
  })
}

test "an item without its dimension gets one warning, even from a condition" with scenarios {
  check = "check growth: if stock is reported then stock <= 2 * stock[period = 2025]"
  with_files(check, "item,period,value\nstock,2025,6\nstock,2026,500\n", () => {
    expect run_command("--problems checks a.csv") == CommandResult {
      stdout: "0 passed, 0 failed, 0 lacking data, 1 not applicable\n",
      stderr: warned([named_without("growth", "stock", "period")]),
    }
  })
}

test "brackets, an over, a for each or a step back gives an item its dimension" with scenarios {
  checks = """
    check unvaried: position <= capital
    check absent: position[currency = none] or 0 <= capital[currency = USD]
    check summed: sum(position / capital[currency = USD] over currency) <= 1
    check each for each currency: position <= capital[currency = USD]
    check stepped: position <= capital[period - 1 year]
    """
  with_files(checks, positions, () => { expect run_command("checks a.csv").stderr == "" })
}

test "any row without the dimension stops that warning, even a blank one of another period"
    with scenarios {
  (row, is_warned) = each(("a,2025,,", false), ("a,2025,y,", true), ("b,2026,,1", true))
  with_files("check c: a <= a[s = x]", "item,period,s,value\na,2026,x,1\n{row}", () => {
    expect run_command("{each("", "--period 2026 ")}checks a.csv").stderr
      == if is_warned { warned([named_without("c", "a", "s")]) } else { "" }
  })
}

test "a check that steps back warns of a row with no period" with scenarios {
  check =
    "check roll for each period in (2026-Q4): stock = stock[period - 1 quarter] - outflow or 0"
  with_files(check, undated_outflow, () => {
    expect run_command("--problems checks a.csv") == CommandResult {
      stdout: "1 passed, 0 failed, 0 lacking data\n",
      stderr: warned([no_period("roll", "outflow", "a.csv:4")]),
    }
  })
}

test "only a check that steps back, and never asks for that row, warns of it" with scenarios {
  checks = """
    check still for each period: stock >= outflow or 0
    check asks: stock = stock[period - 1 quarter] - outflow or 0 - outflow[period = none]
    check other: stock[period = none] or 0 = stock[period - 1 quarter] - outflow + outflow
    check unrelated: stock = stock[period - 1 quarter]
    """
  with_files(checks, undated_outflow, () => {
    expect run_command("checks a.csv").stderr == warned([no_period("other", "outflow", "a.csv:4")])
  })
}

test "the first row with no period is named, even if a later one replaces it" (
  first: List<DrawnRow>,
  second: List<DrawnRow>,
) with scenarios {
  header = "item,period,sector,value\na,2025,,1\n"
  files = [first, second].map(rows => header + rows.map(row => row.text()).join(""))
  place = first.find_where(row => not row.is_dated).map(at => "b.csv:{at + 3}")
    else second.find_where(row => not row.is_dated).map(at => "a.csv:{at + 3}")
  with_files("check c: a = a[period - 1 year]", files[1], () => {
    write_file("b.csv", files[0])
    expect run_command("checks b.csv a.csv").stderr
      == (place.map(row => warned([no_period("c", "a", row)])) else "")
  })
}

test "a condition brings the same warnings as a side" with scenarios {
  check = """
    check c: if outflow[period - 1 quarter] is reported and stock[period = 2025] is reported
      and 0 < sum(inflow over sector) then stock > 0
    """
  with_files(check, undated_outflow, () => {
    expect run_command("checks a.csv").stderr == warned([
      `check c names the item "inflow", which no file has`,
      "check c names period = 2025, which no row has",
      `check c names the dimension "sector", which no row has`,
      no_period("c", "outflow", "a.csv:4"),
    ])
  })
}
