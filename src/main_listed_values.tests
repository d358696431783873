// How the command reports the values that a `for each` lists.
import server/scenarios { CommandResult, run_command }
import ./main_helpers { positions, warned, with_files }

test "a listed value that no evaluation has lacks data" with scenarios {
  stdout = """
    fx for each currency in (EUR, UDS): position <= 2% * capital

      PASSED  period = 2026-12-31, currency = EUR
        position      10  9.5 to 10.5      a.csv:2
        capital     1000  999.5 to 1000.5  a.csv:3
        left side         9.5 to 10.5
        right side        19.99 to 20.01

      LACKING DATA  no figures match currency = UDS

    1 passed, 0 failed, 1 lacking data

    """
  check = "check fx for each currency in (EUR, UDS): position <= 2% * capital"
  with_files(check, positions, () => {
    stderr = warned(["check fx names currency = UDS, which no row has"])
    expect run_command("checks a.csv") == CommandResult { exit_code: 3, stdout, stderr }
  })
}

test "each listed value is taken alone, in text order" with scenarios {
  checks = """
    list wanted = (USD, JPY, EUR, GBP)
    check s for each sector in (banks, firms, households), currency in wanted: a <= 5
    """
  figures = """
    item,sector,currency,value
    a,banks,EUR,1
    a,firms,USD,5
    a,other,GBP,9
    b,households,JPY,1
    """
  lines = [`"currency":"GBP"`, `"currency":"JPY"`, `"sector":"households"`].map(group => {
    `{"check":"s","outcome":"lacking_data","group":{`
      + group
      + `},"figures":[],"reason":"No figures match this value."}`
      + "\n"
  })

  with_files(checks, figures, () => {
    expect run_command("--problems --json checks a.csv")
      == CommandResult { exit_code: 3, stdout: lines.join("") }
  })
}

test "listed values are in text order, though a group's period comes first" with scenarios {
  scope = "period in (2027, 2026-12-31), currency in (EUR, \"x\u{1b}\")"
  with_files("check c for each {scope}: position > 0", positions, () => {
    expect run_command("checks a.csv").stdout.lines().filter(line => line.contains("LACKING")) == [
      "  LACKING DATA  no figures match currency = \"x\u{fffd}\"",
      "  LACKING DATA  no figures match period = 2027",
    ]
  })
}

test "a check with no evaluation has one entry, whatever it lists" with scenarios {
  checks = """
    check s for each sector in (banks, "central banks"): a <= t[sector = none]
    check u for each sector in (firms, funds): a <= 5
    """
  stdout = """
    s for each sector in (banks, "central banks"): a <= t[sector = none]

      LACKING DATA  no figures match sector = "central banks"

    u for each sector in (firms, funds): a <= 5

      LACKING DATA  no figures match this check

    1 passed, 0 failed, 2 lacking data

    """
  with_files(checks, "item,sector,value\na,banks,1\nt,,5", () => {
    stderr = warned([
      `check s names sector = "central banks", which no row has`,
      "check u names sector = firms, which no row has",
      "check u names sector = funds, which no row has",
    ])
    expect run_command("--problems checks a.csv") == CommandResult { exit_code: 3, stdout, stderr }
  })
}

test "not applicable is like a pass, also for a listed value" with scenarios {
  check = "check fx for each currency in (EUR, USD): if position < 100 then capital > 0"
  with_files(check, positions, () => {
    expect run_command("--problems checks a.csv")
      == CommandResult { stdout: "1 passed, 0 failed, 0 lacking data, 1 not applicable\n" }
    expect run_command("--problems --json checks a.csv") == CommandResult {}
  })
}
