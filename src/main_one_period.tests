// What the command does with --period.
import server/scenarios { CommandResult, run_command, write_file }
import ./main_helpers { refused, warned, with_files }

// The third quarter doesn't balance, and the fourth does.
fn with_two_quarters(scene: fn()) {
  q3 = """
    item,period,currency,value
    assets,2026-09-30,EUR,100
    liabilities,2026-09-30,EUR,70
    equity,2026-09-30,EUR,20
    """
  q4 = """
    item,period,currency,value
    assets,2026-12-31,EUR,120
    liabilities,2026-12-31,EUR,90
    equity,2026-12-31,EUR,30
    """
  with_files("check balance: assets = liabilities + equity", "", () => {
    write_file("q3.csv", q3)
    write_file("q4.csv", q4)
    scene()
  })
}

test "--period leaves another period out of the report, the totals and the exit code"
    with scenarios {
  stdout = """
    balance: assets = liabilities + equity

      PASSED  period = 2026-12-31, currency = EUR
        assets       120  119.5 to 120.5  q4.csv:2
        liabilities   90  89.5 to 90.5    q4.csv:3
        equity        30  29.5 to 30.5    q4.csv:4
        left side         119.5 to 120.5
        right side        119 to 121

    1 passed, 0 failed, 0 lacking data

    """
  with_two_quarters(() => {
    expect run_command("--period 2026-12-31 checks q3.csv q4.csv")
      == CommandResult { exit_code: 0, stdout }
  })
}

test "--period works with --json" with scenarios {
  stdout = `{"check":"balance","outcome":"failed",`
    + `"group":{"period":"2026-09-30","currency":"EUR"},`
    + `"left":{"low":"99.5","high":"100.5"},"right":{"low":"89","high":"91"},`
    + `"figures":[{"item":"assets","varied":{},"value":"100",`
    + `"range":{"low":"99.5","high":"100.5"},"source":"q3.csv:2"},`
    + `{"item":"liabilities","varied":{},"value":"70",`
    + `"range":{"low":"69.5","high":"70.5"},"source":"q3.csv:3"},`
    + `{"item":"equity","varied":{},"value":"20",`
    + `"range":{"low":"19.5","high":"20.5"},"source":"q3.csv:4"}],`
    + `"reason":"The sides are at least 8.5 apart."}`
    + "\n"
  with_two_quarters(() => {
    expect run_command("--period 2026-09-30 --json checks q3.csv q4.csv")
      == CommandResult { exit_code: 1, stdout }
  })
}

test "a step back still reaches a period that --period leaves out" with scenarios {
  checks = "check roll: stock = stock[period - 1 quarter] + flow"
  figures = """
    item,period,value
    stock,2026-Q3,500
    flow,2026-Q3,10
    stock,2026-Q4,540
    flow,2026-Q4,40
    stock,2027-Q1,900
    flow,2027-Q1,5
    """
  stdout = """
    roll: stock = stock[period - 1 quarter] + flow

      PASSED  period = 2026-Q4
        stock                    540  539.5 to 540.5  a.csv:4
        stock[period = 2026-Q3]  500  499.5 to 500.5  a.csv:2
        flow                      40  39.5 to 40.5    a.csv:5
        left side                     539.5 to 540.5
        right side                    539 to 541

    1 passed, 0 failed, 0 lacking data

    """
  with_files(checks, figures, () => {
    expect run_command("--period 2026-Q4 checks a.csv") == CommandResult { exit_code: 0, stdout }
  })
}

test "with --period, a currency that has dropped out is checked against its opening balance"
    with scenarios {
  check = "check roll: stock or 0 = stock[period - 1 quarter] + flow or 0"
  figures = """
    item,period,currency,value
    stock,2026-03-31,EUR,100
    stock,2026-03-31,USD,40
    stock,2026-06-30,EUR,130
    flow,2026-06-30,EUR,30
    """
  stdout = """
    roll: stock or 0 = stock[period - 1 quarter] + flow or 0

      FAILED  period = 2026-06-30, currency = USD
        stock                       missing  taken as 0
        stock[period = 2026-03-31]       40  39.5 to 40.5  a.csv:3
        flow                        missing  taken as 0
        left side                            exactly 0
        right side                           39.5 to 40.5
        The sides are at least 39.5 apart.

    1 passed, 1 failed, 0 lacking data

    """
  with_files(check, figures, () => {
    expect run_command("--problems --period 2026-06-30 checks a.csv")
      == CommandResult { exit_code: 1, stdout }
  })
}

test "--period keeps a group with no period" with scenarios {
  checks = """
    check positive: limit > 0
    check year: income[period = 2026] = sum(income over period except (2026))
    """
  figures = """
    item,period,value
    limit,,50
    limit,2026-Q3,-5
    income,2026-Q3,40
    income,2026-Q4,30
    income,2026,90
    """
  stdout = """
    positive: limit > 0

      PASSED
        limit       50  49.5 to 50.5  a.csv:2
        left side       49.5 to 50.5
        right side      exactly 0

    year: income[period = 2026] = sum(income over period except (2026))

      FAILED
        income[period = 2026]     90  89.5 to 90.5  a.csv:6
        income[period = 2026-Q3]  40  39.5 to 40.5  a.csv:4
        income[period = 2026-Q4]  30  29.5 to 30.5  a.csv:5
        left side                     89.5 to 90.5
        right side                    69 to 71
        The sides are at least 18.5 apart.

    1 passed, 1 failed, 0 lacking data

    """
  with_files(checks, figures, () => {
    expect run_command("--period 2026-Q4 checks a.csv") == CommandResult { exit_code: 1, stdout }
  })
}

test "with --period, an over still expects a sector that only another period has" with scenarios {
  figures = """
    item,period,sector,value
    a,2026-Q3,firms,2
    a,2026-Q4,banks,5
    a,2026-Q4,,5
    """
  with_files("check c: a = sum(a over sector)", figures, () => {
    result = run_command("--period 2026-Q4 checks a.csv")
    expect result.stdout.contains("a[sector = firms]  missing\n")
    expect result.stdout.ends_with("0 passed, 0 failed, 1 lacking data\n")
  })
}

test "a check that --period leaves with no evaluation lacks data" with scenarios {
  checks = """
    check cash: cash >= 0
    check fees: fees >= 0
    """
  figures = """
    item,period,value
    cash,2026-Q3,5
    fees,2026-Q3,7
    cash,2026-Q4,6
    """
  stdout = """
    cash: cash >= 0

      PASSED  period = 2026-Q4
        cash        6  5.5 to 6.5  a.csv:4
        left side      5.5 to 6.5
        right side     exactly 0

    fees: fees >= 0

      LACKING DATA  no figures match this check

    1 passed, 0 failed, 1 lacking data

    """
  with_files(checks, figures, () => {
    expect run_command("--period 2026-Q4 checks a.csv") == CommandResult { exit_code: 3, stdout }
  })
}

test "--period works with --problems" with scenarios {
  checks = "check share: if loans > 0 then impaired / loans <= 10%"
  figures = """
    item,period,currency,value
    loans,2026-Q3,EUR,100
    impaired,2026-Q3,EUR,50
    loans,2026-Q3,GBP,0
    impaired,2026-Q3,GBP,0
    loans,2026-Q3,USD,100
    impaired,2026-Q3,USD,5
    loans,2026-Q4,EUR,100
    impaired,2026-Q4,EUR,5
    loans,2026-Q4,GBP,0
    impaired,2026-Q4,GBP,0
    loans,2026-Q4,USD,100
    impaired,2026-Q4,USD,
    """
  stdout = """
    share: if loans > 0 then impaired / loans <= 10%

      LACKING DATA  period = 2026-Q4, currency = USD
        loans         100  99.5 to 100.5  a.csv:12
        impaired    blank                 a.csv:13
        left side          unknown
        right side         exactly 0.1
        Condition 1 is true: 100 > 0
        1 figure is missing.

    1 passed, 0 failed, 1 lacking data, 1 not applicable

    """
  with_files(checks, figures, () => {
    expect run_command("--period 2026-Q4 --problems checks a.csv")
      == CommandResult { exit_code: 3, stdout }
  })
}

test "a listed value lacks data if --period leaves out all of its evaluations" with scenarios {
  check = "c for each currency in (EUR, USD): a > 0"
  figures = "item,period,currency,value\na,2026-Q3,EUR,-1\na,2026-Q3,USD,1\na,2026-Q4,EUR,1"
  stdout = "{check}\n\n  LACKING DATA  no figures match currency = USD\n\n"
    + "1 passed, 0 failed, 1 lacking data\n"
  with_files("check {check}", figures, () => {
    expect run_command("--period 2026-Q4 --problems checks a.csv")
      == CommandResult { exit_code: 3, stdout }
  })
}

test "a listed period that --period leaves out gets no entry" with scenarios {
  figures = "item,period,value\na,2026-Q3,1\nb,2026-Q3,1\na,2026-Q4,2\nb,2026-Q4,2\n"
  stdout = """
    same for each period in (2026-Q3, 2026-Q4): a = b

      PASSED  period = 2026-Q4
        a           2  1.5 to 2.5  a.csv:4
        b           2  1.5 to 2.5  a.csv:5
        left side      1.5 to 2.5
        right side     1.5 to 2.5

    1 passed, 0 failed, 0 lacking data

    """
  with_files("check same for each period in (2026-Q3, 2026-Q4): a = b", figures, () => {
    expect run_command("--period 2026-Q4 checks a.csv") == CommandResult { stdout }
  })
}

test "--period excuses a listed period with no figures, but not a currency or a whole check"
    with scenarios {
  checks = """
    check held for each period in (2026-Q4, 2027-Q1), currency in (EUR, USD): a >= 0
    check old for each period in (2026-Q3): a >= 0
    """
  figures = "item,period,currency,value\na,2026-Q3,EUR,1\na,2026-Q3,USD,1\na,2026-Q4,EUR,2\n"
  stdout = """
    held for each period in (2026-Q4, 2027-Q1), currency in (EUR, USD): a >= 0

      LACKING DATA  no figures match currency = USD

    old for each period in (2026-Q3): a >= 0

      LACKING DATA  no figures match this check

    1 passed, 0 failed, 2 lacking data

    """
  stderr = warned(["check held names period = 2027-Q1, which no row has"])
  with_files(checks, figures, () => {
    expect run_command("--problems --period 2026-Q4 checks a.csv")
      == CommandResult { exit_code: 3, stdout, stderr }
  })
}

test "a period that no row has is refused" with scenarios {
  given = each("2026-Q4", "2026", "EUR", " 2026-12-31", "")
  format = each("", "--json")
  with_two_quarters(() => {
    expect run_command("--period '{given}' {format} checks q3.csv q4.csv")
      == refused("no row has the period \"{given}\"")
  })
}

test "--period is refused if no row has a period at all" with scenarios {
  with_files("check c: a > 0", "item,period,value\na,,1", () => {
    expect run_command("--period none checks a.csv") == refused(`no row has the period "none"`)
  })
}

test "a row with a blank value has its period, even if no check names its item" with scenarios {
  with_files("check c: a > 0", "item,period,value\na,2026-Q3,-1\nb,2026-Q4,", () => {
    stdout = "c: a > 0\n\n  LACKING DATA  no figures match this check\n\n"
      + "0 passed, 0 failed, 1 lacking data\n"
    expect run_command("--period 2026-Q4 checks a.csv") == CommandResult { exit_code: 3, stdout }
  })
}

test "a bad row is refused, even in a period that's left out" with scenarios {
  with_files("check c: a > 0", "item,period,value\na,2026,1\na,2025,1\na,2025,2", () => {
    expect run_command("--period 2026 checks a.csv")
      == refused("a.csv:4: this figure has another value or rounding at a.csv:3")
  })
}

test "--period can't be given twice" with scenarios {
  second = each("2026-12-31", "2026-09-30")
  with_two_quarters(() => {
    result = run_command("--period 2026-09-30 --period {second} checks q3.csv q4.csv")
    expect result.exit_code == 2 and result.stdout == ""
    expect result.stderr.contains("--period was given twice")
  })
}

test "a flag may be given twice" with scenarios {
  flag = each("--json", "--problems")
  with_two_quarters(() => {
    expect run_command("{flag} {flag} checks q3.csv") == run_command("{flag} checks q3.csv")
  })
}
