// What the command prints of each evaluation, in the plain report and in JSON.
import random
import server/scenarios { CommandResult, run_command, write_file }
import ./main_helpers { warned, with_files }

const odd_words: List<Text> = [
  "none", "or", "if", "and", "then", "*", "x", "2026-Q4", " ", ", t = ", "\"", "]", "#", "é",
]

test "each outcome is listed with the figures that it used" with scenarios {
  figures = """
    item,currency,sector,value,rounding
    loans,USD,,48000,1000
    loans,USD,banks,30000,1000
    fees,USD,,0.25,
    loans,EUR,,12,
    loans,EUR,banks,12,exact
    loans,GBP,,9,
    loans,GBP,banks,,
    """
  stdout = """
    total: loans = loans[sector = banks] + fees or 0

      PASSED  currency = EUR
        loans[sector = none]        12  11.5 to 12.5  a.csv:5
        loans[sector = banks]       12  exactly 12    a.csv:6
        fees[sector = none]    missing  taken as 0
        left side                       11.5 to 12.5
        right side                      exactly 12

      LACKING DATA  currency = GBP
        loans[sector = none]         9  8.5 to 9.5  a.csv:7
        loans[sector = banks]    blank              a.csv:8
        fees[sector = none]    missing  taken as 0
        left side                       8.5 to 9.5
        right side                      unknown
        1 figure is missing.

      FAILED  currency = USD
        loans[sector = none]   48000  47500 to 48500          a.csv:2
        loans[sector = banks]  30000  29500 to 30500          a.csv:3
        fees[sector = none]     0.25  0.245 to 0.255          a.csv:4
        left side                     47500 to 48500
        right side                    29500.245 to 30500.255
        The sides are at least 16999.745 apart.

    1 passed, 1 failed, 1 lacking data

    """
  with_files("check total: loans = loans[sector = banks] + fees or 0", figures, () => {
    expect run_command("checks a.csv") == CommandResult { exit_code: 1, stdout }
  })
}

test "ranges that only touch satisfy an equality, but not a strict inequality" with scenarios {
  checks = """
    check touch: a = b
    check strict: a > b
    """
  figures = """
    item,value
    a,100
    b,101
    """
  stdout = """
    touch: a = b

      PASSED
        a           100  99.5 to 100.5   a.csv:2
        b           101  100.5 to 101.5  a.csv:3
        left side        99.5 to 100.5
        right side       100.5 to 101.5

    strict: a > b

      FAILED
        a           100  99.5 to 100.5   a.csv:2
        b           101  100.5 to 101.5  a.csv:3
        left side        99.5 to 100.5
        right side       100.5 to 101.5
        At best, the sides are equal.

    1 passed, 1 failed, 0 lacking data

    """
  with_files(checks, figures, () => {
    expect run_command("checks a.csv") == CommandResult { exit_code: 1, stdout }
  })
}

test "a check that matches nothing lacks data" with scenarios {
  with_files("check c: a[s = y] > 0", "item,s,value\na,x,5", () => {
    stdout = "c: a[s = y] > 0\n\n  LACKING DATA  no figures match this check\n\n"
      + "0 passed, 0 failed, 1 lacking data\n"
    stderr = warned(["check c names s = y, which no row has"])
    expect run_command("checks a.csv") == CommandResult { exit_code: 3, stdout, stderr }
  })
}

test "the report explains a divisor of zero, and sides that only touch" with scenarios {
  with_files("check c: 1 / a > 0\ncheck d: a > 0.5", "item,value\na,0", () => {
    stdout = run_command("checks a.csv").stdout
    expect stdout.contains("A divisor could be zero.")
    expect stdout.contains("At best, the sides are equal.")
  })
}

test "--problems leaves out what passed, but still counts it" with scenarios {
  with_files("check good: a > 0\ncheck mixed: a > 5", "item,s,value\na,x,9\na,y,1", () => {
    result = run_command("--problems checks a.csv")
    expect result.exit_code == 1
    expect result.stdout.starts_with("mixed: a > 5\n\n  FAILED  s = y\n")
    expect result.stdout.ends_with("apart.\n\n3 passed, 1 failed, 0 lacking data\n")
  })
}

test "a breakdown that's wholly missing is named" with scenarios {
  with_files("check c: a = sum(a over sector)", "item,sector,value\na,,5", () => {
    expect run_command("checks a.csv").stdout.contains("a[sector = *]     missing\n")
  })
}

test "the report names the period that a step reaches, or says that there's none" with scenarios {
  figures = "item,period,value\na,2026-Q1,5\na,2026,5"
  with_files("check c: a >= a[period - 1 quarter]", figures, () => {
    stdout = run_command("checks a.csv").stdout
    expect stdout.contains("a[period = 2025-Q4]  missing\n")
    expect stdout.contains("The check can't step back")
  })
}

test "a figure is listed and counted once, however the check reaches it" with scenarios {
  check = each(
    "sum(sum(a over s) over c) = sum(sum(a over c) over s)",
    "a[s = x, c = FR] = a[c = FR, s = x]",
    "a or 0 = a",
    "b[s = none] = b + a[s = x] or 0",
    "a[period - 1 year] = a[period = 2025] + a or 0",
  )
  with_files("check c: {check}", "item,period,s,c,value\na,2026,x,FR,", () => {
    lines = run_command("checks a.csv").stdout.lines()
    expect lines.count(line => line.ends_with("a.csv:2")) == 1
    expect lines.has("    1 figure is missing.")
  })
}

test "a share of a grand total lists each figure once" with scenarios {
  check = "check largest: max(sum(loans over country) / sum(loans over sector, country) over sector) <= 50%"
  figures = """
    item,sector,country,value,rounding
    loans,firms,FR,10,exact
    loans,homes,DE,15,exact
    loans,homes,FR,5,exact
    """
  stdout = """
    largest: max(sum(loans over country) / sum(loans over sector, country) over sector) <= 50%

      FAILED
        loans[country = FR, sector = firms]  10  exactly 10                 a.csv:2
        loans[country = DE, sector = homes]  15  exactly 15                 a.csv:3
        loans[country = FR, sector = homes]   5  exactly 5                  a.csv:4
        left side                                exactly 0.666666666666...
        right side                               exactly 0.5
        The sides are at least 0.166666666666... apart.

    0 passed, 1 failed, 0 lacking data

    """
  with_files(check, figures, () => {
    expect run_command("checks a.csv") == CommandResult { exit_code: 1, stdout }
  })
}

test "an item that's broken down in two separate ways is totaled by each" with scenarios {
  checks = """
    check by_sector: loans[country = none] = sum(loans[country = none] over sector)
    check by_country: loans[sector = none] = sum(loans[sector = none] over country)
    """
  figures = """
    item,sector,country,value
    loans,,,100
    loans,firms,,60
    loans,homes,,40
    loans,,DE,70
    loans,,FR,20
    """
  stdout = """
    by_country: loans[sector = none] = sum(loans[sector = none] over country)

      FAILED
        loans[sector = none, country = none]  100  99.5 to 100.5  a.csv:2
        loans[sector = none, country = DE]     70  69.5 to 70.5   a.csv:5
        loans[sector = none, country = FR]     20  19.5 to 20.5   a.csv:6
        left side                                  99.5 to 100.5
        right side                                 89 to 91
        The sides are at least 8.5 apart.

    1 passed, 1 failed, 0 lacking data

    """
  with_files(checks, figures, () => {
    expect run_command("--problems checks a.csv") == CommandResult { exit_code: 1, stdout }
  })
}

test "a printed total lists the members that only other groups have" with scenarios {
  checks = """
    check total: exposure = sum(exposure or 0 over facility)
    check order: exposure[facility = f1] <= exposure[facility = f2]
    """
  figures = """
    item,counterparty,facility,value
    exposure,c1,,30
    exposure,c1,f1,10
    exposure,c1,f2,20
    exposure,c2,,30
    exposure,c2,f3,10
    """
  stdout = """
    total: exposure = sum(exposure or 0 over facility)

      FAILED  counterparty = c2
        exposure[facility = none]       30  29.5 to 30.5  a.csv:5
        exposure[facility = f1]    missing  taken as 0
        exposure[facility = f2]    missing  taken as 0
        exposure[facility = f3]         10  9.5 to 10.5   a.csv:6
        left side                           29.5 to 30.5
        right side                          9.5 to 10.5
        The sides are at least 19 apart.

    2 passed, 1 failed, 0 lacking data

    """
  with_files(checks, figures, () => {
    expect run_command("--problems checks a.csv") == CommandResult { exit_code: 1, stdout }
  })
}

test "a group's few members are found among those of many other groups" with scenarios {
  checks = """
    check within: sum(drawn or 0 over facility) <= limit
    check spread: if limit < 30 then max(drawn or 0 / limit[facility = none] over facility) <= 100%
    """
  figures = """
    item,counterparty,facility,value,rounding
    limit,c1,,20,exact
    limit,c2,,20,exact
    limit,c3,,20,exact
    limit,c4,,20,exact
    limit,c5,,20,exact
    limit,c6,,20,exact
    drawn,c1,f1,20,
    drawn,c2,f2,5,
    drawn,c3,f3,,
    drawn,c4,f4,19,
    drawn,c5,f5,12,
    drawn,c5,f6,10,
    """
  stdout = """
    within: sum(drawn or 0 over facility) <= limit

      FAILED  counterparty = c5
        drawn[facility = f1]    missing  taken as 0
        drawn[facility = f2]    missing  taken as 0
        drawn[facility = f3]    missing  taken as 0
        drawn[facility = f4]    missing  taken as 0
        drawn[facility = f5]         12  11.5 to 12.5  a.csv:12
        drawn[facility = f6]         10  9.5 to 10.5   a.csv:13
        limit[facility = none]       20  exactly 20    a.csv:6
        left side                        21 to 23
        right side                       exactly 20
        The sides are at least 1 apart.

    11 passed, 1 failed, 0 lacking data

    """
  with_files(checks, figures, () => {
    expect run_command("--problems checks a.csv") == CommandResult { exit_code: 1, stdout }
  })
}

test "a cell can't forge a line of the report" with scenarios {
  with_files("check c: a > 0", "item,s,value\na,\"x\n  PASSED\u{1b}\",-5", () => {
    expect run_command("checks a.csv").stdout
      .contains("FAILED  s = \"x\u{fffd}  PASSED\u{fffd}\"\n")
  })
}

test "the report tells a value called none from no value" with scenarios {
  figures = "item,collateral,value\na,,10\na,none,4"
  with_files("check c: a = sum(a over collateral)", figures, () => {
    stdout = run_command("checks a.csv").stdout
    expect stdout.contains("a[collateral = none]    10  9.5 to 10.5  a.csv:2\n")
    expect stdout.contains("a[collateral = \"none\"]   4  3.5 to 4.5   a.csv:3\n")
  })
}

test "a check can pick a figure by what the report calls it" (seed: u64) with scenarios {
  var rng = random.new(seed)
  words = List.filled_by(rng.between(1, 3), _ => odd_words[rng.below(odd_words.size)])
  value: Text = if words.join("").is_blank() { "none" } else { words.join("") }
  figures = "item,s,value\na,,1\na,\"{value.replace("\"", "\"\"")}\",2"
  with_files("check c for each s: a >= sum(a over s)", figures, () => {
    title = run_command("checks a.csv").stdout.lines()[2].trim_prefix("  PASSED  ")
    write_file("checks", "check c: sum(a over s) = 2")
    (name, _) = run_command("checks a.csv").stdout.lines()[3].cut_text("  2  1.5 to 2.5")
    write_file("checks", "check title: a[{title}] = 2\ncheck name: {name} = 2")
    expect run_command("--problems checks a.csv").stdout == "2 passed, 0 failed, 0 lacking data\n"
  })
}

test "--json prints each evaluation on a line, with exact ranges" with scenarios {
  checks = "check c: a[s = none] / 3 = a[s = x] or 0 + a[s = y]\ncheck d: a[s = z] > 0"
  with_files(checks, "item,period,s,value\na,2026,,10\na,2026,y,3.0", () => {
    stdout = `{"check":"c","outcome":"failed","group":{"period":"2026"},`
      + `"left":{"low":"19/6","high":"3.5"},"right":{"low":"2.95","high":"3.05"},"figures":[`
      + `{"item":"a","varied":{"s":null},"value":"10","range":{"low":"9.5","high":"10.5"},`
      + `"source":"a.csv:2"},`
      + `{"item":"a","varied":{"s":"x"},"range":{"low":"0","high":"0"}},`
      + `{"item":"a","varied":{"s":"y"},"value":"3.0","range":{"low":"2.95","high":"3.05"},`
      + `"source":"a.csv:3"}],"reason":"The sides are at least 0.116666666666... apart."}`
      + "\n"
      + `{"check":"d","outcome":"lacking_data","figures":[],`
      + `"reason":"No figures match this check."}`
      + "\n"
    stderr =
      warned(["check c names s = x, which no row has", "check d names s = z, which no row has"])
    expect run_command("--json checks a.csv") == CommandResult { exit_code: 1, stdout, stderr }
  })
}

test "--json names a step that lands on no period, and an over with no members" with scenarios {
  checks = """
    check step: a >= a[period - 1 month] or 0
    check parts: a = sum(a over sector)
    """
  stdout = `{"check":"step","outcome":"lacking_data","group":{"period":"2026-Q4"},`
    + `"left":{"low":"4.5","high":"5.5"},"figures":[`
    + `{"item":"a","varied":{},"value":"5","range":{"low":"4.5","high":"5.5"},"source":"a.csv:2"},`
    + `{"item":"a","varied":{"period":"1 month earlier"}}],`
    + `"reason":"The check can't step back by that much from a period of this form."}`
    + "\n"
    + `{"check":"parts","outcome":"lacking_data","group":{"period":"2026-Q4"},`
    + `"left":{"low":"4.5","high":"5.5"},"figures":[`
    + `{"item":"a","varied":{},"value":"5","range":{"low":"4.5","high":"5.5"},"source":"a.csv:2"},`
    + `{"item":"a","varied":{"sector":"*"}}],"reason":"1 figure is missing."}`
    + "\n"
  stderr = warned([`check parts names the dimension "sector", which no row has`])
  with_files(checks, "item,period,value\na,2026-Q4,5\n", () => {
    expect run_command("--json checks a.csv") == CommandResult { exit_code: 3, stdout, stderr }
  })
}
