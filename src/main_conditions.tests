// How the command reports a check that has conditions.
import server/scenarios { CommandResult, run_command }
import ./main_helpers { warned, with_files }

test "a ratio isn't applicable where its divisor is nil" with scenarios {
  check = "check share: if loans > 0 then impaired / loans <= 10%"
  figures = """
    item,currency,value,rounding
    loans,EUR,100000,1000
    impaired,EUR,5000,1000
    loans,GBP,0,1000
    impaired,GBP,0,1000
    """
  stdout = """
    share: if loans > 0 then impaired / loans <= 10%

      PASSED  currency = EUR
        loans       100000  99500 to 100500                           a.csv:2
        impaired      5000  4500 to 5500                              a.csv:3
        left side           0.0447761194029... to 0.0552763819095...
        right side          exactly 0.1
        Condition 1 is true: 100000 > 0

      NOT APPLICABLE  currency = GBP
        loans       0  -500 to 500  a.csv:4
        impaired    0  -500 to 500  a.csv:5
        left side      unknown
        right side     exactly 0.1
        Condition 1 is false: 0 > 0

    1 passed, 0 failed, 0 lacking data, 1 not applicable

    """
  with_files(check, figures, () => {
    expect run_command("checks a.csv") == CommandResult { stdout }
  })
}

test "a currency needs a buffer only if it's surely significant" with scenarios {
  check = "check buffer for each currency in (CHF, GBP, JPY, USD): if debt >= 5% * debt[currency = none] then buffer >= outflows"
  figures = """
    item,currency,value
    debt,,10000
    debt,CHF,499
    debt,GBP,500
    buffer,GBP,10
    outflows,GBP,20
    debt,JPY,500
    buffer,JPY,30
    outflows,JPY,20
    debt,USD,501
    buffer,USD,10
    outflows,USD,20
    """
  stdout = """
    buffer for each currency in (CHF, GBP, JPY, USD): if debt >= 5% * debt[currency = none] then buffer >= outflows

      LACKING DATA  currency = GBP
        debt                     500  499.5 to 500.5     a.csv:4
        debt[currency = none]  10000  9999.5 to 10000.5  a.csv:2
        buffer                    10  9.5 to 10.5        a.csv:5
        outflows                  20  19.5 to 20.5       a.csv:6
        left side                     9.5 to 10.5
        right side                    19.5 to 20.5
        Condition 1 is in doubt: 500 >= 500
        Rounding leaves a condition in doubt.

      FAILED  currency = USD
        debt                     501  500.5 to 501.5     a.csv:10
        debt[currency = none]  10000  9999.5 to 10000.5  a.csv:2
        buffer                    10  9.5 to 10.5        a.csv:11
        outflows                  20  19.5 to 20.5       a.csv:12
        left side                     9.5 to 10.5
        right side                    19.5 to 20.5
        Condition 1 is true: 501 >= 500
        The sides are at least 9 apart.

    1 passed, 1 failed, 1 lacking data, 1 not applicable

    """
  with_files(check, figures, () => {
    expect run_command("--problems checks a.csv") == CommandResult { exit_code: 1, stdout }
  })
}

test "a roll-forward isn't applicable without an opening balance" with scenarios {
  check = "check roll: if stock[period - 1 quarter] is reported then stock = stock[period - 1 quarter] + flow"
  figures = """
    item,period,value
    stock,2026-Q3,100
    stock,2026-Q4,130
    flow,2026-Q4,30
    """
  stdout = """
    roll: if stock[period - 1 quarter] is reported then stock = stock[period - 1 quarter] + flow

      NOT APPLICABLE  period = 2026-Q3
        stock[period = 2026-Q2]  missing
        stock                        100  99.5 to 100.5  a.csv:2
        flow                     missing
        left side                         99.5 to 100.5
        right side                        unknown
        Condition 1 is false.

      PASSED  period = 2026-Q4
        stock[period = 2026-Q3]  100  99.5 to 100.5   a.csv:2
        stock                    130  129.5 to 130.5  a.csv:3
        flow                      30  29.5 to 30.5    a.csv:4
        left side                     129.5 to 130.5
        right side                    129 to 131
        Condition 1 is true.

    1 passed, 0 failed, 0 lacking data, 1 not applicable

    """
  with_files(check, figures, () => {
    expect run_command("checks a.csv") == CommandResult { stdout }
  })
}

test "only an exact zero is surely nil" with scenarios {
  check = "check nil: if sum(loans over sector) = 0 then interest = 0"
  figures = """
    item,currency,sector,value,rounding
    loans,EUR,firms,0,exact
    loans,EUR,homes,0,exact
    interest,EUR,,7,
    loans,GBP,firms,1,
    loans,GBP,homes,0,
    interest,GBP,,7,
    loans,USD,firms,0,
    loans,USD,homes,0,
    interest,USD,,7,
    """
  stdout = """
    nil: if sum(loans over sector) = 0 then interest = 0

      FAILED  currency = EUR
        loans[sector = firms]    0  exactly 0   a.csv:2
        loans[sector = homes]    0  exactly 0   a.csv:3
        interest[sector = none]  7  6.5 to 7.5  a.csv:4
        left side                   6.5 to 7.5
        right side                  exactly 0
        Condition 1 is true: 0 = 0
        The sides are at least 6.5 apart.

      LACKING DATA  currency = USD
        loans[sector = firms]    0  -0.5 to 0.5  a.csv:8
        loans[sector = homes]    0  -0.5 to 0.5  a.csv:9
        interest[sector = none]  7  6.5 to 7.5   a.csv:10
        left side                   6.5 to 7.5
        right side                  exactly 0
        Condition 1 is in doubt: 0 = 0
        Rounding leaves a condition in doubt.

    0 passed, 1 failed, 1 lacking data, 1 not applicable

    """
  with_files(check, figures, () => {
    expect run_command("--problems checks a.csv") == CommandResult { exit_code: 1, stdout }
  })
}

test "a blank isn't reported, and or 0 can make a condition false" with scenarios {
  check = `check names: if reported is reported and swaps or 0 > 0 then "then" <= 5`
  figures = """
    item,desk,value
    reported,p,
    then,p,9
    """
  stdout = """
    names: if reported is reported and swaps or 0 > 0 then "then" <= 5

      NOT APPLICABLE  desk = p
        reported      blank              a.csv:2
        swaps       missing  taken as 0
        then              9  8.5 to 9.5  a.csv:3
        left side            8.5 to 9.5
        right side           exactly 5
        Condition 1 is false.
        Condition 2 is false: 0 > 0

    0 passed, 0 failed, 0 lacking data, 1 not applicable

    """
  stderr = warned([`check names names the item "swaps", which no file has`])
  with_files(check, figures, () => {
    expect run_command("checks a.csv") == CommandResult { stdout, stderr }
  })
}

test "each condition has its line, even after one that's false" with scenarios {
  check = "check c: if a < -1 and b > 0 and 1 / a <= a and a is reported then a > 0"
  with_files(check, "item,value\na,3.0", () => {
    expect run_command("checks a.csv").stdout.lines().filter(line => line.contains("Condition"))
      == [
        "    Condition 1 is false: 3 < -1",
        "    Condition 2 is unknown.",
        "    Condition 3 is true: 0.333333333333... <= 3",
        "    Condition 4 is true.",
      ]
  })
}

test "the reason says what left a conditional check open" with scenarios {
  (check, reason) = each(
    ("if a = 0 then a > 5", "Rounding leaves a condition in doubt."),
    ("if a = 0 then b > 5", "1 figure is missing."),
    ("if a = 0 and b > 0 then a > 5", "1 figure is missing."),
    ("if b > 0 then a + b + c > 5", "2 figures are missing."),
    ("if 1 / a > 0 then a < 5", "A divisor could be zero."),
    (
      "if a[period - 1 month] is reported then a < 5",
      "The check can't step back by that much from a period of this form.",
    ),
  )
  with_files("check c: {check}", "item,period,value\na,2026,0", () => {
    expect run_command("checks a.csv").stdout
      .ends_with("\n    {reason}\n\n0 passed, 0 failed, 1 lacking data\n")
  })
}

test "--json gives each condition's result, and a false one wins over an unknown one"
    with scenarios {
  check = "check both: if a > 0 and b > 0 then x <= 5"
  figures = """
    item,desk,value
    a,p,0
    x,p,9
    a,q,1
    x,q,1
    a,r,1
    b,r,2
    b,s,-1
    """
  lines: List<Text> = [
    `{"check":"both","outcome":"not_applicable","group":{"desk":"p"},`
      + `"conditions":[{"result":"false","left":"0","right":"0"},{"result":"unknown"}],`
      + `"left":{"low":"8.5","high":"9.5"},"right":{"low":"5","high":"5"},`
      + `"figures":[{"item":"a","varied":{},"value":"0","range":{"low":"-0.5","high":"0.5"},`
      + `"source":"a.csv:2"},{"item":"b","varied":{}},`
      + `{"item":"x","varied":{},"value":"9","range":{"low":"8.5","high":"9.5"},`
      + `"source":"a.csv:3"}]}`,
    `{"check":"both","outcome":"lacking_data","group":{"desk":"q"},`
      + `"conditions":[{"result":"true","left":"1","right":"0"},{"result":"unknown"}],`
      + `"left":{"low":"0.5","high":"1.5"},"right":{"low":"5","high":"5"},`
      + `"figures":[{"item":"a","varied":{},"value":"1","range":{"low":"0.5","high":"1.5"},`
      + `"source":"a.csv:4"},{"item":"b","varied":{}},`
      + `{"item":"x","varied":{},"value":"1","range":{"low":"0.5","high":"1.5"},`
      + `"source":"a.csv:5"}],"reason":"1 figure is missing."}`,
    `{"check":"both","outcome":"lacking_data","group":{"desk":"r"},`
      + `"conditions":[{"result":"true","left":"1","right":"0"},{"result":"true","left":"2","right":"0"}],`
      + `"right":{"low":"5","high":"5"},`
      + `"figures":[{"item":"a","varied":{},"value":"1","range":{"low":"0.5","high":"1.5"},`
      + `"source":"a.csv:6"},`
      + `{"item":"b","varied":{},"value":"2","range":{"low":"1.5","high":"2.5"},`
      + `"source":"a.csv:7"},{"item":"x","varied":{}}],"reason":"1 figure is missing."}`,
    `{"check":"both","outcome":"not_applicable","group":{"desk":"s"},`
      + `"conditions":[{"result":"unknown"},{"result":"false","left":"-1","right":"0"}],`
      + `"right":{"low":"5","high":"5"},"figures":[{"item":"a","varied":{}},`
      + `{"item":"b","varied":{},"value":"-1","range":{"low":"-1.5","high":"-0.5"},`
      + `"source":"a.csv:8"},{"item":"x","varied":{}}]}`,
  ]
  stdout = lines.join("\n") + "\n"
  with_files(check, figures, () => {
    expect run_command("--json checks a.csv") == CommandResult { exit_code: 3, stdout }
  })
}

test "--json gives a condition's exact numbers, unless its divisor could be zero" with scenarios {
  check = "check high: if bad / loans > 30% then cover >= 5"
  figures = """
    item,desk,value
    bad,p,100
    loans,p,300
    cover,p,9
    bad,q,0
    loans,q,0
    cover,q,1
    """
  lines: List<Text> = [
    `{"check":"high","outcome":"passed","group":{"desk":"p"},`
      + `"conditions":[{"result":"true","left":"1/3","right":"0.3"}],`
      + `"left":{"low":"8.5","high":"9.5"},"right":{"low":"5","high":"5"},`
      + `"figures":[{"item":"bad","varied":{},"value":"100","range":{"low":"99.5","high":"100.5"},`
      + `"source":"a.csv:2"},`
      + `{"item":"loans","varied":{},"value":"300","range":{"low":"299.5","high":"300.5"},`
      + `"source":"a.csv:3"},`
      + `{"item":"cover","varied":{},"value":"9","range":{"low":"8.5","high":"9.5"},`
      + `"source":"a.csv:4"}]}`,
    `{"check":"high","outcome":"lacking_data","group":{"desk":"q"},`
      + `"conditions":[{"result":"unknown"}],"left":{"low":"0.5","high":"1.5"},`
      + `"right":{"low":"5","high":"5"},`
      + `"figures":[{"item":"bad","varied":{},"value":"0","range":{"low":"-0.5","high":"0.5"},`
      + `"source":"a.csv:5"},`
      + `{"item":"loans","varied":{},"value":"0","range":{"low":"-0.5","high":"0.5"},`
      + `"source":"a.csv:6"},`
      + `{"item":"cover","varied":{},"value":"1","range":{"low":"0.5","high":"1.5"},`
      + `"source":"a.csv:7"}],"reason":"A divisor could be zero."}`,
  ]
  stdout = lines.join("\n") + "\n"
  with_files(check, figures, () => {
    expect run_command("--json checks a.csv") == CommandResult { exit_code: 3, stdout }
  })
}

test "--json has no numbers for is reported, and no conditions where nothing matches"
    with scenarios {
  checks = """
    check c for each s in (x, y): if a is reported and a >= 500 then a > 0
    check d: if b is reported then b > 0
    """
  with_files(checks, "item,s,value\na,x,500", () => {
    lines = run_command("--json checks a.csv").stdout.lines()
    expect lines[0].contains(
      `"conditions":[{"result":"true"},{"result":"in_doubt","left":"500","right":"500"}],`
    )
    expect lines.map(line => line.contains(`"conditions"`)) == [true, false, false]
  })
}
