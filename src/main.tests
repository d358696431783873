// How the command reads its input, refuses it and exits. Each other main_*.tests has one more
// topic.
import server/scenarios { CommandResult, run_command, start_command, write_file }
import ./main_helpers { positions, refused, with_files }

const coded_items = "item,value\ntotal,100\n0010,500\n0020,700\n"

// `stet test --thorough` damages these two files, so they have every part of their formats.
test "a return that uses the whole language" with scenarios {
  checks = """
    # The sectors of the return.
    list sectors = (households, "central banks")
    check by_sector: loans = sum(loans over sector in sectors)
    check others: loans >= sum(loans or 0 over sector except (households), country)
    check share for each sector: loans / loans[sector = none] < 80%
    check largest: max(loans / sum(loans over sector) over sector) > 0.8
    check euro for each currency in (EUR): abs(-"net flow") <= min(2 * loans[sector = none], 50)
    check held: if stock[period - 1 quarter] is reported and "net flow" < 0 then stock or 0 < 1
    check roll-1 for each period except (2026-09-30):
      stock = stock[period - 1 quarter] + "net flow"
    """
  figures = """
    Item,Period,Currency,Sector,Country,Value,Rounding
    loans,2026-12-31,EUR,,,121000,1000
    loans,2026-12-31,EUR,households,,90000,1000
    loans,2026-12-31,EUR,"central banks",,30000.00,
    stock,2026-09-30,EUR,,,100,exact
    stock,2026-12-31,EUR,,,,
    net flow,2026-12-31,EUR,,,-12.5,0.5
    """
  with_files(checks, figures, () => {
    result = run_command("--problems checks a.csv")
    titles = result.stdout.lines().filter(line => line.contains("period = 2026-12-31, currency"))
    expect titles == [
      "  FAILED  period = 2026-12-31, currency = EUR",
      "  LACKING DATA  period = 2026-12-31, currency = EUR",
    ]
    expect result.stdout.starts_with("largest: ") and result.stdout.contains("\nroll-1 ")
    expect result.stdout.ends_with("\n6 passed, 1 failed, 1 lacking data, 1 not applicable\n")
    expect run_command("--json checks a.csv").stdout.lines().size == 9
  })
}

test "figures pair across returns" with scenarios {
  with_files("check c: a = b", "item,period,value\na,2026,5", () => {
    expect run_command("checks a.csv").exit_code == 3
    write_file("b.csv", "value,period,item\n5.2,2026,b")
    result = run_command("checks a.csv b.csv")
    expect result.exit_code == 0 and result.stdout.contains("5.15 to 5.25  b.csv:2")
  })
}

test "a figure that's in two files counts once, and a number replaces a blank" with scenarios {
  check = "check total: loans = sum(loans over sector)"
  figures = """
    item,sector,value
    loans,,30
    loans,firms,10
    loans,homes,
    """
  stdout = """
    total: loans = sum(loans over sector)

      PASSED
        loans[sector = none]   30  29.5 to 30.5  a.csv:2
        loans[sector = firms]  10  9.5 to 10.5   a.csv:3
        loans[sector = homes]  20  19.5 to 20.5  b.csv:3
        left side                  29.5 to 30.5
        right side                 29 to 31

    1 passed, 0 failed, 0 lacking data

    """
  with_files(check, figures, () => {
    write_file("b.csv", "Value,Rounding,Sector,Item\n10.0,1,firms,loans\n20,,homes,loans\n")
    expect run_command("checks a.csv b.csv") == CommandResult { stdout }
  })
}

test "the same number with another last digit is refused" with scenarios {
  with_files("check positive: loans > 0", "item,value\nloans,10\n", () => {
    write_file("b.csv", "item,value\nloans,10.0\n")
    expect run_command("checks a.csv b.csv")
      == refused("b.csv:2: this figure has another value or rounding at a.csv:2")
  })
}

test "bad input prints no report" with scenarios {
  with_files("check c: a > 0", "item,value\na,1", () => {
    write_file("bad", "check c: a >")
    expect run_command("bad a.csv") == refused(`bad:1:13: expected an item, a number or "("`)
    write_file("b.csv", "item,value\na,2")
    expect run_command("checks a.csv b.csv")
      == refused("b.csv:2: this figure has another value or rounding at a.csv:2")
    expect run_command("checks x") == refused("x: no such file or folder")
    expect run_command("checks").exit_code == 2
  })
}

test "a mistake in a condition prints no report" with scenarios {
  checks = "check fine: if a > 0 then a <= 5\ncheck wrong: if a or 0 is reported then a <= 5\n"
  with_files(checks, "item,value\na,1\n", () => {
    expect run_command("checks a.csv")
      == refused(`checks:2:17: "is reported" needs one item, with no "or 0"`)
  })
}

test "a number that a comma would split is refused" with scenarios {
  checks = "# The floor is 1500.\ncheck floor: capital >= max(position, 1,500)\n"
  with_files(checks, positions, () => {
    expect run_command("checks a.csv")
      == refused("checks:2:40: write the number without a comma, or put a space after the comma")
  })
}

test "a comma after an item or a listed value needs no space" with scenarios {
  check = "check floor for each band in (10,20): max(r010,0) <= max(r020, 1, 500)"
  with_files(check, "item,band,value\nr010,10,400\nr020,10,3\nr010,20,-7\nr020,20,3", () => {
    expect run_command("--problems checks a.csv")
      == CommandResult { stdout: "2 passed, 0 failed, 0 lacking data\n" }
  })
}

test "an item's code isn't read as a number" with scenarios {
  (checks, place) = each(
    ("check rows: total >= 0010 + 0020\n", "1:22"),
    ("check fine: total > 0\ncheck share: if total > 05% then total >= \"0010\"\n", "2:25"),
  )
  with_files(checks, coded_items, () => {
    expect run_command("checks a.csv")
      == refused("checks:{place}: put an item's code in quotes, or drop the number's leading zero")
  })
}

test "a name, a value or a quoted item may start with a zero" with scenarios {
  check = `check 0010 for each col in (010): total[row = 0030] >= 0.5 * "0010"[row = 0020] + 0`
  stdout = """
    0010 for each col in (010): total[row = 0030] >= 0.5 * "0010"[row = 0020] + 0

      FAILED  col = 010
        total[row = 0030]  100  99.5 to 100.5     a.csv:2
        0010[row = 0020]   500  499.5 to 500.5    a.csv:3
        left side               99.5 to 100.5
        right side              249.75 to 250.25
        The sides are at least 149.25 apart.

    0 passed, 1 failed, 0 lacking data

    """
  with_files(check, "item,row,col,value\ntotal,0030,010,100\n0010,0020,010,500\n", () => {
    expect run_command("checks a.csv") == CommandResult { exit_code: 1, stdout }
  })
}

test "a reader that goes away ends the tool with 141" with scenarios {
  with_files("check c: a > 0", "item,value\na,1", () => {
    process = start_command("checks a.csv")
    process.close_output()
    expect process.wait_for_exit(1m) == 141
  })
}
