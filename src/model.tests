// Compares the whole program with a slow model of the spec, in a world of 24 possible figures. The
// model tries every possible group, counts in halves, and calls none of the program's code.
import json
import server/scenarios { run_command }
import ./main

type Item = a | b
type Currency = eur | usd
type Sector = banks | firms
type Year = Int where 2025 <= it <= 2026
type Small = Int where -2 <= it <= 2

type Cell = left_out | unsent | blank | exact(Small) | to_one(Small) | to_two(Small)
data Row { item: Item, year: Int, currency: Currency, sector: Sector?, cell: Cell }

type Pick = plain | total | one(Sector) | reported_sectors | listed_sectors | last_year
data Term { item: Item, pick: Pick, or_zero: Bool, is_negative: Bool }
type Relation = equal | at_most | above
data Rule { left: Term, relation: Relation, right: Term, extra: Term?, for_each_sector: Bool }

const all_sectors: List<Sector?> = [none, Sector.banks, Sector.firms]

fn rows_of(cells: [Cell]) -> List<Row> {
  var rows = List<Row>()
  for at, cell in cells {
    if cell is :left_out | :unsent { continue }
    rows.push(Row {
      item: Item.all[at % 2],
      year: 2025 + at / 2 % 2,
      currency: Currency.all[at / 4 % 2],
      sector: all_sectors[at / 8],
      cell,
    })
  }

  rows
}

fn csv_text(rows: [Row]) -> Text {
  var text = "item,period,currency,sector,value,rounding\n"
  for row in rows {
    amount: Text = match row.cell {
      :exact(n) => "{n},exact"
      :to_one(n) => "{n},"
      :to_two(n) => "{2 * n},2"
      else => ","
    }

    text.add("{row.item.name},{row.year},{row.currency.name},{row.sector?.name else ""},{amount}\n")
  }

  text
}

fn term_text(term: Term) -> Text {
  item = term.item.name
  fallback: Str = if term.or_zero { " or 0" } else { "" }
  text: Text = match term.pick {
    :plain => "{item}{fallback}"
    :total => "{item}[sector = none]{fallback}"
    :one(sector) => "{item}[sector = {sector.name}]{fallback}"
    :reported_sectors => "sum({item}{fallback} over sector)"
    :listed_sectors => "sum({item}{fallback} over sector in (banks, firms))"
    :last_year => "{item}[period - 1 year]{fallback}"
  }

  if term.is_negative { "-{text}" } else { text }
}

table symbol(relation: Relation) -> Str {
  :equal   => "="
  :at_most => "<="
  :above   => ">"
}

fn Rule.right_terms(self) -> List<Term> {
  if @extra is some(extra) { [@right, extra] } else { [@right] }
}

fn rule_text(rule: Rule) -> Text {
  scope: Str = if rule.for_each_sector { " for each sector" } else { "" }
  right = rule.right_terms().map(term => term_text(term)).join(" + ")
  "check c{scope}: {term_text(rule.left)} {symbol(rule.relation)} {right}"
}

data Group { year: Year, currency: Currency, sector: Sector? }

// One side of a check: its bounds in halves, and the lines of the figures that it found.
data Side { low: Int = 0, high: Int = 0, is_known: Bool = true, lines: List<Int> = [] }

fn side(terms: [Term], group: Group, rows: [Row]) -> Side {
  var total = Side {}
  for term in terms {
    sectors: List<Sector?> = match term.pick {
      :plain | :last_year => [group.sector]
      :total => [none]
      :one(sector) => [sector]
      :listed_sectors => copy all_sectors[1..]
      :reported_sectors =>
        all_sectors[1..].filter(s => rows.any(row => row.item == term.item and row.sector == s))
    }

    if sectors.is_empty() and not term.or_zero { total.is_known = false }
    year = if term.pick is :last_year { group.year - 1 } else { group.year }
    for sector in sectors {
      found = rows.find_where(row => {
        (row.item, row.year, row.currency, row.sector) == (term.item, year, group.currency, sector)
      })

      if found is some(at) { total.lines.push(at + 2) }
      (middle, doubt) = match found.map(at => rows[at].cell) {
        some(:exact(n)) => (2 * n, 0)
        some(:to_one(n)) => (2 * n, 1)
        some(:to_two(n)) => (4 * n, 2)
        else => {
          if not term.or_zero { total.is_known = false }
          (0, 0)
        }
      }

      signed = if term.is_negative { -middle } else { middle }
      total.low += signed - doubt
      total.high += signed + doubt
    }
  }

  total
}

fn outcome(relation: Relation, left: Side, right: Side) -> Str {
  if not left.is_known or not right.is_known { return "lacking_data" }
  for x in left.low..=left.high {
    for y in right.low..=right.high {
      holds = match relation {
        :equal => x == y
        :at_most => x <= y
        :above => x > y
      }

      if holds { return "passed" }
    }
  }

  "failed"
}

fn expected_entries(rule: Rule, rows: [Row]) -> List<Text> {
  terms = [rule.left] + rule.right_terms()
  is_varied = terms.any(term => term.pick is not (:plain | :last_year))
  sectors = all_sectors.filter(sector => {
    if rule.for_each_sector { sector is not none } else { sector is none or not is_varied }
  })

  named = rows.filter(row => terms.any(term => term.item == row.item))
  var entries = List<Text>()
  for year in 2025..=2026 {
    for currency in Currency.all {
      for sector in sectors {
        // A group needs a row of one of the check's items, in this year or one that it steps to.
        steps_back = terms.any(term => term.pick is :last_year)
        has_row = named.any(row => {
          (row.year == year or (steps_back and row.year == year - 1))
            and row.currency == currency
            and (row.sector == sector or (is_varied and not rule.for_each_sector))
        })

        group = Group { year, currency, sector }
        left = side([rule.left], group, rows)
        right = side(rule.right_terms(), group, rows)
        lines = Set.of(left.lines + right.lines).keys().sorted()
        if not has_row or not named.any(row => row.year == year) or lines.is_empty() { continue }
        verdict = outcome(rule.relation, left, right)
        entries.push("{year} {currency.name} {sector?.name else ""} {verdict} {lines}")
      }
    }
  }

  if entries.is_empty() { ["   lacking_data []"] } else { entries }
}

fn printed_entry(line: Str) -> Text {
  entry = json.parse(line)
  var lines = Set<Int>()
  for figure in entry.at("figures").items() {
    source = figure.at("source").opt_text() else continue
    lines.add(source.trim_prefix("f:").to_int() else panic("a source ends with its line"))
  }

  var tags = List<Text>()
  for name in ["period", "currency", "sector"] {
    tags.push(entry.at("group").at(name).as_text() else "")
  }

  "{tags.join(" ")} {entry.at("outcome").text()} {lines.keys().sorted()}"
}

test "the groups, outcomes and figures match the model, in either order of the rows" (
  rule: Rule,
  cells: [Cell; 24],
  is_reversed: Bool,
) with scenarios {
  rows = if is_reversed { rows_of(cells).reversed() } else { rows_of(cells) }
  scenarios.run(
    main.main,
    autostart: false,
    files: [("c", rule_text(rule)), ("f", csv_text(rows))],
    () => {
      printed = run_command("--json c f").stdout.lines().map(line => printed_entry(line))
      expect printed == expected_entries(rule, rows)
    },
  )
}
