// Steps back from one reporting period to an earlier one.
import time

// The column that holds periods.
pub const dimension = "period"

// Dates have four digits for the year, so no two are further apart than this.
pub type Months = Int where 1 <= it <= 120_000

// Returns the period that's `months` earlier, written in the same way: as 2026-12-31, 2026-12,
// 2026-Q4 or 2026. Returns none for any other text, or if the step doesn't land on such a period.
pub fn earlier(period: Str, months: Months) -> Text? {
  if time.Date.parse(period) is some(date) { return "{try earlier_date(date, months)}" }
  if time.YearMonth.parse(period) is some(month) { return "{try month.plus_months(-months)}" }

  (year_digits, quarter_digit) = period.cut_text("-Q")
  if year_digits.size != 4 { return none }
  year = Int(try year_digits.parse_digits(10))
  digit = quarter_digit else {
    if months % 12 != 0 or months / 12 > year { return none }
    return (year - months / 12).zero_pad(4)
  }

  quarter = try ["1", "2", "3", "4"].find(digit)
  quarters = year * 4 + quarter - months / 3
  if months % 3 != 0 or quarters < 0 { return none }
  "{(quarters / 4).zero_pad(4)}-Q{quarters % 4 + 1}"
}

// Returns are made up to the end of a month, so 30 June follows 31 March.
fn earlier_date(date: time.Date, months: Months) -> time.Date? {
  moved = try date.plus_months(-months)
  if date == date.year_month().last_day() { moved.year_month().last_day() } else { moved }
}

test "the end of a month goes back to the end of a month" {
  expect earlier("2026-06-30", 3) == "2026-03-31"
  expect earlier("2025-02-28", 12) == "2024-02-29"
  expect earlier("2026-06-15", 6) == "2025-12-15"
}

test "months, quarters and years keep their form" {
  expect earlier("2026-01", 1) == "2025-12"
  expect earlier("2026-Q1", 3) == "2025-Q4"
  expect earlier("2026-Q4", 12) == "2025-Q4"
  expect earlier("2026", 24) == "2024"
}

test "a step that lands on no period is none" {
  expect earlier("2026-Q4", 1) is none
  expect earlier("2026", 3) is none
  expect earlier(each("2026-Q5", "2026-02-30", "FY26", "26", "2026-H1"), 12) is none
  expect earlier(each("2026-12-31", "2026-12", "2026-Q4", "2026"), 120_000) is none
}
