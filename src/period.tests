// The proofs of pairing take `earlier` on trust, so these compare it with a plain calendar. The
// years around 2000 and 2100 have each kind of leap year.
const first_years = [1999, 2099]

fn days_in(year: Int, month: Int) -> Int {
  is_leap = year % 4 == 0 and (year % 100 != 0 or year % 400 == 0)
  [31, if is_leap { 29 } else { 28 }, 31, 30, 31, 30, 31, 31, 30, 31, 30, 31][month - 1]
}

// The year and month of each of 72 months in a row.
fn calendar(first_year: Int) -> List<(Int, Int)> {
  List.filled_by(72, at => (first_year + at / 12, at % 12 + 1))
}

fn month_text(month: (Int, Int)) -> Text { "{month.0}-{month.1.zero_pad(2)}" }

test "every date steps back to the same day, or to the end of the month" {
  months = calendar(each(first_years) - 2)
  step = each(1, 2, 3, 6, 12, 13, 24)
  for at in 24..months.size {
    (from, to) = (months[at], months[at - step])
    (last, last_then) = (days_in(from.0, from.1), days_in(to.0, to.1))
    for day in 1..=last {
      reached = if day == last { last_then } else { min(day, last_then) }
      expect earlier("{month_text(from)}-{day.zero_pad(2)}", step)
        == "{month_text(to)}-{reached.zero_pad(2)}"
    }
  }
}

test "every month, quarter and year steps back only by whole ones" {
  months = calendar(each(first_years) - 2)
  for at in 24..months.size {
    for step in 1..=24 {
      (from, to) = (months[at], months[at - step])
      expect earlier(month_text(from), step) == month_text(to)
      if from.1 % 3 == 0 {
        quarter: Text? = if to.1 % 3 == 0 { "{to.0}-Q{to.1 / 3}" } else { none }
        expect earlier("{from.0}-Q{from.1 / 3}", step) == quarter
      }

      if from.1 == 12 {
        year: Text? = if to.1 == 12 { "{to.0}" } else { none }
        expect earlier("{from.0}", step) == year
      }
    }
  }
}
