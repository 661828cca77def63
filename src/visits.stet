// The daily visit counts, as the site's counter recorded them.
import time { Date }
import ./sheet { InputError, Row }

// This is far above any site's traffic, and low enough for a float to hold every count exactly.
pub const max_count = 1_000_000_000_000

pub type Count = Int where 0 <= it <= max_count

// A day between `first` and `last` that has no entry in `counts` wasn't recorded.
pub type VisitLog {
  pub readonly first: Date,
  pub readonly last: Date,
  pub readonly counts: Map<Date, Count>,
}
  claim @first <= @last
  claim every date, _ in @counts { @first <= date <= @last }

pub fn parse(text: Str) -> VisitLog {
  var dates = Set<Date>(), counts = Map<Date, Count>()
  for row in sheet.read_rows(text, ["date", "visits"]) {
    invariant every counted, _ in counts { dates.has(counted) }

    date = row.date("date")
    if not dates.add(date) { fail row.error("{date} is listed twice") }
    if not is_blank(row.cell("visits")) { counts[date] = parse_count(row) }
  }

  (some(first), some(last)) = (dates.keys().min(), dates.keys().max())
    else fail InputError { message: "it lists no days" }
  VisitLog { first, last, counts }
}

fn is_blank(cell: Str) -> Bool { cell.lower_ascii() is "" | "-" | "na" | "n/a" }

fn parse_count(row: Row) -> Count {
  cell = row.cell("visits")
  if cell.to_int() is some(number) and Count.of(number) is some(count) { return count }
  fail row.error("visits should be blank or a whole number up to a trillion, but is \"{cell}\"")
}
