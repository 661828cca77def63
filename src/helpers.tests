import time { Date }
import ./analysis { Day }
import ./ranges { DateRange }
import ./surprises { Verdict }

// This is a level, as the fit measures them.
pub const one_percent = 100

pub fn on(text: Str) -> Date { Date.parse(text) else panic("the test's date is valid") }

pub fn later(date: Date, days: Int) -> Date { Date.from_day_number(date.day_number() + days) }

// Counts days from Monday 1 August 2022.
pub fn day(offset: Int) -> Date { later(on("2022-08-01"), offset) }

pub fn stretch(first: Date, days: Int) -> List<Date> {
  List.filled_by(days, at => later(first, at))
}

pub fn from_to(first: Str, last: Str) -> List<Date> { on(first).through(on(last)) }

pub fn on_each(texts: [Str]) -> List<Date> { texts.map(text => on(text)) }

pub fn range_of(first: Date, days: Int) -> DateRange {
  DateRange { from: first, to: later(first, days - 1) }
}

// `first_cells` are the row's year, kind and name.
pub fn calendar_row(first_cells: Str, start: Date, days: Int) -> Text {
  "{first_cells},{start},{later(start, days - 1)}\n"
}

pub fn day_on(days: [Day], date: Date) -> Day { days[time.days_between(days[0].date, date)] }

pub fn called(days: [Day], verdict: Verdict) -> List<Date> {
  days.filter(day => day.verdict == verdict).map(day => day.date)
}

pub fn alarms(days: [Day]) -> List<Date> { (called(days, :high) + called(days, :low)).sorted() }
