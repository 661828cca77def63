import time { Date }

// This is a level, as the fit measures them.
pub const one_percent = 100

pub fn on(text: Str) -> Date { Date.parse(text) else panic("the test's date is valid") }

pub fn later(date: Date, days: Int) -> Date { Date.from_day_number(date.day_number() + days) }

// Counts days from Monday 1 August 2022.
pub fn day(offset: Int) -> Date { later(on("2022-08-01"), offset) }

// `first_cells` are the row's year, kind and name.
pub fn calendar_row(first_cells: Str, start: Date, days: Int) -> Text {
  "{first_cells},{start},{later(start, days - 1)}\n"
}
