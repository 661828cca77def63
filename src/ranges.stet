// Chooses the days that a report covers. They're chosen after all the visits have been analyzed, so
// that one term is still compared with the other years.
import time { Date }
import ./analysis { Day }
import ./sheet { InputError }

// Both ends are included, and one that's left out sets no limit.
pub data DateRange { from: Date? = none, to: Date? = none }

pub const all_dates = DateRange {}

pub fn DateRange.has(self, date: Date) -> Bool { (@from else date) <= date <= (@to else date) }

// `days` are in date order.
pub fn DateRange.select(self, days: [Day]) -> [Day] {
  first = days.find_where(day => @has(day.date)) else days.size
  rest = days[first..]
  rest[..rest.find_where(day => not @has(day.date)) else rest.size]
}

pub fn DateRange.refuse_if_untracked(self, days: [Day]) {
  if @select(days).all(day => day.parts is none) {
    fail InputError { message: "the range has no tracked day" }
  }
}
