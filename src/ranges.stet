// Chooses the days that a report covers. They're chosen after all the visits have been analyzed, so
// that one term is still compared with the other years.
import time { Date }
import ./analysis { Day }
import ./sheet { InputError }
import ./visits { VisitLog }

// Both ends are included, and one that's left out sets no limit.
pub data DateRange { from: Date? = none, to: Date? = none }

pub const all_dates = DateRange {}

pub fn DateRange.has(self, date: Date) -> Bool { (@from else date) <= date <= (@to else date) }

pub spec fn DateRange.leaves_out(self, date: Date) -> Bool {
  (@from is some(first) and date < first) or (@to is some(last) and date > last)
}

pub spec fn are_in_order(days: [Day]) -> Bool {
  every later in 0..days.size {
    every earlier in 0..later { days[earlier].date < days[later].date }
  }
}

pub fn DateRange.select(self, days: [Day]) -> [Day] {
  claim if are_in_order(days) { result == days.filter(day => not @leaves_out(day.date)) }

  first = days.find_where(day => @has(day.date)) else days.size
  rest = days[first..]
  rest[..rest.find_where(day => not @has(day.date)) else rest.size]
}

pub fn DateRange.refuse_if_untracked(self, days: [Day]) {
  claim if are_in_order(days) {
    succeeds == days.any(day => day.parts is not none and not @leaves_out(day.date))
  }

  if @select(days).all(day => day.parts is none) {
    fail InputError { message: "the range has no tracked day" }
  }
}

// Each of the visits' dates that's in the range is chosen, once and in order, and no other. What's
// required of `days` is what `analysis.analyze` claims of them.
pub proof fn selects_each_date_once(range: DateRange, days: [Day], log: VisitLog) {
  require days.map(day => day.date) == log.first.through(log.last)

  claim are_in_order(days) and are_in_order(range.select(days))
  claim every date: Date {
    range.select(days).any(day => day.date == date)
      == (log.first <= date <= log.last and not range.leaves_out(date))
  }

  prove are_in_order(days)
  prove every date: Date {
    log.first.through(log.last).has(date) == (log.first <= date <= log.last)
  }

  prove every date: Date {
    days.any(day => day.date == date) == (log.first <= date <= log.last)
  }
}
