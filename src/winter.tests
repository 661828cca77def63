// A made-up site with no growth and no noise, on real dates. Its winter closure keeps its dates, so
// it falls on other weekdays and in other academic weeks each year.
import random
import time { Date }
import ./analysis { Day }
import ./calendar { Landmark }
import ./helpers { later, on }
import ./surprises { Verdict }
import ./visits
import ./weeks { Week }

const header = "year,kind,name,start,end\n"

// Returns the first Monday from a date on.
fn monday(from: Str) -> Date { later(on(from), (1 - on(from).weekday()).floor_mod(7)) }

fn closure_row(year: Int) -> Text { "{year},holiday,Closure,{year}-12-24,{year + 1}-01-01\n" }

// Fall starts on the fourth Monday of August, and Spring on the day after the third of January.
pub fn semesters(first_year: Int, years: Int) -> Text {
  var text: Text = header
  for year in first_year..first_year + years {
    (fall, spring) = (monday("{year}-08-22"), later(monday("{year + 1}-01-15"), 1))
    text += "{year},term,Fall,{fall},{later(fall, 111)}\n"
    text += "{year},term,Spring,{spring},{later(spring, 110)}\n"
    text += closure_row(year)
  }

  text
}

// Two terms of 11 weeks in each year from 2021/22, with no closure.
pub fn two_terms(years: Int) -> Text {
  var text: Text = header
  for number in 0..years {
    for (name, first_start) in [("Autumn", "2021-09-27"), ("Spring", "2022-01-10")] {
      start = later(on(first_start), 364 * number)
      text += "{2021 + number},term,{name},{start},{later(start, 74)}\n"
    }
  }

  text
}

// The terms, exams and Closure of examples/calendar.csv.
pub fn three_terms() -> Text {
  rows = """
    2022,term,Autumn,2022-09-26,2022-12-09
    2022,term,Spring,2023-01-16,2023-03-24
    2022,term,Summer,2023-04-24,2023-05-19
    2022,exam,Finals,2023-05-22,2023-06-09
    2023,term,Autumn,2023-10-02,2023-12-15
    2023,term,Spring,2024-01-08,2024-03-15
    2023,term,Summer,2024-04-15,2024-05-10
    2023,exam,Finals,2024-05-13,2024-05-31
    2024,term,Autumn,2024-09-30,2024-12-13
    2024,term,Spring,2025-01-20,2025-03-28
    2024,term,Summer,2025-04-28,2025-05-23
    2024,exam,Finals,2025-05-26,2025-06-13
    2025,term,Autumn,2025-09-22,2025-12-05
    2025,term,Spring,2026-01-05,2026-03-13
    2025,term,Summer,2026-04-13,2026-05-08
    2025,exam,Finals,2026-05-11,2026-05-29
    2026,term,Autumn,2026-09-28,2026-12-11

    """
  "{header}{rows}" + List.filled_by(4, number => closure_row(2022 + number)).join("")
}

pub type Site { traffic: Map<Date, F64>, calendar_csv: Text }

// A weekday has 1,000 visits in term or exams and 400 out of them, and a Saturday or Sunday has
// half of that. A holiday keeps 40%.
pub fn Site.new(take calendar_csv: Text, first: Str, last: Str) -> Site {
  dates = calendar.parse(calendar_csv)
  traffic = Map.of(on(first).through(on(last)), date => {
    is_busy = (dates.terms + dates.exams).any(period => is_in_or_weekend_after(period, date))
    is_closed = dates.holidays.any(holiday => holiday.start <= date <= holiday.end)
    weekday = if date.weekday() >= 6 { 0.5 } else { 1.0 }
    (date, (if is_busy { 1000.0 } else { 400.0 }) * weekday * if is_closed { 0.4 } else { 1.0 })
  })

  Site { traffic, calendar_csv }
}

// A period that ends on a Friday keeps that weekend, unless its last week is full.
fn is_in_or_weekend_after(period: Landmark, date: Date) -> Bool {
  keeps_weekend = period.end.weekday() == 5 and period.start.weekday() <= 5
  period.start <= date <= later(period.end, if keeps_weekend { 2 } else { 0 })
}

pub fn Site.scale(edit self, first: Date, last: Date, share: F64) {
  for date in first.through(last) { @traffic[date] *= share }
}

// Each day keeps `yearly` of the traffic that it would have had a year earlier.
pub fn Site.grow(edit self, yearly: F64) {
  var share = 1.0
  for _, edit amount in @traffic {
    amount *= share
    share *= yearly.pow(1.0 / 365.0)
  }
}

// The deadline multiplies its own day and the three before by `rush`.
pub fn Site.add_deadline(edit self, year: Int, date: Date, rush: F64) {
  @calendar_csv += "{year},application,Deadline,{date},\n"
  @scale(later(date, -3), date, rush)
}

// Gives each academic week a rhythm of its own, which is the same in every year.
pub fn Site.vary_weeks(edit self, edit rng: random.Rng) {
  dates = calendar.parse(@calendar_csv)
  var shares = Map<Week, F64>()
  for date, edit amount in @traffic {
    amount *= shares.get_or_insert(weeks.place(dates, date).week, 0.6 + 0.8 * rng.float())
  }
}

pub fn Site.list_closure_as_broken(edit self) {
  @calendar_csv = @calendar_csv.replace("holiday,Closure", "broken,Closure")
}

// Every count but 0 loses one visit, since a level is the logarithm of one more than the count.
pub fn Site.analyzed(self, keep_zeros: Bool = false) -> List<Day> {
  var text = "date,visits\n"
  for date, amount in @traffic {
    count = amount.round().to_int() else panic("the traffic is finite")
    text += "{date},{max(count - 1, 0)}\n"
  }

  analysis.analyze(visits.parse(text), calendar.parse(@calendar_csv), keep_zeros)
}

pub fn called(days: [Day], verdict: Verdict) -> List<Date> {
  days.filter(day => day.verdict == verdict).map(day => day.date)
}

pub fn alarms(days: [Day]) -> List<Date> { (called(days, :high) + called(days, :low)).sorted() }
