// A made-up site with no growth and no noise. A test changes it in a known way, and so knows the
// exact answer. Its traffic is worked out from the calendar's rows, and not by the program's own
// alignment.
import random
import time { Date }
import ./analysis { Day, History }
import ./calendar { Landmark }
import ./helpers { calendar_row, from_to, later, on, stretch }
import ./visits
import ./weeks { Week }

// The days after which `two_terms` repeats.
pub const year_days = 364

pub const first_day = on("2021-08-02")

pub type Site { traffic: Map<Date, F64>, calendar_csv: Text }

// A site that has `two_terms`, and is tracked for whole years from `first_day`.
pub fn Site.new(years: Int = 4) -> Site {
  Site.with_calendar(
    two_terms(years + 1),
    "{first_day}",
    "{later(first_day, years * year_days - 1)}",
  )
}

// A weekday has 1,000 visits in term or exams and 400 out of them, and a Saturday or Sunday has
// half of that. A holiday keeps 40%.
pub fn Site.with_calendar(take calendar_csv: Text, first: Str, last: Str) -> Site {
  dates = calendar.parse(calendar_csv)
  periods = dates.terms + dates.exams
  traffic = Map.of(from_to(first, last), date => {
    is_busy = periods.any(period => is_in_or_weekend_after(period, date))
    is_closed = dates.holidays.any(holiday => holiday.start <= date <= holiday.end)
    weekday = if date.weekday() >= 6 { 0.5 } else { 1.0 }
    (date, (if is_busy { 1000.0 } else { 400.0 }) * weekday * if is_closed { 0.4 } else { 1.0 })
  })

  Site { traffic, calendar_csv }
}

// A period that ends on a Friday keeps that weekend, unless its last week is full.
fn is_in_or_weekend_after(period: Landmark, date: Date) -> Bool {
  keeps_weekend = period.end.weekday() == 5 and period.start.weekday() <= 5
  period.start <= date <= later(period.end, if keeps_weekend { 2 } else { 0 })
}

pub fn Site.dates(self) -> List<Date> { @traffic.keys() }

pub fn Site.scale(edit self, dates: [Date], share: F64) {
  for date in dates { @traffic[date] *= share }
}

pub fn Site.set_visits(edit self, dates: [Date], count: Int) {
  for date in dates { @traffic[date] = F64(count + 1) }
}

// Each day keeps `yearly` of the traffic that it would have had a year earlier.
pub fn Site.grow(edit self, yearly: F64) {
  var share = 1.0
  for _, edit amount in @traffic {
    amount *= share
    share *= yearly.pow(1.0 / 365.0)
  }
}

// Gives each academic week a rhythm of its own, which is the same in every year.
pub fn Site.vary_weeks(edit self, edit rng: random.Rng) {
  dates = calendar.parse(@calendar_csv)
  var shares = Map<Week, F64>()
  for date, edit amount in @traffic {
    amount *= shares.get_or_insert(weeks.place(dates, date).week, 0.6 + 0.8 * rng.float())
  }
}

// Adds one row for some consecutive dates, in the year that began in the August before them.
fn Site.list(edit self, kind_and_name: Str, dates: [Date]) {
  start = dates[0]
  academic_year = if start.month >= 8 { Int(start.year) } else { start.year - 1 }
  @calendar_csv += calendar_row("{academic_year},{kind_and_name}", start, dates.size)
}

// This has no effect on the traffic.
pub fn Site.list_application(edit self, name: Str, dates: [Date]) {
  for date in dates { @list("application,{name}", [date]) }
}

// Admissions triples its own day, and doubles the two before.
pub fn Site.add_admissions(edit self, dates: [Date]) {
  @list_application("Admissions", dates)
  for date in dates {
    @scale([date], 3.0)
    @scale(stretch(later(date, -2), 2), 2.0)
  }
}

// The deadline multiplies its own day and the three before by `rush`.
pub fn Site.add_deadline(edit self, date: Date, rush: F64) {
  @list_application("Deadline", [date])
  @scale(stretch(later(date, -3), 4), rush)
}

// Finals have 1,200 visits on every day, even at the weekend.
pub fn Site.add_finals(edit self, dates: [Date]) {
  @list("exam,Finals", dates)
  for date in dates { @traffic[date] = 1200.0 }
}

// This has no effect on the traffic.
pub fn Site.list_holiday(edit self, name: Str, dates: [Date]) { @list("holiday,{name}", dates) }

// A holiday of one day in each of some years, which keeps a share of the traffic.
pub fn Site.add_holiday(edit self, name: Str, dates: [Date], share: F64) {
  for date in dates { @list_holiday(name, [date]) }
  @scale(dates, share)
}

// This closure keeps 40% on a weekday, and 80% at the weekend.
pub fn Site.add_closure(edit self, dates: [Date]) {
  @list_holiday("Closure", dates)
  for date in dates {
    @scale([date], if date.weekday() <= 5 { 0.4 } else { 0.8 })
  }
}

pub fn Site.add_outage(edit self, dates: [Date]) { @list("broken,", dates) }

pub fn Site.list_closure_as_broken(edit self) {
  @calendar_csv = @calendar_csv.replace("holiday,Closure", "broken,Closure")
}

// Every count but 0 loses one visit, since a level is the logarithm of one more than the count.
pub fn Site.history(self, keep_zeros: Bool = false) -> History {
  var text = "date,visits\n"
  for date, amount in @traffic {
    count = amount.round().to_int() else panic("the traffic is finite")
    text += "{date},{max(count - 1, 0)}\n"
  }

  analysis.analyze(visits.parse(text), calendar.parse(@calendar_csv), keep_zeros)
}

pub fn Site.analyzed(self) -> List<Day> { @history().days }

// Returns a date for each of four years of `two_terms`, of which only the last has moved.
pub fn moved(first: Str, last: Str) -> List<Date> { each_year(on(first), 3) + [on(last)] }

// Returns the same day of each of some years of `two_terms`.
pub fn each_year(first: Date, years: Int) -> List<Date> {
  List.filled_by(years, number => later(first, number * year_days))
}

const header = "year,kind,name,start,end\n"

// Returns the first Monday from a date on.
fn monday(from: Str) -> Date { later(on(from), (1 - on(from).weekday()).floor_mod(7)) }

// The Closure keeps its dates, so it falls on other weekdays and in other academic weeks each year.
fn closure_row(year: Int) -> Text { "{year},holiday,Closure,{year}-12-24,{year + 1}-01-01\n" }

// Fall starts on the fourth Monday of August, and Spring on the day after the third of January.
pub fn semesters(first_year: Int, years: Int) -> Text {
  var text: Text = header
  for year in first_year..first_year + years {
    (fall, spring) = (monday("{year}-08-22"), later(monday("{year + 1}-01-15"), 1))
    text += "{year},term,Fall,{fall},{later(fall, 111)}\n"
    text += "{year},term,Spring,{spring},{later(spring, 110)}\n"
    text += closure_row(year)
  }

  text
}

// Two terms of 11 weeks in each year from 2021/22, with no closure.
pub fn two_terms(years: Int) -> Text {
  var text: Text = header
  for number in 0..years {
    for (name, first_start) in [("Autumn", "2021-09-27"), ("Spring", "2022-01-10")] {
      start = later(on(first_start), year_days * number)
      text += "{2021 + number},term,{name},{start},{later(start, 74)}\n"
    }
  }

  text
}

// The terms, exams and Closure of examples/calendar.csv.
pub fn three_terms() -> Text {
  rows = """
    2022,term,Autumn,2022-09-26,2022-12-09
    2022,term,Spring,2023-01-16,2023-03-24
    2022,term,Summer,2023-04-24,2023-05-19
    2022,exam,Finals,2023-05-22,2023-06-09
    2023,term,Autumn,2023-10-02,2023-12-15
    2023,term,Spring,2024-01-08,2024-03-15
    2023,term,Summer,2024-04-15,2024-05-10
    2023,exam,Finals,2024-05-13,2024-05-31
    2024,term,Autumn,2024-09-30,2024-12-13
    2024,term,Spring,2025-01-20,2025-03-28
    2024,term,Summer,2025-04-28,2025-05-23
    2024,exam,Finals,2025-05-26,2025-06-13
    2025,term,Autumn,2025-09-22,2025-12-05
    2025,term,Spring,2026-01-05,2026-03-13
    2025,term,Summer,2026-04-13,2026-05-08
    2025,exam,Finals,2026-05-11,2026-05-29
    2026,term,Autumn,2026-09-28,2026-12-11

    """
  "{header}{rows}" + List.filled_by(4, number => closure_row(2022 + number)).join("")
}
