// A made-up site with no growth and no noise, on real dates. Its winter closure keeps its dates, so
// it falls on other weekdays and in other academic weeks each year.
import time { Date }
import ./analysis { Day }
import ./calendar { Landmark }
import ./helpers { on }
import ./surprises { Verdict }
import ./visits

const header = "year,kind,name,start,end\n"

// Returns the first Monday from a date on.
fn monday(from: Str) -> Date { later(on(from), (1 - on(from).weekday()).floor_mod(7)) }

pub fn later(date: Date, days: Int) -> Date { Date.from_day_number(date.day_number() + days) }

fn closure_row(year: Int) -> Text { "{year},holiday,Closure,{year}-12-24,{year + 1}-01-01\n" }

// Fall starts on the fourth Monday of August, and Spring on the day after the third of January.
pub fn semesters(first_year: Int, years: Int) -> Text {
  var text: Text = header
  for year in first_year..first_year + years {
    (fall, spring) = (monday("{year}-08-22"), later(monday("{year + 1}-01-15"), 1))
    text += "{year},term,Fall,{fall},{later(fall, 111)}\n"
    text += "{year},term,Spring,{spring},{later(spring, 110)}\n"
    text += closure_row(year)
  }

  text
}

pub type Site { traffic: Map<Date, F64>, calendar_csv: Text }

// A weekday has 1,000 visits in term or exams and 400 out of them, and a Saturday or Sunday has
// half of that. A holiday keeps 40%.
pub fn Site.new(take calendar_csv: Text, first: Str, last: Str) -> Site {
  dates = calendar.parse(calendar_csv)
  traffic = Map.of(on(first).through(on(last)), date => {
    is_busy = (dates.terms + dates.exams).any(period => is_in_or_weekend_after(period, date))
    is_closed = dates.holidays.any(holiday => holiday.start <= date <= holiday.end)
    weekday = if date.weekday() >= 6 { 0.5 } else { 1.0 }
    (date, (if is_busy { 1000.0 } else { 400.0 }) * weekday * if is_closed { 0.4 } else { 1.0 })
  })

  Site { traffic, calendar_csv }
}

fn is_in_or_weekend_after(period: Landmark, date: Date) -> Bool {
  period.start <= date <= later(period.end, if date.weekday() >= 6 { 2 } else { 0 })
}

pub fn Site.scale(edit self, first: Date, last: Date, share: F64) {
  for date in first.through(last) { @traffic[date] *= share }
}

// The deadline multiplies its own day and the three before by `rush`.
pub fn Site.add_deadline(edit self, year: Int, date: Date, rush: F64) {
  @calendar_csv += "{year},application,Deadline,{date},\n"
  @scale(later(date, -3), date, rush)
}

pub fn Site.list_closure_as_broken(edit self) {
  @calendar_csv = @calendar_csv.replace("holiday,Closure", "broken,Closure")
}

// Every count loses one visit, since a level is the logarithm of one more than the count.
pub fn Site.analyzed(self) -> List<Day> {
  var text = "date,visits\n"
  for date, amount in @traffic {
    text += "{date},{(amount.round().to_int() else panic("the traffic is finite")) - 1}\n"
  }

  analysis.analyze(visits.parse(text), calendar.parse(@calendar_csv), false)
}

pub fn called(days: [Day], verdict: Verdict) -> List<Date> {
  days.filter(day => day.verdict == verdict).map(day => day.date)
}

pub fn alarms(days: [Day]) -> List<Date> { (called(days, :high) + called(days, :low)).sorted() }
