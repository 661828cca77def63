// A made-up site with no growth and no noise, whose terms repeat every 364 days. A test changes it
// in a known way, and so knows the exact answer.
import time { Date }
import ./analysis { Day }
import ./calendar
import ./helpers { on }
import ./ranges { DateRange }
import ./surprises { Verdict }
import ./visits

pub const year = 364

// Days are counted from Monday 2 August 2021.
pub fn position(text: Str) -> Int { time.days_between(date(0), on(text)) }

pub fn date(at: Int) -> Date { helpers.day(at - year) }

pub fn stretch(first: Int, days: Int) -> List<Int> {
  List.filled_by(days, offset => first + offset)
}

pub fn positions(first: Str, last: Str) -> List<Int> {
  stretch(position(first), position(last) - position(first) + 1)
}

pub fn span(first: Int, last: Int) -> DateRange { DateRange { from: date(first), to: date(last) } }

pub const autumn = 56
pub const spring = 161

pub type Site { traffic: List<F64>, calendar_csv: Text }

// A weekday has 1,000 visits in term and 400 out of it, and a Saturday or Sunday has half of that.
pub fn Site.new(years: Int = 4) -> Site {
  var calendar_csv = "year,kind,name,start,end\n"
  for number in 0..=years {
    for (name, start) in [("Autumn", autumn + number * year), ("Spring", spring + number * year)] {
      calendar_csv += "Y{number},term,{name},{date(start)},{date(start + 74)}\n"
    }
  }

  traffic = List.filled_by(years * year, at => {
    is_term = [autumn, spring].any(start => start <= at % year < start + 77)
    (if is_term { 1000.0 } else { 400.0 }) * if at % 7 >= 5 { 0.5 } else { 1.0 }
  })

  Site { traffic, calendar_csv }
}

pub fn Site.scale(edit self, days: [Int], share: F64) {
  for at in days { @traffic[at] *= share }
}

// Returns a date for each of four years, of which only the last has moved.
pub fn moved(first: Str, last: Str) -> List<Int> {
  List.filled_by(3, number => position(first) + number * year) + [position(last)]
}

// Admissions triples its own day, and doubles the two before.
pub fn Site.add_admissions(edit self, dates: [Int]) {
  @add_application("Admissions", dates)
  for at in dates {
    @scale([at], 3.0)
    @scale([at - 2, at - 1], 2.0)
  }
}

// This has no effect on the traffic.
pub fn Site.add_application(edit self, name: Str, dates: [Int]) {
  for number, at in dates {
    @calendar_csv += "Y{number},application,{name},{date(at)},\n"
  }
}

// Finals have 1,200 visits on every day, even at the weekend.
pub fn Site.add_finals(edit self, days: [Int]) {
  @calendar_csv += "Y{days[0] / year},exam,Finals,{date(days[0])},{date(days[days.size - 1])}\n"
  for at in days { @traffic[at] = 1200.0 }
}

// This has no effect on the traffic.
pub fn Site.list_holiday(edit self, name: Str, days: [Int]) {
  @calendar_csv += "Y{days[0] / year},holiday,{name},{date(days[0])},{date(days[days.size - 1])}\n"
}

// A holiday of one day in each of some years, which keeps a share of the traffic.
pub fn Site.add_holiday(edit self, name: Str, dates: [Int], share: F64) {
  for at in dates { @list_holiday(name, [at]) }
  @scale(dates, share)
}

// Closure keeps 40% on a weekday, and 80% at the weekend.
pub fn Site.add_closure(edit self, days: [Int]) {
  @list_holiday("Closure", days)
  for at in days {
    @scale([at], if at % 7 < 5 { 0.4 } else { 0.8 })
  }
}

pub fn Site.add_outage(edit self, days: [Int]) {
  @calendar_csv += ",broken,,{date(days[0])},{date(days[days.size - 1])}\n"
}

pub fn Site.set_visits(edit self, days: [Int], count: Int) {
  for at in days { @traffic[at] = F64(count + 1) }
}

// Every count but 0 loses one visit, since a level is the logarithm of one more than the count.
pub fn Site.analyzed(self) -> List<Day> {
  var text = "date,visits\n"
  for at, amount in @traffic {
    count = amount.round().to_int() else panic("the traffic is finite")
    text += "{date(at)},{max(count - 1, 0)}\n"
  }

  analysis.analyze(visits.parse(text), calendar.parse(@calendar_csv), false)
}

pub fn called(days: [Day], verdict: Verdict) -> List<Int> {
  stretch(0, days.size).filter(at => days[at].verdict == verdict)
}

pub fn alarms(days: [Day]) -> List<Int> { (called(days, :high) + called(days, :low)).sorted() }
