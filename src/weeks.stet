// Aligns the years, by naming each day after the landmarks around it and not after its date.
import time { Date }
import unicode
import ./calendar { Calendar, Landmark }

pub table Season | title: Str {
  term           | "Term"
  exams          | "Exams"
  vacation       | "Vacation"
}

// How a week stands to the landmark that it's counted from.
pub table Phase | season: Season {
  before        | :vacation
  in_term       | :term
  in_exams      | :exams
  after         | :vacation
}

// An academic week is the same in every year. Weeks before a landmark are counted backward.
pub data Week { landmark: Text, phase: Phase, number: Int }

// `offset` is the number of days since the application date, so it's negative in the run-up.
pub data ApplicationDay { name: Text, offset: Int }

// How a day stands to every application date that covers it. Only days that stand alike can be
// expected to be as busy.
pub type Rush = List<ApplicationDay>

// `year` is the one in the holiday's own row, since an academic year may begin during it.
pub data Holiday { year: Text, name: Text }

// `day_in_week` is counted as the week is, so it's 0 on the first day of term and on its eve.
pub data Place {
  year: Text,
  week: Week,
  day_in_week: Int,
  weekday: Int,
  application: ApplicationDay?,  // The nearest date, which the day is named after.
  rush: Rush?,
  holiday: Holiday?,  // A day that has none is called ordinary.
}

const run_up_days = 7
const aftermath_days = 2

// No vacation lasts more than a year, and each is counted from its nearer end.
const max_vacation_week = 27

pub fn place(dates: Calendar, date: Date) -> Place {
  claim result.weekday == date.weekday()

  // A day's week is counted from the start of its own exams or term, wherever those have moved.
  claim every exam in dates.exams {
    if exam.start <= date <= exam.end {
      result.is_counted_from(exam, :in_exams, time.days_between(exam.start, date))
    }
  }

  claim every term in dates.terms {
    if term.start <= date <= term.end and result.week.phase != :in_exams {
      result.is_counted_from(term, :in_term, time.days_between(term.start, date))
    }
  }

  // Only the weekend after a term or exams can be counted with them.
  claim if result.week.phase == :in_exams { dates.exams.any(exam => could_be_in(exam, date)) }
  claim if result.week.phase == :in_term { dates.terms.any(term => could_be_in(term, date)) }

  // A rush is counted from its application date, wherever that has moved.
  claim (result.application is not none)
    == dates.applications.any(each => -7 <= time.days_between(each.start, date) <= 2)
  claim if result.application is some(near) { near.covers(date, dates) }

  // Its rush counts every date that covers it, and no other.
  claim (result.rush is none) == (result.application is none)
  claim every each in dates.applications {
    offset = time.days_between(each.start, date)
    if -7 <= offset <= 2 {
      result.rush is some(rush)
        and rush.any(near => near.name == each.name and near.offset == offset)
    }
  }

  claim if result.rush is some(rush) {
    every near in rush { near.covers(date, dates) }
  }

  claim (result.holiday is none) == is_ordinary(dates, date)
  claim result.holiday == find_holiday(dates, date)

  (year, week, day_in_week) = find_week(dates, date)
  Place {
    year,
    week,
    day_in_week,
    weekday: date.weekday(),
    application: find_application(dates, date),
    rush: find_rush(dates, date),
    holiday: find_holiday(dates, date),
  }
}

pub spec fn Place.is_counted_from(self, period: Landmark, phase: Phase, days: Int) -> Bool {
  @year == period.year
    and @week.landmark == period.name
    and @week.phase == phase
    and days >= 0
    and @week.number == days / 7 + 1
    and @day_in_week == days % 7
}

pub spec fn ApplicationDay.covers(self, date: Date, dates: Calendar) -> Bool {
  -7 <= @offset <= 2
    and dates.applications.any(
      each => each.name == @name and time.days_between(each.start, date) == @offset
    )
}

pub spec fn is_ordinary(dates: Calendar, date: Date) -> Bool {
  not dates.holidays.any(holiday => holiday.start <= date <= holiday.end)
}

pub spec fn could_be_in(period: Landmark, date: Date) -> Bool {
  period.start <= date
    and (date <= period.end or (date.weekday() >= 6 and time.days_between(period.end, date) <= 2))
}

pub spec fn Place.is_like(self, other: Place) -> Bool {
  @week == other.week and @weekday == other.weekday
}

// Returns the weekday of a Saturday or a Sunday that's counted in exams.
pub fn Place.exam_weekend_day(self) -> Int? {
  if @week.phase == :in_exams and @weekday >= 6 { @weekday } else { none }
}

pub fn Place.title(self) -> Text {
  var title = @week.title()
  if @application is some(near) { title += ", {near.title()}" }
  if @holiday is some(holiday) { title += ", {holiday.name}" }
  title
}

pub fn Week.title(self) -> Text {
  match @phase {
    :in_term | :in_exams => "{@landmark} week {@number}"
    :before => "{@number.with_noun("week")} before {@landmark}"
    :after => "{@number.with_noun("week")} after {@landmark}"
  }
}

// Whether this week is so far from any term that the calendar must be missing a year.
pub fn Week.is_off_calendar(self) -> Bool {
  @phase.season == :vacation and @number > max_vacation_week
}

pub fn ApplicationDay.title(self) -> Text {
  if @offset == 0 { return @name }
  "{@offset.abs().with_noun("day")} {if @offset < 0 { "before" } else { "after" }} {@name}"
}

// Returns the academic year, the week and the day in it. Exams come first, since they may fall in a
// term.
fn find_week(dates: Calendar, date: Date) -> (Text, Week, Int) {
  week_during(dates.exams, :in_exams, date)
    else week_during(dates.terms, :in_term, date)
    else vacation_week(dates, date)
}

fn week_during(periods: [Landmark], phase: Phase, date: Date) -> (Text, Week, Int)? {
  period = try periods.get(count_started(periods, date) - 1)
  if date > last_day(period) { return none }
  week_of(period, phase, time.days_between(period.start, date))
}

// A vacation's length varies, so its second half is counted back from the term or the exams that
// end it.
fn vacation_week(dates: Calendar, date: Date) -> (Text, Week, Int) {
  var ended = List<Landmark>(), ahead = List<Landmark>()
  for periods in [dates.terms[..], dates.exams[..]] {
    started = count_started(periods, date)
    ended.extend(periods[..started].last_items(1))
    ahead.extend(periods[started..].first_items(1))
  }

  next = ahead.min_by(period => period.start)
  previous = ended.max_by(period => last_day(period))
    else return week_before(next else panic("a calendar has a term"), date)
  if next is some(period) {
    vacation_days = time.days_between(last_day(previous), period.start) - 1
    if time.days_between(date, period.start) <= days_counted_back(vacation_days) {
      return week_before(period, date)
    }
  }

  week_of(previous, :after, time.days_between(last_day(previous), date) - 1)
}

// These are whole weeks where there's room, so that any extra days fall in the quiet middle.
fn days_counted_back(vacation_days: Int) -> Int {
  if vacation_days <= 7 { return 0 }
  if vacation_days < 14 { vacation_days / 2 } else { vacation_days / 14 * 7 }
}

fn count_started(landmarks: [Landmark], date: Date) -> Int {
  landmarks.partition_point(landmark => landmark.start <= date)
}

fn week_before(period: Landmark, date: Date) -> (Text, Week, Int) {
  week_of(period, :before, time.days_between(date, period.start) - 1)
}

fn week_of(landmark: Landmark, phase: Phase, days_counted: Int) -> (Text, Week, Int) {
  week = Week { landmark: landmark.name, phase, number: days_counted / 7 + 1 }
  (landmark.year, week, days_counted % 7)
}

// A term or an exam period keeps the weekend that follows it, as far as its last week has room.
fn last_day(period: Landmark) -> Date {
  claim result == period.end
    or (result.weekday() == 6 and time.days_between(period.end, result) == 1)
    or (result.weekday() == 7 and 1 <= time.days_between(period.end, result) <= 2)

  var last = period.end
  while last.plus_days(1) is some(next)
      and is_weekend(next)
      and time.days_between(period.start, next) % 7 != 0 {
    last = next
  }

  last
}

fn is_weekend(date: Date) -> Bool { date.weekday() >= 6 }

// A day that's near two application dates belongs to the nearer, or in a tie to the one ahead.
fn find_application(dates: Calendar, date: Date) -> ApplicationDay? {
  passed = count_started(dates.applications, date)
  var nearest: ApplicationDay? = none
  for at in [passed, passed - 1] {
    landmark = dates.applications.get(at) else continue
    offset = time.days_between(landmark.start, date)
    if offset < -run_up_days or offset > aftermath_days { continue }
    if nearest is some(other) and other.offset.abs() <= offset.abs() { continue }
    nearest = ApplicationDay { name: landmark.name, offset }
  }

  nearest
}

fn find_rush(dates: Calendar, date: Date) -> Rush? {
  listed = dates.applications[..]
  first = listed.partition_point(each => time.days_between(each.start, date) > aftermath_days)
  end = listed.partition_point(each => time.days_between(each.start, date) >= -run_up_days)
  if first == end { return none }
  listed[first..end].map(each => ApplicationDay {
    name: each.name,
    offset: time.days_between(each.start, date),
  })
}

// A day in two holidays belongs to the shorter, or in a tie to the first by name.
pub fn find_holiday(dates: Calendar, date: Date) -> Holiday? {
  claim (result is none) == is_ordinary(dates, date)
  claim if result is some(found) {
    any chosen in dates.holidays {
      chosen.year == found.year
        and chosen.name == found.name
        and chosen.start <= date <= chosen.end
        and every other in dates.holidays {
          if other.start <= date <= other.end {
            time.days_between(chosen.start, chosen.end) <= time.days_between(other.start, other.end)
          }
        }
    }
  }

  covering = dates.holidays.filter(each => each.start <= date <= each.end)
  chosen = try covering.min_by(
    each => (time.days_between(each.start, each.end), unicode.name_key(each.name))
  )
  Holiday { year: chosen.year, name: chosen.name }
}
