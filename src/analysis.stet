// Puts the steps together: aligns the days, fits the tracked ones, then splits and judges each.
import time { Date }
import ./calendar { Calendar }
import ./parts { Parts }
import ./polish { Observation }
import ./sheet { InputError }
import ./surprises { Evidence, Verdict }
import ./tracking { Reading }
import ./visits { VisitLog }
import ./weeks { ApplicationDay, Place, Week }

// `parts` is none if tracking was broken that day.
pub type Day {
  pub readonly date: Date,
  pub readonly place: Place,
  pub readonly parts: Parts?,
  pub readonly verdict: Verdict,
}
  claim (@verdict == :broken) == (@parts is none)

  // Nobody is alarmed by a day that its trend, term week and weekday explain to within 8 visits.
  claim if @parts is some(day) {
    (@verdict != :high or day.visits > day.trend + day.term + day.weekday + 8)
      and (@verdict != :low or day.visits < day.trend + day.term + day.weekday - 8)
  }

// Some day was tracked, and the calendar reaches the first day, the last and each tracked one.
pub spec fn can_be_analyzed(readings: [Reading], dates: Calendar) -> Bool {
  readings.any(reading => reading.visits is not none) and every at in 0..readings.size {
    (readings[at].visits is none and 0 < at < readings.size - 1)
      or not weeks.place(dates, readings[at].date).week.is_off_calendar()
  }
}

pub fn analyze(log: VisitLog, dates: Calendar, keep_zeros: Bool) -> List<Day> {
  // No day is left out or repeated, and none that has a count falls outside the answer.
  claim if succeeds { result.map(day => day.date) == log.first.through(log.last) }
  claim if succeeds {
    every date, _ in log.counts {
      any day in result { day.date == date }
    }
  }

  claim succeeds == can_be_analyzed(tracking.readings(log, dates.outages, keep_zeros), dates)

  // Just the broken days are blank, and the others keep their counts.
  claim if succeeds {
    every day in result {
      if tracking.is_broken(log, dates.outages, keep_zeros, day.date) {
        day.parts is none
      } else {
        day.parts?.visits == log.counts.get(day.date)
      }
    }
  }

  split_days(tracking.readings(log, dates.outages, keep_zeros), dates)
}

// What the counter said on broken days changes nothing in the answer, or in a refusal. It doesn't
// even matter whether such a day was missing, blank, 0 or in an outage.
pub proof fn broken_counts_change_nothing(
  a: VisitLog,
  b: VisitLog,
  dates: Calendar,
  keep_zeros: Bool,
) {
  require a.first == b.first and a.last == b.last
  require every date: Date {
    a.counts.get(date) == b.counts.get(date)
      or (tracking.is_broken(a, dates.outages, keep_zeros, date)
        and tracking.is_broken(b, dates.outages, keep_zeros, date))
  }

  claim if outcome(a, dates, keep_zeros) returns for_a {
    if outcome(b, dates, keep_zeros) returns for_b { for_a == for_b }
  }

  spec of_a = tracking.readings(a, dates.outages, keep_zeros)
  spec of_b = tracking.readings(b, dates.outages, keep_zeros)
  prove of_a.size == of_b.size
  prove every at in 0..of_a.size { of_a[at].date == of_b[at].date }
  prove every at in 0..of_a.size { of_a[at].visits == of_b[at].visits }
  prove identical(of_a, of_b)
}

type Outcome = answered(List<Day>) | refused(InputError)

fn outcome(log: VisitLog, dates: Calendar, keep_zeros: Bool) -> Outcome {
  :answered(analyze(log, dates, keep_zeros) catch e { return :refused(e) })
}

fn split_days(readings: [Reading], dates: Calendar) -> List<Day> {
  // Every day keeps its date and its count, and is blank just if it has no count.
  claim if succeeds {
    result.size == readings.size and every at in 0..readings.size {
      result[at].date == readings[at].date and result[at].parts?.visits == readings[at].visits
    }
  }

  claim succeeds == can_be_analyzed(readings, dates)

  refuse_off_calendar(readings, dates)
  places = readings.map(reading => weeks.place(dates, reading.date))
  observed = observe(readings, places)
  levels = polish.fit(observed)
  spread = polish.spread(levels)
  evidence = gather_evidence(observed)

  var days = List<Day>(), tracked = 0
  for at, reading in readings {
    (date, place) = (reading.date, places[at])
    if reading.visits is some(count) {
      split = parts.split(count, levels[tracked])
      verdict = surprises.judge(split, evidence[tracked], spread)
      days.push(Day { date, place, parts: split, verdict })
      tracked += 1
    } else {
      days.push(Day { date, place, parts: none, verdict: :broken })
    }
  }

  days
}

// The ends are checked even if they're blank, since a mistyped year would stretch the timeline.
fn refuse_off_calendar(readings: [Reading], dates: Calendar) {
  for at, reading in readings {
    if reading.visits is none and 0 < at < readings.size - 1 { continue }
    if weeks.place(dates, reading.date).week.is_off_calendar() {
      fail InputError { message: "the calendar has no term within half a year of {reading.date}" }
    }
  }
}

fn observe(readings: [Reading], places: [Place]) -> List<Observation> {
  claim succeeds == any reading in readings { reading.visits is not none }

  var observed = List<Observation>()
  for at, reading in readings {
    count = reading.visits else continue
    observed.push(Observation { day: reading.date.day_number(), place: places[at], visits: count })
  }

  if observed.is_empty() {
    fail InputError { message: "tracking was broken on every day" }
  }

  observed
}

fn gather_evidence(observed: [Observation]) -> List<Evidence> {
  var by_week = Map<Week, Int>(), by_weekday = Map<Int, Int>()
  var by_application_day = Map<ApplicationDay, Int>()
  for seen in observed {
    by_week.increment(seen.place.week)
    by_weekday.increment(seen.place.weekday)
    if seen.place.application is some(near) { by_application_day.increment(near) }
  }

  deciding_years = polish.deciding_years(observed)
  observed.map(seen => {
    Evidence {
      same_week: by_week[seen.place.week],
      same_weekday: by_weekday[seen.place.weekday],
      same_application_day: seen.place.application.map(near => by_application_day[near]),
      year_decides_week: deciding_years.get(seen.place.week) == seen.place.year,
    }
  })
}
