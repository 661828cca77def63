// The way from the visits and the calendar to each day's parts and verdict:
// 1. Broken days and holidays are blanked.
// 2. The days that are left are fitted and judged, and the blank ones are put back among them.
// 3. The tracked holidays are filled in, from the baseline that the fitted days show.
part analysis/guarantees, proofs/analysis

import time { Date }
import ./baseline { Baseline, gives_like_days_the_same }
import ./calendar { Calendar }
import ./evidence { Tally }
import ./holidays { Estimate, Shares }
import ./levels { Levels, rhythms_agree }
import ./observations { Observation }
import ./parts { Parts }
import ./polish { Fit }
import ./sheet { InputError }
import ./surprises { Verdict }
import ./tracking { Reading }
import ./visits { VisitLog }
import ./weeks { Place }

// `levels` and `parts` are none if tracking was broken that day.
pub type Day {
  pub readonly date: Date,
  pub readonly place: Place,
  pub readonly levels: Levels?,
  pub readonly parts: Parts?,
  pub readonly verdict: Verdict,
  pub readonly is_step: Bool = false,  // This is the first tracked day of a lasting change.
}
  claim (@verdict == :broken) == (@parts is none) and (@levels is none) == (@parts is none)
  claim not @is_step or (@parts is not none and @place.holiday is none)
  claim if @parts is some(day) { @place.holiday is not none or day.holiday == 0 }
  claim if @parts is some(day) and @levels is some(fitted) { day.come_from(fitted) }

  // Nobody is alarmed by a day that its trend, term week, weekday and holiday explain to within 8
  // visits.
  claim if @parts is some(day) {
    (@verdict != :high or day.visits > day.trend + day.term + day.weekday + day.holiday + 8)
      and (@verdict != :low or day.visits < day.trend + day.term + day.weekday + day.holiday - 8)
  }

// Only these days shape the trend and the rhythms.
pub fn Day.is_fitted(self) -> Bool { @parts is not none and @place.holiday is none }

// Every day from the first to the last, and what the reports need to know about them as a whole.
pub type History {
  pub readonly days: List<Day>,
  pub readonly tally: Tally,
  pub readonly is_growth_measured: Bool,
  pub readonly calendar_end: Date,
}

pub fn analyze(log: VisitLog, dates: Calendar, keep_zeros: Bool) -> History {
  // No day is left out or repeated, and none that has a count falls outside the answer.
  claim if succeeds {
    result.days.map(day => day.date) == log.first.through(log.last)
  }

  claim if succeeds {
    every date, _ in log.counts {
      any day in result.days { day.date == date }
    }
  }

  claim succeeds == can_be_analyzed(tracking.readings(log, dates.outages, keep_zeros), dates)

  // Just the broken days are blank, and the others keep their counts.
  claim if succeeds {
    every day in result.days {
      if tracking.is_broken(log, dates.outages, keep_zeros, day.date) {
        day.parts is none
      } else {
        day.parts?.visits == log.counts.get(day.date)
      }
    }
  }

  claim if succeeds { have_their_own_rhythms(result.days, dates) }
  claim if succeeds { no_alarm_is_yearly(result.days) }

  analyze_readings(tracking.readings(log, dates.outages, keep_zeros), dates)
}

// This never sees a broken day's count.
fn analyze_readings(readings: [Reading], dates: Calendar) -> History {
  claim succeeds == can_be_analyzed(readings, dates)
  claim if succeeds {
    stand_for(result.days, readings) and have_their_own_rhythms(result.days, dates)
  }

  claim if succeeds { no_alarm_is_yearly(result.days) }
  claim if succeeds {
    every at in 0..result.days.size {
      result.days[at] == analyze_ordinary_days(as_if_broken(readings, dates), dates).days[at]
        or not weeks.is_ordinary(dates, readings[at].date)
    }
  }

  refuse_off_calendar(readings, dates)
  if readings.all(reading => reading.visits is none) {
    fail InputError { message: "tracking was broken on every day" }
  }

  without_holidays = blank_holidays(readings, dates)
  if without_holidays.all(reading => reading.visits is none) {
    fail InputError {
      message: "only holidays were tracked, so there's no ordinary day to compare them with",
    }
  }

  ordinary = analyze_ordinary_days(without_holidays, dates)
  History {
    days: fill_in_holidays(ordinary, readings, dates),
    tally: ordinary.baseline.tally,
    is_growth_measured: ordinary.baseline.is_growth_measured,
    calendar_end: dates.end(),
  }
}

// The ends are checked even if they're blank, since a mistyped year would stretch the timeline.
fn refuse_off_calendar(readings: [Reading], dates: Calendar) {
  for at, reading in readings {
    if reading.visits is none and 0 < at < readings.size - 1 { continue }
    if weeks.place(dates, reading.date).week.is_off_calendar() {
      fail InputError { message: "the calendar has no term within half a year of {reading.date}" }
    }
  }
}

fn blank_holidays(readings: [Reading], dates: Calendar) -> List<Reading> {
  claim result == as_if_broken(readings, dates)

  readings.map(reading => Reading {
    date: reading.date,
    visits: if weeks.find_holiday(dates, reading.date) is none { reading.visits } else { none },
  })
}

// The days as they would be if every holiday were broken, and what the tracked ones show.
data Ordinary { days: List<Day>, baseline: Baseline }

// Returns a day for each reading. The holidays among them have been blanked.
fn analyze_ordinary_days(readings: [Reading], dates: Calendar) -> Ordinary {
  proved require have_no_tracked_holiday(readings, dates)

  claim stand_for(result.days, readings) and no_alarm_is_yearly(result.days)
  claim every day in result.days { follows_baseline(day, result.baseline, dates) }

  tracked = readings.filter(reading => reading.visits is not none)
  Ordinary { days, baseline } = take fit_and_judge(tracked, readings.size, dates)
  Ordinary { days: restore_broken_days(days, readings, dates), baseline }
}

// Returns just the days that are fitted. `span` is the number of days in the file.
fn fit_and_judge(tracked: [Reading], span: Int, dates: Calendar) -> Ordinary {
  proved require have_no_tracked_holiday(tracked, dates)

  claim stand_for(result.days, tracked) and no_alarm_is_yearly(result.days)
  claim every day in result.days { follows_baseline(day, result.baseline, dates) }

  observed = tracked.map(reading => Observation {
    day: reading.date.day_number(),
    place: weeks.place(dates, reading.date),
    visits: reading.visits else panic("the day was tracked"),
  })

  fit = polish.fit(observed, span)
  Fit { levels, noise, steps, .. } = fit
  tally = Tally(observed)
  evidence = tally.evidence_for(observed)
  days = List.filled_by(observed.size, at => {
    split = parts.split(observed[at].visits, levels[at])
    verdict = surprises.judge(split, levels[at].residual, evidence[at], noise)
    Day {
      date: tracked[at].date,
      place: observed[at].place,
      levels: levels[at],
      parts: split,
      verdict,
      is_step: steps.any(step => step.at == at),
    }
  })

  prove every at in 0..days.size {
    days[at].place == observed[at].place
      and days[at].is_fitted()
      and (days[at].verdict != :high or levels[at].residual > 2 * noise)
      and (days[at].verdict != :low or levels[at].residual < -2 * noise)
  }

  prove no_alarm_is_yearly(days)
  Ordinary { days, baseline: Baseline(observed, fit, tally) }
}

// Puts the broken days back among the tracked ones.
fn restore_broken_days(tracked: [Day], readings: [Reading], dates: Calendar) -> List<Day> {
  proved require stand_for(tracked, readings.filter(reading => reading.visits is not none))

  claim stand_for(result, readings)
  claim every day in tracked { result.has(day) }
  claim every day in result {
    tracked.has(day) or (day.parts is none and is_placed(day, dates))
  }

  var days = List<Day>(), next = 0
  for at, reading in readings {
    invariant next == readings[..at].count(earlier => earlier.visits is not none)
    invariant every day in tracked[..next] { days.has(day) }

    if reading.visits is not none {
      spec believed = readings.filter(each => each.visits is not none)
      prove believed
        == readings[..at].filter(each => each.visits is not none)
          + readings[at..].filter(each => each.visits is not none)
      prove next < believed.size and believed[next] == reading
      days.push(tracked[next])
      next += 1
    } else {
      place = weeks.place(dates, reading.date)
      days.push(Day { date: reading.date, place, levels: none, parts: none, verdict: :broken })
    }
  }

  days
}

// Gives each tracked holiday its parts and its verdict, and leaves every other day as it is.
fn fill_in_holidays(ordinary: Ordinary, readings: [Reading], dates: Calendar) -> List<Day> {
  proved require stand_for(ordinary.days, as_if_broken(readings, dates))
  proved require every day in ordinary.days { follows_baseline(day, ordinary.baseline, dates) }
  proved require no_alarm_is_yearly(ordinary.days)

  claim stand_for(result, readings) and no_alarm_is_yearly(result)
  claim have_their_own_rhythms(result, dates)
  claim every at in 0..result.size {
    result[at] == ordinary.days[at] or not weeks.is_ordinary(dates, readings[at].date)
  }

  Ordinary { days, baseline } = ordinary
  prove every at in 0..days.size {
    days[at].date == readings[at].date
      and (days[at].place.holiday is none) == weeks.is_ordinary(dates, readings[at].date)
  }

  on_holiday = List.filled_by(days.size, at => {
    visits = try readings[at].visits
    if days[at].place.holiday is none { return none }
    some(Observation { day: days[at].date.day_number(), place: days[at].place, visits })
  })

  shares = Shares(on_holiday.filter_map(seen => seen), baseline)
  filled = List.filled_by(days.size, at => {
    seen = on_holiday[at] else return days[at]
    analyze_holiday(days[at].date, seen, shares, baseline)
  })

  prove every at in 0..days.size { filled[at].parts?.visits == readings[at].visits }
  prove every at in 0..days.size {
    filled[at] == days[at] or (filled[at].place.holiday is not none and days[at].parts is none)
  }

  prove every day in filled { follows_baseline(day, baseline, dates) }
  proof gives_like_days_the_same(baseline)
  filled
}

fn analyze_holiday(date: Date, seen: Observation, shares: Shares, baseline: Baseline) -> Day {
  proved require seen.place.holiday is not none

  claim result.date == date and result.place == seen.place and result.parts?.visits == seen.visits
  claim result.levels is some(levels) and baseline.gives(seen.place, levels)

  Estimate { levels, years } = shares.estimate(seen, baseline)
  split = parts.split(seen.visits, levels)
  verdict = surprises.judge_holiday(split, levels.residual, years, baseline.noise)
  Day { date, place: seen.place, levels, parts: split, verdict }
}
