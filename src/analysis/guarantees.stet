// What `analyze` guarantees: the terms in its claims, and the claims that compare two of its runs.
part of analysis

// Some ordinary day was tracked, and the calendar reaches the first day, the last and each tracked
// one.
pub spec fn can_be_analyzed(readings: [Reading], dates: Calendar) -> Bool {
  readings.any(reading => reading.visits is not none and weeks.is_ordinary(dates, reading.date))
    and every at in 0..readings.size {
      (readings[at].visits is none and 0 < at < readings.size - 1)
        or not weeks.place(dates, readings[at].date).week.is_off_calendar()
    }
}

// Each day has the place that the calendar gives it, and shares its rhythms with the days like it.
pub spec fn have_their_own_rhythms(days: [Day], dates: Calendar) -> Bool {
  every a in days {
    a.place == weeks.place(dates, a.date) and every b in days {
      if a.levels is some(of_a) and b.levels is some(of_b) {
        rhythms_agree(a.place, of_a, b.place, of_b)
      }
    }
  }
}

// What happens every year is no surprise. If an ordinary day is called high or low, and its week
// and weekday were tracked on other ordinary days, then at least one of those isn't called the
// same.
pub spec fn no_alarm_is_yearly(days: [Day]) -> Bool {
  every day in days {
    if day.verdict.is_unusual()
        and day.place.holiday is none
        and any other in days { other.date != day.date and is_tracked_like(other, day) } {
      any other in days { is_tracked_like(other, day) and other.verdict != day.verdict }
    }
  }
}

pub spec fn is_tracked_like(other: Day, day: Day) -> Bool {
  other.parts is not none and other.place.holiday is none and other.place.is_like(day.place)
}

// What the counter said on broken days changes nothing in the answer, or in a refusal. It doesn't
// even matter whether such a day was missing, blank, 0 or in an outage.
pub proof fn broken_counts_change_nothing(
  a: VisitLog,
  b: VisitLog,
  dates: Calendar,
  keep_zeros: Bool,
) {
  require a.first == b.first and a.last == b.last
  require every date: Date {
    a.counts.get(date) == b.counts.get(date)
      or (tracking.is_broken(a, dates.outages, keep_zeros, date)
        and tracking.is_broken(b, dates.outages, keep_zeros, date))
  }

  claim if outcome(a, dates, keep_zeros) returns for_a {
    if outcome(b, dates, keep_zeros) returns for_b { for_a == for_b }
  }

  spec of_a = tracking.readings(a, dates.outages, keep_zeros)
  spec of_b = tracking.readings(b, dates.outages, keep_zeros)
  prove every at in 0..of_a.size { of_a[at].visits == of_b[at].visits }
}

// What was counted on holidays changes no ordinary day. It doesn't even matter whether they were
// tracked, so each ordinary day is just as it would be if they were all broken.
pub proof fn holiday_counts_change_no_ordinary_day(
  a: VisitLog,
  b: VisitLog,
  dates: Calendar,
  keep_zeros: Bool,
) {
  require a.first == b.first and a.last == b.last
  require every date: Date {
    a.counts.get(date) == b.counts.get(date) or not weeks.is_ordinary(dates, date)
  }

  claim if outcome(a, dates, keep_zeros) returns :answered(for_a) {
    if outcome(b, dates, keep_zeros) returns :answered(for_b) {
      for_a.days.size == for_b.days.size and every at in 0..for_a.days.size {
        for_a.days[at] == for_b.days[at] or not weeks.is_ordinary(dates, for_a.days[at].date)
      }
    }
  }

  spec of_a = as_if_broken(tracking.readings(a, dates.outages, keep_zeros), dates)
  spec of_b = as_if_broken(tracking.readings(b, dates.outages, keep_zeros), dates)
  prove every at in 0..of_a.size { of_a[at].visits == of_b[at].visits }
  prove of_a == of_b
  prove if outcome(a, dates, keep_zeros) returns :answered(for_a) {
    for_a.days.size == of_a.size and every at in 0..for_a.days.size {
      for_a.days[at].date == of_a[at].date
        and (for_a.days[at] == analyze_ordinary_days(of_a, dates).days[at]
          or not weeks.is_ordinary(dates, of_a[at].date))
    }
  }

  prove if outcome(b, dates, keep_zeros) returns :answered(for_b) {
    for_b.days.size == of_b.size and every at in 0..for_b.days.size {
      for_b.days[at] == analyze_ordinary_days(of_b, dates).days[at]
        or not weeks.is_ordinary(dates, of_b[at].date)
    }
  }
}

type Outcome = answered(History) | refused(InputError)

fn outcome(log: VisitLog, dates: Calendar, keep_zeros: Bool) -> Outcome {
  :answered(analyze(log, dates, keep_zeros) catch e { return :refused(e) })
}
