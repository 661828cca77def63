// The terms in which the stages of the analysis are proved.
part of analysis

// Every day keeps its date and its count, and is blank just if it has no count.
spec fn stand_for(days: [Day], readings: [Reading]) -> Bool {
  days.size == readings.size and every at in 0..readings.size {
    days[at].date == readings[at].date and days[at].parts?.visits == readings[at].visits
  }
}

spec fn as_if_broken(readings: [Reading], dates: Calendar) -> [Reading] {
  readings.map(reading => Reading {
    date: reading.date,
    visits: if weeks.is_ordinary(dates, reading.date) { reading.visits } else { none },
  })
}

spec fn have_no_tracked_holiday(readings: [Reading], dates: Calendar) -> Bool {
  every reading in readings {
    reading.visits is none or weeks.is_ordinary(dates, reading.date)
  }
}

spec fn follows_baseline(day: Day, baseline: Baseline, dates: Calendar) -> Bool {
  is_placed(day, dates) and if day.levels is some(levels) { baseline.gives(day.place, levels) }
}

spec fn is_placed(day: Day, dates: Calendar) -> Bool {
  day.place == weeks.place(dates, day.date)
    and (day.place.holiday is none) == weeks.is_ordinary(dates, day.date)
}
