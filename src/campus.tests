// A made-up department whose true trend and rhythms are known. Its traffic is worked out from the
// dates below, and not by the program's own alignment.
import random
import ./analysis { Day, History }
import ./calendar
import ./helpers { calendar_row, day }
import ./observations { Observation }
import ./visits
import ./weeks

// Dates are counted in days since the first of August 2022, a Monday.
pub data Period { start: Int, days: Int }

pub data Campus {
  autumns: List<Period>,
  springs: List<Period>,
  finals: List<Period>,
  deadlines: List<Int>,
}

fn periods(starts: [Int], lengths: [Int]) -> List<Period> {
  List.filled_by(starts.size, year => Period { start: starts[year], days: lengths[year] })
}

// From year to year, terms move by up to four weeks, but always run for 11 from a Monday.
const regular = Campus {
  autumns: periods([56, 434, 784, 1141, 1512], [77; 5]),
  springs: periods([175, 532, 917, 1253], [77; 4]),
  finals: periods([287, 637, 1022, 1379], [21; 4]),
  deadlines: [185, 550, 898, 1270],
}

// Here they start on other weekdays too, and differ in length. Only the last year has Autumn week
// 12, and the second has most of Spring week 11. The deadline is in Spring week 2 in all but one.
pub const uneven = Campus {
  autumns: periods([58, 434, 787, 1141, 1512], [75, 70, 74, 84, 77]),
  springs: periods([175, 532, 918, 1253], [72, 77, 69, 67]),
  finals: periods([289, 637, 1026, 1379], [19, 14, 17, 21]),
  deadlines: [184, 555, 927, 1262],
}

pub const four_years = 1456

pub fn calendar_csv(campus: Campus = regular) -> Text {
  var text = "year,kind,name,start,end\n"
  for (kind_and_name, years) in [
    ("term,Autumn", campus.autumns),
    ("term,Spring", campus.springs),
    ("exam,Finals", campus.finals),
  ] {
    for year, period in years {
      text += calendar_row("Y{year},{kind_and_name}", day(period.start), period.days)
    }
  }

  for year, deadline in campus.deadlines {
    text += "Y{year},application,Deadline,{day(deadline)},\n"
  }

  text
}

fn days_into(years: [Period], today: Int) -> Int? {
  period = try years.first_where(year => year.start <= today < year.start + year.days)
  today - period.start
}

// Terms start busy and fade. Weekends are quiet, but less so in exams.
fn rhythm(campus: Campus, today: Int) -> F64 {
  is_weekend = today % 7 >= 5
  if days_into(campus.finals, today) is not none {
    return if is_weekend { 1.2 } else { 1.5 }
  }

  in_term = days_into(campus.autumns, today) else days_into(campus.springs, today)
  season = if in_term is some(days) { 1.4 - 0.04 * F64(days / 7) } else { 0.45 }
  deadlines = campus.deadlines
  rush = if deadlines.has(today) { 2.5 } else if deadlines.has(today + 1) { 1.7 } else { 1.0 }
  season * rush * if is_weekend { 0.5 } else { 1.0 }
}

// The site grows by a tenth each year. `noise` is the most that chance adds or takes, as a share.
pub fn traffic(
  days: Int = four_years,
  noise: F64 = 0.0,
  seed: u64 = 1,
  campus: Campus = regular,
) -> List<Int> {
  var rng = random.new(seed)
  List.filled_by(days, today => {
    chance = 1.0 + noise * (rng.float() + rng.float() - 1.0)
    (1000.0 * 1.1.pow(F64(today) / 365.0) * rhythm(campus, today) * chance).round().to_int()
      else panic("the traffic is finite")
  })
}

pub fn visits_csv(counts: [Int]) -> Text {
  var text = "date,visits\n"
  for today, count in counts { text += "{day(today)},{count}\n" }
  text
}

pub fn observed(counts: [Int], campus: Campus = regular) -> List<Observation> {
  dates = calendar.parse(calendar_csv(campus))
  List.filled_by(counts.size, today => {
    Observation { day: today, place: weeks.place(dates, day(today)), visits: counts[today] }
  })
}

// `more_dates` are extra rows for the calendar.
pub fn history(
  counts: [Int],
  more_dates: Str = "",
  keep_zeros: Bool = false,
  campus: Campus = regular,
) -> History {
  dates = calendar.parse(calendar_csv(campus) + more_dates)
  log = visits.parse(visits_csv(counts))
  analysis.analyze(log, dates, keep_zeros)
}

pub fn analyzed(
  counts: [Int],
  more_dates: Str = "",
  keep_zeros: Bool = false,
  campus: Campus = regular,
) -> List<Day> {
  history(counts, more_dates, keep_zeros, campus).days
}
