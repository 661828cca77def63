// A made-up department whose true trend and rhythms are known. Its traffic is worked out from the
// dates below, and not by the program's own alignment.
import random
import ./analysis { Day }
import ./calendar
import ./helpers { day }
import ./visits

// Days since the first of August 2022, a Monday. From year to year, terms move by up to four weeks.
const autumn_starts = [56, 434, 784, 1141]
const spring_starts = [175, 532, 917, 1253]
const finals_starts = [287, 637, 1022, 1379]
const deadlines = [185, 550, 898, 1270]
const term_days = 77
const finals_days = 21

pub const four_years = 1456

pub fn calendar_csv() -> Text {
  var text = "year,kind,name,start,end\n"
  for year in 0..4 {
    text += period_row("Y{year},term,Autumn", autumn_starts[year], term_days)
    text += period_row("Y{year},term,Spring", spring_starts[year], term_days)
    text += period_row("Y{year},exam,Finals", finals_starts[year], finals_days)
    text += "Y{year},application,Deadline,{day(deadlines[year])},\n"
  }

  text + period_row("Y4,term,Autumn", 1512, term_days)
}

fn period_row(first_cells: Str, start: Int, days: Int) -> Text {
  "{first_cells},{day(start)},{day(start + days - 1)}\n"
}

fn days_into(starts: [Int], days: Int, today: Int) -> Int? {
  today - try starts.first_where(start => start <= today < start + days)
}

// Terms start busy and fade. Weekends are quiet, but less so in exams.
fn rhythm(today: Int) -> F64 {
  is_weekend = today % 7 >= 5
  if days_into(finals_starts, finals_days, today) is not none {
    return if is_weekend { 1.2 } else { 1.5 }
  }

  in_term =
    days_into(autumn_starts, term_days, today) else days_into(spring_starts, term_days, today)
  season = if in_term is some(days) { 1.4 - 0.04 * F64(days / 7) } else { 0.45 }
  rush = if deadlines.has(today) { 2.5 } else if deadlines.has(today + 1) { 1.7 } else { 1.0 }
  season * rush * if is_weekend { 0.5 } else { 1.0 }
}

// The site grows by a tenth each year. `noise` is the most that chance adds or takes, as a share.
pub fn traffic(days: Int = four_years, noise: F64 = 0.0, seed: u64 = 1) -> List<Int> {
  var rng = random.new(seed)
  List.filled_by(days, today => {
    chance = 1.0 + noise * (rng.float() + rng.float() - 1.0)
    (1000.0 * 1.1.pow(F64(today) / 365.0) * rhythm(today) * chance).round().to_int()
      else panic("the traffic is finite")
  })
}

pub fn visits_csv(counts: [Int]) -> Text {
  var text = "date,visits\n"
  for today, count in counts { text += "{day(today)},{count}\n" }
  text
}

// `more_dates` are extra rows for the calendar.
pub fn analyzed(counts: [Int], more_dates: Str = "", keep_zeros: Bool = false) -> List<Day> {
  dates = calendar.parse(calendar_csv() + more_dates)
  log = visits.parse(visits_csv(counts))
  analysis.analyze(log, dates, keep_zeros)
}
