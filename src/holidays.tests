import ./analysis { Day }
import ./campus { uneven }
import ./helpers
import ./sheet { InputError }
import ./steady { Site, alarms, called, moved, position, positions, stretch }
import ./visits { Count }
import ./surprises

fn dates(texts: [Str]) -> List<Int> { texts.map(text => position(text)) }

fn founders_days() -> List<Int> {
  dates(["2021-10-11", "2022-10-19", "2023-11-03", "2024-10-22"])
}

fn with_closures() -> Site {
  var site = Site()
  for year in 2021..2025 {
    site.add_closure(positions("{year}-12-24", "{year + 1}-01-01"))
  }

  site
}

fn holiday_parts(days: [Day], chosen: [Int]) -> List<Int> {
  chosen.filter_map(at => days[at].parts?.holiday)
}

test "a holiday that moved is no surprise, wherever it lands" {
  var site = Site()
  site.add_admissions(moved("2022-01-26", "2025-02-12"))
  landed = position(each("2024-08-14", "2024-09-23", "2025-01-22", "2025-02-11", "2025-02-12"))
  ordinary = site.analyzed()[landed].parts else panic("the day was tracked")
  site.add_holiday("Founders Day", founders_days()[..3] + [landed], each(0.25, 2.0))
  days = site.analyzed()
  expect days.all(day => day.verdict == :usual and day.parts?.surprise == 0)
  expect days[landed].parts is some(p)
    and (p.trend, p.term, p.weekday) == (ordinary.trend, ordinary.term, ordinary.weekday)
}

test "a spike or a drop on a holiday is labeled once three years are tracked, and blamed on no other" {
  years = each(1..5)
  var site = Site()
  site.add_holiday("Founders Day", founders_days(), 0.5)
  site.scale(founders_days()[years..], 0.0)
  odd_day = founders_days()[0]
  (share, verdict) = each((2.0, surprises.Verdict.high), (0.3, surprises.Verdict.low))
  site.scale([odd_day], share)
  days = site.analyzed()
  expect alarms(days) == called(days, verdict)
  expect (alarms(days), called(days, :unjudged))
    == if years < 3 { ([], founders_days()[..years]) } else { ([odd_day], []) }
}

test "each year has one vote, however long its holiday" {
  var site = Site()
  long = positions("2021-10-11", "2021-10-15")
  site.list_holiday("Founders Day", long)
  site.scale(long, 0.1)
  site.add_holiday("Founders Day", founders_days()[1..3], 0.5)
  days = site.analyzed()
  expect (called(days, :low), called(days, :high)) == (long, [])
  expect holiday_parts(days, long) == List.filled(5, -500)
}

test "a holiday that spans the start of an academic year still counts as one year" {
  var site = Site()
  for number in 0..2 {
    site.add_closure(stretch(170 + 120 + number * steady.year, 70))
  }

  days = site.analyzed()
  closed = days.filter(day => day.place.holiday is not none)
  expect Set.of(closed.map(day => day.place.year)).size == 3
  expect closed.all(day => day.verdict == :unjudged)
}

test "the days of a rush are kept apart until three ordinary days show it" {
  var site = Site()
  deadlines = moved("2022-01-26", "2025-01-22")
  site.add_admissions(deadlines)
  covered = each(1, 2, 4)
  site.add_holiday("Founders Day", deadlines[..covered] + founders_days()[covered..], 0.5)
  days = site.analyzed()
  expect alarms(days) == []
  expect called(days, :unjudged).size == if covered == 2 { 4 } else { 0 }
  expect holiday_parts(days, deadlines[..1]) == if covered == 4 { [500] } else { [-1500] }
}

test "holidays just before a step keep the old level, and each is like only itself" {
  var site = with_closures()
  (first, share) = (position(each("2023-12-24", "2023-12-27", "2024-01-02")), each(0.5, 2.0))
  site.scale(stretch(first, 4 * steady.year - first), share)
  days = site.analyzed()
  expect stretch(0, days.size).filter(at => days[at].is_step) == [position("2024-01-02")]
  expect alarms(days) == []
  for at in positions("2023-12-24", "2024-01-01") {
    expect days[at].verdict == :unjudged
    expect days[at].parts is some(p) and p.trend == 999 and p.surprise == 0
  }
}

test "there has to be an ordinary day" {
  var site = with_closures()
  site.scale(stretch(0, 4 * steady.year).filter(at => at != position("2021-12-24")), 0.0)
  expect site.analyzed() fails InputError {
    message: "only holidays were tracked, so there's no ordinary day to compare them with",
  }
}

fn campus_row(first_cells: Str, first: Int, days: Int) -> Text {
  "{first_cells},{helpers.day(first)},{helpers.day(first + days - 1)}\n"
}

type Spans = List<(u16, u8, Count)> where 1 <= it.size <= 6

test "whatever is counted on holidays, other days are as if those were broken, and the parts add up" (
  spans: Spans,
) {
  set_time_limit(120s)
  var counts = campus.traffic(days: 1100, noise: 0.15, campus: uneven)
  for edit count in counts[600..] { count *= 2 }
  var as_holidays = "", as_broken = ""
  for number, (start, length, count) in spans {
    (first, days) = (Int(start) % 1000, Int(length) % 100 + 1)
    as_holidays += campus_row("Y{number},holiday,Break {number % 2}", first, days)
    as_broken += campus_row(",broken,", first, days)
    for at in first..first + days by 2 { counts[at] = count }
  }

  blanked = campus.analyzed(counts, as_broken, campus: uneven)
  for at, day in campus.analyzed(counts, as_holidays, campus: uneven) {
    expect day.place.holiday is not none or day == blanked[at]
    expect (day.parts is none) == (counts[at] == 0)
    p = day.parts else continue
    expect p.trend + p.term + p.weekday + p.holiday + p.surprise == counts[at]
  }
}
