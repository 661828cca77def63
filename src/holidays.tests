import random
import time { Date }
import ./analysis { Day }
import ./campus { uneven }
import ./helpers { alarms, calendar_row, called, day_on, from_to, later, on, on_each, stretch }
import ./sheet { InputError }
import ./steady { Site, each_year, moved, semesters, three_terms }
import ./summary
import ./surprises
import ./visits { Count }

fn founders_days() -> List<Date> {
  on_each(["2021-10-11", "2022-10-19", "2023-11-03", "2024-10-22"])
}

fn with_closures() -> Site {
  var site = Site()
  for year in 2021..2025 {
    site.add_closure(from_to("{year}-12-24", "{year + 1}-01-01"))
  }

  site
}

fn holiday_parts(days: [Day], chosen: [Date]) -> List<Int> {
  chosen.filter_map(date => day_on(days, date).parts?.holiday)
}

test "a holiday that moved is no surprise, wherever it lands" {
  var site = Site()
  site.add_admissions(moved("2022-01-26", "2025-02-12"))
  landed = on(each("2024-08-14", "2024-09-23", "2025-01-22", "2025-02-11", "2025-02-12"))
  ordinary = day_on(site.analyzed(), landed).parts else panic("the day was tracked")
  site.add_holiday("Founders Day", founders_days()[..3] + [landed], each(0.25, 2.0))
  days = site.analyzed()
  expect days.all(day => day.verdict == :usual and day.parts?.surprise == 0)
  expect day_on(days, landed).parts is some(p)
    and (p.trend, p.term, p.weekday) == (ordinary.trend, ordinary.term, ordinary.weekday)
}

test "a spike or a drop on a holiday is labeled once three years are tracked, and blamed on no other" {
  years = each(1..5)
  var site = Site()
  site.add_holiday("Founders Day", founders_days(), 0.5)
  site.scale(founders_days()[years..], 0.0)
  odd_day = founders_days()[0]
  (share, verdict) = each((2.0, surprises.Verdict.high), (0.3, surprises.Verdict.low))
  site.scale([odd_day], share)
  days = site.analyzed()
  expect alarms(days) == called(days, verdict)
  expect (alarms(days), called(days, :unjudged))
    == if years < 3 { ([], founders_days()[..years]) } else { ([odd_day], []) }
}

test "each year has one vote, however long its holiday" {
  var site = Site()
  long = from_to("2021-10-11", "2021-10-15")
  site.list_holiday("Founders Day", long)
  site.scale(long, 0.1)
  site.add_holiday("Founders Day", founders_days()[1..3], 0.5)
  days = site.analyzed()
  expect (called(days, :low), called(days, :high)) == (long, [])
  expect holiday_parts(days, long) == List.filled(5, -500)
}

test "a holiday that spans the start of an academic year still counts as one year" {
  var site = Site()
  for first in each_year(on("2022-05-19"), 2) { site.add_closure(stretch(first, 70)) }

  days = site.analyzed()
  closed = days.filter(day => day.place.holiday is not none)
  expect Set.of(closed.map(day => day.place.year)).size == 3
  expect closed.all(day => day.verdict == :unjudged)
}

test "the days of a rush are kept apart until three ordinary days show it" {
  var site = Site()
  deadlines = moved("2022-01-26", "2025-01-22")
  site.add_admissions(deadlines)
  covered = each(1, 2, 4)
  site.add_holiday("Founders Day", deadlines[..covered] + founders_days()[covered..], 0.5)
  days = site.analyzed()
  expect alarms(days) == []
  expect called(days, :unjudged).size == if covered == 2 { 4 } else { 0 }
  expect holiday_parts(days, deadlines[..1]) == if covered == 4 { [500] } else { [-1500] }
}

test "holidays just before a step keep the old level, and each is like only itself" {
  var site = with_closures()
  (first, share) = (on(each("2023-12-24", "2023-12-27", "2024-01-02")), each(0.5, 2.0))
  site.scale(first.through(on("2025-07-27")), share)
  days = site.analyzed()
  expect days.filter(day => day.is_step).map(day => day.date) == [on("2024-01-02")]
  expect alarms(days) == []
  for date in from_to("2023-12-24", "2024-01-01") {
    expect day_on(days, date).verdict == :unjudged
    expect day_on(days, date).parts is some(p) and p.trend == 999 and p.surprise == 0
  }
}

test "there has to be an ordinary day" {
  var site = with_closures()
  site.scale(site.dates().filter(date => date != on("2021-12-24")), 0.0)
  expect site.analyzed() fails InputError {
    message: "only holidays were tracked, so there's no ordinary day to compare them with",
  }
}

type Spans = List<(u16, u8, Count)> where 1 <= it.size <= 6

test "whatever is counted on holidays, other days are as if those were broken, and the parts add up" (
  spans: Spans,
) {
  set_time_limit(120s)
  var counts = campus.traffic(days: 1100, noise: 0.15, campus: uneven)
  for edit count in counts[600..] { count *= 2 }
  var as_holidays = "", as_broken = ""
  for number, (start, length, count) in spans {
    (first, days) = (Int(start) % 1000, Int(length) % 100 + 1)
    as_holidays += calendar_row("Y{number},holiday,Break {number % 2}", helpers.day(first), days)
    as_broken += calendar_row(",broken,", helpers.day(first), days)
    for at in first..first + days by 2 { counts[at] = count }
  }

  blanked = campus.analyzed(counts, as_broken, campus: uneven)
  for at, day in campus.analyzed(counts, as_holidays, campus: uneven) {
    expect day.place.holiday is not none or day == blanked[at]
    expect (day.parts is none) == (counts[at] == 0)
    p = day.parts else continue
    expect p.trend + p.term + p.weekday + p.holiday + p.surprise == counts[at]
  }
}

// A week is measured on its days away from application dates, if it has 3. A year decides it if
// those come from under three years, and it supplies most of them.
fn is_decided_by_one_year(week: [Day]) -> Bool {
  calm = week.filter(day => day.place.rush is none)
  years = (if calm.size >= 3 { calm[..] } else { week }).map(day => day.place.year)
  Set.of(years).size < 3 and years.any(year => 2 * years.count(each => each == year) > years.size)
}

// A slow model of like days, in the ticket's words. Returns what each year that has one votes for.
fn model_votes(days: [Day], at: Int) -> List<Int> {
  ordinary = days.filter(day => day.parts is not none and day.place.holiday is none)
  by_week = ordinary.group_by(day => day.place.week)
  place = days[at].place
  var by_year = Map<Text, List<Int>>()
  for other, day in days {
    (some(holiday), some(levels)) = (day.place.holiday, day.levels) else continue
    if holiday.name != place.holiday?.name or (day.place.weekday > 5) != (place.weekday > 5) {
      continue
    }

    if other != at and [at, other].any(one => comes_before_step(days, one)) { continue }
    is_apart = [place, day.place].any(one => {
      week: List<Day> = by_week.get(one.week) else []
      (place.week != day.place.week and (week.size < 3 or is_decided_by_one_year(week)))
        or (place.rush != day.place.rush
          and one.rush is not none
          and ordinary.count(each => each.place.rush == one.rush) < 3)
    })

    if not is_apart {
      by_year.get_or_insert(holiday.year, []).push(levels.holiday + levels.residual)
    }
  }

  by_year.values().map(excesses => median(excesses))
}

fn comes_before_step(days: [Day], at: Int) -> Bool {
  days[at..].first_where(day => day.parts is not none and day.place.holiday is none)?.is_step
    == true
}

// Each holiday moves by a few days a year. They overlap each other, the deadline and a step.
test "every share, and whether it's judged, is as a slow model has it" {
  set_time_limit(120s)
  seed: u64 = each(1, 2, 3, 4, 5, 6, 7, 8)
  var rng = random.new(seed), rows = ""
  var counts = campus.traffic(noise: 0.15, seed: seed, campus: uneven)
  for edit count in counts[550..] { count *= 2 }
  for name, start in [140, 176, 180] {
    for year in 0..4 {
      (first, length) = (start + 364 * year + rng.below(6), 1 + rng.below(14))
      rows += calendar_row("H{year},holiday,Break {name}", helpers.day(first), length)
      for at in first..first + length { counts[at] = counts[at] * rng.below(8) / 8 }
    }
  }

  days = campus.analyzed(counts, rows, campus: uneven)
  expect days.any(day => day.is_step)
  for at, day in days {
    if day.place.holiday is none or day.parts is none { continue }
    votes = model_votes(days, at)
    expect day.levels?.holiday == median(votes) and (day.verdict == :unjudged) == (votes.size < 3)
  }
}

// Luck alone can put a day four deviations from its few like days, so this counts over many sites.
test "in noisy traffic, holidays that move raise at most one false alarm in ten years" {
  set_time_limit(120s)
  var false_alarms = 0
  for seed in 0..10 {
    var counts = campus.traffic(noise: 0.15, seed: u64(seed), campus: uneven), rows = ""
    for year, may_day in [273, 644, 1008, 1372] {
      christmas_eve = 145 + 365 * year
      rows += calendar_row("Y{year},holiday,Closure", helpers.day(christmas_eve), 9)
      rows += calendar_row("Y{year},holiday,May Day", helpers.day(may_day), 1)
      for edit count in counts[christmas_eve..christmas_eve + 9] { count = count * 4 / 10 }
      counts[may_day] = counts[may_day] * 4 / 10
    }

    false_alarms += alarms(campus.analyzed(counts, rows, campus: uneven)).size
  }

  expect false_alarms <= 4
}

fn report(site: Site) -> Text {
  summary.render(site.history()).strip_prefix("Visits from 2 Aug 2021 to 27 Jul 2025.\n")
    else panic("the findings begin with the site's dates")
}

test "a yearly holiday is usual, and one that was seen once is unjudged" {
  var site = Site()
  site.add_holiday("Founders Day", founders_days(), 0.5)
  site.add_holiday("Snow day", on_each(["2023-02-07"]), 0.3)
  expect called(site.analyzed(), :unjudged) == on_each(["2023-02-07"])
  expect report(site) == """
    The trend is level at 999 visits on a typical day in term.
    Holidays account for −2,700 visits on 5 tracked days.
    0 days are unusual, and 0 days are blank for broken tracking.
    1 day has too few like days to be judged.

    """
}

test "a drop on a holiday that moved into a rush is measured from that rush" {
  var site = Site(), founders = founders_days()
  founders[1] = on("2023-01-24")
  site.add_admissions(moved("2022-01-26", "2025-01-22"))
  site.add_holiday("Founders Day", founders, 0.5)
  site.set_visits(founders[1..2], 199)
  expect report(site) == """
    The trend is level at 999 visits on a typical day in term.
    Holidays account for −2,500 visits on 4 tracked days.
    1 day is unusual, and 0 days are blank for broken tracking.

    date             visits  expected  surprise  when
    Tue 24 Jan 2023     199       999      −800  Spring week 3, 1 day before Admissions, Founders Day

    """
}

test "a spike in a closure is labeled, and a holiday inside that has its own like days" {
  var site = with_closures()
  christmases = on_each(["2021-12-25", "2022-12-25", "2023-12-25", "2024-12-25"])
  for date in christmases {
    site.list_holiday("Christmas Day", [date])
    site.set_visits([date], if date.weekday() <= 5 { 79 } else { 39 })
  }

  site.set_visits(on_each(["2023-12-28"]), 799)
  expect called(site.analyzed(), :unjudged)
    == (christmases + on_each(["2022-01-02", "2024-12-23"])).sorted()
  expect report(site) == """
    The trend is level at 999 visits on a typical day in term.
    Holidays account for −6,640 visits on 36 tracked days.
    1 day is unusual, and 0 days are blank for broken tracking.
    1 academic week was tracked in under three years, too few to tell an odd week from the rhythm.
    6 days have too few like days to be judged.

    date             visits  expected  surprise  when
    Thu 28 Dec 2023     799       159      +640  2 weeks before Spring, Closure

    """
}

test "a slump is labeled in a closure that fills its week in every year" {
  var site = Site()
  for monday in moved("2021-12-20", "2024-12-16") { site.add_closure(stretch(monday, 7)) }
  site.set_visits(from_to("2024-12-16", "2024-12-20"), 19)
  expect report(site) == """
    The trend is level at 999 visits on a typical day in term.
    Holidays account for −5,120 visits on 28 tracked days.
    5 days are unusual, and 0 days are blank for broken tracking.

    date             visits  expected  surprise  when
    Mon 16 Dec 2024      19       159      −140  2 weeks after Autumn, Closure
    Tue 17 Dec 2024      19       159      −140  2 weeks after Autumn, Closure
    Wed 18 Dec 2024      19       159      −140  2 weeks after Autumn, Closure
    Thu 19 Dec 2024      19       159      −140  2 weeks after Autumn, Closure
    Fri 20 Dec 2024      19       159      −140  2 weeks after Autumn, Closure

    """
}

test "a change during a closure is a step on the first ordinary day after it" {
  var site = with_closures()
  site.scale(from_to("2023-12-27", "2025-07-27"), 0.5)
  expect called(site.analyzed(), :unjudged)
    == from_to("2021-12-24", "2021-12-26")
      + on_each(["2022-01-02", "2022-12-24", "2022-12-25"])
      + from_to("2023-12-24", "2024-01-01")
      + on_each(["2024-12-23", "2024-12-30", "2024-12-31", "2025-01-01"])
  expect report(site) == """
    The trend fell from 999 to 499 visits on a typical day in term.
    A lasting change on Tue 2 Jan 2024 took the trend from 999 to 499.
    Holidays account for −5,840 visits on 36 tracked days.
    0 days are unusual, and 0 days are blank for broken tracking.
    1 academic week was tracked in under three years, too few to tell an odd week from the rhythm.
    19 days have too few like days to be judged.

    """
}

test "a broken holiday stays blank, and has no vote" {
  var site = Site()
  founders = founders_days()
  site.add_holiday("Founders Day", founders, 0.5)
  site.add_outage(from_to("2022-10-17", "2022-10-23"))
  site.set_visits(founders[1..2], 5000)
  site.set_visits(founders[2..3], 0)
  expect called(site.analyzed(), :unjudged) == [founders[0], founders[3]]
  expect report(site) == """
    The trend is level at 999 visits on a typical day in term.
    Holidays account for −1,000 visits on 2 tracked days.
    0 days are unusual, and 8 days are blank for broken tracking.
    2 days have too few like days to be judged.

    """
}

// Only 2024/25 has ordinary days in "3 weeks after Autumn": 2 to 5 January.
fn three_term_site() -> Site {
  Site.with_calendar(three_terms(), "2022-08-08", "2026-07-26")
}

// These are that week's days in the Closure.
fn third_week_closed() -> List<Date> {
  from_to("2022-12-26", "2023-01-01") + from_to("2024-12-30", "2025-01-01")
}

fn unjudged_holidays(days: [Day]) -> List<Date> {
  called(days.filter(day => day.place.holiday is not none), :unjudged)
}

test "a drop at the end of a closure isn't blamed on another year's" {
  var site = three_term_site()
  site.scale(from_to("2024-12-30", "2025-01-05"), 0.25)
  history = site.history()
  expect summary.render(history) == """
    Visits from 8 Aug 2022 to 26 Jul 2026.
    The trend is level at 999 visits on a typical day in term.
    Holidays account for −5,100 visits on 36 tracked days.
    0 days are unusual, and 0 days are blank for broken tracking.
    3 academic weeks were tracked in under three years, too few to tell an odd week from the rhythm.
    21 days have too few like days to be judged.

    """
  expect unjudged_holidays(history.days) == third_week_closed()
}

test "nor is a drop just after it, and a spike in another of its weeks is still labeled" {
  var site = three_term_site()
  site.scale(from_to("2025-01-02", "2025-01-05"), 0.25)
  site.scale([on("2023-12-28")], 5.0)
  expect summary.render(site.history()) == """
    Visits from 8 Aug 2022 to 26 Jul 2026.
    The trend is level at 999 visits on a typical day in term.
    Holidays account for −4,620 visits on 36 tracked days.
    1 day is unusual, and 0 days are blank for broken tracking.
    3 academic weeks were tracked in under three years, too few to tell an odd week from the rhythm.
    21 days have too few like days to be judged.

    date             visits  expected  surprise  when
    Thu 28 Dec 2023     799       159      +640  2 weeks after Autumn, Closure

    """
}

// The week takes the rise for its rhythm, so the step is dated late. README.md gives that limit.
test "nor is a lasting rise just after it" {
  var site = three_term_site()
  site.scale(from_to("2025-01-02", "2026-07-26"), 2.0)
  days = site.analyzed()
  expect alarms(days) == []
  expect unjudged_holidays(days) == third_week_closed()
  expect days.filter(day => day.is_step).map(day => day.date) == [on("2025-01-06")]
}

test "whichever days in or beside one year's closure are odd, no other holiday's day is labeled" {
  set_time_limit(120s)
  (calendar_csv, first_year) = each((three_terms(), 2022), (semesters(2018, 4), 2018))
  var site = Site.with_calendar(calendar_csv, "{first_year}-09-01", "{first_year + 4}-04-30")
  first = later(on("{first_year + each(0..4)}-12-24"), each(-4, 0, 3, 6, 9))
  odd_week = stretch(first, 7)
  site.scale(odd_week, each(0.25, 4.0))
  closed = site.analyzed().filter(day => day.place.holiday is not none)
  expect alarms(closed).filter(date => not odd_week.has(date)) == []
}
