import ./campus { analyzed, traffic }
import ./helpers { from_to, later, on, on_each, range_of, stretch }
import ./steady { Site, three_terms, two_terms }

test "the unusual days are listed with what was expected of them" {
  var counts = List.filled(70, 1000)
  counts[58] = 2500
  counts[60] = 0
  counts[65] = 100
  expect render(campus.history(counts + [1000])) == """
    Visits from 1 Aug 2022 to 10 Oct 2022.
    The trend is level at 1,000 visits on a typical day in term.
    2 days are unusual, and 1 day is blank for broken tracking.
    Growth or decline can't be told from the term rhythm until a second year is tracked.
    11 academic weeks were tracked in under three years, too few to tell an odd week from the rhythm.
    68 days have too few like days to be judged.

    date             visits  expected  surprise  when
    Wed 28 Sep 2022   2,500     1,000    +1,500  Autumn week 1
    Wed 5 Oct 2022      100     1,000      −900  Autumn week 2

    """
}

test "a growing site that ends in a vacation is still said to grow" {
  expect findings(campus.history(traffic()))[1].starts_with("The trend rose from")
}

test "what's expected of a day allows for its week and its weekday" {
  vacation_sunday = 1112
  var counts = traffic()
  expected = counts[vacation_sunday]
  counts[vacation_sunday] = 900
  row = render(campus.history(counts)).lines().last() else panic("the table has a row")
  expect row.words().list()[..7]
    == ["Sun", "17", "Aug", "2025", "900", "{expected}", "+{900 - expected}"]
}

test "broken days at either end aren't reported as a trend of nothing" {
  counts = List.filled(10, 0) + List.filled(100, 1000) + List.filled(10, 0)
  expect findings(campus.history(counts))[1]
    == "The trend is level at 1,000 visits on a typical day in term."
}

test "a year of broken tracking doesn't count as a second year" {
  expect cautions(campus.history(traffic(days: 364) + List.filled(364, 0)))
    == cautions(campus.history(traffic(days: 364)))
}

test "a vacation's level isn't reported as that of a day in term" {
  var counts = List.filled(160, 400)
  for at in 56..133 { counts[at] = 0 }
  expect findings(campus.history(counts))[1]
    == "The trend is level at 400 visits on a typical day out of term."
}

test "in one year of data, a gap never lowers the trend without a warning" {
  var counts = traffic(days: 364)
  healthy = analyzed(counts)
  first = 15 * each(0..24)
  for at in first..min(first + each(10, 60, 240), 364) { counts[at] = 0 }
  history = campus.history(counts)
  if cautions(history).any(caution => caution.contains("too low")) { return }

  for at, day in history.days {
    (some(found), some(truth)) = (day.parts, healthy[at].parts) else continue
    expect found.trend * 100 >= truth.trend * 99
  }
}

test "there's no such warning if other years show the weeks of the gap" {
  var counts = traffic(days: 728)
  for at in 56..133 { counts[at] = 0 }
  expect not cautions(campus.history(counts)).any(caution => caution.contains("too low"))
}

expect describe_trend([1200, 900], true)
  == "The trend fell from 1,200 to 900 visits on a typical day in term."

fn blames_tracking(site: Site) -> Bool {
  cautions(site.history()).any(caution => caution.starts_with("Broken tracking hides 1 week"))
}

test "a week of term that holidays take up isn't said to be hidden by broken tracking" {
  var site = Site(years: 2)
  (first, second) = (stretch(on("2021-10-11"), 7), stretch(on("2022-10-10"), 7))
  site.add_closure(first)
  if each(true, false) { site.add_closure(second) } else { site.add_outage(second) }
  expect not blames_tracking(site)
}

test "but a holiday doesn't excuse an outage that hides the rest of its week" {
  var site = Site(years: 1)
  site.add_holiday("Founders Day", [on("2021-10-11")], 0.5)
  site.add_outage(stretch(on("2021-10-12"), 6))
  expect blames_tracking(site)
}

test "a year of holidays is no second year, and a holiday in term doesn't show the term's level" {
  var site = Site(years: 2)
  site.add_closure(from_to("2021-09-27", "2023-07-30"))
  history = site.history()
  expect findings(history)[1] == "The trend is level at 399 visits on a typical day out of term."
  expect cautions(history)[..2] == [
    "Growth or decline can't be told from the term rhythm until a second year is tracked.",
    "8 academic weeks were tracked in under three years, too few to tell an odd week from the rhythm.",
  ]
}

test "holidays are totaled only if one was tracked" {
  var site = Site(years: 1)
  site.list_holiday("Open day", [on("2021-10-11")])
  site.set_visits([on("2021-10-11")], 1000)
  expect findings(site.history())[2] == "Holidays account for +1 visit on 1 tracked day."
  site.set_visits([on("2021-10-11")], 0)
  expect findings(site.history())[2..]
    == ["0 days are unusual, and 1 day is blank for broken tracking."]
}

test "a range leaves out the spikes, holidays and broken days before it" {
  var site = Site()
  founders_days = on_each(["2021-10-11", "2022-10-19", "2023-11-03", "2024-10-22"])
  site.add_holiday("Founders Day", founders_days, 0.5)
  site.add_outage(from_to("2021-11-08", "2021-11-10"))
  site.set_visits(from_to("2022-07-31", "2022-08-01"), 1999)
  site.set_visits([on("2024-02-14")], 299)
  expect render(site.history(), DateRange { from: on("2022-08-01") }) == """
    Visits from 1 Aug 2022 to 27 Jul 2025.
    The trend is level at 999 visits on a typical day in term.
    Holidays account for −1,500 visits on 3 tracked days.
    2 days are unusual, and 0 days are blank for broken tracking.

    date             visits  expected  surprise  when
    Mon 1 Aug 2022    1,999       399    +1,600  8 weeks before Autumn
    Wed 14 Feb 2024     299       999      −700  Spring week 6

    """
}

test "and those after it, even if it ends in an outage" {
  var site = Site()
  site.add_outage(from_to("2024-11-13", "2024-11-19"))
  site.set_visits([on("2023-03-01"), on("2025-02-05")], 2999)
  expect render(site.history(), DateRange { to: on("2024-11-15") }) == """
    Visits from 2 Aug 2021 to 15 Nov 2024.
    The trend is level at 999 visits on a typical day in term.
    1 day is unusual, and 3 days are blank for broken tracking.

    date            visits  expected  surprise  when
    Wed 1 Mar 2023   2,999       999    +2,000  Spring week 8

    """
}

test "a range that reaches past the visits stops where they do" {
  var site = Site()
  site.set_visits([on("2023-03-01")], 2999)
  expect render(site.history(), DateRange { from: on("2000-01-01"), to: on("2040-12-31") }) == """
    Visits from 2 Aug 2021 to 27 Jul 2025.
    The trend is level at 999 visits on a typical day in term.
    1 day is unusual, and 0 days are blank for broken tracking.

    date            visits  expected  surprise  when
    Wed 1 Mar 2023   2,999       999    +2,000  Spring week 8

    """
}

fn halved() -> Site {
  var site = Site()
  site.scale(from_to("2023-02-08", "2025-07-27"), 0.5)
  site
}

test "a range tells of a step in it" {
  range = DateRange { from: on("2021-10-04"), to: on("2025-03-21") }
  expect render(halved().history(), range) == """
    Visits from 4 Oct 2021 to 21 Mar 2025.
    The trend fell from 999 to 499 visits on a typical day in term.
    A lasting change on Wed 8 Feb 2023 took the trend from 999 to 499.
    0 days are unusual, and 0 days are blank for broken tracking.

    """
}

test "even on its first tracked day or its last, but not of one just outside it" {
  var site = halved()
  step = on("2023-02-08")
  site.add_outage(stretch(later(step, -3), 3))
  history = site.history()
  sentence = "A lasting change on Wed 8 Feb 2023 took the trend from 999 to 499."
  for (first, last, change, is_told) in [
    (0, 30, "is level at 499", true),
    (-2, 30, "is level at 499", true),
    (-30, 0, "fell from 999 to 499", true),
    (1, 30, "is level at 499", false),
    (-30, -1, "is level at 999", false),
  ] {
    found = findings(history, DateRange { from: later(step, first), to: later(step, last) })
    expect found[1] == "The trend {change} visits on a typical day in term."
    expect found[2..found.size - 1].join("") == if is_told { sentence } else { "" }
  }
}

test "a short range of a long history has no cautions, and its trend is still a day in term" {
  history = Site().history()
  for first in on_each(["2021-08-02", "2021-09-27", "2025-01-06"]) {
    expect render(history, range_of(first, 21)).lines()[1..] == [
      "The trend is level at 999 visits on a typical day in term.",
      "0 days are unusual, and 0 days are blank for broken tracking.",
    ]
  }
}

test "an outage in a range hides no week that another year shows" {
  var site = Site()
  site.add_outage(stretch(on("2021-10-11"), 7))
  expect cautions(site.history(), range_of(on("2021-09-27"), 75)) == []
}

test "a range counts its own thin weeks and days, and keeps the cautions about its trend" {
  var site = Site(years: 1)
  site.add_outage(stretch(on("2021-10-11"), 7))
  expect cautions(site.history(), range_of(on("2022-01-16"), 9)) == [
    "Growth or decline can't be told from the term rhythm until a second year is tracked.",
    "Broken tracking hides 1 week of term in every year, so the trend may be too low or too high.",
    "3 academic weeks were tracked in under three years, too few to tell an odd week from the rhythm.",
    "9 days have too few like days to be judged.",
  ]
}

const growth_unknown =
  "Growth or decline can't be told from the term rhythm until a second year is tracked."

test "a large fall in just over a year isn't called level without a caution" {
  var site = Site.with_calendar(three_terms(), "2022-12-01", "2023-12-31")
  site.grow(0.6)
  expect cautions(site.history()).has(growth_unknown)
}

test "growth can't be told while 20 pairs of a week and a weekday were tracked twice" {
  expect render(Site.with_calendar(two_terms(5), "2021-12-01", "2022-12-19").history()) == """
    Visits from 1 Dec 2021 to 19 Dec 2022.
    The trend is level at 999 visits on a typical day in term.
    0 days are unusual, and 0 days are blank for broken tracking.
    Growth or decline can't be told from the term rhythm until a second year is tracked.
    52 academic weeks were tracked in under three years, too few to tell an odd week from the rhythm.
    350 days have too few like days to be judged.

    """
}

test "but it can with 21" {
  expect render(Site.with_calendar(two_terms(5), "2021-12-01", "2022-12-20").history()) == """
    Visits from 1 Dec 2021 to 20 Dec 2022.
    The trend is level at 999 visits on a typical day in term.
    0 days are unusual, and 0 days are blank for broken tracking.
    52 academic weeks were tracked in under three years, too few to tell an odd week from the rhythm.
    350 days have too few like days to be judged.

    """
}

// A gap of some weekdays leaves the years fewer days in common, and as many weeks.
test "however little the years overlap, the trend shows the true growth or says that it can't" {
  set_time_limit(120s)
  first = on(each("2022-09-14", "2022-12-01", "2023-03-06", "2023-07-20"))
  last = later(first, each(360, 372, 379, 383, 386, 393, 400, 420))
  yearly = each(0.6, 1.5)
  var site = Site.with_calendar(three_terms(), "{first}", "{last}")
  site.grow(yearly)
  if each(false, true) {
    for date in first.through(later(first, 60)) {
      if date.weekday() is 2..=5 { site.scale([date], 0.0) }
    }
  }

  history = site.history()
  tracked = history.days.filter(day => day.parts is not none)
  (start, end) = (tracked[0], tracked[tracked.size - 1])
  found = F64(end.parts?.trend else 0) / F64(start.parts?.trend else 0)
  truth = yearly.pow(F64(time.days_between(start.date, end.date)) / 365.0)
  expect ((found / truth - 1.0).abs() <= 0.02) != cautions(history).has(growth_unknown)
}

test "a calendar that has run out is mentioned" {
  expect render(Site.with_calendar(two_terms(4), "2021-08-02", "2025-07-27").history()) == """
    Visits from 2 Aug 2021 to 27 Jul 2025.
    The trend is level at 999 visits on a typical day in term.
    0 days are unusual, and 0 days are blank for broken tracking.
    The calendar has no term or exams after 21 Mar 2025, so later days are taken for vacation.
    5 academic weeks were tracked in under three years, too few to tell an odd week from the rhythm.
    35 days have too few like days to be judged.

    """
}

// The term ends on Friday 10 December. `last_counted` is the last day that's counted with a period.
test "that caution comes first, just if a tracked day is past every term and exam and their weekend" {
  (more_dates, end, last_counted) = each(
    ("", "10 Dec 2021", "2021-12-12"),
    ("2021,exam,Tests,2021-11-01,2021-11-05", "10 Dec 2021", "2021-12-12"),
    ("2021,exam,Finals,2021-12-06,2021-12-14", "14 Dec 2021", "2021-12-14"),
    ("2021,exam,Finals,2021-12-11,2021-12-17", "17 Dec 2021", "2021-12-17"),
    ("2021,exam,Finals,2021-12-15,2021-12-18", "18 Dec 2021", "2021-12-19"),
    ("2021,holiday,Closure,2021-12-11,2021-12-31", "10 Dec 2021", "2021-12-12"),
    ("2021,application,Deadline,2022-01-05,", "10 Dec 2021", "2021-12-12"),
  )

  calendar_csv = "year,kind,name,start,end\n2021,term,Autumn,2021-09-27,2021-12-10\n{more_dates}\n"
  var site = Site.with_calendar(calendar_csv, "2021-09-01", "2021-12-31")
  last_tracked = later(on("2021-12-09"), each(0..13))
  site.scale(later(last_tracked, 1).through(on("2021-12-31")), 0.0)
  history = site.history()
  for range in [all_dates, DateRange { to: on("2021-10-01") }] {
    expect cautions(history, range)[0]
      == if last_tracked > on(last_counted) {
        "The calendar has no term or exams after {end}, so later days are taken for vacation."
      } else {
        growth_unknown
      }
  }
}

// Empties the first `count` vacation days of each academic year.
fn with_empty_days(count: Int) -> Site {
  var site = Site.with_calendar(two_terms(5), "2021-08-02", "2025-07-27")
  vacation = site.analyzed().filter(day => day.place.week.phase.season == :vacation)
  for _, year in vacation.group_by(day => day.place.year) {
    for day in year.first_items(count) { site.scale([day.date], 0.0) }
  }

  site
}

test "empty vacations are said to hide growth" {
  expect render(with_empty_days(366).history(keep_zeros: true)) == """
    Visits from 2 Aug 2021 to 27 Jul 2025.
    The trend is level at 999 visits on a typical day in term.
    0 days are unusual, and 0 days are blank for broken tracking.
    So many days have no visits that growth or decline may be hidden.

    """
}

const growth_hidden = "So many days have no visits that growth or decline may be hidden."

test "however many days are empty, the trend shows the true growth or says that it may not" {
  var site = with_empty_days(each(0, 20, 36, 80, 150, 366))
  site.grow(1.1)
  history = site.history(keep_zeros: true)
  days = history.days
  found = F64(days[days.size - 1].parts?.trend else 0) / F64(days[0].parts?.trend else 0)
  expect (found / 1.1.pow(F64(days.size) / 365.0) - 1.0).abs() <= 0.02
    or cautions(history).has(growth_hidden)
}

// There are 100 tracked ordinary days. The holiday and the outage are empty too, and don't count.
test "that caution takes over a tenth of the tracked ordinary days, whatever the range" {
  more_dates = "2021,holiday,Break,2021-08-02,2021-08-21\n,broken,,2021-11-15,2021-11-24\n"
  var site = Site.with_calendar(two_terms(1) + more_dates, "2021-08-02", "2021-12-09")
  (empty, keep_zeros) = (each(10, 11), each(true, false))
  site.scale(stretch(on("2021-08-02"), 20 + empty), 0.0)
  site.scale(from_to("2021-11-15", "2021-11-24"), 0.0)
  history = site.history(keep_zeros)
  for range in [all_dates, DateRange { from: on("2021-10-01") }] {
    found = cautions(history, range)
    expect found.find(growth_hidden) == if keep_zeros and empty > 10 { some(1) } else { none }
    expect found[0] == growth_unknown and found.any(caution => caution.starts_with("Broken"))
  }
}
