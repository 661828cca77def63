import time
import ./campus { analyzed, traffic }
import ./helpers { from_to, later, on, range_of, stretch }
import ./steady { Site, three_terms, two_terms }
import ./summary

test "a year of broken tracking doesn't count as a second year" {
  expect find(campus.history(traffic(days: 364) + List.filled(364, 0)))
    == find(campus.history(traffic(days: 364)))
}

test "in one year of data, a gap never lowers the trend without a warning" {
  var counts = traffic(days: 364)
  healthy = analyzed(counts)
  first = 15 * each(0..24)
  for at in first..min(first + each(10, 60, 240), 364) { counts[at] = 0 }
  history = campus.history(counts)
  if find(history).any(caution => caution.contains("too low")) { return }

  for at, day in history.days {
    (some(found), some(truth)) = (day.parts, healthy[at].parts) else continue
    expect found.trend * 100 >= truth.trend * 99
  }
}

test "there's no such warning if other years show the weeks of the gap" {
  var counts = traffic(days: 728)
  for at in 56..133 { counts[at] = 0 }
  expect not find(campus.history(counts)).any(caution => caution.contains("too low"))
}

fn blames_tracking(site: Site) -> Bool {
  find(site.history()).any(caution => caution.starts_with("Broken tracking hides 1 week"))
}

test "a week of term that holidays take up isn't said to be hidden by broken tracking" {
  var site = Site(years: 2)
  (first, second) = (stretch(on("2021-10-11"), 7), stretch(on("2022-10-10"), 7))
  site.add_closure(first)
  if each(true, false) { site.add_closure(second) } else { site.add_outage(second) }
  expect not blames_tracking(site)
}

test "but a holiday doesn't excuse an outage that hides the rest of its week" {
  var site = Site(years: 1)
  site.add_holiday("Founders Day", [on("2021-10-11")], 0.5)
  site.add_outage(stretch(on("2021-10-12"), 6))
  expect blames_tracking(site)
}

test "an outage in a range hides no week that another year shows" {
  var site = Site()
  site.add_outage(stretch(on("2021-10-11"), 7))
  expect find(site.history(), range_of(on("2021-09-27"), 75)) == []
}

test "a range counts its own weeks with few years and its unjudged days, and keeps the cautions about its trend" {
  var site = Site(years: 1)
  site.add_outage(stretch(on("2021-10-11"), 7))
  expect find(site.history(), range_of(on("2022-01-16"), 9)) == [
    "Growth or decline can't be told from the term rhythm until a second year is tracked.",
    "Broken tracking hides 1 week of term in every year, so the trend may be too low or too high.",
    "3 academic weeks were tracked in under three years, too few to tell an odd week from the rhythm.",
    "9 days have too few like days to be judged.",
  ]
}

const cannot_tell_growth =
  "Growth or decline can't be told from the term rhythm until a second year is tracked."

test "a large fall in just over a year isn't called level without a caution" {
  var site = Site.with_calendar(three_terms(), "2022-12-01", "2023-12-31")
  site.grow(0.6)
  expect find(site.history()).has(cannot_tell_growth)
}

test "growth can't be told while 20 pairs of a week and a weekday were tracked twice" {
  expect summary.render(Site.with_calendar(two_terms(5), "2021-12-01", "2022-12-19").history())
    == """
      Visits from 1 Dec 2021 to 19 Dec 2022.
      The trend is level at 999 visits on a typical day in term.
      0 days are unusual, and 0 days are blank for broken tracking.
      Growth or decline can't be told from the term rhythm until a second year is tracked.
      52 academic weeks were tracked in under three years, too few to tell an odd week from the rhythm.
      350 days have too few like days to be judged.

      """
}

test "but it can with 21" {
  expect summary.render(Site.with_calendar(two_terms(5), "2021-12-01", "2022-12-20").history())
    == """
      Visits from 1 Dec 2021 to 20 Dec 2022.
      The trend is level at 999 visits on a typical day in term.
      0 days are unusual, and 0 days are blank for broken tracking.
      52 academic weeks were tracked in under three years, too few to tell an odd week from the rhythm.
      350 days have too few like days to be judged.

      """
}

// A gap of some weekdays leaves the years fewer days in common, and as many weeks.
test "however little the years overlap, the trend shows the true growth or says that it can't" {
  set_time_limit(120s)
  first = on(each("2022-09-14", "2022-12-01", "2023-03-06", "2023-07-20"))
  last = later(first, each(360, 372, 379, 383, 386, 393, 400, 420))
  yearly = each(0.6, 1.5)
  var site = Site.with_calendar(three_terms(), "{first}", "{last}")
  site.grow(yearly)
  if each(false, true) {
    for date in first.through(later(first, 60)) {
      if date.weekday() is 2..=5 { site.scale([date], 0.0) }
    }
  }

  history = site.history()
  tracked = history.days.filter(day => day.parts is not none)
  (start, end) = (tracked[0], tracked[tracked.size - 1])
  found = F64(end.parts?.trend else 0) / F64(start.parts?.trend else 0)
  truth = yearly.pow(F64(time.days_between(start.date, end.date)) / 365.0)
  expect ((found / truth - 1.0).abs() <= 0.02) != find(history).has(cannot_tell_growth)
}

test "a calendar that has run out is mentioned" {
  expect summary.render(Site.with_calendar(two_terms(4), "2021-08-02", "2025-07-27").history())
    == """
      Visits from 2 Aug 2021 to 27 Jul 2025.
      The trend is level at 999 visits on a typical day in term.
      0 days are unusual, and 0 days are blank for broken tracking.
      The calendar has no term or exams after 21 Mar 2025, so later days are taken for vacation.
      5 academic weeks were tracked in under three years, too few to tell an odd week from the rhythm.
      35 days have too few like days to be judged.

      """
}

// The term ends on Friday 10 December. `last_counted` is the last day that's counted with a period.
test "that caution comes first, just if a tracked day is past every term and exam and their weekend" {
  (more_dates, end, last_counted) = each(
    ("", "10 Dec 2021", "2021-12-12"),
    ("2021,exam,Tests,2021-11-01,2021-11-05", "10 Dec 2021", "2021-12-12"),
    ("2021,exam,Finals,2021-12-06,2021-12-14", "14 Dec 2021", "2021-12-14"),
    ("2021,exam,Finals,2021-12-11,2021-12-17", "17 Dec 2021", "2021-12-17"),
    ("2021,exam,Finals,2021-12-15,2021-12-18", "18 Dec 2021", "2021-12-19"),
    ("2021,holiday,Closure,2021-12-11,2021-12-31", "10 Dec 2021", "2021-12-12"),
    ("2021,application,Deadline,2022-01-05,", "10 Dec 2021", "2021-12-12"),
  )

  calendar_csv = "year,kind,name,start,end\n2021,term,Autumn,2021-09-27,2021-12-10\n{more_dates}\n"
  var site = Site.with_calendar(calendar_csv, "2021-09-01", "2021-12-31")
  last_tracked = later(on("2021-12-09"), each(0..13))
  site.scale(later(last_tracked, 1).through(on("2021-12-31")), 0.0)
  history = site.history()
  for range in [all_dates, DateRange { to: on("2021-10-01") }] {
    expect find(history, range)[0]
      == if last_tracked > on(last_counted) {
        "The calendar has no term or exams after {end}, so later days are taken for vacation."
      } else {
        cannot_tell_growth
      }
  }
}

// Empties the first `count` vacation days of each academic year.
fn with_empty_days(count: Int) -> Site {
  var site = Site.with_calendar(two_terms(5), "2021-08-02", "2025-07-27")
  vacation = site.analyzed().filter(day => day.place.week.phase.season == :vacation)
  for _, year in vacation.group_by(day => day.place.year) {
    for day in year.first_items(count) { site.scale([day.date], 0.0) }
  }

  site
}

test "empty vacations are said to hide growth" {
  expect summary.render(with_empty_days(366).history(keep_zeros: true)) == """
    Visits from 2 Aug 2021 to 27 Jul 2025.
    The trend is level at 999 visits on a typical day in term.
    0 days are unusual, and 0 days are blank for broken tracking.
    So many days have no visits that growth or decline may be hidden.

    """
}

const growth_hidden = "So many days have no visits that growth or decline may be hidden."

test "however many days are empty, the trend shows the true growth or says that it may not" {
  var site = with_empty_days(each(0, 20, 36, 80, 150, 366))
  site.grow(1.1)
  history = site.history(keep_zeros: true)
  days = history.days
  found = F64(days[days.size - 1].parts?.trend else 0) / F64(days[0].parts?.trend else 0)
  expect (found / 1.1.pow(F64(days.size) / 365.0) - 1.0).abs() <= 0.02
    or find(history).has(growth_hidden)
}

// There are 100 tracked ordinary days. The holiday and the outage are empty too, and don't count.
test "that caution takes over a tenth of the tracked ordinary days, whatever the range" {
  more_dates = "2021,holiday,Break,2021-08-02,2021-08-21\n,broken,,2021-11-15,2021-11-24\n"
  var site = Site.with_calendar(two_terms(1) + more_dates, "2021-08-02", "2021-12-09")
  (empty, keep_zeros) = (each(10, 11), each(true, false))
  site.scale(stretch(on("2021-08-02"), 20 + empty), 0.0)
  site.scale(from_to("2021-11-15", "2021-11-24"), 0.0)
  history = site.history(keep_zeros)
  for range in [all_dates, DateRange { from: on("2021-10-01") }] {
    found = find(history, range)
    expect found.find(growth_hidden) == if keep_zeros and empty > 10 { some(1) } else { none }
    expect found[0] == cannot_tell_growth and found.any(caution => caution.starts_with("Broken"))
  }
}
