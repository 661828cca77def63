import ./campus { analyzed, traffic }
import ./helpers { from_to, later, on, on_each, range_of, stretch }
import ./steady { Site }

test "the unusual days are listed with what was expected of them" {
  var counts = List.filled(70, 1000)
  counts[58] = 2500
  counts[60] = 0
  counts[65] = 100
  expect render(campus.history(counts + [1000])) == """
    Visits from 1 Aug 2022 to 10 Oct 2022.
    The trend is level at 1,000 visits on a typical day in term.
    2 days are unusual, and 1 day is blank for broken tracking.
    Growth or decline can't be told from the term rhythm until a second year is tracked.
    11 academic weeks were tracked in under three years, too few to tell an odd week from the rhythm.
    68 days have too few like days to be judged.

    date             visits  expected  surprise  when
    Wed 28 Sep 2022   2,500     1,000    +1,500  Autumn week 1
    Wed 5 Oct 2022      100     1,000      −900  Autumn week 2

    """
}

test "a growing site that ends in a vacation is still said to grow" {
  expect findings(campus.history(traffic()))[1].starts_with("The trend rose from")
}

test "what's expected of a day allows for its week and its weekday" {
  vacation_sunday = 1112
  var counts = traffic()
  expected = counts[vacation_sunday]
  counts[vacation_sunday] = 900
  row = render(campus.history(counts)).lines().last() else panic("the table has a row")
  expect row.words().list()[..7]
    == ["Sun", "17", "Aug", "2025", "900", "{expected}", "+{900 - expected}"]
}

test "broken days at either end aren't reported as a trend of nothing" {
  counts = List.filled(10, 0) + List.filled(100, 1000) + List.filled(10, 0)
  expect findings(campus.history(counts))[1]
    == "The trend is level at 1,000 visits on a typical day in term."
}

test "a vacation's level isn't reported as that of a day in term" {
  var counts = List.filled(160, 400)
  for at in 56..133 { counts[at] = 0 }
  expect findings(campus.history(counts))[1]
    == "The trend is level at 400 visits on a typical day out of term."
}

expect describe_trend([1200, 900], true)
  == "The trend fell from 1,200 to 900 visits on a typical day in term."

test "a year of holidays is no second year, and a holiday in term doesn't show the term's level" {
  var site = Site(years: 2)
  site.add_closure(from_to("2021-09-27", "2023-07-30"))
  history = site.history()
  expect findings(history)[1] == "The trend is level at 399 visits on a typical day out of term."
  expect cautions.find(history)[..2] == [
    "Growth or decline can't be told from the term rhythm until a second year is tracked.",
    "8 academic weeks were tracked in under three years, too few to tell an odd week from the rhythm.",
  ]
}

test "holidays are totaled only if one was tracked" {
  var site = Site(years: 1)
  site.list_holiday("Open day", [on("2021-10-11")])
  site.set_visits([on("2021-10-11")], 1000)
  expect findings(site.history())[2] == "Holidays account for +1 visit on 1 tracked day."
  site.set_visits([on("2021-10-11")], 0)
  expect findings(site.history())[2..]
    == ["0 days are unusual, and 1 day is blank for broken tracking."]
}

test "a range leaves out the spikes, holidays and broken days before it" {
  var site = Site()
  founders_days = on_each(["2021-10-11", "2022-10-19", "2023-11-03", "2024-10-22"])
  site.add_holiday("Founders Day", founders_days, 0.5)
  site.add_outage(from_to("2021-11-08", "2021-11-10"))
  site.set_visits(from_to("2022-07-31", "2022-08-01"), 1999)
  site.set_visits([on("2024-02-14")], 299)
  expect render(site.history(), DateRange { from: on("2022-08-01") }) == """
    Visits from 1 Aug 2022 to 27 Jul 2025.
    The trend is level at 999 visits on a typical day in term.
    Holidays account for −1,500 visits on 3 tracked days.
    2 days are unusual, and 0 days are blank for broken tracking.

    date             visits  expected  surprise  when
    Mon 1 Aug 2022    1,999       399    +1,600  8 weeks before Autumn
    Wed 14 Feb 2024     299       999      −700  Spring week 6

    """
}

test "and those after it, even if it ends in an outage" {
  var site = Site()
  site.add_outage(from_to("2024-11-13", "2024-11-19"))
  site.set_visits([on("2023-03-01"), on("2025-02-05")], 2999)
  expect render(site.history(), DateRange { to: on("2024-11-15") }) == """
    Visits from 2 Aug 2021 to 15 Nov 2024.
    The trend is level at 999 visits on a typical day in term.
    1 day is unusual, and 3 days are blank for broken tracking.

    date            visits  expected  surprise  when
    Wed 1 Mar 2023   2,999       999    +2,000  Spring week 8

    """
}

test "a range that reaches past the visits stops where they do" {
  var site = Site()
  site.set_visits([on("2023-03-01")], 2999)
  expect render(site.history(), DateRange { from: on("2000-01-01"), to: on("2040-12-31") }) == """
    Visits from 2 Aug 2021 to 27 Jul 2025.
    The trend is level at 999 visits on a typical day in term.
    1 day is unusual, and 0 days are blank for broken tracking.

    date            visits  expected  surprise  when
    Wed 1 Mar 2023   2,999       999    +2,000  Spring week 8

    """
}

fn halved() -> Site {
  var site = Site()
  site.scale(from_to("2023-02-08", "2025-07-27"), 0.5)
  site
}

test "a range tells of a step in it" {
  range = DateRange { from: on("2021-10-04"), to: on("2025-03-21") }
  expect render(halved().history(), range) == """
    Visits from 4 Oct 2021 to 21 Mar 2025.
    The trend fell from 999 to 499 visits on a typical day in term.
    A lasting change on Wed 8 Feb 2023 took the trend from 999 to 499.
    0 days are unusual, and 0 days are blank for broken tracking.

    """
}

test "even on its first tracked day or its last, but not of one just outside it" {
  var site = halved()
  step = on("2023-02-08")
  site.add_outage(stretch(later(step, -3), 3))
  history = site.history()
  sentence = "A lasting change on Wed 8 Feb 2023 took the trend from 999 to 499."
  for (first, last, change, is_told) in [
    (0, 30, "is level at 499", true),
    (-2, 30, "is level at 499", true),
    (-30, 0, "fell from 999 to 499", true),
    (1, 30, "is level at 499", false),
    (-30, -1, "is level at 999", false),
  ] {
    found = findings(history, DateRange { from: later(step, first), to: later(step, last) })
    expect found[1] == "The trend {change} visits on a typical day in term."
    expect found[2..found.size - 1].join("") == if is_told { sentence } else { "" }
  }
}

test "a short range of a long history has no cautions, and its trend is still a day in term" {
  history = Site().history()
  for first in on_each(["2021-08-02", "2021-09-27", "2025-01-06"]) {
    expect render(history, range_of(first, 21)).lines()[1..] == [
      "The trend is level at 999 visits on a typical day in term.",
      "0 days are unusual, and 0 days are blank for broken tracking.",
    ]
  }
}
