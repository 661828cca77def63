import ./campus { analyzed, traffic }
import ./steady { Site, stretch }

test "the unusual days are listed with what was expected of them" {
  var counts = List.filled(70, 1000)
  counts[58] = 2500
  counts[60] = 0
  counts[65] = 100
  expect render(analyzed(counts + [1000])) == """
    Visits from 1 Aug 2022 to 10 Oct 2022.
    The trend is level at 1,000 visits on a typical day in term.
    2 days are unusual, and 1 day is blank for broken tracking.
    Growth or decline can't be told from the term rhythm until a second year is tracked.
    11 academic weeks were tracked in under three years, too few to tell an odd week from the rhythm.
    68 days have too few like days to be judged.

    date             visits  expected  surprise  when
    Wed 28 Sep 2022   2,500     1,000    +1,500  Autumn week 1
    Wed 5 Oct 2022      100     1,000      −900  Autumn week 2

    """
}

test "a growing site that ends in a vacation is still said to grow" {
  expect findings(analyzed(traffic()))[1].starts_with("The trend rose from")
}

test "what's expected of a day allows for its week and its weekday" {
  vacation_sunday = 1112
  var counts = traffic()
  usual = counts[vacation_sunday]
  counts[vacation_sunday] = 900
  row = render(analyzed(counts)).lines().last() else panic("the table has a row")
  expect row.words().list()[..7] == ["Sun", "17", "Aug", "2025", "900", "{usual}", "+{900 - usual}"]
}

test "broken days at either end aren't reported as a trend of nothing" {
  counts = List.filled(10, 0) + List.filled(100, 1000) + List.filled(10, 0)
  expect findings(analyzed(counts))[1]
    == "The trend is level at 1,000 visits on a typical day in term."
}

test "a year of broken tracking doesn't count as a second year" {
  expect cautions(analyzed(traffic(days: 364) + List.filled(364, 0)))
    == cautions(analyzed(traffic(days: 364)))
}

test "a vacation's level isn't reported as that of a day in term" {
  var counts = List.filled(160, 400)
  for at in 56..133 { counts[at] = 0 }
  expect findings(analyzed(counts))[1]
    == "The trend is level at 400 visits on a typical day out of term."
}

test "in one year of data, a gap never lowers the trend without a warning" {
  var counts = traffic(days: 364)
  healthy = analyzed(counts)
  first = 15 * each(0..24)
  for at in first..min(first + each(10, 60, 240), 364) { counts[at] = 0 }
  days = analyzed(counts)
  if cautions(days).any(caution => caution.contains("too low")) { return }

  for at, day in days {
    (some(found), some(truth)) = (day.parts, healthy[at].parts) else continue
    expect found.trend * 100 >= truth.trend * 99
  }
}

test "there's no such warning if other years show the weeks of the gap" {
  var counts = traffic(days: 728)
  for at in 56..133 { counts[at] = 0 }
  expect not cautions(analyzed(counts)).any(caution => caution.contains("too low"))
}

expect describe_trend([1200, 900], true)
  == "The trend fell from 1,200 to 900 visits on a typical day in term."

fn blames_tracking(site: Site) -> Bool {
  cautions(site.analyzed()).any(caution => caution.starts_with("Broken tracking hides 1 week"))
}

test "a week of term that holidays take up isn't said to be hidden by broken tracking" {
  var site = Site(years: 2)
  (first, second) = (stretch(70, 7), stretch(70 + steady.year, 7))
  site.add_closure(first)
  if each(true, false) { site.add_closure(second) } else { site.add_outage(second) }
  expect not blames_tracking(site)
}

test "but a holiday doesn't excuse an outage that hides the rest of its week" {
  var site = Site(years: 1)
  site.add_holiday("Founders Day", [70], 0.5)
  site.add_outage(stretch(71, 6))
  expect blames_tracking(site)
}

test "a year of holidays is no second year, and a holiday in term doesn't show the term's level" {
  var site = Site(years: 2)
  site.add_closure(stretch(56, 2 * steady.year - 56))
  days = site.analyzed()
  expect findings(days)[1] == "The trend is level at 399 visits on a typical day out of term."
  expect cautions(days)[..2] == [
    "Growth or decline can't be told from the term rhythm until a second year is tracked.",
    "8 academic weeks were tracked in under three years, too few to tell an odd week from the rhythm.",
  ]
}

test "holidays are totaled only if one was tracked" {
  var site = Site(years: 1)
  site.list_holiday("Open day", [70])
  site.set_visits([70], 1000)
  expect findings(site.analyzed())[2] == "Holidays account for +1 visit on 1 tracked day."
  site.set_visits([70], 0)
  expect findings(site.analyzed())[2..]
    == ["0 days are unusual, and 1 day is blank for broken tracking."]
}
