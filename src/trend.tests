import random
import time { Date }
import ./analysis { History }
import ./campus
import ./formats
import ./helpers { alarms, called, day_on, from_to, later, stretch }
import ./steady { Site, year_days }
import ./summary

fn steady_growth() -> List<Point> { List.filled_by(700, day => Point { day, value: 10 * day }) }

// The outermost knots are in the middle of their weeks, so the three days beyond them are level.
fn follows_growth(points: [Point]) -> Bool {
  smooth(points) == points.map(point => 10 * point.day.clamp(3, 696))
}

test "steady growth is followed to both ends" { expect follows_growth(steady_growth()) }

test "a long gap doesn't bend the trend" {
  expect follows_growth(steady_growth().filter(point => point.day < 200 or point.day > 380))
}

test "nor does a slump of a month, even in the latest one" {
  start = each(0, 300, 670)
  var points = steady_growth()
  for at in start..start + 30 { points[at].value = -50_000 }
  expect follows_growth(points)
}

test "a single day is its own trend" { expect smooth([Point { day: 5, value: 42 }]) == [42] }

test "a lasting fall is a step, and the days before it are ordinary" {
  var site = Site()
  site.scale(from_to("2024-02-07", "2025-07-27"), 0.5)
  expect summary.render(site.history()) == """
    Visits from 2 Aug 2021 to 27 Jul 2025.
    The trend fell from 999 to 499 visits on a typical day in term.
    A lasting change on Wed 7 Feb 2024 took the trend from 999 to 499.
    0 days are unusual, and 0 days are blank for broken tracking.

    """
}

test "a change during an outage falls on the first tracked day after it" {
  var site = Site()
  site.scale(from_to("2023-10-09", "2023-10-22"), 0.0)
  site.scale(from_to("2023-10-23", "2025-07-27"), 2.0)
  expect summary.render(site.history()) == """
    Visits from 2 Aug 2021 to 27 Jul 2025.
    The trend rose from 999 to 1,999 visits on a typical day in term.
    A lasting change on Mon 23 Oct 2023 took the trend from 999 to 1,999.
    0 days are unusual, and 14 days are blank for broken tracking.

    """
}

test "two steps that undo each other are both told, though the trend ends where it began" {
  var site = Site()
  site.scale(from_to("2022-11-02", "2024-02-06"), 0.5)
  expect summary.render(site.history()) == """
    Visits from 2 Aug 2021 to 27 Jul 2025.
    The trend is level at 999 visits on a typical day in term.
    A lasting change on Wed 2 Nov 2022 took the trend from 999 to 499.
    A lasting change on Wed 7 Feb 2024 took the trend from 499 to 999.
    0 days are unusual, and 0 days are blank for broken tracking.

    """
}

test "a slump of ten weeks is labeled, and is no step" {
  var site = Site()
  slump = from_to("2023-10-02", "2023-12-10")
  site.scale(slump, 0.5)
  history = site.history()
  expect summary.findings(history)[1..] == [
    "The trend is level at 999 visits on a typical day in term.",
    "70 days are unusual, and 0 days are blank for broken tracking.",
  ]

  expect called(history.days, :low) == slump
  expect slump.all(date => {
    day_on(history.days, date).parts?.surprise == if date.weekday() <= 5 { -500 } else { -250 }
  })
}

// Whether a change is a step goes by how far into the file it comes, and how long it lasts.
fn days_in(count: Int) -> Date { later(steady.first_day, count) }

// Returns the days on which the trend jumps by over 5%, and checks that the findings tell of just
// those. Growth across a gap isn't a jump, so a longer gap allows for more.
fn steps_told(history: History) -> List<Date> {
  trends = history.days.filter_map(day => day.parts.map(parts => (day.date, parts.trend)))
  var jumps = List<Date>(), sentences = List<Text>()
  for next in 1..trends.size {
    ((earlier, from), (date, to)) = (trends[next - 1], trends[next])
    allowed = 0.05 + 0.002 * F64(time.days_between(earlier, date))
    if (F64(to) / F64(from)).ln().abs() <= allowed { continue }
    jumps.push(date)
    sentences.push(
      "A lasting change on {formats.day_name(date)} took the trend "
        + "from {from.with_commas()} to {to.with_commas()}."
    )
  }

  findings = summary.findings(history)
  expect findings[2..findings.size - 1] == sentences
  jumps
}

// Each change is a day, and the share of its traffic that the site keeps from then on.
fn changed(years: Int, changes: [(Date, F64)]) -> Site {
  var site = Site(years)
  for (first, share) in changes {
    site.scale(site.dates().filter(date => date >= first), share)
  }

  site
}

fn expect_steps(history: History, changes: [(Date, F64)]) {
  expect steps_told(history) == changes.map(change => change.0)
  for day in history.days {
    parts = day.parts else continue
    var truth = 1000.0
    for (first, share) in changes {
      if first <= day.date { truth *= share }
    }

    expect (F64(parts.trend + 1) - truth).abs() <= 1.0
  }
}

test "a change that lasts is a step on its own day, whenever it comes, and no day is labeled" {
  set_time_limit(120s)
  years = each(3, 4)
  first = days_in(each(182, 300, 420, 497, 551, 727, years * year_days - 182))
  changes = [(first, each(0.1, 0.66, 1.5, 3.0))]
  history = changed(years, changes).history()
  expect_steps(history, changes)
  expect alarms(history.days) == []
}

test "each of several changes is a step, even if they undo each other or come a year apart" {
  set_time_limit(120s)
  first = days_in(each(200, 450))
  changes = [(first, each(0.5, 2.0)), (later(first, each(182, 250, 364, 440)), each(0.5, 2.0))]
  history = changed(each(3, 4), changes).history()
  expect_steps(history, changes)
  expect alarms(history.days) == []
}

test "a change that has held for under 26 weeks is labeled, and leaves the trend alone" {
  set_time_limit(120s)
  length = each(30, 120, 175)
  spell = stretch(days_in(each(0, 70, 600, 1300, 1456).clamp(0, 1456 - length)), length)
  var site = Site()
  site.scale(spell, each(0.3, 2.0))
  history = site.history()
  expect_steps(history, [])
  expect alarms(history.days) == spell
}

test "a drop that passes is labeled on either side of a step, and doesn't move the step" {
  set_time_limit(120s)
  changes = [(days_in(800), each(0.5, 2.0))]
  var site = changed(4, changes)
  (first, length) = each((436, 14), (700, 70), (795, 1), (805, 1), (830, 14), (900, 70))
  drop = stretch(days_in(first), length)
  site.scale(drop, each(0.1, 0.5))
  history = site.history()
  expect_steps(history, changes)
  expect (alarms(history.days), called(history.days, :high)) == (drop, [])
}

test "steady growth or decline is no step, however long a gap it crosses" {
  var site = Site(years: 5)
  yearly = each(0.6, 1.2, 2.0)
  for at, date in site.dates() { site.scale([date], yearly.pow(F64(at) / 364.0)) }
  site.scale(stretch(days_in(each(250, 700)), each(60, 250, 500)), 0.0)
  expect steps_told(site.history()) == []
}

test "nor is a change that takes months, even with a slump after it" {
  var site = Site()
  for at, date in site.dates()[600..] { site.scale([date], 0.5.pow(F64(min(at, 150)) / 150.0)) }
  site.scale(stretch(days_in(760), each(0, 14)), 0.2)
  expect steps_told(site.history()) == []
}

test "on a noisy site that grows and whose terms move, a step is found to within a day" {
  set_time_limit(120s)
  first = each(250, 440, 620, 860)
  percent = each(50, 66, 150)
  var counts = campus.traffic(each(1092, 1456), 0.15, u64(first), campus.uneven)
  for edit count in counts[first..] { count = count * percent / 100 }
  history = campus.history(counts, campus: campus.uneven)
  expect steps_told(history) is [found] and time.days_between(helpers.day(first), found).abs() <= 1
  expect alarms(history.days).size <= 1
}

test "two slumps don't add up to a lasting change" {
  var site = Site()
  site.scale(stretch(days_in(600), 105) + stretch(days_in(705 + each(21, 42)), 105), 0.5)
  expect not site.analyzed().any(day => day.is_step)
}

test "a tracked week needn't have all its days" {
  changes = [(days_in(1456 - 196), 0.5)]
  var site = changed(4, changes)
  site.scale(site.dates().filter(date => date.weekday() >= 6), 0.0)
  expect steps_told(site.history()) == [days_in(1456 - 196)]
}

test "a file of under three years has no steps" {
  expect not changed(2, [(days_in(300), 0.5)]).analyzed().any(day => day.is_step)
}

test "growth by the same number of visits each day is no step across a gap" {
  years = each(3, 4)
  var site = Site(years)
  for at, date in site.dates() { site.scale([date], 1.0 + F64(at) / 182.0) }
  site.scale(stretch(days_in(each(190, 230, 390, 510)), each(300, 364)), 0.0)
  expect not site.analyzed().any(day => day.is_step)
}

test "noise is no step, however wild" {
  var rng = random.new(each(1, 2, 3, 4))
  counts = List.filled_by(campus.four_years, _ => 3.pow(rng.below(20)))
  expect not campus.analyzed(counts).any(day => day.is_step)
}

test "if a change goes back and returns, a fall is a step the second time, and a rise the first" {
  (share, step) = each((0.5, 700), (2.0, 600))
  var site = changed(4, [(days_in(600), share)])
  site.scale(stretch(days_in(670), 30), 1.0 / share)
  expect steps_told(site.history()) == [days_in(step)]
}
