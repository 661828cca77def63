import ./steady { Site, called, positions }
import ./summary

fn steady_growth() -> List<Point> { List.filled_by(700, day => Point { day, value: 10 * day }) }

// The outermost knots are in the middle of their weeks, so the three days beyond them are level.
fn follows_growth(points: [Point]) -> Bool {
  smooth(points) == points.map(point => 10 * point.day.clamp(3, 696))
}

test "steady growth is followed to both ends" { expect follows_growth(steady_growth()) }

test "a long gap doesn't bend the trend" {
  expect follows_growth(steady_growth().filter(point => point.day < 200 or point.day > 380))
}

test "nor does a slump of a month, even in the latest one" {
  start = each(0, 300, 670)
  var points = steady_growth()
  for at in start..start + 30 { points[at].value = -50_000 }
  expect follows_growth(points)
}

test "a single day is its own trend" { expect smooth([Point { day: 5, value: 42 }]) == [42] }

test "a lasting fall is a step, and the days before it are ordinary" {
  var site = Site()
  site.scale(positions("2024-02-07", "2025-07-27"), 0.5)
  expect summary.render(site.analyzed()) == """
    Visits from 2 Aug 2021 to 27 Jul 2025.
    The trend fell from 999 to 499 visits on a typical day in term.
    A lasting change on Wed 7 Feb 2024 took the trend from 999 to 499.
    0 days are unusual, and 0 days are blank for broken tracking.

    """
}

test "a change during an outage falls on the first tracked day after it" {
  var site = Site()
  site.scale(positions("2023-10-09", "2023-10-22"), 0.0)
  site.scale(positions("2023-10-23", "2025-07-27"), 2.0)
  expect summary.render(site.analyzed()) == """
    Visits from 2 Aug 2021 to 27 Jul 2025.
    The trend rose from 999 to 1,999 visits on a typical day in term.
    A lasting change on Mon 23 Oct 2023 took the trend from 999 to 1,999.
    0 days are unusual, and 14 days are blank for broken tracking.

    """
}

test "a slump of ten weeks is labeled, and is no step" {
  var site = Site()
  slump = positions("2023-10-02", "2023-12-10")
  site.scale(slump, 0.5)
  days = site.analyzed()
  expect summary.findings(days)[1..] == [
    "The trend is level at 999 visits on a typical day in term.",
    "70 days are unusual, and 0 days are blank for broken tracking.",
  ]

  expect called(days, :low) == slump
  expect slump.all(at => days[at].parts?.surprise == if at % 7 < 5 { -500 } else { -250 })
}
