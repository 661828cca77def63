import random
import ./helpers { on }
import ./summary
import ./winter { Site, alarms, later, semesters, three_terms }

// The Closure leaves few ordinary days in its last week, and the deadline covers them all.
fn with_january_deadline(first_year: Int, rush: F64) -> Site {
  var site = Site(semesters(first_year, 4), "{first_year}-09-01", "{first_year + 4}-04-30")
  for year in first_year..first_year + 4 { site.add_deadline(year, on("{year + 1}-01-05"), rush) }
  site
}

test "a deadline just after a closure is no surprise, with or without a rush" {
  var site = with_january_deadline(2018, each(1.0, 3.0))
  expect summary.render(site.analyzed()) == """
    Visits from 1 Sep 2018 to 30 Apr 2022.
    The trend is level at 999 visits on a typical day in term.
    Holidays account for −7,560 visits on 36 tracked days.
    0 days are unusual, and 0 days are blank for broken tracking.
    6 days have too few like days to be judged.

    """
  site.list_closure_as_broken()
  expect alarms(site.analyzed()) == []
}

// The calendar repeats after 28 years.
test "nor is it whichever weekdays those dates fall on" {
  set_time_limit(120s)
  expect alarms(with_january_deadline(each(2000..2028), each(1.0, 3.0)).analyzed()) == []
}

test "traffic that's made of just weeks, weekdays, rushes and a closure leaves no surprise" {
  set_time_limit(120s)
  after_new_year = each(-10..10)
  var rng = random.new(u64(4 * (after_new_year + 10) + each(0..4)))
  has_semesters = rng.below(4) > 0
  (first, years) = if has_semesters { (2000 + rng.below(28), 3 + rng.below(3)) } else { (2022, 4) }
  calendar_csv = if has_semesters { semesters(first, years) } else { three_terms() }
  var site = Site(calendar_csv, "{first}-09-01", "{first + years}-04-30")

  rush = [1.0, 1.25, 2.0, 3.0][rng.below(4)]
  for year in first..first + years {
    site.add_deadline(year, later(on("{year + 1}-01-01"), after_new_year), rush)
  }

  if rng.below(2) == 0 { site.vary_weeks(edit rng) }
  if rng.below(3) == 0 { site.list_closure_as_broken() }
  days = site.analyzed()
  expect alarms(days) == []

  // Counts are rounded, and a rush multiplies what that does to a week.
  expect days.filter(day => (day.parts?.surprise else 0).abs() > 8).map(day => day.date) == []
}
