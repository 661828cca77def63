import ./helpers { on }
import ./summary
import ./winter { Site, alarms, semesters }

// The Closure leaves few ordinary days in its last week, and the deadline covers them all.
fn with_january_deadline(first_year: Int, rush: F64) -> Site {
  var site = Site(semesters(first_year, 4), "{first_year}-09-01", "{first_year + 4}-04-30")
  for year in first_year..first_year + 4 { site.add_deadline(year, on("{year + 1}-01-05"), rush) }
  site
}

test "a deadline just after a closure is no surprise, with or without a rush" {
  var site = with_january_deadline(2018, each(1.0, 3.0))
  expect summary.render(site.analyzed()) == """
    Visits from 1 Sep 2018 to 30 Apr 2022.
    The trend is level at 999 visits on a typical day in term.
    Holidays account for −7,560 visits on 36 tracked days.
    0 days are unusual, and 0 days are blank for broken tracking.
    6 days have too few like days to be judged.

    """
  site.list_closure_as_broken()
  expect alarms(site.analyzed()) == []
}
