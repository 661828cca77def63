import random
import ./helpers { alarms, from_to, later, on }
import ./steady { Site, semesters, three_terms }
import ./summary

// The Closure leaves few ordinary days in its last week, and the deadline covers them all.
fn with_january_deadline(first_year: Int, rush: F64) -> Site {
  var site =
    Site.with_calendar(semesters(first_year, 4), "{first_year}-09-01", "{first_year + 4}-04-30")
  for year in first_year..first_year + 4 { site.add_deadline(on("{year + 1}-01-05"), rush) }
  site
}

test "a deadline just after a closure is no surprise, with or without a rush" {
  var site = with_january_deadline(2018, each(1.0, 3.0))
  expect summary.render(site.history()) == """
    Visits from 1 Sep 2018 to 30 Apr 2022.
    The trend is level at 999 visits on a typical day in term.
    Holidays account for −7,560 visits on 36 tracked days.
    0 days are unusual, and 0 days are blank for broken tracking.
    6 days have too few like days to be judged.

    """
  site.list_closure_as_broken()
  expect alarms(site.analyzed()) == []
}

// The calendar repeats after 28 years.
test "nor is it whichever weekdays those dates fall on" {
  set_time_limit(120s)
  expect alarms(with_january_deadline(each(2000..2028), each(1.0, 3.0)).analyzed()) == []
}

test "traffic that's made of just weeks, weekdays, rushes and a closure leaves no surprise" {
  set_time_limit(120s)
  after_new_year = each(-10..10)
  var rng = random.new(u64(4 * (after_new_year + 10) + each(0..4)))
  has_semesters = rng.below(4) > 0
  (first, years) = if has_semesters { (2000 + rng.below(28), 3 + rng.below(3)) } else { (2022, 4) }
  calendar_csv = if has_semesters { semesters(first, years) } else { three_terms() }
  var site = Site.with_calendar(calendar_csv, "{first}-09-01", "{first + years}-04-30")

  rush = [1.0, 1.25, 2.0, 3.0][rng.below(4)]
  for year in first..first + years {
    site.add_deadline(later(on("{year + 1}-01-01"), after_new_year), rush)
  }

  if rng.below(2) == 0 { site.vary_weeks(edit rng) }
  if rng.below(3) == 0 { site.list_closure_as_broken() }
  days = site.analyzed()
  expect alarms(days) == []

  // Counts are rounded, and a rush multiplies what that does to a week.
  expect days.filter(day => (day.parts?.surprise else 0).abs() > 8).map(day => day.date) == []
}

test "a real spike or drop beside the closure is labeled, and blamed on no other day" {
  set_time_limit(120s)
  var site = with_january_deadline(2018, 3.0)
  odd_day = later(on("{each(2019..2023)}-01-02"), each(0..5))
  site.scale([odd_day], each(0.3, 3.0))
  expect alarms(site.analyzed()) == [odd_day]
}

// The deadline covers all of Spring week 3 but its Tuesday.
test "in a single year, the one day that a deadline leaves of a week is judged by the others" {
  var site = Site.with_calendar(semesters(2018, 1), "2018-09-01", "2019-04-30")
  site.add_deadline(on("2019-02-13"), each(1.0, 3.0))
  expect alarms(site.analyzed()) == []
  tuesday = on("2019-02-05")
  site.scale([tuesday], each(0.3, 3.0))
  expect alarms(site.analyzed()) == [tuesday]
}

// With fixed dates, 2 to 5 January are the only ordinary days of their week, and no other week has
// their rushes. The Closure's 30 and 31 December are in that week, and in no rush.
test "a week that can't be told from its rush is a middling one, unless its days are quieter" {
  var calendar_csv = "year,kind,name,start,end\n"
  for year in 2018..2022 {
    calendar_csv += "{year},term,Fall,{year}-09-02,{year}-12-15\n"
    calendar_csv += "{year},term,Spring,{year + 1}-01-20,{year + 1}-05-04\n"
    calendar_csv += "{year},holiday,Closure,{year}-12-24,{year + 1}-01-01\n"
  }

  var site = Site.with_calendar(calendar_csv, "2018-09-02", "2022-04-30")
  (week, first_busy_day) = each((1.0, "01-02"), (0.5, "01-03"))
  for year in 2018..2022 {
    site.add_deadline(on("{year + 1}-01-08"), 1.0)
    site.scale(from_to("{year}-12-30", "{year + 1}-01-05"), week)
    site.scale(from_to("{year + 1}-{first_busy_day}", "{year + 1}-01-08"), 3.0)
  }

  expect alarms(site.analyzed()) == []
}
