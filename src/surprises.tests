import time
import ./analysis
import ./calendar
import ./campus { Campus, analyzed, four_years, traffic, uneven }
import ./helpers { alarms, called, day_on, from_to, later, on, on_each, stretch }
import ./steady { Site, each_year, moved }
import ./summary
import ./visits

// Returns the position and the verdict of each unusual day.
fn unusual(counts: [Int]) -> List<(Int, Verdict)> {
  analyzed(counts)
    .filter(day => day.verdict.is_unusual())
    .map(day => (time.days_between(helpers.day(0), day.date), day.verdict))
}

test "vacations, exams and deadlines that moved are no surprise" {
  counts = traffic(days: each(728, 1092, four_years), noise: each(0.0, 0.15), seed: each(1, 2, 3))
  expect unusual(counts) == []
}

fn alarms_on_uneven_campus(days: Int, noise: F64, seed: u64) -> Int {
  counts = traffic(days, noise, seed, uneven)
  analyzed(counts, campus: uneven).count(day => day.verdict.is_unusual())
}

test "nor are terms that change their length or their first weekday" {
  expect alarms_on_uneven_campus(each(364, 728, 1092, four_years), 0.0, 1) == 0
}

// Luck alone can put a day four deviations from its few like days, so this counts over many sites.
test "in noisy traffic, such terms raise at most one false alarm in ten years" {
  years = each(1, 2, 4)
  by_site =
    List.filled_by(40 / years, seed => alarms_on_uneven_campus(364 * years, 0.15, u64(seed)))
  expect by_site.sum() <= 4
}

test "the busy weekends of the first year's exams are no surprise" {
  expect unusual(traffic(days: 364, noise: each(0.0, 0.15))) == []
}

test "a rush that fills the week before a deadline moves with it" {
  // In all but the second year, that week is Spring week 1.
  dates = Campus { ..uneven, deadlines: [182, 555, 925, 1260] }
  var counts = traffic(campus: dates)
  for deadline in dates.deadlines {
    for at in deadline - 7..deadline { counts[at] *= 2 }
  }

  expect analyzed(counts, campus: dates).filter(day => day.verdict.is_unusual()) == []
}

// The noise has a deviation of 6%, so the line is at about 27%.
test "a surprise is labeled from about four times the noise" {
  at = each(100, 500, 1200)
  truth = traffic()[at]
  var counts = traffic(noise: 0.15)
  counts[at] = truth * 140 / 100
  expect unusual(counts) == [(at, :high)]
  counts[at] = truth * 115 / 100
  expect unusual(counts) == []
}

test "a real spike or drop is found, and blamed on no other day" {
  at = each(0, 100, 293, 500, 898, 1200, four_years - 1)
  var counts = traffic(noise: 0.15)
  counts[at] *= 2
  expect unusual(counts) == [(at, :high)]
  counts[at] /= 4
  expect unusual(counts) == [(at, :low)]
}

test "the same count is high, usual or low according to its week and weekday" {
  (vacation_sunday, vacation_monday, term_monday) = (1112, 1113, 1148)
  var counts = traffic(noise: 0.15)
  counts[vacation_sunday] = counts[vacation_monday]
  counts[term_monday] = counts[vacation_monday]
  expect unusual(counts) == [(vacation_sunday, :high), (term_monday, :low)]
}

test "a slump that lasts two whole weeks isn't taken for their rhythm" {
  var counts = traffic(days: each(1092, four_years), noise: 0.15)
  for at in 798..812 { counts[at] /= 3 }
  expect unusual(counts) == List.filled_by(14, offset => (798 + offset, Verdict.low))
}

test "a tiny site's luck is no surprise" {
  var counts = List.filled(400, 6)
  counts[100] = 2
  counts[200] = 60
  expect unusual(counts) == [(200, :high)]
}

test "a day isn't judged until its weekday and its week are known" {
  expect analyzed(traffic(days: 35)).all(day => day.verdict == :unjudged)

  var counts = traffic(days: 72)
  for at in 69..72 { counts[at] *= 10 }
  expect analyzed(counts).last_items(3).map(day => day.verdict) == [:high, :unjudged, :unjudged]
}

test "a second year is enough for a term's days to be usual" {
  autumn = each(56, 434)
  expect analyzed(traffic(days: 728))[autumn..autumn + 77].all(day => day.verdict == :usual)
}

test "with two years, a slump in the summer isn't blamed on the summer before" {
  var counts = traffic(days: 728)
  for at in 665..672 { counts[at] /= 3 }
  expect unusual(counts) == List.filled_by(7, offset => (665 + offset, Verdict.low))
}

// Two years can't outvote each other, but a week's rhythm needn't be stronger than both show.
// This leaves out Spring's first three weeks, where the deadline lets one year decide the rhythm.
test "with two years, a quiet week that slumps or a busy one that soars isn't blamed on the other" {
  set_time_limit(120s)
  monday = 7 * each(0..104)
  if [175, 532].any(spring => spring <= monday < spring + 21) { return }

  healthy = traffic(days: 728)
  is_busy = analyzed(healthy)[monday].parts is some(parts) and parts.term > 0
  var counts = copy healthy
  for at in monday..monday + 7 {
    counts[at] = if is_busy { counts[at] * 3 } else { counts[at] / 3 }
  }

  expect unusual(counts).filter(((at, _)) => not (monday <= at < monday + 7)) == []
}

const lone_week = 1141 + 77

test "a slump in a week that only one year has isn't passed as usual" {
  var counts = traffic(noise: 0.15, campus: uneven)
  for at in lone_week..lone_week + 7 { counts[at] /= 10 }
  days = analyzed(counts, campus: uneven)[lone_week - 1..lone_week + 8]
  expect days[1].place.week.title() == "Autumn week 12"
  expect days.map(day => day.verdict) == [:usual] + List.filled(7, Verdict.unjudged) + [:usual]
}

test "a day can still stand out from such a week" {
  var counts = traffic(noise: 0.15, campus: uneven)
  counts[lone_week + 1] *= 3
  counts[lone_week + 3] /= 3
  days = analyzed(counts, campus: uneven)[lone_week..lone_week + 5]
  expect days.map(day => day.verdict) == [:unjudged, :high, :unjudged, :low, :unjudged]
}

// The second year is the only one whose Spring week 2 is clear of the deadline.
test "a slump is found, and blamed on no other year, though a deadline hides most of their week" {
  var counts = traffic(campus: uneven)
  for at in 539..546 { counts[at] /= 10 }
  found = analyzed(counts, campus: uneven).filter(day => day.verdict.is_unusual())
  expect found.map(day => (day.date, day.verdict))
    == List.filled_by(7, offset => (helpers.day(539 + offset), Verdict.low))
}

test "a slump is found though its year has exactly half of the week's days away from a deadline" {
  dates = Campus { ..uneven, deadlines: [183, 555, 927, 1262] }
  var counts = traffic(campus: dates)
  for at in 539..546 { counts[at] /= 10 }
  found = analyzed(counts, campus: dates).filter(day => day.verdict.is_unusual())
  expect found.map(day => (day.date, day.verdict))
    == List.filled_by(7, offset => (helpers.day(539 + offset), Verdict.low))
}

// In the other years, the deadline leaves from one to four days at the end of Spring week 2.
test "however a deadline shares a week out among the years, just the odd year is labeled" {
  set_time_limit(120s)
  dates = Campus { ..uneven, deadlines: [each(182..186), 555, each(925..929), each(1260..1264)] }
  verdict = each(Verdict.low, Verdict.high)
  var counts = traffic(campus: dates)
  for at in 539..546 {
    counts[at] = if verdict == :low { counts[at] / 3 } else { counts[at] * 3 }
  }

  found = analyzed(counts, campus: dates).filter(day => day.verdict.is_unusual())
  expect found.map(day => (day.date, day.verdict))
    == List.filled_by(7, offset => (helpers.day(539 + offset), verdict))
}

test "whichever week of a year slumps or soars, none of its days is passed as usual" {
  set_time_limit(120s)
  healthy = traffic(noise: 0.15, campus: uneven)
  places = analyzed(healthy, campus: uneven).map(day => day.place)
  all_weeks = Set.of(places.filter(place => place.year == "Y1").map(place => place.week)).keys()
  for turn, week in all_weeks {
    hit = List
      .filled_by(places.size, at => at)
      .filter(at => places[at].year == "Y1" and places[at].week == week)
    var counts = copy healthy
    for at in hit {
      counts[at] = if turn % 2 == 0 { counts[at] / 10 } else { counts[at] * 10 }
    }

    days = analyzed(counts, campus: uneven)
    expect hit.filter(at => days[at].verdict == :usual).map(at => places[at].title()) == []
  }
}

test "a rush on the eve of term is a surprise only if it isn't a habit" {
  var counts = traffic(noise: 0.15)
  counts[1140] *= 3
  expect unusual(counts) == [(1140, :high)]
  for eve in [55, 433, 783] { counts[eve] *= 3 }
  expect unusual(counts) == []
}

test "the eve of term is a habit though it's on another weekday each year" {
  var counts = traffic(noise: 0.15, campus: uneven)
  for autumn in uneven.autumns[..4] { counts[autumn.start - 1] *= 3 }
  expect analyzed(counts, campus: uneven).count(day => day.verdict.is_unusual()) == 0
}

test "what happens on the same day of a term or exams every year is no surprise" {
  set_time_limit(120s)
  periods = each(uneven.autumns, uneven.springs, uneven.finals)
  offset = each(-8, -2, -1, 0, 1, 6, 7)
  is_rush = each(true, false)
  dates = each(uneven, Campus { ..uneven, deadlines: [205, 560, 950, 1285] })
  var counts = traffic(campus: dates)
  for period in periods[..4] {
    at = period.start + offset
    counts[at] = if is_rush { counts[at] * 3 } else { counts[at] / 3 }
  }

  expect analyzed(counts, campus: dates).count(day => day.verdict.is_unusual()) == 0
}

test "nor is what happens on the same weekday of its week" {
  weekday = each(0..7)
  var counts = traffic(campus: uneven)
  for autumn in uneven.autumns[..4] {
    counts[autumn.start + (weekday - autumn.start).floor_mod(7)] *= 3
  }

  expect analyzed(counts, campus: uneven).count(day => day.verdict.is_unusual()) == 0
}

test "but a rush on the first day of just one or two years' terms is labeled" {
  first_days = uneven.autumns[..each(1, 2)].map(autumn => autumn.start)
  var counts = traffic(campus: uneven)
  for at in first_days { counts[at] *= 3 }
  found = analyzed(counts, campus: uneven).filter(day => day.verdict.is_unusual())
  expect found.map(day => day.date) == first_days.map(at => helpers.day(at))
}

test "the eve of term is still a habit when its vacation shrinks to under two weeks" {
  var dates = copy uneven
  dates.springs[3].start = 1141 + 84 + 13
  var counts = traffic(campus: dates)
  for spring in dates.springs { counts[spring.start - 1] *= 3 }
  expect analyzed(counts, campus: dates).count(day => day.verdict.is_unusual()) == 0
}

test "two deadlines of the same day line up, whichever is listed first" {
  var text = ""
  for row in campus.calendar_csv(uneven).lines() {
    twin = if row.contains(",Deadline,") { row.replace("Deadline", "Bursary") } else { "" }
    text += if row.starts_with("Y2") { "{twin}\n{row}\n" } else { "{row}\n{twin}\n" }
  }

  log = visits.parse(campus.visits_csv(traffic(campus: uneven)))
  days = analysis.analyze(log, calendar.parse(text), false).days
  expect uneven.deadlines.map(at => days[at].verdict) == List.filled(4, Verdict.usual)
}

test "an application date that was seen only once isn't passed as usual" {
  deadline = 185
  var counts = traffic(days: 364)
  counts[deadline] = 1
  expect analyzed(counts)[deadline].verdict == :unjudged
}

test "the busy weekends of a first fortnight of exams aren't labeled" {
  var site = Site(years: 1)
  site.add_finals(from_to("2022-05-09", "2022-05-22"))
  expect summary.render(site.history()) == """
    Visits from 2 Aug 2021 to 31 Jul 2022.
    The trend is level at 999 visits on a typical day in term.
    0 days are unusual, and 0 days are blank for broken tracking.
    Growth or decline can't be told from the term rhythm until a second year is tracked.
    52 academic weeks were tracked in under three years, too few to tell an odd week from the rhythm.
    364 days have too few like days to be judged.

    """
}

test "a weekend day in exams is judged just when its weekday was tracked three times in them" {
  var site = Site(years: 1)
  exams = stretch(on(each("2022-05-09", "2022-05-11")), each(7, 14, 21, 28))
  site.add_finals(exams)
  weekday = each(5, 6, 7)
  sightings = exams.filter(date => date.weekday() == weekday)
  broken = sightings[1..].last_items(each(0, 1))
  site.scale(broken, 0.0)
  site.scale(sightings[..1], 5.0)
  is_judged = weekday <= 5 or sightings.size - broken.size >= 3
  expect alarms(site.analyzed()) == sightings.first_items(if is_judged { 1 } else { 0 })
}

test "the weekend that follows exams counts as theirs, in whichever year" {
  var site = Site()
  mondays = each_year(on("2022-05-09"), each(2, 3))
  for monday in mondays { site.add_finals(stretch(monday, 5)) }
  saturday = later(mondays[0], 5)
  site.scale([saturday], 20.0)
  expect day_on(site.analyzed(), saturday).verdict
    == if mondays.size < 3 { Verdict.unjudged } else { :high }
}

const nothing_happened = """
  Visits from 2 Aug 2021 to 27 Jul 2025.
  The trend is level at 999 visits on a typical day in term.
  0 days are unusual, and 0 days are blank for broken tracking.

  """

test "a minor date that moves next to a major one raises no alarm" {
  var site = Site()
  site.add_admissions(moved("2022-01-26", "2025-01-22"))
  site.list_application("Bursary", moved("2022-02-23", "2025-01-21"))
  history = site.history()
  expect summary.render(history)
    == nothing_happened + "9 days have too few like days to be judged.\n"
  expect called(history.days, :unjudged) == from_to("2025-01-15", "2025-01-23")
}

test "nor does a minor date that parts from a major one" {
  var site = Site()
  site.add_admissions(moved("2022-01-26", "2025-01-22"))
  site.list_application("Bursary", moved("2022-01-26", "2025-02-19"))
  history = site.history()
  expect summary.render(history)
    == nothing_happened + "20 days have too few like days to be judged.\n"
  expect called(history.days, :unjudged)
    == from_to("2025-01-15", "2025-01-24") + from_to("2025-02-12", "2025-02-21")
}

test "however two dates meet or part, a day that stands like no other is unjudged, and none is odd" {
  set_time_limit(120s)
  admissions = moved("2022-01-26", "2025-01-22")
  (apart, now_apart) = (each(-3, 0, 8, 28), each(-9, -1, 0, 2, 5, 28))
  bursaries = admissions[..3].map(date => later(date, apart)) + [later(admissions[3], now_apart)]
  var site = Site()
  site.add_admissions(admissions)
  site.list_application("Bursary", bursaries)
  site.scale(bursaries, each(1.0, 1.5))
  days = site.analyzed()
  expect alarms(days) == []

  by_distances = days.group_by(day => {
    [admissions, bursaries].map(dates => {
      dates.map(date => time.days_between(date, day.date)).filter(gap => -7 <= gap <= 2)
    })
  })

  for _, alike in by_distances {
    if alike is [alone] { expect alone.verdict == :unjudged }
  }
}

test "a drop is still labeled between two dates that keep their distance" {
  admissions = moved("2022-01-26", "2025-01-22")
  apart = each(-1, 0, 3)
  var site = Site()
  site.add_admissions(admissions)
  site.list_application("Bursary", admissions.map(date => later(date, apart)))
  site.scale(admissions[3..], 0.5)
  expect alarms(site.analyzed()) == admissions[3..]
}

test "a slump in the week that a deadline left isn't blamed on the week that it moved to" {
  var site = Site()
  site.add_admissions(moved("2022-01-28", "2025-02-14"))
  slump = from_to("2025-01-20", "2025-01-26")
  site.scale(slump, 0.3)
  history = site.history()
  expect summary.render(history)
    == nothing_happened + "14 days have too few like days to be judged.\n"
  expect called(history.days, :unjudged) == slump + from_to("2025-02-10", "2025-02-16")
}

test "wherever a deadline was and has moved to, no day is blamed for another week's slump or boom" {
  set_time_limit(120s)
  var dates = moved("2022-01-24", "2025-01-20")
  weekday = each(0..7)
  for edit date in dates { date = later(date, weekday) }
  dates[3] = later(dates[3], each(-14, 10, 21))
  var site = Site()
  site.add_admissions(dates)
  odd_week = stretch(on(each("2025-01-13", "2025-01-20")), 7)
  site.scale(odd_week, each(0.3, 3.0))
  expect alarms(site.analyzed()).filter(date => not odd_week.has(date)) == []
}

// A gap hides Spring week 3 in the third year, so the last year decides it.
test "a rush is judged unless over half of its other days are in other weeks that one year decides" {
  dates = on_each(["2022-01-28", each("2023-01-27", "2023-03-10"), "2024-02-16", "2025-02-14"])
  var site = Site()
  site.add_admissions(dates)
  site.scale(from_to("2024-01-22", "2024-01-28"), 0.0)
  is_over_half = dates[1] == later(dates[0], steady.year_days)
  if not is_over_half {
    site.scale(from_to("2023-01-23", "2023-01-29") + [dates[1]], 0.0)
  }

  site.scale(dates[3..], 0.2)
  site.scale([later(dates[0], -1)], 0.2)
  days = site.analyzed()
  expect day_on(days, dates[3]).verdict == if is_over_half { Verdict.unjudged } else { :low }
  expect day_on(days, later(dates[0], -1)).verdict == :low
}

const first_spring = on("2022-01-10")

// In every year, one day of Spring week 1 gets a share of its traffic, and the rest get another.
fn with_habit(weekday: Int, share: F64, rest: F64) -> Site {
  var site = Site()
  for monday in each_year(first_spring, 4) {
    for date in stretch(monday, 7) {
      site.scale([date], if date.weekday() == weekday { share } else { rest })
    }
  }

  site
}

test "a busy first day of term is no surprise when a deadline has moved out of its week" {
  var site = with_habit(1, 1.8, 0.6)
  site.add_admissions(moved("2022-01-19", "2025-02-12"))
  expect summary.render(site.history()) == nothing_happened
}

test "a habit is no surprise, however much of its week a deadline covers, and however that moves" {
  set_time_limit(120s)
  (share, rest) = each((1.8, 0.6), (0.4, 1.0))
  var site = with_habit(each(1, 5), share, rest)
  var dates = each_year(later(first_spring, each(-1, 2, 3, 5, 7, 8, 9, 11)), 4)
  dates[3] = later(dates[3], each(-1, 7, 28))
  site.add_admissions(dates)
  expect alarms(site.analyzed()) == []
}

test "beside such a habit, a real drop is labeled, and blamed on no other day" {
  var site = with_habit(1, 1.8, 0.6)
  site.add_admissions(moved("2022-01-19", "2025-02-12"))
  drop = later(on(each("2023-01-09", "2025-01-06", "2025-02-03")), each(0, 1, 3))
  site.scale([drop], 0.3)

  // A habit has to show in every year, deadline or none. If one year lacks it, the others stand
  // out.
  busy_days = moved("2022-01-10", "2025-01-06")
  expect alarms(site.analyzed())
    == if busy_days.has(drop) { busy_days.filter(busy => busy != drop) } else { [drop] }
}

test "a drop isn't taken for a habit just because a deadline covers its days in other years" {
  var site = Site()
  site.add_admissions(moved("2022-01-19", "2025-02-12")[..each(3, 4)])
  drop = stretch(on("2025-01-08"), each(1, 5))
  site.scale(drop, 0.3)
  expect alarms(site.analyzed()) == drop
}

// The busy weekend is taken for the week's rhythm, and the Friday is measured from that.
test "a weekday is judged even in an exam week that's mostly weekend" {
  var site = Site(years: 1)
  exams = from_to("2022-05-13", "2022-05-15")
  site.add_finals(exams)
  expect called(site.analyzed(), :low) == exams[..1]
}
