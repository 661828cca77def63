import ./campus { analyzed, traffic }
import ./helpers { calendar_row }
import ./visits { Count }

test "any counts at all are split into parts that add up" (first: Count, rest: List<Count>) {
  pattern = rest + [first]
  counts = List.filled_by(each(1, 9, 400), at => Int(pattern[at % pattern.size]))
  for at, day in analyzed(counts, keep_zeros: true) {
    expect day.parts is some(p) and p.trend + p.term + p.weekday + p.surprise == counts[at]
  }
}

type Spells = List<(Count, u8)> where 1 <= it.size <= 8

test "so are counts that jump between any levels, and their steps are 26 weeks apart" (
  spells: Spells,
) {
  set_time_limit(120s)
  pattern = spells.flat_map(((count, length)) => List.filled(2 * Int(length) + 1, Int(count)))
  counts = List.filled_by(1092, at => pattern[at % pattern.size])
  if counts.all(count => count == 0) { return }

  var last_step = 0
  for at, day in analyzed(counts) {
    expect (day.parts.map(p => p.trend + p.term + p.weekday + p.surprise) else 0) == counts[at]
    if not day.is_step { continue }
    expect counts[at] > 0 and at - last_step >= 182 and counts.size - at >= 182
    last_step = at
  }
}

test "what the counter said during an outage changes nothing" {
  healthy = traffic(days: 800, noise: 0.2)
  var broken = copy healthy
  said = each(0, 3, 1_000_000)
  for at in 450..=520 { broken[at] = said }
  outage = calendar_row(",broken,", helpers.day(450), 71)
  expect analyzed(broken, outage) == analyzed(healthy, outage)
}

test "nor does it matter in years that the calendar leaves out" {
  later = calendar_row("Y9,term,Autumn", helpers.day(2500), 77)
  outage = calendar_row(",broken,", helpers.day(1990), 21)
  dates = calendar.parse(campus.calendar_csv() + later + outage)
  ends = "date,visits\n{helpers.day(1512)},900\n{helpers.day(2500)},950\n"
  row = each("{helpers.day(1980)},", "{helpers.day(1980)},0", "{helpers.day(2000)},7")
  expect analyze(visits.parse(ends + row), dates, false)
    == analyze(visits.parse(ends), dates, false)
  expect analyze(visits.parse(ends + "{helpers.day(1980)},7"), dates, false) fails InputError {
    message: "the calendar has no term within half a year of 2028-01-02",
  }
}

test "months of zeros stay blank and leave the trend where it was" {
  healthy = analyzed(traffic())
  first = each(10, 430, 700, 1336)
  var counts = traffic()
  for at in first..first + 120 { counts[at] = 0 }
  for at, day in analyzed(counts) {
    expect (day.parts is none) == (first <= at < first + 120)
    (some(found), some(truth)) = (day.parts, healthy[at].parts) else continue
    expect (found.trend - truth.trend).abs() * 100 <= truth.trend
  }
}

// Returns how far each tracked day's trend is above the one in `before`, as a share of it.
fn trend_shifts(before: [Day], after: [Day]) -> List<F64> {
  var shifts = List<F64>()
  for at, day in after {
    (some(found), some(earlier)) = (day.parts, before[at].parts) else continue
    shifts.push(F64(found.trend) / F64(earlier.trend) - 1.0)
  }

  shifts
}

// The trend is an estimate, so any change to the days that it's made from moves it a little. The
// harm would be a pull that's downward on the whole.
test "in noisy traffic, months of zeros move the trend a little, and no more down than up" {
  set_time_limit(120s)
  var shifts = List<F64>()
  for site in 0..24 {
    var counts = traffic(noise: 0.2, seed: u64(site))
    healthy = analyzed(counts)
    for at in 56 * site..56 * site + 120 { counts[at] = 0 }
    shifts.append(trend_shifts(healthy, analyzed(counts)))
  }

  expect shifts.all(shift => shift.abs() <= 0.06)
  expect (shifts.sum() / F64(shifts.size)).abs() <= 0.005
}

test "a spike or a slump doesn't bend the trend, however far it goes" {
  var counts = traffic(noise: 0.2)
  healthy = analyzed(counts)
  first = each(0, 800, campus.four_years - 7)
  said = each(1, 1_000_000_000_000)
  for at in first..first + each(1, 7) { counts[at] = said }
  expect trend_shifts(healthy, analyzed(counts)).all(shift => shift.abs() <= 0.02)
}

test "there has to be something to align" {
  expect analyzed([0, 0]) fails InputError { message: "tracking was broken on every day" }
  expect analyzed(List.filled(1800, 5)) fails InputError {
    message: "the calendar has no term within half a year of 2027-06-14",
  }
}
