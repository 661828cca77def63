import time
import ./campus { analyzed, four_years, traffic, uneven }
import ./helpers

// Returns the position and the verdict of each unusual day.
fn unusual(counts: [Int]) -> List<(Int, Verdict)> {
  analyzed(counts)
    .filter(day => day.verdict.is_unusual())
    .map(day => (time.days_between(helpers.day(0), day.date), day.verdict))
}

test "vacations, exams and deadlines that moved are no surprise" {
  counts = traffic(days: each(728, 1092, four_years), noise: each(0.0, 0.15), seed: each(1, 2, 3))
  expect unusual(counts) == []
}

fn alarms_on_uneven_campus(days: Int, noise: F64, seed: u64) -> Int {
  counts = traffic(days, noise, seed, uneven)
  analyzed(counts, campus: uneven).count(day => day.verdict.is_unusual())
}

test "nor are terms that change their length or their first weekday" {
  expect alarms_on_uneven_campus(each(364, 728, 1092, four_years), 0.0, 1) == 0
}

// Luck alone can put a day four deviations from its few like days, so this counts over many sites.
test "in noisy traffic, such terms raise at most one false alarm in ten years" {
  years = each(1, 2, 4)
  alarms = List.filled_by(40 / years, seed => alarms_on_uneven_campus(364 * years, 0.15, u64(seed)))
  expect alarms.sum() <= 4
}

test "the busy weekends of the first year's exams are no surprise" {
  expect unusual(traffic(days: 364, noise: each(0.0, 0.15))) == []
}

test "a real spike or drop is found, and blamed on no other day" {
  at = each(0, 100, 293, 500, 898, 1200, four_years - 1)
  var counts = traffic(noise: 0.15)
  counts[at] *= 2
  expect unusual(counts) == [(at, :high)]
  counts[at] /= 4
  expect unusual(counts) == [(at, :low)]
}

test "the same count is high, usual or low according to its week and weekday" {
  (vacation_sunday, vacation_monday, term_monday) = (1112, 1113, 1148)
  var counts = traffic(noise: 0.15)
  counts[vacation_sunday] = counts[vacation_monday]
  counts[term_monday] = counts[vacation_monday]
  expect unusual(counts) == [(vacation_sunday, :high), (term_monday, :low)]
}

test "a slump that lasts two whole weeks isn't taken for their rhythm" {
  var counts = traffic(days: each(1092, four_years), noise: 0.15)
  for at in 798..812 { counts[at] /= 3 }
  expect unusual(counts) == List.filled_by(14, offset => (798 + offset, Verdict.low))
}

test "a tiny site's luck is no surprise" {
  var counts = List.filled(400, 6)
  counts[100] = 2
  counts[200] = 60
  expect unusual(counts) == [(200, :high)]
}

test "a day isn't judged until its weekday and its week are known" {
  expect analyzed(traffic(days: 35)).all(day => day.verdict == :unjudged)

  var counts = traffic(days: 72)
  counts[71] *= 10
  expect analyzed(counts).last_items(3).map(day => day.verdict) == [:usual, :unjudged, :unjudged]
}

test "a rush on the eve of term is a surprise only if it isn't a habit" {
  var counts = traffic(noise: 0.15)
  counts[1140] *= 3
  expect unusual(counts) == [(1140, :high)]
  for eve in [55, 433, 783] { counts[eve] *= 3 }
  expect unusual(counts) == []
}

test "an application date that was seen only once isn't passed as usual" {
  deadline = 185
  var counts = traffic(days: 364)
  counts[deadline] = 1
  expect analyzed(counts)[deadline].verdict == :unjudged
}
