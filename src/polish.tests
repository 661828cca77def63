import ./campus
import ./helpers { one_percent }

fn fit_campus(counts: [Int]) -> List<Levels> { fit(campus.observed(counts), counts.size).levels }

const a_tenth_more = 953
const halved = -6931

test "the trend shows the site's growth and none of its seasons" {
  levels = fit_campus(campus.traffic(days: each(500, 728, 900, 1092, campus.four_years)))
  for today, level in levels {
    expect (level.trend - levels[0].trend - a_tenth_more * today / 365).abs() <= one_percent
  }
}

test "a regular site leaves nothing unexplained, though its calendar moves" {
  for level in fit_campus(campus.traffic()) { expect level.residual.abs() <= one_percent }
}

test "weekends halve the visits in term and in vacation, but not in exams" {
  levels = fit_campus(campus.traffic())
  (vacation_sunday, term_sunday, exam_sunday) = (6, 62, 293)
  expect (levels[each(vacation_sunday, term_sunday)].weekday - halved).abs() <= one_percent
  expect levels[exam_sunday].weekday > halved / 2
}

test "a spike stays in the residual" {
  var counts = campus.traffic()
  counts[800] *= 2
  expect (fit_campus(counts)[800].residual + halved).abs() <= one_percent
}
