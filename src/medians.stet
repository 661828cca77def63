// Summaries that a few wild values can't move.

pub data Point { day: Int, value: Int }

// With an even count, anything between the two middle values is a median. This picks the one
// nearest to zero, so that a pattern seen in two years is only as strong as both of them show.
pub fn median(values: [Int]) -> Int {
  require values.size > 0

  in_order = values.sorted()
  low = in_order[(in_order.size - 1) / 2]
  high = in_order[in_order.size / 2]
  if low > 0 { low } else if high < 0 { high } else { 0 }
}

// Slopes are whole numbers, so they're measured over this many days to keep their precision.
const slope_days = 1000

// Returns the height on `day` of Siegel's repeated-median line through points of different days.
// Its slope is the median, over the points, of each point's median slope to the others.
pub fn line_at(points: [Point], day: Int) -> Int {
  require points.size > 0

  if points is [only] { return only.value }
  slope = median(points.map(point => median_slope(point, points)))
  median(points.map(point => point.value + slope * (day - point.day) / slope_days))
}

fn median_slope(origin: Point, points: [Point]) -> Int {
  others = points.filter(point => point.day != origin.day)
  median(others.map(other => (other.value - origin.value) * slope_days / (other.day - origin.day)))
}
