// Summaries that a few wild values can't move.

pub data Point { day: Int, value: Int }

// With an even count, anything between the two middle values is a median. This picks the one
// nearest to zero, so that a pattern seen in two years is only as strong as both of them show.
pub fn median(values: [Int]) -> Int {
  require values.size > 0

  claim values.any(value => value <= result) and values.any(value => value >= result)

  in_order = values.sorted()
  low = in_order[(in_order.size - 1) / 2]
  high = in_order[in_order.size / 2]
  if low > 0 { low } else if high < 0 { high } else { 0 }
}

// Returns the middle day of some points that are in order, with their median.
pub fn middle(points: [Point]) -> Point {
  Point { day: points[points.size / 2].day, value: median(points.map(point => point.value)) }
}

// Slopes are whole numbers, so they're measured over this many days to keep their precision.
const slope_days = 1000

pub type Line { through: Point, slope: Int }

pub fn Line.at(self, day: Int) -> Int {
  @through.value + @slope * (day - @through.day) / slope_days
}

// Siegel's repeated median, for points of different days: the median, over the points, of each
// point's median slope to the others.
pub fn slope(points: [Point]) -> Int {
  if points.size < 2 { return 0 }
  median(points.map(point => median_slope(point, points)))
}

// Returns the line that has this slope and runs through the middle of the points.
pub fn line(points: [Point], rise: Int) -> Line {
  require points.size > 0

  day = points[points.size / 2].day
  value = median(points.map(point => point.value + rise * (day - point.day) / slope_days))
  Line { through: Point { day, value }, slope: rise }
}

fn median_slope(origin: Point, points: [Point]) -> Int {
  others = points.filter(point => point.day != origin.day)
  median(others.map(other => slope_between(origin, other)))
}

pub fn slope_between(a: Point, b: Point) -> Int {
  (b.value - a.value) * slope_days / (b.day - a.day)
}
