// The long-term trend: a repeated-median line that slides along the data, a year at a time.
import ./medians { Point }
import ./steps { Step }

// With a whole year in view, no term or vacation can pass for a trend.
const window_weeks = 53
const weeks_between_knots = 4

// Returns the trend at each point. The points are in order, with at most one for each day.
// Nothing on one side of a step bears on the other side.
pub fn fit(points: [Point], steps: [Step]) -> List<Int> {
  var levels = List<Int>()
  for end in steps.map(step => step.at) + [points.size] {
    levels.append(smooth(points[levels.size..end]))
  }

  levels
}

fn smooth(points: [Point]) -> List<Int> {
  require points.size > 0

  weekly = points.chunks_by(point => point.day.floor_div(7)).map(week => medians.middle(week))
  var knots = List<Point>()
  for at in 0..weekly.size {
    if at % weeks_between_knots == 0 or at == weekly.size - 1 { knots.push(knot(weekly, at)) }
  }

  points.map(point => interpolate(knots, point.day))
}

// Near either end of the data the window stops sliding, and keeps its size.
fn knot(weekly: [Point], at: Int) -> Point {
  size = min(window_weeks, weekly.size)
  first = (at - size / 2).clamp(0, weekly.size - size)
  day = weekly[at].day
  window = weekly[first..first + size]
  Point { day, value: medians.line(window, medians.slope(window)).at(day) }
}

pub fn interpolate(knots: [Point], day: Int) -> Int {
  next = knots.partition_point(point => point.day <= day)
  left = knots.get(next - 1) else return knots[0].value
  right = knots.get(next) else return left.value
  left.value + (right.value - left.value) * (day - left.day) / (right.day - left.day)
}
