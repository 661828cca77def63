fn steady_growth() -> List<Point> { List.filled_by(700, day => Point { day, value: 10 * day }) }

// The outermost knots are in the middle of their weeks, so the three days beyond them are level.
fn follows_growth(points: [Point]) -> Bool {
  smooth(points) == points.map(point => 10 * point.day.clamp(3, 696))
}

test "steady growth is followed to both ends" { expect follows_growth(steady_growth()) }

test "a long gap doesn't bend the trend" {
  expect follows_growth(steady_growth().filter(point => point.day < 200 or point.day > 380))
}

test "nor does a slump of a month, even in the latest one" {
  start = each(0, 300, 670)
  var points = steady_growth()
  for at in start..start + 30 { points[at].value = -50_000 }
  expect follows_growth(points)
}

test "a single day is its own trend" { expect smooth([Point { day: 5, value: 42 }]) == [42] }
