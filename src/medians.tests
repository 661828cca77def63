test "a tie between two middle values goes toward zero" {
  expect median([9, 1, 5]) == 5
  expect median([9, 4]) == 4
  expect median([-9, -4]) == -4
  expect median([-9, 4]) == 0
}

test "no more than half of the values are on either side" (first: Int, rest: List<Int>) {
  values = rest + [first]
  middle = median(values)
  expect values.count(value => value < middle) * 2 <= values.size
  expect values.count(value => value > middle) * 2 <= values.size
}

test "a line is found though a third of its points are wild" (rise: i16, wild: [(u8, i32); 7]) {
  var points = List.filled_by(21, day => Point { day, value: 500 + Int(rise) * day })
  for (at, value) in wild { points[Int(at) % 21].value = value }
  expect line(points, slope(points)).at(30) == 500 + Int(rise) * 30
}
