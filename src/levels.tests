test "a count survives as a level, to a hundredth of a percent" (count: Count) {
  expect (count_at(level_of(count)) - count).abs() <= (count + 1) / 10_000
}
