import ./campus { uneven }
import ./helpers { one_percent }
import ./levels { count_at, level_of }

// Leaves some days out of the fit, and returns the levels that they're given.
fn guesses(counts: [Int], is_left_out: fn(Observation) -> Bool) -> List<(Observation, Levels)> {
  days = campus.observed(counts, uneven)
  fitted = days.filter(seen => not is_left_out(seen))
  found = Baseline(fitted, polish.fit(fitted, days.size), Tally(fitted))
  days.filter(seen => is_left_out(seen)).map(seen => (seen, found.levels(seen.day, seen.place)))
}

fn is_close(seen: Observation, guess: Levels) -> Bool {
  (guess.trend + guess.term + guess.weekday - level_of(seen.visits)).abs() <= one_percent
}

test "a day that was fitted gets just what it was fitted with" {
  var counts = campus.traffic(noise: 0.15, campus: uneven)
  for autumn in uneven.autumns[..4] { counts[autumn.start] *= 3 }
  for edit count in counts[700..] { count *= 2 }
  days = campus.observed(counts, uneven)
  fit = polish.fit(days, days.size)
  found = Baseline(days, fit, Tally(days))
  for seen in days {
    expect found.levels(seen.day, seen.place) == Levels { ..fit.levels[seen.day], residual: 0 }
  }
}

test "a day that was left out gets its own growth, week, weekday and rush" {
  turn = each(0..11)
  for (seen, guess) in guesses(campus.traffic(campus: uneven), seen => seen.day % 11 == turn) {
    expect is_close(seen, guess)
  }
}

// Autumn starts on another weekday in each of the first three years.
test "it gets the habit of its own day of term, and not that of its weekday in another year" {
  var counts = campus.traffic(campus: uneven)
  for autumn in uneven.autumns[..4] { counts[autumn.start] *= 3 }
  left_out = uneven.autumns[each(0, 2)].start + each(0..7)
  expect guesses(counts, seen => seen.day == left_out) is [(seen, guess)] and is_close(seen, guess)
}

// Terms fade evenly, so their sixth week is a middling one.
test "a week that no fitted day shows is a middling one of its season" {
  counts = campus.traffic(campus: uneven)
  (title, share) =
    each(("Autumn week 6", 1.0), ("Finals week 2", 1.25), ("1 week after Autumn", 0.375))
  found = guesses(counts, seen => seen.place.week.title() == title)
  expect found.size >= 21
  for (_, guess) in found {
    expect ((F64(guess.term) / 10_000.0).exp() / share - 1.0).abs() <= 0.04
  }
}

test "a rush or a whole season that no fitted day shows adds nothing" {
  counts = campus.traffic(campus: uneven)
  for (_, guess) in guesses(counts, seen => seen.place.application?.offset == 0) {
    expect guess.term.abs() <= 15 * one_percent
  }

  for (_, guess) in guesses(counts, seen => seen.place.week.phase == :in_exams) {
    expect guess.term == 0
  }
}

test "the old level holds right up to a step, and the nearest one beyond either end" {
  counts = List.filled(700, 999) + List.filled(500, 499)
  for (seen, guess) in guesses(
    counts,
    seen => seen.day < 9 or 695 <= seen.day < 705 or seen.day > 1190,
  ) {
    expect count_at(guess.trend) == if seen.day < 705 { 999 } else { 499 }
  }
}
