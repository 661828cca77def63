// A day that stands out in the same way every year, like the Sunday before term, is part of the
// rhythm.
part of polish

// The weekdays' habits go last, so that nothing can leave a weekday odd in every year after them.
fn sweep_habits(edit levels: [Levels], observed: [Observation], groupings: Groupings, noise: Int) {
  proved require follows_calendar(levels, observed) and groupings.suit(observed) and noise >= 0

  claim is_sound(levels, observed, old levels)
  claim every group in groupings.like_days { is_settled(levels, group, noise) }

  for group in groupings.counted_days { sweep_counted_habit(edit levels, group, noise) }

  for done, group in groupings.like_days {
    invariant every earlier in groupings.like_days[..done] { is_settled(levels, earlier, noise) }

    sweep_habit(edit levels, group, noise)
  }
}

// With so few years to go by, an effect within twice the noise may be only luck.
fn sweep_habit(edit levels: [Levels], like_days: Group, noise: Int) {
  proved require is_ascending(like_days) and noise >= 0

  claim is_settled(levels, like_days, noise)
  claim stays_sound(levels, old levels, like_days, :habit)
  claim any effect: Int { has_moved(levels, old levels, like_days, :habit, effect) }

  effect = median_residual(levels, like_days)
  if effect.abs() > 2 * noise and like_days.all(at => levels[at].residual.sign() == effect.sign()) {
    explain(edit levels, like_days, :habit, effect)
  }
}

// A habit can also keep its distance from a landmark, like the first day of a term that starts on
// another weekday each year. Every year has to show it clearly, since the group may hold all but
// one of the days of a weekday's habit.
fn sweep_counted_habit(edit levels: [Levels], counted_days: Group, noise: Int) {
  claim stays_sound(levels, old levels, counted_days, :counted_habit)

  effect = median_residual(levels, counted_days)
  if counted_days.all(at => levels[at].residual * effect.sign() > 2 * noise) {
    explain(edit levels, counted_days, :counted_habit, effect)
  }
}
