// The rounds of the polish, in which the weeks, the weekdays, the rushes and the trend take turns.
part of polish

// By then the weekdays have settled, and so have the weeks that don't depend on a rush.
const rounds_before_restart = 2
const rounds_after_restart = 7

fn run_rounds(edit levels: [Levels], observed: [Observation], groupings: Groupings, steps: [Step]) {
  proved require follows_calendar(levels, observed) and groupings.suit(observed)

  claim is_sound(levels, observed, old levels)

  repeat_round(edit levels, observed, groupings, steps, rounds_before_restart)

  // The restart comes in the middle of a round. The rushes have to be swept next, or the weeks
  // would go straight back to what the old rushes leave them.
  sweep_weeks_and_weekdays(edit levels, observed, groupings)
  restart_covered_weeks(edit levels, observed, groupings)
  sweep_rushes_and_trend(edit levels, observed, groupings, steps)

  repeat_round(edit levels, observed, groupings, steps, rounds_after_restart)
}

fn repeat_round(
  edit levels: [Levels],
  observed: [Observation],
  groupings: Groupings,
  steps: [Step],
  times: Int,
) {
  proved require follows_calendar(levels, observed) and groupings.suit(observed)

  claim is_sound(levels, observed, old levels)

  for _ in 0..times {
    sweep_weeks_and_weekdays(edit levels, observed, groupings)
    sweep_rushes_and_trend(edit levels, observed, groupings, steps)
  }
}

fn sweep_weeks_and_weekdays(edit levels: [Levels], observed: [Observation], groupings: Groupings) {
  proved require follows_calendar(levels, observed) and groupings.suit(observed)

  claim is_sound(levels, observed, old levels)

  for at, week in groupings.academic_weeks {
    sweep_week(edit levels, week, groupings.electorates[at])
  }

  for group in groupings.weekdays { sweep(edit levels, group, :weekday) }

  for group in groupings.season_weekdays { sweep(edit levels, group, :season) }
}

fn sweep_rushes_and_trend(
  edit levels: [Levels],
  observed: [Observation],
  groupings: Groupings,
  steps: [Step],
) {
  proved require follows_calendar(levels, observed) and groupings.suit(observed)

  claim is_sound(levels, observed, old levels)

  for group in groupings.rushes { sweep(edit levels, group, :rush) }

  center_rhythms(edit levels, groupings.term_weeks, groupings.term_weekdays)
  refit_trend(edit levels, observed, steps)
}

// Gives the weeks that application dates cover a start from which the polish can find them.
fn restart_covered_weeks(edit levels: [Levels], observed: [Observation], groupings: Groupings) {
  proved require follows_calendar(levels, observed) and groupings.suit(observed)

  claim is_sound(levels, observed, old levels)

  rhythms = covered.rhythms(observed, levels, groupings.academic_weeks, spread(levels))
  for at, week in groupings.academic_weeks {
    explain(edit levels, week, :week, rhythms[at] - levels[week[0]].week())
  }
}

// Measures the week's whole rhythm again, and not just what's left of it. Where two years disagree,
// anything between them is a median, so an error from an early round would otherwise stay.
fn sweep_week(edit levels: [Levels], week: Group, electorate: [Group]) {
  claim stays_sound(levels, old levels, week, :week)

  so_far = levels[electorate[0][0]].term
  votes = electorate.map(voters => median(voters.map(at => so_far + levels[at].residual)))
  explain(edit levels, week, :week, median(votes) - so_far)
}

// Makes the trend the level of a middling day in term. Each term week and each weekday counts once,
// however often it was tracked, since otherwise an outage in busy weeks would lower the whole
// trend.
fn center_rhythms(edit levels: [Levels], term_weeks: [Group], term_weekdays: [Group]) {
  claim has_same_totals(levels, old levels)
  claim every observed: [Observation] {
    if follows_calendar(old levels, observed) { follows_calendar(levels, observed) }
  }

  if term_weeks.is_empty() { return }
  term = median(term_weeks.map(group => median(group.map(at => levels[at].term))))
  weekday = median(term_weekdays.map(group => median(group.map(at => levels[at].weekday))))
  for edit day in levels {
    day.term -= term
    day.weekday -= weekday
    day.trend += term + weekday
  }
}

fn refit_trend(edit levels: [Levels], observed: [Observation], steps: [Step]) {
  proved require follows_calendar(levels, observed)
  claim follows_calendar(levels, observed) and has_same_totals(levels, old levels)

  points = without_rhythms(levels, observed)
  for at, level in trend.fit(points, steps) {
    levels[at].trend = level
    levels[at].residual = points[at].value - level
  }
}
