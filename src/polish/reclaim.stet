// A rush soaks up the rhythm of the week or the day that it covers in most years. In a year when
// its date has moved, that rhythm is then missing where it belongs, and expected where it doesn't.
part of polish

// The widest groups go first. Otherwise a week's rhythm would be taken for a habit on each of its
// days, and shown as part of the weekday rhythm.
fn reclaim_hidden_rhythms(
  edit levels: [Levels],
  observed: [Observation],
  groupings: Groupings,
  noise: Int,
) {
  proved require follows_calendar(levels, observed) and groupings.suit(observed)

  claim is_sound(levels, observed, old levels)

  rushes = groupings.rushes
  reclaim_from_rushes(edit levels, observed, rushes, groupings.academic_weeks, :week, noise)

  // One day's habit can mask what's hidden in the rest of its week.
  reclaim_from_rushes(edit levels, observed, rushes, groupings.rests_of_weeks, :habit, noise)

  // Single days go in the same order as in `sweep_habits`, so that a habit is of the same kind
  // whether or not a rush hid it.
  reclaim_from_rushes(edit levels, observed, rushes, groupings.counted_days, :counted_habit, noise)
  reclaim_from_rushes(edit levels, observed, rushes, groupings.like_days, :habit, noise)
}

// Gives each candidate the effect that's hidden in it, and measures its rushes again without that.
fn reclaim_from_rushes(
  edit levels: [Levels],
  observed: [Observation],
  rushes: [Group],
  candidates: [Group],
  rhythm: Rhythm,
  noise: Int,
) {
  proved require follows_calendar(levels, observed)
  proved require every rush in rushes { can_share(observed, rush, :rush) }
  proved require every group in candidates { can_share(observed, group, rhythm) }

  claim is_sound(levels, observed, old levels)

  for group in candidates {
    invariant is_sound(levels, observed, old levels)

    if group.all(at => observed[at].place.rush is none) { continue }
    met = Set.of(group.map(at => observed[at].place.rush))
    covering = rushes.filter(rush => met.has(observed[rush[0]].place.rush))
    effect = hidden_effect(levels, observed, covering, group, noise) else continue
    explain(edit levels, group, rhythm, effect)
    for rush in covering { sweep(edit levels, rush, :rush) }
  }
}

// Returns what's left unexplained in a group when its rushes are measured only on days outside it.
// Each bloc of years has to show most of that, or one year's real surprise could be explained away.
fn hidden_effect(
  levels: [Levels],
  observed: [Observation],
  covering: [Group],
  group: Group,
  noise: Int,
) -> Int? {
  var rush_levels = Map<Rush?, Int>()
  rush_levels[none] = 0
  for rush in covering {
    outside = rush.filter(at => not group.has(at))
    if outside.first() is some(at) {
      rush_levels[observed[at].place.rush] = median_residual(levels, outside)
    }
  }

  var votes = List<Int>()
  for bloc in blocs_of(observed, group) {
    shown = bloc.filter_map(
      at => some(levels[at].residual - try rush_levels.get(observed[at].place.rush))
    )
    if shown.is_empty() { return none }
    votes.push(median(shown))
  }

  effect = median(votes)
  least = max(2 * noise, effect.abs() / 2)
  if votes.size > 1 and votes.all(vote => vote * effect.sign() > least) { effect } else { none }
}

// Splits a group into the years whose application dates cover it alike. They're compared with the
// same days outside it, so together they're just one witness.
fn blocs_of(observed: [Observation], group: Group) -> List<Group> {
  years = group.group_by(at => observed[at].place.year).values()
  alike = years.group_by(days => days.filter_map(at => observed[at].place.rush))
  alike.values().map(bloc => bloc.flat_map(days => days))
}
