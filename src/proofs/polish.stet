// The terms in which the polish is proved.
part of polish

// What every sweep keeps: the rhythms follow the calendar, and no day's level is lost or changed.
spec fn is_sound(levels: [Levels], observed: [Observation], guess: [Levels]) -> Bool {
  follows_calendar(levels, observed) and has_same_totals(levels, guess)
}

spec fn has_same_totals(levels: [Levels], before: [Levels]) -> Bool {
  levels.size == before.size and every at in 0..levels.size {
    levels[at].total() == before[at].total() and levels[at].holiday == before[at].holiday
  }
}

// A rhythm may be measured on a group only if that doesn't part days which have to share it.
spec fn can_share(observed: [Observation], group: Group, rhythm: Rhythm) -> Bool {
  opaque
  is_ascending(group) and every a in group {
    0 <= a < observed.size and every b in 0..observed.size {
      group.has(b) or not must_share(observed[a].place, observed[b].place, rhythm)
    }
  }
}

// Each rhythm can be measured on its own groups of these days.
spec fn Groupings.suit(self, observed: [Observation]) -> Bool {
  gather_like_days(@like_days, observed)
    and are_same_or_apart(@like_days)
    and (every group in @academic_weeks { can_share(observed, group, :week) })
    and (every group in @rushes { can_share(observed, group, :rush) })
    and (every group in @weekdays { can_share(observed, group, :weekday) })
    and (every group in @season_weekdays { can_share(observed, group, :season) })
    and (every group in @like_days { is_ascending(group) and can_share(observed, group, :habit) })
    and (every group in @counted_days { can_share(observed, group, :counted_habit) })
    and every group in @rests_of_weeks { can_share(observed, group, :habit) }
}

// What sweeping a group keeps, whichever days the levels belong to.
spec fn stays_sound(levels: [Levels], before: [Levels], group: Group, rhythm: Rhythm) -> Bool {
  every observed: [Observation] {
    if follows_calendar(before, observed) and can_share(observed, group, rhythm) {
      is_sound(levels, observed, before)
    }
  }
}

spec fn must_share(a: Place, b: Place, rhythm: Rhythm) -> Bool {
  match rhythm {
    :week => a.week == b.week
    :rush => a.rush == b.rush
    :weekday => a.weekday == b.weekday
    :season => a.weekday == b.weekday and a.week.phase.season == b.week.phase.season
    :habit => a.week == b.week and a.weekday == b.weekday
    :counted_habit => a.week == b.week and a.day_in_week == b.day_in_week
  }
}

// `effect` went from the residual to `rhythm` on each of the `moved` days, and nothing else
// changed.
spec fn has_moved(
  levels: [Levels],
  before: [Levels],
  moved: [Int],
  rhythm: Rhythm,
  effect: Int,
) -> Bool {
  levels.size == before.size and every at in 0..levels.size {
    shift = if moved.has(at) { effect } else { 0 }
    levels[at].trend == before[at].trend
      and levels[at].residual == before[at].residual - shift
      and levels[at].holiday == before[at].holiday
      and levels[at].total() == before[at].total()
      and every other: Rhythm {
        levels[at].effect(other)
          == before[at].effect(other) + (if other == rhythm { shift } else { 0 })
      }
  }
}

spec fn is_settled(levels: [Levels], group: Group, noise: Int) -> Bool {
  (any at in group { 0 <= at < levels.size and levels[at].residual <= 2 * noise })
    and any at in group { 0 <= at < levels.size and levels[at].residual >= -2 * noise }
}

// Two groups that share a day share all their days.
spec fn are_same_or_apart(all_groups: [Group]) -> Bool {
  every one in all_groups {
    every other in all_groups {
      (every at in one { other.has(at) }) or every at in one { not other.has(at) }
    }
  }
}

// Each group's days are alike, and every day that has a like one is in a group.
spec fn gather_like_days(like_days: [Group], observed: [Observation]) -> Bool {
  (every group in like_days {
    every a in group {
      0 <= a < observed.size and every b in group {
        0 <= b < observed.size and observed[b].place.is_like(observed[a].place)
      }
    }
  })
    and every a in 0..observed.size {
      every b in 0..observed.size {
        if b != a and observed[b].place.is_like(observed[a].place) {
          any group in like_days { group.has(a) }
        }
      }
    }
}

proof fn settled_groups_leave_no_habit(found: Fit, observed: [Observation], like_days: [Group]) {
  require found.levels.size == observed.size and gather_like_days(like_days, observed)
  require every group in like_days { is_settled(found.levels, group, found.noise) }

  claim leaves_no_habit(found, observed)
}
