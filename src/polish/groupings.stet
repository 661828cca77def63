// The groups of days that each rhythm is measured on.
part of polish

data Groupings {
  academic_weeks: List<Group>,
  electorates: List<List<Group>>,  // for each of `academic_weeks`
  rushes: List<Group>,
  weekdays: List<Group>,
  season_weekdays: List<Group>,
  like_days: List<Group>,     // the same weekday of the same week
  counted_days: List<Group>,  // as far into the same week
  rests_of_weeks: List<Group>,
  term_weeks: List<Group>,
  term_weekdays: List<Group>,
}

fn Groupings.new(observed: [Observation]) -> Groupings {
  claim result.suit(observed)

  academic_weeks = groups(observed, 1, place => some(place.week))
  Groupings {
    academic_weeks,
    electorates: academic_weeks.map(week => electorate_of(observed, week)),
    rushes: groups(observed, 1, place => place.rush),
    weekdays: groups(observed, days_to_outvote, place => some(place.weekday)),
    season_weekdays: groups(
      observed,
      days_to_outvote,
      place => some((place.week.phase.season, place.weekday)),
    ),
    like_days: groups(observed, 2, place => some((place.week, place.weekday))),
    counted_days: groups(observed, 2, place => some((place.week, place.day_in_week))),
    rests_of_weeks: rests_of_weeks(observed),
    term_weeks: groups(observed, 1, place => if_in_term(place, place.week)),
    term_weekdays: groups(observed, 1, place => if_in_term(place, place.weekday)),
  }
}

// Returns every week without its Mondays, then every week without its Tuesdays, and so on.
fn rests_of_weeks(observed: [Observation]) -> List<Group> {
  claim every group in result { can_share(observed, group, :habit) }

  var rests = List<Group>()
  for weekday in 1..8 {
    without_weekday = groups(observed, 1, place => {
      if place.weekday == weekday { none } else { some(place.week) }
    })

    rests.append(without_weekday)
  }

  rests
}

fn if_in_term<K>(place: Place, take key: K) -> K? {
  if place.week.phase == :in_term { key } else { none }
}
