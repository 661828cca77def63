// Measures the share that each holiday adds to an ordinary day's traffic, or takes from it.
import ./baseline { Baseline }
import ./levels { Levels, level_of }
import ./medians { median }
import ./observations { Observation }
import ./polish
import ./weeks { Holiday, Rush, Week }

// Days with the same Likeness share an effect. Where few ordinary days show a week or a rush, or a
// single year decides the week, its rhythm is a guess. So its days are kept apart, and their own
// share makes up for any error.
data Likeness {
  name: Text,
  is_weekend: Bool,
  thin_week: Week?,
  thin_rush: Rush?,
  day_before_step: Int?,  // Nothing shows which side of the step such a day is really on.
}

// `years` is how many years the day's like days come from.
pub data Estimate { levels: Levels, years: Int }

// Each year has one vote on the share of each kind of day.
pub type Shares { votes: Map<Likeness, List<Int>> }

pub fn Shares.new(on_holiday: [Observation], usual: Baseline) -> Shares {
  var votes = Map<Likeness, List<Int>>()
  for likeness, like_days in on_holiday.group_by(seen => likeness_of(seen, usual)) {
    years = like_days.group_by(seen => holiday_of(seen).year).values()
    votes[likeness] = years.map(days => median(days.map(seen => as_ordinary(seen, usual).residual)))
  }

  Shares { votes }
}

// `seen` is one of the days that the shares were measured on.
pub fn Shares.estimate(self, seen: Observation, usual: Baseline) -> Estimate {
  claim usual.gives(seen.place, result.levels) and result.levels.add_up_to(seen.visits)

  votes = @votes[likeness_of(seen, usual)]
  share = median(votes)
  levels = as_ordinary(seen, usual)
  Estimate {
    levels: Levels { ..levels, holiday: share, residual: levels.residual - share },
    years: votes.size,
  }
}

fn as_ordinary(seen: Observation, usual: Baseline) -> Levels {
  levels = usual.levels(seen.day, seen.place)
  Levels { ..levels, residual: level_of(seen.visits) - levels.trend - levels.term - levels.weekday }
}

fn likeness_of(seen: Observation, usual: Baseline) -> Likeness {
  place = seen.place
  is_week_thin = is_thin(usual.days_in_week.get(place.week)) or usual.deciding_years.has(place.week)
  Likeness {
    name: holiday_of(seen).name,
    is_weekend: place.weekday >= 6,
    thin_week: if is_week_thin { place.week } else { none },
    thin_rush: if is_thin(usual.days_in_rush.get(place.rush)) { place.rush } else { none },
    day_before_step: if usual.is_before_step(seen.day) { seen.day } else { none },
  }
}

fn is_thin(ordinary_days: Int?) -> Bool { (ordinary_days else 0) < polish.min_days }

fn holiday_of(seen: Observation) -> Holiday {
  seen.place.holiday else panic("the day is in a holiday")
}
