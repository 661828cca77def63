// Measures the share that each holiday adds to an ordinary day's traffic, or takes from it.
import ./baseline { Baseline }
import ./levels { Levels, level_of }
import ./medians { median }
import ./observations { Observation }
import ./weeks { Holiday, Rush, Week }

// Days with the same Likeness share an effect. Where the rhythm of a week or a rush is a guess, its
// days are kept apart, so that their own share makes up for any error.
data Likeness {
  name: Text,
  is_weekend: Bool,
  guessed_week: Week?,
  guessed_rush: Rush?,
  day_before_step: Int?,  // Nothing shows which side of the step such a day is really on.
}

// `years` is how many years the day's like days come from.
pub data Estimate { levels: Levels, years: Int }

// Each year has one vote on the share of each kind of day.
pub type Shares { votes: Map<Likeness, List<Int>> }

pub fn Shares.new(on_holiday: [Observation], baseline: Baseline) -> Shares {
  var votes = Map<Likeness, List<Int>>()
  for likeness, like_days in on_holiday.group_by(seen => likeness_of(seen, baseline)) {
    years = like_days.group_by(seen => holiday_of(seen).year).values()
    votes[likeness] =
      years.map(days => median(days.map(seen => as_ordinary(seen, baseline).residual)))
  }

  Shares { votes }
}

// `seen` is one of the days that the shares were measured on.
pub fn Shares.estimate(self, seen: Observation, baseline: Baseline) -> Estimate {
  claim baseline.gives(seen.place, result.levels) and result.levels.add_up_to(seen.visits)

  votes = @votes[likeness_of(seen, baseline)]
  share = median(votes)
  levels = as_ordinary(seen, baseline)
  Estimate {
    levels: Levels { ..levels, holiday: share, residual: levels.residual - share },
    years: votes.size,
  }
}

fn as_ordinary(seen: Observation, baseline: Baseline) -> Levels {
  levels = baseline.levels(seen.day, seen.place)
  Levels { ..levels, residual: level_of(seen.visits) - levels.trend - levels.term - levels.weekday }
}

fn likeness_of(seen: Observation, baseline: Baseline) -> Likeness {
  place = seen.place
  Likeness {
    name: holiday_of(seen).name,
    is_weekend: place.weekday >= 6,
    guessed_week: if baseline.tally.is_week_guessed(place.week) { place.week } else { none },
    guessed_rush: if place.rush is some(rush) and baseline.tally.is_rush_guessed(rush) {
      rush
    } else {
      none
    },
    day_before_step: if baseline.is_before_step(seen.day) { seen.day } else { none },
  }
}

fn holiday_of(seen: Observation) -> Holiday {
  seen.place.holiday else panic("the day is in a holiday")
}
