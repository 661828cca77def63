// Decides which days are still surprising once the trend and the rhythms are allowed for.
import ./parts { Parts }
import ./polish { level_of }

pub type Verdict = usual | high | low | unjudged | broken

pub fn Verdict.is_unusual(self) -> Bool { self is :high | :low }

// How many tracked days, over all the years, share a day's academic week, its weekday, and its
// distance from an application date if it's near one.
pub data Evidence {
  same_week: Int,
  same_weekday: Int,
  same_application_day: Int?,
  year_decides_week: Bool,  // No other years can outvote this one about the week's rhythm.
}

// A surprise has to be this many standard deviations, which chance reaches once in many years.
const deviations = 4

// `spread` is the site's day-to-day noise, as a level. A surprise has to stand out from that, and
// also from the luck in any small count, where 2 visits in place of 6 mean nothing.
pub fn judge(day: Parts, evidence: Evidence, spread: Int) -> Verdict {
  claim result != :broken
  claim if evidence.same_week < 3
      or evidence.same_weekday < 6
      or evidence.same_application_day == 1 {
    result == :unjudged
  } else {
    result != if evidence.year_decides_week { Verdict.usual } else { Verdict.unjudged }
  }

  claim if result == :high { day.visits > day.trend + day.term + day.weekday + 8 }
  claim if result == :low { day.visits < day.trend + day.term + day.weekday - 8 }

  if evidence.same_week < polish.min_days or evidence.same_weekday < polish.min_weeks {
    return :unjudged
  }

  // Such a day is its own median, so it would look usual whatever happened on it.
  if evidence.same_application_day == 1 { return :unjudged }

  is_beyond_noise = (level_of(day.visits) - level_of(day.expected())).abs() > deviations * spread
  luck = (deviations * deviations * (day.visits + day.expected()) / 2).isqrt()
  if is_beyond_noise and day.surprise.abs() > luck {
    return if day.surprise > 0 { :high } else { :low }
  }

  // The day is in line with its week, but the whole week could have slumped unseen.
  if evidence.year_decides_week { :unjudged } else { :usual }
}
