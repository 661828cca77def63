// Decides which days are still surprising once the trend and the rhythms are allowed for.
import ./evidence { Evidence, days_to_outvote, days_to_know_weekday, years_to_outvote }
import ./parts { Parts }

pub type Verdict = usual | high | low | unjudged | broken

pub fn Verdict.is_unusual(self) -> Bool { self is :high | :low }

// A surprise has to be this many standard deviations, which chance reaches once in many years.
const deviations = 4

// Judges an ordinary day. `residual` is its surprise as a level, and `noise` is the site's.
pub fn judge(day: Parts, residual: Int, evidence: Evidence, noise: Int) -> Verdict {
  claim result != :broken

  spec has_few_like_days = evidence.same_week < 3
    or evidence.same_weekday < 6
    or evidence.same_rush == 1
    or (evidence.same_rush is some(days) and 2 * evidence.doubtful_in_rush > days - 1)
    or (evidence.same_exam_weekend_day is some(days) and days < 3)
  claim if has_few_like_days {
    result == :unjudged
  } else {
    result != if evidence.year_decides_week { Verdict.usual } else { Verdict.unjudged }
  }

  claim has_few_like_days or follows_thresholds(result, day, residual, noise)

  if evidence.same_week < days_to_outvote or evidence.same_weekday < days_to_know_weekday {
    return :unjudged
  }

  // Until then it's given the rest of the site's weekend, which is quieter than one in exams.
  if evidence.same_exam_weekend_day is some(days) and days < days_to_outvote { return :unjudged }

  // Such a day is its own median, so it would look usual whatever happened on it.
  if evidence.same_rush == 1 { return :unjudged }

  // If one of those weeks was odd in the year that decides it, the rush is out by as much.
  if evidence.same_rush is some(days) and evidence.doubtful_in_rush * 2 > days - 1 {
    return :unjudged
  }

  verdict = compare_with_thresholds(day, residual, noise)

  // The day is in line with its week, but the whole week could have slumped unseen.
  if verdict == :usual and evidence.year_decides_week { :unjudged } else { verdict }
}

// Judges a holiday's day, whose like days come from this many years.
pub fn judge_holiday(day: Parts, residual: Int, years: Int, noise: Int) -> Verdict {
  claim result != :broken and (result == :unjudged) == (years < 3)
  claim years < 3 or follows_thresholds(result, day, residual, noise)

  if years < years_to_outvote { return :unjudged }
  compare_with_thresholds(day, residual, noise)
}

// A surprise has to stand out from the site's noise, and also from the luck in any small count,
// where 2 visits in place of 6 mean nothing.
fn compare_with_thresholds(day: Parts, residual: Int, noise: Int) -> Verdict {
  luck = (deviations * deviations * (day.visits + day.expected()) / 2).isqrt()
  if residual > deviations * noise and day.surprise > luck { return :high }
  if residual < -deviations * noise and day.surprise < -luck { return :low }
  :usual
}

// A label is earned, and a day that's beyond both the noise and the luck is never passed over.
pub spec fn follows_thresholds(verdict: Verdict, day: Parts, residual: Int, noise: Int) -> Bool {
  expected = day.trend + day.term + day.weekday + day.holiday
  (verdict != :high or (day.visits > expected + 8 and residual > 4 * noise))
    and (verdict != :low or (day.visits < expected - 8 and residual < -4 * noise))
    and if day.surprise * day.surprise > 8 * (day.visits + expected) {
      (verdict == :high) == (day.visits > expected and residual > 4 * noise)
        and (verdict == :low) == (day.visits < expected and residual < -4 * noise)
    }
}
