// How much data stands behind each week, weekday and rush, and how much is enough. Only tracked
// ordinary days count.
import ./observations { Group, Observation, groups }
import ./weeks { Rush, Week }

// With fewer days than this, a median can't outvote a surprise.
pub const days_to_outvote = 3

// With fewer years than this, a median can't tell which year was the odd one.
pub const years_to_outvote = 3

// A weekday rhythm is trusted once it has been seen this often.
pub const days_to_know_weekday = 6

// Growth is the median of slopes between the same week and weekday of different years. It takes
// three weeks' worth of them, so that one odd week can't set it.
pub const slopes_to_measure_growth = 21

// Whether application dates leave too few of a week's days to measure it without them.
pub fn is_covered(observed: [Observation], week: Group) -> Bool {
  week.count(at => observed[at].place.rush is none) < min(days_to_outvote, week.size)
}

// Returns the days that a week is measured on, as one group, or as a group for each year.
//
// They're its days away from application dates, unless it's covered. Otherwise it would expect a
// deadline's rush even in a year when the deadline has moved. That can leave one year with half of
// the days or more, and then each year gets one vote, if there are enough years to outvote it.
pub fn electorate_of(observed: [Observation], week: Group) -> List<Group> {
  days = if is_covered(observed, week) {
    week
  } else {
    week.filter(at => observed[at].place.rush is none)
  }

  years = days.group_by(at => observed[at].place.year).values()
  if years.size >= years_to_outvote and years.any(year => year.size * 2 >= days.size) {
    return years
  }

  [days]
}

// Returns the year that decides a week's median, if a single one does. Whatever happened to the
// week in that year is taken for its rhythm.
fn deciding_year(observed: [Observation], week: Group) -> Text? {
  [days] = electorate_of(observed, week) else return none
  for year, its_days in days.group_by(at => observed[at].place.year) {
    if its_days.size * 2 > days.size { return year }
  }

  none
}

// The counts of days over all the years, which the verdicts, the holidays and the cautions share.
pub type Tally {
  by_week: Map<Week, Int>,
  by_weekday: Map<Int, Int>,
  by_exam_weekend_day: Map<Int, Int>,
  by_rush: Map<Rush, Int>,
  years_by_week: Map<Week, Int>,
  deciding_years: Map<Week, Text>,
}

pub fn Tally.new(observed: [Observation]) -> Tally {
  claim result.counts(observed)

  var by_week = Map<Week, Int>(), by_weekday = Map<Int, Int>()
  var by_exam_weekend_day = Map<Int, Int>(), by_rush = Map<Rush, Int>()
  for at, seen in observed {
    invariant every week: Week {
      (by_week.get(week) else 0) == observed[..at].count(other => other.place.week == week)
    }

    invariant every weekday: Int {
      (by_weekday.get(weekday) else 0)
        == observed[..at].count(other => other.place.weekday == weekday)
    }

    invariant every weekday: Int {
      (by_exam_weekend_day.get(weekday) else 0)
        == observed[..at].count(other => other.place.exam_weekend_day() == weekday)
    }

    invariant every rush: Rush {
      (by_rush.get(rush) else 0) == observed[..at].count(other => other.place.rush == rush)
    }

    by_week.increment(seen.place.week)
    by_weekday.increment(seen.place.weekday)
    if seen.place.exam_weekend_day() is some(weekday) { by_exam_weekend_day.increment(weekday) }
    if seen.place.rush is some(rush) { by_rush.increment(rush) }
  }

  var years_by_week = Map<Week, Int>(), deciding_years = Map<Week, Text>()
  for days in groups(observed, 1, place => some(place.week)) {
    week = observed[days[0]].place.week
    years_by_week[week] = Set.of(days.map(at => observed[at].place.year)).size
    if deciding_year(observed, days) is some(year) { deciding_years[week] = year }
  }

  Tally { by_week, by_weekday, by_exam_weekend_day, by_rush, years_by_week, deciding_years }
}

pub spec fn Tally.counts(self, observed: [Observation]) -> Bool {
  (every week: Week {
    (@by_week.get(week) else 0) == observed.count(other => other.place.week == week)
  })
    and (every weekday: Int {
      (@by_weekday.get(weekday) else 0) == observed.count(other => other.place.weekday == weekday)
        and (@by_exam_weekend_day.get(weekday) else 0)
          == observed.count(other => other.place.exam_weekend_day() == weekday)
    })
    and every rush: Rush {
      (@by_rush.get(rush) else 0) == observed.count(other => other.place.rush == rush)
    }
}

pub fn Tally.years_with(self, week: Week) -> Int { @years_by_week.get(week) else 0 }

// A week's rhythm is a guess if few days show it, or a single year decides it.
pub fn Tally.is_week_guessed(self, week: Week) -> Bool {
  (@by_week.get(week) else 0) < days_to_outvote or @deciding_years.has(week)
}

pub fn Tally.is_rush_guessed(self, rush: Rush) -> Bool {
  (@by_rush.get(rush) else 0) < days_to_outvote
}

// How many tracked days, over all the years, share a day's academic week, its weekday, and its
// distances from the application dates that cover it, if any do.
pub data Evidence {
  same_week: Int,
  same_weekday: Int,
  same_exam_weekend_day: Int?,  // A Saturday or a Sunday in exams has this many of its kind.
  same_rush: Int?,
  doubtful_in_rush: Int,    // How many of those are in other weeks, which a single year decides.
  year_decides_week: Bool,  // No other years can outvote this one about the week's rhythm.
}

pub fn Tally.evidence_for(self, observed: [Observation]) -> List<Evidence> {
  proved require @counts(observed)

  claim result.size == observed.size and every at, seen in observed {
    result[at].same_week == observed.count(other => other.place.week == seen.place.week)
      and result[at].same_weekday
        == observed.count(other => other.place.weekday == seen.place.weekday)
      and (result[at].same_exam_weekend_day is not none)
        == (seen.place.week.phase == :in_exams and seen.place.weekday >= 6)
      and (if result[at].same_exam_weekend_day is some(days) {
        days == observed.count(other => other.place.exam_weekend_day() == seen.place.weekday)
      })
      and (result[at].same_rush is none) == (seen.place.rush is none)
      and if result[at].same_rush is some(days) {
        days == observed.count(other => other.place.rush == seen.place.rush)
      }
  }

  doubtful = observed
    .filter(seen => seen.place.rush is not none and @deciding_years.has(seen.place.week))
    .group_by(seen => seen.place.rush)
  observed.map(seen => {
    Evidence {
      same_week: @by_week[seen.place.week],
      same_weekday: @by_weekday[seen.place.weekday],
      same_exam_weekend_day: seen.place.exam_weekend_day().map(day => @by_exam_weekend_day[day]),
      same_rush: seen.place.rush.map(near => @by_rush[near]),
      doubtful_in_rush: doubtful.get(seen.place.rush)
          ?.count(other => other.place.week != seen.place.week)
        else 0,
      year_decides_week: @deciding_years.get(seen.place.week) == seen.place.year,
    }
  })
}
