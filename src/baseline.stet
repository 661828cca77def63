// The trend and rhythms that an ordinary day would have on a date that was left out of the fit.
import ./medians { Point, median }
import ./polish { Fit, Levels, Observation, Sources }
import ./trend
import ./weeks { Place, Rush, Season, Week }

pub type Baseline {
  trend_by_day: List<Point>,
  step_days: List<Int>,
  by_week: Map<Week, Int>,
  by_rush: Map<Rush?, Int>,
  by_weekday: Map<Int, Int>,
  by_season_weekday: Map<(Season, Int), Int>,
  habits: Map<(Week, Int), Int>,
  counted_habits: Map<(Week, Int), Int>,
}

pub fn Baseline.new(observed: [Observation], fit: Fit) -> Baseline {
  var found = Baseline {
    trend_by_day: List.filled_by(observed.size, at => Point {
      day: observed[at].day,
      value: fit.levels[at].trend,
    }),
    step_days: fit.steps.map(step => observed[step.at].day),
    by_week: Map(),
    by_rush: Map(),
    by_weekday: Map(),
    by_season_weekday: Map(),
    habits: Map(),
    counted_habits: Map(),
  }

  for at, seen in observed {
    Place { week, weekday, day_in_week, rush, .. } = seen.place
    levels = fit.levels[at]
    from = levels.sources
    found.by_week[week] = levels.term - from.rush
    found.by_rush[rush] = from.rush
    found.by_weekday[weekday] = levels.weekday - from.season - from.habit - from.counted_habit
    found.by_season_weekday[(week.phase.season, weekday)] = from.season
    found.habits[(week, weekday)] = from.habit
    found.counted_habits[(week, day_in_week)] = from.counted_habit
  }

  found
}

// A rush, a weekday or a habit that no ordinary day shows adds nothing.
pub fn Baseline.levels(self, day: Int, place: Place) -> Levels {
  Place { week, weekday, day_in_week, rush, .. } = place
  sources = Sources {
    rush: @by_rush.get(rush) else 0,
    season: @by_season_weekday.get((week.phase.season, weekday)) else 0,
    habit: @habits.get((week, weekday)) else @middling_habit(week),
    counted_habit: @counted_habits.get((week, day_in_week)) else 0,
  }

  Levels {
    trend: @trend_on(day),
    term: (@by_week.get(week) else @middling_week(week.phase.season)) + sources.rush,
    weekday: (@by_weekday.get(weekday) else 0)
      + sources.season
      + sources.habit
      + sources.counted_habit,
    residual: 0,
    sources,
  }
}

fn Baseline.middling_week(self, season: Season) -> Int {
  middling(@by_week.filter_map((week, effect) => if week.phase.season == season {
    some(effect)
  } else {
    none
  }))
}

// What the fit took back from a rush for most of a week is held as a habit of each of those days.
fn Baseline.middling_habit(self, week: Week) -> Int {
  middling([1, 2, 3, 4, 5, 6, 7].filter_map(weekday => @habits.get((week, weekday))))
}

fn middling(effects: [Int]) -> Int {
  if effects.is_empty() { 0 } else { median(effects) }
}

// Whether the next fitted day is a step.
pub fn Baseline.is_before_step(self, day: Int) -> Bool {
  @trend_by_day.get(@count_fitted(day)) is some(next) and @step_days.has(next.day)
}

// The old level holds right up to a step.
fn Baseline.trend_on(self, day: Int) -> Int {
  end = if @is_before_step(day) { @count_fitted(day) } else { @trend_by_day.size }
  trend.interpolate(@trend_by_day[..end], day)
}

fn Baseline.count_fitted(self, last_day: Int) -> Int {
  @trend_by_day.partition_point(point => point.day <= last_day)
}
