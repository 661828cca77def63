// What the tracked ordinary days show: the trend and rhythms that one would have on any date.
import ./evidence { Tally }
import ./levels { Levels, Sources, rhythms_agree }
import ./medians { Point, median }
import ./observations { Observation }
import ./polish { Fit }
import ./trend
import ./weeks { Place, Rush, Season, Week }

pub type Baseline {
  pub readonly noise: Int,
  pub readonly is_growth_measured: Bool,
  pub readonly tally: Tally,
  trend_by_day: List<Point>,
  step_days: List<Int>,
  by_week: Map<Week, Int>,
  by_rush: Map<Rush?, Int>,
  by_weekday: Map<Int, Int>,
  by_season_weekday: Map<(Season, Int), Int>,
  habits: Map<(Week, Int), Int>,
  counted_habits: Map<(Week, Int), Int>,
  middling_weeks: Map<Season, Int>,

  // What the fit took back from a rush for most of a week is held as a habit of each of those days.
  middling_habits: Map<Week, Int>,
}

// Whether these are the rhythms that belong to this place.
pub spec fn Baseline.gives(self, place: Place, levels: Levels) -> Bool {
  opaque
  (week, weekday) = (place.week, place.weekday)
  levels.term
      == (@by_week.get(week) else @middling_weeks.get(week.phase.season) else 0)
        + (@by_rush.get(place.rush) else 0)
    and levels.weekday
      == (@by_weekday.get(weekday) else 0)
        + (@by_season_weekday.get((week.phase.season, weekday)) else 0)
        + (@habits.get((week, weekday)) else @middling_habits.get(week) else 0)
        + (@counted_habits.get((week, place.day_in_week)) else 0)
}

pub proof fn gives_like_days_the_same(baseline: Baseline) {
  claim every a: Place, of_a: Levels, b: Place, of_b: Levels {
    if baseline.gives(a, of_a) and baseline.gives(b, of_b) { rhythms_agree(a, of_a, b, of_b) }
  }
}

pub fn Baseline.new(observed: [Observation], fit: Fit, take tally: Tally) -> Baseline {
  proved require polish.follows_calendar(fit.levels, observed)

  claim every at in 0..observed.size { result.gives(observed[at].place, fit.levels[at]) }

  by_week = tabulate(observed, fit, place => place.week, day => day.week())
  habits = tabulate(observed, fit, place => (place.week, place.weekday), day => day.sources.habit)
  Baseline {
    noise: fit.noise,
    is_growth_measured: fit.is_growth_measured,
    tally,
    trend_by_day: List.filled_by(observed.size, at => Point {
      day: observed[at].day,
      value: fit.levels[at].trend,
    }),
    step_days: fit.steps.map(step => observed[step.at].day),
    by_week,
    by_rush: tabulate(observed, fit, place => place.rush, day => day.sources.rush),
    by_weekday: tabulate(
      observed,
      fit,
      place => place.weekday,
      day => {
        day.weekday - day.sources.season - day.sources.habit - day.sources.counted_habit
      },
    ),
    by_season_weekday: tabulate(
      observed,
      fit,
      place => (place.week.phase.season, place.weekday),
      day => day.sources.season,
    ),
    habits,
    counted_habits: tabulate(
      observed,
      fit,
      place => (place.week, place.day_in_week),
      day => day.sources.counted_habit,
    ),
    middling_weeks: median_by_key(by_week.map((week, effect) => (week.phase.season, effect))),
    middling_habits: median_by_key(habits.map((day, effect) => (day.0, effect))),
  }
}

// Lists an effect that's the same on all the days with the same key.
inline fn tabulate<K: Key + Copy + Owned>(
  observed: [Observation],
  fit: Fit,
  key: fn(Place) -> K,
  effect: fn(Levels) -> Int,
) -> Map<K, Int> {
  to_map(observed.map(seen => key(seen.place)), fit.levels.map(day => effect(day)))
}

fn to_map<K: Key + Copy + Owned>(keys: [K], effects: [Int]) -> Map<K, Int> {
  proved require keys.size == effects.size and every a in 0..keys.size {
    every b in 0..keys.size { keys[a] != keys[b] or effects[a] == effects[b] }
  }

  claim every at in 0..keys.size { result.get(keys[at]) == effects[at] }

  var by_key = Map<K, Int>()
  for at, key in keys { by_key[key] = effects[at] }

  by_key
}

fn median_by_key<K: Key + Copy + Owned>(effects: [(K, Int)]) -> Map<K, Int> {
  groups = effects.group_by(effect => effect.0)
  Map.of_pairs(groups.map((key, group) => (key, median(group.map(effect => effect.1)))))
}

// A season, a rush or a weekday that no ordinary day shows adds nothing.
pub fn Baseline.levels(self, day: Int, place: Place) -> Levels {
  claim @gives(place, result) and result.holiday == 0

  Place { week, weekday, day_in_week, rush, .. } = place
  sources = Sources {
    rush: @by_rush.get(rush) else 0,
    season: @by_season_weekday.get((week.phase.season, weekday)) else 0,
    habit: @habits.get((week, weekday)) else @middling_habits.get(week) else 0,
    counted_habit: @counted_habits.get((week, day_in_week)) else 0,
  }

  Levels {
    trend: @trend_on(day),
    term: (@by_week.get(week) else @middling_weeks.get(week.phase.season) else 0) + sources.rush,
    weekday: (@by_weekday.get(weekday) else 0)
      + sources.season
      + sources.habit
      + sources.counted_habit,
    residual: 0,
    sources,
  }
}

// Whether the next fitted day is a step.
pub fn Baseline.is_before_step(self, day: Int) -> Bool {
  @trend_by_day.get(@count_fitted(day)) is some(next) and @step_days.has(next.day)
}

// The old level holds right up to a step.
fn Baseline.trend_on(self, day: Int) -> Int {
  end = if @is_before_step(day) { @count_fitted(day) } else { @trend_by_day.size }
  trend.interpolate(@trend_by_day[..end], day)
}

fn Baseline.count_fitted(self, last_day: Int) -> Int {
  @trend_by_day.partition_point(point => point.day <= last_day)
}
