// Separates the trend from the rhythms by median polish: each part in turn takes the median of
// what the others leave unexplained, until they settle.
part polish/groupings, polish/rounds, polish/reclaim, polish/habits, proofs/polish

import ./covered
import ./evidence { days_to_outvote, electorate_of, slopes_to_measure_growth, years_to_outvote }
import ./jumps
import ./levels { Levels, Rhythm, level_of }
import ./medians { Point, median }
import ./observations { Group, Observation, groups, is_ascending, points_of }
import ./steps { Step, without_steps }
import ./trend
import ./weeks { Place, Rush }

// `noise` is how far an ordinary day strays from what's expected of it, as a standard deviation.
pub data Fit { levels: List<Levels>, noise: Int, steps: List<Step>, is_growth_measured: Bool }

// Each source of a rhythm is the same on all the days that have it.
pub spec fn sources_agree(a: Place, of_a: Levels, b: Place, of_b: Levels) -> Bool {
  every rhythm: Rhythm {
    not must_share(a, b, rhythm) or of_a.effect(rhythm) == of_b.effect(rhythm)
  }
}

pub spec fn follows_calendar(levels: [Levels], observed: [Observation]) -> Bool {
  opaque
  levels.size == observed.size and every a in 0..levels.size {
    every b in 0..levels.size {
      sources_agree(observed[a].place, levels[a], observed[b].place, levels[b])
    }
  }
}

// Wherever a week and a weekday were seen together more than once, those days aren't all left more
// than twice the noise above what's expected of them, nor all as far below.
pub spec fn leaves_no_habit(found: Fit, observed: [Observation]) -> Bool {
  found.levels.size == observed.size and every a in 0..observed.size {
    place = observed[a].place
    if any b in 0..observed.size { b != a and observed[b].place.is_like(place) } {
      (any b in 0..observed.size {
        observed[b].place.is_like(place) and found.levels[b].residual <= 2 * found.noise
      })
        and any b in 0..observed.size {
          observed[b].place.is_like(place) and found.levels[b].residual >= -2 * found.noise
        }
    }
  }
}

const min_span_for_steps = years_to_outvote * 52 * 7

// Returns the parts of each observation. They're in order, with at most one for each day.
// `span` is the number of days in the file, tracked or not.
pub fn fit(observed: [Observation], span: Int) -> Fit {
  require observed.size > 0

  claim follows_calendar(result.levels, observed)
  claim every at in 0..observed.size {
    result.levels[at].add_up_to(observed[at].visits) and result.levels[at].holiday == 0
  }

  claim result.noise >= 0 and leaves_no_habit(result, observed)

  groupings = Groupings(observed)
  found = if span >= min_span_for_steps { find_steps(observed, groupings) } else { [] }
  fit_with_steps(observed, groupings, found)
}

// A trial fit takes every jump for a step. Taking out its rhythms shows which of them last.
fn find_steps(observed: [Observation], groupings: Groupings) -> List<Step> {
  proved require groupings.suit(observed)

  runs = jumps.find(observed, groupings.like_days)
  if runs.is_empty() { return [] }
  trial = fit_with_steps(observed, groupings, runs.map(run => Step(run[run.size / 2])))
  steps.among(runs.flat_map(run => run), without_rhythms(trial.levels, observed), trial.noise)
}

fn fit_with_steps(observed: [Observation], groupings: Groupings, steps: [Step]) -> Fit {
  proved require groupings.suit(observed)
  require observed.size > 0

  claim follows_calendar(result.levels, observed)
  claim every at in 0..observed.size {
    result.levels[at].add_up_to(observed[at].visits) and result.levels[at].holiday == 0
  }

  claim result.noise >= 0 and leaves_no_habit(result, observed)

  points = without_steps(points_of(observed), groupings.like_days, steps)
  growth = measure_growth(points, groupings.like_days)
  var levels = first_guess(observed, points, growth else 0)
  run_rounds(edit levels, observed, groupings, steps)

  // The finer effects have only a few years to go by, so they have to stand out from the noise that
  // the rounds leave.
  noise = spread(levels)
  reclaim_hidden_rhythms(edit levels, observed, groupings, noise)
  sweep_habits(edit levels, observed, groupings, noise)

  found = Fit { levels, noise, steps, is_growth_measured: growth is not none }
  proof settled_groups_leave_no_habit(found, observed, groupings.like_days)
  found
}

// Estimates the residuals' standard deviation from the upper quartile of their sizes, which is 1.15
// deviations in normal noise. Their median would be too low, since a polish leaves many at zero.
fn spread(levels: [Levels]) -> Int {
  require levels.size > 0

  claim result >= 0

  sizes = levels.map(day => day.residual.abs()).sorted()
  sizes[sizes.size * 3 / 4] * 100 / 115
}

// Returns the slope between like days of different years, if the years have enough in common.
fn measure_growth(points: [Point], like_days: [Group]) -> Int? {
  if like_days.size < slopes_to_measure_growth { return none }
  median(like_days.map(group => medians.slope(group.map(at => points[at]))))
}

// The trend starts as a straight line through `points`, which have the steps taken out, so it's
// broken at each step. If it started flat, the weeks would take the growth for a rhythm and never
// give it all back.
fn first_guess(observed: [Observation], points: [Point], growth: Int) -> List<Levels> {
  claim result.size == observed.size and every at in 0..result.size {
    (every rhythm: Rhythm { result[at].effect(rhythm) == 0 })
      and result[at].holiday == 0
      and result[at].add_up_to(observed[at].visits)
  }

  line = medians.line(points, growth)
  List.filled_by(observed.size, at => {
    residual = points[at].value - line.at(points[at].day)
    Levels { trend: level_of(observed[at].visits) - residual, residual }
  })
}

fn sweep(edit levels: [Levels], group: Group, rhythm: Rhythm) {
  claim stays_sound(levels, old levels, group, rhythm)

  explain(edit levels, group, rhythm, median_residual(levels, group))
}

fn median_residual(levels: [Levels], group: Group) -> Int {
  median(group.map(at => levels[at].residual))
}

// Moves `effect` from the residual of each day in the group to one of its rhythms.
fn explain(edit levels: [Levels], group: Group, rhythm: Rhythm, effect: Int) {
  claim if is_ascending(group) { has_moved(levels, old levels, group, rhythm, effect) }
  claim stays_sound(levels, old levels, group, rhythm)

  for at in group {
    edit day = levels[at]
    day.residual -= effect
    if rhythm is :week | :rush { day.term += effect } else { day.weekday += effect }
    match rhythm {
      :week | :weekday => {}
      :rush => day.sources.rush += effect
      :season => day.sources.season += effect
      :habit => day.sources.habit += effect
      :counted_habit => day.sources.counted_habit += effect
    }
  }
}

fn without_rhythms(levels: [Levels], observed: [Observation]) -> List<Point> {
  List.filled_by(observed.size, at => Point {
    day: observed[at].day,
    value: levels[at].trend + levels[at].residual,
  })
}
