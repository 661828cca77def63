// Separates the trend from the rhythms by median polish: each part in turn takes the median of
// what the others leave unexplained, until they settle.
part proofs/polish

import ./covered
import ./evidence { electorate_of, days_to_outvote, slopes_to_measure_growth, years_to_outvote }
import ./jumps
import ./levels { Levels, Rhythm, level_of }
import ./medians { Point, median }
import ./observations { Group, Observation, groups, is_ascending, points_of }
import ./steps { Step, without_steps }
import ./trend
import ./weeks { Place, Rush }

// `noise` is how far an ordinary day strays from what's expected of it, as a standard deviation.
pub data Fit { levels: List<Levels>, noise: Int, steps: List<Step> }

// Each source of a rhythm is the same on all the days that have it.
pub spec fn sources_agree(a: Place, of_a: Levels, b: Place, of_b: Levels) -> Bool {
  every rhythm: Rhythm {
    not must_share(a, b, rhythm) or of_a.effect(rhythm) == of_b.effect(rhythm)
  }
}

pub spec fn follows_calendar(levels: [Levels], observed: [Observation]) -> Bool {
  opaque
  levels.size == observed.size and every a in 0..levels.size {
    every b in 0..levels.size {
      sources_agree(observed[a].place, levels[a], observed[b].place, levels[b])
    }
  }
}

// Wherever a week and a weekday were seen together more than once, those days aren't all left more
// than twice the noise above what's expected of them, nor all as far below.
pub spec fn leaves_no_habit(found: Fit, observed: [Observation]) -> Bool {
  found.levels.size == observed.size and every a in 0..observed.size {
    place = observed[a].place
    if any b in 0..observed.size { b != a and observed[b].place.is_like(place) } {
      (any b in 0..observed.size {
        observed[b].place.is_like(place) and found.levels[b].residual <= 2 * found.noise
      })
        and any b in 0..observed.size {
          observed[b].place.is_like(place) and found.levels[b].residual >= -2 * found.noise
        }
    }
  }
}

const rounds = 10

// By then the weekdays have settled, and so have the weeks that don't depend on a rush.
const rounds_for_weekdays = 2

const min_span_for_steps = years_to_outvote * 52 * 7

// Returns the parts of each observation. They're in order, with at most one for each day.
// `span` is the number of days in the file, tracked or not.
pub fn fit(observed: [Observation], span: Int) -> Fit {
  require observed.size > 0

  claim follows_calendar(result.levels, observed)
  claim every at in 0..observed.size {
    result.levels[at].add_up_to(observed[at].visits) and result.levels[at].holiday == 0
  }

  claim result.noise >= 0 and leaves_no_habit(result, observed)

  fit_with_steps(observed, if span >= min_span_for_steps { find_steps(observed) } else { [] })
}

// A trial fit takes every jump for a step. Taking out its rhythms shows which of them last.
fn find_steps(observed: [Observation]) -> List<Step> {
  runs = jumps.find(observed, groups(observed, 2, place => some((place.week, place.weekday))))
  if runs.is_empty() { return [] }
  trial = fit_with_steps(observed, runs.map(run => Step(run[run.size / 2])))
  steps.among(runs.flat_map(run => run), without_rhythms(trial.levels, observed), trial.noise)
}

fn fit_with_steps(observed: [Observation], steps: [Step]) -> Fit {
  require observed.size > 0

  claim follows_calendar(result.levels, observed)
  claim every at in 0..observed.size {
    result.levels[at].add_up_to(observed[at].visits) and result.levels[at].holiday == 0
  }

  claim result.noise >= 0 and leaves_no_habit(result, observed)

  academic_weeks = groups(observed, 1, place => some(place.week))
  electorates = academic_weeks.map(week => electorate_of(observed, week))
  weekdays = groups(observed, days_to_outvote, place => some(place.weekday))
  season_weekdays =
    groups(observed, days_to_outvote, place => some((place.week.phase.season, place.weekday)))
  like_days = groups(observed, 2, place => some((place.week, place.weekday)))
  counted_days = groups(observed, 2, place => some((place.week, place.day_in_week)))
  rushes = groups(observed, 1, place => place.rush)
  term_weeks = groups(observed, 1, place => if is_in_term(place) { some(place.week) } else { none })
  term_weekdays =
    groups(observed, 1, place => if is_in_term(place) { some(place.weekday) } else { none })

  var levels = first_guess(observed, like_days, steps)
  spec guess = levels
  prove gather_like_days(like_days, observed)
  prove every group in academic_weeks { can_share(observed, group, :week) }
  prove every group in weekdays { can_share(observed, group, :weekday) }
  prove every group in season_weekdays { can_share(observed, group, :season) }
  prove every group in rushes { can_share(observed, group, :rush) }
  prove every group in counted_days { can_share(observed, group, :counted_habit) }
  for round in 0..rounds {
    // Each sweep only moves a level between a day's parts, and moves it for all the days like it.
    invariant is_sound(levels, observed, guess)

    for at, week in academic_weeks { sweep_week(edit levels, week, electorates[at]) }

    for group in weekdays { sweep(edit levels, group, :weekday) }

    for group in season_weekdays { sweep(edit levels, group, :season) }

    if round == rounds_for_weekdays { restart_covered_weeks(edit levels, observed, academic_weeks) }

    for group in rushes {
      invariant is_sound(levels, observed, guess)

      sweep(edit levels, group, :rush)
    }

    center_rhythms(edit levels, term_weeks, term_weekdays)
    refit_trend(edit levels, observed, steps)
  }

  noise = spread(levels)
  reclaim_from_rushes(edit levels, observed, rushes, academic_weeks, :week, noise)

  // One day's habit can mask what's hidden in the rest of its week.
  for weekday in 1..8 {
    invariant is_sound(levels, observed, guess)

    rests =
      groups(observed, 1, place => if place.weekday == weekday { none } else { some(place.week) })
    reclaim_from_rushes(edit levels, observed, rushes, rests, :habit, noise)
  }

  reclaim_from_rushes(edit levels, observed, rushes, counted_days, :counted_habit, noise)
  reclaim_from_rushes(edit levels, observed, rushes, like_days, :habit, noise)
  for group in counted_days { sweep_counted_habit(edit levels, group, noise) }

  for done, group in like_days {
    invariant every earlier in like_days[..done] { is_settled(levels, earlier, noise) }

    sweep_habit(edit levels, group, noise)
  }

  proof {
    settled_groups_leave_no_habit(Fit { levels, noise, steps }, observed, like_days)
  }

  Fit { levels, noise, steps }
}

// Estimates the residuals' standard deviation from the upper quartile of their sizes, which is 1.15
// deviations in normal noise. Their median would be too low, since a polish leaves many at zero.
fn spread(levels: [Levels]) -> Int {
  require levels.size > 0

  claim result >= 0

  sizes = levels.map(day => day.residual.abs()).sorted()
  sizes[sizes.size * 3 / 4] * 100 / 115
}

// The trend starts as a straight line, whose slope compares like days of different years. If it
// started flat, the weeks would take the growth for a rhythm and never give it all back. The line
// is broken at each step.
fn first_guess(observed: [Observation], like_days: [Group], steps: [Step]) -> List<Levels> {
  claim result.size == observed.size and every at in 0..result.size {
    (every rhythm: Rhythm { result[at].effect(rhythm) == 0 })
      and result[at].holiday == 0
      and result[at].add_up_to(observed[at].visits)
  }

  points = without_steps(points_of(observed), like_days, steps)
  slopes = like_days.map(group => medians.slope(group.map(at => points[at])))
  line =
    medians.line(points, if slopes.size >= slopes_to_measure_growth { median(slopes) } else { 0 })
  List.filled_by(observed.size, at => {
    residual = points[at].value - line.at(points[at].day)
    Levels { trend: level_of(observed[at].visits) - residual, residual }
  })
}

fn is_in_term(place: Place) -> Bool { place.week.phase == :in_term }

fn sweep(edit levels: [Levels], group: Group, rhythm: Rhythm) {
  claim stays_sound(levels, old levels, group, rhythm)

  explain(edit levels, group, rhythm, median_residual(levels, group))
}

// Measures the week's whole rhythm again, and not just what's left of it. Where two years disagree,
// anything between them is a median, so an error from an early round would otherwise stay.
fn sweep_week(edit levels: [Levels], week: Group, electorate: [Group]) {
  claim stays_sound(levels, old levels, week, :week)

  so_far = levels[electorate[0][0]].term
  votes = electorate.map(voters => median(voters.map(at => so_far + levels[at].residual)))
  explain(edit levels, week, :week, median(votes) - so_far)
}

// Gives the weeks that application dates cover a start from which the polish can find them.
fn restart_covered_weeks(edit levels: [Levels], observed: [Observation], academic_weeks: [Group]) {
  proved require follows_calendar(levels, observed)
  proved require every week in academic_weeks { can_share(observed, week, :week) }

  claim is_sound(levels, observed, old levels)

  rhythms = covered.rhythms(observed, levels, academic_weeks, spread(levels))
  for at, week in academic_weeks {
    explain(edit levels, week, :week, rhythms[at] - levels[week[0]].week())
  }
}

// A rush soaks up the rhythm of the week or the day that it covers in most years. In a year when
// its date has moved, that rhythm is then missing where it belongs, and expected where it doesn't.
fn reclaim_from_rushes(
  edit levels: [Levels],
  observed: [Observation],
  rushes: [Group],
  candidates: [Group],
  rhythm: Rhythm,
  noise: Int,
) {
  proved require follows_calendar(levels, observed)
  proved require every rush in rushes { can_share(observed, rush, :rush) }
  proved require every group in candidates { can_share(observed, group, rhythm) }

  claim is_sound(levels, observed, old levels)

  for group in candidates {
    invariant is_sound(levels, observed, old levels)

    if group.all(at => observed[at].place.rush is none) { continue }
    met = Set.of(group.map(at => observed[at].place.rush))
    covering = rushes.filter(rush => met.has(observed[rush[0]].place.rush))
    effect = hidden_effect(levels, observed, covering, group, noise) else continue
    explain(edit levels, group, rhythm, effect)
    for rush in covering { sweep(edit levels, rush, :rush) }
  }
}

// Returns what's left unexplained in a group when its rushes are measured only on days outside it.
// Each bloc of years has to show most of that, or one year's real surprise could be explained away.
fn hidden_effect(
  levels: [Levels],
  observed: [Observation],
  covering: [Group],
  group: Group,
  noise: Int,
) -> Int? {
  var rush_levels = Map<Rush?, Int>()
  rush_levels[none] = 0
  for rush in covering {
    outside = rush.filter(at => not group.has(at))
    if outside.first() is some(at) {
      rush_levels[observed[at].place.rush] = median_residual(levels, outside)
    }
  }

  var votes = List<Int>()
  for bloc in blocs_of(observed, group) {
    shown = bloc.filter_map(
      at => some(levels[at].residual - try rush_levels.get(observed[at].place.rush))
    )
    if shown.is_empty() { return none }
    votes.push(median(shown))
  }

  effect = median(votes)
  least = max(2 * noise, effect.abs() / 2)
  if votes.size > 1 and votes.all(vote => vote * effect.sign() > least) { effect } else { none }
}

// Splits a group into the years whose application dates cover it alike. They're compared with the
// same days outside it, so together they're just one witness.
fn blocs_of(observed: [Observation], group: Group) -> List<Group> {
  years = group.group_by(at => observed[at].place.year).values()
  alike = years.group_by(days => days.filter_map(at => observed[at].place.rush))
  alike.values().map(bloc => bloc.flat_map(days => days))
}

// A day that stands out in the same way every year, like the Sunday before term, is part of the
// rhythm. With so few years to go by, a smaller effect would only be noise.
fn sweep_habit(edit levels: [Levels], like_days: Group, noise: Int) {
  proved require is_ascending(like_days) and noise >= 0

  claim is_settled(levels, like_days, noise)
  claim stays_sound(levels, old levels, like_days, :habit)
  claim any effect: Int { has_moved(levels, old levels, like_days, :habit, effect) }

  effect = median_residual(levels, like_days)
  if effect.abs() > 2 * noise and like_days.all(at => levels[at].residual.sign() == effect.sign()) {
    explain(edit levels, like_days, :habit, effect)
  }
}

// A habit can also keep its distance from a landmark, like the first day of a term that starts on
// another weekday each year. Every year has to show it clearly, since the group may hold all but
// one of the days of a weekday's habit.
fn sweep_counted_habit(edit levels: [Levels], counted_days: Group, noise: Int) {
  claim stays_sound(levels, old levels, counted_days, :counted_habit)

  effect = median_residual(levels, counted_days)
  if counted_days.all(at => levels[at].residual * effect.sign() > 2 * noise) {
    explain(edit levels, counted_days, :counted_habit, effect)
  }
}

fn median_residual(levels: [Levels], group: Group) -> Int {
  median(group.map(at => levels[at].residual))
}

// Moves `effect` from the residual of each day in the group to one of its rhythms.
fn explain(edit levels: [Levels], group: Group, rhythm: Rhythm, effect: Int) {
  claim if is_ascending(group) { has_moved(levels, old levels, group, rhythm, effect) }
  claim stays_sound(levels, old levels, group, rhythm)

  for at in group {
    edit day = levels[at]
    day.residual -= effect
    if rhythm is :week | :rush { day.term += effect } else { day.weekday += effect }
    match rhythm {
      :week | :weekday => {}
      :rush => day.sources.rush += effect
      :season => day.sources.season += effect
      :habit => day.sources.habit += effect
      :counted_habit => day.sources.counted_habit += effect
    }
  }
}

// Makes the trend the level of a middling day in term. Each term week and each weekday counts once,
// however often it was tracked, since otherwise an outage in busy weeks would lower the whole
// trend.
fn center_rhythms(edit levels: [Levels], term_weeks: [Group], term_weekdays: [Group]) {
  claim has_same_totals(levels, old levels)
  claim every observed: [Observation] {
    if follows_calendar(old levels, observed) { follows_calendar(levels, observed) }
  }

  if term_weeks.is_empty() { return }
  term = median(term_weeks.map(group => median(group.map(at => levels[at].term))))
  weekday = median(term_weekdays.map(group => median(group.map(at => levels[at].weekday))))
  for edit day in levels {
    day.term -= term
    day.weekday -= weekday
    day.trend += term + weekday
  }
}

fn refit_trend(edit levels: [Levels], observed: [Observation], steps: [Step]) {
  proved require follows_calendar(levels, observed)
  claim follows_calendar(levels, observed) and has_same_totals(levels, old levels)

  points = without_rhythms(levels, observed)
  for at, level in trend.fit(points, steps) {
    levels[at].trend = level
    levels[at].residual = points[at].value - level
  }
}

fn without_rhythms(levels: [Levels], observed: [Observation]) -> List<Point> {
  List.filled_by(observed.size, at => Point {
    day: observed[at].day,
    value: levels[at].trend + levels[at].residual,
  })
}
