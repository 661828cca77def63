// Finds where traffic jumps in one year and not on the like days of the others. This doesn't use
// the weeks' rhythms, which can't be fitted well until the jumps are allowed for.
import ./medians { Point, median }
import ./observations { Group, Observation, points_of }

// A candidate for a step, which may not last. `at` is the position of the first tracked day after
// it, and `rise` is a level.
pub data Jump { at: Int, rise: Int }

// A fall of a quarter or a rise of a third, so that noise seldom hides a fall of a third or a rise
// of a half.
pub const min_change = 2877

// A change is sudden if it shows between this many tracked days before it and after it.
pub const sudden_days = 21

const max_years_apart = 3

// Returns each run of days at which a jump shows. The jump itself is near the middle of its run.
pub fn find(observed: [Observation], like_days: [Group]) -> List<List<Jump>> {
  points = without_seasons(observed)
  comparisons = compare_years(points, like_days)
  each_day =
    List.filled_by(points.size, at => Jump { at, rise: rise_at(observed, points, comparisons, at) })
  var runs = List<List<Jump>>()
  for run in each_day.chunks_by(jump => (jump.rise / min_change).sign()) {
    if run[0].rise.abs() >= min_change { runs.push(run) }
  }

  runs
}

// Takes out a rough rhythm for each season's weekdays, so that where the years are split evenly,
// the smaller rise is the usual one. Days are compared with the nearest term, which needs no trend.
fn without_seasons(observed: [Observation]) -> List<Point> {
  var points = points_of(observed)
  terms = observed
    .filter(seen => seen.place.week.phase == :in_term)
    .group_by(seen => (seen.place.year, seen.place.week.landmark))
    .values()
    .map(term => medians.middle(points_of(term)))
  if terms.is_empty() { return points }

  above_term = points.map(point => {
    nearest = terms.min_by(term => (term.day - point.day).abs()) else panic("there's a term")
    point.value - nearest.value
  })

  alike = List
    .filled_by(observed.size, at => at)
    .group_by(at => (observed[at].place.week.phase.season, observed[at].place.weekday))
  for _, group in alike {
    typical = median(group.map(at => above_term[at]))
    for at in group { points[at].value -= typical }
  }

  points
}

// For each number of years apart, returns how far the days are above their like days.
fn compare_years(points: [Point], like_days: [Group]) -> List<List<Point>> {
  var by_years_apart = Map<Int, List<Point>>()
  for group in like_days {
    for turn, at in group {
      nearby =
        group[..turn].last_items(max_years_apart) + group[turn + 1..].first_items(max_years_apart)
      for other in nearby {
        years = (points[other].day - points[at].day + 182).floor_div(365)
        if years.abs() > max_years_apart { continue }
        excess = Point { day: points[at].day, value: points[at].value - points[other].value }
        by_years_apart.get_or_insert(years, []).push(excess)
      }
    }
  }

  by_years_apart.values().map(excesses => excesses.sorted_by(excess => excess.day))
}

// Returns how much more the traffic rises at a day than it does there in most years.
fn rise_at(observed: [Observation], points: [Point], comparisons: [List<Point>], at: Int) -> Int {
  if at < sudden_days or at + sudden_days > points.size { return 0 }
  bounds = [points[at - sudden_days].day, points[at].day, points[at + sudden_days - 1].day + 1]
  own = rise_within(points, bounds) else panic("the bounds hold enough days")
  others =
    comparisons.filter_map(excesses => rise_within(excesses, bounds)).map(extra => own - extra)
  if others.is_empty() { return own }
  yearly = median(others + [own])

  // The calendar casts a vote against a yearly jump in mid-season, since two years of three may
  // just happen to jump at the same date.
  season = observed[at].place.week.phase.season
  nearby = observed[at - sudden_days..at + sudden_days]
  if yearly.abs() >= min_change and nearby.all(seen => seen.place.week.phase.season == season) {
    return own - median(others + [own, 0])
  }

  own - yearly
}

// Compares the two stretches between three days, unless most of either one is missing.
fn rise_within(points: [Point], days: [Int; 3]) -> Int? {
  cuts = days.map(day => points.partition_point(point => point.day < day))
  (first, middle, end) = (cuts[0], cuts[1], cuts[2])
  if min(middle - first, end - middle) * 2 < sudden_days { return none }
  medians.middle(points[middle..end]).value - medians.middle(points[first..middle]).value
}
