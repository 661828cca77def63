// Turns days and visits into positions.
import time
import ../analysis { Day }
import ./canvas { Area, left_edge, right_edge }

// Returns the band of the timeline that `run`, some consecutive days among `days`, takes up.
pub fn band(days: [Day], run: [Day], y: F64, height: F64) -> Area {
  first = time.days_between(days[0].date, run[0].date)
  x = day_start(days, first)
  Area { x, y, width: day_start(days, first + run.size) - x, height }
}

// Returns where the day at position `at` begins on the timeline.
pub fn day_start(days: [Day], at: Int) -> F64 {
  left_edge + (right_edge - left_edge) * F64(at) / F64(days.size)
}

pub fn day_middle(days: [Day], at: Int) -> F64 {
  (day_start(days, at) + day_start(days, at + 1)) / 2.0
}

// Returns the most visits that an axis shows. The trend, the rhythms and the holidays always fit,
// but a spike that goes well above them is cut off, so that it can't flatten everything else.
pub fn ceiling(days: [Day]) -> Int {
  claim result >= 1 and every day in days { rhythms_fit(day, result) }

  var regular = 1, busiest = 0
  for day in days {
    parts = day.parts else continue
    with_term = parts.trend + parts.term
    regular = max(max(regular, parts.trend), max(with_term, with_term + parts.weekday))
    regular = max(regular, parts.expected())
    busiest = max(busiest, parts.visits)
  }

  busiest.clamp(regular, regular + regular / 4)
}

pub spec fn rhythms_fit(day: Day, limit: Int) -> Bool {
  p = day.parts else return true
  p.trend <= limit
    and p.trend + p.term <= limit
    and p.trend + p.term + p.weekday <= limit
    and p.trend + p.term + p.weekday + p.holiday <= limit
}

// A vertical axis, on which `ceiling` visits are `height` above `zero`.
pub data Axis { zero: F64, height: F64, ceiling: Int }

pub fn Axis.length(self, visits: Int) -> F64 {
  @height * F64(visits.clamp(-@ceiling, @ceiling)) / F64(@ceiling)
}

pub fn Axis.y(self, visits: Int) -> F64 { @zero - @length(visits) }

// Returns the smallest round step that reaches `limit` in at most `steps`.
pub fn round_step(limit: Int, steps: Int) -> Int {
  var power = 1
  loop {
    for step in [power, 2 * power, 5 * power] {
      if step * steps >= limit { return step }
    }

    power *= 10
  }
}

expect [1, 11, 2400, 2600].map(limit => round_step(limit, 5)) == [1, 5, 500, 1000]
