// One day's visits, split into the whole numbers that every output shows.
import ./levels { Levels, count_at, level_of }
import ./visits { Count, max_count }

pub type Parts {
  pub readonly visits: Count,
  pub readonly trend: Count,
  pub readonly term: Int,
  pub readonly weekday: Int,
  pub readonly holiday: Int,
  pub readonly surprise: Int,
}
  claim @trend + @term + @weekday + @holiday + @surprise == @visits

  // Nobody is told to expect fewer than no visits.
  claim @trend + @term >= 0 and @trend + @term + @weekday >= 0
  claim @trend + @term <= max_count and @trend + @term + @weekday <= max_count
  claim 0 <= @trend + @term + @weekday + @holiday <= max_count

// Whether these are the levels that were fitted to this very count, turned into visits.
pub spec fn Parts.come_from(self, levels: Levels) -> Bool {
  opaque
  levels.add_up_to(@visits)
    and is_count_at(@trend, levels.trend)
    and is_count_at(@trend + @term, levels.trend + levels.term)
    and is_count_at(@trend + @term + @weekday, levels.trend + levels.term + levels.weekday)
    and is_count_at(
      @trend + @term + @weekday + @holiday,
      levels.trend + levels.term + levels.weekday + levels.holiday,
    )
}

spec fn is_count_at(count: Int, level: Int) -> Bool {
  Int.min_value() <= level <= Int.max_value() and count == count_at(level)
}

// The running totals are rounded, and not the parts, so that rounding can't lose a visit.
pub fn split(count: Count, levels: Levels) -> Parts {
  claim result.visits == count and (levels.holiday != 0 or result.holiday == 0)
  claim if levels.add_up_to(count) { result.come_from(levels) }

  trend = count_at(levels.trend)
  with_term = count_at(levels.trend + levels.term)
  with_weekday = count_at(levels.trend + levels.term + levels.weekday)
  expected = count_at(levels.trend + levels.term + levels.weekday + levels.holiday)
  Parts {
    visits: count,
    trend,
    term: with_term - trend,
    weekday: with_weekday - with_term,
    holiday: expected - with_weekday,
    surprise: count - expected,
  }
}

pub fn Parts.expected(self) -> Int { @trend + @term + @weekday + @holiday }

// Returns the day as it's drawn on an axis that ends at `ceiling`. The surprise loses what the
// visits do, so that the bars still add up.
pub fn Parts.cut_off(self, ceiling: Int) -> Parts {
  require ceiling >= 0

  claim result.visits == min(@visits, ceiling)
  claim result.trend == @trend and result.term == @term and result.weekday == @weekday
  claim result.holiday == @holiday

  visits = min(@visits, ceiling)
  Parts { ..self, visits, surprise: visits - @expected() }
}

test "a doubling and a halving become visits" {
  found = split(1010, Levels { trend: level_of(999), term: 6931, weekday: -6931, residual: 0 })
  expect found
    == Parts { visits: 1010, trend: 999, term: 1000, weekday: -1000, holiday: 0, surprise: 11 }
}
