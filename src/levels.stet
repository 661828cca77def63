// The scale that traffic is fitted on.
//
// A weekend costs a site a share of its visits, and not a fixed number of them. So the fit works on
// levels, or logarithms of counts, for which shares add up.
import ./visits { Count, max_count }
import ./weeks { Place }

// One level is a hundredth of a percent.
const levels_per_log = 10_000.0

pub fn level_of(count: Count) -> Int {
  checked_level_of(count) else panic("a count's logarithm is small")
}

// A type's claim can only call a function that doesn't panic, and proofs can't see into `ln`.
fn checked_level_of(count: Count) -> Int? {
  (F64(count + 1).ln() * levels_per_log).round().to_int()
}

// A fit to wild data can overshoot what a count can be. Its nearest count is then the best guess.
pub fn count_at(level: Int) -> Count {
  ((F64(level) / levels_per_log).exp() - 1.0).round().to_int_clamped(0, max_count)
}

// The parts of a day's level. `term` includes exams, vacations and application dates.
pub data Levels {
  trend: Int = 0,
  term: Int = 0,
  weekday: Int = 0,
  holiday: Int = 0,
  residual: Int,
  sources: Sources = Sources {},
}

// What a day's rhythms are made of, so that they can be put together for a day that wasn't fitted.
// The rest of `term` is its academic week's, and the rest of `weekday` is the whole site's.
pub data Sources {
  rush: Int = 0,           // This is in `term`, and the others are in `weekday`.
  season: Int = 0,         // for this weekday in term, exams or vacation
  habit: Int = 0,          // for this weekday in this week
  counted_habit: Int = 0,  // for the day that's this far into this week
}

pub fn Levels.week(self) -> Int { @term - @sources.rush }

// Each of these is measured on its own groups of days.
pub type Rhythm = week | rush | weekday | season | habit | counted_habit

pub spec fn Levels.effect(self, rhythm: Rhythm) -> Int {
  match rhythm {
    :week => @term - @sources.rush
    :rush => @sources.rush
    :weekday => @weekday - @sources.season - @sources.habit - @sources.counted_habit
    :season => @sources.season
    :habit => @sources.habit
    :counted_habit => @sources.counted_habit
  }
}

pub spec fn Levels.total(self) -> Int { @trend + @term + @weekday + @holiday + @residual }

pub spec fn Levels.add_up_to(self, count: Count) -> Bool {
  checked_level_of(count) is some(level) and @total() == level
}

// Days have the same rhythms wherever they have the same place in the calendar, whatever the year.
pub spec fn rhythms_agree(a: Place, of_a: Levels, b: Place, of_b: Levels) -> Bool {
  a.week != b.week
    or ((a.rush != b.rush or of_a.term == of_b.term)
      and (a.weekday != b.weekday
        or a.day_in_week != b.day_in_week
        or of_a.weekday == of_b.weekday))
}
