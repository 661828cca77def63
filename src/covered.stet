// Tells a week's rhythm from the rushes, where application dates cover nearly all of its days.
//
// The polish can't do that alone. If such a week starts out too low, its rushes come out too high,
// and each median then confirms the other. So this works outward from the weeks that don't depend
// on a rush: they show some of the rushes, which show more weeks, and so on.
import ./evidence { is_covered, days_to_outvote }
import ./levels { Levels }
import ./medians { median }
import ./observations { Group, Observation }
import ./weeks { Rush, Season }

// `level` is what a day's week and rush have to explain between them.
data Sighting { year: Text, rush: Rush?, level: Int }

// For each rush, how far its days are above the weeks that are known so far.
type Excesses = Map<Rush?, List<Int>>

// Returns the rhythm of each week. One that isn't covered keeps what it has.
pub fn rhythms(
  observed: [Observation],
  levels: [Levels],
  academic_weeks: [Group],
  noise: Int,
) -> List<Int> {
  claim result.size == academic_weeks.size

  seasons = academic_weeks.map(week => observed[week[0]].place.week.phase.season)
  sightings = academic_weeks.map(week => week.map(at => Sighting {
    year: observed[at].place.year,
    rush: observed[at].place.rush,
    level: levels[at].term + levels[at].residual,
  }))

  var found = academic_weeks.map(week => levels[week[0]].week())
  var excesses = Excesses(), by_season = Map<Season, List<Int>>(), waiting = List<Int>()
  excesses[none] = [0]
  for at, days in sightings {
    if is_covered(observed, academic_weeks[at]) {
      waiting.push(at)
    } else {
      by_season.get_or_insert(seasons[at], []).push(found[at])
      learn_rushes(edit excesses, days, found[at])
    }
  }

  // The week with the most days to go by is next, since the rest may be measured from it.
  while waiting.find_max_by(at => sightings[at].count(day => excesses.has(day.rush)))
      is some(next) {
    at = waiting.remove(next)
    middling = by_season.get(seasons[at]).map(known => median(known)) else found[at]
    measured = measure(sightings[at], excesses, middling)

    // This goes by fewer days than the polish does, so a small difference is only their noise.
    if (measured - found[at]).abs() > 3 * noise { found[at] = measured }
    learn_rushes(edit excesses, sightings[at], found[at])
  }

  found
}

fn learn_rushes(edit excesses: Excesses, days: [Sighting], week: Int) {
  for day in days {
    if day.rush is not none { excesses.get_or_insert(day.rush, []).push(day.level - week) }
  }
}

// `middling` is a middling week of the same season, and is taken for the likeliest.
fn measure(days: [Sighting], excesses: Excesses, middling: Int) -> Int {
  by_rush = days.group_by(day => day.rush).values().map(alike => {
    (alike[0].rush, median(alike.map(day => day.level - middling)))
  })

  // Each known rush has one vote, since its days share any error in it.
  votes = by_rush.filter_map(((rush, level)) => some(level - median(try excesses.get(rush))))

  // A rush adds visits, so the week is unlikely to be busier than its quietest one.
  quietest = by_rush.filter(((rush, _)) => rush is not none).map(((_, level)) => level).min()
    else panic("a covered week has a rush")

  // What one year shows on a day or two may be a real surprise, if the week has days to judge it
  // by.
  years = Set.of(days.filter(day => excesses.has(day.rush)).map(day => day.year))
  may_be_surprise = years.size == 1 and days.size >= days_to_outvote

  middling + match votes {
    [] => min(0, quietest)
    [vote] => if may_be_surprise { median([vote, 0, quietest]) } else { vote }
    else => median(votes + [0])
  }
}
