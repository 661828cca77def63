// Puts the steps together: aligns the days, fits the tracked ones, and splits each into parts.
import time { Date }
import ./calendar { Calendar }
import ./parts { Parts }
import ./polish { Observation }
import ./sheet { InputError }
import ./tracking { Reading }
import ./weeks { Place }

// `parts` is none if tracking was broken that day.
pub data Day { date: Date, place: Place, parts: Parts? }

// The readings are for consecutive days.
pub fn analyze(readings: [Reading], dates: Calendar) -> List<Day> {
  // Every day keeps its date and its count, and is blank just if it has no count.
  claim if succeeds {
    result.size == readings.size and every at in 0..readings.size {
      result[at].date == readings[at].date and result[at].parts?.visits == readings[at].visits
    }
  }

  places = readings.map(reading => weeks.place(dates, reading.date))
  observed = observe(readings, places)
  levels = polish.fit(observed)

  var days = List<Day>(), tracked = 0
  for at, reading in readings {
    var day = Day { date: reading.date, place: places[at], parts: none }
    if reading.visits is some(count) {
      day.parts = parts.split(count, levels[tracked])
      tracked += 1
    }

    days.push(day)
  }

  days
}

fn observe(readings: [Reading], places: [Place]) -> List<Observation> {
  var observed = List<Observation>()
  for at, reading in readings {
    visits = reading.visits else continue
    if places[at].week.is_off_calendar() {
      fail InputError { message: "the calendar has no term within half a year of {reading.date}" }
    }

    observed.push(Observation { day: reading.date.day_number(), place: places[at], visits })
  }

  if observed.is_empty() {
    fail InputError { message: "tracking was broken on every day" }
  }

  observed
}
