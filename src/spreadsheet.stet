// The exact numbers, as a CSV file with a row for each day.
import csv
import ./analysis { Day }

const columns: List<Text> = [
  "date", "year", "week", "application", "visits", "trend", "term", "weekday", "surprise",
  "verdict",
]

const holiday_columns: List<Text> = ["holiday", "holiday_effect"]

pub fn render(days: [Day], lists_holidays: Bool) -> Text {
  // The only words come from the user's own calendar, so no cell needs marking against formulas.
  var writer = csv.Writer.for_programs(',', line_ending: :lf)
  writer.write_row(if lists_holidays { columns + holiday_columns } else { columns })
  for day in days {
    place = day.place
    when: List<Text> = [
      "{day.date}",
      place.year,
      place.week.title(),
      place.application?.title() else "",
    ]
    var cells = when + number_cells(day) + ["{day.verdict.name}"]
    if lists_holidays {
      cells.push(place.holiday?.name else "")
      cells.push(day.parts.map(parts => "{parts.holiday}") else "")
    }

    writer.write_row(cells)
  }

  writer.take_text()
}

fn number_cells(day: Day) -> List<Text> {
  parts = day.parts else return ["", "", "", "", ""]
  [parts.visits, parts.trend, parts.term, parts.weekday, parts.surprise].map(number => "{number}")
}
