// Each year's term, exam, application and holiday dates, and the days when tracking was broken.
import time { Date }
import unicode
import ./sheet { InputError, Row }

// Landmarks of different years are aligned with each other if they have the same name.
pub data Landmark { year: Text, name: Text, start: Date, end: Date }

pub data Outage { start: Date, end: Date }

pub spec fn are_in_order(landmarks: [Landmark]) -> Bool {
  every later in 0..landmarks.size {
    every earlier in 0..later { landmarks[earlier].start <= landmarks[later].start }
  }
}

// Each period ends before the next one starts.
pub spec fn are_apart(periods: [Landmark]) -> Bool {
  are_in_order(periods) and every at in 1..periods.size { periods[at - 1].end < periods[at].start }
}

pub type Calendar {
  pub readonly terms: List<Landmark>,
  pub readonly exams: List<Landmark>,
  pub readonly applications: List<Landmark>,
  pub readonly holidays: List<Landmark>,
  pub readonly outages: List<Outage>,
} where terms.size > 0
  claim are_apart(@terms) and are_apart(@exams) and are_in_order(@applications)

// Returns the latest end that's listed for a term or exams.
pub fn Calendar.end(self) -> Date {
  last_periods = @terms.last_items(1) + @exams.last_items(1)
  last_periods.map(period => period.end).max() else panic("a calendar has a term")
}

type Kind = term | exam | application | holiday | broken

pub fn parse(text: Str) -> Calendar {
  rows = sheet.read_rows(text, ["year", "kind", "name", "start", "end"])
  terms = parse_landmarks(rows, :term)
  if terms.is_empty() { fail InputError { message: "it lists no terms" } }

  term_names = Set.of(terms.map(term => unicode.name_key(term.name)))
  Calendar {
    terms,
    exams: parse_landmarks(rows, :exam, term_names),
    applications: parse_landmarks(rows, :application),
    holidays: parse_landmarks(rows, :holiday),
    outages: rows.filter(row => parse_kind(row) == :broken).map(row => parse_outage(row)),
  }
}

fn parse_kind(row: Row) -> Kind {
  cell = row.cell("kind")
  Kind.from_name(cell.lower_ascii()) else fail row.error(
    "kind should be term, exam, application, holiday or broken, but is \"{cell}\""
  )
}

// A row with no end is about a single day.
fn parse_dates(row: Row) -> (Date, Date) {
  start = row.date("start")
  end = if row.cell("end") == "" { start } else { row.date("end") }
  if end < start { fail row.error("it ends before it starts") }
  (start, end)
}

fn parse_outage(row: Row) -> Outage {
  (start, end) = parse_dates(row)
  Outage { start, end }
}

fn parse_landmarks(rows: [Row], kind: Kind, term_names: Set<Text> = Set()) -> List<Landmark> {
  claim if succeeds {
    if kind is :term | :exam { are_apart(result) } else { are_in_order(result) }
  }

  var landmarks = List<Landmark>(), listed = Set<(Text, Text)>(), spellings = Map<Text, Text>()
  for row in rows {
    if parse_kind(row) != kind { continue }
    year = row.cell("year")
    var typed_name: Text = row.cell("name")
    if year == "" or typed_name == "" { fail row.error("it needs a year and a name") }

    // Weeks are known by these names, so a term and its exams can't share one.
    if term_names.has(unicode.name_key(typed_name)) { typed_name += " exams" }

    // The first spelling stands for the others, so that "autumn" is aligned with "Autumn".
    name: Text = spellings.get_or_insert(unicode.name_key(typed_name), typed_name)
    if not listed.add((year, name)) { fail row.error("{name} is listed twice for {year}") }

    (start, end) = parse_dates(row)
    if kind == :term and row.cell("end") == "" { fail row.error("a term needs an end date") }
    if kind == :application and end != start {
      fail row.error("an application date is one day, so give the opening and closing a row each")
    }

    landmarks.push(Landmark { year, name, start, end })
  }

  // Those of one date go in the same order every year, however they were listed.
  landmarks.sort_by(landmark => (unicode.name_key(landmark.name), landmark.year[..]))
  landmarks.sort_by(landmark => landmark.start)
  if kind is :term | :exam { refuse_overlaps(landmarks) }
  landmarks
}

fn refuse_overlaps(in_order: [Landmark]) {
  for at in 1..in_order.size {
    earlier = in_order[at - 1]
    later = in_order[at]
    if later.start <= earlier.end {
      fail InputError {
        message: "{later.name} {later.year} overlaps {earlier.name} {earlier.year}",
      }
    }
  }
}
