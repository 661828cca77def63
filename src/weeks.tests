import ./helpers { on }

const one_year = """
  year,kind,name,start,end
  2025/26,term,Autumn,2025-09-29,2025-12-12
  2025/26,exam,Midterms,2025-11-03,2025-11-05
  2025/26,term,Spring,2026-01-19,2026-03-27
  2025/26,application,Deadline,2026-01-14,
  2025/26,application,Funding,2026-01-18,
  2025/26,exam,Finals,2026-05-04,2026-05-15
  2026/27,term,Autumn,2026-10-04,2026-11-28
  """

fn place_on(date: Str) -> Place { place(calendar.parse(one_year), on(date)) }
fn week_on(date: Str) -> Text { place_on(date).week.title() }
fn application_on(date: Str) -> Text { place_on(date).application?.title() else "" }

test "term weeks are counted from the first day, and the last keeps its weekend" {
  expect week_on(each("2025-09-29", "2025-10-05")) == "Autumn week 1"
  expect week_on("2025-10-06") == "Autumn week 2"
  expect week_on("2025-12-14") == "Autumn week 11"
}

test "a term that runs from Sunday to Saturday gains no extra week" {
  expect week_on(each("2026-10-04", "2026-10-10")) == "Autumn week 1"
  expect week_on("2026-11-28") == "Autumn week 8"
  expect week_on("2026-11-29") == "1 week after Autumn"
}

test "a vacation is counted from both ends" {
  expect week_on("2025-12-15") == "1 week after Autumn"
  expect week_on("2026-01-04") == "3 weeks after Autumn"
  expect week_on("2026-01-05") == "2 weeks before Spring"
  expect week_on(each("2026-01-12", "2026-01-18")) == "1 week before Spring"
}

test "a vacation of over a week is counted from both ends, whatever its length" {
  length = each(8..60)
  next_term = 70 + length
  dates = calendar.parse("""
    year,kind,name,start,end
    Y,term,A,{helpers.day(0)},{helpers.day(69)}
    Y,term,B,{helpers.day(next_term)},{helpers.day(next_term + 69)}
    """)
  for days in 0..min(length / 2, 7) {
    early = place(dates, helpers.day(70 + days))
    late = place(dates, helpers.day(next_term - 1 - days))
    expect (early.week.title(), early.day_in_week) == ("1 week after A", days)
    expect (late.week.title(), late.day_in_week) == ("1 week before B", days)
  }
}

test "a break of one week stays in one piece" {
  dates = calendar.parse(one_year + "\n2025/26,term,Winter,2025-12-22,2026-01-09")
  expect place(dates, on(each("2025-12-15", "2025-12-21"))).week.title() == "1 week after Autumn"
}

test "exams replace the term or vacation days that they fall on" {
  expect week_on("2025-11-05") == "Midterms week 1"
  expect week_on("2025-11-06") == "Autumn week 6"
  expect week_on("2026-05-17") == "Finals week 2"
}

test "the vacation weeks around exams move with them" {
  expect week_on("2026-05-03") == "1 week before Finals"
  expect week_on("2026-05-18") == "1 week after Finals"
}

test "a vacation is named after the term, if exams end with it" {
  dates = calendar.parse(one_year + "\n2025/26,exam,Mocks,2025-12-08,2025-12-12")
  expect place(dates, on("2025-12-15")).week.title() == "1 week after Autumn"
}

test "the weeks before a year's first term belong to that year" {
  expect week_on("2025-09-21") == "2 weeks before Autumn"
  expect place_on(each("2025-09-21", "2026-06-01")).year == "2025/26"
  expect place_on("2026-09-01").year == "2026/27"
}

test "a day that's more than half a year from any term is off the calendar" {
  expect place_on(each("2024-10-01", "2027-10-01")).week.is_off_calendar()
  expect not place_on(each("2025-05-01", "2026-07-01", "2027-05-01")).week.is_off_calendar()
}

test "days near an application date are counted from it" {
  expect application_on("2026-01-06") == ""
  expect application_on("2026-01-07") == "7 days before Deadline"
  expect application_on("2026-01-14") == "Deadline"
  expect application_on("2026-01-15") == "1 day after Deadline"
  expect application_on("2026-01-16") == "2 days before Funding"
  expect application_on("2026-01-20") == "2 days after Funding"
  expect application_on("2026-01-21") == ""
}

test "no two days of a year share a week and a weekday" (start: u8, length: u8, gap: u8, exam: u8) {
  first = Int(start)
  second = first + Int(length) + Int(gap) + 1
  dates = calendar.parse("""
    year,kind,name,start,end
    Y,term,A,{helpers.day(first)},{helpers.day(first + Int(length))}
    Y,term,B,{helpers.day(second)},{helpers.day(second + 30)}
    Y,exam,E,{helpers.day(exam)},{helpers.day(Int(exam) + 9)}
    """)
  var seen = Set<(Week, Int)>()
  for offset in -20..second + 60 {
    found = place(dates, helpers.day(offset))
    expect found.week.number >= 1
    expect seen.add((found.week, found.weekday))
  }
}

const holiday_rows: [Str; 4] = [
  "2025/26,holiday,Closure,2026-01-05,2026-01-13",
  "2025/26,holiday,Snow,2026-01-07,2026-01-08",
  "2025/26,holiday,ice,2026-01-08,2026-01-09",
  "2025/26,holiday,Wassail,2026-01-13,",
]

test "a day in two holidays belongs to the shorter, or else to the first by name" {
  rows = each(copy holiday_rows[..], holiday_rows.reversed())
  dates = calendar.parse("{one_year}\n{rows.join("\n")}")
  places = on("2026-01-04").through(on("2026-01-14")).map(date => place(dates, date))
  expect places.map(found => found.holiday?.name else "-").join(" ")
    == "- Closure Closure Snow ice ice Closure Closure Closure Wassail -"
  expect places[9].title() == "1 week before Spring, 1 day before Deadline, Wassail"
}

test "a holiday moves no academic week and no rush" {
  dates = calendar.parse("{one_year}\n{holiday_rows.join("\n")}")
  for date in on("2025-12-01").through(on("2026-02-01")) {
    expect Place { ..place(dates, date), holiday: none } == place_on("{date}")
  }
}
