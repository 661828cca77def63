import random
import ./helpers { on }

const autumn = "year,kind,name,start,end\n2025/26,term,Autumn,2025-09-29,2025-12-12\n"

fn refusal(text: Str) -> Text {
  _ = parse(text) catch e { return e.message }
  "accepted"
}

test "landmarks are sorted, and a name keeps its first spelling" {
  dates = parse(autumn + "2024/25,Term,AUTUMN,2024-09-30,2024-12-13")
  expect dates.terms.map(term => "{term.name} {term.year}") == ["Autumn 2024/25", "Autumn 2025/26"]
}

test "exams, applications and outages may fall in a term" {
  dates = parse(
    autumn + """
      2025/26,exam,Midterms,2025-11-03,2025-11-07
      2025/26,application,Early deadline,2025-11-04,
      ,broken,,2025-11-05,
      """
  )
  expect dates.exams.map(exam => exam.end) == [on("2025-11-07")]
  expect dates.applications.map(deadline => deadline.start) == [on("2025-11-04")]
  expect dates.outages == [Outage { start: on("2025-11-05"), end: on("2025-11-05") }]
}

test "exams that are named after a term are told apart from it" {
  expect parse(autumn + "2025/26,exam,Autumn,2025-12-15,2025-12-19").exams[0].name == "Autumn exams"
}

test "that holds in any case of letters, and can't give two exams of a year one name" {
  exams = "2025/26,exam,{each("Autumn", "AUTUMN")},2025-12-15,2025-12-19\n"
  expect parse(autumn + exams).exams[0].name.lower_ascii() == "autumn exams"
  expect refusal(autumn + "2025/26,exam,Autumn exams,2025-11-03,2025-11-07\n" + exams)
    == "line 4: Autumn exams is listed twice for 2025/26"
}

test "a calendar that can't be right is refused" {
  expect refusal("year,kind,name,start,end\n") == "it lists no terms"
  expect refusal(autumn + "2025/26,party,Ball,2025-12-01,")
    == `line 3: kind should be term, exam, application, holiday or broken, but is "party"`
  expect refusal(autumn + ",exam,Finals,2026-05-01,") == "line 3: it needs a year and a name"
  expect refusal(autumn + ",broken,,2026-05-02,2026-05-01") == "line 3: it ends before it starts"
  expect refusal(autumn + "2025/26,term,autumn,2026-09-28,2026-12-11")
    == "line 3: Autumn is listed twice for 2025/26"
  expect refusal(autumn + "2025/26,term,Spring,2025-12-12,2026-03-20")
    == "Spring 2025/26 overlaps Autumn 2025/26"
  expect refusal(autumn + "2025/26,application,Masters,2026-01-01,2026-02-01")
    == "line 3: an application date is one day, so give the opening and closing a row each"
}

test "a term with no end isn't taken for a term of one day" {
  expect refusal(autumn + "2025/26,term,Spring,2026-01-19,") == "line 3: a term needs an end date"
}

test "a term is refused if any of its cells is blank" {
  var cells: List<Text> = ["2025/26", "term", "Spring", "2026-01-19", "2026-03-27"]
  expect refusal(autumn + cells.join(",")) == "accepted"
  cells[each(0..5)] = ""
  expect refusal(autumn + cells.join(",")).starts_with("line 3: ")
}

test "the order of the rows changes no landmark" (dates: [u8; 6], seed: u64) {
  var rows: List<Text> = ["2024/25,term,Autumn,2024-09-30,2024-12-13"]
  for at, date in dates {
    rows.push("Y{at / 3},application,Round {at % 3},{helpers.day(date % 4)},")
  }

  listed = parse(autumn + rows.join("\n"))
  var rng = random.new(seed)
  rng.shuffle(edit rows)
  shuffled = parse(autumn + rows.join("\n"))
  expect shuffled.terms == listed.terms and shuffled.applications == listed.applications
}

test "holidays may overlap or share a term's name, and last one day if they have no end" {
  dates = parse(
    autumn + """
      2025/26,holiday,Closure,2025-12-24,2026-01-01
      2025/26,Holiday,Autumn,2025-12-25,
      2024/25,holiday,CLOSURE,2024-12-24,2025-01-01
      """
  )
  expect dates.holidays.map(holiday => "{holiday.name} {holiday.end}")
    == ["Closure 2025-01-01", "Closure 2026-01-01", "Autumn 2025-12-25"]
}

test "a holiday needs a year, and a name that its year has only once" {
  expect refusal(autumn + each(",holiday,Snow,2026-02-02,", "2025/26,holiday,,2026-02-02,"))
    == "line 3: it needs a year and a name"
  expect refusal(autumn + "2025/26,holiday,Snow,2026-02-02,\n2025/26,holiday,snow,2026-02-09,")
    == "line 4: Snow is listed twice for 2025/26"
}
