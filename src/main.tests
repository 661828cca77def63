// These tests run the real main on a simulated machine.
import server/scenarios { CommandResult, read_file, run_command, write_file }
import ./helpers { from_to, on }

const visits_csv = "date,visits\n2025-09-28,40\n2025-09-29,100\n2025-09-30,0\n2025-10-01,100\n"

const calendar_csv = """
  year,kind,name,start,end
  2025/26,term,Autumn,2025-09-29,2025-12-12
  2025/26,exam,Finals,2025-12-15,2025-12-19
  2025/26,application,Deadline,2025-10-08,
  ,broken,,2025-11-01,2025-11-02
  """

const expected_csv = """
  date,year,week,application,visits,trend,term,weekday,surprise,verdict
  2025-09-28,2025/26,1 week before Autumn,,40,100,-60,0,0,unjudged
  2025-09-29,2025/26,Autumn week 1,,100,100,0,0,0,unjudged
  2025-09-30,2025/26,Autumn week 1,,,,,,,broken
  2025-10-01,2025/26,Autumn week 1,7 days before Deadline,100,100,0,0,0,unjudged

  """

fn with_tool(scene: fn()) {
  scenarios.run(main, autostart: false, files: [("v", visits_csv), ("c", calendar_csv)], scene)
}

fn refused(exit_code: u8, message: Str) -> CommandResult {
  CommandResult { exit_code, stderr: "termweeks: {message}\n" }
}

// Returns rows of visits that have the same count on each day.
fn level_rows(first: Str, last: Str, count: Int) -> Text {
  from_to(first, last).map(date => "{date},{count}\n").join("")
}

test "the numbers are printed or saved" with scenarios {
  with_tool(() => {
    expect run_command("v c -f csv") == CommandResult { stdout: expected_csv }
    expect run_command("v c -f csv -o saved") == CommandResult {}
    expect read_file("saved") == expected_csv
    expect run_command("v c -f csv --keep-zeros").stdout.contains("week 1,,0,100,0,0,-100,unjudged")
  })
}

test "it makes a picture unless it's asked for something else" with scenarios {
  with_tool(() => {
    expect run_command("v c").stdout.starts_with("<svg ")
    expect run_command("v c --title 'Arts & <Crafts>'").stdout.contains("Arts &amp; &lt;Crafts&gt;")
    expect run_command("v c -f text").stdout.starts_with("Visits from 28 Sep 2025 to 1 Oct 2025.")
  })
}

test "each failure has its message and its exit code" with scenarios {
  with_tool(() => {
    expect run_command("c c") == refused(1, `c: the first line has no column called "date"`)
    expect run_command("v v") == refused(1, `v: the first line has no column called "year"`)
    expect run_command("v c -o ./v") == refused(1, "--out would overwrite v")
    expect read_file("v") == visits_csv
    expect run_command("x c") == refused(2, `"x": no such file or folder`)
    expect run_command("v").exit_code == 2
  })
}

test "a mistyped year is refused, even on a blank day" with scenarios {
  with_tool(() => {
    write_file("v", visits_csv + "2205-10-02,\n")
    expect run_command("v c")
      == refused(1, "the calendar has no term within half a year of 2205-10-02")
  })
}

test "a damaged input is read or refused, and never crashes" (
  is_calendar: Bool,
  position: u16,
  new_byte: u8?,
) with scenarios {
  var input = copy (if is_calendar { calendar_csv } else { visits_csv }).bytes
  index = Int(position) % input.size
  if new_byte is some(byte) { input[index] = byte } else { input.truncate(index) }
  with_tool(() => {
    write_file(if is_calendar { "c" } else { "v" }, input)
    exit_code = run_command("v c").exit_code
    expect if input.utf8() is none { exit_code == 2 } else { exit_code is 0 | 1 }
  })
}

const holidays_csv = """
  year,kind,name,start,end
  2021/22,term,Autumn,2021-09-27,2021-12-10
  2021/22,term,Spring,2022-01-10,2022-03-25
  2021/22,holiday,Founders Day,2021-10-11,
  2021/22,holiday,Snow day,2021-11-16,
  2021/22,holiday,Closure,2021-12-24,2022-01-01
  """

test "the CSV names each holiday, and gives its part unless it's broken" with scenarios {
  var counts = "date,visits\n"
  var expected = "{expected_csv.lines()[0]},holiday,holiday_effect\n"
  for at, date in from_to("2021-09-13", "2021-12-19") {
    (week, term) = match at / 7 {
      0 => ("2 weeks before Autumn", -600)
      1 => ("1 week before Autumn", -600)
      13 => ("1 week after Autumn", -600)
      else => ("Autumn week {at / 7 - 1}", 0)
    }

    weekday = if at % 7 < 5 { 0 } else { -(1000 + term) / 2 }
    ordinary = 999 + term + weekday
    (count, cells) = match "{date}" {
      "2021-10-11" => (499, "499,999,0,0,0,unjudged,Founders Day,-500")
      "2021-11-16" => (0, ",,,,,broken,Snow day,")
      else => (ordinary, "{ordinary},999,{term},{weekday},0,unjudged,,0")
    }

    counts += "{date},{count}\n"
    expected += "{date},2021/22,{week},,{cells}\n"
  }

  with_tool(() => {
    write_file("v", counts)
    write_file("c", holidays_csv)
    expect run_command("v c -f csv") == CommandResult { stdout: expected }
  })
}

test "it has those columns even if no holiday falls among the visits" with scenarios {
  with_tool(() => {
    write_file("c", calendar_csv + "\n2025/26,holiday,Closure,2025-12-24,")
    expect run_command("v c -f csv").stdout.lines()[2..4] == [
      "2025-09-29,2025/26,Autumn week 1,,100,100,0,0,0,unjudged,,0",
      "2025-09-30,2025/26,Autumn week 1,,,,,,,broken,,",
    ]
  })
}

test "files in which only holidays were tracked are refused" with scenarios {
  with_tool(() => {
    write_file("v", "date,visits\n2021-12-23,0\n" + level_rows("2021-12-24", "2021-12-28", 159))
    write_file("c", holidays_csv)
    expect run_command("v c -f text")
      == refused(1, "only holidays were tracked, so there's no ordinary day to compare them with")
  })
}

test "the CSV has a row for each day of a range, from one that's missing" with scenarios {
  var counts = "date,visits\n"
  var expected = "{expected_csv.lines()[0]},holiday,holiday_effect\n"
    + "2021-09-19,2021/22,2 weeks before Autumn,,,,,,,broken,,\n"
  for at, date in from_to("2021-09-13", "2021-12-19") {
    term = if 2 <= at / 7 < 13 { 0 } else { -600 }
    weekday = if at % 7 < 5 { 0 } else { -(1000 + term) / 2 }
    (name, holiday) = if date == on("2021-10-11") { ("Founders Day", -500) } else { ("", 0) }
    count = 999 + term + weekday + holiday
    if date != on("2021-09-19") { counts += "{date},{count}\n" }
    if at / 7 is 0 | 13 { continue }
    week = if at / 7 == 1 { "1 week before Autumn" } else { "Autumn week {at / 7 - 1}" }
    expected += "{date},2021/22,{week},,{count},999,{term},{weekday},0,unjudged,{name},{holiday}\n"
  }

  with_tool(() => {
    write_file("v", counts)
    write_file("c", holidays_csv.replace("2021/22,holiday,Snow day,2021-11-16,\n", ""))
    expect run_command("v c -f csv --from 2021-09-19 --to 2021-12-12")
      == CommandResult { stdout: expected }
    expect run_command("v c -f csv --from 2021-09-19 --to 2021-09-20").stdout.lines()
      == expected.lines()[..3]
  })
}

test "a range can be one day, in each format" with scenarios {
  command = "v c --from 2021-10-06 --to 2021-10-06"
  with_tool(() => {
    write_file("v", "date,visits\n" + level_rows("2021-10-04", "2021-10-08", 999))
    write_file("c", holidays_csv.lines()[..3].join("\n"))
    expect run_command("{command} -f csv").stdout.lines()
      == [expected_csv.lines()[0], "2021-10-06,2021/22,Autumn week 2,,999,999,0,0,0,unjudged"]
    for format in ["text", "svg"] {
      expect run_command("{command} -f {format}").stdout
        .contains("Visits from 6 Oct 2021 to 6 Oct 2021.")
    }
  })
}

test "a range that takes in all the visits changes nothing" with scenarios {
  format = each(Format.all).name
  range = each("--from 2025-09-28", "--to 2025-10-01", "--from 0001-01-01 --to 9999-12-31")
  with_tool(() => {
    expect run_command("v c -f {format} {range}") == run_command("v c -f {format}")
  })
}

test "a wrong range, or one with no tracked day, prints and saves nothing" with scenarios {
  not_a_date = "must be a date, such as 2026-01-02 (see --help)"
  untracked = refused(1, "the range has no tracked day")
  (range, expected) = each(
    ("--from 2025-02-29", refused(2, "--from {not_a_date}")),
    ("--from 2025-09-29 --to 1/10/2025", refused(2, "--to {not_a_date}")),
    ("--from 2025-09-29 --to 2025-09-28", refused(2, "--from is later than --to (see --help)")),
    ("--from 2025-11-01 --to 2025-11-02", untracked),
    ("--from 2025-09-30 --to 2025-09-30", untracked),
    ("--from 2025-11-04", untracked),
    ("--to 2025-09-27", untracked),
  )

  with_tool(() => {
    write_file("v", visits_csv + "2025-11-01,50\n2025-11-02,50\n2025-11-03,100\n")
    write_file("saved", "an earlier report")
    expect run_command("v c -f csv {range}") == expected
    expect run_command("v c -o saved {range}") == expected
    expect read_file("saved") == "an earlier report"
  })
}

const autumn_csv = "year,kind,name,start,end\n2025/26,term,Autumn,2025-09-29,2025-12-12\n"

test "the CSV names exams after their term, both halves of a vacation, and the nearer of two dates"
    with scenarios {
  more_dates = """
    2025/26,exam,Autumn,2025-12-08,2025-12-19
    2025/26,term,Winter,2026-01-01,2026-03-13
    2025/26,application,Bursary,2026-01-05,
    2025/26,application,Admissions,2026-01-09,
    """
  weeks = [
    ("Autumn week 10", 7),
    ("Autumn exams week 1", 7),
    ("Autumn exams week 2", 7),
    ("1 week after Autumn exams", 5),
    ("1 week before Winter", 5),
    ("Winter week 1", 7),
    ("Winter week 2", 7),
  ].flat_map(((title, days)) => List.filled(days, "{title}"))
  applications = Map.of_pairs([
    ("2025-12-29", "7 days before Bursary"),
    ("2025-12-30", "6 days before Bursary"),
    ("2025-12-31", "5 days before Bursary"),
    ("2026-01-01", "4 days before Bursary"),
    ("2026-01-02", "3 days before Bursary"),
    ("2026-01-03", "2 days before Bursary"),
    ("2026-01-04", "1 day before Bursary"),
    ("2026-01-05", "Bursary"),
    ("2026-01-06", "1 day after Bursary"),
    ("2026-01-07", "2 days before Admissions"),
    ("2026-01-08", "1 day before Admissions"),
    ("2026-01-09", "Admissions"),
    ("2026-01-10", "1 day after Admissions"),
    ("2026-01-11", "2 days after Admissions"),
  ])

  var expected = "{expected_csv.lines()[0]}\n"
  for at, date in from_to("2025-12-01", "2026-01-14") {
    application = applications.get("{date}") else ""
    expected += "{date},2025/26,{weeks[at]},{application},500,500,0,0,0,unjudged\n"
  }

  with_tool(() => {
    write_file("v", "date,visits\n" + level_rows("2025-12-01", "2026-01-14", 500))
    write_file("c", autumn_csv + more_dates)
    expect run_command("v c -f csv") == CommandResult { stdout: expected }
  })
}

test "an export is read latest day first, with each kind of blank, and an outage with no end"
    with scenarios {
  export = """
    \u{feff}Pages;Date; VISITS
    7;2025-10-15;500
    7;2025-10-14;500
    7;2025-10-13;9000
    7;2025-10-12;0
    7;2025-10-11;500
    7;2025-10-10;-
    7;2025-10-09;n/a
    7;2025-10-08;500
    7;2025-10-07;NA
    """
  expected = """
    date,year,week,application,visits,trend,term,weekday,surprise,verdict
    2025-10-06,2025/26,Autumn week 2,,500,500,0,0,0,unjudged
    2025-10-07,2025/26,Autumn week 2,,,,,,,broken
    2025-10-08,2025/26,Autumn week 2,,500,500,0,0,0,unjudged
    2025-10-09,2025/26,Autumn week 2,,,,,,,broken
    2025-10-10,2025/26,Autumn week 2,,,,,,,broken
    2025-10-11,2025/26,Autumn week 2,,500,500,0,0,0,unjudged
    2025-10-12,2025/26,Autumn week 2,,,,,,,broken
    2025-10-13,2025/26,Autumn week 3,,,,,,,broken
    2025-10-14,2025/26,Autumn week 3,,500,500,0,0,0,unjudged
    2025-10-15,2025/26,Autumn week 3,,500,500,0,0,0,unjudged

    """
  with_tool(() => {
    write_file("v", "{export}\n7;2025-10-06; 500 \n".replace("\n", "\r\n"))
    write_file("c", autumn_csv + ",broken,,2025-10-13,\n")
    expect run_command("v c -f csv") == CommandResult { stdout: expected }
  })
}

test "all six cautions are printed in order" with scenarios {
  rows = level_rows("2025-09-15", "2025-09-28", 0)
    + level_rows("2025-09-29", "2025-12-14", 999)
    + level_rows("2025-12-15", "2025-12-28", 0)
  expected = """
    Visits from 15 Sep 2025 to 28 Dec 2025.
    The trend is level at 999 visits on a typical day in term.
    0 days are unusual, and 14 days are blank for broken tracking.
    The calendar has no term or exams after 12 Dec 2025, so later days are taken for vacation.
    Growth or decline can't be told from the term rhythm until a second year is tracked.
    So many days have no visits that growth or decline may be hidden.
    Broken tracking hides 2 weeks of term in every year, so the trend may be too low or too high.
    13 academic weeks were tracked in under three years, too few to tell an odd week from the rhythm.
    91 days have too few like days to be judged.

    """
  with_tool(() => {
    write_file("v", "date,visits\n" + rows)
    write_file("c", autumn_csv + ",broken,,2025-10-13,2025-10-26\n")
    expect run_command("v c -f text --keep-zeros") == CommandResult { stdout: expected }
  })
}

test "a saved CSV can be read back as visits" with scenarios {
  rows = level_rows("2025-08-04", "2025-08-19", 400) + level_rows("2025-08-21", "2025-09-28", 400)
  expected = """
    Visits from 4 Aug 2025 to 28 Sep 2025.
    The trend is level at 400 visits on a typical day out of term.
    0 days are unusual, and 1 day is blank for broken tracking.
    Growth or decline can't be told from the term rhythm until a second year is tracked.
    8 academic weeks were tracked in under three years, too few to tell an odd week from the rhythm.
    55 days have too few like days to be judged.

    """
  with_tool(() => {
    write_file("v", "date,visits\n" + rows)
    write_file("c", autumn_csv)
    expect run_command("v c -f csv -o parts.csv") == CommandResult {}
    expect read_file("parts.csv") == run_command("v c -f csv").stdout
    expect run_command("parts.csv c -f text") == CommandResult { stdout: expected }
  })
}

test "terms that share a day are refused, and so is saving over an input" with scenarios {
  counts = "date,visits\n" + level_rows("2025-10-06", "2025-10-08", 500)
  with_tool(() => {
    write_file("v", counts)
    write_file("c", autumn_csv + "2025/26,term,Winter,2025-12-12,2026-03-13\n")
    expect run_command("v c -f text") == refused(1, "c: Winter 2025/26 overlaps Autumn 2025/26")

    write_file("c", autumn_csv)
    expect run_command("v c -f csv -o v") == refused(1, "--out would overwrite v")
    expect read_file("v") == counts
  })
}
