# Reviews

## 8 January 2027, at 0496d3f

**Tried,** all on the built program:
- About 3,000 made-up sites, most of three to five years, with moving terms, deadlines and holidays.
  They had spikes, slumps, gaps, steps, noise, tiny counts or wild ones.
- 900 of them with a random range, checked against the whole report, and the edges of `--from` and
  `--to`. No fault was found in ranges. Two of their pictures were looked at in a browser.
- Files with a BOM, CR LF, other separators or stray quotes, and files that were doubled, cut short,
  or the program's own CSV. An `--out` that's a link to an input. A title with control characters.
- A century with 4,000 application dates and holidays, which took under 4 s.

### Bugs
Both use examples/calendar.csv, and examples/visits.csv with some counts multiplied and rounded. Both
also show in traffic with no noise.

**1. A real drop in a closure is called usual, and another year's normal closure is labeled high.**
- Input: multiply the counts from 2024-12-30 to 2025-01-05 by 0.3.
- Right answer: 30 Dec 2024 to 1 Jan 2025 are low, or at least unjudged. The Closure has four tracked
  years, and rule 9 in NOTES.md says that a real drop on a judged holiday is labeled. The Closure of
  2022/23 wasn't touched, so it should have no label, as with the original file.
- What it did: those three days have 48, 43 and 46 visits, down from about 150, and are `usual`. All
  seven days from 26 Dec 2022 to 1 Jan 2023 are `high`, such as 26 Dec with 150 visits and 48 expected.
  So the only new labels are two years early, and in the wrong direction. The one hint is the caution
  about 3 thin weeks, which the original file gets too.
- With no noise, multiplying by 3 does the same the other way round. Lowering just the ordinary days,
  2 to 5 Jan 2025, gets ten untouched Closure days labeled high.

**2. A lasting rise after a closure is dated late, and ten normal days are labeled low.**
- Input: double every count from 2025-01-02 on.
- Right answer: a step on Thu 2 Jan 2025, and no new labels. NOTES.md says that a step falls on the
  first tracked ordinary day at the new level, and README.md that with no noise it's found to the day.
  Four years were tracked at that date. With no noise, a halving on that day gets the right answer.
- What it did: "A lasting change on Mon 6 Jan 2025", with the old trend on 2 to 5 Jan. The ten days
  from 26 Dec 2022 to 1 Jan 2023 and from 30 Dec 2024 to 1 Jan 2025 are `low`, though none was touched.
- A step can be early too. On a made-up site with three years and no noise, a doubling on 1 Jan 2022,
  in a closure, was dated 20 Dec 2021, and 13 closure days were labeled low.

### For the owner to decide
README.md or NOTES.md allows each of these, but they could hurt a user. Each was seen.
1. **A slump that's still going on can lose all its labels.** Halve the example from 2026-03-09 on,
   which is 20 weeks, and report `--from 2026-07-01`. It says that 0 days are unusual, with no step and
   no caution. README.md's figures are too low for a slump at the end of the file: one of 10, 17 or
   24 weeks lowers the last trend by 8%, 21% or 53%, where it says 3%, 8% or 30%.
2. **A range is silent about a step just before it.** Halve the example from 2025-09-15 on, and report
   on Autumn 2025. It says "The trend rose from 599 to 620", and nothing of the fall from 1,145 a week
   earlier. This is NOTES.md's first open question.
3. **A week that two years have can blame the wrong one, even in four years of data.** Triple
   2023-08-07 to 2023-08-13 in the example, and the untouched 5 to 11 Aug 2024 are labeled low.
4. **A holiday that moves between term and vacation can be labeled,** in spite of rule 9. On a site
   with 1,000 visits in term and 400 in vacation, a holiday that always has 200 is labeled high in the
   one year of four that it falls in vacation. Its effect is taken to be a share.
5. **Some large surprises get no label.** Ten times the traffic on a one-off holiday is put down to the
   holiday. A 90% drop on a deadline is unjudged if a new application date is two days after it.
6. **A habit that one year lacks gets the others labeled,** like a first day of term that's twice as
   busy in three years of four.
7. **A term that starts on a Sunday can lose its first day.** With exams from Mon 5 to Fri 9 Jan 2026
   and a term from Sun 11 Jan, that Sunday is in week 1 of the exams.
8. **If both `--from` and `--to` aren't real dates, just `--from` is named.** The ticket says to name
   the options at fault.

## 8 January 2027, second review, at 49f7d61

The code is as it was for the review above, so its two bugs are still open.

**Tried,** all on the built program, and away from what that review tried:
- About 3,000 made-up sites, most on six other calendars: US semesters, quarters, eight-week terms
  from a Sunday, a year from February, and two with fixed dates. They had spikes, slumps, gaps, or steps
  with and without an outage before them. One picture was looked at in a browser.
- Files of just over a year, the example cut to many lengths, and gaps of up to a year.
- Sites with 2 to 1,000 visits a day and random counts, and sites with empty weekends, vacations or
  holidays, with and without `--keep-zeros`.
- A calendar that's out of date, lacks a term or a year, or renames its terms.
- Inputs from pipes, in other encodings, or with a column twice or thousands separators. Control
  characters in a term's name, a full disk, and an `--out` that's a hard link to an input. No fault
  was found in reading or writing files.

### Bugs
**3. With a little over a year of visits, a large fall is called level, and the caution is left out.**
- Input: examples/calendar.csv, and the rows of examples/visits.csv from 2022-12-01 to 2023-12-31.
  Multiply each count by 0.6^(d/365) and round it, where d is the days since 2022-12-01. The first
  week of December then has 5,417 visits in 2022, and 3,575 in 2023.
- Right answer: a trend that falls by about a third, or else the caution "Growth or decline can't be
  told from the term rhythm". README.md says that the picture and the text say when the data is that
  thin. The file gets that caution if it ends on 2023-11-30, and "fell from 925 to 608" if it ends on
  2024-01-14.
- What it did: "The trend is level at 766 visits", with no caution about growth or decline. It has just
  the two about weeks and days that can't be judged. It also labels 1 and 2 Dec 2022 high, and 12 and
  15 Dec 2023 low, which the longer file doesn't.
- It isn't rare. Of 315 files of 366 to 410 days, with no noise and a fall of 40% a year, 72 had no
  such caution and a change in trend that was out by over 10%. The untouched example does it too: from
  2024-09-11 to 2025-09-21 it's "level at 1,001", and with two more days it "rose from 984 to 1,129".

**4. A deadline just after a closure gets normal days labeled, in traffic with no surprise at all.**
- Input: the calendar below, and visits from 2018-09-01 to 2022-04-30. A day has 1,000 in term and 400
  out of term. Halve that on Saturdays and Sundays, and multiply it by 0.4 in the Closure.

      year,kind,name,start,end
      2018/19,term,Fall,2018-08-27,2018-12-16
      2018/19,term,Spring,2019-01-22,2019-05-12
      2019/20,term,Fall,2019-08-26,2019-12-15
      2019/20,term,Spring,2020-01-21,2020-05-10
      2020/21,term,Fall,2020-08-24,2020-12-13
      2020/21,term,Spring,2021-01-19,2021-05-09
      2021/22,term,Fall,2021-08-23,2021-12-12
      2021/22,term,Spring,2022-01-18,2022-05-08
      2018/19,holiday,Closure,2018-12-24,2019-01-01
      2019/20,holiday,Closure,2019-12-24,2020-01-01
      2020/21,holiday,Closure,2020-12-24,2021-01-01
      2021/22,holiday,Closure,2021-12-24,2022-01-01
      2018/19,application,Deadline,2019-01-05,
      2019/20,application,Deadline,2020-01-05,
      2020/21,application,Deadline,2021-01-05,
      2021/22,application,Deadline,2022-01-05,

- Right answer: no unusual day, by rules 2, 5 and 9 in NOTES.md. Each day has just what its season,
  weekday and holiday give it, in all four years. Without the Deadline's rows, no day is labeled.
- What it did: nine days are unusual, with no caution about thin weeks. Mon 3 Jan 2022 is `low`, with
  the usual 400 visits and 799 expected. 4 to 6 Jan 2019, 4 and 5 Jan 2020, 28 Dec 2020, and 27 and
  28 Dec 2021 are `high`, at twice what's expected.
- A real rush doesn't cure it: with 2 to 5 Jan multiplied by 1.25, 1.5, 2 or 3, there are 9, 5, 0 and 9
  labels. With 6% noise, two sites of ten had such labels. With the Closure listed as `broken`, six remain.
- It depends on the dates. A US calendar with this deadline, a real rush and no noise had false labels
  in 16 of 36 spans of three to five years. The example's calendar had none, with a deadline on any of
  118 dates.

### For the owner to decide
README.md or NOTES.md allows each of these, but they could hurt a user. Each was seen.

9. **A calendar that's a term out of date is accepted, and the term is taken for vacation.** End the
   example's visits on 2025-12-09, drop the calendar's rows from 2025/26 on, and report
   `--from 2025-09-22`. The trend "fell from 1,058 to 1,049", where with those rows it "rose from 1,185
   to 1,220". The cautions speak of thin data, and don't say that the calendar has run out.
10. **A `broken` row with no end blanks one day,** though someone may mean that it's still broken. Cut
    the example to 1% from 2026-06-01, and list that date with no end. Then 65 days are unusual, and
    the last trend is 1,262 in place of 1,383.
11. **A long gap near either end moves the trend by a tenth, with no caution about the trend.** Blank
    2025-07-23 to 2026-07-23 in the example, and the last trend is 1,212 in place of 1,383. Blank
    2022-09-07 to 2023-05-05, and the first is 1,016 in place of 926.
12. **A habit that grows is labeled.** The example's first day of Autumn is busy every year. Double it
    in the first two years and multiply it by 4 in the last two, and those two are labeled high.
13. **`-o days.csv` saves an SVG under that name,** unless `--format csv` is given too.
