# Reviews

## 8 January 2027, at 0496d3f

**Tried,** all on the built program:
- About 3,000 made-up sites, most of three to five years, with moving terms, deadlines and holidays.
  They had spikes, slumps, gaps, steps, noise, tiny counts or wild ones.
- 900 of them with a random range, checked against the whole report, and the edges of `--from` and
  `--to`. No fault was found in ranges. Two of their pictures were looked at in a browser.
- Files with a BOM, CR LF, other separators or stray quotes, and files that were doubled, cut short,
  or the program's own CSV. An `--out` that's a link to an input. A title with control characters.
- A century with 4,000 application dates and holidays, which took under 4 s.

### Bugs
Both use examples/calendar.csv, and examples/visits.csv with some counts multiplied and rounded. Both
also show in traffic with no noise.

**1. A real drop in a closure is called usual, and another year's normal closure is labeled high.**
- Input: multiply the counts from 2024-12-30 to 2025-01-05 by 0.3.
- Right answer: 30 Dec 2024 to 1 Jan 2025 are low, or at least unjudged. The Closure has four tracked
  years, and rule 9 in NOTES.md says that a real drop on a judged holiday is labeled. The Closure of
  2022/23 wasn't touched, so it should have no label, as with the original file.
- What it did: those three days have 48, 43 and 46 visits, down from about 150, and are `usual`. All
  seven days from 26 Dec 2022 to 1 Jan 2023 are `high`, such as 26 Dec with 150 visits and 48 expected.
  So the only new labels are two years early, and in the wrong direction. The one hint is the caution
  about 3 thin weeks, which the original file gets too.
- With no noise, multiplying by 3 does the same the other way round. Lowering just the ordinary days,
  2 to 5 Jan 2025, gets ten untouched Closure days labeled high.

**2. A lasting rise after a closure is dated late, and ten normal days are labeled low.**
- Input: double every count from 2025-01-02 on.
- Right answer: a step on Thu 2 Jan 2025, and no new labels. NOTES.md says that a step falls on the
  first tracked ordinary day at the new level, and README.md that with no noise it's found to the day.
  Four years were tracked at that date. With no noise, a halving on that day gets the right answer.
- What it did: "A lasting change on Mon 6 Jan 2025", with the old trend on 2 to 5 Jan. The ten days
  from 26 Dec 2022 to 1 Jan 2023 and from 30 Dec 2024 to 1 Jan 2025 are `low`, though none was touched.
- A step can be early too. On a made-up site with three years and no noise, a doubling on 1 Jan 2022,
  in a closure, was dated 20 Dec 2021, and 13 closure days were labeled low.

### For the owner to decide
README.md or NOTES.md allows each of these, but they could hurt a user. Each was seen.
1. **A slump that's still going on can lose all its labels.** Halve the example from 2026-03-09 on,
   which is 20 weeks, and report `--from 2026-07-01`. It says that 0 days are unusual, with no step and
   no caution. README.md's figures are too low for a slump at the end of the file: one of 10, 17 or
   24 weeks lowers the last trend by 8%, 21% or 53%, where it says 3%, 8% or 30%.
2. **A range is silent about a step just before it.** Halve the example from 2025-09-15 on, and report
   on Autumn 2025. It says "The trend rose from 599 to 620", and nothing of the fall from 1,145 a week
   earlier. This is NOTES.md's first open question.
3. **A week that two years have can blame the wrong one, even in four years of data.** Triple
   2023-08-07 to 2023-08-13 in the example, and the untouched 5 to 11 Aug 2024 are labeled low.
4. **A holiday that moves between term and vacation can be labeled,** in spite of rule 9. On a site
   with 1,000 visits in term and 400 in vacation, a holiday that always has 200 is labeled high in the
   one year of four that it falls in vacation. Its effect is taken to be a share.
5. **Some large surprises get no label.** Ten times the traffic on a one-off holiday is put down to the
   holiday. A 90% drop on a deadline is unjudged if a new application date is two days after it.
6. **A habit that one year lacks gets the others labeled,** like a first day of term that's twice as
   busy in three years of four.
7. **A term that starts on a Sunday can lose its first day.** With exams from Mon 5 to Fri 9 Jan 2026
   and a term from Sun 11 Jan, that Sunday is in week 1 of the exams.
8. **If both `--from` and `--to` aren't real dates, just `--from` is named.** The ticket says to name
   the options at fault.
