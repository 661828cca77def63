# Notes

## Rules that must always hold
1. The five parts that I'm shown for a day add back up to its exact visit count.
2. A day is called unusual only after its term week and weekday are allowed for.
3. A day with broken tracking stays blank, holiday or not, and a day that was tracked never does. Its
   count has no effect, so it never pulls the trend down, though the gap may move it either way.
4. A normal day isn't labeled because a vacation, exams, a deadline or a holiday moved, a deadline is
   near a closure, or another year's closure was odd. The exceptions are the limits in README.md, such
   as a week or a rush that just two years show. Ordinary days beside an odd closure stay judged, so
   that a real spike there isn't hidden.
5. A real spike or a drop that passes is labeled on any judged day, holiday or not, and doesn't bend
   the trend. README.md's limit for a slump of months is no reason to loosen this rule's checks.
6. I'm told of every step that the trend takes on the days that I'm shown.
7. A holiday's count never changes ordinary days. Each gets the parts and verdict that it would get if
   the holidays were listed as broken.
8. A range only chooses the days that I'm shown, and changes no day's parts or verdict. No day outside
   it gets a row, a bar or a label, and the CSV has each day of it once, in order. One that takes in all
   the visits gives the full report.
9. Whenever growth couldn't be measured, I'm told so.

## Other rules
README.md explains the terms, and gives the rules that aren't here.

### Input
- `NA`, `N/A` and `-` count as blank. Rows may be in any order, and other columns are ignored.
- A very low count is never guessed to be broken, so it's labeled until the calendar lists it as broken.
- Exams or a holiday with no end last one day. A term has to have an end.
- Names are matched without regard to case. Exams that share a term's name get "exams" added.
- These are refused: a date listed twice, a count that isn't a whole number from 0 to a trillion,
  overlapping terms or overlapping exams, a name used twice for one kind in a year, and an `--out`
  that's one of the inputs. The calendar reaches 27 weeks from any term or exams.
- A date that isn't real is a wrong option, and so is a `--from` that's later than the `--to`. If
  neither is a real date, the message names the first that it finds.

### Alignment
- Weeks are blocks of seven days. The last of a term or exams keeps the weekend after it only if it has
  room. Exams replace any term days that they fall on.
- A vacation's first half is counted from the term or exams before it, and its second half back from
  those after it. So an academic year begins in the middle of a vacation. From two weeks up, the second
  half is rounded down to whole weeks. A break of a week or less is all counted forward.
- A day that's near two application dates is named after the nearer. If they share a date, the first
  by name gets the days before it, and the last gets the rest.
- Only the holidays that the calendar lists are known, and they move no academic week. A day in two of
  the same length belongs to the first by name.

### Rhythms
These rules, those for unjudged days and the cautions about too little data learn only from tracked
ordinary days.
- If no day in term was tracked, the trend is a typical day out of term, and the findings say so.
- A week is measured on its days away from application dates, if it has 3. Where those come from under
  three years, a year that supplies most of them "decides" the week.
- A week with under 3 such days is told from its rushes by the other weeks that have them. If none
  does, it's taken for a middling week of its season, or for as quiet as its quietest rush if that's
  lower.
- A week that only two years have is judged. Where they disagree, the one nearer to a typical week in
  term is taken for normal.
- A rush is learned only from days at the same distances from the same application dates.
- Term, exams and vacation each get their own weekday rhythm once they have three weeks of data, and
  share the site's until then.
- A habit may keep its weekday, or its distance from the date that its week is counted from. If one
  year lacks it, the others stand out, and that year doesn't.
- A week's rhythm or a habit is found even where an application date covers it in most years, so long
  as a year in which the date moved shows it too.

### Unjudged days
- A day is unjudged if its academic week has under 3 days, or its weekday under 6. So is a Saturday or
  Sunday that's counted in exams, until that weekday has been tracked three times in exams.
- So is a day that no other shares its rush with, or if more than half of those that do lie in other
  weeks that a single year decides.
- The days of a year that decides its week are unjudged in place of usual, but can still be unusual by
  standing out from that week. So with one year of data, no day is usual.

### Steps
- Once the rhythms and steady growth are taken out, the median has to fall by a quarter or rise by a
  third, both between the three weeks on each side of the day and between the years on each side. That
  leaves room for noise in the sizes that README.md gives.
- A change that's smaller than one day's noise is never a step, nor is steady growth across a gap.
  Growth is carried across a gap at the rate of the years around it.
- The file's span includes its blank days. A week counts as tracked if any of its ordinary days was.
- A step falls on the first tracked ordinary day at the new level.
- If traffic changes, goes back and changes again, a fall that was undone for three weeks has passed,
  so the later one is the step. A rise stays at the earlier date, unless traffic was back for longer
  than it had been up.

### Holidays
- A holiday's day keeps the trend and rhythms that an ordinary day would have there. If no ordinary day
  shows its academic week, it takes a middling week of its season. If none shows its rush, its whole
  season or its weekday, it takes no rhythm for that, and the holiday's own part holds the difference.
- Its share is the median over its like days, itself included, with one vote for each year. The year is
  the one in the holiday's own row. Once three years vote, the day is judged as any other is.
- Like days are the tracked days of the same holiday. Weekdays and weekends are kept apart, and so is
  each academic week or rush that has under 3 tracked ordinary days, and each week that one year
  decides.
- Holidays between a step and the tracked ordinary day before it keep the old level. Each of their days
  is like only itself, and so is unjudged.

### Findings and cautions
- The sentence about the trend is followed by one for each step, in date order, which gives the trends
  of the tracked day before and of that day. The holidays are totaled only if one was tracked.
- The cautions come in this order:
  1. The calendar has run out, since a tracked day, holiday or not, comes after all the terms and exams
     and isn't counted with one as its weekend. This gives the latest end that's listed for them.
  2. Growth can't be told, until 21 pairs of an academic week and a weekday each have two days.
  3. Over a tenth of the days are empty.
  4. Broken tracking hides a week of term in every year. A week whose only tracked days are holidays
     counts if it has ordinary days, and every year has a broken day in it.
  5. Some weeks were tracked in under three years.
  6. Some days are unjudged.

### The picture and the CSV
- If the calendar lists a holiday, even outside the visits' dates, the CSV ends with the columns
  `holiday` and `holiday_effect`, and the picture marks the holidays and has a strip and a key for them.
  Pointing at a holiday's day gives its name and part.
- Consecutive days that are unusual in the same direction share a label, with their total. It names the
  holiday that it starts on.
- The strips share one scale. A spike far above the rhythms is cut off and marked with an arrowhead.
  Its surprise bar loses as much as its visits bar, and its label is exact. A holiday's part is never
  cut off.
- A time axis of under 90 days marks its Mondays, or its first day if it has none.

### Ranges
- Both ends are included. One that's left out, or that reaches past the visits, is the visits' own
  first or last day. A range that's wholly outside them has no tracked day, and a tracked holiday is
  enough for one. Files that are refused with no range are refused with any.
- A step on a range's first tracked day is told, with the trend of the tracked day before the range. A
  step outside the range isn't.
- Whether the trend is a day in term, and the first four cautions, go by all the visits. The fifth
  counts the weeks that have a day in the range, by their years in all the visits.
- A range's panels draw only its own days. A label that the range cuts starts or ends where it does.
