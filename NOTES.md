# Notes

## Open questions
- Is a count of 0 broken tracking? Analytics exports write 0 for a day when the tag was missing, so
  it's taken as broken. A small site with real empty days can pass `--keep-zeros`.
- Should a very low count be guessed to be broken tracking? It isn't, since that could hide a real
  drop. It's labeled as unusual until the calendar lists it as broken.
- Does "never pull the trend down" allow the trend to move at all? It's taken to mean that a broken
  day's count has no effect. The trend is still estimated from fewer days, so in noisy traffic a gap
  of months moves it by a few percent, up or down. And if a gap hides the only sighting of a term
  week, as it does in one year of data, "a typical day in term" is that of the other weeks. The
  findings warn of that.
- Should a week that only two years have be judged? It is. Where they disagree, the one nearer to a
  typical week in term is taken for normal, so a spike in a vacation or a slump in a busy week can
  get the other year labeled. With two years in all, a slump of four or five months can pass as
  usual and halve the whole trend. The alternative is to call those days "unjudged".
- Is the weekend after a term part of it? It is if the last week has room, which depends on the
  weekday that the term began. If that varies by year, the weekend can be labeled in some of them.

## Rules that must always hold
1. The parts that I'm shown for a day add back up to its exact visit count.
2. A day is called unusual only after its term week and weekday are allowed for.
3. A day with broken tracking stays blank, and a day that was tracked never does.
4. A day with broken tracking never pulls the trend down, whatever the counter said.
5. A vacation, an exam period or a deadline that moved is no surprise.
6. A real spike or a drop that passes is labeled, and doesn't bend the trend.
7. I'm told of every step that the trend takes.

## Other rules
- Weeks are blocks of seven days from a term's or an exam period's first day. The last one keeps the
  weekend after it, if it has room. Exams replace any term days that they fall on.
- A vacation's first half is counted from the term or exams before it, and its second half back from
  those after it. So an academic year begins in the middle of a vacation. From two weeks up, the
  second half is rounded down to whole weeks. A break of a week or less is all counted forward.
- An application date covers the 7 days before it and the 2 after, and its effect is part of the term
  rhythm. A day that's near two is named after the nearer. If they share a date, the first by name
  gets the days before it, and the last gets the rest.
- A day's rush is learned only from days at the same distances from the same application dates,
  counting every date that covers them.
- Names are matched without regard to case. Exams that share a term's name get "exams" added.
- The trend is a typical day in term, so vacations have a negative term rhythm. If no day in term
  was tracked, it's a typical day out of term, and the findings say so. They also warn if broken
  tracking hides a week of term in every year.
- Where the file spans three years (156 weeks, blank days included), a sudden fall of a third or rise
  of a half, with 26 tracked weeks at each level, is a step in the trend. It falls on the first tracked
  day at the new level. A week counts as tracked if any of its days was. A change that has held for
  under 26 weeks is never a step, nor is steady growth across a gap.
- The findings have a sentence for each step, in date order, after the one about the trend. It gives
  the trends of the tracked day before and of that day.
- Term, exams and vacation each get their own weekday rhythm once they have three weeks of data, and
  share the site's until then. A day that stands out in the same way every year, like the eve of
  term, joins the weekday rhythm. It may keep its weekday, or its distance from the date that its
  week is counted from.
- A week's rhythm or a day's habit is found even where an application date covers it in most years,
  so long as a year in which the date moved shows it too.
- A day is "unjudged", and never unusual, if its academic week has under 3 tracked days, its weekday
  under 6, or no other tracked day shares its rush.
- So is a Saturday or Sunday that's counted in exams, until that weekday has been tracked three times
  in exams, anywhere in the file.
- A week is measured on its days away from application dates, if it has 3. Where those come from
  under three years, the days of a year that supplies most of them are "unjudged" in place of
  "usual", since a slump of that whole week would pass for rhythm. They can still be unusual, by
  standing out from the rest of the week. So with one year of data, no day is "usual".
- Such a year "decides" the week. A day is unjudged, and never unusual, if more than half of the other
  tracked days that share its rush lie in weeks that aren't its own and that a single year decides.
- On a small site, an unusual day also has to stand out from the luck in a small count.
- Public holidays aren't known, so one can be labeled as a surprise.
- Consecutive days that are unusual in the same direction share a label, with their total.
- The strips share one scale. A spike far above the rhythms is cut off and marked with an arrowhead.
  Its surprise bar loses as much as its visits bar, so that they still add up. Its label is exact.
- `NA`, `N/A` and `-` count as blank. Rows may be in any order, and other columns are ignored.
- Exams or an outage with no end last one day. A term has to have an end.
- These are refused: a date listed twice, a count that isn't a whole number from 0 to a trillion,
  overlapping terms or overlapping exams, a name used twice for one kind in a year, a tracked, first or
  last day more than 27 weeks from any term or exams, no tracked day at all, and an `--out` that's
  one of the inputs.
