# Notes

## Rules that must always hold
1. The five parts that I'm shown for a day add back up to its exact visit count.
2. A day is called unusual only after its term week and weekday are allowed for.
3. A day with broken tracking stays blank, holiday or not, and a day that was tracked never does.
4. A day with broken tracking never pulls the trend down, whatever the counter said.
5. A vacation, an exam period or a deadline that moved is no surprise.
6. A real spike or a drop that passes is labeled, and doesn't bend the trend.
7. I'm told of every step that the trend takes on the days that I'm shown.
8. A holiday's count never changes ordinary days. Each gets the parts and verdict that it would get if
   the holidays were listed as broken.
9. A holiday that moved is no surprise, but a real spike or drop on a judged one is labeled.
10. With no range, or one that takes in all the visits, I get the same full report.
11. No day outside my range gets a row, a bar or a label. The CSV has each day of it once, in order.
12. A range only chooses the days that I'm shown. It changes no day's parts or verdict.
13. A normal day isn't labeled because a deadline is near a closure, or because another year's closure
    was odd, except where too little shows its week or its rush: just two years, or a day or less to
    tell one from the other. An ordinary day there stays judged, so that a real spike isn't hidden.
14. Whenever growth couldn't be measured, I'm told so.

## Other rules
- A count of 0 is broken tracking unless `--keep-zeros` is given. A very low count is never guessed to
  be broken, so it's labeled until the calendar lists it as broken.
- "Never pulls the trend down" means that a broken day's count has no effect. A gap may still move the
  estimate either way.
- A week that only two years have is judged. Where they disagree, the one nearer to a typical week in
  term is taken for normal.
- Weeks are blocks of seven days from a term's or an exam period's first day. The last one keeps the
  weekend after it only if it has room. Exams replace any term days that they fall on.
- A vacation's first half is counted from the term or exams before it, and its second half back from
  those after it. So an academic year begins in the middle of a vacation. From two weeks up, the
  second half is rounded down to whole weeks. A break of a week or less is all counted forward.
- An application date covers the 7 days before it and the 2 after, and its effect is part of the term
  rhythm. A day that's near two is named after the nearer. If they share a date, the first by name
  gets the days before it, and the last gets the rest.
- A day's rush is learned only from days at the same distances from the same application dates,
  counting every date that covers them.
- Names are matched without regard to case. Exams that share a term's name get "exams" added.
- The trend is a typical day in term, so vacations have a negative term rhythm. If no day in term
  was tracked, it's a typical day out of term, and the findings say so. They also warn if broken
  tracking hides a week of term in every year. A week whose only tracked days are holidays counts as
  hidden if it has ordinary days, and every year has a broken day in it.
- Where the file spans three years (156 weeks, blank days included), a sudden fall of a third or rise
  of a half, with 26 tracked weeks at each level, is a step in the trend. It falls on the first tracked
  ordinary day at the new level. A week counts as tracked if any of its ordinary days was. A change
  that has held for under 26 weeks is never a step, nor is steady growth across a gap.
- If traffic changes, goes back and changes again, a fall that was undone for three weeks has passed,
  so the later one is the step. A rise stays at the earlier date, unless traffic was back for longer
  than it had been up.
- A slump of months isn't left out of the trend, so in noise it can bend it. That's a limit of rule 6,
  and no reason to loosen its checks.
- The findings have a sentence for each step, in date order, after the one about the trend. It gives
  the trends of the tracked day before and of that day.
- Term, exams and vacation each get their own weekday rhythm once they have three weeks of data, and
  share the site's until then. A day that stands out in the same way every year, like the eve of
  term, joins the weekday rhythm. It may keep its weekday, or its distance from the date that its
  week is counted from.
- A habit has to show in every year. If the first day of term is busy in three years of four, those
  three are labeled high, and the quiet one isn't labeled.
- A week's rhythm or a day's habit is found even where an application date covers it in most years,
  so long as a year in which the date moved shows it too.
- A day is "unjudged", and never unusual, if its academic week has under 3 tracked days, its weekday
  under 6, or no other tracked day shares its rush.
- So is a Saturday or Sunday that's counted in exams, until that weekday has been tracked three times
  in exams, anywhere in the file. A weekday is judged even in an exam week that's mostly weekend.
- A week is measured on its days away from application dates, if it has 3. Where those come from
  under three years, the days of a year that supplies most of them are "unjudged" in place of
  "usual", since a slump of that whole week would pass for rhythm. They can still be unusual, by
  standing out from the rest of the week. So with one year of data, no day is "usual".
- Such a year "decides" the week. A day is unjudged, and never unusual, if more than half of the other
  tracked days that share its rush lie in weeks that aren't its own and that a single year decides.
- A week with under 3 days away from application dates is told from its rushes by the other weeks that
  have them. If none does, it's taken for a middling week of its season, or for as quiet as its
  quietest rush if that's lower.
- On a small site, an unusual day also has to stand out from the luck in a small count.
- The rules above for rhythms and unjudged days, and the cautions about thin data, learn only from
  ordinary days, which are those in no holiday. A tracked holiday is never reported as broken.
- Only the holidays that the calendar lists are known. They move no academic week. A day in two belongs
  to the shorter, or in a tie the first by name.
- A holiday's day keeps the trend and rhythms that an ordinary day would have there. If no ordinary day
  shows its academic week, it takes a middling week of its season. If none shows its rush, its whole
  season or its weekday, it takes no rhythm for that, and the holiday's own part holds the difference.
- The holiday adds or takes a share of that: the median over the day's like days, itself included, with
  one vote for each year. The year is the one in the holiday's own row.
- Like days are the tracked days of the same holiday. Weekdays and weekends are kept apart, and so is
  each academic week, and each rush, that has under 3 tracked ordinary days, and each academic week
  that a single year decides.
- Holidays between a step and the tracked ordinary day before it keep the old level, and each of their
  days is like only itself.
- A holiday's day is unjudged, and never unusual, until its like days come from three years. Then it's
  judged by the same thresholds as any day.
- If any holiday was tracked, the findings total the holiday parts, just before the unusual days.
- If the calendar lists a holiday, even outside the visits' dates, the CSV has its two holiday columns
  and the picture its holiday strip and key. Pointing at a holiday's day gives its name and part.
- Consecutive days that are unusual in the same direction share a label, with their total. It names
  the holiday that it starts on.
- The strips share one scale. A spike far above the rhythms is cut off and marked with an arrowhead.
  Its surprise bar loses as much as its visits bar, so that they still add up. Its label is exact.
  A holiday's part is never cut off.
- A step on a range's first tracked day is told, with the trend of the tracked day before the range.
  A step outside the range isn't.
- Whether the trend is a day in term, and the cautions about the trend and the calendar, go by all the
  visits. So a week of term that broken tracking hides is warned of even if it's outside the range.
  The caution about weeks tracked in under three years counts those that have a day in the range, and
  goes by their years in all the visits.
- The cautions come in this order: the calendar has run out, growth can't be told, empty days, hidden
  weeks of term, thin weeks, unjudged days. The first gives the latest end that's listed for a term or
  exams, and a tracked holiday is enough for it.
- A time axis of under 90 days marks its Mondays, or its first day if it has none.
- A range's panels draw only its own days. A label that the range cuts starts or ends where it does.
- A range that's wholly before or after the visits has no tracked day. A tracked holiday is enough for
  one. Files that are refused with no range are refused with any.
- If neither `--from` nor `--to` is a real date, the message names the first that it finds.
- `NA`, `N/A` and `-` count as blank. Rows may be in any order, and other columns are ignored.
- Exams, a holiday or an outage with no end last one day. A term has to have an end.
- These are refused: a date listed twice, a count that isn't a whole number from 0 to a trillion,
  overlapping terms or overlapping exams, a name used twice for one kind in a year, a tracked, first or
  last day more than 27 weeks from any term or exams, no tracked ordinary day, and an `--out` that's
  one of the inputs.
