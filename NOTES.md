# Notes

## Open questions
- Is a count of 0 broken tracking? Analytics exports write 0 for a day when the tag was missing, so
  it's taken as broken. A small site with real empty days can pass `--keep-zeros`.

## Rules that must always hold
1. The parts that I'm shown for a day add back up to its exact visit count.
2. A day is called unusual only after its term week and weekday are allowed for.
3. A day with broken tracking stays blank, and a day that was tracked never does.
4. A day with broken tracking never pulls the trend down, whatever the counter said.
5. A vacation, an exam period or a deadline that moved is no surprise.
6. A real spike or drop is labeled, and doesn't bend the trend.
