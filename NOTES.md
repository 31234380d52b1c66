# Notes

## Open questions about the spec
None.

## Rules that must always hold
1. A rendering uses each revision and inclusion as it stood at that moment. Nothing that happened later changes it.
2. No fault is missed, however long the chain, and even if templates include each other.
3. No page is blamed wrongly: every chain that's reported really led from the page to a faulty revision at that moment.
4. A page is broken from a rendering with a faulty revision until its next clean rendering, and at no other time. Mending the template doesn't mend the page.
5. A view is affected exactly when its page was broken. It counts once for its page and in the total, however many chains carried the fault, and however many spells its period touches.
6. A page is listed as needing a refresh exactly when its last rendering was faulty, even if `--top` leaves out its spells.
7. A row that can't be read stops the command. It's never skipped to give a report that looks complete.
8. With `--period`, wherever in their periods the views really fell, each true count lies between its least and its most, and so does the estimate. Neither bound could be any tighter.
9. With `--top`, a page that's shown reads exactly as it does in the full report, and the figures at the head count every page.
10. With `--top` and no period, the affected views of the pages shown and of those not shown add up to the total.
11. When `report` succeeds, with any options, each faulty revision either went into a logged rendering or is named in a warning, and never both.

## Other rules
- Within one instant, edits and changes to inclusions come first, then renderings, then views. Times within one microsecond are one instant, so with logs in nanoseconds, an edit counts for a rendering that came just before it.
- Views of a page before its first logged rendering aren't affected. The report gives them as not judged, if there may have been any.
- If several chains carried a faulty revision, one is given: the shortest, and of those the first by title.
- A template with no revision on record at that moment isn't faulty. `renderings` gives its status as `unknown`.
- A page's own revision counts too, so a faulty template's own page breaks when it's rendered.
- A rendering expands every template afresh. A template's own stored rendering plays no part.
- If a faulty rendering follows another, the spell goes on, even if the fault is a different one.
- A revision's name belongs to its template. It may be given again, as for a revert, but not as both faulty and clean.
- An unused faulty revision gets one warning, however many rows give it, even if another replaced it within the same instant. If it's given again, one use at any time is enough.
- Adding an inclusion that stands, or removing one that doesn't, changes nothing. One `remove` undoes any number of `add` rows.
- Renderings of a page at the same instant are one rendering. Repeated rows of views all count.
- A `count` is a whole number from 0 up, and can't be blank. Logs whose views add up to more than 2^63 - 1 are refused.
- If views.csv has no `count`, each row is one view. If it has other columns too, a warning on standard error names them, and the exit code is still 0.
- A last row with no line break is read like any other, with a warning. A log that can't be read, or has a mistake, gives its error and no warning. A `--page` that was never rendered isn't such a mistake, so the warnings come before its error.
- Columns are named in lower case. A views.csv that has `Count` in place of `count` is refused, since each row would otherwise count as one view.
- Spaces and tabs around a cell or a column's name are dropped, even inside quotes. A space before or after the quotes is refused, and so is a blank title or revision.
- A log has to be a plain file. A named pipe is refused, and so is a link that leads out of the folder.
- Times are kept to the microsecond, and printed in UTC, where they have to be in the years 0 to 9999. A leap second is read as the first second of the next minute. Lengths of time are rounded down to the second.
- The logs end at the latest time in any of the four files. With `--period`, the end of a row's period is such a time, even if its count is 0. So a period that ends at the first moment of the year 10000, or later, is a mistake in the log. `renderings` doesn't read views.csv, and has no `--period`.
- With `--period`, a row is in a figure's least if its whole period lay in the time in question, and in its most if any moment did. A row that touches two spells is in the most of each.
- An estimate spreads each row's views evenly over its period. It's summed exactly, and rounded once, halves up, so rounded parts needn't add up to their whole.
- Spells, chains and which pages need a refresh don't depend on the period.
- The report lists pages with the most affected views first, by their rounded estimate if there's a period, and then by title. The pages to refresh are in the same order. `renderings` goes by title, and then by time. Titles are ordered by their bytes.
- The N of `--top` may have leading zeros, but no sign, space or separator. `renderings` has no `--top`.
- If `--top` or `--period` is given twice, only the last is read.
- The estimate for the pages not shown comes from their rows, and not from the pages' rounded estimates or the rounded total.
- The text report shows control characters in a name as U+FFFD. JSON and CSV keep names exactly. Warnings and errors escape them, as in `\x0a`, apart from tabs.
