# Notes

## Rules that must always hold
1. A rendering uses each revision and inclusion as it stood at that moment. Nothing that happened later changes it.
2. No fault is missed, however long the chain, and even if templates include each other.
3. No page is blamed wrongly: every chain that's reported really led from the page to a faulty revision at that moment.
4. A page is broken from a rendering with a faulty revision until its next clean rendering, and at no other time. That's one spell, even if the fault changes along the way. Mending the template doesn't mend the page.
5. A view is affected exactly when its page was broken. It counts once for its page and in the total, however many chains carried the fault, and however many spells its period touches.
6. A page is listed as needing a refresh exactly when its last rendering was faulty, even if `--top` leaves out its spells.
7. A row that can't be read stops the command. It's never skipped to give a report that looks complete.
8. With `--period`, wherever in their periods the views really fell, each true count lies between its least and its most, and so does the estimate. Neither bound could be any tighter.
9. With `--top`, a page that's shown reads exactly as it does in the full report, and the figures at the head count every page. With no period, the affected views of the pages shown and of those not shown add up to the total.
10. When `report` succeeds, with any options, each faulty revision either went into a logged rendering or is named in a warning, and never both.

## Other rules
These are the ones that neither SPEC.md nor README.md gives.

**Renderings and revisions**
- A rendering uses the page's own revision and expands every template afresh. So a faulty template's own page breaks when it's rendered, but that stored rendering plays no part in any other page's.
- A template with no revision on record at that moment isn't faulty. `renderings` gives its status as `unknown`.
- If several chains carried a faulty revision, one is given: the shortest, and of those the first by title.
- A revision's name belongs to its template. It may be given again, as for a revert, and then one use at any time spares it a warning. An unused one is warned of even if another replaced it within the same instant.
- Adding an inclusion that stands, or removing one that doesn't, changes nothing. One `remove` undoes any number of `add` rows.
- Renderings of a page at the same instant are one rendering.

**Reading the logs**
- A log has to be a plain file. A named pipe is refused, and so is a link that leads out of the folder.
- Columns are named in lower case. A views.csv that has `Count` in place of `count` is refused, since each row would otherwise count as one view.
- Spaces and tabs around a cell or a column's name are dropped, even inside quotes. A space before or after the quotes is refused, and so is a blank title or revision.
- A `count` is a whole number from 0 up, and can't be blank. Repeated rows of views all count, and a row's time or period can be where the logs end even if its count is 0. Logs whose views add up to more than 2^63 - 1 are refused.
- Times are kept to the microsecond, so with logs in nanoseconds, an edit counts for a rendering that came just before it. A leap second is read as the first second of the next minute. In UTC, a time has to be in the years 0 to 9999.

**The command line and the output**
- The N of `--top` may have leading zeros. If `--top` or `--period` is given twice, only the last is read.
- A `--page` that was never rendered isn't a mistake in a log, so the warnings come before its error.
- The text report has a line for the views not judged only if there may have been any.
- The pages to refresh are in the report's order. `renderings` goes by title, and then by time. Titles are ordered by their bytes.
- Times are printed in UTC, and lengths of time are rounded down to the second.
- The text report shows control characters in a name as U+FFFD. JSON and CSV keep names exactly. Warnings and errors escape them, as in `\x0a`, apart from tabs.
