# Notes

## Open questions about the spec
- **What came first within one instant?** Logs often have whole seconds only. For now, edits and changes to inclusions come first, then renderings, then views. Of two edits to the same thing, the later row wins. Times within one microsecond are one instant too, so with logs in nanoseconds, an edit counts for a rendering that came just before it.
- **What did a page show before its first logged rendering?** The logs can't say. A page only becomes broken by a rendering, so for now those views are unaffected, and the report says how many there were.
- **Which chain is "the chain", if several carried the fault?** There can be exponentially many. For now, each faulty revision gets one: the shortest, and of those the first by title.
- **Should a views.csv with other columns but no `count` be refused?** It may be a raw log, with a row for each view, or have its counts under another name. For now each row is one view, and a warning on standard error names the ignored columns. Refusing would be safer for scripts, but raw logs would have to be trimmed first.
- **Should a last row with no line break be refused?** CSV allows it, so for now it's read. But a log that was cut off, or is still being written, can end with a count of 1200 cut to 12, and that isn't noticed.

## Rules that must always hold
1. A rendering uses each revision and inclusion as it stood at that moment. Nothing that happened later changes it.
2. No fault is missed, however long the chain, and even if templates include each other.
3. No page is blamed wrongly: every chain that's reported really led from the page to a faulty revision at that moment.
4. A page is broken from a rendering with a faulty revision until its next clean rendering, and at no other time. Mending the template doesn't mend the page.
5. A view is affected exactly when its page was broken, and counts once however many chains carried the fault.
6. A page is listed as needing a refresh exactly when its last rendering was faulty.
7. A row that can't be read stops the command. It's never skipped to give a report that looks complete.

## Other rules
- A template with no revision on record at that moment isn't faulty. `renderings` gives its status as `unknown`.
- A page's own revision counts too, so a faulty template's own page breaks when it's rendered.
- A rendering expands every template afresh. A template's own stored rendering plays no part.
- If a faulty rendering follows another, the spell goes on, even if the fault is a different one.
- A revision's name belongs to its template. It may be given again, as for a revert, but not as both faulty and clean.
- Adding an inclusion that stands, or removing one that doesn't, changes nothing. One `remove` undoes any number of `add` rows.
- Renderings of a page at the same instant are one rendering. Repeated rows of views all count.
- A `count` is a whole number from 0 up, and can't be blank. Logs whose views add up to more than 2^63 - 1 are refused.
- Columns are named in lower case. A views.csv that has `Count` in place of `count` is refused, since each row would otherwise count as one view.
- Spaces and tabs around a cell or a column's name are dropped, even inside quotes. A space before or after the quotes is refused, and so is a blank title or revision.
- A log has to be a plain file. A named pipe is refused, and so is a link that leads out of the folder.
- Times are kept to the microsecond, and printed in UTC, where they have to be in the years 0 to 9999. A leap second is read as the first second of the next minute. Lengths of time are rounded down to the second.
- The logs end at the latest time in any of the four files. `renderings` doesn't read views.csv.
- The report lists pages with the most affected views first, and then by title. `renderings` goes by title, and then by time. Titles are ordered by their bytes.
- The text report shows control characters in a name as U+FFFD. JSON and CSV keep names exactly.
