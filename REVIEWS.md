# Reviews

## 2027-01-09, at 884d2be
**No bug found.**

### What was tried
- 3,000 random sets of logs against a model written for this review, with cycles, ties, times a
  microsecond apart, offsets, awkward titles and counts near the limit. The JSON, `renderings` and
  the text's cut by `--top` all agreed, the reports both with `--period` and without.
- About 130 odd inputs: counts, times, headers, quotes, line endings, encodings, control characters,
  a log given twice, and the edges of N and LENGTH. None caused a panic.
- Links, a named pipe, a full disk, and `renderings` fed back in as a log. A views.csv that's emptied
  while it's being read is refused, and one that's replaced by a rename is read whole, as it was.
- A million broken pages with ten million views (6 to 8 s, 1.7 GB). A chain a million deep, a million
  faults in one page, and a million renderings of one page (each under 2 s). A thousand templates
  that all include each other (10 s).

### For the owner to decide
Each of these follows from a rule or a limit in README.md or NOTES.md, but could hurt a user.

1. **A log that's cut off can lose a broken page.** It's settled that a last row with no line break
   is read, but README.md only warns of a wrong count. Take the last 3 bytes off the example's
   renderings.csv, so that it ends in `Sei`. The report has 2 pages broken and not 3, and Seine is on
   no list to refresh. It exits with 0. Should such a row get a warning?
2. **A faulty template whose title is spelled differently gives an all-clear.** Write `template:` for
   `Template:` in the example's revisions.csv. The report says `Pages broken: 0 of 4 rendered`, with
   no warning. Titles have to match exactly, but these logs come from different sources. Should a
   faulty template that no other log names get a warning?
3. **A template's past inclusions slow down every page that uses it.** README.md gives this cost for
   one page, as 4 seconds. Let a million pages include `Today`, which has swapped its one subpage
   daily for 20 years (7,300 `add` rows and 7,299 `remove` rows), and render each page four times
   after the last swap. `report` takes 87 s. Without the inclusions that had ended, it prints the same
   bytes in 3 s. Are logs with that much history expected?
4. **A log that's sorted newest first can turn a revert into a fault that's never mended.** If
   Template:Flag has `102,clean` and then `101,faulty`, both at 10:00:00, the later row wins. With
   just those two revisions the example has 3 pages still broken. The rule is settled, but README.md
   also says that rows may be in any order. Should such a tie get a warning?
5. **`--top` doesn't bound the report's length,** which is the open question in NOTES.md. With a
   million pages still broken, `--top 100` prints 59 MB, nearly all of it the list to refresh.

## 2027-01-09, second review, at 9ad914a
**One bug found, in the memory that `--top` takes.** No answer was wrong by the rules.

### Bug: with `--top`, 16 MB of logs take 14 GB, for pages that aren't shown
**Input.** A bot spoils 20 flag templates an hour for ten hours, and then they're all mended. All times
are on one day, and views.csv has only its header.
- inclusions.csv: at 00:00, `Template:Nav` adds `Template:Flag 0` to `Template:Flag 199`, and each of
  `Page 0` to `Page 39999` adds `Template:Nav`.
- revisions.csv: flag i gets revision `1`, `faulty`, at hour 1 + i mod 10, and `2`, `clean`, at 11:00.
- renderings.csv: every page is rendered at 01:30, 02:30 and so on, up to 11:30.

Run `report FOLDER --top 1`.

**The right answer** is a report of 88 kB, made without keeping the chains of the other 39,999 pages.
README.md says that "a rendering's chains aren't kept unless they're shown", and `--top` is meant for
wide incidents. No page needs a refresh, so the open question in NOTES.md plays no part.

**What it did.** It printed the report, at a peak of 14,804 MiB. With 10,000 pages it took 3,703 MiB.
With 20,000 it took 7,404 MiB, just as much as for the full report of 1.8 GB. At that rate 70,000 pages
would need over 24 GiB, which I didn't run. With only flag 0 faulty, the 40,000 pages take 48 MiB.
README.md's sentence is older than `--top`, so the owner could choose to change that instead.

### What was tried
- The whole text report against a new model, on 2,000 random sets of logs, with and without `--period`
  and `--top`. They had times on both sides of 1970, byte order marks, and ignored cells of up to 260 kB
  that held quotes, line breaks and text that looks like rows. All agreed.
- About 190 more odd inputs: other line endings, short and long rows, trailing NULs, counts such as
  `12.000`, leap seconds, and titles such as `NULL`, `--json` or Persian with a non-joiner.
- Folders with odd names, reached through links or `..`, or with another incident inside.
- A reader that stalls for two minutes, a non-blocking pipe, a pause of two minutes, signals, a limit on
  file size, and closed outputs. Output that was cut short never came with exit code 0.
- A views.csv of 4.6 GB (19 s), JSON of 2.4 GB, 100,000 columns, a cell of 300 MB, and a million
  revisions of one template.
- The program from before `--top` and today's, on 500,000 pages: the same bytes, at the same speed.

### For the owner to decide
1. **Two stray quotes swallow the rows between them.** Put `"` before `Lyon` in the 10:45 row of the
   example's renderings.csv, and after `Seine` in its last row. Four rows become one title, so the report
   has 1 page broken and not 3, with no warning. It works in an ignored column too: a note of `"Tidy up`
   on revision 100 and `Resize to 12"` on 101 hides the fault. That's valid CSV, and one stray quote is
   refused, but it comes near to rule 7. Should a cell with a line break get a warning?
2. **A renderings.csv that ends before the other logs can give an all-clear.** Keep only the header and
   first three rows of the example's. The report says `Logs end: 2026-03-01T12:00:00Z` and
   `Pages broken: 0 of 3 rendered`, though the last rendering it knows was an hour before the fault.
   Should it say where each log ends?
3. **Rows that are added to a log while it's being read are left out,** with no warning. The report is
   of the file as it was before. README.md only says that such a log can have a count cut short.
