# Reviews

## 2027-01-09, at 884d2be
**No bug found.**

### What was tried
- 3,000 random sets of logs against a model written for this review, with cycles, ties, times a
  microsecond apart, offsets, awkward titles and counts near the limit. The JSON, `renderings` and
  the text's cut by `--top` all agreed, the reports both with `--period` and without.
- About 130 odd inputs: counts, times, headers, quotes, line endings, encodings, control characters,
  a log given twice, and the edges of N and LENGTH. None caused a panic.
- Links, a named pipe, a full disk, and `renderings` fed back in as a log. A views.csv that's emptied
  while it's being read is refused, and one that's replaced by a rename is read whole, as it was.
- A million broken pages with ten million views (6 to 8 s, 1.7 GB). A chain a million deep, a million
  faults in one page, and a million renderings of one page (each under 2 s). A thousand templates
  that all include each other (10 s).

### For the owner to decide
Each of these follows from a rule or a limit in README.md or NOTES.md, but could hurt a user.

1. **A log that's cut off can lose a broken page.** It's settled that a last row with no line break
   is read, but README.md only warns of a wrong count. Take the last 3 bytes off the example's
   renderings.csv, so that it ends in `Sei`. The report has 2 pages broken and not 3, and Seine is on
   no list to refresh. It exits with 0. Should such a row get a warning?
2. **A faulty template whose title is spelled differently gives an all-clear.** Write `template:` for
   `Template:` in the example's revisions.csv. The report says `Pages broken: 0 of 4 rendered`, with
   no warning. Titles have to match exactly, but these logs come from different sources. Should a
   faulty template that no other log names get a warning?
3. **A template's past inclusions slow down every page that uses it.** README.md gives this cost for
   one page, as 4 seconds. Let a million pages include `Today`, which has swapped its one subpage
   daily for 20 years (7,300 `add` rows and 7,299 `remove` rows), and render each page four times
   after the last swap. `report` takes 87 s. Without the inclusions that had ended, it prints the same
   bytes in 3 s. Are logs with that much history expected?
4. **A log that's sorted newest first can turn a revert into a fault that's never mended.** If
   Template:Flag has `102,clean` and then `101,faulty`, both at 10:00:00, the later row wins. With
   just those two revisions the example has 3 pages still broken. The rule is settled, but README.md
   also says that rows may be in any order. Should such a tie get a warning?
5. **`--top` doesn't bound the report's length,** which is the open question in NOTES.md. With a
   million pages still broken, `--top 100` prints 59 MB, nearly all of it the list to refresh.
