# Notes

## Open questions about the spec
- **What came first within one instant?** Logs often have whole seconds only. For now, edits and changes to inclusions come first, then renderings, then views. Of two edits to the same thing, the later row wins.
- **What did a page show before its first logged rendering?** The logs can't say. A page only becomes broken by a rendering, so for now those views are unaffected, and the report says how many there were.
- **Which chain is "the chain", if several carried the fault?** There can be exponentially many. For now, each faulty revision gets one: the shortest, and of those the first by title.

## Rules that must always hold
1. A rendering uses each revision and inclusion as it stood at that moment. Nothing that happened later changes it.
2. No fault is missed, however long the chain, and even if templates include each other.
3. No page is blamed wrongly: every chain that's reported really led from the page to a faulty revision at that moment.
4. A page is broken from a rendering with a faulty revision until its next clean rendering, and at no other time. Mending the template doesn't mend the page.
5. A view is affected exactly when its page was broken, and counts once however many chains carried the fault.
6. A page is listed as needing a refresh exactly when its last rendering was faulty.
7. A row that can't be read stops the command. It's never skipped to give a report that looks complete.
