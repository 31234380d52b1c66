// Why the tallies of several pages add up to the tally of them all.
part of cut

proof fn no_pages(wiki: Wiki, log: [View], length: Duration) {
  require length > 0s
  claim counts_of(wiki, :broken_among([]), log, length) == Tally {}.counts()

  prove every row in log { micros_in(wiki, :broken_among([]), row, length) == 0 }
}

// A row is of just one page, so even its part in the least and the most adds up over pages.
proof fn one_more_page(
  wiki: Wiki,
  titles: List<Text>,
  page: PageId,
  log: [View],
  length: Duration,
) {
  require length > 0s, page < wiki.pages.size, not titles.has(wiki.pages[page].title)

  spec more = titles + [wiki.pages[page].title]
  claim counts_of(wiki, :broken_among(more), log, length)
    == counts_of(wiki, :broken_among(titles), log, length)
      .plus_all(counts_of(wiki, :broken_page(page), log, length))

  if log.last() is some(row) {
    earlier = log[..log.size - 1]
    one_more_page(wiki, titles, page, earlier, length)
    one_more_row(wiki, :broken_among(more), earlier, row, length)
    one_more_row(wiki, :broken_among(titles), earlier, row, length)
    one_more_row(wiki, :broken_page(page), earlier, row, length)
    if row.title == wiki.pages[page].title {
      prove micros_in(wiki, :broken_among(titles), row, length) == 0
      prove micros_in(wiki, :broken_among(more), row, length)
        == micros_in(wiki, :broken_page(page), row, length)
    } else {
      prove micros_in(wiki, :broken_page(page), row, length) == 0
      prove micros_in(wiki, :broken_among(more), row, length)
        == micros_in(wiki, :broken_among(titles), row, length)
    }
  }
}
