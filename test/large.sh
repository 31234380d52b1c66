#!/bin/sh
# Runs each command on a large incident whose answer is known. PAGES sets its size.
set -eu
. "$(dirname "$0")/helpers.sh"

write_large_logs mended

# A quarter of the pages are broken for two views each, and another quarter for seven.
affected=$((pages / 4 * 9))
"$PROGRAM" report logs > report
expect_equal summary "$(sed -n '2,4p' report | tr -d , | tr -s ' \n' ' ')" \
  "Pages broken: $((pages / 2)) of $pages rendered Still broken: $((pages / 4)) Views affected: $affected of $((pages * 10)) "
expect_equal chains "$(grep -c 'Layer 20 > Core, revision 2$' report)" $((pages / 2))
expect_equal "pages to refresh" "$(grep -c '^  Page ' report)" $((pages / 4))

"$PROGRAM" report logs --json > report.json
expect_equal JSON "$(cut -d, -f4 report.json)" "\"affected_views\":$affected"

# By the hour, the first quarter have from 1 to 3 views, about 2, and the others from 7 to 8, about
# 7.5. Half of each page's first hour came before it was rendered.
"$PROGRAM" report logs --period 1h > report
expect_equal "hourly summary" "$(sed -n '4,5p' report | tr -d , | tr -s ' \n' ' ')" \
  "Views affected: about $((pages * 19 / 8)) ($((pages * 2)) to $((pages / 4 * 11))) of $((pages * 10)) Views not judged: about $((pages / 2)) (0 to $pages) with no earlier rendering logged "
expect_equal "hourly pages" "$(grep -c ': about 8 (7 to 8) affected views$' report)" $((pages / 4))

# The top quarter are those with seven views, which are also the ones to refresh. So without the
# other quarter's four lines each, the report is the same.
"$PROGRAM" report logs --period 1h --top $((pages / 4)) > top
sed "$((pages + 6)),$((pages * 2 + 5))d" report > expected
sed "$((pages + 6)),$((pages + 7))d" top | cmp - expected
expect_equal "hourly pages not shown" "$(sed -n "$((pages + 7))p" top | tr -d ,)" \
  "Not shown: $((pages / 4)) more pages with about $((pages / 2)) ($((pages / 4)) to $((pages / 4 * 3))) affected views"
"$PROGRAM" report logs --period 1h --top 1000000000 | cmp - report

"$PROGRAM" report logs --top 1 > top
expect_equal "pages not shown" "$(grep '^Not shown' top | sed -E 's/,([0-9]{3})/\1/g')" \
  "Not shown: $((pages / 2 - 1)) more pages, with $((affected - 7)) affected views"
expect_equal "commas" "$(grep '^Not shown' top | grep -cE '[0-9]{4}')" 0

"$PROGRAM" renderings logs > listing
expect_equal "faulty renderings" "$(grep -c ',Core,2,faulty,' listing)" $((pages / 2))
