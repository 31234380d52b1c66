#!/bin/sh
# Compares the whole report of a large incident that's never mended. PAGES sets its size.
set -eu
. "$(dirname "$0")/helpers.sh"

write_large_logs unmended

# No refresh helps. The even pages all have seven views, and so go by title.
awk -v pages="$pages" 'BEGIN { for (i = 0; i < pages; i += 2) print i }' | LC_ALL=C sort | awk '
  BEGIN { for (i = 1; i <= 20; i++) layers = layers " > Layer " i }
  {
    first = "Box " $1 % 100; second = "Box " ($1 + 1) % 100
    cause[NR] = "Page " $1 " > " (first < second ? first : second) layers " > Core, revision 2"
    print "\nPage " $1 ": 7 affected views"
    print "  Broken since 2026-03-01T11:00:00Z (6h 30m so far), 7 views"
    print "    2026-03-01T11:00:00Z  " cause[NR]
  }
  END {
    print "\nRefresh once these faults are mended:"
    for (i = 1; i <= NR; i++) print "  " cause[i]
  }' > expected
"$PROGRAM" report logs > report
sed 1,5d report | cmp - expected
