#!/bin/sh
# Checks that a row of views takes no longer for touching many spells.
set -eu
. "$(dirname "$0")/helpers.sh"

# One page is broken in every other second of a day, and each of a million rows touches all 43,200
# spells. Going through the spells for each row would take minutes.
mkdir flapping
awk 'BEGIN {
  revisions = "flapping/revisions.csv"; renderings = "flapping/renderings.csv"
  views = "flapping/views.csv"
  print "time,page,change,template" > "flapping/inclusions.csv"
  print "time,template,revision,status" > revisions
  print "time,page" > renderings
  print "time,page,count" > views
  for (i = 0; i < 86400; i++) {
    row = sprintf("2026-03-01T%02d:%02d:%02dZ,Main", i / 3600, i / 60 % 60, i % 60)
    print row (i % 2 ? ",good,clean" : ",bad,faulty") > revisions
    print row > renderings
  }
  for (i = 0; i < 1000000; i++) print "2026-03-01T00:00:00Z,Main,864" > views
}'
timeout 30 "$PROGRAM" report flapping --period 1d > report
expect_equal "flapping page" "$(grep '^Main' report)" \
  "Main: about 432,000,000 (0 to 864,000,000) affected views"
expect_equal "flapping spells" "$(grep -c '(1s), about 10,000 (0 to 864,000,000) views$' report)" 43200
