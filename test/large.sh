#!/bin/sh
# Runs the built program on a large incident whose answer is known. PAGES sets its size.
set -eu
pages=${PAGES:-100000}

# Every page includes two of 100 boxes, and every box reaches Core through a chain of 20 templates.
# Core is faulty from 10:00 to 12:00. All pages are rendered at 09:00, the even ones again at 11:00,
# and every fourth once more at 13:00. Each is viewed once an hour, from 08:30 to 17:30.
mkdir logs
cat > logs/revisions.csv <<END
time,template,revision,status
2026-03-01T12:00:00Z,Core,3,clean
2026-03-01T10:00:00Z,Core,2,faulty
END
awk -v pages="$pages" 'BEGIN {
  day = "2026-03-01T"; added = day "00:00:00Z,"
  inclusions = "logs/inclusions.csv"; renderings = "logs/renderings.csv"; views = "logs/views.csv"
  print "time,page,change,template" > inclusions
  print "time,page" > renderings
  print "time,page" > views
  for (i = 0; i < 100; i++) print added "Box " i ",add,Layer 1" > inclusions
  for (i = 1; i <= 20; i++) print added "Layer " i ",add," (i < 20 ? "Layer " (i + 1) : "Core") > inclusions
  for (i = 0; i < pages; i++) {
    print added "Page " i ",add,Box " i % 100 > inclusions
    print added "Page " i ",add,Box " (i + 1) % 100 > inclusions
    print day "09:00:00Z,Page " i > renderings
    if (i % 2 == 0) print day "11:00:00Z,Page " i > renderings
    if (i % 4 == 0) print day "13:00:00Z,Page " i > renderings
  }
  for (hour = 8; hour < 18; hour++)
    for (i = 0; i < pages; i++) printf "%s%02d:30:00Z,Page %d\n", day, hour, i > views
}'

expect_equal() {
  [ "$2" = "$3" ] || { echo "$1: expected '$3', but got '$2'"; exit 1; }
}

# A quarter of the pages are broken for two views each, and another quarter for seven.
affected=$((pages / 4 * 9))
"$PROGRAM" report logs > report
expect_equal summary "$(sed -n '2,4p' report | tr -d , | tr -s ' \n' ' ')" \
  "Pages broken: $((pages / 2)) of $pages rendered Still broken: $((pages / 4)) Views affected: $affected of $((pages * 10)) "
expect_equal chains "$(grep -c 'Layer 20 > Core, revision 2$' report)" $((pages / 2))
expect_equal "pages to refresh" "$(grep -c '^  Page ' report)" $((pages / 4))

"$PROGRAM" report logs --json > report.json
expect_equal JSON "$(cut -d, -f4 report.json)" "\"affected_views\":$affected"

# By the hour, the first quarter have from 1 to 3 views, about 2, and the others from 7 to 8, about
# 7.5. Half of each page's first hour came before it was rendered.
"$PROGRAM" report logs --period 1h > report
expect_equal "hourly summary" "$(sed -n '4,5p' report | tr -d , | tr -s ' \n' ' ')" \
  "Views affected: about $((pages * 19 / 8)) ($((pages * 2)) to $((pages / 4 * 11))) of $((pages * 10)) Views not judged: about $((pages / 2)) (0 to $pages) with no earlier rendering logged "
expect_equal "hourly pages" "$(grep -c ': about 8 (7 to 8) affected views$' report)" $((pages / 4))

# The top quarter are those with seven views, which are also the ones to refresh. So without the
# other quarter's four lines each, the report is the same.
"$PROGRAM" report logs --period 1h --top $((pages / 4)) > top
sed "$((pages + 6)),$((pages * 2 + 5))d" report > expected
sed "$((pages + 6)),$((pages + 7))d" top | cmp - expected
expect_equal "hourly pages not shown" "$(sed -n "$((pages + 7))p" top | tr -d ,)" \
  "Not shown: $((pages / 4)) more pages with about $((pages / 2)) ($((pages / 4)) to $((pages / 4 * 3))) affected views"
"$PROGRAM" report logs --period 1h --top 1000000000 | cmp - report

"$PROGRAM" report logs --top 1 > top
expect_equal "pages not shown" "$(grep '^Not shown' top | sed -E 's/,([0-9]{3})/\1/g')" \
  "Not shown: $((pages / 2 - 1)) more pages, with $((affected - 7)) affected views"
expect_equal "commas" "$(grep '^Not shown' top | grep -cE '[0-9]{4}')" 0

"$PROGRAM" renderings logs > listing
expect_equal "faulty renderings" "$(grep -c ',Core,2,faulty,' listing)" $((pages / 2))

# If Core is never mended, no refresh helps. This time the whole report is compared, in which the
# even pages all have seven views, and so go by title.
sed '/clean/d' logs/revisions.csv > unmended && mv unmended logs/revisions.csv
awk -v pages="$pages" 'BEGIN { for (i = 0; i < pages; i += 2) print i }' | LC_ALL=C sort | awk '
  BEGIN { for (i = 1; i <= 20; i++) layers = layers " > Layer " i }
  {
    first = "Box " $1 % 100; second = "Box " ($1 + 1) % 100
    cause[NR] = "Page " $1 " > " (first < second ? first : second) layers " > Core, revision 2"
    print "\nPage " $1 ": 7 affected views"
    print "  Broken since 2026-03-01T11:00:00Z (6h 30m so far), 7 views"
    print "    2026-03-01T11:00:00Z  " cause[NR]
  }
  END {
    print "\nRefresh once these faults are mended:"
    for (i = 1; i <= NR; i++) print "  " cause[i]
  }' > expected
"$PROGRAM" report logs > report
sed 1,5d report | cmp - expected

# One page is broken in every other second of a day, and each of a million rows touches all 43,200
# spells. Going through the spells for each row would take minutes.
mkdir flapping
awk 'BEGIN {
  revisions = "flapping/revisions.csv"; renderings = "flapping/renderings.csv"
  views = "flapping/views.csv"
  print "time,page,change,template" > "flapping/inclusions.csv"
  print "time,template,revision,status" > revisions
  print "time,page" > renderings
  print "time,page,count" > views
  for (i = 0; i < 86400; i++) {
    row = sprintf("2026-03-01T%02d:%02d:%02dZ,Main", i / 3600, i / 60 % 60, i % 60)
    print row (i % 2 ? ",good,clean" : ",bad,faulty") > revisions
    print row > renderings
  }
  for (i = 0; i < 1000000; i++) print "2026-03-01T00:00:00Z,Main,864" > views
}'
timeout 30 "$PROGRAM" report flapping --period 1d > report
expect_equal "flapping page" "$(grep '^Main' report)" \
  "Main: about 432,000,000 (0 to 864,000,000) affected views"
expect_equal "flapping spells" "$(grep -c '(1s), about 10,000 (0 to 864,000,000) views$' report)" 43200

# A report that can't be written isn't passed off as whole.
if [ -w /dev/full ]; then
  code=0
  "$PROGRAM" report logs > /dev/full 2> error || code=$?
  expect_equal "exit code on a full disk" "$code" 2
fi
