#!/bin/sh
# Times the built program on a template with a long history, and without it. PAGES sets the size.
set -eu
pages=${PAGES:-100000}

# Every page includes Today, which has had a subpage for each of 7,300 days. Without the history, it
# only ever had the last. Each page is rendered four times, after the last swap or over all the days.
write_logs() {
  mkdir "$1"
  awk -v folder="$1" -v has_history="$2" -v is_spread="$3" -v pages="$pages" '
    function at(day, hour) {
      return sprintf("%d-%02d-%02dT%02d:00:00Z", 2000 + day / 336, 1 + day / 28 % 12, 1 + day % 28, hour)
    }
    BEGIN {
      revisions = folder "/revisions.csv"; inclusions = folder "/inclusions.csv"
      renderings = folder "/renderings.csv"
      print "time,page" > (folder "/views.csv")
      print "time,template,revision,status\n" at(7299, 4) ",Today/7299,1,faulty" > revisions
      print "time,page,change,template" > inclusions
      print "time,page" > renderings
      for (day = 0; has_history && day < 7299; day++) {
        print at(day, 0) ",Today,add,Today/" day > inclusions
        print at(day + 1, 0) ",Today,remove,Today/" day > inclusions
      }
      print at(has_history ? 7299 : 0, 0) ",Today,add,Today/7299" > inclusions
      for (i = 0; i < pages; i++) {
        print at(0, 0) ",Page " i ",add,Today" > inclusions
        for (n = 0; n < 4; n++) {
          day = is_spread ? (i * 4 + n) * 4517 % 7300 : 7299
          print at(day, n + (i % 1000 == 0)) ",Page " i > renderings
        }
      }
    }'
}

# Prints the milliseconds of the quickest of three runs, and leaves the output in FOLDER/output.
quickest() {
  folder=$1; shift
  for _ in 1 2 3; do
    start=$(date +%s%N)
    "$PROGRAM" "$@" "$folder" > "$folder/output" 2> "$folder/errors" || touch failed
    echo $((($(date +%s%N) - start) / 1000000))
  done | sort -n | head -n 1
}

# The extra 200 ms are for reading the history, and for a busy machine.
expect_about_as_quick() {
  with=$(quickest with "$@")
  without=$(quickest without "$@")
  [ ! -e failed ] || { echo "$*: the program failed"; exit 1; }
  [ "$with" -le $((without * 2 + 200)) ] ||
    { echo "$*: $with ms with the history, and $without ms without it"; exit 1; }
}

for is_spread in 0 1; do
  write_logs with 1 $is_spread
  write_logs without 0 $is_spread
  expect_about_as_quick report --top 100
  cmp with/output without/output
  expect_about_as_quick renderings
  [ "$(wc -l < with/output)" -eq $((pages * 12 + 1)) ]
  [ $is_spread = 1 ] || cmp with/output without/output
  rm -r with without
done
