# What the scripts share. It has no #! line, so it isn't run as a test.
pages=${PAGES:-100000}

expect_equal() {
  [ "$2" = "$3" ] || { echo "$1: expected '$3', but got '$2'"; exit 1; }
}

# Writes the folder `logs`. Every page includes two of 100 boxes, and every box reaches Core through
# a chain of 20 templates. Core is faulty from 10:00: until 12:00 if the argument is `mended`, and
# for good if it's `unmended`. All pages are rendered at 09:00, the even ones again at 11:00, and
# every fourth once more at 13:00. Each is viewed once an hour, from 08:30 to 17:30.
write_large_logs() {
  mkdir logs
  {
    echo time,template,revision,status
    [ "$1" = unmended ] || echo 2026-03-01T12:00:00Z,Core,3,clean
    echo 2026-03-01T10:00:00Z,Core,2,faulty
  } > logs/revisions.csv
  awk -v pages="$pages" 'BEGIN {
    day = "2026-03-01T"; added = day "00:00:00Z,"
    inclusions = "logs/inclusions.csv"; renderings = "logs/renderings.csv"; views = "logs/views.csv"
    print "time,page,change,template" > inclusions
    print "time,page" > renderings
    print "time,page" > views
    for (i = 0; i < 100; i++) print added "Box " i ",add,Layer 1" > inclusions
    for (i = 1; i <= 20; i++) print added "Layer " i ",add," (i < 20 ? "Layer " (i + 1) : "Core") > inclusions
    for (i = 0; i < pages; i++) {
      print added "Page " i ",add,Box " i % 100 > inclusions
      print added "Page " i ",add,Box " (i + 1) % 100 > inclusions
      print day "09:00:00Z,Page " i > renderings
      if (i % 2 == 0) print day "11:00:00Z,Page " i > renderings
      if (i % 4 == 0) print day "13:00:00Z,Page " i > renderings
    }
    for (hour = 8; hour < 18; hour++)
      for (i = 0; i < pages; i++) printf "%s%02d:30:00Z,Page %d\n", day, hour, i > views
  }'
}
