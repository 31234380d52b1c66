#!/bin/sh
# Checks that a large report that can't be written isn't passed off as whole.
set -eu
. "$(dirname "$0")/helpers.sh"

if [ ! -w /dev/full ]; then
  echo "there's no /dev/full to write to" > "$SKIP_FILE"
  exit 0
fi

write_large_logs unmended
code=0
"$PROGRAM" report logs > /dev/full 2> error || code=$?
expect_equal "exit code on a full disk" "$code" 2
