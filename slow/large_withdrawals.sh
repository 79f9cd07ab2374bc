#!/bin/sh
# test/large_withdrawals.py at sizes that are far too large to work on all at once. The gate doesn't
# run this. Run it as you would largest.sh. The last scene needs a `temp_file_limit` of over 256 MB.
set -e
for scene in "late 800" "halves 16" "drawn 24" "oversized 60"; do
  psql -qX -c "drop owned by current_user" "$DATABASE_URL"
  "$(dirname "$0")/../test/large_withdrawals.py" $scene
done
