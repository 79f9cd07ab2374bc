#!/bin/sh
# test/many_uplinks.py with large uplinks that mostly repeat each other, large ones that don't, and
# many small ones. The gate doesn't run this. Run it as you would largest.sh.
set -e
for sizes in "10 2 1000000 15" "32 2 1000000 15" "50 20 50000 60" "1 2 2000 300"; do
  psql -qX -c "drop owned by current_user" "$DATABASE_URL"
  "$(dirname "$0")/../test/many_uplinks.py" $sizes
done
