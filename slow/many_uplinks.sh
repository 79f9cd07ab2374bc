#!/bin/sh
# test/many_uplinks.py with up to 15 of the largest uplinks open. The gate doesn't run this. Run it
# as you would largest.sh.
exec "$(dirname "$0")/../test/many_uplinks.py" 10 15
