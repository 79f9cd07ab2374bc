#!/bin/sh
# test/largest.py with three of the largest products, which fill a resend list of 1,000,000 runs.
# The gate doesn't run this. Run it in a scratch folder, with the built program's path in PROGRAM, a
# free port in PORT and an empty database in DATABASE_URL.
exec "$(dirname "$0")/../test/largest.py" 3
