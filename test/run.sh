#!/bin/sh
# Tests the output and exit codes of the built program, $PROGRAM. It runs in an empty folder.
set -eu

cp "$(dirname "$0")/../examples/winter.json" .

"$PROGRAM" winter.json > plan
grep -q '^6,090 MW of generators' plan

code=0
"$PROGRAM" winter.json > /dev/full 2> err || code=$?
test "$code" = 3
grep -q 'the output is incomplete' err

# The vector instructions, on all cores, have to print what the plain run in src/plain.tests gives
# for these weeks.
"$PROGRAM" winter.json --weeks 1000000 > plan
diff "$(dirname "$0")/winter.plan" plan

# So does the rota, for the default 100,000 weeks.
"$PROGRAM" winter.json --by-level > plan
diff "$(dirname "$0")/winter_by_level.plan" plan
