#!/bin/sh
# Plans 200,001 weeks of a national grid. national.plan was printed before the program was tuned,
# when it ran every rule through every hour. The areas' totals are left off its end.
set -eu

here=$(dirname "$0")
awk -f "$here/national.awk" > grid.json
"$PROGRAM" grid.json --weeks 200001 > plan
sed '/^Dark hours/,$d' plan | diff "$here/national.plan" -
