#!/bin/sh
# Plans 200,001 weeks of a national grid. national.plan was printed before the program was tuned,
# when it ran every rule through every hour. The areas' totals are left off its end.
set -eu

here=$(dirname "$0")
awk -f "$here/national.awk" > grid.json

# Cores take blocks of weeks as they come free, which mustn't change the plan.
for cores in 1 3 8; do
  STET_CORES=$cores "$PROGRAM" grid.json --weeks 200001 > plan
  sed '/^Dark hours/,$d' plan | diff "$here/national.plan" -
done

# A reservoir that's too large for 16 bits moves the run to 32-bit lanes. This one can't be used, so
# the plan has to be the same.
idle='{"name": "Idle", "capacity_mwh": 65536, "stored_mwh": 0, "turbine_mw": 0, "pump_mw": 0, "efficiency_percent": 100},'
sed "s/\"reservoirs\": \[/&$idle/" grid.json > wide.json
grep -q Idle wide.json
"$PROGRAM" wide.json --weeks 200001 | diff plan -

# The rota comes from a second run, which has to meet the same weeks. So its level 1 is reached in
# just the draft's hours, and as often as they have any cut.
"$PROGRAM" grid.json --weeks 200001 --by-level > rota
awk '$2 ~ /:00$/ { print $1, $2, $3 }' plan > any_cut
test -s any_cut
awk '$2 ~ /:00$/ && $3 == 1 { print $1, $2, $4 }' rota | diff any_cut -
for cores in 1 3 8; do
  STET_CORES=$cores "$PROGRAM" wide.json --weeks 200001 --by-level | diff rota -
done
