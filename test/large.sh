#!/bin/sh
# Runs the built program on long lists and on the largest numbers, where the answer is known.
set -eu

expect_line() {
  grep -Eq -- "$1" plan || { echo "no line matches: $1"; head -20 plan; exit 1; }
}

# Prints $1 copies of the format $2, with a comma between them. Each gets its number.
items() {
  awk -v count="$1" -v format="$2" \
    'BEGIN { for (i = 1; i <= count; i++) printf (i > 1 ? "," : "") format, i }'
}

# 10,000 generators of 1,000 MW all break after the first hour, and 100 reservoirs give 1,000 MW
# each. So 167 hours are 9,900,000 MW short, which takes 19,800 of the 20,000 areas.
cat > grid.json <<END
{
  "generators": [$(items 10000 '{"name":"G%d","mw":1000,"failure_rate":1,"repair_rate":0}')],
  "reservoirs": [$(items 100 '{"name":"R%d","capacity_mwh":1000000000,"stored_mwh":1000000000,"turbine_mw":1000,"pump_mw":100000,"efficiency_percent":1}')],
  "demand_mw": [$(items 7 "[$(items 24 10000000)]")],
  "peak": {"from": 17, "until": 21},
  "rules": [{"name": "Save", "reserve_percent": 100}, {"name": "Free", "reserve_percent": 0}],
  "levels_mw": [$(items 99 '%d00000')],
  "areas": [{"name": "Hospital", "mw": 9, "exempt": true}, $(items 20000 '{"name":"A%d","mw":500}')]
}
END

"$PROGRAM" grid.json --weeks 20001 --show-week 20001 > plan
expect_line '^Free +0% +1,653,300,000.00 +277,200,000.00 +100% +<- chosen$'
expect_line '^ +99 +9,800,001 to 9,900,000 +100% +100% +167.00$'
expect_line '^Sun 23:00 +100% +9,900,000 +9,900,000 +A'
expect_line '^Sun 23:00 +0 +0 +100,000 +9,900,000 +10,000,000 +0 +999,833,000 '
expect_line '^Hospital +0 +0 +0 +exempt$'

# The 167 * 19,800 dark hours are shared as evenly as they can be.
test "$(grep -Ec '^A[0-9]+ +0 +166 +166$' plan)" = 6600
test "$(grep -Ec '^A[0-9]+ +0 +165 +165$' plan)" = 13400

# Each of the 99 levels that are reached takes 200 more areas. At level 1, that's 167 * 200 hours.
"$PROGRAM" grid.json --weeks 2001 --by-level > plan
test "$(grep -Ec '^... ..:00 +[0-9]+ +100% .* A[0-9]+$' plan)" = $((167 * 99))
expect_line '^Sun 23:00 +99 +100% +9,900,000 +9,900,000 +A'
expect_line '^Hospital( +0){101} +exempt$'
test "$(grep -c Hospital plan)" = 1
test "$(grep -Ec '^A[0-9]+ +0 +2 ' plan)" = 13400
test "$(grep -Ec '^A[0-9]+ +0 +1 ' plan)" = 6600
expect_line '^The rota covers every cut in 100% of weeks, and 0 MWh a week lie beyond it.$'

# Each area's last digit puts it on one of ten feeders of 1,000,000 MW, so every cut takes them all.
sed -E 's/"A[0-9]*([0-9])"/&,"feeder":"F\1"/g' grid.json > feeders.json
"$PROGRAM" feeders.json --weeks 1 > plan
expect_line '^Sun 23:00 +100% +9,900,000 +10,000,000 +A1, A11, A21, .* A19991, A2, A12, '
test "$(grep -Ec '^A[0-9]+ +0 +167 +167$' plan)" = 20000

# With the hospital on one of them, the other nine leave 900,000 MW in each of the 167 hours.
sed 's/"exempt": true/&, "feeder": "f0"/' feeders.json | "$PROGRAM" --weeks 1 --by-level > plan
expect_line '^Sun 23:00 +1 +100% +100,000 +1,000,000 +A'
expect_line '^Sun 23:00 +99 +100% +9,900,000 +9,000,000 +\(900,000 MW NOT COVERED\)$'
expect_line '^f0 +never +Hospital, A10, A20, .* A20000$'
test "$(grep -Ec '^F[1-9] +yes +A' plan)" = 9
test "$(grep -c Hospital plan)" = 2
test "$(grep -Ec '^A[0-9]*0( +0){101}$' plan)" = 2000
expect_line '^The rota covers every cut in 0% of weeks, and 150,300,000.00 MWh a week lie beyond it.$'

# A name that's repeated at the far end of a long list is found.
code=0
sed 's/"A20000"/"hospital"/' grid.json | "$PROGRAM" > plan 2> err || code=$?
test "$code" = 1
test ! -s plan
grep -Fq 'areas[0] and areas[20000]' err
