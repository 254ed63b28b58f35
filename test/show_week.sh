#!/bin/sh
# With the real vector instructions, the listed week has to be the one that the forecast counted.
# This grid's forecast runs in 16-bit lanes, grouped and sorted, and its listing in 32-bit ones.
set -eu

awk -f "$(dirname "$0")/national.awk" > grid.json

# Prints a rule's unserved MWh over all of a plan's weeks. Under 100 weeks, the mean's two decimal
# places are enough to give that exactly.
total() {
  tr -d , < "$1" | awk -v rule="$2" -v weeks="$3" \
    '$1 == "Keep" && $2 == rule { printf "%d\n", $4 * weeks + 0.5 }'
}

all_listed=0
for week in 2 3 32 33 64 65 99; do
  "$PROGRAM" grid.json --weeks $((week - 1)) > before
  "$PROGRAM" grid.json --weeks "$week" --show-week "$week" > after
  rule=$(awk '/<- chosen$/ { print $2 }' after)
  listed=$(sed '1,/^Simulated week/d' after | tr -d , | awk 'NR > 1 { cut += $6 } END { print cut }')
  counted=$(($(total after "$rule" "$week") - $(total before "$rule" $((week - 1)))))
  test "$listed" = "$counted" || { echo "week $week: $listed MWh listed, $counted counted"; exit 1; }
  all_listed=$((all_listed + listed))
done

test "$all_listed" -gt 0
