#!/bin/sh
# Runs a million weeks under seeds that give two generators the same key for their first spells.
set -eu

# The seeds on either side leave about 1,950 MWh unserved.
"$PROGRAM" "$(dirname "$0")/../examples/winter.json" --weeks 1000000 --seed 90845596 > plan
grep -E '% +1,9[2-7][0-9]\... .* <- chosen$' plan || { grep chosen plan; exit 1; }

# Prints a grid that's short only if generators $1 and $2 both break, which is one week in billions.
pair_grid() {
  awk -v one="$1" -v other="$2" 'BEGIN {
    print "{\"generators\": ["
    for (at = 0; at <= other; at++) {
      is_used = (at == one || at == other)
      printf "%s{\"name\": \"Unit %d\", \"mw\": %d, ", (at ? "," : ""), at, 100 * is_used
      printf "\"failure_rate\": %de-7, \"repair_rate\": 0}\n", is_used
    }

    printf "], \"demand_mw\": [[100"
    for (hour = 1; hour < 168; hour++) printf "%s100", (hour % 24 ? "," : "], [")
  }'
  cat <<END
]],
"reservoirs": [], "peak": {"from": 17, "until": 21}, "levels_mw": [100],
"rules": [{"name": "Use freely", "reserve_percent": 0}], "areas": [{"name": "Old Town", "mw": 100}]}
END
}

cat > no_cuts <<END
200 MW of generators and 0 MWh of water, for demand of up to 100 MW.

Reserve rules, on average over 1,000,000 simulated weeks
Rule        Reserve  Unserved MWh  In the peak  Any cut
Use freely       0%             0            0       0%  <- chosen

Odds of each blackout level under Use freely
Level  Cut in MW    Week's worst  Reached  Hours a week
    0  none                 100%     100%        168.00
    1  1 to 100               0%       0%             0
    2  101 or more            0%       0%             0

No cut is likely enough to draft an area for.
END

pair_grid 2 4 | "$PROGRAM" --weeks 1000000 --seed 90845596 | diff no_cuts -
pair_grid 54 89 | "$PROGRAM" --weeks 1000000 --seed 574050 | diff no_cuts -
