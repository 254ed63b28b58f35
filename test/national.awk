# Prints a national grid: 150 generators, 4 reservoirs, 21 rules, 8 levels and 400 areas. Its
# evening peak leaves a cut in about 8 hours of an average week.

# Returns a number from `low` to `high`. Every awk gives the same ones.
function between(low, high) {
  state = state * 16807 % 2147483647
  return low + state % (high - low + 1)
}

function comma(at) { return at > 1 ? "," : "" }

BEGIN {
  state = 7
  print "{\"generators\": ["
  for (at = 1; at <= 150; at++) {
    mw = 60 + int(840 * between(0, 100) ^ 2 / 10500)
    failure = between(5, 80)
    printf "%s{\"name\": \"Unit %d\", \"mw\": %d, ", comma(at), at, mw
    printf "\"failure_rate\": %de-4, \"repair_rate\": %de-3, ", failure, between(5, 60)
    printf "\"broken\": %s}\n", (at % 7 == 3 ? "true" : "false")
  }

  split("27000 21000 10000 2000", capacity)
  split("1000 1300 400 200", power)
  split("74 78 77 71", efficiency)
  print "], \"reservoirs\": ["
  for (at = 1; at <= 4; at++) {
    printf "%s{\"name\": \"Dam %d\", \"capacity_mwh\": %d, ", comma(at), at, capacity[at]
    printf "\"stored_mwh\": %d, \"turbine_mw\": %d, ", capacity[at] * 3 / 4, power[at]
    printf "\"pump_mw\": %d, \"efficiency_percent\": %d}\n", power[at], efficiency[at]
  }

  split("66 64 63 63 65 72 84 91 91 89 88 87 86 86 87 88 92 97 100 99 94 85 76 70", by_hour)
  split("99 100 100 99 97 86 84", by_day)
  print "], \"demand_mw\": ["
  for (day = 1; day <= 7; day++) {
    printf "%s[", comma(day)
    for (at = 1; at <= 24; at++) printf "%s%d", comma(at), 46300 * by_day[day] * by_hour[at] / 10000
    print "]"
  }

  print "], \"peak\": {\"from\": 17, \"until\": 21}, \"rules\": ["
  for (at = 1; at <= 21; at++) {
    printf "%s{\"name\": \"Keep %d%%\", \"reserve_percent\": %d}\n", comma(at), 5 * at - 5, 5 * at - 5
  }

  print "], \"levels_mw\": [500, 1000, 1500, 2000, 3000, 4000, 5000, 6000], \"areas\": ["
  for (at = 1; at <= 400; at++) {
    printf "%s{\"name\": \"Area %d\", \"mw\": %d, ", comma(at), at, between(20, 200)
    printf "\"exempt\": %s, \"dark_hours\": %d}\n", (at % 20 ? "false" : "true"), between(0, 9)
  }

  print "]}"
}
