# Notes

## Rules that must always hold
1. Every hour, supply plus cuts equals demand plus pumping, in whole megawatts.
2. Every simulated week comes out exactly as a plain run of that week would, one hour at a time.
3. A reservoir never goes below empty or above full, and never gives back more than it was given.
4. Reserved water is used only in the peak, and in the peak nobody is cut while a turbine could give
   more, on either side of midnight.
5. The chosen rule leaves no more demand unserved than any other, over the same breakdowns.
6. Generators break independently, apart from the weak ties that README.md gives as a limit. In a
   week where a seed would give two of them the same dice, or nearly, the one listed later draws
   again.
7. A seed's breakdowns stay the same from one version to the next, so that old plans can be rerun.
8. Only eligible areas are scheduled, in the draft or at any level of the rota. An area is eligible
   unless it, or another on its feeder, is exempt. A feeder's areas are always all dark or all have
   power. The Feeders table groups them just so, and no area in a `never` row is scheduled.
9. The eligible area with the fewest dark hours goes next, and the rest of its feeder goes with it,
   whatever their dark hours. In the rota, the hours are those at the row's level, and a tie goes to
   the area with fewer at the next level up, and so on through the last level, reached or not. Any
   tie that's left, or one in the draft, goes to the area listed first.
10. Each hour of the draft, and each row of the rota, adds areas until its cut is covered, or says
    exactly how much it can't cover. "Shed MW" and the dark hours count each dark area exactly once.
11. In the rota, raising the level never gives an area its power back in that hour.
12. The timetable says just what the rota does.
13. A range that a refusal gives is that field's own range.

## Other rules
- Pumps run only on generation that demand doesn't need, so never on other water.
- Water is counted in whole MWh, and a reserve is rounded up.
- The reserve is also held after Sunday's peak, since Monday follows. Water that's left at the end
  has no value.
- Every day has 24 hours, even in a week when the clocks change.
- Adding a generator at the end of the list leaves the others' breakdowns alone.
- There's no limit on an area's dark hours in a row. One that starts with far fewer than the rest is
  in every cut until it has as many. One that shares a feeder goes dark on the others' turns too, so
  it can have more than the rest for good.
- In a list of areas, a name is quoted, as in JSON, if it has a comma or begins with `"` or `(`. A
  name that has a column to itself, as in the timetable, is never quoted.
- An area's dark hours at a level of the rota are those that were entered, plus the earlier hours in
  which the rota has it at that level or a lower one. So an hour also counts at the levels above its
  last row.
- A row of the rota is sized on its level's limit, even if no week's cut in that hour was that deep.
  So it can say `NOT COVERED` though nothing lies beyond the rota.
- A stretch in the timetable ends where the area's level changes. It runs across midnight, but not
  from Sunday to Monday. One that ends at midnight is until the next day's `00:00`, or `Sun 24:00`.
- If no area is in the rota, there's no timetable. If the draft would have no hours, `--by-level`
  changes nothing.
- When names are matched, a combining dot straight above any form of i is ignored, though any other
  accent counts. A repeated name is refused with two places, counted from 0: the first entry that
  repeats an earlier one, and that earlier one.
- A number of 19 digits or more may be refused with just "is out of range".
