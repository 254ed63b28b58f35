# Notes

## Rules that must always hold
1. Every hour, supply plus cuts equals demand plus pumping, in whole megawatts.
2. Every simulated week comes out exactly as a plain run of that week would, one hour at a time.
3. A reservoir never goes below empty or above full, and never gives back more than it was given.
4. The chosen rule leaves no more demand unserved than any other, over the same breakdowns.
5. An exempt area is never scheduled, in the draft or at any level of the rota.
6. The eligible area with the fewest dark hours goes next. In the rota, those are its dark hours at
   the row's level. An area is eligible unless it, or another on its feeder, is exempt. The rest of
   its feeder goes with it, whatever their dark hours. A tie in the rota goes to the area with fewer
   at the next level up, and so on through the last level, reached or not. Any tie that's left, or
   one in the draft, goes to the area listed first.
7. The draft adds areas, a whole feeder at a time, until an hour's expected cut is covered, or says
   how much it can't cover.
8. Reserved water is used only in the peak, and in the peak nobody is cut while a turbine could give
   more, on either side of midnight.
9. A range that a refusal gives is that field's own range.
10. In the rota, raising the level never gives an area its power back in that hour, and each row
    covers its cut or says exactly how much it can't.
11. The timetable says just what the rota does.
12. In every hour, and at every level, a feeder's areas are either all dark or all have power.
13. "Shed MW" and the dark hours count each area that goes dark, exactly once.
14. The Feeders table groups areas just as the plan switches them, and no area in a `never` row is
    scheduled.
15. Generators break independently, apart from the weak ties that README.md gives as a limit. In a
    week where a seed would give two of them the same dice, or nearly, the one listed later draws
    again.
16. A seed's breakdowns stay the same from one version to the next, so that old plans can be rerun.

## Other rules
- The peak is the same on every day. If `until` is below `from`, it's each day's hours from `from`
  on and its hours before `until`. If they're equal, the grid is refused.
- An unserved MWh counts the same in every hour. Those in the peak only break a tie between rules.
- Reservoirs are drawn on, and refilled, in the order that the scheduler lists them, even if another
  order would leave less unserved.
- Pumps run only on generation that demand doesn't need, so never during a cut or on other water.
- Water is counted in whole MWh. What an hour's pumping stores is rounded down, and a reserve up.
- A reservoir that's nearly full takes the least whole MW that fills it.
- The reserve is also held after Sunday's peak, since Monday follows. Water that's left at the end
  has no value.
- Of rules that tie, the one with less unserved in the peak wins, and then the one listed first.
- A cut is likely if its hour's chance is at least `--min-chance`. Its expected depth is the mean
  over all simulated weeks, including those with no cut, rounded up.
- There's no limit on an area's dark hours in a row. One that starts far behind is in every cut
  until it has caught up.
- An area that shares a feeder goes dark on the others' turns too, so it can stay ahead of the rest
  in dark hours for good.
- A feeder with an exempt area is never switched, and the grid isn't refused.
- An area is cut whole and for a whole hour, so the draft can shed more than the expected cut.
- In an hour's list of areas, a name is quoted, as in JSON, if it has a comma or begins with `"` or
  `(`. A name that has a column to itself, as in the timetable, is never quoted.
- Each level of the rota keeps its own count. An area's dark hours at a level are those that were
  entered, plus the earlier hours in which the rota has it at that level or a lower one. So an hour
  also counts at the levels above its last row.
- A row of the rota is sized on its level's limit, even if no week's cut in that hour was that deep.
  So it can say `NOT COVERED` though nothing lies beyond the rota.
- A stretch in the timetable ends where the area's level changes. It runs across midnight, but not
  from Sunday to Monday. One that ends at midnight is until the next day's `00:00`, or `Sun 24:00`.
- If no area is in the rota, there's no timetable. If the draft would have no hours, `--by-level`
  changes nothing.
- Adding a generator at the end of the list leaves the others' breakdowns alone.
- Generators are as entered in Monday's first hour, and can first break or be mended for 01:00.
- Two names in one list can't differ only in case, in the spaces around them, in the kind or number
  of spaces between their words, or in invisible characters. A name has to show something.
- Wherever names are matched, "I", "i", "İ" and "ı" are one letter. So a combining dot straight
  above any of them is ignored, though any other accent counts.
- Invisible characters are just those that Unicode calls default ignorable, so the Braille blank,
  U+2800, is an ordinary character.
- A `feeder` of `null` is refused, as a `name` of `null` is. An area with none leaves the field out.
- A repeated name is refused with two places, counted from 0: the first entry that repeats an
  earlier one, and that earlier one.
- Accents, punctuation, full-width forms and look-alike letters from another alphabet make a
  different name.
- A number of 19 digits or more may be refused with just "is out of range".
- Every day has 24 hours, even in a week when the clocks change.
