# Notes

## Open questions about the spec
1. **Should an unserved MWh count for more in the evening peak?** The spec picks the rule with the
   least unserved demand, so every hour counts the same. But saving water mostly moves cuts out of
   the peak, and doesn't lessen their total, so the smallest reserve usually wins. A reserve can
   win with several reservoirs, by keeping more turbines in water. The report shows each rule's
   peak cuts too, so that a scheduler can see the trade. With only the example's first reservoir,
   "Use freely" wins by 6 MWh, though "Keep a quarter" has 114 MWh less in the peak.
2. **Which cuts are "likely" and "expected"?** We take a cut as likely if its hour has a chance of at
   least 10% (`--min-chance`), and expect that hour's mean cut over all simulated weeks, rounded up.
   The mean includes the weeks with no cut, so a bad week needs more areas than the draft has. In
   the example, over half of the cuts on Wednesday at 18:00 are deeper than the 260 MW drafted, and
   the whole draft meets about a sixth of the unserved demand. It could plan for a cut's mean depth
   when there is one, which would draft more areas.
3. **Is there a limit on how long one area stays dark?** The spec gives none. An area that starts
   far behind in dark hours is in every cut until it has caught up. In the example, an area at 0
   hours when the others have 40 is in all 13 cuts, for up to five hours in a row.
4. **Should the order of the reservoirs matter?** They're used in the order listed, which can change
   the chosen rule. With the example's two swapped, "Use freely" wins, and leaves 1,748 MWh unserved
   where the best was 1,930. The program could look for the best order itself.
5. **Should the reserve be held after Sunday's peak?** It is, as if Monday's peak were to come, but
   water that's left at the end has no value. So a shortage late on Sunday counts against a reserve,
   and can decide the choice. The reserve could be freed then, or the water left could be credited.
6. **Can the peak run past midnight?** It can end at 24:00, and one such as 20:00 to 01:00 is
   refused. It's also the same on every day.
7. **Should names that are spelled with look-alike letters be refused?** They aren't, since a check
   for those would also refuse "Unit I" beside "Unit l". So if an exempt area is entered a second
   time with a Cyrillic "о", that entry can be drafted.

## Rules that must always hold
1. Every hour, supply plus cuts equals demand plus pumping, in whole megawatts.
2. Every simulated week comes out exactly as a plain run of that week would, one hour at a time.
3. A reservoir never goes below empty or above full, and never gives back more than it was given.
4. The chosen rule leaves no more demand unserved than any other, over the same breakdowns.
5. An exempt area is never scheduled.
6. The eligible area with the fewest dark hours goes next.
7. The draft adds areas until an hour's expected cut is covered, or says how much it can't cover.

## Other rules
- Reservoirs are drawn on, and refilled, in the order that they're listed.
- Pumps run only on generation that demand doesn't need, so never during a cut or on other water.
- Water is counted in whole MWh. What an hour's pumping stores is rounded down, and a reserve up.
- A reservoir that's nearly full takes the least whole MW that fills it.
- The reserve is also held after Sunday's peak, and water that's left at the end has no value.
- Of rules that tie, the one with less unserved in the peak wins, and then the one listed first.
- Of areas that tie, the one listed first goes next.
- An area is cut whole and for a whole hour, so the draft can shed more than the expected cut.
- In an hour's list of areas, a name is quoted, as in JSON, if it has a comma or begins with `"` or
  `(`.
- Generators break independently. Adding one at the end of the list leaves the others' luck alone.
- Two names in one list can't differ only in case, in the spaces around them, in the kind or number
  of spaces between their words, or in invisible characters. A name has to show something.
- Every day has 24 hours, even in a week when the clocks change.
