# Notes

## Open questions about the spec
1. **Should an unserved MWh count for more in the evening peak?** The spec picks the rule with the
   least unserved demand, so every hour counts the same. But saving water mostly moves cuts out of
   the peak, and doesn't lessen their total, so the smallest reserve usually wins. A reserve can
   win with several reservoirs, by keeping more turbines in water. The report shows each rule's
   peak cuts too, so that a scheduler can see the trade.
2. **Which cuts are "likely" and "expected"?** We take a cut as likely if its hour has a chance of at
   least 10% (`--min-chance`), and expect that hour's mean cut over all simulated weeks, rounded up.
   The mean includes the weeks with no cut, so a bad week needs more areas than the draft has.
3. **Is there a limit on how long one area stays dark?** The spec gives none. An area that starts
   far behind in dark hours is in every cut until it has caught up.

## Rules that must always hold
1. Every hour, supply plus cuts equals demand plus pumping, in whole megawatts.
2. Every simulated week comes out exactly as a plain run of that week would, one hour at a time.
3. A reservoir never goes below empty or above full, and never gives back more than it was given.
4. The chosen rule leaves no more demand unserved than any other, over the same breakdowns.
5. An exempt area is never scheduled.
6. The eligible area with the fewest dark hours goes next.
7. The draft adds areas until an hour's expected cut is covered, or says how much it can't cover.

## Other rules
- Reservoirs are drawn on, and refilled, in the order that they're listed.
- Pumps run only on generation that demand doesn't need, so never during a cut or on other water.
- Water is counted in whole MWh. What an hour's pumping stores is rounded down, and a reserve up.
- A reservoir that's nearly full takes the least whole MW that fills it.
- The reserve is also held after Sunday's peak, and water that's left at the end has no value.
- Of rules that tie, the one with less unserved in the peak wins, and then the one listed first.
- Of areas that tie, the one listed first goes next.
- An area is cut whole and for a whole hour, so the draft can shed more than the expected cut.
- In an hour's list of areas, a name is quoted, as in JSON, if it has a comma or begins with `"` or
  `(`.
- Generators break independently. Adding one at the end of the list leaves the others' luck alone.
- Two names in one list can't differ only in case, in the spaces around them, in the kind or number
  of spaces between their words, or in invisible characters. A name has to show something.
- Every day has 24 hours, even in a week when the clocks change.
