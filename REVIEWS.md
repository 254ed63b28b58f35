# Reviews

## 2027-01-08, at 1f8bb5d
Two bugs, both in reading the grid. No wrong number was found in the simulation, the draft or the
rota. Run the commands below after `stet build`.

### Bugs
**1. A name with a dotless "ı" doesn't match its own capitals, so an exempt area can lose power.**

    sed 's/"Hospital Hill",/& "feeder": "Kadıköy",/; s/"Old Town",/& "feeder": "KADIKÖY",/' \
      examples/winter.json | tmp/main

- Right: Old Town is never drafted. "KADIKÖY" is "Kadıköy" in capitals, and NOTES.md says that names
  can't differ only in case. So they're one feeder, and the exempt Hospital Hill is on it.
- Seen: Old Town is drafted for 4 hours, from Tue 17:00, with no warning, and it's in the rota too.
  Its breaker would cut the hospital, which is shown with 0 dark hours. With "Harbor" and "HARBOR",
  Old Town is rightly left out.
- Likewise, an exempt area named "Kadıköy" can be entered again as "KADIKÖY". That should be refused,
  but it's drafted. The feeders "İzmir" and "izmir" are kept apart too, though only Turkish and
  related alphabets pair those letters.

**2. A repeated name panics if its list's key is written with a JSON escape.** Few files would be.

    sed 's/"areas"/"\\u0061reas"/; s/Docks/Lakeside/' examples/winter.json | tmp/main

- Right: exit 1, with `"areas": two have the same name, areas[4] and areas[7]`, as without the
  escape. It's valid JSON, and without the repeat it gives the usual plan.
- Seen: exit 101, with `Panic at src/grid.stet:111 "it was read"`.

### For the owner to decide
These work as README.md or NOTES.md says, but could hurt. Each was tried on the winter example.
1. **A mistyped feeder silently becomes another feeder.** With Hospital Hill on "North 1" and Old
   Town on "North1", Old Town is drafted for 4 hours, which would cut the hospital. So it is with a
   dash for a hyphen, a curly apostrophe, or a Cyrillic "о". Feeders aren't printed, so the plan gives
   no sign. Should it say which areas it joined?
2. **An exempt area's feeder is left out without a word** (the open question in NOTES.md). With Old
   Town and Docks on the hospital's, the rota can shed 680 MW and not 920, and level 3 has 70 MW
   `NOT COVERED`. Old Town has the fewest dark hours, is never drafted, and has no mark to say why.
3. **An area that's far ahead in dark hours still goes dark with its feeder.** Given 40 hours and Old
   Town's feeder, Lakeside gets 3 more, as many as anyone. No other area ends above 4.
4. **The rota has nothing for a cut that's less likely than `--min-chance`.** It leaves out 147 hours
   that had a simulated cut. With `--min-chance 60`, `--by-level` prints no rota and nothing on what
   lies beyond it, though 44.67% of weeks have a cut.

These were tried again, and are as the owner settled them in the ticket on the peak: the draft plans
for the mean cut, the reservoirs' order can change the rule, an area that's far behind is in every
cut, the reserve is held on Sunday night, and a look-alike of an exempt area's name can be drafted.

### Tried, with no fault found
- Whole plans for 4,000 random grids with feeders, as a draft and as a rota, against a separate
  model that took only each week's generation from `--show-week`. They had ties, exempt areas on
  feeders, empty lists, night peaks, quoted names, and sizes from 5 MW to the limit, including both
  sides of 65,535.
- Each hour's chance of a cut against the exact odds, for 12 fleets over a million weeks, with rates
  from 1e-38 to 1. The rota's chances matched the draft's.
- Every efficiency, each with 2,000 pump sizes. Some 30 pairs of spellings, and 17 odd values, each
  as a feeder and as a name. Repeated fields, 10,000 damaged files, and options out of range.
- A grid that's cut short, given twice, inside another, behind a link, in a pipe, or replaced during
  the run. A plan piped back in, a full disk, and one core against four.
- 100,000 areas on one feeder, in pairs and alone, 100,000 generators for 10,000 weeks, 10,000 rules
  and 10,000 levels, each in under 3 s. A billion weeks with `--by-level` took 123 s.
