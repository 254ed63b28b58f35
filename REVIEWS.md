# Reviews
The bugs and questions below, up to the second review, have since been fixed, or settled in NOTES.md
and README.md.

## 2027-01-08, at 1f8bb5d
Two bugs, both in reading the grid. No wrong number was found in the simulation, the draft or the
rota. Run the commands below after `stet build`.

### Bugs
**1. A name with a dotless "ı" doesn't match its own capitals, so an exempt area can lose power.**

    sed 's/"Hospital Hill",/& "feeder": "Kadıköy",/; s/"Old Town",/& "feeder": "KADIKÖY",/' \
      examples/winter.json | tmp/main

- Right: Old Town is never drafted. "KADIKÖY" is "Kadıköy" in capitals, and NOTES.md says that names
  can't differ only in case. So they're one feeder, and the exempt Hospital Hill is on it.
- Seen: Old Town is drafted for 4 hours, from Tue 17:00, with no warning, and it's in the rota too.
  Its breaker would cut the hospital, which is shown with 0 dark hours. With "Harbor" and "HARBOR",
  Old Town is rightly left out.
- Likewise, an exempt area named "Kadıköy" can be entered again as "KADIKÖY". That should be refused,
  but it's drafted. The feeders "İzmir" and "izmir" are kept apart too, though only Turkish and
  related alphabets pair those letters.

**2. A repeated name panics if its list's key is written with a JSON escape.** Few files would be.

    sed 's/"areas"/"\\u0061reas"/; s/Docks/Lakeside/' examples/winter.json | tmp/main

- Right: exit 1, with `"areas": two have the same name, areas[4] and areas[7]`, as without the
  escape. It's valid JSON, and without the repeat it gives the usual plan.
- Seen: exit 101, with `Panic at src/grid.stet:111 "it was read"`.

### For the owner to decide
These work as README.md or NOTES.md says, but could hurt. Each was tried on the winter example.
1. **A mistyped feeder silently becomes another feeder.** With Hospital Hill on "North 1" and Old
   Town on "North1", Old Town is drafted for 4 hours, which would cut the hospital. So it is with a
   dash for a hyphen, a curly apostrophe, or a Cyrillic "о". Feeders aren't printed, so the plan gives
   no sign. Should it say which areas it joined?
2. **An exempt area's feeder is left out without a word** (the open question in NOTES.md). With Old
   Town and Docks on the hospital's, the rota can shed 680 MW and not 920, and level 3 has 70 MW
   `NOT COVERED`. Old Town has the fewest dark hours, is never drafted, and has no mark to say why.
3. **An area that's far ahead in dark hours still goes dark with its feeder.** Given 40 hours and Old
   Town's feeder, Lakeside gets 3 more, as many as anyone. No other area ends above 4.
4. **The rota has nothing for a cut that's less likely than `--min-chance`.** It leaves out 147 hours
   that had a simulated cut. With `--min-chance 60`, `--by-level` prints no rota and nothing on what
   lies beyond it, though 44.67% of weeks have a cut.

These were tried again, and are as the owner settled them in the ticket on the peak: the draft plans
for the mean cut, the reservoirs' order can change the rule, an area that's far behind is in every
cut, the reserve is held on Sunday night, and a look-alike of an exempt area's name can be drafted.

### Tried, with no fault found
- Whole plans for 4,000 random grids with feeders, as a draft and as a rota, against a separate
  model that took only each week's generation from `--show-week`. They had ties, exempt areas on
  feeders, empty lists, night peaks, quoted names, and sizes from 5 MW to the limit, including both
  sides of 65,535.
- Each hour's chance of a cut against the exact odds, for 12 fleets over a million weeks, with rates
  from 1e-38 to 1. The rota's chances matched the draft's.
- Every efficiency, each with 2,000 pump sizes. Some 30 pairs of spellings, and 17 odd values, each
  as a feeder and as a name. Repeated fields, 10,000 damaged files, and options out of range.
- A grid that's cut short, given twice, inside another, behind a link, in a pipe, or replaced during
  the run. A plan piped back in, a full disk, and one core against four.
- 100,000 areas on one feeder, in pairs and alone, 100,000 generators for 10,000 weeks, 10,000 rules
  and 10,000 levels, each in under 3 s. A billion weeks with `--by-level` took 123 s.

## 2027-01-08, a second review, at d43bcb1
Two more bugs, both rare. The two above are still open. Run the commands after `stet build`.

### Bugs
**1. With a few seeds, two generators break together in every week, and the forecast is wrong.**

    tmp/main examples/winter.json --seed 90845596 --weeks 20000000

- Right: about 1,952 MWh unserved under the chosen rule, and level 5 in 10.38% of weeks, as the seeds
  on either side give. NOTES.md says that generators break independently, so over that many weeks the
  seed should hardly matter.
- Seen: 2,706.51 MWh, which is 39% too high, and level 5 in 13.54%, with no warning. It's as far off
  with the default `--weeks`. Blackridge 2 and Blackridge 4 have their first breakdown together.
- For an exact answer, give the other generators 0 MW, those two a `repair_rate` of 0, every hour
  600 MW of demand, and no reservoirs. A cut needs both to break, so "Any cut" is (1 - 0.997^167)^2,
  or 15.57%. Seed 1 gives 15.56%. This seed gives 39.44%, the chance for one machine alone.
- It took a search, so a user is unlikely to meet it. For 16 generators it found 21 such seeds in the
  first 600 million, and this was the worst. For 150 it found 11 in the first 4 million. The first of
  those, 574050, joins `generators[54]` and `generators[89]`, but hardly moves the national plan.

**2. A name that shows nothing is accepted, if it's the Braille blank, U+2800.**

    sed 's/"Old Town"/"\\u2800"/' examples/winter.json | tmp/main
    sed 's/"Old Town"/"Hospital Hill\\u2800"/' examples/winter.json | tmp/main

- Right: exit 1 for both. NOTES.md says that a name has to show something, and that two can't differ
  only in invisible characters. A name of just the Hangul filler, U+3164, is refused.
- Seen: exit 0. The first sheds 90 MW on Tue 17:00 with "Areas" blank. The second drafts what reads
  as the exempt "Hospital Hill" for 4 hours. At the end of a `feeder`, it takes Old Town off the
  hospital's feeder, so Old Town is drafted.

### For the owner to decide
These follow the rules as they're written, but could hurt.
1. **The rota's higher levels can be far from even.** Give the winter example 20 areas of 100 MW with
   no dark hours, and `levels_mw` of 100, 200 and so on to 800. At level 7, seven areas get 7 hours,
   the first gets 1 and the last none, where an even share is 4 or 5. With nine areas of 250 MW and
   the example's own levels, level 4 runs from 4 hours to 8. A row keeps the lower levels' areas,
   which were picked by their own counts. Should a tie at one level go by the hours at the next?
2. **Greek in capitals drops its accents, and is then another name.** With Hospital Hill on the feeder
   "Αθήνα" and Old Town on "ΑΘΗΝΑ", Old Town is drafted for 4 hours, which would cut the hospital. "Évry"
   and "EVRY" are kept apart too, as are "North 1" and the same with a full-width "１". README.md and
   NOTES.md don't say that accents and width count.
3. **One area can get the same hour every day.** With four areas of 100 MW, and a 100 MW cut from 17:00
   to 21:00 each day, the second is dark at 18:00 on all seven.
4. **A 1 MW pump runs but stores nothing,** since each hour's water is rounded down. At 78%, a 2 MW one
   stores 50%. That would matter on a small island's grid.
5. **Nothing can break in Monday's first hour,** which the notes don't say. With 5,790 MW of demand in
   the example's first three hours, their chances of a cut under "Use freely" are 0%, 3.73% and 6.88%.

### Tried, with no fault found
- The figures that depend on a whole week and its water: each rule's unserved MWh, in all and in the
  peak, and the weeks that reach each level. For five grids of 16 to 300 generators, they match a
  separate simulation that rolls its own dice every hour, within sampling error.
- 1,000 seeds in a row have the expected mean and spread, and neighbors aren't correlated. Over 100
  seeds, the chosen rule never changed for any of three grids.
- The plain, `--no-avx512`, `--dev` and release builds print the same plans for 1,442 random grids.
  Those had up to 513 generators, some that break or are mended every hour, and counts of machines,
  weeks and megawatts on both sides of the lanes' sizes.
- Every letter of Unicode 14 against its other cases and its decomposed form, and 20,000 runs of
  accents. Only the "ı" above isn't matched.
- A byte-order mark, CRLF, UTF-16 and Latin-1. Numbers such as `900.0`, `9e2` and `-0`, days of 23 and
  25 hours, each field left out, and a repeated name followed by each of 12 other mistakes. Odd forms
  of the options, a file name that isn't UTF-8, and closed input and output.
- 20,000 areas with 100 levels that are all reached in every hour took 5 s. With 101 rules and scarce
  water, 100 reservoirs took 3 s, and 1,000 took 69 s.
