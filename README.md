# shortfall

`shortfall` is a command for the people who schedule rolling blackouts. When generators break down,
there may not be enough power for everyone. Water that was pumped uphill earlier can fill some of
the gap, but water that's used at noon is gone by the evening. Whatever is still missing has to be
saved by switching off some areas.

The command simulates the coming week many times, with different breakdowns each time. It then
decides how much water to save for the busiest hours, tells you how deep the blackouts are likely to
be, and shares them fairly among your areas.

## The words that it uses
- The **grid** is your description of the power system, and the **plan** is what the command prints.
  Power is in megawatts (MW), and energy is in megawatt-hours (MWh).
- A **reservoir** stores water. Its turbine turns the water into power, and its pump refills it when
  there's power to spare.
- The **peak** is the part of each day that you want to save water for.
- A **reserve rule** says what share of every reservoir may only be used in the peak. You list the
  candidates, and the command chooses one.
- A **cut** is the demand that can't be met in one hour, in MW. A week's cuts add up to its
  **unserved** demand, in MWh.
- A **blackout level** is a range of cuts that you choose, such as 1 to 250 MW. Level 0 is no cut.
- An **area** is a place whose power can be switched off, unless it's **exempt**, as a hospital is.
  Its **dark hours** are the hours that it has spent without power.

## Make your first plan
Run these commands in this folder. They build the program, and plan an example winter week.

    stet build -o tmp/shortfall
    tmp/shortfall examples/winter.json

The plan begins like this:

    6,090 MW of generators and 3,200 MWh of water, for demand of up to 5,700 MW.

    Reserve rules, on average over 100,000 simulated weeks
    Rule            Reserve  Unserved MWh  In the peak  Any cut
    Use freely           0%      1,954.11     1,323.75   44.63%
    Keep a quarter      25%      1,930.15     1,172.50   44.67%  <- chosen
    Keep half           50%      1,970.34     1,031.22   44.85%
    Peak only          100%      2,597.05       744.60   56.85%

    Odds of each blackout level under Keep a quarter
    Level  Cut in MW      Week's worst  Reached  Hours a week
        0  none                 55.33%     100%        163.83
        1  1 to 250             13.34%   44.67%          1.57
        2  251 to 500            8.23%   31.33%          1.08
        3  501 to 750            6.46%   23.10%          0.68
        4  751 to 1,000          6.22%   16.64%          0.42
        5  1,001 or more        10.42%   10.42%          0.42

    Draft rotation for the expected cuts
    Hour       Any cut  Expected MW  Shed MW  Areas
    Tue 17:00   11.63%           40       90  Old Town
    Tue 18:00   19.97%           96      110  Millbrook
    Tue 19:00   14.40%           92      200  Old Town, Millbrook
    ...

The first table compares the reserve rules over the same simulated weeks. The one that leaves the
least demand unserved is chosen. An unserved MWh counts the same in every hour, and those in the
peak only break a tie. "Any cut" is the chance that the week has a cut at all.

The second table gives the odds under the chosen rule. "Week's worst" is the chance that the week's
deepest cut is at that level, and "Reached" is the chance that it's at least that deep.

The third table is the **draft**, which says who goes dark in each hour that's likely to have a cut.
"Expected MW" is that hour's mean cut, and "Shed MW" is the power that its areas save. The area with
the fewest dark hours goes next. It's cut whole and for the whole hour, so the draft can shed more
than it needs to. If all of the areas that may be cut aren't enough, the hour says how many MW are
`NOT COVERED`. The plan goes on to list each area's dark hours, before and after the draft.

**A real cut is often deeper than the draft's.** The mean includes the simulated weeks with no cut
in that hour, so a bad week needs more areas than the draft has. To plan for those weeks too, ask
for [a rota for each level](#a-rota-for-each-level).

## Describe your own grid
A grid is a JSON file, so start with a copy of [examples/winter.json](examples/winter.json). It
needs all seven of these fields, and an unknown field is refused.

| Field | What to write |
|-|-|
| `generators` | Give each one's `name`, `mw`, `failure_rate` and `repair_rate`. A rate is the chance in one hour, so a repair that takes 50 hours on average is 0.02. With `"broken": true`, it starts the week out of service. |
| `reservoirs` | Give each one's `name`, `capacity_mwh`, `stored_mwh` at the start, `turbine_mw`, `pump_mw` and `efficiency_percent`, which is the share of the pump's energy that comes back. Water is measured by the energy that it would make. Reservoirs are used and refilled in the order listed, even if another order would leave less unserved, so the order can change the chosen rule. |
| `demand_mw` | Give seven lists of 24 hours, from Monday at 00:00. |
| `peak` | Every day's peak runs `from` one hour (0 to 23) `until` a different one (0 to 24), which isn't included. A whole day is 0 to 24. If `until` is below `from`, it runs past midnight, so 22 to 2 includes Monday's 00:00 and 01:00, and Sunday's 22:00 and 23:00. |
| `rules` | Give at least one reserve rule, with its `name` and its `reserve_percent` of every reservoir's capacity. |
| `levels_mw` | Give the deepest cut of each blackout level, from level 1. Each is at least 1 MW, and above the last. One more level takes anything deeper. |
| `areas` | Give each one's `name` and the `mw` that cutting it saves. You can add `"exempt": true`, the `dark_hours` that it has already had, and a [`feeder`](#feeders) if it's switched together with other areas. |

All numbers but the rates are whole. Any power, and the generators' total, can be at most
10,000,000 MW. A pump can be at most 100,000 MW, and a reservoir 1,000,000,000 MWh.

### Names
A name has to show something, and two entries of one list can't have the same name. Names match
whatever their case, their invisible characters, the spaces around them, and the kind or number of
spaces between their words.
- "I", "i", "İ" and "ı" count as one letter, so "Kadıköy" is "KADIKÖY", and "Kadiköy" too.
- **Accents, punctuation, full-width forms and look-alike letters from another alphabet make a
  different name.** So "Évry" isn't "EVRY", and if an exempt area is entered a second time with a
  Cyrillic "о", that entry can be drafted.
- Invisible characters are just those that Unicode calls default ignorable. The Braille blank,
  U+2800, is an ordinary character, so a name that has it can look blank, or look like another.

### Feeders
A **feeder** is a line whose areas are all switched by one breaker. Give those areas the same
`feeder`:

    {"name": "Docks", "mw": 150, "feeder": "Harbor"}

- When an area's turn comes, the others on its feeder go dark with it, even if it was enough alone.
  They're listed straight after it in the same row, in the order of `areas`. Each counts toward
  "Shed MW" and gets the dark hour.
- Turns still go by each area's own dark hours. An area with no `feeder`, or alone on its feeder, is
  switched by itself.
- **A feeder with an exempt area on it is accepted, but never switched.** So a cut can be
  `NOT COVERED` while its other areas have power. The tables don't mark them `exempt`. An area is
  **eligible** if neither it nor any other on its feeder is exempt.
- A `feeder` follows the rules for names, so "North 1" and "north 1" are one feeder, and a blank one
  or `null` is refused. Having an area's name doesn't join it to that area.

If any area has a `feeder`, the plan lists the feeders straight after the odds, even if nothing is
drafted. **Check that table for a mistyped feeder,** which gets a row of its own:

    Feeders
    Feeder   Can be cut  Areas
    North 1  never       Hospital Hill
    North1   yes         Old Town

Rows are in the order of their first areas, and spelled as those areas spell them. A row says
`never` just when one of its areas is exempt.

## Options
| Option | What it does |
|-|-|
| `--weeks N` | It simulates N weeks, up to a billion. The default is 100,000. |
| `--seed N` | It chooses another set of breakdowns. The default seed is 1. The same file and options always give the same plan. |
| `--min-chance PERCENT` | It drafts only the hours with at least this chance of a cut. The default is 10. |
| `--by-level` | It says who goes dark at each blackout level, in place of the draft and its dark hours. |
| `--show-week N` | It also lists the Nth simulated week under the chosen rule, hour by hour. |

If you name no file, the command reads the grid from standard input:

    tmp/shortfall --weeks 1000000 --min-chance 20 --show-week 2 < examples/winter.json

It exits with 1 for a mistake in the grid, 2 for a wrong option or a file that can't be read, and 3
if the plan can't be written. If a pipe's reader has left, as `head` does, it ends quietly with 141.

## A rota for each level
The draft plans for one cut in each hour. The **rota** has the same hours, but says who goes dark at
each blackout level, so the control room can declare a level on the day. It comes with a
**timetable**, in which residents can look up their own area.

    tmp/shortfall examples/winter.json --by-level

That prints these tables in place of the draft:

    Rota for each blackout level
    Hour       Level  Reached  Cut MW  Shed MW  Areas added
    Tue 17:00      1   11.63%     250      330  Old Town, Millbrook, Eastfield
    Tue 17:00      2    4.93%     500      620  Westmoor, Docks
    Tue 17:00      3    1.88%     750      840  Sandy Bay, Northgate
    Tue 17:00      4    0.97%   1,000      920  Lakeside, (80 MW NOT COVERED)
    Tue 17:00      5    0.43%   2,650      920  (1,730 MW NOT COVERED)
    ...

    Dark hours at each level
    Area           Before  Level 1  Level 2  Level 3  Level 4  Level 5
    Hospital Hill       0        0        0        0        0        0  exempt
    Waterworks          0        0        0        0        0        0  exempt
    Northgate           3        6        9       13       16       16
    Old Town            0        6       10       13       13       13
    ...

    Timetable by area
    Area       From       Until      From level
    Northgate  Tue 17:00  Tue 19:00           3
    Northgate  Tue 19:00  Tue 20:00           4
    ...

    The rota covers every cut in 75.80% of weeks, and 948.63 MWh a week lie beyond it.

- At a level, **its own row's areas go dark, and so do those of that hour's lower levels.** "Shed MW"
  is their total. A row that needs no other area says `(no more)`.
- An hour has a row for each level that any simulated week reached then. "Reached" is the chance of
  that level or a higher one in that hour.
- "Cut MW" is the level's limit in `levels_mw`. The last level has none, so it takes the hour's
  deepest simulated cut, which tends to grow with `--weeks`.
- Each level keeps its own count of dark hours, as if it were declared in all of the rota's hours.
  The area with the fewest at a row's level goes next. A tie goes to the one with fewer at the next
  level up, and so on through the last level, reached or not, and then to the one listed first.
- In the timetable, an area is dark if the level that's declared is its "From level" or higher.
  "Until" isn't included.
- What lies beyond is the part of a simulated cut above its hour's largest "Shed MW", or all of it
  in an hour that the rota doesn't have. A lower `--min-chance` gives the rota more hours.

## Limits of the simulation
- Generators are as entered in Monday's first hour, and can first break or be mended for 01:00. So
  the plan shows no risk from a new breakdown at Monday 00:00.
- **Generators break independently, except that a seed can weakly tie two of them.** A tie changes
  the chance that both break. The worst that a search has found moves it by 3.5 percentage points,
  and a given pair has a tie of over 1 point in about one seed in 100 million. Very rarely, a seed
  also ties two of one generator's own times to break or be mended.

The strong ties between generators were removed, which changed the plan of a grid with 150
generators for about one seed in 500. The weaker ones stay, so that no more old plans change.
Removing most of them would change 16 times as many plans, and removing every tie would change them
all.

[NOTES.md](NOTES.md) has the finer rules.

## Speed
The program runs many weeks side by side with the processor's vector (SIMD) instructions. Each week
has one **lane** of a vector, which holds a number of 16 or 32 bits.

A million weeks of the example take about 0.35 s on one core and 0.1 s on four, where running them
one at a time takes 22 s. The command below runs two million weeks of a national grid, with 150
generators and 21 rules. It takes about 0.5 s on four cores, in 4.7 MB. Those times are for a
processor with AVX-512. With only AVX2, the national grid takes twice as long.

    awk -f test/national.awk | tmp/shortfall --weeks 2000000

Rules are run as one while their reservoirs hold the same water, so a grid whose reserves often hold
water back takes longer. So does one that needs 32-bit lanes and not 16-bit ones, because a
reservoir, an hour's demand or the generators' total is above 65,535. Some pumps of over 1,400 MW
need them too. With a few seeds in a thousand, the national grid takes up to a sixth longer, to
avoid a strong tie between two generators.

`--by-level` runs the weeks a second time, under the chosen rule alone. Both grids then take about
one and a half times as long, and memory still doesn't grow with `--weeks`.

## What's proved
What's *proved* has been checked by Stet's prover for every possible input. What's *only
tested* has been tried on examples and on generated grids. In short, the use of water, the choice of
rule and the sharing of cuts are proved. Reading the grid, drawing the breakdowns and printing the
plan are only tested. These commands run the proofs and the tests:

    stet prove --thorough
    stet test --thorough --scripts

The proofs start from each week's available generation, whatever it is, and end at the numbers that
the plan is printed from. They cover 16-bit and 32-bit lanes, and runs that finish.

The *model*, in [src/model.stet](src/model.stet), says what a week comes to, one hour and one
reservoir at a time. **The lanes give just what the model does:**
- Each rule's unserved demand, in all and in the peak, its cuts in each hour, and its hours and
  weeks at each blackout level are the model's totals, over the same weeks for every rule. These
  totals are the *forecast*. None of its shortcuts for speed, such as running several rules as one,
  changes them.
- Every hour of a week that `--show-week` lists has the model's flows, and each reservoir's water.
  So it's what the forecast counted, provided that both drew the same breakdowns, which is only
  tested.

**These hold in every hour of the model** ([src/promises.stet](src/promises.stet)), and so of every
simulated week:
- Supply plus cuts equals demand plus pumping, in whole megawatts, and no more is generated than is
  available. Nobody is cut while a generator is idle or a pump runs.
- No reservoir goes below empty or above full, and no turbine or pump runs above its rating.
- Nobody is cut while a turbine could give another MW, from water above the reserve or, in the peak,
  from any water.
- Outside the peak, no release takes a reservoir below its reserve.
- The peak is just the hours from each `from` to the next `until`, on either side of midnight.
- No power is left spare while a pump could take more and its reservoir has room.
- Pumping stores its own reservoir's share of the power, rounded down. It takes no more than the
  least whole MW that would fill it.
- Each reservoir gives back no more than it began with, plus what its own pump took, less losses.

**These are worked out from the totals:**
- The chosen rule has the least unserved demand. A tie goes to the one with less in the peak, and
  then to the one listed first.
- An hour's expected cut is its mean, rounded up, or none if its chance is under `--min-chance`.

**These hold in every hour of the draft, and at every level of the rota,** given the cuts to
cover:
- An exempt area is never scheduled, and nor is any other on its feeder.
- A feeder's areas are all dark or all have power, and no area is listed twice in an hour.
- Of the eligible areas that still have power, the one with the fewest dark hours has the next turn.
  In the rota, a tie goes by each higher level's count in turn. Any tie that's left goes to the one
  listed first. The rest of its feeder comes straight after it, in the order listed, whatever their
  dark hours.
- An area's dark hours are those that were entered, plus one for each hour that it's been dark. That
  holds at each turn and at the week's end. In the rota, each level has its own count.
- Turns are taken until the cut is covered, and no further. Some of it is left uncovered only when
  every eligible area is dark, and that amount is exact.

**The Feeders table** has one row for each named feeder, in the order of their first areas and with
their spelling. A row has just the areas that are switched together, in the order listed. It says
`never` just when one is exempt, and then none of them is scheduled.

Those proofs take each entry in `areas` as a different area, and take the program's word on which
`feeder` names match. **Matching names is only tested.** If two spellings of one area or one feeder
aren't matched, the plan can cut an exempt area, or list just part of a feeder.

**These also hold with `--by-level`** ([src/by_level.stet](src/by_level.stet)), given the chosen
rule and the expected cuts:
- Each hour's deepest cut, the weeks that reach each level then, and what lies beyond the rota are
  the model's, over as many weeks as were asked for. That those have the forecast's breakdowns is
  only tested.
- An hour with no expected cut has no rows. Any other has one for each level that its deepest cut
  reaches, with the right "Cut MW" and "Shed MW".
- Raising the level never gives an area its power back in that hour.
- The timetable has an area in an hour, at a level, just when the rota adds it there. Its stretches
  are in time order, and no two could be joined.

## What's checked as it runs
A check that fails stops the program, with no plan.
- The forecast's cores together ran as many weeks as were asked for, all of them on this grid. A
  proof can't follow its work from core to core.
- No sum overflows, and no index is out of range. That's proved only for the code that meets one
  hour's demand.

## What's only tested
The tests have a *plain run* ([src/plain.tests](src/plain.tests)), which simulates one week at a
time and shares no code with the lanes or the model.
- Drawing the breakdowns is only tested. Each week's generation matches the plain run's, in 16 or 32
  bits, in any lane and after any other weeks. The plain run uses the same random numbers, so the
  odds of breakdowns and repairs, and their independence, are tested against the exact ones. A
  chance is resolved to about one in eight million. The quick logarithm that times each breakdown is
  checked against the exact one for every random number.
- It's only tested that no seed ties two generators strongly. Where a seed would give them the same
  random numbers in a week, or nearly, the later generator draws others
  ([src/dice.stet](src/dice.stet)). The tests try 16 such seeds.
  [Weaker ties remain.](#limits-of-the-simulation)
- It's only tested that the forecast's weeks are those numbered 1 to N, once each, on any number of
  cores, that the rota's are the same ones, and that the listed week is the Nth of them.
- It's only tested that every grid that's accepted fits in the lanes, and that a run finishes.
- Reading the grid is only tested. That includes which names match, and the ranges and places that a
  refusal gives.
- So are passing the chosen rule and its totals on to the draft or the rota, turning totals into
  percentages and means, and printing the plan, which includes adding up the draft's "Shed MW".

The model is never run, so the tests also compare the lanes with the plain run, both on generated
grids and in the built program's plan for a million weeks. The draft and the rota are compared with
plain ones too, with and without feeders.
