// The Feeders table, and the draft and the rota for areas that share feeders.
import server/scenarios
import ../grid { Area }
import ../main { with_tool }
import ../names { Name }
import ../samples { grid_with_cuts, unreliable_grid }
import ./printed { plan_after_odds }

test "an area's turn takes its whole feeder, in the draft and the rota" with scenarios {
  var power_grid = grid_with_cuts([10, 20, 30], [(17, 10), (18, 3), (19, 25), (20, 10), (42, 50)])
  power_grid.areas = [
    power_grid.areas[0],
    Area { name: "Docks", mw: 10, dark_hours: 2, feeder: "Harbor" },
    Area { name: "Old Town", mw: 10 },
    Area { name: "Millbrook", mw: 5, feeder: "Harbor" },
    Area { name: "Eastfield", mw: 10, dark_hours: 1 },
    Area { name: "Lakeside", mw: 7, dark_hours: 1, feeder: "Harbor" },
  ]

  with_tool(() => {
    expect plan_after_odds("--weeks 3", power_grid) == """
      Feeders
      Feeder  Can be cut  Areas
      Harbor  yes         Docks, Millbrook, Lakeside

      Draft rotation for the expected cuts
      Hour       Any cut  Expected MW  Shed MW  Areas
      Mon 17:00     100%           10       10  Old Town
      Mon 18:00     100%            3       22  Millbrook, Docks, Lakeside
      Mon 19:00     100%           25       32  Old Town, Millbrook, Docks, Lakeside
      Mon 20:00     100%           10       10  Eastfield
      Tue 18:00     100%           50       42  Old Town, Millbrook, Docks, Lakeside, Eastfield, (8 MW NOT COVERED)

      Dark hours
      Area           Before  Drafted  After
      Hospital Hill       0        0      0  exempt
      Docks               2        3      5
      Old Town            0        3      3
      Millbrook           0        3      3
      Eastfield           1        2      3
      Lakeside            1        3      4

      """

    expect plan_after_odds("--weeks 3 --by-level", power_grid) == """
      Feeders
      Feeder  Can be cut  Areas
      Harbor  yes         Docks, Millbrook, Lakeside

      Rota for each blackout level
      Hour       Level  Reached  Cut MW  Shed MW  Areas added
      Mon 17:00      1     100%      10       10  Old Town
      Mon 18:00      1     100%      10       22  Millbrook, Docks, Lakeside
      Mon 19:00      1     100%      10       10  Old Town
      Mon 19:00      2     100%      20       32  Millbrook, Docks, Lakeside
      Mon 19:00      3     100%      30       32  (no more)
      Mon 20:00      1     100%      10       10  Eastfield
      Tue 18:00      1     100%      10       22  Millbrook, Docks, Lakeside
      Tue 18:00      2     100%      20       22  (no more)
      Tue 18:00      3     100%      30       32  Old Town
      Tue 18:00      4     100%      50       42  Eastfield, (8 MW NOT COVERED)

      Dark hours at each level
      Area           Before  Level 1  Level 2  Level 3  Level 4
      Hospital Hill       0        0        0        0        0  exempt
      Docks               2        4        5        5        5
      Old Town            0        2        2        3        3
      Millbrook           0        2        3        3        3
      Eastfield           1        2        2        2        3
      Lakeside            1        3        4        4        4

      Timetable by area
      Area       From       Until      From level
      Docks      Mon 18:00  Mon 19:00           1
      Docks      Mon 19:00  Mon 20:00           2
      Docks      Tue 18:00  Tue 19:00           1
      Old Town   Mon 17:00  Mon 18:00           1
      Old Town   Mon 19:00  Mon 20:00           1
      Old Town   Tue 18:00  Tue 19:00           3
      Millbrook  Mon 18:00  Mon 19:00           1
      Millbrook  Mon 19:00  Mon 20:00           2
      Millbrook  Tue 18:00  Tue 19:00           1
      Eastfield  Mon 20:00  Mon 21:00           1
      Eastfield  Tue 18:00  Tue 19:00           4
      Lakeside   Mon 18:00  Mon 19:00           1
      Lakeside   Mon 19:00  Mon 20:00           2
      Lakeside   Tue 18:00  Tue 19:00           1

      The rota covers every cut in 0% of weeks, and 8.00 MWh a week lie beyond it.

      """
  })
}

test "feeders take turns in a grid with breakdowns" with scenarios {
  var power_grid = unreliable_grid()
  feeders: List<Name?> = [none, "F1", "F2", none, "F2", "F1"]
  power_grid.areas = List.filled_by(6, at => Area { ..power_grid.areas[at], feeder: feeders[at] })
  with_tool(() => {
    expect plan_after_odds("--weeks 200", power_grid) == """
      Feeders
      Feeder  Can be cut  Areas
      F1      yes         Docks, Lakeside
      F2      yes         Old Town, Eastfield

      Draft rotation for the expected cuts
      Hour       Any cut  Expected MW  Shed MW  Areas
      Wed 16:00   24.50%            4       22  Old Town, Eastfield
      Wed 17:00   30.50%            8       11  Millbrook
      Wed 18:00   50.00%           15       23  Lakeside, Docks
      Wed 19:00   33.50%           12       22  Old Town, Eastfield
      Thu 18:00   39.00%            9       11  Millbrook

      Dark hours
      Area           Before  Drafted  After
      Hospital Hill       0        0      0  exempt
      Docks               1        1      2
      Old Town            0        2      2
      Millbrook           0        2      2
      Eastfield           2        2      4
      Lakeside            0        1      1

      Not drafted: 2 hours whose chance of a cut is under 10%.

      """

    expect plan_after_odds("--weeks 200 --by-level", power_grid) == """
      Feeders
      Feeder  Can be cut  Areas
      F1      yes         Docks, Lakeside
      F2      yes         Old Town, Eastfield

      Rota for each blackout level
      Hour       Level  Reached  Cut MW  Shed MW  Areas added
      Wed 16:00      1   24.50%      10       22  Old Town, Eastfield
      Wed 16:00      2   12.50%      25       33  Millbrook
      Wed 16:00      3    4.00%      75       56  Lakeside, Docks, (19 MW NOT COVERED)
      Wed 17:00      1   30.50%      10       23  Lakeside, Docks
      Wed 17:00      2   24.00%      25       45  Old Town, Eastfield
      Wed 17:00      3    8.50%      85       56  Millbrook, (29 MW NOT COVERED)
      Wed 18:00      1   50.00%      10       11  Millbrook
      Wed 18:00      2   31.50%      25       34  Lakeside, Docks
      Wed 18:00      3   22.50%     105       56  Old Town, Eastfield, (49 MW NOT COVERED)
      Wed 19:00      1   33.50%      10       22  Old Town, Eastfield
      Wed 19:00      2   29.50%      25       33  Millbrook
      Wed 19:00      3   18.00%     105       56  Lakeside, Docks, (49 MW NOT COVERED)
      Thu 18:00      1   39.00%      10       23  Lakeside, Docks
      Thu 18:00      2   28.50%      25       45  Old Town, Eastfield
      Thu 18:00      3   10.50%      65       56  Millbrook, (9 MW NOT COVERED)

      Dark hours at each level
      Area           Before  Level 1  Level 2  Level 3
      Hospital Hill       0        0        0        0  exempt
      Docks               1        3        4        6
      Old Town            0        2        4        5
      Millbrook           0        1        3        5
      Eastfield           2        4        6        7
      Lakeside            0        2        3        5

      Timetable by area
      Area       From       Until      From level
      Docks      Wed 16:00  Wed 17:00           3
      Docks      Wed 17:00  Wed 18:00           1
      Docks      Wed 18:00  Wed 19:00           2
      Docks      Wed 19:00  Wed 20:00           3
      Docks      Thu 18:00  Thu 19:00           1
      Old Town   Wed 16:00  Wed 17:00           1
      Old Town   Wed 17:00  Wed 18:00           2
      Old Town   Wed 18:00  Wed 19:00           3
      Old Town   Wed 19:00  Wed 20:00           1
      Old Town   Thu 18:00  Thu 19:00           2
      Millbrook  Wed 16:00  Wed 17:00           2
      Millbrook  Wed 17:00  Wed 18:00           3
      Millbrook  Wed 18:00  Wed 19:00           1
      Millbrook  Wed 19:00  Wed 20:00           2
      Millbrook  Thu 18:00  Thu 19:00           3
      Eastfield  Wed 16:00  Wed 17:00           1
      Eastfield  Wed 17:00  Wed 18:00           2
      Eastfield  Wed 18:00  Wed 19:00           3
      Eastfield  Wed 19:00  Wed 20:00           1
      Eastfield  Thu 18:00  Thu 19:00           2
      Lakeside   Wed 16:00  Wed 17:00           3
      Lakeside   Wed 17:00  Wed 18:00           1
      Lakeside   Wed 18:00  Wed 19:00           2
      Lakeside   Wed 19:00  Wed 20:00           3
      Lakeside   Thu 18:00  Thu 19:00           1

      The rota covers every cut in 87.00% of weeks, and 3.29 MWh a week lie beyond it.

      Not drafted: 2 hours whose chance of a cut is under 10%.

      """
  })
}

test "an exempt area's feeder stays on, and the plan says what that leaves short" with scenarios {
  var power_grid = grid_with_cuts([10], [(17, 5), (18, 25)])
  power_grid.areas = [
    Area { name: "Docks", mw: 30, feeder: "Harbor" },
    Area { name: "Clinic", mw: 20, exempt: true, feeder: "harbor" },
    Area { name: "Old Town", mw: 10, dark_hours: 4 },
  ]

  with_tool(() => {
    expect plan_after_odds("--weeks 3", power_grid) == """
      Feeders
      Feeder  Can be cut  Areas
      Harbor  never       Docks, Clinic

      Draft rotation for the expected cuts
      Hour       Any cut  Expected MW  Shed MW  Areas
      Mon 17:00     100%            5       10  Old Town
      Mon 18:00     100%           25       10  Old Town, (15 MW NOT COVERED)

      Dark hours
      Area      Before  Drafted  After
      Docks          0        0      0
      Clinic         0        0      0  exempt
      Old Town       4        2      6

      """

    expect plan_after_odds("--weeks 3 --by-level", power_grid) == """
      Feeders
      Feeder  Can be cut  Areas
      Harbor  never       Docks, Clinic

      Rota for each blackout level
      Hour       Level  Reached  Cut MW  Shed MW  Areas added
      Mon 17:00      1     100%      10       10  Old Town
      Mon 18:00      1     100%      10       10  Old Town
      Mon 18:00      2     100%      25       10  (15 MW NOT COVERED)

      Dark hours at each level
      Area      Before  Level 1  Level 2
      Docks          0        0        0
      Clinic         0        0        0  exempt
      Old Town       4        6        6

      Timetable by area
      Area      From       Until      From level
      Old Town  Mon 17:00  Mon 19:00           1

      The rota covers every cut in 0% of weeks, and 15.00 MWh a week lie beyond it.

      """
  })
}

test "feeders are listed even if nothing is drafted" with scenarios {
  var power_grid = grid_with_cuts([10], [])
  power_grid.areas = [
    Area { name: "Hospital Hill", mw: 20, exempt: true, feeder: "Hill" },
    Area { name: "Docks", mw: 10, feeder: "Harbor, West" },
    Area { name: "Old Town", mw: 10, feeder: "HARBOR, WEST" },
  ]

  with_tool(() => {
    expect plan_after_odds(each("--weeks 3", "--weeks 3 --by-level"), power_grid) == """
      Feeders
      Feeder        Can be cut  Areas
      Hill          never       Hospital Hill
      Harbor, West  yes         Docks, Old Town

      No cut is likely enough to draft an area for.

      """
  })
}

test "a feeder may be spelled in two ways, or have an area's name" with scenarios {
  var power_grid = grid_with_cuts([10], [(112, 5), (113, 5), (114, 5), (115, 5), (116, 5)])
  power_grid.areas = [
    Area { name: "Old Town", mw: 10, feeder: "North 1" },
    Area { name: "Millbrook", mw: 10, feeder: "North1" },
    Area { name: "Eastfield", mw: 10, feeder: "Lakeside" },
    Area { name: "Lakeside", mw: 10 },
    Area { name: "Docks, East", mw: 10, feeder: " north  1" },
  ]

  with_tool(() => {
    expect plan_after_odds("--weeks 3", power_grid) == """
      Feeders
      Feeder    Can be cut  Areas
      North 1   yes         Old Town, "Docks, East"
      North1    yes         Millbrook
      Lakeside  yes         Eastfield

      Draft rotation for the expected cuts
      Hour       Any cut  Expected MW  Shed MW  Areas
      Fri 16:00     100%            5       20  Old Town, "Docks, East"
      Fri 17:00     100%            5       10  Millbrook
      Fri 18:00     100%            5       10  Eastfield
      Fri 19:00     100%            5       10  Lakeside
      Fri 20:00     100%            5       20  Old Town, "Docks, East"

      Dark hours
      Area         Before  Drafted  After
      Old Town          0        2      2
      Millbrook         0        1      1
      Eastfield         0        1      1
      Lakeside          0        1      1
      Docks, East       0        2      2

      """
  })
}

test "a Turkish feeder is the same one in capitals" with scenarios {
  var power_grid = grid_with_cuts([10, 20], [(17, 10), (18, 3), (19, 25), (42, 50)])
  power_grid.areas = [
    Area { name: "Hospital Hill", mw: 20, exempt: true, feeder: "Kadıköy" },
    Area { name: "Old Town", mw: 10, feeder: "KADIKÖY" },
    Area { name: "Docks", mw: 10, feeder: "İzmir" },
    Area { name: "Eastfield", mw: 10 },
    Area { name: "Millbrook", mw: 5, feeder: "izmir" },
    Area { name: "Lakeside", mw: 7, dark_hours: 1, feeder: "IZMIR" },
  ]

  with_tool(() => {
    expect plan_after_odds("--weeks 3 --by-level", power_grid) == """
      Feeders
      Feeder   Can be cut  Areas
      Kadıköy  never       Hospital Hill, Old Town
      İzmir    yes         Docks, Millbrook, Lakeside

      Rota for each blackout level
      Hour       Level  Reached  Cut MW  Shed MW  Areas added
      Mon 17:00      1     100%      10       22  Docks, Millbrook, Lakeside
      Mon 18:00      1     100%      10       10  Eastfield
      Mon 19:00      1     100%      10       22  Docks, Millbrook, Lakeside
      Mon 19:00      2     100%      20       22  (no more)
      Mon 19:00      3     100%      25       32  Eastfield
      Tue 18:00      1     100%      10       10  Eastfield
      Tue 18:00      2     100%      20       32  Docks, Millbrook, Lakeside
      Tue 18:00      3     100%      50       32  (18 MW NOT COVERED)

      Dark hours at each level
      Area           Before  Level 1  Level 2  Level 3
      Hospital Hill       0        0        0        0  exempt
      Old Town            0        0        0        0
      Docks               0        2        3        3
      Eastfield           0        2        2        3
      Millbrook           0        2        3        3
      Lakeside            1        3        4        4

      Timetable by area
      Area       From       Until      From level
      Docks      Mon 17:00  Mon 18:00           1
      Docks      Mon 19:00  Mon 20:00           1
      Docks      Tue 18:00  Tue 19:00           2
      Eastfield  Mon 18:00  Mon 19:00           1
      Eastfield  Mon 19:00  Mon 20:00           3
      Eastfield  Tue 18:00  Tue 19:00           1
      Millbrook  Mon 17:00  Mon 18:00           1
      Millbrook  Mon 19:00  Mon 20:00           1
      Millbrook  Tue 18:00  Tue 19:00           2
      Lakeside   Mon 17:00  Mon 18:00           1
      Lakeside   Mon 19:00  Mon 20:00           1
      Lakeside   Tue 18:00  Tue 19:00           2

      The rota covers every cut in 0% of weeks, and 18.00 MWh a week lie beyond it.

      """
  })
}

test "a mistyped feeder shows as a row of its own" with scenarios {
  var power_grid = grid_with_cuts([10, 20], [(17, 10), (18, 3), (19, 25), (42, 50)])
  power_grid.areas = [
    Area { name: "Docks, East", mw: 10, feeder: "North 1" },
    Area { name: "Old Town", mw: 10, feeder: "North1" },
    Area { name: "Eastfield", mw: 10 },
    Area { name: "Hospital Hill", mw: 20, exempt: true, feeder: " north  1" },
    Area { name: "Millbrook", mw: 5, feeder: "Évry" },
    Area { name: "Lakeside", mw: 7, feeder: "EVRY" },
  ]

  with_tool(() => {
    expect plan_after_odds("--weeks 3", power_grid) == """
      Feeders
      Feeder   Can be cut  Areas
      North 1  never       "Docks, East", Hospital Hill
      North1   yes         Old Town
      Évry     yes         Millbrook
      EVRY     yes         Lakeside

      Draft rotation for the expected cuts
      Hour       Any cut  Expected MW  Shed MW  Areas
      Mon 17:00     100%           10       10  Old Town
      Mon 18:00     100%            3       10  Eastfield
      Mon 19:00     100%           25       32  Millbrook, Lakeside, Old Town, Eastfield
      Tue 18:00     100%           50       32  Millbrook, Lakeside, Old Town, Eastfield, (18 MW NOT COVERED)

      Dark hours
      Area           Before  Drafted  After
      Docks, East         0        0      0
      Old Town            0        3      3
      Eastfield           0        3      3
      Hospital Hill       0        0      0  exempt
      Millbrook           0        2      2
      Lakeside            0        2      2

      """
  })
}
