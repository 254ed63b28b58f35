6,090 MW of generators and 3,200 MWh of water, for demand of up to 5,700 MW.

Reserve rules, on average over 100,000 simulated weeks
Rule            Reserve  Unserved MWh  In the peak  Any cut
Use freely           0%      1,954.11     1,323.75   44.63%
Keep a quarter      25%      1,930.15     1,172.50   44.67%  <- chosen
Keep half           50%      1,970.34     1,031.22   44.85%
Peak only          100%      2,597.05       744.60   56.85%

Odds of each blackout level under Keep a quarter
Level  Cut in MW      Week's worst  Reached  Hours a week
    0  none                 55.33%     100%        163.83
    1  1 to 250             13.34%   44.67%          1.57
    2  251 to 500            8.23%   31.33%          1.08
    3  501 to 750            6.46%   23.10%          0.68
    4  751 to 1,000          6.22%   16.64%          0.42
    5  1,001 or more        10.42%   10.42%          0.42

Rota for each blackout level
Hour       Level  Reached  Cut MW  Shed MW  Areas added
Tue 17:00      1   11.63%     250      330  Old Town, Millbrook, Eastfield
Tue 17:00      2    4.93%     500      620  Westmoor, Docks
Tue 17:00      3    1.88%     750      840  Sandy Bay, Northgate
Tue 17:00      4    0.97%   1,000      920  Lakeside, (80 MW NOT COVERED)
Tue 17:00      5    0.43%   2,650      920  (1,730 MW NOT COVERED)
Tue 18:00      1   19.97%     250      340  Old Town, Millbrook, Westmoor
Tue 18:00      2   12.12%     500      570  Eastfield, Sandy Bay
Tue 18:00      3    8.21%     750      840  Docks, Northgate
Tue 18:00      4    4.93%   1,000      920  Lakeside, (80 MW NOT COVERED)
Tue 18:00      5    3.23%   2,960      920  (2,040 MW NOT COVERED)
Tue 19:00      1   14.40%     250      330  Old Town, Millbrook, Eastfield
Tue 19:00      2   11.14%     500      620  Westmoor, Docks
Tue 19:00      3    8.52%     750      800  Sandy Bay, Lakeside
Tue 19:00      4    4.34%   1,000      920  Northgate, (80 MW NOT COVERED)
Tue 19:00      5    1.78%   2,900      920  (1,980 MW NOT COVERED)
Tue 20:00      1   12.18%     250      390  Sandy Bay, Westmoor, Docks
Tue 20:00      2    9.56%     500      590  Old Town, Millbrook
Tue 20:00      3    4.27%     750      840  Eastfield, Northgate
Tue 20:00      4    1.82%   1,000      920  Lakeside, (80 MW NOT COVERED)
Tue 20:00      5    0.87%   2,680      920  (1,760 MW NOT COVERED)
Wed 16:00      1   10.91%     250      320  Northgate, Old Town, Millbrook
Wed 16:00      2    9.30%     500      530  Eastfield, Lakeside
Wed 16:00      3    5.28%     750      820  Westmoor, Docks
Wed 16:00      4    2.68%   1,000      920  Sandy Bay, (80 MW NOT COVERED)
Wed 16:00      5    1.37%   3,140      920  (2,220 MW NOT COVERED)
Wed 17:00      1   18.16%     250      370  Sandy Bay, Eastfield, Westmoor
Wed 17:00      2   11.02%     500      580  Northgate, Old Town
Wed 17:00      3    4.91%     750      770  Millbrook, Lakeside
Wed 17:00      4    2.06%   1,000      920  Docks, (80 MW NOT COVERED)
Wed 17:00      5    0.99%   3,440      920  (2,520 MW NOT COVERED)
Wed 18:00      1   25.96%     250      260  Docks, Millbrook
Wed 18:00      2   18.76%     500      560  Sandy Bay, Lakeside, Northgate
Wed 18:00      3   12.86%     750      780  Old Town, Eastfield
Wed 18:00      4    9.71%   1,000      920  Westmoor, (80 MW NOT COVERED)
Wed 18:00      5    5.54%   3,710      920  (2,790 MW NOT COVERED)
Wed 19:00      1   24.76%     250      360  Old Town, Westmoor, Eastfield
Wed 19:00      2   16.45%     500      620  Millbrook, Docks
Wed 19:00      3   12.16%     750      800  Sandy Bay, Lakeside
Wed 19:00      4    9.42%   1,000      920  Northgate, (80 MW NOT COVERED)
Wed 19:00      5    4.60%   3,650      920  (2,730 MW NOT COVERED)
Wed 20:00      1   18.46%     250      300  Sandy Bay, Northgate, Lakeside
Wed 20:00      2   14.18%     500      500  Old Town, Millbrook
Wed 20:00      3    8.99%     750      770  Westmoor, Eastfield
Wed 20:00      4    4.35%   1,000      920  Docks, (80 MW NOT COVERED)
Wed 20:00      5    1.92%   3,310      920  (2,390 MW NOT COVERED)
Thu 17:00      1   10.83%     250      290  Docks, Westmoor
Thu 17:00      2    5.00%     500      520  Eastfield, Sandy Bay
Thu 17:00      3    2.20%     750      840  Old Town, Millbrook, Northgate
Thu 17:00      4    1.18%   1,000      920  Lakeside, (80 MW NOT COVERED)
Thu 17:00      5    0.60%   3,000      920  (2,080 MW NOT COVERED)
Thu 18:00      1   17.76%     250      290  Lakeside, Northgate, Old Town
Thu 18:00      2   11.24%     500      540  Millbrook, Westmoor
Thu 18:00      3    7.87%     750      820  Docks, Eastfield
Thu 18:00      4    5.17%   1,000      920  Sandy Bay, (80 MW NOT COVERED)
Thu 18:00      5    3.45%   3,160      920  (2,240 MW NOT COVERED)
Thu 19:00      1   13.46%     250      250  Docks, Sandy Bay
Thu 19:00      2   10.45%     500      580  Lakeside, Eastfield, Northgate
Thu 19:00      3    8.21%     750      780  Old Town, Millbrook
Thu 19:00      4    4.58%   1,000      920  Westmoor, (80 MW NOT COVERED)
Thu 19:00      5    2.15%   3,100      920  (2,180 MW NOT COVERED)
Thu 20:00      1   11.43%     250      380  Millbrook, Eastfield, Westmoor
Thu 20:00      2    9.03%     500      620  Old Town, Docks
Thu 20:00      3    4.64%     750      800  Sandy Bay, Lakeside
Thu 20:00      4    2.41%   1,000      920  Northgate, (80 MW NOT COVERED)
Thu 20:00      5    1.24%   2,880      920  (1,960 MW NOT COVERED)

Dark hours at each level
Area           Before  Level 1  Level 2  Level 3  Level 4  Level 5
Hospital Hill       0        0        0        0        0        0  exempt
Waterworks          0        0        0        0        0        0  exempt
Northgate           3        6        9       13       16       16
Old Town            0        6       10       13       13       13
Docks               2        6       10       13       15       15
Millbrook           0        6       10       13       13       13
Eastfield           1        6       10       14       14       14
Lakeside            4        6        9       13       17       17
Westmoor            1        7       10       12       14       14
Sandy Bay           2        6        9       13       15       15

Timetable by area
Area       From       Until      From level
Northgate  Tue 17:00  Tue 19:00           3
Northgate  Tue 19:00  Tue 20:00           4
Northgate  Tue 20:00  Tue 21:00           3
Northgate  Wed 16:00  Wed 17:00           1
Northgate  Wed 17:00  Wed 19:00           2
Northgate  Wed 19:00  Wed 20:00           4
Northgate  Wed 20:00  Wed 21:00           1
Northgate  Thu 17:00  Thu 18:00           3
Northgate  Thu 18:00  Thu 19:00           1
Northgate  Thu 19:00  Thu 20:00           2
Northgate  Thu 20:00  Thu 21:00           4
Old Town   Tue 17:00  Tue 20:00           1
Old Town   Tue 20:00  Tue 21:00           2
Old Town   Wed 16:00  Wed 17:00           1
Old Town   Wed 17:00  Wed 18:00           2
Old Town   Wed 18:00  Wed 19:00           3
Old Town   Wed 19:00  Wed 20:00           1
Old Town   Wed 20:00  Wed 21:00           2
Old Town   Thu 17:00  Thu 18:00           3
Old Town   Thu 18:00  Thu 19:00           1
Old Town   Thu 19:00  Thu 20:00           3
Old Town   Thu 20:00  Thu 21:00           2
Docks      Tue 17:00  Tue 18:00           2
Docks      Tue 18:00  Tue 19:00           3
Docks      Tue 19:00  Tue 20:00           2
Docks      Tue 20:00  Tue 21:00           1
Docks      Wed 16:00  Wed 17:00           3
Docks      Wed 17:00  Wed 18:00           4
Docks      Wed 18:00  Wed 19:00           1
Docks      Wed 19:00  Wed 20:00           2
Docks      Wed 20:00  Wed 21:00           4
Docks      Thu 17:00  Thu 18:00           1
Docks      Thu 18:00  Thu 19:00           3
Docks      Thu 19:00  Thu 20:00           1
Docks      Thu 20:00  Thu 21:00           2
Millbrook  Tue 17:00  Tue 20:00           1
Millbrook  Tue 20:00  Tue 21:00           2
Millbrook  Wed 16:00  Wed 17:00           1
Millbrook  Wed 17:00  Wed 18:00           3
Millbrook  Wed 18:00  Wed 19:00           1
Millbrook  Wed 19:00  Wed 21:00           2
Millbrook  Thu 17:00  Thu 18:00           3
Millbrook  Thu 18:00  Thu 19:00           2
Millbrook  Thu 19:00  Thu 20:00           3
Millbrook  Thu 20:00  Thu 21:00           1
Eastfield  Tue 17:00  Tue 18:00           1
Eastfield  Tue 18:00  Tue 19:00           2
Eastfield  Tue 19:00  Tue 20:00           1
Eastfield  Tue 20:00  Tue 21:00           3
Eastfield  Wed 16:00  Wed 17:00           2
Eastfield  Wed 17:00  Wed 18:00           1
Eastfield  Wed 18:00  Wed 19:00           3
Eastfield  Wed 19:00  Wed 20:00           1
Eastfield  Wed 20:00  Wed 21:00           3
Eastfield  Thu 17:00  Thu 18:00           2
Eastfield  Thu 18:00  Thu 19:00           3
Eastfield  Thu 19:00  Thu 20:00           2
Eastfield  Thu 20:00  Thu 21:00           1
Lakeside   Tue 17:00  Tue 19:00           4
Lakeside   Tue 19:00  Tue 20:00           3
Lakeside   Tue 20:00  Tue 21:00           4
Lakeside   Wed 16:00  Wed 17:00           2
Lakeside   Wed 17:00  Wed 18:00           3
Lakeside   Wed 18:00  Wed 19:00           2
Lakeside   Wed 19:00  Wed 20:00           3
Lakeside   Wed 20:00  Wed 21:00           1
Lakeside   Thu 17:00  Thu 18:00           4
Lakeside   Thu 18:00  Thu 19:00           1
Lakeside   Thu 19:00  Thu 20:00           2
Lakeside   Thu 20:00  Thu 21:00           3
Westmoor   Tue 17:00  Tue 18:00           2
Westmoor   Tue 18:00  Tue 19:00           1
Westmoor   Tue 19:00  Tue 20:00           2
Westmoor   Tue 20:00  Tue 21:00           1
Westmoor   Wed 16:00  Wed 17:00           3
Westmoor   Wed 17:00  Wed 18:00           1
Westmoor   Wed 18:00  Wed 19:00           4
Westmoor   Wed 19:00  Wed 20:00           1
Westmoor   Wed 20:00  Wed 21:00           3
Westmoor   Thu 17:00  Thu 18:00           1
Westmoor   Thu 18:00  Thu 19:00           2
Westmoor   Thu 19:00  Thu 20:00           4
Westmoor   Thu 20:00  Thu 21:00           1
Sandy Bay  Tue 17:00  Tue 18:00           3
Sandy Bay  Tue 18:00  Tue 19:00           2
Sandy Bay  Tue 19:00  Tue 20:00           3
Sandy Bay  Tue 20:00  Tue 21:00           1
Sandy Bay  Wed 16:00  Wed 17:00           4
Sandy Bay  Wed 17:00  Wed 18:00           1
Sandy Bay  Wed 18:00  Wed 19:00           2
Sandy Bay  Wed 19:00  Wed 20:00           3
Sandy Bay  Wed 20:00  Wed 21:00           1
Sandy Bay  Thu 17:00  Thu 18:00           2
Sandy Bay  Thu 18:00  Thu 19:00           4
Sandy Bay  Thu 19:00  Thu 20:00           1
Sandy Bay  Thu 20:00  Thu 21:00           3

The rota covers every cut in 75.80% of weeks, and 948.63 MWh a week lie beyond it.

Not drafted: 147 hours whose chance of a cut is under 10%.
