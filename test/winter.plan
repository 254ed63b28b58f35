6,090 MW of generators and 3,200 MWh of water, for demand of up to 5,700 MW.

Reserve rules, on average over 1,000,000 simulated weeks
Rule            Reserve  Unserved MWh  In the peak  Any cut
Use freely           0%      1,974.56     1,331.71   44.70%
Keep a quarter      25%      1,950.79     1,179.29   44.74%  <- chosen
Keep half           50%      1,991.65     1,036.93   44.93%
Peak only          100%      2,620.41       749.29   57.03%

Odds of each blackout level under Keep a quarter
Level  Cut in MW      Week's worst  Reached  Hours a week
    0  none                 55.26%     100%        163.79
    1  1 to 250             13.22%   44.74%          1.58
    2  251 to 500            8.44%   31.52%          1.09
    3  501 to 750            6.46%   23.09%          0.68
    4  751 to 1,000          6.20%   16.62%          0.42
    5  1,001 or more        10.42%   10.42%          0.43

Draft rotation for the expected cuts
Hour       Any cut  Expected MW  Shed MW  Areas
Tue 17:00   11.57%           40       90  Old Town
Tue 18:00   19.89%           96      110  Millbrook
Tue 19:00   14.36%           91      200  Old Town, Millbrook
Tue 20:00   12.09%           57      130  Eastfield
Wed 16:00   10.86%           63      140  Westmoor
Wed 17:00   18.21%           70       90  Old Town
Wed 18:00   25.97%          156      260  Docks, Millbrook
Wed 19:00   24.75%          150      270  Eastfield, Westmoor
Wed 20:00   18.47%           98      100  Sandy Bay
Thu 17:00   10.94%           42      120  Northgate
Thu 18:00   17.93%           95      240  Old Town, Docks
Thu 19:00   13.53%           91      110  Millbrook
Thu 20:00   11.58%           60      130  Eastfield

Dark hours
Area           Before  Drafted  After
Hospital Hill       0        0      0  exempt
Waterworks          0        0      0  exempt
Northgate           3        1      4
Old Town            0        4      4
Docks               2        2      4
Millbrook           0        4      4
Eastfield           1        3      4
Lakeside            4        0      4
Westmoor            1        2      3
Sandy Bay           2        1      3

Not drafted: 149 hours whose chance of a cut is under 10%.
