48,991 MW of generators and 45,000 MWh of water, for demand of up to 46,300 MW.

Reserve rules, on average over 200,001 simulated weeks
Rule       Reserve  Unserved MWh  In the peak  Any cut
Keep 0%         0%      9,491.96     9,300.64   95.55%
Keep 5%         5%      9,491.63     9,297.95   95.55%
Keep 10%       10%      9,491.15     9,294.03   95.55%
Keep 15%       15%      9,490.71     9,288.71   95.55%  <- chosen
Keep 20%       20%      9,493.06     9,284.97   95.55%
Keep 25%       25%      9,496.74     9,280.55   95.55%
Keep 30%       30%      9,506.17     9,280.14   95.55%
Keep 35%       35%      9,519.15     9,279.62   95.55%
Keep 40%       40%      9,536.89     9,278.94   95.55%
Keep 45%       45%      9,562.98     9,278.94   95.55%
Keep 50%       50%      9,598.12     9,278.94   95.55%
Keep 55%       55%      9,641.29     9,278.94   95.55%
Keep 60%       60%      9,697.27     9,278.94   95.55%
Keep 65%       65%      9,778.33     9,278.94   95.55%
Keep 70%       70%      9,898.62     9,278.94   95.55%
Keep 75%       75%     10,062.41     9,278.94   95.55%
Keep 80%       80%     10,296.34     9,278.94   95.55%
Keep 85%       85%     10,628.30     9,278.94   95.55%
Keep 90%       90%     11,187.35     9,278.94   95.55%
Keep 95%       95%     12,356.29     9,278.94   95.66%
Keep 100%     100%     16,700.04     9,278.94   96.53%

Odds of each blackout level under Keep 15%
Level  Cut in MW       Week's worst  Reached  Hours a week
    0  none                   4.45%     100%        160.55
    1  1 to 500               6.12%   95.55%          1.99
    2  501 to 1,000          10.06%   89.43%          1.65
    3  1,001 to 1,500        13.62%   79.37%          1.28
    4  1,501 to 2,000        15.41%   65.74%          0.94
    5  2,001 to 3,000        27.24%   50.33%          1.06
    6  3,001 to 4,000        15.35%   23.09%          0.39
    7  4,001 to 5,000         5.84%    7.74%          0.11
    8  5,001 to 6,000         1.53%    1.90%          0.03
    9  6,001 or more          0.36%    0.36%         <0.01

Draft rotation for the expected cuts
Hour       Any cut  Expected MW  Shed MW  Areas
Mon 17:00   24.42%          210      350  Area 3, Area 5
Mon 18:00   61.90%          795      887  Area 27, Area 28, Area 42, Area 46, Area 52, Area 55, Area 61, Area 79, Area 124, Area 133
Mon 19:00   48.23%          542      597  Area 143, Area 145, Area 187, Area 201, Area 245, Area 249, Area 252, Area 273
Tue 17:00   33.68%          371      505  Area 292, Area 305, Area 308, Area 313
Tue 18:00   67.95%        1,077    1,190  Area 314, Area 316, Area 324, Area 328, Area 336, Area 344, Area 349, Area 386, Area 389, Area 397, Area 3
Tue 19:00   56.55%          789      819  Area 5, Area 9, Area 27, Area 28, Area 33, Area 41, Area 42
Tue 20:00   10.51%           88       94  Area 46
Wed 17:00   35.16%          406      441  Area 52, Area 55, Area 61, Area 71, Area 79, Area 89
Wed 18:00   68.66%        1,128    1,173  Area 90, Area 98, Area 112, Area 124, Area 129, Area 133, Area 137, Area 143, Area 145, Area 164, Area 166
Wed 19:00   57.65%          839      937  Area 183, Area 184, Area 187, Area 189, Area 201, Area 202, Area 212, Area 225, Area 228, Area 242, Area 243
Wed 20:00   11.71%          103      128  Area 245
Thu 17:00   27.82%          299      372  Area 249, Area 252, Area 273, Area 282, Area 292
Thu 18:00   59.78%          897      904  Area 302, Area 305, Area 308, Area 313, Area 314, Area 316, Area 324, Area 325
Thu 19:00   48.69%          651      673  Area 328, Area 330, Area 333, Area 336, Area 343, Area 344, Area 349
Fri 17:00   14.74%          137      247  Area 353, Area 354, Area 355
Fri 18:00   39.92%          492      514  Area 356, Area 375, Area 378, Area 382, Area 383, Area 386, Area 388
Fri 19:00   30.09%          336      430  Area 389, Area 395, Area 397, Area 1

