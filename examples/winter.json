{
  "generators": [
    {"name": "Cape Nuclear", "mw": 900, "failure_rate": 0.0005, "repair_rate": 0.005},
    {"name": "Blackridge 1", "mw": 600, "failure_rate": 0.003, "repair_rate": 0.02},
    {"name": "Blackridge 2", "mw": 600, "failure_rate": 0.003, "repair_rate": 0.02},
    {"name": "Blackridge 3", "mw": 600, "failure_rate": 0.003, "repair_rate": 0.02, "broken": true},
    {"name": "Blackridge 4", "mw": 600, "failure_rate": 0.003, "repair_rate": 0.02},
    {"name": "Old Quarry 1", "mw": 350, "failure_rate": 0.005, "repair_rate": 0.025},
    {"name": "Old Quarry 2", "mw": 350, "failure_rate": 0.005, "repair_rate": 0.025, "broken": true},
    {"name": "Old Quarry 3", "mw": 350, "failure_rate": 0.005, "repair_rate": 0.025},
    {"name": "Old Quarry 4", "mw": 350, "failure_rate": 0.005, "repair_rate": 0.025},
    {"name": "Old Quarry 5", "mw": 350, "failure_rate": 0.005, "repair_rate": 0.025},
    {"name": "Harbor Gas 1", "mw": 200, "failure_rate": 0.002, "repair_rate": 0.05},
    {"name": "Harbor Gas 2", "mw": 200, "failure_rate": 0.002, "repair_rate": 0.05},
    {"name": "Harbor Gas 3", "mw": 200, "failure_rate": 0.002, "repair_rate": 0.05},
    {"name": "Harbor Gas 4", "mw": 200, "failure_rate": 0.002, "repair_rate": 0.05},
    {"name": "River Hydro 1", "mw": 120, "failure_rate": 0.001, "repair_rate": 0.04},
    {"name": "River Hydro 2", "mw": 120, "failure_rate": 0.001, "repair_rate": 0.04}
  ],
  "reservoirs": [
    {"name": "High Tarn", "capacity_mwh": 1600, "stored_mwh": 1200, "turbine_mw": 400, "pump_mw": 350, "efficiency_percent": 78},
    {"name": "Long Water", "capacity_mwh": 3600, "stored_mwh": 2000, "turbine_mw": 250, "pump_mw": 250, "efficiency_percent": 74}
  ],
  "demand_mw": [
    [3100, 3000, 2950, 2950, 3050, 3400, 4000, 4400, 4350, 4250, 4200, 4150, 4100, 4100, 4150, 4250, 4500, 4850, 5000, 4950, 4650, 4150, 3650, 3300],
    [3410, 3300, 3240, 3240, 3360, 3740, 4400, 4840, 4780, 4680, 4620, 4560, 4510, 4510, 4560, 4680, 4950, 5340, 5500, 5440, 5120, 4560, 4020, 3630],
    [3530, 3420, 3360, 3360, 3480, 3880, 4560, 5020, 4960, 4840, 4790, 4730, 4670, 4670, 4730, 4840, 5130, 5530, 5700, 5640, 5300, 4730, 4160, 3760],
    [3410, 3300, 3240, 3240, 3360, 3740, 4400, 4840, 4780, 4680, 4620, 4560, 4510, 4510, 4560, 4680, 4950, 5340, 5500, 5440, 5120, 4560, 4020, 3630],
    [3160, 3060, 3010, 3010, 3110, 3470, 4080, 4490, 4440, 4340, 4280, 4230, 4180, 4180, 4230, 4340, 4590, 4950, 5100, 5050, 4740, 4230, 3720, 3370],
    [2730, 2640, 2600, 2600, 2680, 2990, 3520, 3870, 3830, 3740, 3700, 3650, 3610, 3610, 3650, 3740, 3960, 4270, 4400, 4360, 4090, 3650, 3210, 2900],
    [2670, 2580, 2540, 2540, 2620, 2920, 3440, 3780, 3740, 3660, 3610, 3570, 3530, 3530, 3570, 3660, 3870, 4170, 4300, 4260, 4000, 3570, 3140, 2840]
  ],
  "peak": {"from": 17, "until": 21},
  "rules": [
    {"name": "Use freely", "reserve_percent": 0},
    {"name": "Keep a quarter", "reserve_percent": 25},
    {"name": "Keep half", "reserve_percent": 50},
    {"name": "Peak only", "reserve_percent": 100}
  ],
  "levels_mw": [250, 500, 750, 1000],
  "areas": [
    {"name": "Hospital Hill", "mw": 60, "exempt": true},
    {"name": "Waterworks", "mw": 40, "exempt": true},
    {"name": "Northgate", "mw": 120, "dark_hours": 3},
    {"name": "Old Town", "mw": 90, "dark_hours": 0},
    {"name": "Docks", "mw": 150, "dark_hours": 2},
    {"name": "Millbrook", "mw": 110, "dark_hours": 0},
    {"name": "Eastfield", "mw": 130, "dark_hours": 1},
    {"name": "Lakeside", "mw": 80, "dark_hours": 4},
    {"name": "Westmoor", "mw": 140, "dark_hours": 1},
    {"name": "Sandy Bay", "mw": 100, "dark_hours": 2}
  ]
}
