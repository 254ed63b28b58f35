# shortfall

Simulates a week of generator breakdowns and stored water use to estimate blackout depth, and shares
the expected cuts fairly among areas.

    stet build -o tmp/shortfall
    tmp/shortfall examples/winter.json
