// Lays out the results as text.
import ./grid { Grid }

pub fn summary(power_grid: Grid) -> Text {
  capacity = power_grid.generators.sum(generator => Int(generator.mw))
  stored = power_grid.reservoirs.sum(reservoir => Int(reservoir.stored_mwh))
  var highest = 0
  for hour in 0..grid.hours_per_week { highest = max(highest, Int(power_grid.demand_at(hour))) }
  "{capacity.with_commas()} MW of generators and {stored.with_commas()} MWh of water, "
    + "for demand of up to {highest.with_commas()} MW.\n"
}
