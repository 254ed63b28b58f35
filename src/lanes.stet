// The simulation runs a batch of weeks side by side, one in each SIMD lane.
import masks
import ./grid { Mw }

// One instruction can look up a lane's key in a table of this size.
pub const count = 32

pub type Lane = Int where 0 <= it < count

// One amount of power for each week of a batch.
pub type Row = [Mw; count]

// Weeks are numbered from 0, and batch b has those from b * count. A week's number fits in a lane.
pub const max_weeks = 1_000_000_000
pub type Batch = Int where 0 <= it < max_weeks / count

pub inline fn is_zero(row: Row) -> Bool {
  var bits: i32 = 0
  for lane in 0..count { bits |= row[lane] }
  bits == 0
}

pub inline fn least(row: Row) -> Mw {
  var found = row[0]
  for lane in 0..count { found = min(found, row[lane]) }
  found
}

pub inline fn sum(row: Row) -> Int {
  var total: i32 = 0
  for lane in 0..count { total += row[lane] }
  total
}

pub inline fn count_above(row: Row, limit: Mw) -> Int {
  masks.bitmask_x32(lane => row[lane] > limit).count_ones()
}
