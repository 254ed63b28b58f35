// The simulation runs a batch of weeks side by side, one in each SIMD lane.
import masks

// One instruction can look up a lane's key in a table of this size.
pub const count = 32

pub type Lane = Int where 0 <= it < count

// Weeks are numbered from 0, and batch b has those from b * count. A week's number fits in a lane.
pub const max_weeks = 1_000_000_000
pub type Batch = Int where 0 <= it < max_weeks / count

// What a lane holds. Every grid fits in a u32, and one that fits in a u16 runs twice as fast.
pub trait Word: Number {
  const bits: Int
  of_i32(number: i32) -> Self
  of_int(number: Int) -> Self
  narrow(number: u32) -> Self
  widen(self) -> u32 uses nothing

  // Returns how much more than `other` it is, or 0.
  above(self, other: Self) -> Self

  times(self, other: Self) -> Self

  // Returns self * factor / 2^(bits + fraction_bits), rounded down.
  times_fraction(self, factor: Self) -> Self
}

pub const fraction_bits = 4

pub u16 is Word {
  bits = 16
  inline fn of_i32(number: i32) -> u16 { u16(number) }
  inline fn of_int(number: Int) -> u16 { u16(number) }
  inline fn narrow(number: u32) -> u16 { u16(number) }
  inline fn widen(self) -> u32 { self }
  inline fn above(self, other: u16) -> u16 { @saturating_sub(other) }
  inline fn times(self, other: u16) -> u16 { self * other }
  inline fn times_fraction(self, factor: u16) -> u16 {
    u16((u32(self) * u32(factor)) >> 16) >> fraction_bits
  }
}

pub u32 is Word {
  bits = 32
  inline fn of_i32(number: i32) -> u32 { u32(number) }
  inline fn of_int(number: Int) -> u32 { u32(number) }
  inline fn narrow(number: u32) -> u32 { number }
  inline fn widen(self) -> u32 { self }
  inline fn above(self, other: u32) -> u32 { max(self, other) - other }
  inline fn times(self, other: u32) -> u32 { self * other }
  inline fn times_fraction(self, factor: u32) -> u32 {
    u32((u64(self) * u64(factor)) >> 32) >> fraction_bits
  }
}

pub fn largest<N: Word>() -> Int { (1 << N.bits) - 1 }

// One amount for each week of a batch.
pub type Row<N> = [N; count]

pub inline fn row_of<N: Word>(amount: Int) -> Row<N> { [N.of_int(amount); count] }

pub spec fn amounts<N: Word>(row: Row<N>) -> [Int] {
  claim result.size == count and every lane in 0..count { result[lane] == row[lane].widen() }

  range_list(0, count).map(lane => Int(row[lane].widen()))
}

// Given a row for each hour, this is one lane's week.
pub spec fn week_in<N: Word>(rows: [Row<N>], lane: Lane) -> [Int] {
  claim result.size == rows.size and every hour, row in rows { result[hour] == row[lane].widen() }

  rows.map(row => Int(row[lane].widen()))
}

pub spec fn weeks_in<N: Word>(rows: [Row<N>]) -> [List<Int>] {
  claim result.size == count and every lane in 0..count { result[lane] == week_in(rows, lane) }

  range_list(0, count).map(lane => week_in(rows, lane))
}

pub inline fn is_zero<N: Word>(row: Row<N>) -> Bool {
  claim result == every amount in row { amount == 0 }

  masks.bitmask_x32(lane => row[lane] != 0) == 0
}

pub inline fn are_equal<N: Word>(row: Row<N>, other: Row<N>) -> Bool {
  claim result == (row == other)

  masks.bitmask_x32(lane => row[lane] != other[lane]) == 0
}

pub inline fn all_reach<N: Word>(row: Row<N>, amount: Size) -> Bool {
  claim result == every each in row { each.widen() >= amount }

  amount <= largest<N>() and count_above(row_of<N>(amount), row) == 0
}

pub inline fn sum<N: Word>(row: Row<N>) -> Int {
  claim result == amounts(row).sum()

  var total: u32 = 0
  for lane in 0..count { total += row[lane].widen() }
  total
}

pub inline fn highest<N: Word>(row: Row<N>) -> Int {
  claim amounts(row).has(result) and every amount in amounts(row) { amount <= result }

  var most: N = 0
  for lane in 0..count { most = max(most, row[lane]) }
  most.widen()
}

pub inline fn count_nonzero<N: Word>(row: Row<N>) -> Int {
  claim result == amounts(row).count(amount => amount > 0)

  count_where(lane => row[lane] != 0)
}

pub inline fn count_above<N: Word>(row: Row<N>, limits: Row<N>) -> Int {
  claim result == range_list(0, count).count(lane => row[lane] > limits[lane])

  count_where(lane => row[lane] > limits[lane])
}

inline fn count_where(test: fn(Lane) -> Bool) -> Int {
  mask = masks.bitmask_x32(test)
  proof ones_are_counted(mask)
  mask.count_ones()
}

proof fn ones_are_counted(mask: u32) {
  claim mask.count_ones() == range_list(0, count).count(lane => (u64(mask) >> lane) & 1 == 1)
}
