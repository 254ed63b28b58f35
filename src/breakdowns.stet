// Works out how much generation is available in each hour of a batch of weeks.
//
// Each hour, a running generator breaks with its failure rate, and a broken one is mended with its
// repair rate. That seldom happens, so a lane doesn't draw every hour. It draws the length of each
// spell of running or of repair, which has the same odds and takes a few draws a week.
//
// A draw depends only on the seed, the week, how many spells the generator has had, and the
// generators up to it in the list. So a week is the same in any lane, on any core and under any
// rule.
//
// Most spells outlast their week. To keep the vectors full, those that don't are packed together,
// and each round draws the next spell of only the generators and weeks that still have one.
import masks
import cpu/filters
import cpu/simd512
import ./dice { Dice, Keys, rough_draw, usual_draw, week_key }
import ./grid { Generator, Generators, Mw, hours_per_week }
import ./lanes { Batch, Row, Word }
import ./spell { Spell, most_spells, tick_bits, ticks_per_hour }

// Generators are taken this many at a time, since one instruction can look up in a table of 32.
const bank_size = 32

// Banks take turns at each round, so that none has to wait for its own last round to finish.
const banks_at_once = 8

// The keys of this many rounds are worked out in advance. Most fleets seldom need more.
const saved_rounds = 16

// Spells are drawn this many at a time.
const width = 16

// The start of a spell is packed in a u32, as hour * 2^15 + lane * 2^10 + place, where `place` is
// the generator's in its bank. Without its low 10 bits, it's a cell in a table of hours and lanes.
const lane_shift = 10
const week_end = hours_per_week * ticks_per_hour

// The table has a row for every hour that fits in 8 bits. The one after the week takes the padding.
const cell_count = 256 * lanes.count
type Cell = u32 where it < cell_count

// There's room for the starts of one bank's next spells, and then the padding.
const most_starts = bank_size * lanes.count + width

type SpellKeys = [u32; bank_size]
type Gain = i32 where -grid.max_mw <= it <= grid.max_mw

// What each generator of a bank does in its even spells, counting from 0, or in its odd ones.
// `gain` is the power that's gained as the spell starts.
type Phase {
  gain: [Gain; bank_size] = [0; bank_size],
  scale: [F32; bank_size] = [0.0; bank_size],
  tick_scale: [F32; bank_size] = [0.0; bank_size],
}

// `clashing` has a mask for each round, with a bit for each generator that may need a spare draw.
type Bank {
  first_index: Size,
  size: Int where 0 <= it <= bank_size,
  least_short_draw: [u32; bank_size],
  phases: [Phase; 2],
  saved_keys: [SpellKeys; saved_rounds],
  later_keys: List<Keys>,
  clashing: [u32; most_spells] = [0; most_spells],
}

pub type Fleet { banks: List<Bank>, dice: Dice, starting_mw: Mw }

// The weeks of one batch, given by the first one's number and each lane's key.
type BatchWeeks { first: Size, keys: [u32; lanes.count] }

// The spells that one bank has to draw in its next round. Once the saved rounds are over, `streams`
// has its generators' keys.
type Pending {
  starts: [u32; most_starts] = [0; most_starts],
  count: Size = 0,
  round: Size = 0,
  streams: List<Keys> = [],
}

// `changes` is the power that's gained in each hour and lane, and is all zeros between batches. The
// rest have an item for each spell of the round that's being run.
type Worksheet {
  changes: [i32; cell_count] = [0; cell_count],
  draws: [u32; most_starts] = [0; most_starts],
  cells: [Cell; most_starts] = [0; most_starts],
  gains: [Gain; most_starts] = [0; most_starts],
}

// Room to work in, which is kept from one batch to the next.
pub type Scratch {
  sheet: Worksheet = Worksheet {},
  pending: List<Pending> = List.filled(banks_at_once, Pending {}),
}

pub fn Scratch.new() -> Scratch { Scratch {} }

pub fn Fleet.new(generators: Generators, seed: u64) -> Fleet {
  dice = Dice(generators, seed)
  Fleet {
    banks: List.filled_by(generators.size.ceil_div(bank_size), at => {
      Bank(generators[at * bank_size..].first_items(bank_size), at * bank_size, dice)
    }),
    dice,
    starting_mw: generators.sum(generator => if generator.broken { 0 } else { generator.mw }),
  }
}

fn Bank.new(generators: [Generator], first_index: Size, dice: Dice) -> Bank {
  own_dice = dice.by_generator[first_index..first_index + generators.size]
  var streams = own_dice.map(die => die.keys)
  var saved_keys = [[u32(0); bank_size]; saved_rounds]
  for edit keys in saved_keys { keys = next_keys(edit streams) }
  var bank = Bank {
    first_index,
    size: generators.size,
    least_short_draw: [0; bank_size],
    phases: [Phase {}; 2],
    saved_keys,
    later_keys: streams,
  }

  for place, generator in generators {
    die = own_dice[place]
    for parity, edit phase in bank.phases {
      is_broken = spell.is_broken_in(generator, parity)
      phase.gain[place] = i32(if is_broken { -generator.mw } else { generator.mw })
      phase.scale[place] = die.scales[parity]
      phase.tick_scale[place] = spell.tick_scale(die.scales[parity])
    }

    bank.least_short_draw[place] = spell.least_short_draw(die.scales[0])
    for clash in die.clashes {
      bank.clashing[clash.round] |= 1 << place

      // A spare draw may end the first spell, even if the usual one wouldn't.
      if clash.round == 0 { bank.least_short_draw[place] = 0 }
    }
  }

  bank
}

fn next_keys(edit streams: [Keys]) -> SpellKeys {
  var keys: SpellKeys = [0; bank_size]
  for place, edit stream in streams { keys[place] = stream.next() }
  keys
}

pub fn Fleet.available<N: Word>(self, batch: Batch) -> List<Row<N>> {
  claim result.size == hours_per_week

  var scratch = Scratch(), available = List.filled(hours_per_week, lanes.row_of<N>(0))
  @roll(batch, edit scratch, edit available)
  available
}

// Fills in the generation that's available in each hour.
pub simd fn Fleet.roll<N: Word>(
  self,
  batch: Batch,
  edit scratch: Scratch,
  edit available: [Row<N>],
) {
  require available.size == hours_per_week

  simd512.enable()
  @add_changes(batch, edit scratch)
  var running = [i32(@starting_mw); lanes.count]
  for hour, edit row in available {
    change = scratch.sheet.take_changes(hour)
    var words: Row<N> = [0; lanes.count]
    for lane in 0..lanes.count { running[lane] += change[lane] }
    for lane in 0..lanes.count { words[lane] = N.of_i32(running[lane]) }
    row = words
  }

  _ = scratch.sheet.take_changes(hours_per_week)
}

// Returns one hour's changes, and leaves zeros for the next batch.
inline fn Worksheet.take_changes(edit self, hour: Size) -> [i32; lanes.count] {
  require hour <= hours_per_week

  var row = [i32(0); lanes.count]
  for lane in 0..lanes.count { row[lane] = @changes[hour * lanes.count + lane] }
  for lane in 0..lanes.count { @changes[hour * lanes.count + lane] = 0 }
  row
}

// Adds the power that's lost at each breakdown, and regained at each repair, to that hour's change.
simd fn Fleet.add_changes(self, batch: Batch, edit scratch: Scratch) {
  simd512.enable()
  var weeks = BatchWeeks { first: batch * lanes.count, keys: [0; lanes.count] }
  for lane in 0..lanes.count { weeks.keys[lane] = week_key(batch * lanes.count + lane) }

  for banks in @banks.chunks(banks_at_once) {
    edit pending = scratch.pending[..banks.size]
    for at, bank in banks { bank.list_first_spells(weeks, edit pending[at]) }
    while pending.any(spells => spells.count > 0) {
      for at, bank in banks {
        if pending[at].count > 0 {
          bank.run_round(@dice, weeks, edit pending[at], edit scratch.sheet)
        }
      }
    }
  }
}

// Lists the first spells that may end within the week.
inline fn Bank.list_first_spells(self, weeks: BatchWeeks, edit pending: Pending) {
  var count: Size = 0
  for place in 0..@size {
    key = @saved_keys[0][place]
    least = @least_short_draw[place]
    for first in 0..lanes.count by width {
      var row = [u32(0); width]
      for k in 0..width { row[k] = (u32(first + k) << lane_shift) + u32(place) }
      may_end = masks.bitmask_x16(k => rough_draw(weeks.keys[first + k], key) >= least)
      count = filters.append_selected_u32(row, may_end, edit pending.starts, count)
    }
  }

  pending.end_at(count)
  pending.round = 0
}

// Draws each pending spell, and replaces it with the next one, if that starts within the week.
inline fn Bank.run_round(
  self,
  dice: Dice,
  weeks: BatchWeeks,
  edit pending: Pending,
  edit sheet: Worksheet,
) {
  require pending.round < most_spells, pending.count + width <= most_starts

  round = pending.round
  if round == saved_rounds { pending.streams = @later_keys }
  keys = if round < saved_rounds { @saved_keys[round] } else { next_keys(edit pending.streams) }
  phase = @phases[round % 2]
  sheet.draw(phase, keys, weeks, pending)
  if @clashing[round] != 0 { @use_spare_draws(dice, weeks, pending, edit sheet.draws) }
  sheet.advance(phase, edit pending)
}

// Few spells have a clash, so this takes them one at a time.
inline fn Bank.use_spare_draws(
  self,
  dice: Dice,
  weeks: BatchWeeks,
  pending: Pending,
  edit draws: [u32],
) {
  places = @clashing[pending.round]
  for first in 0..pending.count by width {
    row = row_at(pending.starts, first)
    if masks.bitmask_x16(k => (places >> place_of(row[k])) & 1 != 0) == 0 { continue }
    for at in first..min(first + width, pending.count) {
      start = pending.starts[at]
      own = Spell { generator: @first_index + place_of(start), round: pending.round }
      if dice.spare_draw(own, weeks.first + lane_of(start)) is some(spare) { draws[at] = spare }
    }
  }
}

// Works out each pending spell's draw, and where and how its start changes the power. As part of
// the loop in `advance`, this would make a chain too long for the processor to overlap.
inline fn Worksheet.draw(
  edit self,
  phase: Phase,
  keys: SpellKeys,
  weeks: BatchWeeks,
  pending: Pending,
) {
  for at in 0..pending.count by width {
    row = row_at(pending.starts, at)
    for k in 0..width {
      @draws[at + k] = usual_draw(weeks.keys[lane_of(row[k])], keys[place_of(row[k])])
    }

    if pending.round == 0 { continue }
    for k in 0..width { @cells[at + k] = cell_of(row[k]) }
    for k in 0..width { @gains[at + k] = phase.gain[place_of(row[k])] }
  }
}

// Records each pending start, and replaces it with that of the next spell, if that's within the
// week.
inline fn Worksheet.advance(edit self, phase: Phase, edit pending: Pending) {
  round = pending.round
  var kept: Size = 0
  for at in 0..pending.count by width {
    row = phase.next_starts(row_at(pending.starts, at), row_at(@draws, at))
    in_week = masks.bitmask_x16(k => row[k] < week_end)
    kept = filters.append_selected_u32(row, in_week, edit pending.starts, kept)

    // This can't be done in vectors, so it's here to keep the processor's other units busy.
    if round == 0 { continue }
    for k in 0..width { @changes[Int(@cells[at + k])] += @gains[at + k] }
  }

  pending.end_at(kept)
  pending.round += 1
}

inline fn Phase.next_starts(self, starts: [u32; width], draws: [u32; width]) -> [u32; width] {
  var ticks: [spell.Estimate; width] = [0; width], next = [u32(0); width]
  for k in 0..width {
    ticks[k] = spell.estimate(draws[k], @tick_scale[place_of(starts[k])])
  }

  if masks.bitmask_x16(k => spell.is_doubtful(ticks[k])) != 0 {
    for k in 0..width {
      ticks[k] = u32(spell.hours(draws[k], @scale[place_of(starts[k])])) << tick_bits
    }
  }

  for k in 0..width { next[k] = starts[k] + (ticks[k] & ~u32(ticks_per_hour - 1)) }
  next
}

inline fn place_of(start: u32) -> Int { Int(start & (bank_size - 1)) }
inline fn lane_of(start: u32) -> Int { Int((start >> lane_shift) & (lanes.count - 1)) }
inline fn cell_of(start: u32) -> Cell { (start >> lane_shift) & (cell_count - 1) }

inline fn row_at(items: [u32; most_starts], at: Size) -> [u32; width] {
  require at + width <= most_starts

  var row = [u32(0); width]
  for k in 0..width { row[k] = items[at + k] }
  row
}

// The padding starts after the week's end, so it changes nothing in it, and isn't kept.
inline fn Pending.end_at(edit self, count: Size) {
  require count + width <= most_starts

  @count = count
  for k in 0..width { @starts[count + k] = week_end + (u32(k) << lane_shift) }
}
