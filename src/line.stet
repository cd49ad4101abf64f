// A production line, as the engineer describes it. Buffers are named by their positions in
// `buffers`.
import ./floor { Need }

pub const second = 1_000_000
pub const minute = 60 * second
pub const hour = 60 * minute

// These limits are far beyond any real line, and keep the arithmetic within an Int.
pub const max_time = 100_000 * hour
pub const max_count = 1_000_000_000

// A time in microseconds.
pub type Time = Int where 0 <= it <= max_time
pub type PositiveTime = Int where 1 <= it <= max_time
pub type Slots = Int where 0 <= it <= max_count
pub type Count = Int where 1 <= it <= max_count
pub type Money = Int where 1 <= it <= max_count
pub type TwoPlaces = Decimal(2)
pub type Margin = TwoPlaces where 0.01 <= it <= 1_000_000_000
pub type FourPlaces = Decimal(4)
pub type Percent = FourPlaces where 0 <= it <= 100

// Both are means. Only working time brings the next breakdown closer.
pub data Breakdowns { uptime: PositiveTime, repair: PositiveTime }
pub data Changeover { batch: Count, time: PositiveTime }

pub data Station {
  name: Text,
  cycle: PositiveTime,
  variation: Percent = 0,  // the standard deviation of the cycle time, as a share of its mean
  breakdowns: Breakdowns? = none,
  changeover: Changeover? = none,
  scrap: Percent = 0,
  rework: Percent = 0,
  needs: List<Need> = [],   // With none, it starts from raw material.
  gives_to: Size? = none,   // With none, it ships its good parts.
  rework_to: Size? = none,  // With none, it does its own rework.
}

// The buffers that a station can put parts into.
pub fn Station.outlets(self) -> List<Size> {
  var buffers = List<Size>()
  if @gives_to is some(buffer) { buffers.push(buffer) }
  if @rework_to is some(buffer) { buffers.push_unique(buffer) }
  buffers
}

pub data NamedBuffer {
  name: Text,
  slots: Size,
  max_slots: Slots? = none,  // the most that there's floor space for, counting those that it has
  cost: Money? = none,       // the price of one extra slot
  module: Count = 1,         // extra slots only come in multiples of this
} where slots <= (max_slots else slots)

pub fn NamedBuffer.has_room(self) -> Bool { @max_slots != @slots }

// Returns how many of the wanted slots the buffer can take, in whole modules, beside those that
// have been added already.
pub fn NamedBuffer.room_for(self, wanted: Size, added: Size = 0) -> Size {
  slots = if @max_slots is some(most) { min(wanted, most - @slots - added) } else { wanted }
  slots.round_down(@module)
}

pub fn NamedBuffer.has_room_for_module(self) -> Bool { @room_for(@module) > 0 }

// A buffer with no cost is on a line with no costs, or else has no room.
pub fn NamedBuffer.cost_of(self, slots: Size) -> Int { slots * (@cost else 0) }

pub fn NamedBuffer.can_buy_slot(self, money: Money) -> Bool { @has_room() and @cost_of(1) <= money }

pub fn NamedBuffer.can_buy_module(self, money: Money) -> Bool {
  @has_room_for_module() and @cost_of(@module) <= money
}

pub data Line {
  shift: PositiveTime,
  warmup: Time,
  stations: List<Station>,
  buffers: List<NamedBuffer>,
  margin: Margin? = none,  // what one more shipped part earns
}

// The stations on each side of a buffer.
pub data Neighbors { feeders: List<Size> = [], takers: List<Size> = [] }

// Returns each buffer's.
pub fn Line.neighbors(self) -> List<Neighbors> {
  var neighbors = List.filled(@buffers.size, Neighbors {})
  for at, station in @stations {
    for need in station.needs { neighbors[need.buffer].takers.push(at) }
    for buffer in station.outlets() { neighbors[buffer].feeders.push(at) }
  }

  neighbors
}

pub fn Line.has_room(self) -> Bool { @buffers.any(buffer => buffer.has_room()) }

// Returns none if some buffer has no max.
pub fn Line.free_slots(self) -> Int? {
  var total = 0
  for buffer in @buffers { total += (try buffer.max_slots) - buffer.slots }
  total
}

pub fn Line.has_room_for_module(self) -> Bool {
  @buffers.any(buffer => buffer.has_room_for_module())
}

pub fn Line.has_costs(self) -> Bool { @buffers.any(buffer => buffer.cost is not none) }
