// A list of numbers that's refilled for each request, eight at a time.
//
// It always copies all eight, and then counts just those that are wanted. That takes no branch that
// the processor could guess wrong.

pub const lane_count = 8
pub type Lanes = [u32; lane_count]

// For each mask, the positions of its set bits.
const positions: List<[u8; lane_count]> =
  List.filled_by(1 << lane_count, mask => positions_in(mask))

pub type Pile { room: List<u32> = [], pub readonly size: Size = 0 }
  claim @size <= @room.size

pub spec fn Pile.numbers(self) -> [u32] { @room[..@size] }

pub fn Pile.new() -> Pile { Pile {} }

pub inline fn Pile.items(self) -> [u32] {
  claim result == @numbers()

  @room[..@size]
}

// Empties the pile, and makes room for this many numbers.
pub inline fn Pile.reset(edit self, count: Int) {
  claim @numbers().size == 0

  @size = 0
  @reserve(count)
}

pub inline fn Pile.reserve(edit self, more: Int) {
  claim @numbers() == (old self).numbers()

  @room.grow_to(@size + more + lane_count, 0)
}

// Returns eight numbers, of which those past the end mean nothing.
pub inline fn Pile.lanes_at(self, start: Int) -> Lanes {
  claim 0 <= start
    and every k in 0..min(lane_count, @size - start) { result[k] == @numbers()[start + k] }

  lanes_of(@room[start..], number => number)
}

pub inline fn Pile.push(edit self, number: u32) {
  claim @numbers() == (old self).numbers() + [number]

  @room[@size] = number
  @size += 1
}

internal inline fn Pile.push_first(edit self, lanes: Lanes, count: Int) {
  proved require 0 <= count <= lane_count
  claim @numbers() == (old self).numbers() + lanes[..count]

  edit end = @room[@size..][..lane_count]
  for k in 0..lane_count { end[k] = lanes[k] }
  @size += count
}

// Adds the lanes whose bits are set in the mask.
pub inline fn Pile.push_chosen(edit self, lanes: Lanes, mask: u8) {
  claim every number: u32 {
    @numbers().has(number)
      == ((old self).numbers().has(number)
        or any k in 0..lane_count { has_bit(mask, k) and lanes[k] == number })
  }

  from = positions_of(mask)
  var chosen: Lanes = [0; lane_count]
  for k in 0..lane_count { chosen[k] = lanes[from[k] & 7] }
  @push_first(chosen, mask.count_ones())
}

pub inline fn lanes_of<T: Any>(items: [T], number_of: fn(T) -> u32) -> Lanes {
  eight = items[..lane_count]
  var lanes: Lanes = [0; lane_count]
  for k in 0..lane_count { lanes[k] = number_of(eight[k]) }
  lanes
}

// Returns a bit for each lane whose number is odd.
pub inline fn odd_lanes(lanes: Lanes) -> u8 {
  claim every k in 0..lane_count { has_bit(result, k) == (lanes[k] % 2 == 1) }

  var mask: u32 = 0
  for k in 0..lane_count {
    mask |= if (lanes[k] & 1) != 0 { u32(1) << k } else { 0 }
  }

  u8.wrap(mask)
}

pub inline fn even_lanes(lanes: Lanes) -> u8 {
  claim every k in 0..lane_count { has_bit(result, k) == (lanes[k] % 2 == 0) }

  ~odd_lanes(lanes)
}

// Returns how many lanes come before the first whose number is odd.
pub inline fn count_until_odd(lanes: Lanes) -> Int {
  claim 0 <= result <= lane_count
  claim every k in 0..lane_count {
    if k <= result { (lanes[k] % 2 == 1) == (k == result) }
  }

  (u32(odd_lanes(lanes)) | (1 << lane_count)).trailing_zeros()
}

// Keeps a mask's bits for the first lanes, or for all of them if there aren't so many.
pub inline fn among_first(mask: u8, count: Size) -> u8 {
  claim every k in 0..lane_count { has_bit(result, k) == (k < count and has_bit(mask, k)) }

  mask & u8((1 << min(count, lane_count)) - 1)
}

pub inline fn halved(lanes: Lanes) -> Lanes {
  claim every k in 0..lane_count { result[k] == lanes[k] / 2 }

  lanes_of(lanes, number => number >> 1)
}

inline fn positions_of(mask: u8) -> [u8; lane_count] {
  claim every lane in 0..lane_count {
    has_bit(mask, lane)
      == any k in 0..lane_count { k < mask.count_ones() and (result[k] & 7) == lane }
  }

  positions[mask]
}

fn positions_in(mask: Int) -> [u8; lane_count] {
  var found = [u8(0); lane_count], count = 0
  for position in 0..lane_count {
    if ((mask >> position) & 1) == 0 { continue }
    found[count] = u8(position)
    count += 1
  }

  found
}
