// Arithmetic on rows of penalties, with one tune in each lane.
//
// Bytes hold any penalty that's worth singing, and since nothing is ever subtracted, a sum that
// stops at too_high leaves all the lower ones exact.

import masks
import ./rules { syllable_cost }
import ./shelves { Codes, lane_count }
import ./underlay { penalties }
import ./words { Stress }

// A penalty for each tune of a block.
pub type Row = [u8; lane_count]

// Also stands for something that can't be sung.
pub const too_high: u8 = 255

pub type ExactPenalty = u8 where it < too_high

pub const unsingable: Row = [too_high; lane_count]

pub inline fn penalties_on(beats: Codes, stress: Stress) -> Row {
  claim every k in 0..lane_count { result[k] == code_cost(stress, beats[k]) }

  looked_up(penalties[Int(stress)], beats)
}

pub inline fn looked_up(values: [u8; 16], codes: Codes) -> Row {
  claim every k in 0..lane_count { result[k] == values[codes[k]] }

  var found = unsingable
  for k in 0..lane_count { found[k] = values[Int(codes[k])] }
  found
}

pub inline fn plus(a: Row, b: Row) -> Row {
  claim every k in 0..lane_count { result[k] == min(a[k] + b[k], too_high) }

  var sum = a
  for k in 0..lane_count { sum[k] = a[k].saturating_add(b[k]) }
  sum
}

// Rules out the lanes whose counts are too low.
pub inline fn where_at_least(counts: Codes, least: u8, row: Row) -> Row {
  claim every k in 0..lane_count {
    result[k] == if counts[k] < least { too_high } else { row[k] }
  }

  var kept = row
  for k in 0..lane_count {
    kept[k] = if counts[k] < least { too_high } else { row[k] }
  }

  kept
}

// Rules out the lanes in which the other row is 0.
pub inline fn without(row: Row, other: Row) -> Row {
  claim is_without(result, row, other)

  var kept = row
  for k in 0..lane_count {
    kept[k] = if other[k] == 0 { too_high } else { row[k] }
  }

  kept
}

pub inline fn lesser(a: Row, b: Row) -> Row {
  claim every k in 0..lane_count { result[k] == min(a[k], b[k]) }

  var least = a
  for k in 0..lane_count { least[k] = min(a[k], b[k]) }
  least
}

pub inline fn greater(a: Row, b: Row) -> Row {
  claim every k in 0..lane_count { result[k] == max(a[k], b[k]) }

  var most = a
  for k in 0..lane_count { most[k] = max(a[k], b[k]) }
  most
}

pub inline fn lanes_within(row: Row, limit: u8) -> u64 {
  claim every k in 0..lane_count { has_bit(result, k) == (row[k] <= limit) }
  claim (result == 0) == every k in 0..lane_count { row[k] > limit }

  masks.bitmask_x64(k => row[k] <= limit)
}

// A cost as a lane holds it.
pub spec fn capped(cost: Int?) -> Int { min(cost else too_high, too_high) }

// Whether a value is a cost, as far as a search with this limit can tell.
pub spec fn agrees(value: Int, cost: Int?, limit: Int) -> Bool {
  min(value, limit + 1) == min(capped(cost), limit + 1)
}

pub spec fn code_cost(stress: Stress, code: Int) -> Int {
  claim 0 <= result <= too_high

  match code {
    0 => syllable_cost(stress, :weak)
    1 => syllable_cost(stress, :medium)
    2 => syllable_cost(stress, :strong)
    else => too_high
  }
}

pub spec fn is_without(row: Row, before: Row, other: Row) -> Bool {
  every k in 0..lane_count {
    row[k] == if other[k] == 0 { too_high } else { before[k] }
  }
}
