// Scores a hymn against a block of tunes at once, with one tune in each lane.
//
// Two dynamic programs stand in for listing a tune's variants: one chooses the slurs in a line, and
// the other the repeats in a verse. Bytes hold any penalty that's worth singing, and since nothing
// is ever subtracted, a sum that stops at too_high leaves all the lower ones exact.

import masks
import ./blocks { Block, Column, LineCounts, PackedPass, Row, lane_count, too_high }
import ./tunes { Familiarity }
import ./words { Hymn, Line, Syllable, Verse }

pub type ExactPenalty = u8 where it < too_high

pub data Hit { rank: u32, penalty: u8 }

// Returns the tunes that meet both limits, with their worst verses' penalties, in no set order.
pub simd fn scan(
  blocks: [Block],
  hymn: Hymn,
  max_penalty: ExactPenalty,
  min_familiarity: Familiarity,
) -> List<Hit> {
  var hits = List<Hit>(), scratch = Scratch.for_hymn(hymn)
  for block in blocks {
    var worst: Row = [0; lane_count]
    for k in 0..lane_count {
      worst[k] = if block.familiarity[k] >= u8(min_familiarity) { 0 } else { too_high }
    }

    var suitable = lanes_within(worst, max_penalty)
    for verse in hymn.verses {
      if suitable == 0 { break }
      penalties = verse_penalties(block, verse, suitable, max_penalty, edit scratch)
      for k in 0..lane_count { worst[k] = max(worst[k], penalties[k]) }
      suitable = lanes_within(worst, max_penalty)
    }

    while suitable != 0 {
      lane = masks.first_set_bit(suitable)
      hits.push(Hit { rank: block.ranks[lane], penalty: worst[lane] })
      suitable = masks.clear_first_set_bit(suitable)
    }
  }

  hits
}

type Scratch { by_lines_sung: List<Row>, by_syllable: List<Row> }

fn Scratch.for_hymn(hymn: Hymn) -> Scratch {
  var most_lines = 0, most_syllables = 0
  for verse in hymn.verses {
    most_lines = max(most_lines, verse.lines.size)
    for line in verse.lines { most_syllables = max(most_syllables, line.syllables.size) }
  }

  Scratch {
    by_lines_sung: List.filled(most_lines + 1, unsingable),
    by_syllable: List.filled(most_syllables, unsingable),
  }
}

const unsingable: Row = [too_high; lane_count]

// Gives up, and returns too_high in every lane, once all the wanted lanes are over max_penalty.
inline fn verse_penalties(
  block: Block,
  verse: Verse,
  wanted: u64,
  max_penalty: u8,
  edit scratch: Scratch,
) -> Row {
  line_count = verse.lines.size
  if not (block.line_counts.fewest <= line_count <= block.line_counts.most) { return unsingable }

  // best[n] is the least penalty for singing n lines in the passes so far. It's only kept for each
  // n from low to high, which are those that leave the later passes a count that they could take.
  edit best = scratch.by_lines_sung
  var low = 0, high = 0
  best[0] = [0; lane_count]
  for pass in block.passes {
    size = pass.phrase_count
    next_low = max(if pass.kind is :plain { low + size } else { low }, line_count - pass.later.most)
    next_high = min(high + size, line_count - pass.later.fewest)

    // Going down lets each entry be replaced in place, as it depends on no higher one.
    var lowest = unsingable
    for sung in reverse next_low..next_high + 1 {
      // New words and an echo both sing the lines that end at `sung`, and differ in what came
      // before.
      var cost = if low <= sung - size { best[sung - size] } else { unsingable }
      if pass.kind is :may_echo and sung <= high { cost = lesser(cost, best[sung]) }
      if sung >= size {
        for p in 0..size {
          if (lanes_within(cost, max_penalty) & wanted) == 0 { break }
          line = verse.lines[sung - size + p]
          cost = plus(
            cost,
            line_penalties(block, pass.first_phrase + p, line.syllables, edit scratch.by_syllable),
          )
        }
      } else {
        cost = unsingable
      }

      if pass.kind is :may_skip and sung <= high { cost = lesser(cost, best[sung]) }
      best[sung] = cost
      lowest = lesser(lowest, cost)
    }

    if (lanes_within(lowest, max_penalty) & wanted) == 0 { return unsingable }
    (low, high) = (next_low, next_high)
  }

  best[line_count]
}

inline fn line_penalties(
  block: Block,
  phrase_index: Int,
  syllables: [Syllable],
  edit best: [Row],
) -> Row {
  phrase = block.phrases[phrase_index]
  count = syllables.size
  if not (phrase.fewest_syllables <= count <= phrase.column_count) { return unsingable }

  // best[i] is the least penalty for the syllables up to i, with `slurred` notes slurred among
  // them.
  columns = block.columns[phrase.first_column..][..phrase.column_count]
  var cost: Row = [0; lane_count]
  for i, syllable in syllables {
    cost = plus(cost, columns[i].begin[Int(syllable.stress)])
    best[i] = cost
  }

  for slurred in 1..columns.size - count + 1 {
    shifted = columns[slurred..][..count]
    cost = unsingable
    for i, syllable in syllables {
      cost =
        lesser(plus(cost, shifted[i].begin[Int(syllable.stress)]), plus(best[i], shifted[i].slur))
      best[i] = cost
    }
  }

  cost
}

inline fn plus(a: Row, b: Row) -> Row {
  var sum = a
  for k in 0..lane_count { sum[k] = a[k].saturating_add(b[k]) }
  sum
}

inline fn lesser(a: Row, b: Row) -> Row {
  var least = a
  for k in 0..lane_count { least[k] = min(a[k], b[k]) }
  least
}

inline fn lanes_within(penalties: Row, limit: u8) -> u64 {
  masks.bitmask_x32(k => penalties[k] <= limit)
}
