// Chooses the best slurs for one line of words, in every lane of a block at once.

part proofs/slurs

import ./rows { Row, capped, code_cost, lesser, penalties_on, plus, too_high, unsingable }
import ./rules { both, either, is_no_worse, line_cost, rest_of_line, syllable_cost }
import ./shelves {
  Codes, Shelf, ShelvedPhrase, code_at, lane_count, optional_before, unslurred_before,
}
import ./tunes { Note, Phrase, Tune, phrases_of }
import ./words { Line, Syllable }

// Chooses the slurs in a line by a dynamic program. An extra is a syllable that begins on a note
// which could have been slurred.
internal inline fn line_penalties(
  phrase: ShelvedPhrase,
  rows: [Codes],
  syllables: [Syllable],
  edit best: List<Row>,
) -> Row {
  proved require phrase.is_valid()
  claim every k in 0..lane_count { result[k] == lane_line_cost(phrase, rows, k, syllables) }

  if not (phrase.fewest_syllables <= syllables.size <= phrase.most_syllables) { return unsingable }
  extras = syllables.size - phrase.fewest_syllables
  if extras == 0 { return with_every_slur(phrase, rows, syllables) }
  if extras == 1 { return with_few_extras<2>(phrase, rows, syllables) }
  if extras == 2 { return with_few_extras<3>(phrase, rows, syllables) }

  // best[n] is the least penalty for the notes so far, with n extras among them. It's only kept for
  // each n from low to high, which are those that the slots so far allow and the rest can complete.
  beats = rows[phrase.first_row..]
  best.grow_to(extras + 1, unsingable)
  best[0] = [0; lane_count]
  var low = 0, high = 0, slot = 0
  for position in 0..phrase.fewest_syllables {
    invariant is_after_slots(phrase, position, slot)
      and is_band(phrase, slot, extras, low, high)
      and best.size > extras
    invariant every n in low..high + 1 {
      is_cost_row(best[n], phrase, rows, syllables, position, slot, n)
    }

    for n in low..high + 1 {
      invariant every m in low..n {
        is_cost_row(best[m], phrase, rows, syllables, position + 1, slot, m)
      }

      best[n] = plus(best[n], penalties_on(beats[position], syllables[position + n].stress))
    }

    while slot < phrase.slots.size and phrase.slots[slot] == position + 1 {
      invariant phrase.is_point(position + 1, slot)
        and is_band(phrase, slot, extras, low, high)
        and best.size > extras

      if high < extras {
        high += 1
        best[high] = unsingable
      }

      for n in reverse low + 1..high + 1 {
        invariant every m in n..high + 1 {
          is_cost_row(best[m], phrase, rows, syllables, position + 1, slot + 1, m)
        }

        extra = penalties_on(beats[phrase.fewest_syllables + slot], syllables[position + n].stress)
        best[n] = lesser(best[n], plus(best[n - 1], extra))
      }

      slot += 1
      low = max(low, extras - (phrase.slots.size - slot))
    }
  }

  best[extras]
}

// The same program for `counts` - 1 extras, with its rows in registers.
inline fn with_few_extras<counts>(
  phrase: ShelvedPhrase,
  rows: [Codes],
  syllables: [Syllable],
) -> Row {
  proved require phrase.is_valid()
  claim is_cost_row(
    result,
    phrase,
    rows,
    syllables,
    phrase.fewest_syllables,
    phrase.slots.size,
    counts - 1,
  )

  beats = rows[phrase.first_row..]
  var best = [unsingable; counts], slot = 0
  best[0] = [0; lane_count]
  for position in 0..phrase.fewest_syllables {
    invariant is_after_slots(phrase, position, slot)
    invariant every n in 0..counts {
      is_cost_row(best[n], phrase, rows, syllables, position, slot, n)
    }

    near = syllables[position..position + counts]
    for n in 0..counts {
      invariant every m in 0..n {
        is_cost_row(best[m], phrase, rows, syllables, position + 1, slot, m)
      }

      invariant every m in n..counts {
        is_cost_row(best[m], phrase, rows, syllables, position, slot, m)
      }

      best[n] = plus(best[n], penalties_on(beats[position], near[n].stress))
    }

    while slot < phrase.slots.size and phrase.slots[slot] == position + 1 {
      invariant phrase.is_point(position + 1, slot)
      invariant every n in 0..counts {
        is_cost_row(best[n], phrase, rows, syllables, position + 1, slot, n)
      }

      for n in reverse 1..counts {
        invariant every m in 0..n {
          is_cost_row(best[m], phrase, rows, syllables, position + 1, slot, m)
        }

        invariant every m in n..counts {
          is_cost_row(best[m], phrase, rows, syllables, position + 1, slot + 1, m)
        }

        extra = penalties_on(beats[phrase.fewest_syllables + slot], near[n].stress)
        best[n] = lesser(best[n], plus(best[n - 1], extra))
      }

      slot += 1
    }
  }

  best[counts - 1]
}

inline fn with_every_slur(phrase: ShelvedPhrase, rows: [Codes], syllables: [Syllable]) -> Row {
  proved require phrase.is_valid()
  claim is_cost_row(result, phrase, rows, syllables, syllables.size, phrase.slots.size, 0)

  beats = rows[phrase.first_row..]
  var cost: Row = [0; lane_count]
  for position, syllable in syllables {
    cost = plus(cost, penalties_on(beats[position], syllable.stress))
  }

  cost
}
