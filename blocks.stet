// Packs tunes side by side, one in each lane of a vector, for scan.stet to score. The tunes in a
// block have the same sections and repeats, so they all take the same steps.

import ./tunes { Note, Pass, PassKind, Phrase, Tune, passes_of }
import ./underlay { stress_penalty }
import ./words { Stress }

pub const lane_count = 32

// A byte for each tune of a block. Sums of penalties stop at too_high, which also stands for
// something that can't be sung.
pub type Row = [u8; lane_count]

pub const too_high: u8 = 255

// One note of each tune. `begin` is the cost of beginning a syllable there, for each stress, and
// `slur` is the cost of carrying one on, which is 0 or too_high.
pub data Column { begin: [Row; 3], slur: Row }

// One phrase of each tune. None of them can carry fewer than `fewest_syllables`, or more than there
// are columns.
pub data PackedPhrase { first_column: Size, column_count: Size, fewest_syllables: Size }

// A range of counts of lines, which includes both ends.
pub data LineCounts { fewest: Size, most: Size }

// `later` is how many new lines of words the passes after this one can take.
pub data PackedPass { kind: PassKind, first_phrase: Size, phrase_count: Size, later: LineCounts }

pub data Block {
  // The rank of the tune in each lane. Any lanes after those can't sing anything.
  ranks: List<u32>,
  familiarity: Row,
  line_counts: LineCounts,
  passes: List<PackedPass>,
  phrases: List<PackedPhrase>,
  columns: List<Column>,
}

// `ranking` holds the index of each tune, and a tune's position there is its rank.
pub fn pack(tunes: [Tune], ranking: [Size]) -> List<Block> {
  var blocks = List<Block>()
  ranks = List.filled_by(ranking.size, rank => u32(rank))
  for _, alike in ranks.group_by(rank => form_of(tunes[ranking[rank]])) {
    // With like meters together, a hymn in another meter passes over a whole block at once.
    by_meter = alike.sorted_by(rank => meter_of(tunes[ranking[rank]]))
    for chunk in by_meter.chunks(lane_count) { blocks.push(pack_block(tunes, ranking, chunk)) }
  }

  blocks
}

fn form_of(tune: Tune) -> List<(Int, Int)> {
  tune.sections.map(section => (Int(section.phrases.size), Int(section.repeat)))
}

fn meter_of(tune: Tune) -> List<Int> {
  tune.sections.flat_map(section => section.phrases.map(phrase => fewest_syllables(phrase)))
}

fn fewest_syllables(phrase: Phrase) -> Int { phrase.notes.count(note => note.slur is :unslurred) }

fn pack_block(tunes: [Tune], ranking: [Size], ranks: [u32]) -> Block {
  model = tunes[ranking[ranks[0]]]
  (passes, line_counts) = pack_passes(model)
  var block = Block {
    ranks,
    familiarity: [0; lane_count],
    line_counts,
    passes,
    phrases: [],
    columns: [],
  }

  for lane, rank in ranks {
    block.familiarity[lane] = u8(tunes[ranking[rank]].familiarity)
  }

  for s, section in model.sections {
    for p in 0..section.phrases.size {
      block.add_phrase(ranks.map(rank => tunes[ranking[rank]].sections[s].phrases[p]))
    }
  }

  block
}

// Also returns how many lines a whole verse can have.
fn pack_passes(tune: Tune) -> (List<PackedPass>, LineCounts) {
  var packed = List<PackedPass>(), later = LineCounts { fewest: 0, most: 0 }
  var first_phrases: List<Int> = [0]
  for index, section in tune.sections {
    first_phrases.push(first_phrases[index] + section.phrases.size)
  }

  for pass in reverse passes_of(tune) {
    first_phrase = first_phrases[pass.section]
    phrase_count = tune.sections[pass.section].phrases.size
    packed.push(PackedPass { kind: pass.kind, first_phrase, phrase_count, later })
    later.most += phrase_count
    if pass.kind is :plain { later.fewest += phrase_count }
  }

  packed.reverse()
  (packed, later)
}

fn Block.add_phrase(edit self, phrases: [Phrase]) {
  // A phrase that's shorter than the others ends in notes that have to be slurred, at no cost.
  padding = Column { begin: [[too_high; lane_count]; 3], slur: [0; lane_count] }
  var columns = List<Column>()
  for lane, phrase in phrases {
    // A required slur offers no choice and costs nothing, so it needs no column.
    for index, note in phrase.notes.filter(note => note.slur is not :required) {
      columns.grow_to(index + 1, padding)
      columns[index].set(lane, note)
    }
  }

  fewest = phrases.map(phrase => fewest_syllables(phrase)).min() else panic("a block has a tune")
  @phrases.push(PackedPhrase {
    first_column: @columns.size,
    column_count: columns.size,
    fewest_syllables: fewest,
  })

  @columns.append(columns)
}

fn Column.set(edit self, lane: Size, note: Note) {
  for stress in Stress.all {
    @begin[Int(stress)][lane] = stress_penalty(stress, note.beat)
  }

  @slur[lane] = if note.slur is :optional { 0 } else { too_high }
}
