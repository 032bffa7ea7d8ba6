import random
import ./plain
import ./samples { one_of }
import ./shelves { shelve }

test "a rack gives each way's penalties, whether or not an earlier way would do" (seed: Int) {
  var rng = random.new(seed), scanner = Scanner.new()
  model = samples.any_tune(edit rng)
  tunes = List
    .filled_by(1 + rng.below(20), _ => samples.tune_like(edit rng, model))
    .sorted_by(tune => -tune.familiarity)
  racks = shelve(tunes, List.filled_by(tunes.size, index => Size(index)), is_doubled: true)
  for _ in 0..3 {
    hymn = samples.hymn_for(edit rng, one_of(edit rng, tunes))
    query = Query.of(hymn)
    for rack in racks {
      for way in plain.ways {
        live = scanner.scan(rack, way, query, 100, 0)
        for lane, rank in rack.ranks {
          found = if live == 0 { too_high } else { scanner.worst[0][lane] }
          expect min(found, 101) == min(plain.way_penalty(hymn, tunes[rank], way) else 101, 101)
        }
      }
    }
  }
}
