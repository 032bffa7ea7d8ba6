// An app whose own claims rest on the package's, for each call that has any. Its release has to
// prove the package's claims again, as that of every_call.stet doesn't.
import hymnfit { Awkward, Hymn, Layout, Pairing, Service, TooFewTunes, Tune, Tunebook }

fn search(tunes: List<Tune>, hymn: Hymn) -> List<Pairing> {
  claim every pairing in result { pairing.tune < tunes.size and pairing.penalty <= 12 }

  Tunebook(tunes).pairings(hymn)
}

fn search_all(book: Tunebook, hymns: [Hymn]) -> List<List<Pairing>> {
  claim result.size == hymns.size
  claim every pairings in result {
    every pairing in pairings { pairing.tune < book.tunes.size }
  }

  book.all_pairings(hymns)
}

fn lay_out(hymn: Hymn, tune: Tune) -> Layout {
  claim if succeeds { result.verses.size == hymn.verses.size }

  Layout.of(hymn, tune)
}

// Layout.penalty only claims the first two of these, and SungVerse.penalty has to give the rest.
fn highest_penalty(layout: Layout) -> Int {
  claim every verse in layout.verses { verse.cost() <= result }
  claim any verse in layout.verses { verse.cost() == result }
  claim every verse in layout.verses { verse.penalty() <= result }
  claim any verse in layout.verses { verse.penalty() == result }

  layout.penalty()
}

fn worst_penalty(layout: Layout) -> Int {
  claim result == layout.penalty()

  layout.verses[layout.worst_verse()].penalty()
}

fn warnings(layout: Layout) -> List<Awkward> {
  claim if layout.verses is [verse] and verse.lines.is_empty() { result.is_empty() }

  layout.awkward()
}

fn plan(book: Tunebook, hymns: [Hymn]) -> Service {
  claim if succeeds { result.pairings.all_distinct(pairing => pairing.tune) }
  claim if fails TooFewTunes(shortage) { shortage.melody_count() < shortage.hymns.size }

  Service.plan(book, hymns)
}

fn keep_first_tune(book: Tunebook, hymn: Hymn) -> Service {
  claim if succeeds { result.pairings[0].tune == 0 }

  Service.plan_around(book, [hymn], [0])
}

fn main() {
  book = Tunebook([Tune.parse("Falling", 50, "*G A"), Tune.parse("Rising", 50, "G *A")])
  hymn = Hymn.parse("Abide", "a-*bide")
  Console.print("{search(book.tunes, hymn)} {search_all(book, [hymn])}")
  Console.print("{plan(book, [hymn]).pairings} {keep_first_tune(book, hymn).pairings}")

  layout = lay_out(hymn, book.tunes[0])
  Console.print("{highest_penalty(layout)} {worst_penalty(layout)} {warnings(layout).size}")
}
