// An app that makes every call in README.md, and meets each kind of refusal.
import hymnfit { Hymn, Layout, Service, Standard, Tune, Tunebook }

fn main() {
  book = Tunebook([
    Tune.parse("Plain", 100, "G *A B~C *D"),
    Tune.parse("Halves", 80, "G *A B *C\nsecond half:\n*D E *F G"),
    Tune.parse("Echo", 60, "repeat music: G *A +B *C\nrepeat words: G *A B_C *D"),
    Tune.parse("plain!", 40, "*G A *B C"),
  ])

  hymns: List<Hymn> = [
    Hymn.parse("Abide", "a-*bide with *me\n\n*Ho-ly, *ho-ly"),
    Hymn.parse("Grace", "a-*maz-ing *grace\nRefrain\nhow *sweet the *sound"),
  ]

  for pairings in book.all_pairings(hymns) { Console.print("{pairings}") }
  Console.print("{book.pairings(hymns[0], Standard { max_penalty: 300, allows_doubling: false })}")

  for hymn in hymns {
    for tune in book.tunes { print_layout(hymn, tune) }
  }

  print_service(() => Service.plan(book, hymns))
  print_service(() => Service.plan(book, hymns + hymns))
  print_service(() => Service.plan_around(book, hymns, [none, 2]))
  print_service(() => Service.plan_around(book, hymns, [0, 3]))

  _ = Hymn.parse("", "1. la") catch error { Console.print("{error}") }
  _ = Tune.parse("", 0, "G~") catch error { Console.print("{error}") }
  _ = Layout.of(Hymn.parse("", "la"), book.tunes[0]) catch error { Console.print("{error}") }
}

fn print_layout(hymn: Hymn, tune: Tune) {
  layout = Layout.of(hymn, tune) catch _ { return }
  Console.print("{layout}")
  Console.print("{layout.way.name}: {layout.penalty()} in verse {layout.worst_verse()}")
  for found in layout.awkward() { Console.print("{found.syllable.text}: {found.penalty}") }
}

fn print_service<E: Shown>(plan: fn() -> Service fails E) {
  service = plan() catch error { return Console.print("{error}") }
  Console.print("{service.pairings}")
}
