// Lists the tunes that suit each hymn, plans a service, and prints its first hymn under the notes.
import hymnfit { Layout, Service, Tunebook }
import ./hymnal

fn main() {
  book = Tunebook(hymnal.tunes())
  hymns = hymnal.hymns()
  for index, pairings in book.all_pairings(hymns) {
    names = pairings.map(pairing => "{book.tunes[pairing.tune].name} ({pairing.penalty})")
    Console.print("{hymns[index].title}: {names.join(", ")}")
  }

  Console.print("\nThe service:")
  service = Service.plan(book, hymns)
  for index, pairing in service.pairings {
    Console.print("{index + 1}. {hymns[index].title}, to {book.tunes[pairing.tune].name}")
  }

  layout = Layout.of(hymns[0], book.tunes[service.pairings[0].tune])
  Console.print("\n{layout}")
  for found in layout.awkward() {
    place = "verse {found.verse + 1}, line {found.line + 1}"
    Console.print("Awkward in {place}: \"{found.syllable.text}\" falls on a {found.beat.name} beat")
  }
}
