// Makes the calls that several modules' tests make, from words and music that are written as text.

import ./layout { Layout }
import ./service { Service }
import ./tunebook { Pairing, Tunebook }
import ./tunes { Tune }
import ./words { Hymn }

pub const grace = "A-*maz-ing *grace, +how *sweet the *sound\nthat *saved a *wretch like *me"
pub const help = "O *God, our *help in *a-ges *past,\nour *hope for *years to *come"

// The texts of the first line's syllables.
pub fn syllables_in(marked: Str) -> List<Text> {
  Hymn.parse("", marked).verses[0].lines[0].syllables.map(syllable => syllable.text)
}

pub fn layout_of(marked: Str, music: Str) -> Layout {
  Layout.of(Hymn.parse("", marked), Tune.parse("", 50, music))
}

// Takes each tune's familiarity and music. They have no names, so each is a melody of its own.
pub fn book_of(tunes: [(Int, Str)]) -> Tunebook {
  Tunebook(tunes.map(((familiarity, music)) => Tune.parse("", familiarity, music)))
}

pub fn planned(book: Tunebook, hymns: [Str]) -> List<Pairing> {
  Service.plan(book, hymns.map(marked => Hymn.parse("", marked))).pairings
}

// What a parser returns or fails with, as one value that can be compared.
pub fn outcome_of<T: Owned, E>(parse: fn() -> T fails E) -> (T?, E?) {
  parsed = parse() catch error { return (none, error) }
  (parsed, none)
}
