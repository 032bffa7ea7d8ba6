# Notes

## Open questions
None.

## Rules that must always hold
1. We sing every syllable of every verse, in order, and every note has a syllable.
2. We slur notes, and repeat music or words, only where the tune allows it.
3. A tune is only as good as its worst verse. If one verse can't be sung to it, we aren't offered it.
4. The fast search gives exactly the penalties that trying every variant by hand would, and misses
   no suitable tune.
5. The syllables we're warned of are exactly those that cost something.
6. We never sing one melody twice in a service, or a tune that doesn't suit its hymn, and we're only
   told that a service can't be done when it really can't.

## Other rules
- A line of words takes exactly one phrase, and a verse takes the whole tune. Lines aren't split or
  joined, and two short verses aren't sung as one long one.
- Refrains and double tunes aren't understood. A refrain that's written once counts as a verse.
- A tune may allow either kind of repeat: its music played a second time with new words, or words
  sung a second time to new music.
- Each verse takes its own best slurs and repeats, so two verses may take different ones.
- The penalties and the default standard are those in README.md.
- Familiarity is the app's rating, and only breaks ties. An app that wants better-known tunes raises
  its standard's `min_familiarity`.
- A section is repeated at most once, and whole. Repeated words are always the latest ones.
- Slurs and repeats cost nothing. Repeated words are scored each time that they're sung.
- Of equally good layouts, the one that slurs and repeats latest is chosen.
- Equally good and equally familiar tunes are listed in the book's order.
- In matching names, invisible characters and all of ASCII's signs, such as `#`, are ignored like
  punctuation. Accents and other symbols, such as `♭`, count. Capitals pair as Unicode's do by
  default, so `ß` matches `SS`, and Turkish `ı` doesn't match `I`.
- Parsed words can't hold a `-`, `*` or `+` of their own, and a note's name can't hold `*`, `+`,
  `~`, `_`, `|` or `:`. Records have no such limits.
- In words and music, any of Unicode's spaces is a space, and any of its line breaks but a form feed
  ends a line. An invisible character is dropped if it begins a word or follows punctuation.
- A typeset hyphen counts as a `-`, and any other dash ends the word before it, with or without a
  space.
- Punctuation or a symbol that stands alone isn't sung, apart from `&`. It joins the syllable before
  it, with no space, or the next one if it begins the line or opens a bracket or a quotation. It's
  refused if it's marked or hyphenated as a syllable, or if the line has nothing else.
- A digit may be of any script, or a figure such as `²`, `①` or `½`. A number that shares its syllable
  with a letter, as in `7th` or `1.O`, is accepted.
- A note's name counts as `repeat` even with invisible characters in it, but not with punctuation.
- A service fails with `ServiceTooLarge` if its number of hymns times a candidate tune's penalty
  passes about 40 million, which is more than the solver's costs can hold.
