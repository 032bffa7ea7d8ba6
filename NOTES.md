# Notes

## Rules that must always hold
1. We sing every syllable of every verse, in order, with any refrain after each, and every note has
   a syllable.
2. We slur notes, and repeat music or words, only where the tune allows it. Starting the tune or a
   half again isn't a repeat.
3. A tune is only as good as its worst verse. If one verse can't be sung to it, we aren't offered
   it.
4. The fast search gives exactly the penalties that trying every variant by hand would, and misses
   no suitable tune.
5. The syllables we're warned of are exactly those that cost something.
6. We never sing one melody twice in a service, or a tune that doesn't suit its hymn, and we're only
   told that a service can't be done when it really can't.
7. No verse is dropped, moved or sung twice to make a tune fit, and we never stop halfway through a
   tune.
8. Doubling only adds pairings. A tune that can carry a hymn as written is sung that way, with the
   same penalty and layout, whatever doubling would cost.
9. A tune that we've chosen is never swapped for another entry, even of the same melody, however
   much better that would fit. If it can't be kept, the service is refused.
10. An app that imports the package can be released.

## Other rules
- A line of words takes exactly one phrase. Lines aren't split or joined.
- All of a hymn's verses are sung in one way: as written, in pairs or twice through, whichever is
  the first that can carry every verse. If that way costs too much, the tune isn't offered.
- Twice through, each time takes its own repeats, and the second may begin by repeating words from
  the first. In pairs, repeated words never come from another verse.
- A refrain is fitted and scored as the last lines of each verse, so it may take other slurs, or
  another half of the tune, from one verse to the next.
- `Refrain` is printed once in a verse, even if the refrain's first line is sung again.
- A refrain's heading may have spaces around it or before its colon, and invisible characters in it.
  With a mark, a hyphen or anything else on its line, as in `*Cho-rus`, it's sung. A heading right
  below another is refused as a second refrain.
- `second half:` is written in small letters, as `repeat music:` is, and is refused otherwise.
- A line of music that holds only `second half`, in any capitals and without its colon, is refused,
  whatever spaces or invisible characters it has. With a mark or another note, it's read as notes.
- A tune may allow either kind of repeat: its music played a second time with new words, or words
  sung a second time to new music.
- Each verse takes its own best slurs and repeats, so two verses may take different ones.
- The penalties and the default standard are those in README.md.
- Familiarity is the app's rating, and only breaks ties. An app that wants better-known tunes raises
  its standard's `min_familiarity`.
- A section is repeated at most once, and whole. Repeated words are always the latest ones.
- Slurs and repeats cost nothing. Repeated words are scored each time that they're sung.
- Of equally good layouts, the one that slurs and repeats latest in the tune is chosen.
- Equally good and equally familiar tunes are listed in the book's order.
- In matching names, invisible characters and all of ASCII's signs, such as `#`, are ignored like
  punctuation. Accents and other symbols, such as `♭`, count. Capitals pair as Unicode's do by
  default, so `ß` matches `SS`, and Turkish `ı` doesn't match `I`.
- Parsed words can't hold a `-`, `*` or `+` of their own, and a note's name can't hold `*`, `+`,
  `~`, `_`, `|` or `:`. Records have no such limits.
- In words and music, any of Unicode's spaces is a space, and any of its line breaks but a form feed
  ends a line. An invisible character is dropped if it begins a word or follows punctuation.
- A typeset hyphen counts as a `-`, and any other dash ends the word before it, with or without a
  space.
- Where two letters of a syllable have several runs of `,` `.` `;` `:` `!` `?` `…` between them, the
  word ends after the first, so `grace,"...how` is `grace,` and `"...how`. An error names only the
  word that's at fault, as if the space had been written.
- Punctuation or a symbol that stands alone isn't sung, apart from `&`. It joins the syllable before
  it, with no space, or the next one if it begins the line or opens a bracket or a quotation. It's
  refused if it's marked or hyphenated as a syllable, or if the line has nothing else.
- A quotation mark is placed by README.md's count only if it has no other sign against it. In a run
  such as `“,`, and for single quotation marks, Unicode says which marks open a quotation.
- Punctuation keeps its order. So what follows an opening sign joins the next syllable with it, and
  what comes before a quotation mark that closes by the count joins the syllable before with that.
- A digit may be of any script, or a figure such as `²`, `①` or `½`. A number that shares its
  syllable with a letter, as in `7th` or `1.O`, is accepted.
- A note with no letter and no digit is a `bad_note`, and is only reported if the music has no other
  fault.
- A note's name counts as `repeat` even with invisible characters in it, but not with punctuation.
- A choice that isn't an index of the book is reported before any other fault in a service. Then
  comes the first choice that can't be kept, and only then a shortage of tunes.
- A service fails with `ServiceTooLarge` if its number of hymns times a candidate tune's penalty
  passes about 40 million, which is more than the solver's costs can hold.
