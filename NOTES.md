# Notes

## Rules that must always hold
1. We sing every syllable of every verse, in order, with any refrain after each, and every note has
   a syllable.
2. We slur notes, and repeat music or words, only where the tune allows it. Starting the tune or a
   half again isn't a repeat.
3. A tune is only as good as its worst verse. If one verse can't be sung to it, we aren't offered
   it.
4. The fast search gives exactly the penalties that trying every variant by hand would, and misses
   no suitable tune.
5. The syllables we're warned of are exactly those that cost something.
6. We never sing one melody twice in a service, or a tune that doesn't suit its hymn, and we're only
   told that a service can't be done when it really can't.
7. No verse is dropped, moved or sung twice to make a tune fit, and we never stop halfway through a
   tune.
8. Doubling only adds pairings. A tune that can carry a hymn as written is sung that way, with the
   same penalty and layout, whatever doubling would cost.
9. A tune that we've chosen is never swapped for another entry, even of the same melody, however
   much better that would fit. If it can't be kept, the service is refused.
10. An app that imports the package can be released.

## Other rules
These are the ones that neither SPEC.md nor README.md gives.

### Fitting and planning
- **Repeats.** A section is repeated at most once, and whole. Repeated words are the latest ones of
  their own verse, and are scored each time that they're sung. Twice through, each time takes its
  own repeats, and the second may begin by repeating words from the first. A slur or a repeat costs
  nothing in itself.
- **Ties.** Of equally good layouts, the one that slurs and repeats latest in the tune is chosen.
  Equally good and equally familiar tunes are listed in the book's order.
- **Melodies' names.** In matching them, invisible characters and all of ASCII's signs, such as `#`,
  are ignored like punctuation. Accents and other symbols, such as `♭`, count. Capitals pair as
  Unicode's do by default, so `ß` matches `SS`, and Turkish `ı` doesn't match `I`.
- **A service's faults.** A choice that isn't an index of the book is reported first. Then comes the
  first choice that can't be kept, and only then a shortage of tunes.
- **A service's size.** It fails with `ServiceTooLarge` if its number of hymns times a candidate
  tune's penalty passes about 40 million, which is more than the solver's costs can hold.

### Reading text
- **Characters.** Any of Unicode's spaces is a space, and any of its line breaks but a form feed
  ends a line. A digit may be of any script, or a figure such as `²`, `①` or `½`. An invisible
  character is dropped if it begins a word or follows punctuation.
- **Headings.** `Refrain`, `Chorus` and a `second half` that lacks its colon are recognized whatever
  spaces or invisible characters they have. `second half:` has to be in small letters, as
  `repeat music:` does, and is refused otherwise. A refrain's heading right below another is refused
  as a second refrain.
- **Syllables and words.** A syllable can't hold a `-`, `*` or `+` of its own. A typeset hyphen
  counts as a `-`, and any other dash ends the word before it. Where several runs of signs could end
  a word between two letters, the first does, so `grace,"...how` is `grace,` and `"...how`. An error
  names only the word that's at fault, as if the space had been written.
- **Punctuation that stands alone.** It isn't sung, and nor is a symbol, apart from `&`. It's
  refused if it's marked or hyphenated as a syllable, or if the line has nothing else. Otherwise it
  joins the syllable before it, with no space, or the next one if it begins the line or opens a
  bracket or a quotation. README.md's count says whether a quotation mark opens only if no other
  sign is against it. In a run such as `“,`, and for single quotation marks, Unicode says so.
  Punctuation keeps its order, so what follows an opening sign goes forward with it, and what comes
  before a mark that closes by the count goes back with that.
- **Notes' names.** One can't hold `*`, `+`, `~`, `_`, `|` or `:`. It counts as `repeat` even with
  invisible characters in it, but not with punctuation. One with no letter and no digit is a
  `bad_note`, which is only reported if the music has no other fault.

### Printing
- `Refrain` is printed once in a verse, even if the refrain's first line is sung again.
