# Reviews
The bugs below are fixed. The owner has since ruled that signs between two letters end a word, and
that a note's name needs a letter or a digit, as README.md says. Every other question below is
settled as the package behaved then.

## 2027-01-09, at 96444eb
One small bug, in where a quotation mark is printed. No wrong pairing, penalty or service, no panic
and nothing unduly slow.

### What was tried
All through a separate program that added the package with `stet add`, as README.md says.
- 3,000 random books, against a model written from README.md, with its own solver for services.
  They had slurs, repeats, halves, refrains, shared names, ties, lines of 70 syllables or more,
  penalties over 254, empty books, and services of 0 to 36 hymns, with good and bad choices. Every
  pairing, way, penalty, best total and refusal agreed.
- 3,300 more shortages, each of which listed just the hymns that compete for too few melodies.
- 20,000 printed layouts, in ASCII and not, narrow and wide, against tables made separately.
- 300,000 random texts as both words and music, every character up to U+1FFFF, and about 150 odd
  lines and names by hand. Records with empty or control text, and README.md's examples.
- Size: 200,000 tunes, 176 verses, 600 repeats in a tune and 3,000 notes in a phrase each took well
  under a second. A service from 5,000 tunes of one meter took 0.4 s for 500 hymns, 3 s for 1,000
  and 8 s for 2,000.

### Bug
1. **A straight quotation mark that opens a quotation in mid-line joins the word before it.** No
   syllable or penalty changes.
   - Input: `Hymn.parse("", marked)`, where `marked` is `he *said, " *Come to *me."`.
   - Right: `said,` and then `"Come`. NOTES.md says that punctuation on its own joins the next
     syllable if it opens a quotation, and with `“` it does.
   - Seen: `said,"` and then `Come`, so the layout shows the quotation closing where it opens.

### For the owner to decide
Each of these was seen, and none goes against README.md or NOTES.md.
1. **Should a refrain's heading with other punctuation be sung?** `[Chorus]`, `(Refrain)`,
   `Refrain.` and `Refrain: Praise him` all parse, and make the refrain one more verse, with the
   heading as words. The hymn then usually gets no tunes, and nothing says why.
2. **Should a heading in music be played?** A bare `second half` is now refused, but `first half`,
   `second half;`, `2nd half` and `Refrain` are notes. The tune `first half` / `G *A` /
   `second half:` / `B *C` can't carry two lines of two syllables, and is offered for three, with
   the first laid under the notes `first` and `half`.
3. **Should a Roman verse number be sung?** `I. a-*bide with *me` is offered `G~G *A B *C` with
   penalty 0, and `I.` takes the first note. `Ⅳ.` and `(x2)` are syllables too.
4. **Should punctuation with no space after it make two words one syllable?** `love,and`,
   `love…and` and `主啊，我来` are one syllable each, without warning, though `love—and` is two.
   So is `a-men` if its hyphen is a soft one or a minus sign.
5. **Should a stress mark be allowed after opening punctuation?** `"*Ho-ly`, `(*Lord)` and
   `love —*and` are refused for a misplaced mark. `*"Ho-ly` works, but README.md doesn't say so.
6. **Should a chosen tune be let off the standard?** This is NOTES.md's first open question. A
   family's request that fits perfectly but has familiarity 0 stops the whole service. The message
   is "doesn't suit it", just as for a tune that can't carry the words.
7. **Are names enough to tell melodies apart?** `Old Hundredth` and `Old 100th`, with the same
   notes, are both sung in one service. `Chant in F` and `Chant in F#` count as one melody, as do
   two tunes named `Untitled`, so a service that needs both is refused.
8. **Should `Unsingable` name a verse that fits?** Take the tune `G *A` / `second half:` / `B *C`,
   and a hymn whose verses have two lines of two syllables, but whose first has lost a line. The
   message is "verse 2 can't be sung to this tune", since that's where singing in pairs stops.

## 2027-01-09, at a62911f
One serious bug: an app that uses a `Tunebook` can't be released. One more small one with quotation
marks. No wrong pairing, penalty or service, and no panic. The code is as it was for the review
above, so that one's bug and questions still stand.

### What was tried
Where the review above didn't look, again through separate programs, with stet 20270105-b000e3838.
- Releasing an app that imports the package, and not just building it.
- 5,040 services with nothing chosen, against the package as it was before choices (1121253). Each
  service and each refusal's message was the same, ties included, and long ones were as fast. Forty
  had books of 2,047 to 4,500 tunes, which eight tasks then searched and planned from at once.
- The same cases without AVX-512, and 1,204 cases in a development build and as JavaScript. All
  gave the same answers. Hymns and tunes came back unchanged from JSON.
- 1,556 services planned again around half of their own tunes, and again with the book shuffled and
  the hymns reversed. No total of penalty or familiarity changed.
- 60,865 laid-out verses against a list of all their variants, to see how ties fall (question 5).
- The solver's limit. Services of 20,000 hymns, five of them free with penalties of about 2,100,
  were the best possible. A penalty of 2,144 was planned, and 2,148 was `ServiceTooLarge`.
- 16,059 pairs of names that differ in capitals or in how an accent is typed. Only `ı` and `I`
  didn't match, as NOTES.md says. About 120 more odd lines of words and music, by hand.
- Size: 150 psalms on 2,000 chants took 0.2 s, 260 hymns from 50,000 entries of 250 melodies 1.3 s,
  and refusing 20,000 hymns on 300 tunes 8 s.

### Bugs
1. **An app that makes a `Tunebook` can't be released,** so it can't ship a search or a service.
   - Input: `stet new app tool`, and in it `stet add DIR church/hymnfit`. Remove the starter's
     sample and its tests, put README.md's first example in src/main.stet, and run `stet release`.
     A main that only prints `Tunebook([]).tunes.size` will do too.
   - Right: a release. SPEC.md asks for a package that other programs import, this is how README.md
     says to use it, and `stet release` is how a program is shipped.
   - Seen: "release: FAILED: the claim at deps/church.hymnfit/proofs/racks.stet:69 isn't proved",
     with 60 more claims held up by it. It's the same with `--thorough`, with `--fresh` and after
     `stet prove deps`. The app's `stet prove` fails too.
   - The gate doesn't see it. In this repository, `stet prove --thorough --fresh`, `stet release`
     and `stet release demo/main.stet` all pass. In the app, so do `stet build`, `stet prove deps`,
     and a release that only parses and lays out.
   - It fails the same way at 1642e95. At af79cc6, before doubling, it fails at a `proved require`
     in shelves.stet instead, so check a cure by releasing a separate app.
2. **A German quotation mark that stands alone joins the wrong word.** No syllable or penalty
   changes.
   - Input: `Hymn.parse("", marked)`, where `marked` is `er *sprach: „ *Komm “ *und *ging`.
   - Right: `„Komm“` and then `und`. NOTES.md says that punctuation on its own joins the syllable
     before it unless it opens a quotation, and this `“` closes one.
   - Seen: `„Komm` and then `“und`. With `» *Komm «`, both are wrong: `sprach:»`, `Komm`, `«und`.

### For the owner to decide
Each of these was seen, and none is plainly against README.md or NOTES.md.
1. **Should a sign that stands alone in music be a note?** `‖`, `/`, `-`, `,` and `𝄇` all are. The
   tune `G *A ‖` can't carry `a-*bide`, and is offered with penalty 0 for three syllables, the last
   laid under `‖`.
2. **Should a look-alike of a mark be refused?** Text copied from a PDF may have `∗` for `*`, or `˜`
   for `~`. `a-∗bide with ∗me` parses as all unstressed, and costs 6 on `G *A B *C` in place of 0.
   `G˜A` is one note.
3. **Should a pasted bullet, or a cue at the end of a line, be sung?** A word processor's bullet
   (U+F0B7) is a syllable and takes a note. `[Refrain]` or `R.` after a line's last word is one too.
4. **Should every apostrophe be ignored in a name?** `Ein' feste Burg` matches the name with `’`,
   but not with `´` or `ʼ`, which Unicode doesn't class as punctuation. A book that has both
   spellings can get that melody twice in a service.
5. **Does "repeats latest" mean latest in the tune?** Every tie fell that way. In 10 of 2,521 ties
   between repeats, another layout would have repeated later in the singing, at the same penalty.
