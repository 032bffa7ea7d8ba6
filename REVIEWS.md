# Reviews

## 2027-01-09, at 96444eb
One small bug, in where a quotation mark is printed. No wrong pairing, penalty or service, no panic
and nothing unduly slow.

### What was tried
All through a separate program that added the package with `stet add`, as README.md says.
- 3,000 random books, against a model written from README.md, with its own solver for services.
  They had slurs, repeats, halves, refrains, shared names, ties, lines of 70 syllables or more,
  penalties over 254, empty books, and services of 0 to 36 hymns, with good and bad choices. Every
  pairing, way, penalty, best total and refusal agreed.
- 3,300 more shortages, each of which listed just the hymns that compete for too few melodies.
- 20,000 printed layouts, in ASCII and not, narrow and wide, against tables made separately.
- 300,000 random texts as both words and music, every character up to U+1FFFF, and about 150 odd
  lines and names by hand. Records with empty or control text, and README.md's examples.
- Size: 200,000 tunes, 176 verses, 600 repeats in a tune and 3,000 notes in a phrase each took well
  under a second. A service from 5,000 tunes of one meter took 0.4 s for 500 hymns, 3 s for 1,000
  and 8 s for 2,000.

### Bug
1. **A straight quotation mark that opens a quotation in mid-line joins the word before it.** No
   syllable or penalty changes.
   - Input: `Hymn.parse("", marked)`, where `marked` is `he *said, " *Come to *me."`.
   - Right: `said,` and then `"Come`. NOTES.md says that punctuation on its own joins the next
     syllable if it opens a quotation, and with `“` it does.
   - Seen: `said,"` and then `Come`, so the layout shows the quotation closing where it opens.

### For the owner to decide
Each of these was seen, and none goes against README.md or NOTES.md.
1. **Should a refrain's heading with other punctuation be sung?** `[Chorus]`, `(Refrain)`,
   `Refrain.` and `Refrain: Praise him` all parse, and make the refrain one more verse, with the
   heading as words. The hymn then usually gets no tunes, and nothing says why.
2. **Should a heading in music be played?** A bare `second half` is now refused, but `first half`,
   `second half;`, `2nd half` and `Refrain` are notes. The tune `first half` / `G *A` /
   `second half:` / `B *C` can't carry two lines of two syllables, and is offered for three, with
   the first laid under the notes `first` and `half`.
3. **Should a Roman verse number be sung?** `I. a-*bide with *me` is offered `G~G *A B *C` with
   penalty 0, and `I.` takes the first note. `Ⅳ.` and `(x2)` are syllables too.
4. **Should punctuation with no space after it make two words one syllable?** `love,and`,
   `love…and` and `主啊，我来` are one syllable each, without warning, though `love—and` is two.
   So is `a-men` if its hyphen is a soft one or a minus sign.
5. **Should a stress mark be allowed after opening punctuation?** `"*Ho-ly`, `(*Lord)` and
   `love —*and` are refused for a misplaced mark. `*"Ho-ly` works, but README.md doesn't say so.
6. **Should a chosen tune be let off the standard?** This is NOTES.md's first open question. A
   family's request that fits perfectly but has familiarity 0 stops the whole service. The message
   is "doesn't suit it", just as for a tune that can't carry the words.
7. **Are names enough to tell melodies apart?** `Old Hundredth` and `Old 100th`, with the same
   notes, are both sung in one service. `Chant in F` and `Chant in F#` count as one melody, as do
   two tunes named `Untitled`, so a service that needs both is refused.
8. **Should `Unsingable` name a verse that fits?** Take the tune `G *A` / `second half:` / `B *C`,
   and a hymn whose verses have two lines of two syllables, but whose first has lost a line. The
   message is "verse 2 can't be sung to this tune", since that's where singing in pairs stops.
