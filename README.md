# hymnfit
A congregation can sing new words at once if it knows the tune and the stresses fall in the right
places. hymnfit is a Stet package that finds such tunes. Your app gives it hymns with their stresses
marked, and tunes with their beats marked. It ranks the tunes that can carry every verse, lays the
words under the notes, points out the awkward syllables, and picks different melodies for a service.

## Writing a hymn
Write each line of the hymn on a line of its own, and leave a blank line between verses. Put a `-`
between the syllables of a word, and a `*` before each stressed syllable. Put a `+` before a light
one, which sits well on any beat, as most small words do. The rest are unstressed.

```
A-*maz-ing *grace, +how *sweet the *sound
that *saved a *wretch like *me
```

If the hymn has a refrain, write it once, after a verse, below a line that says only `Refrain` or
`Chorus`. It runs to the next blank line, and is sung after every verse. Leave out verse numbers and
other headings.

## Writing a tune
Write the notes with spaces between them. Their names are only for display, so they can be pitches,
sol-fa or numbers. Put a `*` before a note on a strong beat, and a `+` before one on a medium beat.
The rest are weak. A phrase is the music for exactly one line of words, and a `|` divides two
phrases.

```
D *G B~G *B A *G E *D | D *G B~G *B A *D
```

A slur holds one syllable over several notes. `B~G` may be slurred or not, as each verse needs, and
`B_G` is always slurred.

Each line of music is a section of the tune. A section that begins with `repeat music:` may be
played twice, to new words. One that begins with `repeat words:` may take the last lines of words
again. A line that says only `second half:` marks where that half of the tune begins, so that short
verses can take a half each.

## A first program
Make an app and add the package to it, where DIR is the full path of this folder:

```sh
stet new app tool empty
cd app
stet add DIR church/hymnfit
```

Replace src/main.stet with this program, and run it with `stet run src/main.stet`.

```stet
import church/hymnfit { Hymn, Layout, Service, Tune, Tunebook }

fn main() {
  // The number says how well the congregation knows the tune, from 0 to 100.
  book = Tunebook([
    Tune.parse("New Britain", 100, "D *G B~G *B A *G E *D | D *G B~G *B A *D"),
    Tune.parse("St Anne", 80, "G *E A +G C *C B +C | G *C G +A F# *G"),
  ])

  hymn = Hymn.parse("Our help", """
    *Un-der the *shad-ow +of thy *throne
    thy *saints have *dwelt se-*cure
    """)

  // List the tunes that suit the hymn, best first.
  for pairing in book.pairings(hymn) {
    Console.print("{book.tunes[pairing.tune].name}: {pairing.penalty}")
  }

  // Pick a tune for each hymn of a service, and print the words under its notes.
  service = Service.plan(book, [hymn])
  Console.print("{Layout.of(hymn, book.tunes[service.pairings[0].tune])}")
}
```

It prints this:

```text
New Britain: 7
St Anne: 7
Verse 1, penalty 7
D    *G   B_G  *B     A   *G  E    *D
Un-  der  the  shad-  ow  of  thy  throne
^    ^
D    *G      B_G   *B     A    *D
thy  saints  have  dwelt  se-  cure
```

The 7 is a penalty, and 0 would be a perfect fit. Each `^` marks an awkward syllable. Here the
stressed "Un" falls on a weak beat, and the unstressed "der" on a strong one. The two tunes fit
equally well, so the more familiar comes first.

demo/ has whole hymns and tunes. To run it, type `stet run demo/main.stet` in this folder.

## How a tune is judged
A syllable's penalty depends on the beat that it starts on, and it's awkward if that isn't 0. A
verse's penalty is the sum, with the slurs and repeats that suit that verse best. A pairing of a hymn
and a tune has the penalty of its worst verse.

| | weak | medium | strong |
|-|-:|-:|-:|
| unstressed | 0 | 2 | 3 |
| light | 0 | 0 | 0 |
| stressed | 4 | 0 | 0 |

A tune suits a hymn if it can carry every verse and meets your standard. The default is
`Standard { max_penalty: 12, min_familiarity: 1, allows_doubling: true }`. Beyond that, familiarity
only breaks ties, so raise `min_familiarity` if you want better-known tunes.

### Three ways to sing a hymn
All of a hymn's verses are sung in the first of these ways that can carry every one of them,
whatever its penalty. If that way costs too much, the tune isn't offered. The last two are called
doubling.

| `way` | Each verse takes | Its `part` | Its printed heading adds |
|-|-|-|-|
| `:as_written` | The whole tune. | `:whole` | |
| `:in_pairs` | The two halves by turns, and an odd last verse the second half again. It needs two verses, and a tune that marks its halves. | `:first_half` or `:second_half` | `first half` or `second half` |
| `:twice_through` | The tune twice, as if its sections were written out twice. | `:twice` | `tune twice` |

Each verse keeps its own penalty, so both times through are added together, and paired verses
aren't. A layout's sections are those of the tune as given. Starting it again isn't a repeat, and a
line's `is_second_time` says which time it's in.

With `allows_doubling: false`, the search and the service offer only pairings as written. A layout
always tries all three ways. If none will do, each that applies has a first verse that it can't
carry, and `Unsingable` names the latest of those.

## The calls
| Call | What it gives |
|-|-|
| `Tunebook(tunes)` | The tunes, packed for searching. Make it once. |
| `book.pairings(hymn, standard)` | Every suitable tune, with its `penalty` and `way`, by lowest penalty and then most familiar. |
| `book.all_pairings(hymns, standard)` | The same for many hymns, on all cores. |
| `Layout.of(hymn, tune)` | Each syllable with its notes, and `way`, `penalty()`, `worst_verse()` and `awkward()`. It fails with `Unsingable`, which names the verse. |
| `Service.plan(book, hymns, standard)` | A different melody for each hymn, with the least total penalty and then the most familiarity. It fails with `TooFewTunes`, which lists the `hymns` that are short of melodies and all the `tunes` that suit them. Its `melody_count()` and its message count the melodies among those. |
| `Service.plan_around(book, hymns, choices, standard)` | The same, keeping the tunes that are already chosen. It also fails with `ChoiceError`. |

The standard can be left out. Results refer to things by their indexes, from 0.

### One melody in several entries
A book may hold a melody several times, as joined hymnals do. Two entries are the same melody when
their names match, ignoring capitals, spaces and punctuation, whatever their notes or familiarity. A
name that has nothing else in it matches no other. The search lists every suitable entry, and a
service uses at most one of each melody. Only names are compared, so **one melody under two names
counts as two, and two melodies that share a name must be named apart.**

### Keeping a tune
If a hymn's tune is already settled, give that entry's index at the hymn's place in `choices`, and
`none` for a hymn that's free. Hymns past the end of the list are free too. Add these lines to the
end of the first program's `main`:

```stet
// The choir has rehearsed the second hymn to St Anne, which is entry 1.
kept = Service.plan_around(book, [hymn, hymn], [none, 1])
for pairing in kept.pairings { Console.print(book.tunes[pairing.tune].name) }
```

It then prints these two names as well:

```text
New Britain
St Anne
```

A hymn with a choice gets that very entry, with its penalty and way. The others get the least total
penalty that's left, and then the most familiarity. A choice is never swapped, so if it can't be
kept, the service is refused. Refusals give hymns by their places in the whole service.

| `ChoiceError` | Means |
|-|-|
| `:not_in_book(hymn)` | This is the first hymn whose choice isn't an index of the book. |
| `:unsuitable(hymn)` | Its chosen tune can't carry it, or doesn't meet the standard. |
| `:same_melody(first, second)` | One melody is chosen for both of these hymns. |
| `:no_hymn(place)` | There's a choice at this place, beyond the last hymn. |

**A chosen tune has to meet the standard, like any other.** So to keep one that nobody knows yet, or
an awkward one, loosen the standard. If a choice takes a melody that other hymns can't do without,
`TooFewTunes` lists its hymn with them. For a hymn with a choice, it lists only that entry.

## What's proved, and what's tested
The proofs compare the code with rules.stet, a short plain version of the penalties, slurs, repeats,
refrains and ways. They cover hymns, tunes and books of any size. They start from `Hymn` and `Tune`
records, so they don't cover reading your text. That a call finishes, and doesn't panic, is only
tested.

**The search** (`pairings` and `all_pairings`) is proved, from packing the book to ranking:
- It gives every suitable tune, once, and no other, in the order described above.
- Each way is the first that can carry every verse, and with doubling off, it's as written.
- Each penalty is exactly the plain version's for the hymn's worst verse. One unsingable verse rules
  a way out. Doubling never changes the penalty on a tune that can carry the hymn as written.

**A layout** is proved:
- It has each verse once, in order, and takes the first way that can carry them all. It begins at
  the start of the tune, and a first half is always followed by a second.
- Each verse has all of its syllables and then the refrain's, and all the notes of its part of the
  tune, in order, with only the slurs and repeats that the tune allows.
- Each line gives the right section and phrase of the tune, and rightly says whether it's the
  refrain's.
- No other slurs and repeats that the tune allows would give a verse a lower penalty in that way.
  The layout's penalty is that of its worst verse, and the same as the search's.
- It's refused exactly when no way can carry every verse. `Unsingable` then names the verse that
  stops the way that gets furthest, though another way might carry that verse.
- The awkward syllables are exactly those that cost something, and add up to each verse's penalty.

**A service** is partly proved, with choices or without. Picking its tunes isn't proved, so the pick
or the shortage is checked on every call, and a failed check panics. With those checks, it's proved
that:
- Each tune suits its hymn, and has its true penalty and way, and no two are the same melody.
- A hymn with a choice has that very entry.
- `TooFewTunes` is only given when no service could be planned that keeps the choices. The hymns
  that it lists outnumber the melodies that suit them. It counts those melodies, and lists exactly
  the entries that suit any of those hymns. For a hymn with a choice, only that entry counts.
- A `ChoiceError` names a fault that the choices really have, so no service could keep them. If any
  choice isn't an index of the book, the refusal names the first that isn't.
- `ServiceTooLarge`, a refusal for costs too big to add up, can't happen with up to 20,000 hymns, if
  their number times the standard's `max_penalty` is at most 40 million.

**The rest is only tested,** on examples, and mostly on random input against plainer versions too
(plain.tests, and each module's own tests):
- That a service is the best one: no other that keeps the choices has a lower total penalty, or the
  same with more familiarity.
- Which names match. Wherever the proofs say "the same melody", they rely on the code that takes the
  capitals, spaces and punctuation out of a name.
- That `TooFewTunes` lists every hymn that's part of the shortage, and no other.
- That with nothing chosen, `plan_around` gives the same service or refusal as `plan`.
- Which of several equally good layouts or services is chosen.
- Parsing and printing. Parsing is also tested on known syllables and notes, written out with any of
  Unicode's spaces and line breaks, punctuation and digits, and with quotations in several styles.
- That an app which imports the package can be released, and then answers as its ordinary build
  does. Scripts in test/ release the first example above, and an app that makes every call.
  slow/claims-app.sh, which is run by hand, releases one whose own claims rest on the package's.

plain.tests lists every variant that fits and every service, and shares nothing with rules.stet. The
tests compare the search and the layouts with it too, in case rules.stet itself is wrong.

## Limits on words and music
`Hymn` and `Tune` are plain records, so an app can also build them from its own data. The limits on
text in this section are only those of `Hymn.parse` and `Tune.parse`, which fail with a `WordsError`
or a `TuneError`.

### Words
A stress mark begins its syllable, so it goes before any opening punctuation, as in `*"Ho-ly`.

Punctuation isn't sung, but anything with a letter is, and that includes any heading but the
refrain's. Parsing refuses a syllable that has a digit and no letter, such as a verse number, so
spell out a number that's sung.

A run of `,` `.` `;` `:` `!` `?` `…` with a letter before it and after it in one syllable ends the
word, as a dash does, so `*grace,how` is read as `*grace, how`. **No other sign makes up for a
missing space,** since `o'er` and `him/her` are each sung as one syllable.

Languages use `"` `“` `”` `„` `«` `»` differently, so one that stands alone between two syllables of
a line is placed by counting all of those before it in its verse or refrain. After an even number it
joins the next syllable, and otherwise the one before. **So a quotation inside another, or carried
over from the verse before, may be joined wrongly.** To be sure of a mark, write it against its
word.

A refrain's heading has a line to itself, in any capitals, with or without a colon. Parsing refuses
a second refrain, an empty one, and one before the first verse. In a record, it's the hymn's
`refrain`. It's fitted, scored and warned of as if it were written at the end of each verse. A
layout numbers its lines on from the verse's, marks them `is_refrain`, and prints `Refrain` above
the first.

### Music
**A note's name needs a letter or a digit,** in any script, so a bar line such as `‖` or `/` is
refused, with its line and the notes as written. Parsing also refuses a note named `repeat`, in any
capitals, which is usually a repeat that lacks its colon.

`second half:` has a line to itself, once, between two sections. Parsing refuses a line that
holds only those words without the colon, in any capitals. In a record, the tune's `second_half` is
the index of the section that begins that half, which can't be the first.

## Speed
The search keeps tunes of one meter together and scores 64 of them at once, a byte each. It adds up
only the syllables that clash with some tune, and chooses slurs only for lines that have extra
syllables. `Tunebook` and `all_pairings` use all cores.

bench/load.stet times an app's pass over made-up hymnals, which takes about 0.36 s and 250 MB on
four cores of an AMD EPYC:

| Part of the pass | ms |
|-|-:|
| Parse 10,000 hymns and 5,000 tunes | 28 |
| Make the tunebook | 6 |
| Find all 5.5 million pairings | 21, and about 3.5 times that on one core |
| Make 29,000 layouts with their awkward syllables, and print a third of them | 194 |
| Copy five hymns and plan a service, 2,000 times | 109 |

With doubling off, the search and the services take about three quarters as long. Few of those
pairings are doubled. In bench/main.stet a third are, and the search takes about two and a half
times as long as with doubling off.

A layout owns a copy of each syllable and note, and allocating those is most of its time. Some input
is slower, and bench/unusual.stet times it:
- A penalty over 254 doesn't fit in a lane, so if your standard allows those, they're worked out by
  laying out each pair.
- Tunes fill a vector only if they share a meter, and with more than four repeats, their sections
  too. For doubling that's more than two, and they have to share their halves and number of repeats.
- Doubling multiplies the ways through a tune's repeats. In a book of a few similar meters where
  most sections may be repeated, it has made searching and planning take about five times as long.
- Text that isn't ASCII takes longer to parse and to print.
