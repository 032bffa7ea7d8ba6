// Whole hymns and tunes, through the calls that an app makes.

import ./examples { layout_of }

// Real tunes and hymns.

const st_anne = """
  G *E A +G C *C B +C | G *C G +A F# *G
  B *C A +D B *C A +B | G *A C +D B *C
  """

const joy = """
  *E E +F G *G F +E D | *C C +D E *E D +D
  *E E +F G *G F +E D | *C C +D E *D C +C
  second half:
  *D D +E C *D E~F +E C | *D E~F +E D *C D +G
  *E E +F G *G F +E D | *C C +D E *D C +C
  """

const dix = """
  repeat music: *G F#~G +A G *C C +B | *E F# +G E *D D +D
  *B A +G B *D C +B | *E F# +G C *B A +G
  """

const midnight = """
  It *came up-+on the *mid-night *clear,
  that *glo-rious *song of *old,
  from *an-gels *bend-ing *near the *earth
  to *touch their *harps of *gold:
  *Peace on the *earth, good *will to *men,
  from *heav'n's all-*gra-cious *King.
  The *world in *sol-emn *still-ness *lay
  to *hear the *an-gels *sing.
  """

const calls = """
  *Je-sus *calls us *o'er the *tu-mult
  +of our *life's +wild, *rest-less *sea;
  *day by *day his *sweet +voice *sound-eth,
  *say-ing, *Chris-tian, *fol-low +me.
  """

const beauty = """
  +For the *beau-ty +of the *earth,
  +for the *beau-ty +of the *skies,
  +for the *love which +from our *birth
  *o-ver +and a-*round us *lies,
  """

// Its "of" is stressed on purpose.
const lord = """
  *Lord *of *all, to *thee we *raise
  *this our *sac-ri-+fice of *praise.
  """

// Made-up verses of one line, named for their stresses, and tunes for them.

const rising = "a-*bide with *me"
const lightly_rising = "a-*bide +with *me"
const falling = "*ho-ly, *ho-ly"
const one_word = "*praise"

// Its first half suits a rising line, and its second a falling one.
const rise_and_fall = "G *A B *C\nsecond half:\n*D E *F G"

// The first three rise, and the last two fall.
fn trees() -> Tunebook {
  Tunebook([
    Tune.parse("Ash", 90, "G *A B *C"),
    Tune.parse("Birch", 60, "G *A B +C"),
    Tune.parse("Cedar", 80, "G *A +B *C"),
    Tune.parse("Dale", 70, "*D E *F G"),
    Tune.parse("Elm", 50, "*D E +F G"),
  ])
}

const ash = 0
const birch = 1
const cedar = 2
const dale = 3
const elm = 4

const undoubled = Standard { allows_doubling: false }

fn verses_of(verses: [Str]) -> Text { verses.join("\n\n") }

fn hymn_of(marked: Str) -> Hymn { Hymn.parse("", marked) }

fn tune_of(music: Str) -> Tune { Tune.parse("", 50, music) }

fn first_lines(verse: Str, count: Int) -> Text { verse.lines()[..count].join("\n") }

fn headings_of(layout: Layout) -> List<Text> {
  "{layout}".lines().filter(line => line.starts_with("Verse ")).map(line => copy line)
}

// The way and the penalty of each pairing with a book of one tune.
fn offers(marked: Str, music: Str, standard: Standard = Standard {}) -> List<(Way, Size)> {
  Tunebook([tune_of(music)])
    .pairings(hymn_of(marked), standard)
    .map(pairing => (pairing.way, pairing.penalty))
}

// From text or records to pairings.

test "a hymn that lacks a space after a comma is offered the tunes of its own meter" {
  book = Tunebook([
    Tune.parse("Eight", 50, "D *G B~G *B A *G E *D"),
    Tune.parse("Seven", 50, "D *G B *B *G E *D"),
  ])

  hymn = Hymn.parse("", "A-*maz-ing *grace,how *sweet the *sound")
  syllables = hymn.verses[0].lines[0].syllables
  expect syllables.size == 8
  expect syllables[3] == Syllable { text: "grace,", stress: :stressed, ends_word: true }
  expect book.pairings(hymn) == [Pairing { tune: 0, penalty: 0 }]
}

test "a record may name a note by a sign" {
  phrase = Phrase { notes: [Note { name: "♩", beat: :weak }, Note { name: "♩", beat: :strong }] }
  tune = Tune { name: "Tune", familiarity: 50, sections: [Section { phrases: [phrase] }] }
  hymn = hymn_of("a-*bide")
  expect Tunebook([tune]).pairings(hymn) == [Pairing { tune: 0, penalty: 0 }]
  expect "{Layout.of(hymn, tune)}".lines()[1..3] == ["♩   *♩", "a-  bide"]
}

// The three ways to sing a hymn.

test "an eight-line verse goes twice through a four-line tune" {
  layout = layout_of(midnight, st_anne)
  expect layout.way is :twice_through and headings_of(layout) == ["Verse 1, tune twice, penalty 7"]
  expect layout.verses[0].lines[4]
    is SungLine { line: 4, section: 0, phrase: 0, repeated: :no_repeat, .. }
  expect not "{layout}".contains("again")
  expect layout.awkward().map(found => (found.line, found.syllable.text, found.penalty))
    == [(4, "Peace", 4), (4, "on", 3)]
  expect layout_of("*{midnight}", st_anne).penalty() == 11

  expect offers(midnight, st_anne) == [(:twice_through, 7)]
  expect offers("*{midnight}", st_anne) == [(:twice_through, 11)]
  expect offers(midnight, st_anne, undoubled) == []
}

test "four-line verses go in pairs, and an odd last one takes the second half again" {
  layout = layout_of(verses_of([calls, calls, calls]), joy)
  expect layout.way is :in_pairs
    and headings_of(layout) == [
      "Verse 1, first half, penalty 0",
      "Verse 2, second half, penalty 0",
      "Verse 3, second half, penalty 0",
    ]

  expect layout.verses.map(verse => verse.lines.map(line => line.section))
    == [[0, 0, 1, 1], [2, 2, 3, 3], [2, 2, 3, 3]]
  expect not "{layout}".contains("again")

  expect offers(verses_of([calls, calls, calls]), joy) == [(:in_pairs, 0)]
  expect offers(calls, joy) == []
  expect offers(verses_of([calls, calls, calls]), joy, undoubled) == []
  expect offers(verses_of([calls, calls, calls]), joy.replace("second half:", "")) == []
}

test "paired verses each keep their own penalty" {
  expect layout_of(verses_of([rising, falling, rising]), rise_and_fall).verses
      .map(verse => verse.penalty())
    == [0, 0, 14]
  expect layout_of(verses_of([falling, rising]), rise_and_fall).penalty() == 14
  expect headings_of(layout_of("{rising}\n{falling}", rise_and_fall)) == ["Verse 1, penalty 0"]

  expect offers(verses_of([rising, falling]), rise_and_fall) == [(:in_pairs, 0)]
  expect offers(verses_of([rising, falling, falling]), rise_and_fall) == [(:in_pairs, 0)]
  expect offers(verses_of([rising, falling, rising, falling]), rise_and_fall) == [(:in_pairs, 0)]
  expect offers(verses_of([rising, falling, rising]), rise_and_fall) == []
  expect offers("{rising}\n{falling}", rise_and_fall) == [(:as_written, 0)]
}

test "a hymn is sung as written if it can be, though pairs would cost less" {
  music = "G *A B *C\nsecond half:\nrepeat words: *D E *F G"
  layout = layout_of(verses_of([rising, falling]), music)
  expect layout.way is :as_written and layout.verses.map(verse => verse.penalty()) == [14, 14]
  expect offers(verses_of([rising, falling]), music) == []
  expect offers(verses_of([rising, falling]), music, Standard { max_penalty: 14 })
    == [(:as_written, 14)]
}

test "a refusal names the latest verse that stops a way" {
  (marked, music, verse) = each(
    (verses_of([midnight, midnight, first_lines(midnight, 7)]), st_anne, 2),
    (verses_of([first_lines(midnight, 4), midnight]), st_anne, 1),
    (verses_of([calls, calls, first_lines(calls, 3)]), joy, 2),
    (copy calls, joy, 0),
  )

  expect layout_of(marked, music) fails Unsingable(refusal) and refusal.verse == verse
}

// Refrains.

test "a refrain is sung, scored and warned of after every verse" {
  heading = each("\n\nRefrain:", "\n\nCHORUS", "\nRefrain:")
  hymn = hymn_of(verses_of(["{beauty}{heading}\n{lord}", beauty]))
  expect hymn.verses.size == 2 and hymn.refrain.size == 2
  expect Tunebook([tune_of(dix)]).pairings(hymn) == [Pairing { tune: 0, penalty: 4 }]

  layout = Layout.of(hymn, tune_of(dix))
  for verse in layout.verses {
    expect verse.lines.map(line => line.line) == [0, 1, 2, 3, 4, 5]
    expect verse.lines.filter(line => line.is_refrain).map(line => line.line) == [4, 5]
  }

  expect layout.awkward().map(found => (found.verse, found.line, found.position))
    == [(0, 4, 1), (1, 4, 1)]
  expect layout.awkward().all(found => found.syllable.text == "of")

  written_out =
    Layout.of(hymn_of(verses_of(["{beauty}\n{lord}", "{beauty}\n{lord}"])), tune_of(dix))
  expect "{layout}" == "{written_out}".replace("lies,\n", "lies,\nRefrain\n")
}

test "a refrain may take the second time through" {
  layout = layout_of("{rising}\nRefrain\n{falling}", "G *A B *C")
  expect layout.way is :twice_through and layout.penalty() == 14
  expect offers("{rising}\nRefrain\n{falling}", "G *A B *C", Standard { max_penalty: 14 })
    == [(:twice_through, 14)]
}

test "in pairs, the refrain is sung to the end of each half" {
  marked = "a-*bide\nRefrain\nwith *me\n\na-*gain"
  music = "G *A | B *C\nsecond half:\nD *E | *F G"
  expect offers(marked, music) == [(:in_pairs, 7)]

  layout = layout_of(marked, music)
  expect layout.verses.map(verse => (verse.part, verse.penalty()))
    == [(:first_half, 0), (:second_half, 7)]
  expect layout.verses.all(verse => verse.lines.map(line => line.is_refrain) == [false, true])
  expect layout.verses.map(verse => verse.lines[1].syllables.map(sung => sung.notes[0].name))
    == [["B", "C"], ["F", "G"]]
  expect layout.awkward().map(at => (at.verse, at.line, at.position, at.syllable.text, at.penalty))
    == [(1, 1, 0, "with", 3), (1, 1, 1, "me", 4)]
}

// Services with nothing chosen.

test "a service may mix the ways, and still uses each melody once" {
  book = Tunebook([
    Tune.parse("St Anne", 80, st_anne),
    Tune.parse("ST. ANNE", 80, st_anne),
    Tune.parse("Joy", 95, joy),
  ])

  hymns = [hymn_of(midnight), hymn_of(verses_of([calls, calls]))]
  expect Service.plan(book, hymns).pairings is [
    Pairing { tune: 0 | 1, penalty: 7, way: :twice_through },
    Pairing { tune: 2, penalty: 0, way: :in_pairs },
  ]

  expect Service.plan(book, hymns, undoubled) fails TooFewTunes { .. }
  expect Service.plan(book, [hymns[0], hymn_of(first_lines(midnight, 4))]) fails TooFewTunes(
    shortage
  )
    and shortage.hymns == [0, 1]
    and shortage.tunes == [0, 1]
    and "{shortage}".starts_with("only 1 tune would do")
}

// An app may list what planning fails with, so a new kind of failure would break it.
fn plan_as_before(book: Tunebook, hymns: [Hymn]) -> Service fails TooFewTunes | ServiceTooLarge {
  Service.plan(book, hymns, Standard {})
}

expect plan_as_before(trees(), [hymn_of(rising), hymn_of(lightly_rising)]).pairings
  == [sung_to(ash), sung_to(cedar)]

// Services that keep their choices.

// Plans a service of hymns that each have one verse.
fn around(verses: [Str], chosen: [Int?], standard: Standard = Standard {}) -> List<Pairing> {
  Service.plan_around(trees(), verses.map(verse => hymn_of(verse)), chosen, standard).pairings
}

fn sung_to(tune: Size, penalty: Size = 0) -> Pairing { Pairing { tune, penalty } }

test "a chosen tune is kept, though another would fit better" {
  expect around([rising], []) == [sung_to(ash)]
  expect around([rising], [cedar]) == [sung_to(cedar, 2)]
}

test "the other hymns are planned around a choice" {
  expect around([rising, lightly_rising], [none, none]) == [sung_to(ash), sung_to(cedar)]
  expect around([rising, lightly_rising], [none, ash]) == [sung_to(birch), sung_to(ash)]
  expect around([rising, lightly_rising], [cedar, none]) == [sung_to(cedar, 2), sung_to(ash)]
}

test "every hymn may have a choice, or only some" {
  expect around([rising, falling, lightly_rising], [birch, elm, ash])
    == [sung_to(birch), sung_to(elm), sung_to(ash)]
  expect around([rising, falling, lightly_rising], [none, elm, none])
    == [sung_to(ash), sung_to(elm), sung_to(cedar)]
}

test "a choice belongs to its place, when a hymn is sung twice" {
  expect around([rising, rising], [birch, none]) == [sung_to(birch), sung_to(ash)]
  expect around([rising, rising], [none, birch]) == [sung_to(ash), sung_to(birch)]
}

test "a chosen tune has its own way and penalty" {
  expect around(["{rising}\n{rising}"], [cedar])
    == [Pairing { tune: cedar, penalty: 4, way: :twice_through }]
}

test "a chosen entry isn't swapped for a better one of its melody, which no other hymn gets" {
  book = Tunebook([
    Tune.parse("Ash", 90, "G *A B *C"),
    Tune.parse("ASH", 10, "G *A +B *C"),
    Tune.parse("Birch", 60, "G *A B +C"),
  ])

  expect Service.plan_around(book, [hymn_of(rising), hymn_of(rising)], [none, 1]).pairings
    == [sung_to(2), sung_to(1, 2)]
}

test "a free hymn may be left a tune whose penalty is too high for a lane" {
  book =
    Tunebook([Tune.parse("Low", 50, "G ".repeat(40)), Tune.parse("High", 50, "*G ".repeat(40))])

  hymns = List.filled(2, Hymn.parse("", ("*la ".repeat(40) + "\n").repeat(2)))
  (enough, too_low) = (Standard { max_penalty: 320 }, Standard { max_penalty: 319 })
  expect Service.plan_around(book, hymns, [none, 1], enough).pairings == [
    Pairing { tune: 0, penalty: 320, way: :twice_through },
    Pairing { tune: 1, penalty: 0, way: :twice_through },
  ]

  expect Service.plan_around(book, hymns, [none, 1], too_low) fails TooFewTunes {
    hymns: [0, 1],
    tunes: [1],
    ..,
  }
}

// Services that can't keep their choices.

test "the first choice that isn't in the book is refused" {
  expect around([rising, falling, lightly_rising], [ash, 5, 9]) fails :not_in_book(1)
}

test "a choice that can't be kept is refused, and not swapped" {
  expect around([falling, rising], [none, dale]) fails :unsuitable(1)
  expect around(["{rising}\n{rising}"], [cedar], undoubled) fails :unsuitable(0)
  expect around([rising, falling, rising], [ash, none, ash]) fails :same_melody(0, 2)
}

// These are one melody, since a name's # is ignored.
fn chants() -> Tunebook {
  Tunebook([Tune.parse("Chant in F", 50, "G *A"), Tune.parse("Chant in F#", 50, "G *A")])
}

test "the first choice that can't be kept is refused, before any shortage" {
  (fits, fits_none) = (hymn_of("a-*bide"), hymn_of(one_word))
  expect Service.plan_around(chants(), [fits, fits, fits_none], [0, 1, 0]) fails :same_melody(0, 1)
  expect Service.plan_around(chants(), [fits, fits_none], [0, 1]) fails :unsuitable(1)
  expect Service.plan_around(chants(), [fits_none, fits_none], [none, 0]) fails :unsuitable(1)
}

test "a service of no hymns is empty, unless a tune is chosen for it" {
  expect Service.plan_around(chants(), [], [none]).pairings == []
  expect Service.plan_around(chants(), [], [0]) fails :no_hymn(0)
}

test "a shortage gives hymns by their places in the whole service" {
  expect around([falling, one_word], [elm, none]) fails TooFewTunes {
    hymns: [1],
    tunes: [],
    duplicate_count: 0,
  }
}

test "a choice that takes a melody that another hymn needs is named with that hymn" {
  book = Tunebook([
    Tune.parse("Ash", 90, "G *A B *C"),
    Tune.parse("Birch", 60, "G *A B +C"),
    Tune.parse("Dale", 70, "*D E *F G"),
    Tune.parse("BIRCH", 60, "*G"),
  ])

  hymns = [hymn_of(falling), hymn_of(rising), hymn_of(one_word)]
  expect Service.plan(book, hymns).pairings.map(pairing => pairing.tune) == [2, 0, 3]
  expect Service.plan_around(book, hymns, [none, 1]) fails TooFewTunes {
    hymns: [1, 2],
    tunes: [1, 3],
    duplicate_count: 1,
  }
}
