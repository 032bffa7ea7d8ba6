// Real hymns and tunes, through the calls that an app makes.

const dix = """
  repeat music: *G F#~G +A G *C C +B | *E F# +G E *D D +D
  *B A +G B *D C +B | *E F# +G C *B A +G
  """

const beauty = """
  +For the *beau-ty +of the *earth,
  +for the *beau-ty +of the *skies,
  +for the *love which +from our *birth
  *o-ver +and a-*round us *lies,
  """

// Its "of" is stressed on purpose.
const lord = """
  *Lord *of *all, to *thee we *raise
  *this our *sac-ri-+fice of *praise.
  """

fn hymn_of(verses: [Str]) -> Hymn { Hymn.parse("", verses.join("\n\n")) }

fn tune_of(music: Str) -> Tune { Tune.parse("", 50, music) }

test "a refrain is sung, scored and warned of after every verse" {
  heading = each("\n\nRefrain:", "\n\nCHORUS", "\nRefrain:")
  hymn = hymn_of(["{beauty}{heading}\n{lord}", beauty])
  expect hymn.verses.size == 2 and hymn.refrain.size == 2
  expect Tunebook([tune_of(dix)]).pairings(hymn) == [Pairing { tune: 0, penalty: 4 }]

  layout = Layout.of(hymn, tune_of(dix))
  for verse in layout.verses {
    expect verse.lines.map(line => line.line) == [0, 1, 2, 3, 4, 5]
    expect verse.lines.filter(line => line.is_refrain).map(line => line.line) == [4, 5]
  }

  expect layout.awkward().map(found => (found.verse, found.line, found.position))
    == [(0, 4, 1), (1, 4, 1)]
  expect layout.awkward().all(found => found.syllable.text == "of")

  written_out = Layout.of(hymn_of(["{beauty}\n{lord}", "{beauty}\n{lord}"]), tune_of(dix))
  expect "{layout}" == "{written_out}".replace("lies,\n", "lies,\nRefrain\n")
}
