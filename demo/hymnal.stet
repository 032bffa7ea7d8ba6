// A few well-known tunes and texts, all out of copyright.
import hymnfit { Hymn, Tune }

pub fn tunes() -> List<Tune> {
  [
    Tune.parse("New Britain", 100, new_britain),
    Tune.parse("St Anne", 80, st_anne),
    Tune.parse("Coronation", 60, coronation),
    Tune.parse("Old Hundredth", 90, old_hundredth),
    Tune.parse("Dix", 70, dix),
  ]
}

pub fn hymns() -> List<Hymn> {
  [
    Hymn.parse("O God, our help in ages past", our_help),
    Hymn.parse("All hail the power of Jesus' name", all_hail),
    Hymn.parse("For the beauty of the earth", for_the_beauty),
    Hymn.parse("Praise God, from whom all blessings flow", doxology),
  ]
}

const new_britain = """
  D *G B~G *B A *G E *D | D *G B~G *B A *D
  B *D_B D~B *G D *E_G G~E *D | D *G B~G *B A *G
  """

const st_anne = """
  G *E A +G C *C B +C | G *C G +A F# *G
  B *C A +D B *C A +B | G *A C +D B *C
  """

const coronation = """
  D *G G +B B *A G +A | B *A G +B A *G
  A *B A +G B *D~C B~A +B | D *D D *E D~C# *D
  repeat words: B *D B +G B *A~G A~B +A | G *D C *B~C A *G
  """

const old_hundredth = """
  G *G F# +E D *G A *B | B *B B +A G *C B *A
  G *A B +A G *E F# *G | D *B G +A C *B A *G
  """

const dix = """
  repeat music: *G F#~G +A G *C C +B | *E F# +G E *D D +D
  *B A +G B *D C +B | *E F# +G C *B A +G
  """

const our_help = """
  O *God, our *help in *a-ges *past,
  our *hope for *years to *come,
  our *shel-ter +from the *storm-y *blast,
  and +our e-*ter-nal *home.

  *Un-der the *shad-ow +of thy *throne
  thy *saints have *dwelt se-*cure;
  suf-*fi-cient +is thine *arm a-*lone,
  and +our de-*fence is *sure.
  """

const all_hail = """
  +All *hail the *pow'r of *Je-sus' *name!
  Let *an-gels *pros-trate *fall;
  +bring *forth the *roy-al *di-a-+dem,
  and *crown him *Lord of *all.

  Let *ev-ery *kin-dred, *ev-ery *tribe
  on +this ter-*res-trial *ball
  to *him +all *maj-es-+ty as-*cribe,
  and *crown him *Lord of *all.
  """

const for_the_beauty = """
  +For the *beau-ty +of the *earth,
  +for the *beau-ty +of the *skies,
  +for the *love which +from our *birth
  *o-ver +and a-*round us *lies,

  Refrain:
  *Lord of *all, to *thee we *raise
  *this our *sac-ri-+fice of *praise.
  """

const doxology = """
  +Praise *God, from +whom +all *bless-ings *flow;
  +praise *him, +all *crea-tures *here be-*low;
  +praise *him a-*bove, ye *heaven-ly *host;
  +praise *Fa-ther, *Son, and *Ho-ly *Ghost.
  """
