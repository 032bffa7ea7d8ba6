// Fits hymn texts to tunes by syllables and stress. README.md has an example.

pub module

import ./choices
import ./doubling
import ./layout
import ./matching
import ./service
import ./shortages
import ./tunebook
import ./tunes
import ./underlay
import ./words

pub type Hymn = words.Hymn
pub type Verse = words.Verse
pub type Line = words.Line
pub type Syllable = words.Syllable
pub type Stress = words.Stress
pub type WordsError = words.WordsError

pub type Tune = tunes.Tune
pub type Section = tunes.Section
pub type Phrase = tunes.Phrase
pub type Note = tunes.Note
pub type Beat = tunes.Beat
pub type Slur = tunes.Slur
pub type Repeat = tunes.Repeat
pub type Familiarity = tunes.Familiarity
pub type TuneError = tunes.TuneError

pub type Way = doubling.Way
pub type Part = doubling.Part

pub type Layout = layout.Layout
pub type SungVerse = layout.SungVerse
pub type SungLine = layout.SungLine
pub type SungSyllable = underlay.SungSyllable
pub type Awkward = layout.Awkward
pub type Unsingable = layout.Unsingable

pub type Tunebook = tunebook.Tunebook
pub type Standard = tunebook.Standard
pub type Pairing = tunebook.Pairing

pub type Service = service.Service
pub type ChoiceError = choices.ChoiceError
pub type TooFewTunes = shortages.TooFewTunes
pub type ServiceTooLarge = matching.ServiceTooLarge
