// Fits hymn texts to tunes by syllables and stress. README.md has an example.

pub module

import ./words

pub type Hymn = words.Hymn
pub type Verse = words.Verse
pub type Line = words.Line
pub type Syllable = words.Syllable
pub type Stress = words.Stress
pub type WordsError = words.WordsError
