# hymnfit
Fits hymn texts to tunes by syllables and stress.
