// All that the page saves: the song that's open, and a shelf for the other tunes that someone
// wrote.
import json { Json }
import ./song { Song, Tune }
import ./songbook { blank, first_song, tunes }

pub data Library { song: Song, shelf: List<Tune> = [] }
pub Library is Json

pub const first_library = Library { song: first_song }

// Whether a tune is someone's work, and not just one from the songbook at another speed.
pub fn is_own(tune: Tune) -> Bool {
  not tune.is_empty() and not tunes.any(known => Tune { ..known, tempo: tune.tempo } == tune)
}

// Opens a tune with the same verses. One's own tune goes on the shelf to make way for it.
pub fn Library.open(edit self, tune: Tune) {
  spec before = old @song.tune
  claim @song.tune == tune
  claim if is_own(before) and before != tune { @shelf.has(before) }
  claim every shelved in old @shelf { shelved == tune or @shelf.has(shelved) }

  if is_own(@song.tune) { @shelf.insert(0, @song.tune) }
  @shelf.retain(shelved => shelved != tune)
  @song.tune = tune
}

pub fn Library.discard_tune(edit self) { @song.tune = blank }
