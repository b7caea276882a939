// The refit goes by each note's role, so it needs the right home note, which not everyone knows.
import ./key { Key }
import ./ring { octave }
import ./scales { Scale }
import ./song { Tune }

const fewest_notes = 6

const usual_keys = [Scale.major, :minor].flat_map(scale => {
  List.filled_by(octave, home => Key { home, ring: scale.ring })
})

// A major or minor key that suits the tune better than the one that it's in.
pub fn better_key(tune: Tune) -> Key? {
  if tune.melody.notes.size < fewest_notes { return none }
  best = try ([tune.key] + usual_keys).min_by(key => misfit(tune, key))
  if best == tune.key { none } else { best }
}

// A key for a tune that has none yet, and may stop anywhere. Of those that lack the fewest of its
// notes, it's the one whose home chord it dwells on most. Ending at home counts for a lot too.
pub fn likely_key(tune: Tune) -> Key {
  notes = tune.melody.notes + tune.voices().flat_map(voice => voice)
  best = usual_keys.min_by(key => {
    (lacking, ends_away) = misfit(tune, key)
    at_home = notes.filter(note => key.has(note.pitch) and key.place(note.pitch) is 0 | 3 | 4 | 7)
    ending = if ends_away { 0 } else { notes.sum(note => note.length) / 4 }
    (lacking, -(at_home.sum(note => note.length) + ending))
  })

  best else panic("there are 24")
}

// What counts against a key: first the notes that it lacks, and then not ending at home.
fn misfit(tune: Tune, key: Key) -> (Int, Bool) {
  notes = tune.melody.notes + tune.voices().flat_map(voice => voice)
  ends_at_home = tune.melody.notes.last().map(note => key.place(note.pitch)) == 0
  (notes.count(note => not key.has(note.pitch)), not ends_at_home)
}
