// The refit goes by each note's role, so it needs the right home note, which not everyone knows.
import ./key { Key }
import ./ring { octave }
import ./scales { Scale }
import ./song { Tune }

const fewest_notes = 6

// A major or minor key that suits the tune better than the one that it's in.
pub fn better_key(tune: Tune) -> Key? {
  if tune.melody.notes.size < fewest_notes { return none }
  var keys = [tune.key][..].list()
  for scale in [Scale.major, :minor] {
    for home in 0..octave { keys.push(Key { home, ring: scale.ring }) }
  }

  best = try keys.min_by(key => misfit(tune, key))
  if best == tune.key { none } else { best }
}

// What counts against a key: first the notes that it lacks, and then not ending at home.
fn misfit(tune: Tune, key: Key) -> (Int, Bool) {
  notes = tune.melody.notes + tune.voices().flat_map(voice => voice)
  ends_at_home = tune.melody.notes.last().map(note => key.place(note.pitch)) == 0
  (notes.count(note => not key.has(note.pitch)), not ends_at_home)
}
