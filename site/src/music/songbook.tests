import ./arrangement { arrange }

test "each tune's melody ends at home, together with its chords" {
  for each_tune in tunes {
    last = each_tune.melody.notes.last() else panic("no notes")
    expect each_tune.key.place(last.pitch) == 0
    expect last.end() == each_tune.ticks()
      and each_tune.harmony.beats.size * 12 == each_tune.ticks()
  }
}

// A note that's typed in the wrong octave would widen its tune's range.
expect tunes.map(it => {
  pitches = it.melody.notes.map(note => note.pitch)
  (pitches.min() else 0, pitches.max() else 0)
}) == [(60, 72), (60, 69), (62, 76), (62, 69), (67, 74), (62, 74), (64, 77)]

expect tunes.map(it => it.original().ring.size()) == [7, 7, 7, 7, 7, 7, 9]

test "in a named scale of seven notes, a major tune keeps every step" {
  for each_tune in tunes.filter(it => it.key.ring == Scale.major.ring) {
    for scale in Scale.all.filter(it => it.ring.size() == 7) {
      song = Song { tune: each_tune, verses: [Verse { id: 0, ring: scale.ring }] }
      expect arrange(song).melody.flattened(0) == []
    }
  }
}
