import ./harmony { Harmony }
import ./notation { read_melody }
import ./songbook { blank, tunes }

test "each tune in the songbook is left in its key, and is found again from another" {
  for tune in tunes {
    expect better_key(tune) is none
    expect better_key(Tune { ..tune, key: Key { ..tune.key, home: 1 } }) == tune.key
  }
}

test "the last note decides between keys with the same notes" {
  expect better_key(Tune { ..blank, melody: read_melody("A B C D E F G A") })
    == Key { home: 9, ring: Scale.minor.ring }
  expect better_key(Tune { ..blank, melody: read_melody("F# G") }) is none
}

test "each tune in the songbook has its key as the likely one, with or without its chords" {
  for tune in tunes {
    expect likely_key(tune) == tune.key
    expect likely_key(Tune { ..tune, harmony: Harmony {} }) == tune.key
  }
}

test "a tune that stops away from home still has a likely key" {
  expect likely_key(Tune { ..blank, melody: read_melody("E3 G C G") }) == blank.key
  expect likely_key(Tune { ..blank, melody: read_melody("A4:2 C E:2 D C B") })
    == Key { home: 9, ring: Scale.minor.ring }
}
