import ./notation { read_melody }
import ./songbook { blank, tunes }

test "each tune in the songbook is left in its key, and is found again from another" {
  for tune in tunes {
    expect better_key(tune) is none
    expect better_key(Tune { ..tune, key: Key { ..tune.key, home: 1 } }) == tune.key
  }
}

test "the last note decides between keys with the same notes" {
  expect better_key(Tune { ..blank, melody: read_melody("A B C D E F G A") })
    == Key { home: 9, ring: Scale.minor.ring }
  expect better_key(Tune { ..blank, melody: read_melody("F# G") }) is none
}
