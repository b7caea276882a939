import ./songbook { first_song, tunes }

test "every tune, with any ring, comes through a link unchanged" (
  ring: Ring,
  method: Method,
  title: Text,
) {
  for tune in tunes {
    song = Song {
      tune: Tune { ..tune, title },
      verses: [Verse { id: 0 }, Verse { id: 1, ring }],
      method,
    }

    expect unpack(pack(song)) == song
  }
}

test "a link is short, and one that's cut short is refused" {
  link = pack(first_song)
  expect link.size < 600
  for size in 0..link.size { expect unpack(link[..size]) is none }
}

test "a link that breaks a limit is refused" {
  good = `{"title":"","home":0,"scale":"major","beats":4,"tempo":90,"melody":"C","chords":"C","method":"bend","verses":[[3]]}`
  expect unpack(codec.base64_url(good)) is not none
  for (from, to) in [
    ("[[3]]", "[]"),
    ("[[3]]", "[[12]]"),
    ("90", "0"),
    ("major", "x"),
    (`"C"`, `"H"`),
  ] {
    expect unpack(codec.base64_url(good.replace(from, to))) is none
  }
}
