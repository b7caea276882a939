import ./notation { read_melody }

test "one's own tune is shelved once, and taken down when it's opened" {
  mine = Tune { ..blank, melody: read_melody("C D E") }
  var library = first_library
  library.open(mine)
  library.open(mine)
  expect library.shelf == []
  library.open(Tune { ..tunes[1], tempo: 60 })
  library.open(blank)
  library.open(tunes[2])
  expect library.shelf == [mine]
  library.open(mine)
  expect library.shelf == [] and library.song.verses == first_song.verses
}
