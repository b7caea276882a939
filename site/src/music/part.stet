// One line of a song in all its verses, and what the roll marks on it.
import ./key { Key }
import ./lookahead { is_flattened }
import ./melody { Note, is_in_order }

// The melody or one voice of the chords, as it's written and as it's played in each verse.
pub type Part { pub readonly written: List<Note>, pub readonly verses: List<List<Note>> }
  claim is_in_order(@written)
  claim every verse in @verses { has_same_rhythm(@written, verse) }

pub fn Part.new(take written: List<Note>, take verses: List<List<Note>>) -> Part {
  proved require is_in_order(written)
  proved require every verse in verses { has_same_rhythm(written, verse) }

  Part { written, verses }
}

// Rule 3: every note keeps its start and its length, and none is added or dropped.
pub spec fn has_same_rhythm(written: [Note], played: [Note]) -> Bool {
  played.size == written.size
    and (every i in 0..written.size {
      played[i].start == written[i].start and played[i].length == written[i].length
    })
}

// The refit works on pitches that count from the home note.
pub fn from_home(written: [Note], original: Key) -> List<Int> {
  proved require every note in written { original.has(note.pitch) }
  claim result.size == written.size and result.all(pitch => original.ring.has(pitch))
  claim every i in 0..written.size { result[i] == written[i].pitch - original.home }

  written.map(note => note.pitch - original.home)
}

// The notes of a verse that repeat the pitch before them, where the written tune moved. The song
// goes round, so a verse's first note is compared with the last of the verse before it, or with its
// own last if the verse is repeated.
pub fn Part.flattened(self, verse: Int, is_repeated: Bool = false) -> List<Int> {
  require 0 <= verse < @verses.size
  claim result == range_list(0, @written.size).filter(i => @has_gone_flat(verse, is_repeated, i))

  var found = List<Int>()
  for i, note in @verses[verse] {
    before = (i - 1).floor_mod(@written.size)
    verse_before = if i == 0 and not is_repeated {
      (verse - 1).floor_mod(@verses.size)
    } else {
      verse
    }

    from = @verses[verse_before][before].pitch
    if is_flattened(@written[before].pitch, @written[i].pitch, from, note.pitch) { found.push(i) }
  }

  found
}

spec fn Part.has_gone_flat(self, verse: Int, is_repeated: Bool, i: Int) -> Bool {
  played = @verses[verse]
  if i > 0 {
    return @written[i].pitch != @written[i - 1].pitch and played[i].pitch == played[i - 1].pitch
  }

  last = @written.size - 1
  listed_before = if verse == 0 { @verses.size - 1 } else { verse - 1 }
  verse_before = if is_repeated { played } else { @verses[listed_before] }
  @written[0].pitch != @written[last].pitch and played[0].pitch == verse_before[last].pitch
}

// How many notes of a verse aren't as written.
pub fn Part.moved_count(self, verse: Int) -> Int {
  require 0 <= verse < @verses.size
  claim result
    == range_list(0, @written.size).count(i => @verses[verse][i].pitch != @written[i].pitch)

  var count = 0
  for i, note in @verses[verse] {
    if note != @written[i] { count += 1 }
  }

  count
}
