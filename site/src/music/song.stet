// What someone writes and the page saves: a tune, and the ring for each of its verses.
import json { Json }
import ./harmony { Harmony }
import ./key { Key }
import ./lookahead { Method }
import ./melody { Melody, Note, max_ticks, ticks_per_beat }
import ./ring { Ring, octave }
import ./roles { Third }

pub type Meter = Int where 2 <= it <= 6
pub type Tempo = Int where 50 <= it <= 200

pub data Tune {
  title: Text,
  key: Key,
  beats_per_bar: Meter = 4,
  tempo: Tempo = 112,
  melody: Melody = Melody(),
  harmony: Harmony = Harmony {},

  // What was last typed for the melody or the chords, if it has a mistake that's yet to be mended.
  unread_melody: Text? = none,
  unread_chords: Text? = none,
}

pub Tune is Json

pub fn Tune.shown_title(self) -> Str {
  if @title.is_blank() { "Untitled" } else { @title }
}

pub fn Tune.ticks_per_bar(self) -> Int { @beats_per_bar * ticks_per_beat }

// A tune lasts to the end of the last bar that has a note, a chord or a typed rest, and for one
// bar at least.
pub fn Tune.bars(self) -> Int {
  sound_end = max(@melody.end(), @harmony.beats.size * ticks_per_beat)
  max(max(sound_end, @rest_end()).ceil_div(@ticks_per_bar()), 1)
}

fn Tune.rest_end(self) -> Int { max(@melody.rest_end, @harmony.rest_end) }

pub fn Tune.ticks(self) -> Int {
  // The player and the MIDI file go on to the next verse here, so no note may come later.
  claim every note in @melody.notes { note.start + note.length <= result }
  claim @harmony.beats.size * ticks_per_beat <= result
  claim @melody.rest_end <= result and @harmony.rest_end <= result
  claim 0 < result <= max_ticks and result % (@beats_per_bar * ticks_per_beat) == 0

  // Nor does the next verse wait through a bar that nobody wrote.
  spec last_bar = result - @beats_per_bar * ticks_per_beat
  claim last_bar == 0
    or (any note in @melody.notes { note.start + note.length > last_bar })
    or @harmony.beats.size * ticks_per_beat > last_bar
    or @melody.rest_end > last_bar
    or @harmony.rest_end > last_bar

  @bars() * @ticks_per_bar()
}

pub fn Tune.is_empty(self) -> Bool {
  @melody.notes.is_empty()
    and @harmony.beats.is_empty()
    and @rest_end() == 0
    and @unread_melody is none
    and @unread_chords is none
}

pub fn Tune.voices(self) -> List<List<Note>> { @harmony.voices(@beats_per_bar) }

// The third of the scale that the tune is written in, though its notes may use the other too.
pub fn Tune.third(self) -> Third {
  claim if @key.ring.pegs[3] or @key.ring.pegs[4] { @key.ring.pegs[result] }

  if @key.ring.has(4) { 4 } else { 3 }
}

// The tune's own scale, with a peg added for each other note that its melody or chords use. Without
// those pegs, choosing the original scale couldn't give back the original notes.
pub fn Tune.original(self) -> Key {
  claim result.home == @key.home
  claim every note in @melody.notes { result.has(note.pitch) }
  claim every voice in @voices() {
    every note in voice { result.has(note.pitch) }
  }

  claim every place in 0..octave {
    if @key.ring.pegs[place] {
      result.ring.pegs[place]
    } else if result.ring.pegs[place] {
      uses(@melody.notes, @key.home, place) or @voices().any(voice => uses(voice, @key.home, place))
    }
  }

  var key = widened(@key, @melody.notes)
  for voice in @voices() { key = widened(key, voice) }

  key
}

spec fn uses(notes: [Note], home: Int, place: Int) -> Bool {
  any note in notes { (note.pitch - home).floor_mod(octave) == place }
}

fn widened(key: Key, notes: [Note]) -> Key {
  claim result.home == key.home
  claim every place in 0..octave {
    result.ring.pegs[place] == (key.ring.pegs[place] or uses(notes, key.home, place))
  }

  claim every note in notes { result.has(note.pitch) }

  var pegs = key.ring.pegs
  for note in notes { pegs[key.place(note.pitch)] = true }
  Key { home: key.home, ring: Ring { pegs } }
}

// The MIDI pitch of each nudged note, by its position in the melody.
pub type Nudges = Map<Int, Int>

// A verse with no ring of its own is played as written, whatever the tune's scale becomes.
pub data Verse { id: u8, ring: Ring? = none, nudges: Nudges = Map() }
pub Verse is Json

pub const max_verses = 8

pub type Verses = List<Verse>
  where 1 <= it.size <= max_verses and Set.of(it.map(verse => verse.id)).size == it.size

pub fn without_nudges(verses: Verses) -> Verses {
  claim result.size == verses.size
  claim every v in 0..verses.size {
    result[v].id == verses[v].id
      and result[v].ring == verses[v].ring
      and result[v].nudges.is_empty()
  }

  // allow(slow-guard): there are at most eight verses.
  verses.map(verse => Verse { ..verse, nudges: Map() })
}

pub data Song { tune: Tune, verses: Verses = [Verse { id: 0 }], method: Method = :look_ahead }
pub Song is Json

// The ring that's active in each verse.
pub fn Song.rings(self) -> List<Ring> {
  claim result.size == @verses.size
  claim every v in 0..@verses.size { result[v] == (@verses[v].ring else @tune.original().ring) }

  original = @tune.original().ring
  @verses.map(verse => verse.ring else original)
}

pub fn Song.has_nudges(self) -> Bool { @verses.any(verse => not verse.nudges.is_empty()) }

pub fn Song.position_of(self, id: u8) -> Int? { @verses.find_where(verse => verse.id == id) }

// A verse that gets a new ring loses its nudges.
pub fn Song.set_ring(edit self, id: u8, ring: Ring) {
  claim @tune == old @tune and @method == old @method and @verses.size == old @verses.size
  claim every v in 0..@verses.size {
    before = (old @verses)[v]
    if before.id != id {
      @verses[v] == before
    } else {
      @verses[v].id == id
        and (@verses[v].ring else @tune.original().ring) == ring
        and (if @verses[v].ring == before.ring {
          @verses[v] == before
        } else {
          @verses[v].nudges.is_empty()
        })
    }
  }

  own_ring = if ring == @tune.original().ring { none } else { some(ring) }

  // allow(slow-guard): there are at most eight verses.
  @verses = @verses.map(verse => {
    if verse.id == id and verse.ring != own_ring { Verse { id, ring: own_ring } } else { verse }
  })
}

// Adds a verse at the end and gives its id, unless the song is full.
pub fn Song.add_verse(edit self, ring: Ring?) -> u8? {
  if @verses.size == max_verses { return none }
  var id: u8 = 0
  while @position_of(id) is not none { id += 1 }
  @verses = @verses + [Verse { id, ring }]
  id
}

// A song keeps its last verse.
pub fn Song.remove_verse(edit self, id: u8) {
  // allow(slow-guard): there are at most eight verses.
  if @verses.size > 1 { @verses = @verses.filter(verse => verse.id != id) }
}
