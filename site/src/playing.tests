// Changes a song at random while it plays, and checks every tone and the roll against a plain model
// of the player.
import random
import test_tabs { BrowserTab, css, wait }
import ./helpers { dismiss_toasts, drag_peg_over, grab_peg, move_verse_later, open_song }
import ./music/arrangement { arrange }
import ./music/examples { nudged }
import ./music/lookahead { Method }
import ./music/notation { read_melody }
import ./music/ring { Direction, Place, Ring }
import ./music/scales { Scale }
import ./music/sketch { tuneful_sketch }
import ./music/song { Song, Tune, Verse, without_nudges }
import ./music/songbook { blank }
import ./sound/listener { Listener }
import ./sound/speaker { Instrument, Speaker, Tone }
import ./views/reading { expect_verse_shown, playhead_tick, ring_shown }

with test_tabs, Speaker = Listener {}

type Change =
  | choose_scale
  | press_peg
  | drag_peg
  | fit
  | nudge
  | show_verse
  | move_verse
  | add_verse
  | remove_verse
  | undo
  | stay
  | hear_original

// `tick` is the last one that was sent. If another verse has been started but isn't yet heard,
// `coming_id` says which. `due` has each tone so far, with its microseconds from the start.
data Model {
  song: Song,
  earlier_songs: List<Song> = [],
  shown_id: u8 = 0,
  coming_id: u8? = none,
  stays: Bool = false,
  hears_original: Bool = false,
  selected: Int = -1,
  tick: Int = -1,
  ticks_sent: Int = 0,
  due: List<(Int, Tone)> = [],
}

fn Model.verse(self) -> Int {
  @song.verses.find_where(verse => verse.id == @shown_id) else 0
}

fn Model.ring(self) -> Ring { @song.rings()[@verse()] }

fn Model.time(self, ticks: Int) -> Duration { 5s * ticks / @song.tune.tempo }

// Each change is made 5 ms after a tick is heard, and by then this many more have been sent.
fn Model.ticks_ahead(self) -> Int { 195ms / @time(1) }

fn Model.id_of_next(self) -> u8 { @song.verses[(@verse() + 1) % @song.verses.size].id }

fn Model.id_being_sent(self) -> u8 {
  if @coming_id is some(id) and not @hears_original {
    return if @song.verses.any(verse => verse.id == id) { id } else { @id_of_next() }
  }

  @song.verses[@verse()].id
}

fn Model.show_coming_verse(edit self) {
  @shown_id = @id_being_sent()
  @coming_id = none
}

fn Model.send_tick(edit self, is_peg_held: Bool = false) {
  @tick = (@tick + 1) % @song.tune.ticks()
  moves_on = @tick == 0 and @ticks_sent > 0 and not (@stays or @hears_original or is_peg_held)
  if moves_on { @coming_id = @id_of_next() }
  verse = @song.verses.find_where(it => it.id == @id_being_sent()) else panic("it has gone")

  arrangement = arrange(@song)
  for i, part in [arrangement.melody] + arrangement.voices {
    instrument = [Instrument.lead, :bass, :chord, :chord, :chord][i]
    for note in if @hears_original { part.written } else { part.verses[verse] } {
      length = if instrument == :chord { 12 } else { note.length }
      for start in note.start..note.end() by length {
        if start != @tick { continue }
        tone = Tone { instrument, pitch: note.pitch, length: @time(length) }
        @due.push((@time(@ticks_sent).micros(), tone))
      }
    }
  }

  @ticks_sent += 1
}

fn Model.listen(edit self, ticks: Int, is_peg_held: Bool = false) {
  // A test waits in whole milliseconds, so this rounds the totals, and errors don't add up.
  wait((@time(@ticks_sent + ticks).ms() - @time(@ticks_sent).ms()) * 1ms)
  for _ in 0..ticks {
    @shown_id = @song.verses[@verse()].id
    @send_tick(is_peg_held)
    if @tick == @ticks_ahead() { @show_coming_verse() }
  }
}

// Whoever changes the scale hears the change, and not the original.
fn Model.set_ring(edit self, ring: Ring) {
  if ring != @ring() { @hears_original = false }
  @song.set_ring(@song.verses[@verse()].id, ring)
}

// Makes a change on the page and in the model. `pick` chooses which peg, scale or verse it's about.
fn Model.make(edit self, tab: BrowserTab, change: Change, pick: Size) {
  if change == :press_peg { @show_coming_verse() }
  (song, ring, id) = (copy @song, @ring(), @song.verses[@verse()].id)
  var verses: List<Verse> = song.verses
  (place, position): (Place, Int) = (1 + pick % 11, pick % verses.size)
  match change {
    :choose_scale => {
      scale = Scale.all[pick % Scale.all.size]
      tab.click(css(".choice", text: scale.title))
      @set_ring(scale.ring)
    }
    :press_peg => {
      tab.click(css("#socket-{place}"))
      @set_ring(ring.toggled(place))
    }
    :drag_peg => @drag_peg(tab, place, pick / 11)
    :fit => {
      @song.method = Method.all[pick % 3]
      tab.click(@song.method.title)
      if @song.method != song.method { @song.verses = without_nudges(@song.verses) }
    }
    :nudge => {
      direction = Direction.all[pick % 2]
      @selected = min(@selected + 1, song.tune.melody.notes.size - 1)
      tab.press_in("Refitted melody", "right")
      tab.press(direction.name)
      @song = nudged(@song, @selected, direction, verse: @verse()) catch _ { return }
    }
    :show_verse => {
      tab.click("Verse {position + 1}")
      @shown_id = verses[position].id
    }
    :move_verse => if position + 1 < verses.size {
      move_verse_later(tab, position)
      verses.swap(position, position + 1)
      @song.verses = verses
    }
    :add_verse => if verses.size < 8 {
      tab.click("Add a verse")
      @shown_id = @song.add_verse(ring_shown(tab)) else panic("there was room")
    }
    :remove_verse => if verses.size > 1 {
      tab.click("Remove verse {position + 1}")
      removed = verses.remove(position)
      if removed.id == @shown_id { @shown_id = verses[min(position, verses.size - 1)].id }
      @song.verses = verses
    }
    :undo => if @earlier_songs.pop() is some(earlier) {
      tab.click("Undo")
      @song = earlier
    }
    :stay => {
      tab.click("Stay on this verse")
      @stays = not @stays
    }
    :hear_original => {
      tab.click("Hear the original")
      @hears_original = not @hears_original
    }
  }

  for clash in arrange(@song).clashes {
    _ = @song.verses[clash.verse].nudges.swap_remove(clash.note)
  }

  if @song.verses[@verse()].id != id { @coming_id = none }
  if change != :undo and @song != song { @earlier_songs.push(song) }
  if change != :drag_peg and @ring() != ring { @hears_original = false }
}

// Carries the next peg round to two free places in turn, and listens at each.
fn Model.drag_peg(edit self, tab: BrowserTab, near: Place, pick: Size) {
  while @coming_id is not none { @listen(1) }
  start = @ring()
  pegs = start.places()[1..].filter_map(Place.of)
  free =
    List.filled_by(12, place => place).filter_map(Place.of).filter(place => not start.has(place))
  if pegs.is_empty() or free.is_empty() { return }
  from = pegs[near % pegs.size]
  grab_peg(tab, from)
  for to in [free[pick % free.size], free[pick / 12 % free.size]] {
    drag_peg_over(tab, to)
    @set_ring(start.toggled(from).toggled(to))
    @listen(21, is_peg_held: true)
    expect_verse_shown(tab, @song, @verse(), stays: @stays)
  }

  tab.pointer_up()
}

test "whatever is changed while it plays, the speaker and the roll follow from the next note" {
  set_time_limit(10m)
  seed = each(0..8)
  var rng = random.new(seed), song = tuneful_sketch(seed).song(most_beats: 6)
  song.tune.tempo = [100, 120, 125, 150][seed % 4]
  tab = open_song(song)
  var model = Model { song }
  tab.click("Play")
  wait(195ms)
  for _ in 0..=model.ticks_ahead() { model.send_tick() }

  var changes = Change.all[..] + Change.all + [Change.move_verse, :add_verse, :show_verse, :nudge]
  rng.shuffle(edit changes)
  for change in changes {
    model.make(tab, change, rng.below(10_000))
    dismiss_toasts(tab)
    model.listen(model.ticks_ahead() + rng.below(56))
    expect_verse_shown(tab, model.song, model.verse(), stays: model.stays)
    heard = (model.tick - model.ticks_ahead()).floor_mod(model.song.tune.ticks())
    expect playhead_tick(tab) == heard - heard % 3
  }

  calls = Speaker.play.calls
  began = calls[0].args.at_micros - model.due[0].0
  expect calls.map(call => (call.args.at_micros - began, call.args.tone)) == model.due
  expect Speaker.hush.calls.is_empty()
}

// This goes by the speaker's tones alone, and has no model of which verse follows which. The tunes
// end a step from where they start, so that the step between verses often flattens.
test "a verse has a mark for each step that's heard to go flat" {
  set_time_limit(2m)
  (seed, stays) = (each(0..8), each(false, true))
  var rng = random.new(seed)
  melody = read_melody(["D4 G E", "E4 G D", "A4 E B4", "F4 C E"][seed % 4])
  scales = [Scale.major, :minor_pentatonic, :hirajoshi, :bugle]
  song = Song {
    tune: Tune { ..blank, melody, beats_per_bar: 3, tempo: 200 },
    verses: List.filled_by(3, i => Verse { id: u8(i), ring: scales[rng.below(4)].ring }),
  }

  tab = open_song(song)
  if stays { tab.click("Stay on this verse") }
  tab.click("Play")
  wait(800ms)
  for _ in 0..3 {
    wait(900ms)
    heard = Speaker.play.calls.map(call => call.args.tone.pitch).reversed()
    flat = [0, 1, 2].count(i => heard[i] == heard[i + 1])
    expect tab.count(css(".flat-mark")) == flat
    expect tab.texts(css(".legend li"))[2].starts_with("{flat} ")
    expect tab.texts(css(".shown .flats")).join("")
      == if flat > 0 { "{flat} flattened" } else { "" }
  }
}
