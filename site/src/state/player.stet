// Plays the song round and round. It looks at the song again on every tick, so a change is heard
// from the next note on.
import ../music/melody { Note }
import ../sound/band { notes_of, strike, tick_length }
import ../sound/speaker { Instrument, Speaker, Tone }
import ./pegs
import ./studio

pub var is_playing = false
pub var repeats_verse = false
pub var hears_original = false

var position = 0

// It goes up whenever the playhead is put somewhere, so that playing starts again from there.
var jumps = 0

// The playhead, which goes back to the start if the tune is cut short of it.
pub live tick = if @position < studio.tune.ticks() { @position } else { 0 }

pub live sounding: Note? = if @is_playing {
  notes_of(studio.arrangement.melody, heard(studio.verse)).first_where(it => it.sounds_at(@tick))
} else {
  none
}

live plays_as_written = @hears_original or studio.mode == :write

// The song stays on a verse while someone is working on its ring, or comparing it with the tune.
live stays_on_verse = @repeats_verse or @plays_as_written or pegs.is_held

// Tones go to the speaker this early, so that a slow frame doesn't make them late.
const lead_time = 70ms

fn heard(verse: Int) -> Int? {
  if @plays_as_written { none } else { verse }
}

pub fn toggle() {
  @is_playing = not @is_playing
  if not @is_playing { Speaker.hush() }
}

pub fn toggle_repeat() { @repeats_verse = not @repeats_verse }

pub fn toggle_original() { @hears_original = not @hears_original }

pub fn jump_to(start: Int) {
  Speaker.hush()
  @position = start
  @jumps += 1
}

// Sounds a peg, a note or a chord that has just been placed, unless the song is playing.
pub fn audition(pitches: [Int]) {
  claim if old @is_playing { Speaker.play never called }

  if @is_playing { return }
  instrument = if pitches.size == 1 { Instrument.lead } else { :chord }
  for pitch in pitches {
    Speaker.play(Tone { instrument, pitch, length: 300ms }, Clock.monotonic_micros())
  }
}

// Whoever changes the scale wants to hear the change.
task leave_original {
  restart on studio.key.ring

  @hears_original = false
}

task play {
  run while @is_playing
  restart on @jumps

  var due = Clock.monotonic_micros() + lead_time.micros(), next = @tick
  loop {
    await play_tick(next, due)
    due += tick_length(studio.tune.tempo).micros()
    await sleep_until(due - lead_time.micros())
    next = move_on()

    // After a stall, the song goes on from where it was, and doesn't rush to catch up.
    if Clock.monotonic_micros() > due { due = Clock.monotonic_micros() + lead_time.micros() }
  }
}

// Gives the tick that comes next. After a verse's last, the next verse is shown at once, a moment
// before it's heard, so that a peg that's picked up in that moment is one of its own.
fn move_on() -> Int {
  has_ended = @position + 1 >= studio.tune.ticks()
  step = if has_ended and not @stays_on_verse { 1 } else { 0 }
  studio.show_verse(studio.song.verses[(studio.verse + step) % studio.song.verses.size].id)
  if not has_ended { return @position + 1 }
  @position = 0
  0
}

// Sends a tick's tones ahead, and moves the playhead when they're heard.
fn play_tick(next: Int, due: Int) {
  // The tones come from the song as it is now, and from the verse that's shown.
  claim before strike(arrangement, _, _, tempo, at) {
    arrangement == studio.arrangement and tempo == studio.tune.tempo and at == due
  }

  claim before strike(_, struck_verse, struck_tick, _, _) {
    struck_tick == next
      and struck_verse == if @plays_as_written { none } else { some(studio.verse) }
  }

  // Tones can't be called back, so the verse is settled before they're sent.
  claim studio.show_verse never called

  strike(studio.arrangement, heard(studio.verse), next, studio.tune.tempo, due)
  await sleep_until(due)
  @position = next
}

fn sleep_until(micros: Int) { await sleep(max(micros - Clock.monotonic_micros(), 0) * 1us) }
