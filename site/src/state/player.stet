// Plays the song round and round. It looks at the song again on every tick, so a change is heard
// from the next note that's sent.
import ../music/melody { Note, quarter_beat }
import ../sound/band { notes_of, strike, time_of }
import ../sound/speaker { Instrument, Speaker, Tone }
import ./pegs
import ./studio

pub var is_playing = false
pub var repeats_verse = false
pub var hears_original = false

var position = 0

// It goes up whenever the playhead is put somewhere, so that playing starts again from there.
var jumps = 0

// The playhead, which goes back to the start if the tune is cut short of it.
pub live tick = if @position < studio.tune.ticks() { @position } else { 0 }

// The playhead is drawn gliding across the quarter of a beat that starts here.
pub live drawn_tick = @tick / quarter_beat * quarter_beat

pub live sounding: Note? = if @is_playing {
  notes_of(studio.arrangement.melody, heard(studio.verse)).first_where(it => it.sounds_at(@tick))
} else {
  none
}

live plays_as_written = @hears_original or studio.mode == :write or studio.is_trying_out

// The song stays on a verse while someone is working on its ring, or comparing it with the tune.
live stays_on_verse = @repeats_verse or @plays_as_written or pegs.is_held

// Tones go to the speaker this early, so that refitting and drawing a song doesn't make them late.
const lead_time = 190ms

// A page that's this far behind wasn't just busy, but had been put to sleep.
const longest_stall = 5s

// The end of a verse is still shown and heard when the first tones of the next are sent. These are
// the two verses' ids, for that moment.
data Turn { from: u8, to: u8 }

var turn: Turn? = none

live next_verse = (studio.verse + 1) % studio.song.verses.size

// The verse whose tones are being sent. Choosing a verse, or the original, calls off a turn.
live verse_ahead = if @turn is some(turn)
    and turn.from == studio.verse_id
    and not @plays_as_written {
  studio.song.position_of(turn.to) else @next_verse
} else {
  studio.verse
}

fn heard(verse: Int) -> Int? {
  if @plays_as_written { none } else { verse }
}

pub fn toggle() {
  @is_playing = not @is_playing
  if not @is_playing { Speaker.hush() }
}

pub fn toggle_repeat() { @repeats_verse = not @repeats_verse }

pub fn toggle_original() { @hears_original = not @hears_original }

pub fn jump_to(start: Int) {
  Speaker.hush()
  @position = start
  @jumps += 1
}

// Sounds a peg, a note or a chord that has just been placed, unless the song is playing.
pub fn audition(pitches: [Int]) {
  claim if old @is_playing { Speaker.play never called }

  if @is_playing { return }
  instrument = if pitches.size == 1 { Instrument.lead } else { :chord }
  for pitch in pitches {
    Speaker.play(Tone { instrument, pitch, length: 300ms }, Clock.monotonic_micros())
  }
}

// Whoever changes the scale wants to hear the change.
task leave_original {
  restart on studio.key.ring

  @hears_original = false
}

// A tick whose tones have been sent, and when they're heard.
data Cue { tick: Int, due: Int }

task play {
  run while @is_playing
  restart on @jumps

  on_exit(() => @turn = none)

  // This can take longer than the lead time, so the beat is set after it.
  Speaker.warm_up()
  var due = Clock.monotonic_micros() + lead_time.micros(), next = @tick, cues = List<Cue>()
  loop {
    // The beat doesn't wait for a busy page, so a tick that's a quarter of a beat late is left out.
    tempo = studio.tune.tempo
    if Clock.monotonic_micros() < due + time_of(quarter_beat, tempo).micros() {
      play_tick(next, due)
    }

    if changes_picture(next) { cues.push(Cue { tick: next, due }) }
    due += time_of(next + 1, tempo).micros() - time_of(next, tempo).micros()

    send_at = due - lead_time.micros()
    while not cues.is_empty() and cues[0].due <= send_at { await follow(cues.remove(0)) }
    await sleep_until(send_at)
    next = move_on(next)

    if Clock.monotonic_micros() - due > longest_stall.micros() {
      due = Clock.monotonic_micros() + lead_time.micros()
    }
  }
}

// The page is drawn at each quarter of a beat, and wherever a note starts or ends between them.
// Drawing it on every tick would be twice the work.
fn changes_picture(sent: Int) -> Bool {
  sent % quarter_beat == 0
    or studio.tune.melody.notes.any(note => note.start == sent or note.end() == sent)
}

// Gives the tick that comes next. Tones can't be called back, so after a verse's last tick, this
// settles which verse follows.
fn move_on(last_sent: Int) -> Int {
  if last_sent + 1 < studio.tune.ticks() { return last_sent + 1 }
  if not @stays_on_verse {
    @turn = Turn { from: studio.verse_id, to: studio.song.verses[@next_verse].id }
  }

  0
}

// Sends a tick's tones ahead.
fn play_tick(next: Int, due: Int) {
  // The tones come from the song as it is now, and from the verse that's shown or being turned to.
  claim before strike(arrangement, _, _, tempo, at) {
    arrangement == studio.arrangement and tempo == studio.tune.tempo and at == due
  }

  claim before strike(_, struck_verse, struck_tick, _, _) {
    struck_tick == next
      and struck_verse == (if @plays_as_written { none } else { some(@verse_ahead) })
      and (@turn is not none or @verse_ahead == studio.verse)
  }

  claim studio.show_verse never called

  strike(studio.arrangement, heard(@verse_ahead), next, studio.tune.tempo, due)
}

// Moves the playhead to a tick as it's heard.
fn follow(cue: Cue) {
  await sleep_until(cue.due)
  @position = cue.tick

  // A verse that's shown because the chosen one has gone plays on, even if Undo brings that back.
  if cue.tick == 0 { finish_turn() } else { studio.show_verse(studio.verse_id) }
}

// Shows the verse whose tones are being sent.
pub fn finish_turn() {
  studio.show_verse(studio.song.verses[@verse_ahead].id)
  @turn = none
}

// A browser puts off its timers until it has drawn a change, and for as long as a drag keeps it
// busy. So this also looks at the clock before a new ring is drawn, and on every frame of a drag.
fn sleep_until(micros: Int) {
  loop {
    left = micros - Clock.monotonic_micros()
    if left <= 0 { return }
    ring = studio.key.ring
    await race(
      () => await sleep(left * 1us),
      () => { await until studio.key.ring != ring },
      () => {
        await until pegs.is_held
        _ = await Window.next_frame()
      },
    )
  }
}
