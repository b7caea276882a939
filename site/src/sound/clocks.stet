// Carries a tone's time from the page's clock to the audio clock, which moves in jumps of a whole
// output buffer. Times are in microseconds.

// The two clocks at one moment, and the length of the buffer.
pub data Reading { page: Int, audio: Int, buffer: Int }

// How much of a tone's notice may be lost to an audio clock that runs fast.
const most_gain = 40_000

// How far the sound may fall behind, as it does when a device is slow to start.
const most_lag = 250_000

// What to add to a time on the page's clock. `kept` is what was added for the tone before. Any
// change to it is heard in the rhythm, so it changes only as far as the clocks have really drifted,
// unless one of them has stopped for a while.
pub fn offset_at(reading: Reading, kept: Int?) -> Int {
  // The audio clock may be about to jump by a buffer, or by two if it's only just starting.
  fresh = max(reading.audio, reading.buffer) + reading.buffer - reading.page
  offset = kept else return fresh

  ahead = reading.audio - reading.page
  nearest = offset.clamp(ahead - most_gain, ahead + 2 * reading.buffer + most_lag)
  if (nearest - offset).abs() > most_lag { fresh } else { nearest }
}

// Whatever the buffer, and wherever in its jumps the audio clock is read, the tones are as far
// apart as they were sent, and each has all the notice that it was sent with.
pub proof fn keeps_the_beat(first: Reading, later: Reading, lead: Int) {
  require first.buffer == later.buffer
  require (is_running(first, lead) or is_about_to_run(first, lead)) and is_running(later, lead)

  claim if offset_at(first, none) returns offset {
    later.page + offset >= later.audio
      and (if offset_at(later, offset) returns next { next == offset })
  }
}

// The audio clock is `lead` ahead of the page's at each jump, and then stands still until the next.
spec fn is_running(reading: Reading, lead: Int) -> Bool {
  0 <= reading.buffer <= reading.audio
    and lead - reading.buffer <= reading.audio - reading.page <= lead
}

// It will start within a quarter of a second, with a jump of one or two buffers.
spec fn is_about_to_run(reading: Reading, lead: Int) -> Bool {
  reading.audio == 0 and reading.buffer - 250_000 <= reading.page + lead <= 2 * reading.buffer
}
