// Carries a tone's time from the page's clock to the audio clock, which moves in jumps of a whole
// output buffer. Times are in microseconds.

// The two clocks at one moment, and the length of the buffer.
pub data Reading { page: Int, audio: Int, buffer: Int }

const most_drift = 40_000

// What to add to a time on the page's clock. `kept` is what was added for the tone before.
pub fn offset_at(reading: Reading, kept: Int?) -> Int {
  ahead = reading.audio - reading.page
  offset = kept else return ahead
  if (ahead - offset).abs() > most_drift { ahead } else { offset }
}

// Whatever the buffer, and wherever in its jumps the audio clock is read, the tones are as far
// apart as they were sent, and each has all the notice that it was sent with.
pub proof fn keeps_the_beat(first: Reading, later: Reading, lead: Int) {
  require first.buffer == later.buffer
  require (is_running(first, lead) or is_about_to_run(first, lead)) and is_running(later, lead)

  claim if offset_at(first, none) returns offset {
    later.page + offset >= later.audio
      and (if offset_at(later, offset) returns next { next == offset })
  }
}

// The audio clock is `lead` ahead of the page's at each jump, and then stands still until the next.
spec fn is_running(reading: Reading, lead: Int) -> Bool {
  0 <= reading.buffer <= reading.audio
    and lead - reading.buffer <= reading.audio - reading.page <= lead
}

// It will start within a quarter of a second, with a jump of one or two buffers.
spec fn is_about_to_run(reading: Reading, lead: Int) -> Bool {
  reading.audio == 0 and reading.buffer - 250_000 <= reading.page + lead <= 2 * reading.buffer
}
