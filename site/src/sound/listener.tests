// Stands in for the synthesizer in the page tests.
import ./speaker { Instrument, Speaker, Tone }

pub data Listener {}

pub Listener is Speaker {
  fn warm_up(self) {}
  fn play(self, _tone: Tone, _at_micros: Int) {}
  fn hush(self) {}
}

// The pitches that an instrument has been sent so far.
pub fn heard_on(instrument: Instrument) -> List<Int> {
  tones = Speaker.play.calls.map(call => call.args.tone)
  tones.filter(tone => tone.instrument == instrument).map(tone => tone.pitch)
}
