// Where the page's sound goes. Tests put a listener in the synthesizer's place.

pub type Instrument = lead | chord | bass

pub data Tone { instrument: Instrument, pitch: Int, length: Duration }

pub port Speaker {
  // Does the slow work that the first tone needs, which would otherwise make that tone late.
  warm_up()

  // Starts a tone at a time on `Clock.monotonic_micros`, which should be a little way ahead.
  play(tone: Tone, at_micros: Int)

  // Fades out all that's sounding or waiting to.
  hush()
}
