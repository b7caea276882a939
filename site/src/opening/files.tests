// Writes MIDI files for the tests, with 480 pulses to a quarter note. It shares no code with the
// page's own writer.
import ../music/notation { read_melody }

// A time, and the bytes of what happens then.
pub type Event = (Int, List<u8>)

pub fn held(pitches: [Int], from: Int, to: Int, channel: u8 = 0) -> List<Event> {
  var events = List<Event>()
  for pitch in pitches {
    events.push((from, [0x90 | channel, u8(pitch), 80]))
    events.push((to, [0x80 | channel, u8(pitch), 0]))
  }

  events
}

// Notes as they're typed, at a quarter note to a beat, and then moved by some octaves.
pub fn typed(melody: Str, channel: u8 = 0, octaves: Int = 0) -> List<Event> {
  notes = (read_melody(melody) catch mistake { panic("{mistake.message()}") }).notes
  notes.flat_map(
    it => held([it.pitch + 12 * octaves], it.start * 40, it.end() * 40, channel: channel)
  )
}

pub fn named(name: Str) -> List<Event> { [(0, concat([[0xFF, 3, u8(name.size)], name]))] }

pub fn meter(count: u8, halvings: u8, at: Int = 0) -> List<Event> {
  [(at, [0xFF, 0x58, 4, count, halvings, 24, 8])]
}

pub fn tempo(quarters_a_minute: Int, at: Int = 0) -> List<Event> {
  micros = 60_000_000 / quarters_a_minute
  [(at, [0xFF, 0x51, 3, u8(micros / 65536), u8(micros / 256 % 256), u8(micros % 256)])]
}

pub fn file_of(tracks: [List<Event>], format: u16 = 1, division: u16 = 480) -> List<u8> {
  var file = concat(["MThd"])
  file.put_be32(6)
  for word in [format, u16(tracks.size), division] { file.put_be16(word) }

  for events in tracks {
    var body = List<u8>(), now = 0
    for (time, bytes) in events.sorted_by(event => event.0) {
      for shift in [21, 14, 7] {
        if (time - now) >> shift > 0 { body.push(u8(((time - now) >> shift) % 128 + 128)) }
      }

      body.push(u8((time - now) % 128))
      body.extend(bytes)
      now = time
    }

    body.extend([0, 0xFF, 0x2F, 0])
    file.extend("MTrk")
    file.put_be32(u32(body.size))
    file.extend(body)
  }

  file
}

pub fn drums() -> List<Event> { named("Drums") + typed("C3 D D ".repeat(4), channel: 9) }

// Four bars of 3/4 in G, for a flute, a piano and drums, in format 1 or 0. The flute rests in
// bar 1.
pub fn waltz(format: u16 = 1) -> List<u8> {
  timing = meter(3, 2) + tempo(90)
  flute = typed("-:3 | G4 B4 D5 | C5:3 | B4:3")
  piano = held([43, 59, 62], 0, 2880, channel: 1)
    + held([50, 54, 57, 60], 2880, 4320, channel: 1)
    + held([43, 59, 62], 4320, 5760, channel: 1)
  if format == 1 {
    return file_of([timing, drums(), named("Flute") + flute, named("Piano") + piano])
  }

  programs: List<Event> = [(0, [0xC0, 73]), (0, [0xC1, 0])]
  file_of([named("Waltz") + timing + programs + drums() + flute + piano], format: 0)
}

pub fn by_hand() -> List<u8> {
  notes = [
    (64, 0, 950), (72, 10, 500), (71, 470, 950), (55, 720, 960), (74, 965, 1115), (72, 1125, 1275),
    (71, 1285, 1430),
  ]
  file_of([notes.flat_map(((pitch, from, to)) => held([pitch], from, to))])
}

// E2 G2 C3 G2, in each of 100 bars.
pub fn long_bass() -> List<u8> {
  notes = List.filled_by(400, i => held([[40, 43, 48, 43][i % 4]], i * 480, i * 480 + 480))
  file_of([notes.flat_map(events => events)])
}
