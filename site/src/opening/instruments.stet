// General MIDI's instruments, which are all that names the parts of a file with only one track.
const names: List<Text> = """
  Piano, Bright piano, Electric grand, Honky-tonk piano, Electric piano, Electric piano, Harpsichord, Clavinet
  Celesta, Glockenspiel, Music box, Vibraphone, Marimba, Xylophone, Tubular bells, Dulcimer
  Drawbar organ, Percussive organ, Rock organ, Church organ, Reed organ, Accordion, Harmonica, Bandoneon
  Nylon guitar, Steel guitar, Jazz guitar, Electric guitar, Muted guitar, Overdriven guitar, Distorted guitar, Guitar harmonics
  Acoustic bass, Fingered bass, Picked bass, Fretless bass, Slap bass, Slap bass, Synth bass, Synth bass
  Violin, Viola, Cello, Double bass, Tremolo strings, Pizzicato strings, Harp, Timpani
  Strings, Strings, Synth strings, Synth strings, Choir, Voice, Synth voice, Orchestra hit
  Trumpet, Trombone, Tuba, Muted trumpet, French horn, Brass, Synth brass, Synth brass
  Soprano sax, Alto sax, Tenor sax, Baritone sax, Oboe, English horn, Bassoon, Clarinet
  Piccolo, Flute, Recorder, Pan flute, Bottle, Shakuhachi, Whistle, Ocarina
  """.replace("\n", ", ")
  .split_text(", ")
  .list()
  .map(name => "{name}")

// The rest are named by their families, which have eight each.
const families: List<Text> = [
  "Synth lead", "Synth pad", "Synth effect", "Folk instrument", "Percussion", "Sound effect",
]

pub fn instrument_name(program: Int) -> Text {
  require 0 <= program < 128

  if program < names.size { names[program] } else { families[(program - names.size) / 8] }
}

expect [0, 40, 73, 79, 80, 127].map(instrument_name)
  == ["Piano", "Violin", "Flute", "Ocarina", "Synth lead", "Sound effect"]
