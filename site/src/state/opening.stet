// A MIDI file that's being opened, and what's been chosen of it. Nothing here changes what's saved:
// the tune is only tried out, until the dialog confirms it.
import widgets/toasts
import ../music/key { Key }
import ../music/song { Tune }
import ../opening/reader { Refusal, max_file_size }
import ../opening/report { explain, report }
import ../opening/sheet { Choices, Sheet, read_sheet }
import ../opening/suggestions { first_choices, suggested_bars }
import ./player
import ./studio

// `playhead` is where it was before the file came.
pub data Opened { sheet: Frozen<Sheet>, playhead: Int }

pub var opened: Opened? = none

pub var melody = 0
pub var gives_chords = List<Bool>()

// These are as they're typed.
pub var first_bar = ""
pub var last_bar = ""

// Until a key is chosen, the likely one follows the other choices.
var chosen_key: Key? = none

// How the tune differs from the file, or else why the choices don't make one.
pub var changes = List<Text>()
pub var problem: Text? = none

pub action open(file: File) {
  restart if running

  claim never uses studio.save

  name = Files.name(file)
  sheet = read_sheet(name, await bytes_of(file)) catch refusal {
    toasts.show("“{name}” can't be opened. {refusal.reason}", kind: :error, duration: 10s)
    return
  }

  choices = first_choices(sheet)
  @opened = Opened { sheet: Frozen.of(sheet), playhead: @opened?.playhead else player.tick }
  @melody = choices.melody
  @gives_chords = choices.gives_chords
  @chosen_key = none
  pause()
  choose_bars("{choices.first_bar}", "{choices.last_bar}")
}

fn bytes_of(file: File) -> List<u8> {
  if Files.size(file) > max_file_size { fail Refusal.too_large }
  await Files.read_bytes(file) else fail Refusal.unreadable
}

pub fn choose_melody(part: Int) {
  (first, last) = suggested_bars((@opened else return).sheet, part)
  @melody = part
  choose_bars("{first}", "{last}")
}

pub fn choose_chords(part: Int, is_chosen: Bool) {
  @gives_chords[part] = is_chosen
  try_choices()
}

pub fn choose_bars(first: Text, last: Text) {
  @first_bar = first
  @last_bar = last
  try_choices()
  move_playhead(0)
}

pub fn choose_key(key: Key) {
  @chosen_key = key
  studio.try_out(Tune { ..studio.tune, key })
}

fn try_choices() {
  sheet = (@opened else return).sheet
  choices = Choices {
    melody: @melody,
    gives_chords: @gives_chords,
    first_bar: @first_bar.to_int() else 0,
    last_bar: @last_bar.to_int() else 0,
  }

  (tune, said) = (sheet.tune(choices), report(sheet, choices)) catch misfit {
    @problem = explain(misfit, sheet)
    pause()
    return
  }

  @problem = none
  @changes = said
  studio.try_out(Tune { ..tune, key: @chosen_key else tune.key })
}

// Puts the page back as it was.
pub fn close() {
  claim never uses studio.save

  playhead = @opened?.playhead else return
  @opened = none
  pause()
  studio.try_out(none)
  move_playhead(playhead)
}

fn pause() {
  if player.is_playing { player.toggle() }
}

// A claim in app.stet lists the functions that may call `jump_to`. It needs this one, since
// naming the callers would also excuse everything else that they call.
fn move_playhead(tick: Int) { player.jump_to(tick) }
