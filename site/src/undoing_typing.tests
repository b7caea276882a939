// Ctrl+Z and Ctrl+Shift+Z in a field go through what's been typed there, and through nothing else.
import random
import test_tabs { BrowserTab, css }
import ./helpers {
  drop_file, go_to_refit, go_to_write, marked_on_refit, notes, nudge_the_f, open_blank_tune,
  open_song, open_tune, press_at_end, raise_a_note, save_in_other_tab, saved, says,
}
import ./music/examples { nudged, song_in, two_blues }
import ./music/link
import ./music/song { Song, Tune }
import ./opening/files { file_of, typed }
import ./sound/listener { Listener }
import ./sound/speaker { Speaker }

with test_tabs, Speaker = Listener {}

const undo = "ctrl+z"
const redo = "ctrl+shift+z"

fn after_reload(tab: BrowserTab, field: Str) -> Text {
  tab.reload()
  go_to_write(tab)
  tab.value(field)
}

fn write_first() -> BrowserTab {
  tab = open_blank_tune()
  tab.type("Title", "First")
  tab.type("Melody", "G4 A B")
  tab
}

fn go_on_to_second(tab: BrowserTab, melody: Str) {
  open_tune(tab, "Write a new tune")
  tab.type("Title", "Second")
  tab.type("Melody", melody)
}

test "one tune's melody isn't redone in another" {
  set_time_limit(2m)
  tab = write_first()
  go_on_to_second(tab, " C4 E F")
  open_tune(tab, "First")
  press_at_end(tab, "Melody", [undo, redo])
  expect tab.value("Melody") == "G4 A4 B4" and after_reload(tab, "Melody") == "G4 A4 B4"
  open_tune(tab, "Second")
  expect notes(tab) == "C E F"
}

test "one tune's chord isn't undone in another that has the same one" {
  set_time_limit(2m)
  tab = write_first()
  tab.type("Chords", "G")
  go_on_to_second(tab, "C4")
  tab.type("Chords", "G")
  open_tune(tab, "First")
  press_at_end(tab, "Chords", [undo])
  expect tab.value("Chords") == "G" and after_reload(tab, "Chords") == "G"
}

fn write_and_raise() -> BrowserTab {
  tab = open_blank_tune()
  tab.type("Melody", "C4 E F A")
  raise_a_note(tab)
  tab
}

test "typing from before an edit on the roll is out of the keys' reach, but not of Undo's" {
  set_time_limit(2m)
  tab = write_and_raise()
  press_at_end(tab, "Melody", [undo, redo])
  expect tab.value("Melody") == "Db4 E4 F4 A4" and tab.attribute("Melody", "aria-invalid") != "true"
  tab.click("Undo")
  expect notes(tab) == "C E F A"
}

test "typing since an edit on the roll is taken back and redone" {
  set_time_limit(2m)
  tab = write_and_raise()
  press_at_end(tab, "Melody", ["space", "G", undo, undo, undo])
  expect tab.value("Melody") == "Db4 E4 F4 A4"
  for _ in 0..3 { tab.press(redo) }
  expect tab.value("Melody") == "Db4 E4 F4 A4 G"
}

test "chords that were typed before a new meter aren't redone" {
  set_time_limit(2m)
  tab = open_blank_tune()
  tab.type("Chords", "C | F")
  tab.type("Beats a bar", "2")
  press_at_end(tab, "Chords", [undo, redo])
  expect tab.value("Chords") == "C | C | F | F"
}

test "chords that were typed before a chord's button aren't redone" {
  set_time_limit(2m)
  tab = open_blank_tune()
  tab.type("Chords", "C F")
  tab.click("Put G7")
  press_at_end(tab, "Chords", [undo, redo])
  expect tab.value("Chords") == "G7 | F"
}

fn nudge_and_type_a_d() -> BrowserTab {
  tab = open_blank_tune()
  tab.type("Melody", "C4 E F A | G E C:2")
  go_to_refit(tab)
  for verse in reverse 2..=4 { tab.click("Remove verse {verse}") }
  tab.click(css(".choice", text: "Blues"))
  nudge_the_f(tab)
  go_to_write(tab)
  press_at_end(tab, "Melody", ["space", "D"])
  tab
}

test "a nudge goes and comes back as the typing that cleared it is redone and undone" {
  set_time_limit(2m)
  tab = nudge_and_type_a_d()
  presses = each(1..=3)
  for key in [undo, redo, undo][..presses] { tab.press(key) }
  is_redone = presses == 2
  expect tab.value("Melody") == "C4 E F A | G E C:2{if is_redone { " D" } else { "" }}"
  expect says(tab, "your nudge was cleared") == is_redone
  expect marked_on_refit(tab) == if is_redone { [] } else { ["G♭"] }
}

test "after a look at the refit, Ctrl+Z brings back the nudge, and the field keeps the focus" {
  set_time_limit(2m)
  tab = nudge_and_type_a_d()
  expect marked_on_refit(tab) == []
  go_to_write(tab)
  press_at_end(tab, "Melody", [undo])
  expect tab.value("Melody") == "C4 E4 F4 A4 | G4 E4 C4:2" and tab.is_focused("Melody")
  expect marked_on_refit(tab) == ["G♭"]
}

const fields: List<Text> = ["Title", "Melody", "Chords"]

// Twins look the same in every field, and have a new tune's title. The tempo tells them apart.
fn twin(tempo: Int) -> Tune {
  Tune { ..song_in("G4 A B C", [:blues], chords: "G").tune, tempo }
}

fn open_twins() -> BrowserTab {
  tab = open_song(Song { ..song_in("C4", [:blues]), tune: twin(60) })
  save_in_other_tab(tab, library => library.open(twin(61)))
  go_to_write(tab)
  tab
}

fn drop_twin_file(tab: BrowserTab) { drop_file(tab, "My tune.mid", file_of([typed("G4 A B C")])) }

type Way = menu | new_tune | delete | link | file | undo | redo | other_tab | deleted_in_other_tab

fn open_another(tab: BrowserTab, way: Way) {
  before = saved(tab).song
  match way {
    :menu => open_tune(tab, "My tune")
    :new_tune => tab.click("New tune")
    :delete => open_tune(tab, "Delete this tune")
    :link => {
      tab.visit("/#song={link.pack(Song { ..before, tune: twin(62) })}")
      go_to_write(tab)
    }
    :file => {
      drop_twin_file(tab)
      tab.click("Use this tune")
    }
    :undo => while saved(tab).song.tune.tempo == before.tune.tempo { tab.click("Undo") }
    :redo => tab.click("Redo")
    :other_tab => save_in_other_tab(tab, library => library.open(twin(60)))
    :deleted_in_other_tab => save_in_other_tab(tab, library => library.discard_tune())
  }

  expect saved(tab).song.tune.tempo != before.tune.tempo
}

test "however another tune is opened, the keys leave it alone, even if it looks the same" {
  set_time_limit(3m)
  (tab, way) = (open_twins(), each(Way.all))
  if way is :undo | :redo { open_tune(tab, "My tune") }
  if way == :redo { tab.click("Undo") }

  // Each field is left as it was, with typing to undo and to redo. A new title would end Redo.
  for field in fields[if way == :redo { 1 } else { 0 }..] {
    press_at_end(tab, field, ["space", "backspace", "ctrl+home", "space", undo])
  }

  open_another(tab, way)
  (library, texts) = (saved(tab), fields.map(field => tab.value(field)))
  for field in fields {
    for key in [redo, undo, undo, redo] {
      tab.press_in(field, key)
      expect fields.map(it => tab.value(it)) == texts and saved(tab) == library
    }
  }
}

test "a field that I'm in keeps the focus when another tune comes, and can undo new typing" {
  set_time_limit(2m)
  tab = open_twins()
  press_at_end(tab, "Melody", ["space", "D"])
  match each("other tab", "file", "canceled file") {
    "other tab" => open_another(tab, :other_tab)
    "file" => open_another(tab, :file)
    else => {
      drop_twin_file(tab)
      tab.click("Cancel")
    }
  }

  expect tab.is_focused("Melody")
  text = tab.value("Melody")
  press_at_end(tab, "Melody", ["space", "E", undo, undo])
  expect tab.value("Melody") == text
}

test "the Undo button leaves another field's typing to be taken back" {
  set_time_limit(2m)
  tab = write_first()
  tab.click("Undo")
  press_at_end(tab, "Title", [undo])
  expect tab.value("Title") == "My tune" and tab.value("Melody") == ""
}

test "a field's steps outlast a new tempo, but not another tune, even if that's undone" {
  set_time_limit(2m)
  tab = open_blank_tune()
  tab.type("Melody", "C4 D")
  tab.type("Chords", "C")
  press_at_end(tab, "Melody", ["space", "E"])
  is_tempo = each(true, false)
  if is_tempo {
    tab.type("Tempo", "90")
  } else {
    open_tune(tab, "Ode to Joy")
    tab.click("Undo")
  }

  tab.press_in("Melody", undo)
  expect tab.value("Melody") == if is_tempo { "C4 D" } else { "C4 D E" }
}

// For each field, the texts that it has had since it was rewritten or its tune was opened.
data Model { had: Map<Text, List<Text>> = Map() }

fn Model.start_over(edit self, tab: BrowserTab, field: Str) { @had[field] = [tab.value(field)] }

fn Model.type_in(edit self, tab: BrowserTab, field: Str, pick: Size) {
  tab.press_in(field, ["ctrl+end", "ctrl+home", "ctrl+a"][pick % 3])
  keys: List<Text> = match pick / 3 % 3 {
    0 => ["space", "F", "space"]
    1 => ["x", "backspace", "A"]
    else => ["backspace", "delete", "space", "D"]
  }

  for key in keys {
    tab.press(key)
    @had.get_or_insert(field, []).push(tab.value(field))
  }
}

type Step =
  | roll
  | roll_and_undo
  | chord
  | meter
  | read_again
  | home
  | undo
  | redo
  | other_tune
  | other_tab

fn Model.take_step(edit self, tab: BrowserTab, step: Step, pick: Size) {
  (before, texts) = (saved(tab), fields.map(field => tab.value(field)))
  match step {
    :roll | :roll_and_undo => raise_a_note(tab)
    :chord => tab.press_in("Put G7", "enter")
    :meter | :read_again => tab.type("Beats a bar", "{2 + pick % 3}")
    :home => tab.type("Home note", ["C", "D", "E♭"][pick % 3])
    :undo => if not tab.is_disabled("Undo") { tab.click("Undo") }
    :redo => if not tab.is_disabled("Redo") { tab.click("Redo") }
    :other_tune => if before.shelf.first() is some(tune) {
      open_tune(tab, tune.shown_title().trim())
    }
    :other_tab => save_in_other_tab(tab, library => match pick % 3 {
      0 => library.song.tune.title.add("!")
      1 => library.song.tune.key.home = 5
      else => library.song.method = :nearest
    })
  }

  for i, field in fields {
    if saved(tab).shelf != before.shelf or tab.value(field) != texts[i] { @start_over(tab, field) }
  }

  if step == :roll_and_undo { @take_step(tab, :undo, pick) }
  if step == :read_again and says(tab, "Read them again") {
    tab.click(css(".offer button"))
    @start_over(tab, "Chords")
  }
}

// Presses a key more often than there can be steps for it.
fn Model.press_to_the_end(self, tab: BrowserTab, field: Str, key: Str) {
  had = @had.get(field) else panic("that isn't a field")
  others = fields.filter(other => other != field)
  (shelf, texts) = (saved(tab).shelf, others.map(other => tab.value(other)))
  tab.focus(field)
  for _ in had {
    tab.press(key)
    expect had.has(tab.value(field)) and tab.is_focused(field)
  }

  expect tab.value(field) == if key == undo { had[0] } else { had[had.size - 1] }
  expect others.map(other => tab.value(other)) == texts and saved(tab).shelf == shelf
}

test "the keys go through a field's typing since it was last rewritten, and no other text" {
  set_time_limit(3m)
  var rng = random.new(each(0..6)), model = Model {}, steps = Step.all[..] + [Step.undo]
  rng.shuffle(edit steps)
  tab = open_twins()
  for field in fields { model.start_over(tab, field) }

  for step in steps {
    field = fields[rng.below(3)]
    if rng.below(4) > 0 { model.type_in(tab, field, rng.below(9)) }
    model.take_step(tab, step, rng.below(3))
    if rng.below(3) == 0 { model.type_in(tab, field, rng.below(9)) }
    for key in [undo, redo] { model.press_to_the_end(tab, field, key) }
  }
}

test "whatever text the keys bring back, the song is as it was with that text, nudges and all" {
  set_time_limit(3m)
  var rng = random.new(each(0..4))
  (tab, field) = (open_song(nudged(two_blues(), 2, :up)), each("Melody", "Chords"))
  go_to_write(tab)

  // A paste is one step. Each has a different number of spaces, so that the text changes.
  var versions = [(tab.value(field), saved(tab))].list()
  for spaces in 1..=6 {
    tab.press_in(field, "ctrl+a")
    tab.paste(
      field,
      versions[0].0 + " ".repeat(spaces) + ["", "D", "F:2", "H", "D H"][rng.below(5)],
    )
    versions.push((tab.value(field), saved(tab)))
  }

  for (key, expected) in [(undo, versions.reversed()), (redo, versions)] {
    for version in expected[1..] {
      tab.press(key)
      expect (tab.value(field), saved(tab)) == version
    }
  }
}
