// Ctrl+Z and Ctrl+Shift+Z in a field go through what's been typed there, and through nothing else.
import test_tabs { BrowserTab, css, role }
import ./helpers { notes, open_blank_tune, open_tune, says }
import ./sound/speaker { Speaker, Tone }

data Listener {}

Listener is Speaker {
  fn play(self, _tone: Tone, _at_micros: Int) {}
  fn hush(self) {}
}

with test_tabs, Speaker = Listener {}

const undo = "ctrl+z"
const redo = "ctrl+shift+z"

fn write(tab: BrowserTab) { tab.click(role(:tab, "Write a tune")) }

fn press_at_end(tab: BrowserTab, field: Str, keys: [Text]) {
  tab.press_in(field, "ctrl+end")
  for key in keys { tab.press(key) }
}

fn after_reload(tab: BrowserTab, field: Str) -> Text {
  tab.reload()
  write(tab)
  tab.value(field)
}

fn raise_a_note(tab: BrowserTab) {
  tab.press_in(css(".paper"), "right")
  tab.press("up")
}

fn write_first() -> BrowserTab {
  tab = open_blank_tune()
  tab.type("Title", "First")
  tab.type("Melody", "G4 A B")
  tab
}

fn go_on_to_second(tab: BrowserTab, melody: Str) {
  open_tune(tab, "Write a new tune")
  tab.type("Title", "Second")
  tab.type("Melody", melody)
}

test "one tune's melody isn't redone in another" {
  set_time_limit(2m)
  tab = write_first()
  go_on_to_second(tab, " C4 E F")
  open_tune(tab, "First")
  press_at_end(tab, "Melody", [undo, redo])
  expect tab.value("Melody") == "G4 A4 B4" and after_reload(tab, "Melody") == "G4 A4 B4"
  open_tune(tab, "Second")
  expect notes(tab) == "C E F"
}

test "one tune's chord isn't undone in another that has the same one" {
  set_time_limit(2m)
  tab = write_first()
  tab.type("Chords", "G")
  go_on_to_second(tab, "C4")
  tab.type("Chords", "G")
  open_tune(tab, "First")
  press_at_end(tab, "Chords", [undo])
  expect tab.value("Chords") == "G" and after_reload(tab, "Chords") == "G"
}

fn write_and_raise() -> BrowserTab {
  tab = open_blank_tune()
  tab.type("Melody", "C4 E F A")
  raise_a_note(tab)
  tab
}

test "typing from before an edit on the roll is out of the keys' reach, but not of Undo's" {
  set_time_limit(2m)
  tab = write_and_raise()
  press_at_end(tab, "Melody", [undo, redo])
  expect tab.value("Melody") == "Db4 E4 F4 A4" and tab.attribute("Melody", "aria-invalid") != "true"
  tab.click("Undo")
  expect notes(tab) == "C E F A"
}

test "typing since an edit on the roll is taken back and redone" {
  set_time_limit(2m)
  tab = write_and_raise()
  press_at_end(tab, "Melody", ["space", "G", undo, undo, undo])
  expect tab.value("Melody") == "Db4 E4 F4 A4"
  for _ in 0..3 { tab.press(redo) }
  expect tab.value("Melody") == "Db4 E4 F4 A4 G"
}

test "chords that were typed before a new meter aren't redone" {
  set_time_limit(2m)
  tab = open_blank_tune()
  tab.type("Chords", "C | F")
  tab.type("Beats a bar", "2")
  press_at_end(tab, "Chords", [undo, redo])
  expect tab.value("Chords") == "C | C | F | F"
}

test "chords that were typed before a chord's button aren't redone" {
  set_time_limit(2m)
  tab = open_blank_tune()
  tab.type("Chords", "C F")
  tab.click("Put G7")
  press_at_end(tab, "Chords", [undo, redo])
  expect tab.value("Chords") == "G7 | F"
}

fn nudge_and_type_a_d() -> BrowserTab {
  tab = open_blank_tune()
  tab.type("Melody", "C4 E F A | G E C:2")
  tab.click(role(:tab, "Refit"))
  for verse in reverse 2..=4 { tab.click("Remove verse {verse}") }
  tab.click(css(".choice", text: "Blues"))
  tab.click(css("#played-2"))
  tab.click("Nudge up")
  write(tab)
  press_at_end(tab, "Melody", ["space", "D"])
  tab
}

fn marked(tab: BrowserTab) -> List<Text> {
  tab.click(role(:tab, "Refit"))
  tab.texts(css(".note.nudged"))
}

test "a nudge goes and comes back as the typing that cleared it is redone and undone" {
  set_time_limit(2m)
  tab = nudge_and_type_a_d()
  presses = each(1..=3)
  for key in [undo, redo, undo][..presses] { tab.press(key) }
  is_redone = presses == 2
  expect tab.value("Melody") == "C4 E F A | G E C:2{if is_redone { " D" } else { "" }}"
  expect says(tab, "your nudge was cleared") == is_redone
  expect marked(tab) == if is_redone { [] } else { ["G♭"] }
}

test "after a look at the refit, Ctrl+Z brings back the nudge, and the field keeps the focus" {
  set_time_limit(2m)
  tab = nudge_and_type_a_d()
  expect marked(tab) == []
  write(tab)
  press_at_end(tab, "Melody", [undo])
  expect tab.value("Melody") == "C4 E4 F4 A4 | G4 E4 C4:2" and tab.is_focused("Melody")
  expect marked(tab) == ["G♭"]
}
