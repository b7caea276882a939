import random
import test_tabs { BrowserTab, css, open_tab, wait }
import ../helpers {
  bars, chords, copied_link, drop_file, go_to_refit, go_to_write, notes, open_blank_tune, open_in,
  open_tune, verses,
}
import ../opening/files { by_hand, drums, file_of, long_bass, named, typed, waltz }
import ../sound/listener { Listener, heard_on }
import ../sound/speaker { Speaker }
import ./reading { playhead_tick }

with test_tabs, Speaker = Listener {}

fn in_dialog(tab: BrowserTab, selector: Str) -> List<Text> { tab.texts(css("dialog {selector}")) }

fn lines(tab: BrowserTab) -> (Text, Text) {
  go_to_write(tab)
  (tab.value("Melody"), tab.value("Chords"))
}

test "the waltz is suggested, shown, and then refitted to my verses" {
  tab = open_in("Minor")
  drop_file(tab, "waltz.mid", waltz())
  expect in_dialog(tab, ".part b") == ["Flute", "Piano"]
  expect ["Melody from Flute", "Melody from Piano", "Chords from Flute", "Chords from Piano"].map(
    name => tab.is_checked(name)
  ) == [true, false, true, true]
  expect ["First bar", "Last bar, of 4", "Home note", "Written in"].map(name => tab.value(name))
    == ["2", "4", "7", "major"]
  expect in_dialog(tab, ".summary p") == ["3 bars of 3 beats at tempo 90, with 5 melody notes"]
  expect in_dialog(tab, ".changes li")
    == ["No melody notes were moved in time or left out.", "The drums are ignored."]
  expect in_dialog(tab, ".ruler button") == ["2", "3", "4"]
  expect in_dialog(tab, ".note") == ["G", "B", "D", "C", "B"]
  expect in_dialog(tab, ".written-chord") == ["G", "D7", "G"]

  tab.click("Use this tune")
  expect tab.count(css("dialog")) == 0 and tab.texts(css(".tune")) == ["waltz"]
  expect notes(tab) == "G B♭ D C B♭" and chords(tab) == "Gm Dm7 Gm" and bars(tab) == 3
  expect verses(tab) == "Minor, As written, Harmonic minor, Hijaz" and tab.value("Tempo") == "90"
  for opened in [open_tab(copied_link(tab), browser: "friend"), open_tab("/")] {
    expect lines(opened) == ("G4 B4 D5 | C5:3 | B4:3", "G | D7 | G")
  }
}

test "the result is heard as written, and falls silent when it's canceled" {
  tab = open_tab("/")
  tab.click("Go to bar 3")
  drop_file(tab, "waltz.mid", waltz())
  tab.click(css("dialog .play"))
  wait(6.1s)
  tab.click("Cancel")
  wait(2s)
  expect heard_on(:lead) == [67, 71, 74, 72, 71, 67] and heard_on(:bass) == [43, 50, 43, 43]
  expect tab.is_visible("Play") and playhead_tick(tab) == 72 and tab.is_disabled("Undo")
  expect tab.attribute("Verse 1", "aria-pressed") == "true"
}

test "each choice changes the result, and a key that's chosen is kept" {
  tab = open_tab("/")
  drop_file(tab, "waltz.mid", waltz())
  tab.click("Chords from Piano")
  expect in_dialog(tab, ".written-chord") == []
  tab.type("Home note", "E")
  tab.type("Written in", "Dorian")
  tab.click("Melody from Piano")
  expect in_dialog(tab, ".note") == ["D", "C", "D"] and tab.value("First bar") == "1"
  expect in_dialog(tab, ".changes li")[0] == "0 melody notes were moved in time, and 7 left out."
  tab.click("Chords from Flute")
  tab.type("Last bar, of 4", "3")
  tab.click("Use this tune")
  expect lines(tab) == ("D4:6 | C4:3", "")
  expect (tab.value("Home note"), tab.value("Written in")) == ("4", "dorian")
}

test "a part that was played by hand has its changes counted" {
  tab = open_tab("/")
  drop_file(tab, "hand.mid", by_hand())
  expect in_dialog(tab, ".changes li") == ["5 melody notes were moved in time, and 2 left out."]
  tab.click("Use this tune")
  expect lines(tab).0 == "C5 B4 D5:1/3 C5:1/3 B4:1/3"
}

test "bars that don't fit, or aren't in the file, can't be confirmed" {
  set_time_limit(2m)
  tab = open_tab("/")
  drop_file(tab, "bass.mid", long_bass())
  expect (tab.value("First bar"), tab.value("Last bar, of 100")) == ("1", "60")
  expect tab.has_text(css(".changes"), "The rest doesn't fit.")
    and tab.has_text(css(".changes"), "The melody was raised an octave")
  tab.type("Last bar, of 100", "61")
  expect tab.is_disabled("Use this tune")
    and in_dialog(tab, ".alert")[0].contains("60 of these bars")
  for last in ["", "101", "1.5", "98"] {
    tab.type("First bar", "99")
    tab.type("Last bar, of 100", last)
    expect tab.is_disabled("Use this tune")
      and in_dialog(tab, ".alert")[0].contains("from 1 to 100")
  }

  tab.type("Last bar, of 100", "100")
  tab.click("Use this tune")
  expect lines(tab) == ("E3 G3 C4 G3 | E3 G3 C4 G3", "")
}

const mine = ("C4 D E F | -:8", "Csus4:2 Fsus2:2 | Eaug")

fn open_my_tune() -> BrowserTab {
  tab = open_blank_tune()
  tab.paste("Melody", mine.0)
  tab.paste("Chords", mine.1)
  tab
}

test "my own download comes back as it was" {
  tab = open_my_tune()
  go_to_refit(tab)

  for number in [4, 3, 1] { tab.click("Remove verse {number}") }

  tab.click("Share")
  tab.click("Download as MIDI")
  friend = open_tab("/", browser: "friend")
  drop_file(friend, tab.downloads()[0].name, tab.downloads()[0].body)
  friend.type("Last bar, of 3", "3")
  friend.click("Use this tune")
  expect lines(friend) == ("C4 D4 E4 F4 | -:8", mine.1) and friend.value("Tempo") == "112"
}

test "a file that can't be opened says why, and my tune is as it was" {
  tab = open_my_tune()
  saved = tab.stored(:local, "library")
  for (name, file, reason) in [
    ("song.mid", concat(["La la la"]), "It isn't a MIDI file."),
    ("half.mid", waltz()[..waltz().size / 2].list(), "It's damaged, or part of it is missing."),
    ("drums.mid", file_of([drums()]), "It has no pitched notes, and drums are ignored."),
    ("big.mid", waltz() + List.filled(2_097_152, u8(0)), "It's over 2 MB."),
  ] {
    drop_file(tab, name, file)
    expect tab.is_visible("“{name}” can't be opened. {reason}") and tab.count(css("dialog")) == 0
    expect lines(tab) == mine and tab.stored(:local, "library") == saved
  }
}

test "so it is if I listen and then cancel, or reload" {
  tab = open_my_tune()
  saved = tab.stored(:local, "library")
  drop_file(tab, "waltz.mid", waltz())
  tab.click(css("dialog .play"))
  wait(1s)
  match each("cancel", "escape", "reload") {
    "cancel" => tab.click("Cancel")
    "escape" => tab.press("escape")
    else => tab.reload()
  }

  expect tab.count(css("dialog")) == 0 and tab.stored(:local, "library") == saved
  expect lines(tab).1 == mine.1 and notes(tab) == "C D E F" and bars(tab) == 3
}

test "once I confirm, my tune is in the menu, and one Undo brings it back" {
  tab = open_my_tune()
  drop_file(tab, "waltz.mid", waltz())
  tab.click("Use this tune")
  match each("button", "keys", "menu") {
    "button" => tab.click("Undo")
    "keys" => {
      tab.focus("Share")
      tab.press("ctrl+z")
    }
    else => {
      tab.reload()
      open_tune(tab, "My tune")
      open_tune(tab, "waltz")
      open_tune(tab, "My tune")
    }
  }

  expect lines(tab).1 == mine.1 and notes(tab) == "C D E F" and bars(tab) == 3
}

test "what another tab writes while I'm choosing isn't lost, and doesn't get into the file's tune" {
  first = open_tab("/")
  drop_file(first, "waltz.mid", waltz())
  _ = open_my_tune()
  expect in_dialog(first, ".note") == ["G", "B", "D", "C", "B"]
  first.click("Use this tune")
  open_tune(first, "My tune")
  expect lines(first).1 == mine.1
}

test "a second file takes the first one's place in the dialog" {
  tab = open_tab("/")
  drop_file(tab, "waltz.mid", waltz())
  tab.type("Home note", "E")
  tab.add_file("hand.mid", "audio/midi", by_hand())
  tab.drop_files(css("dialog h2"), ["hand.mid"])
  expect in_dialog(tab, ".part b") == ["Track 1"] and tab.value("Home note") != "4"
  tab.click("Cancel")
  expect tab.texts(css(".tune")) == ["Happy Birthday"]
}

test "the suggested part is scrolled into view, and the fields keep still when the bars don't fit" {
  tab = open_tab("/")
  tab.resize(1400, 900)
  tracks = List.filled(20, typed("C3")) + [named("Melody") + typed("C5")]
  drop_file(tab, "band.mid", file_of(tracks))
  expect tab.is_checked("Melody from Melody")
  expect tab.bounding_box("Melody from Melody").overlaps(tab.bounding_box(css(".parts")))
  before = tab.bounding_box("First bar")
  tab.type("First bar", "2")
  expect tab.is_disabled("Use this tune") and tab.bounding_box("First bar") == before
}

test "the preview scrolls to keep the playhead in view" {
  tab = open_tab("/")
  tab.set_reduced_motion(true)
  drop_file(tab, "bass.mid", long_bass())
  tab.press_in(css("dialog [aria-label='Go to bar 3']"), "enter")
  wait(1s)
  bar = tab.bounding_box(css("dialog [aria-label='Go to bar 2']"))
  expect (bar.x - tab.bounding_box(css("#preview")).x).abs() < 2.0
}

test "the dialog fits a small phone" {
  tab = open_tab("/")
  tab.resize(340, 700)
  drop_file(tab, "waltz.mid", waltz(format: 0))
  expect not tab.overflows_horizontally(css("dialog"))
  expect tab.bounding_box(css("dialog")).width <= 340.0
}

const my_typing: List<(Text, Text)> = [
  ("Title", "Mine"), ("Chords", "C | G7:2 C:2"), ("Melody", "C4 E F A | G E C:2"),
]

fn type_my_tune(last_field: Str) -> BrowserTab {
  tab = open_blank_tune()
  for (field, text) in my_typing.sorted_by(it => it.0 == last_field) { tab.type(field, text) }
  tab
}

fn typing_in(tab: BrowserTab) -> List<(Text, Text)> {
  my_typing.map(((field, _)) => (field, tab.value(field)))
}

// The page spells a melody its own way, once it has forgotten how it was typed.
fn expect_my_tune(tab: BrowserTab) {
  expect lines(tab) == ("C4 E4 F4 A4 | G4 E4 C4:2", "C | G7:2 C:2") and tab.value("Title") == "Mine"
}

fn rising_file() -> List<u8> { file_of([typed("G4 A B C | D C B A")]) }

test "Ctrl+Z in the dialog leaves my tune as I typed it" {
  set_time_limit(2m)
  tab = type_my_tune(each("Melody", "Chords", "Title"))
  drop_file(tab, "file.mid", rising_file())
  for key in ["ctrl+z", "ctrl+z", "ctrl+z", "ctrl+shift+z"] { tab.press(key) }
  tab.click("Cancel")
  expect typing_in(tab) == my_typing
  tab.reload()
  expect_my_tune(tab)
}

test "Ctrl+Z in First bar takes back what I typed there, and no more" {
  set_time_limit(2m)
  tab = type_my_tune("Melody")
  drop_file(tab, "file.mid", rising_file())
  tab.type("First bar", "2")
  tab.press("ctrl+z")
  expect tab.value("First bar") == "1"
  for _ in 0..3 { tab.press("ctrl+z") }
  tab.type("First bar", "1")
  tab.click("Use this tune")
  expect notes(tab) == "G A B C D C B A"
  if each(true, false) { tab.click("Undo") } else { open_tune(tab, "Mine") }
  expect tab.value("Title") == "Mine" and notes(tab) == "C E F A G E C"
  tab.reload()
  expect_my_tune(tab)
}

const editing_keys: List<Text> = [
  "ctrl+z", "ctrl+z", "ctrl+z", "ctrl+shift+z", "ctrl+y", "ctrl+a", "ctrl+x", "ctrl+v", "tab",
  "tab", "shift+tab", "backspace", "delete", "up", "down", "2", "s",
]

// The second file's title is the same as mine, so that field keeps its text behind the dialog.
test "no key in a dialog changes my tune, or what's in its fields" {
  set_time_limit(3m)
  var rng = random.new(each(0..2))
  tab = type_my_tune(my_typing[rng.below(3)].0)
  saved = tab.stored(:local, "library")
  match each("file.mid", "Mine.mid", "help") {
    "help" => tab.click("How it works")
    name => drop_file(tab, name, rising_file())
  }

  var keys = editing_keys + editing_keys
  rng.shuffle(edit keys)
  for key in keys {
    tab.press(key)
    expect tab.stored(:local, "library") == saved
  }

  tab.press("escape")
  expect tab.count(css("dialog")) == 0 and typing_in(tab) == my_typing
}

test "after the dialog, undoing and redoing in a field doesn't put my old typing into the tune" {
  set_time_limit(2m)
  tab = type_my_tune("Melody")
  drop_file(tab, "file.mid", rising_file())
  tab.click(each("Cancel", "Use this tune"))
  shown = typing_in(tab)
  for key in ["ctrl+z", "ctrl+shift+z"] { tab.press_in("Melody", key) }
  expect typing_in(tab) == shown
}
