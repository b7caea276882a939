// Typing costs nudges only if it really changes the tune, and undoing it brings them back.
import random
import test_tabs { BrowserTab, css }
import ./helpers {
  bars, drop_file, go_to_refit, go_to_write, marked_on_refit, notes, nudge_the_f, open_song,
  press_at_end, saved, says, store,
}
import ./music/examples { as_nudged, as_refitted, nudged, nudged_blues, song_in }
import ./music/library { Library }
import ./opening/files { file_of, typed }
import ./sound/listener { Listener }
import ./sound/speaker { Speaker }

with test_tabs, Speaker = Listener {}

fn open_nudged_file() -> BrowserTab {
  tab = open_song(song_in("C4", [:blues]))
  drop_file(tab, "file.mid", file_of([typed("C4 E F A | G E D C")]))
  tab.click("Use this tune")
  go_to_refit(tab)
  nudge_the_f(tab)
  tab
}

test "a space keeps the nudge of a tune from a file, but a bar's rest clears it" {
  set_time_limit(2m)
  tab = open_nudged_file()
  expect notes(tab) == "C E♭ G♭ B♭ G E♭ E♭ C"
  go_to_write(tab)
  press_at_end(tab, "Melody", ["space", "x", "backspace"])
  expect tab.value("Melody") == "C4 E4 F4 A4 | G4 E4 D4 C4 " and not says(tab, "cleared")
  expect marked_on_refit(tab) == ["G♭"]
  tab.reload()
  expect marked_on_refit(tab) == ["G♭"] and bars(tab) == 2
  go_to_write(tab)
  press_at_end(tab, "Melody", ["space", "-", ":", "4"])
  expect says(tab, "The melody changed, so your nudge was cleared.")
  expect marked_on_refit(tab) == [] and bars(tab) == 3
}

test "a space keeps the nudge of a tune whose closing rest has been covered" {
  tab = open_song(song_in("C4 E F A | G E -:2", [:blues]))
  go_to_write(tab)
  for _ in 0..6 { tab.press_in(css(".paper"), "right") }
  for _ in 0..8 { tab.press("shift+right") }
  go_to_refit(tab)
  nudge_the_f(tab)
  go_to_write(tab)
  press_at_end(tab, "Melody", ["space"])
  expect tab.value("Melody") == "C4 E4 F4 A4 | G4 E4:3 " and not says(tab, "cleared")
  expect marked_on_refit(tab) == ["G♭"]
}

fn write_my_nudged_tune() -> BrowserTab {
  tab = open_song(song_in("C4 E F A | G E C:2", [:blues], chords: "C | G7:2 C:2"))
  go_to_refit(tab)
  nudge_the_f(tab)
  go_to_write(tab)
  tab
}

fn undo_in(tab: BrowserTab, field: Str, until_text: Str) {
  tab.focus(field)
  for _ in 0..20 {
    if tab.value(field).trim() == until_text { return }
    tab.press("ctrl+z")
  }

  panic("Ctrl+Z left “{tab.value(field)}”")
}

const my_melody = "C4 E4 F4 A4 | G4 E4 C4:2"

test "Ctrl+Z in the Melody field brings back the nudge with the text" {
  set_time_limit(2m)
  tab = write_my_nudged_tune()
  press_at_end(tab, "Melody", ["space", "D"])
  expect says(tab, "The melody changed, so your nudge was cleared. Undo brings it back.")
  match each("at once", "after leaving the field", "after a look at the refit") {
    "at once" => {}
    "after leaving the field" => tab.focus("Title")
    else => {
      expect marked_on_refit(tab) == []
      go_to_write(tab)
    }
  }

  undo_in(tab, "Melody", my_melody)

  // One press too many doesn't go on to take back the nudge.
  tab.press("ctrl+z")
  expect marked_on_refit(tab) == ["G♭"]
  tab.reload()
  expect marked_on_refit(tab) == ["G♭"]
}

// With C7's B♭, the tune's original scale is the verse's.
test "Ctrl+Z in the Chords field brings back a nudge that a chord dropped" {
  set_time_limit(2m)
  var song = song_in("C4 D G", [:major], chords: "C")
  song.verses[0].ring = song.rings()[0].toggled(10)
  tab = open_song(nudged(song, 1, :up))
  go_to_write(tab)
  press_at_end(tab, "Chords", ["7"])
  expect says(tab, "Verse 1 can't keep 1 nudge.")
  tab.click("OK")
  press_at_end(tab, "Chords", ["space", "F"])
  expect not says(tab, "can't keep")
  undo_in(tab, "Chords", "C")
  expect marked_on_refit(tab) == ["E"]
}

test "typing doesn't bring back nudges that I cleared, or that were another tune's" {
  tab = write_my_nudged_tune()
  tab.paste("Melody", " D")
  if each(true, false) {
    tab.click("Undo")
    go_to_refit(tab)
    tab.click("Clear nudges")
    go_to_write(tab)
  } else {
    tab.click("New tune")
  }

  tab.type("Melody", my_melody)
  expect marked_on_refit(tab) == []
}

// The melody has a covered rest, as one from a file does, and some earlier verses are nudged too.
fn library_with_nudges() -> Library {
  var song = song_in("C4 E F A | G E C:2", [:blues, :blues], chords: "C")
  song.tune.melody.rest_end = 96
  Library { song: nudged(song, 2, :up), earlier_verses: [nudged(song, 3, :up).verses] }
}

test "whatever I type, my nudges are there whenever Ctrl+Z has brought my melody back" {
  set_time_limit(3m)
  var rng = random.new(each(0..4))
  (tab, mine) = (open_song(library_with_nudges().song), library_with_nudges())
  store(tab, mine)
  go_to_write(tab)
  for _ in 0..3 {
    for _ in 0..1 + rng.below(3) {
      tab.press_in("Melody", ["ctrl+home", "ctrl+end"][rng.below(2)])
      word = ["D", "D", "-", "x", "backspace", "delete"][rng.below(6)]
      for key in ["space", word, "space"] { tab.press(key) }

      match rng.below(4) {
        0 => press_at_end(tab, "Title", ["s"])
        1 => tab.press_in("Put G7", "enter")
        else => {}
      }
    }

    undo_in(tab, "Melody", my_melody)
    now = saved(tab)
    expect now.song.verses == mine.song.verses and now.earlier_verses == mine.earlier_verses
    expect now.song.tune.melody == mine.song.tune.melody
  }
}

test "the message goes once the nudge is back, by Ctrl+Z or by Undo" {
  set_time_limit(2m)
  tab = write_my_nudged_tune()
  press_at_end(tab, "Melody", ["space", "D"])
  expect says(tab, "your nudge was cleared")
  undo_in(tab, "Melody", my_melody)
  expect not says(tab, "cleared") and marked_on_refit(tab) == ["G♭"]
  tab.click(css(".choice", text: "Minor"))
  expect says(tab, "its nudge was cleared. Undo brings it back.")
  tab.click("Undo")
  expect not says(tab, "cleared") and marked_on_refit(tab) == ["G♭"]
}

test "Ctrl+Z brings back the nudge, though the text that it goes back to has a mistake" {
  set_time_limit(2m)
  tab = write_my_nudged_tune()
  press_at_end(tab, "Melody", ["space", "H", "shift+left", "D"])
  expect says(tab, "your nudge was cleared")
  tab.press("ctrl+z")
  expect tab.value("Melody") == "{my_melody} H" and not says(tab, "cleared")
  expect marked_on_refit(tab) == ["G♭"] and notes(tab) == "C E♭ G♭ B♭ G E♭ C"
}

test "with no typing to take back, Ctrl+Z undoes just the steps that cleared nudges" {
  set_time_limit(2m)
  tab = open_song(nudged_blues(verses: 2))
  tab.type("Tempo", "90")
  for verse in 1..=2 {
    tab.press_in("Verse {verse}", "enter")
    tab.press_in(css(".choice", text: "Dorian"), "enter")
  }

  if each(true, false) {
    for button in ["Undo", "Undo", "Undo", "Redo", "Redo", "Redo"] { tab.click(button) }
  }

  go_to_write(tab)
  for count in [1, 2, 2] {
    tab.press_in("Melody", "ctrl+z")
    expect saved(tab).nudge_count() == count and tab.value("Tempo") == "90"
  }
}

test "typing that clears the nudge a second time is a step of its own" {
  set_time_limit(2m)
  tab = open_song(nudged_blues())
  go_to_write(tab)
  press_at_end(tab, "Melody", ["space", "D"])
  expect says(tab, "your nudge was cleared")
  for _ in 0..2 { tab.press("backspace") }
  expect not says(tab, "cleared")
  for key in ["space", "G"] { tab.press(key) }
  expect says(tab, "your nudge was cleared")
  tab.click("Undo")
  expect tab.value("Melody").trim() == my_melody and marked_on_refit(tab) == ["G♭"]
}

test "typing brings back the nudge after a new tempo, but not after a new verse or a reload" {
  set_time_limit(2m)
  tab = open_song(nudged_blues())
  go_to_write(tab)
  press_at_end(tab, "Melody", ["space", "D"])
  change = each("tempo", "verse", "reload")
  match change {
    "tempo" => tab.type("Tempo", "90")
    "verse" => {
      go_to_refit(tab)
      tab.press_in("Add a verse", "enter")
      tab.press_in("Verse 1", "enter")
    }
    else => tab.reload()
  }

  go_to_write(tab)
  press_at_end(tab, "Melody", ["backspace", "backspace"])
  go_to_refit(tab)
  expect notes(tab) == if change == "tempo" { as_nudged } else { as_refitted }
}
