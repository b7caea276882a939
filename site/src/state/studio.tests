import test_tabs { css, open_blank_tab, open_tab }
import ../helpers {
  caption, drag_peg_over, grab_peg, marked, notes, open_in, open_song, open_tune, verses,
}
import ../music/examples { nudged_blues }

with test_tabs

test "the song is still there after a reload" {
  tab = open_in("Minor")
  open_tune(tab, "Ode to Joy")
  tab.type("Tempo", "90")
  tab.reload()
  expect verses(tab) == "Minor, As written, Harmonic minor, Hijaz" and tab.value("Tempo") == "90"
  expect notes(tab).starts_with("F F G A A G F")
}

test "a saved song that's damaged gives way to the first one" {
  tab = open_in("Blues")
  text = tab.stored(:local, "library") else panic("nothing was saved")
  tab.store(:local, "library", text.replace("[true,", "[false,"))
  tab.reload()
  expect caption(tab) == "Hirajoshi"
}

test "the page goes on working when it can't save" {
  tab = open_blank_tab()
  tab.set_storage_full(true)
  tab.visit("/")
  tab.click(css(".choice", text: "Blues"))
  expect caption(tab) == "Blues"
}

test "changes are undone and redone, and one that changes nothing isn't a step" {
  tab = open_in("Blues")
  tab.click(css(".choice", text: "Blues"))
  tab.click("Remove verse 2")
  tab.click("Undo")
  expect verses(tab) == "Blues, As written, Harmonic minor, Hijaz"
  tab.click("Undo")
  expect caption(tab) == "Hirajoshi" and tab.is_disabled("Undo")
  tab.click("Redo")
  expect caption(tab) == "Blues"
}

test "a whole drag is one step" {
  tab = open_tab("/")
  grab_peg(tab, 8)
  for place in 9..=11 { drag_peg_over(tab, place) }
  tab.pointer_up()
  expect caption(tab) == "Your own"
  tab.click("Undo")
  expect caption(tab) == "Hirajoshi" and tab.is_disabled("Undo")
}

test "a run of presses on Tempo is one step, and keeps the nudge" {
  tab = open_song(nudged_blues())
  for _ in 0..5 { tab.press_in("Tempo", "right") }
  expect tab.value("Tempo") == "125" and marked(tab) == ["G♭"]
  tab.click("Undo")
  expect tab.value("Tempo") == "120" and marked(tab) == ["G♭"] and tab.is_disabled("Undo")
}

test "two tabs share the song, and one can't undo the other's work" {
  first = open_in("Blues")
  second = open_tab("/")
  second.click("Remove verse 4")
  expect verses(first) == "Blues, As written, Harmonic minor" and first.is_disabled("Undo")
}

// Greensleeves is in A minor, and also uses F♯ and G♯.
test "a tune with notes outside its key comes back exactly as written" {
  tab = open_in("As written")
  open_tune(tab, "Greensleeves")
  expect notes(tab).ends_with("C B A G♯ F♯ G♯ A") and tab.is_visible("9 notes")
  expect tab.is_visible("0 of 37 notes moved")
}
