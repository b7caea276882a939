import test_tabs { css, open_tab, role }
import ../helpers {
  caption, drag_peg_over, go_to_refit, grab_peg, open_blank_tune, open_in, pegs_on,
}

with test_tabs

test "keys play, change the verse, and undo" {
  tab = open_in("Blues")
  tab.press("p")
  expect tab.is_visible("Pause")
  tab.press("ctrl+z")
  expect caption(tab) == "Hirajoshi"
  tab.press("ctrl+shift+z")
  expect caption(tab) == "Blues"
  tab.press("v")
  tab.press("o")
  expect caption(tab) == "As written" and tab.count(css(".ghost-note.heard")) == 25
}

test "letters that are typed in a field aren't shortcuts" {
  tab = open_blank_tune()
  tab.type("Title", "pops?")
  expect tab.is_visible("Play") and tab.value("Title") == "pops?"
}

test "a surprise is always another ring, of five to seven notes" {
  tab = open_tab("/")
  for _ in 0..20 {
    before = pegs_on(tab)
    tab.click("Surprise me")
    expect pegs_on(tab) != before and 5 <= pegs_on(tab).words().list().size <= 7
  }
}

test "Escape puts a dragged peg back, and letting go then changes nothing" {
  tab = open_tab("/")
  grab_peg(tab, 8)
  drag_peg_over(tab, 10)
  tab.press("escape")
  drag_peg_over(tab, 11)
  tab.pointer_up()
  expect caption(tab) == "Hirajoshi" and tab.is_disabled("Undo")
}

test "the ring still works after the mode has changed in the middle of a drag" {
  tab = open_tab("/")
  grab_peg(tab, 8)
  drag_peg_over(tab, 10)
  tab.press_in(role(:tab, "Refit"), "right")
  tab.pointer_up()
  go_to_refit(tab)
  tab.click("Peg on G")
  expect pegs_on(tab) == "F A♭ C D♭"
}

test "the help opens and closes" {
  tab = open_tab("/")
  tab.click("How it works")
  expect tab.has_text(role(:dialog), "Play or pause")
  tab.press("escape")
  expect tab.count(role(:dialog)) == 0
}
