import random
import test_tabs { BrowserTab, css, wait }
import ../helpers { bars, open_blank_tune }

with test_tabs

// Points at a pitch, some beats in. A short tune's paper has 32 beats, and rows from G3 to A5.
fn point(tab: BrowserTab, beats: F64, pitch: Int) {
  paper = tab.bounding_box("Piano roll")
  tab.point_at(
    "Piano roll",
    paper.width * beats / 32.0,
    paper.height * (F64(81 - pitch) + 0.5) / 27.0,
  )
}

fn click_at(tab: BrowserTab, beats: F64, pitch: Int) {
  point(tab, beats, pitch)
  tab.pointer_down()
  tab.pointer_up()
}

fn open_with(melody: Str) -> BrowserTab {
  tab = open_blank_tune()
  tab.type("Melody", melody)
  tab
}

test "clicks draw notes of the chosen length, with no gaps between neighbors" {
  tab = open_blank_tune()
  click_at(tab, 0.7, 60)
  tab.click("1½")
  click_at(tab, 1.2, 66)
  tab.click("1")
  click_at(tab, 2.8, 67)
  click_at(tab, 5.5, 72)
  expect tab.value("Melody") == "C4 F#4:1.5 G4 -:1.5 C5"
  expect tab.texts(css(".tool-row output")) == ["C5 in bar 2, for 1 beat"]
}

test "thirds and two-thirds are drawn on thirds of a beat" {
  tab = open_blank_tune()
  tab.click("⅓")
  for (beats, pitch) in [(0.2, 60), (0.5, 62), (1.9, 64)] { click_at(tab, beats, pitch) }

  tab.click("⅔")
  click_at(tab, 2.5, 67)
  expect tab.value("Melody") == "C4:1/3 D4:1/3 - E4:1/3 -:1/3 G4:2/3"
  expect tab.texts(css(".tool-row output")) == ["G4 in bar 1, for ⅔ beat"]
}

test "a triplet is moved and stretched by thirds" {
  tab = open_with("C4:2/3")
  for (from, to, melody) in [(0.1, 0.8, "-:2/3 C4:2/3"), (1.25, 1.9, "-:2/3 C4:4/3")] {
    point(tab, from, 60)
    tab.pointer_down()
    point(tab, to, 60)
    tab.pointer_up()
    expect tab.value("Melody") == melody
  }
}

test "the keys stretch a note by the parts of a beat that it's on" {
  (melody, pencil, stretched, shown) = each(
    ("C4:1/3", "1", "C4:2/3", "⅔ beat"),
    ("C4", "⅓", "C4:4/3", "1⅓ beats"),
    ("C4:1/2", "⅓", "C4:0.75", "¾ beat"),
    ("-:1/12 C4", "1", "-:1/12 C4:13/12", "1 1/12 beats"),
  )

  tab = open_with(melody)
  tab.click(css(".segmented button", text: pencil))
  tab.press_in(css(".paper"), "right")
  tab.press("shift+right")
  expect tab.value("Melody") == stretched
  expect tab.texts(css(".tool-row output")) == ["C4 in bar 1, for {shown}"]
}

test "a 961st note can't be drawn, and the page says so" {
  tab = open_blank_tune()
  tab.paste("Melody", "-:4 " + "C4:1/12 ".repeat(960))
  tab.point_at("Piano roll", 10.0, 10.0)
  tab.pointer_down()
  tab.pointer_up()
  expect tab.is_visible("That's one note too many. A melody can have 960.")
  expect tab.count(css(".written")) == 960 and tab.value("Melody").starts_with("-:4 ")
}

test "a click above a note replaces it, and a click on it only selects it" {
  tab = open_with("C4 D E")
  click_at(tab, 1.5, 65)
  click_at(tab, 0.3, 60)
  expect tab.value("Melody") == "C4 F4 E4"
    and tab.texts(css(".written[aria-selected=true]")) == ["C"]
}

test "a note that's dragged across others only replaces the one that it's dropped on" {
  tab = open_with("C4 D E F")
  point(tab, 0.4, 60)
  tab.pointer_down()
  for beats in [1.4, 2.4, 3.5] { point(tab, beats, 67) }
  tab.pointer_up()
  expect tab.value("Melody") == "- D4 E4 G4"
  tab.click("Undo")
  expect tab.value("Melody") == "C4 D E F"
}

test "a note is stretched by its end, and can't shrink to nothing" {
  tab = open_with("- C4")
  point(tab, 1.9, 60)
  tab.pointer_down()
  point(tab, 0.1, 70)
  expect tab.value("Melody") == "- C4:0.25"
  point(tab, 3.4, 70)
  tab.pointer_up()
  expect tab.value("Melody") == "- C4:2.5"
}

test "an interrupted touch puts the note back" {
  tab = open_with("C4:4")
  tab.finger_down(css(".written"), 10.0, 5.0)
  tab.finger_move(css(".paper"), 200.0, 100.0)
  expect tab.value("Melody") != "C4:4"
  tab.cancel_touch()
  expect tab.value("Melody") == "C4:4"
}

test "a double click deletes a note, and on empty paper it draws just one" {
  tab = open_with("C4 D")
  point(tab, 1.4, 62)
  tab.double_click("Piano roll")
  expect tab.value("Melody") == "C4" and tab.is_disabled("Delete note")
  point(tab, 2.4, 64)
  tab.double_click("Piano roll")
  expect tab.value("Melody") == "C4 - E4"
}

test "a closing rest outlasts a note that's drawn on it, until it's taken out of the text" {
  (beats, drawn) = each(("1", "G4 -:3"), ("4", "G4:4"))
  tab = open_with("C4 D E F | -:4")
  tab.click(css(".segmented button", text: beats))
  click_at(tab, 4.5, 67)
  expect tab.value("Melody") == "C4 D4 E4 F4 | {drawn}" and bars(tab) == 2
  tab.click("Delete note")
  expect tab.value("Melody") == "C4 D E F | -:4" and bars(tab) == 2
  tab.type("Melody", "C4 D E F |")
  expect bars(tab) == 1
  tab.click("Undo")
  expect tab.value("Melody") == "C4 D4 E4 F4 | -:4" and bars(tab) == 2
}

test "the keys select, change and delete notes, within the range" {
  tab = open_with("C3 D E")
  tab.press_in(css(".paper"), "right")
  for key in ["down", "right", "up", "shift+left", "right", "delete"] { tab.press(key) }
  expect tab.value("Melody") == "C3 Eb3:0.75"
}

fn expect_selected_in_view(tab: BrowserTab, window_height: Int) {
  note = tab.bounding_box(css(".written[aria-selected=true]"))
  roll = tab.bounding_box(css(".scroller"))
  expect roll.x - 1.0 <= note.x and note.x + note.width <= roll.x + roll.width + 1.0
  expect -1.0 <= note.y and note.y + note.height <= F64(window_height) + 1.0
}

test "the roll follows the arrows to bar 25 and back" {
  set_time_limit(3m)
  tab = open_blank_tune()
  tab.resize(1400, 900)
  tab.paste("Melody", "C4 D E F ".repeat(32))
  tab.focus(css(".paper"))
  for (key, presses, note) in [("right", 100, "F4 in bar 25"), ("left", 99, "C4 in bar 1")] {
    for _ in 0..presses { tab.press(key) }
    expect tab.texts(css(".tool-row output")) == ["{note}, for 1 beat"]
    expect_selected_in_view(tab, 900)
  }
}

// The paper is both wider and taller than this window.
test "after any arrow, the selected note is in view, wherever the page had been scrolled" {
  set_time_limit(3m)
  var rng = random.new(each(0..3))
  tab = open_blank_tune()
  tab.resize(700, 420)
  words = List.filled_by(12, _ => "{["C3", "G4", "A6"][rng.below(3)]}:{1 + rng.below(12)}")
  tab.paste("Melody", words.join(" "))
  tab.press_in(css(".paper"), "right")
  for _ in 0..24 {
    if rng.below(3) == 0 {
      tab.focus(["Go to bar 1", "Go to bar 12", "Title"][rng.below(3)])
    }

    tab.press_in(
      css(".paper"),
      ["right", "right", "left", "up", "down", "shift+right"][rng.below(6)],
    )
    expect_selected_in_view(tab, 420)
  }
}

test "the paper keeps still when the playhead moves" {
  tab = open_with("C4:200")
  tab.set_reduced_motion(true)
  before = tab.bounding_box("Piano roll").x
  tab.press_in("Go to bar 3", "enter")
  wait(1s)
  expect tab.bounding_box("Piano roll").x == before
}
