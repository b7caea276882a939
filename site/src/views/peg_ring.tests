import test_tabs { BrowserTab, css, open_tab, role }
import ../helpers {
  caption, chords, drag_peg_over, grab_peg, notes, open_in, open_song, open_tune, pegs_on, says,
}
import ../music/examples { as_nudged, nudged_blues }

with test_tabs

const as_written = "C C D C F E C C D C G F C C C A F E D B♭ B♭ A F G F"

test "the original scale gives back the written notes and chords" {
  tab = open_in("Major")
  expect caption(tab) == "As written" and notes(tab) == as_written
  expect chords(tab) == "C F C C7 F F B♭ F C7 F"
  expect tab.texts(css(".legend li")) == ["0 of 25 notes moved", "As written", "0 steps flattened"]
}

test "a ready-made scale sets the pegs, the melody and the chords" {
  tab = open_in("Minor")
  expect pegs_on(tab) == "F G A♭ B♭ C D♭ E♭"
  expect notes(tab) == "C C D♭ C F E♭ C C D♭ C G F C C C A♭ F E♭ D♭ B♭ B♭ A♭ F G F"
  expect chords(tab) == "Cm Fm Cm Cm7 Fm Fm B♭m Fm Cm7 Fm"
}

test "a press takes a peg out or puts one in, but home keeps its own" {
  tab = open_in("Major")
  tab.click("Peg on B♭")
  tab.click("Peg on E")
  expect caption(tab) == "Major pentatonic" and pegs_on(tab) == "F G A C D"
  tab.click("Peg on E♭")
  tab.press_in("F, the home note", "enter")
  expect caption(tab) == "Your own" and pegs_on(tab) == "F G A C D E♭"
}

// The ring has just these lines, each from an old place to a new one.
fn expect_links(tab: BrowserTab, links: [Str]) {
  expect links.filter(link => tab.count(css(".link[data-link='{link}']")) != 1) == []
  expect tab.count(css(".link")) == links.size
}

test "a note with no peg of its own is linked to both its neighbors" {
  tab = open_tab("/")
  expect tab.texts(css(".ghost-peg.shared")) == ["B♭", "E"]
  expect_links(tab, ["0-0", "2-2", "4-3", "5-3", "5-7", "7-7", "9-8", "11-8", "11-12"])
}

test "a peg that's dragged past the third and the fifth leaves them where they are" {
  tab = open_tab("/")
  open_tune(tab, "Twinkle, Twinkle, Little Star")
  tab.click(css(".choice", text: "As written"))
  grab_peg(tab, 2)
  drag_peg_over(tab, 10)
  tab.pointer_up()
  expect pegs_on(tab) == "C E F G A B♭ B"
  expect notes(tab).starts_with("C C G G A A G F F E E ") and chords(tab).starts_with("C F C ")
  expect tab.texts(css(".ghost-peg.shared")) == ["D"]
  expect_links(tab, ["0-0", "2-0", "2-4", "4-4", "5-5", "7-7", "9-9", "11-11"])

  // The tune falls E D C three times. Its other D goes on to G, so that one can take C.
  expect tab.count(css(".flat-mark")) == 3
}

// Greensleeves is in A minor, and also uses F♯ and G♯.
test "the lines keep a minor tune's third on its peg" {
  tab = open_tab("/")
  open_tune(tab, "Greensleeves")
  tab.click(css(".choice", text: "Blues"))
  expect tab.texts(css(".ghost-peg.shared")) == ["B", "F", "F♯", "G♯"]
  expect tab.count(css(".link[data-link='3-3']")) == 1
}

test "the song follows a peg while it's dragged, and keeps it where it's dropped" {
  tab = open_in("Major")
  grab_peg(tab, 11)
  drag_peg_over(tab, 10)
  expect caption(tab) == "Mixolydian" and notes(tab) == as_written.replace("E", "E♭")
  drag_peg_over(tab, 9)
  tab.pointer_up()
  expect pegs_on(tab) == "F G A B♭ C D E♭"
}

test "a peg that's dragged away and back stays in the ring" {
  tab = open_in("Major")
  grab_peg(tab, 4)
  drag_peg_over(tab, 3)
  drag_peg_over(tab, 4)
  tab.pointer_up()
  expect caption(tab) == "As written"
}

test "home can't be dragged" {
  tab = open_in("Major")
  grab_peg(tab, 0)
  drag_peg_over(tab, 1)
  tab.pointer_up()
  expect caption(tab) == "As written"
}

fn touch_and_slide(tab: BrowserTab) {
  tab.finger_down("Peg on E", 20.0, 20.0)
  tab.finger_move("Peg on E♭", 20.0, 20.0)
  expect caption(tab) == "Mixolydian"
}

test "an interrupted touch puts the peg back, and the next tap still works" {
  tab = open_in("Major")
  touch_and_slide(tab)
  tab.cancel_touch()
  expect caption(tab) == "As written"
  tab.tap("Peg on G")
  expect pegs_on(tab) == "F A B♭ C D E"
}

test "a second finger doesn't disturb the first" {
  tab = open_in("Major")
  touch_and_slide(tab)
  tab.finger_down("Peg on A", 20.0, 20.0, finger: 2)
  tab.finger_move("Peg on A♭", 20.0, 20.0, finger: 2)
  tab.finger_up(finger: 2)
  tab.finger_up()
  expect caption(tab) == "Mixolydian"
}

test "the arrow keys move a peg to the next free place, but not past home" {
  tab = open_in("Major")
  tab.press_in("Peg on A", "right")
  expect pegs_on(tab) == "F G B♭ B C D E" and tab.is_focused("Peg on B")
  tab.press_in("Peg on E", "right")
  expect pegs_on(tab) == "F G B♭ B C D E" and tab.is_visible(role(:group, "Pegs"))
}

test "a peg that's moved by a key keeps the focus and clears the nudge, until Undo" {
  tab = open_song(nudged_blues())
  tab.press_in("Peg on B♭", "left")
  expect pegs_on(tab) == "C E♭ F G♭ G A" and tab.is_focused("Peg on A")
  expect notes(tab) == "C E♭ F A G E♭ C" and says(tab, "its nudge was cleared")
  tab.click("Undo")
  expect pegs_on(tab) == "C E♭ F G♭ G B♭" and notes(tab) == as_nudged
}
