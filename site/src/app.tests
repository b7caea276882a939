import test_tabs { css, open_tab, role }
import ./helpers {
  caption, chords, go_to_refit, go_to_write, marked, notes, nudge_the_f, open_blank_tune, open_in,
  open_tune,
}

with test_tabs

// Hirajoshi on F has F G A♭ C D♭, so B♭ and E have no pegs of their own.
test "the page opens on a refitted verse" {
  tab = open_tab("/")
  expect notes(tab) == "C C D♭ C F D♭ C C D♭ C G F C C C A♭ F F D♭ C C A♭ F G F"
  expect tab.texts(css(".chord small")).join(" ") == "C F C C7 F F B♭ F C7 F"
  expect chords(tab).starts_with("Csus4 Fm Csus4 ")
  expect tab.texts(css(".legend li")) == ["9 of 25 notes moved", "As written", "1 step flattened"]
  expect tab.is_visible(role(:img, "A fall from F to E is flat here: both are F."))
}

test "README's example runs as shown" {
  tab = open_blank_tune()
  tab.type("Melody", "C4 E F A | G E C:2")
  tab.type("Chords", "C | G7:2 C:2")
  go_to_refit(tab)
  expect caption(tab) == "Hirajoshi" and notes(tab) == "C E♭ G A♭ G E♭ C"
  tab.click(css(".choice", text: "Blues"))
  expect notes(tab) == "C E♭ F B♭ G E♭ C"
  nudge_the_f(tab)
  expect notes(tab) == "C E♭ G♭ B♭ G E♭ C" and marked(tab) == ["G♭"]
  tab.click(css(".choice", text: "As written"))
  expect notes(tab) == "C E F A G E C"
}

test "looking ahead saves steps that the nearest peg loses, and bending saves more" {
  tab = open_in("Minor pentatonic")
  tab.click("Nearest peg")
  expect notes(tab) == "C C E♭ C F E♭ C C E♭ C A♭ F C C C A♭ F E♭ E♭ B♭ B♭ A♭ F A♭ F"
  expect tab.is_visible("1 step flattened")
  tab.click("Look ahead")
  expect notes(tab) == "C C E♭ C F E♭ C C E♭ C A♭ F C C C A♭ F E♭ C B♭ B♭ A♭ F A♭ F"
  expect tab.is_visible("0 steps flattened") and tab.count(css(".flat-mark")) == 0

  tab.click(css(".choice", text: "Hirajoshi"))
  expect notes(tab).contains("A♭ F F D♭") and tab.count(css(".flat-mark")) == 1
  tab.click("Bend")
  expect notes(tab).contains("A♭ F D♭ C") and tab.count(css(".flat-mark")) == 0
}

test "both modes fit a small phone" {
  tab = open_tab("/")
  tab.resize(340, 700)
  open_tune(tab, "Twinkle, Twinkle, Little Star")
  expect not tab.overflows_horizontally(css("html"))
  go_to_write(tab)
  expect not tab.overflows_horizontally(css("html"))
}

test "every scale is on the screen, however wide the tune's range" {
  tab = open_tab("/")
  tab.resize(1400, 900)
  go_to_write(tab)
  tab.paste("Melody", " C3 C7")
  go_to_refit(tab)
  boxes = tab.bounding_boxes(css(".choice, .peg-ring"))
  expect boxes.size == 19 and boxes.all(box => box.y >= 0.0 and box.y + box.height <= 900.0)
}

test "the opening screen's short Csus4 is whole, and on one line" {
  tab = open_tab("/")
  tab.resize(1400, 900)
  name = css(".chord.brief b", text: "Csus4")
  expect tab.bounding_box(name).height < 16.0 and not tab.overflows_horizontally(name)
}

test "on a phone, the ring keeps still while its pegs change" {
  tab = open_tab("/")
  tab.resize(390, 1400)
  before = tab.bounding_box(css(".peg-ring"))
  for name in ["G", "A♭", "C", "D♭"] {
    tab.click("Peg on {name}")
    expect tab.bounding_box(css(".peg-ring")) == before
  }
}

test "random use breaks nothing" {
  set_time_limit(3m)
  open_tab("/").run_random_steps(80)
}
