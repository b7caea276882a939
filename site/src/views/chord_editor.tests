import test_tabs { css }
import ../helpers { open_blank_tune, open_tune }

with test_tabs

test "chords go in a bar at a time, or from a beat that's picked" {
  tab = open_blank_tune()
  expect tab.texts(css(".triad")) == ["C", "Dm", "Em", "F", "G", "Am", "Bdim"]
  for name in ["C", "Am", "No chord", "Put G7"] { tab.click(css("button", text: name)) }
  tab.click("Chord at bar 2, beat 3")
  tab.type("Root", "B♭")
  tab.type("Kind of chord", "maj7")
  tab.click("Put B♭maj7")
  expect tab.value("Chords") == "C | Am:2 Bbmaj7:2 - | G7"
  expect tab.texts(css(".written-chord")) == ["C", "Am", "B♭maj7", "G7"]
  expect tab.count(css(".triad")) == 7
  expect tab.is_checked("Chord at bar 3, beat 1")
}

test "a new tune's first chord goes in its first bar" {
  tab = open_blank_tune()
  tab.click(css("button", text: "F"))
  open_tune(tab, "Write a new tune")
  tab.click(css("button", text: "G"))
  expect tab.value("Chords") == "G"
}

test "so does the first chord after a tune is deleted" {
  tab = open_blank_tune()
  tab.click(css("button", text: "F"))
  open_tune(tab, "Delete this tune")
  tab.click(css("button", text: "G"))
  expect tab.value("Chords") == "G"
}

test "the longest tune's last bar takes a chord" {
  tab = open_blank_tune()
  tab.paste("Chords", "-:236 C")
  tab.click("Chord at bar 60, beat 4")
  tab.click(css("button", text: "G"))
  tab.click(css("button", text: "F"))
  expect tab.value("Chords") == "-:236 | C:3 F:1"
}
