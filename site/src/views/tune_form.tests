import test_tabs { css }
import ../helpers { chords, go_to_refit, go_to_write, notes, open_blank_tune, open_in, open_tune }

with test_tabs

test "a tune that's typed in is refitted, and kept on the shelf" {
  tab = open_blank_tune()
  tab.type("Title", "Steps")
  tab.type("Melody", "C4 D E:2 | A B C:2")
  tab.type("Chords", "C | F:2 G7:2")
  go_to_refit(tab)
  tab.click(css(".choice", text: "Minor"))
  expect notes(tab) == "C D E♭ A♭ B♭ C" and chords(tab) == "Cm Fm Gm7"

  open_tune(tab, "Ode to Joy")
  tab.reload()
  open_tune(tab, "Steps")
  expect notes(tab) == "C D E♭ A♭ B♭ C"
  open_tune(tab, "Delete this tune")
  expect notes(tab) == ""
  tab.click("Undo")
  expect notes(tab) == "C D E♭ A♭ B♭ C"
}

test "a mistake is explained, and stays there to be mended while the tune is left alone" {
  tab = open_blank_tune()
  tab.type("Melody", "C4 D")
  tab.paste("Melody", " H")
  expect tab.has_text(css("#help-melody"), "“H” isn't a note.")
  go_to_refit(tab)
  expect notes(tab) == "C D"
  go_to_write(tab)
  expect tab.value("Melody") == "C4 D H"
  tab.type("Melody", "C4 D B")
  expect not tab.has_text(css("#help-melody"), "isn't a note.")
}

test "what follows a mistake outlasts a new meter, a reload and another tune" {
  text = "C4 D E F G H A B C"
  tab = open_blank_tune()
  tab.type("Melody", text)
  match each("meter", "reload", "tune") {
    "meter" => tab.type("Beats a bar", "3")
    "reload" => tab.reload()
    else => {
      open_tune(tab, "Write a new tune")
      tab.type("Melody", "A4")
      open_tune(tab, "My tune")
    }
  }

  go_to_write(tab)
  expect tab.value("Melody") == text and tab.has_text(css("#help-melody"), "“H” isn't a note.")
}

test "a mistake gives way to a chord that's put in, and Undo brings it back" {
  tab = open_blank_tune()
  tab.paste("Chords", "C F/A G")
  tab.click("Put G7")
  expect tab.value("Chords") == "G7"
  tab.click("Undo")
  expect tab.value("Chords") == "C F/A G"
}

test "chords that were too long are taken once the bar is short enough" {
  tab = open_blank_tune()
  tab.paste("Chords", "-:231 C F G")
  expect tab.has_text(css("#help-chords"), "“G” goes past the longest tune")
  tab.type("Beats a bar", "3")
  expect tab.texts(css(".written-chord")) == ["C", "F", "G"]
  expect tab.value("Chords") == "-:231 | C | F | G"
}

test "what's typed for one tune doesn't turn up in another" {
  tab = open_blank_tune()
  tab.paste("Chords", "C F/A G")
  open_tune(tab, "Write a new tune")
  expect tab.value("Chords") == ""
}

test "chords that were typed in four aren't shown for the same ones in three" {
  tab = open_blank_tune()
  tab.paste("Chords", "C:4 G:4")
  tab.click("New tune")
  tab.type("Beats a bar", "3")
  for name in ["C", "G"] { tab.click(css("button", text: name)) }
  expect tab.value("Chords") == "C | G"
}

test "a burst of typing is one step, and Undo shows in the field" {
  tab = open_blank_tune()
  tab.type("Melody", "c d e")
  tab.type("Chords", "Am")
  tab.click("Undo")
  expect tab.value("Melody") == "c d e" and tab.value("Chords") == ""
  tab.click("Undo")
  expect tab.value("Melody") == ""
}

test "the page points out notes from outside the key, and offers a key that has them" {
  tab = open_blank_tune()
  tab.type("Melody", "D4 F# A G E C# D")
  expect tab.texts(css(".advice")) == ["The tune also uses D♭, F♯, so its ring has 2 more pegs."]
  tab.click("Is it in D major? Use that key")
  expect tab.value("Home note") == "2" and tab.count(css(".advice")) == 0
}

test "a new home note or meter leaves the notes where they are" {
  tab = open_in("As written")
  before = notes(tab)
  go_to_write(tab)
  tab.type("Home note", "D")
  tab.type("Written in", "Minor")
  tab.type("Beats a bar", "6")
  expect tab.value("Chords").starts_with("C:3 F:3 | C:3 C7:3 | F | Bb:3")
  go_to_refit(tab)
  expect notes(tab) == before and tab.is_visible("D, the home note")
}

test "a new tune starts empty, and the roll says so" {
  tab = open_in("Minor")
  go_to_write(tab)
  tab.click("New tune")
  expect tab.value("Melody") == "" and tab.is_disabled("New tune")
  go_to_refit(tab)
  expect tab.is_visible("This tune has no melody yet.")
  tab.click("Write one")
  expect tab.is_visible("Melody")
}
