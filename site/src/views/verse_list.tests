import test_tabs { css, open_tab }
import ../helpers { caption, chords, notes, verses }

with test_tabs

test "each verse keeps its own ring" {
  tab = open_tab("/")
  expect verses(tab) == "Hirajoshi, As written, Harmonic minor, Hijaz"
  tab.click("Verse 3")
  expect notes(tab).starts_with("C C D♭ C F E C C D♭ C G F")
  expect chords(tab) == "C Fm C C7 Fm Fm B♭m Fm C7 Fm" and tab.is_visible("5 of 25 notes moved")
  tab.click(css(".choice", text: "Bugle"))
  expect verses(tab) == "Hirajoshi, As written, Bugle, Hijaz"

  // With only F, A and C, there's no room for the E in F E C, or in F E D.
  expect notes(tab) == "C C F C F F C C F C A F C C C A F F C C C A F A F"
  expect tab.texts(css(".flats")) == ["1 flattened", "2 flattened"]
}

test "a new verse is shown, in a scale that hasn't been tried, until there are eight" {
  tab = open_tab("/")
  for _ in 0..4 { tab.click("Add a verse") }
  expect verses(tab).ends_with("Hijaz, Minor, Blues, Phrygian, Major pentatonic")
  expect caption(tab) == "Major pentatonic" and tab.is_disabled("Add a verse")
}

test "removing the shown verse shows its neighbor, and the last can't be removed" {
  tab = open_tab("/")
  tab.click("Verse 3")
  tab.click("Remove verse 1")
  expect caption(tab) == "Harmonic minor"
  tab.click("Remove verse 2")
  expect caption(tab) == "Hijaz"
  tab.click("Remove verse 2")
  expect verses(tab) == "As written" and tab.count(css(".remove")) == 0
}

test "a verse is dragged to a new place, and the shown one stays shown" {
  tab = open_tab("/")
  tab.drag("Verse 1", "Verse 3")
  expect verses(tab) == "As written, Harmonic minor, Hirajoshi, Hijaz"
  expect caption(tab) == "Hirajoshi"
}
