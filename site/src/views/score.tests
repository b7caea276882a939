import test_tabs { BrowserTab, css, role, wait }
import ../helpers { go_to_refit, open_blank_tune, open_in, open_song, open_tune }
import ../music/examples { nudged_at_random }
import ../music/sketch { tuneful_sketch }
import ./reading { expect_verse_shown }

with test_tabs

// Types a tune in C major, and gives it one verse in a scale.
fn refitted(melody: Str, chords: Str, scale: Str) -> BrowserTab {
  tab = open_blank_tune()
  tab.paste("Melody", melody)
  tab.paste("Chords", chords)
  go_to_refit(tab)
  for _ in 0..3 { tab.click("Remove verse 2") }
  tab.click(css(".choice", text: scale))
  wait(1s)
  tab
}

fn rounded(x: F64) -> Int { x.round().to_int_clamped(-999, 999) }

// Reads boxes off a roll of 8 beats, as their first beat, their beats, and their semitones above
// the row that's labeled C4.
fn read_off(tab: BrowserTab, selector: Str) -> List<(Int, Int, Int)> {
  field = tab.bounding_box(css(".field"))
  home = tab.bounding_box(css(".axis span", text: "C4"))
  tab.bounding_boxes(css(".field {selector}")).map(
    box => (
      rounded((box.x - field.x) / field.width * 8.0),
      rounded(box.width / field.width * 8.0),
      rounded((home.y + home.height / 2.0 - box.y - box.height / 2.0) / box.height),
    )
  )
}

test "notes, ghosts and marks are drawn at their times and pitches" {
  tab = refitted("C4 D E:2 | - A C:2", "", "Minor pentatonic")
  expect read_off(tab, ".ghost-note") == [(0, 1, 0), (1, 1, 2), (2, 2, 4), (5, 1, 9), (6, 2, 12)]
  expect read_off(tab, ".note") == [(0, 1, 0), (1, 1, 3), (2, 2, 3), (5, 1, 10), (6, 2, 12)]
  expect read_off(tab, ".flat-mark") == [(1, 3, 3)]
  expect tab.texts(css(".field .note.moved")) == ["E♭", "E♭", "B♭"]
  expect tab.texts(css(".axis span")) == ["B♭3", "C4", "E♭4", "F4", "G4", "B♭4", "C5"]
  expect tab.is_visible(role(:img, "A rise from D to E is flat here: both are E♭."))
  expect tab.is_visible(role(:option, "B♭4, was A4"))
}

test "a generated song's verses are drawn with just their notes, ghosts, marks and chords" {
  set_time_limit(3m)
  seed = each(0..16)
  song = nudged_at_random(tuneful_sketch(seed).song(most_beats: 16), seed)
  tab = open_song(song)
  for verse in 0..song.verses.size {
    tab.click("Verse {verse + 1}")
    expect_verse_shown(tab, song, verse)
  }
}

test "the two outlines follow the written and the refitted notes" {
  tab = refitted("C4:2 E:2", "", "Minor")
  expect tab.attribute(css(".before"), "points") == "25.00,61.76 75.00,38.24"
  expect tab.attribute(css(".after"), "points") == "25.00,61.76 75.00,44.12"
}

test "a step that flattens as the song comes round is marked on the first note" {
  tab = refitted("D4:2 G:2 E:4", "", "Minor pentatonic")
  expect read_off(tab, ".flat-mark") == [(0, 2, 3)]
  expect tab.is_visible(
    role(:img, "A fall from E to D, between verses, is flat here: both are E♭.")
  )
}

// The tune falls from E to D as it comes round. Minor pentatonic plays both as E♭.
test "on a verse that's stayed on, the first note is marked for the step from its own last note" {
  tab = refitted("D4:2 G:2 E:4", "", "Minor pentatonic")
  tab.click("Add a verse")
  tab.click(css(".choice", text: "As written"))
  tab.click("Verse 1")
  expect tab.count(css(".flat-mark")) == 0
  tab.click("Stay on this verse")
  expect tab.count(css(".flat-mark")) == 1 and tab.texts(css(".flats")) == ["1 flattened"]
}

test "a chord shows its old name only if it has changed" {
  tab = refitted("C4:8", "C:2 F:2 G", "Mixolydian")
  expect tab.texts(css(".chord b")) == ["C", "F", "Gm"] and tab.texts(css(".chord small")) == ["G"]
  field = tab.bounding_box(css(".field"))
  starts =
    tab.bounding_boxes(css(".chord")).map(box => rounded((box.x - field.x) / field.width * 8.0))
  expect starts == [0, 2, 4]
}

// The lane has room for only "G·B·" of this chord's name.
test "a short chord's whole name can be read with the keys alone" {
  tab = open_in("Whole tone")
  open_tune(tab, "Frère Jacques")
  tab.press_in("Refitted melody", "tab")
  for _ in 0..2 { tab.press("right") }
  wait(1s)
  expect tab.texts(css(".chord-name")) == ["G·B·C♯, was G"]
}

// The window is narrow, so the roll has to scroll to the later chords.
test "the keys show all that the pointer does of every chord, from one tab stop" {
  set_time_limit(3m)
  song = tuneful_sketch(each(0..3)).song(most_beats: 24)
  tab = open_song(song)
  tab.resize(420, 900)
  tab.press_in("Go to bar {song.tune.bars()}", "tab")
  expect tab.is_focused("Refitted melody")
  tab.press("tab")
  expect tab.count(css(".chord")) > 4
  for i in 0..tab.count(css(".chord")) {
    chord = css(".chord-lane > :nth-child({i + 1} of .chord)")
    wait(1s)
    expect tab.is_focused(chord)
      and tab.bounding_box(chord).overlaps(tab.bounding_box(css(".scroller")))
    expect tab.texts(css(".chord-name")) == [tab.attribute(chord, "data-tip") else "no tip"]
    tab.press("right")
  }

  tab.press("home")
  tab.press("tab")
  tab.click(css(".chord-lane > :nth-child(1 of .chord)"))
  expect tab.is_focused("Nearest peg") and tab.count(css(".chord-name")) == 0
}

test "a long roll scrolls to keep the playhead in view" {
  tab = open_in("Minor")
  tab.set_reduced_motion(true)
  open_tune(tab, "Twinkle, Twinkle, Little Star")
  tab.click("Go to bar 8")
  tab.click("Play")
  wait(7s)
  expect tab.bounding_box(css(".playhead")).overlaps(tab.bounding_box(css(".scroller")))
  expect tab.bounding_box(css(".playhead")).overlaps(tab.bounding_box("Go to bar 11"))
}
