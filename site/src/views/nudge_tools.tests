import test_tabs { BrowserTab, css, open_blank_tab, open_tab, role, wait }
import ../helpers {
  chords, copied_link, go_to_write, marked, move_verse_later, notes, nudge_the_f, open_song,
  open_tune, says,
}
import ../music/examples { as_nudged, as_refitted, nudged, song_in, two_blues }
import ../music/link
import ../music/midi { midi_file }
import ../music/scales { Scale }
import ../music/song { Song }
import ../sound/listener { Listener }
import ../sound/speaker { Speaker }

with test_tabs, Speaker = Listener {}

fn pick(tab: BrowserTab, note: Int) { tab.click(css("#played-{note}")) }

fn with_the_f_nudged() -> BrowserTab {
  tab = open_song(two_blues())
  nudge_the_f(tab)
  tab
}

fn expect_g_flat(tab: BrowserTab) {
  expect notes(tab) == as_nudged and marked(tab) == ["G♭"] and tab.is_visible("4 of 7 notes moved")
}

fn expect_no_nudge(tab: BrowserTab) {
  expect notes(tab) == as_refitted and marked(tab) == [] and tab.is_visible("3 of 7 notes moved")
}

test "a nudge changes one note of one verse" {
  tab = open_song(two_blues())
  expect_no_nudge(tab)
  expect tab.is_disabled("Nudge up") and tab.is_disabled("Clear nudges")
  (ghosts, chords_before) = (tab.bounding_boxes(css(".field .ghost-note")), chords(tab))
  pick(tab, 2)
  tab.click("Nudge up")
  expect_g_flat(tab)
  expect tab.texts(css("#nudge-status")) == ["G♭4 in bar 1, nudged from F4"]
  expect Speaker.play.calls.map(call => call.args.tone.pitch) == [65, 66]
  expect tab.bounding_boxes(css(".field .ghost-note")) == ghosts and chords(tab) == chords_before
  tab.click("Verse 2")
  expect_no_nudge(tab)
  go_to_write(tab)
  expect tab.value("Melody") == "C4 E4 F4 A4 | G4 E4 C4:2"
}

test "each nudge is a step, and the mark goes when the note is back" {
  tab = with_the_f_nudged()
  tab.click("Nudge up")
  expect notes(tab) == "C E♭ G B♭ G E♭ C"
  tab.click("Undo")
  expect_g_flat(tab)
  tab.click("Nudge down")
  expect_no_nudge(tab)
  pick(tab, 3)
  tab.click("Nudge up")
  expect tab.is_visible(role(:option, "C5, was A4, nudged"))
  tab.click("Clear nudges")
  expect tab.is_visible(role(:option, "B♭4, was A4"))
}

test "clearing leaves the other verses' nudges" {
  tab = with_the_f_nudged()
  tab.click("Verse 2")
  tab.click("Nudge down")
  tab.click("Clear nudges")
  expect_no_nudge(tab)
  tab.click("Verse 1")
  expect_g_flat(tab)
}

test "the brackets follow a nudge" {
  tab = open_song(Song { ..song_in("C5 B4 C5 G4 | C5:4", [:hirajoshi]), method: :nearest })
  expect notes(tab) == "C C C G C" and tab.count(css(".flat-mark")) == 2
  expect tab.texts(css(".flats")) == ["2 flattened"]
  pick(tab, 1)
  tab.click("Nudge down")
  expect notes(tab) == "C A♭ C G C" and tab.count(css(".flat-mark, .flats")) == 0
  expect tab.is_visible("0 steps flattened")
}

test "a nudge is saved, linked and downloaded, and moves with its verse" {
  tab = with_the_f_nudged()
  tab.reload()
  for each_tab in [open_tab(copied_link(tab), browser: "friend"), tab] {
    expect_g_flat(each_tab)
    each_tab.click("Verse 2")
    expect_no_nudge(each_tab)
  }

  tab.click("Share")
  tab.click("Download as MIDI")
  expect tab.downloads()[0].body == midi_file(nudged(two_blues(), 2, :up))
  move_verse_later(tab, 0)
  tab.click("Verse 1")
  expect_no_nudge(tab)
  tab.click("Verse 2")
  expect_g_flat(tab)
}

test "a new ring or tune has no marks, and Undo brings them back" {
  tab = with_the_f_nudged()
  if each(true, false) {
    tab.click(css(".choice", text: "Minor"))
  } else {
    open_tune(tab, "Greensleeves")
  }

  expect marked(tab) == [] and tab.is_disabled("Clear nudges")
  tab.click("Undo")
  expect_g_flat(tab)
}

test "a nudge while it plays is heard on time, each time round, but not in the original" {
  tab = open_song(two_blues())
  tab.type("Tempo", "60")
  tab.click("Stay on this verse")
  tab.click("Play")
  wait(500ms)
  pick(tab, 2)
  tab.click("Nudge up")
  wait(15s)
  tab.click("Hear the original")
  wait(8s)
  lead = Speaker.play.calls.filter(call => call.args.tone.instrument == :lead)
  verse: List<Int> = [60, 63, 66, 70, 67, 63, 60]
  expect lead.map(call => call.args.tone.pitch) == verse + verse + [60, 64, 65, 69, 67, 64, 60]
  expect [2, 9, 16].map(i => lead[i].args.at_micros - lead[0].args.at_micros)
    == [2_000_000, 10_000_000, 18_000_000]
  expect Speaker.hush.calls.is_empty()
}

test "a note is nudged by the keys alone" {
  tab = open_song(two_blues())
  tab.press_in("Go to bar 2", "tab")
  for key in ["right", "left", "right", "right", "right", "left", "up", "up", "down"] {
    tab.press(key)
  }

  expect_g_flat(tab)
}

test "the keys bring the selected note into view" {
  tab = open_song(song_in("C4:100 F", [:blues]))
  tab.set_reduced_motion(true)
  for _ in 0..3 { tab.press_in("Refitted melody", "right") }
  expect tab.bounding_box(css("#played-1")).overlaps(tab.bounding_box(css(".scroller")))
}

test "a note is nudged by touch on a phone, even by a finger that just misses it" {
  tab = open_blank_tab()
  tab.add_touch_screen()
  tab.resize(390, 800)
  tab.visit("/#song={link.pack(two_blues())}")
  ring = tab.bounding_box(css(".peg-ring"))
  (roll, note) = (tab.bounding_box("Refitted melody"), tab.bounding_box(css("#played-2")))
  tab.finger_down("Refitted melody", note.x - roll.x + 15.0, note.y - roll.y + each(5.0, -12.0))
  tab.finger_up()
  tab.tap("Nudge up")
  expect_g_flat(tab)
  expect tab.bounding_box(css(".peg-ring")) == ring and not tab.overflows_horizontally(css("html"))
}

test "a nudge that can't be made changes nothing, and the page says why" {
  (melody, scale, reason) = each(
    ("C4 F", Scale.blues, ". The home note stays home."),
    ("G4 C", Scale.blues, ". The tune's third and fifth stay on their pegs"),
    ("F4 C", Scale.major, ". A verse in the original scale has exactly"),
    ("B4 C5", Scale.bugle, " without the C5 in bar 1. The home note stays home."),
  )
  tab = open_song(Song { ..song_in(melody, [scale]), method: :nearest })
  pick(tab, 0)
  tab.click("Nudge up")
  expect says(tab, "in bar 1 can't go up{reason}") and marked(tab) == [] and tab.is_disabled("Undo")
}

test "notes that have to move too are marked, and undone in the same step" {
  tab = open_song(song_in("C4 F F C", [:blues]))
  pick(tab, 2)
  tab.click("Nudge up")
  expect marked(tab) == ["G♭", "G♭"] and says(tab, "1 other note had to move too")
  tab.click("Undo")
  expect notes(tab) == "C F F C"
}

test "a refusal is shown once, and goes when a nudge is made" {
  tab = open_song(two_blues())
  for key in ["right", "up", "up", "up"] { tab.press_in("Refitted melody", key) }
  wait(1s)
  expect tab.screen().split_text("The home note stays home.").list().size == 2
  for key in ["right", "right", "up"] { tab.press(key) }
  wait(1s)
  expect not says(tab, "The home note stays home.")
}
