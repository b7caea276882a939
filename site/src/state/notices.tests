import random
import test_tabs { BrowserTab, css, open_tab, role }
import ../helpers {
  caption, drag_peg_over, go_to_refit, go_to_write, grab_peg, notes, open_song, open_tune,
  save_in_other_tab, saved, says,
}
import ../music/examples { as_nudged, as_refitted, nudged, nudged_blues, song_in, two_blues }
import ../music/link
import ../opening/files { waltz }

with test_tabs

fn open_nudged() -> BrowserTab { open_song(nudged(two_blues(), 2, :up)) }

test "a nudge outlasts the tempo and another verse's ring, but not its own" {
  tab = open_nudged()
  tab.type("Tempo", "90")
  tab.click("Verse 2")
  tab.click(css(".choice", text: "Hijaz"))
  tab.click("Verse 1")
  expect notes(tab) == as_nudged and not says(tab, "cleared")
  tab.click(css(".choice", text: "Minor"))
  expect says(tab, "Verse 1 has a new ring, so its nudge was cleared. Undo brings it back.")
  expect notes(tab) == "C E♭ F A♭ G E♭ C"
  tab.click("Undo")
  expect caption(tab) == "Blues" and notes(tab) == as_nudged
}

test "a dragged peg clears the nudges only if it's left somewhere new" {
  tab = open_nudged()
  grab_peg(tab, 10)
  drag_peg_over(tab, 9)
  expect notes(tab) == "C E♭ F A G E♭ C"
  drag_peg_over(tab, 10)
  tab.pointer_up()
  expect notes(tab) == as_nudged and not says(tab, "cleared")
  grab_peg(tab, 10)
  drag_peg_over(tab, 9)
  tab.pointer_up()
  expect notes(tab) == "C E♭ F A G E♭ C" and says(tab, "its nudge was cleared")
}

test "another tune has no nudges, and Undo brings back the old one with its own" {
  tab = open_nudged()
  open_tune(tab, "Greensleeves")
  expect says(tab, "Another tune was opened, so your nudge was cleared.")
  expect not says(tab, "can't keep")
  tab.click("Undo")
  expect notes(tab) == as_nudged
}

test "the way of fitting clears every verse's nudges" {
  tab = open_song(nudged(nudged(two_blues(), 2, :up), 3, :up, verse: 1))
  tab.click("Look ahead")
  expect notes(tab) == as_nudged
  tab.click("Nearest peg")
  expect says(tab, "The way of fitting changed, so your 2 nudges were cleared.")
  expect notes(tab) == as_refitted
}

test "the key or the melody clears them, even if the typing began with a mistake" {
  tab = open_nudged()
  go_to_write(tab)
  changed = each("key", "melody")
  if changed == "key" {
    tab.type("Written in", "Mixolydian")
  } else {
    tab.type("Melody", "H")
    expect not says(tab, "cleared")
    tab.type("Melody", "C4 E F A | G E C")
  }

  expect says(tab, "The {changed} changed, so your nudge was cleared.")
  go_to_refit(tab)
  expect notes(tab) == as_refitted
  tab.click("Undo")
  expect notes(tab) == as_nudged
}

// The tune falls from F to D as it comes round, and Major pentatonic ends on E.
test "a nudge that another verse's new ring would turn round is dropped for good, with the reason" {
  tab = open_song(nudged(song_in("D4 G F", [:blues, :blues]), 0, :up))
  tab.click("Verse 2")
  tab.click(css(".choice", text: "Major pentatonic"))
  expect says(
    tab,
    "Verse 1 can't keep 1 nudge. The step from one verse into another can't turn round.",
  )
  tab.click(css(".choice", text: "Blues"))
  tab.click("Verse 1")
  expect notes(tab) == "E♭ G F"
  for _ in 0..2 { tab.click("Undo") }
  expect notes(tab) == "F G F"
}

// With C7's B♭, the tune's original scale is the verse's. Cm7 adds an E♭ too.
test "a nudge isn't lost to a chord that's only passed through while typing" {
  var song = song_in("C4 D G", [:major])
  song.verses[0].ring = song.rings()[0].toggled(10)
  tab = open_song(nudged(song, 1, :up))
  go_to_write(tab)
  tab.type("Chords", "C7")
  expect says(tab, "Verse 1 can't keep 1 nudge. A verse in the original scale has exactly")
  goes_on = each(true, false)
  if goes_on { tab.type("Chords", "C7 Cm7") }
  expect says(tab, "keep 1 nudge after all") == goes_on
  go_to_refit(tab)
  expect notes(tab) == if goes_on { "C E G" } else { "C D G" }
}

test "a link or a save that was made by hand opens without a nudge that breaks a rule" {
  var song = nudged(two_blues(), 2, :up)
  song.verses[0].nudges[0] = 63
  tab = if each(true, false) { open_song(song) } else { open_tab("/#song={link.pack(song)}") }
  expect notes(tab) == as_nudged
  expect says(tab, "Verse 1 can't keep 1 nudge. The home note stays home.")
}

test "a link to the same tune leaves your nudges with your earlier verses" {
  tab = open_nudged()
  tab.visit("/#song={link.pack(two_blues())}")
  expect notes(tab) == as_refitted and not says(tab, "cleared")
  tab.click("Earlier verses")
  tab.click(role(:menuitem, "Blues (nudged), Blues"))
  expect notes(tab) == as_nudged
}

test "after another change, the message still gives the news, but no longer promises Undo" {
  tab = open_nudged()
  tab.click(css(".choice", text: "Minor"))
  tab.click(css(".choice", text: "Dorian"))
  expect says(tab, "its nudge was cleared.") and not says(tab, "Undo brings")
  tab.click("Undo")
  expect says(tab, "its nudge was cleared. Undo brings it back.")
  tab.click("Undo")
  expect not says(tab, "cleared") and notes(tab) == as_nudged
}

// The messages about new rings, oldest first, and without their buttons.
fn news_of_rings(tab: BrowserTab) -> List<Text> {
  lines = tab.screen().lines().filter(line => line.contains("has a new ring"))
  lines.reversed().map(line => line.cut('[').0.trim())
}

test "the last three steps' messages are kept, and only the last one's mentions Undo" {
  tab = open_song(nudged_blues(verses: 4))
  for verse in 1..=4 {
    tab.press_in("Verse {verse}", "enter")
    tab.press_in(css(".choice", text: "Dorian"), "enter")
  }

  cleared = "has a new ring, so its nudge was cleared."
  expect news_of_rings(tab)
    == ["Verse 2 {cleared}", "Verse 3 {cleared}", "Verse 4 {cleared} Undo brings it back."]
  tab.click("Undo")
  expect news_of_rings(tab) == ["Verse 2 {cleared}", "Verse 3 {cleared} Undo brings it back."]
}

type Step = ring | method | tempo | typing | tune | link | file | other_tab | undo

fn take_step(tab: BrowserTab, step: Step, pick: Size) {
  tab.click(role(:tab, if step == :typing { "Write a tune" } else { "Refit" }))
  match step {
    :ring => tab.press_in(css(".choice", text: ["Minor", "Dorian"][pick % 2]), "enter")
    :method => tab.press_in(["Bend", "Nearest peg"][pick % 2], "enter")
    :tempo => tab.type("Tempo", "{60 + pick}")
    :typing => tab.paste("Melody", " D")
    :tune => open_tune(tab, "Ode to Joy")
    :link => {
      var song = nudged(song_in("C4 E F A", [:blues]), 2, :up)
      song.tune.title = "Link {pick}"
      tab.visit("/#song={link.pack(song)}")
    }
    :file => {
      tab.add_file("{pick}.mid", "audio/midi", waltz())
      tab.type("MIDI file", "{pick}.mid")
      tab.click("Use this tune")
    }
    :other_tab => save_in_other_tab(tab, library => library.song.tune.title.add("!"))
    :undo => if not tab.is_disabled("Undo") { tab.click("Undo") }
  }
}

test "whatever the page says that Undo will do, Undo does" {
  set_time_limit(3m)
  var rng = random.new(each(0..4)), steps = Step.all[..] + Step.all + [Step.undo, :undo, :link]
  rng.shuffle(edit steps)
  tab = open_nudged()
  for i, step in steps {
    take_step(tab, step, i)

    while (says(tab, "Undo brings") or says(tab, "Undo goes back")) and rng.below(3) > 0 {
      (before, is_of_nudges) = (saved(tab), says(tab, "Undo brings"))
      is_of_tune = says(tab, "Undo goes back")
      expect not tab.is_disabled("Undo")
      tab.click("Undo")
      if is_of_nudges {
        expect saved(tab).nudge_count() > (if is_of_tune { 0 } else { before.nudge_count() })
      }

      if is_of_tune { expect saved(tab).song.tune.title != before.song.tune.title }
    }
  }
}

test "a link to the song that's open is no step, so nothing is said of Undo" {
  tab = open_song(two_blues())
  tab.visit("/#song={link.pack(two_blues())}")
  expect says(tab, "Opened a shared song.") and not says(tab, "Undo goes back")
  expect tab.is_disabled("Undo")
}
