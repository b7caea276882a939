// Follows a closing rest from the text to the roll and the speaker, and through all that keeps it.
import test_tabs { BrowserTab, open_blank_tab, open_tab, wait }
import ./helpers {
  bars, chords, copied_link, go_to_refit, go_to_write, open_blank_tune, open_song, open_tune,
}
import ./music/scales { Scale }
import ./music/song { Song, Tune, Verse }
import ./music/songbook { blank }
import ./sound/listener { Listener }
import ./sound/speaker { Speaker }

with test_tabs, Speaker = Listener {}

fn write_with_minor_verse(melody: Str, chords: Str) -> BrowserTab {
  verses = [Verse { id: 0 }, Verse { id: 1, ring: Scale.minor.ring }]
  tab = open_song(Song { tune: Tune { ..blank, tempo: 120 }, verses })
  go_to_write(tab)
  tab.type("Melody", melody)
  tab.type("Chords", chords)
  tab
}

// Plays two verses of C D E F, and expects the second to start on this beat.
fn expect_second_verse_on(tab: BrowserTab, beat: Int) {
  tab.click("Play")
  wait(7s)
  lead = Speaker.play.calls.filter(call => call.args.tone.instrument == :lead)
  expect lead.map(call => call.args.tone.pitch) == [60, 62, 64, 65, 60, 62, 63, 65]
  expect lead.map(call => call.args.at_micros - lead[0].args.at_micros)
    == [0, 1, 2, 3, beat, beat + 1, beat + 2, beat + 3].map(it => it * 500_000)
}

test "a closing rest is shown and played, even after a reload, a link or another tune" {
  set_time_limit(2m)
  (melody, harmony) = each(("C4 D4 E4 F4 | -:4", ""), ("C4 D4 E4 F4", "C | -"))
  var tab = write_with_minor_verse(melody, harmony)
  match each("at once", "reload", "link", "tune") {
    "reload" => tab.reload()
    "link" => tab = open_tab(copied_link(tab), browser: "friend")
    "tune" => for title in ["Ode to Joy", "My tune"] { open_tune(tab, title) }
    else => {}
  }

  go_to_write(tab)
  expect tab.value("Melody") == melody and tab.value("Chords") == harmony
  go_to_refit(tab)
  expect bars(tab) == 2 and chords(tab) == harmony.first_bytes(1)
  expect_second_verse_on(tab, 8)
}

test "in another meter, the rest's last bar is filled out" {
  tab = write_with_minor_verse("C4 D E F | -:4", "")
  tab.type("Beats a bar", "3")
  go_to_refit(tab)
  expect_second_verse_on(tab, 9)
}

test "the chords' closing rest outlasts a chord that's put on it" {
  tab = write_with_minor_verse("C4 D E F", "C -")
  for (button, text) in [("Put G7", "C | G7"), ("No chord", "C -")] {
    tab.click("Chord at bar 2, beat 1")
    tab.click(button)
    expect tab.value("Chords") == text and bars(tab) == 2
  }
}

test "a tune of nothing but rests is kept in the menu" {
  tab = open_blank_tune()
  tab.type("Melody", "-:12")
  for title in ["Ode to Joy", "My tune"] { open_tune(tab, title) }
  expect tab.value("Melody") == "-:12" and bars(tab) == 3
}

test "a tune that was saved before rests counted keeps its length" {
  pegs = "[true,false,true,false,true,true,false,true,false,true,false,true]"
  saved = `{"song":{"tune":{"title":"Old","key":{"home":0,"ring":{"pegs":`
    + pegs
    + `}},"melody":{"notes":[{"start":16,"length":4,"pitch":60}]},"harmony":{"beats":[]}}}}`
  tab = open_blank_tab()
  tab.store(:local, "library", saved)
  tab.visit("/")
  go_to_write(tab)
  expect tab.value("Melody") == "-:4 | C4" and bars(tab) == 2
}
