// Follows triplets from the text to the speaker, and checks that what came before them is
// unchanged.
import codec
import test_tabs { BrowserTab, css, open_blank_tab, open_tab, wait }
import ./helpers {
  bars, copied_link, go_to_refit, go_to_write, notes, open_blank_tune, open_song, open_tune,
}
import ./music/scales { Scale }
import ./music/song { Song, Tune, Verse }
import ./music/songbook { blank }
import ./sound/listener { Listener }
import ./sound/speaker { Speaker }

with test_tabs, Speaker = Listener {}

// Plays for a while, and gives each melody note's pitch, and its start to the nearest millisecond.
fn listen(tab: BrowserTab, time: Duration) -> List<(Int, Int)> {
  tab.click("Play")
  wait(time)
  lead =
    Speaker.play.calls.filter(call => call.args.tone.instrument == :lead).map(call => call.args)
  lead.map(it => (it.tone.pitch, (it.at_micros - lead[0].at_micros + 500) / 1000))
}

test "triplets are heard in time, even after a reload or from a link" {
  verses = [Verse { id: 0, ring: Scale.minor.ring }]
  var tab = open_song(Song { tune: Tune { ..blank, tempo: 120 }, verses })
  go_to_write(tab)
  tab.paste("Melody", "C4:1/3 D:1/3 E:1/3 G:2/3 E:1/3 C:2")
  match each("at once", "reload", "link") {
    "reload" => tab.reload()
    "link" => tab = open_tab(copied_link(tab), browser: "friend")
    else => go_to_refit(tab)
  }

  expect bars(tab) == 1
  expect listen(tab, 2.1s)
    == [(60, 0), (62, 167), (63, 333), (67, 500), (63, 833), (60, 1000), (60, 2000)]
}

test "a fifth of a beat is a mistake, and so is a 961st note" {
  tab = open_blank_tune()
  tab.paste("Melody", "C4:1/5")
  expect tab.has_text(css("#help-melody"), "“C4:1/5” needs a length in twelfths of a beat")
  tab.type("Melody", "")
  tab.paste("Melody", "C4:1/12 ".repeat(960) + "D")
  expect tab.has_text(css("#help-melody"), "“D” is one note too many.")
}

// A tune in C major as it was saved before there were triplets, with these further fields.
fn old_tune(title: Str, fields: Str) -> Text {
  pegs = "[true,false,true,false,true,true,false,true,false,true,false,true]"
  `{"title":"`
    + title
    + `","key":{"home":0,"ring":{"pegs":`
    + pegs
    + `}},"tempo":120,`
    + fields
    + "}"
}

const old_lines =
  `"melody":{"notes":[{"start":0,"length":6,"pitch":60},{"start":6,"length":1,"pitch":62},`
    + `{"start":7,"length":1,"pitch":64},{"start":8,"length":8,"pitch":65}],"rest_end":32},`
    + `"harmony":{"beats":[],"rest_end":16}`

const old_link = `{"title":"Old","home":0,"scale":"major","beats":4,"tempo":120,"method":"bend",`
  + `"melody":"C4:1.5 D4:0.25 E4:0.25 F4:2 | -:4","chords":"-","verses":[null],`
  + `"melody_rest":32,"chords_rest":16}`

fn open_saved(tune: Str, shelved: Str = "") -> BrowserTab {
  tab = open_blank_tab()
  tab.store(:local, "library", `{"song":{"tune":` + tune + `},"shelf":[` + shelved + "]}")
  tab.visit("/")
  tab
}

test "a tune or a link from before triplets keeps its lengths, and does when it's saved again" {
  source = each("open", "shelved", "link")
  tab = match source {
    "open" => open_saved(old_tune("Old", old_lines))
    "shelved" => open_saved(old_tune("Other", old_lines), shelved: old_tune("Old", old_lines))
    else => open_tab("/#song={codec.base64_url(old_link)}")
  }

  if source == "shelved" { open_tune(tab, "Old") }
  tab.click("Nearest peg")
  tab.reload()
  go_to_write(tab)
  expect tab.value("Melody") == "C4:1.5 D4:0.25 E4:0.25 F4:2 | -:4" and tab.value("Chords") == "-"
  expect bars(tab) == 2
  expect listen(tab, 4.1s) == [(60, 0), (62, 750), (64, 875), (65, 1000), (60, 4000)]
}

test "triplets that were saved as a mistake wait to be asked for" {
  tab = open_saved(old_tune("Old", old_lines + `,"unread_melody":"G4:1/3 A:2/3"`))
  go_to_write(tab)
  expect tab.value("Melody") == "G4:1/3 A:2/3" and notes(tab) == "C D E F"
  tab.click("This is no longer a mistake. Use it")
  expect notes(tab) == "G A" and not tab.is_visible("This is no longer a mistake. Use it")
}
