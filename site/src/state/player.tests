import test_tabs { css, open_tab, wait }
import ../helpers {
  caption, drag_peg_over, go_to_refit, go_to_write, grab_peg, move_verse_later, open_in, open_tune,
  verses,
}
import ../music/link
import ../music/song { Song }
import ../music/songbook { tunes }
import ../sound/listener { Listener, heard_on }
import ../views/reading { playhead_tick }

with test_tabs, Speaker = Listener {}

// A verse of the first song is 27 beats, at two a second.
const verse_length = 13.5s

test "it plays what the roll shows, in the written rhythm" {
  tab = open_tab("/")
  tab.click("Play")
  wait(4.4s)
  expect heard_on(:lead) == [60, 60, 61, 60, 65, 61, 60, 60]
  expect heard_on(:bass) == [48, 41, 48]
  expect heard_on(:chord)[9..15] == [53, 56, 60, 53, 56, 60]

  began = Speaker.play.calls[0].args.at_micros
  lead = Speaker.play.calls.filter(call => call.args.tone.instrument == :lead)
  expect lead.map(call => (call.args.at_micros - began) / 1000)
    == [1000, 1375, 1500, 2000, 2500, 3000, 4000, 4375]
  expect lead.map(call => call.args.tone.length.ms()) == [375, 125, 500, 500, 500, 1000, 375, 125]
}

test "a scale that's chosen while it plays is heard from the next note" {
  tab = open_tab("/")
  tab.click("Play")
  wait(2.8s)
  tab.click(css(".choice", text: "Dorian"))
  wait(2s)
  expect heard_on(:lead) == [60, 60, 61, 60, 65, 63, 60, 60, 62]
}

// The sixth note is heard 3190 ms after Play is pressed, and the fifth sounds until then.
test "a change is heard in any note that's more than 190 ms off, and in none that has begun" {
  ms_early = each(499, 200, 191, 189, 126, 1, -1, -500)
  tab = open_tab("/")
  tab.click("Play")
  wait((3190 - ms_early) * 1ms)
  tab.click(css(".choice", text: "Dorian"))
  wait((1600 + ms_early) * 1ms)
  expect heard_on(:lead) == [60, 60, 61, 60, 65, if ms_early > 190 { 63 } else { 61 }, 60, 60, 62]

  began = Speaker.play.calls[0].args.at_micros
  lead = Speaker.play.calls.filter(call => call.args.tone.instrument == :lead)
  expect lead[4..7].map(call => ((call.args.at_micros - began) / 1000, call.args.tone.length.ms()))
    == [(2500, 500), (3000, 1000), (4000, 375)]
  expect Speaker.hush.calls.is_empty()
}

// The next verse's first chord is heard 1690 ms after Play is pressed, and its D a beat and a half
// after that.
test "when verses are reordered as one ends, the next is heard and shown in a single scale" {
  ms_early = each(320, 191, 189, 70, 1, -1)
  tab = open_tab("/")
  tab.click("Go to bar 9")
  tab.click("Play")
  wait((1690 - ms_early) * 1ms)
  move_verse_later(tab, 1)
  wait((1600 + ms_early) * 1ms)
  expect verses(tab) == "Hirajoshi, Harmonic minor, As written, Hijaz"
  expect caption(tab) == if ms_early > 190 { "Harmonic minor" } else { "As written" }
  expect heard_on(:lead) == [65, 60, 60, if ms_early > 190 { 61 } else { 62 }]
  expect heard_on(:chord)[9..12] == [55, 60, 64]
  expect Speaker.hush.calls.size == 1  // That was for going to bar 9.
}

test "the sounding note and its peg light up" {
  tab = open_tab("/")
  tab.click("Play")
  wait(1.8s)
  expect tab.bounding_box(css(".glow")) == tab.bounding_boxes(css(".field .note"))[2]
    and tab.texts(css(".socket.sounding b")) == ["D♭"]
}

test "the verses follow each other, and then come round again" {
  set_time_limit(2m)
  tab = open_tab("/")
  tab.click("Play")
  wait(1s)
  for title in ["Hirajoshi", "As written", "Harmonic minor", "Hijaz", "Hirajoshi"] {
    expect caption(tab) == title
    wait(verse_length)
  }

  expect heard_on(:lead)[..125].chunks(25).map(verse => verse[5]) == [61, 64, 64, 63, 61]
}

test "a pause is silent, and playing goes on from the same place" {
  tab = open_tab("/")
  tab.click("Play")
  wait(2.42s)
  tab.click("Pause")
  wait(5s)
  expect heard_on(:lead) == [60, 60, 61, 60] and Speaker.hush.calls.size == 1
  tab.click("Play")
  wait(600ms)
  expect heard_on(:lead) == [60, 60, 61, 60, 65]
}

test "a bar's number moves the playhead there" {
  tab = open_tab("/")
  tab.click("Play")
  tab.click("Go to bar 6")
  wait(1.2s)
  expect heard_on(:lead) == [72, 68, 65]
}

test "the original can be heard, until the scale is changed" {
  tab = open_tab("/")
  tab.click("Hear the original")
  tab.click("Play")
  wait(3.2s)
  tab.click(css(".choice", text: "Minor"))
  wait(1.6s)
  expect heard_on(:lead) == [60, 60, 62, 60, 65, 64, 60, 60, 61]
}

test "the song waits on a verse while one of its pegs is held" {
  tab = open_in("Minor")
  tab.click("Go to bar 9")
  tab.click("Play")
  grab_peg(tab, 8)
  drag_peg_over(tab, 9)
  wait(3.3s)
  tab.pointer_up()
  expect caption(tab) == "Dorian" and heard_on(:lead) == [65, 60, 60, 62]
}

// The second verse is due 1690 ms after Play is pressed. Its first chord has an E, and Hirajoshi
// has no peg for that.
test "a peg that's picked up as a verse ends belongs to the verse that's heard" {
  ms_early = each(320, 191, 189, 70, 1)
  tab = open_tab("/")
  tab.click("Go to bar 9")
  tab.click("Play")
  wait((1690 - ms_early) * 1ms)
  grab_peg(tab, 7)
  wait((200 + ms_early) * 1ms)
  expect (caption(tab), heard_on(:chord)[9..])
    == if ms_early > 190 {
      ("Hirajoshi", [55, 60, 65][..])
    } else {
      ("As written", [55, 60, 64][..])
    }
}

test "the playhead, the glow and the shown verse stay with the sound to the end of a verse" {
  tab = open_tab("/")
  tab.click("Go to bar 9")
  tab.click("Play")
  wait(189ms)
  for tick in 288..336 by 3 {
    for time in [2ms, 123ms] {
      wait(time)
      expect playhead_tick(tab) == tick % 324
      expect (caption(tab), tab.count(css(".glow")))
        == if tick < 324 { ("Hirajoshi", 1) } else { ("As written", 0) }
    }
  }
}

test "a verse that's chosen or removed just as another ends decides which comes next" {
  (control, title) = each(("Verse 4", "Hijaz"), ("Remove verse 2", "Harmonic minor"))
  tab = open_tab("/")
  tab.click("Go to bar 9")
  tab.click("Play")
  wait(1600ms)
  tab.click(control)
  wait(1700ms)
  expect caption(tab) == title and heard_on(:lead) == [65, 60, 60, 61]
}

test "a verse doesn't turn if it's paused or rewound just as it ends" {
  tab = open_tab("/")
  tab.click("Go to bar 9")
  tab.click("Play")
  wait(1600ms)
  tab.click(each("Pause", "Go to bar 1"))
  wait(1s)
  grab_peg(tab, 7)
  expect caption(tab) == "Hirajoshi"
}

test "the original is still heard if it's asked for just as a verse ends" {
  tab = open_tab("/")
  tab.click("Go to bar 9")
  tab.click("Play")
  wait(1650ms)
  tab.click("Hear the original")
  wait(200ms)
  expect tab.attribute("Hear the original", "aria-pressed") == "true"
}

test "the tempo sets the speed" {
  tab = open_tab("/")
  tab.type("Tempo", "60")
  tab.click("Play")
  wait(4.5s)
  expect heard_on(:lead) == [60, 60, 61, 60]
}

test "a peg that's put in sounds its note" {
  tab = open_tab("/")
  tab.click("Peg on B")
  tab.click("Peg on G")
  expect heard_on(:lead) == [71]
}

test "it can stay on a verse, and a verse that's chosen is heard at once" {
  tab = open_tab("/")
  tab.click("Stay on this verse")
  tab.click("Go to bar 9")
  tab.click("Play")
  wait(3.3s)
  tab.click("Verse 2")
  wait(1.5s)
  expect heard_on(:lead) == [65, 60, 60, 61, 60, 65, 64]
}

test "it plays on when its verse is removed" {
  tab = open_tab("/")
  tab.click("Play")
  wait(1.2s)
  tab.click("Remove verse 1")
  wait(600ms)
  expect heard_on(:lead) == [60, 60, 62]
}

test "a verse's very first chord is in its own scale" {
  tab = open_tab("/")
  tab.click("Go to bar 9")
  tab.click("Play")
  wait(1.7s)
  expect heard_on(:chord)[9..] == [55, 60, 64]
}

test "while the tune is being written, it's played as written, and the verse waits" {
  tab = open_tab("/")
  go_to_write(tab)
  tab.click("Go to bar 9")
  tab.click("Play")
  wait(3.3s)
  go_to_refit(tab)
  expect heard_on(:lead) == [65, 60, 60, 62] and caption(tab) == "Hirajoshi"
}

test "another tune starts from its beginning" {
  tab = open_in("As written")
  tab.click("Go to bar 3")
  open_tune(tab, "Ode to Joy")
  tab.click("Play")
  wait(1.2s)
  expect heard_on(:lead) == [66, 66, 67]
}

test "so does one that a link has brought" {
  tab = open_tab("/")
  tab.click("Go to bar 6")
  tab.visit("/#song={link.pack(Song { tune: tunes[3] })}")
  tab.click("Play")
  wait(1.2s)
  expect heard_on(:lead) == [66, 66, 67]
}

test "a tune that's cut short of the playhead starts again, in the same verse" {
  tab = open_tab("/")
  tab.click("Go to bar 9")
  go_to_write(tab)
  tab.type("Chords", "")
  tab.type("Melody", "A4 F")
  go_to_refit(tab)
  tab.click("Play")
  wait(800ms)
  expect heard_on(:lead) == [68, 65]
}
