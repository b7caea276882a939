// What the page tests share: ways to open the page, to act on it, and to read it.
import json
import test_tabs { BrowserTab, css, open_blank_tab, open_tab, role }
import ./music/library { Library }
import ./music/song { Song }

// Opens the page, and gives its first verse a ready-made scale.
pub fn open_in(scale: Str) -> BrowserTab {
  tab = open_tab("/")
  tab.click(css(".choice", text: scale))
  tab
}

// Opens the page, and starts to write a new tune, in C major.
pub fn open_blank_tune() -> BrowserTab {
  tab = open_tab("/")
  open_tune(tab, "Write a new tune")
  tab
}

pub fn open_song(song: Song) -> BrowserTab {
  tab = open_blank_tab()
  store(tab, Library { song })
  tab.visit("/")
  tab
}

pub fn open_tune(tab: BrowserTab, title: Str) {
  tab.click(css(".tune"))
  tab.click(role(:menuitem, title))
}

pub fn drop_file(tab: BrowserTab, name: Str, file: [u8]) {
  tab.add_file(name, "audio/midi", file)
  tab.drop_files(css("h1"), [name])
}

pub fn go_to_refit(tab: BrowserTab) { tab.click(role(:tab, "Refit")) }

pub fn go_to_write(tab: BrowserTab) { tab.click(role(:tab, "Write a tune")) }

pub fn press_at_end(tab: BrowserTab, field: Str, keys: [Text]) {
  tab.press_in(field, "ctrl+end")
  for key in keys { tab.press(key) }
}

// Raises the next note on the Write roll by a semitone.
pub fn raise_a_note(tab: BrowserTab) {
  tab.press_in(css(".paper"), "right")
  tab.press("up")
}

// Nudges up the third note on the Refit roll, which is the F of `C4 E F A`.
pub fn nudge_the_f(tab: BrowserTab) {
  tab.click(css("#played-2"))
  tab.click("Nudge up")
}

pub fn grab_peg(tab: BrowserTab, place: Int) {
  drag_peg_over(tab, place)
  tab.pointer_down()
}

pub fn drag_peg_over(tab: BrowserTab, place: Int) {
  tab.point_at(css("#socket-{place}"), 20.0, 20.0)
}

// Moves a verse one place later, by the keys.
pub fn move_verse_later(tab: BrowserTab, position: Int) {
  tab.press_in(css(".cards > :nth-child({position + 1}) [aria-label^=Move]"), "enter")
  tab.press("right")
  tab.press("enter")
}

// They would cover some of the verses.
pub fn dismiss_toasts(tab: BrowserTab) {
  while tab.is_visible("Dismiss") {
    tab.click(css(":nth-child(1 of [data-kind]) [aria-label=Dismiss]"))
  }
}

pub fn copied_link(tab: BrowserTab) -> Text {
  tab.click("Share")
  tab.click("Copy a link to this song")
  (_, fragment) = (tab.copied() else "").cut('#')
  "/#{fragment else panic("no link was copied")}"
}

pub fn says(tab: BrowserTab, words: Str) -> Bool { tab.screen().contains(words) }

// The names on the roll's notes, in order of time.
pub fn notes(tab: BrowserTab) -> Text { tab.texts(css(".field .note")).join(" ") }

// The names on the notes that are marked as nudged.
pub fn marked(tab: BrowserTab) -> List<Text> { tab.texts(css(".note.nudged")) }

pub fn marked_on_refit(tab: BrowserTab) -> List<Text> {
  go_to_refit(tab)
  marked(tab)
}

pub fn chords(tab: BrowserTab) -> Text { tab.texts(css(".chord b")).join(" ") }

pub fn bars(tab: BrowserTab) -> Int { tab.count(css(".ruler button:not([disabled])")) }

pub fn caption(tab: BrowserTab) -> Text { tab.texts(css(".caption strong")).join(" ") }

pub fn pegs_on(tab: BrowserTab) -> Text { tab.texts(css(".socket[aria-pressed=true] b")).join(" ") }

pub fn verses(tab: BrowserTab) -> Text { tab.texts(css(".verse b")).join(", ") }

pub fn saved(tab: BrowserTab) -> Library {
  text = tab.stored(:local, "library") else panic("nothing was saved")
  json.try_decode<Library>(text) else panic("that can't be read")
}

// A page that's open takes this for another tab's doing.
pub fn store(tab: BrowserTab, library: Library) {
  tab.store(:local, "library", json.encode(library))
}

pub fn save_in_other_tab(tab: BrowserTab, make_change: fn(edit Library)) {
  var library = saved(tab)
  make_change(edit library)
  store(tab, library)
}
