// What the page tests share.
import test_tabs { BrowserTab, css, open_tab, role }

// The names on the roll's notes, in order of time.
pub fn notes(tab: BrowserTab) -> Text { tab.texts(css(".field .note")).join(" ") }

pub fn says(tab: BrowserTab, words: Str) -> Bool { tab.screen().contains(words) }

// They would cover some of the verses.
pub fn dismiss_toasts(tab: BrowserTab) {
  while tab.is_visible("Dismiss") {
    tab.click(css(":nth-child(1 of [data-kind]) [aria-label=Dismiss]"))
  }
}

pub fn chords(tab: BrowserTab) -> Text { tab.texts(css(".chord b")).join(" ") }

pub fn bars(tab: BrowserTab) -> Int { tab.count(css(".ruler button:not([disabled])")) }

pub fn copied_link(tab: BrowserTab) -> Text {
  tab.click("Share")
  tab.click("Copy a link to this song")
  (_, fragment) = (tab.copied() else "").cut('#')
  "/#{fragment else panic("no link was copied")}"
}

// Opens the page, and gives its first verse a ready-made scale.
pub fn open_in(scale: Str) -> BrowserTab {
  tab = open_tab("/")
  tab.click(css(".choice", text: scale))
  tab
}

pub fn caption(tab: BrowserTab) -> Text { tab.texts(css(".caption strong")).join(" ") }

pub fn pegs_on(tab: BrowserTab) -> Text { tab.texts(css(".socket[aria-pressed=true] b")).join(" ") }

pub fn grab_peg(tab: BrowserTab, place: Int) {
  drag_peg_over(tab, place)
  tab.pointer_down()
}

pub fn drag_peg_over(tab: BrowserTab, place: Int) {
  tab.point_at(css("#socket-{place}"), 20.0, 20.0)
}

pub fn verses(tab: BrowserTab) -> Text { tab.texts(css(".verse b")).join(", ") }

// Moves a verse one place later, by the keys.
pub fn move_verse_later(tab: BrowserTab, position: Int) {
  tab.press_in(css(".cards > :nth-child({position + 1}) [aria-label^=Move]"), "enter")
  tab.press("right")
  tab.press("enter")
}

pub fn open_tune(tab: BrowserTab, title: Str) {
  tab.click(css(".tune"))
  tab.click(role(:menuitem, title))
}

// Opens the page, and starts to write a new tune, in C major.
pub fn open_blank_tune() -> BrowserTab {
  tab = open_tab("/")
  open_tune(tab, "Write a new tune")
  tab
}
