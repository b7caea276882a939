// What the page tests share.
import test_tabs { BrowserTab, css }

// The names on the roll's notes, in order of time.
pub fn notes(tab: BrowserTab) -> Text { tab.texts(css(".field .note")).join(" ") }

pub fn chords(tab: BrowserTab) -> Text { tab.texts(css(".chord b")).join(" ") }
