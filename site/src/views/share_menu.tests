import test_tabs { css, open_tab, role }
import ../helpers {
  caption, copied_link, go_to_refit, notes, open_blank_tune, open_in, open_tune, pegs_on, verses,
}
import ../music/songbook { first_song }

with test_tabs

test "a friend gets the same song, and a reload keeps what they do with it" {
  mine = open_in("Phrygian")
  open_tune(mine, "Jingle Bells")
  mine.click("Remove verse 2")
  theirs = open_tab(copied_link(mine), browser: "friend")
  expect verses(theirs) == "Phrygian, Harmonic minor, Hijaz" and notes(theirs) == notes(mine)
  theirs.click(css(".choice", text: "Blues"))
  theirs.reload()
  expect caption(theirs) == "Blues"
}

test "a link doesn't cost anyone their own tune" {
  address = copied_link(open_tab("/", browser: "friend"))
  tab = open_blank_tune()
  tab.type("Melody", "C4 D G")
  go_to_refit(tab)
  tab.click("Verse 3")
  tab.visit(address)
  expect tab.texts(css(".tune")) == ["Happy Birthday"] and caption(tab) == "Hirajoshi"
  open_tune(tab, "My tune")
  expect notes(tab) == "C D G"
}

// A link from a message opens in a tab of its own, and its Undo goes when that's closed.
test "a link doesn't cost anyone their verses" {
  theirs = open_tab("/", browser: "friend")
  theirs.click("Remove verse 1")
  mine = open_in("Blues")
  mine.click("Peg on E")
  open_tab(copied_link(theirs)).close()
  mine.reload()
  expect verses(mine) == "As written, Harmonic minor, Hijaz"

  mine.click("Earlier verses")
  mine.click(role(:menuitem, "Your own, As written, Harmonic minor, Hijaz"))
  expect pegs_on(mine) == "F A♭ B♭ B C E♭ E"
  expect verses(mine) == "Your own, As written, Harmonic minor, Hijaz"
}

test "earlier verses are listed once, can be forgotten, and leave out the page's first ones" {
  friend = open_in("Blues")
  address = copied_link(friend)
  tab = open_tab(address, browser: "mine")
  tab.visit(address)
  expect caption(tab) == "Blues" and not tab.is_visible("Earlier verses")
  for _ in 0..2 {
    tab.click(css(".choice", text: "Bugle"))
    tab.visit(address)
  }

  tab.click("Earlier verses")
  expect tab.texts(role(:menuitem)) == ["Bugle, As written, Harmonic minor, Hijaz", "Forget these"]
  tab.click("Forget these")
  expect not tab.is_visible("Earlier verses")
  tab.click("Undo")
  expect tab.is_visible("Earlier verses")
}

test "the names of eight earlier verses fit a small phone" {
  tab = open_tab("/")
  address = copied_link(tab)
  for _ in 0..4 { tab.click("Add a verse") }
  tab.visit(address)
  tab.resize(340, 700)
  tab.click("Earlier verses")
  expect not tab.overflows_horizontally(role(:menu))
}

test "a damaged link is explained, and changes nothing" {
  tab = open_in("Blues")
  tab.visit(copied_link(tab)[..200])
  expect tab.is_visible("That link is damaged, or part of it is missing.")
    and caption(tab) == "Blues"
}

test "the song downloads as MIDI" {
  tab = open_tab("/")
  tab.click("Share")
  tab.click("Download as MIDI")
  expect tab.downloads().map(file => file.name) == ["Happy Birthday.mid"]
  expect tab.downloads()[0].body == midi_file(first_song)
}
