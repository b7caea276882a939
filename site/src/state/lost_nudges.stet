// Remembers the nudges that typing has cleared or dropped. A field's Ctrl+Z comes as more typing,
// and not as the page's Undo, so they have to be brought back from here.
import ../music/library { Library }

// What was saved when typing began. `follow_change` alone decides how long it lasts.
var before_typing: Library? = none

// Why what's saved has changed.
pub type Cause =
  | burst    // Typing in a field, or moving the tempo's slider.
  | step     // Any other edit, Undo or Redo.
  | opening  // Opening a tune or a link, or opening or forgetting earlier verses.
  | other_tab

pub fn follow_change(cause: Cause, before: Library, after: Library) {
  match cause {
    :burst => if @before_typing is none { @before_typing = before }
    :step => if not have_same_verses(before, after) { @before_typing = none }
    :opening | :other_tab => @before_typing = none
  }
}

fn have_same_verses(a: Library, b: Library) -> Bool {
  a.song.verses == b.song.verses and a.earlier_verses == b.earlier_verses
}

// Gives the nudges back to what some typing has made of `before`, if that has their melody.
pub fn give_back(before: Library, edit typed: Library) {
  (was, now) = (before.song.tune, typed.song.tune)
  if now.melody == was.melody and now.harmony == was.harmony { return }
  typed.take_back_nudges(@before_typing else before)
}
