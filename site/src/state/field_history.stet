// What Ctrl+Z and Redo go through in a text field. The browser's own steps won't do, since all the
// fields share them, and it applies them even to text that the page has since rewritten.
import extra/undo
import widgets/shortcuts
import ../music/song { Tune }
import ./edits
import ./song_history { UndoOrRedo }
import ./studio

// `earlier` is for text that's undone or redone, and is the tune as it was with that text.
pub data Typing { text: Text, earlier: Tune? = none }

// A field's text, cut where an edit left the caret, and the tune as it was then.
data Contents { head: Text, tail: Text = "", tune: Tune }

fn Contents.text(self) -> Text { @head + @tail }

// Whether an edit of this kind took up where the last one left off.
fn Contents.follows(self, last: Contents, input_type: Str) -> Bool {
  match input_type {
    "insertText" => @tail == last.tail and @head.starts_with(last.head)
    "deleteContentBackward" | "insertCompositionText" => @tail == last.tail
    "deleteContentForward" => @head == last.head
    else => false
  }
}

// `text` is what the field with this id shows. `on.type` gets all that's typed, undone or redone.
pub helper field_history(id: Str, text: Text, on.type: Typing) {
  var history = undo.History<Contents>.new()
  var latest = Contents { head: text, tune: studio.saved_song.tune }

  // The kind of the edits that are being gathered into one step.
  var run: Text? = none

  task notice_other_tune {
    restart on song_history.tune_id

    start_over()
  }

  task notice_rewriting {
    restart on text

    if text != @latest.text() { start_over() }
  }

  fn start_over() {
    @history.clear()
    @latest = Contents { head: text, tune: studio.saved_song.tune }
    @run = none
  }

  pub fn take_input(event: TextEvent, typed: Text) {
    // These come from the browser's menus, and `typed` is then what its own steps made.
    if event.input_type == "historyUndo" { return step(:undo) }
    if event.input_type == "historyRedo" { return step(:redo) }

    on.type(Typing { text: typed })
    if typed == @latest.text() { return }
    head = typed.first_bytes(event.selection?.1 else typed.size)
    next = Contents { head, tail: typed[head.size..], tune: studio.saved_song.tune }
    is_new_step = @run != event.input_type or not next.follows(@latest, event.input_type)
    if is_new_step { @history.record(@latest) }
    @latest = next
    @run = event.input_type
  }

  pub fn press(event: KeyEvent) {
    keys = shortcuts.keys_of(event)
    if keys == "mod+z" {
      event.prevent_default()

      // With no typing left, it still has to bring back nudges, as the page says that Undo does.
      if @history.can_undo() { step(:undo) } else { edits.undo_for_nudges() }
    } else if keys == "mod+shift+z" or (keys == "mod+y" and event.ctrl) {
      event.prevent_default()
      step(:redo)
    }
  }

  fn step(way: UndoOrRedo) {
    last = copy @latest
    has_moved = if way == :undo { @history.undo(edit @latest) } else { @history.redo(edit @latest) }

    if not has_moved { return }
    @run = none
    restored = @latest.text()
    on.type(Typing { text: restored, earlier: @latest.tune })

    // What follows an edit is the same before and after it.
    tail = if way == :undo { last.tail } else { @latest.tail }
    Window.place_caret(id, restored.strip_suffix(tail) else restored)
  }

  pub fn leave() {
    @run = none
    song_history.end_burst()
  }
}
