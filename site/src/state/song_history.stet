// The steps that the page's Undo and Redo go through. field_history.stet has each field's own.
import extra/undo
import ../music/library { Library }
import ../music/typed { Line }
import ./notices

// The controls that change the song bit by bit. A run of changes by one of them is a burst, and
// makes one step.
pub type Field = title | line(Line) | tempo

pub type UndoOrRedo = undo | redo

data Snapshot { library: Library, tune_id: Int, nudges_after_undo: Int }

var history = undo.History<Snapshot>.new(max_steps: 200)

// The field whose burst the last step is still gathering.
var burst: Field? = none

// How many nudges there were before the last step. The history can't be asked without undoing it.
var nudges_after_undo = 0

// Two tunes can look just alike, so each one that's opened gets a new id. Undo and Redo restore it.
pub var tune_id = 0
var tunes_opened = 0

pub live can_undo = @history.can_undo()
pub live can_redo = @history.can_redo()

pub fn would_undo_add_nudges(library: Library) -> Bool {
  @can_undo and @nudges_after_undo > library.nudge_count()
}

pub fn note_new_tune() {
  @tunes_opened += 1
  @tune_id = @tunes_opened
}

// Makes a step of a change, and returns false if it changed nothing.
pub fn record(before: Library, after: Library) -> ignorable Bool {
  end_burst()
  if after == before { return false }
  @history.record(snapshot_of(before))
  @nudges_after_undo = before.nudge_count()
  notices.follow_step(1)
  true
}

// Only a burst's first change makes a step, which then takes in the others.
pub fn record_in_burst(field: Field, before: Library, after: Library) {
  if @burst != field and record(before, after) { @burst = field }
}

pub fn end_burst() { @burst = none }

// Gives the library that's a step away, or the same one if there's no such step.
pub fn go(way: UndoOrRedo, take from: Library) -> Library {
  end_burst()
  var snapshot = snapshot_of(from)
  has_moved = if way == :undo { @history.undo(edit snapshot) } else { @history.redo(edit snapshot) }
  if has_moved {
    @tune_id = snapshot.tune_id
    @nudges_after_undo = if way == :undo { snapshot.nudges_after_undo } else { from.nudge_count() }
    notices.follow_step(if way == :undo { -1 } else { 1 })
  }

  snapshot.library
}

fn snapshot_of(take library: Library) -> Snapshot {
  Snapshot { library, tune_id: @tune_id, nudges_after_undo: @nudges_after_undo }
}

// What was said of the steps goes with them.
pub fn clear() {
  end_burst()
  @history.clear()
  notices.withdraw(_ => true)
}
