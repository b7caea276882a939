// The page's keyboard shortcuts. Space isn't one, since it presses whichever button has the focus.
import widgets/shortcuts { Command }
import ../sound/speaker { Speaker }
import ./edits
import ./pegs
import ./pencil
import ./player
import ./studio

pub type Shortcut = play | rewind | original | next_verse | surprise | undo | redo | let_go | help

pub const all: List<Command<Shortcut>> = [
  Command { id: :play, label: "Play or pause", keys: "p" },
  Command { id: :rewind, label: "Back to the first bar", keys: "b" },
  Command { id: :original, label: "Hear the original", keys: "o" },
  Command { id: :next_verse, label: "Next verse", keys: "v" },
  Command { id: :surprise, label: "Surprise me with a scale", keys: "s" },
  Command { id: :undo, label: "Undo", keys: "mod+z" },
  Command { id: :redo, label: "Redo", keys: "mod+shift+z" },
  Command { id: :let_go, label: "Cancel a drag", keys: "escape" },
  Command { id: :help, label: "How it works", keys: "?" },
]

pub var shows_help = false

var listener = shortcuts.Listener()

live available = all.filter(command => match command.id {
  :let_go => pegs.is_held or pencil.is_held
  :original | :next_verse | :surprise => studio.mode == :refit and not pegs.is_held
  else => true
})

pub fn show_help(is_shown: Bool) { @shows_help = is_shown }

pub fn press(event: KeyEvent) {
  // The dialog for a file keeps the keys to itself only while something in it has the focus.
  if studio.is_trying_out { return }
  if @listener.press(event, @available) is some(shortcut) { carry_out(shortcut) }
}

fn carry_out(shortcut: Shortcut) {
  claim if shortcut is not (:play | :rewind) { Speaker.hush never called }

  match shortcut {
    :play => player.toggle()
    :rewind => player.jump_to(0)
    :original => player.toggle_original()
    :next_verse => studio.show_verse(studio.song.verses[(studio.verse + 1) % studio.rings.size].id)
    :surprise => pegs.scatter()
    :undo => edits.step(:undo)
    :redo => edits.step(:redo)
    :let_go => cancel_drags()
    :help => show_help(true)
  }
}

fn cancel_drags() {
  pegs.cancel()
  pencil.cancel()
}

// A second finger can change the mode in the middle of a drag, whose end is then never heard.
task end_lost_drags {
  restart on studio.mode

  cancel_drags()
}
