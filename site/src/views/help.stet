import widgets/dialog
import widgets/shortcuts
import ../state/commands

pub view Help() {
  <dialog.Dialog class="help" aria-label="How it works" on.close={commands.show_help(false)}>
    <h2 tabindex="-1" autofocus>"How it works"</h2>
    <p>
      "The ring's twelve places are the notes of an octave, and its pegs are the scale. Inside it is "
      "the scale that the tune was written in. Each old note goes to the peg that takes over its "
      "role, so wherever it can, a third stays a third, and a fifth a fifth."
    </p>
    <p>
      "The other notes fit around those two. Where pegs run short, some have none of their own, and "
      "get two dotted lines, even if a peg elsewhere goes unused. Each time one comes up, the page "
      "looks ahead to see which neighbor keeps the tune moving. Where a rise or a fall still has to "
      "flatten, there's a " <b class="flat">"bracket"</b> " on the roll."
    </p>
    <p>
      "If a refit is right but for one note, pick it on the roll and nudge it to the next peg. That "
      "changes just the shown verse, and the note gets a ◆. The rules below still hold, and the "
      "third and the fifth only move with Bend."
    </p>
    <p>"To start from a MIDI file, open it from the title's menu, or drop it on the page."</p>
    <h3>"Whatever you do with the pegs"</h3>
    <ul>
      <li>"Every note is in its verse's scale, and the home note stays home."</li>
      <li>"The rhythm never changes, and a rising step never becomes a falling one."</li>
      <li>"The original scale gives back exactly the original notes."</li>
    </ul>
    <h3>"Keys"</h3>
    <shortcuts.Sheet class="keys" commands={commands.all}/>
    <p class="hint">
      "On a peg, the arrows move it. On a refitted chord, ← and → show the others' names. On the "
      "Refit roll, ← and → pick a note, and ↑ and ↓ nudge it. On the Write roll, ← and → pick a "
      "note, ↑ and ↓ change its pitch, and Shift with ← or → changes its length."
    </p>
    <footer><button on.click={commands.show_help(false)}>"Close"</button></footer>
  </dialog.Dialog>
}
