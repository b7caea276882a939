// The song's verses, in the order that they're played, each with its ring.
import icons { Icon }
import extra/sortable { Sortable }
import widgets/menus
import ../music/scales { Scale, title_of }
import ../music/song { Verse, max_verses }
import ../state/edits
import ../state/player
import ../state/studio
import ./scale_picker { SmallRing }
import ./tint { hue_of }

pub view VerseList() {
  <section class="panel verses" aria-label="Verses">
    <header>
      <h2>"Verses"</h2>
      <p class="hint">"Each has its own ring. Drag them to change the order."</p>
      if not studio.earlier_verses.is_empty() { <EarlierVerses/> }
      <button
        class="small toggle"
        aria-pressed={player.repeats_verse}
        on.click={player.toggle_repeat()}
      >
        <Icon name={icons.repeat_1}/>
        "Stay on this verse"
      </button>
      <button class="small" disabled={studio.song.verses.size == max_verses} on.click={add_verse()}>
        <Icon name={icons.plus}/>
        "Add a verse"
      </button>
    </header>
    <Sortable
      class="cards"
      items={studio.song.verses}
      id={verse => verse.id}
      name={verse => "the {name_of(verse)} verse"}
      label="Verses"
      flow={:across}
      on.move={reorder(value)}
    >
      view row(verse) {
        if studio.song.position_of(verse.id) is some(position) {
          <Card id={verse.id} position={position}/>
        }
      }
    </Sortable>
  </section>
}

fn name_of(verse: Verse) -> Text { verse.ring.map(ring => title_of(ring)) else "As written" }

fn label_of(verse: Verse) -> Text {
  if verse.nudges.is_empty() { name_of(verse) } else { "{name_of(verse)} (nudged)" }
}

// The verses that links have replaced. Those that are chosen change places with the song's.
view EarlierVerses() {
  <menus.Menu class="small">
    view label() { <Icon name={icons.history}/>"Earlier verses" }
    for i, verses in studio.earlier_verses key i {
      <menus.MenuItem on.click={edits.open_verses(verses)}>
        <span class="names">{verses.map(label_of).join(", ")}</span>
      </menus.MenuItem>
    }
    <hr/>
    <menus.MenuItem on.click={edits.forget_earlier_verses()}>
      <Icon name={icons.trash_2}/>"Forget these"
    </menus.MenuItem>
  </menus.Menu>
}

view Card(id: u8, position: Int) {
  live ring = studio.rings[position]
  live flattened =
    studio.arrangement.melody.flattened(position, is_repeated: player.repeats_verse).size
  live is_shown = position == studio.verse

  <div class="verse tinted" class.shown={@is_shown} style.--hue={hue_of(@ring)}>
    <button
      class="plain show"
      aria-label="Verse {position + 1}"
      aria-pressed={@is_shown}
      on.click={studio.show_verse(id)}
    >
      <SmallRing ring={@ring}/>
      <span>
        <small>"Verse {position + 1}"</small>
        <b>{studio.title_for(@ring)}</b>
        if @flattened > 0 { <small class="flats">"{@flattened} flattened"</small> }
      </span>
    </button>
    if studio.song.verses.size > 1 {
      <button
        class="plain remove"
        aria-label="Remove verse {position + 1}"
        on.click={edits.remove_verse(id)}
      >
        <Icon name={icons.x}/>
      </button>
    }
    if @is_shown {
      <i class="progress" style.width="{100 * player.drawn_tick / studio.tune.ticks()}%"></i>
    }
  </div>
}

// A new verse starts in a scale that the song hasn't tried yet.
fn add_verse() {
  suggestions = [
    Scale.minor,
    :blues,
    :phrygian,
    :major_pentatonic,
    :whole_tone,
    :dorian,
    :lydian,
    :bugle,
  ]
  edits.add_verse(
    suggestions.map(scale => scale.ring).first_where(ring => not studio.rings.has(ring))
  )
}

fn reorder(move: sortable.Move<u8>) {
  var verses: List<Verse> = studio.song.verses
  move.apply(edit verses, verse => verse.id)
  edits.change(song => song.verses = verses)
}
