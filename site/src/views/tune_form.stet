// The tune's title and key, and its melody and chords as text.
import ../music/key { Key, plain_name }
import ../music/key_guess { better_key }
import ../music/ring { Place, octave }
import ../music/scales { Scale, scale_of, title_of }
import ../music/song { Meter, Tune }
import ../music/typed { Line, gives_other_chords }
import ../state/commands
import ../state/field_history { field_history }
import ../state/song_history { Burst }
import ../state/studio

pub view TuneForm() {
  live is_behind_dialog = studio.is_trying_out or commands.shows_help

  // A browser has one undo for all of a page's fields, which reaches even those behind a dialog.
  <section
    class="panel form"
    aria-label="The tune"
    on.beforeinput={if @is_behind_dialog { event.prevent_default() }}
  >
    <TitleField/>
    <div class="choices">
      <KeyFields chosen={studio.tune.key} on.choose={studio.change(song => song.tune.key = value)}/>
      <MeterField/>
    </div>
    <MeterAdvice/>
    <NotationField field={:melody}/>
    <NotationField field={:chords}/>
    <KeyAdvice/>
  </section>
}

view TitleField() {
  live history = field_history(
    "title",
    studio.tune.title,
    on.type: studio.change_bit_by_bit(:title, song => song.tune.title = copy value.text),
  )

  <label>
    "Title"
    <input
      id="title"
      value={studio.tune.title}
      on.input={@history.take_input(event, value)}
      on.keydown={@history.press(event)}
      on.blur={@history.leave()}
    />
  </label>
}

pub view KeyFields(chosen: Key, on.choose: Key) {
  <label>
    "Home note"
    <select
      value={Int(chosen.home)}
      on.change={if Place.of(value) is some(home) { on.choose(Key { ..chosen, home }) }}
    >
      for home in 0..octave { <option value={home}>{plain_name(home)}</option> }
    </select>
  </label>
  <label>
    "Written in"
    <select
      value={scale_of(chosen.ring) else Scale.major}
      on.change={on.choose(Key { ..chosen, ring: value.ring })}
    >
      for scale in Scale.all { <option value={scale.name}>{scale.title}</option> }
    </select>
  </label>
}

view MeterField() {
  <label>
    "Beats a bar"
    <select
      value={Int(studio.tune.beats_per_bar)}
      on.change={if Meter.of(value) is some(beats) { set_meter(beats) }}
    >
      for beats in 2..=6 { <option value={beats}>{beats}</option> }
    </select>
  </label>
}

// Text that the Chords field showed before a change of meter, and the tune just after that change.
data Offer { text: Text, tune: Tune }

var offer: Offer? = none

// The chords keep their beats, though they may have been typed with the new meter in mind.
fn set_meter(beats: Meter) {
  text = text_of(:chords)
  studio.change(song => song.tune.beats_per_bar = beats)
  if gives_other_chords(text, studio.tune) { @offer = Offer { text, tune: studio.tune } }
}

task withdraw_offer {
  restart on studio.saved_song.tune

  if @offer?.tune != studio.saved_song.tune { @offer = none }
}

const longest_quote = 40

view MeterAdvice() {
  <div class="offer" role="status">
    if @offer is some(offer) {
      beats = offer.tune.beats_per_bar
      quote = offer.text.first_bytes(longest_quote).trim()
      <p>
        "The chords kept their beats, but “{quote}"
        if offer.text.size > longest_quote { "…" }
        "” means something else with {beats} beats a bar."
      </p>
      <button class="small" on.click={take_text(:chords, offer.text)}>
        "Read them again in {beats}"
      </button>
    }
  </div>
}

view KeyAdvice() {
  live key = studio.tune.key
  live extras = studio.original.ring.places().filter(place => not @key.ring.has(place))

  if not @extras.is_empty() {
    <p class="hint advice">
      "The tune also uses {@extras.map(place => @key.name(@key.home + place)).join(", ")}, "
      "so its ring has {@extras.size.with_noun("more peg", "more pegs")}."
    </p>
  }
  if better_key(studio.tune) is some(better) {
    <p>
      <button class="small" on.click={studio.change(song => song.tune.key = better)}>
        "Is it in {plain_name(better.home)} {title_of(better.ring).lower_ascii()}? Use that key"
      </button>
    </p>
  }
}

table Field | line: Line | title: Str | example: Str                  | help: Str {
  melody    | :melody    | "Melody"   | "C4 D E:2 | G:1/2 F#:1/2 G:3" | "A note lasts a beat, or write E4:2, E4:1/2 or E4:1/3. With no octave, it takes the nearest. A dash is a rest."
  chords    | :chords    | "Chords"   | "C | Am:2 G7:2"               | "A chord lasts a bar, or write G7:2 for two beats."
}

// What was last typed, which is shown as it was spelled until the line is changed some other way.
// `written` is how the page would have written the line just then.
data Spelling { text: Text, written: Text }

var spellings = Map<Line, Spelling>()

fn take_typing(line: Line, text: Str, earlier: Tune? = none) {
  burst = if line == :melody { Burst.melody } else { :chords }
  studio.change_bit_by_bit(burst, song => {
    if earlier is some(tune) { line.put_back(tune, edit song.tune) }
    line.type_in(text, edit song.tune)
  })

  @spellings[line] = Spelling { text, written: line.write(studio.tune) }
}

// As if it had been typed, but as a step of its own.
fn take_text(line: Line, text: Text) {
  take_typing(line, text)
  song_history.end_burst()
}

fn text_of(line: Line) -> Text {
  if line.unread(studio.tune) is some(text) { return text }
  written = line.write(studio.tune)
  last = @spellings.get(line) else return written
  if last.written == written and line.is_spelled_by(last.text, studio.tune) {
    last.text
  } else {
    written
  }
}

view NotationField(field: Field) {
  live mistake = field.line.mistake(studio.tune)
  live shown = text_of(field.line)
  live history = field_history(
    field.name,
    @shown,
    on.type: take_typing(field.line, value.text, earlier: value.earlier),
  )

  <label>
    {field.title}
    <textarea
      id={field.name}
      aria-label={field.title}
      aria-describedby="help-{field.name}"
      aria-invalid={@mistake is not none}
      placeholder={field.example}
      spellcheck="false"
      autocapitalize="off"
      value={@shown}
      on.input={@history.take_input(event, value)}
      on.keydown={@history.press(event)}
      on.blur={@history.leave()}
    ></textarea>
    <small id="help-{field.name}" class.danger={@mistake is not none} aria-live="polite">
      {@mistake?.message() else field.help}
    </small>
  </label>

  // Text that was saved when triplets were a mistake isn't played until it's asked for.
  if @mistake is none and field.line.unread(studio.tune) is some(text) {
    <p>
      <button class="small" on.click={take_typing(field.line, text)}>
        "This is no longer a mistake. Use it"
      </button>
    </p>
  }
}
