// The tune's title and key, and its melody and chords as text.
import ../music/key { Key, plain_name }
import ../music/key_guess { better_key }
import ../music/ring { Place, octave }
import ../music/scales { Scale, scale_of, title_of }
import ../music/song { Meter }
import ../music/typed { Line }
import ../state/commands
import ../state/edits
import ../state/field_history { field_history }
import ../state/fields
import ../state/studio

pub view TuneForm() {
  live is_behind_dialog = studio.is_trying_out or commands.shows_help

  // A browser has one undo for all of a page's fields, which reaches even those behind a dialog.
  <section
    class="panel form"
    aria-label="The tune"
    on.beforeinput={if @is_behind_dialog { event.prevent_default() }}
  >
    <TitleField/>
    <div class="choices">
      <KeyFields chosen={studio.tune.key} on.choose={edits.change(song => song.tune.key = value)}/>
      <MeterField/>
    </div>
    <MeterAdvice/>
    <NotationField line={:melody}/>
    <NotationField line={:chords}/>
    <KeyAdvice/>
  </section>
}

view TitleField() {
  live history = field_history(
    "title",
    studio.tune.title,
    on.type: edits.change_bit_by_bit(:title, song => song.tune.title = copy value.text),
  )

  <label>
    "Title"
    <input
      id="title"
      value={studio.tune.title}
      on.input={@history.take_input(event, value)}
      on.keydown={@history.press(event)}
      on.blur={@history.leave()}
    />
  </label>
}

pub view KeyFields(chosen: Key, on.choose: Key) {
  <label>
    "Home note"
    <select
      value={Int(chosen.home)}
      on.change={if Place.of(value) is some(home) { on.choose(Key { ..chosen, home }) }}
    >
      for home in 0..octave { <option value={home}>{plain_name(home)}</option> }
    </select>
  </label>
  <label>
    "Written in"
    <select
      value={scale_of(chosen.ring) else Scale.major}
      on.change={on.choose(Key { ..chosen, ring: value.ring })}
    >
      for scale in Scale.all { <option value={scale.name}>{scale.title}</option> }
    </select>
  </label>
}

view MeterField() {
  <label>
    "Beats a bar"
    <select
      value={Int(studio.tune.beats_per_bar)}
      on.change={if Meter.of(value) is some(beats) { fields.set_meter(beats) }}
    >
      for beats in 2..=6 { <option value={beats}>{beats}</option> }
    </select>
  </label>
}

const longest_quote = 40

view MeterAdvice() {
  <div class="offer" role="status">
    if fields.offer is some(offer) {
      beats = offer.tune.beats_per_bar
      quote = offer.text.first_bytes(longest_quote).trim()
      <p>
        "The chords kept their beats, but “{quote}"
        if offer.text.size > longest_quote { "…" }
        "” means something else with {beats} beats a bar."
      </p>
      <button class="small" on.click={fields.accept_offer()}>"Read them again in {beats}"</button>
    }
  </div>
}

view KeyAdvice() {
  live key = studio.tune.key
  live extras = studio.original.ring.places().filter(place => not @key.ring.has(place))

  if not @extras.is_empty() {
    <p class="hint advice">
      "The tune also uses {@extras.map(place => @key.name(@key.home + place)).join(", ")}, "
      "so its ring has {@extras.size.with_noun("more peg", "more pegs")}."
    </p>
  }
  if better_key(studio.tune) is some(better) {
    <p>
      <button class="small" on.click={edits.change(song => song.tune.key = better)}>
        "Is it in {plain_name(better.home)} {title_of(better.ring).lower_ascii()}? Use that key"
      </button>
    </p>
  }
}

view NotationField(line: Line) {
  live mistake = line.mistake(studio.tune)
  live shown = fields.text_of(line)
  live history = field_history(
    line.name,
    @shown,
    on.type: fields.take_typing(line, value.text, earlier: value.earlier),
  )

  <label>
    {line.title}
    <textarea
      id={line.name}
      aria-label={line.title}
      aria-describedby="help-{line.name}"
      aria-invalid={@mistake is not none}
      placeholder={line.example}
      spellcheck="false"
      autocapitalize="off"
      value={@shown}
      on.input={@history.take_input(event, value)}
      on.keydown={@history.press(event)}
      on.blur={@history.leave()}
    ></textarea>
    <small id="help-{line.name}" class.danger={@mistake is not none} aria-live="polite">
      {@mistake?.message() else line.help}
    </small>
  </label>

  // Text that was saved when triplets were a mistake isn't played until it's asked for.
  if @mistake is none and line.unread(studio.tune) is some(text) {
    <p>
      <button class="small" on.click={fields.take_typing(line, text)}>
        "This is no longer a mistake. Use it"
      </button>
    </p>
  }
}
