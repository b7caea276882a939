import icons { Icon }
import widgets/tooltips
import ./sound/speaker { Speaker }
import ./sound/synth { Synth }
import ./state/studio
import ./views/method_picker { MethodPicker }
import ./views/peg_ring { PegRing }
import ./views/scale_picker { ScalePicker }
import ./views/score { Score }
import ./views/tint { hue_of }
import ./views/transport { OriginalButton, PlayButton, TempoSlider }
import ./views/tune_menu { TuneMenu }
import ./views/verse_list { VerseList }

with Speaker = Synth {}

view Page() {
  <div class="page tinted" style.--hue={hue_of(studio.key.ring)}>
    <header>
      <hgroup>
        <h1>"Same Tune, " <em>"Different Scale"</em></h1>
        <p>"Press Play, then move the pegs. The melody and chords refit as they go."</p>
      </hgroup>
      <button
        class="ghost icon"
        aria-label="Undo"
        data-tip="Undo"
        disabled={not studio.can_undo}
        on.click={studio.step_back()}
      >
        <Icon name={icons.undo_2}/>
      </button>
      <button
        class="ghost icon"
        aria-label="Redo"
        data-tip="Redo"
        disabled={not studio.can_redo}
        on.click={studio.step_forward()}
      >
        <Icon name={icons.redo_2}/>
      </button>
    </header>
    <main>
      <section class="panel scale" aria-label="Scale">
        <PegRing/>
        <p class="hint">"Drag a peg, or press a place to add or remove one."</p>
        <ScalePicker/>
      </section>
      <section class="panel song" aria-label="Song">
        <div class="toolbar">
          <PlayButton/>
          <div class="title"><TuneMenu/></div>
          <TempoSlider/>
          <OriginalButton/>
        </div>
        <Score/>
        <MethodPicker/>
      </section>
      <VerseList/>
    </main>
    <tooltips.Tooltips/>
  </div>
}
