import widgets/tooltips
import ./sound/speaker { Speaker }
import ./sound/synth { Synth }
import ./state/studio
import ./views/method_picker { MethodPicker }
import ./views/peg_ring { PegRing }
import ./views/scale_picker { ScalePicker }
import ./views/score { Score }
import ./views/tint { hue_of }
import ./views/transport { OriginalButton, PlayButton, TempoSlider }
import ./views/verse_list { VerseList }

with Speaker = Synth {}

view Page() {
  <div class="page tinted" style.--hue={hue_of(studio.key.ring)}>
    <header>
      <hgroup>
        <h1>"Same Tune, " <em>"Different Scale"</em></h1>
        <p>"Press Play, then move the pegs. The melody and chords refit as they go."</p>
      </hgroup>
    </header>
    <main>
      <section class="panel scale" aria-label="Scale">
        <PegRing/>
        <p class="hint">"Drag a peg, or press a place to add or remove one."</p>
        <ScalePicker/>
      </section>
      <section class="panel song" aria-label="Song">
        <div class="toolbar">
          <PlayButton/>
          <h2>{studio.tune.title}</h2>
          <TempoSlider/>
          <OriginalButton/>
        </div>
        <Score/>
        <MethodPicker/>
      </section>
      <VerseList/>
    </main>
    <tooltips.Tooltips/>
  </div>
}
