import icons { Icon }
import uploads
import widgets/tabs
import widgets/toasts
import widgets/tooltips
import ./sound/band
import ./sound/speaker { Speaker }
import ./sound/synth { Synth }
import ./state/commands
import ./state/edits
import ./state/fields
import ./state/opening
import ./state/player
import ./state/song_history
import ./state/studio { Mode }
import ./state/switching
import ./views/editor { Editor }
import ./views/help { Help }
import ./views/method_picker { MethodPicker }
import ./views/notice_toasts { NoticeToasts }
import ./views/open_dialog { FileField, OpenDialog }
import ./views/peg_ring { PegRing }
import ./views/roll
import ./views/scale_picker { ScalePicker }
import ./views/score { Score }
import ./views/share_menu { ShareMenu }
import ./views/tint { hue_of }
import ./views/transport { OriginalButton, PlayButton, TempoSlider }
import ./views/tune_form { TuneForm }
import ./views/tune_menu { NewTuneButton, TuneMenu }
import ./views/verse_list { VerseList }

with Speaker = Synth {}

// Apart from a note that's being tried out, the speaker gets only the tones of an arrangement.
claim never uses Speaker.play except [band.strike, player.audition]
claim never uses band.strike except [player.play_tick]

// A note that's sounding finishes, unless someone pauses, moves the playhead or opens another tune.
claim never uses Speaker.hush except [player.toggle, player.jump_to]
claim never uses player.toggle except [PlayButton, commands.carry_out, opening.pause]

claim never uses player.jump_to except [
  roll.go_to_bar,
  switching.switch_tune,
  commands.carry_out,
  opening.move_playhead,
]

// The menu, links, files and Delete all change tune one way, so each tune begins from its start.
claim never uses edits.change_library except [
  switching.switch_tune,
  edits.open_verses,
  edits.forget_earlier_verses,
]

// Apart from those, only edits, Undo and Redo are saved, and each of them claims that it isn't
// while a file is being tried out.
claim never uses studio.save except [
  edits.change_library,
  edits.change,
  edits.change_bit_by_bit,
  edits.step,
  fields.change_line,
]

// Nudges are dropped from what's saved only as it's saved, and once as the page opens.
claim never uses studio.drop_unplayed_nudges except [studio.save, studio.check_saved_nudges]

view Page() {
  live ring = if studio.mode == :write { studio.original.ring } else { studio.key.ring }

  <div class="page tinted" style.--hue={hue_of(@ring)} on.keydown={commands.press(event)}>
    <uploads.DropZone class="zone" on.files={if value.first() is some(file) { opening.open(file) }}>
      <Header/>
      // Text that's copied from a document may come with a picture, which the zone would take.
      <main on.paste={event.stop_propagation()}>
        <tabs.Panel id="modes" class="panels">
          match studio.mode {
            :refit => <Refitting/>
            :write => <Writing/>
          }
        </tabs.Panel>
      </main>
      if commands.shows_help { <Help/> }
      if opening.opened is some(opened) { <OpenDialog sheet={opened.sheet}/> }
    </uploads.DropZone>
    <FileField/>
    <tooltips.Tooltips/>
    <NoticeToasts/>
    <toasts.ToastList/>
  </div>
}

view Header() {
  <header>
    <hgroup>
      <h1>"Same Tune, " <em>"Different Scale"</em></h1>
      <p>{studio.mode.invitation}</p>
    </hgroup>
    <tabs.Tabs
      id="modes"
      class="modes"
      aria-label="Mode"
      items={Mode.all}
      selected={studio.mode}
      on.select={studio.set_mode(value)}
    >
      view label(mode) { {mode.title} }
    </tabs.Tabs>
    <div class="tools">
      <Tool label="Undo" disabled={not song_history.can_undo} on.click={edits.step(:undo)}>
        <Icon name={icons.undo_2}/>
      </Tool>
      <Tool label="Redo" disabled={not song_history.can_redo} on.click={edits.step(:redo)}>
        <Icon name={icons.redo_2}/>
      </Tool>
      <ShareMenu/>
      <Tool label="How it works" on.click={commands.show_help(true)}>
        <Icon name={icons.circle_question_mark}/>
      </Tool>
    </div>
  </header>
}

view Tool(label: Str, children: view(), ...button) {
  <button class="ghost icon" aria-label={label} data-tip={label} ...>children()</button>
}

view Refitting() {
  <section class="panel scale" aria-label="Scale">
    <PegRing/>
    <p class="hint">"Drag a peg, or press a place to add or remove one."</p>
    <ScalePicker/>
  </section>
  <section class="panel song" aria-label="Song">
    <Toolbar><OriginalButton/></Toolbar>
    <Score/>
    <MethodPicker/>
  </section>
  <VerseList/>
}

view Writing() {
  <TuneForm/>
  <section class="panel song" aria-label="Song">
    <Toolbar><NewTuneButton/></Toolbar>
    <Editor/>
  </section>
}

view Toolbar(children: view()) {
  <div class="toolbar">
    <PlayButton/>
    <div class="title"><TuneMenu/></div>
    <TempoSlider/>
    children()
  </div>
}
