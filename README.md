# Same Tune, Different Scale

This page lets you hear a tune in another scale. You rearrange the notes of a scale while the song plays, and the page refits its melody and chords, even when the new scale has fewer notes. It makes its own sound, and has no server.

To start it, run this in the project's folder, and open http://127.0.0.1:8080.

    stet run --watch

It's written in Stet, whose pages are experimental, and it has only been tried in Chromium.

## An example

Follow these steps on a first visit.

1. Press the tune's title, *Happy Birthday*, and choose *Write a new tune*.
2. Type `C4 E F A | G E C:2` in *Melody*, and `C | G7:2 C:2` in *Chords*.
3. Go to *Refit*. Verse 1 is in Hirajoshi, a scale of five notes, and the roll shows C E♭ G A♭ G E♭ C. The dashed ghosts are the notes that you typed.
4. Choose *Blues*. The roll shows C E♭ F B♭ G E♭ C.
5. Press the F on the roll, and then *Nudge up*. It becomes G♭, and gets a ◆.
6. Choose *As written*. The roll shows C E F A G E C, just as you typed it.

Now press *Play*, and drag the pegs round the ring while the verses play in turn. *Share* gives a link or a MIDI file, and `?` lists the keys.

## What's proved, and what's only tested

### The eight rules

These rules are proved for every song and ring, of the melody and of each of the four voices of the chords. [rules.stet](site/src/music/rules.stet) states them under the same numbers, and `arrange`, in [arrangement.stet](site/src/music/arrangement.stet), is proved to keep them. They hold for nudged notes because every nudge is checked against them whenever the song is arranged, and is left out if it fails.

1. Every refitted note is in its verse's scale.
2. The home note stays home, in its own octave.
3. Every note keeps its start and its length, and none is added or dropped.
4. A rising step never becomes a falling one, nor a falling step a rising one. That includes the step from the end of any verse to the start of any verse, so it holds when the song loops. Within a verse, a repeated note stays repeated.
5. A verse in the original scale has exactly the original notes.
6. No note moves by an octave or more.
7. A written fifth stays as written, on every ring that has a peg seven places above home.
8. The tune's third, which is the third of its *Written in* scale, stays as written on every ring that has its peg. On a ring with only the other third, it takes that one.

Rules 7 and 8 have two exceptions, and both are proved to go no further than the next peg.

- With *Bend*, the refit or a nudge may step a melody note one peg aside.
- In a song of several verses, a minor third that would be raised may take the next peg down instead, to keep rule 4 between verses. That happens only if the third is the lower of its line's first and last notes, and some verse, fitted alone, brings the higher one down to that third or below it. "Fitted alone" means as if the song had no other verse and didn't loop.

### What else is proved

Each entry says what's proved, and then where the proof stops.

- **The refit.** A note always has somewhere to go. If the verses keep rule 4 when each is fitted alone, no note is held back. Before they're refitted, the four voices are just the written chords: each chord's own notes, with its root in the bass, struck where it starts and at each bar line, and held until it ends.

  It's only tested that the refit is a good one, since the rules would allow a dull one. That covers how the other pegs are paired by role, that looking ahead flattens the fewest steps, and that *Bend* moves a note only to save a step.
- **The speaker.** On any tick of any verse, each note that's due gets one tone, with its pitch and its length in ticks, and nothing else does. The chords' upper voices are due on every beat. So rules 1, 2, 3 and 5 hold of the tones. A verse's length is whole bars, up to the last that has a note, a chord or a closing rest, or else one bar.

  It's only tested that the player goes by that length, how long a tick is, that the ticks come in turn and on time, and which verse comes next. Rule 4 rests on those, for what's heard.
- **The audio clock.** Say that it keeps pace with the page's, jumps by no more than the buffer that the browser reports, and starts within a quarter of a second. Then every tone's time is shifted by the same amount, and none is made late, whatever the buffer.

  It's only tested that a browser's clock is like that, that the synthesizer uses that shift, and that it follows a clock that drifts or stops.
- **A change while it plays.** A tick's tones come from the arrangement as it is when they're sent, and from the verse that's shown then, or that the page is about to turn to, unless the tune is being played as written. Nothing else is sounded while it plays. Only Pause, moving the playhead or opening another tune can cut a tone short.

  It's only tested that tones are sent just 190 ms ahead, that the page turns as a verse is heard, and that each control makes the right change.
- **The roll.** The notes that are listed for brackets are just those whose step has gone flat. The count of moved notes is right, and a frame has a row for each note that it's given.

  Which verse leads into the shown one is only tested, and so are the ghosts and all that's drawn from those lists.
- **Playing nudges.** Each note is where the refit put it, or where its own verse nudged it, so a song with no nudges is just its refit. If no nudge is listed as dropped, they're all played. The speaker's tones come from those notes.

  It's only tested that a nudge is dropped only when it has to be, that the page says so, that nudges leave the chords alone, that they're marked with a ◆, and that the roll, the link and the MIDI file have the nudged notes.
- **Making a nudge.** It edits only its own verse's nudges, and a refused one edits nothing.

  It's only tested that it goes to the next peg, which notes go with it, that it's refused only when it has to be, and that it never makes another verse drop a nudge.
- **Clearing nudges.** The rule for clearing leaves none after a change of melody, key, way of fitting or tune. A new ring clears only its own verse's, though another verse may then [have to drop one](#losing-a-nudge). The rule for typing gives them all back once the melody, the key and the way of fitting are as they were, and none while the notes differ.

  It's only tested that the page applies those rules to every edit and remembers the right nudges, what counts as another tune, what the page says, and that a link to the same tune keeps your nudges under *Earlier verses*.
- **Editing.** A melody's notes never overlap, and there are at most 960. A chord goes on just its beats, and a ring to just its verse. Putting, moving or removing a note or a chord keeps its line's closing rest. Opening a tune or a link keeps your own tune in the menu, and a link keeps your verses' rings too, unless they're the four that the page starts with.

  Telling your own tunes from the songbook's is only tested, and so is reading a closing rest from the text.
- **Downloading a MIDI file.** A track's events are a start and an end for each note of each verse of its parts, and no others. They're in order of time, with ends before starts. Voices that meet on a pitch play it once.

  It's only tested that the tracks are given the right parts and verse length, that they last to the end of the last verse, and that the file's bytes are right.
- **Opening a MIDI file.** A time on a twelfth stays, and any other goes to the nearest quarter or third. A part whose notes then don't overlap, lie in the chosen bars and are within the limits is accepted, and comes in note for note. [Step 2](#the-melody) never makes up a note or lengthens one. A move by octaves is the shortest that fits. The tune lasts just the chosen bars, and counts as your own. The code that reads a file, and the code that closes its dialog, save nothing. While a file's tune is shown in place of yours, no edit, Undo or Redo is saved.

  The reading of the file's bytes, the meter, the tempo, the pickup, which notes are left out, the chords, the suggestions and the counts are only tested. It's also only tested that the melody is given that rounding and that move by octaves, that a file's tune is shown for as long as its dialog is open, that no key there opens or deletes a tune or changes a field behind it, and that confirming opens the tune that's shown.

The proofs about the speaker and about changes rest on Stet's experimental model of a page. A proof says nothing of a call that panics, so tests arrange generated songs, and the fullest one, to look for that. The limits on a saved or linked song are checked as it's read.

### What else is only tested

Any rule below that isn't called proved above is only tested. That includes the synthesizer's sound, the steadiness of the beat, links, old saves, typing and undoing it, the offer after a new meter, drawing, dragging, scrolling, Undo and saving. The last section describes [the tests](#the-tests).

## The rules in detail

### Scales and verses

- **The pegs are the scale.** Drag a peg, press a place to add or remove one, or pick a named scale. A song can have eight verses, each with its own ring.
- **Lines from the inner ring show where each old note goes.** The third and the fifth come first, and the other notes keep their order and fit around them by role. Dotted lines mean that a note has to share a peg, which can happen while a peg elsewhere goes unused.
- **There are three ways to fit crowded notes.** *Look ahead* gives each note that has no peg whichever neighbor flattens the fewest steps. It stops at the end of a verse, so the step into the next may go flat. *Nearest peg* doesn't look ahead, and *Bend* lets other notes step aside too. Chords take the nearest pegs whichever you choose, unless direction between verses holds a voice back.
- **A bracket on the roll marks a rise or a fall that has gone flat.** One on the first note is for the step from the verse before it in the list, or from its own last note with *Stay on this verse*.
- **The original scale is the tune's key, with a peg for each other note that its melody or chords use.** That's the choice called *As written*. Greensleeves has nine pegs, so plain *Minor* does change it, and *Major* plays F for the F♯ of a tune that's written in C major. Choosing a ring with just those pegs means *As written*, so that verse follows the next tune into its scale.
- **Direction comes before role,** for chords too. If one verse would lead into another the wrong way, notes are held back from crossing the lower of the tune's first and last notes, even if that takes them off their pegs. A minor third is still raised, if every verse leaves room for that.

### Playing

- **A change is heard from the first note that's over 190 ms away.** A note that's already sounding finishes, and the one step across the moment of a change may turn round.
- **The first Play waits for the browser to open its sound,** so that the first note isn't late. That takes a few tenths of a second.
- **The playhead and the shown verse move with the sound.** Which verse comes next is settled 190 ms before it starts. A peg that's picked up after that turns the page at once, and *Stay on this verse* then stays on the new one. The playhead is behind for as long as a new ring or a nudge takes to draw, which is up to 0.16 s on four idle cores.
- **The rhythm that's heard is the one that's written, and changing the scale never moves the beat.** If the page is ever busy for over 190 ms, it leaves out the notes that it has missed, and at most a quarter of a beat's come late. Only after five seconds, as when a laptop has slept, does it go on from where it stopped.
- **A slow machine may hold up a note.** On four idle cores, the fullest song, of 960 notes at the fastest tempo, has about 100 ms to spare, and it has none with every note nudged. On a machine that's short of CPU, the beat can slip by 30 to 120 ms.
- **A large output buffer delays the sound, and doesn't move the beat.** That's been tried up to 171 ms, but never on a real device. The playhead is then ahead of the sound, by the output's own delay and up to one buffer more.
- **The sound doesn't hurry to catch up** if a device is slow to start, drops out or has a slow clock, so the playhead can gain a further quarter of a second, until you next pause. The beat may slip at first if the device takes longer than that to start, or has a larger buffer than the browser reports.

### Writing a tune

- **You can draw a tune, or type it,** as in `C4 D E:2 G:1/3` and `C Am:2 G7:2`. It can have 240 beats and 960 melody notes, from C3 to C7. Notes start and end on twelfths of a beat, and chords on whole beats.
- **On the roll, a triplet is moved and stretched by thirds of a beat,** and so is a note on whole beats while ⅓ or ⅔ is chosen. The roll scrolls to any note that the arrow keys select or change.
- **Text with a mistake isn't played or shared,** but it's saved with its tune until you mend it, or change that line on the roll.
- **A field remembers how you last spelled it,** so another tune with just the same notes or chords is shown in that spelling. Nothing of that is saved.
- **Rests at the end count.** A tune lasts to the end of the last bar that has a note, a chord or a rest that was typed in either field, so `C4 D E F | -:4` has two bars. Editing on the roll never ends a tune before a typed closing rest, even one that a note has covered. Typing that line without the rest does, though typing that only respells what the field shows changes nothing. A rest with a note or a chord after it in its line is only a gap, so deleting what follows it on the roll shortens the tune.
- **Chords keep their beats when the meter changes.** If the text that the Chords field showed means something else in the new meter, the page says so, and has a button that reads that text again, as one step of Undo. There's no offer for text that has a mistake, would pass 240 beats or has only rests. Any later change to the tune ends it, even one of tempo. After a second change of meter, it's for the text that was shown just before that one.

### Undoing typing

What you type in one tune never changes another, and undoing and redoing in a field only ever gives text that the field has had in this tune.

- **In Title, Melody and Chords, Ctrl+Z takes back typing,** and Ctrl+Shift+Z or Ctrl+Y redoes it. The field keeps the focus.
- **Each field has its own steps,** so the keys never take back another field's typing. A run of typing or of deleting in one place is a step, and so is a paste.
- **A field's steps end when the page rewrites it,** as Undo, an edit on the roll or a new meter may. Further presses do nothing, except that Ctrl+Z can [bring back nudges](#losing-a-nudge). The Undo and Redo buttons still reach the older changes.
- **Every field's steps end when another tune is opened, or you visit *Refit*.** Choosing any tune from the menu counts, even the one that's open, and so do Delete, and an Undo or Redo that changes tune. Another tab ends them too, if it may have opened a tune. An edit there to a tune that's empty or from the songbook can't be told from that, unless it's of the tempo.
- **Going back to text with a mistake also brings back the notes or chords that were played then,** and so their nudges.
- **Undo and Redo in the browser's own menus go through the same steps.** But the browser decides when to offer them, and for which field, so they may move the focus, and Redo there may not be offered after Ctrl+Z.

### Nudging a note

A nudge moves a note to the next peg, in the shown verse alone. Press on or near the note, or pick it with ← and →, and then use the buttons under the roll, or ↑ and ↓. The keys work while the roll or those buttons have the focus. A nudged note has a ◆, and is the same on the roll, in the speaker, from the link and in the MIDI file.

The selected note stays selected from verse to verse. While the song plays, a nudge goes to whichever verse is shown then. While it's paused, the note is sounded.

The page refuses a nudge, and says why, if it would:

- move a written home note (rule 2);
- turn round the step to or from another verse, which a nudge never changes (rule 4);
- change a verse that's *As written* (rule 5);
- take a note an octave from where it's written (rule 6);
- take the tune's third or fifth off its peg, or with *Bend*, more than one peg off it (rules 7 and 8).

So *Bend* is the way to move the third or the fifth, and without it most of a tune's notes may not move. In Hirajoshi or Blues, that's 16 of the opening song's 25. Choose it first, since it clears the nudges made so far.

Other notes move only to keep rule 4. A repeated note can't be nudged alone: its repeats go with it, and so does a neighbor on the same peg, if the step between them would turn round. A verse's last and first notes are neighbors too. They all go to the same peg, and are marked. If one of them can't move, none does.

### Losing a nudge

Nudges are lost only by a real change, and undoing that change brings them back.

- **Changing a verse's ring clears its nudges.** Changing the melody, the key or the way of fitting clears them all, and so does opening another tune. The open tune isn't another tune, even at another tempo.
- **A closing rest is part of the melody,** so changing it clears the nudges. Text with a mistake doesn't, and nor does typing that leaves the notes, the rests that the field shows and the tune's length as they were.
- **The page says when nudges are cleared.** The message goes once they're back, and mentions Undo only while one Undo would do it. So does the one for opening a file or a link.
- **A nudge keeps its pitch through other changes,** though the chords or another verse can change the refit around it. If the refit comes to agree with it, it's kept, but has no mark meanwhile.
- **A nudge that would then break a rule is dropped,** with any nudges that relied on it, and the page says why. Trying a scale in another verse can do that, and so can adding a verse, or clearing another verse's nudges that its first or last note relied on for rule 4. Undo then brings it back, but choosing the old scale again doesn't. The same rule goes for a nudge in a link or a save that was made by hand.
- **Nudges that typing has cleared or dropped come back** if Ctrl+Z in the field, or more typing, brings back their melody, and chords that they fit. The page remembers them until you change a verse, open another tune or reload.
- **In a field with no typing to take back, Ctrl+Z is the page's Undo,** but only when that brings back nudges.

### Saving and sharing

- **The browser saves your song,** and your other tunes stay in the title's menu. Saved data that can't be read gives a fresh start, with no message, and the page doesn't offer the old data.
- **A link brings its own verses,** and yours then wait under *Earlier verses*. They keep their nudges there until a change clears them all, so a link to the same tune, fitted the same way, doesn't cost you yours.
- **Tabs share the song, but not Undo.** A link to another tune that opens in a new tab changes the old tab too, and clears its nudges, with no message there. Only the new tab's Undo brings them back, until that tab is closed or reloaded.
- **Old saves and links sound as they did,** and a song with no nudges sounds as it did before the page had any. Triplets that were saved as a mistake, before the page had them, aren't played until you press the button under their field.

### Opening a MIDI file

Open a file from the title's menu, or drop it on the page. In its dialog you choose its parts, its bars and its key, and can listen before you confirm. The result is a tune of your own, named after the file, with your verses. A melody of one note at a time, on twelfths and within the limits, comes in note for note.

Opening a file, good or bad, never loses or changes a tune of yours, whatever you press in its dialog. Cancel changes nothing, and nor does a file that can't be opened.

- **A file is of format 0 or 1, and 2 MB at most,** which is 2,097,152 bytes. One that large keeps the page busy for one or two seconds. No file from another program has been tried.
- **A part is one channel of one track.** Drums, on channel 10, are ignored.
- **Only notes, meters, tempos and names are read.** Pedals, bends and loudness aren't. A note that's never released lasts to the end of its track, even after All Notes Off. If it's high, it takes the place of the melody under it, and the dialog says only how many notes were left out.
- **The dialog pauses the song,** and plays the file's tune as written. Ctrl+Z there takes back only what was typed in it. Nor does that key reach your tune from the help.
- **The likely melody** is high, has one note at a time and plays for much of the song, or has a name such as "Vocal". Choosing another suggests its bars afresh.
- **The likely key** is major or minor, and follows the other choices until you pick one. It goes by the notes, and not by the file's key signature.

#### Time

- **The tune takes the meter and the tempo that last longest,** or else 4/4 at 120. That's counted in beats, not seconds, added up over the file, and the earlier wins a tie. The tempo is rounded, and brought within 50 to 200.
- **A beat is a quarter note,** an eighth in 3/8 and 5/8, or a dotted quarter in 6/8, 9/8 and 12/8. A meter that isn't then 2 to 6 whole beats is counted in fours.
- **A shorter first bar is a pickup,** even if more bars like it follow, and gets a rest in front.
- **Bars are counted in the tune's meter throughout,** up to the end of the longest track. After a change of meter they may not be the file's own. So a waltz that opens with one silent bar of 4/4 is barred a beat out, and no choice of bars mends that.
- **The tune lasts exactly the chosen bars,** and has the notes that start in them, cut at its end. Editing on the roll doesn't shorten it, since it has a closing rest to the last chosen bar, which its notes may cover.

#### The melody

The melody is found in three steps. The first two look at the whole part, and the third at just the chosen bars.

1. A start or an end that's on a twelfth stays. Any other goes to the nearest quarter or third of a beat, the earlier on a tie. A note lasts a twelfth at least.
2. A note is left out if a higher one in its part starts with it, or sounds at its midpoint. A doubled note counts once, at its longer length. Each kept note ends by the next one's start.
3. If the melody doesn't fit C3 to C7, it all moves by the fewest octaves that make it fit. If no move does, the notes outside are left out.

Thirty-second notes aren't on twelfths, so a run of them loses some, and the rest come in uneven.

The dialog's two counts are of the chosen bars. *Moved* counts the kept notes whose start or end was changed in step 1. Notes that had to end sooner in step 2, and doubled ones, are reported separately.

#### The chords

The chords are guessed from the chosen parts' notes, other than those that are kept as the melody. A beat takes the chord that's held on it, or else the chord that best fits the notes around it.

- A chord is *held* if just its notes sound a sixth of a beat in. So any of the page's chords, held over its root, comes out exactly, unless its bar is taken for a broken chord.
- The notes *around* a beat are its bar's, if one chord has them all, and otherwise its half bar's, in a bar of 2, 4 or 6. A note that laps a quarter of a beat or less into the next beat isn't counted there.
- The *best fit* is the smallest chord that has them all, with its root in the bass if that can be. Failing that, it's the major or minor chord whose notes sound for longest.
- A bar whose notes all belong to one chord, and which doesn't open with a held one, is a *broken chord*. It has that chord from its first note to its end. Otherwise a silent beat has no chord, so with no notes there are none.

The rule has its limits. Passing notes can mislead it. It knows only the page's ten kinds of chord, so C6 becomes Am7, a ninth becomes a triad, and the bass of an inversion is lost. One or two notes are filled out to a whole chord. Broken chords change at most twice a bar, and two that add up to a seventh come out as that. So does a lone bass note and the chord after it, as when A and then C major give Am7, and so does a note that hangs on from the chord before, as when B and then a held D major give Bm7.

## Working on the code

    stet prove                        # proves the claims
    stet test                         # runs the tests, some of them in Chromium
    stet test --scripts               # also runs test/, on the built page
    stet build && node slow/beat.mjs  # times the beat of long songs, in fifteen minutes
    stet release                      # writes the site to site/dist

### The map

| In site/src | What's there |
|-|-|
| [app.stet](site/src/app.stet) | It lays out the page, and has the claims about who may use the speaker and who may save. |
| [music/](site/src/music) | These are the rules, with no vars or views. `rules` states the eight, and `arrangement` refits a whole song, into a `part` for each line. `roles` anchors home, the third and the fifth and pairs the other pegs, `line` refits a verse with advice from `lookahead`, `verses` joins them up, and `nudges` moves single notes. `library` is all that's saved. |
| [opening/](site/src/opening) | These are the rules for a MIDI file. `reader` reads it, `timing` puts it on twelfths, `top_line` finds the melody, `chord_guess` finds the chords, and `sheet` makes the tune. |
| [sound/](site/src/sound) | `band` says who plays what, with the claims about tones. `clocks` has the rule for the audio clock, and `synth` makes the sound. |
| [state/](site/src/state) | `studio` holds what's saved and shown. `edits` changes it, `fields` takes what's typed for the melody and the chords, and `switching` opens another tune. `song_history` has the steps of Undo, and `field_history` has each field's. `lost_nudges` remembers the nudges that typing can bring back, and `notices` has what's said about nudges and Undo. The others are the player, the gestures, the shortcuts and the file that's being opened. |
| [views/](site/src/views) | These draw the page, and have their styles and page tests beside them. |

The page uses Stet's look, icons, tabs, menus, dialog, toasts, tooltips, shortcuts, the drop zone of uploads, extra/sortable and extra/undo. The ring and the roll don't use extra/sortable/dragging, where a finger has to rest before it lifts anything: a peg or a note should move at once. The menu opens a hidden file field, since uploads' FileButton would go when the menu closed. A file's parts are a plain list of radio buttons and checkboxes, and not extra/data_table or MultiSelect: there's nothing to sort or search for, and each part needs two choices side by side.

### The tests

A file's tests are beside it, and those that span the page are at the top of site/src. These are the ones that go beyond examples.

- **The refit.** [line.tests](site/src/music/line.tests) compares looking ahead with trying every line, on six-note tunes, with and without notes held back. It checks *Bend* only on lines where nothing is held back. [roles.tests](site/src/music/roles.tests) checks the pairing of pegs on generated rings.
- **Playing and the roll.** In [playing.tests](site/src/playing.tests), generated songs are changed while they play, and every tone is compared with a plain model. That file and [score.tests](site/src/views/score.tests) read the roll back by where things are placed.
- **The sound and the beat.** [test/sound.mjs](test/sound.mjs) measures each tone that the built page renders. [test/buffers.mjs](test/buffers.mjs) plays through large buffers and through sound that's slow to open, and [slow/beat.mjs](slow/beat.mjs) plays long songs while they're changed. In those two, every note has to start within 20 ms of a steady beat.
- **Nudges.** [nudges.tests](site/src/music/nudges.tests) compares a nudge with trying every set of notes that might go along, on tunes of up to five notes. [keeping_nudges.tests](site/src/keeping_nudges.tests) undoes generated typing, [notices.tests](site/src/state/notices.tests) holds Undo to what the page says of it, and [test/nudges.mjs](test/nudges.mjs) opens a link with 7,680 nudges.
- **Typing.** [typing.tests](site/src/typing.tests), [typed.tests](site/src/music/typed.tests), [undoing_typing.tests](site/src/undoing_typing.tests) and [meter.tests](site/src/meter.tests) check generated typing. [test/typing.mjs](test/typing.mjs) tries the browser's menus and an input method.
- **Links, files and saves.** Generated songs, each written in a named scale, are read back from links and MIDI files. The tests in [opening/](site/src/opening) compare step 2 with its rule word for word, and open files with changed bytes. [test/files.mjs](test/files.mjs) opens the largest files. [triplets.tests](site/src/triplets.tests) opens old saves and links, and [rests.tests](site/src/rests.tests) follows a closing rest through all that keeps it.

What the tests share is in these files.

| File | What it does |
|-|-|
| [helpers.tests](site/src/helpers.tests) | It opens the page, acts on it and reads it. |
| [views/reading.tests](site/src/views/reading.tests) | It reads a whole verse off the roll. |
| [sound/listener.tests](site/src/sound/listener.tests) | It stands in for the synthesizer. |
| [music/examples.tests](site/src/music/examples.tests) | It makes small songs, and nudges them. |
| [music/sketch.tests](site/src/music/sketch.tests) | It generates songs, and makes the fullest one. |
| [opening/files.tests](site/src/opening/files.tests) | It writes MIDI files. |
| [test/support/](test/support) | It drives Chromium for the scripts. |
