# Same Tune, Different Scale

Rearrange the notes of a scale while a song plays, and the page refits its melody and chords, even when the new scale has fewer notes. It makes its own sound, and has no server.

It's written in Stet, whose pages are experimental. It has only been tried in Chromium.

    stet run --watch    # serves it at http://127.0.0.1:8080
    stet prove          # proves the rules
    stet test           # runs the tests, some of them in Chromium
    stet test --scripts # also listens to the built page, times its beat, and opens the largest files and links
    stet build && node slow/beat.mjs  # times the beat of long songs, in fifteen minutes
    stet release        # writes the site to site/dist

## Using it

- **Press Play, and move the pegs.** Drag a peg, press a place to add or remove one, or pick a named scale. Lines from the inner ring show where each old note goes. The third and the fifth come first, and the other notes keep their order and fit around them by role. Dotted lines mean that a note has to share a peg, which can happen while a peg elsewhere goes unused.
- **Read the roll.** Dashed ghosts are the notes as written. A bracket marks a rise or a fall that has gone flat. One on the first note is for the step from the verse before it in the list, or from its own last note with *Stay on this verse*.
- **Choose how crowded notes are fitted.** *Look ahead* gives each note that has no peg whichever neighbor flattens the fewest steps. *Nearest peg* doesn't look ahead, and *Bend* lets other notes step aside too. Chords take the nearest pegs whichever you choose, unless direction between verses holds a voice back.
- **Nudge a note** to the next peg, in the shown verse alone. Press on or near it, or pick it with ← and →, and then use the buttons under the roll, or ↑ and ↓. The keys work while the roll or those buttons have the focus. A nudged note has a ◆, and [the rules for nudges](#nudging-a-note) are below.
- **Give each verse a ring.** There can be eight, and they play in turn.
- **Write a tune** by drawing it, or by typing `C4 D E:2 G:1/3` and `C Am:2 G7:2`. A triplet is moved and stretched by thirds of a beat, and so is a note on whole beats while ⅓ or ⅔ is chosen. The roll scrolls to any note that the arrow keys select or change. It can have 240 beats and 960 melody notes, from C3 to C7. Notes start and end on twelfths of a beat, and chords on whole beats. Text with a mistake isn't played or shared, but it's saved with its tune until you mend it, or change that line on the roll.
- **Open a MIDI file** from the title's menu, or drop it on the page. Choose its parts, its bars and its key, and listen before you confirm. [The rules for that](#opening-a-midi-file) are below.
- **Keep it.** The browser saves your song, and your other tunes stay in the title's menu. Share gives a link or a MIDI file, and `?` lists the keys. A link brings its own verses, and yours then wait under *Earlier verses*.

## The rules

These are proved of `arrange`, in [arrangement.stet](site/src/music/arrangement.stet), for every song and ring. They hold for the melody and for each of the four voices of the chords. They hold for nudged notes because every nudge is checked against them whenever the song is arranged, and is left out if it fails.

Before they're refitted, the four voices are proved to be just the written chords: each chord's own notes, with its root in the bass, struck where it starts and at each bar line, and held until it ends.

1. Every refitted note is in its verse's scale.
2. The home note stays home, in its own octave.
3. Every note keeps its start and its length, and none is added or dropped.
4. A rising step never becomes a falling one, nor a falling step a rising one. That includes the step from the end of any verse to the start of any verse, so it holds when the song loops. Within a verse, a repeated note stays repeated.
5. A verse in the original scale has exactly the original notes.
6. No note moves by an octave or more.
7. A written fifth stays as written, on every ring that has a peg seven places above home.
8. The tune's third, which is the third of its *Written in* scale, stays as written on every ring that has its peg. On a ring with only the other third, it takes that one.

Rules 7 and 8 have two exceptions, and both are proved to go no further than the next peg.

- With *Bend*, the refit or a nudge may step a melody note one peg aside.
- In a song of several verses, a minor third that would be raised may take the next peg down instead, to keep rule 4 between verses. That happens only if the third is the lower of its line's first and last notes, and some verse, fitted alone, brings the higher one down to that third or below it.

If the verses keep rule 4 when each is fitted alone, the refit holds no note back. "Fitted alone" means as if the song had no other verse and didn't loop. That it's a good fit is only tested.

These things were decided where the brief is silent.

- **The original scale** is the tune's key, with a peg for each other note that its melody or chords use. That's the choice called *As written*. Greensleeves has nine pegs, so plain *Minor* does change it. In the same way, *Major* plays F for the F♯ of a tune that's written in C major.
- **Choosing a ring with just those pegs means *As written*,** so that verse follows the next tune into its scale.
- **Direction comes before role,** for chords too. If one verse would lead into another the wrong way, notes are held back from crossing the lower of the tune's first and last notes, even if that takes them off their pegs. A minor third is still raised, if every verse leaves room for that.
- **Rests at the end count.** A tune lasts to the end of the last bar that has a note, a chord or a rest that was typed in either field, so `C4 D E F | -:4` has two bars. Editing on the roll never ends it before a typed closing rest, even one that a note has covered. Typing that line without the rest does, though typing that only respells what the field shows changes nothing. A rest with a note or a chord after it in its line is only a gap, so deleting what follows it on the roll shortens the tune.
- **Chords keep their beats when the meter changes.** If the text that the Chords field showed means something else in the new meter, the page says so, and has a button that reads that text again, as one step of Undo. There's no offer for text that has a mistake, would pass 240 beats or has only rests. Any later change to the tune ends it, even one of tempo. After a second change of meter, it's for the text that was shown just before that one.
- **Look ahead stops at the end of a verse,** so the step into the next may go flat.
- **A change is heard from the first note that's over 190 ms away.** A note that's already sounding finishes, and the one step across the moment of a change may turn round.
- **The playhead and the shown verse move with the sound.** Which verse comes next is settled 190 ms before it starts. A peg that's picked up after that turns the page at once, and *Stay on this verse* then stays on the new one.
- **The rhythm that's heard is the one that's written, and changing the scale never moves the beat.** If the page is ever busy for over 190 ms, it leaves out the notes that it has missed, and at most a quarter of a beat's come late. Only after five seconds, as when a laptop has slept, does it go on from where it stopped.
- **A large output buffer delays the sound, and doesn't move the beat.** That's been tried up to 171 ms, by forcing the buffer in headless Chromium, and never on a real device. The playhead is then ahead of the sound, by the output's own delay and up to one buffer more. Whatever the buffer, the sound doesn't hurry to catch up if a device is slow to start, drops out or has a slow clock, so the playhead can gain a further quarter of a second, until you next pause. The beat may slip at first if the device takes longer than that to start, or has a larger buffer than the browser reports.
- **Triplets that were saved as a mistake,** before the page had them, aren't played until you press the button under their field, so that the tune sounds as it did.
- **Saved data that can't be read gives a fresh start,** with no message, and the page doesn't offer the old data.

## Nudging a note

Three things always hold.

- A nudged note is the same on the roll, in the speaker, from the link and in the MIDI file.
- Nudges are lost only by a real change, and undoing that change brings them back.
- A song with no nudges sounds as it did before there were any, and so do old saves and links.

**The eight rules hold of nudged notes too.** So the page refuses a nudge, and says why, if it would:

- move a written home note (rule 2);
- turn round the step to or from another verse, which a nudge never changes (rule 4);
- change a verse that's *As written* (rule 5);
- take a note an octave from where it's written (rule 6);
- take the tune's third or fifth off its peg, or with *Bend*, more than one peg off it (rules 7 and 8).

The owner has decided that these refusals stand, for the third, the fifth and *As written*. *Bend* is the way to move the third or the fifth. So most of a tune's notes may not move without it: 16 of the opening song's 25, in Hirajoshi or Blues. Choose it first, since it clears the nudges made so far.

**Other notes move only to keep rule 4.** A repeated note can't be nudged alone: its repeats go with it, and so does a neighbor on the same peg, if the step between them would turn round. A verse's last and first notes are neighbors too. They all go to the same peg, and are marked. If one of them can't move, none does.

**Changing a verse's ring clears its nudges.** Changing the melody, the key or the way of fitting clears them all, and so does opening another tune. The page says so, and Undo brings them back. The message goes once they're back, and mentions Undo only while one Undo would do it. So does the one for opening a file or a link.

These things were decided where the ticket is silent.

- **A nudge keeps its pitch through other changes.** The chords or another verse can change the refit around it. If it would then break a rule, it's dropped, with any nudges that relied on it, and the page says why. Trying a scale in another verse can do that, and so can adding a verse. Undo then brings it back, but choosing the old scale again doesn't. The same rule goes for one in a link or a save that was made by hand. If the refit comes to agree with a nudge, it's kept, but has no mark meanwhile.
- **Clearing one verse's nudges can drop another's,** if its first or last note relied on them for rule 4. The page says so.
- **Nudges that typing has cleared or dropped come back** if Ctrl+Z in the field, or more typing, brings back their melody, and chords that they fit. The page remembers them until you change a verse, open another tune or reload.
- **Ctrl+Z in a field [takes back typing](#undoing-typing).** If the field has none to take back, as after a visit to *Refit*, the key is the page's Undo, but only when that brings back nudges.
- **The selected note stays selected from verse to verse.** While the song plays, a nudge goes to whichever verse is shown then. While it's paused, the note is sounded.
- **A closing rest is part of the melody,** so changing it clears the nudges. Text with a mistake doesn't, and nor does typing that leaves the notes, the rests that the field shows and the tune's length as they were.
- **The open tune isn't another tune,** even at another tempo.
- ***Earlier verses* keep their nudges,** until a change clears them all. So a link to the same tune, fitted the same way, doesn't cost you yours.
- **Tabs share the song, but not Undo.** A link to another tune that opens in a new tab changes the old tab too, and clears its nudges, with no message there. Only the new tab's Undo brings them back, until that tab is closed or reloaded.

## Undoing typing

Two things always hold.

- What you type in one tune never changes another.
- Undoing and redoing in a field only ever gives text that the field has had in this tune.

In Title, Melody and Chords, Ctrl+Z takes back typing, and Ctrl+Shift+Z or Ctrl+Y redoes it. **They reach only what's been typed since another tune was opened, or the page rewrote that field,** as Undo, an edit on the roll or a new meter may. Further presses do nothing, except that Ctrl+Z can [bring back nudges](#nudging-a-note). The field keeps the focus, and the Undo and Redo buttons still reach the older changes.

These things were decided where the ticket is silent.

- **Each field has its own steps,** so the keys never take back another field's typing. A run of typing or of deleting in one place is a step, and so is a paste. A visit to *Refit* ends them all.
- **Going back to text with a mistake** also brings back the notes or chords that were played then, and so their nudges.
- **Choosing any tune from the menu ends the steps,** even the one that's open. So do Delete, and an Undo or Redo that changes tune.
- **Another tab ends them too, if it may have opened a tune.** An edit there to a tune that's empty or from the songbook can't be told from that, unless it's of the tempo.
- **A field remembers how you last spelled it,** so another tune with just the same notes or chords is shown in that spelling. Nothing of that is saved.
- **Undo and Redo in the browser's own menus go through the same steps.** But the browser decides when to offer them, and for which field, so they may move the focus, and Redo there may not be offered after Ctrl+Z.

## Opening a MIDI file

Two things always hold.

- A melody of one note at a time, on twelfths and within the limits, comes in note for note.
- Opening a file, good or bad, never loses or changes a tune of yours, whatever you press in its dialog.

A file is of format 0 or 1, and 2 MB at most. A part is one channel of one track, and drums, on channel 10, are ignored. The result is a tune of your own, named after the file, with your verses. Cancel changes nothing, and nor does a file that can't be opened.

**Time.** The tune takes the meter and the tempo that last longest, or else 4/4 at 120. A beat is a quarter note, an eighth in 3/8 and 5/8, or a dotted quarter in 6/8, 9/8 and 12/8. A meter that isn't then 2 to 6 whole beats is counted in fours. The tempo is rounded, and brought within 50 to 200. A shorter first bar is a pickup, and gets a rest in front. The tune lasts exactly the chosen bars, and has the notes that start in them, cut at its end.

**The melody** is found in three steps.

1. A start or an end that's on a twelfth stays. Any other goes to the nearest quarter or third of a beat, the earlier on a tie. A note lasts a twelfth at least.
2. A note is left out if a higher one in its part starts with it, or sounds at its midpoint. A doubled note counts once. Each kept note ends by the next one's start.
3. If the melody doesn't fit C3 to C7, it all moves by the fewest octaves that make it fit. If no move does, the notes outside are left out.

Thirty-second notes aren't on twelfths, so a run of them loses some, and the rest come in uneven.

**The chords** are guessed from the chosen parts' notes, other than those that are kept as the melody. The rule is that *a beat takes the chord that's held on it, or else the chord that best fits the notes around it.*

- A chord is *held* if just its notes sound a sixth of a beat in. So any of the page's chords, held over its root, comes out exactly, unless its bar is taken for a broken chord.
- The notes *around* a beat are its bar's, if one chord has them all, and otherwise its half bar's, in a bar of 2, 4 or 6. The *best fit* is the smallest chord that has them all, with its root in the bass if that can be. Failing that, it's the major or minor chord whose notes sound for longest.
- A bar whose notes all belong to one chord, and which doesn't open with a held one, is a broken chord. It has that chord from its first note to its end. Otherwise a silent beat has no chord, so with no notes there are none.

The rule has its limits. Passing notes can mislead it. It knows only the page's ten kinds of chord, so C6 becomes Am7, a ninth becomes a triad, and the bass of an inversion is lost. One or two notes are filled out to a whole chord. Broken chords change at most twice a bar, and two that add up to a seventh come out as that. So does a lone bass note and the chord after it, as when A and then C major give Am7, and so does a note that hangs on from the chord before, as when B and then a held D major give Bm7. A note that laps a quarter of a beat or less into the next beat isn't counted there.

These things were decided where the ticket is silent.

- **"Lasts longest" is in beats,** not seconds, added up over the file. The earlier wins a tie.
- **Bars are counted in that meter throughout,** up to the end of the longest track. After a change of meter they may not be the file's own. So a waltz that opens with one silent bar of 4/4 is barred a beat out, and no choice of bars mends that. A shorter first bar is a pickup even if more bars like it follow.
- **The dialog's two counts are of the chosen bars.** *Moved* counts the kept notes whose start or end was changed in step 1. Notes that had to end sooner in step 2, and doubled ones, are reported separately. A doubled note keeps its longer length.
- **Steps 1 and 2 look at the whole part,** and step 3 at just the chosen bars.
- **The likely melody** is high, has one note at a time and plays for much of the song, or has a name such as "Vocal". Choosing another suggests its bars afresh. **The likely key** is major or minor, and follows the other choices until you pick one. It goes by the notes, and not by the file's key signature.
- **Only notes, meters, tempos and names are read.** Pedals, bends and loudness aren't. A note that's never released lasts to the end of its track, even after All Notes Off. If it's high, it takes the place of the melody under it, and the dialog says only how many notes were left out.
- **2 MB is 2,097,152 bytes.**
- **The dialog pauses the song,** and plays the file's tune as written.
- **Ctrl+Z in the dialog takes back only what was typed in it.** Nor does it reach your tune from the help.
- **Editing on the roll doesn't shorten the tune,** since it has a closing rest to the last chosen bar, which its notes may cover.

## What else is proved, and where it stops

| | Proved | Only tested |
|-|-|-|
| The speaker | On any tick of any verse, each note that's due gets one tone, with its pitch and its length in ticks, and nothing else does. The chords' upper voices are due on every beat. So rules 1, 2, 3 and 5 hold of the tones. A verse's length is whole bars, up to the last that has a note, a chord or a closing rest, or else one bar. | That the player goes by that length, how long a tick is, that the ticks come in turn and on time, and which verse comes next. Rule 4 rests on those. |
| The audio clock | Say that it keeps pace with the page's, jumps by no more than the buffer that the browser reports, and starts within a quarter of a second. Then every tone's time is shifted by the same amount, and none is made late, whatever the buffer. | That a browser's clock is like that, that the synthesizer uses that shift, and following a clock that drifts or stops. |
| A change while it plays | A tick's tones come from the arrangement as it is when they're sent, and from the verse that's shown then, or that the page is about to turn to, unless the tune is being played as written. Nothing else is sounded while it plays. Only Pause, moving the playhead or opening another tune can cut a tone short. | That tones are sent only 190 ms ahead, that the page turns as a verse is heard, and that each control makes the right change. |
| A MIDI file | A track's events are a start and an end for each note of each verse of its parts, and no others. They're in order of time, with ends before starts. Voices that meet on a pitch play it once. | That the tracks are given the right parts and verse length, that they last to the end of the last verse, and the file's bytes. |
| The roll | The notes that are listed for brackets are just those whose step has gone flat. The count of moved notes is right, and a frame has a row for each note that it's given. | Which verse leads into the shown one, all that's drawn from those lists, and the ghosts. |
| Playing nudges | Each note is where the refit put it, or where its own verse nudged it, so a song with no nudges is just its refit. If no nudge is listed as dropped, they're all played. The speaker's tones come from those notes. | That a nudge is dropped only when it has to be, and that the page says so. That the roll, the link and the MIDI file have the nudged notes, and the ◆ marks. That nudges leave the chords alone. |
| Making a nudge | It edits only its own verse's nudges, and a refused one edits nothing. | That it goes to the next peg, which notes go with it, and that it's refused only when it has to be. That it never makes another verse drop a nudge. |
| Clearing nudges | The rule for clearing leaves none after a change of melody, key, way of fitting or tune. A new ring clears only its own verse's, though another verse may then [have to drop one](#nudging-a-note). The rule for typing gives them all back once the melody, the key and the way of fitting are as they were, and none while the notes differ. | That the page applies those rules to every edit, and remembers the right nudges, what counts as another tune, and what the page says. That a link to the same tune keeps your nudges under *Earlier verses*. |
| Opening a file | A time on a twelfth stays, and any other goes to the nearest quarter or third. A part whose notes then don't overlap, lie in the chosen bars and are within the limits is accepted, and comes in note for note. Step 2 never makes up a note or lengthens one. A move by octaves is the shortest that fits. The tune lasts just the chosen bars, and counts as your own. The code that reads a file, and the code that closes its dialog, save nothing. While a file's tune is shown in place of yours, no edit, Undo or Redo is saved. | Reading the file's bytes, the meter, the tempo and the pickup, which notes are left out, the chords, the suggestions and the counts. That the melody is then given that rounding and that move by octaves. That a file's tune is shown for as long as its dialog is open, and that no key there opens or deletes a tune, or changes a field behind it. That confirming opens the tune that's shown, in the way that the next row covers. |
| Editing | A melody's notes never overlap, and there are at most 960. A chord goes on just its beats, and a ring to just its verse. Putting, moving or removing a note or a chord keeps its line's closing rest. Opening a tune or a link keeps your own tune in the menu, and a link keeps your verses' rings too, unless they're the four that the page starts with. | Telling your own tunes from the songbook's, and reading a closing rest from the text. |

The proofs about the speaker and about changes rest on Stet's experimental model of a page. It's also proved that a note always has somewhere to go. A proof says nothing of a call that panics, so tests arrange generated songs, and the fullest one, to look for that. The limits on a saved or linked song are checked as it's read.

## What's only tested

- **That the refit is a good one.** The rules would allow a dull refit. The pairing of the other pegs by role is checked by examples and generated rings. Looking ahead is compared with trying every line, on six-note tunes, with and without notes held back, and none that keeps the roles flattens fewer steps.
- **That *Bend* moves a note only to save a step,** on generated lines where nothing is held back.
- **Playing.** In [playing.tests](site/src/playing.tests), eight generated songs play while pegs are pressed and dragged, notes are nudged, and verses are chosen, moved, added and removed. Every tone is compared with a plain model, and the roll is read back after each change. Short tunes' marks are compared with the steps that are heard to go flat. Changes on either side of the 190 ms are tried by examples.
- **The beat.** [slow/beat.mjs](slow/beat.mjs) plays 32 bars, 60 bars, 60 bars of triplets and the fullest song, of 960 notes at the fastest tempo, and one as full with every note nudged, for 40 seconds each in real time. Every note has to start within 20 ms of a steady beat, while scales are picked, a peg is dragged, notes are nudged and verses turn. In headless Chromium on four idle cores, none of the first four songs' notes was as much as 1 ms out, and the fullest song had about 100 ms to spare, so a machine that's half as fast may hold up a note of that one. The one with every note nudged has nothing to spare, and its worst note was 12 ms late. On a host that was short of CPU, the beat sometimes slipped by 30 to 120 ms. The playhead is behind for as long as a new ring or a nudge takes to draw, which was up to 0.16 s.
- **Nudging.** In [nudges.tests](site/src/music/nudges.tests), runs of nudges on generated tunes of up to five notes are compared with trying every set of notes that might go along. [test/nudges.mjs](test/nudges.mjs) opens a link with 7,680 nudges in the built page. In [keeping_nudges.tests](site/src/keeping_nudges.tests), generated typing is undone with Ctrl+Z in Chromium, and the nudges have to be back. In [notices.tests](site/src/state/notices.tests), Undo has to do whatever the page says that it will, through shuffled runs of changes.
- **The roll.** The notes, ghosts, marks and chords of sixteen generated songs are read back by where they're placed. The ring's lines and the chords' names are checked by examples.
- **MIDI files and links.** Generated songs, and the fullest one, are read back from both. The songs are ones that the page can write, so each is in a named scale.
- **Opening files.** The tests in [opening/](site/src/opening) compare step 2 with the rule word for word, on generated parts. Generated tunes and the songbook's are downloaded and opened again, and files with changed bytes have to open or be refused. Shuffled editing keys are pressed in the dialog, and may change nothing that's saved. [test/files.mjs](test/files.mjs) opens three files of 2 MB from the menu, each of which kept the page busy for one or two seconds. All the files are made by the tests or the page, so none from another program has been tried.
- **Old tunes and links.** In [triplets.tests](site/src/triplets.tests), ones from before triplets are opened, saved again and played.
- **The synthesizer.** [test/sound.mjs](test/sound.mjs) renders the built page's sound to memory in Chromium, and measures each tone's pitch, start and end, even while the page is kept busy. [test/buffers.mjs](test/buffers.mjs) plays for 20 seconds through buffers of 61, 87 and 171 ms. Every note has to start within 20 ms of a steady beat, and none was as much as 1 ms out.
- **Typing.** In [typing.tests](site/src/typing.tests), both fields are checked after generated runs of edits, mistakes, reloads and changes of tune. In [typed.tests](site/src/music/typed.tests), typing what a field already says leaves a generated tune just as it was.
- **Undoing typing.** In [undoing_typing.tests](site/src/undoing_typing.tests), a tune that looks just the same is opened in nine ways, and the keys have to leave it alone. Through shuffled runs of typing and rewriting, they have to give just the texts that their field has had since. [test/typing.mjs](test/typing.mjs) tries the commands of the browser's menus, and an input method.
- **Changing the meter.** In [meter.tests](site/src/meter.tests), the offer to read the chords again is compared with a plain reading of generated text.
- **Closing rests.** In [rests.tests](site/src/rests.tests), they're followed to the field, the roll and the speaker, through a reload, a link and another tune.
- Drawing, dragging, scrolling to the selected note, Undo and saving.

## The code

| In site/src | What's there |
|-|-|
| music/ | The rules, with no vars or views. `roles` anchors home, the third and the fifth and pairs the other pegs, `line` refits a verse with advice from `lookahead`, `verses` joins them up, `nudges` moves single notes, and `arrangement` does the whole song. |
| opening/ | The rules for a MIDI file. `reader` reads it, `timing` puts it on twelfths, `top_line` finds the melody, `chord_guess` the chords, and `sheet` makes the tune. |
| sound/ | Who plays what, with the claims about tones, the rule for the audio clock, and the synthesizer. The claims about who may use the speaker are in app.stet. |
| state/ | The open song and its history, the player, the gestures, each field's steps of typing, what's said about nudges and Undo, and the file that's being opened. |
| views/ | What's drawn, each with its styles and page tests. |

It uses Stet's look, icons, tabs, menus, dialog, toasts, tooltips, shortcuts, the drop zone of uploads, extra/sortable and extra/undo. The ring and the roll don't use extra/sortable/dragging, where a finger has to rest before it lifts anything: a peg or a note should move at once. The menu opens a hidden file field, since uploads' FileButton would go when the menu closed. A file's parts are a plain list of radio buttons and checkboxes, and not extra/data_table or MultiSelect: there's nothing to sort or search for, and each part needs two choices side by side.
