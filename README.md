# Same Tune, Different Scale

Rearrange the notes of a scale while a song plays, and the page refits its melody and chords, even when the new scale has fewer notes. It makes its own sound, and has no server.

It's written in Stet, whose pages are experimental. It has only been tried in Chromium.

    stet run --watch    # serves it at http://127.0.0.1:8080
    stet prove          # proves the rules
    stet test           # runs the tests, some of them in Chromium
    stet release        # writes the site to site/dist

## Using it

- **Press Play, and move the pegs.** Drag a peg, press a place to add or remove one, or pick a named scale. Lines from the inner ring show where each old note goes. The third and the fifth come first, and the other notes keep their order and fit around them by role. Dotted lines mean that a note has to share a peg, which can happen while a peg elsewhere goes unused.
- **Read the roll.** Dashed ghosts are the notes as written. A bracket marks a rise or a fall that has gone flat.
- **Choose how crowded notes are fitted.** *Look ahead* gives each note that has no peg whichever neighbor flattens the fewest steps. *Nearest peg* doesn't look ahead, and *Bend* lets other notes step aside too. Chords always take the nearest pegs.
- **Give each verse a ring.** There can be eight, and they play in turn.
- **Write a tune** by drawing it, or by typing `C4 D E:2` and `C Am:2 G7:2`. It can have 240 beats, in quarters of a beat, from C3 to C7.
- **Keep it.** The browser saves your song, and your other tunes stay in the title's menu. Share gives a link or a MIDI file, and `?` lists the keys.

## The rules

These are proved of `arrange`, in [arrangement.stet](site/src/music/arrangement.stet), for every song and ring. They hold for the melody and for each of the four voices of the chords.

1. Every refitted note is in its verse's scale.
2. The home note stays home, in its own octave.
3. Every note keeps its start and its length, and none is added or dropped.
4. A rising step never becomes a falling one, nor a falling step a rising one. That includes the step from the end of any verse to the start of any verse, so it holds when the song loops. Within a verse, a repeated note stays repeated.
5. A verse in the original scale has exactly the original notes.
6. No note moves by an octave or more.
7. A written fifth stays as written, on every ring that has a peg seven places above home.
8. The tune's third, which is the third of its *Written in* scale, stays as written on every ring that has its peg. On a ring with only the other third, it takes that one.

Rules 7 and 8 have two exceptions. *Bend* may step a melody note one peg aside. And direction between verses comes before role, as decided below. That can only put a minor third on the next peg down, in place of raising it. The third has to be the lower of a line's first and last notes, and another verse, fitted alone, has to bring the higher of the two down to that third or below it. No note at all is held back if the verses, fitted alone, lead into each other well.

It's also proved that a note always has somewhere to go, that a melody's notes never overlap, and that opening a tune keeps your own in the menu. Telling your own from the songbook's is only tested. A proof says nothing of a call that panics, so a test arranges generated songs to look for one.

Three things were decided where the brief is silent.

- **The original scale** is the tune's key, with a peg for each other note that its melody or chords use. That's the choice called *As written*. Greensleeves has nine pegs, so plain *Minor* does change it.
- **Direction comes before role.** If one verse would lead into another the wrong way, notes are held back from crossing the lower of the tune's first and last notes, even if that takes them off their pegs. A minor third is still raised, if every verse leaves room for that.
- **A change is heard from the next note,** give or take 70 ms. A note that's already sounding finishes, and rule 4 doesn't cover the step across the moment of a change.

## What's only tested

- **That the refit is a good one.** The rules would allow a dull refit. The pairing of the other pegs by role is checked by examples and generated rings. Looking ahead is compared with trying every line, on six-note tunes, and none that keeps the roles flattens fewer steps. It looks to the end of a verse, and not into the next.
- **That *Bend* moves a note only to save a step.**
- **All that's drawn or heard:** the ring's lines, the notes, ghosts, marks, counts and names, the voicing of the written chords, and which tones go to the speaker and when. The synthesizer itself is run in Chromium, but no test listens to it.
- Typing, drawing, dragging, Undo, saving, links and MIDI files.

## The code

| In site/src | What's there |
|-|-|
| music/ | The rules, with no vars or views. `roles` anchors home, the third and the fifth and pairs the other pegs, `line` refits a verse with advice from `lookahead`, `verses` joins them up, and `arrangement` does the whole song. |
| sound/ | Who plays what, and the synthesizer. |
| state/ | The open song and its history, the player, and the gestures. |
| views/ | What's drawn, each with its styles and page tests. |

It uses Stet's look, icons, tabs, menus, dialog, toasts, tooltips, shortcuts, extra/sortable and extra/undo. The ring and the roll don't use extra/sortable/dragging, where a finger has to rest before it lifts anything: a peg or a note should move at once.
