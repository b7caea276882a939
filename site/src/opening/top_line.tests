import ../music/notation { read_melody }

// Each note is a start, an end and a pitch.
fn line_of(notes: [(Int, Int, Int)]) -> TopLine {
  top_line(in_playing_order(notes.map(((start, end, pitch)) => {
    Placed { note: Note { start, length: end - start, pitch }, is_moved: false }
  })))
}

fn spans(notes: [Note]) -> List<(Int, Int, Int)> { notes.map(it => (it.start, it.end(), it.pitch)) }

test "a note is left out under a higher one, at its start or at its midpoint" {
  expect spans(line_of([(0, 24, 60), (0, 1, 64)]).notes) == [(0, 1, 64)]
  expect spans(line_of([(0, 12, 60), (6, 18, 64)]).notes) == [(6, 18, 64)]
  expect spans(line_of([(0, 12, 60), (7, 18, 64)]).notes) == [(0, 7, 60), (7, 18, 64)]
  expect spans(line_of([(0, 12, 64), (6, 18, 60)]).notes) == [(0, 6, 64), (6, 18, 60)]
  expect spans(line_of([(0, 13, 64), (6, 19, 60)]).notes) == [(0, 13, 64)]
}

test "a note that's left out still hides those under it" {
  expect spans(line_of([(0, 24, 64), (0, 6, 67), (12, 18, 60)]).notes) == [(0, 6, 67)]
}

test "a doubled note counts once, at its longer length" {
  line = line_of([(0, 6, 64), (0, 12, 64), (0, 12, 60), (0, 12, 60)])
  expect spans(line.notes) == [(0, 12, 64)] and line.left_out.size == 1 and line.doubles.size == 2
}

// README's step 2 for finding a file's melody, word for word.
fn plain_line(notes: [(Int, Int, Int)]) -> (List<(Int, Int, Int)>, Int) {
  once = Set.of(notes.filter(a => not notes.any(b => (b.0, b.2) == (a.0, a.2) and b.1 > a.1)))
  var kept = List<(Int, Int, Int)>()
  for a in once {
    if not notes.any(b => b.2 > a.2 and (b.0 == a.0 or 2 * b.0 <= a.0 + a.1 < 2 * b.1)) {
      kept.push(a)
    }
  }

  ended =
    kept.map(a => (a.0, ([a.1] + kept.map(b => b.0).filter(it => it > a.0)).min() else 0, a.2))
  (ended.sorted(), once.size - kept.size)
}

test "any part gives the line that the plain rule does" (picks: List<(u8, u8, u8)>) {
  notes = picks.map(((start, length, pitch)) => {
    (Int(start) % 30, Int(start) % 30 + Int(length) % 12 + 1, 60 + Int(pitch) % 5)
  })

  line = line_of(notes)
  expect (spans(line.notes), line.left_out.size) == plain_line(notes)
}

test "a stretch has the notes that start in it, cut at its end" {
  fitted = fit(read_melody("C4:5 D:2 E:2 F").notes, Stretch { from: 48, to: 96 })
  expect spans(fitted.notes) == [(12, 36, 62), (36, 48, 64)]
}

// The move in octaves, and the pitches that are kept.
fn fitted_pitches(pitches: List<Int>) -> (Int, List<Int>) {
  line = List.filled_by(pitches.size, i => Note { start: i, length: 1, pitch: pitches[i] })
  fitted = fit(line, Stretch { from: 0, to: 48 })
  expect fitted.notes.size + fitted.outside.size == pitches.size
  (fitted.octaves, fitted.notes.map(note => note.pitch))
}

test fitted_pitches {
  [48, 96]     => (0, [48, 96])
  [47, 60]     => (1, [59, 72])
  [23, 30]     => (3, [59, 66])
  [60, 97]     => (-1, [48, 85])
  [120, 127]   => (-3, [84, 91])
  [47, 60, 85] => (0, [60, 85])
  [40, 100]    => (0, [])
}
