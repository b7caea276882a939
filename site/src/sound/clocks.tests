// A sound card that starts after a delay, and whose clock gains some parts in a million.
data Card { buffer: Int, delay: Int = 0, gain: Int = 0 }

fn Card.reading(self, page: Int) -> Reading {
  elapsed = (page - @delay) * (1_000_000 + @gain) / 1_000_000
  audio = if page < @delay { 0 } else { (elapsed / @buffer + 2) * @buffer }
  Reading { page, audio, buffer: @buffer }
}

// Four tones a second, each sent up to 3 ms late.
fn Card.offsets(self, tones: Int) -> List<(Reading, Int)> {
  var offsets = List<(Reading, Int)>()
  for tone in 0..tones {
    reading = @reading(tone * 250_000 + tone * 1237 % 3000)
    offsets.push((reading, offset_at(reading, offsets.last()?.1)))
  }

  offsets
}

test "a card that's slow to start doesn't move the beat" {
  card = Card { buffer: each(3_000, 61_000, 171_000, 500_000), delay: each(0, 1, 90_000, 250_000) }
  offsets = card.offsets(200)
  expect offsets.all(((_, offset)) => offset == offsets[0].1)
}

test "a clock that drifts for three hours is followed, by steps too small to hear" {
  card = Card { buffer: each(3_000, 61_000, 87_000, 171_000), gain: each(-100, 100) }
  offsets = card.offsets(43_200)
  for i in 1..offsets.size {
    (reading, offset) = offsets[i]
    expect (offset - offsets[i - 1].1).abs() <= 5_000
    expect -40_000 <= reading.page + offset - reading.audio <= 2 * card.buffer + 250_000
  }
}

test "after either clock has stopped for a minute, the sound is as prompt as at first" {
  (page, audio) = each((61_000_000, 1_000_000), (1_000_000, 61_000_000))
  expect page + offset_at(Reading { page, audio, buffer: 10_000 }, 0) == audio + 10_000
}
