// What the page says about nudges, such as why it has to go without some.
import widgets/toasts
import ../music/library { Upheaval }
import ../music/nudges { Clash }
import ../music/song { Song }

const reading_time = 10s

var shown_remark: Text? = none

// A remark replaces the one before it, or a held key would bury the buttons in toasts.
pub fn remark(text: Text) { @shown_remark = text }

pub fn end_remark() { @shown_remark = none }

task show_remark {
  restart on @shown_remark

  text = @shown_remark else return
  _ = await toasts.show_with_button(text, "OK", duration: reading_time)
  end_remark()
}

pub fn tell_cleared(upheaval: Upheaval, count: Int) { tell_of("{upheaval.news}, so your", count) }

pub fn tell_new_rings(before: Song, after: Song) {
  for position, verse in after.verses {
    earlier = before.verses[before.position_of(verse.id) else continue]
    if verse.ring != earlier.ring {
      tell_of("Verse {position + 1} has a new ring, so its", earlier.nudges.size)
    }
  }
}

fn tell_of(opening: Str, count: Int) {
  if count == 0 { return }
  ending = if count == 1 {
    "nudge was cleared. Undo brings it back."
  } else {
    "{count} nudges were cleared. Undo brings them back."
  }

  toasts.show("{opening} {ending}", duration: reading_time)
}

pub fn tell_dropped(clashes: [Clash]) {
  var counts = Map<Int, Int>(), reasons = List<Text>()
  for clash in clashes {
    counts.get_or_insert(clash.verse, 0) += 1
    if not reasons.has(clash.objection.reason) { reasons.push(clash.objection.reason) }
  }

  losses = counts.map((verse, count) => {
    "Verse {verse + 1} can't keep {count.with_noun("nudge", "nudges")}."
  })

  remark((losses + reasons).join(" "))
}

pub fn tell_restored(count: Int) {
  remark("These chords let the song keep {count.with_noun("nudge", "nudges")} after all.")
}
