// What the page says about nudges, such as why it has to go without some, and about Undo.
import widgets/toasts
import ../music/library { Library, Upheaval }
import ../music/nudges { Clash }
import ../music/song { Song }

const reading_time = 10s

var shown_remark: Text? = none

// A remark replaces the one before it, or a held key would bury the buttons in toasts.
pub fn remark(text: Text) { @shown_remark = text }

pub fn end_remark() { @shown_remark = none }

task show_remark {
  restart on @shown_remark

  text = @shown_remark else return
  _ = await toasts.show_with_button(text, "OK", duration: reading_time)
  end_remark()
}

// The news of a step, and what Undo would do about it. That's true only while it's the last step.
pub data Notice {
  key id: Int,
  news: Text,
  of_undo: Text,
  duration: Duration,
  upheaval: Upheaval?,
  steps_since: Int = 0,
}

const most_shown = 3

pub var shown = List<Notice>()
var next_id = 0

fn announce(news: Text, of_undo: Text, duration: Duration, upheaval: Upheaval? = none) {
  if @shown.size == most_shown { _ = @shown.remove(0) }
  @shown.push(Notice { id: @next_id, news, of_undo, duration, upheaval })
  @next_id += 1
}

// Follows the history a step on, or a step back with -1. A step that's undone is no longer news.
pub fn follow_step(direction: Int) {
  for edit it in @shown { it.steps_since += direction }
  withdraw(it => it.steps_since < 0)
}

pub fn withdraw(is_over: fn(Notice) -> Bool) { @shown.retain(it => not is_over(it)) }

// Opening what's open already isn't a step.
pub fn tell_opened(news: Text, of_undo: Text, is_step: Bool) {
  if is_step { announce(news, of_undo, 5s) } else { toasts.show(news) }
}

pub fn tell_cleared(upheaval: Upheaval, count: Int) {
  tell_of("{upheaval.news}, so your", count, upheaval)
}

// Says which nudges an edit has cleared, if any.
pub fn tell_of_edit(before: Library, after: Song) {
  if Upheaval.of_editing(before.song, after) is some(upheaval) {
    tell_cleared(upheaval, before.nudge_count())
  } else {
    tell_new_rings(before.song, after)
  }
}

fn tell_new_rings(before: Song, after: Song) {
  for position, verse in after.verses {
    earlier = before.verses[before.position_of(verse.id) else continue]
    if verse.ring != earlier.ring {
      tell_of("Verse {position + 1} has a new ring, so its", earlier.nudges.size, none)
    }
  }
}

fn tell_of(opening: Str, count: Int, upheaval: Upheaval?) {
  if count == 0 { return }
  (nudges, them) = if count == 1 { ("nudge was", "it") } else { ("{count} nudges were", "them") }
  announce(
    "{opening} {nudges} cleared.",
    "Undo brings {them} back.",
    reading_time,
    upheaval: upheaval,
  )
}

pub fn tell_dropped(clashes: [Clash]) {
  if clashes.is_empty() { return }
  var counts = Map<Int, Int>(), reasons = List<Text>()
  for clash in clashes {
    counts.get_or_insert(clash.verse, 0) += 1
    if not reasons.has(clash.objection.reason) { reasons.push(clash.objection.reason) }
  }

  losses = counts.map((verse, count) => {
    "Verse {verse + 1} can't keep {count.with_noun("nudge", "nudges")}."
  })

  remark((losses + reasons).join(" "))
}

pub fn tell_restored(count: Int) {
  remark("These chords let the song keep {count.with_noun("nudge", "nudges")} after all.")
}
