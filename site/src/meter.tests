// Choosing the meter after the chords have been typed.
import random
import test_tabs { BrowserTab }
import ./helpers { bars, go_to_refit, go_to_write, notes, open_blank_tune, open_tune, says }
import ./sound/listener { Listener }
import ./sound/speaker { Speaker }

with test_tabs, Speaker = Listener {}

fn has_offer(tab: BrowserTab) -> Bool { says(tab, "Read them again") }

fn with_new_meter(chords: Str, beats: Int, from: Int = 4) -> BrowserTab {
  tab = open_blank_tune()
  tab.type("Beats a bar", "{from}")
  tab.paste("Melody", "C4 E G | F A C | B G D | C:3")
  tab.paste("Chords", chords)
  tab.type("Beats a bar", "{beats}")
  tab
}

fn bars_played(tab: BrowserTab) -> Int {
  go_to_refit(tab)
  count = bars(tab)
  go_to_write(tab)
  count
}

test "a waltz's chords keep their beats, and can be read again in three, as one step" {
  (typed, kept) = each(
    ("C | F | G | C", "C | C:1 F:2 | F:2 G:1 | G | C | C:1"),
    ("C | F | G7:2 G:1 | C", "C | C:1 F:2 | F:2 G7:1 | G7:1 G:1 C:1 | C"),
  )

  tab = with_new_meter(typed, 3)
  (melody, names) = (tab.value("Melody"), notes(tab))
  expect tab.value("Chords") == kept
  expect says(tab, "The chords kept their beats, but “{typed}” means something else with 3 beats")
  tab.click("Read them again in 3")
  expect tab.value("Chords") == typed and bars_played(tab) == 4 and not has_offer(tab)
  expect tab.value("Melody") == melody and notes(tab) == names
  tab.click("Undo")
  expect tab.value("Chords") == kept and tab.value("Beats a bar") == "3" and not has_offer(tab)
  expect bars_played(tab) == kept.split('|').list().size
}

test "there's no offer for chords that mean the same, are missing, are wrong or wouldn't fit" {
  (typed, beats, shown) = each(
    ("C:2 F:2 | G:2 C:2", 2, "C | F | G | C"),
    ("", 3, ""),
    ("-", 3, "-:4"),
    ("C | F | H", 3, "C | F | H"),
    ("-:231 C F G", 3, "-:231 | C | F | G"),
    ("-:232 C F", 5, "-:232 C:3 | C:1 F:4"),
  )

  tab = with_new_meter(typed, beats)
  expect tab.value("Chords") == shown and not has_offer(tab)
}

test "the offer waits while I listen, but goes for good once the tune has changed again" {
  set_time_limit(2m)
  tab = with_new_meter("C | F | G | C", 3)
  expect bars_played(tab) == 6 and has_offer(tab)
  match each("chords", "mistake", "roll", "melody", "key", "tune", "undo") {
    "chords" => tab.paste("Chords", " F")
    "mistake" => tab.paste("Chords", " H")
    "roll" => tab.click("Put G7")
    "melody" => tab.paste("Melody", " D")
    "key" => tab.type("Home note", "D")
    "tune" => open_tune(tab, "Ode to Joy")
    else => tab.click("Undo")
  }

  expect not has_offer(tab)
  tab.click(if tab.is_disabled("Redo") { "Undo" } else { "Redo" })
  expect tab.value("Chords") == "C | C:1 F:2 | F:2 G:1 | G | C | C:1" and not has_offer(tab)
}

test "each new meter brings its own offer, and a new tempo ends it" {
  tab = with_new_meter("C | G", 2)
  tab.type("Beats a bar", "3")
  expect says(tab, "“C | C | G | G” means something else with 3 beats")
  tab.click("Read them again in 3")
  expect tab.value("Chords") == "C | C | G | G" and not has_offer(tab)
  tab.type("Beats a bar", "4")
  expect says(tab, "“C | C | G | G” means something else with 4 beats")
  tab.type("Tempo", "90")
  expect not has_offer(tab)
}

// What some text puts on each beat. It shares no code with the page's own reader.
fn beats_of(text: Str, beats_per_bar: Int) -> List<Text> {
  var beats = List<Text>()
  for word in text.replace("|", " ").words() {
    (name, length) = word.cut(':')
    for _ in 0..(length?.to_int() else beats_per_bar) { beats.push(name) }
  }

  beats
}

test "whatever the chords and the meters, what was shown never comes to mean something else unsaid" {
  set_time_limit(3m)
  var rng = random.new(each(0..4)), meter = 4
  tab = open_blank_tune()
  for _ in 0..12 {
    if tab.value("Chords").is_empty() or rng.below(3) > 0 {
      words = List.filled_by(rng.below(4), _ => {
        ["C", "G7", "-"][rng.below(3)] + ["", ":1", ":2", ":3"][rng.below(4)]
      })

      tab.type("Chords", (["Am:2"] + words).join(" "))
    }

    (shown, before) = (tab.value("Chords"), copy meter)
    meter = 2 + (meter - 1 + rng.below(4)) % 5
    tab.type("Beats a bar", "{meter}")
    expect beats_of(tab.value("Chords"), meter) == beats_of(shown, before)
    expect has_offer(tab) == (beats_of(shown, meter) != beats_of(shown, before))
    if has_offer(tab) and rng.below(2) == 0 {
      tab.click("Read them again in {meter}")
      expect tab.value("Chords") == shown and not has_offer(tab)
    }
  }
}
