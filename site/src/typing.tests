// Types in several tunes at random, mistakes and all, and checks both fields after every step.
import random
import test_tabs { BrowserTab }
import ./helpers { go_to_write, open_blank_tune, open_tune, raise_a_note, saved }
import ./music/notation { read_harmony, read_melody }
import ./music/song { Tune }
import ./sound/listener { Listener }
import ./sound/speaker { Speaker }

with test_tabs, Speaker = Listener {}

type Step = type_well | type_badly | edit_roll | meter | home | reload | new_tune | other_tune

// The text with a mistake in it, by its tune's title and its field.
data Model { titles: List<Text> = ["My tune"], unmended: Map<(Text, Text), Text> = Map() }

fn Model.take_step(edit self, tab: BrowserTab, step: Step, pick: Size) {
  (title, field) = (tab.value("Title"), ["Melody", "Chords"][pick % 2])

  // These can be read as notes or as chords.
  text = ["C G", "C:4 G:4", "C:3 G:3", "F#:2 | - A", "C G -:6"][pick / 2 % 5]
  match step {
    :type_well => {
      tab.type(field, text)
      _ = @unmended.swap_remove((title, field))
    }
    :type_badly => {
      tab.type(field, "{text} H {text}")
      @unmended[(title, field)] = "{text} H {text}"
    }
    :edit_roll => {
      before = saved(tab).song.tune
      if field == "Chords" { tab.click("Put G7") } else { raise_a_note(tab) }
      after = saved(tab).song.tune
      if (after.melody, after.harmony) != (before.melody, before.harmony) {
        _ = @unmended.swap_remove((title, field))
      }
    }
    :meter => tab.type("Beats a bar", "{2 + pick % 3}")
    :home => tab.type("Home note", ["C", "D", "E♭"][pick % 3])
    :reload => {
      tab.reload()
      go_to_write(tab)
    }
    :new_tune => {
      open_tune(tab, "Write a new tune")
      @titles.push("Tune {@titles.size}")
      tab.type("Title", @titles[@titles.size - 1])
      @expect_fields(tab)
      @take_step(tab, if pick / 8 % 2 == 0 { :type_well } else { :type_badly }, pick)
    }
    :other_tune => {
      other = @titles[pick % @titles.size]
      if other != title { open_tune(tab, other) }
    }
  }
}

fn Model.expect_fields(self, tab: BrowserTab) {
  tune = saved(tab).song.tune
  for field in ["Melody", "Chords"] {
    (text, unmended) = (tab.value(field), @unmended.get((tune.title, field)))
    expect (tab.attribute(field, "aria-invalid") == "true") == (unmended is not none)
    if unmended is some(typed) {
      expect text == typed
    } else if field == "Melody" {
      expect read_melody(text) == tune.melody
    } else {
      expect read_harmony(text, tune.beats_per_bar) == tune.harmony
    }
  }
}

test "a field keeps a mistake until its own line is changed, and otherwise says what's played" {
  set_time_limit(3m)
  var rng = random.new(each(0..6)), model = Model {}
  tab = open_blank_tune()
  model.take_step(tab, :type_well, rng.below(16))

  var steps = Step.all[..] + Step.all + [Step.type_badly, :other_tune]
  rng.shuffle(edit steps)
  for step in steps {
    model.take_step(tab, step, rng.below(48))
    model.expect_fields(tab)
  }
}
