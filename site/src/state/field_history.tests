import test_tabs { BrowserTab }
import ../helpers { open_blank_tune }

with test_tabs

fn with_title(title: Str, keys: [Text]) -> BrowserTab {
  tab = open_blank_tune()
  tab.type("Title", title)
  for key in keys { tab.press(key) }
  tab
}

fn titles_after(tab: BrowserTab, key: Str, presses: Size) -> List<Text> {
  List.filled_by(presses, _ => {
    tab.press(key)
    tab.value("Title")
  })
}

test "a run of typing or of deleting is one step, until the caret moves" {
  set_time_limit(2m)
  tab = with_title("Café air", [
    "backspace", "backspace", "r", "t", "home", "delete", "delete", "S", "o", "end", "s",
  ])

  titles: List<Text> = ["Sofé art", "fé art", "Café art", "Café a", "Café air"]
  expect titles_after(tab, "ctrl+z", 5) == titles
  expect titles_after(tab, each("ctrl+shift+z", "ctrl+y"), 6)
    == titles[..4].reversed() + ["Sofé arts", "Sofé arts"]
}

test "text that I've typed over can be brought back" {
  set_time_limit(2m)
  tab = with_title("Air", ["ctrl+a", "J", "i", "g"])
  expect titles_after(tab, "ctrl+z", 1) == ["Air"]
}

test "the caret goes to the edit that's undone or redone" {
  set_time_limit(2m)
  tab = with_title("Été", ["left", "x", "end", "ctrl+z"])
  is_redone = each(true, false)
  if is_redone {
    for key in ["home", "ctrl+shift+z"] { tab.press(key) }
  }

  tab.press("o")
  expect tab.value("Title") == if is_redone { "Étxoé" } else { "Étoé" }
}

test "new typing takes the place of what could be redone" {
  set_time_limit(2m)
  tab = with_title("Air", ["home", "x", "ctrl+z", "y"])
  expect titles_after(tab, "ctrl+shift+z", 1) == ["yAir"]
  expect titles_after(tab, "ctrl+z", 1) == ["Air"]
}

test "the keys stay with their field, though another was typed in later" {
  set_time_limit(2m)
  tab = with_title("Air", ["home", "x"])
  tab.type("Melody", "C4 D")
  tab.focus("Chords")
  expect titles_after(tab, "ctrl+z", 1) == ["xAir"] and tab.is_focused("Chords")
  tab.focus("Title")
  expect titles_after(tab, "ctrl+z", 1) == ["Air"] and tab.value("Melody") == "C4 D"
}
