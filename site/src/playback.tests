import test_tabs { css, open_tab, wait }
import ./rules/script { Script }
import ./scene/point { Point }
import ./story { color_on_stage, hex, open_at, open_script }

with test_tabs

test "the result waits for the dice, and a double click rolls them once" {
  tab = open_at(2, :dusk, is_still: false)
  tab.double_click("Safe dice: the pasture")
  expect tab.texts(css(".turn h2")) == ["Out over the pasture…"]
  expect tab.texts(css(".reserves dd"))[0] == "0"
  wait(3.2s)
  expect tab.texts(css(".turn h2")) == ["You caught 3 portions"]
}

test "skipping or reloading gives the same roll" {
  tab = open_at(1, :dusk, is_still: false)
  tab.click("Safe dice: the pasture")
  if each(true, false) { tab.click("Skip") } else { tab.reload() }
  expect tab.is_visible("You caught 2 portions")
}

test "a key does nothing while a move plays out, or if its move isn't allowed, and Escape skips" {
  tab = open_script(Script(1_000_000_375), is_still: false)
  for (key, heading) in [
    ("s", "Out over the pasture…"),
    ("d", "Out over the pasture…"),
    ("escape", "You caught 1 portion"),
    ("d", "The roost settles…"),
    ("escape", "Suppertime"),
    ("f", "Suppertime"),
  ] {
    tab.press(key)
    expect tab.texts(css(".turn h2")) == [heading]
  }
}

test "a gift can be taken back while it's in the air" {
  tab = open_at(1, :sharing, is_still: false)
  tab.click("Feed Mora")
  wait(200ms)
  tab.click("Take it back")
  wait(1s)
  expect tab.texts(css(".reserves dd"))[0] == "2" and tab.is_visible("Feed Mora")
}

test "a move in another tab ends this one's cutscene" {
  tab = open_at(1, :dusk, is_still: false)
  tab.click("Safe dice: the pasture")
  open_tab("/").click("Keep to yourself")
  wait(200ms)
  expect tab.texts(css(".turn h2")) == ["Suppertime"]
}

test "the canvas shows a drop on two of the three dice" {
  tab = open_at(1, :sharing)
  wait(200ms)
  middles = [396.0, 480.0, 564.0].map(x => hex(color_on_stage(tab, Point(x, 648.0))))
  expect middles.sorted() == ["#c72a45", "#c72a45", "#f3ead6"]
}

test "sound stays on after a reload, and a hunt plays out with it" {
  tab = open_at(1, :dusk)
  tab.click("Turn sound on")
  tab.reload()
  tab.click("Safe dice: the pasture")
  wait(3.2s)
  expect tab.is_visible("You caught 2 portions") and tab.is_visible("Turn sound off")
}
