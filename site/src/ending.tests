import test_tabs { css, wait }
import ./story { color_on_stage, open_at }

with test_tabs

// This is where the bead sits on the thread from Indigo, at (731, 528), to you, at (480, 602).
const bead_x = 607.0
const bead_y = 542.0
const star = "#fff3c4"

test "the gift that saved you is a star, from the night that it was given" {
  tab = open_at(18, :over)
  wait(200ms)
  expect color_on_stage(tab, bead_x, bead_y) == star
  tab.type("Nights shown", "16")
  wait(200ms)
  expect color_on_stage(tab, bead_x, bead_y) != star
  tab.type("Nights shown", "17")
  wait(200ms)
  expect color_on_stage(tab, bead_x, bead_y) == star
}

test "picking a bat lights its threads, and dims the rest" {
  tab = open_at(18, :over)
  for (name, is_lit) in [("Pico", false), ("Indigo", true)] {
    tab.click("Light the threads of {name}")
    wait(200ms)
    expect (color_on_stage(tab, bead_x, bead_y) == star) == is_lit
  }
}

test "the web weaves itself after the last supper, until you move the slider" {
  tab = open_at(18, :supper, is_still: false)
  tab.click("Sleep hungry")
  tab.click("Skip")
  wait(1s)
  expect tab.is_visible("Gifts up to night 5")
  tab.type("Nights shown", "2")
  wait(1s)
  expect tab.is_visible("Gifts up to night 2")
}
