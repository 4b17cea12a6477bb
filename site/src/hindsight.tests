// Which nights and whose threads the web of gifts shows.
import test_tabs { css, wait }
import ./cast
import ./scene/point { Point }
import ./story { color_on_stage, hex, open_at }

with test_tabs

// This is where the bead sits on the thread from Indigo, at (731, 528), to you, at (480, 602).
const indigos_gift = Point(607.0, 542.0)
const star = "#fff3c4"

test "the gift that saved you is a star, from the night that it was given" {
  tab = open_at(18, :over)
  wait(200ms)
  expect hex(color_on_stage(tab, indigos_gift)) == star
  tab.type("Nights shown", "16")
  wait(200ms)
  expect hex(color_on_stage(tab, indigos_gift)) != star
  tab.type("Nights shown", "17")
  wait(200ms)
  expect hex(color_on_stage(tab, indigos_gift)) == star
}

test "picking a bat lights its threads, and dims the rest" {
  tab = open_at(18, :over)
  for (name, is_lit) in [("Pico", false), ("Indigo", true)] {
    tab.click("Light the threads of {name}")
    wait(200ms)
    expect (hex(color_on_stage(tab, indigos_gift)) == star) == is_lit
  }
}

test "the web opens on your threads, though you were looking at a neighbor" {
  tab = open_at(18, :supper)
  tab.click(css(".tag", text: "Pico"))
  tab.click("Sleep hungry")
  wait(200ms)
  expect hex(color_on_stage(tab, indigos_gift)) == star
}

test "a pick in the roost never reaches the web, nor one in the web the roost" {
  set_time_limit(120s)
  tab = open_at(18, :supper)
  (before, finished) = (story.until(18, :supper), story.until(18, :over))
  for bat in bats.all {
    if bat != you { tab.click(css(".tag", text: cast.name(bat))) }
    history = tab.texts(css("#neighbor h3"))

    // These arrive as another tab's moves, so none of this tab's handlers can tidy up.
    story.load(tab, finished)
    expect tab.texts(css(".knot[aria-pressed=true]")) == ["You"]
    tab.click(css(".knot", text: cast.name(bat)))
    expect tab.texts(css(".knot[aria-pressed=true]")) == [cast.name(bat)]
    story.load(tab, before)
    expect tab.texts(css("#neighbor h3")) == history
  }
}

test "the web weaves itself after the last supper, until you move the slider" {
  tab = open_at(18, :supper, is_still: false)
  tab.click("Sleep hungry")
  tab.click("Skip")
  wait(1s)
  expect tab.is_visible("Gifts up to night 5")
  tab.type("Nights shown", "2")
  wait(1s)
  expect tab.is_visible("Gifts up to night 2")
}
