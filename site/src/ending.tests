import json
import test_tabs { css, wait }
import ./story { color_on_stage, open_at }

with test_tabs

// This is where the bead sits on the thread from Indigo, at (731, 528), to you, at (480, 602).
const bead_x = 607.0
const bead_y = 542.0
const star = "#fff3c4"

test "the gift that saved you is a star, from the night that it was given" {
  tab = open_at(18, :over)
  wait(200ms)
  expect color_on_stage(tab, bead_x, bead_y) == star
  tab.type("Nights shown", "16")
  wait(200ms)
  expect color_on_stage(tab, bead_x, bead_y) != star
  tab.type("Nights shown", "17")
  wait(200ms)
  expect color_on_stage(tab, bead_x, bead_y) == star
}

test "picking a bat lights its threads, and dims the rest" {
  tab = open_at(18, :over)
  for (name, is_lit) in [("Pico", false), ("Indigo", true)] {
    tab.click("Light the threads of {name}")
    wait(200ms)
    expect (color_on_stage(tab, bead_x, bead_y) == star) == is_lit
  }
}

test "the web weaves itself after the last supper, until you move the slider" {
  tab = open_at(18, :supper, is_still: false)
  tab.click("Sleep hungry")
  tab.click("Skip")
  wait(1s)
  expect tab.is_visible("Gifts up to night 5")
  tab.type("Nights shown", "2")
  wait(1s)
  expect tab.is_visible("Gifts up to night 2")
}

test "the ending names the friends who kept you alive, and unmasks the scrounger" {
  tab = open_at(18, :over)
  expect tab.texts(css(".turn h2, .turn p")) == [
    "You saw the season out",
    "Mora and Indigo spared you 3 empty nights. On night 17, Indigo saved your life.",
    "A hermit who hunted where you did, with your luck, would have starved on night 15.",
  ]
  cells = tab.texts(css(".roll-call td"))
  expect cells[..8] == ["Mora scrounger", "4", "4", "5", "Indigo fair", "1", "0", "0"]
  expect cells.has("Luna fair, starved")
}

test "the ledger's figures add up" {
  ledger = open_at(18, :over).texts(css(".ledger"))[0]
  [caught, eaten, spoiled, stored] = ledger.words().list().filter_map(word => word.to_int())
    else panic("the ledger has four figures")
  expect caught == eaten + spoiled + stored and eaten > spoiled
  expect stored == 2  // Fig has a portion left, and so has Mora, who lied to get it.
}

test "a loner starves, and can try the same luck again" {
  tab = open_at(15, :supper, style: :loner)
  tab.click("Sleep hungry")
  expect tab.is_visible("You starved on night 15")
  expect tab.is_visible("No neighbor ever spared you an empty night.")
  tab.click("Same luck again")
  tab.click("Safe dice: the pasture")
  expect tab.is_visible("You caught 2 portions") and tab.is_visible("Feed Mora")
}

test "another season starts afresh, with other luck" {
  tab = open_at(18, :over)
  tab.click("Light the threads of Mora")
  tab.click("Another season")
  expect tab.is_visible("Night 1 of 18") and tab.is_visible("Luna is indifferent to you")
  expect tab.count(css("#neighbor")) == 0
  expect json.parse(tab.stored(:local, "season") else "").at("seed").int() != story.seed
}
