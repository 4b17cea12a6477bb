import json
import test_tabs { css, open_tab, wait }
import ./rules/players { Style, next_move }
import ./rules/season { Move, Phase, least_new_seed }
import ./scene/point { Point }
import ./story { color_on_stage, hex, open_at }

with test_tabs

test "the canvas shows you, in gold, hanging in the middle of the roost" {
  tab = open_tab("/")
  wait(100ms)
  expect hex(color_on_stage(tab, Point(536.0, 183.0))) == "#f4c469"
}

test "the keys do nothing to the game while the rules are open" {
  tab = open_at(1, :dusk)
  tab.click("How to play")
  tab.press("s")
  tab.click("Got it")
  expect tab.is_visible("Where will you hunt?") and tab.count(css(".welcome")) == 1
  tab.press("s")
  expect tab.is_visible("You caught 2 portions") and tab.count(css(".welcome")) == 0
}

test "leaving a season that's under way asks first" {
  tab = open_at(5, :sharing)
  tab.click("New season")
  tab.click("Stay")
  expect tab.is_visible("Night 5 of 18")
  tab.click("New season")
  tab.click("Leave")
  expect tab.is_visible("Night 1 of 18")
}

test "leaving during the last supper asks first, since you haven't seen the ending" {
  tab = open_at(18, :supper, is_still: false)
  tab.click("Sleep hungry")
  tab.click("New season")
  expect tab.is_visible("Leave this roost?")
  tab.click("Stay")
  wait(4s)
  expect tab.is_visible("You saw the season out")
}

test "\"New season\" asks first from your first move until the ending is on the screen" {
  set_time_limit(120s)
  (night, style) = each((1, Style.sharer), (15, Style.loner), (18, Style.sharer))
  tab = open_at(night, :dusk, style: style, is_still: false)
  tab.set_frame_rate(1)
  var played = story.until(night, :dusk, style: style).game
  while played.night() + 1 == night and played.phase != :over {
    move = next_move(played, style)
    played.play(move)
    if move == :give(2) { tab.click("Feed Mora") } else { tab.press(key_for(move)) }

    // Once while the move plays out, and once after.
    for _ in 0..2 {
      has_ended = tab.is_visible("The web of gifts")
      tab.click("New season")
      expect tab.is_visible("Leave this roost?") == not has_ended
      if not has_ended { tab.click("Stay") }
      wait(4s)
    }
  }

  expect tab.is_visible("Night 1 of 18") == (played.phase == :over)
}

test "a first visit and a new season each get a seed whose forecast gives nothing away" {
  tab = open_tab("/")
  if each(true, false) { tab.click("New season") } else { tab.press("s") }
  expect json.parse(tab.stored(:local, "season") else "").at("seed").int() >= least_new_seed
}

table key_for(move: Move) -> Str {
  :hunt(:pasture) => "s"
  :hunt(:forest)  => "r"
  :beg            => "b"
  :sup(:modest)   => "e"
  :sup(:feast)    => "f"
  else            => "d"
}

test "a whole season can be played through" {
  set_time_limit(120s)
  tab = open_at(1, :dusk)
  for move in story.until(18, :over).moves {
    if move == :give(2) { tab.click("Feed Mora") } else { tab.press(key_for(move)) }
  }

  expect tab.has_text(css(".thanks"), "On night 17, Indigo saved your life.")
}

test "every phase fits a phone" {
  set_time_limit(120s)
  tab = open_at(18, each(Phase.all))
  for width in [360, 359, 340, 320] {
    tab.resize(width, 740)
    expect not tab.overflows_horizontally(css("html"))
  }
}

test "a damaged save, or one with moves out of turn, still gives a game" {
  tab = open_at(5, :dusk)
  tab.store(:local, "season", each("bats", `{"seed":-1,"moves":["beg",{"give":3},"settle"]}`))
  tab.reload()
  expect tab.is_visible("Night 1 of 18") and tab.is_visible("Where will you hunt?")
}

test "clicking at random never breaks the page" {
  set_time_limit(120s)
  open_at(16, :dusk, is_still: each(true, false)).run_random_steps(50)
}
