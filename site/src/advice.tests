import test_tabs { BrowserTab, css }
import ./rules/bats { you }
import ./rules/body { Appetite }
import ./rules/dice { Weather }
import ./rules/script { Script, usual_move }
import ./rules/season { least_new_seed }
import ./story { open_script }

with test_tabs

// This starts at the roost with no food, and begs in vain.
fn expect_warning(tab: BrowserTab, warning: Str) {
  expect tab.texts(css("#settle-outcome")) == ["You have no supper. {warning}"]
  tab.click("Beg for supper")
  expect tab.is_visible("Sleep hungry") and tab.texts(css("#modest-outcome")) == [warning]
}

test "the warning before an empty night counts tomorrow's storm" {
  tab = open_script(Script(1_000_000_292).until(6, :sharing))
  expect_warning(tab, "An empty night will leave you with one die in tomorrow's storm.")
  tab.click("Sleep hungry")
  expect tab.has_text(css(".weather"), "Storm.") and tab.has_text(css(".odds"), "Roll 1 die:")
}

test "the last night's warning says nothing of dice" {
  (seed, empty_nights) = each((1_000_000_001, 0), (1_000_000_013, 1))
  tab = open_script(Script(seed).until(18, :sharing))
  expect tab.texts(css(".reserves dd")) == ["0", "{empty_nights} of 3"]
  expect_warning(tab, "It's the last night, and going hungry won't kill you.")
}

test "the other warnings give two dice, one die or death" {
  (seed, night, warning) = each(
    (1_000_000_007, 1, "An empty night will leave you with two dice."),
    (1_000_000_044, 8, "A second empty night will leave you with one die."),
    (1_000_000_003, 18, "A third empty night will kill you."),
  )
  expect_warning(open_script(Script(seed).until(night, :sharing)), warning)
}

// Finds a night for each case of your food, your hunger and the next night's weather, if it has
// one.
fn nights_of_each_kind(food: Int) -> List<Script> {
  var found = Map<(Int, Weather?), Script>()
  for seed in least_new_seed..least_new_seed + 300 {
    var played = Script(seed)
    while played.game.phase != :over {
      next = played.then(usual_move(played.game))
      if played.game.phase == :sharing and played.food(you) == food and next.food(you) == food {
        tomorrow = played.game.forecast.get(played.game.night() + 1)
        found[(played.game.roost.body(you).empty_nights, tomorrow)] = played
      }

      played = next
    }
  }

  found.values()
}

// This counts the dice that you really roll after this supper, if you ever roll again.
fn dice_rolled_after(supper: Script, appetite: Appetite) -> Int? {
  dusk = supper.then(:sup(appetite))
  if dusk.game.phase == :over { return none }
  dusk.then(:hunt(:pasture)).game.roost.tonight.hunts[you]?.roll.size
}

fn dice_named_in(warning: Str) -> Int? {
  if warning.contains("one die") { 1 } else if warning.contains("two dice") { 2 } else { none }
}

test "whatever your hunger and the forecast, the warning before an empty night comes true" {
  set_time_limit(120s)
  (tab, nights) = (story.open_at(1, :dusk), nights_of_each_kind(0))
  expect nights.size == 3 * (Weather.all.size + 1)
  for sharing in nights {
    supper = sharing.then(:beg)
    dawn = supper.then(:sup(:modest)).game
    for (played, choice) in [(sharing, "#settle-outcome"), (supper, "#modest-outcome")] {
      story.load(tab, played)
      warning = tab.texts(css(choice))[0]
      expect dice_named_in(warning) == dice_rolled_after(supper, :modest)
      expect warning.contains("will kill you") == not dawn.roost.body(you).is_alive()
      expect warning.contains("last night")
        == (dawn.phase == :over and dawn.roost.body(you).is_alive())
      expect not warning.contains("storm") or dawn.weather() == :storm
    }
  }
}

test "whatever the forecast, a feast promises an extra die just when you then roll one" {
  set_time_limit(120s)
  tab = story.open_at(1, :dusk)
  nights = nights_of_each_kind(2).filter(it => it.game.roost.body(you).empty_nights == 0)
  expect nights.size == Weather.all.size + 1
  for sharing in nights {
    supper = sharing.then(:settle)
    story.load(tab, supper)
    gains_one = dice_rolled_after(supper, :modest) is some(count)
      and dice_rolled_after(supper, :feast) == count + 1
    expect tab.has_text(css("#feast-outcome"), "an extra die") == gains_one
  }
}
