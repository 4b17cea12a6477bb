import test_tabs { BrowserTab, css }
import ./rules/script { Script }
import ./story { open_script }

with test_tabs

// This starts at the roost with no food, and begs in vain.
fn expect_warning(tab: BrowserTab, warning: Str) {
  expect tab.texts(css("#settle-outcome")) == ["You have no supper. {warning}"]
  tab.click("Beg for supper")
  expect tab.is_visible("Sleep hungry") and tab.texts(css("#modest-outcome")) == [warning]
}

test "the warning before an empty night counts tomorrow's storm" {
  tab = open_script(Script(1_000_000_292).until(6, :sharing))
  expect_warning(tab, "An empty night will leave you with one die in tomorrow's storm.")
  tab.click("Sleep hungry")
  expect tab.has_text(css(".weather"), "Storm.") and tab.has_text(css(".odds"), "Roll 1 die:")
}

test "the last night's warning says nothing of dice" {
  (seed, empty_nights) = each((1_000_000_001, 0), (1_000_000_013, 1))
  tab = open_script(Script(seed).until(18, :sharing))
  expect tab.texts(css(".reserves dd")) == ["0", "{empty_nights} of 3"]
  expect_warning(tab, "It's the last night, and going hungry won't kill you.")
}

test "the other warnings give two dice, one die or death" {
  (seed, night, warning) = each(
    (1_000_000_007, 1, "An empty night will leave you with two dice."),
    (1_000_000_044, 8, "A second empty night will leave you with one die."),
    (1_000_000_003, 18, "A third empty night will kill you."),
  )
  expect_warning(open_script(Script(seed).until(night, :sharing)), warning)
}
