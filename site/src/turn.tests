import test_tabs { css }
import ./story { open_at }

with test_tabs

test "dusk shows each die, its odds and who else is going" {
  tab = open_at(1, :dusk)
  expect tab.texts(css(".odds"))
    == ["Roll 3 dice: 88% chance of food", "Roll 3 dice: 70% chance of food"]
  expect tab.texts(css(".company"))
    == ["Going there too: Mora, Pico, Luna, Cacao, Nettle and Indigo", "Going there too: Fig"]
  expect tab.count(css(".pasture i")) == 3 and tab.count(css(".forest i")) == 6
}

test "a starving bat has one die, even in a storm" {
  tab = open_at(17, :dusk)
  expect tab.texts(css(".reserves dd")) == ["0", "2 of 3"]
  expect tab.texts(css(".odds"))
    == ["Roll 1 die: 33% chance of food", "Roll 1 die: 17% chance of food"]
}

test "you hunt, feed a beggar and eat what's left" {
  tab = open_at(1, :dusk)
  tab.click("Safe dice: the pasture")
  expect tab.is_visible("You caught 2 portions")
  expect tab.texts(css(".witnesses"))
    == ["Mora, Luna and Nettle saw your roll, and you saw theirs (Mora 0, Luna 1, Nettle 1)."]
  expect tab.texts(css(".pleas small")) == ["You saw it catch nothing."]
  tab.click("Feed Mora")
  expect tab.texts(css(".reserves dd")) == ["1", "0 of 3"]
  tab.click("Done sharing")
  tab.click("Eat and sleep")
  expect tab.texts(css(".reserves dd")) == ["0", "0 of 3"]
}

test "a gift can be taken back, even after a reload, and then you may beg again" {
  tab = open_at(1, :sharing)
  tab.click("Feed Mora")
  expect not tab.is_visible("Pretend to be hungry")
  tab.reload()
  tab.click("Take it back")
  expect tab.texts(css(".reserves dd"))[0] == "2" and tab.is_visible("Pretend to be hungry")
}

test "a second portion buys either a store or a fourth die" {
  (choice, store, odds) = each(
    ("Eat and store", "1", "Roll 3 dice: 70% chance of food"),
    ("Feast", "0", "Roll 4 dice: 80% chance of food"),
  )
  tab = open_at(1, :sharing)
  tab.click("Keep to yourself")
  tab.click(choice)
  expect tab.texts(css(".reserves dd"))[0] == store and tab.texts(css(".odds"))[0] == odds
}

test "you're told how a plea would go down" {
  (night, warning) = each(
    (1, "A lie, and Mora, Luna and Nettle will know."),
    (2, "A lie, but nobody can prove it."),
    (13, "A lie, but nobody can prove it."),  // You caught nothing, but have a portion in store.
    (15, "It's true, though nobody saw."),
    (16, "It's true, as Fig, Mora and Cacao saw."),
  )
  expect open_at(night, :sharing).texts(css("#beg-outcome")) == [warning]
}

test "on your third empty night, begging saves you and pride doesn't" {
  tab = open_at(17, :sharing)
  expect tab.is_visible("You have no supper. A third empty night will kill you.")
  if each(true, false) {
    tab.click("Beg for supper")
    expect tab.is_visible("Indigo fed you") and tab.is_visible("Eat and sleep")
  } else {
    tab.click("Keep to yourself")
    expect tab.is_visible("Sleep hungry")
  }
}

test "with no animation to wait for, a double click still makes just one move" {
  tab = open_at(1, :sharing)
  tab.click("Keep to yourself")
  tab.double_click("Eat and store")
  expect tab.texts(css(".turn h2")) == ["Where will you hunt?"]
}

test "supper says what would be eaten, stored and spoiled" {
  tab = open_at(8, :supper)
  expect tab.texts(css(".outcome")) == [
    "Eat 1, store 1, and let 2 spoil.",
    "Eat 2, store 1, and let 1 spoil. You'll roll an extra die tomorrow.",
  ]
}

test "gifts are taken back one at a time, the latest first, and only until you finish sharing" {
  tab = open_at(1, :sharing)
  tab.click("Give to Pico")
  tab.click("Feed Mora")
  tab.click("Take it back")
  expect tab.texts(css(".reserves dd"))[0] == "1"
  expect tab.has_text(css(".given"), "You gave Pico a portion.") and tab.is_visible("Take it back")
  tab.click("Done sharing")
  expect tab.is_visible("You fed Pico.") and not tab.is_visible("Take it back")
}
