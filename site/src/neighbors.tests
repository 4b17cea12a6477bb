import test_tabs { css }
import ./story { open_at }

with test_tabs

test "feeding a beggar makes a friend, and the onlookers warm to you" {
  tab = open_at(1, :sharing)
  expect tab.texts(css(".speech")) == ["I'm hungry"] and tab.count(css(".hearts .full")) == 0
  tab.click("Give to Mora")
  expect tab.texts(css(".speech")) == ["Thank you!"]
  expect tab.count(css(".hearts .full")) == 2 + 6
  tab.click("Mora counts you as a friend")
  expect tab.texts(css("#neighbor li")) == ["You answered its plea ×1"]
  tab.click("Fig is warming to you")
  expect tab.texts(css("#neighbor li")) == ["You fed another beggar ×1"]
}

test "only the three who watched you hunt resent your lie" {
  tab = open_at(1, :sharing)
  tab.click("Pretend to be hungry")
  tab.click("Eat and store")
  for name in ["Mora", "Luna", "Nettle"] { expect tab.is_visible("{name} resents you") }
  for name in ["Fig", "Pico", "Cacao", "Indigo"] {
    expect tab.is_visible("{name} is indifferent to you")
  }
}

test "you can give away all that you have, and no more" {
  tab = open_at(1, :sharing)
  tab.click("Pico is indifferent to you")
  tab.click("Give Pico a portion")
  tab.click("Give Pico a portion")
  expect tab.count(css(".feed, .give")) == 0
  expect tab.texts(css("#neighbor li")) == ["You gave it a present ×2"]
  expect tab.is_visible("You have no supper. An empty night will leave you with two dice.")
}

test "a plea comes with what you know, and not with the truth" {
  // It's foggy, and Mora is lying.
  tab = open_at(10, :sharing)
  again = "You didn't see it hunt. It begged in vain last night."
  expect tab.texts(css(".pleas b")) == ["Fig", "Mora", "Luna", "Cacao", "Nettle"]
  expect tab.texts(css(".pleas small")) == ["You didn't see it hunt.", again, again, again, again]
}

test "a bat that has starved is marked as gone" {
  tab = open_at(17, :dusk)
  tab.click("Luna has starved")
  expect tab.texts(css("#neighbor h3")) == ["Luna has starved"]
}

test "you're told when a neighbor begs too often, or lies to your face" {
  (night, row, evidence) = each(
    (14, 1, "Suspicious: 4 pleas in the last 6 nights."),  // Luna begged on nights 9 to 12.
    (18, 0, "A lie! You saw it catch 1 portion."),
  )
  expect open_at(night, :sharing).texts(css(".pleas small"))[row] == evidence
}
