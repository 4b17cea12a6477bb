import test_tabs { css }
import ./rules/hunt { Hunt, Hunts }
import ./rules/mind { Nature }
import ./story { open_at }

with test_tabs

test "supper reports who fed whom" {
  expect open_at(11, :supper).texts(css(".news p"))
    == ["Mora fed Indigo.", "Pico fed Luna and Cacao."]
}

test "a plea that nobody answers is followed by a death, and by the next night's storm" {
  tab = open_at(16, :supper)
  expect tab.texts(css(".turn h2")) == ["Nobody came"]
  expect tab.texts(css(".news p")) == ["Cacao fed Pico.", "Fig, Luna and Nettle begged in vain."]
  tab.click("Sleep hungry")
  expect tab.is_visible("Luna starved in the night.") and tab.is_visible("Night 17 of 18")
  expect tab.attribute(css("li[aria-current=true]"), "aria-label") == "Night 17: Storm"
  expect tab.count(css(".calendar .past")) == 16
}

test "you hear who caught you lying" {
  tab = open_at(1, :sharing)
  tab.click("Pretend to be hungry")
  expect tab.texts(css(".news p")) == ["Fig fed Mora.", "Mora, Luna and Nettle caught you lying."]
}

test "a fourth plea in six nights is doubted by all but your witness" {
  tab = open_at(18, :sharing)
  expect tab.has_text(css("#beg-outcome"), "It's true, as Mora saw. You've begged so often")
  tab.click("Beg for supper")
  expect tab.is_visible("Fig, Pico, Cacao, Nettle and Indigo found your plea suspicious.")
}

test "you're warned before you hoard in front of a beggar, or let food spoil" {
  (night, warning) = each(
    (1, "Take 2 portions to supper. Mora saw your catch, and may resent it."),
    (8, "Take 5 portions to supper. Even if you feast, 2 will spoil."),
  )
  expect open_at(night, :sharing).texts(css("#settle-outcome")) == [warning]
}

test "a beggar who watched you hoard remembers it" {
  // You catch four under a clear moon, beside Mora, and then share with nobody.
  var home = Roost([Nature.fair; 8], [])
  var hunts: Hunts = [Hunt { ground: :pasture, patch: 0, roll: [1] }; 8]
  hunts[you] = Hunt { ground: :forest, patch: 0, roll: [4] }
  hunts[2] = Hunt { ground: :forest, patch: 0, roll: [0] }
  home.come_home(hunts)
  home.share()
  expect after_sharing(home)
    == ["Mora begged in vain.", "Mora will remember that you shared none of your catch."]
  home.sleep(:feast)
  expect home.minds[2].about[you].snubs == 1
}
