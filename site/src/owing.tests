// What the page shows while you owe a portion, and when your promise is kept, breaks or lapses.
import test_tabs { css, wait }
import ./rules/bats { you }
import ./rules/figs_loan { breaks_promise, owing_fig, unfed }
import ./rules/players { first_moment }
import ./rules/script { Script, cacao, fig, luna, pico }
import ./rules/season { Phase }
import ./story { open_script }

with test_tabs

const warning_on_begging = breaks_promise + " But you can then ask for more time."

test "the panel and the cave show whom you owe in every phase, and only the due night warns" {
  set_time_limit(120s)
  tab = open_script(unfed())
  expect tab.count(css(".debt, .owed")) == 0
  tab.click("Ask Fig")
  expect tab.texts(css(".debt p")) == ["You owe Fig a portion by night 5."]
  for night in 3..=5 {
    for phase in [Phase.dusk, :sharing, :supper] {
      owing = owing_fig().until(night, phase)
      story.load(tab, owing)
      ending = if night == 5 { ", which is tonight." } else { "." }
      expect tab.texts(css(".debt p")) == ["You owe Fig a portion by night 5{ending}"]
      expect tab.texts(css(".perch:has(.owed) .tag")) == ["Fig"]
      expect tab.is_visible("Repay Fig") == (phase == :sharing and owing.food(you) > 0)
      warnings: List<Text> = match (night, phase) {
        (5, :sharing) => [warning_on_begging, breaks_promise]
        (5, :supper) => [breaks_promise]
        else => []
      }

      expect tab.texts(css(".choice .due")) == warnings
      if not warnings.is_empty() {
        expect tab.count(css(".choice:not(:has(#time-outcome))")) == warnings.size
      }
    }
  }

  tab.click("Sleep hungry")
  expect tab.texts(css(".promise-news"))
    == ["You broke your promise to Fig, and the whole roost trusts you less."]
  expect tab.count(css(".debt, .owed")) == 0 and tab.is_visible("Fig resents you")
}

test "repaying keeps your promise, and taking the gift back reopens it" {
  tab = open_script(owing_fig().until(3, :sharing))
  expect tab.is_visible("Fig doubts you")
  tab.click("Repay Fig")
  expect tab.texts(css(".reserves dd, .debt p")) == ["2", "0 of 3", "You kept your promise to Fig."]
  expect tab.is_visible("Fig is warming to you") and not tab.is_visible("Repay Fig")
  expect tab.count(css(".owed")) == 0
  tab.click("Take it back")
  expect tab.texts(css(".reserves dd, .debt p"))
    == ["3", "0 of 3", "You owe Fig a portion by night 5."]
  expect tab.is_visible("Fig doubts you") and tab.count(css(".owed")) == 1
  tab.click("Repay Fig")
  tab.click("Done sharing")
  tab.click("Eat and store")
  expect tab.is_visible("Night 4 of 18") and tab.count(css(".debt, .promise-news")) == 0
}

test "feeding your lender when it begs both answers its plea and keeps your promise" {
  tab = open_script(Script(1_000_000_004).borrow(1, luna).until(2, :sharing))
  expect tab.is_visible("You caught 2 portions") and tab.is_visible("Luna doubts you")
  tab.click("Feed Luna")
  expect tab.texts(css(".debt p")) == ["You kept your promise to Luna."]
  expect tab.is_visible("Fig is warming to you")
  tab.click("Luna counts you as a friend")
  expect tab.texts(css("#neighbor div:first-of-type li"))
    == ["You answered its plea ×1", "You kept a promise to it ×1", "It fed you ×1"]
}

test "what you owe stays on the panel while a move plays out, and its end isn't given away" {
  tab = open_script(owing_fig().until(5, :supper), is_still: false)
  tab.click("Sleep hungry")
  expect tab.texts(css(".debt p, .turn h2"))
    == ["You owe Fig a portion by night 5, which is tonight.", "The day goes by…"]
  wait(4s)
  expect tab.count(css(".debt")) == 0 and tab.count(css(".promise-news")) == 1
}

test "the next dusk, and no later one, says that a promise lapsed" {
  dusk = Script(1_000_000_802).until(6, :supper).then(:ask(pico)).until(10, :dusk)
  tab = open_script(dusk)
  expect tab.texts(css(".promise-news"))
    == ["Your promise to Pico has lapsed, and nobody holds it against you."]
  story.load(tab, dusk.until(11, :dusk))
  expect tab.is_visible("Night 11 of 18") and tab.count(css(".promise-news")) == 0
}

test "a supper that will kill you doesn't warn that it breaks your promise" {
  tab = open_script(Script(1_000_000_899).until(3, :supper).then(:ask(cacao)).until(6, :supper))
  expect tab.texts(css(".debt p")) == ["You owe Cacao a portion by night 6, which is tonight."]
  expect tab.texts(css(".outcome")) == [
    "You can ask just once. Cacao will agree unless it saw you catch something.",
    "A third empty night will kill you.",
  ]
}

test "on the due night, you're warned off feasting or giving your last portion away" {
  due = first_moment((it, move) => {
    move is :hunt(_) and it.game.due_tonight()?.lender == fig and it.food(you) == 2
  })

  tab = open_script(due.then(:settle))
  expect tab.texts(css("#modest-outcome .due, #feast-outcome .due")) == [breaks_promise; 2]
  story.load(tab, due)
  tab.click(css(".tag", text: "Mora"))
  expect tab.texts(css(".due")) == [breaks_promise, warning_on_begging]
  tab.click("Give Mora a portion")
  last_portion = "Give your last portion to anyone but Fig, and you'll break your promise."
  expect tab.texts(css(".due")) == [last_portion, breaks_promise, last_portion]
  tab.click(css(".tag", text: "Fig"))
  expect tab.texts(css(".due")) == [last_portion, breaks_promise]
  tab.click("Give Fig a portion")
  expect tab.count(css(".due")) == 0 and tab.is_visible("You kept your promise to Fig.")
}

test "a neighbor's history has the promises kept to it, broken to it and broken to others" {
  tab = open_script(owing_fig().until(3, :sharing).then(:give(fig)))
  tab.click(css(".tag", text: "Fig"))
  expect tab.texts(css("#neighbor li")) == [
    "You gave it a present ×1",
    "You kept a promise to it ×1",
    "It fed you ×1",
    "It answered your plea ×1",
  ]
  story.load(tab, owing_fig().until(6, :dusk))
  expect tab.texts(css("#neighbor li"))[..2] == ["It fed you ×1", "You broke a promise to it ×1"]
  tab.click(css(".tag", text: "Indigo"))
  expect tab.texts(css("#neighbor li"))[..2]
    == ["You had plenty while it begged ×1", "You broke a promise to another ×1"]
}
