// Asking your lender for one more night, as the page shows it.
import test_tabs { BrowserTab, css, wait }
import ./rules/bats { you }
import ./rules/figs_loan { breaks_promise, owing_fig }
import ./rules/script { Script, fig, mora, nettle }
import ./story { open_script }

with test_tabs

const ask_fig = "Ask Fig for one more night"
const ask_mora = "Ask Mora for one more night"

fn choices(tab: BrowserTab) -> List<Text> { tab.texts(css(".choice strong")) }

test "your lender gives you one more night, even after a reload, and then the promise breaks" {
  tab = open_script(owing_fig().until(5, :sharing))
  expect tab.texts(css("#beg-outcome .due, #settle-outcome .due"))
    == ["{breaks_promise} But you can then ask for more time.", breaks_promise]
  tab.click("Beg for supper")
  expect choices(tab) == [ask_fig, "Sleep hungry"]
  tab.click(ask_fig)
  for _ in 0..2 {
    expect tab.texts(css(".reply b, .reply q")) == ["Fig", "One more night, then."]
    expect tab.has_text(css(".reply"), "The whole roost hears.")
    expect tab.texts(css(".debt p")) == ["You owe Fig a portion by night 6."]
    expect choices(tab) == ["Sleep hungry"] and tab.count(css(".due")) == 0
    tab.reload()
  }

  tab.click("Sleep hungry")
  expect tab.texts(css(".debt p")) == ["You owe Fig a portion by night 6, which is tonight."]
  expect tab.count(css(".promise-news")) == 0 and tab.is_visible("Fig doubts you")
  tab.click("Safe dice: the pasture")
  expect tab.texts(css(".due")) == [breaks_promise; 2]
  tab.click("Beg for supper")
  expect choices(tab) == ["Sleep hungry"] and tab.texts(css(".due")) == [breaks_promise]
  expect tab.texts(css(".asking, .reply")) == ["You can't ask for a loan while you owe Fig."]
  tab.click("Sleep hungry")
  expect tab.texts(css(".promise-news"))
    == ["You broke your promise to Fig, and the whole roost trusts you less."]
}

test "there's no button if you keep to yourself, or before the due night" {
  played = each(
    owing_fig().until(5, :sharing).then(:settle),
    Script(1_000_000_775).borrow(1, mora).until(3, :sharing).then(:beg),
  )
  tab = open_script(played)
  expect tab.count(css(".debt")) == 1 and not tab.screen().contains("one more night")
}

test "you can repay on the new night, and taking it back leaves the promise due that night" {
  repaying =
    Script(1_000_000_296).borrow(1, mora).until(4, :supper).then(:ask_for_time).until(5, :sharing)
  tab = open_script(repaying)
  tab.click("Repay Mora")
  expect tab.texts(css(".debt p")) == ["You kept your promise to Mora."]
  tab.click("Take it back")
  expect tab.texts(css(".debt p")) == ["You owe Mora a portion by night 5, which is tonight."]
  story.load(tab, repaying.then(:give(mora)).finish())
  expect tab.texts(css(".loans li")) == ["Mora's loan of night 1: promise kept."]
}

test "a second promise to the same lender can have one more night too" {
  repaid = Script(1_000_002_207)
    .borrow(1, fig)
    .until(4, :supper)
    .then(:ask_for_time)
    .until(5, :sharing)
    .then(:give(fig))
  expect repaid.food(you) == 0
  again = repaid.then(:settle).borrow(6, fig)
  tab = open_script(again)
  expect tab.texts(css(".debt p")) == ["You owe Fig a portion by night 9."]
  due = again.until(9, :supper)
  story.load(tab, due)
  tab.click(ask_fig)
  expect tab.texts(css(".reply b, .reply q")) == ["Fig", "One more night, then."]
  story.load(tab, due.then(:ask_for_time).until(11, :dusk))
  expect tab.has_text(css(".promise-news"), "You broke your promise to Fig")
  story.load(tab, due.then(:ask_for_time).finish())
  expect tab.texts(css(".turn h2, .loans li")) == [
    "You starved on night 15",
    "Fig's loan of night 1: promise kept.",
    "Fig's loan of night 6: promise broken.",
  ]
}

test "asking for time doesn't take away the reason that you can't ask for a loan" {
  tab = open_script(owing_fig().until(5, :supper).then(:ask_for_time))
  expect tab.texts(css(".asking")) == ["You can't ask for a loan while you owe Fig."]
}

test "a liar who's refused is still warned, and can't ask again, even by reloading" {
  tab = open_script(Script(1_000_000_003).borrow(1, fig).until(4, :sharing))
  tab.click("Pretend to be hungry")
  tab.click(ask_fig)
  for _ in 0..2 {
    expect tab.texts(css(".reply b, .reply q")) == ["Fig", "Not for a liar."]
    expect not tab.has_text(css(".reply"), "roost") and not tab.is_visible(ask_fig)
    expect tab.texts(css(".debt p")) == ["You owe Fig a portion by night 4, which is tonight."]
    expect tab.texts(css(".due")) == [breaks_promise; 2]
    tab.reload()
  }
}

test "you can ask after being fed, and no food moves" {
  tab = open_script(Script(1_000_000_775).borrow(1, mora).until(4, :supper))
  expect tab.texts(css(".reserves dd:has(i), .turn h2")) == ["1", "Fig fed you"]
  tab.click(ask_mora)
  expect tab.texts(css(".reserves dd:has(i), .turn h2, .reply q"))
    == ["1", "Fig fed you", "One more night, then."]
}

test "the panel and the ending go by the new night, even if it's after the season" {
  tab = open_script(Script(1_000_000_013).borrow(15, nettle).until(18, :supper))
  tab.click("Ask Nettle for one more night")
  expect tab.texts(css(".debt p"))
    == ["You owe Nettle a portion by night 19, after the season ends."]
  tab.press("e")
  expect tab.texts(css(".turn h2, .loans li"))
    == ["You saw the season out", "Nettle's loan of night 15: still owed, and due by night 19."]
}

test "the lender's answer waits for the cutscene, and a double click does no more" {
  tab = open_script(owing_fig().until(5, :supper), is_still: false)
  tab.double_click(ask_fig)
  expect tab.texts(css(".debt p, .turn h2, .reply"))
    == ["You owe Fig a portion by night 5, which is tonight.", "You turn to your lender…"]
  wait(2s)
  expect tab.texts(css(".debt p, .turn h2, .reply q"))
    == ["You owe Fig a portion by night 6.", "Nobody came", "One more night, then."]
}

test "the rules explain asking for time" {
  tab = open_script(owing_fig().until(5, :sharing))
  tab.click("How to play")
  expect tab.is_visible("Ask for time") and tab.has_text(css(".help"), "once for each promise")
}
