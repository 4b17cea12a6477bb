// What the ending says, and its buttons. hindsight.tests and paint/threads.tests have its web.
import json
import test_tabs { css }
import ./cast
import ./rules/bats { you }
import ./rules/body { Appetite }
import ./rules/figs_loan { owing_fig }
import ./rules/players { Style, play_borrower, play_feaster, play_out, play_safe }
import ./rules/recap
import ./rules/script { Script, cacao, luna, mora }
import ./story { open_at, open_script }

with test_tabs

test "the ending names the friends who kept you alive, and unmasks the scrounger" {
  tab = open_at(18, :over)
  expect tab.texts(css(".turn h2, .turn p")) == [
    "You saw the season out",
    "Mora and Indigo spared you 5 empty nights. On night 17, Indigo saved your life.",
    "A hermit who hunted where you did, with your luck, would have starved on night 15.",
  ]
  cells = tab.texts(css(".roll-call td"))
  expect cells[..8] == ["Mora scrounger", "4", "4", "5", "Indigo fair", "1", "0", "0"]
  expect cells.has("Luna fair, starved")
}

test "a present that you stored, and then had to live on, spared you an empty night" {
  // You store Luna's present on night 13, and catch nothing on night 14.
  tab = open_script(play_out(18, :sharer))
  expect tab.texts(css(".thanks")) == ["Luna spared you 1 empty night."]
}

// paint/threads.tests says what happens in these seasons.
test "a gift that you store after a feast, and then live on, spared you an empty night" {
  (seed, thanks) = each(
    (1_000_002_831, "Cacao spared you 1 empty night."),
    (1_000_002_709, "Fig spared you 2 empty nights."),
  )
  expect open_script(play_feaster(seed)).texts(css(".thanks")) == [thanks]
}

// mind.tests checks that the bats behave as these words say.
test "the ending says what each nature in its table means, with nothing to hover over or press" {
  tab = open_at(18, :over)
  tab.resize(each(1366, 390), 800)
  natures = tab.texts(css(".natures dt"))
  expect tab.texts(css(".roll-call td small")).all(it => natures.has(it.cut(',').0))
  expect tab.texts(css(".natures dt, .natures dd")).chunks(2).map(it => it.join(": ")) == [
    "softhearted: The quickest to feed a beggar.",
    "fair: Neither quick nor slow to feed a beggar.",
    "gambler: Rolls the risky dice unless it went hungry last night.",
    "wary: Never rolls the risky dice, and is a little slow to feed a beggar.",
    "scrounger: May beg with food in hand, and is the slowest to feed a beggar.",
  ]
}

const hermit_would_have = "A hermit who hunted where you did, with your luck, would have"

test "a loner's hermit starves on the same night, whether it feasted early or never" {
  (seed, appetite, night) =
    each((1_000_000_022, Appetite.feast, 4), (1_000_000_009, Appetite.modest, 17))
  expect open_script(play_safe(seed, appetite)).texts(css(".turn h2, .turn p")) == [
    "You starved on night {night}",
    "No neighbor ever spared you an empty night.",
    "{hermit_would_have} starved on night {night}.",
  ]
}

test "a hermit who feasts as you did starves without the friends who fed you" {
  tab = open_script(play_feaster(1_000_000_000))
  expect tab.texts(css(".turn h2, .turn p")) == [
    "You saw the season out",
    "Nettle and Indigo spared you 2 empty nights.",
    "{hermit_would_have} starved on night 9.",
  ]
}

test "the hermit of a loner who sees the season out lives through its last night" {
  tab = open_script(play_safe(1_000_000_011, :feast))
  expect tab.is_visible("You saw the season out")
  expect tab.texts(css(".hermit")) == ["{hermit_would_have} lived through night 18."]
}

test "the ending gives the hermit's true fate, whether it died before you, with you or not at all" {
  set_time_limit(120s)
  tab = open_at(1, :dusk)

  // For each season, this has whether you lived, whether the hermit did, and if it died first.
  var kinds = Set<(Bool, Bool, Bool)>()
  for seed in 0..600 {
    played = play_out(seed, Style.all[seed % 4])
    game = played.game
    (death, nights) = (recap.night_a_hermit_starves(game), game.roost.past.size)
    kind = (game.roost.body(you).is_alive(), death is none, (death else nights) + 1 < nights)
    if kinds.has(kind) { continue }
    _ = kinds.add(kind)
    story.load(tab, played)
    fate = if death is some(it) {
      "starved on night {it + 1}"
    } else {
      "lived through night {nights}"
    }

    expect tab.texts(css(".hermit")) == ["{hermit_would_have} {fate}."]
  }

  expect kinds.size == 6
}

test "the ending thanks a lender whose promise you broke, and lists its loan" {
  tab = open_script(owing_fig().until(6, :supper).then(:ask(luna)).until(7, :over))
  expect tab.texts(css(".turn h2, .thanks, .loans li")) == [
    "You starved on night 7",
    "Fig spared you 1 empty night.",
    "Fig's loan of night 2: promise broken.",
  ]
  expect tab.texts(css(".roll-call td"))[1..3] == ["1", "0"]
}

test "a loan can save your life, and still be owed when you starve" {
  dying = Script(1_000_000_899).until(3, :supper)
  tab = open_script(dying.until(3, :over))
  expect tab.is_visible("You starved on night 3") and tab.count(css(".loans")) == 0
  story.load(tab, dying.then(:ask(cacao)).until(6, :over))
  expect tab.texts(css(".turn :is(h2, p, li)")) == [
    "You starved on night 6",
    "Cacao spared you 1 empty night. On night 3, Cacao saved your life.",
    "A hermit who hunted where you did, with your luck, would have starved on night 3.",
    "Cacao's loan of night 3: still owed, and due by night 6.",
  ]
}

test "a loan that you lied for, stored and then lived on spared you an empty night" {
  lent = Script(1_000_000_005).until(1, :sharing).then(:beg).then(:ask(luna))
  expect open_script(lent.finish()).texts(css(".turn :is(h2, p, li)")) == [
    "You starved on night 5",
    "Luna spared you 1 empty night.",
    "{hermit_would_have} starved on night 4.",
    "Luna's loan of night 1: promise broken.",
  ]
}

test "the ending lists each of several loans, in order" {
  tab = open_script(play_borrower(1_000_001_182))
  expect tab.texts(css(".loans li")) == [
    "Indigo's loan of night 2: promise kept.",
    "Cacao's loan of night 11: promise lapsed, since Cacao starved.",
    "Mora's loan of night 14: promise broken.",
  ]
}

test "the ending says that a promise lapsed on its new night" {
  granted = Script(1_000_003_077).borrow(8, mora).until(11, :supper).then(:ask_for_time)
  expect open_script(granted.until(12, :over)).texts(css(".turn h2, .loans li"))
    == ["You starved on night 12", "Mora's loan of night 8: promise lapsed, since Mora starved."]
}

test "the ledger's figures add up" {
  ledger = open_at(18, :over).texts(css(".ledger"))[0]
  [caught, eaten, spoiled, stored] = ledger.words().list().filter_map(word => word.to_int())
    else panic("the ledger has four figures")
  expect caught == eaten + spoiled + stored and eaten > spoiled
  expect stored == 2  // Fig has a portion left, and so has Mora, who lied to get it.
}

test "a loner starves, and can try the same luck again" {
  tab = open_at(15, :supper, style: :loner)
  tab.click("Sleep hungry")
  expect tab.is_visible("You starved on night 15")
  expect tab.is_visible("No neighbor ever spared you an empty night.")
  tab.click("Same luck again")
  tab.click("Safe dice: the pasture")
  expect tab.is_visible("You caught 2 portions") and tab.is_visible("Feed Mora")
}

test "another season starts afresh, with other luck" {
  tab = open_at(18, :over)
  tab.click("Light the threads of Mora")
  tab.click("Another season")
  expect tab.is_visible("Night 1 of 18") and tab.is_visible("Luna is indifferent to you")
  expect tab.count(css("#neighbor")) == 0
  expect json.parse(tab.stored(:local, "season") else "").at("seed").int() != story.seed
}

test "the ending's words and figures match the record of other seasons too" {
  set_time_limit(120s)
  (seed, style, lives, headline) = each(
    (1271, Style.sharer, 2, "You saw the season out"),
    (900, Style.sharer, 2, "You starved on night 15"),
    (35, Style.liar, 0, "You starved on night 18"),
  )
  played = play_out(seed, style)
  (home, tab) = (played.game.roost, open_script(played))
  gifts = recap.in_hindsight(home.past).flat_map(it => it)
  meals = gifts.filter(it => it.to == you and it.upshot.mattered)
  expect meals.count(it => it.upshot == :saved_life) == lives
  expect tab.texts(css(".turn h2")) == [headline]

  friends = bats.others.filter(bat => meals.any(it => it.from == bat))
  var thanks = "{cast.names(friends)} spared you {meals.size} empty nights."
  if meals.is_empty() { thanks = "No neighbor ever spared you an empty night." }
  for number, record in home.past {
    for gift in record.gifts.filter(it => it.to == you and it.worth == :life) {
      thanks.add(" On night {number + 1}, {cast.name(gift.from)} saved your life.")
    }
  }

  expect tab.texts(css(".thanks")) == [thanks]

  cells = tab.texts(css(".roll-call td"))
  expect cells.size == 7 * 4
  for bat in bats.others {
    fate = if home.past.any(it => it.deaths.has(bat)) { ", starved" } else { "" }
    label = "{cast.name(bat)} {home.minds[bat].nature.name}{fate}"
    at = cells.find(label) else panic("a neighbor has no row")
    counts = [
      gifts.count(it => it.from == bat and it.to == you),
      gifts.count(it => it.from == you and it.to == bat),
      home.past.flat_map(it => it.pleas).count(it => it.bat == bat and not it.is_honest),
    ]
    expect cells[at + 1..at + 4] == counts.map(count => "{count}")
  }

  caught = home.past.sum(record => record.hunts.sum(it => Int(it?.portions() else 0)))
  stored = bats.all.count(bat => home.body(bat).food == 1)
  spoiled = caught - home.larder.eaten - stored
  fates = "{home.larder.eaten} eaten, {spoiled} spoiled and {stored} still in store."
  expect tab.texts(css(".ledger")) == ["The roost caught {caught} portions: {fates}"]
}
