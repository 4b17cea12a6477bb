import json
import test_tabs { BrowserTab, css, wait }
import ./cast
import ./rules/bats { Bat, you }
import ./rules/body { Appetite }
import ./rules/figs_loan { owing_fig }
import ./rules/night { Worth }
import ./rules/players { Style, play_borrower, play_devoted, play_out, play_safe }
import ./rules/recap
import ./rules/script { Script, cacao, fig, luna, mora, pico }
import ./scene/layout { Layout }
import ./scene/point { Point }
import ./scene/web
import ./story { color_on_stage, hex, open_at, open_script }

with test_tabs

// This is where the bead sits on the thread from Indigo, at (731, 528), to you, at (480, 602).
const indigos_gift = Point(607.0, 542.0)
const star = "#fff3c4"

test "the gift that saved you is a star, from the night that it was given" {
  tab = open_at(18, :over)
  wait(200ms)
  expect hex(color_on_stage(tab, indigos_gift)) == star
  tab.type("Nights shown", "16")
  wait(200ms)
  expect hex(color_on_stage(tab, indigos_gift)) != star
  tab.type("Nights shown", "17")
  wait(200ms)
  expect hex(color_on_stage(tab, indigos_gift)) == star
}

test "picking a bat lights its threads, and dims the rest" {
  tab = open_at(18, :over)
  for (name, is_lit) in [("Pico", false), ("Indigo", true)] {
    tab.click("Light the threads of {name}")
    wait(200ms)
    expect (hex(color_on_stage(tab, indigos_gift)) == star) == is_lit
  }
}

test "the web opens on your threads, though you were looking at a neighbor" {
  tab = open_at(18, :supper)
  tab.click(css(".tag", text: "Pico"))
  tab.click("Sleep hungry")
  wait(200ms)
  expect hex(color_on_stage(tab, indigos_gift)) == star
}

test "a pick in the roost never reaches the web, nor one in the web the roost" {
  set_time_limit(120s)
  tab = open_at(18, :supper)
  (before, finished) = (story.until(18, :supper), story.until(18, :over))
  for bat in bats.all {
    if bat != you { tab.click(css(".tag", text: cast.name(bat))) }
    history = tab.texts(css("#neighbor h3"))

    // These arrive as another tab's moves, so none of this tab's handlers can tidy up.
    story.load(tab, finished)
    expect tab.texts(css(".knot[aria-pressed=true]")) == ["You"]
    tab.click(css(".knot", text: cast.name(bat)))
    expect tab.texts(css(".knot[aria-pressed=true]")) == [cast.name(bat)]
    story.load(tab, before)
    expect tab.texts(css("#neighbor h3")) == history
  }
}

test "the web weaves itself after the last supper, until you move the slider" {
  tab = open_at(18, :supper, is_still: false)
  tab.click("Sleep hungry")
  tab.click("Skip")
  wait(1s)
  expect tab.is_visible("Gifts up to night 5")
  tab.type("Nights shown", "2")
  wait(1s)
  expect tab.is_visible("Gifts up to night 2")
}

test "the ending names the friends who kept you alive, and unmasks the scrounger" {
  tab = open_at(18, :over)
  expect tab.texts(css(".turn h2, .turn p")) == [
    "You saw the season out",
    "Mora and Indigo spared you 5 empty nights. On night 17, Indigo saved your life.",
    "A hermit who hunted where you did, with your luck, would have starved on night 15.",
  ]
  cells = tab.texts(css(".roll-call td"))
  expect cells[..8] == ["Mora scrounger", "4", "4", "5", "Indigo fair", "1", "0", "0"]
  expect cells.has("Luna fair, starved")
}

test "a present that you stored, and then had to live on, spared you an empty night" {
  // You store Luna's present on night 13, and catch nothing on night 14.
  tab = open_script(play_out(18, :sharer))
  expect tab.texts(css(".thanks")) == ["Luna spared you 1 empty night."]
}

// mind.tests checks that the bats behave as these words say.
test "the ending says what each nature in its table means, with nothing to hover over or press" {
  tab = open_at(18, :over)
  tab.resize(each(1366, 390), 800)
  natures = tab.texts(css(".natures dt"))
  expect tab.texts(css(".roll-call td small")).all(it => natures.has(it.cut(',').0))
  expect tab.texts(css(".natures dt, .natures dd")).chunks(2).map(it => it.join(": ")) == [
    "softhearted: The quickest to feed a beggar.",
    "fair: Neither quick nor slow to feed a beggar.",
    "gambler: Rolls the risky dice unless it went hungry last night.",
    "wary: Never rolls the risky dice, and is a little slow to feed a beggar.",
    "scrounger: May beg with food in hand, and is the slowest to feed a beggar.",
  ]
}

const hermit_would_have = "A hermit who hunted where you did, with your luck, would have"

test "a loner's hermit starves on the same night, whether it feasted early or never" {
  (seed, appetite, night) =
    each((1_000_000_022, Appetite.feast, 4), (1_000_000_009, Appetite.modest, 17))
  expect open_script(play_safe(seed, appetite)).texts(css(".turn h2, .turn p")) == [
    "You starved on night {night}",
    "No neighbor ever spared you an empty night.",
    "{hermit_would_have} starved on night {night}.",
  ]
}

test "a hermit who feasts as you did starves without the friends who fed you" {
  tab = open_script(play_safe(1_000_000_000, :feast, is_sociable: true))
  expect tab.texts(css(".turn h2, .turn p")) == [
    "You saw the season out",
    "Nettle and Indigo spared you 2 empty nights.",
    "{hermit_would_have} starved on night 9.",
  ]
}

test "the hermit of a loner who sees the season out lives through its last night" {
  tab = open_script(play_safe(1_000_000_011, :feast))
  expect tab.is_visible("You saw the season out")
  expect tab.texts(css(".hermit")) == ["{hermit_would_have} lived through night 18."]
}

test "the ending gives the hermit's true fate, whether it died before you, with you or not at all" {
  set_time_limit(120s)
  tab = open_at(1, :dusk)

  // For each season, this has whether you lived, whether the hermit did, and if it died first.
  var kinds = Set<(Bool, Bool, Bool)>()
  for seed in 0..600 {
    played = play_out(seed, Style.all[seed % 4])
    game = played.game
    (death, nights) = (recap.night_a_hermit_starves(game), game.roost.past.size)
    kind = (game.roost.body(you).is_alive(), death is none, (death else nights) + 1 < nights)
    if kinds.has(kind) { continue }
    _ = kinds.add(kind)
    story.load(tab, played)
    fate = if death is some(it) {
      "starved on night {it + 1}"
    } else {
      "lived through night {nights}"
    }

    expect tab.texts(css(".hermit")) == ["{hermit_would_have} {fate}."]
  }

  expect kinds.size == 6
}

test "the ending thanks a lender whose promise you broke, and lists its loan" {
  tab = open_script(owing_fig().until(6, :supper).then(:ask(luna)).until(7, :over))
  expect tab.texts(css(".turn h2, .thanks, .loans li")) == [
    "You starved on night 7",
    "Fig spared you 1 empty night.",
    "Fig's loan of night 2: promise broken.",
  ]
  expect tab.texts(css(".roll-call td"))[1..3] == ["1", "0"]
}

test "a loan can save your life, and still be owed when you starve" {
  dying = Script(1_000_000_899).until(3, :supper)
  tab = open_script(dying.until(3, :over))
  expect tab.is_visible("You starved on night 3") and tab.count(css(".loans")) == 0
  story.load(tab, dying.then(:ask(cacao)).until(6, :over))
  expect tab.texts(css(".turn :is(h2, p, li)")) == [
    "You starved on night 6",
    "Cacao spared you 1 empty night. On night 3, Cacao saved your life.",
    "A hermit who hunted where you did, with your luck, would have starved on night 3.",
    "Cacao's loan of night 3: still owed, and due by night 6.",
  ]
}

test "the ending lists each of several loans, in order" {
  tab = open_script(play_borrower(1_000_001_182))
  expect tab.texts(css(".loans li")) == [
    "Indigo's loan of night 2: promise kept.",
    "Cacao's loan of night 11: promise lapsed, since Cacao starved.",
    "Mora's loan of night 14: promise broken.",
  ]
}

test "the ending says that a promise lapsed on its new night" {
  put_off = Script(1_000_003_077).borrow(8, mora).until(11, :supper).then(:ask_for_time)
  expect open_script(put_off.until(12, :over)).texts(css(".turn h2, .loans li"))
    == ["You starved on night 12", "Mora's loan of night 8: promise lapsed, since Mora starved."]
}

test "the ledger's figures add up" {
  ledger = open_at(18, :over).texts(css(".ledger"))[0]
  [caught, eaten, spoiled, stored] = ledger.words().list().filter_map(word => word.to_int())
    else panic("the ledger has four figures")
  expect caught == eaten + spoiled + stored and eaten > spoiled
  expect stored == 2  // Fig has a portion left, and so has Mora, who lied to get it.
}

test "a loner starves, and can try the same luck again" {
  tab = open_at(15, :supper, style: :loner)
  tab.click("Sleep hungry")
  expect tab.is_visible("You starved on night 15")
  expect tab.is_visible("No neighbor ever spared you an empty night.")
  tab.click("Same luck again")
  tab.click("Safe dice: the pasture")
  expect tab.is_visible("You caught 2 portions") and tab.is_visible("Feed Mora")
}

test "another season starts afresh, with other luck" {
  tab = open_at(18, :over)
  tab.click("Light the threads of Mora")
  tab.click("Another season")
  expect tab.is_visible("Night 1 of 18") and tab.is_visible("Luna is indifferent to you")
  expect tab.count(css("#neighbor")) == 0
  expect json.parse(tab.stored(:local, "season") else "").at("seed").int() != story.seed
}

test "the ending's words and figures match the record of other seasons too" {
  set_time_limit(120s)
  (seed, style, lives, headline) = each(
    (1271, Style.sharer, 2, "You saw the season out"),
    (900, Style.sharer, 2, "You starved on night 15"),
    (35, Style.liar, 0, "You starved on night 18"),
  )
  played = play_out(seed, style)
  (home, tab) = (played.game.roost, open_script(played))
  gifts = recap.in_hindsight(home.past).flat_map(it => it.gifts)
  meals = gifts.filter(it => it.to == you and it.worth != :extra)
  expect meals.count(it => it.worth == :life) == lives
  expect tab.texts(css(".turn h2")) == [headline]

  friends = bats.others.filter(bat => meals.any(it => it.from == bat))
  var thanks = "{cast.names(friends)} spared you {meals.size} empty nights."
  if meals.is_empty() { thanks = "No neighbor ever spared you an empty night." }
  for number, record in home.past {
    for gift in record.gifts.filter(it => it.to == you and it.worth == :life) {
      thanks.add(" On night {number + 1}, {cast.name(gift.from)} saved your life.")
    }
  }

  expect tab.texts(css(".thanks")) == [thanks]

  cells = tab.texts(css(".roll-call td"))
  expect cells.size == 7 * 4
  for bat in bats.others {
    fate = if home.past.any(it => it.deaths.has(bat)) { ", starved" } else { "" }
    label = "{cast.name(bat)} {home.minds[bat].nature.name}{fate}"
    at = cells.find(label) else panic("a neighbor has no row")
    counts = [
      gifts.count(it => it.from == bat and it.to == you),
      gifts.count(it => it.from == you and it.to == bat),
      home.past.flat_map(it => it.pleas).count(it => it.bat == bat and not it.is_honest),
    ]
    expect cells[at + 1..at + 4] == counts.map(count => "{count}")
  }

  caught = home.past.sum(record => record.hunts.sum(it => Int(it?.portions() else 0)))
  stored = bats.all.count(bat => home.body(bat).food == 1)
  spoiled = caught - home.larder.eaten - stored
  fates = "{home.larder.eaten} eaten, {spoiled} spoiled and {stored} still in store."
  expect tab.texts(css(".ledger")) == ["The roost caught {caught} portions: {fates}"]
}

// A star is pale, a supper is red and an extra is dark, though a star's glow tints those beside it.
fn worth_painted_at(tab: BrowserTab, at: Point, stage: Layout) -> Worth {
  pixel = color_on_stage(tab, at, stage: stage)
  if pixel.r < 200 { :extra } else if pixel.g < 200 { :supper } else { :life }
}

test "each bead on your threads is painted as what it was worth" {
  set_time_limit(120s)
  var painted = List<Worth>()
  for seed in [story.seed, 1271, 18] {
    played = play_out(seed, :sharer)
    tab = open_script(played)
    wait(200ms)
    gifts = web.weave(played.game.roost.past, :wide, you)
    for thread in gifts.threads.filter(it => it.to == you or it.from == you) {
      for index, worth in thread.beads {
        expect worth_painted_at(tab, thread.bead_place(index), :wide) == worth
        painted.push(worth)
      }
    }

    tab.close()
  }

  expect Worth.all.all(worth => painted.count(it => it == worth) >= 3)
}

fn feaster(seed: Int) -> Script { play_safe(seed, :feast, is_sociable: true) }

fn open_web(played: Script) -> BrowserTab {
  tab = open_script(played)
  wait(200ms)
  tab
}

// Each bead of one thread, as the night of its gift and what it's painted as.
fn painted_beads(tab: BrowserTab, played: Script, from: Bat, to: Bat) -> List<(Int, Worth)> {
  past = played.game.roost.past
  thread = web.weave(past, :wide, you).threads.first_where(it => it.from == from and it.to == to)
    else panic("no gifts")
  var beads = List<(Int, Worth)>()
  for number, record in past {
    for _ in record.gifts.filter(it => it.from == from and it.to == to) {
      beads.push((number + 1, worth_painted_at(tab, thread.bead_place(beads.size), :wide)))
    }
  }

  beads
}

test "a gift that you store after a feast, and then live on, spared you an empty night" {
  // On night 7 you catch 2, Cacao gives you a third, and you feast. On night 8 you catch nothing.
  played = feaster(1_000_002_831)
  tab = open_web(played)
  expect tab.texts(css(".thanks")) == ["Cacao spared you 1 empty night."]
  expect painted_beads(tab, played, cacao, you) == [(7, :supper)]

  // This was the second portion of a feast.
  expect painted_beads(tab, played, pico, you) == [(5, :extra)]
}

test "of two gifts that could outlast a feast, the older is stored" {
  // On nights 4 and 5 you catch 2, Fig gives you one more, and you feast. On night 6 you catch
  // nothing.
  played = feaster(1_000_002_709)
  tab = open_web(played)
  expect tab.texts(css(".thanks")) == ["Fig spared you 2 empty nights."]
  expect painted_beads(tab, played, fig, you)
    == [(4, :supper), (5, :extra), (12, :supper), (13, :extra)]
}

test "a gift that a neighbor stores after a feast is credited too" {
  // On night 1 Fig catches 2, you give it a third, and it feasts. On night 2 it catches nothing,
  // and eats your portion before Luna's.
  played = feaster(1_000_000_124)
  expect painted_beads(open_web(played), played, you, fig)
    == [(1, :supper), (3, :extra), (8, :supper)]
}

test "on a phone, the gifts that pass a bat by don't touch its portrait" {
  (from, to, between) = each((2, you, 1), (5, 3, 4))
  tab = open_at(18, :over)
  tab.resize(390, 800)
  tab.click("Light the threads of {cast.name(from)}")
  wait(200ms)
  canvas = tab.bounding_box(css("canvas"))
  portrait = tab.bounding_box("Light the threads of {cast.name(between)}")
  middle = Point(portrait.x - canvas.x, portrait.y - canvas.y) + Point(0.5, 0.5) * portrait.width

  gifts = web.weave(story.until(18, :over).game.roost.past, :narrow, from)
  thread = gifts.threads.first_where(it => it.from == from and it.to == to) else panic("no gifts")
  expect thread.beads.size == 4
  for index, worth in thread.beads {
    // A bead is 10 pixels across here.
    at = thread.bead_place(index) * (canvas.width / 520.0)
    expect (at.x - middle.x).hypot(at.y - middle.y) > portrait.width / 2.0 + 5.0
    expect worth_painted_at(tab, thread.bead_place(index), :narrow) == worth
  }
}

// A red bead can be picked out if it's red all over, and no other red one reaches it.
fn count_red_beads(tab: BrowserTab, thread: web.Thread, stage: Layout) -> Int {
  var counted = List<Point>()
  for index, worth in thread.beads {
    if worth != :supper { continue }
    at = thread.bead_place(index)
    is_whole = [(0.0, 0.0), (4.0, 0.0), (-4.0, 0.0), (0.0, 4.0), (0.0, -4.0)].all(((x, y)) => {
      pixel = color_on_stage(tab, at + Point(x, y) * stage.bat_scale, stage: stage)
      pixel.r > 200 and pixel.g < 130
    })

    is_apart = counted.all(it => (it.x - at.x).hypot(it.y - at.y) >= 17.0 * stage.bat_scale)
    if is_whole and is_apart { counted.push(at) }
  }

  counted.size
}

test "on the most crowded threads, nothing is painted over a red bead or a star" {
  set_time_limit(120s)
  (seed, suppers, lives) = each((1_000_005_268, 10, 0), (1_000_003_304, 5, 2))
  played = play_devoted(seed, 1 + seed % 7)
  tab = open_script(played)
  tab.resize(844, 390)
  wait(200ms)
  threads = web.weave(played.game.roost.past, :narrow, you).threads
  thread = threads.max_by(it => it.beads.count(worth => worth != :extra)) else panic("no gifts")
  expect count_red_beads(tab, thread, :narrow) == suppers
  expect thread.beads.count(it => it == :life) == lives
  for index, worth in thread.beads {
    if worth == :life {
      expect worth_painted_at(tab, thread.bead_place(index), :narrow) == :life
    }
  }
}

test "on a crowded thread, you can count the beads that spared a night" {
  set_time_limit(120s)
  (width, height, stage) = each((1280, 800, Layout.wide), (390, 800, :narrow), (844, 390, :narrow))
  played = play_devoted(1_000_002_098, fig)
  tab = open_script(played)
  tab.resize(width, height)
  wait(200ms)
  threads = web.weave(played.game.roost.past, stage, you).threads
  for (from, to, portions, red) in [(you, fig, 65, 4), (fig, you, 15, 3)] {
    thread = threads.first_where(it => it.from == from and it.to == to) else panic("no gifts")
    expect thread.beads.size == portions and thread.beads.count(it => it == :supper) == red
    expect count_red_beads(tab, thread, stage) == red
  }
}
