// How the beads look on the canvas. scene/stringing.tests checks where they go.
import test_tabs { BrowserTab, css, wait }
import ../rules/bats { Bat, you }
import ../rules/night { Night }
import ../rules/players { play_devoted, play_feaster, play_out, play_safe }
import ../rules/recap { Upshot }
import ../rules/script { Script, cacao, fig, pico }
import ../story { color_on_stage, open_at, open_script }

with test_tabs

// A star is pale, and a round bead is red or dark, though a star's glow tints those beside it.
fn upshot_painted_at(tab: BrowserTab, at: Point, stage: Layout) -> Upshot {
  pixel = color_on_stage(tab, at, stage: stage)
  if pixel.r < 200 { :no_difference } else if pixel.g < 200 { :spared_night } else { :saved_life }
}

test "each bead on your threads is painted as what came of its gift" {
  set_time_limit(120s)
  var painted = List<Upshot>()
  for seed in [story.seed, 1271, 18] {
    played = play_out(seed, :sharer)
    tab = open_script(played)
    wait(200ms)
    gifts = web.weave(played.game.roost.past, :wide, you)
    for thread in gifts.threads.filter(it => it.to == you or it.from == you) {
      for bead in thread.beads {
        expect upshot_painted_at(tab, bead.at, :wide) == bead.upshot
        painted.push(bead.upshot)
      }
    }

    tab.close()
  }

  expect Upshot.all.all(upshot => painted.count(it => it == upshot) >= 3)
}

fn open_web(played: Script) -> BrowserTab {
  tab = open_script(played)
  wait(200ms)
  tab
}

// Each bead of one thread, as the night of its gift and what it's painted as.
fn painted_beads(tab: BrowserTab, past: [Night], from: Bat, to: Bat) -> List<(Int, Upshot)> {
  thread = web.weave(past, :wide, you).threads.first_where(it => it.from == from and it.to == to)
    else panic("no gifts")
  var beads = List<(Int, Upshot)>()
  for number, record in past {
    for _ in record.gifts.filter(it => it.from == from and it.to == to) {
      beads.push((number + 1, upshot_painted_at(tab, thread.beads[beads.size].at, :wide)))
    }
  }

  beads
}

test "a gift that you store after a feast, and then live on, is a red bead" {
  // On night 7 you catch 2, Cacao gives you a third, and you feast. On night 8 you catch nothing.
  played = play_feaster(1_000_002_831)
  (tab, past) = (open_web(played), played.game.roost.past)
  expect painted_beads(tab, past, cacao, you) == [(7, :spared_night)]

  // This was the second portion of a feast.
  expect painted_beads(tab, past, pico, you) == [(5, :no_difference)]
}

test "a stored gift is hollow until the slider reaches the night that you lived on it" {
  played = play_feaster(1_000_002_831)
  (tab, past) = (open_web(played), played.game.roost.past)
  for (night, painted) in [(7, Upshot.no_difference), (8, :spared_night)] {
    tab.type("Nights shown", "{night}")
    wait(200ms)
    expect painted_beads(tab, past[..night], cacao, you) == [(7, painted)]
    expect tab.texts(css(".thanks")) == ["Cacao spared you 1 empty night."]
  }
}

test "a stored present that you pass on is hollow, and its bead is red on the next thread" {
  // On night 2 you store Cacao's present. On night 3 you catch 1, and feed Pico.
  played = play_safe(1_000_000_171, :modest, is_sociable: true)
  (tab, past) = (open_web(played), played.game.roost.past)
  expect painted_beads(tab, past, cacao, you) == [(2, :no_difference)]
  expect painted_beads(tab, past, you, pico) == [(3, :spared_night)]
  expect tab.texts(css(".thanks"))
    == ["Mora, Luna and Indigo spared you 3 empty nights. On night 15, Luna saved your life."]
}

test "of two gifts that could outlast a feast, the older is stored" {
  // On nights 4 and 5 you catch 2, Fig gives you one more, and you feast. On night 6 you catch
  // nothing.
  played = play_feaster(1_000_002_709)
  (tab, past) = (open_web(played), played.game.roost.past)
  expect painted_beads(tab, past, fig, you)
    == [(4, :spared_night), (5, :no_difference), (12, :spared_night), (13, :no_difference)]
}

test "a gift that a neighbor stores after a feast is credited too" {
  // On night 1 Fig catches 2, you give it a third, and it feasts. On night 2 it catches nothing,
  // and eats your portion before Luna's.
  played = play_feaster(1_000_000_124)
  expect painted_beads(open_web(played), played.game.roost.past, you, fig)
    == [(1, :spared_night), (3, :no_difference), (8, :spared_night)]
}

test "on a phone, the gifts that pass a bat by don't touch its portrait" {
  (from, to, between) = each((2, you, 1), (5, 3, 4))
  tab = open_at(18, :over)
  tab.resize(390, 800)
  tab.click("Light the threads of {cast.name(from)}")
  wait(200ms)
  canvas = tab.bounding_box(css("canvas"))
  portrait = tab.bounding_box("Light the threads of {cast.name(between)}")
  middle = Point(portrait.x - canvas.x, portrait.y - canvas.y) + Point(0.5, 0.5) * portrait.width

  gifts = web.weave(story.until(18, :over).game.roost.past, :narrow, from)
  thread = gifts.threads.first_where(it => it.from == from and it.to == to) else panic("no gifts")
  expect thread.beads.size == 4
  for bead in thread.beads {
    // A bead is 10 pixels across here.
    at = bead.at * (canvas.width / 520.0)
    expect (at.x - middle.x).hypot(at.y - middle.y) > portrait.width / 2.0 + 5.0
    expect upshot_painted_at(tab, bead.at, :narrow) == bead.upshot
  }
}

// A red bead can be picked out if it's red all over, and no other red one reaches it.
fn count_red_beads(tab: BrowserTab, thread: Thread, stage: Layout) -> Int {
  var counted = List<Point>()
  for bead in thread.beads {
    if bead.upshot != :spared_night { continue }
    at = bead.at
    is_whole = [(0.0, 0.0), (4.0, 0.0), (-4.0, 0.0), (0.0, 4.0), (0.0, -4.0)].all(((x, y)) => {
      pixel = color_on_stage(tab, at + Point(x, y) * stage.bat_scale, stage: stage)
      pixel.r > 200 and pixel.g < 130
    })

    is_apart = counted.all(it => (it.x - at.x).hypot(it.y - at.y) >= 17.0 * stage.bat_scale)
    if is_whole and is_apart { counted.push(at) }
  }

  counted.size
}

test "on the most crowded threads, nothing is painted over a red bead or a star" {
  set_time_limit(120s)
  (seed, suppers, lives) = each((1_000_005_268, 10, 0), (1_000_003_304, 5, 2))
  played = play_devoted(seed, 1 + seed % 7)
  tab = open_script(played)
  tab.resize(844, 390)
  wait(200ms)
  threads = web.weave(played.game.roost.past, :narrow, you).threads
  thread = threads.max_by(it => it.beads.count(bead => bead.upshot.mattered)) else panic("no gifts")
  expect count_red_beads(tab, thread, :narrow) == suppers
  expect thread.beads.count(it => it.upshot == :saved_life) == lives
  for bead in thread.beads {
    if bead.upshot == :saved_life {
      expect upshot_painted_at(tab, bead.at, :narrow) == :saved_life
    }
  }
}

test "on a crowded thread, you can count the beads that spared a night" {
  set_time_limit(120s)
  (width, height, stage) = each((1280, 800, Layout.wide), (390, 800, :narrow), (844, 390, :narrow))
  played = play_devoted(1_000_002_098, fig)
  tab = open_script(played)
  tab.resize(width, height)
  wait(200ms)
  threads = web.weave(played.game.roost.past, stage, you).threads
  for (from, to, portions, red) in [(you, fig, 65, 4), (fig, you, 15, 3)] {
    thread = threads.first_where(it => it.from == from and it.to == to) else panic("no gifts")
    expect thread.beads.size == portions
      and thread.beads.count(it => it.upshot == :spared_night) == red
    expect count_red_beads(tab, thread, stage) == red
  }
}
