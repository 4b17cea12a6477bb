// Where the beads go on their threads. paint/threads.tests checks how they look.
import random
import test_tabs { css, wait }
import ../rules/bats { Bat }
import ../rules/night { Gift, Night, Worth }
import ../rules/players { play_devoted }
import ../rules/season { least_new_seed }
import ../story
import ./web { Web }

// A star is the widest thing that's drawn on a thread, and even that has to leave some daylight.
const star_reach = 21.0
const daylight = 8.0

// Nothing is stored or passed on in these tests, so what comes of a gift is what it was worth.
fn gift_for(upshot: Upshot, from: Bat, to: Bat) -> Gift {
  worth: Worth = match upshot {
    :no_difference => :extra
    :spared_night => :supper
    :saved_life => :life
  }

  Gift { from, to, worth }
}

test "every thread and bead is clear of the other six portraits" {
  stage = each(Layout.all)
  for from in bats.all {
    for to in bats.all.filter(it => it != from) {
      for count in [1, 2, 5, 18, 100] {
        gifts = List.filled(count, gift_for(:saved_life, from, to))
        woven = web.weave([Night { gifts }], stage, from)
        [thread] = woven.threads else panic("one bat fed one other")
        expect thread.beads.size == count
        points = List.filled_by(201, step => thread.path.at(F64(step) / 200.0))
          + thread.beads.map(it => it.at)
        for knot in woven.knots.filter(it => it.bat != from and it.bat != to) {
          for at in points {
            gap = (at.x - knot.at.x).hypot(at.y - knot.at.y) / stage.bat_scale - knot_radius
            expect gap >= star_reach + daylight
          }
        }
      }
    }
  }
}

// This is a bead that spared a night or saved a life, on a lit thread.
data Mark { thread: Thread, at: Point, radius: F64 }

fn marks_of(woven: Web, stage: Layout) -> List<Mark> {
  var marks = List<Mark>()
  for thread in woven.threads.filter(it => it.from == woven.focus or it.to == woven.focus) {
    for bead in thread.beads {
      if not bead.upshot.mattered { continue }

      // It may shrink to fit, but it's still 5 pixels across on the smallest phone.
      expect bead.radius >= stage.bat_scale * (if bead.upshot == :saved_life { 9.0 } else { 6.0 })
      marks.push(Mark { thread, at: bead.at, radius: bead.radius })
    }
  }

  marks
}

fn gap(one: Point, other: Point) -> F64 { (one.x - other.x).hypot(one.y - other.y) }

// This leaves out the thread's ends, which the portraits hide.
fn gap_to_thread(at: Point, thread: Thread) -> F64 {
  List.filled_by(41, step => gap(at, thread.path.at(F64(5 + step) / 50.0))).min()
    else panic("no steps")
}

fn expect_countable(woven: Web, stage: Layout) {
  marks = marks_of(woven, stage)
  for index, mark in marks {
    expect marks[..index].all(it => gap(it.at, mark.at) >= it.radius + mark.radius)
    expect woven.knots.all(it => gap(it.at, mark.at) >= stage.bat_scale * knot_radius + mark.radius)
    expect mark.radius <= mark.at.x <= stage.width - mark.radius
    expect mark.radius <= mark.at.y <= stage.height - mark.radius

    // It can't be taken for a gift that went the other way.
    for back in woven.threads.filter(it => (it.to, it.from) == (mark.thread.from, mark.thread.to)) {
      expect gap_to_thread(mark.at, mark.thread) < gap_to_thread(mark.at, back)
    }
  }
}

// A season has 18 suppers, and a life takes three of its nights. These are the most gifts that
// could matter to one bat, with more or fewer that didn't before, after or among them.
fn fullest_threads() -> List<List<Upshot>> {
  var threads = List<List<Upshot>>()
  for lives in 0..=6 {
    stars = List.filled(lives, Upshot.saved_life)
    reds = List.filled(18 - 3 * lives, Upshot.spared_night)
    crowd = List.filled(100, Upshot.no_difference)
    threads.push(stars + reds)
    threads.push(reds + stars + crowd)
    threads.push(crowd + stars + reds)
    threads.push((reds + stars).flat_map(upshot => crowd[..lives + 1] + [upshot]))
  }

  threads
}

// The thread that comes back is crowded too.
fn weave_pair(beads: [Upshot], from: Bat, to: Bat, stage: Layout) -> Web {
  back =
    List.filled_by(30, index => if index % 5 == 0 { Upshot.spared_night } else { :no_difference })
  there = Night { gifts: beads.map(upshot => gift_for(upshot, from, to)) }
  web.weave([there, Night { gifts: back.map(upshot => gift_for(upshot, to, from)) }], stage, from)
}

test "each bead that mattered has a place of its own, on any thread and however many there are" {
  set_time_limit(120s)
  (stage, from) = (each(Layout.all), each(bats.all))
  for to in bats.all.filter(it => it != from) {
    for beads in fullest_threads() {
      woven = weave_pair(beads, from, to, stage)
      expect woven.threads.any(it => it.from == from and it.beads.map(bead => bead.upshot) == beads)
      expect_countable(woven, stage)
    }
  }
}

test "each bead that mattered has a place of its own on the shortest threads, in any order" {
  set_time_limit(120s)
  var rng = random.new(1)
  for _ in 0..3000 {
    (from, lives) = (bats.all[rng.below(8)], rng.below(7))
    var beads = List.filled(lives, Upshot.saved_life)
      + List.filled(rng.below(19 - 3 * lives), Upshot.spared_night)
      + List.filled(1 + rng.below([1, 5, 80][rng.below(3)]), Upshot.no_difference)
    rng.shuffle(edit beads)
    to = bats.all[(from + [1, 7][rng.below(2)]) % 8]
    expect_countable(weave_pair(beads, from, to, :narrow), :narrow)
  }
}

test "each bead that mattered has a place of its own, whichever bat you pick in a real season" {
  set_time_limit(120s)
  stage = each(Layout.all)
  for seed in least_new_seed..least_new_seed + 200 {
    past = play_devoted(seed, 1 + seed % 7).game.roost.past
    for focus in bats.all { expect_countable(web.weave(past, stage, focus), stage) }
  }
}

test "in each layout, no words lie over a bead that mattered" with test_tabs {
  set_time_limit(120s)
  (stage, sizes) = each(
    (Layout.wide, [(1280, 800), (960, 700), (640, 800)]),
    (Layout.narrow, [(390, 800), (844, 390), (568, 320)]),
  )
  var marks = List<(Point, F64)>()
  for from in bats.all {
    for to in bats.all.filter(it => it != from) {
      for beads in fullest_threads() {
        marks += marks_of(weave_pair(beads, from, to, stage), stage).map(it => (it.at, it.radius))
      }
    }
  }

  tab = story.open_at(18, :over)
  for (width, height) in sizes {
    tab.resize(width, height)
    wait(200ms)
    canvas = tab.bounding_box(css("canvas"))
    scale = stage.width / canvas.width
    for box in tab.bounding_boxes(css(".knot b, hgroup :is(h2, span), .web-key > *")) {
      from = Point(box.x - canvas.x, box.y - canvas.y) * scale
      to = from + Point(box.width, box.height) * scale
      covered = marks.first_where(((at, radius)) => {
        gap(at, Point(at.x.clamp(from.x, to.x), at.y.clamp(from.y, to.y))) < radius
      })

      expect covered is none
    }
  }
}
