// The web of gifts, against the night sky.
import browser
import ../cast
import ../scene/layout { Layout }
import ../scene/point { Point }
import ../scene/stringing { bead_radius, knot_radius, star_radius }
import ../scene/thread { Bead, Thread }
import ../scene/web { Knot, Web }
import ./bat
import ./pen { Pen, disc, glow, line, placed, shape }

const dimmed_scale = 0.7
const dark = "#151029"

pub fn paint(pen: Pen, gifts: Web, stage: Layout, clock: F64) {
  pen.fill_style = "#150d2b99"
  pen.fill_rect(0, 0, stage.width, stage.height)
  silk(pen, gifts.knots, stage)
  for is_lit in [false, true] {
    pen.global_alpha = if is_lit { 1.0 } else { 0.45 }
    for thread in gifts.threads {
      if thread.is_lit == is_lit { paint_thread(pen, thread, stage.bat_scale) }
    }
  }

  for knot in gifts.knots {
    placed(pen, knot.at.x, knot.at.y, stage.bat_scale, () => {
      if knot.bat == gifts.focus { glow(pen, 0.0, 0.0, 95.0, "255 225 170", 0.4) }
      portrait(pen, knot, clock)
    })
  }

  // These go last, so that nothing is painted over them.
  for thread in gifts.threads {
    for bead in thread.beads {
      if thread.stands_out(bead) { paint_bead(pen, thread, bead) }
    }
  }
}

// This faint cobweb is only a backdrop.
fn silk(pen: Pen, knots: [Knot], stage: Layout) {
  hub = Point(stage.width, stage.height) / 2.0
  var path = ""
  for index, knot in knots {
    (spoke, next_spoke) = (knot.at - hub, knots[(index + 1) % knots.size].at - hub)
    path.add("M{hub.x} {hub.y} l{2.0 * spoke.x} {2.0 * spoke.y}")
    for reach in [0.2, 0.4, 0.6, 0.8, 1.3] {
      (from, to) = (hub + spoke * reach, hub + next_spoke * reach)
      sag = hub + (spoke + next_spoke) * (0.43 * reach)
      path.add("M{from.x} {from.y} Q{sag.x} {sag.y} {to.x} {to.y}")
    }
  }

  line(pen, path, 1.0, "#ffffff0d")
}

// Everything on a dimmed thread is drawn smaller.
fn as_drawn(thread: Thread, size: F64) -> F64 {
  if thread.is_lit { size } else { dimmed_scale * size }
}

fn paint_thread(pen: Pen, thread: Thread, scale: F64) {
  color = cast.character(thread.from).fur
  weight = as_drawn(thread, scale)
  (from, bend, to) = (thread.path.from, thread.path.bend, thread.path.to)
  width = weight * min(1.6 + 0.9 * F64(thread.beads.size), 7.0)
  line(pen, "M{from.x} {from.y} Q{bend.x} {bend.y} {to.x} {to.y}", width, color)

  // The tip goes on the portrait's rim, which depends on the curve's speed as it arrives.
  speed = 2.0 * (to.x - bend.x).hypot(to.y - bend.y)
  tip = thread.path.at(1.0 - knot_radius * scale / speed)
  placed(pen, tip.x, tip.y, weight, () => {
    pen.rotate((to.y - tip.y).atan2(to.x - tip.x))
    shape(pen, "M0 0 L-19 -9 L-14 0 L-19 9", color)
  })

  for bead in thread.beads {
    (stalk, at) = (thread.path.at(bead.share), bead.at)
    if at != stalk {
      line(pen, "M{stalk.x} {stalk.y} L{at.x} {at.y}", 2.5 * weight, color)
    }

    if bead.upshot == :saved_life {
      glow(pen, at.x, at.y, 44.0 * as_drawn(thread, bead.radius) / star_radius, "255 220 130", 0.7)
    }

    if not thread.stands_out(bead) { paint_bead(pen, thread, bead) }
  }
}

fn paint_bead(pen: Pen, thread: Thread, bead: Bead) {
  (at, radius) = (bead.at, as_drawn(thread, bead.radius))
  if bead.upshot == :saved_life {
    placed(pen, at.x, at.y, radius / star_radius, () => {
      shape(pen, "M0 -21 Q3 -3 21 0 Q3 3 0 21 Q-3 3 -21 0 Q-3 -3 0 -21", "#fff3c4")
    })
  } else {
    placed(pen, at.x, at.y, radius / bead_radius, () => {
      disc(pen, 0.0, 0.0, bead_radius, cast.character(thread.from).fur)
      disc(pen, 0.0, 0.0, 6.5, if bead.upshot == :spared_night { "#f0485e" } else { dark })
    })
  }
}

fn portrait(pen: Pen, knot: Knot, clock: F64) {
  looks = cast.character(knot.bat)
  disc(pen, 0.0, 0.0, knot_radius, if knot.is_alive { looks.fur } else { "#4a4463" })
  disc(pen, 0.0, 0.0, knot_radius - 2.5, dark)
  placed(pen, 0.0, 8.0, 0.68, () => {
    bat.head(pen, looks, if knot.is_alive { :calm } else { :ghost }, clock + F64(knot.bat + 1))
  })

  if not knot.is_alive { disc(pen, 0.0, 0.0, knot_radius - 2.5, "{dark}a8") }
}
