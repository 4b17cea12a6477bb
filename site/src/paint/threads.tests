import ../rules/bats
import ../rules/night { Gift, Night }
import ../scene/web

// A star is the widest thing that's drawn on a thread, and even that has to leave some daylight.
const star_reach = 21.0
const daylight = 8.0

test "every thread and bead is clear of the other six portraits" {
  stage = each(Layout.all)
  for from in bats.all {
    for to in bats.all.filter(it => it != from) {
      for count in [1, 2, 5, 18, 100] {
        gifts = List.filled(count, Gift { from, to, worth: :life })
        woven = web.weave([Night { gifts }], stage, from)
        [thread] = woven.threads else panic("one bat fed one other")
        points = List.filled_by(201, step => thread.path.at(F64(step) / 200.0))
          + List.filled_by(count, index => thread.bead_place(index))
        for knot in woven.knots.filter(it => it.bat != from and it.bat != to) {
          for at in points {
            gap = (at.x - knot.at.x).hypot(at.y - knot.at.y) / stage.bat_scale - knot_radius
            expect gap >= star_reach + daylight
          }
        }
      }
    }
  }
}
