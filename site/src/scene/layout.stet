// Where things go on the stage, in the canvas's own units.
import math { tau }
import ../rules/bats { Bat, bat_count }
import ../rules/dice { Ground }
import ./point { Area, Point }

// A wide stage has one row of bats, and a narrow one has two.
pub table Layout | width: F64 | height: F64 | bat_scale: F64 {
  wide           | 960.0      | 700.0       | 1.0
  narrow         | 520.0      | 580.0       | 0.8
}

// This is how far a full-sized bat's middle is from its feet.
pub const leg_reach = 54.0

// You hang in the middle.
const places = [4, 0, 1, 2, 3, 5, 6, 7]
const ceiling = [112.0, 74.0, 88.0, 58.0, 76.0, 60.0, 86.0, 108.0]

// Where a bat's feet grip the rock.
pub fn Layout.foothold(self, bat: Bat) -> Point {
  place = places[bat]
  match self {
    :wide => Point(88.0 + 112.0 * F64(place), ceiling[place])
    :narrow => Point(80.0 + 120.0 * F64(place % 4), if place < 4 { 34.0 } else { 240.0 })
  }
}

// The middle of a hanging bat.
pub fn Layout.perch(self, bat: Bat) -> Point { @foothold(bat) + Point(0.0, leg_reach * @bat_scale) }

pub fn Layout.above(self, ground: Ground) -> Point {
  Point(@width * (if ground == :pasture { 0.26 } else { 0.74 }), @height - @width * 0.26)
}

// The dice come to rest in a row on the cave's ledge.
pub fn Layout.die_place(self, index: Int, count: Int) -> Point {
  Point(@width / 2.0 + 84.0 * @bat_scale * (F64(index) - F64(count - 1) / 2.0), @height * 0.915)
}

// In the web of gifts, the bats form a ring with you at the bottom.
pub fn Layout.knot(self, bat: Bat) -> Point {
  angle = tau * (0.25 + F64(bat) / F64(bat_count))
  Point(@width * (0.5 + 0.37 * angle.cos()), @height * (0.5 + 0.36 * angle.sin()))
}

pub fn Layout.has_name_above(self, bat: Bat) -> Bool { @knot(bat).y < 0.4 * @height }

// Where the page's words lie over the web, on the smallest screens, where they take the most room.
// These have to match views/knots.css, and they leave no room for a much wider font.
pub fn Layout.words(self) -> List<Area> {
  (half_width, near, far) = if self == :wide { (34.0, 46.0, 73.0) } else { (38.0, 37.0, 67.0) }
  names = bats.all.map(bat => {
    (top, bottom) = if @has_name_above(bat) { (-far, -near) } else { (near, far) }
    Area(@knot(bat) + Point(-half_width, top), @knot(bat) + Point(half_width, bottom))
  })

  // The title is in one corner, and a wide stage has the slider and the key in two more. On a
  // narrow one, the hint under the title takes either one long line or two short ones.
  names + match self {
    :wide => [
      Area(Point(0.0, 0.0), Point(255.0, 75.0)),
      Area(Point(0.0, 595.0), Point(275.0, @height)),
      Area(Point(700.0, 595.0), Point(@width, @height)),
    ]
    :narrow => [
      Area(Point(0.0, 0.0), Point(200.0, 60.0)),
      Area(Point(0.0, 0.0), Point(188.0, 81.0)),
    ]
  }
}
