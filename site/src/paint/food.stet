// The dice, and the portions that they stand for.
import browser
import ../cast
import ../rules/dice { Face, Ground }
import ../scene/picture { Die, Parcel }
import ./pen { Pen, disc, glow, line, placed, shape }

const drop = "M0 -14 C4 -7 10 -2 10 4 A10 10 0 0 1 -10 4 C-10 -2 -4 -7 0 -14"

data DieColors { face: Literal, edge: Literal, pip: Literal }

table colors_of(ground: Ground) -> DieColors {
  :pasture => DieColors { face: "#f3ead6", edge: "#b3a68c", pip: "#c72a45" }
  :forest  => DieColors { face: "#a82d52", edge: "#66193a", pip: "#ffe9c2" }
}

table pips(face: Face) -> List<(F64, F64)> {
  0 => []
  1 => [(0.0, 0.0)]
  2 => [(-12.0, -12.0), (12.0, 12.0)]
  3 => [(-16.0, -16.0), (0.0, 0.0), (16.0, 16.0)]
  4 => [(-13.0, -14.0), (13.0, -14.0), (-13.0, 13.0), (13.0, 13.0)]
}

pub fn paint_die(pen: Pen, die: Die) {
  colors = colors_of(die.ground)
  placed(pen, die.at.x, die.at.y, die.scale, () => {
    if die.face > 0 { glow(pen, 0.0, 0.0, 75.0, "255 190 120", 0.5) }
    pen.rotate(die.angle)
    tile(pen, 7.0, colors.edge)
    tile(pen, 0.0, colors.face)
    if die.face == 0 { line(pen, "M-7 0 H7", 3.0, colors.edge) }
    for (x, y) in pips(die.face) {
      placed(pen, x, y, if die.face == 1 { 1.25 } else { 0.8 }, () => shape(pen, drop, colors.pip))
    }
  })
}

fn tile(pen: Pen, down: F64, color: Str) {
  pen.fill_style = color
  pen.begin_path()
  pen.round_rect(-32, down - 32.0, 64, 64, [14])
  pen.fill()
}

// A gift leaves a trail in its giver's color.
pub fn paint_parcel(pen: Pen, parcel: Parcel) {
  for spark in 0..30 {
    behind = parcel.path.at(parcel.share * F64(spark) / 30.0)
    disc(pen, behind.x, behind.y, 1.5 + F64(spark) / 12.0, cast.character(parcel.giver).fur)
  }

  at = parcel.path.at(parcel.share)
  glow(pen, at.x, at.y, 55.0, "255 110 120", 0.6)
  placed(pen, at.x, at.y, 1.4, () => {
    shape(pen, drop, "#f0485e")
    disc(pen, -4.0, 3.0, 2.4, "#ffffffb0")
  })
}
