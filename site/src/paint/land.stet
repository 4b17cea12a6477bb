// The valley below the cave, with the pasture on the left and the forest on the right.
import browser
import ../scene/layout { Layout }
import ../scene/point { scatter }
import ./pen { Pen, disc, line, oval, placed, shape }

// The valley is drawn upward from the stage's bottom left corner, and is 960 wide.
pub fn paint(pen: Pen, stage: Layout, clock: F64) {
  placed(pen, 0.0, stage.height, stage.width / Layout.wide.width, () => {
    shape(
      pen,
      "M0 -215 L110 -262 L190 -228 L300 -275 L420 -205 L520 -190 L640 -238 L780 -205 L960 -260 V0 H0",
      "#3b336880",
    )
    shape(pen, "M0 -200 Q160 -232 340 -192 T660 -190 T960 -200 V0 H0", "#2c2f5c")
    pasture(pen, clock)
    forest(pen, clock)
  })
}

fn pasture(pen: Pen, clock: F64) {
  shape(pen, "M0 -170 Q200 -205 420 -155 T960 -140 V0 H0", "#2f5560")
  shape(pen, "M0 -120 Q240 -160 520 -95 T960 -90 V0 H0", "#274a50")
  line(pen, "M60 -140 Q190 -152 330 -140", 1.5, "#15262f")
  for post in 0..10 { line(pen, "M{60 + 30 * post} -149 v19", 2.5, "#15262f") }
  for (x, y, scale) in [(150.0, -178.0, 0.6), (330.0, -163.0, 0.7), (215.0, -98.0, 1.1)] {
    placed(pen, x, y, scale, () => cow(pen, clock + x))
  }
}

fn cow(pen: Pen, clock: F64) {
  (hide, spots) = ("#b8bdd0", "#2a2c44")
  line(pen, "M-15 -12 V0 M-9 -12 V0 M10 -12 V0 M16 -12 V0", 3.5, hide)
  line(pen, "M-20 -26 q-6 4 {(-5.0 + 3.0 * (clock * 2.0).sin()).to_fixed(1)} 16", 1.6, hide)
  shape(
    pen,
    "M-21 -22 Q-21 -31 -10 -30 H14 Q22 -30 21 -18 Q21 -9 10 -10 H-12 Q-21 -9 -21 -22",
    hide,
  )
  oval(pen, -8.0, -24.0, 7.0, 5.0, spots)
  oval(pen, 9.0, -17.0, 5.0, 4.0, spots)
  oval(pen, 26.0, -25.0, 7.0, 8.5, hide)
  oval(pen, 27.0, -19.0, 5.5, 3.5, "#b98c9c")
  line(pen, "M21 -32 l-3 -4 M31 -32 l3 -4", 1.8, "#e8e0c8")
}

fn forest(pen: Pen, clock: F64) {
  for row, color in ["#25405a", "#1b3547", "#132836"] {
    for tree in 0..9 - row {
      index = row * 9 + tree
      x = 545.0 + 48.0 * F64(row + tree) + 20.0 * scatter(index, 13.0)
      scale = 0.65 + 0.12 * F64(row) + 0.4 * scatter(index, 14.0)
      placed(pen, x, -135.0 + 38.0 * F64(row), scale, () => {
        pen.rotate(0.015 * (clock + x).sin())
        if index % 4 == 1 { palm(pen, color) } else { broadleaf(pen, color) }
      })
    }
  }
}

fn broadleaf(pen: Pen, color: Str) {
  line(pen, "M0 18 V-50", 7.0, color)
  for (x, y, radius) in [(0.0, -68.0, 27.0), (-23.0, -46.0, 22.0), (23.0, -48.0, 23.0)] {
    disc(pen, x, y, radius, color)
  }
}

fn palm(pen: Pen, color: Str) {
  line(pen, "M-6 18 Q6 -50 0 -112", 4.5, color)
  pen.translate(0, -112)
  pen.rotate(0.5)
  for _ in 0..7 {
    shape(pen, "M0 0 Q22 -12 42 0 Q22 4 0 0", color)
    pen.rotate(-0.69)
  }
}
