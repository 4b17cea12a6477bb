// The mouth of the cave, seen from inside, and the rock and the vine that the bats hang from.
import browser
import ../rules/bats
import ../scene/layout { Layout }
import ../scene/point { scatter }
import ./pen { Pen, glow, line, oval, placed, shape }

const near_rock = "#171225"
const far_rock = "#2a2040"

const walls = "M-60 -60 H1020 V760 H-60 Z"

const mouth = "M16 130 L40 72 L130 52 L230 32 L350 38 L480 22 L600 34 L720 30 L830 54 L918 70 "
  + "L946 140 L938 260 L950 380 L930 500 L938 570 L880 632 L790 652 L700 640 L640 626 L320 626 "
  + "L260 642 L160 650 L80 626 L26 560 L32 470 L10 370 L22 250 Z"

pub fn paint(pen: Pen, stage: Layout, clock: F64) {
  placed(pen, 0.0, 0.0, 1.0, () => {
    pen.scale(stage.width / Layout.wide.width, stage.height / Layout.wide.height)
    placed(pen, 17.0, 14.0, 0.965, () => rock_face(pen, far_rock))
    for spike in 0..22 {
      stalactite(pen, 30.0 + 43.0 * F64(spike), 62.0 + 52.0 * scatter(spike, 15.0))
    }

    rock_face(pen, near_rock)
  })

  footholds(pen, stage)
  for index, across in [0.075, 0.1, 0.125, 0.86, 0.89] {
    size = stage.bat_scale * (0.7 + 0.7 * scatter(index, 16.0))
    placed(
      pen,
      stage.width * across,
      stage.height * 0.935,
      size,
      () => mushroom(pen, clock + F64(index)),
    )
  }
}

fn rock_face(pen: Pen, color: Str) {
  pen.fill_style = color
  pen.fill(Path2D(walls + mouth), :evenodd)
}

fn stalactite(pen: Pen, x: F64, tip: F64) {
  shape(pen, "M{x - 20.0} 10 L{x} {tip} L{x + 20.0} 10", far_rock)
}

fn footholds(pen: Pen, stage: Layout) {
  for bat in bats.all {
    grip = stage.foothold(bat)
    placed(pen, grip.x, grip.y, 1.0, () => {
      if grip.y > stage.height / 3.0 { return vine(pen) }
      shape(pen, "M-70 -115 L-44 -48 L-24 -26 L-14 1 H14 L26 -30 L46 -50 L70 -115", near_rock)
    })
  }
}

// Each bat's length of vine overlaps the next one's.
fn vine(pen: Pen) {
  line(pen, "M-120 0 Q-90 6 -60 0 T0 0 T60 0 T120 0", 6.0, "#2b4a43")
  oval(pen, 48.0, 9.0, 5.0, 10.0, "#3c6b55")
  oval(pen, -54.0, 7.0, 4.0, 8.0, "#3c6b55")
}

fn mushroom(pen: Pen, clock: F64) {
  glow(pen, 0.0, -16.0, 40.0, "110 235 215", 0.2 + 0.06 * clock.sin())
  line(pen, "M0 0 Q2 -8 0 -16", 3.5, "#a5d8d0")
  shape(pen, "M-11 -14 Q0 -32 11 -14", "#6fe3d0")
}
