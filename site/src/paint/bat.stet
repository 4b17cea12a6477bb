// A bat. Its parts are drawn upright around its middle, and the whole is turned over to hang.
import browser
import math { pi }
import ../cast { Character }
import ../scene/layout { leg_reach }
import ../scene/picture { Actor, Mood }
import ./pen { Pen, disc, line, mirrored, oval, placed, shape }

const ink = "#241629"
const pink = "#e8798f"

pub fn paint(pen: Pen, actor: Actor, clock: F64) {
  looks = cast.character(actor.bat)

  // Each bat keeps its own time, or they would all sway and blink together.
  own_clock = clock + 1.7 * F64(actor.bat + 1)
  placed(pen, actor.at.x, actor.at.y, actor.scale, () => {
    pen.global_alpha = actor.opacity
    pen.rotate(pi * (1.0 - actor.flight))
    pen.translate(0, leg_reach)
    pen.rotate(sway(actor.mood, own_clock))
    pen.translate(0, -leg_reach)
    if actor.flight > 0.0 { mirrored(pen, () => open_wing(pen, looks, actor, own_clock)) }
    torso(pen, looks)
    if actor.flight == 0.0 { mirrored(pen, () => folded_wing(pen, looks, actor.mood)) }
    placed(pen, 0.0, -34.0, 1.0, () => head(pen, looks, actor.mood, own_clock))
  })
}

fn sway(mood: Mood, clock: F64) -> F64 {
  if mood == :begging { 0.07 * (clock * 3.4).sin() } else { 0.035 * (clock * 1.1).sin() }
}

fn torso(pen: Pen, looks: Character) {
  mirrored(pen, () => line(pen, "M8 34 L6 53 M6 51 l-3 5 M6 51 l4 5", 3.5, looks.wing))
  oval(pen, 0.0, 8.0, 25.0, 34.0, looks.fur)
  oval(pen, 0.0, 4.0, 14.0, 22.0, "#ffffff38")
}

fn folded_wing(pen: Pen, looks: Character, mood: Mood) {
  if mood == :begging {
    pen.translate(10, 0)
    pen.rotate(0.16)
  }

  shape(pen, "M24 -24 C44 -12 38 24 7 46 Q7 33 -3 27 Q5 16 0 6 Q14 -4 24 -24", looks.wing)
  line(pen, "M26 -19 Q20 10 1 26 M26 -19 Q31 16 9 41", 1.3, "#ffffff30")
  line(pen, "M26 -20 l7 -8", 3.0, looks.wing)
}

fn open_wing(pen: Pen, looks: Character, actor: Actor, clock: F64) {
  beat = if actor.mood == :ghost { 0.3 * (clock * 1.5).sin() } else { (clock * 17.0).sin() }
  pen.translate(16, -6)
  pen.rotate(0.55 * beat)
  pen.scale(0.3 + 0.7 * actor.flight, 1)
  shape(pen, "M0 -8 L44 -38 Q86 -34 110 2 Q86 -4 76 20 Q56 8 42 32 Q22 20 0 38", looks.wing)
  line(pen, "M0 -8 L44 -38 Q86 -34 110 2 M44 -38 L76 18 M44 -38 L42 30", 2.0, looks.fur)
}

pub fn head(pen: Pen, looks: Character, mood: Mood, clock: F64) {
  mirrored(pen, () => {
    pen.scale(1, looks.ear_length)
    shape(pen, "M5 -19 Q14 -42 33 -48 Q40 -22 25 -3", looks.fur)
    shape(pen, "M14 -19 Q19 -34 30 -39 Q33 -24 25 -11", "#c75f7d99")
  })

  if looks.has_tuft {
    shape(pen, "M-9 -21 L-7 -34 L-2 -27 L2 -38 L4 -27 L10 -32 L9 -21", looks.fur)
  }

  oval(pen, 0.0, 0.0, 31.0, 26.0, looks.fur)
  oval(pen, 0.0, 11.0, 15.0, 11.0, "#ffffff45")
  mirrored(pen, () => {
    oval(pen, 21.0, 9.0, 5.0, 3.2, "#e8798f70")
    eye(pen, looks, mood, clock.floor_mod(4.3) < 0.12)
  })

  shape(pen, "M0 0 Q7 5 4 8 L-4 8 Q-7 5 0 0", pink)
  mouth(pen, mood)
}

fn eye(pen: Pen, looks: Character, mood: Mood, is_blinking: Bool) {
  if mood == :happy { return line(pen, "M7 -2 Q13 -11 19 -2", 2.6, ink) }
  if is_blinking or mood is :asleep | :ghost { return line(pen, "M7 -4 Q13 2 19 -4", 2.4, ink) }

  radius = if mood == :begging { 8.0 } else { 6.0 }
  disc(pen, 13.0, -4.0, radius, ink)
  disc(pen, 11.5, -2.0, radius * 0.34, "white")
  if mood == :begging { line(pen, "M7 -17 L20 -14", 2.0, looks.wing) }
  if mood == :cross {
    shape(pen, "M5 -4 L21 -10 L21 -13 L5 -13", looks.fur)
    line(pen, "M5 -5 L21 -11", 2.6, ink)
  }
}

fn mouth(pen: Pen, mood: Mood) {
  match mood {
    :begging => oval(pen, 0.0, 17.0, 7.0, 5.5, ink)
    :cross => line(pen, "M-8 15 Q0 11 8 15", 1.8, ink)
    else => line(pen, "M-9 12 Q0 18 9 12", 1.8, ink)
  }

  mirrored(pen, () => shape(pen, "M2.5 14 L6.5 13.5 L4.8 19.5", "white"))
}
