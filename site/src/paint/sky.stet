// The sky and its weather.
import browser
import ../rules/dice { Weather }
import ../scene/layout { Layout }
import ../scene/picture { Picture, twilight }
import ../scene/point { scatter }
import ./pen { Pen, disc, glow, line, placed, shape }

// Each band of the sky has a color for midnight, twilight and daylight.
const bands: List<(F64, [Text; 3])> = [
  (0.0, ["#0b0d26", "#191540", "#4d7fc0"]),
  (0.42, ["#171d4a", "#43295f", "#8db6dc"]),
  (0.64, ["#24336b", "#a34a6e", "#f0cfa8"]),
  (0.8, ["#38548c", "#f7a262", "#ffe9b8"]),
]

pub fn paint(pen: Pen, frame: Picture, clock: F64) {
  stage = frame.layout
  gradient = pen.create_linear_gradient(0, 0, 0, stage.height)
  for (offset, colors) in bands {
    gradient.add_color_stop(offset, in_light(colors, frame.light))
  }

  pen.fill_style = gradient
  pen.fill_rect(0, 0, stage.width, stage.height)
  if frame.weather is not :fog | :storm { stars(pen, stage, frame.light, clock) }
  if frame.weather != :storm and frame.web is none { moon(pen, frame) }
  clouds(pen, stage, frame.weather, clock)
}

fn in_light(colors: [Text; 3], light: F64) -> Text {
  toward = if light < twilight { colors[0] } else { colors[2] }
  share = (light - twilight).abs()
  channels =
    [1, 3, 5].map(at => channel(colors[1], at) * (1.0 - share) + channel(toward, at) * share)
  "rgb({channels.map(it => it.to_fixed(0)).join(" ")})"
}

fn channel(hex: Str, at: Int) -> F64 {
  F64(hex[at..at + 2].parse_digits(16) else panic("the sky's colors are in hex"))
}

fn stars(pen: Pen, stage: Layout, light: F64, clock: F64) {
  for star in 0..70 {
    twinkle = 0.6 + 0.4 * (clock * 1.5 + F64(star)).sin()
    color = "rgb(255 250 235 / {(twinkle * 0.4 * (2.0 - light)).to_fixed(2)})"
    (x, y) = (scatter(star, 1.0) * stage.width, scatter(star, 2.0) * stage.height * 0.65)
    disc(pen, x, y, 0.5 + scatter(star, 3.0), color)
  }
}

fn moon(pen: Pen, frame: Picture) {
  scale = frame.layout.width / Layout.wide.width
  placed(pen, 745.0 * scale, frame.layout.height - 305.0 * scale, scale, () => {
    pen.global_alpha = min(1.0, 2.0 - frame.light)
    if frame.weather == :moonlit {
      glow(pen, 0.0, 0.0, 260.0, "220 230 255", 0.4)
      disc(pen, 0.0, 0.0, 44.0, "#fff8e1")
      for (x, y, radius) in [(-14.0, -12.0, 9.0), (15.0, 8.0, 12.0), (-12.0, 22.0, 5.0)] {
        disc(pen, x, y, radius, "#ebe0c4")
      }
    } else {
      glow(pen, 0.0, 0.0, 110.0, "255 240 210", 0.16)
      shape(pen, "M4 -28 A28 28 0 1 1 -24 15 A26 26 0 0 0 4 -28", "#fff1d0")
    }
  })
}

table cloud_cover(weather: Weather) -> (Int, Str) {
  :balmy or :moonlit => (0, "transparent")
  :cloudy or :fog    => (7, "#c9b5e026")
  :storm             => (16, "#14132a80")
}

fn clouds(pen: Pen, stage: Layout, weather: Weather, clock: F64) {
  (count, color) = cloud_cover(weather)
  for cloud in 0..count {
    drift = scatter(cloud, 4.0) * 2000.0 + clock * (4.0 + 8.0 * scatter(cloud, 5.0))
    x = drift.floor_mod(stage.width + 400.0) - 200.0
    y = stage.height * (0.3 + 0.36 * scatter(cloud, 6.0))
    placed(pen, x, y, 0.7 + scatter(cloud, 7.0), () => {
      shape(pen, "M-110 0 Q-95 -20 -62 -16 Q-45 -46 -8 -34 Q24 -52 50 -22 Q92 -26 110 0", color)
    })
  }
}

// Fog, rain and fireflies are in front of the land.
pub fn paint_air(pen: Pen, frame: Picture, clock: F64) {
  match frame.weather {
    :balmy => fireflies(pen, frame.layout, clock)
    :fog => fog(pen, frame.layout, clock)
    :storm => rain(pen, frame.layout, clock)
    :cloudy | :moonlit => {}
  }
}

fn fireflies(pen: Pen, stage: Layout, clock: F64) {
  for fly in 0..26 {
    phase = clock * 0.7 + F64(fly)
    x = scatter(fly, 8.0) * stage.width + 14.0 * phase.sin()
    y = stage.height - stage.width * (0.08 + 0.18 * scatter(fly, 9.0)) + 8.0 * (phase * 1.3).cos()
    glow(pen, x, y, 9.0, "235 255 150", 0.35 + 0.3 * (phase * 3.0).sin())
    disc(pen, x, y, 1.2, "#f6ffc4")
  }
}

fn fog(pen: Pen, stage: Layout, clock: F64) {
  for bank in 0..7 {
    x = stage.width * F64(bank) / 6.0 + 50.0 * (clock * 0.2 + F64(bank)).sin()
    placed(pen, x, stage.height * (0.66 + 0.2 * scatter(bank, 10.0)), 1.0, () => {
      pen.scale(1, 0.45)
      glow(pen, 0.0, 0.0, stage.width * 0.36, "196 200 226", 0.36)
    })
  }
}

fn rain(pen: Pen, stage: Layout, clock: F64) {
  pen.fill_style = "#12172e66"
  pen.fill_rect(0, 0, stage.width, stage.height)
  var streaks = ""
  for drop in 0..110 {
    y = (scatter(drop, 11.0) + clock * 1.1).floor_mod(1.0) * stage.height
    x = scatter(drop, 12.0) * (stage.width + 180.0) - y * 0.25
    streaks.add("M{x.to_fixed(1)} {y.to_fixed(1)} l-5 20")
  }

  line(pen, streaks, 1.1, "#b9cdf550")
}
