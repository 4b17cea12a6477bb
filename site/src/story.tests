// The page tests share one season, whose nights were worked through by hand. In it, Mora is the
// scrounger. A sharer survives, saved by Indigo on night 17, and a loner starves on night 15.
import json
import test_tabs { BrowserTab, TestColor, css, open_blank_tab }
import ./rules/players { Style, next_move }
import ./rules/script { Script }
import ./rules/season { Phase }
import ./scene/layout { Layout }
import ./scene/point { Point }

pub const seed = 255

// Nights are numbered from 1 here, as they are on the page.
pub fn until(night: Int, phase: Phase, style: Style = :sharer) -> Script {
  Script(seed).play_to(night, phase, game => next_move(game, style))
}

pub fn open_at(
  night: Int,
  phase: Phase,
  style: Style = :sharer,
  is_still: Bool = true,
) -> BrowserTab {
  open_script(until(night, phase, style: style), is_still: is_still)
}

pub fn open_script(played: Script, is_still: Bool = true) -> BrowserTab {
  tab = open_blank_tab()
  tab.resize(1366, 800)
  tab.set_reduced_motion(is_still)
  tab.visit("/")
  tab.set_frame_rate(10)
  load(tab, played)
  tab
}

// The page takes this for a save that another tab has made.
pub fn load(tab: BrowserTab, played: Script) {
  save = "\{\"seed\":{played.game.seed},\"moves\":{json.encode(played.moves)}}"
  tab.store(:local, "season", save)
}

// The position is in the stage's own units.
pub fn color_on_stage(tab: BrowserTab, at: Point, stage: Layout = :wide) -> TestColor {
  scale = tab.bounding_box(css("canvas")).width / stage.width
  tab.color_at(css("canvas"), at.x * scale, at.y * scale)
}

pub fn hex(color: TestColor) -> Text { "#{color.r.hex(2)}{color.g.hex(2)}{color.b.hex(2)}" }
