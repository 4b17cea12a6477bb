// Turns a season into a picture. Until it's over, that shows only what your own bat could tell.
import ../rules/bats { Bat, you }
import ../rules/night { Night }
import ../rules/season { Season }
import ./layout { Layout }
import ./picture { Actor, Die, Mood, Picture, midnight, twilight }
import ./web

pub fn at_rest(game: Season, stage: Layout) -> Picture {
  Picture {
    layout: stage,
    weather: game.weather(),
    light: if game.phase == :dusk { twilight } else { midnight },
    actors: bats.all.map(bat => roosting(game, stage, bat)),
    dice: your_dice(game, stage),
  }
}

pub fn looking_back(nights: [Night], stage: Layout, focus: Bat) -> Picture {
  Picture {
    layout: stage,
    weather: :balmy,
    light: midnight,
    actors: [],
    web: web.weave(nights, stage, focus),
  }
}

fn your_dice(game: Season, stage: Layout) -> List<Die> {
  hunt = game.roost.tonight.hunts[you] else return []
  List.filled_by(hunt.roll.size, index => Die {
    ground: hunt.ground,
    face: hunt.roll[index],
    at: stage.die_place(index, hunt.roll.size),
    scale: stage.bat_scale,
  })
}

fn roosting(game: Season, stage: Layout, bat: Bat) -> Actor {
  at = stage.perch(bat)
  if game.roost.body(bat).is_alive() {
    Actor { bat, at, scale: stage.bat_scale, mood: mood_of(game, bat) }
  } else {
    Actor { bat, at, scale: stage.bat_scale * 0.42, mood: :ghost, flight: 1.0, opacity: 0.3 }
  }
}

fn mood_of(game: Season, bat: Bat) -> Mood {
  tonight = game.roost.minds[you].about[bat].tonight
  if tonight.is_unanswered() { return :begging }
  if tonight.was_given_food { return :happy }
  opinion = game.roost.minds[bat].about[you]
  sees_through_you = opinion.tonight.begged and opinion.verdict() == :lie
  if bat != you and (sees_through_you or opinion.trust() < -1) { :cross } else { :calm }
}
