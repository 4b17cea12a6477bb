// What's shown while a move plays out. The move has already been made, so this decides nothing.
import math { pi, tau }
import ../rules/bats { Bat, you }
import ../rules/dice
import ../rules/night { Gift }
import ../rules/season { Move, Season }
import ./layout { Layout }
import ./picture { Actor, Die, Picture, daylight, midnight, twilight }
import ./point { Curve, Point, blend, eased, progress, scatter }
import ./staging { at_rest }

pub data Cutscene { move: Move, before: Season, after: Season }

// Times are in seconds.
const flight_time = 0.9
const hunt_time = 3.1
const throw_start = 0.6
const gift_time = 0.7
const day_time = 1.6
const mourning_start = 0.8
const mourning_time = 1.6

pub fn duration(seconds: F64) -> Duration {
  Duration.from_ms((seconds * 1000.0).to_int_clamped(0, 60_000))
}

// The dice stop one after another, so that the last can keep you hoping.
fn tumble_time(index: Int) -> F64 { 0.7 + 0.25 * F64(index) }

pub fn Cutscene.length(self) -> F64 {
  match @move {
    :hunt(_) => hunt_time
    :give(_) | :beg | :settle | :ask(_) | :ask_for_time => @gift_start(@gifts().size)
    :sup(_) => if @deaths().is_empty() { day_time } else { day_time + mourning_time }
  }
}

pub fn Cutscene.frame(self, stage: Layout, time: F64) -> Picture {
  match @move {
    :hunt(_) => @hunting(stage, time)
    :give(_) | :beg | :settle | :ask(_) | :ask_for_time => @sharing(stage, time)
    :sup(_) => @sleeping(stage, time)
  }
}

pub type Sound = squeak | thud | chime | drip | knell
pub data Cue { time: F64, sound: Sound }

pub fn Cutscene.cues(self) -> List<Cue> {
  var cues = List<Cue>()
  if @move is :hunt(_) | :beg | :ask(_) | :ask_for_time {
    cues.push(Cue { time: 0.0, sound: :squeak })
  }

  if @move is :hunt(_) and @after.roost.tonight.hunts[you] is some(hunt) {
    for index, face in hunt.roll {
      cues.push(Cue {
        time: throw_start + tumble_time(index),
        sound: if face > 0 { :chime } else { :thud },
      })
    }
  }

  if @move is :give(_) | :beg | :settle | :ask(_) {
    for index in 0..@gifts().size {
      cues.push(Cue { time: @gift_start(index + 1), sound: :drip })
    }
  }

  if not @deaths().is_empty() { cues.push(Cue { time: mourning_start, sound: :knell }) }
  cues
}

fn Cutscene.hunting(self, stage: Layout, time: F64) -> Picture {
  var frame = at_rest(@before, stage)
  frame.light = blend(twilight, midnight, progress(time, 0.0, 1.5))
  away = progress(time, 0.0, flight_time) - progress(time, hunt_time - flight_time, flight_time)
  for bat in @before.roost.living() { @fly_out(edit frame.actors[bat], stage, eased(away), time) }
  frame.dice = at_rest(@after, stage).dice
  for index in 0..frame.dice.size {
    @tumble(edit frame.dice[index], progress(time, throw_start, tumble_time(index)))
  }

  frame
}

// Your witnesses circle round you, and everyone else is lost in the dark.
fn Cutscene.fly_out(self, edit actor: Actor, stage: Layout, away: F64, time: F64) {
  ground = @after.roost.tonight.hunts[actor.bat]?.ground else return
  is_in_sight = actor.bat == you or @after.roost.minds[you].witnesses().has(actor.bat)
  angle = 1.3 * time + tau * F64(actor.bat) / F64(bats.others.size)
  radius = if actor.bat == you { 10.0 } else { 0.14 * stage.width }
  goal = stage.above(ground) + Point(angle.cos(), 0.5 * angle.sin()) * radius
  actor.at = Curve(actor.at, goal, Point(0.0, 130.0)).at(away)
  actor.flight = min(1.0, away * 5.0)
  actor.scale *= blend(1.0, if is_in_sight { 0.42 } else { 0.1 }, away)
  if not is_in_sight { actor.opacity = 1.0 - progress(away, 0.7, 0.3) }
}

fn Cutscene.tumble(self, edit die: Die, share: F64) {
  if share == 1.0 { return }
  left = (1.0 - share).pow(1.6)
  side = if die.ground == :pasture { -1.0 } else { 1.0 }
  passing_face = (scatter((left * 9.0).to_int_clamped(), die.at.x) * 6.0).to_int_clamped(0, 5)
  die.face = dice.faces(die.ground, @after.weather())[passing_face]
  die.at += Point(side * 200.0, -190.0 * (share * 2.5 * pi).cos().abs()) * (left * die.scale)
  die.angle = side * 9.0 * left
  die.scale *= progress(share, 0.0, 0.15)
}

fn Cutscene.gifts(self) -> List<Gift> {
  @after.roost.tonight.gifts[@before.roost.tonight.gifts.size..]
}

// A plea hangs in the air for a moment before anyone answers it.
fn Cutscene.gift_start(self, index: Int) -> F64 {
  pause = match @move {
    :beg | :ask(_) | :ask_for_time => 1.1
    :settle => 0.4
    else => 0.0
  }

  pause + gift_time * F64(index)
}

fn Cutscene.sharing(self, stage: Layout, time: F64) -> Picture {
  var frame = at_rest(@before, stage)
  if @move == :beg { frame.actors[you].mood = :begging }
  mouth = Point(0.0, 20.0 * stage.bat_scale)
  for index, gift in @gifts() {
    share = progress(time, @gift_start(index), gift_time)
    path = Curve(
      stage.perch(gift.from) + mouth,
      stage.perch(gift.to) + mouth,
      Point(0.0, 0.4 * stage.width),
    )
    if share == 1.0 { frame.actors[gift.to].mood = :happy }
    if 0.0 < share < 1.0 {
      frame.parcel = picture.Parcel { giver: gift.from, path, share: eased(share) }
    }
  }

  frame
}

fn Cutscene.deaths(self) -> List<Bat> {
  @before.roost.living().filter(bat => not @after.roost.body(bat).is_alive())
}

fn Cutscene.sleeping(self, stage: Layout, time: F64) -> Picture {
  var frame = at_rest(@before, stage)
  half = @length() / 2.0
  sunrise = blend(midnight, daylight, eased(progress(time, 0.0, half)))
  frame.light = blend(sunrise, twilight, eased(progress(time, half, half)))
  frame.dice = []
  if time > half { frame.weather = @after.weather() }
  for bat in @before.roost.living() { frame.actors[bat].mood = :asleep }
  for bat in @deaths() {
    fade_to(
      edit frame.actors[bat],
      at_rest(@after, stage).actors[bat],
      progress(time, mourning_start, mourning_time),
    )
  }

  frame
}

fn fade_to(edit actor: Actor, ghost: Actor, share: F64) {
  actor.mood = ghost.mood
  actor.scale = blend(actor.scale, ghost.scale, eased(share))
  actor.flight = blend(actor.flight, ghost.flight, eased(share))
  actor.opacity = blend(actor.opacity, ghost.opacity, share)
}
