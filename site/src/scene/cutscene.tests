import ../rules/figs_loan
import ../rules/script { fig, nettle }
import ../rules/season { Phase }
import ../story

fn cutscene_at(night: Int, phase: Phase, move: Move) -> Cutscene {
  before = story.until(night, phase).game
  var after = before
  after.play(move)
  Cutscene { move, before, after }
}

test "only your witnesses stay in sight, and the dice land on what you caught" {
  frame = cutscene_at(1, :dusk, :hunt(:pasture)).frame(:wide, 2.1)
  expect frame.actors.filter(it => it.opacity > 0.01).map(it => it.bat) == [0, 2, 4, 6]
  expect frame.dice.map(die => die.face).sorted() == [0, 1, 1]
  expect frame.actors[you].at.x < Layout.wide.width / 2.0
}

test "everyone is back on their perch when the hunt ends" {
  scene = cutscene_at(17, :dusk, :hunt(:forest))
  for actor in scene.frame(:wide, scene.length()).actors {
    gap = actor.at - Layout.wide.perch(actor.bat)
    expect gap.x.hypot(gap.y) < 0.01
  }
}

test "each gift flies in turn from its giver to its receiver" {
  scene = cutscene_at(11, :sharing, :beg)
  for index, (from, to) in [(2, 0), (2, 7), (3, 5), (3, 4)] {
    parcel = scene.frame(:wide, 1.4 + 0.7 * F64(index)).parcel else panic("nothing is in the air")
    expect parcel.path.from.x == Layout.wide.perch(from).x
    expect parcel.path.to.x == Layout.wide.perch(to).x
  }
}

test "a bat that starves fades at dawn, while the rest sleep" {
  scene = cutscene_at(16, :supper, :sup(:modest))
  frame = scene.frame(:wide, scene.length())
  expect frame.actors.filter(it => it.mood != :asleep).map(it => it.bat) == [4]
  expect frame.weather == :storm
}

test "there's a sound for each die, gift and death" {
  (scene, sounds) = each(
    (cutscene_at(10, :dusk, :hunt(:pasture)), "squeak chime thud chime"),
    (cutscene_at(11, :sharing, :beg), "squeak drip drip drip drip"),
    (cutscene_at(15, :supper, :sup(:modest)), ""),
    (cutscene_at(16, :supper, :sup(:modest)), "knell"),
  )
  expect scene.cues().map(cue => cue.sound.name).join(" ") == sounds
}

test "a loan flies from its lender to you, and nothing flies after a refusal" {
  (neighbor, lends) = each((fig, true), (nettle, false))
  before = figs_loan.unfed().game
  var after = before
  after.play(:ask(neighbor))
  scene = Cutscene { move: :ask(neighbor), before, after }
  ends = scene.frame(:wide, 1.4).parcel.map(it => (it.path.from.x, it.path.to.x))
  expect ends == if lends { (Layout.wide.perch(fig).x, Layout.wide.perch(you).x) } else { none }
  expect scene.cues().map(cue => cue.sound) == if lends { [:squeak, :drip] } else { [:squeak] }
}
