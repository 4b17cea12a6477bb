// Seasons that are written out a move at a time. Between those moves, you roll the safe dice, never
// feast, give and ask nothing, and beg just when you hold nothing.
import ./bats { Bat, you }
import ./season { Move, Phase, Season }

pub const fig: Bat = 1
pub const mora: Bat = 2
pub const pico: Bat = 3
pub const luna: Bat = 4
pub const cacao: Bat = 5
pub const nettle: Bat = 6
pub const indigo: Bat = 7

pub data Script { game: Season, moves: List<Move> = [] }

pub fn Script.new(seed: Int) -> Script { Script { game: Season(seed) } }

pub fn Script.then(take self, move: Move) -> Script {
  if not @game.allows(move) { panic("the move isn't allowed") }
  @game.play(move)
  @moves.push(move)
  self
}

pub fn Script.usual_move(self) -> Move {
  match @game.phase {
    :dusk => :hunt(:pasture)
    :sharing => if @food(you) == 0 { :beg } else { :settle }
    :supper => :sup(:modest)
    :over => panic("the season never gets there")
  }
}

// Nights are numbered from 1 here, as they are on the page.
pub fn Script.until(self, night: Int, phase: Phase) -> Script {
  var script = copy self
  while script.game.night() + 1 != night or script.game.phase != phase {
    script = script.then(script.usual_move())
  }

  script
}

pub fn Script.food(self, bat: Bat) -> Int { @game.roost.body(bat).food }

pub fn Script.trust(self, bat: Bat) -> Int { @game.roost.minds[bat].about[you].trust() }

// Plays up to this night, and takes a loan on it.
pub fn Script.borrow(self, night: Int, lender: Bat) -> Script {
  script = @until(night, :supper).then(:ask(lender))
  if script.game.roost.promise is none { panic("the loan is refused") }
  script
}

pub fn Script.askable(self) -> List<Bat> { bats.all.filter(bat => @game.allows(:ask(bat))) }
