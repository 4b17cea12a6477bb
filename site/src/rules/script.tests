// A Script is how every test holds a played season. You can write one out a move at a time, or have
// one of the players in players.tests play it.
import ./bats { Bat, you }
import ./season { Move, Phase, Season }

pub const fig: Bat = 1
pub const mora: Bat = 2
pub const pico: Bat = 3
pub const luna: Bat = 4
pub const cacao: Bat = 5
pub const nettle: Bat = 6
pub const indigo: Bat = 7

pub data Script { game: Season, moves: List<Move> = [] }

pub fn Script.new(seed: Int) -> Script { Script { game: Season(seed) } }

// The game ignores any of these moves that it doesn't allow, as it does in a save.
pub fn Script.replay(seed: Int, moves: [Move]) -> Script {
  Script { game: season.replay(seed, moves), moves }
}

fn Script.play(edit self, move: Move) {
  if not @game.allows(move) { panic("the move isn't allowed") }
  @game.play(move)
  @moves.push(move)
}

pub fn Script.then(take self, move: Move) -> Script {
  @play(move)
  self
}

fn Script.play_until(self, is_done: fn(Season) -> Bool, choose: fn(Season) -> Move) -> Script {
  var script = copy self
  while not is_done(script.game) {
    if script.game.phase == :over { panic("the season never gets there") }
    script.play(choose(script.game))
  }

  script
}

// Nights are numbered from 1 here, as they are on the page.
pub fn Script.play_to(self, night: Int, phase: Phase, choose: fn(Season) -> Move) -> Script {
  @play_until(game => game.night() + 1 == night and game.phase == phase, choose)
}

pub fn Script.play_to_end(self, choose: fn(Season) -> Move) -> Script {
  @play_until(game => game.phase == :over, choose)
}

// You roll the safe dice, never feast, give and ask nothing, and beg just when you hold nothing.
pub fn usual_move(game: Season) -> Move {
  match game.phase {
    :dusk => :hunt(:pasture)
    :sharing => if game.roost.body(you).food == 0 { :beg } else { :settle }
    :supper => :sup(:modest)
    :over => panic("the season is over")
  }
}

// These two make the usual moves.
pub fn Script.until(self, night: Int, phase: Phase) -> Script { @play_to(night, phase, usual_move) }

pub fn Script.finish(self) -> Script { @play_to_end(usual_move) }

pub fn Script.food(self, bat: Bat) -> Int { @game.roost.body(bat).food }

pub fn Script.trust(self, bat: Bat) -> Int { @game.roost.minds[bat].about[you].trust() }

// Plays up to this night, and takes a loan on it.
pub fn Script.borrow(self, night: Int, lender: Bat) -> Script {
  script = @until(night, :supper).then(:ask(lender))
  if script.game.roost.promise is none { panic("the loan is refused") }
  script
}

pub fn Script.askable(self) -> List<Bat> { bats.all.filter(bat => @game.allows(:ask(bat))) }
