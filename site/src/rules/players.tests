// Simple players, which the tests use to play whole seasons.
import random
import ./bats { Bat, you }
import ./body { Appetite }
import ./script { Script }
import ./season { Move, Season }

// A loner never gives or begs. A taker begs when it's hungry, and a liar begs every night.
pub type Style = loner | taker | liar | sharer

fn worthiest_beggar(game: Season) -> Bat? {
  about = game.roost.minds[you].about
  game.roost.neighbors()
    .filter(bat => about[bat].tonight.is_unanswered() and about[bat].verdict() != :lie)
    .max_by(bat => about[bat].nights_unanswered())
}

pub fn next_move(game: Season, style: Style) -> Move {
  food = game.roost.body(you).food
  if game.phase == :dusk {
    return :hunt(if food > 0 { :forest } else { :pasture })
  }

  if game.phase == :supper {
    return :sup(if food >= 3 { :feast } else { :modest })
  }

  if style == :sharer and food > 1 and worthiest_beggar(game) is some(bat) { return :give(bat) }
  would_beg = style == :liar or (food == 0 and style != :loner)
  if would_beg and game.allows(:beg) { :beg } else { :settle }
}

pub fn play_out(seed: Int, style: Style) -> Script {
  Script(seed).play_to_end(game => next_move(game, style))
}

// The grounds and the suppers are drawn at random, and the style only says when to give or beg.
pub fn play_on_a_whim(seed: Int, style: Style) -> Script {
  var rng = random.new(-seed)
  Script(seed).play_to_end(game => match game.phase {
    :dusk => :hunt(if rng.chance(0.7) { :pasture } else { :forest })
    :supper => :sup(if game.allows(:sup(:feast)) and rng.chance(0.5) { :feast } else { :modest })
    else => next_move(game, style)
  })
}

// This player always rolls the safe dice, and eats as it likes whenever it can. If it's sociable,
// it feeds the beggars in order while it holds two or more, and begs when it holds nothing.
pub fn play_safe(seed: Int, appetite: Appetite, is_sociable: Bool = false) -> Script {
  Script(seed).play_to_end(game => {
    food = game.roost.body(you).food
    about = game.roost.minds[you].about
    beggar = bats.others.first_where(bat => about[bat].tonight.is_unanswered())
    match game.phase {
      :dusk => :hunt(:pasture)
      :supper => :sup(if food >= 2 { appetite } else { :modest })
      _ if is_sociable and food >= 2 and beggar is some(bat) => :give(bat)
      else => if is_sociable and food == 0 { :beg } else { :settle }
    }
  })
}

// This is the sociable one of those, who feasts whenever it can.
pub fn play_feaster(seed: Int) -> Script { play_safe(seed, :feast, is_sociable: true) }

// This player mostly asks someone when it can, and only sometimes repays. It now and then lies,
// feasts or takes the risky dice. If it asks for time at all, it does so on most chances.
pub fn play_borrower(seed: Int, asks_for_time: Bool = false) -> Script {
  var rng = random.new(-seed)
  Script(seed).play_to_end(game => {
    lenders = bats.others.filter(bat => game.allows(:ask(bat)))
    owed = game.roost.promise?.lender else you
    match game.phase {
      :dusk => :hunt(if rng.chance(0.8) { :pasture } else { :forest })
      _ if not lenders.is_empty() and rng.chance(0.9) => :ask(lenders[rng.below(lenders.size)])
      _ if asks_for_time and game.allows(:ask_for_time) and rng.chance(0.9) => :ask_for_time
      _ if game.allows(:give(owed)) and rng.chance(0.4) => :give(owed)
      _ if game.allows(:beg) and rng.chance(0.1) => :beg
      _ if game.allows(:sup(:feast)) and rng.chance(0.3) => :sup(:feast)
      else => next_move(game, :sharer)
    }
  })
}

// This player takes the risky dice just when it has food in store, and gives one friend all but one
// portion. It never feasts, and begs when it holds nothing.
pub fn play_devoted(seed: Int, friend: Bat) -> Script {
  Script(seed).play_to_end(game => match game.phase {
    :supper => :sup(:modest)
    _ if game.roost.body(you).food > 1 and game.allows(:give(friend)) => :give(friend)
    else => next_move(game, :taker)
  })
}

// Plays one borrower's season after another, until a move leads to a moment like this.
pub fn first_moment(is_wanted: fn(Script, Move) -> Bool) -> Script {
  for seed in 0..5000 {
    var played = Script(seed)
    for move in play_borrower(seed).moves {
      played = played.then(move)
      if is_wanted(played, move) { return played }
    }
  }

  panic("no season gets there")
}
