// All the food in the roost. Only the three methods here can change what a bat holds.
import ./bats { Bat, bat_count }
import ./body { Appetite, Body, Supper, feast_portions, has_supped, supper }

pub type Larder {
  pub readonly bodies: [Body; bat_count],
  pub readonly caught: Int = 0,
  pub readonly eaten: Int = 0,
  pub readonly spoiled: Int = 0,
}
  // Every portion that was ever caught has been eaten, has spoiled, or is held by a bat.
  claim @caught == @eaten + @spoiled + food_held(@bodies)
  // No food is lost with a bat that dies.
  claim every bat: Bat { @bodies[bat].is_alive() or @bodies[bat].food == 0 }

pub spec fn food_held(bodies: [Body]) -> Int { bodies.sum(it => Int(it.food)) }

pub fn Larder.new() -> Larder { Larder { bodies: [Body {}; bat_count] } }

pub fn Larder.add_catch(edit self, hunter: Bat, portions: Size) {
  require @bodies[hunter].is_alive()
  claim @caught == old @caught + portions and @eaten == old @eaten

  @bodies[hunter].food += portions
  @caught += portions
}

pub fn Larder.can_pass(self, from: Bat, to: Bat) -> Bool {
  from != to and @bodies[from].food > 0 and @bodies[to].is_alive()
}

// Moves one portion.
pub fn Larder.pass(edit self, from: Bat, to: Bat) {
  require @can_pass(from, to)
  claim food_held(@bodies) == food_held(old @bodies)
  claim @caught == old @caught and @eaten == old @eaten
  claim @bodies[from].food == old @bodies[from].food - 1
  claim @bodies[to].food == old @bodies[to].food + 1
  claim every bat: Bat {
    bat == from or bat == to or @bodies[bat] == (old @bodies)[bat]
  }

  @bodies[from].food -= 1
  @bodies[to].food += 1
}

pub fn Larder.sup(edit self, diner: Bat, appetite: Appetite) {
  require @bodies[diner].is_alive()
  spec before = old @bodies[diner]
  claim @bodies[diner].empty_nights == if before.food == 0 { before.empty_nights + 1 } else { 0 }
  claim @bodies[diner].is_alive() == (before.food > 0 or before.empty_nights < 2)
  claim has_supped(@bodies[diner], before, appetite)
  claim @caught == old @caught and @eaten == old @eaten + supper(before.food, appetite).eaten
  claim every bat: Bat { bat == diner or @bodies[bat] == (old @bodies)[bat] }

  meal = supper(@bodies[diner].food, appetite)
  @bodies[diner] = Body {
    food: meal.stored,
    empty_nights: if meal.eaten == 0 { @bodies[diner].empty_nights + 1 } else { 0 },
    has_feasted: meal.eaten == feast_portions,
  }

  @eaten += meal.eaten
  @spoiled += meal.spoiled
}
