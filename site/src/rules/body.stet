// A bat's own reserves, and what becomes of them at supper.
import ./dice { DiceCount }

pub const fatal_empty_nights = 3
pub const store_limit = 1
pub const feast_portions = 2

pub type EmptyNights = Int where 0 <= it <= fatal_empty_nights

pub data Body {
  // Everything that the bat holds, whether it was stored, caught tonight or given to it.
  food: Size = 0,
  // These are counted in a row, so any meal clears them.
  empty_nights: EmptyNights = 0,
  has_feasted: Bool = false,
}

// Only the food has changed. A loss is a negative gain.
pub spec fn has_gained(now: Body, before: Body, portions: Int) -> Bool {
  now.food == before.food + portions
    and now.empty_nights == before.empty_nights
    and now.has_feasted == before.has_feasted
}

pub table Condition | strength: DiceCount {
  feasted           | 4
  fed               | 3
  hungry            | 2
  starving          | 1
  dead              | 0
}

pub fn Body.is_alive(self) -> Bool { @empty_nights < fatal_empty_nights }

pub fn Body.condition(self) -> Condition {
  // A feast adds a die, and each empty night costs one.
  claim result.strength == if @empty_nights == 0 and @has_feasted { 4 } else { 3 - @empty_nights }

  match @empty_nights {
    0 => if @has_feasted { :feasted } else { :fed }
    1 => :hungry
    2 => :starving
    else => :dead
  }
}

pub type Appetite = modest | feast
pub data Supper { eaten: Size, stored: Size, spoiled: Size }

pub fn supper(food: Size, appetite: Appetite) -> Supper {
  claim result.eaten + result.stored + result.spoiled == food

  // Nobody sleeps hungry beside food, and nothing spoils while there's room for it.
  claim (result.eaten == 0) == (food == 0)
  claim result.stored <= 1 and (result.spoiled == 0 or result.stored == 1)

  // A second portion is eaten just when it's wanted and there is one.
  claim result.eaten <= 2 and (result.eaten == 2) == (appetite == :feast and food >= 2)

  eaten = min(food, if appetite == :feast { feast_portions } else { 1 })
  stored = min(food - eaten, store_limit)
  Supper { eaten, stored, spoiled: food - eaten - stored }
}

// What one supper does to a bat.
pub spec fn has_supped(now: Body, before: Body, appetite: Appetite) -> Bool {
  feasts = appetite == :feast and before.food >= 2
  now.has_feasted == feasts
    and now.food == (if before.food > (if feasts { 2 } else { 1 }) { 1 } else { 0 })
    and now.empty_nights == (if before.food == 0 { before.empty_nights + 1 } else { 0 })
}
