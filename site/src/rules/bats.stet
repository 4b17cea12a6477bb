// Who lives in the roost.

pub const bat_count = 8

pub type Bat = Int where 0 <= it < bat_count

pub const all: List<Bat> = [0, 1, 2, 3, 4, 5, 6, 7]

// The player obeys the same rules as the other seven, and differs only in who makes the choices.
pub const you: Bat = 0
pub const others = all.filter(bat => bat != you)
