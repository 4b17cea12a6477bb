// Who lives in the roost.

pub const bat_count = 8

pub type Bat = Int where 0 <= it < bat_count

// The player obeys the same rules as the other seven, and differs only in who makes the choices.
pub const you: Bat = 0
