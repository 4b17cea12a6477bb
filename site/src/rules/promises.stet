// What you owe after a loan. Only you ever borrow.
import ./bats { Bat }

pub const nights_to_repay = 3

// Nights count from 0.
pub data Promise { night: Size, lender: Bat, is_put_off: Bool = false }

// The last night on which you can repay. It may be after the season's end.
pub fn Promise.due_night(self) -> Int { @night + nights_to_repay + Int(@is_put_off) }

// A promise is still owed if the season ends while it's open.
pub type Fate = kept | lapsed | broken | still_owed

// The claims' own count of the nights that you have to repay in.
pub spec fn Promise.term(self) -> Int {
  if @is_put_off { 4 } else { 3 }
}

// How a promise ended, and on which night.
pub data Outcome { promise: Promise, fate: Fate, night: Int }
