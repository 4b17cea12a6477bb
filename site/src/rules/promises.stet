// What you can ask of a neighbor, and what you owe after a loan. Only you ever borrow.
// These are just the terms, which a mind may know. lending.stet carries them out.
import ./bats { Bat }

pub type LoanAnswer = lends | saw_your_catch | distrusts_you | has_none_to_spare
pub type TimeAnswer = waits | wont_wait
pub type Answer = loan(LoanAnswer) | time(TimeAnswer)

// Whom you asked for a loan or for time, and what it said.
pub data Request { neighbor: Bat, answer: Answer }

const nights_to_repay = 3

// The night on which a loan falls due, unless its lender then gives you more time.
pub fn first_due_night(loan_night: Int) -> Int { loan_night + nights_to_repay }

// Nights count from 0. A promise has more time once its lender has agreed to wait one more night.
pub data Promise { night: Size, lender: Bat, has_more_time: Bool = false }

// The last night on which you can repay. It may be after the season's end.
pub fn Promise.due_night(self) -> Int { first_due_night(@night) + Int(@has_more_time) }

// A promise is still owed if the season ends while it's open.
pub type Fate = kept | lapsed | broken | still_owed

// The claims' own count of the nights that you have to repay in.
pub spec fn Promise.term(self) -> Int {
  if @has_more_time { 4 } else { 3 }
}

// How a promise ended, and on which night.
pub data Outcome { promise: Promise, fate: Fate, night: Int }
