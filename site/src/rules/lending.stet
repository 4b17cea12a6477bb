// The life of a promise, in order. A loan opens it, its lender may give it more time, and then it's
// kept, lapses or breaks. Nothing outside this file changes a Roost's promise or its outcomes.
part of roost

pub spec fn Roost.has_same_promises(self, before: Roost) -> Bool {
  @promise == before.promise and @outcomes == before.outcomes
}

pub fn Roost.can_ask_for_loan(self, neighbor: Bat) -> Bool {
  @promise is none
    and @tonight.pleas.any(plea => plea.bat == you)
    and @tonight.gifts.all(gift => gift.to != you)
    and @body(neighbor).is_alive()
    and @tonight.pleas.all(plea => plea.bat != neighbor)
}

// A neighbor's answer comes from its own mind and body alone.
spec fn Roost.loan_answer_of(self, neighbor: Bat) -> LoanAnswer {
  @minds[neighbor].choose_loan_answer(@larder.bodies[neighbor])
}

// A loan moves one portion and opens one promise, and a refusal leaves the roost as it was.
pub spec fn Roost.has_asked_for_loan(self, before: Roost, neighbor: Bat, request: Request) -> Bool {
  answer = before.loan_answer_of(neighbor)
  request == Request { neighbor, answer: :loan(answer) }
    and if answer == :lends {
      @has_handed_over(before, neighbor, you)
        and @promise == Promise { night: before.past.size, lender: neighbor }
        and @outcomes == before.outcomes
    } else {
      identical(self, before)
    }
}

pub fn Roost.ask_for_loan(edit self, neighbor: Bat) -> Request {
  proved require @can_ask_for_loan(neighbor)
  claim @has_asked_for_loan(old self, neighbor, result)

  answer = @minds[neighbor].choose_loan_answer(@body(neighbor))
  if answer == :lends {
    @hand_over(neighbor, you)
    @promise = Promise { night: @past.size, lender: neighbor }
  }

  Request { neighbor, answer: :loan(answer) }
}

pub fn Roost.can_ask_for_time(self) -> Bool {
  promise = @promise else return false
  not promise.has_more_time
    and promise.due_night() == @past.size
    and @tonight.pleas.any(plea => plea.bat == you)
}

// A lender's answer comes from its own mind alone. If it waits, the promise gets one more night for
// the first time, and nothing else changes either way.
pub spec fn Roost.has_asked_for_time(self, before: Roost, request: Request) -> Bool {
  promise = before.promise else return false
  answer = before.minds[promise.lender].choose_time_answer()
  request == Request { neighbor: promise.lender, answer: :time(answer) }
    and not promise.has_more_time
    and @promise == Promise { ..promise, has_more_time: answer == :waits }
    and @outcomes == before.outcomes
    and (@larder, @minds) == (before.larder, before.minds)
    and (@tonight, @past) == (before.tonight, before.past)
}

pub fn Roost.ask_for_time(edit self) -> Request {
  proved require @can_ask_for_time()
  claim @has_asked_for_time(old self, result)
  claim if result.answer == :time(:wont_wait) { identical(self, old self) }

  // Bad luck is never refused, and no answer gives away a roll that the lender didn't see.
  spec lender = (old @promise)?.lender else you
  claim (result.answer == :time(:waits))
    == (hunt.rolled(@tonight.hunts[you]) == 0 or not hunt.saw(@tonight.hunts, lender, you))

  promise = @promise else panic("no promise is open")
  answer = @minds[promise.lender].choose_time_answer()
  if answer == :waits { @promise = Promise { ..promise, has_more_time: true } }
  Request { neighbor: promise.lender, answer: :time(answer) }
}

spec fn Roost.has_kept_any_promise(self, before: Roost, receiver: Bat) -> Bool {
  if before.promise?.lender == receiver {
    @has_ended_promise(before, :kept, @past.size)
  } else {
    @has_same_promises(before)
  }
}

// The first portion that you give your lender repays it.
fn Roost.keep_any_promise(edit self, receiver: Bat) {
  if @promise?.lender == receiver { @end_promise(:kept, @past.size) }
}

// A promise lapses if its lender has starved. Otherwise it breaks if this was the last night of its
// term, unless you've starved.
pub spec fn Roost.has_judged_promise(self, before: Roost) -> Bool {
  promise = before.promise else return @has_same_promises(before)
  number = before.past.size
  if not @body(promise.lender).is_alive() {
    @has_ended_promise(before, :lapsed, number)
  } else if number == promise.night + promise.term() and @body(you).is_alive() {
    @has_ended_promise(before, :broken, number)
  } else {
    @has_same_promises(before)
  }
}

// The night has just gone on record.
fn Roost.judge_promise(edit self) {
  promise = @promise else return
  number = @past.size - 1
  if not @body(promise.lender).is_alive() {
    @end_promise(:lapsed, number)
  } else if number == promise.due_night() and @body(you).is_alive() {
    @end_promise(:broken, number)
  }
}

// The promise that was open has ended, and the earlier ones are as they were.
pub spec fn Roost.has_ended_promise(self, before: Roost, fate: Fate, number: Int) -> Bool {
  promise = before.promise else return false
  @promise is none and @outcomes == before.outcomes + [Outcome { promise, fate, night: number }]
}

fn Roost.end_promise(edit self, fate: Fate, number: Int) {
  proved require @promise is some(open) and (fate != :broken or was_neglected(open, @past))
  claim @has_ended_promise(old self, fate, number)
  claim @larder == old @larder and @tonight == old @tonight and @past == old @past

  promise = @promise.take() else panic("no promise is open")
  ended = Outcome { promise, fate, night: number }
  @outcomes.push(ended)
  for edit listener in @minds { listener.notice_fate(promise.lender, fate) }
  prove every watcher: Bat { memory.remembers(@minds[watcher], @past, @tonight) } by {
    memory.after_promise(@minds[watcher], (old @minds)[watcher], @past, @tonight, ended)
  }
}

// These two are for the claims on Roost, which say when you can be blamed.
spec fn was_neglected(promise: Promise, past: [Night]) -> Bool {
  due = promise.night + promise.term()
  due < past.size and every number in promise.night + 1..due + 1 {
    not past[number].has_gift(you, promise.lender)
  }
}

spec fn is_unpaid(promise: Promise, past: [Night], tonight: Night) -> Bool {
  (promise.night == past.size or not tonight.has_gift(you, promise.lender))
    and promise.night <= past.size
    and every number in promise.night + 1..past.size {
      not past[number].has_gift(you, promise.lender)
    }
}
