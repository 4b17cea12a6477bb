// What each bat ought to remember, worked out from the record of the nights. The game never runs
// this. It's what the roost's minds are proved against, so it calls none of their code.
import ./bats { Bat, you }
import ./dealings { Conduct, Credit, Dealings }
import ./hunt
import ./mind { Mind }
import ./night { Gift, Night, Plea }
import ./promises { Outcome }

part proofs/memory

// Nothing else in this file reads a roll.
pub spec fn seen_catch(record: Night, watcher: Bat, hunter: Bat) -> Int? {
  (own, other) = (try record.hunts[watcher], try record.hunts[hunter])
  if (own.ground, own.patch) == (other.ground, other.patch) { hunt.rolled(other) } else { none }
}

// Pleas and gifts are public, and a catch is known only to those who saw it.
spec fn is_true_note(note: Conduct, record: Night, watcher: Bat, other: Bat) -> Bool {
  note.seen_catch == seen_catch(record, watcher, other)
    and note.begged == record.has_plea_from(other)
    and note.was_given_food == record.has_gift_to(other)
    and note.gave_food == record.has_gift_from(other)
}

spec fn is_lie(note: Conduct) -> Bool { note.begged and (note.seen_catch else 0) > 0 }

// A plea is doubted by a bat that didn't see the hunt, after three others in six nights.
spec fn doubted_pleas(notes: [Conduct]) -> Int {
  note = notes.last() else return 0
  earlier = notes[..notes.size - 1]
  recent_pleas = earlier[max(0, earlier.size - 6)..].count(it => it.begged)
  doubted_pleas(earlier) + Int(note.begged and note.seen_catch is none and recent_pleas >= 3)
}

spec fn is_snub(record: Night, beggar: Bat, other: Bat) -> Bool {
  record.has_plea_from(beggar)
    and not record.has_gift_to(beggar)
    and (seen_catch(record, beggar, other) else 0) > 1
    and not record.has_gift_from(other)
}

// Every grudge was earned by something that the watcher saw, and none is forgotten.
spec fn has_fair_grudges(known: Dealings, past: [Night], watcher: Bat, other: Bat) -> Bool {
  known.past.size == past.size
    and every number, record in past { is_true_note(known.past[number], record, watcher, other) }
    and known.lies == known.past.count(note => is_lie(note))
    and known.doubts == doubted_pleas(known.past)
    and known.snubs == past.count(record => is_snub(record, watcher, other))
}

// A plea is answered by the first portion that the beggar gets.
spec fn answers(gifts: [Gift], pleas: [Plea]) -> [Gift] {
  gift = gifts.last() else return []
  earlier = gifts[..gifts.size - 1]
  is_answer = pleas.any(plea => plea.bat == gift.to) and not earlier.any(it => it.to == gift.to)
  answers(earlier, pleas) + if is_answer { [gift] } else { [] }
}

spec fn portions(record: Night, from: Bat, to: Bat) -> Int {
  record.gifts.count(gift => gift.from == from and gift.to == to)
}

spec fn favors(record: Night, from: Bat, to: Bat) -> Int {
  answers(record.gifts, record.pleas).count(gift => gift.from == from and gift.to == to)
}

spec fn kindnesses(record: Night, giver: Bat, onlooker: Bat) -> Int {
  if giver == onlooker { return 0 }
  answers(record.gifts, record.pleas).count(gift => gift.from == giver and gift.to != onlooker)
}

// Every gift is counted once, as what it was, from the moment that it's given.
spec fn has_fair_accounts(
  known: Dealings,
  past: [Night],
  tonight: Night,
  me: Bat,
  other: Bat,
) -> Bool {
  known.debts == past.sum(it => portions(it, me, other)) + portions(tonight, me, other)
    and known.favors == past.sum(it => favors(it, other, me)) + favors(tonight, other, me)
    and known.favors + known.presents
      == past.sum(it => portions(it, other, me)) + portions(tonight, other, me)
    and known.kindnesses
      == past.sum(it => kindnesses(it, other, me)) + kindnesses(tonight, other, me)
}

spec fn is_true_memory(
  known: Dealings,
  past: [Night],
  tonight: Night,
  watcher: Bat,
  other: Bat,
) -> Bool {
  is_true_note(known.tonight, tonight, watcher, other)
    and has_fair_grudges(known, past, watcher, other)
    and has_fair_accounts(known, past, tonight, watcher, other)
}

pub spec fn remembers(own: Mind, past: [Night], tonight: Night) -> Bool {
  opaque
  every other: Bat {
    is_true_memory(own.about[other], past, tonight, own.me, other)
  }
}

// Every promise that you kept or broke is counted once, and one that lapsed not at all.
pub spec fn remembers_promises(own: Mind, ended: [Outcome]) -> Bool {
  (me, credit) = (own.me, own.about[you].credit)
  credit.kept == ended.count(it => it.fate == :kept and it.promise.lender == me)
    and credit.broken == ended.count(it => it.fate == :broken and it.promise.lender == me)
    and credit.broken_to_others == ended.count(it => it.fate == :broken and it.promise.lender != me)
    and every other: Bat { other == you or own.about[other].credit == Credit {} }
}

// Such nights may differ in every roll that the watcher didn't see, in which pleas were honest,
// and in what each gift was worth.
pub spec fn look_alike(one: Night, another: Night, watcher: Bat) -> Bool {
  same_hands(one.gifts, another.gifts) and every bat: Bat {
    seen_catch(one, watcher, bat) == seen_catch(another, watcher, bat)
      and one.has_plea_from(bat) == another.has_plea_from(bat)
  }
}

spec fn same_hands(one: [Gift], another: [Gift]) -> Bool {
  one.size == another.size and every at in 0..one.size {
    one[at].from == another[at].from and one[at].to == another[at].to
  }
}

pub spec fn all_look_alike(one: [Night], another: [Night], watcher: Bat) -> Bool {
  one.size == another.size and every at in 0..one.size { look_alike(one[at], another[at], watcher) }
}

pub spec fn began_alike(one: Mind, another: Mind) -> Bool {
  one.nature == another.nature
    and every other: Bat { one.about[other].bond == another.about[other].bond }
}
