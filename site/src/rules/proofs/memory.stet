// Each thing that a mind notices keeps its memory true to the record, and records that look alike
// to a bat leave it with the same memory.
part of memory

pub proof fn after_hunt(now: Mind, before: Mind, past: [Night], tonight: Night) {
  require remembers(before, past, Night {})
  require tonight.pleas.is_empty() and tonight.gifts.is_empty()
  require now.has_noticed_only_catches(before)
  require every other: Bat {
    now.about[other].tonight.seen_catch == seen_catch(tonight, now.me, other)
  }

  claim remembers(now, past, tonight)
}

pub proof fn after_plea(
  now: Mind,
  before: Mind,
  past: [Night],
  earlier: Night,
  tonight: Night,
  plea: Plea,
) {
  require remembers(before, past, earlier) and now.has_noticed_plea(before, plea.bat)
  require tonight.hunts == earlier.hunts and tonight.pleas == earlier.pleas + [plea]
  require earlier.gifts.is_empty() and tonight.gifts.is_empty()
  claim remembers(now, past, tonight)
}

pub proof fn after_gift(
  now: Mind,
  before: Mind,
  past: [Night],
  earlier: Night,
  tonight: Night,
  gift: Gift,
) {
  require remembers(before, past, earlier) and now.has_noticed_gift(before, gift.from, gift.to)
  require tonight.hunts == earlier.hunts and tonight.pleas == earlier.pleas
  require tonight.gifts == earlier.gifts + [gift]
  claim remembers(now, past, tonight)

  is_answer = before.about[gift.to].tonight.is_unanswered()
  prove is_true_note(before.about[gift.to].tonight, earlier, before.me, gift.to)
  prove answers(tonight.gifts, tonight.pleas)
    == answers(earlier.gifts, earlier.pleas) + if is_answer { [gift] } else { [] }
  prove every other: Bat {
    is_true_note(now.about[other].tonight, tonight, now.me, other)
  }

  prove every other: Bat { has_fair_grudges(now.about[other], past, now.me, other) }
  prove every other: Bat {
    has_fair_accounts(now.about[other], past, tonight, now.me, other)
  }
}

pub proof fn after_promise(now: Mind, before: Mind, past: [Night], tonight: Night, ended: Outcome) {
  require remembers(before, past, tonight)
  require now.has_noticed_fate(before, ended.promise.lender, ended.fate)
  claim remembers(now, past, tonight)
}

pub proof fn after_sleep(now: Mind, before: Mind, past: [Night], tonight: Night, record: Night) {
  require remembers(before, past, tonight) and now.has_slept(before)
  require record.hunts == tonight.hunts
    and record.pleas == tonight.pleas
    and record.gifts == tonight.gifts
  claim remembers(now, past + [record], Night {})

  me = before.me
  prove every other: Bat { is_true_memory(before.about[other], past, record, me, other) }
  prove every other: Bat {
    is_true_memory(now.about[other], past + [record], Night {}, me, other)
  } by {
    after_sleeping_on(now.about[other], before.about[other], past, record, me, other)
  }
}

proof fn after_sleeping_on(
  now: Dealings,
  before: Dealings,
  past: [Night],
  record: Night,
  me: Bat,
  other: Bat,
) {
  require is_true_memory(before, past, record, me, other)
  require now.has_slept_on(before, record.has_plea_from(me) and not record.has_gift_to(me))
  claim is_true_memory(now, past + [record], Night {}, me, other)

  prove has_fair_grudges(now, past + [record], me, other)
  prove has_fair_accounts(now, past + [record], Night {}, me, other)
}

proof fn same_answers(one: [Gift], pleas: [Plea], another: [Gift], other_pleas: [Plea]) {
  require same_hands(one, another)
  require every bat: Bat {
    pleas.any(plea => plea.bat == bat) == other_pleas.any(plea => plea.bat == bat)
  }

  claim same_hands(answers(one, pleas), answers(another, other_pleas))

  if one.size > 0 {
    same_answers(one[..one.size - 1], pleas, another[..another.size - 1], other_pleas)
  }
}

proof fn same_tallies(one: Night, another: Night, me: Bat, other: Bat) {
  require look_alike(one, another, me)
  claim portions(one, me, other) == portions(another, me, other)
  claim portions(one, other, me) == portions(another, other, me)
  claim favors(one, other, me) == favors(another, other, me)
  claim kindnesses(one, other, me) == kindnesses(another, other, me)
  claim is_snub(one, me, other) == is_snub(another, me, other)
  claim every note: Conduct {
    is_true_note(note, one, me, other) == is_true_note(note, another, me, other)
  }

  same_answers(one.gifts, one.pleas, another.gifts, another.pleas)
}

proof fn same_totals(one: [Night], another: [Night], me: Bat, other: Bat) {
  require all_look_alike(one, another, me)
  claim one.sum(it => portions(it, me, other)) == another.sum(it => portions(it, me, other))
  claim one.sum(it => portions(it, other, me)) == another.sum(it => portions(it, other, me))
  claim one.sum(it => favors(it, other, me)) == another.sum(it => favors(it, other, me))
  claim one.sum(it => kindnesses(it, other, me)) == another.sum(it => kindnesses(it, other, me))
  claim one.count(it => is_snub(it, me, other)) == another.count(it => is_snub(it, me, other))

  if one.size > 0 {
    last = one.size - 1
    same_totals(one[..last], another[..last], me, other)
    same_tallies(one[last], another[last], me, other)
  }
}

pub proof fn same_dealings(
  one: Mind,
  past: [Night],
  tonight: Night,
  another: Mind,
  other_past: [Night],
  other_night: Night,
  other: Bat,
) {
  require remembers(one, past, tonight) and remembers(another, other_past, other_night)
  require one.me == another.me and began_alike(one, another)
  require one.about[other].is_gone == another.about[other].is_gone
  require one.about[other].credit == another.about[other].credit
  require all_look_alike(past, other_past, one.me) and look_alike(tonight, other_night, one.me)
  claim one.about[other] == another.about[other]

  (known, twin) = (one.about[other], another.about[other])
  prove is_true_memory(known, past, tonight, one.me, other)
  prove is_true_memory(twin, other_past, other_night, one.me, other)
  same_tallies(tonight, other_night, one.me, other)
  same_totals(past, other_past, one.me, other)
  prove every at in 0..past.size { known.past[at] == twin.past[at] } by {
    same_tallies(past[at], other_past[at], one.me, other)
  }
}
