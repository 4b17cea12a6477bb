// Each thing that a mind notices keeps its memory true to the record.
part of memory

pub proof fn after_hunt(now: Mind, before: Mind, past: [Night], tonight: Night) {
  require remembers(before, past, Night {})
  require tonight.pleas.is_empty() and tonight.gifts.is_empty()
  require now.has_noticed_only_catches(before)
  require every other: Bat {
    now.about[other].tonight.seen_catch == seen_catch(tonight, now.me, other)
  }

  claim remembers(now, past, tonight)
}

pub proof fn after_plea(
  now: Mind,
  before: Mind,
  past: [Night],
  earlier: Night,
  tonight: Night,
  plea: Plea,
) {
  require remembers(before, past, earlier) and now.has_noticed_plea(before, plea.bat)
  require tonight.hunts == earlier.hunts and tonight.pleas == earlier.pleas + [plea]
  require earlier.gifts.is_empty() and tonight.gifts.is_empty()
  claim remembers(now, past, tonight)
}

pub proof fn after_gift(
  now: Mind,
  before: Mind,
  past: [Night],
  earlier: Night,
  tonight: Night,
  gift: Gift,
) {
  require remembers(before, past, earlier) and now.has_noticed_gift(before, gift.from, gift.to)
  require tonight.hunts == earlier.hunts and tonight.pleas == earlier.pleas
  require tonight.gifts == earlier.gifts + [gift]
  claim remembers(now, past, tonight)

  is_answer = before.about[gift.to].tonight.is_unanswered()
  prove is_true_note(before.about[gift.to].tonight, earlier, before.me, gift.to)
  prove answers(tonight.gifts, tonight.pleas)
    == answers(earlier.gifts, earlier.pleas) + if is_answer { [gift] } else { [] }
  prove every other: Bat {
    is_true_note(now.about[other].tonight, tonight, now.me, other)
  }

  prove every other: Bat { has_fair_grudges(now.about[other], past, now.me, other) }
  prove every other: Bat {
    has_fair_accounts(now.about[other], past, tonight, now.me, other)
  }
}

pub proof fn after_sleep(now: Mind, before: Mind, past: [Night], tonight: Night, record: Night) {
  require remembers(before, past, tonight) and now.has_slept(before)
  require record.hunts == tonight.hunts
    and record.pleas == tonight.pleas
    and record.gifts == tonight.gifts
  claim remembers(now, past + [record], Night {})

  me = before.me
  prove is_true_note(before.about[me].tonight, record, me, me)
  prove every other: Bat { is_true_memory(before.about[other], past, record, me, other) }
  prove every other: Bat {
    is_true_memory(now.about[other], past + [record], Night {}, me, other)
  } by {
    after_sleeping_on(now.about[other], before.about[other], past, record, me, other)
  }
}

proof fn after_sleeping_on(
  now: Dealings,
  before: Dealings,
  past: [Night],
  record: Night,
  me: Bat,
  other: Bat,
) {
  require is_true_memory(before, past, record, me, other)
  require now.has_slept_on(before, record.has_plea_from(me) and not record.has_gift_to(me))
  claim is_true_memory(now, past + [record], Night {}, me, other)

  prove has_fair_grudges(now, past + [record], me, other)
  prove has_fair_accounts(now, past + [record], Night {}, me, other)
}
