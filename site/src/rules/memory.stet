// What each bat ought to remember, worked out from the record of the nights. The game never runs
// this. It's what the roost's minds are proved against, so it calls none of their code.
import ./bats { Bat }
import ./dealings { Conduct }
import ./hunt
import ./mind { Mind }
import ./night { Night }

// Nothing else in this file reads a roll.
pub spec fn seen_catch(record: Night, watcher: Bat, hunter: Bat) -> Int? {
  if hunt.saw(record.hunts, watcher, hunter) { hunt.rolled(record.hunts[hunter]) } else { none }
}

// Pleas and gifts are public, and a catch is known only to those who saw it.
spec fn is_true_note(note: Conduct, record: Night, watcher: Bat, other: Bat) -> Bool {
  note.seen_catch == seen_catch(record, watcher, other)
    and note.begged == record.has_plea_from(other)
    and note.was_given_food == record.has_gift_to(other)
    and note.gave_food == record.has_gift_from(other)
}

pub spec fn knows_tonight(own: Mind, tonight: Night) -> Bool {
  every other: Bat {
    is_true_note(own.about[other].tonight, tonight, own.me, other)
  }
}
