// Lemmas for the claims in roost.stet.
part of roost

proof fn pleas_dont_spread(now: Mind, before: Mind, beggar: Bat, own: Body) {
  require now.has_noticed_plea(before, beggar)
  claim now.will_beg(own) == before.will_beg(own)

  // A plea changes nothing that a bat has seen,
  prove every other: Bat { now.has_seen(other) == before.has_seen(other) }

  // so it has the same witnesses.
  prove now.witnesses() == before.witnesses()
  prove now.about[now.me].past == before.about[now.me].past
}

// Each offer is to a bat that hasn't been fed, so the offers run out within eight gifts.
spec fn fed_count(record: Night) -> Int {
  opaque
  bats.all.count(bat => record.has_gift_to(bat))
}

proof fn offers_go_to_the_unfed(home: Roost, giver: Bat) {
  claim if home.offer_of(giver) is some(offer) {
    not home.tonight.has_gift_to(offer.to) and fed_count(home.tonight) < bat_count
  }
}

proof fn one_more_is_fed(now: Night, before: Night, gift: Gift) {
  require now.gifts == before.gifts + [gift] and not before.has_gift_to(gift.to)
  claim fed_count(now) == fed_count(before) + 1

  prove every bat: Bat {
    now.has_gift_to(bat) == (before.has_gift_to(bat) or bat == gift.to)
  }
}
