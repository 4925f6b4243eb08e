// Lemmas that carry the claims of check_offer through to check_all.
part of checking

// check_offer's claims are about an entry, and check_one's are about the inbox that has it. These
// two lemmas take that step, and unfold only the terms that it needs. Without them the prover
// searches through the whole of what makes an offer valid, and can run out of time.
proof fn passed_entry_is_as_supplied(
  known: Airports,
  inbox: Inbox,
  entry: OfferEntry,
  offer: Offer,
) {
  require identical(
    inbox.offers.get(offer.label.number - 1),
    some(Decoded.entry(offer.label, entry)),
  )
  require rules.can_be_taken(known, inbox.readings, entry)
  require rules.is_made_from(known, inbox.readings, entry, offer)
  claim rules.is_as_supplied(known, inbox, offer) by {
    unfold rules.is_as_supplied(known, inbox, offer)         // It needs the label and is_made_from,
    unfold rules.is_valid(known, inbox, offer.label.number)  // and this needs can_be_taken.
  }
}

proof fn failed_entry_is_invalid(
  known: Airports,
  inbox: Inbox,
  entry: OfferEntry,
  rejection: Rejection,
) {
  require identical(
    inbox.offers.get(rejection.label.number - 1),
    some(Decoded.entry(rejection.label, entry)),
  )
  require not rules.can_be_taken(known, inbox.readings, entry)
  require rules.is_fair_about_speed(known, inbox.readings, entry, rejection.problem)
  claim rules.blames_speed_fairly(known, inbox, rejection)
  claim rules.is_invalid(known, inbox, rejection.label) by {
    unfold rules.is_valid(known, inbox, rejection.label.number)  // This needs can_be_taken.
  }
}

// A list holds a copy of the offer that's pushed on it, and this shows that the copy is as supplied
// too. check_all's loop would otherwise need a long search for that, which an edit could lose.
proof fn one_more_is_as_supplied(
  known: Airports,
  inbox: Inbox,
  before: [Offer],
  added: Offer,
  after: [Offer],
) {
  require identical(after, before + [added]), rules.is_as_supplied(known, inbox, added)
  require every offer in before { rules.is_as_supplied(known, inbox, offer) }
  claim every at in 0..after.size { rules.is_as_supplied(known, inbox, after[at]) } by {
    // Each is a copy of an earlier offer, or of the one that was added.
    rules.copy_is_as_supplied(
      known,
      inbox,
      if at < before.size { before[at] } else { added },
      after[at],
    )
  }
}
