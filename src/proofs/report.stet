// Lemmas that carry the claims of check_all, Ranking and assemble through to Report.of.
part of report

// Whether the ranked offers are just the inbox's valid ones.
spec fn ranks_inbox(known: Airports, inbox: Inbox, ranked: Ranking) -> Bool {
  (every offer in ranked.offers { offer_rules.is_as_supplied(known, inbox, offer) })
    and every number in 1..=inbox.offers.size {
      if offer_rules.is_valid(known, inbox, number) {
        any offer in ranked.offers { offer.label.number == number }
      }
    }
}

proof fn sorting_keeps_offers(known: Airports, inbox: Inbox, valid: [Offer], sorted: [Offer]) {
  require is_permutation(sorted, valid)
  require every offer in valid { offer_rules.is_as_supplied(known, inbox, offer) }
  claim every twin in sorted { offer_rules.is_as_supplied(known, inbox, twin) } by {
    // Each sorted offer is a copy of a valid one.
    prove every offer in valid {
      if identical(offer, twin) { offer_rules.is_as_supplied(known, inbox, twin) }
    } by {
      offer_rules.copy_is_as_supplied(known, inbox, offer, twin)
    }
  }
}

proof fn valid_offers_are_ranked(known: Airports, inbox: Inbox, batch: Batch, ranked: Ranking) {
  require every number in 1..=inbox.offers.size { batch.count_numbered(number) == 1 }
  require every offer in batch.valid { offer_rules.is_as_supplied(known, inbox, offer) }
  require every rejection in batch.rejected {
    offer_rules.is_invalid(known, inbox, rejection.label)
  }

  require is_permutation(ranked.offers, batch.valid)
  claim ranks_inbox(known, inbox, ranked)

  sorting_keeps_offers(known, inbox, batch.valid, ranked.offers)
  prove every number in 1..=inbox.offers.size {
    if offer_rules.is_valid(known, inbox, number) {
      any offer in ranked.offers { offer.label.number == number }
    }
  } by {
    prove every rejection in batch.rejected { rejection.label.number != number }
  }
}

proof fn number_names_one_offer(known: Airports, inbox: Inbox, a: Offer, b: Offer) {
  require offer_rules.is_as_supplied(known, inbox, a), offer_rules.is_as_supplied(known, inbox, b)
  require a.label.number == b.label.number
  claim a.label == b.label and a.price == b.price and a.currency == b.currency
  claim identical(a.out.flights, b.out.flights)
  claim (a.back is none) == (b.back is none)
  claim if a.back is some(x) and b.back is some(y) { identical(x.flights, y.flights) }
}

proof fn listed_offer_is_sole_and_cheapest(
  known: Airports,
  inbox: Inbox,
  ranked: Ranking,
  results: [Result],
  at: Size,
) {
  require ranks_inbox(known, inbox, ranked), rules.are_listed(results, ranked)
  require at < ranked.offers.size, ranked.verdicts[at] is :listed
  claim rules.is_sole_and_cheapest(known, inbox, ranked.offers[at], results)

  offer = ranked.offers[at]
  prove every other: Offer {
    if offer_rules.is_as_supplied(known, inbox, other) and ranking.same_flights(offer, other) {
      every twin in 0..ranked.offers.size {
        if ranked.offers[twin].label.number == other.label.number {
          offer.price <= other.price and (twin == at or ranked.verdicts[twin] is :merged(_))
        }
      }
    }
  } by {
    prove every twin in 0..ranked.offers.size {
      if ranked.offers[twin].label.number == other.label.number {
        offer.price <= other.price and (twin == at or ranked.verdicts[twin] is :merged(_))
      }
    } by {
      number_names_one_offer(known, inbox, ranked.offers[twin], other)
      ranking.same_flights_are_merged_into_result(ranked, at, twin)
    }
  }
}

// Each rule about a direction has a lemma of its own, which holds for an outbound or a return.

proof fn direction_adds_up(row: DirectionRow, trip: Trip) {
  require rules.shows_direction(row, trip)
  claim rules.total_minutes(row) == row.minutes
}

proof fn direction_meets_minimums(known: Airports, row: DirectionRow, trip: Trip) {
  require rules.shows_direction(row, trip), trips.follows_table(known, trip)
  claim rules.has_long_enough_waits(known, row)
}

proof fn direction_meets_least_times(known: Airports, row: DirectionRow, trip: Trip) {
  require rules.shows_direction(row, trip), trips.follows_table(known, trip)
  claim rules.has_slow_enough_flights(known, row)
}

proof fn flight_lands_at_clock(
  known: Airports,
  readings: Readings,
  entry: FlightEntry,
  row: FlightRow,
  trip: Trip,
  flight: trips.Flight,
) {
  require identical(offer_rules.meant_flight(known, readings, entry), some(flight))
  require rules.shows_flight(row, trip, flight),
    trips.can_fly(flight),
    trips.is_in_table(known, flight.arrival)
  claim if readings.get(entry.arrives) is some(:clock(shown)) { rules.lands_at(known, row, shown) }
}

proof fn direction_meets_clocks(
  known: Airports,
  readings: Readings,
  entries: [FlightEntry],
  row: DirectionRow,
  trip: Trip,
) {
  require offer_rules.is_meant(known, readings, entries, trip)
  require rules.shows_direction(row, trip), trips.follows_table(known, trip)
  claim rules.lands_at_its_clocks(known, readings, entries, row)

  prove every at in 0..entries.size {
    if readings.get(entries[at].arrives) is some(:clock(shown)) {
      rules.lands_at(known, row.flights[at], shown)
    }
  } by {
    flight_lands_at_clock(known, readings, entries[at], row.flights[at], trip, trip.flights[at])
  }
}

// The rules that Report.of claims of each result by itself. A new one goes here, and its lemma in
// result_meets_every_rule.
spec fn meets_every_rule(known: Airports, inbox: Inbox, listed: Result) -> Bool {
  rules.adds_up(listed)
    and rules.meets_minimums(known, listed)
    and rules.meets_least_times(known, listed)
    and rules.meets_stay(known, listed)
    and rules.meets_clocks(known, inbox, listed)
}

proof fn result_meets_every_rule(known: Airports, inbox: Inbox, listed: Result, offer: Offer) {
  require offer_rules.is_as_supplied(known, inbox, offer), offer_rules.follows_table(known, offer)
  require rules.shows_offer(listed, offer)
  claim meets_every_rule(known, inbox, listed)

  if inbox.offers[offer.label.number - 1] is :entry(_, entry) {
    direction_adds_up(listed.out, offer.out)
    direction_meets_minimums(known, listed.out, offer.out)
    direction_meets_least_times(known, listed.out, offer.out)
    direction_meets_clocks(known, inbox.readings, entry.out, listed.out, offer.out)
    if listed.back is some(back) and offer.back is some(trip) {
      // The return follows by the same argument.
      direction_adds_up(back.direction, trip)
      direction_meets_minimums(known, back.direction, trip)
      direction_meets_least_times(known, back.direction, trip)
      direction_meets_clocks(known, inbox.readings, entry.back, back.direction, trip)
    }
  }
}

proof fn results_are_true(known: Airports, inbox: Inbox, ranked: Ranking, results: [Result]) {
  require ranks_inbox(known, inbox, ranked), rules.are_listed(results, ranked)
  require every offer in ranked.offers { offer_rules.follows_table(known, offer) }
  claim every listed in results {
    any offer: Offer {
      offer_rules.is_as_supplied(known, inbox, offer)
        and rules.shows_offer(listed, offer)
        and rules.is_sole_and_cheapest(known, inbox, offer, results)
    }
  }

  claim every listed in results { meets_every_rule(known, inbox, listed) }

  prove every listed in results {
    every at in 0..ranked.offers.size {
      if rules.is_result_for(listed, ranked, at) {
        rules.is_sole_and_cheapest(known, inbox, ranked.offers[at], results)
          and meets_every_rule(known, inbox, listed)
      }
    }
  } by {
    listed_offer_is_sole_and_cheapest(known, inbox, ranked, results, at)
    result_meets_every_rule(known, inbox, listed, ranked.offers[at])
  }
}

proof fn removals_are_true(
  known: Airports,
  inbox: Inbox,
  ranked: Ranking,
  rejected: [Rejection],
  outcome: Report,
) {
  require ranks_inbox(known, inbox, ranked), offer_rules.have_distinct_numbers(ranked.offers)
  require rules.shows_all_listed(outcome.results, ranked)
  require rules.are_rejected_or_lost(outcome.removed, ranked, rejected)

  claim every removal in outcome.removed {
    removal.kind == :invalid or rules.names_true_winner(known, inbox, removal, outcome.results)
  }
}

proof fn rejected_number_is_invalid(
  known: Airports,
  inbox: Inbox,
  rejected: [Rejection],
  number: Int,
) {
  require every rejection in rejected { offer_rules.is_invalid(known, inbox, rejection.label) }
  require any rejection in rejected { rejection.label.number == number }
  claim not offer_rules.is_valid(known, inbox, number)
}

proof fn ranked_number_is_valid(known: Airports, inbox: Inbox, ranked: [Offer], number: Int) {
  require every offer in ranked { offer_rules.is_as_supplied(known, inbox, offer) }
  require any offer in ranked { offer.label.number == number }
  claim offer_rules.is_valid(known, inbox, number)

  prove every offer in ranked { offer_rules.is_valid(known, inbox, offer.label.number) } by {
    // Unfolding just this keeps the prover out of what makes an offer valid.
    unfold offer_rules.is_as_supplied(known, inbox, offer)
  }
}

proof fn only_invalid_offers_are_called_so(
  known: Airports,
  inbox: Inbox,
  ranked: Ranking,
  rejected: [Rejection],
  removed: [Removal],
) {
  require ranks_inbox(known, inbox, ranked), rules.are_rejected_or_lost(removed, ranked, rejected)
  require every rejection in rejected { offer_rules.is_invalid(known, inbox, rejection.label) }
  claim every removal in removed {
    (removal.kind == :invalid) == not offer_rules.is_valid(known, inbox, removal.offer.number)
  } by {
    if removal.kind == :invalid {
      rejected_number_is_invalid(known, inbox, rejected, removal.offer.number)
    } else {
      ranked_number_is_valid(known, inbox, ranked.offers, removal.offer.number)
    }
  }
}

proof fn beating_is_shown_truly(a: Result, b: Result, x: Offer, y: Offer) {
  require rules.shows_offer(a, x), rules.shows_offer(b, y)
  claim if rules.beats(a, b) { ranking.is_better(x, y) }
}

proof fn no_result_beats_another(ranked: Ranking, results: [Result]) {
  require rules.are_listed(results, ranked)
  claim every a in results {
    every b in results { not rules.beats(a, b) }
  } by {
    prove every x in 0..ranked.offers.size {
      every y in 0..ranked.offers.size {
        if rules.is_result_for(a, ranked, x) and rules.is_result_for(b, ranked, y) {
          not rules.beats(a, b)
        }
      }
    } by {
      beating_is_shown_truly(a, b, ranked.offers[x], ranked.offers[y])
    }
  }
}

proof fn every_offer_has_stand_in(known: Airports, ranked: Ranking, results: [Result]) {
  require rules.shows_all_listed(results, ranked)
  require every offer in ranked.offers { offer_rules.follows_table(known, offer) }
  claim every at in 0..ranked.offers.size {
    any listed in results { rules.stands_in_for(listed, ranked.offers[at]) }
  } by {
    ranking.nobody_is_worse_off(known, ranked, at)
  }
}
