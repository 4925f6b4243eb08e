// Lemmas that carry the claims of check_all, Ranking and assemble through to Report.of.
part of report

// Whether the ranked offers are just the inbox's valid ones.
spec fn ranks_inbox(known: Airports, inbox: Inbox, ranked: Ranking) -> Bool {
  (every offer in ranked.offers { offers.is_as_supplied(known, inbox, offer) })
    and every number in 1..=inbox.offers.size {
      if offers.is_valid(known, inbox, number) {
        any offer in ranked.offers { offer.label.number == number }
      }
    }
}

proof fn number_names_one_offer(known: Airports, inbox: Inbox, a: Offer, b: Offer) {
  require offers.is_as_supplied(known, inbox, a), offers.is_as_supplied(known, inbox, b)
  require a.label.number == b.label.number
  claim a.label == b.label and a.price == b.price and a.currency == b.currency
  claim identical(a.trip.flights, b.trip.flights)
}

proof fn listed_offer_is_sole_and_cheapest(
  known: Airports,
  inbox: Inbox,
  ranked: Ranking,
  results: [Result],
  at: Size,
) {
  require ranks_inbox(known, inbox, ranked), rules.are_listed(results, ranked)
  require at < ranked.offers.size, ranked.verdicts[at] is :listed
  claim rules.is_sole_and_cheapest(known, inbox, ranked.offers[at], results)

  offer = ranked.offers[at]
  prove every other: Offer {
    if offers.is_as_supplied(known, inbox, other) and ranking.same_flights(offer, other) {
      every twin in 0..ranked.offers.size {
        if ranked.offers[twin].label.number == other.label.number {
          offer.price <= other.price and (twin == at or ranked.verdicts[twin] is :merged(_))
        }
      }
    }
  } by {
    prove every twin in 0..ranked.offers.size {
      if ranked.offers[twin].label.number == other.label.number {
        offer.price <= other.price and (twin == at or ranked.verdicts[twin] is :merged(_))
      }
    } by {
      number_names_one_offer(known, inbox, ranked.offers[twin], other)
      ranking.same_flights_are_merged_into_result(ranked, at, twin)
    }
  }
}

proof fn result_is_sound(known: Airports, listed: Result, offer: Offer) {
  require rules.shows_offer(listed, offer), offers.follows_table(known, offer)
  claim rules.adds_up(listed) and rules.meets_minimums(known, listed)
  claim rules.meets_least_times(known, listed)
}

proof fn results_are_true(known: Airports, inbox: Inbox, ranked: Ranking, results: [Result]) {
  require ranks_inbox(known, inbox, ranked), rules.are_listed(results, ranked)
  require every offer in ranked.offers { offers.follows_table(known, offer) }
  claim every listed in results {
    any offer: Offer {
      offers.is_as_supplied(known, inbox, offer)
        and rules.shows_offer(listed, offer)
        and rules.is_sole_and_cheapest(known, inbox, offer, results)
    }
  }

  claim every listed in results {
    rules.adds_up(listed) and rules.meets_minimums(known, listed)
  }

  claim every listed in results { rules.meets_least_times(known, listed) }

  prove every listed in results {
    every at in 0..ranked.offers.size {
      if rules.is_result_for(listed, ranked, at) {
        rules.is_sole_and_cheapest(known, inbox, ranked.offers[at], results)
          and rules.adds_up(listed)
          and rules.meets_minimums(known, listed)
          and rules.meets_least_times(known, listed)
      }
    }
  } by {
    listed_offer_is_sole_and_cheapest(known, inbox, ranked, results, at)
    result_is_sound(known, listed, ranked.offers[at])
  }
}

proof fn removals_are_true(
  known: Airports,
  inbox: Inbox,
  ranked: Ranking,
  rejected: [Rejection],
  outcome: Report,
) {
  require ranks_inbox(known, inbox, ranked), offers.have_distinct_numbers(ranked.offers)
  require rules.shows_all_listed(outcome.results, ranked)
  require rules.are_rejected_or_lost(outcome.removed, ranked, rejected)

  claim every removal in outcome.removed {
    removal.kind == :invalid or rules.names_true_winner(known, inbox, removal, outcome.results)
  }
}

proof fn every_offer_has_stand_in(known: Airports, ranked: Ranking, results: [Result]) {
  require rules.shows_all_listed(results, ranked)
  require every offer in ranked.offers { offers.follows_table(known, offer) }
  claim every at in 0..ranked.offers.size {
    any listed in results { rules.stands_in_for(listed, ranked.offers[at]) }
  } by {
    ranking.nobody_is_worse_off(known, ranked, at)
  }
}
