# Notes

## Open questions
None.

## Rules that must always hold
1. A time is read on its airport's own clock. A zone that the table doesn't confirm never passes as universal time, and a doubtful time is never guessed.
2. Flight and layover minutes add up exactly to the trip's length.
3. No result has a connection shorter than the airport's minimum.
4. A valid, distinct trip is dropped only when a retained one is no worse on price, duration and stops.
5. No result is beaten by another, and the same flights are listed once, at their lowest price.
6. A next-day marker gives the local date on which I really leave or land.
7. Every offer is either a result or removed with a reason. One supplier's bad offer doesn't cost me the others.
8. No result has a flight that's quicker than its least time.
9. An offer is removed as too quick only if one of its own flights is.

## Other rules
The owner has decided these:
- Different trips that tie on price, duration and stops are both kept.
- Trips compete only if they join the same two cities, leave on the same local date and are priced in the same currency. One that ends in the city where it began is checked and merged, but never beaten.
- A zone that disagrees with the table removes the offer, even if it gives the true instant, as `10:00Z` at New York may.
- Overnight goes by the local clock, also on the night that it changes. Hours that the clocks skip count, and those they repeat count once, so on that night a wait of 3h00m can be overnight, and one of 4h59m not.
- A list in which it's unclear where an offer ends stops the run with 2. It's clear if the offer's brackets pair up, and between two commas it has at most one name and one string, list or object, as with `"price": 1,310.50`. Two neighbors that are both damaged can look like one such offer, and then share one removal.
- `0:30 AM` is read.

These were chosen where the spec is silent:
- A time with no zone is removed if the clocks skip or repeat it. So is one outside the table's periods.
- An abbreviation that the table doesn't give for that airport and date removes the offer, even beside a right offset. `Z`, `UT`, `UTC` and `GMT` mean +00:00.
- A time is removed if it has seconds, a wrong weekday, a two-digit year or a date such as 03/10/2027.
- So is one that contradicts itself, as `0:30 PM` does, or whose offset is out of range, as `-04:60` and `+24:00` are.
- A price is a number, in quotes or not, above zero and with at most three decimal places. Currencies aren't converted, so the same flights in two currencies are two results.
- Flights are the same if their numbers, airports and instants are. Case, spaces, hyphens and leading zeros in a number don't count. A number needn't have an airline's code, but `117` isn't `BA117`. Codeshares have different numbers, so they compete instead of merging.
- Merged offers appear under the cheapest, or the first in the file if they tie, and among the removals too.
- A trip's stops are its connections. A change of airport is one stop.
- Bytes that aren't UTF-8 are read as U+FFFD. In a supplier's name or an id that costs nothing, and a flight number with one removes its offer.
- A value that isn't JSON, such as `NaN`, `310 USD` or a string with a raw tab, removes only its offer, whose reason counts bytes or lines from the offer's start.
- A `supplier` or an `id` may be text or a number, and is shown as it's written. One of another type is left out.
- An offer that repeats its price, its currency, its flights or a field of a flight that's read is removed. Of a repeated `supplier` or `id`, the last is shown.
- An offer with several faults is given one reason. It's called too quick only if it has no other fault, and then for the first such flight.
- Results are in order of date, origin, destination and currency, and then of price, duration and stops. Removals are in the file's order.
- A slip in the airport table, such as an unknown field, stops the run. `"position": null` is a slip too, so an airport with no position leaves the field out.
