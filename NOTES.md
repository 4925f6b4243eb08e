# Notes

## Open questions
- **Does "beats on every count" mean better on all three?** The spec's last sentence says "no worse", so a trip is beaten by one that's no worse on price, duration and stops, and better on at least one. Different trips that tie on all three are both kept.
- **Which trips compete?** The spec doesn't say that a file holds one search. So that a hop to Paris can't remove a flight to Tokyo, trips compete only if they join the same two cities, leave on the same local date and are priced in the same currency. That's a trip's *market*.
- **Should a time whose zone disagrees with the table be mended?** `10:00Z` at New York may be a true universal time, or a local time with a careless `Z`. A wrong guess moves the flight by five hours, so the offer is removed with a reason.
- **What is an overnight wait?** Here, one with at least four hours between 22:00 and 06:00 of one night, by the local clock. So 23:30 to 00:30 isn't one, and 00:30 to 07:00 is. Hours that the clocks skip count, and those they repeat count once, so on the night of a change a wait of 3h00m can be overnight, and one of 4h59m not.
- **Is an offer with a stray quote, bracket or comma just one bad offer?** It is if its brackets still pair up, and between two commas it has at most one name and one string, list or object, as with `"price": 1,310.50`. Otherwise nothing says where it ends, and a guess could swallow its neighbors with no reason given. So that counts as a broken list, and stops the run with 2. Two neighbors that are both damaged can look like one such offer, and then share one removal.
- **Should a flight that's far too quick be removed?** A wrong time with no zone can't be noticed unless it makes the trip impossible, since the table has no distances. So a one-minute flight from JFK to LHR is kept, and beats every dearer offer that day.
- **Should round trips compete?** A trip that ends in the city where it began is checked and merged, but never beaten, since two of those may visit different places.

## Rules that must always hold
1. A time is read on its airport's own clock. A zone that the table doesn't confirm never passes as universal time, and a doubtful time is never guessed.
2. Flight and layover minutes add up exactly to the trip's length.
3. No result has a connection shorter than the airport's minimum.
4. A valid, distinct trip is dropped only when a retained one is no worse on price, duration and stops.
5. No result is beaten by another, and the same flights are listed once, at their lowest price.
6. A next-day marker gives the local date on which I really leave or land.
7. Every offer is either a result or removed with a reason. One supplier's bad offer doesn't cost me the others.

## Other rules
- A time with no zone is removed if the clocks skip or repeat it. So is one outside the table's periods.
- An abbreviation that the table doesn't give for that airport and date removes the offer, even beside a right offset. `Z`, `UT`, `UTC` and `GMT` mean +00:00.
- A time is removed if it has seconds, a wrong weekday, a two-digit year or a date such as 03/10/2027.
- So is one that contradicts itself, as `0:30 PM` does, or whose offset is out of range, as `-04:60` and `+24:00` are. `0:30 AM` has one meaning, and is read.
- A price is a number, in quotes or not, above zero and with at most three decimal places. Currencies aren't converted, so the same flights in two currencies are two results.
- Flights are the same if their numbers, airports and instants are. Case, spaces, hyphens and leading zeros in a number don't count. A number needn't have an airline's code, but `117` isn't `BA117`. Codeshares have different numbers, so they compete instead of merging.
- Merged offers appear under the cheapest, or the first in the file if they tie, and among the removals too.
- A trip's stops are its connections. A change of airport is one stop.
- Bytes that aren't UTF-8 are read as U+FFFD. In a supplier's name or an id that costs nothing, and a flight number with one removes its offer.
- A value that isn't JSON, such as `NaN`, `310 USD` or a string with a raw tab, removes only its offer, whose reason counts bytes or lines from the offer's start.
- A `supplier` or an `id` may be text or a number, and is shown as it's written. One of another type is left out.
- An offer that repeats its price, its currency, its flights or a field of a flight that's read is removed. Of a repeated `supplier` or `id`, the last is shown.
- An offer with several faults is given one reason.
- Results are in order of date, origin, destination and currency, and then of price, duration and stops. Removals are in the file's order.
- A slip in the airport table, such as an unknown field, stops the run.
