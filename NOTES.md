# Notes

## Open questions
None.

## Rules that must always hold
1. A time is read on its airport's own clock. A zone that the table doesn't confirm never passes as universal time, and a doubtful time is never guessed.
2. In each direction, flight and layover minutes add up exactly to its duration.
3. No result has a connection shorter than the airport's minimum, in either direction.
4. A valid, distinct trip is dropped only when a retained one is no worse on price, duration and stops. For a return trip, that's a result in its market that's no worse on all five counts: price, and each direction's duration and stops.
5. No result is beaten by another, and the same flights are listed once, at their lowest price, whatever the case and leading zeros of their numbers. The same flights divided elsewhere between outbound and return are another trip.
6. A next-day marker gives the local date on which I really leave or land, counted from the first local date of its own direction.
7. Every offer is either a result or removed with a reason. A bad offer whose end is clear never costs me another offer.
8. No result has a flight that's quicker than its least time.
9. An offer is removed as too quick only if one of its own flights is.
10. No result's stay is shorter than it needs.
11. A flight whose arrival is only a clock lands after it leaves, with its arrival airport's clock showing that time.
12. Reading clocks without dates makes no difference to a file in which every time has its date.
13. A price whose point could mark thousands, or a time whose offset could be a day marker, is never in a result, and beats and merges with nothing.

## Other rules
The owner has decided these:
- Different trips that tie on price, duration and stops are both kept.
- Trips compete only if they join the same two cities, leave on the same local date and are priced in the same currency. One that ends in the city where it began is checked and merged, but never beaten.
- An offer is one way if its `return` is missing, `null` or `[]`. Any other value that isn't a list of flights makes it malformed. A misspelled `return` is ignored like any other field.
- The stay is the real minutes from the outbound's landing to the return's leaving, and isn't a wait, a stop or part of a duration. It needs the largest of both airports' minimum connections, the transfer from the first to the second if there is one, and the least time between them if both have positions. The return may leave from any airport and end at any.
- Return trips compete only if the currency, and each direction's two cities and local date of leaving, are the same. They never merge or compete with a one-way offer. Totals don't decide which beats which, and one with a direction that ends in the city where it began is never beaten.
- A fault in either direction or in the stay removes the whole offer. Its reason is the first of these: the offer is malformed, the outbound's fault, the return's fault after `on the return, `, and the stay's.
- Markets are in order of date, origin, destination and currency. Where those tie, one way comes first, and then returns by their date, origin and destination. Within a market, results go by price, outbound duration, outbound stops, return duration, return stops and the file's order.
- A zone that disagrees with the table removes the offer, even if it gives the true instant, as `10:00Z` at New York may.
- Overnight goes by the local clock, also on the night that it changes. Hours that the clocks skip count, and those they repeat count once, so on that night a wait of 3h00m can be overnight, and one of 4h59m not.
- A list in which it's unclear where an offer ends stops the run with 2. It's clear if the offer's brackets pair up, and between two commas it has at most one name and one string, list or object, as with `"price": 1,310.50`. A name needn't have its quotes. Two neighbors that are both damaged can look like one such offer, and then share one removal.
- `0:30 AM` is read.
- When suppliers give one flight different times, those are different flights, and compete.
- An offer that isn't JSON is removed without its supplier or id.
- An arrival that's only a clock means the first time, strictly after the flight leaves, that its airport's clock shows it. If that's too quick, no later day is tried. A reason quotes it as it was written.
- A clock alone that's skipped on the way, or shown twice after leaving, removes its offer.
- A departure without a date is in no known layout, and nor is a clock without a date that has anything after it.

These were chosen where the spec is silent:
- A time with no zone is removed if the table shows that the clocks skip or repeat it. So is one outside the table's periods.
- For an arrival that's only a clock, the table has to cover its airport from the flight's leaving to its landing, or the first showing isn't known. Otherwise it's outside the table's dates, as is one that falls outside the years 0 to 9999.
- If a flight leaves at or after the first showing of a repeated time, and before the second, that clock alone means the second.
- A departure such as `18:30:15` is removed for having no date, and not for its seconds.
- An abbreviation in letters that the table doesn't give for that airport and date removes the offer, even beside a right offset. `Z`, `UT`, `UTC` and `GMT` mean +00:00.
- An abbreviation in letters may follow a number that repeats the offset, as in `+0400 +04 GST`, but not come before it.
- A time is removed if it has seconds, a wrong weekday, a two-digit year or a date such as 03/10/2027.
- So is one that contradicts itself, as `0:30 PM` does, or whose offset is out of range, as `-04:60` and `+24:00` are.
- A price whose point could mark thousands gets that reason whatever else is wrong with the offer's fields, and even if it's `0.000`.
- A price is a number, in quotes or not, above zero and with at most three decimal places. It may have an exponent only without quotes. Currencies aren't converted, so the same flights in two currencies are two results.
- Flights are the same if their numbers, airports and instants are. Case, spaces, hyphens and leading zeros in a number don't count. A number needn't have an airline's code, but `117` isn't `BA117`. Codeshares have different numbers, so they compete instead of merging.
- An airline's code may have any number of letters, so `Aeroflot 0123` is `AEROFLOT123`. Capitals are Unicode's, so `ß` is `SS`, and an accent is the same whether it's part of its letter or follows it.
- Merged offers appear under the cheapest, or the first in the file if they tie, and among the removals too.
- A trip's stops are its connections. A change of airport is one stop.
- Bytes that aren't UTF-8 are read as U+FFFD, and a flight number with one removes its offer. In a supplier's name or an id they cost nothing, unless a character has a backslash's byte, as some do in Shift JIS. That can cost the offer or the run.
- A value that isn't JSON, such as `NaN`, `310 USD` or a string with a raw tab, removes only its offer, whose reason counts bytes or lines from the offer's start.
- Words in an offer's place are one bad offer as far as the next comma, as `[Errno 111] Connection refused` and `Error: {"code": 503}` are. But two JSON values, as in `1 2`, lack a comma and stop the run. So does a word beside an object, unless it names the object with a colon.
- A space or an invisible character that JSON doesn't allow, or a byte that isn't UTF-8, removes the offer that it's beside. A byte-order mark at an offer's start is skipped, so that offer is read.
- A `supplier` or an `id` may be text or a number, and is shown as it's written. One of another type is left out.
- An offer that repeats its price, its currency, its flights, its return or a field of a flight that's read is removed. Of a repeated `supplier` or `id`, the last is shown.
- An offer with several faults is given one reason. A direction is called too quick only if it has no other fault, and then for the first such flight.
- Only a result's `stay` line counts in days. A reason gives hours, as in `the return leaves 170h00m before the outbound lands`.
- If several results beat an offer, its reason names one of those with the fewest outbound stops.
- Removals are in the file's order.
- A slip in the airport table, such as an unknown field, stops the run. `"position": null` is a slip too, so an airport with no position leaves the field out.
