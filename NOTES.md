# Notes

## Rules that must always hold
1. A time is read on its airport's own clock. A zone that the table doesn't confirm never passes as universal time, and a doubtful time is never guessed. A flight whose arrival is only a clock lands after it leaves, with its airport's clock showing that time.
2. In each direction, flight and layover minutes add up exactly to its duration.
3. No result has a connection shorter than the airport's minimum, in either direction, or a stay shorter than it needs.
4. A valid, distinct trip is dropped only when a result in its market is no worse on price, and on each direction's duration and stops.
5. No result is beaten by another, and the same flights are listed once, at their lowest price, whatever the case and leading zeros of their numbers. The same flights divided elsewhere between outbound and return are another trip.
6. A next-day marker gives the local date on which I really leave or land, counted from the first local date of its own direction.
7. Every offer is either a result or removed with a reason. A bad offer whose end is clear never costs me another offer.
8. No result has a flight that's quicker than its least time, and an offer is removed as too quick only if one of its own flights is.
9. A price whose point could mark thousands, or a time whose offset could be a day marker, is never in a result, and beats and merges with nothing.

## Other rules
These are the ones that neither SPEC.md nor README.md gives. The owner decided those that end with "(owner)", and the rest were chosen where the spec is silent.

### The list of offers
- It's clear where an offer ends if its brackets pair up, and between two commas it has at most one name and one string, list or object, as with `"price": 1,310.50`. Two neighbors that are both damaged can look like one such offer, and then share one removal. (owner)
- Words in an offer's place are one bad offer as far as the next comma, as `[Errno 111] Connection refused` and `Error: {"code": 503}` are. But two JSON values, as in `1 2`, lack a comma and stop the run. So does a word beside an object, unless it names the object with a colon.
- A space or an invisible character that JSON doesn't allow, or a byte that isn't UTF-8, removes the offer that it's beside. A byte-order mark at an offer's start is skipped, so that offer is read.
- Within an offer, bytes that aren't UTF-8 are read as U+FFFD, and a flight number with one removes its offer. In a supplier's name or an id they cost nothing, unless a character has a backslash's byte.

### An offer's fields
- A price is a number, in quotes or not, above zero and with at most three decimal places.
- A `return` that is neither `null` nor a list of flights makes its offer malformed. (owner)
- A `supplier` or an `id` may be text or a number, and is shown as it's written. One of another type is left out.
- An offer that repeats its price, its currency, its flights, its return or a field of a flight that's read is removed. Of a repeated `supplier` or `id`, the last is shown.
- A flight's number needn't have an airline's code, but `117` isn't `BA117`. A code may have any number of letters, so `Aeroflot 0123` is `AEROFLOT123`. Capitals are Unicode's, so `ß` is `SS`, and an accent is the same whether it's part of its letter or follows it.

### Times
- A zone that disagrees with the table removes the offer, even if it gives the true instant, as `10:00Z` at New York may. (owner)
- `Z`, `UT`, `UTC` and `GMT` mean +00:00. Any other abbreviation in letters has to be the table's for that airport and date, even beside a right offset. It may follow a number that repeats the offset, as in `+0400 +04 GST`, but not come before it.
- A time is removed if it has seconds, a wrong weekday, a two-digit year or a date such as 03/10/2027. So is one that contradicts itself, as `0:30 PM` does, or whose offset is out of range, as `-04:60` and `+24:00` are.
- `0:30 AM` is read. (owner)
- If a flight leaves at or after the first showing of a repeated time, and before the second, that clock alone means the second.

### Trips
- A trip's stops are its connections, and a change of airport is one stop.
- The stay isn't a wait, a stop or part of a duration. (owner)
- On the night that the clocks change, hours that they skip count toward an overnight wait, and those that they repeat count once. So a wait of 3h00m can then be overnight, and one of 4h59m not. (owner)
- Flights are the same if their numbers, airports and instants are. Codeshares have different numbers, so they compete instead of merging.
- When suppliers give one flight different times, those are different flights, and compete. (owner)
- Merged offers appear under the cheapest, or the first in the file if they tie, and among the removals too.

### Reasons
- A fault in either direction or in the stay removes the whole offer, with one reason. That's the first of these: the offer is malformed, the outbound's fault, the return's fault after `on the return, `, and the stay's. (owner)
- A direction is called too quick only if it has no other fault, and then for the first such flight.
- A price whose point could mark thousands gets that reason whatever else is wrong with the offer's fields, and even if it's `0.000`.
- An offer that isn't JSON is removed without its supplier or id. (owner)
- The reason for a value that isn't JSON, such as `NaN`, `310 USD` or a string with a raw tab, counts bytes or lines from the offer's start.
- A departure without a date is in no known layout, and nor is a clock without a date that has anything after it. A reason quotes a clock alone as it was written. (owner)
- A departure such as `18:30:15` is removed for having no date, and not for its seconds.
- An arrival that's only a clock is called outside the table's dates if the table doesn't cover it, or if it falls outside the years 0 to 9999.
- Only a result's `stay` line counts in days. A reason gives hours, as in `the return leaves 170h00m before the outbound lands`.
- If several results beat an offer, its reason names one of those with the fewest outbound stops.

### The report's order
- Markets are in order of date, origin, destination and currency. Where those tie, one way comes first, and then returns by their date, origin and destination. Within a market, results go by price, outbound duration, outbound stops, return duration, return stops and the file's order. (owner)
- Removals are in the file's order.

### The airport table
- A slip in the table, such as an unknown field, stops the run. `"position": null` is a slip too, so an airport with no position leaves the field out.
