# Notes

## Open questions
- **Does "beats on every count" mean better on all three?** The spec's last sentence says "no worse", so a trip is beaten by one that's no worse on price, duration and stops, and better on at least one. Different trips that tie on all three are both kept.
- **Which trips compete?** The spec doesn't say that a file holds one search. So that a hop to Paris can't remove a flight to Tokyo, trips compete only if they join the same two cities, leave on the same local date and are priced in the same currency.
- **Should a time whose zone disagrees with the table be mended?** `10:00Z` at New York may be a true universal time, or a local time with a careless `Z`. A wrong guess moves the flight by five hours, so the offer is removed with a reason.
- **What is an overnight wait?** Here, one with at least four hours between 22:00 and 06:00 of one night, by the local clock. So 23:30 to 00:30 isn't one, and 00:30 to 07:00 is.

## Rules that must always hold
1. A time is read on its airport's own clock. A zone that the table doesn't confirm never passes as universal time, and a doubtful time is never guessed.
2. Flight and layover minutes add up exactly to the trip's length.
3. No result has a connection shorter than the airport's minimum.
4. A valid, distinct trip is dropped only when a retained one is no worse on price, duration and stops.
5. No result is beaten by another, and the same flights are listed once, at their lowest price.
6. A next-day marker gives the local date on which I really leave or land.
7. Every offer is either a result or removed with a reason. One supplier's bad offer doesn't cost me the others.
