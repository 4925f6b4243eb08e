# Reviews

## 2027-01-07: an independent review
I read the code and its claims, and ran the built program on about 100 odd times, prices, flight numbers, ids and broken values. I compared 30,000 trips near clock changes in eight real zones with Python's zoneinfo, and every length, day marker and rejection agreed. A million offers took 9 seconds. Links, pipes, a byte-order mark, UTF-16, a file cut short, deep nesting, a closed output and the program's own output as input all gave the right answer or a clear error.

### Bugs, worst first
All of these are now fixed.
1. **A flight number with no airline code loses digits.** Input: `"number": "1007"`. It should be printed as 1007, since only leading zeros don't count. The program printed flight 107, and merged the offer with one for flight 107 at the same times. `1000` became 100, while `0117` and `117` weren't merged.
2. **One offer's bad value stops the whole run.** Input: `"price": 500 USD`, `"price": ,`, `"price"; 500` or a no-break space before a field's name, in one offer. README.md says that this costs at most that offer, as no quote, bracket or comma is out of place. The program printed no results, and exited with 2. So it did for `"price": 1,234.50`, where it's as plain where the offer ends.
3. **A repeat in a field that's ignored removes a valid offer.** Input: `"meta": {"a": 1, "a": 1}` in a good offer. It should be a result, since README.md says that other fields are ignored. The program removed it as malformed.
4. **The same flights are listed twice if a space or a hyphen isn't ASCII.** Input: `BA 112`, and the same with a no-break space or a non-breaking hyphen (U+2011). NOTES.md says that spaces and hyphens don't count, so they should merge. The program kept them apart. It also called `JFK` with a no-break space after it an unknown airport, though it allows a plain one.
5. **A long numeric id is silently dropped.** Input: `"id": 12345678901234567890`, as a 64-bit hash may be, or `"id": 1.0`. The result should carry it, since it's how the site finds the offer again. The program printed the result with no id.
6. **A syntax error past the first line gives its position twice,** as in `at line 19, column 51, at byte 1317`. Once is enough.

### For the owner to decide
I tried each gap that README.md and NOTES.md name. These could hurt a user, and the spec doesn't settle them. The owner has since settled them all: the first by least times, and the rest stay as built, as NOTES.md and README.md say.
- **A flight that's far too quick removes real ones.** JFK 18:30 to LHR 23:31, with no zones, is kept as a one-minute flight, and beats every dearer offer that day. Catching it would take distances or least flying times in the table.
- **A stray or missing quote or bracket in one offer, or a missing comma, can stop the run with 2.** So can a backslash before a closing quote, as in `"C:\"`. Reading one offer from each line would confine the damage, but changes the format.
- **A time written with `Z` or the wrong season's abbreviation is removed,** even if it's the true instant. A supplier who sends everything in universal time loses nearly every offer, each with a reason. The alternative is to trust the zone, and risk moving a flight by hours.
- **Overnight goes by the local clock.** At LHR, 23:00 to 03:00 on the night that the clocks go forward is overnight, and lasts 3h00m. 23:00 to 02:59 on the night that they go back isn't, and lasts 4h59m. The alternative is to count real hours.
- **Round trips are never beaten.** Two offers for JFK to LHR and back at the same times, for 500 and 900 USD on different flights, are both listed, each with its week in London as an overnight wait. They could be refused, or compete if they visit the same cities.
- **Offers in different currencies or on different dates never compete.** So a flight at 23:55 is kept beside a cheaper and quicker one at 00:05, and the same flights are listed once in each currency.
- **A table that begins at a clock change hides the repeated hour.** With examples/airports.json, `2026-11-01 01:30` at JFK is read as EST, since the table doesn't have the summer before. Beginning each clock a day before the first flight avoids it.
- **A number with a one-letter code is misread.** `G 1007`, as a train might have, is taken for airline G1's flight 7, and printed as `G17`. No airline has such a code. Printing the supplier's own spelling would avoid it, but would leave `ba 0112` untidy.
