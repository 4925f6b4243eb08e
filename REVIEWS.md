# Reviews

## 2027-01-07: an independent review
I read the code and its claims, and ran the built program on about 100 odd times, prices, flight numbers, ids and broken values. I compared 30,000 trips near clock changes in eight real zones with Python's zoneinfo, and every length, day marker and rejection agreed. A million offers took 9 seconds. Links, pipes, a byte-order mark, UTF-16, a file cut short, deep nesting, a closed output and the program's own output as input all gave the right answer or a clear error.

### Bugs, worst first
All of these are now fixed.
1. **A flight number with no airline code loses digits.** Input: `"number": "1007"`. It should be printed as 1007, since only leading zeros don't count. The program printed flight 107, and merged the offer with one for flight 107 at the same times. `1000` became 100, while `0117` and `117` weren't merged.
2. **One offer's bad value stops the whole run.** Input: `"price": 500 USD`, `"price": ,`, `"price"; 500` or a no-break space before a field's name, in one offer. README.md says that this costs at most that offer, as no quote, bracket or comma is out of place. The program printed no results, and exited with 2. So it did for `"price": 1,234.50`, where it's as plain where the offer ends.
3. **A repeat in a field that's ignored removes a valid offer.** Input: `"meta": {"a": 1, "a": 1}` in a good offer. It should be a result, since README.md says that other fields are ignored. The program removed it as malformed.
4. **The same flights are listed twice if a space or a hyphen isn't ASCII.** Input: `BA 112`, and the same with a no-break space or a non-breaking hyphen (U+2011). NOTES.md says that spaces and hyphens don't count, so they should merge. The program kept them apart. It also called `JFK` with a no-break space after it an unknown airport, though it allows a plain one.
5. **A long numeric id is silently dropped.** Input: `"id": 12345678901234567890`, as a 64-bit hash may be, or `"id": 1.0`. The result should carry it, since it's how the site finds the offer again. The program printed the result with no id.
6. **A syntax error past the first line gives its position twice,** as in `at line 19, column 51, at byte 1317`. Once is enough.

### For the owner to decide
I tried each gap that README.md and NOTES.md name. These could hurt a user, and the spec doesn't settle them. The owner has since settled them all: the first by least times, and the rest stay as built, as NOTES.md and README.md say.
- **A flight that's far too quick removes real ones.** JFK 18:30 to LHR 23:31, with no zones, is kept as a one-minute flight, and beats every dearer offer that day. Catching it would take distances or least flying times in the table.
- **A stray or missing quote or bracket in one offer, or a missing comma, can stop the run with 2.** So can a backslash before a closing quote, as in `"C:\"`. Reading one offer from each line would confine the damage, but changes the format.
- **A time written with `Z` or the wrong season's abbreviation is removed,** even if it's the true instant. A supplier who sends everything in universal time loses nearly every offer, each with a reason. The alternative is to trust the zone, and risk moving a flight by hours.
- **Overnight goes by the local clock.** At LHR, 23:00 to 03:00 on the night that the clocks go forward is overnight, and lasts 3h00m. 23:00 to 02:59 on the night that they go back isn't, and lasts 4h59m. The alternative is to count real hours.
- **Round trips are never beaten.** Two offers for JFK to LHR and back at the same times, for 500 and 900 USD on different flights, are both listed, each with its week in London as an overnight wait. They could be refused, or compete if they visit the same cities.
- **Offers in different currencies or on different dates never compete.** So a flight at 23:55 is kept beside a cheaper and quicker one at 00:05, and the same flights are listed once in each currency.
- **A table that begins at a clock change hides the repeated hour.** With examples/airports.json, `2026-11-01 01:30` at JFK is read as EST, since the table doesn't have the summer before. Beginning each clock a day before the first flight avoids it.
- **A number with a one-letter code is misread.** `G 1007`, as a train might have, is taken for airline G1's flight 7, and printed as `G17`. No airline has such a code. Printing the supplier's own spelling would avoid it, but would leave `ba 0112` untidy.

## 2027-01-07: a second review, after return trips and arrivals that are only a clock
I read the code and its claims, and ran the built program on about 200 odd times, prices, flight numbers, returns and tables. I compared 60,000 offers near clock changes, at 11 airports in nine real zones, with a model of my own on Python's zoneinfo. Half had a return, and most arrivals were only a clock. Every verdict, winner, time, day marker and place in the order agreed. Each of 2,417 cuts and one-character slips in an offer stopped the run with 2, or left its neighbors whole. Links, pipes, a full disk, the years 0 and 9999, values of 10 MB, 10,000 airports and the program's own output as input all gave the right answer or a clear error.

A million offers with two million different times took 15 seconds. README.md's slowest shape of returns took 6 seconds for 100,000 and 63 for 300,000, but no real market has that many different durations.

### Bugs, worst first
Both are small. The first is now fixed, and the owner has made the second a limit in README.md. I found none in the times, the stays or the ranking.
1. **The same flight is listed several times if its number isn't in ASCII.** Input: three offers at 500 USD for JFK `2027-03-10 18:30` to LHR `2027-03-11 06:30`, numbered `СУ 123`, `СУ 0123` and `су 123`, in Cyrillic letters. They should merge into one result, as they do with `SU`, since NOTES.md says that case and leading zeros don't count. The program listed all three, as `СУ123`, `СУ0123` and `су123`.
2. **A price with an exponent is read only without quotes.** Input: `"price": "5E+2"`, as a decimal library may write 500. It should be a result at 500.00, as `"price": 5E+2` is, since NOTES.md says that a price is a number, in quotes or not. The program removed the offer as `malformed: price: isn't valid`.

### For the owner to decide
I tried the gaps that README.md and NOTES.md name, and leave out those that the owner has settled. The tables are examples/airports.json, changed as each says. The owner has since settled that these all stay as built.
- **A flight of more than a day, with only a clock, can remove real ones.** Add SYD at +11:00 with no position. LHR `2027-03-10 20:00` to SYD `08:00` takes 25 hours, but is listed as `1h00m` for 900 USD, and beats a true flight of 22h30m for 950. With a position it's removed as too quick. Positions could be required for a clock alone.
- **A clock alone turns a slip into a long flight.** DUB `2027-03-10 10:00` to LHR `09:20` is a result of 23h20m, and heads its market if it's the cheapest. With that day's date, it's removed for not landing after it leaves. Likewise `12:00` to `1:20`, with its PM left out, is 13h20m. That's what the ticket asks. Catching it would take a longest time for a flight.
- **A misspelled `return` makes a return trip one way, with no warning.** With `"Return": [...]`, the offer is listed as one way at the price of both directions, and competes with one-way offers, since other fields are ignored.
- **A table that ends as the clocks go back hides the repeated hour too.** README.md warns only of one that begins then. Drop JFK's last period, and `2027-11-07 01:30`, or `01:30` alone, is taken for EDT, where the whole table removes it as doubtful. A connection after it could look an hour longer than it is. Ending each clock a day after the last flight avoids it.
- **A clock alone in a repeated or skipped hour loses its fare,** which is NOTES.md's open question. DUB `2027-10-30 23:55` to LHR `01:15` is removed as happening twice, though the ticket's words alone would take the first.
- **Two likely habits of suppliers cost them their offers,** each with a clear reason: a flight's `"number": 117` without quotes, and a price with a floating-point tail, such as `412.50000000000006`.

## 2027-01-07: a third review, of what the second left out
The code hasn't changed since the second review, so its two bugs were still open. I compared the text of the results and every reason with a model of my own, on 50,000 offers full of ties, changes of airport, overnight waits, and connections and stays at their minimums. All agreed, and the JSON had the same results, prices and reasons. I built a table of 518 real zones from tzdata, and wrote 100,000 flights in mixed layouts. No result had a wrong time, and only bug 1 made one invalid.

I also tried about 70 slips in the table, about 90 odd prices, repeated fields and damaged lists, and control characters in names. Pipes that stall for two minutes, closed descriptors, an empty environment, 40 runs at once, and a Go process that's missing, paused or killed all gave the right answer or stopped with an error. A file of 600 MB, clocks of 1,000 periods and a million transfers each took under 3 seconds.

### Bugs, worst first
Both are now fixed. Neither was silent.
1. **A time is refused if its zone's abbreviation is a number and follows the offset.** tzdata gives such an abbreviation to 199 of the 518 zones, Dubai among them. Input: examples/airports.json with DXB's abbreviation set to `+04`, and a flight from DXB at `2027-03-10 10:00 +0400 (+04)` to DEL at `2027-03-10 15:00`. It should be a result of 3h30m, as it is with just `+04` or `+0400`, since README.md gives the form `-0500 (EST)` and both parts agree with the table. The program removed it as not `a real date and time in a known layout`. So it did `2027-03-10 10:00:00 +0400 +04`, which is how Go itself prints that time, though it reads `-0500 EST`. A supplier who writes either form loses every fare at those airports.
2. **One bad offer stops the whole run, though it's clear where it ends.** Input: a good offer, and then `{'price': 400, 'flights': []}`, as Python prints one. The good offer should be a result and the other removed. NOTES.md says that an offer's end is clear if its brackets pair up, and between two commas it has at most one name and one string, list or object. The program printed no results, and exited with 2. So it did for just `flights` without its quotes, though `price` without them costs only its offer. And so it did where no quote, bracket or comma is out of place: for a byte-order mark or a no-break space just before an offer's `{`, and for `Service Unavailable` in place of an offer, though `Unavailable` is only removed.

### For the owner to decide
The first three give a wrong answer with no warning. The table is examples/airports.json. The first two are now fixed, and the owner has settled that the rest stay as built.
- **A next-day marker after a dated time is taken for an offset.** At LHR in summer, `2027-06-10 12:00+1` is noon on the 10th at +01:00, though the report's own `+1` would mean the 11th. After DUB `2027-06-10 07:00` to LHR `08:20`, leaving then for JFK `15:00` shows a wait of 3h40m instead of 27h40m, and beats a true trip of 14h00m. It happens only where the offset equals the marker. A one-digit offset could be made to need `GMT` or `UTC` before it.
- **A point between thousands makes a fare a thousand times cheaper.** `"price": "1.234"` in EUR is listed at 1.234 EUR, and beats a true fare of 600. Three decimal places could be kept for the currencies that have them.
- **When suppliers disagree about one flight, the quicker story wins.** Two offers for BA112 from JFK at `2027-03-10 18:30` land at LHR at 06:30, and a third, at the lower of their prices, says 05:30. Only the third is listed. That's README.md's limit on wrong times, but here the file itself shows the conflict, so it could be flagged.
- **An offer that isn't JSON is removed without its supplier or id.** With `"price": NaN`, the removal has only the offer's place in the file, so the site can't tell from the report whose it was.
- **A name in Shift JIS can cost its offer, or the run.** Some of its characters end in a backslash's byte. A supplier called `ソラシド` loses its offer, and `旅行代理表` stops the run with 2. NOTES.md says that bytes that aren't UTF-8 cost nothing in a name, which is too broad.
