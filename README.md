# flightfilter

flightfilter is a command for a travel site that gets flight offers from suppliers who write local times carelessly. It checks each offer, one way or return, against a table of airport clocks. It removes the impossible ones, merges those for the same flights, and drops those that another beats on price, duration and stops. It prints what's left, and a reason for each removal.

## Running it
Build it with `stet build`, which needs Go 1.23 or later and a C compiler. That writes the program tmp/main, and the folder main.foreign, which has to stay beside it.

Give it a table of airports, and a list of offers in a file or on standard input. This checks five offers from New York to London:

```sh
tmp/main --airports examples/airports.json <<'END'
[
  {"supplier": "Acme", "price": 520, "currency": "USD", "flights": [
    {"number": "BA112", "from": "JFK", "departs": "2027-03-10 18:30", "to": "LHR", "arrives": "2027-03-11 06:30"}]},
  {"supplier": "Skyway", "price": 498.50, "currency": "USD", "flights": [
    {"number": "ba 0112", "from": "JFK", "departs": "10 Mar 2027 6:30 PM EST", "to": "LHR", "arrives": "6:30 AM"}]},
  {"supplier": "Acme", "price": 365, "currency": "USD", "flights": [
    {"number": "EI104", "from": "JFK", "departs": "2027-03-10 11:00", "to": "DUB", "arrives": "2027-03-10 22:00"},
    {"number": "EI152", "from": "DUB", "departs": "2027-03-11 06:30", "to": "LHR", "arrives": "2027-03-11 07:55"}]},
  {"supplier": "Acme", "price": 540, "currency": "USD", "flights": [
    {"number": "UA14", "from": "EWR", "departs": "2027-03-10 19:00", "to": "LHR", "arrives": "2027-03-11 07:15"}]},
  {"supplier": "Cheapo", "price": 310, "currency": "USD", "flights": [
    {"number": "VS4", "from": "JFK", "departs": "2027-03-10 22:00 XYZ", "to": "LHR", "arrives": "2027-03-11 10:00"}]}
]
END
```

It prints:

```text
NYC to LON on 2027-03-10, in USD
  365.00 USD, 15h55m, 1 stop  JFK 11:00 -> LHR 07:55+1  #3 Acme
    6h00m EI104 JFK 11:00 -> DUB 22:00
    8h30m overnight wait at DUB
    1h25m EI152 DUB 06:30+1 -> LHR 07:55+1

  498.50 USD, 7h00m, nonstop  JFK 18:30 -> LHR 06:30+1  #2 Skyway
    7h00m BA112 JFK 18:30 -> LHR 06:30+1
    also 520.00 from #1 Acme

Removed
  #1 Acme: #2 has the same flights for 498.50 instead of 520.00 USD
  #4 Acme: #2 (498.50 USD, 7h00m, nonstop) beats it (540.00 USD, 7h15m, nonstop)
  #5 Cheapo: "2027-03-10 22:00 XYZ" doesn't match the zone at JFK, which is then -05:00 EST

5 offers: 2 kept, 1 invalid, 1 merged, 1 beaten
```

`#3` is the offer's place in the list. `+1` counts local days from the day that its own direction leaves, and can be `-1` across the date line. A wait is overnight if four of its hours, by the local clock, lie between 22:00 and 06:00 of one night.

For a longer example, with return trips, run `tmp/main --airports examples/airports.json examples/offers.json`. It prints [examples/report.txt](examples/report.txt).

With `--json`, it prints the same report as one object, with `results` and `removed`. There a result's fields describe the outbound, and a return result ends with `return`, which has `date`, `from`, `to`, `stay_minutes`, `minutes`, `stops`, `flights` and `layovers`.

It exits with 0 however many offers it removes, with 2 if the command line, the table or the list of offers can't be read, and with 3 if output was lost.

## Which offers are kept
An offer is removed in one of three ways.

It's *invalid* if it's malformed, if an airport or a time is unknown or in doubt, or if it can't be flown, as when a connection is shorter than the airport's minimum or a flight is too quick to be true. The outbound and any return are its *directions*. Each is checked by itself, and has its own duration, stops and waits.

It's *merged* if it has the same flights and the same currency as a cheaper offer, or as an earlier one at the same price. Currencies aren't converted, so the same flights in two currencies are two results.

It's *beaten* if another trip in its market is no worse on every count, and better on one. A trip's *counts* are its price and each direction's duration and stops, so totals don't decide it, and different trips that tie are both kept. Trips share a *market* if they're in the same currency, and each direction joins the same two cities and leaves on the same local date. A one-way offer never merges or competes with a return. A trip with a direction that ends in the city where it began is checked and merged, but never beaten.

## The offers
The offers are a JSON list. Each has a `price`, a `currency`, its `flights` in order, and optionally a `return`, a `supplier` and an `id`. Each flight has a `number`, the airports `from` and `to`, and the local times `departs` and `arrives`. Other fields are ignored.

### Times
A time has these parts, in any case, and Go's `time.Parse` reads the date, the clock and the offset:

| Part | As in |
|-|-|
| A weekday, optionally | `Wed,` |
| A date | `2027-03-10`, `2027/03/10`, `10 Mar 2027`, `10-Mar-2027`, `10MAR2027`, `March 10, 2027` |
| A clock, after a space or a `T` | `19:05`, `19:05:00`, `7:05 PM` |
| A zone, optionally | `Z`, `-05:00`, `+0530`, `GMT+3`, `EST`, `-0500 (EST)`, `+0400 (+04)` |

The offset always comes from the table. Whatever a supplier writes about the zone has to agree with it, so `IST` is right in both Delhi and a Dublin summer, and `XYZ` is right nowhere. A time with a date is in doubt, and removes its offer, if it's outside the table's dates, if the clocks skip it, or if they repeat it and no zone says which is meant.

`arrives` may be a clock alone, with nothing before or after it, as in `"departs": "2027-03-10 18:30", "arrives": "06:30"`. It means the first time, strictly after the flight leaves, that the arrival airport's clock shows it. That can be on the date of leaving, a day or two later, or the day before. If the flight then comes out too quick, no later day is tried. It's in doubt, and removes its offer, if the clocks skip that time on the way, if they go back and show it twice after the flight leaves, or if the table doesn't cover that airport from leaving to landing. `departs` always needs its date.

An offset that's only a sign and one digit needs `GMT` or `UTC` directly before it, since `12:00+1` could mean the next day. Without that, the time is in no known layout. `+01` and `+1:00` are read.

Some zones' abbreviations are numbers, so an offset may be followed by a space, a sign and two or four digits, in round brackets or not. If they give the same offset, the time is read as if they weren't there, whatever abbreviation the table has. Otherwise it's in no known layout.

### Returns
`return` is a list of flights like `flights`, which is then the outbound, and the price covers both. An offer is one way if its `return` is missing, `null` or `[]`. The return may leave from any airport and end at any.

The *stay* is the real minutes from the outbound's landing to the return's leaving. It needs the largest of both airports' minimum connections, the transfer from the first to the second if the table has one, and the least time between them if both have positions. Exactly that passes.

### Flight numbers and prices
A flight's number is printed in capitals, without spaces, hyphens or leading zeros. A letter of any alphabet counts, so `су 0123` is `СУ123`, which is another flight than `SU123`.

A price that's written as one to three digits, a point and exactly three more, in quotes or not, removes its offer, since `1.234` could mean 1,234. The exceptions are BHD, JOD, KWD, LYD, OMR and TND, in any case, whose fares have three decimal places.

### Damaged offers
A bad byte or value in an offer, a name without its double quotes, or an error message in an offer's place costs at most that offer. But a quote, bracket or comma that's missing or out of place can leave it unclear where the offer ends, and then the list can't be read.

## The airport table
The table is a JSON object with an entry for each airport's code, as in [examples/airports.json](examples/airports.json), whose minimums are only samples.

| Field | Meaning |
|-|-|
| `clock` | Its periods, which mustn't overlap. Each has an `offset` such as `-05:00`, and optionally an `abbreviation` and the instants `from` and `until` (RFC 3339). A period includes `from` but not `until`. |
| `min_connection` | The fewest minutes in which to change flights there. |
| `transfers`, optionally | The fewest minutes from landing here to leaving from each other airport. A change of airport within one direction needs an entry, and both airports' own minimums still apply. |
| `city`, optionally | A code that it shares with airports whose trips should compete with its own. |
| `position`, optionally | Where it is, in degrees, as in `{"latitude": 40.64, "longitude": -73.78}`. Both numbers are needed. Latitude is from -90 to 90 and longitude from -180 to 180, ends included. |

A flight's *least time* is one minute for each 20 km of the great circle between its airports, on a sphere of radius 6,371 km, rounded up to a whole minute. Each flight is judged alone, by its real minutes, and exactly the least time passes. Less makes the offer invalid, so it beats nothing and merges with nothing. Its reason reads `VS4 takes 0h01m from JFK to LHR, and needs at least 4h38m`. If either airport has no position, the flight has no least time.

## What's proved
The proofs start once the offers and the table have been decoded and Go has read the times, so they take each airport's clock as it was read. They end before the report is laid out as text or JSON, and don't rule out a crash. For a removal, they cover its kind and the offer that it lost to, which are `kind` and `in_favor_of` in the JSON. The sentence that gives its reason is only tested, along with the offer numbers, prices and times in it. Most claims are on `Report.of`, in [src/report.stet](src/report.stet).

These hold of times:
- A time with a date is accepted exactly when one period of its own airport's clock fits both the time and any zone written with it. It gets that period's offset.
- An arrival that's only a clock is read as the first time after its flight leaves that its airport's clock shows it. So in every result, that flight lands after it leaves, with the clock showing the supplier's time.
- Such an arrival is refused exactly when it's in doubt, as described under "Times", or falls outside the years 0 to 9999. A departure without a date is always refused.
- No two periods of an airport's clock overlap in a table that's accepted.

These hold of invalid offers:
- An offer is called invalid exactly when it's malformed, an airport or a time is unknown or in doubt, or it can't be flown. The other offers have no say in that.
- It can be flown if each direction has flights, each flight lands at another airport after it leaves and takes at least its least time, and each connection and any stay is long enough.
- An offer is found too quick only if one of its own flights is, in the direction that's blamed.

These hold of the results:
- Each offer that's read from the file appears exactly once, as a result or as a removal.
- A result has its own offer's supplier, id, price, flights, airports, dates, clocks and offsets, and a return exactly when its offer has one. Each day marker counts the local days since its own direction left.
- Flight, layover and stay minutes are the real minutes between those times. In each direction, flights and layovers add up exactly to its duration.
- No result has a flight that's quicker than its least time. Working out a least time from two positions is only tested.
- No result has a connection, in either direction, that's shorter than either airport's minimum, or than the transfer between them.
- No result's stay is shorter than either airport's minimum, any transfer from the first to the second, or the least time between them.
- A wait is marked overnight exactly when four of its hours, by the local clock, lie between 22:00 and 06:00 of one night. It's marked as a change of airport exactly when the two airports differ.

These hold of merging and beating:
- A valid offer is dropped only because a result beats it, or because it's merged into an offer for the same flights that costs no more. `in_favor_of` is that other offer. An offer that others were merged into can itself be beaten.
- For every valid offer, some result in its market is no worse on every count.
- No result beats another.
- Of the valid offers in one currency with the same outbound flights and the same return flights, at most one is a result, and none of the others is cheaper. Telling that two spellings are one flight number is only tested.

## What's checked at run time
Go gives one answer for each time, with a year from 0 to 9999 and an offset of less than a day. If it didn't, the run would stop. So it would if a distance didn't come out as a finite number.

## What's only tested
- The Go code that reads times is tried on every two-digit hour and minute of a clock, with a date and alone, and of an offset, and on three years of dates in each layout. Tests also show that it refuses a day marker, and a number after an offset that doesn't repeat it.
- Cutting the list into offers is only tested. So is decoding each one's label, price, flights and return or finding it malformed, and decoding the table, its periods and its positions.
- Finding that a price's point could mark thousands is only tested. That makes its offer malformed, and it's proved that such an offer is never a result, and beats and merges with nothing.
- The least time between two positions is worked out in floating point, and the proofs take it on trust. It's compared with another formula all over the globe, and tried at the poles, across the date line, at opposite places and a meter on each side of every whole minute.
- The proofs also take the spellings of flight numbers and airport codes on trust, so they don't show that a printed number is the supplier's, or that two ways of writing it are merged. Every letter in Unicode is tried in an airline's code.
- Which reason an invalid offer gets, beyond what's said above, is only tested, and so is the wording of every reason.
- So are the order of the results and the removals, which of two equally cheap offers is kept, which of several winners is named, and that a result lists each offer merged into it.
- Both layouts and the exit codes are only tested. The results, as text and as JSON, are compared with a slow model on generated offers. Only the marker's text, such as `+1`, is proved to read back as its number.
- Speed is only measured. A file of 100,000 offers, or of 300 outbounds paired with 300 returns, takes a second or two. The slowest tried, 100,000 return trips in one market that are each quicker out and slower back than the last, takes about five.

To check all of this, run `stet prove --thorough` and then `stet test --thorough --scripts`.

## Limits
- A price of `498.500` USD is refused, as its point could mark thousands. `498.5` and `498.50` are read.
- A price may have an exponent only without quotes, so `5E+2` is read and `"5E+2"` isn't.
- A flight of more than a day needs its arrival's date. With only a clock, a flight of 25 hours is read as one of an hour.
- A wrong time that leaves the flight slow enough, or far too slow, still passes.
- A one-letter code, as in `G 1007`, isn't understood. That one is printed as `G17`.
- Only 0 to 9 are digits in a flight's number. One with no airline's code keeps its leading zeros if it ends in several letters, as `007AB` does.
- A table that begins or ends as the clocks go back hides the repeated hour, so a clock should begin at least a day before the first flight, and end at least a day after the last.
- Offers should be UTF-8, since a name in Shift JIS can cost its offer or the run.
- A stray `[` in one offer's place and a stray `]` in a later one's make a list of the offers between them, which is removed as one.
- A misspelled `return` is ignored like any other field, so the offer is listed as one way, at the price of both directions.

NOTES.md has the rules that must always hold, and the finer ones that this page leaves out.
