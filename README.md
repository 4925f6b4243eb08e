# flightfilter

Checks suppliers' flight offers, one way or return, against a table of airport clocks. It removes the impossible ones, merges those for the same flights, and drops those that another beats on price, duration and stops. It prints what's left, and a reason for each removal.

Build it with `stet build`, which needs Go 1.23 or later and a C compiler. Keep the folder main.foreign beside the program. Then:

    tmp/main --airports examples/airports.json examples/offers.json
    tmp/main --airports examples/airports.json --json < examples/offers.json

The first prints [examples/report.txt](examples/report.txt), which includes:

    NYC to LON on 2027-03-10, back LON to NYC on 2027-03-17, in USD
      820.00 USD; out 7h00m, nonstop; back 8h00m, nonstop  #10 Acme R1
        out JFK 18:30 -> LHR 06:30+1
          7h00m BA112 JFK 18:30 -> LHR 06:30+1
        stay 6d 4h30m
        back LHR 11:00 -> JFK 15:00
          8h00m BA117 LHR 11:00 -> JFK 15:00
        also 850.00 from #11 Skyway S1

    NYC to LON on 2027-03-13, in USD
      365.00 USD, 15h55m, 1 stop  JFK 11:00 -> LHR 07:55+1  #3 Acme A2
        6h00m EI104 JFK 11:00 -> DUB 22:00
        8h30m overnight wait at DUB
        1h25m EI152 DUB 06:30+1 -> LHR 07:55+1

    Removed
      #4 Acme A3: #2 (498.50 USD, 7h00m, nonstop) beats it (540.00 USD, 7h15m, nonstop)
      #5 Skyway S8: the connection at DUB has 0h30m, and needs 0h45m
      #6 Cheapo C1: "2027-03-13 22:00 XYZ" doesn't match the zone at JFK, which is then -05:00 EST
      #14 Cheapo C3: the stay has 2h30m, and needs 3h00m

`#3` is the offer's place in the file. `+1` counts local days from the day that its own direction leaves, and can be `-1` across the date line. `--json` prints the same as one object, with `results` and `removed`. There a result's fields describe the outbound, and a return result ends with `return`, which has `date`, `from`, `to`, `stay_minutes`, `minutes`, `stops`, `flights` and `layovers`.

It exits with 0 however many offers it removes, with 2 if the command line, the table or the list of offers can't be read, and with 3 if output was lost. A bad byte or value in an offer, a name without its double quotes, or an error message in an offer's place costs at most that offer. But a quote, bracket or comma that's missing or out of place can leave it unclear where the offer ends, and then the list can't be read.

## The offers
A JSON list, as in [examples/offers.json](examples/offers.json). Each offer has a `price`, a `currency`, its `flights` in order, and optionally a `return`, a `supplier` and an `id`. Each flight has a `number`, the airports `from` and `to`, and the local times `departs` and `arrives`. Other fields are ignored.

A price that's written as one to three digits, a point and exactly three more, in quotes or not, removes its offer, since `1.234` could mean 1,234. The exceptions are BHD, JOD, KWD, LYD, OMR and TND, in any case, whose fares have three decimal places.

A flight's number is printed in capitals, without spaces, hyphens or leading zeros. A letter of any alphabet counts, so `су 0123` is `СУ123`, which is another flight than `SU123`.

`return` is a list of flights like `flights`, which is then the outbound, and the price covers both. Missing, `null` or `[]` means one way. Each direction is checked by itself, and has its own duration, stops and waits. The return may leave from any airport and end at any.

The *stay* is the real minutes from the outbound's landing to the return's leaving. It needs the largest of both airports' minimum connections, the transfer from the first to the second if the table has one, and the least time between them if both have positions. Exactly that passes.

A time has these parts, in any case, and Go's `time.Parse` reads the date, the clock and the offset:

| Part | As in |
|-|-|
| A weekday, optionally | `Wed,` |
| A date | `2027-03-10`, `2027/03/10`, `10 Mar 2027`, `10-Mar-2027`, `10MAR2027`, `March 10, 2027` |
| A clock, after a space or a `T` | `19:05`, `19:05:00`, `7:05 PM` |
| A zone, optionally | `Z`, `-05:00`, `+0530`, `GMT+3`, `EST`, `-0500 (EST)`, `+0400 (+04)` |

The offset always comes from the table. Whatever a supplier writes about the zone has to agree with it, so `IST` is right in both Delhi and a Dublin summer, and `XYZ` is right nowhere.

An offset that's only a sign and one digit needs `GMT` or `UTC` directly before it, since `12:00+1` could mean the next day. Without that, the time is in no known layout. `+01` and `+1:00` are read.

Some zones' abbreviations are numbers, so an offset may be followed by a space, a sign and two or four digits, in round brackets or not. If they give the same offset, the time is read as if they weren't there, whatever abbreviation the table has. Otherwise it's in no known layout.

`arrives` may be a clock alone, with nothing before or after it, as in `"departs": "2027-03-10 18:30", "arrives": "06:30"`. It means the first time, strictly after the flight leaves, that the arrival airport's clock shows it. That can be on the date of leaving, a day or two later, or the day before. If the flight then comes out too quick, no later day is tried. It's in doubt, and removes its offer, if the clocks skip that time on the way, if they go back and show it twice after the flight leaves, or if the table doesn't cover that airport from leaving to landing. `departs` always needs its date.

## The airport table
A JSON object with an entry for each airport's code, as in [examples/airports.json](examples/airports.json), whose minimums are only samples.

| Field | Meaning |
|-|-|
| `clock` | Its periods, which mustn't overlap. Each has an `offset` such as `-05:00`, and optionally an `abbreviation` and the instants `from` and `until` (RFC 3339). A period includes `from` but not `until`. |
| `min_connection` | The fewest minutes in which to change flights there. |
| `transfers`, optionally | The fewest minutes from landing here to leaving from each other airport. A change of airport within one direction needs an entry, and both airports' own minimums still apply. |
| `city`, optionally | A code that it shares with airports whose trips should compete with its own. |
| `position`, optionally | Where it is, in degrees, as in `{"latitude": 40.64, "longitude": -73.78}`. Both numbers are needed. Latitude is from -90 to 90 and longitude from -180 to 180, ends included. |

A flight's *least time* is one minute for each 20 km of the great circle between its airports, on a sphere of radius 6,371 km, rounded up to a whole minute. Each flight is judged alone, by its real minutes, and exactly the least time passes. Less makes the offer invalid, so it beats nothing and merges with nothing. Its reason reads `VS4 takes 0h01m from JFK to LHR, and needs at least 4h38m`. If either airport has no position, the flight has no least time.

## Limits
- `498.500` USD is refused too, as its point could mark thousands. `498.5` and `498.50` are read.
- A price may have an exponent only without quotes, so `5E+2` is read and `"5E+2"` isn't.
- A flight of more than a day needs its arrival's date. With only a clock, a flight of 25 hours is read as one of an hour.
- A wrong time that leaves the flight slow enough, or far too slow, still passes.
- A one-letter code, as in `G 1007`, isn't understood. That one is printed as `G17`.
- Only 0 to 9 are digits in a flight's number. One with no airline's code keeps its leading zeros if it ends in several letters, as `007AB` does.
- A table that begins or ends as the clocks go back hides the repeated hour, so a clock should begin at least a day before the first flight, and end at least a day after the last.
- Offers should be UTF-8, since a name in Shift JIS can cost its offer or the run.
- A stray `[` in one offer's place and a stray `]` in a later one's make a list of the offers between them, which is removed as one.
- A misspelled `return` is ignored like any other field, so the offer is listed as one way, at the price of both directions.

## What's proved
The proofs start once the offers and the table have been decoded and Go has read the times, so they take each airport's clock as it was read. They end before the report is laid out as text or JSON, and don't rule out a crash. For a removal, they cover its kind and the offer that it lost to, which are `kind` and `in_favor_of` in the JSON. The sentence that gives its reason is only tested, along with the offer numbers, prices and times in it. Most claims are on `Report.of`, in [src/report.stet](src/report.stet).

Times:
- A time with a date is accepted exactly when one period of its own airport's clock fits both the time and any zone written with it. It gets that period's offset.
- An arrival that's only a clock is read as the first time after its flight leaves that its airport's clock shows it. So in every result, that flight lands after it leaves, with the clock showing the supplier's time.
- Such an arrival is refused exactly when it's in doubt, as described under "The offers", or falls outside the years 0 to 9999. A departure without a date is always refused.
- No two periods of an airport's clock overlap in a table that's accepted.

Invalid offers:
- An offer is called invalid exactly when it's malformed, an airport or a time is unknown or in doubt, or it can't be flown. The other offers have no say in that.
- It can be flown if each direction has flights, each flight lands at another airport after it leaves and takes at least its least time, and each connection and any stay is long enough.
- An offer is found too quick only if one of its own flights is, in the direction that's blamed.

Results:
- Each offer that's read from the file appears exactly once, as a result or as a removal.
- A result has its own offer's supplier, id, price, flights, airports, dates, clocks and offsets, and a return exactly when its offer has one. Each day marker counts the local days since its own direction left.
- Flight, layover and stay minutes are the real minutes between those times. In each direction, flights and layovers add up exactly to its duration.
- No result has a flight that's quicker than its least time. Working out a least time from two positions is only tested.
- No result has a connection, in either direction, that's shorter than either airport's minimum, or than the transfer between them.
- No result's stay is shorter than either airport's minimum, any transfer from the first to the second, or the least time between them.
- A wait is marked overnight exactly when four of its hours, by the local clock, lie between 22:00 and 06:00 of one night. It's marked as a change of airport exactly when the two airports differ.

Trips compete only in their own *market*: they're in the same currency, and each direction joins the same two cities and leaves on the same local date. One way never competes with a return. A trip's *counts* are its price and each direction's duration and stops. One trip *beats* another in its market if it's no worse on every count, and better on one. A trip with a direction that ends in the city where it began is never beaten.
- A valid offer is dropped only because a result beats it, or because it's merged into an offer for the same flights that costs no more. `in_favor_of` is that other offer. An offer that others were merged into can itself be beaten.
- For every valid offer, some result in its market is no worse on every count.
- No result beats another.
- Of the valid offers in one currency with the same outbound flights and the same return flights, at most one is a result, and none of the others is cheaper. Telling that two spellings are one flight number is only tested.

## What's checked at run time
Go gives one answer for each time, with a year from 0 to 9999 and an offset of less than a day. If it didn't, the run would stop. So it would if a distance didn't come out as a finite number.

## What's only tested
- The Go code that reads times. It's tried on every two-digit hour and minute of a clock, with a date and alone, and of an offset, and on three years of dates in each layout. So is refusing a day marker, and a number after an offset that doesn't repeat it.
- That a file in which every time has its date gets the same report as it did before a clock alone was read.
- Cutting the list into offers, decoding each one's label, price, flights and return or finding it malformed, and decoding the table, its periods and its positions.
- Finding that a price's point could mark thousands. That makes its offer malformed, and it's proved that such an offer is never a result, and beats and merges with nothing.
- The least time between two positions, which is worked out in floating point, and which the proofs take on trust. It's compared with another formula all over the globe, and tried at the poles, across the date line, at opposite places and a meter on each side of every whole minute.
- Giving flight numbers and airport codes one spelling. The proofs take those spellings on trust, so they don't show that a printed number is the supplier's, or that two ways of writing it are merged. Every letter in Unicode is tried in an airline's code.
- Which reason an invalid offer gets, beyond what's said above, and the wording of every reason.
- The order of the results and the removals, which of two equally cheap offers is kept, which of several winners is named, and that a result lists each offer merged into it.
- Both layouts, and the exit codes. The results' text is compared with a slow model on generated offers. Only the marker's text, such as `+1`, is proved to read back as its number.
- Speed. A file of 100,000 offers, or of 300 outbounds paired with 300 returns, takes a second or two. The slowest tried, 100,000 return trips in one market that are each quicker out and slower back than the last, takes about five.

NOTES.md has the owner's decisions and the choices made where the spec is silent.
