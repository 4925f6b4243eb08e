import ./helpers { flight, sample_airports }
import ./trips { ShortStay }

pub const good = `{"supplier": "Acme", "id": 7, "price": 412.5, "currency": "usd", "flights": [`
  + `{"number": "ba 0112", "from": "jfk", "departs": "10 Mar 2027 6:30 PM EST", "seat": "1A",`
  + ` "to": "LHR", "arrives": "2027-03-11T06:30:00Z"}]}`

pub const home = `[{"number": "ba 0117", "from": "lhr", "departs": "17 Mar 2027 11:00 AM GMT",`
  + ` "to": "JFK", "arrives": "2027-03-17 15:00"}]`

pub fn with_return(value: Str) -> Text { good.replace(`"price"`, "\"return\": {value}, \"price\"") }

pub fn checked(offers: [Text]) -> Batch { check_all(sample_airports(), Inbox.read(offers)) }

pub fn problem_after(before: Str, after: Str) -> Problem {
  batch = checked([good, good.replace(before, after), good])
  if batch.valid.map(offer => offer.label.number) != [1, 3] { panic("a good offer was lost") }
  batch.rejected[0].problem
}

test "a careless offer is read" {
  [offer] = checked([good]).valid else panic("it's valid")
  expect offer.label == Label { number: 1, supplier: "Acme", id: "7" }
  expect (offer.price, offer.currency) == (412.5, "USD")
  expect offer.out.flights == [flight("JFK 03-10 18:30", "LHR 03-11 06:30", "BA112")]
}

test "an offer that the table doesn't confirm is rejected alone" {
  expect problem_after("jfk", "xyz") == :unknown_airport("xyz")
  expect problem_after("10 Mar", "32 Mar")
    == :unreadable_time("32 Mar 2027 6:30 PM EST", :unknown_layout)
  expect problem_after("EST", each("EDT", "XYZ", "UTC", "+00:00"))
    is :doubtful_time(_, "JFK", :wrong_zone(_))
  expect problem_after("03-11T06", "03-10T06") == :impossible(:lands_too_soon("BA112"))
}

test "a no-break space or a non-breaking hyphen is read as a plain one is" {
  (before, after) =
    each(("ba 0112", "ba\u{a0}0112"), ("ba 0112", "BA\u{2011}112"), ("jfk", "JFK\u{a0}"))
  expect checked([good.replace(before, after)]).valid == checked([good]).valid
}

test "a time that several offers share is read on each airport's own clock" {
  from_delhi = good.replace("jfk", "DEL").replace(" EST", "")
  batch = checked([good.replace(" EST", ""), from_delhi, good.replace("jfk", "DEL")])
  expect batch.valid.map(offer => offer.out.departure().time.offset) == [-300, 330]
  expect batch.rejected.map(rejection => rejection.label.number) == [3]
}

test "a return is read as the outbound is" {
  [offer] = checked([with_return(home)]).valid else panic("it's valid")
  expect offer.out == checked([good]).valid[0].out
  expect offer.back?.flights == [flight("LHR 03-17 11:00", "JFK 03-17 15:00", "BA117")]
}

test "the outbound's fault comes first, then the return's, and then the stay's" {
  short_stay = with_return(home.replace("17 Mar 2027 11:00", "11 Mar 2027 7:44"))
  expect problem_after(good, short_stay) == :short_stay(ShortStay { minutes: 74, needed: 75 })

  quick_return = short_stay.replace("03-17 15:00", "03-11 02:45")
  expect problem_after(good, quick_return)
    == :on_return(:impossible(:too_quick("BA117", "LHR", "JFK", 1, 278)))

  quick_outbound = quick_return.replace("03-11T06:30", "03-10T23:31").replace("lhr", "xyz")
  expect problem_after(good, quick_outbound)
    == :impossible(:too_quick("BA112", "JFK", "LHR", 1, 278))
}

test "a return doesn't make up for an empty outbound" {
  expect problem_after(good, with_return(home).replace(`"flights"`, `"flights": [], "legs"`))
    == :impossible(:no_flights)
}

test "an arrival that's only a clock is the same as one in full, in either direction" {
  in_full = with_return(home)
  bare = in_full.replace("2027-03-11T06:30:00Z", "6:30 am").replace("2027-03-17 15:00", "15:00")
  expect checked([bare]).valid == [checked([in_full]).valid[0]]
}

test "a departure without a date is in no known layout, with seconds or without" {
  departs = each("19:05", "18:30:15")
  expect problem_after("10 Mar 2027 6:30 PM EST", departs)
    == :unreadable_time(departs, :unknown_layout)
}

expect problem_after("2027-03-11T06:30:00Z", "06:30:15")
  == :unreadable_time("06:30:15", :has_seconds)

test "a clock that several arrivals share is dated from each one's own departure" {
  bare = good.replace("2027-03-11T06:30:00Z", "06:30")
  batch = checked([bare, bare.replace("10 Mar", "12 Mar")])
  expect batch.valid.map(offer => "{offer.out.arrival().time.date()}")
    == ["2027-03-11", "2027-03-13"]
}
