import ./helpers { flight, sample_airports }

const good = `{"supplier": "Acme", "id": 7, "price": 412.5, "currency": "usd", "flights": [`
  + `{"number": "ba 0112", "from": "jfk", "departs": "10 Mar 2027 6:30 PM EST", "seat": "1A",`
  + ` "to": "LHR", "arrives": "2027-03-11T06:30:00Z"}]}`

fn checked(offers: [Text]) -> Batch { check_all(sample_airports(), Inbox.read(offers)) }

test "a careless offer is read" {
  [offer] = checked([good]).valid else panic("it's valid")
  expect offer.label == Label { number: 1, supplier: "Acme", id: "7" }
  expect (offer.price, offer.currency) == (412.5, "USD")
  expect offer.out.flights == [flight("JFK 03-10 18:30", "LHR 03-11 06:30", "BA112")]
}

test "a price may be in quotes" {
  expect checked([good.replace("412.5", `"412.50"`)]).valid.map(offer => offer.price) == [412.5]
}

fn priced(price: Str, currency: Str) -> Text {
  good.replace("412.5", price).replace("usd", currency)
}

type Fare = Int where 1 <= it <= 999_999_999
type Magnitude = Int where 0 <= it <= 6

test "a fare is never read as another amount, however its supplier groups its digits" (
  drawn: Fare,
  magnitude: Magnitude,
) {
  fare = drawn * 10.pow(magnitude)
  var offers = List<Text>()
  for (group, point) in [("", "."), ("", ","), (",", "."), (".", ","), (" ", ","), ("'", ".")] {
    whole = fare.with_commas().replace(",", group)
    for written in [whole, "{whole}{point}00"] {
      offers.extend([priced(written, "EUR"), priced("\"{written}\"", "EUR")])
    }
  }

  read = checked(offers).valid.map(offer => offer.price.units)
  expect read.size >= 4 and read.all(units => units == fare * 1000)
}

const point_in_doubt = Problem.malformed("price: its point could mark thousands")

test "a price's point is in doubt only after one to three digits and before exactly three" {
  (whole, places, quote) = (each(1..=5), each(1..=5), each("", `"`))
  written = "{"98765"[..whole]}.{"50000"[..places]}"
  batch = checked([priced("{quote}{written}{quote}", "usd")])
  if whole <= 3 and places == 3 {
    expect batch.rejected.map(rejection => rejection.problem) == [point_in_doubt]
  } else {
    expect batch.valid.map(offer => some(offer.price)) == [Amount.read("{"98765"[..whole]}.5")]
  }
}

test "a price's point is in doubt whatever its digits are, and however they're escaped" {
  price = each("0.500", "0.000", `"001.234"`, `"1\u002e234"`)
  expect problem_after("412.5", price) == point_in_doubt
}

test "an exponent leaves no doubt about the point, but is read only without quotes" {
  (written, price) = each(("1.234e3", 1234), ("1.2e2", 120), ("5E+2", 500))
  expect checked([priced(written, "usd")]).valid.map(offer => offer.price.units) == [price * 1000]
  expect problem_after("412.5", "\"{written}\"") == :malformed("price: isn't valid")
}

test "only six currencies have three decimal places, in any case" {
  (capitals, small) = ("ABCDEFGHIJKLMNOPQRSTUVWXYZ", "abcdefghijklmnopqrstuvwxyz")
  (first, rest) = each((capitals, capitals), (small, small), (capitals, small))
  offers = List.filled_by(26 * 26 * 26, at => {
    priced("145.255", [first[at / 676], rest[at / 26 % 26], rest[at % 26]].utf8_lossy())
  })

  expect checked(offers).valid.map(offer => "{offer.currency} {offer.price}")
    == ["BHD", "JOD", "KWD", "LYD", "OMR", "TND"].map(currency => "{currency} 145.255")
}

test "a repeat in a field that's ignored doesn't cost the offer" {
  (before, after) = each(
    (`"price"`, `"meta": {"a": 1, "a": 1}, "price"`),
    (`"price"`, `"note": "", "note": "", "price"`),
    (`"seat"`, `"seat": "1B", "seat"`),
    (`"id"`, `"id": 7, "id"`),
  )
  expect checked([good.replace(before, after)]).valid == checked([good]).valid
}

test "a field that's ignored may nest deeply" {
  nested = "\"meta\": {"[".repeat(200)}{"]".repeat(200)}, \"price\""
  expect checked([good.replace(`"price"`, nested)]).valid == checked([good]).valid
}

fn problem_after(before: Str, after: Str) -> Problem {
  batch = checked([good, good.replace(before, after), good])
  if batch.valid.map(offer => offer.label.number) != [1, 3] { panic("a good offer was lost") }
  batch.rejected[0].problem
}

test "a malformed offer is rejected alone" {
  (before, after) = each(
    ("412.5", "0"),
    ("412.5", "-1"),
    ("412.5", "1e40"),
    ("412.5", "412.5001"),
    ("412.5", `1, "price": 2`),
    (`"to"`, `"to": "LGW", "to"`),
    ("usd", "dollars"),
    ("412.5", "NaN"),
    ("Acme", "Ac\tme"),
    ("ba 0112", " "),
    ("ba 0112", " - "),
    ("ba 0112", "ba 01\u{fffd}2"),
    (`"to"`, `"too"`),
    (good, "null"),
    (good, "[]"),
  )
  expect problem_after(before, after) is :malformed(_)
}

test "an offer that the table doesn't confirm is rejected alone" {
  expect problem_after("jfk", "xyz") == :unknown_airport("xyz")
  expect problem_after("10 Mar", "32 Mar")
    == :unreadable_time("32 Mar 2027 6:30 PM EST", :unknown_layout)
  expect problem_after("EST", each("EDT", "XYZ", "UTC", "+00:00"))
    is :doubtful_time(_, "JFK", :wrong_zone(_))
  expect problem_after("03-11T06", "03-10T06") == :impossible(:lands_too_soon("BA112"))
}

test "a no-break space or a non-breaking hyphen is read as a plain one is" {
  (before, after) =
    each(("ba 0112", "ba\u{a0}0112"), ("ba 0112", "BA\u{2011}112"), ("jfk", "JFK\u{a0}"))
  expect checked([good.replace(before, after)]).valid == checked([good]).valid
}

test "an id that's a number is kept as it's written" {
  id = each("12345678901234567890", "-9223372036854775809", "1.0", "1.5", "12.10", "1e3")
  expect checked([good.replace(": 7,", ": {id},")]).valid.map(offer => offer.label.id) == [id]
}

test "a name that isn't text or a number doesn't cost the offer" {
  [offer] =
    checked([good.replace(`"Acme"`, each("null", "true", "[]"))]).valid else panic("it's valid")
  expect offer.label == Label { number: 1, supplier: none, id: "7" }
}

test "a time that several offers share is read on each airport's own clock" {
  from_delhi = good.replace("jfk", "DEL").replace(" EST", "")
  batch = checked([good.replace(" EST", ""), from_delhi, good.replace("jfk", "DEL")])
  expect batch.valid.map(offer => offer.out.departure().time.offset) == [-300, 330]
  expect batch.rejected.map(rejection => rejection.label.number) == [3]
}

const home = `[{"number": "ba 0117", "from": "lhr", "departs": "17 Mar 2027 11:00 AM GMT",`
  + ` "to": "JFK", "arrives": "2027-03-17 15:00"}]`

fn with_return(value: Str) -> Text { good.replace(`"price"`, "\"return\": {value}, \"price\"") }

test "a return is read as the outbound is" {
  [offer] = checked([with_return(home)]).valid else panic("it's valid")
  expect offer.out == checked([good]).valid[0].out
  expect offer.back?.flights == [flight("LHR 03-17 11:00", "JFK 03-17 15:00", "BA117")]
}

test "a return that's missing, null or empty means one way" {
  text = each(with_return("null"), with_return("[]"), good.replace(`"id"`, `"back": 1, "id"`))
  expect checked([text]).valid == checked([good]).valid
  expect checked([text]).valid[0].back is none
}

test "any other return that isn't a list of flights is malformed, even after a bad outbound" {
  value = each(
    "false",
    "0",
    `""`,
    `"[]"`,
    `{}`,
    "[null]",
    "[[]]",
    `[{}]`,
    home[1..home.size - 1],
    home.replace("ba 0117", " "),
    "null, \"return\": {home}",
    "{home}, \"return\": []",
  )
  expect problem_after(good, with_return(value).replace("jfk", each("jfk", "xyz")))
      is :malformed(message)
    and message.starts_with("return")
}

test "the outbound's fault comes first, then the return's, and then the stay's" {
  short_stay = with_return(home.replace("17 Mar 2027 11:00", "11 Mar 2027 7:44"))
  expect problem_after(good, short_stay) == :short_stay(ShortStay { minutes: 74, needed: 75 })

  quick_return = short_stay.replace("03-17 15:00", "03-11 02:45")
  expect problem_after(good, quick_return)
    == :on_return(:impossible(:too_quick("BA117", "LHR", "JFK", 1, 278)))

  quick_outbound = quick_return.replace("03-11T06:30", "03-10T23:31").replace("lhr", "xyz")
  expect problem_after(good, quick_outbound)
    == :impossible(:too_quick("BA112", "JFK", "LHR", 1, 278))
}

test "a return doesn't make up for an empty outbound" {
  expect problem_after(good, with_return(home).replace(`"flights"`, `"flights": [], "legs"`))
    == :impossible(:no_flights)
}

test "an arrival that's only a clock is the same as one in full, in either direction" {
  in_full = with_return(home)
  bare = in_full.replace("2027-03-11T06:30:00Z", "6:30 am").replace("2027-03-17 15:00", "15:00")
  expect checked([bare]).valid == [checked([in_full]).valid[0]]
}

test "a departure without a date is in no known layout, with seconds or without" {
  departs = each("19:05", "18:30:15")
  expect problem_after("10 Mar 2027 6:30 PM EST", departs)
    == :unreadable_time(departs, :unknown_layout)
}

expect problem_after("2027-03-11T06:30:00Z", "06:30:15")
  == :unreadable_time("06:30:15", :has_seconds)

test "a clock that several arrivals share is dated from each one's own departure" {
  bare = good.replace("2027-03-11T06:30:00Z", "06:30")
  batch = checked([bare, bare.replace("10 Mar", "12 Mar")])
  expect batch.valid.map(offer => "{offer.out.arrival().time.date()}")
    == ["2027-03-11", "2027-03-13"]
}
