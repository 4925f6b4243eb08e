import ./clocks { Period }

expect label_text(Label { number: 3, supplier: "Acme", id: "A-17" }) == "#3 Acme A-17"
expect label_text(Label { number: 3, supplier: none, id: none }) == "#3"

fn one_way_text(price: Price, currency: Str, minutes: Int, stops: Size) -> Text {
  counts_text(price, currency, DirectionCounts { minutes, stops }, back: none)
}

expect one_way_text(400, "USD", 65, 0) == "400.00 USD, 1h05m, nonstop"
expect one_way_text(99.125, "KWD", 1500, 1) == "99.125 KWD, 25h00m, 1 stop"
expect one_way_text(0.5, "EUR", 59, 2) == "0.50 EUR, 0h59m, 2 stops"

test "a printed price is exact" (price: Price) {
  expect offers.Amount.read(price_text(price)) == price
}

test "a doubtful time's reason says what the table has" {
  expect invalid(:doubtful_time("T", "DEL", :wrong_zone(Period { offset: 330 })))
    == `"T" doesn't match the zone at DEL, which is then +05:30`
  expect invalid(:doubtful_time("T", "JFK", :not_in_table))
    == `"T" is outside the dates that the table covers for JFK`
}

test "a short connection's reason gives the time that it has and needs" {
  expect invalid(:impossible(:short_connection("LHR", "LGW", 0, 180)))
    == "the connection from LHR to LGW has 0h00m, and needs 3h00m"
  expect invalid(:impossible(:short_connection("LHR", "LHR", -5, 75)))
    == "the connection at LHR leaves 0h05m before the flight to it lands"
}

test "a short stay's reason gives hours, however many" {
  (minutes, needed, reason) = each(
    (0, 75, "the stay has 0h00m, and needs 1h15m"),
    (1499, 1500, "the stay has 24h59m, and needs 25h00m"),
    (-1, 0, "the return leaves 0h01m before the outbound lands"),
    (-10_200, 75, "the return leaves 170h00m before the outbound lands"),
  )
  expect invalid(:short_stay(ShortStay { minutes, needed })) == reason
}

expect invalid(:on_return(:unknown_airport("X")))
  == `on the return, the airport "X" isn't in the table`
