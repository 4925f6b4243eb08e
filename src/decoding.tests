import ./checking { checked, good, home, problem_after, with_return }
import ./offers { Amount, Problem }

test "a price may be in quotes" {
  expect checked([good.replace("412.5", `"412.50"`)]).valid.map(offer => offer.price) == [412.5]
}

fn priced(price: Str, currency: Str) -> Text {
  good.replace("412.5", price).replace("usd", currency)
}

type Fare = Int where 1 <= it <= 999_999_999
type Magnitude = Int where 0 <= it <= 6

test "a fare is never read as another amount, however its supplier groups its digits" (
  drawn: Fare,
  magnitude: Magnitude,
) {
  fare = drawn * 10.pow(magnitude)
  var offers = List<Text>()
  for (group, point) in [("", "."), ("", ","), (",", "."), (".", ","), (" ", ","), ("'", ".")] {
    whole = fare.with_commas().replace(",", group)
    for written in [whole, "{whole}{point}00"] {
      offers.extend([priced(written, "EUR"), priced("\"{written}\"", "EUR")])
    }
  }

  read = checked(offers).valid.map(offer => offer.price.units)
  expect read.size >= 4 and read.all(units => units == fare * 1000)
}

const point_in_doubt = Problem.malformed("price: its point could mark thousands")

test "a price's point is in doubt only after one to three digits and before exactly three" {
  (whole, places, quote) = (each(1..=5), each(1..=5), each("", `"`))
  written = "{"98765"[..whole]}.{"50000"[..places]}"
  batch = checked([priced("{quote}{written}{quote}", "usd")])
  if whole <= 3 and places == 3 {
    expect batch.rejected.map(rejection => rejection.problem) == [point_in_doubt]
  } else {
    expect batch.valid.map(offer => some(offer.price)) == [Amount.read("{"98765"[..whole]}.5")]
  }
}

test "a price's point is in doubt whatever its digits are, and however they're escaped" {
  price = each("0.500", "0.000", `"001.234"`, `"1\u002e234"`)
  expect problem_after("412.5", price) == point_in_doubt
}

test "an exponent leaves no doubt about the point, but is read only without quotes" {
  (written, price) = each(("1.234e3", 1234), ("1.2e2", 120), ("5E+2", 500))
  expect checked([priced(written, "usd")]).valid.map(offer => offer.price.units) == [price * 1000]
  expect problem_after("412.5", "\"{written}\"") == :malformed("price: isn't valid")
}

test "only six currencies have three decimal places, in any case" {
  (capitals, small) = ("ABCDEFGHIJKLMNOPQRSTUVWXYZ", "abcdefghijklmnopqrstuvwxyz")
  (first, rest) = each((capitals, capitals), (small, small), (capitals, small))
  offers = List.filled_by(26 * 26 * 26, at => {
    priced("145.255", [first[at / 676], rest[at / 26 % 26], rest[at % 26]].utf8_lossy())
  })

  expect checked(offers).valid.map(offer => "{offer.currency} {offer.price}")
    == ["BHD", "JOD", "KWD", "LYD", "OMR", "TND"].map(currency => "{currency} 145.255")
}

test "a repeat in a field that's ignored doesn't cost the offer" {
  (before, after) = each(
    (`"price"`, `"meta": {"a": 1, "a": 1}, "price"`),
    (`"price"`, `"note": "", "note": "", "price"`),
    (`"seat"`, `"seat": "1B", "seat"`),
    (`"id"`, `"id": 7, "id"`),
  )
  expect checked([good.replace(before, after)]).valid == checked([good]).valid
}

test "a field that's ignored may nest deeply" {
  nested = "\"meta\": {"[".repeat(200)}{"]".repeat(200)}, \"price\""
  expect checked([good.replace(`"price"`, nested)]).valid == checked([good]).valid
}

test "a malformed offer is rejected alone" {
  (before, after) = each(
    ("412.5", "0"),
    ("412.5", "-1"),
    ("412.5", "1e40"),
    ("412.5", "412.5001"),
    ("412.5", `1, "price": 2`),
    (`"to"`, `"to": "LGW", "to"`),
    ("usd", "dollars"),
    ("412.5", "NaN"),
    ("Acme", "Ac\tme"),
    ("ba 0112", " "),
    ("ba 0112", " - "),
    ("ba 0112", "ba 01\u{fffd}2"),
    (`"to"`, `"too"`),
    (good, "null"),
    (good, "[]"),
  )
  expect problem_after(before, after) is :malformed(_)
}

test "an id that's a number is kept as it's written" {
  id = each("12345678901234567890", "-9223372036854775809", "1.0", "1.5", "12.10", "1e3")
  expect checked([good.replace(": 7,", ": {id},")]).valid.map(offer => offer.label.id) == [id]
}

test "a name that isn't text or a number doesn't cost the offer" {
  [offer] =
    checked([good.replace(`"Acme"`, each("null", "true", "[]"))]).valid else panic("it's valid")
  expect offer.label == Label { number: 1, supplier: none, id: "7" }
}

test "a return that's missing, null or empty means one way" {
  text = each(with_return("null"), with_return("[]"), good.replace(`"id"`, `"back": 1, "id"`))
  expect checked([text]).valid == checked([good]).valid
  expect checked([text]).valid[0].back is none
}

test "any other return that isn't a list of flights is malformed, even after a bad outbound" {
  value = each(
    "false",
    "0",
    `""`,
    `"[]"`,
    `{}`,
    "[null]",
    "[[]]",
    `[{}]`,
    home[1..home.size - 1],
    home.replace("ba 0117", " "),
    "null, \"return\": {home}",
    "{home}, \"return\": []",
  )
  expect problem_after(good, with_return(value).replace("jfk", each("jfk", "xyz")))
      is :malformed(message)
    and message.starts_with("return")
}
