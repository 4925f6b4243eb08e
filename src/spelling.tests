import unicode

fn chars_with(property: Str) -> List<Char> {
  ranges = unicode.property_ranges(property) else panic("Unicode has that property")
  var chars = List<Char>()
  for range in ranges.chunks(2) {
    for code in range[0]..=range[1] {
      chars.push(Char.of(u32(code)) else panic("it's a character"))
    }
  }

  chars
}

// Unicode has a few fillers among its letters, which can't be seen.
fn letters_with(property: Str) -> List<Char> {
  chars_with(property).filter(char => unicode.is_letter(char) and not is_separator(char))
}

test "a flight number has one spelling" {
  (written, normal) = each(
    ("ba 0117", "BA117"),
    ("BA-100", "BA100"),
    ("U2 0008", "U28"),
    ("G0 012", "G012"),
    ("BAW012A", "BAW12A"),
    ("BA000", "BA0"),
    ("BA", "BA"),
    ("07", "7"),
    ("1007AB", "1007AB"),
    ("aé01", "AÉ1"),
    ("ae\u{301}01", "AÉ1"),
    ("aß 01", "ASS1"),
    ("İ7 0123", "İ7123"),
    ("ทีจี 0910", "ทีจี910"),
    ("ที7 0910", "ที7910"),
    ("Аэрофлот 0123", "АЭРОФЛОТ123"),
    ("BA 0117б", "BA117Б"),
    ("012б", "12Б"),
    ("BA 0117†", "BA117†"),
  )
  expect normal_flight_number(written) == normal
}

test "a normal flight number stays as it is" (written: Text) {
  normal = normal_flight_number(written)
  expect normal_flight_number(normal) == normal
}

// The claims use the code's own spellings, so they wouldn't notice two flights being given one.
test "a flight number loses only its leading zeros, so different ones keep different spellings" {
  width = each(1, 4)
  var spellings = Set<Text>()
  for airline in ["", "BA", "BAW", "U2", "G0", "9W", "0B", "СУ", "Ю0", "5Н", "АФЛ"] {
    for number in 0..10_000 {
      for suffix in ["", "A"] {
        spelling = normal_flight_number("{airline} {number.zero_pad(width)}{suffix}")
        expect spelling == "{airline}{number}{suffix}" and not spellings.has(spelling)
        spellings.add(spelling)
      }
    }
  }
}

test "a flight number has one spelling in any case" (written: Text) {
  normal = normal_flight_number(written)
  expect normal_flight_number(unicode.upper(written)) == normal
  expect normal_flight_number(unicode.lower(written)) == normal
}

test "every letter in Unicode counts as one, and is printed as its capital" {
  for letter in letters_with("Alphabetic") {
    capital = unicode.nfc(unicode.upper(unicode.lower("{letter}")))
    expect normal_flight_number("{letter}a 0120") == "{capital}A120"
    expect normal_flight_number("ba{letter} 0120") == unicode.nfc("BA{capital}120")
  }
}

test "a code with a letter of any alphabet has one spelling, whatever its case and zeros" {
  layout = each("<L><L>", "<L><L><L>", "<L>7", "<L>0", "5<L>")
  for letter in letters_with("Uppercase") {
    code = layout.replace("<L>", "{letter}")
    if code is "ẞ7" | "ẞ0" { continue }  // The letter becomes SS, which is a whole code.
    spellings = ["{code}120", "{code} 0120", unicode.lower("{code}-00120")]
    expect Set.of(spellings.map(written => normal_flight_number(written))).size == 1
    expect normal_flight_number("{code} 1020") != normal_flight_number("{code} 120")
  }
}

test "no space, dash or invisible character in Unicode counts in a flight number" {
  for gap in chars_with(each("White_Space", "Pd", "Default_Ignorable_Code_Point")) {
    expect normal_flight_number("{gap}ba{gap}0112{gap}") == "BA112"
    expect not is_flight_number("{gap}")
  }
}

expect normal_code(each("JFK", "jfk", " Jfk\t")) == "JFK"

test "no space or invisible character in Unicode counts around an airport's code" {
  for gap in chars_with(each("White_Space", "Default_Ignorable_Code_Point")) {
    expect normal_code("{gap}jfk{gap}") == "JFK"
  }
}
