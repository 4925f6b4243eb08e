// Decodes each offer's JSON by itself, and has Go read its times. The table has no say in this.
import json { Json }
import ./json_errors
import ./offers { Label, Price, Rejection }
import ./spelling { is_flight_number }
import ./written_times { GoTime, Reading }

pub type Currency = Text where is_currency(it), "must be three letters"

pub type FlightNumber = Text
  where is_flight_number(it), "can't be blank or have a damaged character"

fn is_currency(text: Str) -> Bool { text.size == 3 and text.bytes.all(byte => byte.is_letter()) }

// An offer as its supplier wrote it.
pub data OfferEntry {
  price: Price,
  currency: Currency,
  out: List<FlightEntry>,
  back: List<FlightEntry> = [],  // It's empty for one way.
}

OfferEntry is Json {
  out as "flights"
  back as "return"
}

pub data FlightEntry is Json {
  number: FlightNumber,
  from: Text,
  departs: Text,
  to: Text,
  arrives: Text,
}

pub type Readings = Map<Text, Reading>

// Returns a text, or a number as it's written, or none if it's missing or of another type.
fn as_written(node: json.Node) -> Text? {
  match node.value() {
    :text(written) | :number(written) => written
    else => none
  }
}

fn has_three_decimal_places(currency: Str) -> Bool {
  currency.upper_ascii() is "BHD" | "JOD" | "KWD" | "LYD" | "OMR" | "TND"
}

// Whether the price is like 1.234, which much of Europe writes for 1,234. It takes the text, since
// 1.200 and 1.2 are the same once they're decoded.
fn could_mark_thousands(price: Str, currency: Str) -> Bool {
  (whole, some(places)) = price.cut('.') else return false
  1 <= whole.size <= 3
    and places.size == 3
    and (whole + places).bytes.all(byte => byte.is_digit())
    and not has_three_decimal_places(currency)
}

fn read_entry(offer: json.Node) -> OfferEntry {
  price = offer.at("price")
  if as_written(price) is some(written)
      and could_mark_thousands(written, offer.at("currency").as_text() else "") {
    fail price.error("its point could mark thousands")
  }

  offer.decode<OfferEntry>()
}

pub type Decoded = entry(Label, OfferEntry) | rejected(Rejection)

pub spec fn label_of(offer: Decoded) -> Label {
  match offer {
    :entry(label, _) => label
    :rejected(rejection) => rejection.label
  }
}

spec fn is_entry_or_malformed(offer: Decoded) -> Bool {
  if offer is :rejected(rejection) { rejection.problem is :malformed(_) } else { true }
}

// The offers in the file's order, and what Go read in each of their times. Nothing after this uses
// a port, so the claims from here to the report are about plain values.
pub type Inbox { pub readonly offers: List<Decoded>, pub readonly readings: Readings }
  claim every at, offer in @offers { label_of(offer).number == at + 1 }
  claim every offer in @offers { is_entry_or_malformed(offer) }

// Fields that aren't read may repeat a name, or nest deeply. One that's read still can't repeat.
const ignoring_other_fields = json.Options { allow_duplicates: true, keep_deeper_raw: true }

fn decode(number: Int, text: Str) -> Decoded {
  claim label_of(result).number == number and is_entry_or_malformed(result)

  var label = Label { number, supplier: none, id: none }
  {
    document = json.parse_with(text, ignoring_other_fields)

    // A name only labels an offer, so one that's missing or of another type doesn't cost it.
    label.supplier = as_written(document.at("supplier"))
    label.id = as_written(document.at("id"))
    :entry(label, read_entry(document.root()))
  } catch e {
    :rejected(Rejection { label, problem: :malformed(json_errors.describe(e)) })
  }
}

fn add_times(edit texts: Set<Text>, flights: [FlightEntry]) {
  for flight in flights {
    texts.add(flight.departs)
    texts.add(flight.arrives)
  }
}

// Go runs in another process, so it gets each different text once, and all in one call.
fn read_times(offers: [Decoded]) -> Readings {
  // Each text is stored with Go's answer for that text, and no other's.
  claim any GoTime.parse(asked) returned answers {
    every text, reading in result {
      any at in 0..asked.size { asked[at] == text and answers.get(at) == reading }
    }
  }

  var distinct = Set<Text>()
  for offer in offers {
    :entry(_, entry) = offer else continue
    add_times(edit distinct, entry.out)
    add_times(edit distinct, entry.back)
  }

  texts = distinct.keys()
  var readings = Map<Text, Reading>()
  for at, reading in GoTime.parse(texts) { readings[texts[at]] = reading }
  readings
}

pub fn Inbox.read(texts: [Text]) -> Inbox {
  // Each offer is read from its own text alone.
  claim result.offers.size == texts.size
  claim every at, text in texts { identical(result.offers[at], decode(at + 1, text)) }
  claim any read_times(offers) returned readings {
    identical(result.offers, offers) and identical(result.readings, readings)
  }

  offers = List.filled_by(texts.size, at => decode(at + 1, texts[at]))
  readings = read_times(offers)
  Inbox { offers, readings }
}
