// An offer that has passed its checks, and the ways in which one can fail them. decoding.stet reads
// offers, checking.stet checks them, and offer_rules.stet says what a valid one is.
import json { Json }
import ./clocks { Doubt }
import ./trips { Impossible, ShortStay, Trip }
import ./written_times { Flaw }

// Some currencies have three decimal places.
pub type Amount = Decimal(3)

// A free trip is a supplier's mistake, and would beat the real ones.
pub type Price = Amount where it > 0

// `number` is the offer's place in the file, from 1. Suppliers' own ids may clash or be missing.
pub data Label is Json { number: Int, supplier: Text?, id: Text? }

// An offer has one direction or two: the outbound, `out`, and any return, `back`. Its price covers
// both. Each type that's made from an offer has its directions under the same two names.
pub data Offer { label: Label, price: Price, currency: Text, out: Trip, back: Trip? }

// Why an offer isn't a valid trip.
pub type Problem =
  | malformed(Text)
  | unknown_airport(Text)
  | unreadable_time(written: Text, Flaw)
  | doubtful_time(written: Text, airport: Text, Doubt)
  | impossible(Impossible)
  | on_return(Problem)
  | short_stay(ShortStay)

pub data Rejection { label: Label, problem: Problem }
