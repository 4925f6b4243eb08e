// Lays out a report as JSON. There the outbound's fields are among the result's own, and the
// return's are in an object at its end. Only this module knows of that difference.
import format { Flat }
import json { Json }
import ./offers { Label, Price }
import ./ranking { Route }
import ./report { DirectionRow, Quote, Removal, Report, Result, Return }

data ReportObject is Json { results: List<ResultObject>, removed: List<Removal> }

data ResultObject {
  offer: Label,
  market: MarketObject,
  price: Price,
  out: Flat<DirectionRow>,
  other_offers: List<Quote>,
  back: ReturnObject?,
}

ResultObject is Json { back as "return" }

data MarketObject is Json { out: Flat<Route>, currency: Text }

data ReturnObject is Json { route: Flat<Route>, stay_minutes: Int, direction: Flat<DirectionRow> }

fn return_object(take back: Return?, take route: Route?) -> ReturnObject? {
  Return { stay_minutes, direction } = try back
  ReturnObject {
    route: Flat(route else panic("a return's market has its route")),
    stay_minutes,
    direction: Flat(direction),
  }
}

fn result_object(take listed: Result) -> ResultObject {
  ResultObject {
    offer: take listed.offer,
    market: MarketObject {
      out: Flat(take listed.market.out),
      currency: take listed.market.currency,
    },
    price: listed.price,
    out: Flat(take listed.out),
    other_offers: take listed.other_offers,
    back: return_object(take listed.back, take listed.market.back),
  }
}

// It takes the report, so that the flights are moved and not copied.
pub fn render(take outcome: Report) -> Text {
  Report { results, removed } = take outcome
  var objects = List<ResultObject>()
  objects.reserve(results.size)
  for listed in take results { objects.push(result_object(listed)) }
  var text = json.encode(ReportObject { results: objects, removed })
  text.add("\n")
  text
}
