// Lays out a report as JSON. There the outbound's fields are among the result's own, and the
// return's are in an object at its end. Only this module knows of that difference.
import format { Flat }
import json { Json }
import ./offers { Label, Price }
import ./ranking { Market, Route }
import ./report { DirectionRow, Quote, Removal, Report, Result, Return }

data ReportObject is Json { results: List<ResultObject>, removed: List<Removal> }

data ResultObject {
  offer: Label,
  market: Market,
  price: Price,
  out: Flat<DirectionRow>,
  other_offers: List<Quote>,
  back: ReturnObject?,
}

ResultObject is Json { back as "return" }

data ReturnObject is Json { route: Flat<Route>, stay_minutes: Int, direction: Flat<DirectionRow> }

fn return_object(market: Market, take back: Return) -> ReturnObject {
  route = market.back else panic("a return's market has its route")
  Return { stay_minutes, direction } = take back
  ReturnObject { route: Flat(route), stay_minutes, direction: Flat(direction) }
}

fn result_object(take listed: Result) -> ResultObject {
  Result { offer, market, price, out, back, other_offers } = take listed
  returning = if take back is some(way) { some(return_object(market, way)) } else { none }
  ResultObject { offer, market, price, out: Flat(out), other_offers, back: returning }
}

// It takes the report, so that the flights are moved and not copied.
pub fn render(take outcome: Report) -> Text {
  Report { results, removed } = take outcome
  var objects = List<ResultObject>()
  for listed in take results { objects.push(result_object(listed)) }
  "{json.encode(ReportObject { results: objects, removed })}\n"
}
