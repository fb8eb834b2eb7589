// Whether the whip will have the numbers. A forecast is worked out afresh for each request.
import json { Json }
import time { Date }
import server/db { Page, Tx }
import server/http
import server/verbs { Verbs }
import ./access { Clerk }
import ./history
import ./inputs { Paging, Period }
import ./rules/forecast { Forecast, Line, Tally }
import ./votes { Vote }

pub fn add_routes(edit router: http.Router<Text>) {
  router.query("GET /forecasts", list)
  router.query("GET /votes/:id/forecast", show)
}

data Outlook is Json {
  vote_id: Int,
  title: Text,
  day: Date,
  margin: Int,
  required_margin: Int,
  has_majority: Bool,
  keeps_margin: Bool,
  tally: Tally,
  seats: List<Line>? = none,  // It's left out of a list.
}

fn outlook(vote: Vote, expected: Forecast) -> Outlook {
  claim result.margin == expected.margin and result.tally == expected.tally

  // A tie isn't a majority, but a margin that's met exactly is kept.
  claim result.has_majority == (result.margin >= 1)
  claim result.keeps_margin == not (result.margin < vote.required_margin)

  Outlook {
    vote_id: vote.id.value,
    title: vote.title,
    day: vote.day,
    margin: expected.margin,
    required_margin: vote.required_margin,
    has_majority: expected.margin > 0,
    keeps_margin: expected.margin >= vote.required_margin,
    tally: expected.tally,
  }
}

pub fn for_vote(edit tx: Tx, vote: Vote) -> Forecast {
  forecast.forecast(history.load_chamber(edit tx, vote.day, vote.day), vote.plain())
}

fn show(_: Clerk, edit tx: Tx, id: Int) -> Outlook {
  vote = votes.find(edit tx, id)
  expected = for_vote(edit tx, vote)
  Outlook { ..outlook(vote, expected), seats: expected.lines }
}

fn list(_: Clerk, edit tx: Tx, period: Period, paging: Paging) -> Page<Outlook> {
  page = votes.page(edit tx, votes.in_period(period).where("not is_held"), paging)
  (from, to) = votes.days_covered(page) else return Page { items: [], next: none }
  house = history.load_chamber(edit tx, from, to)
  Page {
    items: page.items.map(vote => outlook(vote, forecast.forecast(house, vote.plain()))),
    next: page.next,
  }
}
