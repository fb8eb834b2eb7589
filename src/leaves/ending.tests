import keys { KeyChecks }
import tasks
import server/scenarios { TestClient }
import ../helpers {
  House, add_clerk, ask_leave, column, during, end_on, grant_leave, hold, march, margin_of,
  open_house, outcome, protect, race, recall_for, refusal, standings, state_in, test_keys, verdicts,
  whip, with_server, with_upgrade,
}

with scenarios
with Keys, KeyChecks = test_keys()

// Members 1 to 8 are Reds, and 9 to 12 Blues, so a vote's margin is 4 if nobody is away.
fn open_office() -> (House, TestClient) { (open_house(8, 4), add_clerk("ann")) }

fn candidates(vote_id: Int) -> List<Int> {
  column<Int>(whip().get("/votes/{vote_id}/recall-plan"), "candidates", "member_id")
}

// Returns the refusal of an extension, which has to leave the leaves and recalls as they were.
fn refused_end(id: Int, last_day: Str, by: TestClient) -> Text {
  before = (whip().get("/leaves").body, whip().get("/recalls").body)
  reply = end_on("/leaves/{id}", last_day, by)
  expect (whip().get("/leaves").body, whip().get("/recalls").body) == before
  refusal(reply)
}

// ## Shortening and withdrawing

test "a leave that's shortened or withdrawn frees its days" {
  with_server(() => {
    house = open_house(2, 0)
    (early, late) = (house.schedule(march(8)), house.schedule(march(12)))
    expect outcome(1, march(8), march(12)) == "granted"
    expect end_on("/leaves/1", march(9)).status() == 200
    expect (margin_of(early), margin_of(late)) == (1, 2)
    expect refusal(end_on("/leaves/1", march(7))) == "400 days_in_order"

    expect whip().post("/leaves/1/withdraw", "").text_at("status") == "withdrawn"
    expect margin_of(early) == 2
    expect refusal(whip().post("/leaves/1/withdraw", "")) == "409 leave_settled"
    expect refusal(end_on("/leaves/1", march(8))) == "409 leave_settled"
  })
}

// ## What an extension keeps

test "an extended leave is the same leave, and counts on its added days" {
  with_server(() => {
    (house, clerk) = open_office()
    grant_leave(1, march(1), march(5))
    for day in [8, 10] { expect margin_of(house.schedule(march(day), 2)) == 4 }
    extended = end_on("/leaves/1", march(8), by: clerk)
    expect extended.status() == 200
    expect extended.body
      == `{"id":1,"member_id":1,"first_day":"2027-03-01","last_day":"2027-03-08","status":"granted","decided_by":null,"is_protected":false}`
    expect (margin_of(1), margin_of(2)) == (3, 4) and standings(1).starts_with("on_leave aye")
    expect whip().get("/leaves").json_at("items") == "[{extended.body}]"

    // A vote that was held on one of its days doesn't stop it from running longer still.
    expect house.hold_without(1, [1]).status() == 204
    expect verdicts(1) == "excused"
    expect end_on("/leaves/1", march(12), by: clerk).status() == 200 and margin_of(2) == 3
    expect verdicts(1) == "excused"
  })
}

test "an extended leave stays protected" {
  with_server(() => {
    (house, clerk) = open_office()
    grant_leave(1, march(1), march(5))
    _ = protect(1)
    grant_leave(2, march(1), march(9))
    expect state_in(end_on("/leaves/1", march(9), by: clerk)) == "granted true"
    expect margin_of(house.schedule(march(8), 3)) == 2 and candidates(1) == [2]
    expect refusal(recall_for(1, [1])) == "409 cannot_recall"
  })
}

test "an extended leave keeps its recalls, but doesn't get back one that it lost" {
  with_server(() => {
    (house, clerk) = open_office()
    grant_leave(1, march(1), march(5))
    for day in [2, 4] {
      expect recall_for(house.schedule(march(day), 1), [1]).status() == 201
    }

    for day in [3, 5] {
      expect end_on("/leaves/1", march(day), by: clerk).status() == 200
    }

    left = whip().get("/recalls")
    expect left.int_at("items.size") == 1 and left.int_at("items.0.vote_id") == 1
    expect (margin_of(1), margin_of(2)) == (4, 3) and candidates(2) == [1]
  })
}

test "a pending leave's added days count once it's granted" {
  with_server(() => {
    (house, clerk) = open_office()
    _ = (house.schedule(march(2), 4), house.schedule(march(8), 1))
    expect outcome(1, march(1), march(5)) == "pending"
    expect state_in(end_on("/leaves/1", march(9), by: clerk)) == "pending false"
    expect (margin_of(1), margin_of(2)) == (4, 4)
    expect whip().post("/leaves/1/grant", "").status() == 200
    expect (margin_of(1), margin_of(2)) == (3, 3)
  })
}

test "a leave can run to the last day that there is, and its first day can't be changed" {
  with_server(() => {
    _ = open_house(1, 0)
    grant_leave(1, march(2), march(5))
    for _ in 0..2 {
      expect end_on("/leaves/1", "9999-12-31").text_at("last_day") == "9999-12-31"
    }

    expect whip().patch("/leaves/1", during(march(1), march(9)).finish()).status() == 400
  })
}

test "a leave from before the upgrade can be extended" {
  old_rows: Sql = """
    insert into member (name) values ('Al');
    insert into leave (member_id, first_day, last_day, status)
    values (1, '2027-03-01', '2027-03-05', 'granted')
    """
  with_upgrade(:extending_leave, old_rows, () => {
    extended = end_on("/leaves/1", march(9), by: add_clerk("ann"))
    expect extended.status() == 200 and extended.text_at("last_day") == march(9)
  })
}

// ## When an extension is refused

test "a leave may run up to its member's next, unless it's settled" {
  with_server(() => {
    (_, clerk) = open_office()
    grant_leave(1, march(1), march(5))
    grant_leave(1, march(10), march(12))
    expect refused_end(1, march(10), by: clerk) == "409 leave_overlaps"
    expect whip().get("/leaves").text_at("items.0.last_day") == march(5)
    expect end_on("/leaves/1", march(9), by: clerk).status() == 200
    expect whip().get("/leaves").int_at("items.size") == 2

    _ = whip().post("/leaves/2/withdraw", "")
    expect end_on("/leaves/1", march(12), by: clerk).status() == 200
    expect refused_end(2, march(20), by: clerk) == "409 leave_settled"
  })
}

test "a granted leave isn't extended over a vote that has been held" {
  with_server(() => {
    (house, clerk) = open_office()
    grant_leave(1, march(1), march(5))
    expect house.hold_without(house.schedule(march(8), 1), [1]).status() == 204
    expect refused_end(1, march(8), by: clerk) == "409 vote_held"
    expect end_on("/leaves/1", march(7), by: clerk).status() == 200 and verdicts(1) == "absent"
  })
}

test "nobody extends a granted leave over a vote that can't spare its member" {
  with_server(() => {
    (house, clerk) = open_office()
    grant_leave(1, march(1), march(5))
    id = house.schedule(march(each(6, 7, 8)), 4)
    for by in [clerk, whip()] { expect refused_end(1, march(8), by) == "409 short_of_margin" }
    expect margin_of(id) == 4

    // The whip can still grant those days, as a request of their own.
    expect outcome(1, march(6), march(8)) == "pending"
    expect whip().post("/leaves/2/grant", "").status() == 200 and margin_of(id) == 3
  })
}

test "a whip's grant covers the days that the leave had, and no more" {
  with_server(() => {
    (house, clerk) = open_office()
    _ = (house.schedule(march(5), 4), house.schedule(march(6), 3), house.schedule(march(8), 4))
    expect outcome(1, march(1), march(5)) == "pending"
    _ = whip().post("/leaves/1/grant", "")

    // Vote 1 is short already, and vote 2 keeps its margin exactly.
    expect end_on("/leaves/1", march(7), by: clerk).int_at("decided_by") == 1
    expect refused_end(1, march(8), by: clerk) == "409 short_of_margin"
    expect [1, 2, 3].map(id => margin_of(id)) == [3, 3, 4]
  })
}

test "a leave isn't extended on the strength of a recalled member" {
  with_server(() => {
    (house, clerk) = open_office()
    grant_leave(1, march(1), march(5))
    grant_leave(2, march(1), march(9))
    expect recall_for(house.schedule(march(8), 3), [2]).status() == 201
    expect refused_end(1, march(8), by: clerk) == "409 relies_on_recall"
  })
}

test "an overlap is reported before a held vote, and that before a short one" {
  with_server(() => {
    (house, clerk) = open_office()
    grant_leave(1, march(1), march(5))
    _ = (house.schedule(march(6), 4), house.schedule(march(10), 4))
    expect house.hold_without(house.schedule(march(8), 1), [1]).status() == 204
    expect outcome(1, march(10), march(12)) == "pending"
    expect refused_end(1, march(10), by: clerk) == "409 leave_overlaps"
    expect refused_end(1, march(9), by: clerk) == "409 vote_held"
    expect refused_end(1, march(7), by: clerk) == "409 short_of_margin"
  })
}

test "a pending leave may run over any vote, but not over another leave" {
  with_server(() => {
    (house, clerk) = open_office()
    grant_leave(1, march(10), march(12))
    _ = (house.schedule(march(2), 4), house.schedule(march(6), 4))
    expect house.hold_without(house.schedule(march(8), 1), [1]).status() == 204
    expect outcome(1, march(1), march(5)) == "pending"
    expect refused_end(2, march(10), by: clerk) == "409 leave_overlaps"
    expect state_in(end_on("/leaves/2", march(9), by: clerk)) == "pending false"
    expect margin_of(2) == 4 and verdicts(1) == "absent"

    _ = whip().post("/leaves/2/refuse", "")
    expect refused_end(2, march(20), by: clerk) == "409 leave_settled"
  })
}

// ## Extensions that race another change

test "when several members extend or ask at once, only the spare votes are given away" {
  with_server(() => {
    (house, clerk) = open_office()
    for member_id in 1..=3 { grant_leave(member_id, march(1), march(5)) }
    id = house.schedule(march(8), 2)
    are_away = tasks.map_index(5, at => {
      if at >= 3 { return outcome(at + 1, march(8), march(8)) == "granted" }

      reply = end_on("/leaves/{at + 1}", march(8), by: clerk)
      expect reply.status() == 200 or refusal(reply) == "409 short_of_margin"
      reply.status() == 200
    })

    expect are_away.count(is_away => is_away) == 2 and margin_of(id) == 2
  })
}

test "days that are asked for as a leave is extended over them go to just one of the two" {
  with_server(() => {
    _ = open_house(1, 0)
    grant_leave(1, march(1), march(5))
    statuses = race(() => end_on("/leaves/1", march(9)), () => ask_leave(1, march(9), march(12)))
    last_days = column<Text>(whip().get("/leaves"), "items", "last_day")
    expect statuses == (200, 409) and last_days == [march(9)]
      or statuses == (409, 201) and last_days == [march(5), march(12)]
  })
}

test "a leave that's extended as a vote is held excuses its member only if that's accepted" {
  with_server(() => {
    id = open_house(2, 0).schedule(march(8))
    grant_leave(1, march(1), march(5))
    statuses = race(() => end_on("/leaves/1", march(8)), () => hold(id, [2], []))
    expect (statuses, verdicts(1)) is ((200, 204), "excused") | ((409, 204), "absent")
  })
}

test "a leave that's extended as it's granted keeps the grant" {
  with_server(() => {
    house = open_house(2, 0)
    (_, id) = (house.schedule(march(2), 2), house.schedule(march(8), 2))
    expect outcome(1, march(1), march(5)) == "pending"
    statuses = race(() => end_on("/leaves/1", march(8)), () => whip().post("/leaves/1/grant", ""))
    expect (statuses, margin_of(id)) is ((200, 200), 1) | ((409, 200), 2)
    expect state_in(whip().get("/leaves"), "items.0.") == "granted false"
  })
}
