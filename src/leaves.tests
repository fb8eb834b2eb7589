import keys { KeyChecks }
import tasks
import server/scenarios { Reply, TestClient }
import server/test_db
import ./helpers {
  House, add_clerk, ask_leave, column, created, during, end_on, grant_leave, hold, leave_request,
  march, margin_of, motion, open_house, outcome, protect, race, recall_for, refusal, standings,
  test_keys, verdicts, whip, with_server, with_upgrade,
}

with scenarios
with Keys, KeyChecks = test_keys()

test "leave is granted until the margin is used up, and a pending one isn't counted" {
  with_server(() => {
    id = open_house(3, 1).schedule(march(9))
    expect outcome(1, march(8), march(12)) == "granted"
    second = ask_leave(2, march(8), march(12))
    expect second.text_at("leave.status") == "pending"
    expect second.json_at("effects")
      == `[{"vote_id":1,"required_margin":1,"margin_before":1,"margin_after":0,"finding":"short_of_margin"}]`
    expect standings(id) == "on_leave aye aye no"
    expect whip().get("/leaves?status=pending").int_at("items.0.member_id") == 2
    expect whip().get("/leaves?member_id=3").int_at("items.size") == 0
  })
}

test "a whip who wants a vote lost can only spare the noes that aren't needed" {
  with_server(() => {
    house = open_house(1, 3)
    body = motion(march(9), 1, [(house.reds, "aye"), (house.blues, "no")], wanted: "no")
    id = created(whip().post("/votes", body))
    expect margin_of(id) == 2
    expect outcome(2, march(8), march(12)) == "granted"
      and outcome(3, march(8), march(12)) == "pending"
    expect outcome(1, march(8), march(12)) == "granted" and margin_of(id) == 2
  })
}

test "a majority for the other answer spares nobody" {
  with_server(() => {
    house = open_house(3, 1)
    id = house.schedule(march(9), 0)
    body = motion(march(9), 0, [(house.reds, "aye"), (house.blues, "no")], wanted: "no")
    expect whip().put("/votes/{id}", body).text_at("wanted") == "no"
    expect margin_of(id) == -2
      and whip().get("/forecasts").json_at("items.0.has_majority") == "false"
    expect outcome(4, march(8), march(12)) == "pending"
  })
}

test "every vote on a leave's days counts, including its first and last" {
  with_server(() => {
    house = open_house(4, 1)
    _ = (house.schedule(march(8), 1), house.schedule(march(9), 3))
    expect outcome(1, march(8), march(9)) == "pending"
    expect outcome(2, march(9), march(12)) == "pending"
    expect outcome(3, march(8), march(8)) == "granted"
    expect outcome(3, march(10), march(12)) == "granted"
  })
}

test "leave for a vote that has been held waits for a whip" {
  with_server(() => {
    _ = hold(open_house(3, 0).schedule(march(9)), [2, 3], [])
    asked = ask_leave(1, march(8), march(12))
    expect asked.text_at("leave.status") == "pending"
    expect asked.text_at("effects.0.finding") == "already_held"
  })
}

fn weigh_leave(member_id: Int, first_day: Str, last_day: Str) -> Reply {
  whip().get("/leaves/weighing?member_id={member_id}&first_day={first_day}&last_day={last_day}")
}

test "a request can be weighed without making it" {
  with_server(() => {
    id = open_house(3, 1).schedule(march(9))
    weighed = weigh_leave(1, march(8), march(12))
    expect weighed.json_at("is_safe") == "true" and weighed.int_at("effects.0.margin_after") == 1
    expect margin_of(id) == 2 and whip().get("/leaves").int_at("items.size") == 0
  })
}

test "a request needs a real member, days in order and no overlap" {
  with_server(() => {
    _ = open_house(1, 0)
    expect refusal(ask_leave(99, march(8), march(12))) == "422 unknown_member"
    expect refusal(ask_leave(1, march(12), march(8))) == "400 days_in_order"
    expect outcome(1, march(8), march(9)) == "granted"
    expect refusal(ask_leave(1, march(9), march(12))) == "409 leave_overlaps"
  })
}

test "weighing ignores an overlap, and looks for the member before it checks the days" {
  with_server(() => {
    _ = open_house(8, 4).schedule(march(2), 3)
    grant_leave(1, march(1), march(5))
    weighed = weigh_leave(1, march(2), march(2))
    expect weighed.json_at("is_safe") == "true"
    expect column<Int>(weighed, "effects", "margin_before") == [3]
    expect column<Int>(weighed, "effects", "margin_after") == [3]
    expect refusal(ask_leave(1, march(2), march(2))) == "409 leave_overlaps"

    expect weigh_leave(99, march(2), march(2)).status() == 404
    expect refusal(ask_leave(99, march(2), march(2))) == "422 unknown_member"
    expect refusal(weigh_leave(2, march(3), march(2))) == "400 days_in_order"
    expect refusal(ask_leave(2, march(3), march(2))) == "400 days_in_order"
    expect weigh_leave(99, march(3), march(2)).status() == 404
    expect refusal(ask_leave(99, march(3), march(2))) == "400 days_in_order"
  })
}

test "when several members ask at once, only the spare votes are given away" {
  with_server(() => {
    house = open_house(4, 1)
    id = house.schedule(march(9))
    outcomes = tasks.map_index(4, at => outcome(house.red[at], march(8), march(12)))
    expect outcomes.sorted().join(" ") == "granted granted pending pending"
    expect margin_of(id) == 1
  })
}

test "a retry gets the first answer, even if a reply is lost" {
  with_server(() => {
    _ = open_house(2, 0).schedule(march(9))
    (client, body) =
      (whip().with_header("idempotency-key", "k"), leave_request(1, march(8), march(12)))
    _ = simulate(only: [:lost_reply], () => client.post("/leaves", body))
    expect client.post("/leaves", body).text_at("leave.status") == "granted"
    expect whip().get("/leaves").int_at("items.size") == 1
  })
}

test "copies of a request that arrive together under one key all get the first answer" {
  with_server(() => {
    _ = open_house(1, 0)
    (client, body) =
      (whip().with_header("idempotency-key", "k"), leave_request(1, march(8), march(12)))
    expect tasks.map_index(4, _ => client.post("/leaves", body).int_at("leave.id")) == [1, 1, 1, 1]
    expect whip().get("/leaves").int_at("items.size") == 1
  })
}

test "only a whip decides a pending request, and only once" {
  with_server(() => {
    (id, clerk) = (open_house(2, 1).schedule(march(9)), add_clerk("ann"))
    expect outcome(1, march(8), march(12)) == "pending"
      and outcome(2, march(8), march(12)) == "pending"
    expect clerk.post("/leaves/1/grant", "").status() == 403
    expect clerk.post("/leaves/1/refuse", "").status() == 403

    expect whip().post("/leaves/1/grant", "").int_at("decided_by") == 1
    expect whip().post("/leaves/2/refuse", "").text_at("status") == "refused"
    expect refusal(whip().post("/leaves/2/grant", "")) == "409 leave_settled"
    expect standings(id) == "on_leave aye no"
    expect outcome(2, march(8), march(12)) == "pending"  // They may ask again.
  })
}

test "a bad body is reported before an unknown leave or a settled one" {
  with_server(() => {
    _ = open_house(8, 4).schedule(march(2), 4)
    for member_id in 1..=2 { expect outcome(member_id, march(2), march(2)) == "pending" }
    expect whip().post("/leaves/1/refuse", "").status() == 200
    expect whip().post("/leaves/2/grant", "").status() == 200
    for id in [99, 1] {
      expect grant_until(id, "soon").status() == 400
      expect end_on("/leaves/{id}", "soon").status() == 400
    }

    expect grant_until(99, march(1)).status() == 404
    expect end_on("/leaves/99", march(1)).status() == 404
    expect refusal(grant_until(1, march(1))) == "409 leave_settled"
    expect refusal(end_on("/leaves/1", march(1))) == "409 leave_settled"
    expect refusal(whip().post("/leaves/1/withdraw", "")) == "409 leave_settled"
    expect refusal(whip().post("/leaves/2/refuse", "")) == "409 leave_settled"

    withdrawn = whip().post("/leaves/2/withdraw", "")
    expect withdrawn.status() == 200 and withdrawn.int_at("decided_by") == 1
  })
}

test "a leave that's shortened or withdrawn frees its days" {
  with_server(() => {
    house = open_house(2, 0)
    (early, late) = (house.schedule(march(8)), house.schedule(march(12)))
    expect outcome(1, march(8), march(12)) == "granted"
    expect end_on("/leaves/1", march(9)).status() == 200
    expect (margin_of(early), margin_of(late)) == (1, 2)
    expect refusal(end_on("/leaves/1", march(7))) == "400 days_in_order"

    expect whip().post("/leaves/1/withdraw", "").text_at("status") == "withdrawn"
    expect margin_of(early) == 2
    expect refusal(whip().post("/leaves/1/withdraw", "")) == "409 leave_settled"
    expect refusal(end_on("/leaves/1", march(8))) == "409 leave_settled"
  })
}

test "the database itself refuses leave that was neither weighed nor decided" {
  with_server(() => {
    _ = open_house(1, 0).schedule(march(9))
    expect outcome(1, march(8), march(12)) == "pending"
    with db.Pool = db.new_pool(), db.Db = test_db.of_scene() {
      expect db.execute(
        "update {Leaves.rows()} set status = 'granted' where id = 1"
      ) fails error.Error { status: 500, .. }
    }

    expect whip().get("/leaves?status=pending").text_at("items.0.last_day") == march(12)
  })
}

test "the database takes no grant but a whip's, of a pending leave" {
  with_server(() => {
    _ = (open_house(3, 0).schedule(march(9), 3), add_clerk("ann"))
    for member_id in 1..=2 { expect outcome(member_id, march(8), march(12)) == "pending" }
    expect whip().post("/leaves/2/refuse", "").status() == 200
    with db.Pool = db.new_pool(), db.Db = test_db.of_scene() {
      // Account 1 is a whip's, and account 2 is the clerk's.
      expect grant_in_sql(1, decided_by: 2) fails error.Error { status: 500, .. }
      expect grant_in_sql(2, decided_by: 1) fails error.Error { status: 500, .. }
      expect grant_in_sql(1, decided_by: 1) == 1
    }

    expect standings(1) == "on_leave aye aye"
  })
}

fn grant_in_sql(id: Int, decided_by: Int) -> Int {
  db.execute(
    "update {Leaves.rows()} set status = 'granted', decided_by = {decided_by} where id = {id}"
  )
}

// ## Protection

fn state_in(reply: Reply, at: Str = "") -> Text {
  "{reply.text_at("{at}status")} {reply.json_at("{at}is_protected")}"
}

test "a pending or a granted leave can be protected, and keeps its status" {
  with_server(() => {
    _ = open_house(2, 0).schedule(march(9))
    expect state_in(ask_leave(1, march(8), march(12)), "leave.") == "granted false"
    expect state_in(ask_leave(2, march(8), march(12)), "leave.") == "pending false"
    expect state_in(protect(1)) == "granted true" and state_in(protect(1)) == "granted true"
    expect state_in(protect(2)) == "pending true"

    expect state_in(whip().post("/leaves/2/grant", "")) == "granted true"
    expect state_in(end_on("/leaves/2", march(9))) == "granted true"
    expect state_in(protect(1, false)) == "granted false"
    listed = whip().get("/leaves")
    expect state_in(listed, "items.0.") == "granted false"
    expect state_in(listed, "items.1.") == "granted true"
  })
}

test "only a whip sets protection, and not on a leave that's refused or withdrawn" {
  with_server(() => {
    _ = open_house(2, 0).schedule(march(9))
    expect outcome(1, march(8), march(12)) == "granted"
      and outcome(2, march(8), march(12)) == "pending"
    expect add_clerk("ann").put("/leaves/1/protection", `{"is_protected":true}`).status() == 403
    expect whip().put("/leaves/1/protection", `{}`).status() == 400
    expect protect(99).status() == 404

    _ = (whip().post("/leaves/1/withdraw", ""), whip().post("/leaves/2/refuse", ""))
    for id in 1..=2 {
      for wanted in [true, false] { expect refusal(protect(id, wanted)) == "409 leave_settled" }
    }
  })
}

test "the database itself refuses to protect or end a leave while a recall needs it" {
  with_server(() => {
    _ = (open_house(1, 0), ask_leave(1, march(8), march(12)))
    _ = recall_for(created(whip().post("/votes", motion(march(9), 0, [(1, "aye")]))), [1])
    with db.Pool = db.new_pool(), db.Db = test_db.of_scene() {
      expect db.execute(
        "update {Leaves.rows()} set is_protected = true where id = 1"
      ) fails error.Error { status: 500, .. }
      expect db.execute(
        "update {Leaves.rows()} set status = 'withdrawn' where id = 1"
      ) fails error.Error { status: 500, .. }
      expect db.execute(
        "update {Leaves.rows()} set last_day = first_day where id = 1"
      ) fails error.Error { status: 500, .. }
    }

    expect standings(1) == "aye"
  })
}

test "an upgrade leaves every leave unprotected, and every margin and score as it was" {
  old_rows: Sql = """
    insert into party (name) values ('Reds');
    insert into seat (name) values ('North'), ('South'), ('East');
    insert into member (name) values ('Al'), ('Bo'), ('Cy');
    insert into membership select id, '2027-01-01', 1 from member;
    insert into term (seat_id, member_id, first_day) select id, id, '2027-01-01' from member;
    insert into leave (member_id, first_day, last_day, status)
    values (1, '2027-03-08', '2027-03-12', 'granted'), (2, '2027-03-08', '2027-03-12', 'pending');
    insert into vote (title, day, wanted, required_margin, is_held)
    values ('Past', '2027-03-08', 'aye', 1, true), ('Coming', '2027-03-09', 'aye', 1, false);
    insert into instruction select id, 1, 'aye' from vote;
    insert into ballot values (1, 3, 'aye')
    """
  with_upgrade(steps_run: 21, old_rows, () => {
    listed = whip().get("/leaves")
    expect state_in(listed, "items.0.") == "granted false"
    expect state_in(listed, "items.1.") == "pending false"
    expect (margin_of(1), margin_of(2)) == (2, 2)
    scores = whip().get("/loyalty")
    for at, verdict in ["excused", "absent", "followed"] {
      expect scores.int_at("items.{at}.score.{verdict}") == 1
    }
  })
}

// ## Extending

// Members 1 to 8 are Reds, and 9 to 12 Blues, so a vote's margin is 4 if nobody is away.
fn open_office() -> (House, TestClient) { (open_house(8, 4), add_clerk("ann")) }

fn candidates(vote_id: Int) -> List<Int> {
  column<Int>(whip().get("/votes/{vote_id}/recall-plan"), "candidates", "member_id")
}

// Returns the refusal of an extension, which has to leave the leaves and recalls as they were.
fn refused_end(id: Int, last_day: Str, by: TestClient) -> Text {
  before = (whip().get("/leaves").body, whip().get("/recalls").body)
  reply = end_on("/leaves/{id}", last_day, by)
  expect (whip().get("/leaves").body, whip().get("/recalls").body) == before
  refusal(reply)
}

test "an extended leave is the same leave, and counts on its added days" {
  with_server(() => {
    (house, clerk) = open_office()
    grant_leave(1, march(1), march(5))
    for day in [8, 10] { expect margin_of(house.schedule(march(day), 2)) == 4 }
    extended = end_on("/leaves/1", march(8), by: clerk)
    expect extended.status() == 200
    expect extended.body
      == `{"id":1,"member_id":1,"first_day":"2027-03-01","last_day":"2027-03-08","status":"granted","decided_by":null,"is_protected":false}`
    expect (margin_of(1), margin_of(2)) == (3, 4) and standings(1).starts_with("on_leave aye")
    expect whip().get("/leaves").json_at("items") == "[{extended.body}]"

    // A vote that was held on one of its days doesn't stop it from running longer still.
    expect house.hold_without(1, [1]).status() == 204
    expect verdicts(1) == "excused"
    expect end_on("/leaves/1", march(12), by: clerk).status() == 200 and margin_of(2) == 3
    expect verdicts(1) == "excused"
  })
}

test "an extended leave stays protected" {
  with_server(() => {
    (house, clerk) = open_office()
    grant_leave(1, march(1), march(5))
    _ = protect(1)
    grant_leave(2, march(1), march(9))
    expect state_in(end_on("/leaves/1", march(9), by: clerk)) == "granted true"
    expect margin_of(house.schedule(march(8), 3)) == 2 and candidates(1) == [2]
    expect refusal(recall_for(1, [1])) == "409 cannot_recall"
  })
}

test "an extended leave keeps its recalls, but doesn't get back one that it lost" {
  with_server(() => {
    (house, clerk) = open_office()
    grant_leave(1, march(1), march(5))
    for day in [2, 4] {
      expect recall_for(house.schedule(march(day), 1), [1]).status() == 201
    }

    for day in [3, 5] {
      expect end_on("/leaves/1", march(day), by: clerk).status() == 200
    }

    left = whip().get("/recalls")
    expect left.int_at("items.size") == 1 and left.int_at("items.0.vote_id") == 1
    expect (margin_of(1), margin_of(2)) == (4, 3) and candidates(2) == [1]
  })
}

test "a pending leave's added days count once it's granted" {
  with_server(() => {
    (house, clerk) = open_office()
    _ = (house.schedule(march(2), 4), house.schedule(march(8), 1))
    expect outcome(1, march(1), march(5)) == "pending"
    expect state_in(end_on("/leaves/1", march(9), by: clerk)) == "pending false"
    expect (margin_of(1), margin_of(2)) == (4, 4)
    expect whip().post("/leaves/1/grant", "").status() == 200
    expect (margin_of(1), margin_of(2)) == (3, 3)
  })
}

test "a leave may run up to its member's next, unless it's settled" {
  with_server(() => {
    (_, clerk) = open_office()
    grant_leave(1, march(1), march(5))
    grant_leave(1, march(10), march(12))
    expect refused_end(1, march(10), by: clerk) == "409 leave_overlaps"
    expect whip().get("/leaves").text_at("items.0.last_day") == march(5)
    expect end_on("/leaves/1", march(9), by: clerk).status() == 200
    expect whip().get("/leaves").int_at("items.size") == 2

    _ = whip().post("/leaves/2/withdraw", "")
    expect end_on("/leaves/1", march(12), by: clerk).status() == 200
    expect refused_end(2, march(20), by: clerk) == "409 leave_settled"
  })
}

test "a granted leave isn't extended over a vote that has been held" {
  with_server(() => {
    (house, clerk) = open_office()
    grant_leave(1, march(1), march(5))
    expect house.hold_without(house.schedule(march(8), 1), [1]).status() == 204
    expect refused_end(1, march(8), by: clerk) == "409 vote_held"
    expect end_on("/leaves/1", march(7), by: clerk).status() == 200 and verdicts(1) == "absent"
  })
}

test "a leave from before the upgrade can be extended" {
  old_rows: Sql = """
    insert into member (name) values ('Al');
    insert into leave (member_id, first_day, last_day, status)
    values (1, '2027-03-01', '2027-03-05', 'granted')
    """
  with_upgrade(steps_run: 24, old_rows, () => {
    extended = end_on("/leaves/1", march(9), by: add_clerk("ann"))
    expect extended.status() == 200 and extended.text_at("last_day") == march(9)
  })
}

test "nobody extends a granted leave over a vote that can't spare its member" {
  with_server(() => {
    (house, clerk) = open_office()
    grant_leave(1, march(1), march(5))
    id = house.schedule(march(each(6, 7, 8)), 4)
    for by in [clerk, whip()] { expect refused_end(1, march(8), by) == "409 short_of_margin" }
    expect margin_of(id) == 4

    // The whip can still grant those days, as a request of their own.
    expect outcome(1, march(6), march(8)) == "pending"
    expect whip().post("/leaves/2/grant", "").status() == 200 and margin_of(id) == 3
  })
}

test "a whip's grant covers the days that the leave had, and no more" {
  with_server(() => {
    (house, clerk) = open_office()
    _ = (house.schedule(march(5), 4), house.schedule(march(6), 3), house.schedule(march(8), 4))
    expect outcome(1, march(1), march(5)) == "pending"
    _ = whip().post("/leaves/1/grant", "")

    // Vote 1 is short already, and vote 2 keeps its margin exactly.
    expect end_on("/leaves/1", march(7), by: clerk).int_at("decided_by") == 1
    expect refused_end(1, march(8), by: clerk) == "409 short_of_margin"
    expect [1, 2, 3].map(id => margin_of(id)) == [3, 3, 4]
  })
}

test "a leave isn't extended on the strength of a recalled member" {
  with_server(() => {
    (house, clerk) = open_office()
    grant_leave(1, march(1), march(5))
    grant_leave(2, march(1), march(9))
    expect recall_for(house.schedule(march(8), 3), [2]).status() == 201
    expect refused_end(1, march(8), by: clerk) == "409 relies_on_recall"
  })
}

test "an overlap is reported before a held vote, and that before a short one" {
  with_server(() => {
    (house, clerk) = open_office()
    grant_leave(1, march(1), march(5))
    _ = (house.schedule(march(6), 4), house.schedule(march(10), 4))
    expect house.hold_without(house.schedule(march(8), 1), [1]).status() == 204
    expect outcome(1, march(10), march(12)) == "pending"
    expect refused_end(1, march(10), by: clerk) == "409 leave_overlaps"
    expect refused_end(1, march(9), by: clerk) == "409 vote_held"
    expect refused_end(1, march(7), by: clerk) == "409 short_of_margin"
  })
}

test "a pending leave may run over any vote, but not over another leave" {
  with_server(() => {
    (house, clerk) = open_office()
    grant_leave(1, march(10), march(12))
    _ = (house.schedule(march(2), 4), house.schedule(march(6), 4))
    expect house.hold_without(house.schedule(march(8), 1), [1]).status() == 204
    expect outcome(1, march(1), march(5)) == "pending"
    expect refused_end(2, march(10), by: clerk) == "409 leave_overlaps"
    expect state_in(end_on("/leaves/2", march(9), by: clerk)) == "pending false"
    expect margin_of(2) == 4 and verdicts(1) == "absent"

    _ = whip().post("/leaves/2/refuse", "")
    expect refused_end(2, march(20), by: clerk) == "409 leave_settled"
  })
}

test "a leave can run to the last day that there is, and its first day can't be changed" {
  with_server(() => {
    _ = open_house(1, 0)
    grant_leave(1, march(2), march(5))
    for _ in 0..2 {
      expect end_on("/leaves/1", "9999-12-31").text_at("last_day") == "9999-12-31"
    }

    expect whip().patch("/leaves/1", during(march(1), march(9)).finish()).status() == 400
  })
}

test "the database itself refuses to extend a settled leave, or a granted one over a held vote" {
  with_server(() => {
    (house, _) = open_office()
    for member_id in 1..=2 { grant_leave(member_id, march(1), march(5)) }
    expect house.hold_without(house.schedule(march(5), 1), [1]).status() == 204
    expect outcome(3, march(1), march(5)) == "pending"
    _ = (whip().post("/leaves/2/withdraw", ""), whip().post("/leaves/3/refuse", ""))
    expect house.hold_without(house.schedule(march(7), 1), [1]).status() == 204
    with db.Pool = db.new_pool(), db.Db = test_db.of_scene() {
      expect add_day_in_sql(1) == 1
      for id in 1..=3 {
        expect add_day_in_sql(id) fails error.Error { status: 500, .. }
      }
    }
  })
}

fn add_day_in_sql(id: Int) -> Int {
  db.execute("update {Leaves.rows()} set last_day = last_day + 1 where id = {id}")
}

// ## Granting the days that a whip saw

fn grant_until(id: Int, last_day: Str) -> Reply {
  whip().post("/leaves/{id}/grant", json.object().put("last_day", last_day).finish())
}

test "a grant that names a last day is refused if the leave now has another" {
  with_server(() => {
    (house, clerk) = open_office()
    _ = (house.schedule(march(2), 4), house.schedule(march(9), 4))
    expect outcome(1, march(2), march(2)) == "pending"
    extended = end_on("/leaves/1", march(12), by: clerk)
    expect refusal(grant_until(1, march(2))) == "409 leave_changed"
    expect whip().get("/leaves").json_at("items") == "[{extended.body}]"
    expect extended.text_at("status") == "pending" and extended.json_at("decided_by") == "null"
    expect (margin_of(1), margin_of(2)) == (4, 4)

    expect end_on("/leaves/1", march(2), by: clerk).status() == 200
    expect refusal(grant_until(1, march(12))) == "409 leave_changed"
    expect grant_until(1, march(2)).status() == 200 and (margin_of(1), margin_of(2)) == (3, 4)
    expect refusal(grant_until(1, march(12))) == "409 leave_settled"

    // It needn't name one, but a body that it has must make sense.
    for member_id in 2..=3 { expect outcome(member_id, march(2), march(2)) == "pending" }
    for body in [`{"last_day":"soon"}`, `{"last_day":null}`, `{"lastday":"2027-03-02"}`, "null"] {
      expect whip().post("/leaves/2/grant", body).status() == 400
    }

    expect whip().post("/leaves/2/grant", "").status() == 200
    expect whip().post("/leaves/3/grant", "\{}").status() == 200 and margin_of(1) == 1
  })
}

// ## Extending, as others act

test "when several members extend or ask at once, only the spare votes are given away" {
  with_server(() => {
    (house, clerk) = open_office()
    for member_id in 1..=3 { grant_leave(member_id, march(1), march(5)) }
    id = house.schedule(march(8), 2)
    are_away = tasks.map_index(5, at => {
      if at >= 3 { return outcome(at + 1, march(8), march(8)) == "granted" }

      reply = end_on("/leaves/{at + 1}", march(8), by: clerk)
      expect reply.status() == 200 or refusal(reply) == "409 short_of_margin"
      reply.status() == 200
    })

    expect are_away.count(is_away => is_away) == 2 and margin_of(id) == 2
  })
}

test "days that are asked for as a leave is extended over them go to just one of the two" {
  with_server(() => {
    _ = open_house(1, 0)
    grant_leave(1, march(1), march(5))
    statuses = race(() => end_on("/leaves/1", march(9)), () => ask_leave(1, march(9), march(12)))
    last_days = column<Text>(whip().get("/leaves"), "items", "last_day")
    expect statuses == (200, 409) and last_days == [march(9)]
      or statuses == (409, 201) and last_days == [march(5), march(12)]
  })
}

test "a leave that's extended as a vote is held excuses its member only if that's accepted" {
  with_server(() => {
    id = open_house(2, 0).schedule(march(8))
    grant_leave(1, march(1), march(5))
    statuses = race(() => end_on("/leaves/1", march(8)), () => hold(id, [2], []))
    expect (statuses, verdicts(1)) is ((200, 204), "excused") | ((409, 204), "absent")
  })
}

test "a leave that's extended as it's granted keeps the grant" {
  with_server(() => {
    house = open_house(2, 0)
    (_, id) = (house.schedule(march(2), 2), house.schedule(march(8), 2))
    expect outcome(1, march(1), march(5)) == "pending"
    statuses = race(() => end_on("/leaves/1", march(8)), () => whip().post("/leaves/1/grant", ""))
    expect (statuses, margin_of(id)) is ((200, 200), 1) | ((409, 200), 2)
    expect state_in(whip().get("/leaves"), "items.0.") == "granted false"
  })
}

test "a grant that names a last day gets no more days from an extension that races it" {
  with_server(() => {
    house = open_house(2, 0)
    (_, id) = (house.schedule(march(2), 2), house.schedule(march(8), 2))
    expect outcome(1, march(1), march(5)) == "pending"
    statuses = race(() => end_on("/leaves/1", march(8)), () => grant_until(1, march(5)))
    expect statuses is (200, 409) | (409, 200) and margin_of(id) == 2
  })
}
