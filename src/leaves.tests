import keys { KeyChecks }
import tasks
import server/scenarios { Reply }
import server/test_db
import ./helpers {
  add_clerk, ask_leave, created, end_on, hold, leave_request, margin_of, motion, open_house,
  protect, recall_for, refusal, standings, test_keys, whip, with_server, with_upgrade,
}

with scenarios
with Keys, KeyChecks = test_keys()

const monday: Str = "2027-03-08"
const tuesday: Str = "2027-03-09"
const friday: Str = "2027-03-12"

fn outcome(member_id: Int, first_day: Str, last_day: Str) -> Text {
  ask_leave(member_id, first_day, last_day).text_at("leave.status")
}

test "leave is granted until the margin is used up, and a pending one isn't counted" {
  with_server(() => {
    id = open_house(3, 1).schedule(tuesday)
    expect outcome(1, monday, friday) == "granted"
    second = ask_leave(2, monday, friday)
    expect second.text_at("leave.status") == "pending"
    expect second.json_at("effects")
      == `[{"vote_id":1,"required_margin":1,"margin_before":1,"margin_after":0,"finding":"short_of_margin"}]`
    expect standings(id) == "on_leave aye aye no"
    expect whip().get("/leaves?status=pending").int_at("items.0.member_id") == 2
    expect whip().get("/leaves?member_id=3").int_at("items.size") == 0
  })
}

test "a whip who wants a vote lost can only spare the noes that aren't needed" {
  with_server(() => {
    house = open_house(1, 3)
    body = motion(tuesday, 1, [(house.reds, "aye"), (house.blues, "no")], wanted: "no")
    id = created(whip().post("/votes", body))
    expect margin_of(id) == 2
    expect outcome(2, monday, friday) == "granted" and outcome(3, monday, friday) == "pending"
    expect outcome(1, monday, friday) == "granted" and margin_of(id) == 2
  })
}

test "a majority for the other answer spares nobody" {
  with_server(() => {
    house = open_house(3, 1)
    id = house.schedule(tuesday, 0)
    body = motion(tuesday, 0, [(house.reds, "aye"), (house.blues, "no")], wanted: "no")
    expect whip().put("/votes/{id}", body).text_at("wanted") == "no"
    expect margin_of(id) == -2
      and whip().get("/forecasts").json_at("items.0.has_majority") == "false"
    expect outcome(4, monday, friday) == "pending"
  })
}

test "every vote on a leave's days counts, including its first and last" {
  with_server(() => {
    house = open_house(4, 1)
    _ = (house.schedule(monday, 1), house.schedule(tuesday, 3))
    expect outcome(1, monday, tuesday) == "pending"
    expect outcome(2, tuesday, friday) == "pending"
    expect outcome(3, monday, monday) == "granted"
    expect outcome(3, "2027-03-10", friday) == "granted"
  })
}

test "leave for a vote that has been held waits for a whip" {
  with_server(() => {
    _ = hold(open_house(3, 0).schedule(tuesday), [2, 3], [])
    asked = ask_leave(1, monday, friday)
    expect asked.text_at("leave.status") == "pending"
    expect asked.text_at("effects.0.finding") == "already_held"
  })
}

test "a request can be weighed without making it" {
  with_server(() => {
    id = open_house(3, 1).schedule(tuesday)
    weighed = whip().get("/leaves/weighing?member_id=1&first_day={monday}&last_day={friday}")
    expect weighed.json_at("is_safe") == "true" and weighed.int_at("effects.0.margin_after") == 1
    expect margin_of(id) == 2 and whip().get("/leaves").int_at("items.size") == 0
  })
}

test "a request needs a real member, days in order and no overlap" {
  with_server(() => {
    _ = open_house(1, 0)
    expect refusal(ask_leave(99, monday, friday)) == "422 unknown_member"
    expect refusal(ask_leave(1, friday, monday)) == "400 days_in_order"
    expect outcome(1, monday, tuesday) == "granted"
    expect refusal(ask_leave(1, tuesday, friday)) == "409 leave_overlaps"
  })
}

test "when several members ask at once, only the spare votes are given away" {
  with_server(() => {
    house = open_house(4, 1)
    id = house.schedule(tuesday)
    outcomes = tasks.map_index(4, at => outcome(house.red[at], monday, friday))
    expect outcomes.sorted().join(" ") == "granted granted pending pending"
    expect margin_of(id) == 1
  })
}

test "a retry gets the first answer, even if a reply is lost" {
  with_server(() => {
    _ = open_house(2, 0).schedule(tuesday)
    (client, body) = (whip().with_header("idempotency-key", "k"), leave_request(1, monday, friday))
    _ = simulate(only: [:lost_reply], () => client.post("/leaves", body))
    expect client.post("/leaves", body).text_at("leave.status") == "granted"
    expect whip().get("/leaves").int_at("items.size") == 1
  })
}

test "only a whip decides a pending request, and only once" {
  with_server(() => {
    (id, clerk) = (open_house(2, 1).schedule(tuesday), add_clerk("ann"))
    expect outcome(1, monday, friday) == "pending" and outcome(2, monday, friday) == "pending"
    expect clerk.post("/leaves/1/grant", "").status() == 403
    expect clerk.post("/leaves/1/refuse", "").status() == 403

    expect whip().post("/leaves/1/grant", "").int_at("decided_by") == 1
    expect whip().post("/leaves/2/refuse", "").text_at("status") == "refused"
    expect refusal(whip().post("/leaves/2/grant", "")) == "409 leave_settled"
    expect standings(id) == "on_leave aye no"
    expect outcome(2, monday, friday) == "pending"  // They may ask again.
  })
}

test "a leave that's shortened or withdrawn frees its days, and none can be extended" {
  with_server(() => {
    house = open_house(2, 0)
    (early, late) = (house.schedule(monday), house.schedule(friday))
    expect outcome(1, monday, friday) == "granted"
    expect end_on("/leaves/1", tuesday).status() == 200
    expect (margin_of(early), margin_of(late)) == (1, 2)
    expect refusal(end_on("/leaves/1", friday)) == "409 leave_extended"
    expect refusal(end_on("/leaves/1", "2027-03-07")) == "400 days_in_order"

    expect whip().post("/leaves/1/withdraw", "").text_at("status") == "withdrawn"
    expect margin_of(early) == 2
    expect refusal(whip().post("/leaves/1/withdraw", "")) == "409 leave_settled"
    expect refusal(end_on("/leaves/1", monday)) == "409 leave_settled"
  })
}

test "the database itself refuses leave that was neither weighed nor decided" {
  with_server(() => {
    _ = open_house(1, 0).schedule(tuesday)
    expect outcome(1, monday, friday) == "pending"
    with db.Pool = db.new_pool(), db.Db = test_db.of_scene() {
      expect db.execute(
        "update {Leaves.rows()} set status = 'granted' where id = 1"
      ) fails error.Error { status: 500, .. }
      expect db.execute(
        "update {Leaves.rows()} set last_day = last_day + 1 where id = 1"
      ) fails error.Error { status: 500, .. }
    }

    expect whip().get("/leaves?status=pending").text_at("items.0.last_day") == friday
  })
}

test "the database takes no grant but a whip's, of a pending leave" {
  with_server(() => {
    _ = (open_house(3, 0).schedule(tuesday, 3), add_clerk("ann"))
    for member_id in 1..=2 { expect outcome(member_id, monday, friday) == "pending" }
    expect whip().post("/leaves/2/refuse", "").status() == 200
    with db.Pool = db.new_pool(), db.Db = test_db.of_scene() {
      // Account 1 is a whip's, and account 2 is the clerk's.
      expect grant_in_sql(1, decided_by: 2) fails error.Error { status: 500, .. }
      expect grant_in_sql(2, decided_by: 1) fails error.Error { status: 500, .. }
      expect grant_in_sql(1, decided_by: 1) == 1
    }

    expect standings(1) == "on_leave aye aye"
  })
}

fn grant_in_sql(id: Int, decided_by: Int) -> Int {
  db.execute(
    "update {Leaves.rows()} set status = 'granted', decided_by = {decided_by} where id = {id}"
  )
}

// ## Protection

fn state_in(reply: Reply, at: Str = "") -> Text {
  "{reply.text_at("{at}status")} {reply.json_at("{at}is_protected")}"
}

test "a pending or a granted leave can be protected, and keeps its status" {
  with_server(() => {
    _ = open_house(2, 0).schedule(tuesday)
    expect state_in(ask_leave(1, monday, friday), "leave.") == "granted false"
    expect state_in(ask_leave(2, monday, friday), "leave.") == "pending false"
    expect state_in(protect(1)) == "granted true" and state_in(protect(1)) == "granted true"
    expect state_in(protect(2)) == "pending true"

    expect state_in(whip().post("/leaves/2/grant", "")) == "granted true"
    expect state_in(end_on("/leaves/2", tuesday)) == "granted true"
    expect state_in(protect(1, false)) == "granted false"
    listed = whip().get("/leaves")
    expect state_in(listed, "items.0.") == "granted false"
    expect state_in(listed, "items.1.") == "granted true"
  })
}

test "only a whip sets protection, and not on a leave that's refused or withdrawn" {
  with_server(() => {
    _ = open_house(2, 0).schedule(tuesday)
    expect outcome(1, monday, friday) == "granted" and outcome(2, monday, friday) == "pending"
    expect add_clerk("ann").put("/leaves/1/protection", `{"is_protected":true}`).status() == 403
    expect whip().put("/leaves/1/protection", `{}`).status() == 400
    expect protect(99).status() == 404

    _ = (whip().post("/leaves/1/withdraw", ""), whip().post("/leaves/2/refuse", ""))
    for id in 1..=2 {
      for wanted in [true, false] { expect refusal(protect(id, wanted)) == "409 leave_settled" }
    }
  })
}

test "the database itself refuses to protect or end a leave while a recall needs it" {
  with_server(() => {
    _ = (open_house(1, 0), ask_leave(1, monday, friday))
    _ = recall_for(created(whip().post("/votes", motion(tuesday, 0, [(1, "aye")]))), [1])
    with db.Pool = db.new_pool(), db.Db = test_db.of_scene() {
      expect db.execute(
        "update {Leaves.rows()} set is_protected = true where id = 1"
      ) fails error.Error { status: 500, .. }
      expect db.execute(
        "update {Leaves.rows()} set status = 'withdrawn' where id = 1"
      ) fails error.Error { status: 500, .. }
      expect db.execute(
        "update {Leaves.rows()} set last_day = first_day where id = 1"
      ) fails error.Error { status: 500, .. }
    }

    expect standings(1) == "aye"
  })
}

test "an upgrade leaves every leave unprotected, and every margin and score as it was" {
  old_rows: Sql = """
    insert into party (name) values ('Reds');
    insert into seat (name) values ('North'), ('South'), ('East');
    insert into member (name) values ('Al'), ('Bo'), ('Cy');
    insert into membership select id, '2027-01-01', 1 from member;
    insert into term (seat_id, member_id, first_day) select id, id, '2027-01-01' from member;
    insert into leave (member_id, first_day, last_day, status)
    values (1, '2027-03-08', '2027-03-12', 'granted'), (2, '2027-03-08', '2027-03-12', 'pending');
    insert into vote (title, day, wanted, required_margin, is_held)
    values ('Past', '2027-03-08', 'aye', 1, true), ('Coming', '2027-03-09', 'aye', 1, false);
    insert into instruction select id, 1, 'aye' from vote;
    insert into ballot values (1, 3, 'aye')
    """
  with_upgrade(steps_run: 21, old_rows, () => {
    listed = whip().get("/leaves")
    expect state_in(listed, "items.0.") == "granted false"
    expect state_in(listed, "items.1.") == "pending false"
    expect (margin_of(1), margin_of(2)) == (2, 2)
    scores = whip().get("/loyalty")
    for at, verdict in ["excused", "absent", "followed"] {
      expect scores.int_at("items.{at}.score.{verdict}") == 1
    }
  })
}
