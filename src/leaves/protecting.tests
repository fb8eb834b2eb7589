import keys { KeyChecks }
import server/scenarios
import ../helpers {
  add_clerk, ask_leave, end_on, march, margin_of, open_house, outcome, protect, refusal, state_in,
  test_keys, whip, with_server, with_upgrade,
}

with scenarios
with Keys, KeyChecks = test_keys()

test "a pending or a granted leave can be protected, and keeps its status" {
  with_server(() => {
    _ = open_house(2, 0).schedule(march(9))
    expect state_in(ask_leave(1, march(8), march(12)), "leave.") == "granted false"
    expect state_in(ask_leave(2, march(8), march(12)), "leave.") == "pending false"
    expect state_in(protect(1)) == "granted true" and state_in(protect(1)) == "granted true"
    expect state_in(protect(2)) == "pending true"

    expect state_in(whip().post("/leaves/2/grant", "")) == "granted true"
    expect state_in(end_on("/leaves/2", march(9))) == "granted true"
    expect state_in(protect(1, false)) == "granted false"
    listed = whip().get("/leaves")
    expect state_in(listed, "items.0.") == "granted false"
    expect state_in(listed, "items.1.") == "granted true"
  })
}

test "only a whip sets protection, and not on a leave that's refused or withdrawn" {
  with_server(() => {
    _ = open_house(2, 0).schedule(march(9))
    expect outcome(1, march(8), march(12)) == "granted"
      and outcome(2, march(8), march(12)) == "pending"
    expect add_clerk("ann").put("/leaves/1/protection", `{"is_protected":true}`).status() == 403
    expect whip().put("/leaves/1/protection", `{}`).status() == 400
    expect protect(99).status() == 404

    _ = (whip().post("/leaves/1/withdraw", ""), whip().post("/leaves/2/refuse", ""))
    for id in 1..=2 {
      for wanted in [true, false] { expect refusal(protect(id, wanted)) == "409 leave_settled" }
    }
  })
}

test "an upgrade leaves every leave unprotected, and every margin and score as it was" {
  old_rows: Sql = """
    insert into party (name) values ('Reds');
    insert into seat (name) values ('North'), ('South'), ('East');
    insert into member (name) values ('Al'), ('Bo'), ('Cy');
    insert into membership select id, '2027-01-01', 1 from member;
    insert into term (seat_id, member_id, first_day) select id, id, '2027-01-01' from member;
    insert into leave (member_id, first_day, last_day, status)
    values (1, '2027-03-08', '2027-03-12', 'granted'), (2, '2027-03-08', '2027-03-12', 'pending');
    insert into vote (title, day, wanted, required_margin, is_held)
    values ('Past', '2027-03-08', 'aye', 1, true), ('Coming', '2027-03-09', 'aye', 1, false);
    insert into instruction select id, 1, 'aye' from vote;
    insert into ballot values (1, 3, 'aye')
    """
  with_upgrade(:recalling_members, old_rows, () => {
    listed = whip().get("/leaves")
    expect state_in(listed, "items.0.") == "granted false"
    expect state_in(listed, "items.1.") == "pending false"
    expect (margin_of(1), margin_of(2)) == (2, 2)
    scores = whip().get("/loyalty")
    for at, verdict in ["excused", "absent", "followed"] {
      expect scores.int_at("items.{at}.score.{verdict}") == 1
    }
  })
}
