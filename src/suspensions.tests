import keys { KeyChecks }
import server/scenarios
import ./helpers {
  add_member, column, conflict, created, during, end_on, february, hold, march, margin_of,
  open_house, refusal, standings, suspend, test_keys, verdicts, whip, with_server, with_upgrade,
}

with scenarios
with Keys, KeyChecks = test_keys()

test "a suspension can be ended, or removed" {
  with_server(() => {
    ann = add_member("Ann", none)
    suspension = "/suspensions/{created(suspend(ann, during(march(1))))}"
    expect refusal(end_on(suspension, february(28))) == "400 days_in_order"
    expect whip().patch(suspension, `{}`).status() == 400
    expect end_on(suspension, march(1)).status() == 200
    expect whip().get("/suspensions?member_id={ann}").text_at("items.0.last_day") == march(1)

    expect whip().delete(suspension).status() == 204
    expect end_on(suspension, march(1)).status() == 404
    expect refusal(suspend(99, during(march(1)))) == "422 unknown_member"
  })
}

// Votes 1 and 2 are for March 2, in a chamber of 8 Reds and 4 Blues. Everyone was at the first.
fn suspend_between_votes() {
  expect suspend(1, during(march(2), march(6))).status() == 201
  second = whip().get("/votes/2/forecast")
  expect second.int_at("margin") == 3 and second.json_at("keeps_margin") == "false"
  expect second.text_at("seats.0.standing") == "suspended"
  expect hold(2, [2, 3, 4, 5, 6, 7, 8], [9, 10, 11, 12]).status() == 204
  expect verdicts(1) == "followed excused"
}

test "a member who is suspended between two votes isn't counted on for the second" {
  with_server(() => {
    house = open_house(8, 4)
    for _ in 1..=2 { _ = house.schedule(march(2), 4) }
    expect house.hold_without(1, []).status() == 204
    suspend_between_votes()
  })
}

test "a member can be suspended on the day of a vote from before the upgrade" {
  old_rows: Sql = """
    insert into party (name) values ('Reds'), ('Blues');
    insert into alignment values (1, '2027-01-01', 'government'), (2, '2027-01-01', 'opposition');
    insert into seat (name) select 'Seat ' || n from generate_series(1, 12) n;
    insert into member (name) select 'Member ' || n from generate_series(1, 12) n;
    insert into membership select id, '2027-01-01', case when id <= 8 then 1 else 2 end from member;
    insert into term (seat_id, member_id, first_day) select id, id, '2027-01-01' from member;
    insert into vote (title, day, wanted, required_margin, is_held)
    values ('First', '2027-03-02', 'aye', 4, true), ('Second', '2027-03-02', 'aye', 4, false);
    insert into instruction values (1, 1, 'aye'), (1, 2, 'no'), (2, 1, 'aye'), (2, 2, 'no');
    insert into ballot select 1, id, case when id <= 8 then 'aye' else 'no' end from member
    """
  with_upgrade(:first_day_ballots, old_rows, () => suspend_between_votes())
}

test "a ballot on a suspension's first day is scored, and one on a later day is refused" {
  with_server(() => {
    house = open_house(8, 4)
    expect suspend(1, during(march(2), march(6))).status() == 201
    (first, later) = (house.schedule(march(2)), house.schedule(march(3)))
    expect hold(first, house.red[1..], [1, 9, 10, 11, 12]).status() == 204
    expect verdicts(1) == "rebelled"

    expect house.hold_without(later, []).status() == 409
    expect whip().get("/votes/{later}").json_at("is_held") == "false"
    expect suspend(1, during(march(1), march(2))).status() == 409
  })
}

test "one suspension's first day doesn't allow a ballot on another's second" {
  with_server(() => {
    house = open_house(8, 4)
    for (first, last) in [(1, 2), (2, 6)] {
      _ = created(suspend(1, during(march(first), march(last))))
    }

    id = house.schedule(march(2))
    suspended = "A member would have voted while suspended."
    expect conflict(house.hold_without(id, [])) == suspended

    expect end_on("/suspensions/1", march(1)).status() == 200
    expect house.hold_without(id, []).status() == 204
    expect conflict(end_on("/suspensions/1", march(2))) == suspended
    expect conflict(whip().patch("/suspensions/1", `{"last_day":null}`)) == suspended
    expect column<Text>(whip().get("/suspensions"), "items", "last_day") == [march(1), march(6)]
  })
}

// Member 1 votes until they're suspended, which may be at any point in two days of two votes each.
// A clerk enters the suspension at any point too.
test "nobody is counted on or marked absent once they're suspended, whenever that's entered" {
  days = [2, 2, 3, 3]
  (first_missed, entered_before) = (each(0..4), each(0..4))
  with_server(() => {
    house = open_house(2, 1)
    ids = days.map(day => house.schedule(march(day)))
    for at, id in ids {
      if at == entered_before {
        expect suspend(1, during(march(days[first_missed]))).status() == 201
      }

      if at >= entered_before and at >= first_missed {
        expect standings(id) == "suspended aye no" and margin_of(id) == 0
      }

      away: List<Int> = if at < first_missed { [] } else { [1] }
      expect house.hold_without(id, away).status() == 204
    }

    expect verdicts(1)
      == List.filled_by(4, at => if at < first_missed { "followed" } else { "excused" }).join(" ")
  })
}
