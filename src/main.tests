import server/access_test { Customer }
import server/request_search
import server/scenarios
import server/test_db
import ./helpers {
  add_clerk, add_member, add_party, add_seat, add_with_role, align, april, ask_leave, august,
  created, december, during, elect, end_on, hold, january, join, july, june, march, may, motion,
  named, pair_up, protect, recall_for, suspend, test_keys, whip, with_server,
}

with scenarios
with Keys, KeyChecks = test_keys()

// `add_seated` expects a member and their term to share an id, but generated requests use up ids.
fn add_elected(name: Str, party_id: Int) -> Int {
  id = add_member(name, party_id)
  _ = created(elect(id, add_seat(name), during(january(1))))
  id
}

// Sends each route a request that works, for the generated tests below to start from.
fn set_up_office(name: Str) -> Customer {
  deputy_name = "{name} deputy"
  (clerk, deputy) = (add_clerk(name), add_with_role(deputy_name, "whip"))
  leaver = created(whip().post("/accounts", named("{name} leaver").put("role", "whip").finish()))
  _ = whip().post("/accounts/{leaver}/close", "")
  (ours, theirs) = (add_party("{name}'s", "government"), add_party("{name}'s rivals", "opposition"))
  (one, other) = (add_elected("{name} one", ours), add_elected("{name} other", theirs))
  body = motion(march(9), 1, [(ours, "aye"), (theirs, "no")])
  (held, coming) = (created(whip().post("/votes", body)), created(whip().post("/votes", body)))
  _ = whip().put("/votes/{coming}", motion(march(10), 1, [(ours, "aye")]))
  _ = whip().delete("/pairs/{created(pair_up(one, other, during(may(1), may(2))))}")
  pair = created(pair_up(one, other, during(march(1), march(31))))
  _ = end_on("/pairs/{pair}", march(30))
  _ = suspend(one, during(april(1), april(2)))
  _ = ask_leave(one, march(8), march(10))
  refused = ask_leave(other, march(8), march(10)).int_at("leave.id")
  _ = whip().post("/leaves/{refused}/refuse", "")
  _ = ask_leave(other, march(9), march(9))
  former = elect(
    add_member("{name} former", none),
    add_seat("{name} spare"),
    during("2026-01-01", "2026-12-31"),
  )
  _ = whip().delete("/terms/{created(former)}")
  _ = whip().delete("/seats/{add_seat("{name} unused")}")
  _ = (join(one, none, june(1)), whip().delete("/members/{one}/memberships/{june(1)}"))
  _ = (align(ours, "opposition", june(1)), whip().delete("/parties/{ours}/sides/{june(1)}"))
  term = whip().get("/terms?member_id={one}").int_at("items.0.id")
  _ = whip().patch("/terms/{term}", during(january(2), december(31)).finish())
  both = [one, other]
  _ = (hold(held, both, []), hold(held, [], both), hold(held, [], [], both))
  _ = hold(held, [one], [other])

  // This vote is short, so each of these leaves is pending until it's decided.
  _ = created(whip().post("/votes", motion(july(1), 9, [(ours, "aye")])))
  for (member, verb) in [(one, "refuse"), (other, "refuse"), (one, "grant"), (other, "grant")] {
    asked = ask_leave(member, july(1), july(9)).int_at("leave.id")
    _ = (end_on("/leaves/{asked}", july(2)), deputy.post("/leaves/{asked}/{verb}", ""))
    _ = protect(asked)
  }

  // A leave is extended over a vote. Its member is recalled, and again once that recall is removed.
  recalling = created(whip().post("/votes", motion(august(2), 0, [(ours, "aye")])))
  away = ask_leave(one, august(1), august(1)).int_at("leave.id")
  _ = end_on("/leaves/{away}", august(3))
  _ = clerk.get("/votes/{recalling}/recall-plan")
  _ = whip().delete("/recalls/{recall_for(recalling, [one]).int_at("recalls.0.id")}")
  _ = recall_for(recalling, [one])

  _ = clerk.get("/leaves/weighing?member_id={one}&first_day={march(8)}&last_day={march(10)}")
  Customer {
    people: [whip(), deputy, clerk],
    refused: [
      (clerk, "/accounts/*"),
      (clerk, "POST /leaves/:id/grant /leaves/:id/refuse"),
      (clerk, "PUT /leaves/:id/protection"),
      (clerk, "POST /votes/:id/recalls"),
      (clerk, "DELETE /recalls/:id"),
    ],
    never_changes: [
      ([clerk], "select id, role, is_closed, token_hash::text from account"),
      ([deputy], "select id, role, is_closed from account"),
      ([deputy], "select id, token_hash::text from account where name <> {deputy_name}"),
      ([clerk], "select id, decided_by from leave where decided_by is not null"),
      ([clerk], "select id from leave where is_protected"),
    ],
  }
}

// A clerk can't change an account, or decide or protect a leave, and a whip can only replace their
// own token. This finds the routes by itself, so it also covers any that are added later.
test "no route lets a stranger in, or lets anyone go beyond their role" {
  set_time_limit(5m)
  access_test.run(with_server, set_up_office, [:shared("/*")], read_rows: test_db.rows)
}

// Each search migrates many databases, so the seeds are few and fixed.
test "no sequence of requests gets a 500" {
  set_time_limit(5m)
  request_search.run(with_server, request_search.Seed(each(1, 2)), set_up_office, requests: 400)
}
