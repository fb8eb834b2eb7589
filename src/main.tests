import server/access_test { Customer }
import server/request_search
import server/scenarios { anonymous }
import ./helpers {
  add_clerk, add_member, add_party, add_seat, elect, add_seated, ask_leave, created, during, hold,
  motion, pair_up, suspend, test_keys, whip, with_server,
}

with scenarios
with Keys, KeyChecks = test_keys()

test "only a whip hands out tokens, and a new token ends the last one" {
  with_server(() => {
    ann = add_clerk("ann")
    expect ann.get("/seats").status() == 200 and anonymous().get("/seats").status() == 401
    expect ann.post("/accounts/2/token", "").status() == 403
    expect whip().post("/accounts/2/token", "").status() == 201
    expect ann.get("/seats").status() == 401
  })
}

// Sends each route a request that works, for the generated tests below to start from.
fn set_up_office(name: Str) -> Customer {
  clerk = add_clerk(name)
  (ours, theirs) = (add_party("{name}'s", "government"), add_party("{name}'s rivals", "opposition"))
  (one, other) = (add_seated("{name} one", ours), add_seated("{name} other", theirs))
  body = motion("2027-03-09", 1, [(ours, "aye"), (theirs, "no")])
  (held, coming) = (created(whip().post("/votes", body)), created(whip().post("/votes", body)))
  _ = whip().put("/votes/{coming}", motion("2027-03-10", 1, [(ours, "aye")]))
  _ = whip().delete("/pairs/{created(pair_up(one, other, during("2027-05-01", "2027-05-02")))}")
  _ = pair_up(one, other, during("2027-03-01", "2027-03-31"))
  _ = suspend(one, during("2027-04-01", "2027-04-02"))
  _ = ask_leave(one, "2027-03-08", "2027-03-10")
  refused = ask_leave(other, "2027-03-08", "2027-03-10").int_at("leave.id")
  _ = whip().post("/leaves/{refused}/refuse", "")
  _ = ask_leave(other, "2027-03-09", "2027-03-09")
  former = elect(
    add_member("{name} former", none),
    add_seat("{name} spare"),
    during("2026-01-01", "2026-12-31"),
  )
  _ = whip().delete("/terms/{created(former)}")
  _ = hold(held, [one], [other])
  _ = clerk.get("/leaves/weighing?member_id={one}&first_day=2027-03-08&last_day=2027-03-10")
  Customer { people: [whip(), clerk] }
}

// Each search migrates many databases, so the seeds are few and fixed.
test "no sequence of requests gets a 500" {
  set_time_limit(5m)
  request_search.run(with_server, request_search.Seed(each(1, 2)), set_up_office, requests: 250)
}
