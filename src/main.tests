import server/scenarios { anonymous }
import ./helpers { add_clerk, test_keys, whip, with_server }

with scenarios
with Keys, KeyChecks = test_keys()

test "only a whip hands out tokens, and a new token ends the last one" {
  with_server(() => {
    ann = add_clerk("ann")
    expect ann.get("/seats").status() == 200 and anonymous().get("/seats").status() == 401
    expect ann.post("/accounts/2/token", "").status() == 403
    expect whip().post("/accounts/2/token", "").status() == 201
    expect ann.get("/seats").status() == 401
  })
}
