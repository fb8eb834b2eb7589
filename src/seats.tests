import keys { KeyChecks }
import server/scenarios
import ./helpers { add_seat, test_keys, whip, with_server }

with scenarios
with Keys, KeyChecks = test_keys()

test "a seat has a name of its own, and can be removed" {
  with_server(() => {
    id = add_seat("Northmoor")
    expect whip().post("/seats", `{"name":"Northmoor"}`).status() == 409
    expect whip().post("/seats", `{"name":""}`).status() == 400
    expect whip().get("/seats").text_at("items.0.name") == "Northmoor"
    expect whip().delete("/seats/{id}").status() == 204
    expect whip().get("/seats").int_at("items.size") == 0
  })
}
