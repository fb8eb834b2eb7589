import keys { KeyChecks }
import server/scenarios
import ./helpers {
  add_member, add_party, column, join, june, refusal, september, test_keys, whip, with_server,
}

with scenarios
with Keys, KeyChecks = test_keys()

test "two members can share a name, and it can be changed" {
  with_server(() => {
    (first, _) = (add_member("Ann", none), add_member("Ann", none))
    expect whip().put("/members/{first}", `{"name":"Anne"}`).status() == 204
    expect whip().get("/members").text_at("items.0.name") == "Anne"
  })
}

test "a member's parties are listed in order, and can be corrected" {
  with_server(() => {
    (reds, blues) = (add_party("Reds", "government"), add_party("Blues", "opposition"))
    ann = add_member("Ann", reds)
    memberships = "/members/{ann}/memberships"
    expect join(ann, none, september(1)).status() == 204
    expect join(ann, reds, june(1)).status() == 204
    expect join(ann, blues, june(1)).status() == 204
    expect column<Int?>(whip().get(memberships), "items", "party_id") == [reds, blues, none]

    expect whip().delete("{memberships}/{june(1)}").status() == 204
    expect whip().get(memberships).int_at("items.size") == 2
  })
}

test "a membership needs a real member, party and day" {
  with_server(() => {
    ann = add_member("Ann", none)
    expect join(99, none, june(1)).status() == 404
    expect refusal(join(ann, 99, june(1))) == "422 unknown_party"
    expect join(ann, none, "2027-02-30").status() == 404
    expect join(ann, none, "0000-01-01").status() == 400
    expect whip().put("/members/{ann}/memberships/{june(1)}", `{}`).status() == 400
  })
}
