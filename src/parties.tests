import keys { KeyChecks }
import server/scenarios
import ./helpers {
  add_party, align, column, june, october, refusal, september, test_keys, whip, with_server,
}

with scenarios
with Keys, KeyChecks = test_keys()

test "a party has a name of its own, which can be changed" {
  with_server(() => {
    (reds, _) = (add_party("Reds", "government"), add_party("Blues", "opposition"))
    expect refusal(whip().put("/parties/{reds}", `{"name":"Blues"}`)) == "409 name_taken"
    expect whip().put("/parties/{reds}", `{"name":"Crimsons"}`).status() == 204
    expect whip().get("/parties").text_at("items.0.name") == "Crimsons"
  })
}

test "a party's sides are listed in order, and can be corrected" {
  with_server(() => {
    reds = add_party("Reds", "government")
    sides = "/parties/{reds}/sides"
    expect whip().put("{sides}/{september(1)}", `{"side":null}`).status() == 204
    expect align(reds, "government", june(1)).status() == 204
    expect align(reds, "opposition", june(1)).status() == 204
    expect column<Text?>(whip().get(sides), "items", "side") == ["government", "opposition", none]

    expect whip().delete("{sides}/{june(1)}").status() == 204
    expect whip().delete("{sides}/{june(1)}").status() == 404
    expect whip().put("{sides}/{october(1)}", `{}`).status() == 400
    expect align(99, "government", june(1)).status() == 404
  })
}
