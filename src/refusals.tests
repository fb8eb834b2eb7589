import json
import keys { KeyChecks }
import server/scenarios { Reply }
import ./helpers {
  during, hold, march, open_house, recall_for, refusal, suspend, test_keys, whip, with_server,
}

with scenarios
with Keys, KeyChecks = test_keys()

fn in_full(reply: Reply) -> Text { "{refusal(reply)}: {reply.text_at("error")}" }

test "a repeated or an unknown member is refused in the same words, in a recall or a result" {
  with_server(() => {
    id = open_house(8, 4).schedule(march(2))
    twice = recall_for(id, [1, 1])
    expect twice.status() == 400 and twice.text_at("error") == "A member is listed twice."
    expect json.parse(twice.body).root().get("code") is none
    expect in_full(hold(id, [1, 1], [])) == "400 one_ballot: A member is listed twice."

    for reply in [recall_for(id, [99]), hold(id, [99], [])] {
      expect in_full(reply) == "422 unknown_member: There is no such member."
    }
  })
}

test "days that are out of order are refused in the same words, in a list or a write" {
  with_server(() => {
    _ = open_house(8, 4).schedule(march(2))
    wanted = "400 days_in_order: The last day is before the first."
    for list in ["/votes", "/forecasts", "/loyalty", "/broken-pairs", "/members/1/votes"] {
      expect in_full(whip().get("{list}?from={march(3)}&to={march(2)}")) == wanted
    }

    expect in_full(suspend(1, during(march(3), march(2)))) == wanted
  })
}
