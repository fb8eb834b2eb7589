import keys { KeyChecks }
import server/scenarios
import ./helpers {
  column, created, during, grant_leave, march, open_house, pair_up, recall_for, suspend, test_keys,
  whip, with_server,
}

with scenarios
with Keys, KeyChecks = test_keys()

fn members_in(path: Str) -> List<Int> { column<Int>(whip().get(path), "items", "member_id") }

test "each list can be narrowed to one member, and ignores a field that it doesn't have" {
  with_server(() => {
    house = open_house(8, 4)
    for member_id in 1..=2 {
      grant_leave(member_id, march(2), march(2))
      _ = created(suspend(member_id, during(march(9), march(9))))
      _ = created(pair_up(member_id, member_id + 8, during(march(16), march(16))))
    }

    expect recall_for(house.schedule(march(2)), [1, 2]).status() == 201
    expect house.hold_without(house.schedule(march(16)), [9, 10]).status() == 204

    for list in ["/terms", "/suspensions", "/pairs", "/leaves", "/recalls", "/broken-pairs"] {
      expect members_in("{list}?member_id=2") == [2]
      expect members_in("{list}?member_id=99").is_empty()
      expect whip().get("{list}?member_id=x").status() == 400

      whole: List<Int> = if list == "/terms" { house.red + house.blue } else { [1, 2] }
      expect members_in("{list}?memberid=2") == whole
    }

    // Member 10 is member 2's partner, and kept the pair.
    expect members_in("/terms?member_id=10") == [10] and members_in("/pairs?member_id=10") == [2]
    for list in ["/suspensions", "/leaves", "/recalls", "/broken-pairs"] {
      expect members_in("{list}?member_id=10").is_empty()
    }
  })
}
