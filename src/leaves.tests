// What holds for several of the parts. Each part's own tests are beside it.
import keys { KeyChecks }
import server/scenarios
import server/test_db
import ./helpers {
  add_clerk, ask_leave, created, end_on, grant_leave, grant_until, march, motion, open_house,
  outcome, recall_for, refusal, standings, test_keys, whip, with_server,
}

with scenarios
with Keys, KeyChecks = test_keys()

test "a bad body is reported before an unknown leave or a settled one" {
  with_server(() => {
    _ = open_house(8, 4).schedule(march(2), 4)
    for member_id in 1..=2 { expect outcome(member_id, march(2), march(2)) == "pending" }
    expect whip().post("/leaves/1/refuse", "").status() == 200
    expect whip().post("/leaves/2/grant", "").status() == 200
    for id in [99, 1] {
      expect grant_until(id, "soon").status() == 400
      expect end_on("/leaves/{id}", "soon").status() == 400
    }

    expect grant_until(99, march(1)).status() == 404
    expect end_on("/leaves/99", march(1)).status() == 404
    expect refusal(grant_until(1, march(1))) == "409 leave_settled"
    expect refusal(end_on("/leaves/1", march(1))) == "409 leave_settled"
    expect refusal(whip().post("/leaves/1/withdraw", "")) == "409 leave_settled"
    expect refusal(whip().post("/leaves/2/refuse", "")) == "409 leave_settled"

    withdrawn = whip().post("/leaves/2/withdraw", "")
    expect withdrawn.status() == 200 and withdrawn.int_at("decided_by") == 1
  })
}

// ## What the database itself refuses

test "the database itself refuses leave that was neither weighed nor decided" {
  with_server(() => {
    _ = open_house(1, 0).schedule(march(9))
    expect outcome(1, march(8), march(12)) == "pending"
    with db.Pool = db.new_pool(), db.Db = test_db.of_scene() {
      expect db.execute(
        "update {Leaves.rows()} set status = 'granted' where id = 1"
      ) fails error.Error { status: 500, .. }
    }

    expect whip().get("/leaves?status=pending").text_at("items.0.last_day") == march(12)
  })
}

test "the database takes no grant but a whip's, of a pending leave" {
  with_server(() => {
    _ = (open_house(3, 0).schedule(march(9), 3), add_clerk("ann"))
    for member_id in 1..=2 { expect outcome(member_id, march(8), march(12)) == "pending" }
    expect whip().post("/leaves/2/refuse", "").status() == 200
    with db.Pool = db.new_pool(), db.Db = test_db.of_scene() {
      // Account 1 is a whip's, and account 2 is the clerk's.
      expect grant_in_sql(1, decided_by: 2) fails error.Error { status: 500, .. }
      expect grant_in_sql(2, decided_by: 1) fails error.Error { status: 500, .. }
      expect grant_in_sql(1, decided_by: 1) == 1
    }

    expect standings(1) == "on_leave aye aye"
  })
}

fn grant_in_sql(id: Int, decided_by: Int) -> Int {
  db.execute(
    "update {Leaves.rows()} set status = 'granted', decided_by = {decided_by} where id = {id}"
  )
}

test "the database itself refuses to protect or end a leave while a recall needs it" {
  with_server(() => {
    _ = (open_house(1, 0), ask_leave(1, march(8), march(12)))
    _ = recall_for(created(whip().post("/votes", motion(march(9), 0, [(1, "aye")]))), [1])
    with db.Pool = db.new_pool(), db.Db = test_db.of_scene() {
      expect db.execute(
        "update {Leaves.rows()} set is_protected = true where id = 1"
      ) fails error.Error { status: 500, .. }
      expect db.execute(
        "update {Leaves.rows()} set status = 'withdrawn' where id = 1"
      ) fails error.Error { status: 500, .. }
      expect db.execute(
        "update {Leaves.rows()} set last_day = first_day where id = 1"
      ) fails error.Error { status: 500, .. }
    }

    expect standings(1) == "aye"
  })
}

test "the database itself refuses to extend a settled leave, or a granted one over a held vote" {
  with_server(() => {
    house = open_house(8, 4)
    for member_id in 1..=2 { grant_leave(member_id, march(1), march(5)) }
    expect house.hold_without(house.schedule(march(5), 1), [1]).status() == 204
    expect outcome(3, march(1), march(5)) == "pending"
    _ = (whip().post("/leaves/2/withdraw", ""), whip().post("/leaves/3/refuse", ""))
    expect house.hold_without(house.schedule(march(7), 1), [1]).status() == 204
    with db.Pool = db.new_pool(), db.Db = test_db.of_scene() {
      expect add_day_in_sql(1) == 1
      for id in 1..=3 {
        expect add_day_in_sql(id) fails error.Error { status: 500, .. }
      }
    }
  })
}

fn add_day_in_sql(id: Int) -> Int {
  db.execute("update {Leaves.rows()} set last_day = last_day + 1 where id = {id}")
}
