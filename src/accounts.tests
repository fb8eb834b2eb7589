import keys { KeyChecks }
import server/scenarios { TestClient, anonymous }
import server/test_db
import ./helpers {
  add_with_role, add_clerk, ask_leave, named, open_house, refusal, test_keys, whip, with_server,
  with_token, with_upgrade,
}

with scenarios
with Keys, KeyChecks = test_keys()

test "only a whip hands out tokens, and a new token ends the last one" {
  with_server(() => {
    ann = add_clerk("ann")
    expect ann.get("/seats").status() == 200 and anonymous().get("/seats").status() == 401
    expect ann.post("/accounts/2/token", "").status() == 403
    expect whip().post("/accounts/2/token", "").status() == 201
    expect ann.get("/seats").status() == 401
  })
}

test "each account has one token that works, which is the last that it was given" {
  with_server(() => {
    // Accounts 1 to 3, which are one of each kind.
    first_holders = [whip(), add_with_role("bo", "whip"), add_clerk("ann")]
    operator = add_with_role("cy", "whip")
    for at, first in first_holders {
      var holders: List<TestClient> = [first]
      for _ in 0..2 {
        reply = operator.post("/accounts/{at + 1}/token", "")
        if reply.status() == 201 { holders.push(with_token("next", reply.text_at("token"))) }
        expect holders.map(holder => holder.get("/seats").status())
          == List.filled(holders.size - 1, 401) + [200]
      }
    }
  })
}

test "the admin's token is a setting, so a whip isn't told that it has been replaced" {
  with_server(() => {
    bo = add_with_role("bo", "whip")
    expect refusal(bo.post("/accounts/1/token", "")) == "409 admin_token"
    expect whip().get("/seats").status() == 200
  })
}

test "an upgrade ends a token that was stored for the admin, and nobody else's" {
  old_rows: Sql = """
    update account set token_hash = 'first';
    insert into account (name, role, token_hash) values ('bo', 'whip', 'second')
    """
  with_upgrade(steps_run: 18, old_rows, () => {
    expect test_db.rows("select id from account where token_hash is not null") == [["2"]]
  })
}

test "a clerk can't add an account of either role, or take a whip's token" {
  with_server(() => {
    ann = add_clerk("ann")
    for role in ["whip", "clerk"] {
      body = named("Mallory").put("role", role).finish()
      expect ann.post("/accounts", body).status() == 403
      expect anonymous().post("/accounts", body).status() == 401
    }

    expect ann.post("/accounts/1/token", "").status() == 403
    expect test_db.rows("select id from account").size == 2
  })
}

test "a new whip can add accounts, and decides leave in their own name" {
  with_server(() => {
    bo = add_with_role("bo", "whip")
    expect bo.post("/accounts", named("Cy").put("role", "clerk").finish()).status() == 201

    _ = open_house(1, 0).schedule("2027-03-09")
    expect ask_leave(1, "2027-03-09", "2027-03-09").text_at("leave.status") == "pending"
    expect bo.post("/leaves/1/grant", "").int_at("decided_by") == 2
  })
}
