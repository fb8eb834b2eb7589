import keys { KeyChecks }
import server/scenarios { TestClient, anonymous }
import server/test_db
import ./helpers {
  add_with_role, add_clerk, ask_leave, named, open_house, refusal, test_keys, whip, with_server,
  with_token, with_upgrade,
}

with scenarios
with Keys, KeyChecks = test_keys()

test "only a whip hands out tokens, and a new token ends the last one" {
  with_server(() => {
    ann = add_clerk("ann")
    expect ann.get("/seats").status() == 200 and anonymous().get("/seats").status() == 401
    expect ann.post("/accounts/2/token", "").status() == 403
    expect whip().post("/accounts/2/token", "").status() == 201
    expect ann.get("/seats").status() == 401
  })
}

test "each account has one token that works, which is the last that it was given" {
  with_server(() => {
    // Accounts 1 to 3, which are one of each kind.
    first_holders = [whip(), add_with_role("bo", "whip"), add_clerk("ann")]
    for at, first in first_holders {
      var holders: List<TestClient> = [first]
      for _ in 0..2 {
        reply = whip().post("/accounts/{at + 1}/token", "")
        if reply.status() == 201 { holders.push(with_token("next", reply.text_at("token"))) }
        expect holders.map(holder => holder.get("/seats").status())
          == List.filled(holders.size - 1, 401) + [200]
      }
    }
  })
}

test "the admin's token is a setting, so they aren't told that it has been replaced" {
  with_server(() => {
    expect refusal(whip().post("/accounts/1/token", "")) == "409 admin_token"
    expect whip().get("/seats").status() == 200
  })
}

test "an upgrade ends a token that was stored for the admin, and nobody else's" {
  old_rows: Sql = """
    update account set token_hash = 'first';
    insert into account (name, role, token_hash) values ('bo', 'whip', 'second')
    """
  with_upgrade(steps_run: 18, old_rows, () => {
    expect test_db.rows("select id from account where token_hash is not null") == [["2"]]
  })
}

test "a clerk can't add an account of either role, or take a whip's token" {
  with_server(() => {
    ann = add_clerk("ann")
    for role in ["whip", "clerk"] {
      body = named("Mallory").put("role", role).finish()
      expect ann.post("/accounts", body).status() == 403
      expect anonymous().post("/accounts", body).status() == 401
    }

    expect ann.post("/accounts/1/token", "").status() == 403
    expect test_db.rows("select id from account").size == 2
  })
}

// Accounts 2, 3 and 4.
fn add_wyn_vi_and_cy() -> (TestClient, TestClient, TestClient) {
  (add_with_role("Wyn", "whip"), add_with_role("Vi", "whip"), add_clerk("Cy"))
}

test "a whip who isn't the admin can't add an account, whatever they send" {
  with_server(() => {
    wyn = add_with_role("Wyn", "whip")
    for role in ["whip", "clerk", "king"] {
      expect wyn.post("/accounts", named("Mallory").put("role", role).finish()).status() == 403
    }

    expect wyn.post("/accounts", "").status() == 403
    expect test_db.rows("select id from account").size == 2
  })
}

test "a whip can replace their own token, but nobody else's" {
  with_server(() => {
    (wyn, vi, cy) = add_wyn_vi_and_cy()
    for id in ["1", "3", "4", "99", "0", "-2", "03", "99999999999999999999", "vi"] {
      expect wyn.post("/accounts/{id}/token", "").status() == 403
    }

    reply = wyn.post("/accounts/2/token", "")
    expect reply.status() == 201
    renewed = with_token("Wyn", reply.text_at("token"))
    expect [wyn, renewed, vi, cy].map(each => each.get("/seats").status()) == [401, 200, 200, 200]
    expect renewed.post("/accounts/3/token", "").status() == 403
  })
}

test "the admin is told if there's no account to issue a token for" {
  with_server(() => {
    for id in ["2", "0", "vi"] {
      expect whip().post("/accounts/{id}/token", "").status() == 404
    }
  })
}

test "a new whip decides leave in their own name" {
  with_server(() => {
    bo = add_with_role("bo", "whip")
    _ = open_house(1, 0).schedule("2027-03-09")
    expect ask_leave(1, "2027-03-09", "2027-03-09").text_at("leave.status") == "pending"
    expect bo.post("/leaves/1/grant", "").int_at("decided_by") == 2
  })
}
