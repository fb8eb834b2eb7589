import error
import keys { KeyChecks }
import tasks
import server/db
import server/scenarios { Reply, TestClient, anonymous, wait }
import server/test_db
import ./helpers {
  add_clerk, add_with_role, column, created, march, named, open_house, outcome, refusal, test_keys,
  whip, with_server, with_token, with_upgrade,
}

with scenarios
with Keys, KeyChecks = test_keys()

test "only a whip hands out tokens, and a new token ends the last one" {
  with_server(() => {
    ann = add_clerk("ann")
    expect ann.get("/seats").status() == 200 and anonymous().get("/seats").status() == 401
    expect ann.post("/accounts/2/token", "").status() == 403
    expect whip().post("/accounts/2/token", "").status() == 201
    expect ann.get("/seats").status() == 401
  })
}

test "each account has one token that works, which is the last that it was given" {
  with_server(() => {
    // Accounts 1 to 3, which are one of each kind.
    first_holders = [whip(), add_with_role("bo", "whip"), add_clerk("ann")]
    for at, first in first_holders {
      var holders: List<TestClient> = [first]
      for _ in 0..2 {
        reply = whip().post("/accounts/{at + 1}/token", "")
        if reply.status() == 201 { holders.push(with_token("next", reply.text_at("token"))) }
        expect holders.map(holder => holder.get("/seats").status())
          == List.filled(holders.size - 1, 401) + [200]
      }
    }
  })
}

test "a request for a token ignores its idempotency key, unlike other writes" {
  with_server(() => {
    _ = open_house(8, 4)
    id = created(whip().post("/accounts", named("Cy").put("role", "clerk").finish()))
    asker = whip().with_header("idempotency-key", "token")
    replies = List.filled_by(2, _ => asker.post("/accounts/{id}/token", ""))
    expect replies.map(reply => reply.status()) == [201, 201]
    expect replies.map(reply => with_token("Cy", reply.text_at("token")).get("/seats").status())
      == [401, 200]

    adder = whip().with_header("idempotency-key", "member")
    for _ in 0..2 {
      expect created(adder.post("/members", named("Ann").finish())) == 13
    }

    expect refusal(adder.post("/members", named("Bo").finish())) == "409 key_reused"
  })
}

test "the admin's token is a setting, so they aren't told that it has been replaced" {
  with_server(() => {
    expect refusal(whip().post("/accounts/1/token", "")) == "409 admin_token"
    expect whip().get("/seats").status() == 200
  })
}

test "an upgrade ends a token that was stored for the admin, and nobody else's" {
  old_rows: Sql = """
    update account set token_hash = 'first';
    insert into account (name, role, token_hash) values ('bo', 'whip', 'second')
    """
  with_upgrade(:one_admin_token, old_rows, () => {
    expect test_db.rows("select id from account where token_hash is not null") == [["2"]]
  })
}

test "a clerk can't add an account of either role, or take a whip's token" {
  with_server(() => {
    ann = add_clerk("ann")
    for role in ["whip", "clerk"] {
      body = named("Mallory").put("role", role).finish()
      expect ann.post("/accounts", body).status() == 403
      expect anonymous().post("/accounts", body).status() == 401
    }

    expect ann.post("/accounts/1/token", "").status() == 403
    expect test_db.rows("select id from account").size == 2
  })
}

// Accounts 2, 3 and 4.
fn add_wyn_vi_and_cy() -> (TestClient, TestClient, TestClient) {
  (add_with_role("Wyn", "whip"), add_with_role("Vi", "whip"), add_clerk("Cy"))
}

test "a whip who isn't the admin can't add an account, whatever they send" {
  with_server(() => {
    wyn = add_with_role("Wyn", "whip")
    for role in ["whip", "clerk", "king"] {
      expect wyn.post("/accounts", named("Mallory").put("role", role).finish()).status() == 403
    }

    expect wyn.post("/accounts", "").status() == 403
    expect test_db.rows("select id from account").size == 2
  })
}

test "a whip can replace their own token, but nobody else's" {
  with_server(() => {
    (wyn, vi, cy) = add_wyn_vi_and_cy()
    for id in ["1", "3", "4", "99", "0", "-2", "03", "99999999999999999999", "vi"] {
      expect wyn.post("/accounts/{id}/token", "").status() == 403
    }

    reply = wyn.post("/accounts/2/token", "")
    expect reply.status() == 201
    renewed = with_token("Wyn", reply.text_at("token"))
    expect [wyn, renewed, vi, cy].map(each => each.get("/seats").status()) == [401, 200, 200, 200]
    expect renewed.post("/accounts/3/token", "").status() == 403
  })
}

test "the admin is told if there's no account to issue a token for" {
  with_server(() => {
    for id in ["2", "0", "vi"] {
      expect whip().post("/accounts/{id}/token", "").status() == 404
    }
  })
}

test "a new whip decides leave in their own name" {
  with_server(() => {
    bo = add_with_role("bo", "whip")
    _ = open_house(1, 0).schedule(march(9))
    expect outcome(1, march(9), march(9)) == "pending"
    expect bo.post("/leaves/1/grant", "").int_at("decided_by") == 2
  })
}

// ## Listing and closing

fn close_account(id: Int) -> Reply { whip().post("/accounts/{id}/close", "") }

test "a whip can list the accounts, a page at a time, and a clerk can't" {
  with_server(() => {
    (wyn, _, cy) = add_wyn_vi_and_cy()
    listed = [
      `{"id":1,"name":"admin","role":"whip","is_closed":false}`,
      `{"id":2,"name":"Wyn","role":"whip","is_closed":false}`,
      `{"id":3,"name":"Vi","role":"whip","is_closed":false}`,
      `{"id":4,"name":"Cy","role":"clerk","is_closed":false}`,
    ]
    expect wyn.get("/accounts").json_at("items") == "[{listed.join(",")}]"
    after = wyn.get("/accounts?limit=3").text_at("next")
    expect wyn.get("/accounts?after={after}").json_at("items") == "[{listed[3]}]"
    expect cy.get("/accounts").status() == 403
  })
}

test "nobody but the admin can close an account, even their own" {
  with_server(() => {
    (wyn, vi, cy) = add_wyn_vi_and_cy()
    for id in ["1", "2", "3", "4", "99", "vi"] {
      expect [wyn, cy].map(each => each.post("/accounts/{id}/close", "").status()) == [403, 403]
    }

    expect [wyn, vi, cy].all(each => each.get("/seats").status() == 200)
  })
}

test "a closed account's token stops working for good, and its decisions stand" {
  with_server(() => {
    (wyn, vi, cy) = add_wyn_vi_and_cy()
    _ = open_house(3, 2).schedule(march(2))
    expect outcome(1, march(2), march(2)) == "pending"
    expect wyn.post("/leaves/1/grant", "").status() == 200

    closed = `{"id":2,"name":"Wyn","role":"whip","is_closed":true}`
    for _ in 0..2 {
      reply = close_account(2)
      expect reply.status() == 200 and reply.body == closed
      expect wyn.get("/seats").status() == 401 and wyn.post("/accounts/2/token", "").status() == 401
      expect refusal(whip().post("/accounts/2/token", "")) == "409 account_closed"
    }

    expect vi.get("/accounts").json_at("items.1") == closed
    leaves = cy.get("/leaves")
    expect leaves.text_at("items.0.status") == "granted"
      and leaves.int_at("items.0.decided_by") == 2

    expect close_account(4).status() == 200 and cy.get("/seats").status() == 401
    expect vi.post("/accounts/4/token", "").status() == 403
  })
}

test "the admin's account can't be closed, and nor can one that isn't there" {
  with_server(() => {
    expect refusal(close_account(1)) == "409 admin_account"
    expect close_account(99).status() == 404
    expect whip().get("/accounts").json_at("items.0.is_closed") == "false"
  })
}

test "a token that's asked for just as its account is closed doesn't work" {
  with_server(() => {
    wyn = add_with_role("Wyn", "whip")
    asker = each(wyn, whip())
    first = each(0, 1)
    replies = simulate(only: [], () => tasks.map_index(2, at => {
      if at == first { close_account(2) } else { asker.post("/accounts/2/token", "") }
    }))

    (closed, asked) = (replies[first], replies[1 - first])
    expect closed.status() == 200 and wyn.get("/seats").status() == 401
    if asked.status() == 201 {
      expect with_token("Wyn", asked.text_at("token")).get("/seats").status() == 401
    } else {
      expect asked.status() == 401 or refusal(asked) == "409 account_closed"
    }
  })
}

// The library signs a caller in again if their body took over 3 s. If they've gone by then, it
// answers 503, and it's their retry that gets 401.
test "a slow request can't be held open to outlast its account" {
  with_server(() => {
    slow = add_with_role("Wyn", "whip").with_slow_body(10s)
    statuses = tasks.map_index(2, at => {
      if at == 0 { return slow.post("/seats", named("North").finish()).status() }
      wait(5s)
      close_account(2).status()
    })

    expect statuses == [503, 200] and whip().get("/seats").int_at("items.size") == 0
    expect slow.post("/seats", named("North").finish()).status() == 401
  })
}

test "the database itself refuses to reopen an account" {
  with_server(() => {
    _ = (add_clerk("Cy"), close_account(2))
    with db.Pool = db.new_pool(), db.Db = test_db.of_scene() {
      expect db.execute("update account set is_closed = false") fails error.Error {
        status: 500,
        ..,
      }
    }
  })
}

test "an upgrade leaves every account open, and its token working" {
  old_rows: Sql = """
    insert into account (name, role, token_hash)
    values ('Wyn', 'whip', sha256('old-whip')), ('Cy', 'clerk', sha256('old-clerk'))
    """
  with_upgrade(:closing_accounts, old_rows, () => {
    expect with_token("Cy", "old-clerk").get("/seats").status() == 200
    page = with_token("Wyn", "old-whip").get("/accounts")
    expect column<Text>(page, "items", "name") == ["admin", "Wyn", "Cy"]
    expect column<Bool>(page, "items", "is_closed") == [false, false, false]
  })
}
