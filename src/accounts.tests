import keys
import server/scenarios { TestClient }
import ./helpers { new_account, admin, is_refused, with_server, with_token }

with scenarios
with Keys, keys.KeyChecks = helpers.test_keys()

test "only an admin hands out tokens, and a new token ends the last one" {
  with_server(() => {
    cy = new_account("cy", "curator")
    expect cy.get("/sites").status() == 200 and scenarios.anonymous().get("/sites").status() == 401
    expect cy.post("/accounts/2/token", "").status() == 403
    expect admin().post("/accounts/2/token", "").status() == 201
    expect cy.get("/sites").status() == 401
  })
}

test "replacing the first admin's token isn't reported as done while the old one works" {
  with_server(() => {
    reply = admin().post("/accounts/1/token", "")
    expect admin().get("/sites").status() == 200
    expect is_refused(reply, "token_is_a_setting")
  })
}

test "every account has just one token that works, which is its latest" {
  with_server(() => {
    holders: List<TestClient> = [admin()] + Role.all.map(role => new_account(role.name, role.name))
    for at, holder in holders {
      reply = admin().post("/accounts/{at + 1}/token", "")
      is_replaced = reply.status() == 201
      expect holder.get("/sites").status() == if is_replaced { 401 } else { 200 }
      if is_replaced {
        expect with_token("new", reply.text_at("token")).get("/sites").status() == 200
      }
    }
  })
}
