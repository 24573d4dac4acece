import keys
import server/scenarios
import ./helpers { new_account, admin, with_server }

with scenarios
with Keys, keys.KeyChecks = helpers.test_keys()

test "only an admin hands out tokens, and a new token ends the last one" {
  with_server(() => {
    cy = new_account("cy", "curator")
    expect cy.get("/sites").status() == 200 and scenarios.anonymous().get("/sites").status() == 401
    expect cy.post("/accounts/2/token", "").status() == 403
    expect admin().post("/accounts/2/token", "").status() == 201
    expect cy.get("/sites").status() == 401
  })
}
