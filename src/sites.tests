import keys
import tasks
import server/scenarios
import ./helpers { admin, breaks_rule, is_refused, is_taken, new_account, new_site, with_server }

with scenarios
with Keys, keys.KeyChecks = helpers.test_keys()

test "a site can't be added twice under two spellings" {
  with_server(() => {
    _ = new_site("Main Vault")
    expect is_taken(" main  vault")
    expect admin().post("/sites", `{"name":" "}`).status() == 400
    expect admin().get("/sites").json_at("items") == `[{"id":1,"name":"Main Vault"}]`
  })
}

test "it takes a curator to add a site" {
  with_server(() => {
    expect new_account("tess", "technician").post("/sites", `{"name":"Lima"}`).status() == 403
    expect new_account("cy", "curator").post("/sites", `{"name":"Lima"}`).status() == 201
  })
}

test "one site can't pass for two by its spacing, or by an invisible character" {
  name = each("Coldroom 1", "Cold room 1\u{200B}")
  with_server(() => {
    _ = new_site("Cold room 1")
    expect is_taken(name)
  })
}

test "of two spellings that are added at once, one is taken, and the database refuses another" {
  with_server(() => {
    answers = simulate(only: [], () => {
      tasks.map([`{"name":"Lima"}`, `{"name":"LIMA"}`], body => admin().post("/sites", body))
    })

    expect answers.count(reply => reply.status() == 201) == 1
    expect answers.count(reply => is_refused(reply, "name_taken")) == 1
    expect breaks_rule("new_site_has_its_own_name", "insert into site values (9, 'Lima', 'lima')")
  })
}
