import keys
import server/scenarios
import ./helpers { admin, new_sample, set_trait, with_server }

with scenarios
with Keys, keys.KeyChecks = helpers.test_keys()

test "a trait has one value, however its name is spelled" {
  with_server(() => {
    id = new_sample("W-1")
    set_trait(id, "seed color", "white")
    set_trait(id, "Seed  Color", "red")
    set_trait(id, "awns", "long")
    expect admin().get("/samples/{id}").json_at("traits")
      == `[{"name":"awns","value":"long"},{"name":"Seed  Color","value":"red"}]`
    expect admin().post("/samples/9/traits", `{"name":"awns","value":"long"}`).status() == 404
  })
}
