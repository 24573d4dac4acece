import keys
import tasks
import server/scenarios
import ./helpers { admin, breaks_rule, new_sample, set_trait, with_server }

with scenarios
with Keys, keys.KeyChecks = helpers.test_keys()

test "a trait has one value, however its name is spelled" {
  with_server(() => {
    id = new_sample("W-1")
    set_trait(id, "seed color", "white")
    set_trait(id, "Seed  Color", "red")
    set_trait(id, "awns", "long")
    expect admin().get("/samples/{id}").json_at("traits")
      == `[{"name":"awns","value":"long"},{"name":"Seed  Color","value":"red"}]`
    expect admin().post("/samples/9/traits", `{"name":"awns","value":"long"}`).status() == 404
  })
}

test "two values that are recorded at once leave one, and the database refuses a second" {
  with_server(() => {
    id = new_sample("W-1")
    _ = simulate(only: [], () => tasks.map_index(2, i => set_trait(id, "Height", "{100 + i}")))
    expect admin().get("/samples/{id}").int_at("traits.size") == 1
    expect breaks_rule(
      "new_trait_replaces_the_old",
      "insert into trait values (1, 'Height', 'height', '90', '90')",
    )
  })
}
