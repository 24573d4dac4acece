import keys
import server/scenarios
import ./helpers { admin, breaks_rule, new_sample, new_trial, with_server }

with scenarios
with Keys, keys.KeyChecks = helpers.test_keys()

test "a trial keeps the number of its sample" {
  with_server(() => {
    (id, other) = (new_sample("W-1"), new_sample("W-2"))
    _ = new_trial(id, "Rust nursery")
    expect breaks_rule("trial_is_final", "update trial set sample_number = 'W-2'")
    expect breaks_rule("trial_is_kept", "delete from trial")
    expect breaks_rule(
      "trial_has_its_samples_number",
      """
        insert into trial (sample_id, sample_number, name, year, result)
        values (1, 'W-2', 'Drought', 1998, 'Wilted.')
        """,
    )
    expect admin().get("/samples/{id}").text_at("trials.0.sample_number") == "W-1"
    expect admin().get("/samples/{other}").int_at("trials.size") == 0
  })
}

test "a trial can't be in a year that's still to come" {
  with_server(() => {
    path = "/samples/{new_sample("W-1")}/trials"
    expect admin().post(path, `{"name":"Rust","year":2028,"result":"None."}`).status() == 400
    expect admin().post(path, `{"name":"Rust","year":2027,"result":"None."}`).status() == 201
  })
}
