import keys
import server/scenarios
import ./helpers {
  added, admin, confirm, new_account, new_packet, new_sample, new_site, new_trial, set_trait,
  with_server,
}

with scenarios
with Keys, keys.KeyChecks = helpers.test_keys()

test "a group's view has all its names, trials, sites and conditions" {
  with_server(() => {
    (lima, svalbard, _) = (new_site("Lima"), new_site("Svalbard"), new_site("Unused"))
    a = new_sample("W-1", names: ["Turkey Red"])
    b = new_sample("W-2", names: ["turkey red", "Crimean"])
    _ = new_packet(a, lima, 100, conditions: ["SMTA"])
    _ = new_packet(b, lima, 50, 20, ["smta", "Research only"])
    _ = new_packet(b, svalbard, 500, 20)
    _ = (new_trial(b, "Rust nursery"), new_trial(a, "Drought"))
    _ = new_trial(new_sample("W-3"), "Not in the group")

    view = new_account("bo", "breeder").get("/groups/{added(confirm([a, b]))}")
    expect view.int_at("primary_id") == a
    expect view.json_at("names")
      == `[{"text":"Turkey Red","sample_ids":[1,2]},{"text":"Crimean","sample_ids":[2]}]`
    expect view.json_at("conditions")
      == `[{"text":"SMTA","sample_ids":[1,2]},{"text":"Research only","sample_ids":[2]}]`
    expect view.int_at("sites.size") == 2
    expect view.json_at("sites.0")
      == `{"id":1,"name":"Lima","seeds":150,"has_viable_seed":true,"is_backup":false}`
    expect view.json_at("sites.1")
      == `{"id":2,"name":"Svalbard","seeds":500,"has_viable_seed":false,"is_backup":false}`
    expect view.int_at("trials.size") == 2
    expect view.text_at("trials.0.sample_number") == "W-2"
    expect view.text_at("trials.1.sample_number") == "W-1"

    // Grouping copies nothing from one packet to another.
    expect view.json_at("packets.0.conditions") == `["SMTA"]`
    expect view.json_at("packets.2.conditions") == "[]"
    expect view.text_at("packets.1.origin") == "Donor of sample {b}"
  })
}

test "a group's view keeps the reasons of the groups that it absorbed" {
  with_server(() => {
    ids = [1, 2, 3, 4].map(n => new_sample("W-{n}"))
    set_trait(ids[2], "color", "red")
    set_trait(ids[3], "color", "white")
    (kept, absorbed) = (added(confirm(ids[..2])), added(confirm(ids[2..], "Bleached.")))
    _ = added(confirm(ids[1..3]))

    view = admin().get("/groups/{kept}")
    expect view.int_at("decisions.size") == 3 and view.text_at("decisions.1.reason") == "Bleached."
    expect view.json_at("decisions.1.sample_ids") == "[3,4]"
    expect view.json_at("decisions.1.traits") == `["color"]`
    expect view.text_at("decisions.1.curator_name") == "admin"
    expect view.text_at("samples.3.traits.0.value") == "white"
    expect admin().get("/groups/{absorbed}").status() == 404
  })
}
