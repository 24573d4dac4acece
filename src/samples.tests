import keys
import tasks
import server/scenarios
import ./helpers { admin, breaks_rule, is_refused, new_account, new_sample, with_server }

with scenarios
with Keys, keys.KeyChecks = helpers.test_keys()

test "a sample is shown as it was recorded, and found by its number" {
  with_server(() => {
    _ = new_sample("W-1")
    id = new_sample("W-2", donor: ("USDA", "PI 5"), names: ["Turkey Red"])
    shown = admin().get("/samples/{id}")
    expect shown.text_at("number") == "W-2" and shown.text_at("names.0") == "Turkey Red"
    expect shown.json_at("donor_numbers") == `[{"institute":"USDA","number":"PI 5"}]`
    expect admin().get("/samples").int_at("items.size") == 2
    expect admin().get("/samples?number=w-2").int_at("items.0.id") == id
    expect admin().get("/samples/99").status() == 404
  })
}

test "a number is used once, and never changes" {
  with_server(() => {
    id = new_sample("W-1")
    expect is_refused(admin().post("/samples", `{"number":"w-1 ","crop":"rye"}`), "number_taken")
    expect admin().patch("/samples/{id}", `{"number":"W-9"}`).status() == 400
    expect breaks_rule("sample_keeps_its_number", "update sample set number = 'W-9'")
  })
}

test "a technician's correction keeps the fields that it leaves out" {
  with_server(() => {
    id = new_sample("W-1", site: "Krym", names: ["Kanred"])
    change = `{"collection_site":"Crimea"}`
    expect new_account("bo", "breeder").patch("/samples/{id}", change).status() == 403
    expect new_account("tess", "technician").patch("/samples/{id}", change).status() == 204
    shown = admin().get("/samples/{id}")
    expect shown.text_at("collection_site") == "Crimea" and shown.text_at("names.0") == "Kanred"
  })
}

test "of two samples that take one number at once, one is saved, and the database refuses another" {
  with_server(() => {
    answers = simulate(only: [], () => {
      tasks.map_index(2, _ => admin().post("/samples", `{"number":"W-1","crop":"rye"}`))
    })

    expect answers.count(reply => reply.status() == 201) == 1
    expect answers.count(reply => is_refused(reply, "number_taken")) == 1
    expect breaks_rule(
      "new_sample_has_its_own_number",
      "insert into sample values (9, 'W-1', 'w-1', 'rye', array[]::text[], '[]')",
    )
  })
}
