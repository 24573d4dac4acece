import json
import keys
import server/scenarios
import ./helpers { added, admin, confirm, new_account, new_sample, set_trait, with_server }

with scenarios
with Keys, keys.KeyChecks = helpers.test_keys()

fn donated(number: Str, institute: Str, as_number: Str) -> Int {
  donor = json.object().put("institute", institute).put("number", as_number).finish()
  new_sample(number, `"donor_numbers":[` + donor + "]")
}

fn pairs(reply: scenarios.Reply) -> List<(Int, Int)> {
  List.filled_by(reply.int_at("items.size"), i => {
    (reply.int_at("items.{i}.sample_id"), reply.int_at("items.{i}.other_id"))
  })
}

test "a donor number matches however it's punctuated, but only at the same institute" {
  with_server(() => {
    (a, b) = (donated("W-1", "USDA", "PI 1234"), donated("W-2", "U.S.D.A.", "pi-1234"))
    _ = (donated("W-3", "CIMMYT", "PI 1234"), donated("W-4", "USDA", "PI 12345"))
    set_trait(a, "color", "red")
    set_trait(b, "color", "white")

    found = admin().get("/suggestions")
    expect pairs(found) == [(a, b)]
    expect found.json_at("items.0.shared") == `[{"kind":"donor_number","text":"USDA PI 1234"}]`
    expect found.json_at("items.0.conflicting_traits") == `["color"]`
    expect pairs(admin().get("/samples/{b}/suggestions")) == [(b, a)]
    expect new_account("bo", "breeder").get("/suggestions").status() == 403
  })
}

test "a collection site matches within a crop, and an unknown one matches nothing" {
  with_server(() => {
    a = new_sample("W-1", `"collection_site":"Cusco, Peru"`)
    b = new_sample("W-2", `"collection_site":"cusco peru"`)
    _ = added(
      admin().post("/samples", `{"number":"M-1","crop":"maize","collection_site":"Cusco, Peru"}`)
    )
    for n in 3..5 {
      _ = (new_sample("W-{n}"), new_sample("X-{n}", `"collection_site":"?"`))
    }

    expect pairs(admin().get("/suggestions")) == [(a, b)]

    expect admin().patch("/samples/{b}", `{"collection_site":null}`).status() == 204
    expect pairs(admin().get("/suggestions")) == []
  })
}

test "each pair is suggested once, until it's grouped" {
  with_server(() => {
    both = `"collection_site":"Crimea","donor_numbers":[{"institute":"VIR","number":"7"}]`
    (a, b, c) = (new_sample("W-1", both), new_sample("W-2", both), new_sample("W-3", both))
    first = admin().get("/suggestions?limit=2")
    expect pairs(first) == [(a, b), (a, c)] and first.int_at("items.0.shared.size") == 2
    expect pairs(admin().get("/suggestions?after={first.text_at("next")}")) == [(b, c)]

    _ = added(confirm([a, b]))
    expect pairs(admin().get("/suggestions")) == [(a, c), (b, c)]
  })
}
