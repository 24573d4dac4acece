import json
import keys
import server/scenarios
import ./helpers { added, admin, confirm, new_account, new_sample, set_trait, with_server }

with scenarios
with Keys, keys.KeyChecks = helpers.test_keys()

fn donated(number: Str, institute: Str, as_number: Str) -> Int {
  donor = json.object().put("institute", institute).put("number", as_number).finish()
  new_sample(number, `"donor_numbers":[` + donor + "]")
}

fn pairs(reply: scenarios.Reply) -> List<(Int, Int)> {
  List.filled_by(reply.int_at("items.size"), i => {
    (reply.int_at("items.{i}.sample_id"), reply.int_at("items.{i}.other_id"))
  })
}

test "a donor number matches however it's punctuated, but only at the same institute" {
  with_server(() => {
    (a, b) = (donated("W-1", "USDA", "PI 1234"), donated("W-2", "U.S.D.A.", "pi-1234"))
    _ = (donated("W-3", "CIMMYT", "PI 1234"), donated("W-4", "USDA", "PI 12345"))
    set_trait(a, "color", "red")
    set_trait(b, "color", "white")

    found = admin().get("/suggestions")
    expect pairs(found) == [(a, b)]
    expect found.json_at("items.0.shared") == `[{"kind":"donor_number","text":"USDA PI 1234"}]`
    expect found.json_at("items.0.conflicting_traits") == `["color"]`
    expect pairs(admin().get("/samples/{b}/suggestions")) == [(b, a)]
    expect new_account("bo", "breeder").get("/suggestions").status() == 403
  })
}

test "a collection site matches within a crop, and an unknown one matches nothing" {
  with_server(() => {
    a = new_sample("W-1", `"collection_site":"Cusco, Peru"`)
    b = new_sample("W-2", `"collection_site":"cusco peru"`)
    _ = added(
      admin().post("/samples", `{"number":"M-1","crop":"maize","collection_site":"Cusco, Peru"}`)
    )
    for n in 3..5 {
      _ = (new_sample("W-{n}"), new_sample("X-{n}", `"collection_site":"?"`))
    }

    expect pairs(admin().get("/suggestions")) == [(a, b)]

    expect admin().patch("/samples/{b}", `{"collection_site":null}`).status() == 204
    expect pairs(admin().get("/suggestions")) == []
  })
}

test "each pair is suggested once, until it's grouped" {
  with_server(() => {
    both = `"collection_site":"Crimea","donor_numbers":[{"institute":"VIR","number":"7"}]`
    (a, b, c) = (new_sample("W-1", both), new_sample("W-2", both), new_sample("W-3", both))
    first = admin().get("/suggestions?limit=2")
    expect pairs(first) == [(a, b), (a, c)] and first.int_at("items.0.shared.size") == 2
    expect pairs(admin().get("/suggestions?after={first.text_at("next")}")) == [(b, c)]
    expect admin().get("/suggestions?after=1").status() == 400

    _ = added(confirm([a, b]))
    expect pairs(admin().get("/suggestions")) == [(a, c), (b, c)]
  })
}

test "shared names are listed once each, as the first sample spells and orders them" {
  with_server(() => {
    site = `"collection_site":"Crimea",`
    a = new_sample("W-1", site + `"names":["Turkey Red","?","Kharkof","TURKEY RED","Crimean"]`)
    b = new_sample("W-2", site + `"names":["crimean","Malakof","?","turkey-red"]`)
    _ = new_sample("W-3", `"names":["Turkey Red","Crimea"]`)  // A name alone suggests nothing.

    found = admin().get("/suggestions")
    expect pairs(found) == [(a, b)]
    expect found.json_at("items.0.shared") == `[{"kind":"collection_site","text":"Crimea"}]`
    expect found.json_at("items.0.shared_names") == `["Turkey Red","Crimean"]`
    expect admin().get("/samples/{b}/suggestions").json_at("items.0.shared_names")
      == `["crimean","turkey-red"]`

    expect admin().patch("/samples/{b}", `{"names":[]}`).status() == 204
    expect admin().get("/suggestions").json_at("items.0.shared_names") == "[]"
  })
}

// ## Against a plain list of the pairs

type Place = crimea | cusco
type Donor = usda | vir

data Drawn { site: Place?, donor: Donor?, is_grouped: Bool }
type Collection = List<Drawn> where it.size <= 7
type PageSize = Int where 1 <= it <= 4

fn Drawn.record(self, number: Str) -> Int {
  var members = List<Text>()
  if @site is some(site) { members.push(`"collection_site":` + json.quote(site.name)) }
  if @donor is some(donor) {
    members.push(`"donor_numbers":[{"number":"7","institute":` + json.quote(donor.name) + "}]")
  }

  new_sample(number, members.join(","))
}

fn Drawn.is_suggested_with(self, other: Drawn) -> Bool {
  shares_site = @site is not none and @site == other.site
  shares_donor = @donor is not none and @donor == other.donor
  (shares_site or shares_donor) and not (@is_grouped and other.is_grouped)
}

// Each page but the last has to be full, and only the last has no `next`.
fn expect_pages(path: Str, size: PageSize, expected: [(Int, Int)]) {
  var after = ""
  for start in 0..max(expected.size, 1) by size {
    page = admin().get("{path}?limit={size}&after={after}")
    expect pairs(page)[..] == expected[start..].first_items(size)
    after = json.parse(page.body).at("next").opt_text() else ""
    expect after.is_empty() == (start + size >= expected.size)
  }
}

test "the pages have just the pairs that share an origin" (drawn: Collection, size: PageSize) {
  set_time_limit(5m)
  with_server(() => {
    ids = List.filled_by(drawn.size, at => drawn[at].record("W-{at}"))
    grouped = ids.filter(id => drawn[id - 1].is_grouped)
    if grouped.size >= 2 { _ = added(confirm(grouped)) }

    var each_once = List<(Int, Int)>()
    for id in ids {
      own = ids
        .filter(other => other != id and drawn[id - 1].is_suggested_with(drawn[other - 1]))
        .map(other => (id, other))
      expect_pages("/samples/{id}/suggestions", size, own)
      each_once += own.filter(((_, other)) => id < other)
    }

    expect_pages("/suggestions", size, each_once)
  })
}
