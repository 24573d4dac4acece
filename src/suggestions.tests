import json
import keys
import server/scenarios
import ./helpers {
  added, admin, confirm, new_account, new_sample, pairs, rule_apart, set_trait, with_server,
}

with scenarios
with Keys, keys.KeyChecks = helpers.test_keys()

test "a donor number matches however it's punctuated, but only at the same institute" {
  with_server(() => {
    (a, b) = (
      new_sample("W-1", donor: ("USDA", "PI 1234")),
      new_sample("W-2", donor: ("U.S.D.A.", "pi-1234")),
    )
    _ = (
      new_sample("W-3", donor: ("CIMMYT", "PI 1234")),
      new_sample("W-4", donor: ("USDA", "PI 12345")),
    )
    set_trait(a, "color", "red")
    set_trait(b, "color", "white")

    found = admin().get("/suggestions")
    expect pairs(found) == [(a, b)]
    expect found.json_at("items.0.shared") == `[{"kind":"donor_number","text":"USDA PI 1234"}]`
    expect found.json_at("items.0.conflicting_traits") == `["color"]`
    expect pairs(admin().get("/samples/{b}/suggestions")) == [(b, a)]
    expect new_account("bo", "breeder").get("/suggestions").status() == 403
  })
}

test "a collection site matches within a crop, and an unknown one matches nothing" {
  with_server(() => {
    a = new_sample("W-1", site: "Cusco, Peru")
    b = new_sample("W-2", site: "cusco peru")
    _ = new_sample("M-1", site: "Cusco, Peru", crop: "maize")
    for n in 3..5 { _ = (new_sample("W-{n}"), new_sample("X-{n}", site: "?")) }

    expect pairs(admin().get("/suggestions")) == [(a, b)]

    expect admin().patch("/samples/{b}", `{"collection_site":null}`).status() == 204
    expect pairs(admin().get("/suggestions")) == []
  })
}

test "accents and leading zeros count in an origin, and n/a counts as a donor number" {
  with_server(() => {
    _ = (new_sample("A", site: "Cañete"), new_sample("B", site: "Canete"))
    _ = (new_sample("C", donor: ("USDA", "PI 1234")), new_sample("D", donor: ("USDA", "PI 001234")))
    expect pairs(admin().get("/suggestions")) == []

    (e, f) =
      (new_sample("E", donor: ("unknown", "n/a")), new_sample("F", donor: ("unknown", "n/a")))
    found = admin().get("/suggestions")
    expect pairs(found) == [(e, f)] and found.text_at("items.0.strength") == "strong"
  })
}

test "each pair is suggested once, until it's grouped" {
  with_server(() => {
    [a, b, c] = alike("W", 3, site: "Crimea", donor: ("VIR", "7")) else panic("three were recorded")
    first = admin().get("/suggestions?limit=2")
    expect pairs(first) == [(a, b), (a, c)] and first.int_at("items.0.shared.size") == 2
    expect pairs(admin().get("/suggestions?after={first.text_at("next")}")) == [(b, c)]
    expect admin().get("/suggestions?after=1").status() == 400

    _ = added(confirm([a, b]))
    expect pairs(admin().get("/suggestions")) == [(a, c), (b, c)]
  })
}

test "shared names are listed once each, as the first sample spells and orders them" {
  with_server(() => {
    a = new_sample("W-1", site: "Crimea", names: [
      "Turkey Red", "?", "Kharkof", "TURKEY RED", "Crimean",
    ])
    b = new_sample("W-2", site: "Crimea", names: ["crimean", "Malakof", "?", "turkey-red"])
    _ = new_sample("W-3", names: ["Turkey Red", "Crimea"])  // A name alone suggests nothing.

    found = admin().get("/suggestions")
    expect pairs(found) == [(a, b)]
    expect found.json_at("items.0.shared") == `[{"kind":"collection_site","text":"Crimea"}]`
    expect found.json_at("items.0.shared_names") == `["Turkey Red","Crimean"]`
    expect admin().get("/samples/{b}/suggestions").json_at("items.0.shared_names")
      == `["crimean","turkey-red"]`

    expect admin().patch("/samples/{b}", `{"names":[]}`).status() == 204
    expect admin().get("/suggestions").json_at("items.0.shared_names") == "[]"
  })
}

// ## Ranking

// Records samples that differ only in their numbers.
fn alike(
  prefix: Str,
  count: Int,
  site: Str? = none,
  donor: (Str, Str)? = none,
  names: [Text] = [],
  crop: Str = "wheat",
) -> List<Int> {
  List.filled_by(count, n => new_sample("{prefix}-{n}", site, donor, names, crop))
}

// Each pair of these samples, in order.
fn all_pairs(ids: [Int], strength: Strength) -> List<Place> {
  ids.flat_map(a => ids.filter(b => a < b).map(b => place(a, b, strength)))
}

fn place(sample_id: Int, other_id: Int, strength: Strength) -> Place {
  Place { strength, sample_id, other_id }
}

fn places(page: scenarios.Reply) -> List<Place> {
  json.parse(page.body)
    .at("items")
    .items()
    .map(
      item => place(
        item.at("sample_id").int(),
        item.at("other_id").int(),
        item.at("strength").decode<Strength>(),
      )
    )
}

// Follows `next` to the end.
fn pages(path: Str, query: Str = "", take after: Text = "") -> List<List<Place>> {
  var found = List<List<Place>>()
  loop {
    page = admin().get("{path}?{query}&after={after}")
    found.push(places(page))
    after = json.parse(page.body).at("next").opt_text() else return found
  }
}

fn suggested(query: Str = "") -> List<Place> { pages("/suggestions", query).join([]) }

test "the best come first, and a site stops being common when it's down to 20 samples" {
  with_server(() => {
    vague = alike("W", 21, site: "Ethiopia")
    (c, d) = (new_sample("C", site: "Ambo"), new_sample("D", site: "Ambo"))
    (e, f) = (new_sample("E", donor: ("USDA", "PI 1")), new_sample("F", donor: ("usda", "pi-1")))
    (e_f, c_d) = (place(e, f, :strong), place(c, d, :likely))

    found = pages("/suggestions")
    expect found.map(page => page.size) == [100, 100, 12]
    expect found.join([]) == [e_f, c_d] + all_pairs(vague, :weak)
    expect suggested("strength=likely") == [c_d]
    for path in ["/suggestions", "/samples/{c}/suggestions"] {
      expect admin().get("{path}?strength=certain").status() == 400
      expect admin().get("{path}?after=certain-1-2").status() == 400
    }

    expect admin().patch("/samples/{vague[20]}", `{"collection_site":"Gondar"}`).status() == 204
    expect suggested() == [e_f] + all_pairs(vague[..20], :likely) + [c_d]
  })
}

test "a name that isn't common lifts a pair from a common site" {
  with_server(() => {
    others = alike("W", 19, site: "Ethiopia", names: ["Local"])
    a = new_sample("A", site: "Ethiopia", names: ["Local", "Turkey Red"])
    b = new_sample("B", site: "Ethiopia", names: ["Local", "turkey-red"])
    c = new_sample("C", names: ["Turkey Red"])

    expect suggested() == [place(a, b, :likely)] + all_pairs(others + [a, b], :weak)[..209]
    expect admin().get("/suggestions").json_at("items.0.shared_names") == `["Local","Turkey Red"]`

    own = pages("/samples/{a}/suggestions").join([])
    expect own == [place(a, b, :likely)] + others.map(id => place(a, id, :weak))
    expect pages("/samples/{a}/suggestions", "strength=weak").join([])[..] == own[1..]
    expect pages("/samples/{c}/suggestions").join([]) == []
  })
}

test "what's common is counted within a crop, and grouped samples count" {
  with_server(() => {
    donor = ("VIR", "unknown")
    (wheat, barley) = (alike("W", 20, donor: donor), alike("B", 2, donor: donor, crop: "barley"))

    expect suggested() == all_pairs(wheat, :strong) + all_pairs(barley, :strong)
    expect suggested("crop=Barley") == all_pairs(barley, :strong) and suggested("crop=rye") == []

    _ = added(confirm(wheat[..2]))
    more = new_sample("One more", donor: donor)
    expect suggested() == all_pairs(barley, :strong) + all_pairs(wheat + [more], :weak)[1..]
    expect suggested("crop=barley&strength=weak") == []
  })
}

test "grouping and ruling between pages makes the later ones skip and repeat nothing" {
  with_server(() => {
    ids = alike("W", 30, site: "Ethiopia")
    first = admin().get("/suggestions")
    expect pairs(first).last() == some((ids[3], ids[19]))

    _ = (added(rule_apart([ids[3], ids[19]])), added(confirm(ids[..2])))
    rest = pages("/suggestions", after: first.text_at("next")).join([])
    expect rest.size == 335 and places(first) + rest == all_pairs(ids, :weak)
  })
}

// ## Against a plain list of the pairs

type Site = crimea | cusco
type Donor = usda | vir

data Drawn { site: Site?, donor: Donor?, is_grouped: Bool }
type Collection = List<Drawn> where it.size <= 7
type PageSize = Int where 1 <= it <= 4

fn Drawn.record(self, number: Str) -> Int {
  new_sample(number, @site?.name, @donor.map(donor => (donor.name, "7")))
}

fn Drawn.shares_donor_with(self, other: Drawn) -> Bool {
  @donor is not none and @donor == other.donor
}

fn Drawn.is_suggested_with(self, other: Drawn) -> Bool {
  shares_site = @site is not none and @site == other.site
  (shares_site or @shares_donor_with(other)) and not (@is_grouped and other.is_grouped)
}

// No origin is common among so few samples.
fn best_first(drawn: Collection, listed: [(Int, Int)]) -> List<(Int, Int)> {
  listed.sorted_by(((a, b)) => not drawn[a - 1].shares_donor_with(drawn[b - 1]))
}

// Each page but the last has to be full, and only the last has no `next`.
fn expect_pages(path: Str, size: PageSize, expected: [(Int, Int)]) {
  var after = ""
  for start in 0..max(expected.size, 1) by size {
    page = admin().get("{path}?limit={size}&after={after}")
    expect pairs(page)[..] == expected[start..].first_items(size)
    after = json.parse(page.body).at("next").opt_text() else ""
    expect after.is_empty() == (start + size >= expected.size)
  }
}

test "the pages have just the pairs that share an origin" (drawn: Collection, size: PageSize) {
  set_time_limit(5m)
  with_server(() => {
    ids = List.filled_by(drawn.size, at => drawn[at].record("W-{at}"))
    grouped = ids.filter(id => drawn[id - 1].is_grouped)
    if grouped.size >= 2 { _ = added(confirm(grouped)) }

    var each_once = List<(Int, Int)>()
    for id in ids {
      own = ids
        .filter(other => other != id and drawn[id - 1].is_suggested_with(drawn[other - 1]))
        .map(other => (id, other))
      expect_pages("/samples/{id}/suggestions", size, best_first(drawn, own))
      each_once += own.filter(((_, other)) => id < other)
    }

    expect_pages("/suggestions", size, best_first(drawn, each_once))
  })
}

// ## Against a plain ranking

type Variety = local | turkey_red

data Passport { site: Site?, donor: Donor?, name: Variety? }
type Passports = List<Passport> where 2 <= it.size <= 7

// Three more samples with one of these make it common.
const usual = Passport { site: :crimea, donor: :usda, name: :local }
const usual_count = 18

fn Passport.record(self, number: Str) -> Int {
  id = Drawn { site: @site, donor: @donor, is_grouped: false }.record(number)
  if @name is some(name) {
    expect admin().patch("/samples/{id}", json.object().put("names", [name.name]).finish()).status()
      == 204
  }

  id
}

fn plain_strength(all: [Passport], a: Passport, b: Passport) -> Strength? {
  shares_donor = a.donor is not none and a.donor == b.donor
  shares_site = a.site is not none and a.site == b.site
  shares_name = a.name is not none and a.name == b.name
  if not shares_donor and not shares_site { return none }
  if shares_donor and all.count(other => other.donor == a.donor) <= 20 { return :strong }
  if shares_site and all.count(other => other.site == a.site) <= 20 { return :likely }
  if shares_name and all.count(other => other.name == a.name) <= 20 { return :likely }
  :weak
}

test "each pair has its strength, on either side of the limit for common" (
  drawn: Passports,
  only: Strength,
) {
  set_time_limit(5m)
  with_server(() => {
    all = drawn + List.filled(usual_count, usual)
    ids = List.filled_by(all.size, at => all[at].record("W-{at}"))
    _ = added(confirm(ids[drawn.size..]))  // so that the list stays short

    var expected = List<Place>()
    for a in ids[..drawn.size] {
      for b in ids[a..] {
        expected.push(place(a, b, plain_strength(all, all[a - 1], all[b - 1]) else continue))
      }
    }

    expected.sort_by(found => Int(found.strength))
    expect suggested("limit=7") == expected
    expect suggested("strength={only}") == expected.filter(found => found.strength == only)
    expect pages("/samples/1/suggestions", "limit=7").join([])
      == expected.filter(found => found.sample_id == 1)
  })
}
