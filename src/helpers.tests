// The tests of routes run the real server beside an empty database, on a simulated network and
// clock. The clock starts on 2027-03-01.
import json { Json }
import keys { FakeKeys }
import sql
import server/db { Db, Schema }
import server/scenarios { Reply, TestClient, as_user }
import server/test_db
import ./database
import ./main

const admin_token: Str = "the admin's token for tests"

// The test database accepts any client, so its password is empty.
pub fn test_keys() -> FakeKeys {
  FakeKeys.with_keys([("DATABASE_URL", "".bytes), ("ADMIN_TOKEN", admin_token.bytes)])
}

pub fn with_server(scene: fn()) { test_db.run(main.main, database.Migrations.steps, scene) }

pub fn with_token(name: Str, token: Str) -> TestClient {
  as_user(name).with_header("authorization", "Bearer {token}")
}

pub fn admin() -> TestClient { with_token("admin", admin_token) }

pub fn new_account(name: Str, role: Str) -> TestClient {
  id = added(admin().post("/accounts", json.object().put("name", name).put("role", role).finish()))
  with_token(name, admin().post("/accounts/{id}/token", "").text_at("token"))
}

// Returns the id of what a request recorded.
pub fn added(reply: Reply) -> Int {
  expect reply.status() == 201
  reply.int_at("id")
}

pub fn is_refused(reply: Reply, code: Str) -> Bool {
  reply.status() == 409 and reply.text_at("code") == code
}

fn add_site(name: Str) -> Reply {
  admin().post("/sites", json.object().put("name", name).finish())
}

pub fn new_site(name: Str) -> Int { added(add_site(name)) }

// Tries to add a site with this name.
pub fn is_taken(name: Str) -> Bool { is_refused(add_site(name), "name_taken") }

data Donor is Json { institute: Text, number: Text }

// `site` is where it was collected, and `donor` is an institute with its number for the sample.
pub fn new_sample(
  number: Str,
  site: Str? = none,
  donor: (Str, Str)? = none,
  names: [Text] = [],
  crop: Str = "wheat",
) -> Int {
  var body = json.object().put("crop", crop).put("number", number)
  if site is some(name) { body = body.put("collection_site", name) }
  if donor is some((institute, theirs)) {
    body = body.put("donor_numbers", [Donor { institute, number: theirs }])
  }

  if not names.is_empty() { body = body.put("names", names) }
  added(admin().post("/samples", body.finish()))
}

pub fn new_samples(numbers: [Str], site: Str? = none) -> List<Int> {
  numbers.map(number => new_sample(number, site))
}

// Sends a write straight to the database, and returns the name of the rule that stopped it, if any.
pub fn broken_rule(statement: sql.Statement) -> Text? {
  with db.Pool = db.new_pool(), Db = test_db.of_scene() {
    db.transaction(tx => tx.execute(statement)) catch e {
      message = e.operator_message()
      return message.strip_prefix("it broke the rule ") else panic("no rule stopped it: {message}")
    }
  }

  none
}

pub fn breaks_rule(rule: Str, statement: sql.Statement) -> Bool { broken_rule(statement) == rule }

// A write that retires these samples, with none of the route's checks.
pub fn retirement_of(samples: [Int]) -> sql.Statement {
  "update sample set retired_at = now() where id = any({samples})"
}

pub fn set_trait(sample: Int, name: Str, value: Str) {
  body = json.object().put("name", name).put("value", value).finish()
  expect admin().post("/samples/{sample}/traits", body).status() == 204
}

pub fn new_trial(sample: Int, name: Str) -> Int {
  body = json.object().put("name", name).put("year", 1998).put("result", "No rust.").finish()
  added(admin().post("/samples/{sample}/trials", body))
}

pub fn new_packet(
  sample: Int,
  site: Int,
  seeds: Int,
  germination: Int = 90,
  conditions: [Str] = [],
  tested_on: Str = "2027-01-01",
  origin: Text? = none,
) -> Int {
  body = json.object()
    .put("site_id", site)
    .put("seeds", seeds)
    .put("origin", origin else "Donor of sample {sample}")
    .put("conditions", conditions)
    .object("germination", json.object().put("percent", germination).put("tested_on", tested_on))
  added(admin().post("/samples/{sample}/packets", body.finish()))
}

pub fn retest(packet: Int, percent: Int, tested_on: Str = "2027-03-01") -> Reply {
  body = json.object().put("percent", percent).put("tested_on", tested_on).finish()
  admin().put("/packets/{packet}/germination", body)
}

pub fn recount(packet: Int, seeds: Int) -> Reply {
  admin().put("/packets/{packet}/seeds", json.object().put("seeds", seeds).finish())
}

pub fn confirm(samples: [Int], reason: Str? = none) -> Reply {
  var body = json.object().put("sample_ids", samples)
  if reason is some(text) { body = body.put("reason", text) }
  admin().post("/groups", body.finish())
}

// Returns the id of its group as JSON, which is "null" if it has none.
pub fn group_of(sample: Int) -> Text { admin().get("/samples/{sample}").json_at("group_id") }

pub fn take_out_of(group: Int, sample: Int) -> Reply {
  admin().delete("/groups/{group}/samples/{sample}")
}

pub fn rule_apart(samples: [Int], reason: Str = "Their DNA differs.") -> Reply {
  body = json.object().put("sample_ids", samples).put("reason", reason).finish()
  admin().post("/distinctions", body)
}

pub fn withdraw_distinction(id: Int, reason: Str = "The labels were swapped.") -> Reply {
  admin().post("/distinctions/{id}/withdrawal", json.object().put("reason", reason).finish())
}

pub fn plan_of(group: Int) -> Reply { admin().get("/groups/{group}/retirement-plan") }

pub fn try_to_retire(sample: Int) -> Reply { admin().post("/samples/{sample}/retirement", "") }

pub fn ask_for(breeder: TestClient, sample: Int, seeds: Int = 10) -> Reply {
  breeder.post("/requests", json.object().put("sample_id", sample).put("seeds", seeds).finish())
}

pub fn served_by(request: Int) -> Int { admin().get("/requests/{request}").int_at("sample_id") }

pub fn ship(request: Int, packet: Int) -> Reply {
  admin().post("/requests/{request}/shipment", json.object().put("packet_id", packet).finish())
}

// The ids in a page of suggestions.
pub fn pairs(reply: Reply) -> List<(Int, Int)> {
  List.filled_by(reply.int_at("items.size"), i => {
    (reply.int_at("items.{i}.sample_id"), reply.int_at("items.{i}.other_id"))
  })
}
