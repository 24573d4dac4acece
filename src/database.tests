import keys
import sql
import server/scenarios
import server/test_db
import ./helpers { admin, breaks_rule, confirm, is_refused, new_packet, recount, try_to_retire }
import ./old_builds { Build, upgrade }

with scenarios
with Keys, keys.KeyChecks = helpers.test_keys()

fn upgraded_from_first_release(rows: [Sql], scene: fn()) {
  Build.first_release.with_database(rows, () => {
    upgrade()
    scene()
  })
}

// Sample 2 is the primary. Sample 3 was retired, and has more seed than that has left. It's one
// statement, so that the rules are only checked at its end.
const old_rows: Sql = """
  do $$ begin
  insert into site (name, name_key) values ('Lima', 'lima');
  insert into sample (number, number_key, crop, names, donor_numbers)
  select 'W-' || n, 'w-' || n, 'wheat', array[]::text[], '[]' from generate_series(1, 2) n;
  insert into sample_group (primary_id) values (2);
  update sample set group_id = 1;
  insert into sample (number, number_key, crop, names, donor_numbers, group_id, retired_at)
  values ('W-3', 'w-3', 'wheat', array[]::text[], '[]', 1, now());
  insert into packet (
    sample_id, site_id, origin, conditions, condition_keys, seeds, germination, tested_on)
  select n, 1, 'CIP', array['SMTA'], array['smta'], 100 * n, 90, '2027-01-01'
  from generate_series(1, 3) n;
  end $$
  """

test "the later rules can be added to a database that's in use" {
  upgraded_from_first_release([old_rows], () => {
    expect admin().get("/groups/1").int_at("primary_id") == 2
    expect recount(2, 0).status() == 204 and admin().get("/groups/1").int_at("primary_id") == 1
  })
}

const old_test: Sql = "update packet set tested_on = '1975-05-01' where id = 2"

test "a group that was saved with a primary tested long ago goes by its fresh seed" {
  upgraded_from_first_release([old_rows, old_test], () => {
    expect admin().get("/groups/1").int_at("primary_id") == 1
    expect admin().get("/groups").int_at("items.0.primary_id") == 1
    expect is_refused(try_to_retire(1), "is_primary") and is_refused(try_to_retire(3), "retired")
  })
}

// Sites 1 and 2 are one place, samples 2 and 3 have one number, and sample 3 has one trait twice.
// Samples 1 and 2 were grouped with no reason, though their seed colors conflict.
const old_spellings: Sql = """
  do $$ declare unseen text = chr(173); begin
  insert into site (name, name_key)
  select name, name from unnest(array['cold room', 'coldroom', 'main vault']) name;
  insert into sample (number, number_key, crop, names, donor_numbers)
  select number, number, 'wheat', array[]::text[], '[]'
  from unnest(array[unseen || ' w-1', 'w-2' || unseen, 'w-2']) number;
  insert into trait (sample_id, name, name_key, value, value_key)
  select id, name, name, value, value from (values
    (1, 'seed color', 'red'), (2, 'seedcolor', 'white'),
    (1, 'awn type', 'long'), (3, 'awn type', 'long' || unseen), (3, 'awn ty pe', 'long')
  ) old (id, name, value);
  insert into sample_group (primary_id) values (2);
  update sample set group_id = 1 where id < 3;
  insert into packet (
    sample_id, site_id, origin, conditions, condition_keys, seeds, germination, tested_on)
  values (2, 1, 'CIP', array['SMTA' || unseen], array['smta' || unseen], 1, 90, '2027-01-01');
  end $$
  """

test "what was recorded under the earlier keys is matched by the present ones" {
  upgraded_from_first_release([old_spellings], () => {
    expect is_refused(admin().post("/sites", `{"name":"Main vault"}`), "name_taken")
    expect admin().get("/samples?number=W-1").int_at("items.0.id") == 1

    // Where two spellings were both recorded, neither is lost.
    expect admin().get("/sites").int_at("items.size") == 3
    found = admin().get("/samples?number=W-2")
    expect found.int_at("items.0.id") == 2 and found.int_at("items.1.id") == 3
    expect admin().get("/samples/3").int_at("traits.size") == 2

    expect confirm([1, 3]).json_at("traits") == `["seed color"]`
    expect confirm([1, 3], "Bleached.").status() == 201
    for site in [1, 3] { _ = new_packet(1, site, 300, conditions: ["SMTA"]) }
    expect try_to_retire(2).status() == 204

    expect breaks_rule("packet_keeps_its_terms", "update packet set origin = 'Elsewhere'")
    expect breaks_rule("packet_keeps_its_terms", "update packet set condition_keys = array['free']")
    expect breaks_rule("conflicts_have_a_reason", "update trait set decision_id = null")
    expect breaks_rule("site_key_is_unspaced", "insert into site values (9, 'a b', 'a b')")
    expect breaks_rule(
      "trait_key_is_unspaced",
      "insert into trait values (1, 'a b', 'a b', 'c', 'c')",
    )
  })
}

const old_tokens: Sql = """
  insert into account (id, name, role, token_hash) values (1, 'admin', 'admin', 'a'), (2, 'al', 'admin', 'b')
  on conflict (id) do update set token_hash = excluded.token_hash
  """

test "an upgrade ends a stored token of the first admin's, and no other" {
  upgraded_from_first_release([old_tokens], () => {
    expect test_db.rows("select name from account where token_hash is not null") == [["al"]]
  })
}

// Only the service's own keys make these two crops, sites and names the same.
const old_passports: Sql = """
  insert into sample (number, number_key, crop, names, donor_numbers, collection_site) values
    ('M-1', 'm-1', 'Maíz', array['Cónico', '«Großkorn»'], '[]', 'San José'),
    ('M-2', 'm-2', 'MAÍZ' || chr(173), array['GROSSKORN'], '[]', 'SAN–JOSÉ')
  """

test "samples that were saved before names were indexed are suggested with their names" {
  upgraded_from_first_release([old_passports], () => {
    found = admin().get("/suggestions")
    expect found.int_at("items.size") == 1 and found.text_at("items.0.shared.0.text") == "San José"
    expect found.json_at("items.0.shared_names") == `["«Großkorn»"]`

    scenarios.kill()
    upgrade()  // This time it has nothing to do.
    expect admin().get("/suggestions").body == found.body
  })
}
