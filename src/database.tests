import keys
import sql
import server/scenarios
import server/test_db
import ./helpers { admin, breaks_rule, recount }
import ./main

with scenarios
with Keys, keys.KeyChecks = helpers.test_keys()

const steps_of_first_release = 23

// Sample 2 is the primary. Sample 3 was retired, and has more seed than that has left. It's one
// statement, so that the rules are only checked at its end.
const old_rows: Sql = """
  do $$ begin
  insert into site (name, name_key) values ('Lima', 'lima');
  insert into sample (number, number_key, crop, names, donor_numbers)
  select 'W-' || n, 'w-' || n, 'wheat', array[]::text[], '[]' from generate_series(1, 2) n;
  insert into sample_group (primary_id) values (2);
  update sample set group_id = 1;
  insert into sample (number, number_key, crop, names, donor_numbers, group_id, retired_at)
  values ('W-3', 'w-3', 'wheat', array[]::text[], '[]', 1, now());
  insert into packet (
    sample_id, site_id, origin, conditions, condition_keys, seeds, germination, tested_on)
  select n, 1, 'CIP', array['SMTA'], array['smta'], 100 * n, 90, '2027-01-01'
  from generate_series(1, 3) n;
  end $$
  """

test "the later rules can be added to a database that's in use" {
  test_db.run(main.main, Migrations.steps[..steps_of_first_release], inserts: [old_rows], () => {
    expect admin().get("/groups/1").int_at("primary_id") == 2
    expect breaks_rule("primary_is_the_healthiest", "update packet set seeds = 0 where id = 2")
    expect recount(2, 0).status() == 204 and admin().get("/groups/1").int_at("primary_id") == 1
  })
}
