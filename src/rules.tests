import keys
import server/scenarios
import server/test_db
import ./helpers { with_server }

with scenarios
with Keys, keys.KeyChecks = helpers.test_keys()

const source: Str = embed "rules.stet"

test "the rules in rules.stet are just those that a migrated database has" {
  written = source.lines().filter_map(line => copy (try line.strip_prefix("pub const ")).cut(' ').0)
  with_server(() => {
    // Each rule is some triggers, with names like st_rule_trial_is_kept_1.
    in_force = test_db.rows("""
      select distinct substring(tgname from '^st_rule_(.*)_[0-9]+$') from pg_trigger
      where tgname like 'st_rule_%' order by 1
      """)
    expect in_force.map(row => row[0] else panic("it names no rule")) == written.sorted()
  })
}
