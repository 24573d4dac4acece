// Saves rows as earlier builds did, for the tests of an upgrade. The keys here are copies of those
// builds', so they never change.
import sql
import unicode
import server/db { Db, Schema }
import server/row
import server/scenarios
import server/test_db
import ./database
import ./helpers { added, broken_rule, retirement_of }
import ./main

// `unspaced` is the last build before saved text got its keys from the server.
pub type Build = first_release | unspaced

fn Build.migrations(self) -> List<db.Step> {
  match self {
    :first_release => database.first_release
    :unspaced => database.first_release + database.until_unspaced
  }
}

type Unspaced {}
Unspaced is db.Schema { steps = Build.unspaced.migrations() }

// Begins with an empty database that this build has migrated. No server runs until `upgrade`.
pub fn Build.with_database(self, inserts: [Sql] = [], scene: fn()) {
  test_db.run(main.main, @migrations(), autostart: false, inserts: inserts, scene)
}

// Runs the migrations of `Build.unspaced`, as if it had been started and stopped.
pub fn upgrade_to_unspaced() {
  with db.Pool = db.new_pool() {
    var opened = test_db.of_scene()
    opened.migrate<Unspaced>()
  }
}

// Each migration takes some of the scene's time, and together they take more than it waits by
// itself.
pub fn upgrade() {
  scenarios.start([])
  scenarios.wait_for(1m, () => scenarios.anonymous().get("/healthz").end is :status(200))
}

pub fn Build.key(self, text: Str) -> Text {
  if self == :first_release { return unicode.name_key(unicode.words(text).join(" ")) }
  visible = unicode.split_where(text, c => {
    unicode.is_default_ignorable(c) or (unicode.category(c) is :control and not c.is_space())
  })

  Build.first_release.key(visible.join(""))
}

// For the name of a trait or a site.
pub fn Build.name_key(self, text: Str) -> Text {
  if self == :first_release { @key(text) } else { @key(text).replace(" ", "") }
}

// Takes a statement that returns an id.
fn save(statement: sql.Statement<sql.Returning<Int>>) -> Int {
  with db.Pool = db.new_pool(), Db = test_db.of_scene() {
    db.transaction(tx => row.required(tx.execute_one<Int>(statement)))
  }
}

pub fn Build.save_site(self, name: Str) -> Int {
  save("insert into site (name, name_key) values ({name}, {@name_key(name)}) returning id")
}

pub fn Build.save_sample(
  self,
  number: Str,
  collection_site: Str = "Ambo",
  names: [Text] = [],
  crop: Str = "wheat",
) -> Int {
  save("""
    insert into sample (number, number_key, crop, names, donor_numbers, collection_site)
    values ({number}, {@key(number)}, {crop}, {names}::text[], '[]', {collection_site})
    returning id
    """)
}

// Saves many samples of wheat at once, with nothing but their numbers.
pub fn Build.save_samples(self, numbers: [Text]) {
  keys = numbers.map(number => @key(number))
  _ = save("""
    with added as (
      insert into sample (number, number_key, crop, names, donor_numbers)
      select number, key, 'wheat', array[]::text[], '[]'
      from unnest({numbers}::text[], {keys}::text[]) typed (number, key) returning id)
    select count(*) from added
    """)
}

// The database only checks a retirement that's an update, so this one needs no backup.
pub fn Build.save_retired_sample(self, number: Str, group: Int) -> Int {
  save("""
    insert into sample (number, number_key, crop, names, donor_numbers, group_id, retired_at)
    values ({number}, {@key(number)}, 'wheat', array[]::text[], '[]', {group}, now()) returning id
    """)
}

pub fn Build.save_trait(self, sample: Int, name: Str, value: Str) {
  _ = save("""
    insert into trait (sample_id, name, name_key, value, value_key)
    values ({sample}, {name}, {@name_key(name)}, {value}, {@key(value)})
    on conflict (sample_id, name_key) do update
    set name = excluded.name, value = excluded.value, value_key = excluded.value_key
    returning sample_id
    """)
}

// Its seed is fresh, unless it was tested long ago.
pub fn Build.save_packet(
  self,
  sample: Int,
  site: Int,
  seeds: Int,
  conditions: [Text] = [],
  tested_on: Str = "2027-02-01",
) {
  keys = conditions.map(condition => @key(condition))
  _ = save("""
    insert into packet (
      sample_id, site_id, origin, conditions, condition_keys, seeds, germination, tested_on)
    values (
      {sample}, {site}, 'VIR', {conditions}::text[], {keys}::text[], {seeds}, 90,
      {tested_on}::text::date)
    returning id
    """)
}

// Groups samples that are in no group yet. The first release stores the first as the primary.
// `traits` are those that `reason` is written for.
pub fn Build.save_group(self, samples: [Int], traits: [Text] = [], reason: Str? = none) -> Int {
  keys = traits.map(name => @name_key(name))
  new_group: sql.Fragment<Build> = if self == :first_release {
    "(primary_id) values ({samples[0]})"
  } else {
    "default values"
  }

  save("""
    with added as (insert into sample_group {new_group} returning id),
    grouped as (update sample set group_id = (select id from added) where id = any({samples})),
    decided as (
      insert into decision (group_id, curator_id, curator_name, sample_ids, traits, reason)
      select id, 1, 'admin', {samples}::bigint[], {keys}::text[], {reason} from added returning id),
    covered as (
      update trait set decision_id = (select id from decided)
      where sample_id = any({samples}) and name_key = any({keys}))
    select id from added
    """)
}

pub fn save_retirement(sample: Int) { expect broken_rule(retirement_of([sample])) is none }

// Saves an admin with a stored token, which the first release allowed even for account 1.
pub fn save_admin(id: Int, name: Str) {
  _ = save("""
    insert into account (id, name, role, token_hash) values ({id}, {name}, 'admin', {name.bytes})
    on conflict (id) do update set token_hash = excluded.token_hash returning id
    """)
}
