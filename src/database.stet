// The migrations, which are the database's history. The rules that are in force today are all in
// rules.stet. `stet test` checks every statement in the program against the tables.
import sql
import server/db
import server/db_rules
import server/idempotency_sql
import ./access
import ./dropped_rules
import ./rules

const respell_keys: Sql = embed "respell_keys.sql"

pub type Migrations {}

// At startup the server runs any of these that it hasn't run before. To change a table, add a step
// at the end of the last list, and never edit one that has run. A rule that spans rows is written
// in rules.stet, and then added here (`stet doc SQL-RULES.checked`).
pub Migrations is db.Schema {
  steps = first_release + until_unspaced + since_unspaced
  plain = access.collection_tables
}

// The list is cut where an earlier build's ended, so that tests can start from that build's
// database (old_builds.tests). These are the first release's.
pub const first_release: List<db.Step> = [
  // Another app has another id, so neither starts on the other's database. Only change it if you
  // copy this project to begin a new app.
  db.app_id("31b37c877530be1a"),
  idempotency_sql.create_table,
  db.step(
    "create_account",
    """
      create table account (
        id bigserial primary key,
        name text not null,
        role text not null,
        token_hash bytea unique);
      insert into account (name, role) values ('admin', 'admin')
      """,
  ),
  db.step(
    "create_site",
    """
      create table site (
        id bigserial primary key,
        name text not null,
        name_key text not null unique)
      """,
  ),
  db.step(
    "create_sample",
    """
      create table sample (
        id bigserial primary key,
        number text not null,
        number_key text not null unique,
        crop text not null,
        names text[] not null,
        donor_numbers jsonb not null,
        collection_site text)
      """,
  ),
  rules.sample_keeps_its_number,
  db.step(
    "create_trait",
    """
      create table trait (
        sample_id bigint not null references sample,
        name text not null,
        name_key text not null,
        value text not null,
        value_key text not null,
        primary key (sample_id, name_key))
      """,
  ),
  db.step(
    "create_trial",
    """
      create table trial (
        id bigserial primary key,
        sample_id bigint not null references sample,
        sample_number text not null,
        name text not null,
        year bigint not null,
        result text not null);
      create index trial_by_sample on trial (sample_id)
      """,
  ),
  rules.trial_is_final,
  rules.trial_is_kept,
  db.step(
    "create_packet",
    """
      create table packet (
        id bigserial primary key,
        sample_id bigint not null references sample,
        site_id bigint not null references site,
        origin text not null,
        conditions text[] not null,
        condition_keys text[] not null,
        seeds bigint not null check (seeds >= 0),
        germination bigint check (germination between 0 and 100),
        tested_on date,
        check ((germination is null) = (tested_on is null)));
      create index packet_by_sample on packet (sample_id)
      """,
  ),
  dropped_rules.packet_keeps_its_terms,
  rules.packet_is_kept,
  db.step(
    "create_sample_group",
    """
      create table sample_group (
        id bigserial primary key,
        primary_id bigint not null references sample);
      create index sample_group_by_primary on sample_group (primary_id);
      alter table sample add group_id bigint references sample_group;
      create index sample_by_group on sample (group_id);
      create table decision (
        id bigserial primary key,
        group_id bigint references sample_group on delete set null,
        curator_id bigint not null references account,
        curator_name text not null,
        sample_ids bigint[] not null,
        traits text[] not null,
        reason text,
        decided_at timestamptz not null default now(),
        check (reason is not null or cardinality(traits) = 0));
      create index decision_by_group on decision (group_id, id);
      alter table trait add decision_id bigint references decision;
      create index trait_by_decision on trait (decision_id)
      """,
  ),
  dropped_rules.conflicts_have_a_reason_when_added,
  dropped_rules.conflicts_have_a_reason_when_changed,
  dropped_rules.conflicts_have_a_reason_when_grouped,
  // An index of the samples' donor numbers and collection sites, which a later step replaces.
  db.step(
    "create_origin",
    """
      create table origin (
        sample_id bigint not null references sample,
        kind text not null,
        key bytea not null,
        text text not null,
        primary key (sample_id, kind, key));
      create index origin_by_key on origin (key, kind, sample_id)
      """,
  ),
  db.step(
    "add_retirement",
    "alter table sample add retired_at timestamptz, add check (retired_at is null or group_id is not null)",
  ),
  rules.retirement_is_final,
  dropped_rules.retirement_leaves_two_sites,
  dropped_rules.primary_is_an_active_member,
  db.step(
    "create_request",
    """
      create table request (
        id bigserial primary key,
        breeder_id bigint not null references account,
        requested_id bigint not null references sample,
        seeds bigint not null check (seeds > 0),
        status text not null default 'open' check (status in ('open', 'filled', 'canceled')),
        packet_id bigint references packet,
        check ((status = 'filled') = (packet_id is not null)));
      create index request_by_breeder on request (breeder_id, status, id);
      create index request_by_status on request (status, id)
      """,
  ),
]

// These end with the last build whose upgrade worked out its keys in SQL. Its keys for traits' and
// sites' names had no spaces, and told each kind of i, apostrophe and dash apart.
pub const until_unspaced: List<db.Step> = [
  dropped_rules.retirement_keeps_restrictions.ignorable(),
  dropped_rules.primary_is_the_healthiest.ignorable(),
  rules.decision_is_by_a_curator.ignorable(),
  rules.decision_is_final.ignorable(),
  rules.trial_has_its_samples_number.ignorable(),
  rules.site_key_is_unspaced,
  rules.trait_key_is_unspaced,
  db.step("respell_keys", respell_keys).block_rollback(),
  // A stored one would outlast a change of ADMIN_TOKEN.
  db.step(
    "first_admin_has_no_stored_token",
    """
      update account set token_hash = null where id = 1;
      alter table account add check (id <> 1 or token_hash is null)
      """,
  ).ignorable(),
  // The primary depends on the date, so it's no longer stored. An older build needs the column.
  db_rules.drop("primary_is_the_healthiest").block_rollback(),
  db_rules.drop("primary_is_an_active_member"),
  db.step("drop_stored_primary", "alter table sample_group drop column primary_id"),
  rules.group_has_an_active_member,
  rules.retirement_spares_the_primary,
  rules.request_is_filled_from_its_group.ignorable(),
  dropped_rules.retirement_leaves_two_backups,
  rules.retirement_backs_up_restrictions,
  db_rules.drop("retirement_leaves_two_sites"),
  db_rules.drop("retirement_keeps_restrictions"),
  // An index of the samples' donor numbers, collection sites and names, which clues.stet keeps.
  // SQL can't work out its keys, so the server fills it for the listed samples before it serves.
  // The index of origins goes, so that an older build can't save a sample that this one lacks.
  db.step(
    "replace_origins_with_clues",
    """
      drop table origin;
      create table clue (
        sample_id bigint not null references sample,
        kind text not null,
        key bytea not null,
        crop_key text not null,
        text text not null,
        name_position bigint,
        primary key (sample_id, kind, key));
      create index clue_by_key on clue (key, kind, sample_id) include (crop_key);
      create table unindexed_sample (id bigint primary key);
      insert into unindexed_sample select id from sample
      """,
  ).block_rollback(),
  // A withdrawal is a row of its own, so that nothing here is ever updated.
  db.step(
    "create_distinction",
    """
      create table distinction (
        id bigserial primary key,
        first_id bigint not null references sample,
        second_id bigint not null references sample,
        reason text not null check (reason <> ''),
        curator_id bigint not null references account,
        curator_name text not null,
        decided_at timestamptz not null default now(),
        check (first_id < second_id));
      create index distinction_by_first on distinction (first_id, second_id);
      create index distinction_by_second on distinction (second_id);
      create table withdrawal (
        distinction_id bigint primary key references distinction,
        reason text not null check (reason <> ''),
        curator_id bigint not null references account,
        curator_name text not null,
        decided_at timestamptz not null default now())
      """,
  ),
  rules.distinction_is_by_a_curator,
  rules.distinction_is_final,
  rules.distinction_is_kept,
  rules.withdrawal_is_by_a_curator,
  rules.withdrawal_is_final,
  rules.withdrawal_is_kept,
  rules.distinct_samples_are_apart,
  rules.group_has_two_samples.ignorable(),
]

const since_unspaced: List<db.Step> = [
  // A sample may have one trait in several rows, if an earlier build took its spellings for
  // different traits. No new row joins them, and they don't conflict with each other.
  db.step(
    "allow_matching_traits",
    """
      alter table trait drop constraint trait_pkey;
      create index trait_by_sample on trait (sample_id, name_key)
      """,
  ).block_rollback(),
  rules.new_trait_replaces_the_old,
  rules.conflicts_have_a_reason_on_insert,
  rules.conflicts_have_a_reason_on_update,
  rules.conflicts_have_a_reason_on_grouping,
  db_rules.drop("conflicts_have_a_reason_when_added"),
  db_rules.drop("conflicts_have_a_reason_when_changed"),
  db_rules.drop("conflicts_have_a_reason_when_grouped"),
  // In the same way, saved sites' names and saved samples' numbers may match, but no new one may.
  db.step(
    "allow_matching_sites",
    """
      alter table site drop constraint site_name_key_key;
      create index site_by_name on site (name_key)
      """,
  ),
  rules.new_site_has_its_own_name,
  db.step(
    "allow_matching_numbers",
    """
      alter table sample drop constraint sample_number_key_key;
      create index sample_by_number on sample (number_key)
      """,
  ),
  rules.new_sample_has_its_own_number,
  rules.retirement_leaves_two_backups_by_name,
  db_rules.drop("retirement_leaves_two_backups"),
  rules.packet_keeps_its_terms_as_typed,
  db_rules.drop("packet_keeps_its_terms"),
  rules.retirement_waits_for_a_reason,
  // upgrades.stet works out the listed samples' keys and clues again before the server serves.
  db.step(
    "rekey_samples",
    """
      delete from clue;
      insert into unindexed_sample select id from sample on conflict do nothing
      """,
  ),
]
