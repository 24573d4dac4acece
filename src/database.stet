// The tables. `stet test` checks every statement in the program against them.
import sql
import server/db
import server/db_rules
import server/idempotency_sql
import ./access
import ./dropped_rules

// One written reason covers this value and each other that the group's other samples have for the
// trait. An upgrade may uncover a conflict, which a curator can only explain once the server is up.
const value_is_explained: Literal = """
  exists (select 1 from unindexed_sample where unindexed_sample.id = new.sample_id) or not exists (
    select 1 from sample
    join trait own on own.sample_id = sample.id
    join sample fellow on fellow.group_id = sample.group_id
    join trait other on other.sample_id = fellow.id and other.name_key = own.name_key
    left join decision on decision.id = own.decision_id
    where sample.id = new.sample_id and own.name_key = new.name_key
      and fellow.id <> sample.id and other.value_key <> own.value_key
      and (other.decision_id = own.decision_id and decision.reason is not null) is not true)
  """

const is_by_a_curator: Literal = """
  exists (
    select 1 from account
    where account.id = new.curator_id and account.role in ('curator', 'admin'))
  """

const respell_keys: Sql = embed "respell_keys.sql"

pub type Migrations {}

// At startup the server runs any of these that it hasn't run before. To change a table, add a step
// at the end, and never edit one that has run. For a rule that spans rows, such as a total, add a
// step from server/db_rules (`stet doc SQL-RULES.checked`).
pub Migrations is db.Schema {
  steps = [
    // Another app has another id, so neither starts on the other's database. Only change it if you
    // copy this project to begin a new app.
    db.app_id("31b37c877530be1a"),
    idempotency_sql.create_table,
    db.step(
      "create_account",
      """
        create table account (
          id bigserial primary key,
          name text not null,
          role text not null,
          token_hash bytea unique);
        insert into account (name, role) values ('admin', 'admin')
        """,
    ),
    db.step(
      "create_site",
      """
        create table site (
          id bigserial primary key,
          name text not null,
          name_key text not null unique)
        """,
    ),
    db.step(
      "create_sample",
      """
        create table sample (
          id bigserial primary key,
          number text not null,
          number_key text not null unique,
          crop text not null,
          names text[] not null,
          donor_numbers jsonb not null,
          collection_site text)
        """,
    ),
    db_rules.on_update("sample_keeps_its_number", "sample", "new.number = old.number"),
    db.step(
      "create_trait",
      """
        create table trait (
          sample_id bigint not null references sample,
          name text not null,
          name_key text not null,
          value text not null,
          value_key text not null,
          primary key (sample_id, name_key))
        """,
    ),
    db.step(
      "create_trial",
      """
        create table trial (
          id bigserial primary key,
          sample_id bigint not null references sample,
          sample_number text not null,
          name text not null,
          year bigint not null,
          result text not null);
        create index trial_by_sample on trial (sample_id)
        """,
    ),
    db_rules.on_update("trial_is_final", "trial", "false"),
    db_rules.on_delete("trial_is_kept", "trial", "false"),
    db.step(
      "create_packet",
      """
        create table packet (
          id bigserial primary key,
          sample_id bigint not null references sample,
          site_id bigint not null references site,
          origin text not null,
          conditions text[] not null,
          condition_keys text[] not null,
          seeds bigint not null check (seeds >= 0),
          germination bigint check (germination between 0 and 100),
          tested_on date,
          check ((germination is null) = (tested_on is null)));
        create index packet_by_sample on packet (sample_id)
        """,
    ),
    dropped_rules.packet_keeps_its_terms,
    db_rules.on_delete("packet_is_kept", "packet", "false"),
    db.step(
      "create_sample_group",
      """
        create table sample_group (
          id bigserial primary key,
          primary_id bigint not null references sample);
        create index sample_group_by_primary on sample_group (primary_id);
        alter table sample add group_id bigint references sample_group;
        create index sample_by_group on sample (group_id);
        create table decision (
          id bigserial primary key,
          group_id bigint references sample_group on delete set null,
          curator_id bigint not null references account,
          curator_name text not null,
          sample_ids bigint[] not null,
          traits text[] not null,
          reason text,
          decided_at timestamptz not null default now(),
          check (reason is not null or cardinality(traits) = 0));
        create index decision_by_group on decision (group_id, id);
        alter table trait add decision_id bigint references decision;
        create index trait_by_decision on trait (decision_id)
        """,
    ),
    dropped_rules.conflicts_have_a_reason_when_added,
    dropped_rules.conflicts_have_a_reason_when_changed,
    dropped_rules.conflicts_have_a_reason_when_grouped,
    // An index of the samples' donor numbers and collection sites, which a later step replaces.
    db.step(
      "create_origin",
      """
        create table origin (
          sample_id bigint not null references sample,
          kind text not null,
          key bytea not null,
          text text not null,
          primary key (sample_id, kind, key));
        create index origin_by_key on origin (key, kind, sample_id)
        """,
    ),
    db.step(
      "add_retirement",
      "alter table sample add retired_at timestamptz, add check (retired_at is null or group_id is not null)",
    ),
    db_rules.on_update(
      "retirement_is_final",
      "sample",
      "old.retired_at is null or new.retired_at = old.retired_at",
    ),
    dropped_rules.retirement_leaves_two_sites,
    dropped_rules.primary_is_an_active_member,
    db.step(
      "create_request",
      """
        create table request (
          id bigserial primary key,
          breeder_id bigint not null references account,
          requested_id bigint not null references sample,
          seeds bigint not null check (seeds > 0),
          status text not null default 'open' check (status in ('open', 'filled', 'canceled')),
          packet_id bigint references packet,
          check ((status = 'filled') = (packet_id is not null)));
        create index request_by_breeder on request (breeder_id, status, id);
        create index request_by_status on request (status, id)
        """,
    ),
    dropped_rules.retirement_keeps_restrictions.ignorable(),
    dropped_rules.primary_is_the_healthiest.ignorable(),
    // The rules on traits only look for a decision with a reason. These say that it's a curator's,
    // and that it stays as it was written. Only its group changes, when groups merge or dissolve.
    db_rules.on_insert(
      "decision_is_by_a_curator",
      "decision",
      """
        exists (
          select 1 from account
          where account.id = new.curator_id and account.role in ('curator', 'admin'))
        """,
    ).ignorable(),
    db_rules.on_update(
      "decision_is_final",
      "decision",
      """
        new.reason is not distinct from old.reason and new.traits = old.traits
        and new.sample_ids = old.sample_ids and new.decided_at = old.decided_at
        and new.curator_id = old.curator_id and new.curator_name = old.curator_name
        """,
    ).ignorable(),
    db_rules.on_insert(
      "trial_has_its_samples_number",
      "trial",
      "new.sample_number = (select sample.number from sample where sample.id = new.sample_id)",
    ).ignorable(),
    // An older build that's still serving would save keys that match no others.
    db_rules.on_insert("site_key_is_unspaced", "site", "new.name_key not like '% %'"),
    db_rules.on_insert("trait_key_is_unspaced", "trait", "new.name_key not like '% %'"),
    db.step("respell_keys", respell_keys).block_rollback(),
    // A stored one would outlast a change of ADMIN_TOKEN.
    db.step(
      "first_admin_has_no_stored_token",
      """
        update account set token_hash = null where id = 1;
        alter table account add check (id <> 1 or token_hash is null)
        """,
    ).ignorable(),
    // The primary depends on the date, so it's no longer stored. An older build needs the column.
    db_rules.drop("primary_is_the_healthiest").block_rollback(),
    db_rules.drop("primary_is_an_active_member"),
    db.step("drop_stored_primary", "alter table sample_group drop column primary_id"),
    db_rules.always(
      "group_has_an_active_member",
      "sample_group",
      """
        exists (
          select 1 from sample where sample.group_id = sample_group.id and sample.retired_at is null)
        """,
    ),
    // A second check of what health.stet decides, on the day of the retirement.
    db_rules.on_update(
      "retirement_spares_the_primary",
      "sample",
      """
        old.retired_at is not null or new.retired_at is null or new.id <> (
          select sample.id from sample
          left join packet on packet.sample_id = sample.id
          where sample.group_id = new.group_id and (sample.retired_at is null or sample.id = new.id)
          group by sample.id
          order by
            sum(case
              when packet.germination >= 85
                and (new.retired_at at time zone 'UTC')::date - packet.tested_on <= 3653
              then packet.seeds * packet.germination else 0 end) desc,
            sum(case when packet.germination >= 85 then packet.seeds * packet.germination else 0 end) desc,
            sum(coalesce(packet.seeds * packet.germination, 0)) desc,
            sample.id
          limit 1)
        """,
    ),
    db_rules.on_update(
      "request_is_filled_from_its_group",
      "request",
      """
        new.packet_id is not distinct from old.packet_id or exists (
          select 1 from packet
          join sample sent on sent.id = packet.sample_id
          join sample asked on asked.id = new.requested_id
          where packet.id = new.packet_id and sent.retired_at is null
            and (sent.id = asked.id or sent.group_id = asked.group_id))
        """,
    ).ignorable(),
    dropped_rules.retirement_leaves_two_backups,
    db_rules.on_update(
      "retirement_backs_up_restrictions",
      "sample",
      """
        old.retired_at is not null or new.retired_at is null or not exists (
          select unnest(packet.condition_keys) from packet where packet.sample_id = new.id
          except
          select kept.condition_key from (
            select distinct packet.id, packet.seeds, unnest(packet.condition_keys) as condition_key
            from sample
            join packet on packet.sample_id = sample.id
            where sample.group_id = new.group_id and sample.retired_at is null
              and packet.germination >= 85
              and (new.retired_at at time zone 'UTC')::date - packet.tested_on <= 3653) kept
          group by kept.condition_key
          having sum(kept.seeds) >= 300)
        """,
    ),
    db_rules.drop("retirement_leaves_two_sites"),
    db_rules.drop("retirement_keeps_restrictions"),
    // An index of the samples' donor numbers, collection sites and names, which clues.stet keeps.
    // SQL can't work out its keys, so the server fills it for the listed samples before it serves.
    // The index of origins goes, so that an older build can't save a sample that this one lacks.
    db.step(
      "replace_origins_with_clues",
      """
        drop table origin;
        create table clue (
          sample_id bigint not null references sample,
          kind text not null,
          key bytea not null,
          crop_key text not null,
          text text not null,
          name_position bigint,
          primary key (sample_id, kind, key));
        create index clue_by_key on clue (key, kind, sample_id) include (crop_key);
        create table unindexed_sample (id bigint primary key);
        insert into unindexed_sample select id from sample
        """,
    ).block_rollback(),
    // A withdrawal is a row of its own, so that nothing here is ever updated.
    db.step(
      "create_distinction",
      """
        create table distinction (
          id bigserial primary key,
          first_id bigint not null references sample,
          second_id bigint not null references sample,
          reason text not null check (reason <> ''),
          curator_id bigint not null references account,
          curator_name text not null,
          decided_at timestamptz not null default now(),
          check (first_id < second_id));
        create index distinction_by_first on distinction (first_id, second_id);
        create index distinction_by_second on distinction (second_id);
        create table withdrawal (
          distinction_id bigint primary key references distinction,
          reason text not null check (reason <> ''),
          curator_id bigint not null references account,
          curator_name text not null,
          decided_at timestamptz not null default now())
        """,
    ),
    db_rules.on_insert("distinction_is_by_a_curator", "distinction", is_by_a_curator),
    db_rules.on_update("distinction_is_final", "distinction", "false"),
    db_rules.on_delete("distinction_is_kept", "distinction", "false"),
    db_rules.on_insert("withdrawal_is_by_a_curator", "withdrawal", is_by_a_curator),
    db_rules.on_update("withdrawal_is_final", "withdrawal", "false"),
    db_rules.on_delete("withdrawal_is_kept", "withdrawal", "false"),
    db_rules.always(
      "distinct_samples_are_apart",
      "distinction",
      """
        exists (select 1 from withdrawal where withdrawal.distinction_id = distinction.id)
        or not exists (
          select 1 from sample one, sample other
          where one.id = distinction.first_id and other.id = distinction.second_id
            and one.group_id = other.group_id)
        """,
    ),
    db_rules.always(
      "group_has_two_samples",
      "sample_group",
      "2 <= (select count(*) from sample where sample.group_id = sample_group.id)",
    ).ignorable(),
    // A sample may have one trait in several rows, if an earlier build took its spellings for
    // different traits. No new row joins them, and they don't conflict with each other.
    db.step(
      "allow_matching_traits",
      """
        alter table trait drop constraint trait_pkey;
        create index trait_by_sample on trait (sample_id, name_key)
        """,
    ).block_rollback(),
    db_rules.on_insert(
      "new_trait_replaces_the_old",
      "trait",
      """
        1 >= (
          select count(*) from trait
          where trait.sample_id = new.sample_id and trait.name_key = new.name_key)
        """,
    ),
    db_rules.on_insert("conflicts_have_a_reason_on_insert", "trait", value_is_explained),
    db_rules.on_update("conflicts_have_a_reason_on_update", "trait", value_is_explained),
    db_rules.on_update(
      "conflicts_have_a_reason_on_grouping",
      "sample",
      """
        new.group_id is not distinct from old.group_id or not exists (
          select 1 from sample
          join trait own on own.sample_id = sample.id
          join sample fellow on fellow.group_id = sample.group_id
          join trait other on other.sample_id = fellow.id and other.name_key = own.name_key
          left join decision on decision.id = own.decision_id
          where sample.id = new.id and fellow.id <> sample.id and other.value_key <> own.value_key
            and (other.decision_id = own.decision_id and decision.reason is not null) is not true)
        """,
    ),
    db_rules.drop("conflicts_have_a_reason_when_added"),
    db_rules.drop("conflicts_have_a_reason_when_changed"),
    db_rules.drop("conflicts_have_a_reason_when_grouped"),
    // In the same way, saved sites' names and saved samples' numbers may match, but no new one may.
    db.step(
      "allow_matching_sites",
      """
        alter table site drop constraint site_name_key_key;
        create index site_by_name on site (name_key)
        """,
    ),
    db_rules.on_insert(
      "new_site_has_its_own_name",
      "site",
      "1 >= (select count(*) from site where site.name_key = new.name_key)",
    ),
    db.step(
      "allow_matching_numbers",
      """
        alter table sample drop constraint sample_number_key_key;
        create index sample_by_number on sample (number_key)
        """,
    ),
    db_rules.on_insert(
      "new_sample_has_its_own_number",
      "sample",
      "1 >= (select count(*) from sample where sample.number_key = new.number_key)",
    ),
    // This replaces a rule that went by the sites' ids.
    db_rules.on_update(
      "retirement_leaves_two_backups_by_name",
      "sample",
      """
        old.retired_at is not null or new.retired_at is null or 2 <= (
          select count(*) from (
            select site.name_key from sample
            join packet on packet.sample_id = sample.id
            join site on site.id = packet.site_id
            where sample.group_id = new.group_id and sample.retired_at is null
              and packet.germination >= 85
              and (new.retired_at at time zone 'UTC')::date - packet.tested_on <= 3653
            group by site.name_key
            having sum(packet.seeds) >= 300) backups)
        """,
    ),
    db_rules.drop("retirement_leaves_two_backups"),
    // This replaces a rule that didn't let an upgrade change the keys of a packet's conditions.
    db_rules.on_update(
      "packet_keeps_its_terms_as_typed",
      "packet",
      """
        new.sample_id = old.sample_id and new.origin = old.origin and new.conditions = old.conditions
        and (
          new.condition_keys = old.condition_keys
          or exists (select 1 from unindexed_sample where unindexed_sample.id = new.sample_id))
        """,
    ),
    db_rules.drop("packet_keeps_its_terms"),
    // A second check of what safeguards.stet decides. A retired sample's traits count too.
    db_rules.on_update(
      "retirement_waits_for_a_reason",
      "sample",
      """
        old.retired_at is not null or new.retired_at is null or not exists (
          select 1 from sample
          join trait own on own.sample_id = sample.id
          join sample fellow on fellow.group_id = sample.group_id
          join trait other on other.sample_id = fellow.id and other.name_key = own.name_key
          left join decision on decision.id = own.decision_id
          where sample.group_id = new.group_id
            and fellow.id <> sample.id and other.value_key <> own.value_key
            and (other.decision_id = own.decision_id and decision.reason is not null) is not true)
        """,
    ),
    // The server works out the listed samples' keys and clues again before it serves.
    db.step(
      "rekey_samples",
      """
        delete from clue;
        insert into unindexed_sample select id from sample on conflict do nothing
        """,
    ),
  ]

  plain = access.collection_tables
}
