// The rules that are in force, which the database checks before each commit. To change one, move it
// to dropped_rules.stet, and add migrations that drop it and add another under a new name.
//
// A sample is being upgraded while it's in `unindexed_sample` (upgrades.stet). That suspends
// `conflicts_have_a_reason_on_insert` and `_on_update`, and part of
// `packet_keeps_its_terms_as_typed`.
//
// The tables also have keys, and these checks on a single row:
// - A packet's seeds aren't negative, and its test has both a date and a result from 0 to 100.
// - A retired sample is in a group.
// - A decision that lists traits has a reason. A distinction and a withdrawal always have one.
// - A distinction names two different samples, the earlier one first.
// - A request is for at least one seed, and is open, filled or canceled. Only a filled one has a
//   packet.
// - The first admin has no stored token.
import server/db_rules

// ## Sites and samples

// Saved sites' names and saved samples' numbers may match, but no new one may.
pub const new_site_has_its_own_name = db_rules.on_insert(
  "new_site_has_its_own_name",
  "site",
  "1 >= (select count(*) from site where site.name_key = new.name_key)",
)

pub const new_sample_has_its_own_number = db_rules.on_insert(
  "new_sample_has_its_own_number",
  "sample",
  "1 >= (select count(*) from sample where sample.number_key = new.number_key)",
)

// An older build that's still serving would save keys that match no others.
pub const site_key_is_unspaced =
  db_rules.on_insert("site_key_is_unspaced", "site", "new.name_key not like '% %'")

pub const trait_key_is_unspaced =
  db_rules.on_insert("trait_key_is_unspaced", "trait", "new.name_key not like '% %'")

pub const sample_keeps_its_number =
  db_rules.on_update("sample_keeps_its_number", "sample", "new.number = old.number")

// ## Trials and packets

pub const trial_has_its_samples_number = db_rules.on_insert(
  "trial_has_its_samples_number",
  "trial",
  "new.sample_number = (select sample.number from sample where sample.id = new.sample_id)",
)

pub const trial_is_final = db_rules.on_update("trial_is_final", "trial", "false")

pub const trial_is_kept = db_rules.on_delete("trial_is_kept", "trial", "false")

// The keys of its conditions may only change while its sample is being upgraded.
pub const packet_keeps_its_terms_as_typed = db_rules.on_update(
  "packet_keeps_its_terms_as_typed",
  "packet",
  """
    new.sample_id = old.sample_id and new.origin = old.origin and new.conditions = old.conditions
    and (
      new.condition_keys = old.condition_keys
      or exists (select 1 from unindexed_sample where unindexed_sample.id = new.sample_id))
    """,
)

pub const packet_is_kept = db_rules.on_delete("packet_is_kept", "packet", "false")

// ## Traits and reasons

// A sample may have one trait in several rows, if an earlier build took its spellings for different
// traits. No new row joins them, and they don't conflict with each other.
pub const new_trait_replaces_the_old = db_rules.on_insert(
  "new_trait_replaces_the_old",
  "trait",
  """
    1 >= (
      select count(*) from trait
      where trait.sample_id = new.sample_id and trait.name_key = new.name_key)
    """,
)

// One written reason covers this value and each other that the group's other samples have for the
// trait. It's suspended while a sample is being upgraded, since that may uncover a conflict, which
// a curator can only explain once the server is up.
const value_is_explained: Literal = """
  exists (select 1 from unindexed_sample where unindexed_sample.id = new.sample_id) or not exists (
    select 1 from sample
    join trait own on own.sample_id = sample.id
    join sample fellow on fellow.group_id = sample.group_id
    join trait other on other.sample_id = fellow.id and other.name_key = own.name_key
    left join decision on decision.id = own.decision_id
    where sample.id = new.sample_id and own.name_key = new.name_key
      and fellow.id <> sample.id and other.value_key <> own.value_key
      and (other.decision_id = own.decision_id and decision.reason is not null) is not true)
  """

// One `always` on the group would say these three more briefly, but would check the whole group
// again for each trait that a reason covers.
pub const conflicts_have_a_reason_on_insert =
  db_rules.on_insert("conflicts_have_a_reason_on_insert", "trait", value_is_explained)

pub const conflicts_have_a_reason_on_update =
  db_rules.on_update("conflicts_have_a_reason_on_update", "trait", value_is_explained)

pub const conflicts_have_a_reason_on_grouping = db_rules.on_update(
  "conflicts_have_a_reason_on_grouping",
  "sample",
  """
    new.group_id is not distinct from old.group_id or not exists (
      select 1 from sample
      join trait own on own.sample_id = sample.id
      join sample fellow on fellow.group_id = sample.group_id
      join trait other on other.sample_id = fellow.id and other.name_key = own.name_key
      left join decision on decision.id = own.decision_id
      where sample.id = new.id and fellow.id <> sample.id and other.value_key <> own.value_key
        and (other.decision_id = own.decision_id and decision.reason is not null) is not true)
    """,
)

// The rules on traits only look for a decision with a reason. These two say that it's a curator's,
// and that it stays as it was written. Only its group changes, when groups merge or dissolve.
pub const decision_is_by_a_curator = db_rules.on_insert(
  "decision_is_by_a_curator",
  "decision",
  """
    exists (
      select 1 from account
      where account.id = new.curator_id and account.role in ('curator', 'admin'))
    """,
)

pub const decision_is_final = db_rules.on_update(
  "decision_is_final",
  "decision",
  """
    new.reason is not distinct from old.reason and new.traits = old.traits
    and new.sample_ids = old.sample_ids and new.decided_at = old.decided_at
    and new.curator_id = old.curator_id and new.curator_name = old.curator_name
    """,
)

// ## Groups and requests

pub const group_has_two_samples = db_rules.always(
  "group_has_two_samples",
  "sample_group",
  "2 <= (select count(*) from sample where sample.group_id = sample_group.id)",
)

pub const group_has_an_active_member = db_rules.always(
  "group_has_an_active_member",
  "sample_group",
  """
    exists (
      select 1 from sample where sample.group_id = sample_group.id and sample.retired_at is null)
    """,
)

pub const request_is_filled_from_its_group = db_rules.on_update(
  "request_is_filled_from_its_group",
  "request",
  """
    new.packet_id is not distinct from old.packet_id or exists (
      select 1 from packet
      join sample sent on sent.id = packet.sample_id
      join sample asked on asked.id = new.requested_id
      where packet.id = new.packet_id and sent.retired_at is null
        and (sent.id = asked.id or sent.group_id = asked.group_id))
    """,
)

// ## Retirement
// These check again what health.stet and safeguards.stet decide, on the day of the retirement. They
// have their own copies of the figures and of the order of health, so that one slip can't change
// both.

pub const retirement_spares_the_primary = db_rules.on_update(
  "retirement_spares_the_primary",
  "sample",
  """
    old.retired_at is not null or new.retired_at is null or new.id <> (
      select sample.id from sample
      left join packet on packet.sample_id = sample.id
      where sample.group_id = new.group_id and (sample.retired_at is null or sample.id = new.id)
      group by sample.id
      order by
        sum(case
          when packet.germination >= 85
            and (new.retired_at at time zone 'UTC')::date - packet.tested_on <= 3653
          then packet.seeds * packet.germination else 0 end) desc,
        sum(case when packet.germination >= 85 then packet.seeds * packet.germination else 0 end) desc,
        sum(coalesce(packet.seeds * packet.germination, 0)) desc,
        sample.id
      limit 1)
    """,
)

// A retired sample's traits count too.
pub const retirement_waits_for_a_reason = db_rules.on_update(
  "retirement_waits_for_a_reason",
  "sample",
  """
    old.retired_at is not null or new.retired_at is null or not exists (
      select 1 from sample
      join trait own on own.sample_id = sample.id
      join sample fellow on fellow.group_id = sample.group_id
      join trait other on other.sample_id = fellow.id and other.name_key = own.name_key
      left join decision on decision.id = own.decision_id
      where sample.group_id = new.group_id
        and fellow.id <> sample.id and other.value_key <> own.value_key
        and (other.decision_id = own.decision_id and decision.reason is not null) is not true)
    """,
)

pub const retirement_leaves_two_backups_by_name = db_rules.on_update(
  "retirement_leaves_two_backups_by_name",
  "sample",
  """
    old.retired_at is not null or new.retired_at is null or 2 <= (
      select count(*) from (
        select site.name_key from sample
        join packet on packet.sample_id = sample.id
        join site on site.id = packet.site_id
        where sample.group_id = new.group_id and sample.retired_at is null
          and packet.germination >= 85
          and (new.retired_at at time zone 'UTC')::date - packet.tested_on <= 3653
        group by site.name_key
        having sum(packet.seeds) >= 300) backups)
    """,
)

pub const retirement_backs_up_restrictions = db_rules.on_update(
  "retirement_backs_up_restrictions",
  "sample",
  """
    old.retired_at is not null or new.retired_at is null or not exists (
      select unnest(packet.condition_keys) from packet where packet.sample_id = new.id
      except
      select kept.condition_key from (
        select distinct packet.id, packet.seeds, unnest(packet.condition_keys) as condition_key
        from sample
        join packet on packet.sample_id = sample.id
        where sample.group_id = new.group_id and sample.retired_at is null
          and packet.germination >= 85
          and (new.retired_at at time zone 'UTC')::date - packet.tested_on <= 3653) kept
      group by kept.condition_key
      having sum(kept.seeds) >= 300)
    """,
)

pub const retirement_is_final = db_rules.on_update(
  "retirement_is_final",
  "sample",
  "old.retired_at is null or new.retired_at = old.retired_at",
)

// ## Distinctions

const is_by_a_curator: Literal = """
  exists (
    select 1 from account
    where account.id = new.curator_id and account.role in ('curator', 'admin'))
  """

pub const distinct_samples_are_apart = db_rules.always(
  "distinct_samples_are_apart",
  "distinction",
  """
    exists (select 1 from withdrawal where withdrawal.distinction_id = distinction.id)
    or not exists (
      select 1 from sample one, sample other
      where one.id = distinction.first_id and other.id = distinction.second_id
        and one.group_id = other.group_id)
    """,
)

pub const distinction_is_by_a_curator =
  db_rules.on_insert("distinction_is_by_a_curator", "distinction", is_by_a_curator)

pub const distinction_is_final = db_rules.on_update("distinction_is_final", "distinction", "false")

pub const distinction_is_kept = db_rules.on_delete("distinction_is_kept", "distinction", "false")

pub const withdrawal_is_by_a_curator =
  db_rules.on_insert("withdrawal_is_by_a_curator", "withdrawal", is_by_a_curator)

pub const withdrawal_is_final = db_rules.on_update("withdrawal_is_final", "withdrawal", "false")

pub const withdrawal_is_kept = db_rules.on_delete("withdrawal_is_kept", "withdrawal", "false")
