// None of these rules is in force. They're only here because the migrations add each one before
// they drop it, and a migration that has run can't change.
import server/db_rules

// `packet_keeps_its_terms_as_typed` replaced this, which didn't let an upgrade change the keys of a
// packet's conditions.
pub const packet_keeps_its_terms = db_rules.on_update(
  "packet_keeps_its_terms",
  "packet",
  """
    new.sample_id = old.sample_id and new.origin = old.origin
    and new.conditions = old.conditions and new.condition_keys = old.condition_keys
    """,
)

const trait_is_explained: Literal = """
  not exists (
    select 1 from sample
    join trait own on own.sample_id = sample.id
    join sample fellow on fellow.group_id = sample.group_id
    join trait other on other.sample_id = fellow.id and other.name_key = own.name_key
    left join decision on decision.id = own.decision_id
    where sample.id = new.sample_id and own.name_key = new.name_key
      and other.value_key <> own.value_key
      and (other.decision_id = own.decision_id and decision.reason is not null) is not true)
  """

// These three took a sample's own values for a conflict. `conflicts_have_a_reason_on_insert`,
// `_on_update` and `_on_grouping` replaced them.
pub const conflicts_have_a_reason_when_added =
  db_rules.on_insert("conflicts_have_a_reason_when_added", "trait", trait_is_explained)

pub const conflicts_have_a_reason_when_changed =
  db_rules.on_update("conflicts_have_a_reason_when_changed", "trait", trait_is_explained)

pub const conflicts_have_a_reason_when_grouped = db_rules.on_update(
  "conflicts_have_a_reason_when_grouped",
  "sample",
  """
    new.group_id is not distinct from old.group_id or not exists (
      select 1 from sample
      join trait own on own.sample_id = sample.id
      join sample fellow on fellow.group_id = sample.group_id
      join trait other on other.sample_id = fellow.id and other.name_key = own.name_key
      left join decision on decision.id = own.decision_id
      where sample.id = new.id and other.value_key <> own.value_key
        and (other.decision_id = own.decision_id and decision.reason is not null) is not true)
    """,
)

// These two went with the stored primary. `group_has_an_active_member` and
// `retirement_spares_the_primary` replaced them.
pub const primary_is_an_active_member = db_rules.always(
  "primary_is_an_active_member",
  "sample_group",
  """
    exists (
      select 1 from sample
      where sample.id = sample_group.primary_id and sample.group_id = sample_group.id
        and sample.retired_at is null)
    """,
)

pub const primary_is_the_healthiest = db_rules.always(
  "primary_is_the_healthiest",
  "sample_group",
  """
    sample_group.primary_id = (
      select sample.id from sample
      left join packet on packet.sample_id = sample.id
      where sample.group_id = sample_group.id and sample.retired_at is null
      group by sample.id
      order by
        sum(case when packet.germination >= 85 then packet.seeds * packet.germination else 0 end) desc,
        sum(coalesce(packet.seeds * packet.germination, 0)) desc,
        sample.id
      limit 1)
    """,
)

// These two were content with one seed. `retirement_leaves_two_backups` and
// `retirement_backs_up_restrictions` replaced them.
pub const retirement_leaves_two_sites = db_rules.on_update(
  "retirement_leaves_two_sites",
  "sample",
  """
    old.retired_at is not null or new.retired_at is null or 2 <= (
      select count(distinct packet.site_id) from sample
      join packet on packet.sample_id = sample.id
      where sample.group_id = new.group_id and sample.retired_at is null
        and packet.seeds > 0 and packet.germination >= 85
        and (new.retired_at at time zone 'UTC')::date - packet.tested_on <= 3653)
    """,
)

pub const retirement_keeps_restrictions = db_rules.on_update(
  "retirement_keeps_restrictions",
  "sample",
  """
    old.retired_at is not null or new.retired_at is null or not exists (
      select unnest(packet.condition_keys) from packet where packet.sample_id = new.id
      except
      select unnest(packet.condition_keys) from sample
      join packet on packet.sample_id = sample.id
      where sample.group_id = new.group_id and sample.retired_at is null
        and packet.seeds > 0 and packet.germination >= 85
        and (new.retired_at at time zone 'UTC')::date - packet.tested_on <= 3653)
    """,
)

// `retirement_leaves_two_backups_by_name` replaced this, which went by the sites' ids.
pub const retirement_leaves_two_backups = db_rules.on_update(
  "retirement_leaves_two_backups",
  "sample",
  """
    old.retired_at is not null or new.retired_at is null or 2 <= (
      select count(*) from (
        select packet.site_id from sample
        join packet on packet.sample_id = sample.id
        where sample.group_id = new.group_id and sample.retired_at is null
          and packet.germination >= 85
          and (new.retired_at at time zone 'UTC')::date - packet.tested_on <= 3653
        group by packet.site_id
        having sum(packet.seeds) >= 300) backups)
    """,
)
