-- A migration, which takes invisible characters out of the stored keys, and spaces out of those of
-- sites and traits. Where several rows would get one key, one takes it and the others keep theirs.

create function respelled(key text, gap text) returns text language sql immutable as $$
  select regexp_replace(btrim(normalize(regexp_replace(
    key,
    '[\u0001-\u0008\u000E-\u001F\u007F-\u0084\u0086-\u009F\u00AD\u034F\u061C\u115F\u1160'
      || '\u17B4\u17B5\u180B-\u180F\u200B-\u200F\u202A-\u202E\u2060-\u206F\u3164\uFE00-\uFE0F'
      || '\uFEFF\uFFA0\uFFF0-\uFFF8\U0001BCA0-\U0001BCA3\U0001D173-\U0001D17A\U000E0000-\U000E0FFF]',
    '', 'g'))), ' +', gap, 'g')
$$;

update site set name_key = respelled(name_key, '')
where id in (
  select distinct on (key) id from site, respelled(name_key, '') key
  order by key, name_key <> key, id);

update sample set number_key = respelled(number_key, ' ')
where number_key <> respelled(number_key, ' ') and id in (
  select distinct on (key) id from sample, respelled(number_key, ' ') key
  order by key, number_key <> key, id);

-- The rules are off for these two. A packet's keys are otherwise fixed, and a group may turn out to
-- have a conflict, which a curator can only explain once the server is up.
alter table trait disable trigger user;
alter table packet disable trigger user;

update trait set name_key = chosen.key
from (
  select distinct on (sample_id, key) sample_id, name_key, key
  from trait, respelled(name_key, '') key
  order by sample_id, key, name_key <> key, name_key) chosen
where trait.sample_id = chosen.sample_id and trait.name_key = chosen.name_key
  and trait.name_key <> chosen.key;

update trait set value_key = respelled(value_key, ' ') where value_key <> respelled(value_key, ' ');

update packet set condition_keys = array(select respelled(key, ' ') from unnest(condition_keys) key)
where exists (select 1 from unnest(condition_keys) key where key <> respelled(key, ' '));

alter table trait enable trigger user;
alter table packet enable trigger user;

drop function respelled
