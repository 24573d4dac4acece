// The index of what samples may share: their donor numbers, collection sites and names.
import json { Json }
import sql
import server/db { Tx }
import ./ranking { Clue, Kind }
import ./samples { Sample }
import ./words

// Two samples share a clue if they have the same kind and key. The key covers the crop too.
data Entry is Json {
  sample_id: Int,
  kind: Kind,
  key: Text,
  crop_key: Text,
  text: Text,
  name_position: Int?,
}

// `parts` are what has to match. Text with no letter or digit, such as "?", is no clue.
fn entries_for(
  sample: Sample,
  kind: Kind,
  parts: [Str],
  name_position: Int? = none,
) -> List<Entry> {
  keys = parts.map(part => words.loose_key(part))
  if keys.any(part => part.is_empty()) { return [] }

  crop_key = words.key(sample.crop)
  key = json.encode([crop_key] + keys)
  [Entry { sample_id: sample.id, kind, key, crop_key, text: parts.join(" "), name_position }]
}

fn entries_of(sample: Sample) -> List<Entry> {
  var entries = sample.donor_numbers.value.flat_map(donor => entries_for(sample, :donor_number, [
    donor.institute,
    donor.number,
  ]))
  if sample.collection_site is some(site) {
    entries += entries_for(sample, :collection_site, [site])
  }

  for at, name in sample.names { entries += entries_for(sample, :name, [name], at) }
  entries
}

// Indexes samples that have no clues yet. A clue that one has twice is kept once, as it's first
// spelled.
pub fn add(edit tx: Tx, new: [Sample]) {
  tx.execute("""
    insert into clue (sample_id, kind, key, crop_key, text, name_position)
    select sample_id, kind, sha256(convert_to(key, 'UTF8')), crop_key, text, name_position
    from jsonb_to_recordset({json.AsText(new.flat_map(entries_of))}::jsonb) as entry (
      sample_id bigint, kind text, key text, crop_key text, text text, name_position bigint)
    on conflict do nothing
    """)
}

// Call this after a sample is recorded or corrected.
pub fn update(edit tx: Tx, sample_id: Int) {
  sample = samples.find(edit tx, sample_id)
  tx.execute("delete from clue where sample_id = {sample_id}")
  add(edit tx, [sample])
}

// Returns the clues that two or more samples have, in one crop or in all.
pub fn shared_in(edit tx: Tx, crop: Text?) -> List<Clue> {
  var is_wanted: sql.Fragment<Entry> = "true"
  if crop is some(name) { is_wanted = "crop_key = {words.key(name)}" }
  tx.all<Clue>("""
    select kind, array_agg(sample_id) as sample_ids from clue where {is_wanted}
    group by key, kind having count(*) > 1
    """)
}

pub fn of_sample(edit tx: Tx, id: Int) -> List<Clue> {
  tx.all<Clue>("""
    select kind, array_agg(other.sample_id) as sample_ids
    from clue own join clue other using (kind, key)
    where own.sample_id = {id} group by key, kind
    """)
}
