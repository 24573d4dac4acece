// The index of what samples may share: their donor numbers, collection sites and names.
import json
import sha256
import sql { Row }
import server/db { Tx }
import ./ranking { Clue, Kind }
import ./samples { Sample }
import ./words

// Two samples share a clue if they have the same kind and key. The key covers the crop too.
data Entry is Row {
  sample_id: Int,
  kind: Kind,
  key: List<u8>,
  crop_key: Text,
  text: Text,
  name_position: Int?,
}

// `parts` are what has to match. Text with no letter or digit, such as "?", is no clue.
fn entry(sample: Sample, kind: Kind, parts: [Str], name_position: Int? = none) -> Entry? {
  keys = parts.map(part => words.loose_key(part))
  if keys.any(part => part.is_empty()) { return none }

  crop_key = words.key(sample.crop)
  key = copy sha256.sha256(json.encode([crop_key] + keys))[..]
  Entry { sample_id: sample.id, kind, key, crop_key, text: parts.join(" "), name_position }
}

// A clue that the sample has twice is listed once, as it's first spelled.
fn entries_of(sample: Sample) -> List<Entry> {
  var all = sample.donor_numbers.value.map(donor => entry(sample, :donor_number, [
    donor.institute,
    donor.number,
  ]))
  if sample.collection_site is some(site) { all.push(entry(sample, :collection_site, [site])) }
  for at, name in sample.names { all.push(entry(sample, :name, [name], at)) }

  var seen = Set<(Kind, List<u8>)>(), entries = List<Entry>()
  for found in take all {
    if found is some(new) and seen.add((new.kind, new.key)) { entries.push(new) }
  }

  entries
}

// Call this after samples are recorded or corrected.
pub fn update(edit tx: Tx, sample_ids: [Int]) {
  entries = samples.find_all(edit tx, sample_ids).flat_map(entries_of)
  tx.execute("delete from clue where sample_id = any({sample_ids})")
  _ = tx.insert_all_into("clue", entries)
}

// Indexes the samples that a migration has listed. A copy that starts meanwhile waits for this.
pub fn index_old_samples(edit tx: Tx) {
  ids = tx.execute_all<Int>("delete from unindexed_sample returning id")
  for batch in ids.chunks(500) { update(edit tx, batch) }
}

// Returns the clues that two or more samples have, in one crop or in all.
pub fn shared_in(edit tx: Tx, crop: Text?) -> List<Clue> {
  var is_wanted: sql.Fragment<Entry> = "true"
  if crop is some(name) { is_wanted = "crop_key = {words.key(name)}" }
  tx.all<Clue>("""
    select kind, array_agg(sample_id) as sample_ids from clue where {is_wanted}
    group by key, kind having count(*) > 1
    """)
}

pub fn of_sample(edit tx: Tx, id: Int) -> List<Clue> {
  tx.all<Clue>("""
    select kind, array_agg(other.sample_id) as sample_ids
    from clue own join clue other using (kind, key)
    where own.sample_id = {id} group by key, kind
    """)
}
