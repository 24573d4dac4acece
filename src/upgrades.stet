// The part of an upgrade that SQL can't do: working out the keys of saved text again, from the text
// as it was typed, and then the index for suggestions. Rows whose keys come to match all stay.
//
// A migration asks for this by emptying `clue` and listing samples in `unindexed_sample`. Despite
// that table's name, being listed also suspends some of the database's rules for a sample. Its
// traits may conflict with no reason, and the keys of its packets' conditions may change
// (rules.stet).
import json { Json }
import sql { Row }
import server/db { Tx }
import ./access
import ./clues
import ./samples
import ./words

// Call this after the migrations, and before serving. It's safe to repeat, or for several copies to
// run at once.
pub fn finish() {
  db.transaction(tx => rekey_sites(edit tx))

  // Each batch commits, since the rules keep a note of every changed row until then.
  for batch in db.all<Int>("select id from {access.samples_being_upgraded()} order by id")
      .chunks(100) {
    db.transaction(tx => {
      rekey_numbers(edit tx, batch)
      rekey_traits(edit tx, batch)
      rekey_conditions(edit tx, batch)
    })
  }

  // This has to come last, since it puts the suspended rules back in force.
  db.transaction(tx => index_and_unlist(edit tx))
}

// A copy that starts meanwhile waits for this.
fn index_and_unlist(edit tx: Tx) {
  ids = tx.execute_all<Int>("delete from {access.samples_being_upgraded()} returning id")
  for batch in ids.chunks(500) { clues.add(edit tx, samples.find_all(edit tx, batch)) }
}

data Keyed is Json, Row { text: Text, key: Text }

// Returns the texts whose saved keys are out of date, each with its new one.
fn changed(saved: [Keyed], key_of: fn(Str) -> Text) -> json.AsText<List<Keyed>> {
  json.AsText(saved.filter_map(row => {
    key = key_of(row.text)
    if key == row.key { none } else { Keyed { text: row.text, key } }
  }))
}

fn rekey_sites(edit tx: Tx) {
  names = tx.all<Keyed>("select name as text, name_key as key from site")
  tx.execute("""
    update site set name_key = fresh.key
    from jsonb_to_recordset({changed(names, words.unspaced_key)}::jsonb) fresh (text text, key text)
    where name = fresh.text
    """)
}

fn rekey_numbers(edit tx: Tx, ids: [Int]) {
  numbers =
    tx.all<Keyed>("select number as text, number_key as key from sample where id = any({ids})")
  tx.execute("""
    update sample set number_key = fresh.key
    from jsonb_to_recordset({changed(numbers, words.key)}::jsonb) fresh (text text, key text)
    where id = any({ids}) and number = fresh.text
    """)
}

fn rekey_traits(edit tx: Tx, ids: [Int]) {
  names = tx.all<Keyed>(
    "select distinct name as text, name_key as key from trait where sample_id = any({ids})"
  )
  tx.execute("""
    update trait set name_key = fresh.key
    from jsonb_to_recordset({changed(names, words.unspaced_key)}::jsonb) fresh (text text, key text)
    where sample_id = any({ids}) and name = fresh.text
    """)

  values = tx.all<Keyed>(
    "select distinct value as text, value_key as key from trait where sample_id = any({ids})"
  )
  tx.execute("""
    update trait set value_key = fresh.key
    from jsonb_to_recordset({changed(values, words.key)}::jsonb) fresh (text text, key text)
    where sample_id = any({ids}) and value = fresh.text
    """)

  // A reason for a sample's value covers it under each spelling of its trait.
  tx.execute("""
    update trait set decision_id = latest.decision_id
    from (
      select sample_id, name_key, value_key, max(decision_id) as decision_id from trait
      where sample_id = any({ids}) group by sample_id, name_key, value_key having count(*) > 1) latest
    where trait.sample_id = latest.sample_id and trait.name_key = latest.name_key
      and trait.value_key = latest.value_key and trait.decision_id is distinct from latest.decision_id
    """)
}

data Terms is Json, Row { id: Int, conditions: List<Text>, condition_keys: List<Text> }

fn rekey_conditions(edit tx: Tx, ids: [Int]) {
  packet_ids = tx.all<Int>(
    "select id from packet where sample_id = any({ids}) and cardinality(conditions) > 0"
  )

  // A few at a time, since the database ends a transaction that's idle for 3 s.
  for batch in packet_ids.chunks(1000) {
    saved =
      tx.all<Terms>("select id, conditions, condition_keys from packet where id = any({batch})")
    fresh = saved.filter_map(packet => {
      keys = packet.conditions.map(condition => words.key(condition))
      if keys == packet.condition_keys { none } else { Terms { ..packet, condition_keys: keys } }
    })

    tx.execute("""
      update packet set condition_keys = fresh.condition_keys
      from jsonb_to_recordset({json.AsText(fresh)}::jsonb) fresh (id bigint, condition_keys text[])
      where packet.id = any({batch}) and packet.id = fresh.id
      """)
  }
}
