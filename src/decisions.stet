// Curators' decisions that a group's samples belong together, and the reasons that they wrote.
import json { Json }
import sql { Row }
import server/db { Tx }
import server/http { SignedIn }
import server/row
import ./access
import ./conflicts { Reading }
import ./groups
import ./replies
import ./words { Paragraph }

// `traits` are the conflicts that the reason was written for, among those samples.
pub data Decision {
  curator_id: Int,
  curator_name: Text,
  decided_at: Moment,
  sample_ids: List<Int>,
  traits: List<Text>,
  reason: Text?,
}

pub Decision is Json { writes_null = true }
pub Decision is Row

pub fn of_group(edit tx: Tx, group_id: Int) -> List<Decision> {
  tx.all<Decision>("select * from {access.decisions()} where group_id = {group_id} order by id")
}

data NamedReading is Row { name: Text, reading: Reading }

// Returns the traits on which these samples conflict with no reason written. Each one's key gives
// its name, in lower case but otherwise as the earliest sample spells it.
fn unexplained_names_by_key(edit tx: Tx, sample_ids: [Int]) -> Map<Text, Text> {
  rows = tx.all<NamedReading>("""
    select sample_id, name, name_key, value_key, decision_id from trait
    where sample_id = any({sample_ids}) order by sample_id, name
    """)
  keys = conflicts.unexplained_keys(rows.map(named => named.reading))

  var names = Map<Text, Text>()
  for named in rows {
    key = named.reading.name_key
    if keys.has(key) and not names.has(key) { names[key] = words.lower(named.name) }
  }

  names
}

// Returns just those names, in order. For a group, pass its retired samples too.
pub fn unexplained_names(edit tx: Tx, sample_ids: [Int]) -> List<Text> {
  unexplained_names_by_key(edit tx, sample_ids).values().sorted()
}

// Records that a curator accepts the group as it now is. Their reason covers each conflict that had
// none, and this fails if there's such a conflict and no reason.
pub fn record(edit tx: Tx, curator: SignedIn<Text>, group_id: Int, reason: Paragraph?) {
  members = groups.members(edit tx, group_id).all
  names = unexplained_names_by_key(edit tx, members)
  traits = names.values().sorted()
  if reason is none and not traits.is_empty() { fail replies.reason_needed(traits) }

  account = access.own_account(edit tx, curator)
  id = row.required(tx.execute_one<Int>("""
    insert into decision (group_id, curator_id, curator_name, sample_ids, traits, reason)
    values (
      {group_id}, {account.id}, {account.name}, {members}::bigint[], {traits}::text[], {reason})
    returning id
    """))

  tx.execute("""
    update trait set decision_id = {id}
    where name_key = any({names.keys()}) and sample_id = any({members})
    """)
}
