// Curators' decisions that a group's samples belong together, and the reasons that they wrote.
import json { Json }
import sql { Row }
import server/db { Tx }
import server/http { SignedIn }
import server/row
import ./access
import ./conflicts { Reading }
import ./groups
import ./replies
import ./words { Paragraph }

// `traits` are the conflicts that the reason was written for, among those samples.
pub data Decision {
  curator_id: Int,
  curator_name: Text,
  decided_at: Moment,
  sample_ids: List<Int>,
  traits: List<Text>,
  reason: Text?,
}

pub Decision is Json { writes_null = true }
pub Decision is Row

pub fn of_group(edit tx: Tx, group_id: Int) -> List<Decision> {
  tx.all<Decision>("select * from {access.decisions()} where group_id = {group_id} order by id")
}

// Returns the keys of the traits on which these samples conflict with no reason written.
pub fn unexplained_traits(edit tx: Tx, sample_ids: [Int]) -> List<Text> {
  readings = tx.all<Reading>(
    "select name_key, value_key, decision_id from trait where sample_id = any({sample_ids})"
  )
  conflicts.unexplained(readings).keys().sorted()
}

// Records that a curator accepts the group as it now is. Their reason covers each conflict that had
// none, and this fails if there's such a conflict and no reason.
pub fn record(edit tx: Tx, curator: SignedIn<Text>, group_id: Int, reason: Paragraph?) {
  members = groups.member_ids(edit tx, group_id)
  traits = unexplained_traits(edit tx, members)
  if reason is none and not traits.is_empty() { fail replies.reason_needed(traits) }

  account = access.own_account(edit tx, curator)
  id = row.required(tx.execute_one<Int>("""
    insert into decision (group_id, curator_id, curator_name, sample_ids, traits, reason)
    values (
      {group_id}, {account.id}, {account.name}, {members}::bigint[], {traits}::text[], {reason})
    returning id
    """))

  tx.execute("""
    update trait set decision_id = {id}
    where name_key = any({traits}) and sample_id = any({members})
    """)
}
