// Curators' decisions that a group's samples belong together, and the reasons that they wrote.
import server/db { Tx }
import server/http { SignedIn }
import server/row
import ./access
import ./conflicts { Reading }
import ./replies
import ./words { Paragraph }

// Returns the keys of the traits on which the group's samples conflict with no reason written.
pub fn unexplained_traits(edit tx: Tx, group_id: Int) -> List<Text> {
  readings = tx.all<Reading>("""
    select name_key, value_key, decision_id from trait
    where sample_id in (select id from sample where group_id = {group_id})
    """)
  conflicts.unexplained(readings).keys().sorted()
}

// Records that a curator accepts the group as it now is. Their reason covers each conflict that had
// none, and this fails if there's such a conflict and no reason.
pub fn record(edit tx: Tx, curator: SignedIn<Text>, group_id: Int, reason: Paragraph?) {
  traits = unexplained_traits(edit tx, group_id)
  if reason is none and not traits.is_empty() { fail replies.reason_needed(traits) }

  account = access.own_account(edit tx, curator)
  id = row.required(tx.execute_one<Int>("""
    insert into decision (group_id, curator_id, curator_name, sample_ids, traits, reason)
    values (
      {group_id}, {account.id}, {account.name},
      array(select id from sample where group_id = {group_id} order by id),
      {traits}::text[], {reason})
    returning id
    """))

  tx.execute("""
    update trait set decision_id = {id}
    where name_key = any({traits})
      and sample_id in (select id from sample where group_id = {group_id})
    """)
}
