// A sample's recorded traits, such as its seed color. Each has one value.
import error
import json { Json }
import sql { Row }
import server/db { Tx }
import server/http
import server/row
import server/verbs { Verbs }
import ./access { Technician }
import ./decisions
import ./groups
import ./replies
import ./samples
import ./words { Name, Paragraph }

pub fn add_routes(edit router: http.Router<Text>) {
  router.change("POST /samples/:id/traits", record_trait)
}

const max_traits = 50  // for each sample

pub data Trait { name: Text, value: Text }
pub Trait is Json
pub Trait is Row

pub fn of_sample(edit tx: Tx, id: Int) -> List<Trait> {
  tx.all<Trait>("select name, value from trait where sample_id = {id} order by name_key")
}

data NewTrait is Json { name: Name, value: Name, reason: Paragraph? = none }

// Replaces any value that the sample had for this trait. If the new one conflicts with the sample's
// group, it takes a curator's reason, as grouping them would have.
fn record_trait(technician: Technician, edit tx: Tx, id: Int, new: NewTrait) {
  sample = samples.find(edit tx, id)
  tx.execute("""
    insert into trait (sample_id, name, name_key, value, value_key)
    values (
      {sample.id}, {new.name}, {words.unspaced_key(new.name)}, {new.value}, {words.key(new.value)})
    on conflict (sample_id, name_key) do update
    set name = excluded.name, value = excluded.value, value_key = excluded.value_key,
      decision_id = case when trait.value_key = excluded.value_key then trait.decision_id end
    """)

  if row.required(tx.one<Int>("select count(*) from trait where sample_id = {id}")) > max_traits {
    fail error.conflict("A sample has at most {max_traits} traits.", code: "too_many")
  }

  if new.reason is not none {
    curator =
      access.as_curator(technician) else fail error.forbidden("Only a curator gives reasons.")
    group_id = sample.group_id else fail samples.not_grouped()
    decisions.record(edit tx, curator, group_id, new.reason)
  } else if sample.group_id is some(group_id) {
    members = groups.member_ids(edit tx, group_id)
    unexplained = decisions.unexplained_traits(edit tx, members)
    if not unexplained.is_empty() { fail replies.reason_needed(unexplained) }
  }
}
