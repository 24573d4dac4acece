// A sample's recorded traits, such as its seed color. Each has one value, unless an earlier build
// saved it in several spellings.
import error
import json { Json }
import sql { Row }
import server/db { Tx }
import server/http
import server/row
import server/verbs { Verbs }
import ./access { Technician }
import ./decisions
import ./groups
import ./replies
import ./samples
import ./words { Name, Paragraph }

pub fn add_routes(edit router: http.Router<Text>) {
  router.change("POST /samples/:id/traits", record_trait)
}

const max_traits = 50  // for each sample

pub data Trait { name: Text, value: Text }
pub Trait is Json
pub Trait is Row

pub fn of_sample(edit tx: Tx, id: Int) -> List<Trait> {
  tx.all<Trait>(
    "select name, value from trait where sample_id = {id} order by name_key, name, value"
  )
}

data NewTrait is Json { name: Name, value: Name, reason: Paragraph? = none }

// Replaces all the values that the sample had for this trait. If the new one conflicts with the
// sample's group, it takes a curator's reason, as grouping them would have.
fn record_trait(technician: Technician, edit tx: Tx, id: Int, new: NewTrait) {
  sample = samples.find(edit tx, id)
  (name_key, value_key) = (words.unspaced_key(new.name), words.key(new.value))
  tx.execute("""
    with replaced as (
      delete from trait where sample_id = {sample.id} and name_key = {name_key}
      returning value_key, decision_id)
    insert into trait (sample_id, name, name_key, value, value_key, decision_id)
    values (
      {sample.id}, {new.name}, {name_key}, {new.value}, {value_key},
      (select max(decision_id) from replaced where value_key = {value_key}))
    """)

  count = tx.one<Int>("select count(distinct name_key) from trait where sample_id = {id}")
  if row.required(count) > max_traits {
    fail error.conflict("A sample has at most {max_traits} traits.", code: "too_many")
  }

  if new.reason is not none {
    curator =
      access.as_curator(technician) else fail error.forbidden("Only a curator gives reasons.")
    group_id = sample.group_id else fail samples.not_grouped()
    decisions.record(edit tx, curator, group_id, new.reason)
  } else if sample.group_id is some(group_id) {
    unexplained = decisions.unexplained_names(edit tx, groups.members(edit tx, group_id).all)
    if not unexplained.is_empty() { fail replies.reason_needed(unexplained) }
  }
}
