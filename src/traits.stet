// A sample's recorded traits, such as its seed color. Each has one value.
import error
import json { Json }
import sql { Row }
import server/db { Tx }
import server/http
import server/row
import server/verbs { Verbs }
import ./access { Technician }
import ./samples
import ./words { Name }

pub fn add_routes(edit router: http.Router<Text>) {
  router.change("POST /samples/:id/traits", record_trait)
}

const max_traits = 50  // for each sample

pub data Trait { name: Text, value: Text }
pub Trait is Json
pub Trait is Row

pub fn of_sample(edit tx: Tx, id: Int) -> List<Trait> {
  tx.all<Trait>("select name, value from trait where sample_id = {id} order by name_key")
}

data NewTrait is Json { name: Name, value: Name }

// Replaces any value that the sample had for this trait.
fn record_trait(_: Technician, edit tx: Tx, id: Int, new: NewTrait) {
  sample = samples.find(edit tx, id)
  tx.execute("""
    insert into trait (sample_id, name, name_key, value, value_key)
    values ({sample.id}, {new.name}, {words.key(new.name)}, {new.value}, {words.key(new.value)})
    on conflict (sample_id, name_key) do update
    set name = excluded.name, value = excluded.value, value_key = excluded.value_key
    """)

  if row.required(tx.one<Int>("select count(*) from trait where sample_id = {id}")) > max_traits {
    fail error.conflict("A sample has at most {max_traits} traits.", code: "too_many")
  }
}
