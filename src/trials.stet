// The results of past trials. Each keeps the number of the sample that was grown.
import error
import json { Json }
import sql { Row }
import server/db { Tx }
import server/http { Created }
import server/row
import server/verbs { Verbs }
import ./access { Technician }
import ./calendar
import ./replies { Added }
import ./samples
import ./words { Name, Paragraph }

pub fn add_routes(edit router: http.Router<Text>) {
  router.change("POST /samples/:id/trials", add_trial)
}

const max_trials = 200  // for each sample

pub data Trial { id: Int, sample_id: Int, sample_number: Text, name: Text, year: Int, result: Text }
pub Trial is Json
pub Trial is Row

pub fn of_samples(edit tx: Tx, ids: [Int]) -> List<Trial> {
  tx.all<Trial>("select * from trial where sample_id = any({ids}) order by year, id")
}

type Year = Int where 1 <= it <= 9999
data NewTrial is Json { name: Name, year: Year, result: Paragraph }

fn add_trial(_: Technician, edit tx: Tx, id: Int, new: NewTrial) -> Created<Added> {
  sample = samples.find(edit tx, id)
  if new.year > calendar.latest_today().year {
    fail error.bad_request("A trial can't be dated in the future.", code: "future_date")
  }

  if row.required(tx.one<Int>("select count(*) from trial where sample_id = {id}")) >= max_trials {
    fail error.conflict("A sample has at most {max_trials} trials.", code: "too_many")
  }

  Created(row.required(tx.execute_one<Added>("""
    insert into trial (sample_id, sample_number, name, year, result)
    values ({sample.id}, {sample.number}, {new.name}, {new.year}, {new.result})
    returning id
    """)))
}
