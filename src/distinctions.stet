// Curators' rulings that two samples aren't duplicates, and their withdrawals.
import error
import format
import json { Json }
import sql { Row }
import server/db { Page, Tx }
import server/http { Created }
import server/owned
import server/verbs { Verbs }
import ./access { Curator, Technician }
import ./replies { Added }
import ./samples
import ./words { Paragraph }

pub fn add_routes(edit router: http.Router<Text>) {
  router.query("GET /distinctions", list_distinctions)
  router.change("POST /distinctions", rule_distinct)
  router.change("POST /distinctions/:id/withdrawal", withdraw)
}

// A distinction that hasn't been withdrawn. `first_id` is the lower of its samples' ids.
data Standing is Row { id: Int, first_id: Int, second_id: Int }

fn standing() -> sql.Rows<Standing> {
  """
    select id, first_id, second_id from distinction
    where not exists (select 1 from withdrawal where withdrawal.distinction_id = distinction.id)
    """
}

pub fn standing_pairs(edit tx: Tx) -> List<(Int, Int)> {
  tx.all<Standing>("select * from {standing()} ruled")
    .map(ruled => (ruled.first_id, ruled.second_id))
}

// Fails if any two of these samples are ruled distinct.
pub fn check_none_among(edit tx: Tx, sample_ids: [Int]) {
  ids = tx.all<Int>("""
    select id from {standing()} ruled
    where first_id = any({sample_ids}) and second_id = any({sample_ids}) order by id
    """)
  if not ids.is_empty() { fail replies.ruled_distinct(ids) }
}

type TwoIds = List<Int> where it.size == 2, "must list two samples"
data NewDistinction is Json { sample_ids: TwoIds, reason: Paragraph }

fn rule_distinct(curator: Curator, edit tx: Tx, new: NewDistinction) -> Created<Added> {
  ids = new.sample_ids.sorted()
  error.check(ids[0] != ids[1], "A sample is listed twice.")
  (first, second) = (samples.find(edit tx, ids[0]), samples.find(edit tx, ids[1]))
  if first.group_id is not none and first.group_id == second.group_id {
    fail error.conflict("Those samples are in one group.", code: "same_group")
  }

  account = access.own_account(edit tx, curator.caller)
  Created(
    tx.execute_one<Added>("""
      insert into distinction (first_id, second_id, reason, curator_id, curator_name)
      select {first.id}, {second.id}, {new.reason}, {account.id}, {account.name}
      where not exists (
        select 1 from {standing()} earlier where first_id = {first.id} and second_id = {second.id})
      returning id
      """)
      else fail error.conflict(
        "Those samples are already ruled distinct.",
        code: "already_distinct",
      )
  )
}

data NewWithdrawal is Json { reason: Paragraph }

fn withdraw(curator: Curator, edit tx: Tx, id: Int, new: NewWithdrawal) {
  _ = error.found(tx.one<Int>("select id from distinction where id = {id}"))
  account = access.own_account(edit tx, curator.caller)
  count = tx.execute_and_count("""
    insert into withdrawal (distinction_id, reason, curator_id, curator_name)
    values ({id}, {new.reason}, {account.id}, {account.name})
    on conflict do nothing
    """)
  if count == 0 {
    fail error.conflict("That distinction is already withdrawn.", code: "already_withdrawn")
  }
}

// Why a distinction or a withdrawal was made, by whom and when.
data Ruling is Json, Row { reason: Text, curator_id: Int, curator_name: Text, decided_at: Moment }

data DistinctionRow is Row { id: Int, first_id: Int, second_id: Int, ruling: Ruling }
data WithdrawalRow is Row { distinction_id: Int, ruling: Ruling }

data Distinction {
  id: Int,
  sample_ids: List<Int>,
  ruling: format.Flat<Ruling>,
  withdrawal: Ruling?,
}

Distinction is Json { writes_null = true }

data Filter is http.Query { sample_id: Int? = none }

fn list_distinctions(
  _: Technician,
  edit tx: Tx,
  filter: Filter,
  paging: owned.Wanted<100>,
) -> Page<Distinction> {
  var rows: sql.Rows<DistinctionRow> = "select * from {access.distinctions()}"
  if filter.sample_id is some(id) {
    rows = rows.where_any(["first_id = {id}", "second_id = {id}"])
  }

  page = tx.page<DistinctionRow>(rows, "id", paging.page())

  ids = page.items.map(row => row.id)
  withdrawals =
    tx.all<WithdrawalRow>("select * from {access.withdrawals()} where distinction_id = any({ids})")
  items = page.items.map(row => Distinction {
    id: row.id,
    sample_ids: [row.first_id, row.second_id],
    ruling: format.Flat(row.ruling),
    withdrawal: withdrawals.first_where(withdrawal => withdrawal.distinction_id == row.id)?.ruling,
  })

  Page { items, next: page.next }
}
