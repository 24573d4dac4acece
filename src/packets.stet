// Seed packets. A packet's count and germination change, but its origin and conditions never do.
import error
import json { Json }
import sql { Row }
import time { Date }
import server/db { Tx }
import server/http { Created }
import server/row
import server/verbs { Verbs }
import ./access { Technician }
import ./calendar
import ./health { Percent, Seeds, Stock }
import ./replies { Added }
import ./samples
import ./words { Name, Phrase }

pub fn add_routes(edit router: http.Router<Text>) {
  router.change("POST /samples/:id/packets", add_packet)
  router.change("PUT /packets/:id/germination", record_test)
  router.change("PUT /packets/:id/seeds", record_count)
}

const max_packets = 100  // for each sample

pub data Packet { id: Int, site_id: Int, origin: Text, conditions: List<Text>, stock: Stock }
pub Packet is Row

// Fails if there's no such packet, or its sample is retired.
pub fn find_active(edit tx: Tx, id: Int) -> Packet {
  packet = error.found(tx.one<Packet>("select * from packet where id = {id}"))
  _ = samples.find_active(edit tx, packet.stock.sample_id)
  packet
}

pub fn of_samples(edit tx: Tx, ids: [Int]) -> List<Packet> {
  tx.all<Packet>("select * from packet where sample_id = any({ids}) order by id")
}

data GerminationTest is Json { percent: Percent, tested_on: Date }

fn GerminationTest.check(self) {
  if @tested_on > calendar.latest_today() {
    fail error.bad_request("A test can't be dated in the future.", code: "future_date")
  }
}

type Conditions = List<Phrase> where it.size <= 10

// `conditions` has no default, so that a packet is never shared freely by an oversight.
data NewPacket is Json {
  site_id: Int,
  seeds: Seeds,
  origin: Phrase,
  conditions: Conditions,
  germination: GerminationTest? = none,
}

fn add_packet(_: Technician, edit tx: Tx, id: Int, new: NewPacket) -> Created<Added> {
  sample = samples.find_active(edit tx, id)
  site_id = tx.one<Int>("select id from site where id = {new.site_id}")
    else fail error.not_found("There's no such site.")
  if new.germination is some(test) { test.check() }
  if row.required(tx.one<Int>("select count(*) from packet where sample_id = {id}"))
      >= max_packets {
    fail error.conflict("A sample has at most {max_packets} packets.", code: "too_many")
  }

  keys = new.conditions.map(condition => words.key(condition))
  added = row.required(tx.execute_one<Added>("""
    insert into packet (
      sample_id, site_id, origin, conditions, condition_keys, seeds, germination, tested_on)
    values (
      {sample.id}, {site_id}, {new.origin}, {new.conditions}::text[], {keys}::text[], {new.seeds},
      {new.germination?.percent}, {new.germination?.tested_on})
    returning id
    """))

  Created(added)
}

// A second test on the same day replaces the first, which is how a slip is corrected.
fn record_test(_: Technician, edit tx: Tx, id: Int, test: GerminationTest) {
  packet = find_active(edit tx, id)
  test.check()
  if packet.stock.tested_on is some(latest) and test.tested_on < latest {
    fail error.conflict("That packet has a later test.", code: "older_test")
  }

  tx.execute(
    "update packet set germination = {test.percent}, tested_on = {test.tested_on} where id = {id}"
  )
}

data Count is Json { seeds: Seeds }

fn record_count(_: Technician, edit tx: Tx, id: Int, count: Count) {
  packet = find_active(edit tx, id)
  set_seeds(edit tx, packet, count.seeds)
}

pub fn set_seeds(edit tx: Tx, packet: Packet, seeds: Seeds) {
  tx.execute("update packet set seeds = {seeds} where id = {packet.id}")
}
