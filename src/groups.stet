// Loads groups, which are samples that a curator has confirmed as one variety. grouping.stet has
// the routes that make and change them.
import error
import json { Json }
import sql { Row }
import time { Date }
import server/db { Tx }
import ./counts { Held }
import ./health { Stock }
import ./locations
import ./samples { Sample }

pub data Group { id: Int, primary_id: Int }
pub Group is Json

// Fails with 404 if there's no such group.
pub fn check_exists(edit tx: Tx, id: Int) {
  _ = error.found(tx.one<Int>("select id from sample_group where id = {id}"))
}

pub fn samples_in(edit tx: Tx, group_id: Int) -> List<Sample> {
  tx.all<Sample>("select * from sample where group_id = {group_id} order by id")
}

// The ids of a group's samples, in order. `active` are those that aren't retired.
pub data Members { all: List<Int>, active: List<Int>, retired: List<Int> }

data MemberStatus is Row { id: Int, is_retired: Bool }

// A group that doesn't exist has none.
pub fn members(edit tx: Tx, group_id: Int) -> Members {
  rows = tx.all<MemberStatus>("""
    select id, retired_at is not null as is_retired from sample
    where group_id = {group_id} order by id
    """)
  Members {
    all: rows.map(member => member.id),
    active: rows.filter(member => not member.is_retired).map(member => member.id),
    retired: rows.filter(member => member.is_retired).map(member => member.id),
  }
}

pub fn stock_of(edit tx: Tx, sample_ids: [Int]) -> List<Stock> {
  tx.all<Stock>("""
    select sample_id, seeds, germination, tested_on
    from packet where sample_id = any({sample_ids}) order by id
    """)
}

data HeldRow is Row { stock: Stock, site_id: Int, condition_keys: List<Text> }

// Like `stock_of`, with all that it takes to count backups and restrictions.
pub fn held_by(edit tx: Tx, sample_ids: [Int]) -> List<Held> {
  rows = tx.all<HeldRow>("""
    select sample_id, site_id, seeds, germination, tested_on, condition_keys
    from packet where sample_id = any({sample_ids}) order by id
    """)
  location_of = locations.of_sites(edit tx, rows.map(packet => packet.site_id))

  var packets = List<Held>()
  for packet in take rows {
    HeldRow { stock, site_id, condition_keys } = take packet
    packets.push(Held { stock, location: location_of[site_id], condition_keys })
  }

  packets
}

pub fn condition_keys_of(edit tx: Tx, sample_ids: [Int]) -> List<Text> {
  tx.all<Text>(
    "select distinct unnest(condition_keys) from packet where sample_id = any({sample_ids})"
  )
}

// Takes a group's members that aren't retired, and their seed. The primary isn't stored, since it
// can change just because a day has passed.
pub fn primary_among(active_ids: [Int], stock: [Stock], today: Date) -> Int {
  health.choose_primary(active_ids, stock, today) else panic("a primary is never retired")
}

data Member is Row { id: Int, group_id: Int }

// Returns each grouped sample's group, by the sample's id.
pub fn ids_by_sample(edit tx: Tx) -> Map<Int, Int> {
  grouped = tx.all<Member>("select id, group_id from sample where group_id is not null")
  Map.of(grouped, member => (member.id, member.group_id))
}

// Returns each group's primary, by the group's id.
pub fn primaries(edit tx: Tx, group_ids: [Int], today: Date) -> Map<Int, Int> {
  active = tx.all<Member>(
    "select id, group_id from sample where group_id = any({group_ids}) and retired_at is null"
  )

  // A few groups at a time, since a page of the largest has half a million packets.
  var found = Map<Int, Int>()
  for batch in active.group_by(member => member.group_id).values().chunks(20) {
    var stock = stock_of(edit tx, batch.flat_map(group => group.map(member => member.id)))
      .group_by(packet => packet.sample_id)
    for group in batch {
      ids = group.map(member => member.id)
      own = ids.flat_map(id => stock.swap_remove(id) else [])
      found[group[0].group_id] = primary_among(ids, own, today)
    }
  }

  found
}
