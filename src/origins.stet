// Suggests duplicates: samples of one crop that share a donor number or a collection site.
import error
import format
import json { Json }
import sql { Row }
import server/db { Page, Tx }
import server/http
import server/owned
import server/verbs { Verbs }
import ./access { Technician }
import ./clues { Kind }
import ./decisions
import ./samples

pub fn add_routes(edit router: http.Router<Text>) {
  router.query("GET /suggestions", list_suggestions)
  router.query("GET /samples/:id/suggestions", list_for_sample)
}

data Shared is Json, Row { kind: Kind, text: Text }

data Pair is Row { sample_id: Int, sample_number: Text, other_id: Int, other_number: Text }
Pair is Json

data Suggestion is Json {
  pair: format.Flat<Pair>,
  shared: List<Shared>,
  shared_names: List<Text>,
  conflicting_traits: List<Text>,
}

fn explain(edit tx: Tx, pair: Pair) -> Suggestion {
  shared = tx.all<Shared>("""
    select own.kind, own.text from clue own join clue other using (kind, key)
    where own.sample_id = {pair.sample_id} and other.sample_id = {pair.other_id}
    order by own.kind desc, own.name_position, own.text
    """)
  Suggestion {
    pair: format.Flat(pair),
    shared: shared.filter(clue => clue.kind != :name),
    shared_names: shared.filter(clue => clue.kind == :name).map(clue => copy clue.text),
    conflicting_traits: decisions.unexplained_traits(edit tx, [pair.sample_id, pair.other_id]),
  }
}

// A sample's pairs, apart from those that are already in one group.
fn pairs_of(sample_id: Int) -> sql.Rows<Pair> {
  """
    select distinct own.sample_id, a.number as sample_number,
      other.sample_id as other_id, b.number as other_number
    from clue own
    join clue other using (kind, key)
    join sample a on a.id = own.sample_id
    join sample b on b.id = other.sample_id
    where own.sample_id = {sample_id} and other.sample_id <> {sample_id}
      and kind <> 'name' and (a.group_id = b.group_id) is not true
    """
}

// Returns up to `count` of the samples that have a pair with a later one. The inner limit stops at
// a sample's first such pair.
fn paired_samples_after(edit tx: Tx, sample_id: Int, count: Int) -> List<Int> {
  tx.all<Int>("""
    select a.id from sample a
    cross join lateral (
      select 1 from clue own
      join clue other using (kind, key)
      join sample b on b.id = other.sample_id
      where own.sample_id = a.id and other.sample_id > a.id
        and kind <> 'name' and (a.group_id = b.group_id) is not true
      limit 1) first_pair
    where a.id > {sample_id} order by a.id limit {count}
    """)
}

// Reads the ids of the last pair on the page before. The first page comes after (0, 0).
fn read_cursor(after: Text?) -> (Int, Int)? {
  (sample, other) = (after else return (0, 0)).cut('-')
  (try sample.to_int(), try (try other).to_int())
}

type Paging = owned.Wanted<100>

// Thousands of samples from one site make millions of pairs, and `tx.page` would build them all for
// each page. So this takes one sample's at a time, until it has one more than the page holds.
fn list_suggestions(_: Technician, edit tx: Tx, paging: Paging) -> Page<Suggestion> {
  wanted = paging.page()
  (last_sample, last_other) = read_cursor(wanted.after)
    else fail error.bad_request("after has to be the value of next from an earlier page")

  var pairs = List<Pair>()
  for id in [last_sample] + paired_samples_after(edit tx, last_sample, wanted.limit + 1) {
    pairs += tx.all<Pair>("""
      select * from {pairs_of(id)} where other_id > {if id == last_sample { last_other } else { id }}
      order by other_id limit {wanted.limit + 1}
      """)
    if pairs.size > wanted.limit { break }
  }

  shown = pairs.first_items(wanted.limit)
  cursor = shown.last().map(pair => "{pair.sample_id}-{pair.other_id}")
  Page {
    items: shown.map(pair => explain(edit tx, pair)),
    next: if pairs.size > shown.size { cursor } else { none },
  }
}

fn list_for_sample(_: Technician, edit tx: Tx, id: Int, paging: Paging) -> Page<Suggestion> {
  sample = samples.find(edit tx, id)
  page = tx.page<Pair>(pairs_of(sample.id), "sample_id, other_id", paging.page())
  Page { items: page.items.map(pair => explain(edit tx, pair)), next: page.next }
}
