// Suggests duplicates: samples of one crop that share a donor number or a collection site.
import format
import json { Json }
import sql { Row }
import server/db { Page, Tx }
import server/http
import server/owned
import server/verbs { Verbs }
import ./access { Technician }
import ./decisions
import ./samples { Sample }
import ./words

pub fn add_routes(edit router: http.Router<Text>) {
  router.query("GET /suggestions", list_suggestions)
  router.query("GET /samples/:id/suggestions", list_for_sample)
}

type Kind = donor_number | collection_site
Kind is Json
Kind is Row

data Origin is Json, Row { kind: Kind, text: Text }

// Two samples share an origin if they have the same kind and key. `parts` are what has to match.
// Text with no letter or digit, such as "?", says nothing of where a sample came from.
fn add_origin(edit tx: Tx, sample: Sample, kind: Kind, parts: [Str]) {
  keys = parts.map(part => words.loose_key(part))
  if keys.any(part => part.is_empty()) { return }

  key = json.encode([words.key(sample.crop)] + keys)
  tx.execute("""
    insert into origin (sample_id, kind, key, text)
    values ({sample.id}, {kind}, sha256({key.bytes}), {parts.join(" ")})
    on conflict do nothing
    """)
}

// Call this after a sample is recorded or corrected.
pub fn update(edit tx: Tx, sample_id: Int) {
  sample = samples.find(edit tx, sample_id)
  tx.execute("delete from origin where sample_id = {sample_id}")
  for donor in sample.donor_numbers.value {
    add_origin(edit tx, sample, :donor_number, [donor.institute, donor.number])
  }

  if sample.collection_site is some(site) { add_origin(edit tx, sample, :collection_site, [site]) }
}

data Pair is Row { sample_id: Int, sample_number: Text, other_id: Int, other_number: Text }
Pair is Json

data Suggestion is Json {
  pair: format.Flat<Pair>,
  shared: List<Origin>,
  conflicting_traits: List<Text>,
}

fn explain(edit tx: Tx, pair: Pair) -> Suggestion {
  shared = tx.all<Origin>("""
    select own.kind, own.text from origin own join origin other using (kind, key)
    where own.sample_id = {pair.sample_id} and other.sample_id = {pair.other_id}
    order by own.kind desc, own.text
    """)
  conflicting_traits = decisions.unexplained_traits(edit tx, [pair.sample_id, pair.other_id])
  Suggestion { pair: format.Flat(pair), shared, conflicting_traits }
}

// Pairs that are already in one group are left out.
fn suggest(edit tx: Tx, which: sql.Fragment<Pair>, wanted: db.PageRequest) -> Page<Suggestion> {
  pairs: sql.Rows<Pair> = """
    select distinct own.sample_id, a.number as sample_number,
      other.sample_id as other_id, b.number as other_number
    from origin own
    join origin other using (kind, key)
    join sample a on a.id = own.sample_id
    join sample b on b.id = other.sample_id
    where {which} and (a.group_id = b.group_id) is not true
    """
  page = tx.page<Pair>(pairs, "sample_id, other_id", wanted)
  Page { items: page.items.map(pair => explain(edit tx, pair)), next: page.next }
}

type Paging = owned.Wanted<100>

fn list_suggestions(_: Technician, edit tx: Tx, paging: Paging) -> Page<Suggestion> {
  suggest(edit tx, "own.sample_id < other.sample_id", paging.page())
}

fn list_for_sample(_: Technician, edit tx: Tx, id: Int, paging: Paging) -> Page<Suggestion> {
  sample = samples.find(edit tx, id)
  suggest(edit tx, "own.sample_id = {sample.id} and other.sample_id <> {sample.id}", paging.page())
}
