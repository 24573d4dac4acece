// Suggests duplicates: samples of one crop that share a donor number or a collection site.
import error
import json { Json }
import sql { Row }
import server/db { Page, PageRequest, Tx }
import server/http
import server/owned
import server/verbs { Verbs }
import ./access { Technician }
import ./clues
import ./decisions
import ./distinctions
import ./groups
import ./ranking { Clue, Kind, Listing, Place, Queue, Settled, Strength }
import ./samples
import ./words { Name }

pub fn add_routes(edit router: http.Router<Text>) {
  router.query("GET /suggestions", list_suggestions)
  router.query("GET /samples/:id/suggestions", list_for_sample)
}

data Shared is Json, Row { kind: Kind, text: Text }

data Suggestion is Json {
  sample_id: Int,
  sample_number: Text,
  other_id: Int,
  other_number: Text,
  strength: Strength,
  shared: List<Shared>,
  shared_names: List<Text>,
  conflicting_traits: List<Text>,
}

fn explain(edit tx: Tx, place: Place, numbers: Map<Int, Text>) -> Suggestion {
  (sample_id, other_id) = (place.sample_id, place.other_id)
  shared = tx.all<Shared>("""
    select own.kind, own.text from clue own join clue other using (kind, key)
    where own.sample_id = {sample_id} and other.sample_id = {other_id}
    order by own.kind desc, own.name_position, own.text
    """)
  Suggestion {
    sample_id,
    sample_number: numbers[sample_id],
    other_id,
    other_number: numbers[other_id],
    strength: place.strength,
    shared: shared.filter(clue => clue.kind != :name),
    shared_names: shared.filter(clue => clue.kind == :name).map(clue => copy clue.text),
    conflicting_traits: decisions.unexplained_names(edit tx, [sample_id, other_id]),
  }
}

// A cursor is the place of the last suggestion on the page before.
fn write_cursor(place: Place) -> Text { "{place.strength}-{place.sample_id}-{place.other_id}" }

fn read_cursor(after: Text?) -> Place? {
  [strength, sample, other] = (after else return ranking.start).split('-').list() else return none
  Place {
    strength: try Strength.from_name(strength),
    sample_id: try sample.to_int(),
    other_id: try other.to_int(),
  }
}

// Nothing is ranked ahead of time, since one more sample can make a clue common.
fn page_of(
  edit tx: Tx,
  take shared: List<Clue>,
  listing: Listing,
  wanted: PageRequest,
) -> Page<Suggestion> {
  after = read_cursor(wanted.after)
    else fail error.bad_request("after has to be the value of next from an earlier page")

  settled = Settled {
    group_ids: groups.ids_by_sample(edit tx),
    distinct: distinctions.standing_pairs(edit tx),
  }

  places = Queue(shared, settled, listing).next_places(after, wanted.limit + 1)
  shown = places.first_items(wanted.limit)
  numbers = samples.numbers_of(edit tx, shown.flat_map(place => [place.sample_id, place.other_id]))
  Page {
    items: shown.map(place => explain(edit tx, place, numbers)),
    next: if places.size > shown.size { shown.last().map(write_cursor) } else { none },
  }
}

type Paging = owned.Wanted<100>
data ByStrength is http.Query { strength: Strength? = none }
data ByCrop is http.Query { crop: Name? = none }

fn list_suggestions(
  _: Technician,
  edit tx: Tx,
  by_strength: ByStrength,
  by_crop: ByCrop,
  paging: Paging,
) -> Page<Suggestion> {
  shared = clues.shared_in(edit tx, by_crop.crop)
  listing = Listing { sample_id: none, strength: by_strength.strength }
  page_of(edit tx, shared, listing, paging.page())
}

fn list_for_sample(
  _: Technician,
  edit tx: Tx,
  id: Int,
  by_strength: ByStrength,
  paging: Paging,
) -> Page<Suggestion> {
  sample = samples.find(edit tx, id)
  shared = clues.of_sample(edit tx, sample.id)
  listing = Listing { sample_id: sample.id, strength: by_strength.strength }
  page_of(edit tx, shared, listing, paging.page())
}
