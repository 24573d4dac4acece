// Which pairs of samples are suggested, how strongly, and in what order. This module reads and
// saves nothing.
import json { Json }
import sql { Row }

pub type Kind = donor_number | collection_site | name
pub Kind is Json
pub Kind is Row

// Best first.
pub type Strength = strong | likely | weak
pub Strength is Json

// A donor number, a collection site or a name, and all the samples of one crop that have it.
pub data Clue { kind: Kind, sample_ids: Set<Int> }
pub Clue is Row

const most_samples = 20  // for a clue that isn't common

// How strong this clue makes a pair that has it.
fn Clue.strength(self) -> Strength {
  if @sample_ids.size > most_samples { return :weak }
  if @kind == :donor_number { :strong } else { :likely }
}

// What curators have decided: each grouped sample's group, by the sample's id, and the pairs of
// samples that have a standing distinction.
pub data Settled { group_ids: Map<Int, Int>, distinct: List<(Int, Int)> }

// A grouping or a distinction settles every pair between two of these.
type Side = alone(Int) | group(Int)

fn Settled.side_of(self, sample_id: Int) -> Side {
  if @group_ids.get(sample_id) is some(id) { :group(id) } else { :alone(sample_id) }
}

// Returns the sides that each one is kept apart from.
fn Settled.sides_apart(self) -> Map<Side, Set<Side>> {
  var apart = Map<Side, Set<Side>>()
  for (a, b) in @distinct {
    apart.get_or_insert(@side_of(a), Set()).add(@side_of(b))
    apart.get_or_insert(@side_of(b), Set()).add(@side_of(a))
  }

  apart
}

// A suggestion's place in a list. No grouping or ruling changes it, so a page can begin after any.
pub data Place { strength: Strength, sample_id: Int, other_id: Int }

pub fn Place.is_before(self, other: Place) -> Bool {
  (Int(@strength), @sample_id, @other_id) < (Int(other.strength), other.sample_id, other.other_id)
}

pub const start = Place { strength: :strong, sample_id: 0, other_id: 0 }

// Returns where each sample's clues are in the list, by the sample's id.
fn positions_by_sample(clues: [Clue]) -> Map<Int, List<Int>> {
  var positions = Map<Int, List<Int>>()
  for at, clue in clues {
    for id in clue.sample_ids { positions.get_or_insert(id, []).push(at) }
  }

  positions
}

// Takes the positions of one sample's clues. Returns the samples that are suggested with it at just
// this strength, of those that `is_wanted` accepts.
fn matches(clues: [Clue], own: [Int], strength: Strength, is_wanted: fn(Int) -> Bool) -> Set<Int> {
  origins = own.filter(at => clues[at].kind != :name)
  stronger = own.filter(at => Int(clues[at].strength()) < Int(strength))

  // A weak pair shares a common origin, so it can be found without going through common names.
  leads = (if strength == :weak { origins[..] } else { own }).filter(
    at => clues[at].strength() == strength
  )

  var found = Set<Int>()
  for lead in leads {
    for other in clues[lead].sample_ids {
      if is_wanted(other)
          and origins.any(at => clues[at].sample_ids.has(other))
          and not stronger.any(at => clues[at].sample_ids.has(other)) {
        found.add(other)
      }
    }
  }

  found
}

// With a `sample_id`, this is that sample's own list. Otherwise each pair is listed once, with its
// earlier sample first.
pub data Listing { sample_id: Int?, strength: Strength? }

// Returns the suggestions that come next after `after`: at least `count`, or else all that are
// left. Thousands of samples from one site make millions of pairs, so it takes one sample's at a
// time.
pub fn next_places(
  clues: [Clue],
  settled: Settled,
  listing: Listing,
  after: Place,
  count: Int,
) -> List<Place> {
  (positions, apart) = (positions_by_sample(clues), settled.sides_apart())
  ids = positions.keys().filter(id => (listing.sample_id else id) == id).sorted()

  var places = List<Place>()
  for strength in Strength.all {
    if (listing.strength else strength) != strength { continue }
    for sample_id in ids {
      if (Int(strength), sample_id) < (Int(after.strength), after.sample_id) { continue }
      own_side = settled.side_of(sample_id)
      ruled_out = apart.get(own_side)
      others = matches(clues, positions[sample_id], strength, other_id => {
        if listing.sample_id is none and other_id < sample_id { return false }
        side = settled.side_of(other_id)
        side != own_side
          and not (ruled_out is some(sides) and sides.has(side))
          and after.is_before(Place { strength, sample_id, other_id })
      })

      places += others.keys().sorted().map(other_id => Place { strength, sample_id, other_id })
      if places.size >= count { return places }
    }
  }

  places
}
