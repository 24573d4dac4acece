// Which pairs of samples are suggested, how strongly, and in what order. This module reads and
// saves nothing.
import json { Json }
import sql { Row }

pub type Kind = donor_number | collection_site | name
pub Kind is Json
pub Kind is Row

// Best first.
pub type Strength = strong | likely | weak
pub Strength is Json

// A donor number, a collection site or a name, and all the samples of one crop that have it.
pub data Clue { kind: Kind, sample_ids: Set<Int> }
pub Clue is Row

const most_samples = 20  // for a clue that isn't common

// How strong this clue makes a pair that has it.
fn Clue.strength(self) -> Strength {
  if @sample_ids.size > most_samples { return :weak }
  if @kind == :donor_number { :strong } else { :likely }
}

// The claims' own wording of a suggestion, apart from the code's.
spec fn share_origin(clues: [Clue], a: Int, b: Int) -> Bool {
  any clue in clues {
    clue.kind != :name and clue.sample_ids.has(a) and clue.sample_ids.has(b)
  }
}

spec fn share_uncommon(clues: [Clue], kind: Kind, a: Int, b: Int) -> Bool {
  any clue in clues {
    clue.kind == kind
      and clue.sample_ids.size <= 20
      and clue.sample_ids.has(a)
      and clue.sample_ids.has(b)
  }
}

spec fn strength_between(clues: [Clue], a: Int, b: Int) -> Strength {
  if share_uncommon(clues, :donor_number, a, b) {
    :strong
  } else if share_uncommon(clues, :collection_site, a, b) or share_uncommon(clues, :name, a, b) {
    :likely
  } else {
    :weak
  }
}

// What curators have decided: each grouped sample's group, by the sample's id, and the pairs of
// samples that have a standing distinction.
pub data Settled { group_ids: Map<Int, Int>, distinct: List<(Int, Int)> }

spec fn are_together(settled: Settled, a: Int, b: Int) -> Bool {
  a == b or (settled.group_ids.has(a) and settled.group_ids.get(a) == settled.group_ids.get(b))
}

spec fn are_kept_apart(settled: Settled, a: Int, b: Int) -> Bool {
  any pair in settled.distinct {
    (are_together(settled, a, pair.0) and are_together(settled, b, pair.1))
      or (are_together(settled, a, pair.1) and are_together(settled, b, pair.0))
  }
}

// A grouping or a distinction settles every pair between two of these.
type Side = alone(Int) | group(Int)

fn Settled.side_of(self, sample_id: Int) -> Side {
  if @group_ids.get(sample_id) is some(id) { :group(id) } else { :alone(sample_id) }
}

spec fn are_sides_apart(apart: Map<Side, Set<Side>>, settled: Settled) -> Bool {
  every a: Int {
    every b: Int {
      (apart.get(settled.side_of(a)) is some(sides) and sides.has(settled.side_of(b)))
        == are_kept_apart(settled, a, b)
    }
  }
}

// Returns the sides that each one is kept apart from.
fn Settled.sides_apart(self) -> Map<Side, Set<Side>> {
  claim are_sides_apart(result, self)

  var apart = Map<Side, Set<Side>>()
  for at, (a, b) in @distinct {
    invariant every own: Side {
      every other: Side {
        (apart.get(own) is some(sides) and sides.has(other)) == any pair in @distinct[..at] {
          (@side_of(pair.0) == own and @side_of(pair.1) == other)
            or (@side_of(pair.1) == own and @side_of(pair.0) == other)
        }
      }
    }

    apart.get_or_insert(@side_of(a), Set()).add(@side_of(b))
    apart.get_or_insert(@side_of(b), Set()).add(@side_of(a))
  }

  apart
}

// A suggestion's place in a list. No grouping or ruling changes it, so a page can begin after any.
pub data Place { strength: Strength, sample_id: Int, other_id: Int }

pub fn Place.is_before(self, other: Place) -> Bool {
  claim result
    == if @strength != other.strength {
      @strength == :strong or other.strength == :weak
    } else {
      @sample_id < other.sample_id or (@sample_id == other.sample_id and @other_id < other.other_id)
    }

  (Int(@strength), @sample_id, @other_id) < (Int(other.strength), other.sample_id, other.other_id)
}

pub const start = Place { strength: :strong, sample_id: 0, other_id: 0 }

spec fn are_positions_of(id: Int, own: [Int], clues: [Clue]) -> Bool {
  (every at in own { 0 <= at < clues.size and clues[at].sample_ids.has(id) })
    and every at in 0..clues.size {
      if clues[at].sample_ids.has(id) { own.has(at) }
    }
}

// Returns where each sample's clues are in the list, by the sample's id.
fn positions_by_sample(clues: [Clue]) -> Map<Int, List<Int>> {
  claim every id: Int { are_positions_of(id, result.get(id) else [], clues) }

  var positions = Map<Int, List<Int>>()
  for at, clue in clues {
    for id in clue.sample_ids { positions.get_or_insert(id, []).push(at) }
  }

  positions
}

// Returns the samples that have any of these clues, of those that `is_wanted` accepts.
fn holders(clues: [Clue], positions: [Int], is_wanted: fn(Int) -> Bool) -> Set<Int> {
  claim every id: Int {
    result.has(id)
      == (is_wanted(id)
        and any at in positions { 0 <= at < clues.size and clues[at].sample_ids.has(id) })
  }

  var found = Set<Int>()
  for at in positions {
    for id in clues[at].sample_ids {
      if is_wanted(id) { found.add(id) }
    }
  }

  found
}

// Takes the positions of one sample's clues. Returns the samples that share an origin with it at
// just this strength, of those that `is_wanted` accepts.
fn matches(
  clues: [Clue],
  id: Int,
  own: [Int],
  strength: Strength,
  is_wanted: fn(Int) -> Bool,
) -> Set<Int> {
  proved require are_positions_of(id, own, clues)
  claim every other: Int {
    result.has(other)
      == (is_wanted(other)
        and share_origin(clues, id, other)
        and strength_between(clues, id, other) == strength)
  }

  origins = own.filter(at => clues[at].kind != :name)
  stronger = own.filter(at => Int(clues[at].strength()) < Int(strength))

  // A weak pair shares a common origin, so it can be found without going through common names.
  leads = own.filter(
    at => clues[at].strength() == strength and (strength != :weak or clues[at].kind != :name)
  )
  prove every other: Int {
    origins.any(at => clues[at].sample_ids.has(other)) == share_origin(clues, id, other)
  }

  prove every other: Int {
    stronger.any(at => clues[at].sample_ids.has(other))
      == (Int(strength_between(clues, id, other)) < Int(strength))
  }

  prove every other: Int {
    if share_origin(clues, id, other) and Int(strength_between(clues, id, other)) >= Int(strength) {
      leads.any(at => clues[at].sample_ids.has(other))
        == (strength_between(clues, id, other) == strength)
    }
  }

  prove every other: Int {
    if leads.any(at => clues[at].sample_ids.has(other)) {
      Int(strength_between(clues, id, other)) <= Int(strength)
    }
  }

  candidates = holders(clues, leads, is_wanted)
  prove every other: Int {
    candidates.has(other) == (is_wanted(other) and leads.any(at => clues[at].sample_ids.has(other)))
  }

  var found = Set<Int>()
  for other in candidates {
    invariant every seen: Int {
      found.has(seen)
        == (candidates.has(seen)
          and not _rest.has(seen)
          and share_origin(clues, id, seen)
          and Int(strength_between(clues, id, seen)) >= Int(strength))
    }

    if origins.any(at => clues[at].sample_ids.has(other))
        and not stronger.any(at => clues[at].sample_ids.has(other)) {
      found.add(other)
    }
  }

  found
}

// With a `sample_id`, this is that sample's own list. Otherwise each pair is listed once, with its
// earlier sample first.
pub data Listing { sample_id: Int?, strength: Strength? }

// All that a list is made from, and two indexes of it.
pub type Queue {
  clues: List<Clue>,
  settled: Settled,
  listing: Listing,
  positions: Map<Int, List<Int>>,
  apart: Map<Side, Set<Side>>,
}
  claim every id: Int { are_positions_of(id, @positions.get(id) else [], @clues) }
  claim are_sides_apart(@apart, @settled)

pub fn Queue.new(take clues: List<Clue>, take settled: Settled, listing: Listing) -> Queue {
  claim identical(result.clues, clues)
    and identical(result.settled, settled)
    and result.listing == listing

  (positions, apart) = (positions_by_sample(clues), settled.sides_apart())
  Queue { clues, settled, listing, positions, apart }
}

spec fn Queue.lists(self, place: Place) -> Bool {
  (a, b) = (place.sample_id, place.other_id)
  share_origin(@clues, a, b)
    and not are_together(@settled, a, b)
    and not are_kept_apart(@settled, a, b)
    and place.strength == strength_between(@clues, a, b)
    and (@listing.strength is none or @listing.strength == some(place.strength))
    and if @listing.sample_id is some(id) { a == id } else { a < b }
}

spec fn are_in_order(places: [Place]) -> Bool {
  every j in 0..places.size {
    every i in 0..j { places[i].is_before(places[j]) }
  }
}

// Returns one sample's suggestions of one strength that come after `after`.
fn Queue.row(self, strength: Strength, sample_id: Int, after: Place) -> List<Place> {
  claim are_in_order(result)
  claim every place: Place {
    result.has(place)
      == (place.strength == strength
        and place.sample_id == sample_id
        and @lists(place)
        and after.is_before(place))
  }

  is_in_list = (@listing.strength else strength) == strength
    and (@listing.sample_id else sample_id) == sample_id
  if not is_in_list or (Int(strength), sample_id) < (Int(after.strength), after.sample_id) {
    return []
  }

  own = @positions.get(sample_id) else return []
  own_side = @settled.side_of(sample_id)
  ruled_out = @apart.get(own_side)
  others = matches(@clues, sample_id, own, strength, other_id => {
    if @listing.sample_id is none and other_id < sample_id { return false }
    side = @settled.side_of(other_id)
    side != own_side
      and not (ruled_out is some(sides) and sides.has(side))
      and after.is_before(Place { strength, sample_id, other_id })
  })

  ascending(others).map(other_id => Place { strength, sample_id, other_id })
}

fn ascending(ids: Set<Int>) -> List<Int> {
  claim every id: Int { result.has(id) == ids.has(id) }
  claim every j in 0..result.size {
    every i in 0..j { result[i] < result[j] }
  }

  ids.keys().sorted()
}

// Returns the suggestions that come next after `after`: at least `count`, or else all that are
// left. Thousands of samples from one site make millions of pairs, so it takes a row at a time.
pub fn Queue.next_places(self, after: Place, count: Int) -> List<Place> {
  // Nothing is repeated.
  claim are_in_order(result)
  claim every place in result { @lists(place) and after.is_before(place) }

  // Nothing is skipped.
  claim every place: Place {
    if @lists(place) and after.is_before(place) and not result.has(place) {
      result.size >= count and every shown in result { shown.is_before(place) }
    }
  }

  ids = ascending(Set.of(@positions.keys()))
  prove every place: Place {
    if @lists(place) { ids.has(place.sample_id) }
  }

  var places = List<Place>()
  for rank, strength in Strength.all {
    invariant are_in_order(places)
    invariant every place: Place {
      places.has(place) == (@lists(place) and after.is_before(place) and Int(place.strength) < rank)
    }

    for at, sample_id in ids {
      invariant are_in_order(places)
      invariant every place: Place {
        places.has(place)
          == (@lists(place)
            and after.is_before(place)
            and (Int(place.strength) < rank
              or (place.strength == strength and ids[..at].has(place.sample_id))))
      }

      places += @row(strength, sample_id, after)
      if places.size >= count { return places }
    }
  }

  places
}

// This is why grouping or ruling between pages can't move a pair to the other side of a cursor.
pub proof fn a_pair_keeps_its_place(earlier: Queue, later: Queue, was: Place, now: Place) {
  require identical(earlier.clues, later.clues)
  require was.sample_id == now.sample_id and was.other_id == now.other_id
  claim if earlier.lists(was) and later.lists(now) { was == now }
}
