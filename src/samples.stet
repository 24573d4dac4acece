// Samples, and what's known of where each came from.
import error
import format
import json { Json }
import sql { Row }
import server/db { Page, Tx }
import server/http { Created, SignedIn }
import server/owned
import server/verbs { Verbs }
import ./access { Technician }
import ./clues
import ./replies { Added }
import ./words { Name }

pub fn add_routes(edit router: http.Router<Text>) {
  router.read("GET /samples", list_samples)
  router.change("POST /samples", add_sample)
  router.change("PATCH /samples/:id", correct_sample)
}

// The number that another institute has for a sample.
pub data DonorNumber { institute: Name, number: Name }
pub DonorNumber is Json

pub data Sample {
  id: Int,
  number: Text,
  crop: Text,
  names: List<Text>,
  donor_numbers: json.AsText<List<DonorNumber>>,
  collection_site: Text?,
  group_id: Int?,
  retired_at: Moment?,
}

pub Sample is Json { writes_null = true }
pub Sample is Row

pub fn Sample.is_crop(self, crop: Str) -> Bool { words.key(@crop) == words.key(crop) }

pub fn different_crops() -> error.Error {
  error.conflict("A group's samples are all of one crop.", code: "different_crops")
}

pub fn not_grouped() -> error.Error {
  error.conflict("That sample isn't in a group.", code: "not_grouped")
}

pub fn retired() -> error.Error { error.conflict("That sample is retired.", code: "retired") }

// Fails with 404 if there's no such sample.
pub fn find(edit tx: Tx, id: Int) -> Sample {
  error.found(tx.one<Sample>("select * from sample where id = {id}"))
}

// Like `find`, but also fails if the sample is retired.
pub fn find_active(edit tx: Tx, id: Int) -> Sample {
  sample = find(edit tx, id)
  if sample.retired_at is not none { fail retired() }
  sample
}

pub fn find_all(edit tx: Tx, ids: [Int]) -> List<Sample> {
  tx.all<Sample>("select * from sample where id = any({ids})")
}

data Numbered is Row { id: Int, number: Text }

pub fn numbers_of(edit tx: Tx, ids: [Int]) -> Map<Int, Text> {
  found = tx.all<Numbered>("select id, number from sample where id = any({ids})")
  Map.of(found, sample => (sample.id, copy sample.number))
}

data Filter is http.Query { number: Name? = none }

fn list_samples(_: SignedIn<Text>, filter: Filter, paging: owned.Wanted<100>) -> Page<Sample> {
  var rows: sql.Rows<Sample> = "select * from sample"
  if filter.number is some(number) {
    rows = "select * from sample where number_key = {words.key(number)}"
  }

  db.page<Sample>(rows, "id", paging.page())
}

type Names = List<Name> where it.size <= 20
type DonorNumbers = List<DonorNumber> where it.size <= 20

// What a technician may correct. A sample's number isn't here, since trials and labels cite it.
data Passport is Json {
  crop: Name,
  names: Names = [],
  donor_numbers: DonorNumbers = [],
  collection_site: Name? = none,
}

data NewSample is Json { number: Name, passport: format.Flat<Passport> }

fn add_sample(_: Technician, edit tx: Tx, new: NewSample) -> Created<Added> {
  (passport, key) = (new.passport.value, words.key(new.number))
  added = tx.execute_one<Added>("""
    insert into sample (number, number_key, crop, names, donor_numbers, collection_site)
    select {new.number}, {key}, {passport.crop}, {passport.names}::text[],
      {json.AsText(passport.donor_numbers)}, {passport.collection_site}
    where not exists (select 1 from sample where number_key = {key}) returning id
    """)
    else fail error.conflict("Another sample has that number.", code: "number_taken")

  clues.update(edit tx, added.id)
  Created(added)
}

data SavedPassport is Row {
  crop: Name,
  names: Names,
  donor_numbers: json.AsText<DonorNumbers>,
  collection_site: Name?,
}

fn correct_sample(_: Technician, edit tx: Tx, id: Int, changes: http.Patch<Passport>) {
  saved = error.found(tx.one<SavedPassport>("select * from sample where id = {id}"))
  passport = changes.applied_to(Passport {
    crop: saved.crop,
    names: saved.names,
    donor_numbers: saved.donor_numbers.value,
    collection_site: saved.collection_site,
  })

  sample = find(edit tx, id)
  if sample.group_id is not none and not sample.is_crop(passport.crop) { fail different_crops() }

  tx.execute("""
    update sample set
      crop = {passport.crop},
      names = {passport.names}::text[],
      donor_numbers = {json.AsText(passport.donor_numbers)},
      collection_site = {passport.collection_site}
    where id = {id}
    """)
  clues.update(edit tx, id)
}
