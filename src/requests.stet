// Breeders' requests for seed.
import error
import json { Json }
import sql { Row }
import time { Date }
import server/db { Page, Tx }
import server/http { Created, SignedIn }
import server/owned
import server/row
import server/verbs { Verbs }
import ./access { Technician }
import ./calendar
import ./groups
import ./health { Seeds }
import ./packets
import ./replies { Added }
import ./samples

pub fn add_routes(edit router: http.Router<Text>) {
  router.query("GET /requests", list_requests)
  router.query("GET /requests/:id", show_request)
  router.change("POST /requests", add_request)
  router.change("POST /requests/:id/cancellation", cancel)
  router.change("POST /requests/:id/shipment", fill)
}

const max_open_requests = 1000  // for each account

type Status = open | filled | canceled
Status is Json
Status is Row

type Amount = Seeds where it >= 1

// `sample_id` is the sample that serves the request. The packet, with its origin and conditions, is
// the one that filled it.
data Request {
  id: Int,
  breeder_id: Int,
  status: Status,
  seeds: Amount,
  requested_id: Int,
  requested_number: Text,
  sample_id: Int,
  sample_number: Text,
  packet_id: Int?,
  origin: Text?,
  conditions: List<Text>?,
  group_id: Int? = none,  // of the sample that was asked for, while the request is open
}

Request is Json {
  writes_null = true
  skip group_id
}

Request is Row

// The caller's requests, before `redirected` sends the open ones to their groups' primaries.
fn visible(caller: SignedIn<Text>) -> sql.Rows<Request> {
  """
    select request.id, request.breeder_id, request.status, request.seeds,
      request.requested_id, requested.number as requested_number,
      serving.id as sample_id, serving.number as sample_number,
      request.packet_id, packet.origin, packet.conditions,
      case when request.status = 'open' then requested.group_id end as group_id
    from {access.requests_of(caller).read_only()}
    join sample requested on requested.id = request.requested_id
    left join packet on packet.id = request.packet_id
    join sample serving on serving.id = coalesce(packet.sample_id, requested.id)
    """
}

// A redirect isn't stored. An open request is read as being for its group's primary, so no change
// to a group, its seed or the date can leave one behind.
fn redirected(edit tx: Tx, take requests: List<Request>, today: Date) -> List<Request> {
  group_ids = requests.filter_map(request => request.group_id)
  if group_ids.is_empty() { return requests }

  primaries = groups.primaries(edit tx, group_ids, today)
  numbers = samples.numbers_of(edit tx, primaries.values())
  for edit request in requests {
    group_id = request.group_id else continue
    request.sample_id = primaries[group_id]
    request.sample_number = numbers[request.sample_id]
  }

  requests
}

data Filter is http.Query { status: Status? = none }

fn list_requests(
  caller: SignedIn<Text>,
  edit tx: Tx,
  filter: Filter,
  paging: owned.Wanted<100>,
) -> Page<Request> {
  var rows = visible(caller)
  if filter.status is some(status) { rows = rows.where("status = {status}") }
  page = tx.page<Request>(rows, "id", paging.page())
  Page { items: redirected(edit tx, page.items, calendar.today()), next: page.next }
}

// Another breeder's request gets 404, as if it didn't exist.
fn show_request(caller: SignedIn<Text>, edit tx: Tx, id: Int) -> Request {
  request = error.found(tx.find<Request>(visible(caller), id))
  redirected(edit tx, [request], calendar.today())[0]
}

fn find_open(edit tx: Tx, caller: SignedIn<Text>, id: Int) -> Request {
  request = error.found(tx.find<Request>(visible(caller), id))
  if request.status != :open {
    fail error.conflict("That request is {request.status}.", code: "not_open")
  }

  request
}

data NewRequest is Json { sample_id: Int, seeds: Amount }

// A retired sample can still be asked for, since old papers cite its number.
fn add_request(caller: SignedIn<Text>, edit tx: Tx, new: NewRequest) -> Created<Added> {
  sample = samples.find(edit tx, new.sample_id)
  (requests, me) = (access.requests_of(caller), access.own_account(edit tx, caller).id)
  open = tx.one<Int>("select count(*) from {requests} where breeder_id = {me} and status = 'open'")
  if row.required(open) >= max_open_requests {
    fail error.conflict("You can have at most {max_open_requests} open requests.", code: "too_many")
  }

  Created(row.required(tx.execute_one<Added>("""
    insert into {requests} (breeder_id, requested_id, seeds) values ({me}, {sample.id}, {new.seeds})
    returning id
    """)))
}

fn cancel(caller: SignedIn<Text>, edit tx: Tx, id: Int) {
  request = find_open(edit tx, caller, id)
  tx.must_change(
    "update {access.requests_of(caller)} set status = 'canceled' where id = {request.id}"
  )
}

fn check_supplier(edit tx: Tx, request: Request, sample_id: Int) {
  ids: List<Int> = match request.group_id {
    some(group_id) => groups.members(edit tx, group_id).active
    none => [request.requested_id]
  }

  (stock, today) = (groups.stock_of(edit tx, ids), calendar.today())
  primary_id = groups.primary_among(ids, stock, today)
  if not health.suppliers(ids, primary_id, stock, request.seeds, today).has(sample_id) {
    fail error.conflict("That request is served by sample {primary_id}.", code: "wrong_sample")
  }
}

data Shipment is Json { packet_id: Int }

fn fill(technician: Technician, edit tx: Tx, id: Int, shipment: Shipment) {
  request = find_open(edit tx, technician.caller, id)
  packet = packets.find_active(edit tx, shipment.packet_id)
  check_supplier(edit tx, request, packet.stock.sample_id)
  if not packet.stock.is_viable() {
    fail error.conflict("That packet isn't viable.", code: "not_viable")
  }

  left = Seeds.of(packet.stock.seeds - request.seeds) else fail error.conflict(
    "That packet has only {packet.stock.seeds} seeds.",
    code: "too_few_seeds",
  )

  packets.set_seeds(edit tx, packet, left)
  tx.must_change("""
    update {access.requests_of(technician.caller)} set status = 'filled', packet_id = {packet.id}
    where id = {id}
    """)
}
