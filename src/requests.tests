import keys
import tasks
import server/scenarios { TestClient }
import server/two_worlds
import ./helpers {
  added, admin, ask_for, breaks_rule, confirm, is_refused, new_account, new_packet, new_sample,
  new_site, retest, served_by, ship, try_to_retire, with_server,
}

with scenarios
with Keys, keys.KeyChecks = helpers.test_keys()

fn seeds_left(sample: Int) -> Int { admin().get("/samples/{sample}").int_at("packets.0.seeds") }

test "open requests follow the primary, and closed ones stay where they were" {
  with_server(() => {
    (bo, site) = (new_account("bo", "breeder"), new_site("Lima"))
    (a, b) = (new_sample("W-1"), new_sample("W-2"))
    (of_a, of_b) = (new_packet(a, site, 100), new_packet(b, site, 200))
    (open, filled, canceled) = (added(ask_for(bo, a)), added(ask_for(bo, a)), added(ask_for(bo, a)))
    expect ship(filled, of_a).status() == 204
    expect bo.post("/requests/{canceled}/cancellation", "").status() == 204

    _ = added(confirm([a, b]))
    expect served_by(open) == b and served_by(filled) == a and served_by(canceled) == a
    shown = bo.get("/requests?status=open")
    expect shown.int_at("items.size") == 1 and shown.text_at("items.0.requested_number") == "W-1"
    expect shown.text_at("items.0.sample_number") == "W-2"
    expect is_refused(ship(open, of_a), "wrong_sample")
      and is_refused(ship(canceled, of_a), "not_open")
    expect retest(of_b, 30).status() == 204 and served_by(open) == a
  })
}

test "a request for a retired sample is filled from the primary, on that packet's conditions" {
  with_server(() => {
    (bo, a, b) = (new_account("bo", "breeder"), new_sample("W-1"), new_sample("W-2"))
    packet = new_packet(a, new_site("Lima"), 300, conditions: ["SMTA"])
    weak = new_packet(a, 1, 100, 50)
    _ = (new_packet(a, new_site("Svalbard"), 300), added(confirm([a, b])))
    expect try_to_retire(b).status() == 204

    request = added(ask_for(bo, b, 30))
    expect bo.post("/requests/{request}/shipment", `{"packet_id":1}`).status() == 403
    expect is_refused(ship(request, weak), "not_viable")
    expect ship(request, packet).status() == 204 and is_refused(ship(request, packet), "not_open")
    shown = bo.get("/requests/{request}")
    expect shown.json_at("conditions") == `["SMTA"]`
      and shown.text_at("origin") == "Donor of sample {a}"
    expect seeds_left(a) == 270 and ask_for(bo, a, 0).status() == 400
  })
}

test "another of the group's samples fills a request that's too large for the primary's packets" {
  with_server(() => {
    (a, b, c, vault) = (new_sample("A"), new_sample("B"), new_sample("C"), new_site("Vault"))
    of_a = [60, 60, 60].map(seeds => new_packet(a, vault, seeds))
    of_b = new_packet(b, vault, 150, conditions: ["SMTA"], origin: "VIR")
    of_c = new_packet(c, vault, 500)
    expect admin().get("/groups/{added(confirm([a, b]))}").int_at("primary_id") == a
    expect is_refused(ship(added(ask_for(admin(), b, 60)), of_b), "wrong_sample")

    request = added(ask_for(admin(), b, 100))
    expect served_by(request) == a
    expect is_refused(ship(request, of_a[0]), "too_few_seeds")
    expect is_refused(ship(request, of_c), "wrong_sample")
    expect ship(request, of_b).status() == 204 and seeds_left(b) == 50
    shown = admin().get("/requests/{request}")
    expect shown.int_at("sample_id") == b and shown.text_at("sample_number") == "B"
    expect shown.text_at("origin") == "VIR" and shown.json_at("conditions") == `["SMTA"]`
  })
}

test "if no seed is fresh, a request is filled from a packet that's viable" {
  with_server(() => {
    (a, b, vault) = (new_sample("A"), new_sample("B"), new_site("Vault"))
    (of_a, of_b) =
      (new_packet(a, vault, 5000, 84), new_packet(b, vault, 100, tested_on: "1975-05-01"))
    expect admin().get("/groups/{added(confirm([a, b]))}").int_at("primary_id") == b
    request = added(ask_for(admin(), a, 50))
    expect is_refused(ship(request, of_a), "not_viable") and ship(request, of_b).status() == 204
  })
}

fn database_refuses(request: Int, packet: Int) -> Bool {
  breaks_rule(
    "request_is_filled_from_its_group",
    "update request set status = 'filled', packet_id = {packet} where id = {request}",
  )
}

// Sample 1 is the primary, with 600 seeds at each of two sites. Sample 2 has 1,000, in packet 3.
fn group_with_a_large_spare_packet() {
  (a, b) = (new_sample("W-1"), new_sample("W-2"))
  for site in ["Lima", "Svalbard"] { _ = new_packet(a, new_site(site), 600) }
  _ = (new_packet(b, 1, 1000), added(confirm([a, b])))
}

test "a request is never filled from a retired sample, or from outside its group" {
  with_server(() => {
    group_with_a_large_spare_packet()
    outside = [3, 4, 5, 6].map(n => new_packet(new_sample("W-{n}"), 1, 1000))
    _ = added(confirm([3, 4]))
    expect try_to_retire(2).status() == 204

    request = added(ask_for(admin(), 2, 700))
    expect is_refused(ship(request, 3), "retired") and database_refuses(request, 3)
    for packet in outside {
      expect is_refused(ship(request, packet), "wrong_sample") and database_refuses(request, packet)
    }

    // Samples 5 and 6 are both in no group.
    alone = added(ask_for(admin(), 5, 2000))
    expect is_refused(ship(alone, outside[3]), "wrong_sample")
      and database_refuses(alone, outside[3])
  })
}

test "a shipment that races its sample's retirement is sent whole or not at all" {
  with_server(() => {
    group_with_a_large_spare_packet()
    request = added(ask_for(admin(), 1, 700))
    answers = simulate(only: [], () => tasks.map_index(2, i => {
      if i == 0 { ship(request, 3) } else { try_to_retire(2) }
    }))

    expect answers[1].status() == 204
    expect if answers[0].status() == 204 {
      seeds_left(2) == 300 and served_by(request) == 2
    } else {
      is_refused(answers[0], "retired") and seeds_left(2) == 1000 and served_by(request) == 1
    }
  })
}

test "a breeder sees and cancels only their own requests" {
  with_server(() => {
    (bo, eve) = (new_account("bo", "breeder"), new_account("eve", "breeder"))
    request = added(ask_for(bo, new_sample("W-1")))
    expect eve.get("/requests").int_at("items.size") == 0
    expect eve.get("/requests/{request}").status() == 404
    expect eve.post("/requests/{request}/cancellation", "").status() == 404
    expect new_account("tess", "technician").get("/requests").text_at("items.0.status") == "open"
  })
}

test "each breeder may have 1,000 open requests, and canceling one makes room for one" {
  set_time_limit(5m)
  with_server(() => {
    (bo, eve) = (new_account("bo", "breeder"), new_account("eve", "breeder"))
    sample = new_sample("W-1")
    open = List.filled_by(1000, _ => added(ask_for(bo, sample)))
    expect is_refused(ask_for(bo, sample), "too_many") and ask_for(eve, sample).status() == 201

    expect bo.post("/requests/{open[0]}/cancellation", "").status() == 204
    expect ask_for(bo, sample).status() == 201 and is_refused(ask_for(bo, sample), "too_many")
  })
}

// Eve has a request of her own, so that her lists and writes have something to work on.
fn bo_and_eve() -> (TestClient, TestClient) {
  (bo, eve) = (new_account("bo", "breeder"), new_account("eve", "breeder"))
  _ = new_packet(new_sample("W-1"), new_site("Lima"), 100)
  _ = added(confirm([1, new_sample("W-2")]))
  _ = added(ask_for(eve, 1))
  (bo, eve)
}

const request_lists: List<Text> = [
  "/requests?limit=1", "/requests?status=open", "/requests?status=canceled",
]

test "a breeder can't tell what another asked for, or whether they canceled" {
  set_time_limit(5m)
  two_worlds.run(with_server, worlds => {
    (bo, eve) = bo_and_eve()
    _ = worlds.secretly_either(
      owner: bo,
      outsiders: [eve],
      () => ask_for(bo, 1, 10),
      () => bo.post("/requests/{added(ask_for(bo, 2, 70))}/cancellation", ""),
    )
    worlds.also_get(request_lists)
  })
}

// Requests are numbered in one sequence, so the id of a new one tells how many there are.
test "a breeder can't tell that another has a request, except by a new one's id" {
  set_time_limit(5m)
  two_worlds.run(
    with_server,
    worlds => {
      (bo, eve) = bo_and_eve()
      _ = worlds.secretly(owner: bo, outsiders: [eve], () => ask_for(bo, 1))
      worlds.also_get(request_lists)
    },
    except: ["POST /requests"],
  )
}

test "two shipments at once never take more than a packet has" {
  with_server(() => {
    sample = new_sample("W-1")
    packet = new_packet(sample, new_site("Lima"), 100)
    ids = [added(ask_for(admin(), sample, 60)), added(ask_for(admin(), sample, 60))]
    answers = simulate(only: [], () => tasks.map_index(2, i => ship(ids[i], packet)))
    expect answers.count(reply => is_refused(reply, "too_few_seeds")) == 1
    expect seeds_left(sample) == 40
  })
}

test "a retry doesn't ask twice, even if a reply is lost" {
  with_server(() => {
    bo = new_account("bo", "breeder").with_header("idempotency-key", "k")
    sample = new_sample("W-1")
    _ = simulate(only: [:lost_reply], () => ask_for(bo, sample))
    expect ask_for(bo, sample).status() == 201 and bo.get("/requests").int_at("items.size") == 1
  })
}
