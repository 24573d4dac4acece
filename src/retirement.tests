import keys
import tasks
import server/scenarios
import ./helpers {
  added, admin, ask_for, breaks_rule, confirm, is_refused, new_account, new_packet, new_sample,
  new_samples, new_site, new_trial, plan_of, recount, retest, retirement_of, served_by, set_trait,
  ship, take_out_of, try_to_retire, with_server,
}

with scenarios
with Keys, keys.KeyChecks = helpers.test_keys()

// Sample 1 is the primary, at one site. Samples 2 and 3 are both at another, and 3 is the weaker.
// Each has one packet, with the same id as its own. Returns the group's id.
fn group_of_three() -> Int {
  (lima, svalbard) = (new_site("Lima"), new_site("Svalbard"))
  _ = new_packet(new_sample("W-1"), lima, 9000)
  _ = new_packet(new_sample("W-2"), svalbard, 2000)
  _ = new_packet(new_sample("W-3"), svalbard, 1000)
  added(confirm([1, 2, 3]))
}

test "a curator retires duplicates until only two sites are left" {
  with_server(() => {
    group = group_of_three()
    plan = plan_of(group)
    expect plan.json_at("retire") == "[3]"
    expect plan.json_at("keep.0") == `{"sample_id":2,"because":"too_few_sites"}`

    expect new_account("tess", "technician").post("/samples/3/retirement", "").status() == 403
    expect is_refused(try_to_retire(1), "is_primary")
    expect is_refused(try_to_retire(new_sample("W-4")), "not_grouped")
    expect new_account("cy", "curator").post("/samples/3/retirement", "").status() == 204
    expect is_refused(try_to_retire(3), "retired") and is_refused(try_to_retire(2), "too_few_sites")
    expect plan_of(group).json_at("retire") == "[]"

    expect breaks_rule("retirement_leaves_two_backups_by_name", retirement_of([2]))
    expect breaks_rule("retirement_is_final", "update sample set retired_at = null")
  })
}

test "a site is only a backup once it holds 300 fresh seeds" {
  with_server(() => {
    (a, b) = (new_sample("A"), new_sample("B"))
    (vault, svalbard) = (new_site("Vault"), new_site("Svalbard"))
    small = new_packet(a, svalbard, 1)
    _ = (new_packet(a, vault, 5000), new_packet(b, svalbard, 3000))
    group = added(confirm([a, b]))
    for seeds in [1, 299] {
      expect recount(small, seeds).status() == 204
      refusal = try_to_retire(b)
      expect is_refused(refusal, "too_few_sites") and refusal.text_at("error").contains("300")
      expect plan_of(group).json_at("keep.0") == `{"sample_id":2,"because":"too_few_sites"}`
    }

    last = new_packet(a, svalbard, 1)
    expect try_to_retire(b).status() == 204
    view = admin().get("/groups/{group}")
    expect view.json_at("sites.0.is_backup") == "true"
      and view.json_at("sites.1.is_backup") == "true"

    // Only retirement is held to the two sites.
    expect ship(added(ask_for(admin(), a, 1)), last).status() == 204
    expect admin().get("/groups/{group}").json_at("sites.1")
      == `{"id":2,"name":"Svalbard","seeds":299,"has_viable_seed":true,"is_backup":false}`
  })
}

test "a site's fresh seed is added up over the samples that would stay" {
  with_server(() => {
    (a, b, c) = (new_sample("A"), new_sample("B"), new_sample("C"))
    (vault, svalbard) = (new_site("Vault"), new_site("Svalbard"))
    _ = (new_packet(a, vault, 5000), new_packet(a, svalbard, 200))
    _ = new_packet(a, svalbard, 900, tested_on: "1975-05-01")
    _ = (new_packet(b, svalbard, 100), new_packet(c, svalbard, 3000))
    group = added(confirm([a, b, c]))
    expect plan_of(group).json_at("retire") == "[2]"
    expect plan_of(group).json_at("keep")
      == `[{"sample_id":3,"because":"too_few_sites"},{"sample_id":1,"because":"is_primary"}]`
    expect try_to_retire(c).status() == 204 and is_refused(try_to_retire(b), "too_few_sites")
  })
}

test "a restriction is only kept once it's on 300 fresh seeds" {
  with_server(() => {
    (a, b) = (new_sample("A"), new_sample("B"))
    (vault, svalbard) = (new_site("Vault"), new_site("Svalbard"))
    _ = (new_packet(a, vault, 5000), new_packet(a, svalbard, 5000))
    _ = new_packet(a, vault, 1, conditions: ["No export"])
    _ = (new_packet(b, vault, 900, conditions: ["No export"]), added(confirm([a, b])))
    refusal = try_to_retire(b)
    expect is_refused(refusal, "loses_restriction") and refusal.text_at("error").contains("300")

    _ = new_packet(a, svalbard, 299, conditions: ["no export"])
    expect try_to_retire(b).status() == 204
  })
}

fn database_spares(sample: Int) -> Bool {
  breaks_rule("retirement_spares_the_primary", retirement_of([sample]))
}

test "the database refuses to retire the primary, whichever kind of seed decides" {
  with_server(() => {
    _ = (new_site("Lima"), new_site("Svalbard"))
    _ = added(confirm([new_sample("W-1"), new_sample("W-2")]))
    for sample in [1, 2] { _ = (new_packet(sample, 1, 300), new_packet(sample, 2, 300)) }
    expect database_spares(1)
    _ = new_packet(2, 1, 9000, 84)
    expect database_spares(2)
    _ = new_packet(1, 1, 900, 85, tested_on: "2017-02-27")
    expect database_spares(1)
    _ = new_packet(2, 1, 1, 85, tested_on: "2017-02-28")
    expect database_spares(2) and try_to_retire(1).status() == 204
    expect breaks_rule("group_has_an_active_member", retirement_of([2]))
  })
}

test "the database only counts a second site that has a backup" {
  with_server(() => {
    _ = (group_of_three(), recount(2, 0))
    _ = (
      new_packet(1, 1, 300),
      new_packet(2, 2, 300, 84),
      new_packet(2, 2, 300, tested_on: "2017-02-27"),
    )
    _ = (new_packet(2, 2, 299), new_packet(new_sample("W-4"), 2, 300))
    _ = added(confirm([4, new_sample("W-5")]))
    expect breaks_rule("retirement_leaves_two_backups_by_name", retirement_of([3]))

    _ = new_packet(2, 2, 1, 85, tested_on: "2017-02-28")
    expect try_to_retire(3).status() == 204
  })
}

test "two curators can't each retire the other's backup" {
  with_server(() => {
    _ = group_of_three()
    curators = [new_account("cy", "curator"), new_account("di", "curator")]
    answers = simulate(
      only: [],
      () => tasks.map_index(2, i => curators[i].post("/samples/{2 + i}/retirement", "")),
    )
    expect answers.count(reply => reply.status() == 204) == 1
    expect answers.count(reply => is_refused(reply, "too_few_sites")) == 1
  })
}

test "a restriction keeps its sample until another backup has it" {
  with_server(() => {
    group = group_of_three()
    _ = new_packet(3, 2, 300, conditions: ["Research only"])
    expect is_refused(try_to_retire(3), "loses_restriction")
    _ = new_packet(2, 2, 300, conditions: ["research  ONLY"])
    expect try_to_retire(3).status() == 204
    expect admin().get("/groups/{group}").json_at("conditions.0.sample_ids") == "[3,2]"
  })
}

fn database_keeps_sample_3() -> Bool {
  breaks_rule("retirement_backs_up_restrictions", retirement_of([3]))
}

test "the database refuses a retirement that loses a restriction" {
  with_server(() => {
    _ = group_of_three()
    _ = new_packet(3, 2, 0, conditions: ["SMTA", "Research only"])
    _ = new_packet(1, 1, 300, conditions: ["SMTA"])
    expect database_keeps_sample_3()

    // None of these is a backup: one is empty, one weak, one too old and one in another group.
    research: List<Str> = ["Research only"]
    _ = (new_packet(2, 2, 0, 90, research), new_packet(2, 2, 300, 84, research))
    _ = new_packet(2, 2, 300, 90, research, "2017-02-27")
    _ = new_packet(new_sample("W-4"), 2, 300, 90, research)
    _ = added(confirm([4, new_sample("W-5")]))
    expect database_keeps_sample_3() and is_refused(try_to_retire(3), "loses_restriction")

    // Nor is one that's a seed short, however often it lists the condition.
    _ = new_packet(1, 1, 299, 90, ["Research only", "research only"])
    expect database_keeps_sample_3() and is_refused(try_to_retire(3), "loses_restriction")

    // This one only just makes it up, for the database as for the route.
    _ = new_packet(2, 2, 1, 85, research, "2017-02-28")
    expect try_to_retire(3).status() == 204
  })
}

test "two packets that are alike both count toward a restriction" {
  with_server(() => {
    _ = group_of_three()
    for sample in [1, 1, 3] { _ = new_packet(sample, 1, 150, conditions: ["SMTA"]) }
    expect try_to_retire(3).status() == 204
  })
}

// Samples 2 and 3 are as in `group_of_three`, but only their restriction keeps either of them.
fn twins_with_a_restriction() {
  _ = (group_of_three(), new_packet(1, 2, 900))
  for twin in [2, 3] { _ = new_packet(twin, 2, 300, conditions: ["Research only"]) }
}

test "the database doesn't count a retired sample's restriction as kept" {
  with_server(() => {
    twins_with_a_restriction()
    expect breaks_rule("retirement_backs_up_restrictions", retirement_of([2, 3]))
    expect try_to_retire(2).status() == 204 and database_keeps_sample_3()
  })
}

test "two curators can't each retire the other's copy of a restriction" {
  with_server(() => {
    twins_with_a_restriction()
    answers = simulate(only: [], () => tasks.map_index(2, i => try_to_retire(2 + i)))
    expect answers.count(reply => reply.status() == 204) == 1
    expect answers.count(reply => is_refused(reply, "loses_restriction")) == 1
  })
}

test "a backup whose test has grown old needs a new one" {
  with_server(() => {
    _ = group_of_three()
    scenarios.kill()
    scenarios.wait(scenarios.day * 3653)
    scenarios.start([])
    expect is_refused(try_to_retire(3), "too_few_sites")
    _ = (retest(1, 90, "2037-02-01"), retest(2, 90, "2037-02-01"))
    expect try_to_retire(3).status() == 204
  })
}

test "a retired sample keeps its records, but its seed no longer counts" {
  with_server(() => {
    group = group_of_three()
    _ = new_trial(3, "Rust nursery")
    expect try_to_retire(3).status() == 204
    expect is_refused(recount(3, 5000), "retired") and is_refused(retest(3, 99), "retired")
    expect is_refused(admin().delete("/groups/{group}"), "retired")
    _ = (recount(1, 0), recount(2, 0))

    view = admin().get("/groups/{group}")
    expect view.int_at("primary_id") == 1 and view.text_at("trials.0.sample_number") == "W-3"
    expect view.text_at("packets.2.origin") == "Donor of sample 3"
    expect view.json_at("sites.1")
      == `{"id":2,"name":"Svalbard","seeds":0,"has_viable_seed":false,"is_backup":false}`
  })
}

test "a retirement may strand an open request, and its sample still takes traits and trials" {
  with_server(() => {
    (a, b, bo) = (new_sample("A"), new_sample("B"), new_account("bo", "breeder"))
    (lima, svalbard) = (new_site("Lima"), new_site("Svalbard"))
    of_a = [lima, svalbard].map(site => new_packet(a, site, 500))
    (from_1975, of_b) =
      (new_packet(a, lima, 100, tested_on: "1975-05-01"), new_packet(b, lima, 700))
    _ = added(confirm([a, b]))
    request = added(ask_for(bo, b, 600))
    expect try_to_retire(b).status() == 204

    for packet in of_a { expect is_refused(ship(request, packet), "too_few_seeds") }
    expect is_refused(ship(request, of_b), "retired")
    expect bo.get("/requests/{request}").text_at("status") == "open"
    expect ship(added(ask_for(bo, b, 50)), from_1975).status() == 204

    set_trait(b, "Awns", "long")
    _ = new_trial(b, "Rust nursery")
    packet = `{"site_id":1,"seeds":900,"origin":"CIP","conditions":[]}`
    expect is_refused(admin().post("/samples/{b}/packets", packet), "retired")
  })
}

test "a sample that a retirement relies on is only taken out once others stand in for it" {
  with_server(() => {
    group = group_of_three()
    for id in [2, 3] { _ = new_packet(id, 2, 300, conditions: ["No export"]) }
    _ = new_packet(2, 2, 300, conditions: ["Research only"])  // No retired sample has this one.
    expect try_to_retire(3).status() == 204
    expect is_refused(take_out_of(group, 2), "too_few_sites")
    expect is_refused(take_out_of(group, 1), "too_few_sites")

    _ = new_packet(1, 2, 300)
    expect is_refused(take_out_of(group, 2), "loses_restriction")
    _ = new_packet(1, 1, 300, conditions: ["no export"])
    expect take_out_of(group, 2).status() == 204

    view = admin().get("/groups/{group}")
    expect view.int_at("samples.size") == 2 and view.int_at("primary_id") == 1
  })
}

test "a retired sample's last seed isn't taken out, however little or weak it is" {
  with_server(() => {
    [r, b, c, d] = new_samples(["R", "B", "C", "D"]) else panic("four were recorded")
    (lima, svalbard) = (new_site("Lima"), new_site("Svalbard"))
    terms: List<Str> = ["No commercial use"]
    _ = new_packet(r, lima, 50, conditions: terms)
    of_b = [new_packet(b, lima, 300, conditions: terms), new_packet(b, svalbard, 300)]
    group = added(confirm([r, b, c, d]))
    expect try_to_retire(r).status() == 204
    for packet in of_b {
      expect ship(added(ask_for(admin(), b, 1)), packet).status() == 204
    }

    expect take_out_of(group, d).status() == 204
    expect is_refused(take_out_of(group, b), "too_few_sites")
    for packet in of_b { expect retest(packet, 60).status() == 204 }
    expect is_refused(take_out_of(group, b), "too_few_sites")

    for site in [lima, svalbard] { _ = new_packet(c, site, 300) }
    expect is_refused(take_out_of(group, b), "loses_restriction")
    _ = new_packet(c, lima, 300, conditions: terms)
    expect take_out_of(group, b).status() == 204
  })
}

test "of a retirement and taking out its backup at once, one succeeds" {
  with_server(() => {
    group = group_of_three()
    answers = simulate(only: [], () => {
      tasks.map_index(2, i => if i == 0 { try_to_retire(3) } else { take_out_of(group, 2) })
    })

    expect answers.count(reply => reply.status() == 204) == 1
    expect answers.count(reply => is_refused(reply, "too_few_sites")) == 1
  })
}

test "of two samples that each back up a retired one, only one is taken out at once" {
  with_server(() => {
    group = group_of_three()
    _ = (new_packet(new_sample("W-4"), 2, 300), added(confirm([1, 4])))
    expect try_to_retire(3).status() == 204
    answers = simulate(only: [], () => tasks.map([2, 4], id => take_out_of(group, id)))
    expect answers.count(reply => reply.status() == 204) == 1
    expect answers.count(reply => is_refused(reply, "too_few_sites")) == 1
  })
}

test "a merge of groups that each have a retired sample is final, and one's backup can then leave" {
  with_server(() => {
    (a, b, r, q) = (new_sample("A"), new_sample("B"), new_sample("R"), new_sample("Q"))
    sites = [new_site("Lima"), new_site("Svalbard")]
    for site in sites { _ = new_packet(a, site, 900) }
    of_b = sites.map(site => new_packet(b, site, 400))
    (first, second) = (added(confirm([a, r])), added(confirm([b, q])))
    for id in [r, q] { expect try_to_retire(id).status() == 204 }

    expect added(confirm([a, b])) == first and admin().get("/groups/{second}").status() == 404
    expect is_refused(admin().delete("/groups/{first}"), "retired")
    expect is_refused(take_out_of(first, q), "retired")
    expect take_out_of(first, b).status() == 204

    request = added(ask_for(admin(), q, 50))
    expect served_by(request) == a
    expect is_refused(ship(request, of_b[0]), "wrong_sample")
  })
}
