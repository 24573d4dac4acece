import json
import keys
import tasks
import server/scenarios
import ./helpers {
  added, admin, ask_for, breaks_rule, confirm, group_of, is_refused, new_account, new_packet,
  new_sample, new_samples, new_site, new_trial, pairs, plan_of, recount, retest, rule_apart,
  served_by, set_trait, ship, take_out_of, try_to_retire, with_server,
}

with scenarios
with Keys, keys.KeyChecks = helpers.test_keys()

fn colored(number: Str, color: Str) -> Int {
  id = new_sample(number)
  set_trait(id, "Color", color)
  id
}

fn primary() -> Int { admin().get("/groups").int_at("items.0.primary_id") }

test "a curator groups two or more samples of one crop" {
  with_server(() => {
    (a, b) = (colored("W-1", "Red"), colored("W-2", "red"))
    rye = new_sample("R-1", crop: "rye")
    expect confirm([a]).status() == 400 and confirm([a, a]).status() == 400
    expect confirm([a, 99]).status() == 404
    expect is_refused(confirm([a, rye], "They look alike."), "different_crops")

    body = `{"sample_ids":[1,2]}`
    expect new_account("tess", "technician").post("/groups", body).status() == 403
    group = added(new_account("cy", "curator").post("/groups", body))
    expect group_of(a) == "{group}" and group_of(b) == "{group}"
    expect is_refused(admin().patch("/samples/{a}", `{"crop":"rye"}`), "different_crops")
  })
}

test "conflicting traits take a written reason" {
  with_server(() => {
    (a, b) = (colored("W-1", "red"), colored("W-2", "white"))
    refusal = confirm([a, b])
    expect is_refused(refusal, "reason_needed") and refusal.json_at("traits") == `["color"]`
    expect confirm([a, b], " ").status() == 400 and group_of(a) == "null"
    expect confirm([a, b], "The white seed was bleached.").status() == 201

    // That reason covers these two, and not a third.
    expect confirm([a, new_sample("W-3")]).status() == 201
    expect is_refused(confirm([a, colored("W-4", "red")]), "reason_needed")
    expect breaks_rule(
      "conflicts_have_a_reason_on_grouping",
      "update sample set group_id = (select id from sample_group)",
    )
  })
}

test "the database only takes a curator's reason, and keeps it as it was written" {
  with_server(() => {
    _ = added(confirm([colored("W-1", "red"), colored("W-2", "white")], "Bleached."))
    expect breaks_rule(
      "decision_is_final",
      "update decision set reason = null, traits = array[]::text[]",
    )
    expect breaks_rule("decision_is_final", "update decision set reason = 'Faded.'")
    expect breaks_rule("decision_is_final", "update decision set curator_name = 'cy'")

    _ = new_account("tess", "technician")
    expect breaks_rule(
      "decision_is_by_a_curator",
      """
        insert into decision (group_id, curator_id, curator_name, sample_ids, traits, reason)
        values (1, 2, 'tess', array[1, 2], array['color'], 'Faded.')
        """,
    )
  })
}

test "groups merge whole, so a conflict can't come in through a third sample" {
  with_server(() => {
    (a, b) = (colored("W-1", "red"), new_sample("W-2"))
    (c, d) = (new_sample("W-3"), colored("W-4", "white"))
    (first, _) = (added(confirm([a, b])), added(confirm([c, d])))
    expect is_refused(confirm([b, c]), "reason_needed")
    expect added(confirm([b, c], "Their DNA matches.")) == first
    expect group_of(d) == "{first}" and admin().get("/groups").int_at("items.size") == 1
  })
}

test "a reason covers every conflict at that moment, even one that its curator wasn't shown" {
  with_server(() => {
    (a, b, c) = (new_sample("A", site: "Ambo"), new_sample("B"), new_sample("C", site: "Ambo"))
    set_trait(b, "Color", "red")
    set_trait(c, "Color", "white")
    group = added(confirm([a, b]))

    found = admin().get("/suggestions")
    expect pairs(found) == [(a, c)] and found.json_at("items.0.conflicting_traits") == "[]"
    refusal = confirm([a, c])
    expect is_refused(refusal, "reason_needed") and refusal.json_at("traits") == `["color"]`

    set_trait(b, "Habit", "winter")
    set_trait(c, "Habit", "spring")
    expect added(confirm([a, c], "Color fades")) == group
    view = admin().get("/groups/{group}")
    expect view.text_at("decisions.1.reason") == "Color fades"
    expect view.json_at("decisions.1.traits") == `["color","habit"]`
  })
}

test "a trait that conflicts after grouping takes a curator's reason too" {
  with_server(() => {
    (a, b) = (colored("W-1", "red"), new_sample("W-2"))
    (tess, path) = (new_account("tess", "technician"), "/samples/{b}/traits")
    with_reason = `{"name":"color","value":"white","reason":"Bleached."}`
    expect is_refused(admin().post(path, with_reason), "not_grouped")

    _ = added(confirm([a, b]))
    expect is_refused(tess.post(path, `{"name":"color","value":"white"}`), "reason_needed")
    expect breaks_rule(
      "conflicts_have_a_reason_on_insert",
      "insert into trait values (2, 'color', 'color', 'white', 'white')",
    )
    expect tess.post(path, with_reason).status() == 403
    expect new_account("cy", "curator").post(path, with_reason).status() == 204
    expect tess.post(path, `{"name":"color","value":"White"}`).status() == 204
    expect is_refused(tess.post(path, `{"name":"color","value":"blue"}`), "reason_needed")
    expect breaks_rule("conflicts_have_a_reason_on_update", "update trait set decision_id = null")
    expect tess.post(path, `{"name":"color","value":"red"}`).status() == 204
  })
}

test "a trait and a confirmation that race never make an unexplained conflict" {
  with_server(() => {
    (a, b) = (colored("W-1", "red"), new_sample("W-2"))
    answers = simulate(only: [], () => tasks.map_index(2, i => {
      if i == 0 { return confirm([a, b]) }
      admin().post("/samples/{b}/traits", `{"name":"color","value":"white"}`)
    }))

    expect answers.count(reply => reply.status() < 300) == 1
    expect answers.count(reply => is_refused(reply, "reason_needed")) == 1
  })
}

test "the primary follows the health of the packets" {
  with_server(() => {
    (a, b, site) = (new_sample("W-1"), new_sample("W-2"), new_site("Lima"))
    (of_a, of_b) = (new_packet(a, site, 100), new_packet(b, site, 200))
    _ = added(confirm([a, b]))
    expect primary() == b
    expect retest(of_b, 40).status() == 204 and primary() == a
    expect recount(of_a, 0).status() == 204 and primary() == b
    _ = new_packet(a, site, 10)
    expect primary() == a
  })
}

test "fresh seed is the primary over more that was last tested in 1975" {
  with_server(() => {
    (a, b, vault) = (new_sample("A"), new_sample("B"), new_site("Vault"))
    (of_a, of_b) =
      (new_packet(a, vault, 1000, tested_on: "1975-05-01"), new_packet(b, vault, 800, 99))
    _ = added(confirm([a, b]))
    request = added(ask_for(admin(), a, 50))
    expect primary() == b and served_by(request) == b
    expect is_refused(ship(request, of_a), "wrong_sample")
    expect ship(request, of_b).status() == 204
    expect admin().get("/samples/{b}").int_at("packets.0.seeds") == 750

    expect retest(of_a, 90).status() == 204 and primary() == a
    expect served_by(request) == b
  })
}

// Group 1's primary, as its view, its open request 1 and the lists of both show it.
fn shown_primaries() -> List<Int> {
  [
    admin().get("/groups/1").int_at("primary_id"),
    primary(),
    served_by(1),
    admin().get("/requests").int_at("items.0.sample_id"),
  ]
}

test "the primary changes overnight when its test grows old, with nothing written" {
  with_server(() => {
    (a, b, vault) = (new_sample("A"), new_sample("B"), new_site("Vault"))
    _ = new_packet(a, vault, 1000, tested_on: "2017-02-28")  // 3,653 days ago
    _ = (new_packet(b, vault, 300), new_packet(b, new_site("Svalbard"), 300))
    _ = (added(confirm([a, b])), added(ask_for(admin(), b, 50)))
    expect shown_primaries() == [a, a, a, a] and is_refused(try_to_retire(a), "is_primary")

    scenarios.move_clock(24h)
    expect shown_primaries() == [b, b, b, b]
    expect plan_of(1).body == `{"retire":[1],"keep":[{"sample_id":2,"because":"is_primary"}]}`
    expect try_to_retire(a).status() == 204
  })
}

test "the database refuses a group that has no sample to be its primary" {
  with_server(() => {
    _ = added(confirm([new_sample("W-1"), new_sample("W-2")]))
    expect breaks_rule("group_has_an_active_member", "update sample set group_id = null")
    expect breaks_rule("group_has_an_active_member", "insert into sample_group default values")
  })
}

test "the database refuses a group of one" {
  with_server(() => {
    _ = added(confirm([new_sample("W-1"), new_sample("W-2")]))
    expect breaks_rule("group_has_two_samples", "update sample set group_id = null where id = 2")
  })
}

test "a recount, a test and a confirmation at once leave the healthiest as the primary" {
  with_server(() => {
    (ids, site) = ([1, 2, 3, 4].map(n => new_sample("W-{n}")), new_site("Lima"))
    for id in ids { _ = new_packet(id, site, 500 - 100 * id) }
    _ = added(confirm([1, 2, 4]))
    answers = simulate(only: [], () => tasks.map_index(3, i => match i {
      0 => recount(1, 0)
      1 => retest(2, 40)
      else => confirm([3, 4])
    }))

    expect answers.map(reply => reply.status()) == [204, 204, 201] and primary() == 3
  })
}

test "a curator can dissolve a group, which ends its redirects and its reasons" {
  with_server(() => {
    (a, b) = (colored("W-1", "red"), colored("W-2", "white"))
    (group, request) = (added(confirm([a, b], "Bleached.")), added(ask_for(admin(), b)))
    expect new_account("tess", "technician").delete("/groups/{group}").status() == 403
    expect admin().delete("/groups/{group}").status() == 204
    expect group_of(a) == "null" and admin().get("/groups/{group}").status() == 404
    expect served_by(request) == b
    expect is_refused(confirm([a, b]), "reason_needed")
  })
}

test "a conflict isn't hidden by the spacing of a trait's name, or by an invisible character" {
  name = each("Height(cm)", "\u{FEFF}Height (cm)")
  with_server(() => {
    (a, b) = (new_sample("W-1"), new_sample("W-2"))
    set_trait(a, "Height (cm)", "60")
    set_trait(b, name, "140")
    refusal = confirm([a, b])
    expect is_refused(refusal, "reason_needed") and refusal.json_at("traits") == `["height (cm)"]`
    expect confirm([a, b], "One lodged.").status() == 201 and confirm([a, b]).status() == 201
  })
}

// ## Taking one sample out

fn shown_members(group: Int) -> List<Int> {
  json.parse(admin().get("/groups/{group}").body)
    .at("samples")
    .items()
    .map(sample => sample.at("id").int())
}

test "when the primary is taken out, it serves its own requests and the others get a new one" {
  with_server(() => {
    (a, b, c, vault) = (new_sample("A"), new_sample("B"), new_sample("C"), new_site("Vault"))
    (of_a, of_b, _) =
      (new_packet(a, vault, 900), new_packet(b, vault, 600), new_packet(c, vault, 300))
    group = added(confirm([a, b, c]))
    [for_a, for_c, filled, canceled] =
      [a, c, c, c].map(id => added(ask_for(admin(), id, 50))) else panic("four were asked for")
    expect ship(filled, of_a).status() == 204
    expect admin().post("/requests/{canceled}/cancellation", "").status() == 204
    expect [for_a, for_c, filled, canceled].map(served_by) == [a, a, a, c]
    closed = [filled, canceled].map(id => copy admin().get("/requests/{id}").body)

    expect take_out_of(group, a).status() == 204
    expect shown_members(group) == [b, c] and primary() == b
    expect admin().get("/groups/{group}").int_at("primary_id") == b
    expect served_by(for_a) == a and served_by(for_c) == b
    expect is_refused(ship(for_c, of_a), "wrong_sample") and ship(for_c, of_b).status() == 204
    expect is_refused(ship(for_a, of_b), "wrong_sample") and ship(for_a, of_a).status() == 204
    expect [filled, canceled].map(id => copy admin().get("/requests/{id}").body) == closed
    expect admin().get("/requests/{filled}").int_at("packet_id") == of_a
  })
}

test "a sample that's taken out takes its records with it, and the decisions stay as written" {
  with_server(() => {
    (a, b, c) = (new_sample("A"), new_sample("B"), new_sample("C", names: ["Crimean"]))
    set_trait(c, "Awns", "long")
    _ = new_trial(c, "Rust")
    _ = new_packet(c, new_site("Svalbard"), 300, conditions: ["No commercial use"])
    group = added(confirm([a, b, c], "Their DNA matches."))
    (own, before) = (admin().get("/samples/{c}"), admin().get("/groups/{group}"))

    expect take_out_of(group, c).status() == 204
    view = admin().get("/groups/{group}")
    for field in ["names", "trials", "sites", "conditions", "packets"] {
      expect before.int_at("{field}.size") == 1 and view.json_at(field) == "[]"
    }

    expect view.json_at("decisions") == before.json_at("decisions")
    expect view.int_at("decisions.size") == 1
      and view.json_at("decisions.0.sample_ids") == "[1,2,3]"
    expect group_of(c) == "null"
    expect admin().get("/samples/{c}").body == own.body.replace(`"group_id":1`, `"group_id":null`)
  })
}

test "a reason still covers the samples that stay, but not one that's brought back" {
  with_server(() => {
    (a, b, c) = (new_sample("A"), new_sample("B"), new_sample("C"))
    for (id, color) in [(a, "red"), (b, "white"), (c, "black")] {
      set_trait(id, "Seed color", color)
    }

    group = added(confirm([a, b, c], "Weathered."))
    expect take_out_of(group, c).status() == 204
    tess = new_account("tess", "technician")
    expect tess.post("/samples/{a}/traits", `{"name":"Height","value":"90"}`).status() == 204

    refusal = confirm([a, c])
    expect is_refused(refusal, "reason_needed") and refusal.json_at("traits") == `["seed color"]`
    expect added(confirm([a, c], "The grow-out was mislabeled.")) == group
  })
}

test "a group is dissolved if only one sample would stay" {
  with_server(() => {
    (a, b) = (colored("A", "red"), colored("B", "white"))
    group = added(confirm([a, b], "Bleached."))
    expect take_out_of(group, b).status() == 204
    expect admin().get("/groups/{group}").status() == 404
    expect admin().get("/groups").json_at("items") == "[]"
    expect group_of(a) == "null" and group_of(b) == "null"
    expect is_refused(confirm([a, b]), "reason_needed")
  })
}

test "a sample that's taken out is suggested again, and takes its distinctions with it" {
  with_server(() => {
    [a, b, c, d] = new_samples(["A", "B", "C", "D"], site: "Ambo") else panic("four were recorded")
    group = added(confirm([a, b, c]))
    _ = added(rule_apart([c, d]))
    expect pairs(admin().get("/suggestions")) == []

    expect take_out_of(group, c).status() == 204
    expect pairs(admin().get("/suggestions")) == [(a, c), (a, d), (b, c), (b, d)]
    _ = added(rule_apart([a, c]))
    expect pairs(admin().get("/suggestions")) == [(a, d), (b, d)]
  })
}

test "only a curator takes a sample out, and only from the group that it's in" {
  with_server(() => {
    ids = new_samples(["A", "B", "C", "D", "E", "F"])
    (a, d, f) = (ids[0], ids[3], ids[5])
    (group, other) = (added(confirm(ids[..3])), added(confirm(ids[3..5])))
    for role in ["technician", "breeder"] {
      expect new_account(role, role).delete("/groups/{group}/samples/{a}").status() == 403
    }

    cy = new_account("cy", "curator")
    for (from, sample) in [(group, d), (group, f), (group, 99), (99, a), (other, a)] {
      expect cy.delete("/groups/{from}/samples/{sample}").status() == 404
    }

    expect shown_members(group) == ids[..3] and shown_members(other) == ids[3..5]
    expect cy.delete("/groups/{group}/samples/{a}").status() == 204
    expect cy.delete("/groups/{group}/samples/{a}").status() == 404
  })
}

test "two of three samples that are taken out at once leave no group" {
  with_server(() => {
    ids = new_samples(["A", "B", "C"])
    group = added(confirm(ids))
    answers = simulate(only: [], () => tasks.map(ids[..2], id => take_out_of(group, id)))
    expect answers.map(reply => reply.status()) == [204, 204]
    expect admin().get("/groups/{group}").status() == 404
    expect ids.all(id => group_of(id) == "null")
  })
}

test "a sample that joins a group of two as another is taken out is never left alone" {
  with_server(() => {
    (a, b, c) = (new_sample("A"), new_sample("B"), new_sample("C"))
    group = added(confirm([a, b]))
    answers = simulate(only: [], () => {
      tasks.map_index(2, i => if i == 0 { take_out_of(group, a) } else { confirm([b, c]) })
    })

    expect answers[0].status() == 204 and group_of(a) == "null"
    expect shown_members(added(answers[1])) == [b, c]
    expect admin().get("/groups").int_at("items.size") == 1
  })
}

test "a retired sample is never taken out, or left with no primary" {
  size = each(2, 3)
  with_server(() => {
    ids = new_samples(["A", "B", "C"])[..size]
    for site in ["Vault", "Svalbard"] { _ = new_packet(ids[0], new_site(site), 300) }
    group = added(confirm(ids))
    for id in ids[1..] { expect try_to_retire(id).status() == 204 }

    for id in ids { expect is_refused(take_out_of(group, id), "retired") }
    expect take_out_of(99, ids[1]).status() == 404
    expect shown_members(group) == ids and served_by(added(ask_for(admin(), ids[1]))) == ids[0]
  })
}
