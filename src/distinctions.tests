import json
import keys
import tasks
import server/scenarios
import ./helpers {
  added, admin, breaks_rule, confirm, group_of, is_refused, new_account, new_packet, new_sample,
  new_samples, new_site, pairs, rule_apart, set_trait, try_to_retire, with_server,
  withdraw_distinction,
}

with scenarios
with Keys, keys.KeyChecks = helpers.test_keys()

fn listed(query: Str = "") -> List<Int> {
  json.parse(admin().get("/distinctions?{query}").body)
    .at("items")
    .items()
    .map(item => item.at("id").int())
}

test "a curator rules two samples distinct, once, and with a reason" {
  with_server(() => {
    (a, b, c) = (new_sample("A"), new_sample("B"), new_sample("C"))
    _ = added(confirm([a, b]))
    (tess, cy) = (new_account("tess", "technician"), new_account("cy", "curator"))
    body = `{"sample_ids":[1,3],"reason":"Their DNA differs."}`
    expect tess.post("/distinctions", body).status() == 403
    expect cy.post("/distinctions", `{"sample_ids":[1,3]}`).status() == 400
    for reason in [" ", "x".repeat(1001)] { expect rule_apart([a, c], reason).status() == 400 }
    expect rule_apart([a, a]).status() == 400 and rule_apart([a, 99]).status() == 404
    expect rule_apart([a]).status() == 400 and rule_apart([a, b, c]).status() == 400
    expect is_refused(rule_apart([a, b]), "same_group") and listed() == []

    id = added(cy.post("/distinctions", body))
    expect is_refused(rule_apart([c, a]), "already_distinct")
    expect admin().patch("/samples/{c}", `{"collection_site":"Ambo"}`).status() == 204
    expect is_refused(rule_apart([c, a]), "already_distinct") and listed() == [id]

    expect new_account("bo", "breeder").get("/distinctions").status() == 403
    expect tess.get("/distinctions").status() == 200
    expect tess.post("/distinctions/{id}/withdrawal", `{"reason":"A slip."}`).status() == 403
  })
}

test "a retired sample, or one of another crop, can be ruled distinct" {
  with_server(() => {
    (a, b) = (new_sample("A"), new_sample("B"))
    for site in ["Lima", "Svalbard"] { _ = new_packet(a, new_site(site), 300) }
    _ = added(confirm([a, b]))
    expect try_to_retire(b).status() == 204
    rye = new_sample("R-1", crop: "rye")
    expect rule_apart([b, rye]).status() == 201 and is_refused(rule_apart([a, b]), "same_group")
  })
}

test "a withdrawn distinction stays in the list, and its samples can be ruled distinct again" {
  with_server(() => {
    (a, b, c) = (new_sample("A"), new_sample("B"), new_sample("C"))
    (first, second) = (added(rule_apart([c, a], "Awns.")), added(rule_apart([b, c])))
    (cy, path) = (new_account("cy", "curator"), "/distinctions/{first}/withdrawal")
    expect cy.post(path, "\{}").status() == 400 and cy.post(path, `{"reason":" "}`).status() == 400
    expect withdraw_distinction(99).status() == 404

    scenarios.move_clock(24h)
    expect cy.post(path, `{"reason":"A slip."}`).status() == 204
    expect is_refused(withdraw_distinction(first), "already_withdrawn")
    third = added(rule_apart([a, c]))
    expect is_refused(rule_apart([a, c]), "already_distinct")

    page = admin().get("/distinctions?limit=2")
    (ruled, withdrawn) =
      (page.text_at("items.0.decided_at"), page.text_at("items.0.withdrawal.decided_at"))
    expect ruled.starts_with("2027-03-01") and withdrawn.starts_with("2027-03-02")
    expect page.json_at("items.0").replace(ruled, "").replace(withdrawn, "")
      == `{"id":1,"sample_ids":[1,3],"reason":"Awns.","curator_id":1,"curator_name":"admin",`
        + `"decided_at":"","withdrawal":{"reason":"A slip.","curator_id":2,"curator_name":"cy",`
        + `"decided_at":""}}`
    expect page.json_at("items.1.withdrawal") == "null"
    expect listed("after={page.text_at("next")}") == [third]
    expect listed("sample_id={c}") == [first, second, third]
    expect listed("sample_id={a}") == [first, third] and listed("sample_id=99") == []
  })
}

test "of two curators who rule or withdraw at once, one succeeds" {
  with_server(() => {
    ids = [new_sample("A"), new_sample("B")]
    rulings = simulate(only: [], () => tasks.map_index(2, i => rule_apart([ids[i], ids[1 - i]])))
    expect rulings.count(reply => is_refused(reply, "already_distinct")) == 1
    [id] = listed() else panic("just one was to be saved")

    withdrawals = simulate(only: [], () => tasks.map_index(2, _ => withdraw_distinction(id)))
    expect withdrawals.count(reply => reply.status() == 204) == 1
    expect withdrawals.count(reply => is_refused(reply, "already_withdrawn")) == 1
  })
}

test "the database only takes a curator's rulings, and keeps them as they were written" {
  with_server(() => {
    (a, b) = (new_sample("A"), new_sample("B"))
    expect withdraw_distinction(added(rule_apart([a, b]))).status() == 204
    _ = (added(rule_apart([a, b])), new_sample("C"), new_account("tess", "technician"))

    expect breaks_rule("distinction_is_final", "update distinction set reason = 'Taller.'")
    expect breaks_rule("distinction_is_kept", "delete from distinction where id = 2")
    expect breaks_rule("withdrawal_is_final", "update withdrawal set distinction_id = 2")
    expect breaks_rule("withdrawal_is_kept", "delete from withdrawal")
    expect breaks_rule(
      "distinction_is_by_a_curator",
      "insert into distinction values (3, 1, 3, 'Taller.', 2, 'tess')",
    )
    expect breaks_rule(
      "withdrawal_is_by_a_curator",
      "insert into withdrawal values (2, 'A slip.', 2, 'tess')",
    )
  })
}

// ## Confirmations and suggestions

fn in_the_way(reply: scenarios.Reply) -> List<Int> {
  expect is_refused(reply, "ruled_distinct")
  json.decode<List<Int>>(reply.json_at("distinction_ids"))
}

fn suggested() -> List<(Int, Int)> { pairs(admin().get("/suggestions")) }

test "a distinction keeps its samples' groups apart, until those are dissolved" {
  with_server(() => {
    [a, b, c, d] = new_samples(["A", "B", "C", "D"], site: "Ambo") else panic("four were recorded")
    first = added(confirm([a, b]))
    ruled = added(rule_apart([b, c]))
    expect suggested() == [(a, d), (b, d), (c, d)]
    expect pairs(admin().get("/samples/{c}/suggestions")) == [(c, d)]
    expect in_the_way(confirm([a, c], "They look alike.")) == [ruled]

    second = added(confirm([c, d]))
    expect suggested() == []
    views = [first, second].map(id => admin().get("/groups/{id}").body)
    expect in_the_way(confirm([a, d])) == [ruled]
    expect [first, second].map(id => admin().get("/groups/{id}").body) == views

    expect admin().delete("/groups/{first}").status() == 204
    expect suggested() == [(a, b), (a, c), (a, d)]
    expect added(confirm([a, d])) == second and in_the_way(confirm([a, b])) == [ruled]
  })
}

test "each distinction in the way has to be withdrawn, and then a conflict still takes a reason" {
  with_server(() => {
    [a, b, c] = new_samples(["A", "B", "C"], site: "Ambo") else panic("three were recorded")
    _ = added(confirm([a, b]))
    set_trait(a, "seed color", "red")
    set_trait(c, "seed color", "white")
    (first, second) = (added(rule_apart([a, c], "Color.")), added(rule_apart([b, c], "Awns.")))
    expect in_the_way(confirm([a, c])) == [first, second]

    expect withdraw_distinction(first, "Bleached.").status() == 204
    expect suggested() == [] and in_the_way(confirm([a, c])) == [second]

    expect withdraw_distinction(second, "Broken off.").status() == 204
    expect suggested() == [(a, c), (b, c)] and is_refused(confirm([a, c]), "reason_needed")
    expect confirm([a, c], "Their DNA matches.").status() == 201
    for id in [first, second] {
      expect is_refused(withdraw_distinction(id), "already_withdrawn")
    }

    expect listed("sample_id={c}") == [first, second] and listed("sample_id={a}") == [first]
    page = admin().get("/distinctions?sample_id={c}")
    expect ["0.reason", "0.withdrawal.reason", "1.reason", "1.withdrawal.reason"].map(
      path => page.text_at("items.{path}")
    ) == ["Color.", "Bleached.", "Awns.", "Broken off."]
  })
}

test "different crops and too many samples are refused before a distinction is" {
  with_server(() => {
    ids = List.filled_by(51, n => new_sample("W-{n}"))
    rye = new_sample("R-1", crop: "rye")
    _ = added(confirm(ids[..50]))
    for other in [rye, ids[50]] { _ = added(rule_apart([ids[0], other])) }
    expect is_refused(confirm([ids[0], rye]), "different_crops")
    expect is_refused(confirm([ids[0], ids[50]]), "too_many")
  })
}

test "of a ruling and a grouping at once, one succeeds" {
  with_server(() => {
    ids = [new_sample("A"), new_sample("B")]
    answers = simulate(only: [], () => {
      tasks.map_index(2, i => if i == 0 { rule_apart(ids) } else { confirm(ids) })
    })

    if answers[0].status() == 201 {
      expect in_the_way(answers[1]) == listed() and group_of(ids[0]) == "null"
    } else {
      expect is_refused(answers[0], "same_group") and answers[1].status() == 201 and listed() == []
    }
  })
}

test "two groupings at once never join distinct samples through a third" {
  with_server(() => {
    (c, d, e) = (new_sample("C"), new_sample("D"), new_sample("E"))
    _ = added(rule_apart([c, e]))
    answers = simulate(only: [], () => tasks.map([c, e], id => confirm([id, d])))
    expect answers.count(reply => reply.status() == 201) == 1
    expect answers.count(reply => is_refused(reply, "ruled_distinct")) == 1
    expect group_of(c) != group_of(e)
  })
}

// Here the two calls write no row in common.
test "of a ruling and a merge of its samples' groups at once, one succeeds" {
  with_server(() => {
    [a, b, c, d] = new_samples(["A", "B", "C", "D"], site: "Ambo") else panic("four were recorded")
    _ = (added(confirm([a, b])), added(confirm([c, d])))
    answers = simulate(only: [], () => {
      tasks.map_index(2, i => if i == 0 { rule_apart([a, d]) } else { confirm([b, c]) })
    })

    expect answers.map(reply => reply.status()).sorted() == [201, 409]
    expect (group_of(a) == group_of(d)) == listed().is_empty()
  })
}

test "the database never has a standing distinction within a group" {
  with_server(() => {
    (a, b, c) = (new_sample("A"), new_sample("B"), new_sample("C"))
    _ = (added(confirm([a, b])), added(rule_apart([b, c])))
    expect breaks_rule("distinct_samples_are_apart", "update sample set group_id = 1")
    expect breaks_rule(
      "distinct_samples_are_apart",
      "insert into distinction values (2, 1, 2, 'Taller.', 1, 'admin')",
    )
  })
}
