// What earlier builds saved is held to today's rules, and is still shown as it was typed.
import json
import keys
import sql
import server/scenarios
import server/test_db
import ./helpers {
  added, admin, breaks_rule, confirm, is_refused, is_taken, new_account, new_packet, new_sample,
  pairs, plan_of, recount, retirement_of, set_trait, take_out_of, try_to_retire,
}
import ./old_builds { Build, upgrade, upgrade_to_unspaced }

with scenarios
with Keys, keys.KeyChecks = helpers.test_keys()

const first = Build.first_release
const unspaced = Build.unspaced

// ## Groups and accounts

// Saves group 1, with sample 2 as its primary. Sample 3 was retired, and has more seed than that
// has left. Each has one packet, with the same id as its own.
fn save_group_in_use(primary_tested_on: Str = "2027-01-01") {
  (a, b, lima) = (first.save_sample("W-1"), first.save_sample("W-2"), first.save_site("Lima"))
  retired = first.save_retired_sample("W-3", first.save_group([b, a]))
  first.save_packet(a, lima, 100, ["SMTA"])
  first.save_packet(b, lima, 200, ["SMTA"], primary_tested_on)
  first.save_packet(retired, lima, 300, ["SMTA"])
}

test "the later rules can be added to a database that's in use" {
  first.with_database(() => {
    save_group_in_use()
    upgrade()

    expect admin().get("/groups/1").int_at("primary_id") == 2
    expect recount(2, 0).status() == 204 and admin().get("/groups/1").int_at("primary_id") == 1
  })
}

test "a group that was saved with a primary tested long ago goes by its fresh seed" {
  first.with_database(() => {
    save_group_in_use("1975-05-01")
    upgrade()

    expect admin().get("/groups/1").int_at("primary_id") == 1
    expect admin().get("/groups").int_at("items.0.primary_id") == 1
    expect is_refused(try_to_retire(1), "is_primary") and is_refused(try_to_retire(3), "retired")
  })
}

test "an upgrade ends a stored token of the first admin's, and no other" {
  first.with_database(() => {
    old_builds.save_admin(1, "admin")
    old_builds.save_admin(2, "al")
    upgrade()

    expect test_db.rows("select name from account where token_hash is not null") == [["al"]]
  })
}

// ## Keys and clues

// Sites 1 and 2 are one place, samples 2 and 3 have one number, and sample 3 has one trait twice.
// Samples 1 and 2 were grouped with no reason, though their seed colors conflict.
fn save_old_spellings() {
  for name in ["cold room", "coldroom", "main vault"] { _ = first.save_site(name) }
  first.save_samples(["\u{AD} w-1", "w-2\u{AD}", "w-2"])
  first.save_trait(1, "seed color", "red")
  first.save_trait(2, "seedcolor", "white")
  first.save_trait(1, "awn type", "long")
  first.save_trait(3, "awn type", "long\u{AD}")
  first.save_trait(3, "awn ty pe", "long")
  _ = first.save_group([2, 1])
  first.save_packet(2, 1, 1, ["SMTA\u{AD}"])
}

test "what was recorded under the earlier keys is matched by the present ones" {
  first.with_database(() => {
    save_old_spellings()
    upgrade()

    expect is_taken("Main vault")
    expect admin().get("/samples?number=W-1").int_at("items.0.id") == 1

    // Where two spellings were both recorded, neither is lost.
    expect admin().get("/sites").int_at("items.size") == 3
    found = admin().get("/samples?number=W-2")
    expect found.int_at("items.0.id") == 2 and found.int_at("items.1.id") == 3
    expect admin().get("/samples/3").int_at("traits.size") == 2

    expect confirm([1, 3]).json_at("traits") == `["seed color"]`
    expect confirm([1, 3], "Bleached.").status() == 201
    for site in [1, 3] { _ = new_packet(1, site, 300, conditions: ["SMTA"]) }
    expect try_to_retire(2).status() == 204

    expect breaks_rule("packet_keeps_its_terms_as_typed", "update packet set origin = 'Elsewhere'")
    expect breaks_rule(
      "packet_keeps_its_terms_as_typed",
      "update packet set condition_keys = array['free']",
    )
    expect breaks_rule("conflicts_have_a_reason_on_update", "update trait set decision_id = null")
    expect breaks_rule("site_key_is_unspaced", "insert into site values (9, 'a b', 'a b')")
    expect breaks_rule(
      "trait_key_is_unspaced",
      "insert into trait values (1, 'a b', 'a b', 'c', 'c')",
    )
  })
}

test "samples that were saved before names were indexed are suggested with their names" {
  first.with_database(() => {
    // Only the service's own keys make these two crops, sites and names the same.
    _ = first.save_sample("M-1", "San José", ["Cónico", "«Großkorn»"], "Maíz")
    _ = first.save_sample("M-2", "SAN–JOSÉ", ["GROSSKORN"], "MAÍZ\u{AD}")
    upgrade()

    found = admin().get("/suggestions")
    expect found.int_at("items.size") == 1 and found.text_at("items.0.shared.0.text") == "San José"
    expect found.json_at("items.0.shared_names") == `["«Großkorn»"]`

    scenarios.kill()
    upgrade()  // This time it has nothing to do.
    expect admin().get("/suggestions").body == found.body
  })
}

// ## Traits

fn shown_traits(sample: Int) -> Text { admin().get("/samples/{sample}").json_at("traits") }

test "each value of a trait that was saved in two spellings counts, until it's recorded again" {
  is_direct = each(true, false)
  first.with_database(() => {
    (a, b, c) = (first.save_sample("A"), first.save_sample("B"), first.save_sample("C"))
    first.save_trait(a, "Height(cm)", "120")
    first.save_trait(a, "Height (cm)", "100")
    first.save_trait(b, "Height (cm)", "120")
    if not is_direct { upgrade_to_unspaced() }
    upgrade()

    expect shown_traits(a)
      == `[{"name":"Height (cm)","value":"100"},{"name":"Height(cm)","value":"120"}]`
    found = admin().get("/suggestions")
    expect pairs(found) == [(a, b), (a, c), (b, c)]
    expect found.json_at("items.0.conflicting_traits") == `["height (cm)"]`
    expect found.json_at("items.1.conflicting_traits") == "[]"

    group = added(confirm([a, c]))
    expect is_refused(confirm([a, b]), "reason_needed")
    set_trait(a, "Height (cm)", "120")
    expect shown_traits(a) == `[{"name":"Height (cm)","value":"120"}]`
    expect added(confirm([a, b])) == group
  })
}

test "a trait that an earlier upgrade left twice under one name can be corrected" {
  value = each("100", "120")
  first.with_database(() => {
    a = first.save_sample("A")
    first.save_trait(a, "Height(cm)", "120")
    first.save_trait(a, "Height (cm)", "100")
    upgrade_to_unspaced()
    unspaced.save_trait(a, "Height (cm)", value)
    upgrade()

    expect shown_traits(a)
      == `[{"name":"Height (cm)","value":"100"},{"name":"Height (cm)","value":"` + value + `"}]`
    set_trait(a, "HEIGHT(CM)", "110")
    expect shown_traits(a) == `[{"name":"HEIGHT(CM)","value":"110"}]`
  })
}

test "a reason still covers a value that its sample also has under another spelling" {
  first.with_database(() => {
    (a, b) = (first.save_sample("A"), first.save_sample("B"))
    for name in ["Height(cm)", "Height (cm)"] { first.save_trait(a, name, "120") }
    first.save_trait(b, "Height (cm)", "100")
    group = first.save_group([a, b], ["Height (cm)"], "One lodged.")
    upgrade()

    expect added(confirm([a, b])) == group
    set_trait(a, "height(cm)", "120")
    expect breaks_rule("conflicts_have_a_reason_on_update", "update trait set decision_id = null")
  })
}

test "a trait in two spellings counts once toward a sample's 50" {
  first.with_database(() => {
    a = first.save_sample("A")
    for n in 1..=49 { first.save_trait(a, "Trait {n}", "x") }
    first.save_trait(a, "Trait1", "y")
    upgrade()

    set_trait(a, "Trait 50", "x")
    expect is_refused(
      admin().post("/samples/{a}/traits", `{"name":"More","value":"x"}`),
      "too_many",
    )
  })
}

// ## Sites and numbers

test "saved sites whose names match are one backup, and their seeds add up" {
  (build, name, again) = each(
    (first, "Main vault", "Mainvault"),
    (unspaced, "İzmir", "izmir"),
    (unspaced, "Xi'an", "Xi’an"),
  )
  build.with_database(() => {
    (one, two, ankara) = (build.save_site(name), build.save_site(again), build.save_site("Ankara"))
    [a, b, c, d] =
      ["A", "B", "C", "D"].map(number => build.save_sample(number)) else panic("four were saved")
    for (sample, site, seeds) in [
      (a, one, 500),
      (a, two, 500),
      (b, ankara, 400),
      (c, one, 150),
      (c, two, 150),
      (c, ankara, 900),
    ] {
      build.save_packet(sample, site, seeds)
    }

    (group, _) = (build.save_group([a, b]), build.save_group([c, d]))
    upgrade()

    expect is_refused(try_to_retire(b), "too_few_sites")
    expect plan_of(group).body
      == `{"retire":[],"keep":[{"sample_id":2,"because":"too_few_sites"},{"sample_id":1,"because":"is_primary"}]}`
    view = admin().get("/groups/{group}")
    expect view.int_at("sites.size") == 2 and view.json_at("sites.1.is_backup") == "true"
    expect view.json_at("sites.0")
      == `{"id":1,"name":`
        + json.quote(name)
        + `,"seeds":1000,"has_viable_seed":true,"is_backup":true}`
    expect view.int_at("packets.1.site_id") == two
    expect breaks_rule("retirement_leaves_two_backups_by_name", retirement_of([b]))

    expect try_to_retire(d).status() == 204
    _ = new_packet(a, ankara, 300)
    expect try_to_retire(b).status() == 204

    // Both are still listed, and still take packets.
    expect admin().get("/sites").text_at("items.1.name") == again
    for site in [one, two] { _ = new_packet(a, site, 1) }
    expect is_taken(again)
  })
}

test "a sample isn't taken out if the others' two sites are one place" {
  first.with_database(() => {
    sites = ["Main vault", "Mainvault", "Ankara"].map(name => first.save_site(name))
    ids = ["A", "B", "C", "R"].map(number => first.save_sample(number))
    for at, site in sites { first.save_packet(ids[at], site, 300) }
    group = first.save_group(ids)
    upgrade()

    expect try_to_retire(ids[3]).status() == 204
    expect is_refused(take_out_of(group, ids[2]), "too_few_sites")
    expect take_out_of(group, ids[0]).status() == 204
    expect admin().get("/groups/{group}").text_at("sites.0.name") == "Mainvault"
  })
}

test "saved samples whose numbers match are all found by that number" {
  first.with_database(() => {
    _ = (first.save_sample("W-1\u{AD}"), first.save_sample("W-1"))
    upgrade()

    found = admin().get("/samples?number=w-1")
    expect found.int_at("items.size") == 2 and found.text_at("items.0.number") == "W-1\u{AD}"
    expect is_refused(admin().post("/samples", `{"number":"W-1","crop":"rye"}`), "number_taken")
  })
}

test "samples that were saved with another kind of i are suggested, and found by one number" {
  unspaced.with_database(() => {
    (a, b) =
      (unspaced.save_sample("İZ-1", "Diyarbakır"), unspaced.save_sample("iz-1", "DİYARBAKIR"))
    upgrade()

    found = admin().get("/suggestions")
    expect pairs(found) == [(a, b)] and found.text_at("items.0.strength") == "likely"
    expect found.json_at("items.0.shared") == `[{"kind":"collection_site","text":"Diyarbakır"}]`
    expect admin().get("/samples/{b}/suggestions").text_at("items.0.shared.0.text") == "DİYARBAKIR"

    listed = admin().get("/samples?number=IZ-1")
    expect listed.text_at("items.0.number") == "İZ-1" and listed.text_at("items.1.number") == "iz-1"
    expect is_refused(admin().post("/samples", `{"number":"IZ-1","crop":"wheat"}`), "number_taken")

    c = new_sample("C", site: "Şanlıurfa")
    d = new_sample("D", site: "ŞANLIURFA")
    expect pairs(admin().get("/suggestions")) == [(a, b), (c, d)]
  })
}

test "a trait is matched by what was typed, even if its old key had lost the order of its accents" {
  first.with_database(() => {
    (a, b) = (first.save_sample("A"), first.save_sample("B"))
    first.save_trait(a, "α\u{345}\u{AD}\u{301}", "long")
    upgrade()

    set_trait(b, "α\u{345}\u{301}", "short")
    expect is_refused(confirm([a, b]), "reason_needed")
  })
}

// ## Conflicts that an upgrade uncovers

// Saves group 1, where sample 1 has 900 seeds at each of two sites, and each other 50 at one. Each
// has one of these traits.
fn Build.save_conflict(self, traits: [(Str, Str)]) {
  (lima, svalbard) = (@save_site("Lima"), @save_site("Svalbard"))
  ids = traits.map(((name, value)) => {
    id = @save_sample("{name} {value}")
    @save_trait(id, name, value)
    id
  })

  for site in [lima, svalbard] { @save_packet(ids[0], site, 900) }
  for id in ids[1..] { @save_packet(id, lima, 50) }
  _ = @save_group(ids)
}

test "nothing is retired over a conflict until a curator has explained it" {
  (build, one, other, name) = each(
    (first, ("Height(cm)", "60"), ("Height (cm)", "140"), "height(cm)"),
    (unspaced, ("Dane rengi", "kırmızı"), ("DANE RENGİ", "beyaz"), "dane rengi"),
  )
  build.with_database(() => {
    build.save_conflict([one, other])
    upgrade()

    expect is_refused(try_to_retire(1), "is_primary")
    refusal = try_to_retire(2)
    expect is_refused(refusal, "reason_needed") and refusal.json_at("traits") == json.encode([name])
    expect plan_of(1).body
      == `{"retire":[],"keep":[{"sample_id":2,"because":"reason_needed"},{"sample_id":1,"because":"is_primary"}]}`
    expect breaks_rule("retirement_waits_for_a_reason", retirement_of([2]))

    _ = added(confirm([1, 2], "Their DNA matches."))
    expect plan_of(1).body == `{"retire":[2],"keep":[{"sample_id":1,"because":"is_primary"}]}`
    expect try_to_retire(2).status() == 204
  })
}

test "a conflict between others holds a sample back too, until it's ended" {
  is_corrected = each(true, false)
  first.with_database(() => {
    first.save_conflict([("Height(cm)", "60"), ("Height (cm)", "140"), ("Awns", "long")])
    upgrade()

    // The missing reason comes before the missing backup.
    expect recount(2, 299).status() == 204 and is_refused(try_to_retire(3), "reason_needed")
    if is_corrected {
      set_trait(2, "Height (cm)", "60")
    } else {
      expect take_out_of(1, 2).status() == 204
    }

    expect is_refused(try_to_retire(3), "too_few_sites")
    expect recount(2, 300).status() == 204 and try_to_retire(3).status() == 204
  })
}

test "a technician can't end two conflicts one at a time, but a curator can explain the other" {
  first.with_database(() => {
    (a, b) = (first.save_sample("A"), first.save_sample("B"))
    first.save_trait(a, "Height(cm)", "60")
    first.save_trait(a, "Yield(t)", "2")
    first.save_trait(b, "Height (cm)", "140")
    first.save_trait(b, "Yield (t)", "5")
    for site in ["Lima", "Svalbard"] { first.save_packet(a, first.save_site(site), 900) }
    group = first.save_group([a, b])
    upgrade()

    path = "/samples/{b}/traits"
    refusal = new_account("tess", "technician").post(path, `{"name":"Height (cm)","value":"60"}`)
    expect is_refused(refusal, "reason_needed") and refusal.json_at("traits") == `["yield(t)"]`
    expect shown_traits(b)
      == `[{"name":"Height (cm)","value":"140"},{"name":"Yield (t)","value":"5"}]`

    with_reason = `{"name":"Height (cm)","value":"60","reason":"B was irrigated."}`
    expect new_account("cy", "curator").post(path, with_reason).status() == 204
    expect admin().get("/groups/{group}").json_at("decisions.1.traits") == `["yield(t)"]`
    expect try_to_retire(b).status() == 204
  })
}

test "a past retirement stands, and its sample's conflict still needs a reason" {
  first.with_database(() => {
    first.save_conflict([("Height(cm)", "60"), ("Height (cm)", "140"), ("Awns", "long")])
    old_builds.save_retirement(2)
    upgrade()

    expect is_refused(try_to_retire(2), "retired") and is_refused(try_to_retire(3), "reason_needed")
    _ = added(confirm([1, 3], "One lodged."))
    expect try_to_retire(3).status() == 204
  })
}

// ## Large collections

fn count_old_keys() -> Int {
  test_db.rows("select id from sample where number_key like 'w–%'").size
}

// On the scene's first day, the database refuses the last sample's new key.
const fault: Sql = "alter table sample add check (number_key <> 'w-1050' or now() > '2027-03-02')"

test "an upgrade saves its work as it goes, and one that fails is finished at the next start" {
  unspaced.with_database([fault], () => {
    unspaced.save_samples(List.filled_by(1050, n => "W–{n + 1}"))
    since = scenarios.checkpoint()
    upgrade()
    expect since.exit_codes() == [1] and 0 < count_old_keys() < 1050

    scenarios.move_clock(24h)
    upgrade()
    expect count_old_keys() == 0
    expect admin().get("/samples?number=W-1050").int_at("items.0.id") == 1050
  })
}
