// What earlier builds saved is held to today's rules, and is still shown as it was typed.
import keys
import server/scenarios
import ./helpers { added, admin, breaks_rule, confirm, is_refused, pairs, set_trait }
import ./old_builds { Build, upgrade, upgrade_to_unspaced }

with scenarios
with Keys, keys.KeyChecks = helpers.test_keys()

const first = Build.first_release

// ## Traits

fn shown_traits(sample: Int) -> Text { admin().get("/samples/{sample}").json_at("traits") }

test "each value of a trait that was saved in two spellings counts, until it's recorded again" {
  is_direct = each(true, false)
  first.with_database(() => {
    (a, b, c) = (first.save_sample("A"), first.save_sample("B"), first.save_sample("C"))
    first.save_trait(a, "Height(cm)", "120")
    first.save_trait(a, "Height (cm)", "100")
    first.save_trait(b, "Height (cm)", "120")
    if not is_direct { upgrade_to_unspaced() }
    upgrade()

    expect shown_traits(a)
      == `[{"name":"Height (cm)","value":"100"},{"name":"Height(cm)","value":"120"}]`
    found = admin().get("/suggestions")
    expect pairs(found) == [(a, b), (a, c), (b, c)]
    expect found.json_at("items.0.conflicting_traits") == `["height (cm)"]`
    expect found.json_at("items.1.conflicting_traits") == "[]"

    group = added(confirm([a, c]))
    expect is_refused(confirm([a, b]), "reason_needed")
    set_trait(a, "Height (cm)", "120")
    expect shown_traits(a) == `[{"name":"Height (cm)","value":"120"}]`
    expect added(confirm([a, b])) == group
  })
}

test "a trait that an earlier upgrade left twice under one name can be corrected" {
  value = each("100", "120")
  first.with_database(() => {
    a = first.save_sample("A")
    first.save_trait(a, "Height(cm)", "120")
    first.save_trait(a, "Height (cm)", "100")
    upgrade_to_unspaced()
    Build.unspaced.save_trait(a, "Height (cm)", value)
    upgrade()

    expect shown_traits(a)
      == `[{"name":"Height (cm)","value":"100"},{"name":"Height (cm)","value":"` + value + `"}]`
    set_trait(a, "HEIGHT(CM)", "110")
    expect shown_traits(a) == `[{"name":"HEIGHT(CM)","value":"110"}]`
  })
}

test "a reason still covers a value that its sample also has under another spelling" {
  first.with_database(() => {
    (a, b) = (first.save_sample("A"), first.save_sample("B"))
    for name in ["Height(cm)", "Height (cm)"] { first.save_trait(a, name, "120") }
    first.save_trait(b, "Height (cm)", "100")
    group = first.save_group([a, b], ["Height (cm)"], "One lodged.")
    upgrade()

    expect added(confirm([a, b])) == group
    set_trait(a, "height(cm)", "120")
    expect breaks_rule("conflicts_have_a_reason", "update trait set decision_id = null")
  })
}

test "a trait in two spellings counts once toward a sample's 50" {
  first.with_database(() => {
    a = first.save_sample("A")
    for n in 1..=49 { first.save_trait(a, "Trait {n}", "x") }
    first.save_trait(a, "Trait1", "y")
    upgrade()

    set_trait(a, "Trait 50", "x")
    expect is_refused(
      admin().post("/samples/{a}/traits", `{"name":"More","value":"x"}`),
      "too_many",
    )
  })
}
