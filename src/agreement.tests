// Takes the same steps on the server and in the plain model, and compares them after each one.
import json { Json }
import keys
import server/scenarios { Reply, TestClient }
import ./helpers {
  admin, ask_for, broken_rule, confirm, is_refused, new_account, new_sample, new_site, pairs,
  recount, retest, retirement_of, rule_apart, ship, try_to_retire, with_server,
  withdraw_distinction,
}
import ./model {
  Amount, Breeder, Decision, Distinction, Filed, Model, Packet, Pick, Plan, Refusal, Request,
  SampleId, Seed, Shade, SiteId, Step, TraitName, Terms, Value, View, Wanted, names_of, sample_ids,
}
import ./old_builds { Build, upgrade }

with scenarios
with Keys, keys.KeyChecks = helpers.test_keys()

// The model, and a client for each of its breeders.
data Run { model: Model, breeders: List<TestClient> }

// ## Taking a step

data ShownSample is Json { group_id: Int?, retired_at: Moment?, packets: List<Packet> }

fn show_sample(id: Int) -> ShownSample {
  json.decode<ShownSample>(admin().get("/samples/{id}").body)
}

// For a sample that's in no group, this names a group that doesn't exist.
fn group_path(sample: Int) -> Text { "/groups/{show_sample(sample).group_id else 0}" }

fn packet_body(before: Model, site: SiteId, seeds: Int, terms: Terms) -> json.Writer {
  json.object()
    .put("site_id", site)
    .put("seeds", seeds)
    .put("origin", "Donor {before.packets.size + 1}")
    .put("conditions", terms.conditions)
}

// Returns none for a step that needs no request.
fn Run.send(self, step: Step) -> Reply? {
  before = @model
  match step {
    :group(a, b, has_reason) => confirm([a, b], if has_reason { "Checked." } else { none })
    :paint(sample, name, shade, has_reason) => {
      var body = json.object().put("name", name.name).put("value", shade.name)
      if has_reason { body = body.put("reason", "Checked.") }
      admin().post("/samples/{sample}/traits", body.finish())
    }
    :dissolve(sample) => admin().delete(group_path(sample))
    :take_out(sample) => admin().delete("{group_path(sample)}/samples/{sample}")
    :rule_apart(a, b) => rule_apart([a, b], "Unlike.")
    :withdraw(pick) => withdraw_distinction(before.distinction_id(pick), "Alike.")
    :store(sample, seed) => {
      result = json.object()
        .put("percent", seed.vigor.percent)
        .put("tested_on", "{before.date_of(seed.age)}")
      body =
        packet_body(before, seed.site, seed.amount.seeds, seed.terms).object("germination", result)
      admin().post("/samples/{sample}/packets", body.finish())
    }
    :store_untested(sample, site, terms) => {
      body = packet_body(before, site, Amount.plenty.seeds, terms)
      admin().post("/samples/{sample}/packets", body.finish())
    }
    :recount(pick, amount) => recount(before.packet_id(pick), amount.seeds)
    :retest(pick, vigor, age) =>
      retest(before.packet_id(pick), vigor.percent, "{before.date_of(age)}")
    :retire(sample) => try_to_retire(sample)
    :next_day => {
      scenarios.move_clock(24h)
      none
    }
    :grow(sample) =>
      admin().post("/samples/{sample}/trials", `{"name":"Rust","year":1998,"result":"None."}`)
    :ask(breeder, sample, wanted) => ask_for(@breeders[Int(breeder)], sample, wanted.seeds)
    :ship(request, packet) => ship(before.request_id(request), before.packet_for(request, packet))
    :cancel(breeder, pick) =>
      @breeders[Int(breeder)].post("/requests/{before.request_id(pick)}/cancellation", "")
  }
}

// Takes the step in both, which have to agree on whether it's refused, and why.
fn Run.take_step(edit self, step: Step) -> Refusal? {
  if step is :group(a, b, _) | :rule_apart(a, b) and a == b { return none }

  reply = @send(step)
  @model.take_step(step) catch Refusal(why) {
    refused = reply else panic("only a request can be refused")
    expect if why is :not_found { refused.status() == 404 } else { is_refused(refused, why.name) }
    if why is :ruled_distinct and step is :group(a, b, _) {
      expect refused.json_at("distinction_ids") == json.encode(@model.in_the_way(a, b))
    }

    if why is :reason_needed and step is :retire(sample) {
      traits = @model.conflicting_traits(@model.group_of(sample))
      expect refused.json_at("traits") == json.encode(traits)
    }

    return why
  }

  if reply is some(accepted) {
    is_new =
      step is :group(..) | :rule_apart(..) | :store(..) | :store_untested(..) | :grow(..) | :ask(..)
    expect accepted.status() == if is_new { 201 } else { 204 }
  }

  none
}

// ## Comparing

data ListedGroup is Json { id: Int, primary_id: Int }

fn Run.compare(self) {
  compare_samples(@model)
  listed = json.decode<List<ListedGroup>>(admin().get("/groups").json_at("items"))
  expect listed.size == @model.groups.size
  for group in @model.groups {
    path = group_path(group[0])
    expect listed.first_where(item => "/groups/{item.id}" == path)?.primary_id
      == @model.primary_of(group[0])
    expect json.decode<View>(admin().get(path).body) == @model.view_of(group[0])
    expect json.decode<Plan>(admin().get("{path}/retirement-plan").body)
      == @model.plan_for(group[0])
  }

  expect json.decode<List<Distinction>>(admin().get("/distinctions").json_at("items"))
    == @model.distinctions
  expect requests_seen_by(admin()) == @model.requests
  for breeder in Breeder.all {
    expect requests_seen_by(@breeders[Int(breeder)])
      == @model.requests.filter(request => @model.askers.get(request.id) == some(breeder))
  }
}

fn requests_seen_by(client: TestClient) -> List<Request> {
  json.decode<List<Request>>(client.get("/requests").json_at("items"))
}

fn compare_samples(model: Model) {
  shown = sample_ids.map(show_sample)
  for id in sample_ids {
    sample = shown[id - 1]
    expect sample.packets == model.packets_of([id])
    expect (sample.retired_at is not none) == model.retired.has(id)
    expect (sample.group_id is not none) == model.is_grouped(id)
    if model.is_grouped(id) {
      expect sample_ids.filter(other => shown[other - 1].group_id == sample.group_id)
        == model.group_of(id)
    }
  }
}

// ## The tests

fn set_up() -> Run {
  for site in 1..=3 { _ = new_site("Site {site}") }
  for sample in 1..=4 {
    _ = new_sample("W-{sample}", site: "Ambo", names: names_of(sample))
  }

  start_run(Model {})
}

// Each sample starts with an open request and one good packet, and samples 1 and 4 share a site.
fn start_run(take model: Model) -> Run {
  var run = Run {
    model,
    breeders: Breeder.all.map(breeder => new_account(breeder.name, "breeder")),
  }

  for sample in 1..=4 {
    _ = run.take_step(:store(sample, Seed { site: 1 + sample % 3 }))
    _ = run.take_step(:ask(Breeder.all[sample % 2], sample, :handful))
  }

  run
}

type Steps = List<Step> where it.size <= 20

test "the server agrees with a plain model" (steps: Steps) {
  set_time_limit(5m)
  with_server(() => {
    var run = set_up()

    // Every run ends by grouping and retiring all that it can, which random steps seldom reach.
    ending: List<Step> = [
      :group(1, 2, true),
      :group(3, 4, true),
      :group(2, 3, false),
      :retire(4),
      :retire(3),
      :retire(2),
      :retire(1),
    ]
    for step in steps + ending {
      _ = run.take_step(step)
      run.compare()
    }
  })
}

// Among all the steps, few runs would change a conflict that has a reason. These start with one.
type TraitStep =
  | paint(SampleId, TraitName, Shade, Bool)
  | group(SampleId, SampleId, Bool)
  | dissolve(SampleId)
  | take_out(SampleId)

fn TraitStep.as_step(self) -> Step {
  match self {
    :paint(sample, name, shade, has_reason) => :paint(sample, name, shade, has_reason)
    :group(a, b, has_reason) => :group(a, b, has_reason)
    :dissolve(sample) => :dissolve(sample)
    :take_out(sample) => :take_out(sample)
  }
}

type TraitSteps = List<TraitStep> where it.size <= 12

test "the server and the model agree on which conflicts a reason covers" (steps: TraitSteps) {
  set_time_limit(5m)
  opening: List<Step> = [
    :paint(1, :awns, :dark, false),
    :paint(2, :awns, :pale, false),
    :group(1, 2, true),
  ]
  middle = steps.map(step => step.as_step())
  ending: List<Step> = [:group(1, 2, false), :group(3, 4, false), :group(2, 3, false)]

  with_server(() => {
    var run = set_up()
    for step in opening + middle + ending { _ = run.take_step(step) }
    run.compare()
  })
}

// Among all the steps, few runs would group or dissolve around a distinction. These start with one.
type RulingStep =
  | rule_apart(SampleId, SampleId)
  | withdraw(Pick)
  | group(SampleId, SampleId)
  | dissolve(SampleId)
  | take_out(SampleId)

type RulingSteps = List<RulingStep> where it.size <= 12

test "the server and the model agree on what distinctions keep apart" (steps: RulingSteps) {
  set_time_limit(5m)
  opening: List<Step> = [:group(1, 2, false), :rule_apart(2, 3)]
  middle: List<Step> = steps.map(step => match step {
    :rule_apart(a, b) => Step.rule_apart(a, b)
    :withdraw(pick) => Step.withdraw(pick)
    :group(a, b) => Step.group(a, b, false)
    :dissolve(sample) => Step.dissolve(sample)
    :take_out(sample) => Step.take_out(sample)
  })

  ending: List<Step> = [:group(3, 4, false), :group(1, 4, true)]

  with_server(() => {
    var run = set_up()
    for step in opening + middle + ending {
      _ = run.take_step(step)
      expect pairs(admin().get("/suggestions")) == run.model.suggestions()
    }

    run.compare()
  })
}

// Among all the steps, few runs would fill a group with unlike packets. These start with them.
type Packets = List<(SampleId, Seed)> where 4 <= it.size <= 16

fn set_up_group(packets: Packets) -> Run {
  var run = set_up()
  run.fill_group(packets)
  run
}

fn Run.fill_group(edit self, packets: Packets) {
  for (sample, seed) in packets { _ = @take_step(:store(sample, seed)) }
  for other in 2..=3 { _ = @take_step(:group(1, other, false)) }
}

test "the server and the model agree on a group as its tests grow old" (packets: Packets) {
  set_time_limit(5m)
  with_server(() => {
    var run = set_up_group(packets)
    run.compare()
    for step in [Step.next_day, :retire(1), :retire(2), :retire(3)] {
      if run.take_step(step) is none { run.compare() }
    }
  })
}

// A retirement may break several, and the database names just one.
const retirement_rules: List<Text> = [
  "retirement_spares_the_primary",
  "retirement_waits_for_a_reason",
  "retirement_leaves_two_backups_by_name",
  "retirement_backs_up_restrictions",
]

// Returns whether the sample was retired. If it wasn't, the database has to refuse that too.
fn Run.retire_in_database_too(edit self, sample: SampleId) -> Bool {
  if @take_step(:retire(sample)) is none { return true }
  rule = broken_rule(retirement_of([sample])) else panic("the database allowed the retirement")
  is_last = @model.active_with(sample) == [sample]
  expect if is_last { rule == "group_has_an_active_member" } else { retirement_rules.has(rule) }
  false
}

test "the server and the database refuse just the retirements that the model does" (
  packets: Packets,
) {
  set_time_limit(5m)
  with_server(() => {
    var run = set_up_group(packets)
    for sample in 1..=3 { _ = run.retire_in_database_too(sample) }
    run.compare()
  })
}

// The recounts may leave the group short before anything is taken out.
type Recounts = List<(Pick, Amount)> where it.size <= 4

// Each sample that's taken out is then brought back.
fn Run.take_out_each(edit self) {
  for sample in 1..=4 {
    if @take_step(:take_out(sample)) is not none { continue }
    @compare()
    _ = @take_step(:group(sample, 1 + sample % 4, false))
  }

  @compare()
}

test "the server and the model agree on which samples can be taken out after a retirement" (
  packets: Packets,
  recounts: Recounts,
) {
  set_time_limit(5m)
  with_server(() => {
    var run = set_up_group(packets)
    _ = run.take_step(:group(1, 4, false))
    for sample in 1..=4 {
      if run.take_step(:retire(sample)) is none { break }
    }

    for (pick, amount) in recounts { _ = run.take_step(:recount(pick, amount)) }
    run.take_out_each()
  })
}

test "the server and the model agree on which packets can fill a request" (
  packets: Packets,
  sample: SampleId,
  wanted: Wanted,
) {
  set_time_limit(5m)
  with_server(() => {
    var run = set_up_group(packets)
    _ = (run.take_step(:retire(3)), run.take_step(:ask(:bo, sample, wanted)))

    // Each packet is offered in turn, and the breeder asks again whenever one is sent.
    for at in 0..run.model.packets.size {
      request = run.model.requests.size - 1
      serving = run.model.packets_of([run.model.requests[request].sample_id]).size
      if run.take_step(:ship(request, serving + at)) is none {
        _ = run.take_step(:ask(:bo, sample, wanted))
      }
    }

    run.compare()
  })
}

test "the server and the model agree on a request that the primary didn't fill" {
  with_server(() => {
    var run = set_up_group(List.filled(4, (1, Seed { site: 1, amount: :one_short })))

    // Sample 1 is left with five packets of 299, so sample 2's packet of 300 is sent.
    for step in [Step.recount(0, :one_short), :ask(:bo, 1, :packetful), :ship(4, 6)] {
      expect run.take_step(step) is none
    }

    expect run.model.primary_of(1) == 1 and run.model.requests[4].sample_id == 2
    run.compare()
  })
}

// Random steps reach some refusals only now and then, so these reach each of them every time.
test "the server and the model agree on a tour of every refusal" {
  tour: List<(Step, Refusal?)> = [
    (:dissolve(1), :not_found),
    (:take_out(1), :not_found),
    (:retire(1), :not_grouped),
    (:paint(1, :color, :dark, false), none),
    (:paint(2, :color, :pale, false), none),
    (:group(1, 2, false), :reason_needed),
    (:group(1, 2, true), none),
    (:paint(1, :awns, :dark, false), none),
    (:paint(2, :awns, :pale, false), :reason_needed),  // The reason was for another trait.
    (:dissolve(1), none),
    (:group(2, 1, false), :reason_needed),
    (:group(2, 1, true), none),
    (:retire(1), :is_primary),
    (:retire(2), :too_few_sites),

    (:rule_apart(1, 2), :same_group),
    (:rule_apart(3, 2), none),
    (:rule_apart(2, 3), :already_distinct),
    (:group(1, 3, true), :ruled_distinct),
    (:withdraw(0), none),
    (:withdraw(0), :already_withdrawn),

    // Requests 1 and 2 are for samples 1 and 2. Sample 1 serves both, until it has shipped one.
    (:ship(1, 2), :wrong_sample),
    (:ship(1, 0), none),
    (:ship(1, 0), :not_open),
    (:cancel(:bo, 0), :not_found),
    (:cancel(:eve, 0), none),
    (:ask(:bo, 1, :too_much), none),
    (:ship(4, 0), :too_few_seeds),
    (:retest(2, :weak, :ten_years), :older_test),
    (:retest(2, :weak, :today), none),
    (:ship(2, 0), :not_viable),

    // Sample 3 can go while sample 1 has a backup of its restriction, which expires overnight.
    (:grow(3), none),
    (:store_untested(3, 1, :research), none),
    (:group(3, 4, false), none),
    (:group(3, 1, false), none),
    (:retire(3), :loses_restriction),
    (:store(1, Seed { site: 2, vigor: :viable, age: :ten_years, terms: :both }), none),
    (:next_day, none),
    (:retire(3), :loses_restriction),
    (:retest(5, :viable, :ten_years), none),
    (:retire(3), none),
    (:recount(2, :plenty), :retired),
    (:dissolve(1), :retired),
    (:take_out(3), :retired),
    (:take_out(1), :loses_restriction),
    (:take_out(4), none),
    (:take_out(2), :too_few_sites),
    (:recount(0, :nothing), none),
  ]

  expect Refusal.all.all(why => tour.any(((_, expected)) => expected == some(why)))
  with_server(() => {
    var run = set_up()
    for (step, expected) in tour {
      expect run.take_step(step) == expected
      run.compare()
    }
  })
}

// ## After an upgrade

type SavedTraits = List<(SampleId, TraitName, Shade)> where 6 <= it.size <= 12

// The first release took each of these for another name.
fn respelled(name: Str, number: Int) -> Text { name + "\u{AD}".repeat(number) }

// Saves the samples as the first release did, with each of their traits in a spelling of its own.
fn save_samples(traits: [(SampleId, TraitName, Shade)]) -> Model {
  var model = Model {}
  for sample in 1..=4 {
    _ = Build.first_release.save_sample("W-{sample}", names: names_of(sample))
  }

  for at, (sample, name, shade) in traits {
    typed = respelled(name.name, at)
    Build.first_release.save_trait(sample, typed, shade.name)
    model.values.push((Value { sample, name, shade }, typed))
  }

  model
}

data Suggestion is Json { sample_id: Int, other_id: Int, conflicting_traits: List<Text> }

test "the server and the model agree on traits that were saved in several spellings" (
  traits: SavedTraits,
  steps: TraitSteps,
) {
  set_time_limit(5m)
  Build.first_release.with_database(() => {
    model = save_samples(traits)
    upgrade()
    for site in 1..=3 { _ = new_site("Site {site}") }
    var run = start_run(model)
    for pair in json.decode<List<Suggestion>>(admin().get("/suggestions").json_at("items")) {
      expect pair.conflicting_traits == model.conflicting_traits([pair.sample_id, pair.other_id])
    }

    ending: List<Step> = [:group(1, 2, false), :group(3, 4, false), :group(2, 3, true)]
    for step in steps.map(step => step.as_step()) + ending { _ = run.take_step(step) }
    run.compare()
  })
}

test "the server, the database and the model agree on retiring from a group with saved conflicts" (
  traits: SavedTraits,
  steps: TraitSteps,
) {
  set_time_limit(5m)
  Build.first_release.with_database(() => {
    var model = save_samples(traits)
    _ = Build.first_release.save_group(sample_ids)
    model.groups.push(sample_ids)
    decision = Decision { sample_ids, traits: [], reason: none }
    model.decisions.push(Filed { sample: 1, decision })
    upgrade()
    for site in 1..=3 { _ = new_site("Site {site}") }

    // Only the traits can keep sample 4, until another step takes its backup away.
    var run = start_run(model)
    run.compare()
    for step in steps.map(step => step.as_step()) + [:group(1, 4, true)] {
      if run.model.is_grouped(4) and not run.model.retired.has(4) {
        _ = run.retire_in_database_too(4)
      }

      _ = run.take_step(step)
    }

    _ = run.take_step(:retire(3))
    run.compare()
  })
}

test "the server, the database and the model agree on saved sites whose names match" (
  places: [SiteId; 3],
  packets: Packets,
) {
  set_time_limit(5m)
  Build.first_release.with_database(() => {
    for at, place in places {
      _ = Build.first_release.save_site(respelled("Site {place}", at))
    }

    model = Model { ..save_samples([]), places: places.map(place => place) }
    upgrade()

    var run = start_run(model)
    run.fill_group(packets)
    _ = run.take_step(:group(1, 4, false))
    run.compare()
    for sample in 1..=4 {
      if run.retire_in_database_too(sample) { break }
    }

    run.take_out_each()
  })
}
