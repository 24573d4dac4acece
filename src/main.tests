// Tests of the whole server: against a plain model of its rules, and for who may reach what.
import json
import keys
import server/access_test { Customer }
import server/request_search
import server/scenarios
import ./helpers {
  added, admin, ask_for, confirm, new_account, new_packet, new_sample, new_site, new_trial,
  set_trait, recount, retest, ship, try_to_retire, with_server,
}

with scenarios
with Keys, keys.KeyChecks = helpers.test_keys()

// The model's world is small, so that steps often meet. Ids start at 1.
type SampleId = Int where 1 <= it <= 4
type SiteId = Int where 1 <= it <= 3
type Color = red | white

type Step =
  | paint(SampleId, Color, Bool)  // The Bool says whether a reason is written.
  | group(SampleId, SampleId, Bool)
  | store(SampleId, SiteId, Bool)  // The Bool says whether the packet is restricted.
  | spoil(SampleId)
  | retire(SampleId)

type Steps = List<Step> where it.size <= 20

data ModelPacket { sample: Int, site: Int, is_restricted: Bool, percent: Int = 90 }

// Every packet has 100 seeds. Samples with the same label are in one group. `explained` has the
// pairs of samples whose present colors a curator has accepted.
data Model {
  labels: Map<Int, Int> = Map(),
  colors: Map<Int, Color> = Map(),
  explained: Set<(Int, Int)> = Set(),
  retired: Set<Int> = Set(),
  packets: List<ModelPacket> = [],
}

fn Model.label(self, sample: Int) -> Int { @labels.get(sample) else sample }

fn Model.group_of(self, sample: Int) -> List<Int> {
  [1, 2, 3, 4].filter(other => @label(other) == @label(sample))
}

fn Model.primary_of(self, sample: Int) -> Int {
  active = @group_of(sample).filter(id => not @retired.has(id))
  active.sorted_by(id => {
    own = @packets.filter(packet => packet.sample == id)
    (-own.count(packet => packet.percent >= 85), -own.sum(packet => packet.percent), id)
  })[0]
}

// Returns false if the sample's group has a new conflict, and there's no reason.
fn Model.accept(edit self, sample: Int, has_reason: Bool) -> Bool {
  members = @group_of(sample)
  for a in members {
    for b in members {
      differ = @colors.has(a) and @colors.has(b) and @colors.get(a) != @colors.get(b)
      if differ and not @explained.has((a, b)) {
        if not has_reason { return false }
        @explained.add((a, b))
      }
    }
  }

  true
}

fn Model.can_retire(self, sample: Int) -> Bool {
  others = @group_of(sample).filter(id => id != sample and not @retired.has(id))
  left = @packets.filter(packet => others.has(packet.sample) and packet.percent >= 85)
  is_restricted = @packets.any(packet => packet.sample == sample and packet.is_restricted)
  not @retired.has(sample)
    and @primary_of(sample) != sample
    and Set.of(left.map(packet => packet.site)).size >= 2
    and (not is_restricted or left.any(packet => packet.is_restricted))
}

// Takes the step on the server and in the model, which have to agree on whether it's allowed.
fn Model.take_step(edit self, step: Step) {
  var next = copy self
  match step {
    :paint(sample, color, wants_reason) => {
      has_reason = wants_reason and @group_of(sample).size > 1
      var body = json.object().put("name", "color").put("value", color.name)
      if has_reason { body = body.put("reason", "Checked.") }
      if @colors.get(sample) != some(color) {
        next.explained.retain(((a, b)) => a != sample and b != sample)
      }

      next.colors[sample] = color
      is_allowed = next.accept(sample, has_reason)
      expect admin().post("/samples/{sample}/traits", body.finish()).status()
        == if is_allowed { 204 } else { 409 }
      if not is_allowed { return }
    }
    :group(a, b, has_reason) => {
      if a == b { return }
      for id in @group_of(b) { next.labels[id] = @label(a) }
      is_allowed = next.accept(a, has_reason)
      reason: Str? = if has_reason { "Checked." } else { none }
      expect confirm([a, b], reason).status() == if is_allowed { 201 } else { 409 }
      if not is_allowed { return }
    }
    :store(sample, site, is_restricted) => {
      if @retired.has(sample) { return }
      conditions: List<Str> = if is_restricted { ["Research only"] } else { [] }
      _ = new_packet(sample, site, 100, 90, conditions)
      next.packets.push(ModelPacket { sample, site, is_restricted })
    }
    :spoil(sample) => {
      at = @packets.find_where(packet => packet.sample == sample and packet.percent == 90)
        else return
      expect retest(at + 1, 40).status() == if @retired.has(sample) { 409 } else { 204 }
      if not @retired.has(sample) { next.packets[at].percent = 40 }
    }
    :retire(sample) => {
      expect try_to_retire(sample).status() == if @can_retire(sample) { 204 } else { 409 }
      if @can_retire(sample) { next.retired.add(sample) }
    }
  }

  self = next
}

test "the server agrees with a plain model" (steps: Steps) {
  set_time_limit(5m)
  with_server(() => {
    var model = Model {}
    for site in 1..=3 { _ = new_site("Site {site}") }
    for sample in 1..=4 {
      _ = added(ask_for(admin(), new_sample("W-{sample}")))
      model.take_step(:store(sample, 1 + sample % 3, false))
    }

    // Every run ends by grouping and retiring all that it can, which random steps seldom reach.
    ending: List<Step> = [
      :group(1, 2, true),
      :group(3, 4, true),
      :group(2, 3, false),
      :retire(4),
      :retire(3),
      :retire(2),
      :retire(1),
    ]
    for step in steps + ending {
      model.take_step(step)
      requests = admin().get("/requests")
      for sample in 1..=4 {
        expect requests.int_at("items.{sample - 1}.sample_id") == model.primary_of(sample)
      }
    }
  })
}

fn set_up_breeder(name: Str) -> Customer {
  (breeder, sample) = (new_account(name, "breeder"), new_sample(name))
  packet = new_packet(sample, new_site(name), 100)
  requests = [1, 2, 3].map(seeds => added(ask_for(breeder, sample, seeds)))
  _ = breeder.get("/requests?after={breeder.get("/requests?limit=1").text_at("next")}")
  _ = added(confirm([sample, new_sample("{name} again")]))
  _ = (retest(packet, 95), recount(packet, 90), ship(requests[0], packet))
  Customer {
    people: [breeder],
    staff: [admin()],
    staff_only: [
      "/accounts/*",
      "/suggestions",
      "/packets/*",
      "/requests/:id/shipment",
      "/samples/:id/suggestions",
      "/groups/:id/retirement-plan",
    ],
    refused: [(breeder, "POST PUT PATCH DELETE /* except /requests /requests/:id/cancellation")],
  }
}

// This finds each route by itself, including any that are added later.
test "each route keeps breeders apart" {
  set_time_limit(5m)
  access_test.run(with_server, set_up_breeder, [
    :shared("/sites"),
    :shared("/samples/*"),
    :shared("/groups/*"),
    :shared_input("POST /requests", "sample_id"),
  ])
}

// Passes through a reason, a shipment and a retirement, so that the search starts near each.
fn set_up_curator(name: Str) -> Customer {
  (a, b) = (new_sample(name), new_sample("{name} again"))
  packet = new_packet(a, new_site(name), 2)
  _ = (new_packet(a, new_site("{name} backup"), 2), new_trial(b, name), retest(packet, 95))
  set_trait(a, "color", "red")
  set_trait(b, "color", "white")
  _ = admin().delete("/groups/{added(confirm([a, b], "A mistake."))}")
  _ = added(confirm([a, b], "Bleached."))
  _ = (ship(added(ask_for(admin(), b, 1)), packet), try_to_retire(b))
  Customer { people: [admin()] }
}

// Each search takes about 20 s, so this tries only a few of the library's 128.
type SearchSeed = request_search.Seed where it < 8

// A 500 would also mean that a route had tried to break one of the database's rules.
test "no request gets a 500" (seed: SearchSeed) {
  set_time_limit(5m)
  request_search.run(with_server, seed, set_up_curator, requests: 300)
}
