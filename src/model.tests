// A plain model of the rules in SPEC.md and NOTES.md, which agreement.tests compares with the
// server. It imports none of the server's code, so that one slip can't change both.
import json { Json }
import time { Date }

// ## Steps
// The world is small, so that steps often meet. Its values lie on both sides of each limit.

pub type SampleId = Int where 1 <= it <= 4
pub type SiteId = Int where 1 <= it <= 3
pub const sample_ids: List<Int> = [1, 2, 3, 4]

pub type TraitName = awns | color
pub type Breeder = bo | eve
pub type Shade = dark | pale | striped

pub table Amount | seeds: Int {
  plenty         | 300
  one_short      | 299
  fewer          | 255
  few            | 45
  one            | 1
  nothing        | 0
}

pub table Wanted | seeds: Int {
  handful        | 45
  packetful      | 300
  too_much       | 301
}

pub table Vigor | percent: Int {
  perfect       | 100
  good          | 90
  viable        | 85
  weak          | 84
  dead          | 0
}

pub table Age | days: Int {
  recent      | 60
  today       | 0
  ten_years   | 3653
  older       | 3654
}

pub table Terms | conditions: List<Text> {
  free          | []
  smta          | ["SMTA"]
  research      | ["Research only"]
  both          | ["research  ONLY", "smta"]
  repeated      | ["SMTA", "smta"]
}

pub data Seed {
  site: SiteId,
  amount: Amount = :plenty,
  vigor: Vigor = :good,
  age: Age = :recent,
  terms: Terms = :free,
}

// One of the packets, requests or distinctions that there are so far, counting from 0 and going
// round.
pub type Pick = Int where 0 <= it < 40

pub type Step =
  | group(SampleId, SampleId, Bool)  // The Bool says whether a reason is written.
  | paint(SampleId, TraitName, Shade, Bool)
  | dissolve(SampleId)
  | take_out(SampleId)
  | rule_apart(SampleId, SampleId)
  | withdraw(Pick)
  | store(SampleId, Seed)
  | store_untested(SampleId, SiteId, Terms)
  | recount(Pick, Amount)
  | retest(Pick, Vigor, Age)
  | retire(SampleId)
  | next_day
  | grow(SampleId)  // records a trial
  | ask(Breeder, SampleId, Wanted)
  | ship(Pick, Pick)  // a request, and a packet
  | cancel(Breeder, Pick)

// The first is a 404. Each of the others is a 409, with its name as the `code`.
pub type Refusal =
  | not_found
  | not_grouped
  | reason_needed
  | same_group
  | already_distinct
  | ruled_distinct
  | already_withdrawn
  | retired
  | older_test
  | is_primary
  | too_few_sites
  | loses_restriction
  | not_open
  | wrong_sample
  | not_viable
  | too_few_seeds

// ## Records
// These have the fields of the server's replies, so that a reply can be read as one and compared.

pub data Packet {
  id: Int,
  sample_id: Int,
  site_id: Int,
  origin: Text,
  conditions: List<Text>,
  seeds: Int,
  germination: Int? = none,
  tested_on: Date? = none,
}

pub Packet is Json

fn Packet.is_viable(self) -> Bool { @seeds > 0 and (@germination else 0) >= 85 }
fn Packet.sprouts(self) -> Int { @seeds * (@germination else 0) }

fn can_regrow(packets: [Packet]) -> Bool { packets.sum(packet => packet.seeds) >= 300 }

fn spelling(text: Str) -> Text { text.lower_ascii().words().list().join(" ") }

fn Packet.has_condition(self, text: Str) -> Bool {
  @conditions.any(own => spelling(own) == spelling(text))
}

fn keeps(fresh: [Packet], condition: Str) -> Bool {
  can_regrow(fresh.filter(packet => packet.has_condition(condition)))
}

pub type Status = open | filled | canceled
pub Status is Json

// The last three fields are those of the packet that filled it.
pub data Request {
  id: Int,
  seeds: Int,
  requested_id: Int,
  sample_id: Int,
  status: Status = :open,
  packet_id: Int? = none,
  origin: Text? = none,
  conditions: List<Text>? = none,
}

pub Request is Json

pub data Trial { id: Int, sample_id: Int, sample_number: Text }
pub data Decision { sample_ids: List<Int>, traits: List<Text>, reason: Text? }
pub data Mention { text: Text, sample_ids: List<Int> }
pub data Site { id: Int, seeds: Int, has_viable_seed: Bool, is_backup: Bool }
pub data Trait { name: Text, value: Text }
pub data Member { id: Int, traits: List<Trait> }

pub data View {
  primary_id: Int,
  names: List<Mention>,
  conditions: List<Mention>,
  sites: List<Site>,
  trials: List<Trial>,
  samples: List<Member>,
  packets: List<Packet>,
  decisions: List<Decision>,
}

pub View is Json

pub data Withdrawal { reason: Text }

pub data Distinction {
  id: Int,
  sample_ids: List<Int>,
  reason: Text,
  withdrawal: Withdrawal? = none,
}

pub Distinction is Json

pub data Kept { sample_id: Int, because: Refusal }
pub data Plan { retire: List<Int> = [], keep: List<Kept> = [] }
pub Plan is Json

// A decision is shown with whichever group `sample` is in.
pub data Filed { sample: Int, decision: Decision }

// A sample has one of these for a trait, unless an earlier build saved it in several spellings.
pub data Value { sample: Int, name: TraitName, shade: Shade }

// `values` go with their traits' names as those were typed. `explained` has the pairs of present
// values that a curator has accepted. Two sites have the same one of `places` if their names match.
pub data Model {
  today: Date = Date { year: 2027, month: 3, day: 1 },
  places: List<Int> = [1, 2, 3],
  groups: List<List<Int>> = [],
  values: List<(Value, Text)> = [],
  explained: List<(Value, Value)> = [],
  retired: Set<Int> = Set(),
  packets: List<Packet> = [],
  trials: List<Trial> = [],
  decisions: List<Filed> = [],
  distinctions: List<Distinction> = [],
  requests: List<Request> = [],
  askers: Map<Int, Breeder> = Map(),  // by the request's id
}

// ## Questions

// A sample that's in no group is by itself.
pub fn Model.group_of(self, sample: Int) -> List<Int> {
  copy @groups.first_where(group => group.has(sample)) else [sample]
}

pub fn Model.is_grouped(self, sample: Int) -> Bool { @group_of(sample).size > 1 }

pub fn Model.active_with(self, sample: Int) -> List<Int> {
  @group_of(sample).filter(id => not @retired.has(id))
}

fn Model.standing_among(self, samples: [Int]) -> List<Int> {
  @distinctions
    .filter(ruled => ruled.withdrawal is none and ruled.sample_ids.all(id => samples.has(id)))
    .map(ruled => ruled.id)
}

// The distinctions that grouping these two would break.
pub fn Model.in_the_way(self, a: Int, b: Int) -> List<Int> {
  @standing_among(@group_of(a) + @group_of(b))
}

// All the samples are from one site.
pub fn Model.suggestions(self) -> List<(Int, Int)> {
  sample_ids.flat_map(
    a => sample_ids
      .filter(b => a < b and not @group_of(a).has(b) and @in_the_way(a, b).is_empty())
      .map(b => (a, b))
  )
}

// The pairs of values that conflict among these samples, and have no reason.
fn Model.unexplained(self, samples: [Int]) -> List<(Value, Value)> {
  values = @values.map(((value, _)) => value).filter(value => samples.has(value.sample))
  values.flat_map(a => values.map(b => (a, b))).filter(((a, b)) => {
    a.sample != b.sample and a.name == b.name and a.shade != b.shade and not @explained.has((a, b))
  })
}

pub fn Model.conflicting_traits(self, samples: [Int]) -> List<Text> {
  pairs = @unexplained(samples)
  TraitName.all.filter(name => pairs.any(((a, _)) => a.name == name)).map(name => copy name.name)
}

pub fn Model.packets_of(self, samples: [Int]) -> List<Packet> {
  @packets.filter(packet => samples.has(packet.sample_id))
}

fn Model.fresh_packets_of(self, samples: [Int]) -> List<Packet> {
  @packets_of(samples).filter(packet => {
    packet.is_viable() and packet.tested_on is some(day) and day >= @date_of(:ten_years)
  })
}

fn Model.place_of(self, packet: Packet) -> Int { @places[packet.site_id - 1] }

fn Model.by_place(self, packets: [Packet]) -> List<List<Packet>> {
  packets.group_by(packet => @place_of(packet)).values()
}

fn Model.count_backups(self, fresh: [Packet]) -> Int {
  @by_place(fresh).count(here => can_regrow(here))
}

fn Model.health(self, sample: Int) -> (Int, Int, Int) {
  own = @packets_of([sample])
  (
    @fresh_packets_of([sample]).sum(packet => packet.sprouts()),
    own.filter(packet => packet.is_viable()).sum(packet => packet.sprouts()),
    own.sum(packet => packet.sprouts()),
  )
}

pub fn Model.primary_of(self, sample: Int) -> Int {
  @active_with(sample).max_by(id => (@health(id), -id)) else panic("a whole group is retired")
}

fn Model.may_supply(self, sample: Int, request: Request) -> Bool {
  primary = @primary_of(request.requested_id)
  if @fresh_packets_of([primary]).any(packet => packet.seeds >= request.seeds) {
    return sample == primary
  }

  @group_of(request.requested_id).has(sample)
}

fn days_after(day: Date, days: Int) -> Date { Date.from_day_number(day.day_number() + days) }

pub fn Model.packet_id(self, pick: Pick) -> Int { 1 + pick % @packets.size }
pub fn Model.date_of(self, age: Age) -> Date { days_after(@today, -age.days) }

// While there are none, this names one that doesn't exist.
pub fn Model.distinction_id(self, pick: Pick) -> Int { 1 + pick % max(@distinctions.size, 1) }

pub fn Model.request_id(self, pick: Pick) -> Int { 1 + pick % @requests.size }

// The packets of the sample that serves the request come first, so that many shipments succeed.
pub fn Model.packet_for(self, request: Pick, pick: Pick) -> Int {
  choices = @packets_of([@requests[@request_id(request) - 1].sample_id]) + @packets
  choices[pick % choices.size].id
}

// Samples 1 and 3 share a name, and so do 2 and 4.
pub fn names_of(sample: Int) -> List<Text> { ["Landrace {sample}", "Variety {sample % 2}"] }

// Takes each use of a text by a sample.
fn mentions(used: [(Int, Text)]) -> List<Mention> {
  used.group_by(((_, text)) => spelling(text)).values().map(same => Mention {
    text: same[0].1,
    sample_ids: Set.of(same.map(((sample, _)) => sample)).keys(),
  })
}

pub fn Model.view_of(self, sample: Int) -> View {
  members = @group_of(sample)
  packets = @packets_of(members)
  View {
    primary_id: @primary_of(sample),
    names: mentions(members.flat_map(id => names_of(id).map(name => (id, copy name)))),
    conditions: mentions(
      packets.flat_map(packet => packet.conditions.map(text => (packet.sample_id, copy text)))
    ),
    sites: @by_place(packets.sorted_by(packet => packet.site_id)).map(stored => {
      here = @packets_of(@active_with(sample)).filter(packet => stored.has(packet))
      fresh = @fresh_packets_of(@active_with(sample)).filter(packet => stored.has(packet))
      Site {
        id: stored[0].site_id,
        seeds: here.sum(packet => packet.seeds),
        has_viable_seed: here.any(packet => packet.is_viable()),
        is_backup: can_regrow(fresh),
      }
    }),
    trials: @trials.filter(trial => members.has(trial.sample_id)),
    samples: members.map(id => Member {
      id,
      traits: @values
        .filter(((value, _)) => value.sample == id)
        .map(((value, typed)) => Trait { name: typed, value: value.shade.name })
        .sorted_by(shown => shown.name[..]),
    }),
    packets,
    decisions: @decisions
      .filter(filed => members.has(filed.sample))
      .map(filed => copy filed.decision),
  }
}

// What would happen if a curator tried to retire each sample in turn, weakest first.
pub fn Model.plan_for(self, sample: Int) -> Plan {
  var trial_run = copy self, plan = Plan {}
  for id in @active_with(sample).sorted_by(id => (@health(id), id)) {
    trial_run.retire(id) catch Refusal(because) {
      plan.keep.push(Kept { sample_id: id, because })
      continue
    }

    plan.retire.push(id)
  }

  plan
}

// ## Changes

// Fails with the server's refusal, and then changes nothing.
pub fn Model.take_step(edit self, step: Step) {
  var next = copy self
  next.apply(step)
  next.redirect()
  self = next
}

fn Model.apply(edit self, step: Step) {
  match step {
    :group(a, b, has_reason) => {
      if not @in_the_way(a, b).is_empty() { fail Refusal.ruled_distinct }
      members = Set.of(@group_of(a) + @group_of(b)).keys().sorted()
      @groups.retain(group => not members.has(group[0]))
      @groups.push(members)
      @decide(a, has_reason)
    }
    :paint(sample, name, shade, has_reason) => {
      if has_reason and not @is_grouped(sample) { fail Refusal.not_grouped }
      @values.retain(((value, _)) => value.sample != sample or value.name != name)
      @values.push((Value { sample, name, shade }, name.name))
      present = @values.map(((value, _)) => value)
      @explained.retain(((a, b)) => present.has(a) and present.has(b))
      if has_reason { @decide(sample, true) } else { _ = @accept(sample, false) }
    }
    :dissolve(sample) => @dissolve(sample)
    :take_out(sample) => @take_out(sample)
    :rule_apart(a, b) => {
      if @group_of(a).has(b) { fail Refusal.same_group }
      if not @standing_among([a, b]).is_empty() { fail Refusal.already_distinct }
      id = @distinctions.size + 1
      @distinctions.push(Distinction { id, sample_ids: [a, b].sorted(), reason: "Unlike." })
    }
    :withdraw(pick) => {
      if @distinctions.is_empty() { fail Refusal.not_found }
      id = @distinction_id(pick)
      edit ruled = @distinctions[id - 1]
      if ruled.withdrawal is not none { fail Refusal.already_withdrawn }
      ruled.withdrawal = Withdrawal { reason: "Alike." }
    }
    :store(sample, seed) => {
      @store(sample, seed.site, seed.amount, seed.terms)
      @retest(@packets.size, seed.vigor, seed.age)
    }
    :store_untested(sample, site, terms) => @store(sample, site, :plenty, terms)
    :recount(pick, amount) => {
      id = @packet_id(pick)
      @check_active(@packets[id - 1].sample_id)
      @packets[id - 1].seeds = amount.seeds
    }
    :retest(pick, vigor, age) => @retest(@packet_id(pick), vigor, age)
    :retire(sample) => @retire(sample)
    :next_day => @today = days_after(@today, 1)
    :grow(sample_id) =>
      @trials.push(Trial { id: @trials.size + 1, sample_id, sample_number: "W-{sample_id}" })
    :ask(breeder, sample_id, wanted) => {
      id = @requests.size + 1
      @requests.push(Request { id, seeds: wanted.seeds, requested_id: sample_id, sample_id })
      @askers[id] = breeder
    }
    :ship(request, packet) => @ship(@request_id(request), @packet_for(request, packet))
    :cancel(breeder, pick) => {
      id = @request_id(pick)
      if @askers.get(id) != some(breeder) { fail Refusal.not_found }
      edit request = @requests[id - 1]
      if request.status != :open { fail Refusal.not_open }
      request.status = :canceled
      request.sample_id = request.requested_id
    }
  }
}

fn Model.redirect(edit self) {
  primaries = sample_ids.map(id => @primary_of(id))
  for edit request in @requests {
    if request.status == :open { request.sample_id = primaries[request.requested_id - 1] }
  }
}

fn Model.check_active(self, sample: Int) {
  if @retired.has(sample) { fail Refusal.retired }
}

fn Model.dissolve(edit self, sample: Int) {
  members = @group_of(sample)
  if not @is_grouped(sample) { fail Refusal.not_found }
  if members.any(id => @retired.has(id)) { fail Refusal.retired }
  @groups.retain(group => group != members)
  @explained.retain(((a, _)) => not members.has(a.sample))
  @decisions.retain(filed => not members.has(filed.sample))
}

fn Model.take_out(edit self, sample: Int) {
  others = @group_of(sample).filter(id => id != sample)
  if others.size < 2 { return @dissolve(sample) }
  @check_active(sample)
  if others.all(id => @retired.has(id)) { fail Refusal.retired }

  retired = others.filter(id => @retired.has(id))
  had = @fresh_packets_of(@active_with(sample))
  left = had.filter(packet => packet.sample_id != sample)
  seed = @packets_of(@active_with(sample)).filter(packet => packet.seeds > 0)
  seed_left = seed.filter(packet => packet.sample_id != sample)
  if not retired.is_empty() {
    if @count_backups(left) < min(2, @count_backups(had)) { fail Refusal.too_few_sites }
    if @by_place(seed_left).size < min(2, @by_place(seed).size) { fail Refusal.too_few_sites }
  }

  for condition in @packets_of(retired).flat_map(packet => packet.conditions) {
    if keeps(had, condition) and not keeps(left, condition) { fail Refusal.loses_restriction }
    if seed.any(packet => packet.has_condition(condition))
        and not seed_left.any(packet => packet.has_condition(condition)) {
      fail Refusal.loses_restriction
    }
  }

  for edit group in @groups { group.retain(id => id != sample) }
  @explained.retain(((a, b)) => a.sample != sample and b.sample != sample)
  for edit filed in @decisions {
    if filed.sample == sample { filed.sample = others[0] }
  }
}

fn Model.decide(edit self, sample: Int, has_reason: Bool) {
  traits = @accept(sample, has_reason)
  reason: Text? = if has_reason { "Checked." } else { none }
  @decisions.push(Filed {
    sample,
    decision: Decision { sample_ids: @group_of(sample), traits, reason },
  })
}

// Returns the traits on which the sample's group has a new conflict. With no reason, it fails if
// there's one.
fn Model.accept(edit self, sample: Int, has_reason: Bool) -> List<Text> {
  members = @group_of(sample)
  traits = @conflicting_traits(members)
  if not has_reason and not traits.is_empty() { fail Refusal.reason_needed }
  @explained += @unexplained(members)
  traits
}

fn Model.store(edit self, sample_id: Int, site_id: Int, amount: Amount, terms: Terms) {
  @check_active(sample_id)
  id = @packets.size + 1
  @packets.push(Packet {
    id,
    sample_id,
    site_id,
    origin: "Donor {id}",
    conditions: terms.conditions,
    seeds: amount.seeds,
  })
}

fn Model.retest(edit self, id: Int, vigor: Vigor, age: Age) {
  @check_active(@packets[id - 1].sample_id)
  day = @date_of(age)
  edit packet = @packets[id - 1]
  if packet.tested_on is some(latest) and day < latest { fail Refusal.older_test }
  packet.germination = vigor.percent
  packet.tested_on = day
}

fn Model.retire(edit self, sample: Int) {
  @check_active(sample)
  if not @is_grouped(sample) { fail Refusal.not_grouped }
  if @primary_of(sample) == sample { fail Refusal.is_primary }
  if not @unexplained(@group_of(sample)).is_empty() { fail Refusal.reason_needed }

  backups = @fresh_packets_of(@active_with(sample).filter(id => id != sample))
  if @count_backups(backups) < 2 { fail Refusal.too_few_sites }
  for condition in @packets_of([sample]).flat_map(packet => packet.conditions) {
    if not keeps(backups, condition) { fail Refusal.loses_restriction }
  }

  @retired.add(sample)
}

fn Model.ship(edit self, request_id: Int, packet_id: Int) {
  if @requests[request_id - 1].status != :open { fail Refusal.not_open }
  @check_active(@packets[packet_id - 1].sample_id)
  if not @may_supply(@packets[packet_id - 1].sample_id, @requests[request_id - 1]) {
    fail Refusal.wrong_sample
  }

  edit request = @requests[request_id - 1]
  edit packet = @packets[packet_id - 1]
  if not packet.is_viable() { fail Refusal.not_viable }
  if packet.seeds < request.seeds { fail Refusal.too_few_seeds }

  packet.seeds -= request.seeds
  request.status = :filled
  request.sample_id = packet.sample_id
  request.packet_id = packet_id
  request.origin = packet.origin
  request.conditions = packet.conditions
}
