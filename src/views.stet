// The replies that gather all that's recorded about a sample or a group.
import format
import json { Json }
import time { Date }
import server/db { Tx }
import server/http { SignedIn }
import server/verbs { Verbs }
import ./calendar
import ./counts { Located }
import ./decisions { Decision }
import ./groups { Group }
import ./locations
import ./packets { Packet }
import ./samples { Sample }
import ./sites { Site }
import ./traits { Trait }
import ./trials { Trial }
import ./words

pub fn add_routes(edit router: http.Router<Text>) {
  router.query("GET /samples/:id", show_sample)
  router.query("GET /groups/:id", show_group)
}

data PacketView {
  id: Int,
  sample_id: Int,
  site_id: Int,
  origin: Text,
  conditions: List<Text>,
  seeds: Int,
  germination: Int?,
  tested_on: Date?,
  is_viable: Bool,
}

PacketView is Json { writes_null = true }

fn view_packet(packet: Packet) -> PacketView {
  stock = packet.stock
  PacketView {
    id: packet.id,
    sample_id: stock.sample_id,
    site_id: packet.site_id,
    origin: packet.origin,
    conditions: packet.conditions,
    seeds: stock.seeds,
    germination: stock.germination,
    tested_on: stock.tested_on,
    is_viable: stock.is_viable(),
  }
}

data SampleView is Json {
  sample: format.Flat<Sample>,
  traits: List<Trait>,
  packets: List<PacketView>,
  trials: List<Trial>,
}

fn show_sample(_: SignedIn<Text>, edit tx: Tx, id: Int) -> SampleView {
  SampleView {
    sample: format.Flat(samples.find(edit tx, id)),
    traits: traits.of_sample(edit tx, id),
    packets: packets.of_samples(edit tx, [id]).map(view_packet),
    trials: trials.of_samples(edit tx, [id]),
  }
}

data MemberView is Json { sample: format.Flat<Sample>, traits: List<Trait> }
data SiteView is Json { id: Int, name: Text, seeds: Int, has_viable_seed: Bool, is_backup: Bool }

// A name or a sharing condition, and the samples whose own it is.
data Mention is Json { text: Text, sample_ids: List<Int> }

data GroupView is Json {
  group: format.Flat<Group>,
  names: List<Mention>,
  conditions: List<Mention>,
  sites: List<SiteView>,
  trials: List<Trial>,
  samples: List<MemberView>,
  packets: List<PacketView>,
  decisions: List<Decision>,
}

// Takes samples' ids with their texts, and lists each text once, as it was first spelled.
fn mentions(sources: [(Int, List<Text>)]) -> List<Mention> {
  var found = Map<Text, Mention>()
  for (sample_id, texts) in sources {
    for text in texts {
      edit mention = found.get_or_insert(words.key(text), Mention { text, sample_ids: [] })
      mention.sample_ids.push_unique(sample_id)
    }
  }

  found.values()
}

// A retired sample's sites are listed, but its seed isn't counted. Sites whose names match are
// listed as one.
fn view_sites(edit tx: Tx, active: [Int], held: [Packet], today: Date) -> List<SiteView> {
  location_of = locations.of_sites(edit tx, held.map(packet => packet.site_id))
  counted = held
    .filter(packet => active.has(packet.stock.sample_id))
    .map(packet => Located { stock: packet.stock, location: location_of[packet.site_id] })
  backups = counts.backup_sites(counted, today)
  site_ids = location_of.values().map(location => location.first_site_id)
  tx.all<Site>("select id, name from site where id = any({site_ids}) order by id").map(site => {
    location = location_of[site.id]
    here = counted.filter(packet => packet.location == location)
    SiteView {
      id: site.id,
      name: site.name,
      seeds: here.sum(packet => packet.stock.seeds),
      has_viable_seed: here.any(packet => packet.stock.is_viable()),
      is_backup: backups.has(location),
    }
  })
}

fn show_group(_: SignedIn<Text>, edit tx: Tx, id: Int) -> GroupView {
  groups.check_exists(edit tx, id)
  members = groups.samples_in(edit tx, id)
  ids = members.map(sample => sample.id)
  held = packets.of_samples(edit tx, ids)
  active = members.filter(sample => sample.retired_at is none).map(sample => sample.id)
  today = calendar.today()
  primary_id = groups.primary_among(active, held.map(packet => packet.stock), today)
  GroupView {
    group: format.Flat(Group { id, primary_id }),
    names: mentions(members.map(sample => (sample.id, sample.names))),
    conditions: mentions(held.map(packet => (packet.stock.sample_id, packet.conditions))),
    sites: view_sites(edit tx, active, held, today),
    trials: trials.of_samples(edit tx, ids),
    samples: members.map(sample => MemberView {
      sample: format.Flat(sample),
      traits: traits.of_sample(edit tx, sample.id),
    }),
    packets: held.map(view_packet),
    decisions: decisions.of_group(edit tx, id),
  }
}
