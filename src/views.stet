// The replies that gather all that's recorded about a sample.
import format
import json { Json }
import time { Date }
import server/db { Tx }
import server/http { SignedIn }
import server/verbs { Verbs }
import ./packets { Packet }
import ./samples { Sample }
import ./traits { Trait }
import ./trials { Trial }

pub fn add_routes(edit router: http.Router<Text>) { router.query("GET /samples/:id", show_sample) }

data PacketView {
  id: Int,
  sample_id: Int,
  site_id: Int,
  origin: Text,
  conditions: List<Text>,
  seeds: Int,
  germination: Int?,
  tested_on: Date?,
  is_viable: Bool,
}

PacketView is Json { writes_null = true }

fn view_packet(packet: Packet) -> PacketView {
  stock = packet.stock
  PacketView {
    id: packet.id,
    sample_id: stock.sample_id,
    site_id: stock.site_id,
    origin: packet.origin,
    conditions: packet.conditions,
    seeds: stock.seeds,
    germination: stock.germination,
    tested_on: stock.tested_on,
    is_viable: stock.is_viable(),
  }
}

data SampleView is Json {
  sample: format.Flat<Sample>,
  traits: List<Trait>,
  packets: List<PacketView>,
  trials: List<Trial>,
}

fn show_sample(_: SignedIn<Text>, edit tx: Tx, id: Int) -> SampleView {
  SampleView {
    sample: format.Flat(samples.find(edit tx, id)),
    traits: traits.of_sample(edit tx, id),
    packets: packets.of_samples(edit tx, [id]).map(view_packet),
    trials: trials.of_samples(edit tx, [id]),
  }
}
