// The replies that gather all that's recorded about a sample.
import format
import json { Json }
import server/db { Tx }
import server/http { SignedIn }
import server/verbs { Verbs }
import ./samples { Sample }
import ./traits { Trait }
import ./trials { Trial }

pub fn add_routes(edit router: http.Router<Text>) { router.query("GET /samples/:id", show_sample) }

data SampleView is Json { sample: format.Flat<Sample>, traits: List<Trait>, trials: List<Trial> }

fn show_sample(_: SignedIn<Text>, edit tx: Tx, id: Int) -> SampleView {
  SampleView {
    sample: format.Flat(samples.find(edit tx, id)),
    traits: traits.of_sample(edit tx, id),
    trials: trials.of_samples(edit tx, [id]),
  }
}
