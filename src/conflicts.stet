// When samples' traits conflict, and whether a curator has explained that. This module reads and
// saves nothing.
import sql { Row }

// One of a sample's values for a trait. `decision_id` is the latest decision whose written reason
// covers that value.
pub data Reading { sample_id: Int, name_key: Text, value_key: Text, decision_id: Int? }
pub Reading is Row

// A trait that only one of the samples has recorded is no conflict, even if it has several values.
fn Reading.conflicts_with(self, other: Reading) -> Bool {
  @sample_id != other.sample_id and @name_key == other.name_key and @value_key != other.value_key
}

// A reason only explains values that its curator had side by side. So two groups that each have a
// reason need a new one to be merged.
fn Reading.shares_reason_with(self, other: Reading) -> Bool {
  @decision_id is not none and @decision_id == other.decision_id
}

// Returns the keys of the traits on which these readings conflict with no reason written.
pub fn unexplained_keys(readings: [Reading]) -> Set<Text> {
  // No conflict is missed.
  claim every a in readings {
    every b in readings {
      if a.sample_id != b.sample_id
          and a.name_key == b.name_key
          and a.value_key != b.value_key
          and not result.has(a.name_key) {
        a.decision_id is not none and a.decision_id == b.decision_id
      }
    }
  }

  // No curator is asked to explain a trait that agrees, or one that's explained already.
  claim every name in result {
    any a in readings {
      any b in readings {
        a.sample_id != b.sample_id
          and a.name_key == name
          and b.name_key == name
          and a.value_key != b.value_key
          and (a.decision_id is none or a.decision_id != b.decision_id)
      }
    }
  }

  var names = Set<Text>()
  for a in readings {
    if readings.any(b => a.conflicts_with(b) and not a.shares_reason_with(b)) {
      names.add(a.name_key)
    }
  }

  names
}
