// What counts as viable seed. This module only decides, and reads nothing.
import sql { Row }
import time { Date }

pub type Seeds = Int where 0 <= it <= 1_000_000_000
pub type Percent = Int where 0 <= it <= 100

// What the rules need to know of a packet. `germination` and `tested_on` are from its latest test.
pub data Stock {
  sample_id: Int,
  site_id: Int,
  seeds: Seeds,
  germination: Percent?,
  tested_on: Date?,
  condition_keys: List<Text>,
}

pub Stock is Row

const least_germination = 85

pub fn Stock.is_viable(self) -> Bool {
  claim result == (@seeds > 0 and @germination is some(percent) and percent >= 85)

  percent = @germination else return false
  @seeds > 0 and percent >= least_germination
}
