// Packets for the tests of retiring and taking out that need no server.
import time { Date }
import ./counts { Held }
import ./health { Percent, Seeds, Stock }
import ./locations

pub const today = Date { year: 2027, month: 3, day: 1 }

pub fn packet(
  sample_id: Int,
  site_id: Int,
  condition_keys: List<Text> = [],
  seeds: Seeds = 300,
  germination: Percent? = 90,
  tested_on: Date? = today,
) -> Held {
  stock = Stock { sample_id, seeds, germination, tested_on }
  Held { stock, location: locations.numbered(site_id), condition_keys }
}
