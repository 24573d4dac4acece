// Where a packet's seed is counted. An earlier build may have saved two sites whose names match,
// and those are one location, so that two spellings can't pass for two backups.
import sql { Row }
import server/db { Tx }

// Only this module can make one, so a packet's own site can't be counted in its place.
pub type Location { pub readonly first_site_id: Int }

data Twin is Row { id: Int, first_id: Int }

// Returns each site's location, by the site's id. Ask for all of a group's sites at once, since a
// location goes by the first of these sites that has its name.
pub fn of_sites(edit tx: Tx, ids: [Int]) -> Map<Int, Location> {
  twins = tx.all<Twin>(
    "select id, min(id) over (partition by name_key) as first_id from site where id = any({ids})"
  )
  Map.of(twins, site => (site.id, Location { first_site_id: site.first_id }))
}
