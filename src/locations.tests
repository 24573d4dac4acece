// For the tests that have no database.
pub fn numbered(first_site_id: Int) -> Location { Location { first_site_id } }
