// Who is calling, and which rows they may reach.

import json { Json }
import keys
import sql { Row }
import server/auth
import server/db { Tx }
import server/http { SignedIn, Staff }
import server/row
import server/tables
import server/verbs

// ## Callers
// A handler's first parameter is a SignedIn for any role, a Technician, a Curator, or a Staff for
// an admin.

// In order of rank, since the library knows a role by its number. Each may do all that those before
// it may.
pub type Role = breeder | technician | curator | admin
pub Role is Json
pub Role is Row

pub type Technician = verbs.HasRole<Text, 1>
pub type Curator = verbs.HasRole<Text, 2>
expect Int(Role.technician) == 1 and Int(Role.curator) == 2

pub fn as_curator(technician: Technician) -> SignedIn<Text>? {
  if technician.caller.role >= Int(Role.curator) { technician.caller } else { none }
}

// The first migration adds this account, which is an admin.
pub const admin_id = 1

data TokenOwner is Row { id: Int, role: Role }

// The admin's token is a setting. Every other is stored, as its hash.
pub fn sign_in(request: http.SignInRequest, admin_token: keys.Key) -> auth.SignIn<Text> {
  proof = auth.verify_key("ADMIN_TOKEN", request.bearer(), admin_token) catch e {
    return auth.key_unavailable(e)
  }

  if proof is not none {
    return auth.by_proof_lookup(proof, _ => :found("{admin_id}", Int(Role.admin)))
  }

  auth.by_hash(request.bearer(), hash => {
    owner = Accounts.whole().find_by_token<TokenOwner>("token_hash", hash) else return :unknown
    :found("{owner.id}", Int(owner.role))
  })
}

// ## Tables

// The collection has no owner, so any statement may name these. A route's caller says who may
// change them.
pub const collection_tables = tables.plain([
  "site", "sample", "trait", "trial", "packet", "sample_group", "decision", "clue",
  "distinction", "withdrawal",
])

pub type Accounts {}

Accounts is tables.OfMember {
  name = "account"
  member_column = "id"
}

pub fn accounts_for_admin(admin: Staff<Text>) -> sql.Writable<Accounts, sql.Everyone> {
  Accounts.whole().for_staff(admin)
}

pub data Account { id: Int, name: Text }
pub Account is Row

pub fn own_account(edit tx: Tx, caller: SignedIn<Text>) -> Account {
  row.required(tx.one<Account>("select id, name from {Accounts.readable(caller.owner())}"))
}

// A decision names its curator, but everyone may read it.
pub type Decisions {}
Decisions is tables.Shared { name = "decision" }

pub fn decisions() -> sql.Rows<Decisions> { Decisions.rows().read_only() }

// So do a distinction and its withdrawal, which any technician may read.
pub type Distinctions {}
Distinctions is tables.Shared { name = "distinction" }

pub fn distinctions() -> sql.Rows<Distinctions> { Distinctions.rows().read_only() }

pub type Withdrawals {}
Withdrawals is tables.Shared { name = "withdrawal" }

pub fn withdrawals() -> sql.Rows<Withdrawals> { Withdrawals.rows().read_only() }

// Some of the database's rules are suspended for these samples, so only upgrades.stet may reach
// them.
pub type BeingUpgraded {}
BeingUpgraded is tables.Shared { name = "unindexed_sample" }

pub fn samples_being_upgraded() -> sql.Writable<BeingUpgraded, sql.Everyone> {
  BeingUpgraded.rows()
}

pub type Requests {}

Requests is tables.Shared {
  name = "request"
  fixed = ["breeder_id", "requested_id"]
}

// A breeder reaches only their own requests, and the other roles reach everyone's.
pub fn requests_of(caller: SignedIn<Text>) -> sql.Writable<Requests, sql.Everyone> {
  if caller.role >= Int(Role.technician) { return Requests.rows() }
  id = caller.id.to_int() else panic("sign_in gives an account's id")
  Requests.rows().restrict_to("breeder_id = {id}")
}
