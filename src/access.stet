// Who is calling, and which rows they may reach. A statement takes each table from one of these
// functions, and the library adds the owner's condition, so a handler can't forget it.

import addr { Addr }
import json { Json }
import keys
import sql { Row }
import server/auth
import server/http { MaybeStaff, SignedIn, Staff }
import server/row_ids
import server/tables
import ./policy { Domain }

// ## Callers

// In order of rank, since the library knows a role by its number.
pub type Role = customer | staff
pub Role is Json
pub Role is Row

// The first migration adds this account, which is staff.
pub const admin_id = 1

data TokenOwner is Row { id: Int, role: Role }

// The admin's token is a setting. Every other is stored, as its hash.
pub fn sign_in(request: http.SignInRequest, admin_token: keys.Key) -> auth.SignIn<Text> {
  proof = auth.verify_key("ADMIN_TOKEN", request.bearer(), admin_token) catch e {
    return auth.key_unavailable(e)
  }

  if proof is not none {
    return auth.by_proof_lookup(proof, _ => :found("{admin_id}", Int(Role.staff)))
  }

  auth.by_hash(request.bearer(), hash => {
    owner = Accounts.whole().find_by_token<TokenOwner>("token_hash", hash) else return :unknown
    :found("{owner.id}", Int(owner.role))
  })
}

// ## Tables

pub type Accounts {}

Accounts is tables.OfMember {
  name = "account"
  member_column = "id"
}

pub fn accounts_for_staff(staff: Staff<Text>) -> sql.Writable<Accounts, sql.Everyone> {
  Accounts.whole().for_staff(staff)
}

// The copies of domains' lists. They're public in DNS, so every caller may read them.
pub type Policies {}

pub data PolicyRow is Row {
  domain: Text,
  record: Text,
  revision: Int,
  previous_revision: Int? = none,  // src/storage.stet says what its values mean.
}

pub PolicyRow is Json { skip previous_revision }

// A published list's original was in DNS once, so it's public too.
pub data PublicPolicy is Row { list: PolicyRow, original: Text? }

Policies is tables.Unowned {
  name = "policy"
  Public = PublicPolicy
}

pub fn policies() -> sql.Rows<PublicPolicy> { Policies.readable() }

// For reading many lists, whose originals would count toward the limit on a request's bytes.
pub fn policies_as_loaded() -> sql.Rows<PolicyRow> {
  "select domain, record, revision, previous_revision from {policies()}"
}

pub fn policies_for_staff(staff: Staff<Text>) -> sql.Writable<Policies, sql.Everyone> {
  Policies.whole().for_staff(staff)
}

// Which lists each list includes or redirects to, so that a query can follow them in either
// direction.
pub type Includes {}
pub data IncludeRow is Row { domain: Text, included: Text }

Includes is tables.Unowned {
  name = "policy_include"
  Public = IncludeRow
}

pub fn includes() -> sql.Rows<IncludeRow> { Includes.readable() }

pub fn includes_for_staff(staff: Staff<Text>) -> sql.Writable<Includes, sql.Everyone> {
  Includes.whole().for_staff(staff)
}

// The copies of hosts, which are public in DNS too.
pub type Hosts {}
pub data HostRow is Json, Row { name: Text, addresses: List<Addr>, mx: List<Domain>, revision: Int }

Hosts is tables.Unowned {
  name = "host"
  Public = HostRow
}

pub fn hosts() -> sql.Rows<HostRow> { Hosts.readable() }

pub fn hosts_for_staff(staff: Staff<Text>) -> sql.Writable<Hosts, sql.Everyone> {
  Hosts.whole().for_staff(staff)
}

// Which hosts each list names, so that a query can find the lists that a host's change affects.
pub type HostLinks {}
pub data HostLinkRow is Row { domain: Text, host: Text, is_mx: Bool }

HostLinks is tables.Unowned {
  name = "policy_host"
  Public = HostLinkRow
}

pub fn host_links() -> sql.Rows<HostLinkRow> { HostLinks.readable() }

pub fn host_links_for_staff(staff: Staff<Text>) -> sql.Writable<HostLinks, sql.Everyone> {
  HostLinks.whole().for_staff(staff)
}

pub type Shortenings {}

Shortenings is tables.OfMember {
  name = "shortening"
  member_column = "account_id"
}

pub Shortenings is row_ids.Table {
  Key = Int
  fn column() -> row_ids.Column { Shortenings.whole().ids_in("id") }
}

pub fn own_shortenings(caller: SignedIn<Text>) -> sql.Writable<Shortenings> {
  Shortenings.writable(caller.owner())
}

pub fn shortenings_for_staff(staff: Staff<Text>) -> sql.Rows<Shortenings> {
  Shortenings.whole().for_staff(staff).read_only()
}

// Staff see everyone's, and a customer only their own.
pub fn visible_shortenings(user: MaybeStaff<Text>) -> sql.Rows<Shortenings> {
  if user.staff is some(staff) { return shortenings_for_staff(staff) }
  Shortenings.readable(user.caller.owner())
}
