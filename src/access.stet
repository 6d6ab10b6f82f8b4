// Who is calling, and which rows they may reach. A statement takes each table from one of these
// functions, and the library adds the owner's condition, so a handler can't forget it.

import json { Json }
import keys
import sql { Row }
import server/auth
import server/db { Tx }
import server/http { MaybeStaff, SignedIn, Staff }
import server/row
import server/row_ids { Id }
import server/tables

// ## Callers

// In order of rank, since the library knows a role by its number.
pub type Role = member | staff
pub Role is Json
pub Role is Row

// The first migration adds this account, which is staff.
pub const admin_id = 1

data TokenOwner is Row { id: Int, role: Role }

// The admin's token is a setting. Every other is stored, as its hash.
pub fn sign_in(request: http.SignInRequest, admin_token: keys.Key) -> auth.SignIn<Text> {
  proof = auth.verify_key("ADMIN_TOKEN", request.bearer(), admin_token) catch e {
    return auth.key_unavailable(e)
  }

  if proof is not none {
    return auth.by_proof_lookup(proof, _ => :found("{admin_id}", Int(Role.staff)))
  }

  auth.by_hash(request.bearer(), hash => {
    owner = Accounts.whole().find_by_token<TokenOwner>("token_hash", hash) else return :unknown
    :found("{owner.id}", Int(owner.role))
  })
}

// ## Tables

pub type Accounts {}

Accounts is tables.OfMember {
  name = "account"
  member_column = "id"
}

pub fn accounts_for_staff(staff: Staff<Text>) -> sql.Writable<Accounts, sql.Everyone> {
  Accounts.whole().for_staff(staff)
}

pub fn own_account(member: SignedIn<Text>) -> sql.Rows<Accounts> {
  Accounts.readable(member.owner())
}

pub type Repeaters {}
Repeaters is tables.Shared { name = "repeater" }

pub Repeaters is row_ids.Table {
  Key = Int
  fn column() -> row_ids.Column { Repeaters.whole().ids_in("id") }
}

// Every member sees the whole directory.
pub fn repeaters(_: SignedIn<Text>) -> sql.Rows<Repeaters> { Repeaters.rows().read_only() }

// Any member may edit any entry. package.stet lets only edits.stet call this.
pub fn editable_repeaters(_: SignedIn<Text>) -> sql.Writable<Repeaters, sql.Everyone> {
  Repeaters.rows()
}

pub type Searches {}

Searches is tables.OfMember {
  name = "saved_search"
  member_column = "member_id"
}

pub Searches is row_ids.Table {
  Key = Int
  fn column() -> row_ids.Column { Searches.whole().ids_in("id") }
}

pub fn own_searches(member: SignedIn<Text>) -> sql.Rows<Searches> {
  Searches.readable(member.owner())
}

// main.stet lists the handlers that may call this.
pub fn editable_own_searches(member: SignedIn<Text>) -> sql.Writable<Searches> {
  Searches.writable(member.owner())
}

// This is all that a request reads of other members' searches, and main.stet lets it do so only to
// record a change. It's 0 if nobody has a search.
pub fn last_search_id(edit tx: Tx) -> Int {
  searches = Searches.whole().shared().read_only()
  row.required(tx.one<Int>("select coalesce(max(id), 0) from {searches}"))
}

pub type PastSearches {}

PastSearches is tables.OfMember {
  name = "past_search"
  member_column = "member_id"
  fixed = ["search_id", "last_change_id", "filter", "near_latitude", "near_longitude"]
}

// main.stet lets only an edit of a search call this.
pub fn editable_own_past_searches(member: SignedIn<Text>) -> sql.Writable<PastSearches> {
  PastSearches.writable(member.owner())
}

// These are as public as the directory itself.
pub type Changes {}

Changes is tables.Shared {
  name = "repeater_change"
  fixed = ["before", "after", "last_search_id"]
}

pub fn changes() -> sql.Writable<Changes, sql.Everyone> { Changes.rows() }

pub type Alerts {}

Alerts is tables.OfMember {
  name = "alert"
  member_column = "member_id"
}

pub fn own_alerts(member: SignedIn<Text>) -> sql.Rows<Alerts> { Alerts.readable(member.owner()) }

// main.stet lets only a retry call this, which shows staff nothing but a count.
pub fn alerts_for_staff(staff: Staff<Text>) -> sql.Writable<Alerts, sql.Everyone> {
  Alerts.whole().for_staff(staff)
}

// ## Background work
// These have everyone's rows, with no caller. main.stet lets only the jobs call them.

pub fn accounts_for_job() -> sql.Rows<Accounts> { Accounts.whole().shared().read_only() }

pub fn searches_for_job() -> sql.Rows<Searches> { Searches.whole().shared().read_only() }

pub fn past_searches_for_job() -> sql.Rows<PastSearches> {
  PastSearches.whole().shared().read_only()
}

pub fn alerts_for_job() -> sql.Writable<Alerts, sql.Everyone> { Alerts.whole().shared() }
