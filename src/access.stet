// Who is calling, and which rows they may reach. The whole department shares one inventory, and
// only staff reach the accounts.

import error
import json { Json }
import keys
import sql { Row }
import server/auth
import server/db { Tx }
import server/http { SignedIn, Staff }
import server/row
import server/tables
import ./revisions

// ## Callers

// In order of rank, since the library knows a role by its number.
pub type Role = planner | staff
pub Role is Json
pub Role is Row

// The first migration adds this account, which is staff.
pub const admin_id = 1

// `token_hash` is that of the token that they signed in with, or none for ADMIN_TOKEN.
pub type Caller { account_id: Int, token_hash: [u8; 32]? }

fn Caller.account(self) -> Text { "{@account_id}" }

data TokenOwner is Row { id: Int, role: Role }

// The admin's token is a setting. Every other is stored, as its hash.
pub fn sign_in(request: http.SignInRequest, admin_token: keys.Key) -> auth.SignIn<Caller> {
  proof = auth.verify_key("ADMIN_TOKEN", request.bearer(), admin_token) catch e {
    return auth.key_unavailable(e)
  }

  if proof is not none {
    admin = Caller { account_id: admin_id, token_hash: none }
    return auth.by_proof_lookup_with_id(proof, _ => :found(admin, Int(Role.staff)), Caller.account)
  }

  auth.by_hash_with_id(request.bearer(), hash => {
    owner = Accounts.whole().find_by_token<TokenOwner>("token_hash", hash) else return :unknown
    :found(Caller { account_id: owner.id, token_hash: hash }, Int(owner.role))
  }, Caller.account)
}

// A token can be ended after `sign_in` has accepted it. This refuses the change if it has been, and
// otherwise makes whoever would end it wait for the commit. Call it after taking a turn, so that
// they don't also wait for a queue of the caller's changes.
fn hold_token(edit tx: Tx, caller: SignedIn<Caller>) {
  hash = caller.id.token_hash else return
  own = Accounts.writable(caller.owner())
  if tx.one<Int>("select id from {own} where token_hash = {hash} for share") is none {
    fail error.new(401, "sign in to do this")
  }
}

// ## Tables

pub type Accounts {}

Accounts is tables.OfMember {
  name = "account"
  member_column = "id"
}

pub fn accounts_for_staff(staff: Staff<Caller>) -> sql.Rows<Accounts> {
  Accounts.whole().for_staff(staff).read_only()
}

// Changes to accounts take turns, by locking the admin's, which is never removed. So one that ends
// tokens sees all that were handed out before it, and whoever held them can't get more after it.
pub fn accounts_to_change(
  edit tx: Tx,
  staff: Staff<Caller>,
) -> sql.Writable<Accounts, sql.Everyone> {
  rows = Accounts.whole().for_staff(staff)
  _ = row.required(tx.one<Int>("select id from {rows} where id = {admin_id} for update"))
  hold_token(edit tx, http.caller_of_staff(staff))
  rows
}

// This has one row, which is only there to be locked.
pub type Department {}
Department is tables.Shared { name = "department" }

// package.stet lets only revisions.stet call this.
pub fn department() -> sql.Writable<Department, sql.Everyone> { Department.rows() }

// Planners' writes take turns, so what one has checked is still true when it commits.
fn take_turn(edit tx: Tx, caller: SignedIn<Caller>) {
  revisions.check_restored(edit tx, lock: "for update")
  hold_token(edit tx, caller)
}

pub type Curves {}
Curves is tables.Shared { name = "curve" }

pub type Treatments {}
Treatments is tables.Shared { name = "treatment" }

pub type Segments {}
Segments is tables.Shared { name = "segment" }

pub type Scenarios {}
Scenarios is tables.Shared { name = "scenario" }

pub type Plans {}
Plans is tables.Shared { name = "plan" }

pub fn curves() -> sql.Rows<Curves> { Curves.rows().read_only() }
pub fn treatments() -> sql.Rows<Treatments> { Treatments.rows().read_only() }
pub fn segments() -> sql.Rows<Segments> { Segments.rows().read_only() }

pub fn scenarios() -> sql.Rows<Scenarios> { Scenarios.rows().read_only() }

// The plans that were made for their scenarios and the inventory as they are now.
pub fn current_plans() -> sql.Rows<Plans> {
  Plans.rows().where(revisions.plan_is_current()).read_only()
}

pub fn scenarios_to_change(
  edit tx: Tx,
  caller: SignedIn<Caller>,
) -> sql.Writable<Scenarios, sql.Everyone> {
  take_turn(edit tx, caller)
  Scenarios.rows()
}

// The job locks just the scenario that it's working on. package.stet lets only it call these.
pub fn scenarios_for_job() -> sql.Writable<Scenarios, sql.Everyone> { Scenarios.rows() }
pub fn plans_for_job() -> sql.Writable<Plans, sql.Everyone> { Plans.rows() }

pub data Inventory {
  curves: sql.Writable<Curves, sql.Everyone>,
  treatments: sql.Writable<Treatments, sql.Everyone>,
  segments: sql.Writable<Segments, sql.Everyone>,
}

// The only way to write the inventory. `change` returns how many rows it changed, and so does this.
// Any change ends every plan. New ones wait a moment, since edits tend to come in runs.
pub fn change_inventory(
  edit tx: Tx,
  caller: SignedIn<Caller>,
  change: fn(edit Tx, Inventory) -> Int fails error.Error,
) -> ignorable Int {
  take_turn(edit tx, caller)
  count = change(edit tx, Inventory {
    curves: Curves.rows(),
    treatments: Treatments.rows(),
    segments: Segments.rows(),
  })

  if count > 0 {
    tx.execute("update {Scenarios.rows()} set {revisions.plan_again(after: 2s)} where true")
  }

  count
}
