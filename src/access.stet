// Who is calling, and which rows they may reach. A statement takes each table from one of these
// functions, so a handler can't forget whose rows they are. Those named `visible_` only read.

import error
import json { Json }
import keys
import sql { Everyone, Named, Row, Rows, Where, Writable }
import server/auth
import server/db { Tx }
import server/http { SignedIn, Staff }
import server/owned
import server/tables
import server/verbs

// ## Callers

// In order of rank, since the library knows a role by its number.
pub type Role = volunteer | coordinator
pub Role is Json
pub Role is Row

// The first migration adds this account, which is a coordinator's.
pub const admin_id = 1

// The admin's token is a setting. Every other is stored, as its hash.
pub type Identity { id: Int, role: Role, token_hash: [u8; 32]? }

data TokenOwner is Row { id: Int, role: Role }

pub fn sign_in(request: http.SignInRequest, admin_token: keys.Key) -> auth.SignIn<Identity> {
  proof = auth.verify_key("ADMIN_TOKEN", request.bearer(), admin_token) catch e {
    return auth.key_unavailable(e)
  }

  if proof is not none {
    admin = Identity { id: admin_id, role: :coordinator, token_hash: none }
    return auth.by_proof_lookup_with_id(proof, _ => :found(admin, Int(admin.role)), account_id)
  }

  auth.by_hash_with_id(request.bearer(), hash => {
    owner = Accounts.whole().find_by_token<TokenOwner>("token_hash", hash) else return :unknown
    :found(Identity { id: owner.id, role: owner.role, token_hash: hash }, Int(owner.role))
  }, account_id)
}

fn account_id(caller: Identity) -> Text { "{caller.id}" }

// The library locks only a tenant or a member. This service has no tenants, so it names one, for
// the sake of its lock alone. Every copy of the server has to use the same names, across builds
// too.
type Charity {}
Charity is auth.TenantKind { name = "charity" }

// Waits for the one lock that all writes take, across all copies of the server, and holds it until
// the commit. So what a handler has read is still true then. A request that only reads has a
// snapshot, and doesn't wait.
fn take_write_lock(edit tx: Tx) { tx.lock(owned.any_tenant<Charity>("charity")) }

// Each kind of caller begins the request's transaction with this. A token can be replaced after
// `sign_in` has accepted it, as while the body is arriving or the request waits for the lock.
fn Identity.lock_and_check_token(self, edit tx: Tx) {
  take_write_lock(edit tx)
  hash = @token_hash else return
  if tx.one<Int>("select id from {Accounts.rows()} where token_hash = {hash}") is none {
    fail error.new(401, code: "token_replaced")
  }
}

pub check Coordinator { pub is_first: Bool }

pub Coordinator is verbs.Caller<Identity> {
  checks = ["current token"]

  fn admit(take by: Staff<Identity>, _given: (), edit tx: Tx) -> Coordinator {
    by.id.lock_and_check_token(edit tx)
    Coordinator { is_first: by.id.id == admin_id }
  }
}

// The admin. Their token is a setting, so it can't be replaced during a request.
pub check FirstCoordinator { pub coordinator: Coordinator }

pub FirstCoordinator is verbs.Caller<Identity> {
  checks = ["first coordinator", "current token"]

  fn admit(take by: Staff<Identity>, _given: (), edit tx: Tx) -> FirstCoordinator {
    if by.id.id != admin_id {
      fail error.forbidden("Only the first coordinator may do that.")
    }

    by.id.lock_and_check_token(edit tx)
    FirstCoordinator { coordinator: Coordinator { is_first: true } }
  }
}

// A coordinator or a volunteer.
pub check User { id: Int, pub role: Role }

pub User is verbs.Caller<Identity> {
  checks = ["current token"]

  fn admit(take by: SignedIn<Identity>, _given: (), edit tx: Tx) -> User {
    by.id.lock_and_check_token(edit tx)
    User { id: by.id.id, role: by.id.role }
  }
}

// A coordinator takes no shifts, since they could record their own clearances.
pub check AsVolunteer { pub id: Int }

pub AsVolunteer is verbs.Caller<Identity> {
  checks = ["volunteer", "current token"]

  fn admit(take by: SignedIn<Identity>, _given: (), edit tx: Tx) -> AsVolunteer {
    if by.id.role is not :volunteer { fail error.forbidden("Only volunteers take shifts.") }
    by.id.lock_and_check_token(edit tx)
    AsVolunteer { id: by.id.id }
  }
}

// ## Narrowing a table

// A volunteer reaches only the rows that meet `is_own`, and a coordinator reaches everyone's.
fn User.limit<T>(
  self,
  take rows: Writable<T, Everyone>,
  is_own: Where<T>,
) -> Writable<T, Everyone> {
  if @role is :coordinator { rows } else { rows.where(is_own) }
}

// This is for a table whose rows each have a `volunteer_id`.
fn User.share_of<T: Named>(self, take rows: Writable<T, Everyone>) -> Writable<T, Everyone> {
  @limit(rows, "volunteer_id = {@id}")
}

// These can be read and deleted. A new or a changed row is refused.
fn removable<T: Named>(take rows: Writable<T, Everyone>) -> Writable<T, Everyone> {
  rows.restrict_to("true", after_write: "false")
}

// ## People

pub type Accounts {}

Accounts is tables.Shared {
  name = "account"
  fixed = ["role"]
}

// Any coordinator reads every account. Adding or changing a coordinator's fails with 403 for all
// but the first, or someone could give themselves a way back in before they were shut out.
pub fn accounts(coordinator: Coordinator) -> Writable<Accounts, Everyone> {
  rows = Accounts.rows()
  if coordinator.is_first {
    rows
  } else {
    rows.restrict_to("true", after_write: "role = 'volunteer'")
  }
}

pub fn visible_accounts(user: User) -> Rows<Accounts> {
  user.limit(Accounts.rows(), "id = {user.id}").read_only()
}

pub type Volunteers {}
Volunteers is tables.Shared { name = "volunteer" }

pub fn volunteers(_: Coordinator) -> Writable<Volunteers, Everyone> { Volunteers.rows() }

pub fn visible_volunteers(user: User) -> Rows<Volunteers> {
  user.limit(Volunteers.rows(), "id = {user.id}").read_only()
}

pub type Skills {}
Skills is tables.Shared { name = "skill" }

pub fn skills(_: Coordinator) -> Writable<Skills, Everyone> { Skills.rows() }

pub fn visible_skills(user: User) -> Rows<Skills> { user.share_of(Skills.rows()).read_only() }

pub type Clearances {}
Clearances is tables.Shared { name = "clearance" }

pub fn clearances(_: Coordinator) -> Writable<Clearances, Everyone> { Clearances.rows() }

pub fn visible_clearances(user: User) -> Rows<Clearances> {
  user.share_of(Clearances.rows()).read_only()
}

// ## Sites and shifts
// Anyone who is signed in may read these.

pub type Sites {}
Sites is tables.Shared { name = "site" }

pub fn sites(_: Coordinator) -> Writable<Sites, Everyone> { Sites.rows() }

pub fn visible_sites() -> Rows<Sites> { Sites.rows().read_only() }

pub type TravelTimes {}
TravelTimes is tables.Shared { name = "travel_time" }

pub fn travel_times(_: Coordinator) -> Writable<TravelTimes, Everyone> { TravelTimes.rows() }

pub fn visible_travel_times() -> Rows<TravelTimes> { TravelTimes.rows().read_only() }

// Places are given on a shift's requirements, so those never change. Its time and site change only
// in moves.stet, which judges its staff again.
pub type Shifts {}

Shifts is tables.Shared {
  name = "shift"
  fixed = ["required_skills", "required_clearances"]
}

pub fn shifts(_: Coordinator) -> Writable<Shifts, Everyone> { Shifts.rows() }

pub fn visible_shifts() -> Rows<Shifts> { Shifts.rows().read_only() }

// ## Places

pub type Signups {}

Signups is tables.Shared {
  name = "signup"
  fixed = ["shift_id", "volunteer_id"]
}

// Neither of these can add a place. That takes `signups_to_give`, below.
pub fn signups(_: Coordinator) -> Writable<Signups, Everyone> { removable(Signups.rows()) }

pub fn removable_signups(user: User) -> Writable<Signups, Everyone> {
  user.share_of(removable(Signups.rows()))
}

pub fn visible_signups(user: User) -> Rows<Signups> { user.share_of(Signups.rows()).read_only() }

pub type Waitlists {}

Waitlists is tables.Shared {
  name = "waitlist_entry"
  fixed = ["id", "shift_id", "volunteer_id"]
}

pub fn own_waitlist(volunteer: AsVolunteer) -> Writable<Waitlists, Everyone> {
  Waitlists.rows().restrict_to("volunteer_id = {volunteer.id}")
}

pub fn removable_waitlist(user: User) -> Writable<Waitlists, Everyone> {
  user.share_of(removable(Waitlists.rows()))
}

pub fn visible_waitlist(user: User) -> Rows<Waitlists> {
  user.share_of(Waitlists.rows()).read_only()
}

pub type PassOvers {}
PassOvers is tables.Shared { name = "pass_over" }

pub fn visible_pass_overs(user: User) -> Rows<PassOvers> {
  user.share_of(PassOvers.rows()).read_only()
}

// ## Notices

pub type Notices {}
Notices is tables.Shared { name = "notice" }

pub fn visible_notices(user: User) -> Rows<Notices> { user.share_of(Notices.rows()).read_only() }

// ## Everyone's rows
// One volunteer's request can give another a place, so these take no caller. package.stet says
// which modules may use them.

pub fn all_volunteers() -> Rows<Volunteers> { Volunteers.rows().read_only() }

pub fn all_skills() -> Rows<Skills> { Skills.rows().read_only() }

pub fn all_clearances() -> Rows<Clearances> { Clearances.rows().read_only() }

pub fn all_signups() -> Rows<Signups> { Signups.rows().read_only() }

pub fn all_waitlists() -> Rows<Waitlists> { Waitlists.rows().read_only() }

pub fn signups_to_give() -> Writable<Signups, Everyone> { Signups.rows() }

pub fn waitlists_to_promote() -> Writable<Waitlists, Everyone> { Waitlists.rows() }

pub fn pass_overs_to_record() -> Writable<PassOvers, Everyone> { PassOvers.rows() }

// This can add notices, but reaches none that's there, so it can't read, change or delete one.
pub fn notices_to_record() -> Writable<Notices, Everyone> { Notices.rows().where("false") }
