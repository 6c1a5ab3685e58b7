// Who is calling, and which rows they may reach. A statement takes each table from one of these
// functions, and the library adds the owner's condition, so a handler can't forget it.

import error
import json { Json }
import keys
import sql { Row }
import server/auth
import server/db { Tx }
import server/http { SignedIn, Staff }
import server/members_sql
import server/owned
import server/row_ids
import server/tables { Admits, OfTenant }
import server/verbs
import ./approval { Approval }

// ## Signing in

// In order of rank, since the library knows a role by its number.
pub type Role = user | admin

// No request can name the account with this id, since a Handle has no colon.
const admin_id: Str = "service:admin"

data TokenOwner is Row { handle: Text }

// The admin's token is a setting. Every other is stored, as its hash.
pub fn sign_in(request: http.SignInRequest, admin_token: keys.Key) -> auth.SignIn<Text> {
  proof = auth.verify_key("ADMIN_TOKEN", request.bearer(), admin_token) catch e {
    return auth.key_unavailable(e)
  }

  if proof is not none {
    return auth.by_proof_lookup(proof, _ => :found(copy admin_id, Int(Role.admin)))
  }

  auth.by_hash(request.bearer(), hash => {
    owner = Accounts.whole().find_by_token<TokenOwner>("token_hash", hash) else return :unknown
    :found(owner.handle, Int(Role.user))
  })
}

// ## Accounts

pub type Accounts {}

Accounts is tables.OfMember {
  name = "account"
  member_column = "handle"
}

pub fn accounts_for_admin(admin: Staff<Text>) -> sql.Writable<Accounts, sql.Everyone> {
  Accounts.whole().for_staff(admin)
}

// ## A rig's crew
// A handler takes a Member or a Streamer, and so only runs for the crew of the rig in its path.
// Anyone else gets 404, as if the rig didn't exist.

pub type CrewRole = streamer | helper
pub CrewRole is Json
pub CrewRole is Row

data Seat is Row { role: CrewRole }
type Seats = tables.Seats<Seat>

data InRig { rig: Text }

pub check Member { rig: owned.Tenant, pub readonly handle: Text, role: CrewRole }

pub Member is verbs.Caller<Text> {
  checks = ["member"]
  fn admit(take by: SignedIn<Text>, given: InRig, edit tx: Tx) -> Member {
    (rig, seat) = Seats.admit_in(edit tx, by.owner(), given.rig)
    Member { rig, handle: by.id, role: seat.role }
  }
}

pub check Streamer { pub readonly member: Member }

pub Streamer is verbs.Caller<Text> {
  checks = ["member", "streamer"]
  fn admit(take by: SignedIn<Text>, given: InRig, edit tx: Tx) -> Streamer {
    (rig, seat) = Seats.admit_in(edit tx, by.owner(), given.rig)
    if seat.role is not :streamer { fail error.forbidden("Only the rig's streamer may do that.") }
    Streamer { member: Member { rig, handle: by.id, role: seat.role } }
  }
}

pub data CrewMember is Json { handle: Text, role: CrewRole }
pub CrewMember is Row { handle as "who" }

pub fn Member.crew(self, edit tx: Tx) -> List<CrewMember> {
  tx.all<CrewMember>("select who, role from {Seats.readable(@rig)} order by n")
}

data Account is Row { handle: Text }

// Someone who's already in the crew keeps their role.
pub fn Streamer.add_helper(self, edit tx: Tx, handle: Str) {
  account = Accounts.whole().any_owner_lookup_in<Account>(edit tx, "handle", handle)
    else fail error.not_found("No account has that handle.")
  tx.execute("""
    insert into {Seats.writable(@member.rig)} (who, role) values ({account.handle}, {CrewRole.helper})
    on conflict (tenant, who) do nothing
    """)
}

// The streamer may remove any helper, and a helper may leave.
pub fn Member.remove_helper(self, edit tx: Tx, handle: Str) {
  if @role is :helper and handle != @handle {
    fail error.forbidden("A helper may only remove themselves.")
  }

  tx.must_change(
    "delete from {Seats.writable(@rig)} where who = {handle} and role = {CrewRole.helper}"
  )
}

// ## Rigs

pub type Rigs {}

Rigs is tables.OfTenant {
  name = "rig"
  tenant_column = "id"
}

// A change's reply has its row's Id, so that the reply isn't repeated once the row is deleted.
pub Rigs is row_ids.Table {
  fn column() -> row_ids.Column { Rigs.whole().ids_in("id") }
}

pub fn rigs_of(user: SignedIn<Text>) -> sql.Rows<Rigs> {
  Rigs.readable_in(Seats.tenants_of(user.owner()))
}

// Makes the user the streamer of a new rig, whose row the caller then has to add.
pub fn new_rig(edit tx: Tx, user: SignedIn<Text>) -> sql.Writable<Rigs> {
  // The quota only covers someone with an account, so the admin gets one, whose token nobody is
  // told. A migration that added it would stop the server if they already had too many rigs.
  if user.id == admin_id {
    tx.execute("""
      insert into {Accounts.writable(user.owner())} (token_hash) values ({auth.new_token().hash})
      on conflict (handle) do nothing
      """)
  }

  Rigs.writable(owned.create_tenant(edit tx, user.owner(), CrewRole.streamer.name))
}

pub fn Member.own_rig(self) -> sql.Rows<Rigs> { Rigs.readable(@rig) }

pub fn Streamer.own_rig(self) -> sql.Writable<Rigs> { Rigs.writable(@member.rig) }

pub fn Streamer.delete_rig(self, edit tx: Tx) {
  tx.must_change("delete from {@own_rig()}")
  members_sql.remove_tenant(edit tx, @member.rig)
}

// ## What the crew records

pub type Points {}

Points is tables.OfTenant {
  name = "point"
  tenant_column = "rig_id"
}

pub Points is row_ids.Table {
  Key = Int
  fn column() -> row_ids.Column { Points.whole().ids_in("id") }
}

pub fn Member.points(self) -> sql.Writable<Points> { Points.writable(@rig) }

pub type Connections {}

Connections is tables.OfTenant {
  name = "connection"
  tenant_column = "rig_id"
}

pub fn Member.connections(self) -> sql.Writable<Connections> { Connections.writable(@rig) }

pub type Scenes {}

Scenes is tables.OfTenant {
  name = "scene"
  tenant_column = "rig_id"
}

pub Scenes is row_ids.Table {
  Key = Int
  fn column() -> row_ids.Column { Scenes.whole().ids_in("id") }
}

pub fn Member.scenes(self) -> sql.Writable<Scenes> { Scenes.writable(@rig) }

pub type Mutes {}

Mutes is tables.OfTenant {
  name = "mute"
  tenant_column = "rig_id"
}

pub fn Member.mutes(self) -> sql.Writable<Mutes> { Mutes.writable(@rig) }

pub type Needs {}

Needs is tables.OfTenant {
  name = "need"
  tenant_column = "rig_id"
}

pub fn Member.needs(self) -> sql.Writable<Needs> { Needs.writable(@rig) }

// ## Approvals
// The crew can read them, and only these two functions write them.

pub type Approvals {}

Approvals is tables.OfTenant {
  name = "approval"
  tenant_column = "rig_id"
}

pub fn Member.approvals(self) -> sql.Rows<Approvals> { Approvals.readable(@rig) }

pub fn Streamer.save_approval(self, edit tx: Tx, scene_id: Int, granted: Approval) {
  tx.execute("""
    insert into {Approvals.writable(@member.rig)} (scene_id, fingerprint)
    values ({scene_id}, {granted.fingerprint})
    on conflict (rig_id, scene_id) do update set fingerprint = excluded.fingerprint
    """)
}

pub fn Streamer.withdraw_approval(self, edit tx: Tx, scene_id: Int) {
  tx.must_change("delete from {Approvals.writable(@member.rig)} where scene_id = {scene_id}")
}
