// A scene mutes some of its rig's connections. All the others are live in it.
import error
import json { Json }
import sql { Row }
import server/db { Tx }
import server/http { Created }
import server/row
import server/row_ids { Id }
import server/verbs { Verbs }
import ./access { Member, Scenes }
import ./names { Name }
import ./routing { Delay, Need }

pub fn add_routes(edit router: http.Router<Text>) {
  router.query("GET /rigs/:rig/scenes", list)
  router.change("POST /rigs/:rig/scenes", add)
  router.query("GET /rigs/:rig/scenes/:id", find)
  router.change("PATCH /rigs/:rig/scenes/:id", change)
  router.change("DELETE /rigs/:rig/scenes/:id", remove)
  router.change("PUT /rigs/:rig/scenes/:id/mutes/:connection", mute)
  router.change("DELETE /rigs/:rig/scenes/:id/mutes/:connection", unmute)
}

pub data Scene is Json, Row {
  id: Id<Scenes>,
  name: Text,
  picture_delay_ms: Delay,
  muted: List<Int>,
  needs: json.AsText<List<Need>>,
}

pub fn with_mutes_and_needs(member: Member) -> sql.Rows<Scene> {
  """
    select id, name, picture_delay_ms,
      array(select mute.connection_id from {member.mutes()} where mute.scene_id = scene.id order by 1) as muted,
      array_to_json(array(
        select json_build_object('from', need.from_id, 'to', need.to_id, 'heard', need.heard)
        from {member.needs()} where need.scene_id = scene.id order by need.from_id, need.to_id
      )) as needs
    from {member.scenes()}
    """
}

fn list(member: Member, edit tx: Tx) -> List<Scene> {
  tx.all<Scene>("select * from {with_mutes_and_needs(member)} order by id")
}

pub fn find(member: Member, edit tx: Tx, id: Int) -> Scene {
  error.found(tx.find<Scene>(with_mutes_and_needs(member), id))
}

data NewScene is Json { name: Name, picture_delay_ms: Delay, muted: List<Int> = [] }

fn add(member: Member, edit tx: Tx, new: NewScene) -> Created<Scene> {
  id = row.required(tx.execute_one<Int>("""
    insert into {member.scenes()} (name, picture_delay_ms)
    values ({new.name}, {new.picture_delay_ms}) returning id
    """))
  if not add_mutes(member, edit tx, id, new.muted) {
    fail error.with_field(error.bad_request("Only this rig's connections can be muted."), "muted")
  }

  Created(find(member, edit tx, id))
}

data Details is Json { name: Name, picture_delay_ms: Delay }
data Editable is Row { id: Int, details: Details }

fn change(member: Member, edit tx: Tx, id: Int, patch: http.Patch<Details>) -> Scene {
  before = error.found(tx.find<Editable>(member.scenes(), id))
  tx.save(member.scenes(), before, Editable { id, details: patch.applied_to(before.details) })
  find(member, edit tx, id)
}

fn remove(member: Member, edit tx: Tx, id: Int) {
  tx.must_change("delete from {member.scenes()} where id = {id}")
}

// ## Mutes
// Each is changed by itself, so two people who work on one scene don't undo each other's changes.

fn mute(member: Member, edit tx: Tx, id: Int, connection: Int) {
  _ = find(member, edit tx, id)
  if not add_mutes(member, edit tx, id, [connection]) { fail error.not_found() }
}

fn unmute(member: Member, edit tx: Tx, id: Int, connection: Int) {
  tx.must_change(
    "delete from {member.mutes()} where scene_id = {id} and connection_id = {connection}"
  )
}

data Mute is Row { scene_id: Int, connection_id: Int }
data CanMute is Row { id: Int, can_mute: Bool }

// Returns false, and mutes nothing, if one of the connections isn't the rig's. Fails if one
// can't be muted.
pub fn add_mutes(member: Member, edit tx: Tx, scene_id: Int, wanted: [Int]) -> Bool {
  known =
    tx.all<CanMute>("select id, can_mute from {member.connections()} where id = any({wanted})")
  if known.size != Set.of(wanted).size { return false }
  if known.first_where(each => not each.can_mute) is some(refused) {
    fail error.conflict("Connection {refused.id} can't be muted.", code: "cannot_mute")
  }

  mutes = known.map(each => Mute { scene_id, connection_id: each.id })
  _ = tx.insert_all_new_and_count(member.mutes(), "rig_id, scene_id, connection_id", mutes)
  true
}
