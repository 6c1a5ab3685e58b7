// A scene mutes some of its rig's connections. All the others are live in it.
import error
import json { Json }
import sql { Row }
import server/db { Tx }
import server/http { Created }
import server/row
import server/row_ids { Id }
import server/verbs { Verbs }
import ./access { Member, Scenes }
import ./names { Name }
import ./routing { Delay, Need }

pub fn add_routes(edit router: http.Router<Text>) {
  router.query("GET /rigs/:rig/scenes", list)
  router.change("POST /rigs/:rig/scenes", add)
  router.query("GET /rigs/:rig/scenes/:id", find)
  router.change("PATCH /rigs/:rig/scenes/:id", change)
  router.change("DELETE /rigs/:rig/scenes/:id", remove)
  router.change("PUT /rigs/:rig/scenes/:id/mutes/:connection", mute)
  router.change("DELETE /rigs/:rig/scenes/:id/mutes/:connection", unmute)
}

pub data Scene is Json, Row {
  id: Id<Scenes>,
  name: Text,
  picture_delay_ms: Delay,
  muted: List<Int>,
  needs: json.AsText<List<Need>>,
}

pub fn with_mutes_and_needs(member: Member) -> sql.Rows<Scene> {
  """
    select id, name, picture_delay_ms,
      array(select mute.connection_id from {member.mutes()} where mute.scene_id = scene.id order by 1) as muted,
      array_to_json(array(
        select json_build_object('from', need.from_id, 'to', need.to_id, 'heard', need.heard)
        from {member.needs()} where need.scene_id = scene.id order by need.from_id, need.to_id
      )) as needs
    from {member.scenes()}
    """
}

fn list(member: Member, edit tx: Tx) -> List<Scene> {
  tx.all<Scene>("select * from {with_mutes_and_needs(member)} order by id")
}

pub fn find(member: Member, edit tx: Tx, id: Int) -> Scene {
  error.found(tx.find<Scene>(with_mutes_and_needs(member), id))
}

data NewScene is Json { name: Name, picture_delay_ms: Delay, muted: List<Int> = [] }

fn add(member: Member, edit tx: Tx, new: NewScene) -> Created<Scene> {
  id = row.required(tx.execute_one<Int>("""
    insert into {member.scenes()} (name, picture_delay_ms)
    values ({new.name}, {new.picture_delay_ms}) returning id
    """))
  unknown =
    error.with_field(error.bad_request("Only this rig's connections can be muted."), "muted")
  check_can_mute(member, edit tx, new.muted, if_unknown: unknown)
  add_mutes(member, edit tx, id, new.muted)
  Created(find(member, edit tx, id))
}

data Details is Json { name: Name, picture_delay_ms: Delay }
data Editable is Row { id: Int, details: Details }

fn change(member: Member, edit tx: Tx, id: Int, patch: http.Patch<Details>) -> Scene {
  before = error.found(tx.find<Editable>(member.scenes(), id))
  tx.save(member.scenes(), before, Editable { id, details: patch.applied_to(before.details) })
  find(member, edit tx, id)
}

fn remove(member: Member, edit tx: Tx, id: Int) {
  tx.must_change("delete from {member.scenes()} where id = {id}")
}

// ## Mutes
// Each is changed by itself, so two people who work on one scene don't undo each other's changes.

fn mute(member: Member, edit tx: Tx, id: Int, connection: Int) {
  _ = find(member, edit tx, id)
  check_can_mute(member, edit tx, [connection], if_unknown: error.not_found())
  add_mutes(member, edit tx, id, [connection])
}

fn unmute(member: Member, edit tx: Tx, id: Int, connection: Int) {
  tx.must_change(
    "delete from {member.mutes()} where scene_id = {id} and connection_id = {connection}"
  )
}

data CanMute is Row { id: Int, can_mute: Bool }

// Fails with `if_unknown` if one of the connections isn't the rig's, or else with `cannot_mute` if
// one can't be muted.
fn check_can_mute(member: Member, edit tx: Tx, ids: [Int], take if_unknown: error.Error) {
  known = tx.all<CanMute>("select id, can_mute from {member.connections()} where id = any({ids})")
  if known.size != Set.of(ids).size { fail if_unknown }
  if known.first_where(each => not each.can_mute) is some(refused) {
    fail error.conflict("Connection {refused.id} can't be muted.", code: "cannot_mute")
  }
}

data Mute is Row { scene_id: Int, connection_id: Int }

// The caller has to know that these are the rig's connections, and can be muted. A foreign key
// refuses any other, but not in words that would help.
pub fn add_mutes(member: Member, edit tx: Tx, scene_id: Int, ids: [Int]) {
  mutes = Set.of(ids).keys().map(id => Mute { scene_id, connection_id: id })
  _ = tx.insert_all_new_and_count(member.mutes(), "rig_id, scene_id, connection_id", mutes)
}
