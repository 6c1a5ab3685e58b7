// A connection carries sound from one point to another. Any two points may be joined, even if that
// makes a loop, since the record has to show the rig as it really is.
import error
import format
import json { Json }
import sql { Row }
import server/db { Tx }
import server/http { Created }
import server/row
import server/verbs { Verbs }
import ./access { Member }
import ./routing { Delay }

pub fn add_routes(edit router: http.Router<Text>) {
  router.query("GET /rigs/:rig/connections", list)
  router.change("POST /rigs/:rig/connections", add)
  router.change("PATCH /rigs/:rig/connections/:id", change)
  router.change("DELETE /rigs/:rig/connections/:id", remove)
}

// `can_mute` is false for one with no mute button, such as the air between speakers and a
// microphone. It's no part of a scene's routing, so it's in no report and no fingerprint.
data RecordedConnection is Json { id: Int, from: Int, to: Int, delay_ms: Delay, can_mute: Bool }

RecordedConnection is Row {
  from as "from_id"
  to as "to_id"
}

fn list(member: Member, edit tx: Tx) -> List<RecordedConnection> {
  tx.all<RecordedConnection>("select * from {member.connections()} order by id")
}

// Returns the ids of those that can't be muted.
pub fn cannot_mute(member: Member, edit tx: Tx) -> List<Int> {
  tx.all<Int>("select id from {member.connections()} where not can_mute order by id")
}

data NewConnection is Json { from: Int, to: Int, delay_ms: Delay, can_mute: Bool = true }

fn add(member: Member, edit tx: Tx, new: NewConnection) -> Created<RecordedConnection> {
  for (field, id) in [("from", new.from), ("to", new.to)] {
    point = tx.one<Int>("select id from {member.points()} where id = {id}")
    _ = error.check_field(field, point, "isn't one of this rig's points")
  }

  Created(row.required(tx.execute_one<RecordedConnection>("""
    insert into {member.connections()} (from_id, to_id, delay_ms, can_mute)
    values ({new.from}, {new.to}, {new.delay_ms}, {new.can_mute}) returning *
    """)))
}

data Changes { delay_ms: Delay?, can_mute: Bool? }
Changes is Json { null_is_none = false }

data Changed is Json {
  connection: format.Flat<RecordedConnection>,
  unmuted_in: List<Int>,  // The scenes that this request took a mute from.
}

fn change(member: Member, edit tx: Tx, id: Int, new: Changes) -> Changed {
  error.check(
    new.delay_ms is not none or new.can_mute is not none,
    "Give delay_ms, can_mute or both.",
  )

  // A scene that mutes it would hide sound that's really there.
  var unmuted_in = List<Int>()
  if new.can_mute is some(false) {
    unmuted_in = tx.execute_all<Int>(
      "delete from {member.mutes()} where connection_id = {id} returning scene_id"
    )
  }

  connection = error.found(tx.execute_one<RecordedConnection>("""
    update {member.connections()}
    set delay_ms = coalesce({new.delay_ms}, delay_ms), can_mute = coalesce({new.can_mute}, can_mute)
    where id = {id} returning *
    """))
  Changed { connection: format.Flat(connection), unmuted_in: unmuted_in.sorted() }
}

fn remove(member: Member, edit tx: Tx, id: Int) {
  tx.must_change("delete from {member.connections()} where id = {id}")
}
