// A point is anywhere that sound starts, passes through or is heard.
import error
import json { Json }
import sql { Row }
import server/db { Tx }
import server/http { Created }
import server/row
import server/row_ids { Id }
import server/verbs { Verbs }
import ./access { Member, Points }
import ./names { Name }
import ./routing { Delay, Kind }

pub fn add_routes(edit router: http.Router<Text>) {
  router.query("GET /rigs/:rig/points", list)
  router.change("POST /rigs/:rig/points", add)
  router.change("PATCH /rigs/:rig/points/:id", change)
  router.change("DELETE /rigs/:rig/points/:id", remove)
}

data NamedPoint is Json, Row {
  id: Id<Points>,
  name: Name,
  kind: Kind,
  is_private: Bool,
  picture_delay_ms: Delay?,
}

// What may change after a point is added.
data Details is Json { name: Name, is_private: Bool, picture_delay_ms: Delay? }

fn Details.check_for(self, kind: Kind) {
  error.check(kind.is_source or not @is_private, "Only a source can be private.")
  error.check(kind.is_voice or @picture_delay_ms is none, "Only a voice can have its own picture.")
}

fn list(member: Member, edit tx: Tx) -> List<NamedPoint> {
  tx.all<NamedPoint>("select * from {member.points()} order by id")
}

data NewPoint is Json { name: Name, kind: Kind, is_private: Bool?, picture_delay_ms: Delay? }

fn add(member: Member, edit tx: Tx, new: NewPoint) -> Created<NamedPoint> {
  // A source has to say, so that none is taken to be public by an oversight.
  is_private = if new.kind.is_source {
    error.check_field("is_private", new.is_private, "is needed for a source")
  } else {
    new.is_private else false
  }

  Details { name: new.name, is_private, picture_delay_ms: new.picture_delay_ms }.check_for(new.kind)
  Created(row.required(tx.execute_one<NamedPoint>("""
    insert into {member.points()} (name, kind, is_private, picture_delay_ms)
    values ({new.name}, {new.kind}, {is_private}, {new.picture_delay_ms}) returning *
    """)))
}

data Editable is Row { id: Int, kind: Kind, details: Details }

fn change(member: Member, edit tx: Tx, id: Int, patch: http.Patch<Details>) -> NamedPoint {
  before = error.found(tx.find<Editable>(member.points(), id))
  details = patch.applied_to(before.details)
  details.check_for(before.kind)
  tx.save(member.points(), before, Editable { id, kind: before.kind, details })
  row.required(tx.find<NamedPoint>(member.points(), id))
}

// A point's connections aren't deleted with it, since that could hide a leak that's still there.
fn remove(member: Member, edit tx: Tx, id: Int) {
  connection = tx.one<Int>(
    "select id from {member.connections()} where from_id = {id} or to_id = {id} limit 1"
  )
  if connection is not none {
    fail error.conflict("Delete the point's connections first.", code: "connected")
  }

  tx.must_change("delete from {member.points()} where id = {id}")
}
