// A connection carries sound from one point to another. Any two points may be joined, even if that
// makes a loop, since the record has to show the rig as it really is.
import error
import json { Json }
import server/db { Tx }
import server/http { Created }
import server/row
import server/verbs { Verbs }
import ./access { Member }
import ./routing { Connection, Delay }

pub fn add_routes(edit router: http.Router<Text>) {
  router.query("GET /rigs/:rig/connections", list)
  router.change("POST /rigs/:rig/connections", add)
  router.change("PATCH /rigs/:rig/connections/:id", set_delay)
  router.change("DELETE /rigs/:rig/connections/:id", remove)
}

pub fn list(member: Member, edit tx: Tx) -> List<Connection> {
  tx.all<Connection>("select * from {member.connections()} order by id")
}

data NewConnection is Json { from: Int, to: Int, delay_ms: Delay }

fn add(member: Member, edit tx: Tx, new: NewConnection) -> Created<Connection> {
  for (field, id) in [("from", new.from), ("to", new.to)] {
    point = tx.one<Int>("select id from {member.points()} where id = {id}")
    _ = error.check_field(field, point, "isn't one of this rig's points")
  }

  Created(row.required(tx.execute_one<Connection>("""
    insert into {member.connections()} (from_id, to_id, delay_ms)
    values ({new.from}, {new.to}, {new.delay_ms}) returning *
    """)))
}

data NewDelay is Json { delay_ms: Delay }

fn set_delay(member: Member, edit tx: Tx, id: Int, new: NewDelay) -> Connection {
  error.found(
    tx.execute_one<Connection>(
      "update {member.connections()} set delay_ms = {new.delay_ms} where id = {id} returning *"
    )
  )
}

fn remove(member: Member, edit tx: Tx, id: Int) {
  tx.must_change("delete from {member.connections()} where id = {id}")
}
