// A rig is one streamer's whole setup, across all of their computers and mixers.
import error
import json { Json }
import sql { Row }
import server/db { Page, Tx }
import server/http { Created, SignedIn }
import server/owned
import server/row
import server/row_ids { Id }
import server/verbs { Verbs }
import ./access { CrewMember, Member, Rigs, Streamer }
import ./accounts { Handle }
import ./names { Name }

pub fn add_routes(edit router: http.Router<Text>) {
  router.read("GET /rigs", list)
  router.change("POST /rigs", add)
  router.query("GET /rigs/:rig", show)
  router.change("PATCH /rigs/:rig", rename)
  router.change("DELETE /rigs/:rig", remove)
  router.query("GET /rigs/:rig/crew", list_crew)
  router.change("PUT /rigs/:rig/helpers/:handle", add_helper)
  router.change("DELETE /rigs/:rig/helpers/:handle", remove_helper)
}

data Rig is Json, Row { id: Id<Rigs>, name: Text }
data Details is Json { name: Name }

fn list(user: SignedIn<Text>, paging: owned.Wanted<100>) -> Page<Rig> {
  db.page<Rig>(access.rigs_of(user), "name, id", paging.page())
}

fn add(user: SignedIn<Text>, edit tx: Tx, new: Details) -> Created<Rig> {
  rig = access.new_rig(edit tx, user)
  Created(
    row.required(tx.execute_one<Rig>("insert into {rig} (name) values ({new.name}) returning *"))
  )
}

fn show(member: Member, edit tx: Tx) -> Rig {
  error.found(tx.one<Rig>("select * from {member.own_rig()}"))
}

fn rename(streamer: Streamer, edit tx: Tx, details: Details) -> Rig {
  error.found(
    tx.execute_one<Rig>("update {streamer.own_rig()} set name = {details.name} returning *")
  )
}

fn remove(streamer: Streamer, edit tx: Tx) { streamer.delete_rig(edit tx) }

fn list_crew(member: Member, edit tx: Tx) -> List<CrewMember> { member.crew(edit tx) }

fn add_helper(streamer: Streamer, edit tx: Tx, handle: Handle) {
  streamer.add_helper(edit tx, handle)
}

fn remove_helper(member: Member, edit tx: Tx, handle: Handle) {
  member.remove_helper(edit tx, handle)
}
