// A need says that, in one scene, a listener must hear a source, or must not. Like a mute, each is
// changed by itself.
import error
import json { Json }
import server/db { Tx }
import server/http
import server/verbs { Verbs }
import ./access { Member }
import ./routing { Point }
import ./scenes

pub fn add_routes(edit router: http.Router<Text>) {
  router.change("PUT /rigs/:rig/scenes/:id/needs/:from/:to", set)
  router.change("DELETE /rigs/:rig/scenes/:id/needs/:from/:to", remove)
}

data NewNeed is Json { heard: Bool }

fn set(member: Member, edit tx: Tx, id: Int, from: Int, to: Int, new: NewNeed) {
  _ = scenes.find(member, edit tx, id)
  source = error.found(tx.find<Point>(member.points(), from))
  listener = error.found(tx.find<Point>(member.points(), to))
  error.check(source.kind.is_source, "Only a source can be heard.")
  error.check(listener.kind.is_listener, "Only a listener can hear.")
  error.check(from != to, "A guest can't be paired with themselves.")
  tx.execute("""
    insert into {member.needs()} (scene_id, from_id, to_id, heard)
    values ({id}, {from}, {to}, {new.heard})
    on conflict (rig_id, scene_id, from_id, to_id) do update set heard = excluded.heard
    """)
}

fn remove(member: Member, edit tx: Tx, id: Int, from: Int, to: Int) {
  tx.must_change(
    "delete from {member.needs()} where scene_id = {id} and from_id = {from} and to_id = {to}"
  )
}
