// The routes that show a scene's fix, and make its mutes.
import error
import json { Json }
import server/db { Tx }
import server/http
import server/verbs { Verbs }
import ./access { Member }
import ./approval { fingerprint_of }
import ./connections
import ./fixes { Fix }
import ./loading { load_routing }
import ./routing { Routing }
import ./scenes

pub fn add_routes(edit router: http.Router<Text>) {
  // A fix can have a large reply, so it has the CPU limit of a scene's report, for the same reason.
  router.with(http.Options { cpu: 30s }, long => {
    long.read("GET /rigs/:rig/scenes/:id/fix", show_fix)
    long.change_after("POST /rigs/:rig/scenes/:id/fix", plan_fix, apply_fix)
  })
}

// All that a fix depends on. A routing, and so its fingerprint, leaves out `can_mute`.
data SceneToFix { routing: Routing, cannot_mute: List<Int> }

fn load_scene_to_fix(member: Member, edit tx: Tx, id: Int) -> SceneToFix {
  SceneToFix {
    routing: load_routing(member, edit tx, id),
    cannot_mute: connections.cannot_mute(member, edit tx),
  }
}

fn SceneToFix.find_fix(self, request: http.Request) -> Fix {
  request.compute(() => Fix.of(@routing, @cannot_mute) catch refusal { fail unfixed(refusal) })
}

fn show_fix(member: Member, request: http.Request, id: Int) -> Fix {
  scene = db.snapshot(tx => load_scene_to_fix(member, edit tx, id))
  scene.find_fix(request)
}

// The fix that the caller looked at. Its fingerprint won't do by itself, since that leaves out
// which connections can be muted.
data SeenFix is Json { fingerprint: Text, mute: List<Int> }

type Planned { scene_id: Int, scene: SceneToFix, fix: Fix }
  claim every id in @fix.mute { not @scene.cannot_mute.has(id) }

// The search runs before the change, so that it holds neither the rig's lock nor a connection.
fn plan_fix(
  member: Member,
  _: http.CallKey,
  request: http.Request,
  id: Int,
  seen: SeenFix,
) -> Planned {
  claim if succeeds {
    result.scene_id == id
      and result.fix.fingerprint == seen.fingerprint
      and result.fix.mute == seen.mute
  }

  scene = db.snapshot(tx => load_scene_to_fix(member, edit tx, id))
  if fingerprint_of(scene.routing) != seen.fingerprint { fail changed(:scene) }
  fix = scene.find_fix(request)
  if fix.mute != seen.mute { fail changed(:mutes) }
  Planned { scene_id: id, scene, fix }
}

// The scene may have changed during the search. If it has the same fingerprint, and the same
// connections can be muted, it has the same fix.
fn apply_fix(member: Member, edit tx: Tx, planned: Planned) -> Fix {
  claim before scenes.add_mutes(_, _, scene_id, mutes) {
    scene_id == planned.scene_id
      and mutes == planned.fix.mute
      and any load_routing(_, _, id) returned scene {
        id == scene_id and fingerprint_of(scene) == planned.fix.fingerprint
      }
  }

  claim before scenes.add_mutes(_, _, _, mutes) {
    any connections.cannot_mute(_, _) returned cannot_mute {
      every id in mutes { not cannot_mute.has(id) }
    }
  }

  claim if succeeds { (scenes.add_mutes returned _) and result == planned.fix }

  now = load_scene_to_fix(member, edit tx, planned.scene_id)
  if fingerprint_of(now.routing) != planned.fix.fingerprint
      or now.cannot_mute != planned.scene.cannot_mute {
    fail changed(:scene)
  }

  scenes.add_mutes(member, edit tx, planned.scene_id, planned.fix.mute)
  planned.fix
}

// ## Refusals

// What differs from the fix that was posted. A change to `can_mute` during the search counts as one
// to the scene.
type Difference = scene | mutes

fn changed(difference: Difference) -> error.Error {
  match difference {
    :scene => error.conflict("The scene has changed since that report.", code: "changed")
    :mutes => error.conflict("Those aren't the mutes of the scene's fix.", code: "changed")
  }
}

fn unfixed(refusal: fixes.Refusal) -> error.Error {
  match refusal {
    :no_fix => error.conflict("No set of mutes would do, so rewire the rig.", code: "no_fix")
    :too_tangled => error.conflict(
      "Over {fixes.most_suspects} connections carry the scene's faults.",
      code: "too_tangled",
    )
  }
}
