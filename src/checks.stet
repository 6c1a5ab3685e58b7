// The routes that check a scene, fix it and approve it. A read takes the rig as it was at one
// moment, and gives its database connection back before it follows the sound.
import error
import json { Json }
import sql { Row }
import server/db { Page, Tx }
import server/http
import server/owned
import server/verbs { Verbs }
import ./access { Member, Streamer }
import ./approval { Refusal, fingerprint_of }
import ./connections
import ./fixes { Fix }
import ./report { Paths, Report, Status }
import ./routing { Connection, Point, Routing }
import ./scenes { Scene }

pub fn add_routes(edit router: http.Router<Text>) {
  // The largest rigs can pass the usual CPU limit, and then carry on behind other requests.
  router.with(http.Options { slow: :cut }, reads => {
    reads.read("GET /rigs/:rig/report", report_on_rig)
    reads.read("GET /rigs/:rig/scenes/:id/paths", list_paths)
  })

  // These have large replies. With `slow`, work that ended just short of the CPU limit would get
  // 500 as its reply was written. So they may compute for as long as any request may take.
  router.with(http.Options { cpu: 30s }, long => {
    long.read("GET /rigs/:rig/scenes/:id/report", report_on_scene)
    long.read("GET /rigs/:rig/scenes/:id/fix", show_fix)
    long.change_after("POST /rigs/:rig/scenes/:id/fix", plan_fix, apply_fix)
  })

  // Following a full list of needs through the largest rig comes close to the usual CPU limit.
  router.with(http.Options { cpu: 1s }, slower => {
    slower.change("PUT /rigs/:rig/scenes/:id/approval", approve)
  })

  router.change("DELETE /rigs/:rig/scenes/:id/approval", withdraw)
}

// What all of a rig's scenes have in common.
data Wiring { points: List<Point>, connections: List<Connection> }

fn load_wiring(member: Member, edit tx: Tx) -> Wiring {
  Wiring {
    points: tx.all<Point>("select * from {member.points()} order by id"),
    connections: tx.all<Connection>("select * from {member.connections()} order by id"),
  }
}

// Whether a routing has this scene's own mutes, needs and picture.
spec fn is_view_of(scene: Scene, routing: Routing) -> Bool {
  routing.picture_delay_ms == scene.picture_delay_ms
    and routing.needs == scene.needs.value
    and every id: Int { routing.muted.has(id) == scene.muted.has(id) }
}

fn Wiring.in_scene(self, scene: Scene) -> Routing {
  claim result.points == @points
    and result.connections == @connections
    and is_view_of(scene, result)

  Routing {
    points: @points,
    connections: @connections,
    muted: Set.of(scene.muted),
    picture_delay_ms: scene.picture_delay_ms,
    needs: scene.needs.value,
  }
}

fn load_routing(member: Member, edit tx: Tx, id: Int) -> Routing {
  claim if succeeds {
    (any scenes.find(_, _, asked) returned scene { asked == id and is_view_of(scene, result) })
      and any load_wiring(_, _) returned wiring {
        result.points == wiring.points and result.connections == wiring.connections
      }
  }

  scene = scenes.find(member, edit tx, id)
  load_wiring(member, edit tx).in_scene(scene)
}

// ## Reports

data Summary is Json {
  id: Int,
  name: Text,
  status: Status,
  leaks: Int,
  echoes: Int,
  unwanted: Int,
  missing: Int,
  loops: Int,
  doubled: Int,
}

data SavedApproval is Row { scene_id: Int, fingerprint: Text }

// `saved` has the approvals of all of the rig's scenes, and only this scene's own may count.
fn summarize(wiring: Wiring, scene: Scene, saved: [SavedApproval]) -> Summary {
  spec routing = wiring.in_scene(scene)
  claim result.id == scene.id.value
  claim (result.status is :blocked) == not routing.is_clear()
  claim (result.status is :ready)
    == (routing.is_clear() and every each in saved { each.scene_id != result.id })
  claim if result.status is :approved {
    any each in saved {
      each.scene_id == result.id and each.fingerprint == fingerprint_of(routing)
    }
  }

  claim if result.status is :lapsed {
    any each in saved {
      each.scene_id == result.id and each.fingerprint != fingerprint_of(routing)
    }
  }

  approved = saved.first_where(each => each.scene_id == scene.id.value)?.fingerprint
  found = Report.of(wiring.in_scene(scene), approved)
  Summary {
    id: scene.id.value,
    name: scene.name,
    status: found.status,
    leaks: found.leaks.size,
    echoes: found.echoes.size,
    unwanted: found.unwanted.size,
    missing: found.missing.size,
    loops: found.loops.size,
    doubled: found.doubled.size,
  }
}

fn report_on_rig(member: Member, request: http.Request, paging: owned.Wanted<20>) -> Page<Summary> {
  (wiring, page, saved) = db.snapshot(
    tx => (
      load_wiring(member, edit tx),
      tx.page<Scene>(scenes.with_mutes_and_needs(member), "id", paging.page()),
      tx.all<SavedApproval>("select * from {member.approvals()}"),
    )
  )
  items = request.compute(() => page.items.map(scene => summarize(wiring, scene, saved)))
  Page { items, next: page.next }
}

fn report_on_scene(member: Member, request: http.Request, id: Int) -> Report {
  (scene, approved) = db.snapshot(
    tx => (
      load_routing(member, edit tx, id),
      tx.one<Text>("select fingerprint from {member.approvals()} where scene_id = {id}"),
    )
  )
  request.compute(() => Report.of(scene, approved))
}

data Ends is http.Query { from: Int, to: Int }

fn list_paths(member: Member, request: http.Request, id: Int, ends: Ends) -> Paths {
  scene = db.snapshot(tx => load_routing(member, edit tx, id))
  for (field, end) in [("from", ends.from), ("to", ends.to)] {
    point = scene.points.find_where(each => each.id == end)
    _ = error.check_field(field, point, "isn't one of this rig's points")
  }

  request.compute(() => Paths.between(scene, ends.from, ends.to))
}

// ## Fixes

// The fix that the caller looked at. Its fingerprint alone won't do, since that leaves out which
// connections can be muted.
data SeenFix is Json { fingerprint: Text, mute: List<Int> }

fn show_fix(member: Member, request: http.Request, id: Int) -> Fix {
  (scene, cannot_mute) =
    db.snapshot(tx => (load_routing(member, edit tx, id), connections.cannot_mute(member, edit tx)))
  fix_for(request, scene, cannot_mute)
}

type Planned { scene_id: Int, cannot_mute: List<Int>, fix: Fix }
  claim every id in @fix.mute { not @cannot_mute.has(id) }

// The search runs before the change, so that it holds neither the rig's lock nor a connection.
fn plan_fix(
  member: Member,
  _: http.CallKey,
  request: http.Request,
  id: Int,
  seen: SeenFix,
) -> Planned {
  claim if succeeds {
    result.scene_id == id
      and result.fix.fingerprint == seen.fingerprint
      and result.fix.mute == seen.mute
  }

  (scene, cannot_mute) =
    db.snapshot(tx => (load_routing(member, edit tx, id), connections.cannot_mute(member, edit tx)))
  if fingerprint_of(scene) != seen.fingerprint { fail refused(:changed) }
  fix = fix_for(request, scene, cannot_mute)
  if fix.mute != seen.mute {
    fail error.conflict("Those aren't the mutes of the scene's fix.", code: "changed")
  }

  Planned { scene_id: id, cannot_mute, fix }
}

// The scene may have changed during the search. If it has the same fingerprint, and the same
// connections can be muted, it has the same fix.
fn apply_fix(member: Member, edit tx: Tx, planned: Planned) -> Fix {
  claim before scenes.add_mutes(_, _, scene_id, mutes) {
    scene_id == planned.scene_id
      and mutes == planned.fix.mute
      and any load_routing(_, _, id) returned scene {
        id == scene_id and fingerprint_of(scene) == planned.fix.fingerprint
      }
  }

  claim before scenes.add_mutes(_, _, _, mutes) {
    any connections.cannot_mute(_, _) returned cannot_mute {
      every id in mutes { not cannot_mute.has(id) }
    }
  }

  claim if succeeds { (scenes.add_mutes returned true) and result == planned.fix }

  scene = load_routing(member, edit tx, planned.scene_id)
  if fingerprint_of(scene) != planned.fix.fingerprint { fail refused(:changed) }
  if connections.cannot_mute(member, edit tx) != planned.cannot_mute { fail refused(:changed) }
  if not scenes.add_mutes(member, edit tx, planned.scene_id, planned.fix.mute) {
    panic("a fix only mutes its rig's connections")
  }

  planned.fix
}

fn fix_for(request: http.Request, scene: Routing, cannot_mute: [Int]) -> Fix {
  request.compute(() => Fix.of(scene, cannot_mute) catch refusal { fail unfixed(refusal) })
}

fn unfixed(refusal: fixes.Refusal) -> error.Error {
  match refusal {
    :no_fix => error.conflict("No set of mutes would do, so rewire the rig.", code: "no_fix")
    :too_tangled => error.conflict(
      "Over {fixes.most_suspects} connections carry the scene's faults.",
      code: "too_tangled",
    )
  }
}

// ## Approvals

// The fingerprint in the report that the streamer looked at.
data Seen is Json { fingerprint: Text }

fn approve(streamer: Streamer, edit tx: Tx, id: Int, seen: Seen) {
  claim before Streamer.save_approval(_, _, scene_id, granted) {
    scene_id == id and granted.fingerprint == seen.fingerprint
  }

  claim if succeeds { Streamer.save_approval returned _ }

  scene = load_routing(streamer.member, edit tx, id)
  granted = approval.approve(scene, seen.fingerprint) catch refusal { fail refused(refusal) }
  streamer.save_approval(edit tx, id, granted)
}

fn refused(refusal: Refusal) -> error.Error {
  match refusal {
    :leak => error.conflict("A private source reaches the broadcast.", code: "leak")
    :echo => error.conflict("A guest's voice returns to that guest.", code: "echo")
    :unwanted => error.conflict("A listener hears a source that they must not.", code: "unwanted")
    :missing => error.conflict("A listener doesn't hear a source that they must.", code: "missing")
    :changed => error.conflict("The scene has changed since that report.", code: "changed")
  }
}

fn withdraw(streamer: Streamer, edit tx: Tx, id: Int) { streamer.withdraw_approval(edit tx, id) }
