// The routes that report on a scene, on its paths, and on all of a rig's scenes.
import error
import json { Json }
import sql { Row }
import server/db { Page }
import server/http
import server/owned
import server/verbs { Verbs }
import ./access { Member }
import ./approval { fingerprint_of }
import ./loading { Wiring, load_routing, load_wiring }
import ./report { Paths, Report, Status }
import ./scenes { Scene }

pub fn add_routes(edit router: http.Router<Text>) {
  // The largest rigs can pass the usual CPU limit, and then carry on behind other requests.
  router.with(http.Options { slow: :cut }, reads => {
    reads.read("GET /rigs/:rig/report", report_on_rig)
    reads.read("GET /rigs/:rig/scenes/:id/paths", list_paths)
  })

  // This has a large reply. With `slow`, work that ended just short of the CPU limit would get 500
  // as its reply was written. So it may compute for as long as any request may take.
  router.with(http.Options { cpu: 30s }, long => {
    long.read("GET /rigs/:rig/scenes/:id/report", report_on_scene)
  })
}

data Summary is Json {
  id: Int,
  name: Text,
  status: Status,
  leaks: Int,
  echoes: Int,
  unwanted: Int,
  missing: Int,
  loops: Int,
  doubled: Int,
}

data SavedApproval is Row { scene_id: Int, fingerprint: Text }

// `saved` has the approvals of all of the rig's scenes, and only this scene's own may count.
fn summarize(wiring: Wiring, scene: Scene, saved: [SavedApproval]) -> Summary {
  spec routing = wiring.in_scene(scene)
  claim result.id == scene.id.value
  claim (result.status is :blocked) == not routing.is_clear()
  claim (result.status is :ready)
    == (routing.is_clear() and every each in saved { each.scene_id != result.id })
  claim if result.status is :approved {
    any each in saved {
      each.scene_id == result.id and each.fingerprint == fingerprint_of(routing)
    }
  }

  claim if result.status is :lapsed {
    any each in saved {
      each.scene_id == result.id and each.fingerprint != fingerprint_of(routing)
    }
  }

  approved = saved.first_where(each => each.scene_id == scene.id.value)?.fingerprint
  found = Report.of(wiring.in_scene(scene), approved)
  Summary {
    id: scene.id.value,
    name: scene.name,
    status: found.status,
    leaks: found.leaks.size,
    echoes: found.echoes.size,
    unwanted: found.unwanted.size,
    missing: found.missing.size,
    loops: found.loops.size,
    doubled: found.doubled.size,
  }
}

fn report_on_rig(member: Member, request: http.Request, paging: owned.Wanted<20>) -> Page<Summary> {
  (wiring, page, saved) = db.snapshot(
    tx => (
      load_wiring(member, edit tx),
      tx.page<Scene>(scenes.with_mutes_and_needs(member), "id", paging.page()),
      tx.all<SavedApproval>("select * from {member.approvals()}"),
    )
  )
  items = request.compute(() => page.items.map(scene => summarize(wiring, scene, saved)))
  Page { items, next: page.next }
}

fn report_on_scene(member: Member, request: http.Request, id: Int) -> Report {
  (scene, approved) = db.snapshot(
    tx => (
      load_routing(member, edit tx, id),
      tx.one<Text>("select fingerprint from {member.approvals()} where scene_id = {id}"),
    )
  )
  request.compute(() => Report.of(scene, approved))
}

data Ends is http.Query { from: Int, to: Int }

fn list_paths(member: Member, request: http.Request, id: Int, ends: Ends) -> Paths {
  scene = db.snapshot(tx => load_routing(member, edit tx, id))
  for (field, end) in [("from", ends.from), ("to", ends.to)] {
    point = scene.points.find_where(each => each.id == end)
    _ = error.check_field(field, point, "isn't one of this rig's points")
  }

  request.compute(() => Paths.between(scene, ends.from, ends.to))
}
