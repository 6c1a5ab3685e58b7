// The routes that check a scene. Each reads the rig as it was at one moment, and gives its database
// connection back before it follows the sound.
import server/db { Tx }
import server/http
import server/verbs { Verbs }
import ./access { Member }
import ./connections
import ./report { Report }
import ./routing { Connection, Point, Routing }
import ./scenes { Scene }

pub fn add_routes(edit router: http.Router<Text>) {
  router.read("GET /rigs/:rig/scenes/:id/report", report_on_scene)
}

// What all of a rig's scenes have in common.
data Wiring { points: List<Point>, connections: List<Connection> }

fn load_wiring(member: Member, edit tx: Tx) -> Wiring {
  Wiring {
    points: tx.all<Point>("select * from {member.points()} order by id"),
    connections: connections.list(member, edit tx),
  }
}

fn Wiring.in_scene(self, scene: Scene) -> Routing {
  Routing {
    points: @points,
    connections: @connections,
    muted: Set.of(scene.muted),
    picture_delay_ms: scene.picture_delay_ms,
  }
}

fn load_routing(member: Member, edit tx: Tx, id: Int) -> Routing {
  scene = scenes.find(member, edit tx, id)
  load_wiring(member, edit tx).in_scene(scene)
}

fn report_on_scene(member: Member, request: http.Request, id: Int) -> Report {
  scene = db.snapshot(tx => load_routing(member, edit tx, id))
  request.compute(() => Report.of(scene))
}
