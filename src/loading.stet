// Reads a scene's routing from the database, for the routes that check it. A route that only reads
// does that in one snapshot, and gives its database connection back before it follows the sound.
import server/db { Tx }
import ./access { Member }
import ./routing { Connection, Point, Routing }
import ./scenes { Scene }

// What all of a rig's scenes have in common.
pub data Wiring { points: List<Point>, connections: List<Connection> }

pub fn load_wiring(member: Member, edit tx: Tx) -> Wiring {
  Wiring {
    points: tx.all<Point>("select * from {member.points()} order by id"),
    connections: tx.all<Connection>("select * from {member.connections()} order by id"),
  }
}

// Whether a routing has this scene's own mutes, needs and picture.
pub spec fn is_view_of(scene: Scene, routing: Routing) -> Bool {
  routing.picture_delay_ms == scene.picture_delay_ms
    and routing.needs == scene.needs.value
    and every id: Int { routing.muted.has(id) == scene.muted.has(id) }
}

pub fn Wiring.in_scene(self, scene: Scene) -> Routing {
  claim result.points == @points
    and result.connections == @connections
    and is_view_of(scene, result)

  Routing {
    points: @points,
    connections: @connections,
    muted: Set.of(scene.muted),
    picture_delay_ms: scene.picture_delay_ms,
    needs: scene.needs.value,
  }
}

pub fn load_routing(member: Member, edit tx: Tx, id: Int) -> Routing {
  claim if succeeds {
    (any scenes.find(_, _, asked) returned scene { asked == id and is_view_of(scene, result) })
      and any load_wiring(_, _) returned wiring {
        result.points == wiring.points and result.connections == wiring.connections
      }
  }

  scene = scenes.find(member, edit tx, id)
  load_wiring(member, edit tx).in_scene(scene)
}
