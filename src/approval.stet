// Decides whether a scene may be approved. An approval is saved as the fingerprint of the routing
// that was approved, so any change to that routing ends it, and no route has to remember to.
import codec
import json
import sha256
import ./faults
import ./routing { Connection, Delay, Point, Routing }
import ./tracing { Tracer }

// A release that encoded this in another way would end every approval, so approval.tests pins it.
pub fn fingerprint_of(scene: Routing) -> Text {
  codec.hex(sha256.sha256(json.encode(covered_in(scene))))
}

// All that an approval is for. It leaves out the muted connections, since they carry nothing.
type Covered = (List<Point>, List<Connection>, Delay)

fn covered_in(scene: Routing) -> Covered {
  live = scene.connections.filter(connection => not scene.muted.has(connection.id))
  (scene.points, live, scene.picture_delay_ms)
}

// Whether two routings differ in nothing but their muted connections.
pub spec fn are_alike(a: Routing, b: Routing) -> Bool {
  // A new field of Routing won't compile until it's listed here. Decide then if it ends approvals.
  Routing { points: _, connections: _, muted: _, picture_delay_ms: _ } = a
  a.points == b.points
    and a.picture_delay_ms == b.picture_delay_ms
    and a.connections.filter(each => a.carries(each))
      == b.connections.filter(each => b.carries(each))
}

// Any other change ends an approval, unless it makes a collision of SHA-256.
pub proof fn fingerprint_follows_routing(a: Routing, b: Routing) {
  claim if are_alike(a, b) { fingerprint_of(a) == fingerprint_of(b) }
  claim if json.encode(covered_in(a)) == json.encode(covered_in(b)) {
    json.try_decode<Covered>(json.encode(covered_in(a))) == covered_in(a) and are_alike(a, b)
  }

  claim (fingerprint_of(a) == fingerprint_of(b))
    == (sha256.sha256(json.encode(covered_in(a))) == sha256.sha256(json.encode(covered_in(b))))
}

// Saving an approval takes one of these, which only `approve` can make.
pub type Approval { scene: Routing, pub readonly fingerprint: Text }
  claim @scene.is_safe() and @fingerprint == fingerprint_of(@scene)

pub type Refusal = leak | echo | changed

// `seen` is the fingerprint in the report that the streamer looked at.
pub fn approve(scene: Routing, seen: Str) -> Approval {
  claim succeeds == (scene.is_safe() and seen == fingerprint_of(scene))
  claim if succeeds { result.fingerprint == seen }
  claim (fails :leak)
    == (any point in scene.points { point.is_private and scene.is_on_air(point.id) })
  claim (fails :changed) == (scene.is_safe() and seen != fingerprint_of(scene))

  tracer = Tracer(scene)
  (leaks, echoes) = (faults.leaks(tracer), faults.echoes(tracer))
  prove scene.is_safe() == (leaks.is_empty() and echoes.is_empty())
  if not leaks.is_empty() { fail Refusal.leak }
  if not echoes.is_empty() { fail Refusal.echo }
  fingerprint = fingerprint_of(scene)
  if seen != fingerprint { fail Refusal.changed }
  Approval { scene, fingerprint }
}
