// Decides whether a scene may be approved. An approval is saved as the fingerprint of the routing
// that was approved, so any change to that routing ends it, and no route has to remember to.
import codec
import json
import sha256
import ./faults
import ./routing { Connection, Delay, Need, Point, Routing }
import ./tracing { Tracer }

// A release that encoded this in another way would end every approval, so approval.tests pins it.
pub fn fingerprint_of(scene: Routing) -> Text { codec.hex(sha256.sha256(encoded(scene))) }

// A scene with no needs is encoded as it was before there were any.
fn encoded(scene: Routing) -> Text {
  if scene.needs.is_empty() { return json.encode(covered_in(scene)) }
  json.encode((covered_in(scene), copy scene.needs))
}

// What an approval is for, besides the needs. It leaves out muted connections, which carry nothing.
type Covered = (List<Point>, List<Connection>, Delay)

fn covered_in(scene: Routing) -> Covered {
  live = scene.connections.filter(connection => not scene.muted.has(connection.id))
  (scene.points, live, scene.picture_delay_ms)
}

// Whether two routings differ in nothing but their muted connections.
pub spec fn are_alike(a: Routing, b: Routing) -> Bool {
  // A new field of Routing won't compile until it's listed here. Decide then if it ends approvals.
  Routing { points: _, connections: _, muted: _, picture_delay_ms: _, needs: _ } = a
  a.points == b.points
    and a.needs == b.needs
    and a.picture_delay_ms == b.picture_delay_ms
    and a.connections.filter(each => a.carries(each))
      == b.connections.filter(each => b.carries(each))
}

// Any other change ends an approval, unless it makes a collision of SHA-256.
pub proof fn fingerprint_follows_routing(a: Routing, b: Routing) {
  claim if are_alike(a, b) { fingerprint_of(a) == fingerprint_of(b) }
  claim if encoded(a) == encoded(b) {
    (if a.needs.is_empty() {
      json.try_decode<Covered>(encoded(a)) == covered_in(a)
    } else {
      json.try_decode<(Covered, List<Need>)>(encoded(a)) == (covered_in(a), a.needs)
    }) and are_alike(a, b)
  }

  claim (fingerprint_of(a) == fingerprint_of(b))
    == (sha256.sha256(encoded(a)) == sha256.sha256(encoded(b)))
}

// Saving an approval takes one of these, which only `approve` can make.
pub type Approval { scene: Routing, pub readonly fingerprint: Text }
  claim @scene.is_clear() and @fingerprint == fingerprint_of(@scene)

pub type Refusal = leak | echo | unwanted | missing | changed

// `seen` is the fingerprint in the report that the streamer looked at.
pub fn approve(scene: Routing, seen: Str) -> Approval {
  claim succeeds == (scene.is_clear() and seen == fingerprint_of(scene))
  claim if succeeds { result.fingerprint == seen }
  claim (fails :leak)
    == (any point in scene.points { point.is_private and scene.is_on_air(point.id) })
  claim (fails :unwanted) == (scene.is_safe() and scene.has_unwanted())
  claim (fails :missing) == (scene.is_safe() and not scene.has_unwanted() and scene.has_missing())
  claim (fails :changed) == (scene.is_clear() and seen != fingerprint_of(scene))

  tracer = Tracer(scene)
  (leaks, echoes) = (faults.leaks(tracer), faults.echoes(tracer))
  prove scene.is_safe() == (leaks.is_empty() and echoes.is_empty())
  if not leaks.is_empty() { fail Refusal.leak }
  if not echoes.is_empty() { fail Refusal.echo }
  if not faults.unwanted(tracer).is_empty() { fail Refusal.unwanted }
  if not faults.missing(tracer).is_empty() { fail Refusal.missing }
  fingerprint = fingerprint_of(scene)
  if seen != fingerprint { fail Refusal.changed }
  Approval { scene, fingerprint }
}
