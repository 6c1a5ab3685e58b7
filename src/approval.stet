// Decides whether a scene may be approved. An approval is saved as the fingerprint of the routing
// that was approved, so any change to that routing ends it, and no route has to remember to.
import codec
import json
import sha256
import ./faults
import ./routing { Routing }
import ./tracing { Tracer }

// Leaves out the muted connections, since they carry nothing. A release that encoded this in
// another way would end every approval.
pub fn fingerprint_of(scene: Routing) -> Text {
  live = scene.connections.filter(connection => not scene.muted.has(connection.id))
  codec.hex(sha256.sha256(json.encode((scene.points[..], live, scene.picture_delay_ms))))
}

// Saving an approval takes one of these, which only `approve` can make.
pub type Approval { scene: Routing, pub readonly fingerprint: Text }
  claim @scene.is_safe() and @fingerprint == fingerprint_of(@scene)

pub type Refusal = leak | echo | changed

// `seen` is the fingerprint in the report that the streamer looked at.
pub fn approve(scene: Routing, seen: Str) -> Approval {
  claim succeeds == (scene.is_safe() and seen == fingerprint_of(scene))
  claim if succeeds { result.fingerprint == seen }

  tracer = Tracer(scene)
  (leaks, echoes) = (faults.leaks(tracer), faults.echoes(tracer))
  prove scene.is_safe() == (leaks.is_empty() and echoes.is_empty())
  if not leaks.is_empty() { fail Refusal.leak }
  if not echoes.is_empty() { fail Refusal.echo }
  fingerprint = fingerprint_of(scene)
  if seen != fingerprint { fail Refusal.changed }
  Approval { scene, fingerprint }
}
