// The routes by which the streamer approves a scene, or withdraws an approval.
import error
import json { Json }
import server/db { Tx }
import server/http
import server/verbs { Verbs }
import ./access { Streamer }
import ./approval { Refusal }
import ./loading { load_routing }

pub fn add_routes(edit router: http.Router<Text>) {
  // Following a full list of needs through the largest rig comes close to the usual CPU limit.
  router.with(http.Options { cpu: 1s }, slower => {
    slower.change("PUT /rigs/:rig/scenes/:id/approval", approve)
  })

  router.change("DELETE /rigs/:rig/scenes/:id/approval", withdraw)
}

// The fingerprint in the report that the streamer looked at.
data Seen is Json { fingerprint: Text }

fn approve(streamer: Streamer, edit tx: Tx, id: Int, seen: Seen) {
  claim before Streamer.save_approval(_, _, scene_id, granted) {
    scene_id == id and granted.fingerprint == seen.fingerprint
  }

  claim if succeeds { Streamer.save_approval returned _ }

  scene = load_routing(streamer.member, edit tx, id)
  granted = approval.approve(scene, seen.fingerprint) catch refusal { fail refused(refusal) }
  streamer.save_approval(edit tx, id, granted)
}

fn refused(refusal: Refusal) -> error.Error {
  match refusal {
    :leak => error.conflict("A private source reaches the broadcast.", code: "leak")
    :echo => error.conflict("A guest's voice returns to that guest.", code: "echo")
    :unwanted => error.conflict("A listener hears a source that they must not.", code: "unwanted")
    :missing => error.conflict("A listener doesn't hear a source that they must.", code: "missing")
    :changed => error.conflict("The scene has changed since that report.", code: "changed")
  }
}

fn withdraw(streamer: Streamer, edit tx: Tx, id: Int) { streamer.withdraw_approval(edit tx, id) }
