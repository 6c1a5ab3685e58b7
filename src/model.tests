// A plain model of one rig as it's saved, and of what its reports have to say. It follows sound
// with the slow model in samples.tests, and remembers what was approved in place of a fingerprint.
import ./routing { Kind }
import ./samples { Link, Place, Sample, ShortDelay }

pub const kinds: [Kind; 6] = [:microphone, :playback, :guest, :mixer, :headphones, :broadcast]
pub const mic = 0
pub const guest = 2
pub const stream = 5

pub data SavedConnection { id: Int, from: Place, to: Place, delay_ms: ShortDelay }

// What the streamer looks at in one scene.
pub data View {
  private: Set<Int>,
  mic_picture_ms: Int?,
  spare_point: Int?,
  live: List<SavedConnection>,
  needs: Map<(Int, Int), Bool>,
  picture_delay_ms: Int,
}

pub data SavedScene {
  id: Int,
  muted: Set<Int> = Set(),
  needs: Map<(Int, Int), Bool> = Map(),  // Whether it must be heard, by the places of its ends.
  picture_delay_ms: Int = 120,
  approved: View? = none,
}

pub data Model {
  points: List<Int>,  // The id at each place.
  private: Set<Int> = Set(),
  mic_picture_ms: Int? = none,
  spare_point: Int? = none,  // The id of one more point, which is never connected.
  connections: List<SavedConnection> = [],
  cannot_mute: Set<Int> = Set(),  // The ids of connections.
  scenes: List<SavedScene> = [],
}

// Returns the ids of the scenes that lose a mute, in rising order.
pub fn Model.set_can_mute(edit self, id: Int, can_mute: Bool) -> List<Int> {
  if can_mute {
    @cannot_mute.retain(each => each != id)
    return []
  }

  @cannot_mute.add(id)
  unmuted_in = @scenes.filter(scene => scene.muted.has(id)).map(scene => scene.id).sorted()
  for edit scene in @scenes { scene.muted.retain(each => each != id) }
  unmuted_in
}

pub fn Model.view(self, scene: SavedScene) -> View {
  View {
    private: @private,
    mic_picture_ms: @mic_picture_ms,
    spare_point: @spare_point,
    live: @connections.filter(connection => not scene.muted.has(connection.id)),
    needs: scene.needs,
    picture_delay_ms: scene.picture_delay_ms,
  }
}

// What a report says, without the steps of its paths. Each number that isn't a delay is a point's
// id.
pub data Findings {
  status: Text = "",
  leaks: List<(Int, Int)> = [],  // The source, and the delay.
  echoes: List<(Int, Int)> = [],
  unwanted: List<(Int, Int, Int)> = [],  // From, to, and the delay.
  missing: List<(Int, Int)> = [],
  on_loops: List<Int> = [],
  arrivals: List<(Int, Int, Int, Int?)> = [],  // From, to, and the first two delays.
  voices: List<(Int, Int, Int)> = [],  // The voice, and the delays of its sound and its picture.
  bleed_only: List<Int> = [],
}

pub fn Model.findings(self, scene: SavedScene) -> Findings {
  view = @view(scene)
  links = view.live.map(connection => Link {
    from: connection.from,
    to: connection.to,
    delay_ms: connection.delay_ms,
    is_muted: false,
  })

  sample = Sample { kinds, private: [], links }
  without_bleed = Sample { kinds, private: [], links: links.filter(link => link.to != mic) }
  var found = Findings {}
  for from, id in @points {
    heard = sample.times_heard(from, 2)
    if heard[from].first() is some(delay_ms) {
      if from == guest { found.echoes.push((id, delay_ms)) } else { found.on_loops.push(id) }
    }

    if from > guest { continue }
    for to in [guest, 4, stream] {
      match (scene.needs.get((from, to)), heard[to].first()) {
        (some(false), some(delay_ms)) => found.unwanted.push((id, @points[to], delay_ms))
        (some(true), none) => found.missing.push((id, @points[to]))
        else => {}
      }

      found.arrivals.push((id, @points[to], heard[to].first() else continue, heard[to].get(1)))
    }

    on_air_ms = heard[stream].first() else continue
    if @private.has(from) { found.leaks.push((id, on_air_ms)) }
    if from != mic and from != guest { continue }
    own_picture_ms = if from == mic { @mic_picture_ms } else { none }
    if without_bleed.times_heard(from, 1)[stream].first() is some(sound_ms) {
      found.voices.push((id, sound_ms, own_picture_ms else scene.picture_delay_ms))
    } else {
      found.bleed_only.push(id)
    }
  }

  faults = found.leaks.size + found.echoes.size + found.unwanted.size + found.missing.size
  found.status = if faults > 0 {
    "blocked"
  } else if scene.approved is some(approved) {
    if approved == view { "approved" } else { "lapsed" }
  } else {
    "ready"
  }

  found
}
