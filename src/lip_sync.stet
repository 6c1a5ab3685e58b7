// Works out the delays that line up each voice with its picture. Nothing can be made earlier, so if
// a voice comes after its picture, the picture has to wait for it, and the other voices wait too.
import json { Json }
import ./arrivals { Arrival, is_all_heard }
import ./routing { Point, Routing, ids_are_distinct }

// When a voice and its picture get to a broadcast now, and the delay to add to that voice.
pub data Voice is Json {
  point: Int,
  sound_ms: Int,
  picture_ms: Int,
  is_doubled: Bool,  // If it is, only its earliest path is lined up.
  delay_voice_ms: Int = 0,
}

pub data Plan is Json { broadcast: Int, delay_picture_ms: Int, voices: List<Voice> }

// Whether each voice meets its picture, by delays that can be added and are no longer than needed.
pub spec fn Plan.lines_up(self) -> Bool {
  @delay_picture_ms >= 0
    and (every voice in @voices {
      voice.delay_voice_ms >= 0
        and voice.sound_ms + voice.delay_voice_ms == voice.picture_ms + @delay_picture_ms
    })
    and (@delay_picture_ms == 0 or any voice in @voices { voice.delay_voice_ms == 0 })
}

// Whether these are just the voices that have a way of their own to the broadcast, each once, and
// timed by the earliest such way.
pub spec fn are_voices_of(scene: Routing, broadcast: Int, voices: [Voice]) -> Bool {
  (every voice in voices { is_timed_right(scene, broadcast, voice) })
    and voices.all_distinct(voice => voice.point)
    and every point in scene.points {
      if point.kind.is_voice and scene.reaches_alone(point.id, broadcast) {
        voices.any(voice => voice.point == point.id)
      }
    }
}

pub spec fn is_timed_right(scene: Routing, broadcast: Int, voice: Voice) -> Bool {
  scene.first_arrives_alone(voice.point, broadcast, voice.sound_ms)
    and voice.is_doubled == scene.is_doubled(voice.point, broadcast)
    and any point in scene.points {
      point.id == voice.point
        and point.kind.is_voice
        and voice.picture_ms == (point.picture_delay_ms else scene.picture_delay_ms)
    }
}

// Whether there's one right plan for each broadcast, and no other.
pub spec fn are_plans_for(scene: Routing, plans: [Plan]) -> Bool {
  (every plan in plans {
    scene.is_broadcast(plan.broadcast)
      and plan.lines_up()
      and are_voices_of(scene, plan.broadcast, plan.voices)
  })
    and plans.all_distinct(plan => plan.broadcast)
    and every point in scene.points {
      if point.kind is :broadcast { plans.any(plan => plan.broadcast == point.id) }
    }
}

// Returns a plan for each broadcast.
pub fn plans(scene: Routing, heard: [Arrival]) -> List<Plan> {
  proved require is_all_heard(scene, heard)
  claim are_plans_for(scene, result)

  proof ids_are_distinct(scene)
  var found = List<Plan>()
  for at, point in scene.points {
    invariant every plan in found {
      any done in scene.points[..at] { done.id == plan.broadcast }
    }

    if point.kind is :broadcast { found.push(plan_for(scene, heard, point)) }
  }

  found
}

fn plan_for(scene: Routing, heard: [Arrival], broadcast: Point) -> Plan {
  proved require is_all_heard(scene, heard)
  proved require scene.points.has(broadcast) and broadcast.kind is :broadcast
  claim result.broadcast == broadcast.id and result.lines_up()
  claim are_voices_of(scene, broadcast.id, result.voices)

  on_air = heard.filter(arrival => arrival.to == broadcast.id)
  proof ids_are_distinct(scene)
  var voices = List<Voice>()
  for at, point in scene.points {
    invariant every voice in voices {
      any done in scene.points[..at] { done.id == voice.point }
    }

    if not point.kind.is_voice { continue }
    arrival = on_air.first_where(each => each.from == point.id) else continue
    voices.push(Voice {
      point: point.id,
      sound_ms: arrival.delay_ms,
      picture_ms: point.picture_delay_ms else scene.picture_delay_ms,
      is_doubled: arrival.is_doubled(),
    })
  }

  latest_ms = voices.map(voice => voice.sound_ms - voice.picture_ms).max() else 0
  delay_picture_ms = max(latest_ms, 0)
  for edit voice in voices {
    voice.delay_voice_ms = voice.picture_ms + delay_picture_ms - voice.sound_ms
  }

  Plan { broadcast: broadcast.id, delay_picture_ms, voices }
}
