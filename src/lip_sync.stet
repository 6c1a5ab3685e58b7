// Works out the delays that line up each voice with its picture. Nothing can be made earlier, so if
// a voice comes after its picture, the picture has to wait for it, and the other voices wait too.
// A microphone's delay also holds whatever bleeds into it, so no voice is timed by its bleed.
import json { Json }
import ./arrivals { Arrival, is_all_heard }
import ./routing { Connection, Point, Routing, ids_are_distinct }
import ./tracing { Tracer }

// When a voice and its picture get to a broadcast now, and the delay to add to that voice.
pub data Voice is Json {
  point: Int,
  sound_ms: Int,
  picture_ms: Int,
  is_doubled: Bool,  // If it is, only one of its paths is lined up.
  delay_voice_ms: Int = 0,
}

pub data Plan is Json {
  broadcast: Int,
  delay_picture_ms: Int,
  voices: List<Voice>,
  bleed_only: List<Int>,  // The voices that only get there through another microphone.
}

// Whether each voice meets its picture, by delays that can be added and are no longer than needed.
pub spec fn Plan.lines_up(self) -> Bool {
  @delay_picture_ms >= 0
    and (every voice in @voices {
      voice.delay_voice_ms >= 0
        and voice.sound_ms + voice.delay_voice_ms == voice.picture_ms + @delay_picture_ms
    })
    and (@delay_picture_ms == 0 or any voice in @voices { voice.delay_voice_ms == 0 })
}

// Whether these are just the voices that have an own path to the broadcast, each once, and timed by
// the earliest such path.
pub spec fn are_voices_of(scene: Routing, broadcast: Int, voices: [Voice]) -> Bool {
  (every voice in voices { is_timed_right(scene, broadcast, voice) })
    and voices.all_distinct(voice => voice.point)
    and every point in scene.points {
      if point.kind.is_voice and scene.has_own_path(point.id, broadcast) {
        voices.any(voice => voice.point == point.id)
      }
    }
}

pub spec fn is_timed_right(scene: Routing, broadcast: Int, voice: Voice) -> Bool {
  scene.first_arrives_by_own_path(voice.point, broadcast, voice.sound_ms)
    and voice.is_doubled == scene.is_doubled(voice.point, broadcast)
    and any point in scene.points {
      point.id == voice.point
        and point.kind.is_voice
        and voice.picture_ms == (point.picture_delay_ms else scene.picture_delay_ms)
    }
}

// Whether these are just the voices that reach the broadcast with no own path, each once.
pub spec fn only_bleed_to(scene: Routing, broadcast: Int, ids: [Int]) -> Bool {
  (every id in ids {
    scene.reaches(id, broadcast)
      and not scene.has_own_path(id, broadcast)
      and any point in scene.points { point.id == id and point.kind.is_voice }
  })
    and ids.all_distinct(id => id)
    and every point in scene.points {
      if point.kind.is_voice and scene.reaches(point.id, broadcast) {
        scene.has_own_path(point.id, broadcast) or ids.has(point.id)
      }
    }
}

// Whether there's one right plan for each broadcast, and no other.
pub spec fn are_plans_for(scene: Routing, plans: [Plan]) -> Bool {
  (every plan in plans {
    scene.is_broadcast(plan.broadcast)
      and plan.lines_up()
      and are_voices_of(scene, plan.broadcast, plan.voices)
      and only_bleed_to(scene, plan.broadcast, plan.bleed_only)
  })
    and plans.all_distinct(plan => plan.broadcast)
    and every point in scene.points {
      if point.kind is :broadcast { plans.any(plan => plan.broadcast == point.id) }
    }
}

// Returns a plan for each broadcast.
pub fn plans(scene: Routing, heard: [Arrival]) -> List<Plan> {
  proved require is_all_heard(scene, heard)
  claim are_plans_for(scene, result)

  proof ids_are_distinct(scene)
  own = own_arrivals(scene, heard)
  var found = List<Plan>()
  for at, point in scene.points {
    invariant every plan in found {
      any done in scene.points[..at] { done.id == plan.broadcast }
    }

    if point.kind is :broadcast { found.push(plan_for(scene, heard, own, point)) }
  }

  found
}

// Whether these say when each voice first gets to each broadcast by an own path, if it does.
spec fn are_own_arrivals(scene: Routing, arrivals: [Arrival]) -> Bool {
  (every arrival in arrivals {
    scene.first_arrives_by_own_path(arrival.from, arrival.to, arrival.delay_ms)
  })
    and every voice in scene.points {
      every broadcast in scene.points {
        if voice.kind.is_voice
            and broadcast.kind is :broadcast
            and scene.has_own_path(voice.id, broadcast.id) {
          arrivals.any(arrival => arrival.from == voice.id and arrival.to == broadcast.id)
        }
      }
    }
}

fn own_arrivals(scene: Routing, heard: [Arrival]) -> List<Arrival> {
  proved require is_all_heard(scene, heard)
  claim are_own_arrivals(scene, result)

  without_bleed = scene.without_bleed()

  // Most scenes have no bleed, and needn't be traced again.
  if without_bleed == scene {
    prove every steps: List<Connection> {
      every from: Int {
        every to: Int {
          scene.leads(steps, from, to) == without_bleed.leads(steps, from, to)
        }
      }
    }

    proof all_heard_are_own(scene, scene, heard)
    return copy heard
  }

  arrivals.find_all(Tracer(without_bleed))
}

proof fn all_heard_are_own(scene: Routing, without_bleed: Routing, heard: [Arrival]) {
  require without_bleed.is_without_bleed(scene), is_all_heard(without_bleed, heard)
  claim are_own_arrivals(scene, heard)
}

fn plan_for(scene: Routing, heard: [Arrival], own: [Arrival], broadcast: Point) -> Plan {
  proved require is_all_heard(scene, heard) and are_own_arrivals(scene, own)
  proved require scene.points.has(broadcast) and broadcast.kind is :broadcast
  claim result.broadcast == broadcast.id and result.lines_up()
  claim are_voices_of(scene, broadcast.id, result.voices)
  claim only_bleed_to(scene, broadcast.id, result.bleed_only)

  var (voices, bleed_only) = voices_on(scene, heard, own, broadcast)
  latest_ms = voices.map(voice => voice.sound_ms - voice.picture_ms).max() else 0
  delay_picture_ms = max(latest_ms, 0)
  for edit voice in voices {
    voice.delay_voice_ms = voice.picture_ms + delay_picture_ms - voice.sound_ms
  }

  Plan { broadcast: broadcast.id, delay_picture_ms, voices, bleed_only }
}

// Returns the voices that have an own path to the broadcast, and those that only bleed there.
fn voices_on(
  scene: Routing,
  heard: [Arrival],
  own: [Arrival],
  broadcast: Point,
) -> (List<Voice>, List<Int>) {
  proved require is_all_heard(scene, heard) and are_own_arrivals(scene, own)
  proved require scene.points.has(broadcast) and broadcast.kind is :broadcast
  claim are_voices_of(scene, broadcast.id, result.0)
  claim only_bleed_to(scene, broadcast.id, result.1)

  on_air = heard.filter(arrival => arrival.to == broadcast.id)
  own_on_air = own.filter(arrival => arrival.to == broadcast.id)
  proof ids_are_distinct(scene)
  var voices = List<Voice>(), bleed_only = List<Int>()
  for at, point in scene.points {
    invariant every voice in voices { is_timed_right(scene, broadcast.id, voice) }
    invariant every voice in voices {
      any done in scene.points[..at] { done.id == voice.point }
    }

    invariant every id in bleed_only {
      any done in scene.points[..at] { done.id == id }
    }

    if not point.kind.is_voice { continue }
    earliest = on_air.first_where(each => each.from == point.id)
    own_arrival = own_on_air.first_where(each => each.from == point.id)
    prove (earliest is not none) == scene.reaches(point.id, broadcast.id)
    prove (own_arrival is not none) == scene.has_own_path(point.id, broadcast.id)
    arrival = earliest else continue
    sound_ms = own_arrival?.delay_ms else {
      bleed_only.push(point.id)
      continue
    }

    prove scene.first_arrives_by_own_path(point.id, broadcast.id, sound_ms)
    prove arrival.is_doubled() == scene.is_doubled(point.id, broadcast.id)
    voices.push(Voice {
      point: point.id,
      sound_ms,
      picture_ms: point.picture_delay_ms else scene.picture_delay_ms,
      is_doubled: arrival.is_doubled(),
    })
  }

  (voices, bleed_only)
}

// ## All of the plans together
// A voice is delayed before it's mixed, so it has one delay for all of the broadcasts.

pub spec fn is_clashing(plans: [Plan], id: Int) -> Bool {
  any a in plans {
    any b in plans {
      any x in a.voices {
        any y in b.voices {
          x.point == id and y.point == id and x.delay_voice_ms != y.delay_voice_ms
        }
      }
    }
  }
}

// Whether these are just the voices that two plans delay differently, each once, in rising order.
pub spec fn are_clashing_in(plans: [Plan], ids: [Int]) -> Bool {
  (every id: Int { ids.has(id) == is_clashing(plans, id) })
    and every i in 1..ids.size { ids[i - 1] < ids[i] }
}

// Whether all other voices meet their pictures at each broadcast, whichever plan's delay they get.
pub spec fn all_line_up_except(plans: [Plan], ids: [Int]) -> Bool {
  every plan in plans {
    every voice in plan.voices {
      every followed in plans {
        every delayed in followed.voices {
          if delayed.point == voice.point and not ids.has(voice.point) {
            voice.sound_ms + delayed.delay_voice_ms == voice.picture_ms + plan.delay_picture_ms
          }
        }
      }
    }
  }
}

pub fn clashing_voices(plans: [Plan]) -> List<Int> {
  claim are_clashing_in(plans, result)

  voices = plans.flat_map(plan => plan.voices)
  prove every plan in plans {
    every voice in plan.voices { voices.has(voice) }
  }

  prove every voice in voices {
    any plan in plans { plan.voices.has(voice) }
  }

  // If a voice has two delays, then one of them differs from whichever this keeps.
  one_delay = Map.of(voices, voice => (voice.point, voice.delay_voice_ms))
  differing = voices.filter(voice => voice.delay_voice_ms != one_delay[voice.point])
  prove every voice in differing { is_clashing(plans, voice.point) }
  prove every id: Int {
    if is_clashing(plans, id) { differing.any(voice => voice.point == id) }
  }

  Set.of(differing.map(voice => voice.point)).keys().sorted()
}
