// What a scene's routing is, and what it means for sound to travel through it. The spec functions
// here are the terms in which the other modules state their rules.
import json { Json }
import sql { Row }

// Whole milliseconds, up to a day.
pub type Delay = Int where 0 <= it <= 86_400_000

// A guest is both a source and a listener. What leaves that point is their voice, and what arrives
// is what they hear.
pub table Kind | is_source: Bool | is_voice: Bool | is_listener: Bool {
  microphone   | true            | true           | false
  playback     | true            | false          | false
  guest        | true            | true           | true
  mixer        | false           | false          | false
  headphones   | false           | false          | true
  broadcast    | false           | false          | true
}

// The claims about lip sync read this column just as the code does, so they wouldn't notice a slip.
claim every kind: Kind { kind.is_voice == (kind is :microphone | :guest) }

pub Kind is Json
pub Kind is Row

// A voice has a `picture_delay_ms` if it has a camera of its own.
pub data Point is Json, Row {
  id: Int,
  kind: Kind,
  is_private: Bool = false,
  picture_delay_ms: Delay? = none,
}

// Sound goes one way through a connection, from one point to another.
pub data Connection is Json { id: Int, from: Int, to: Int, delay_ms: Delay }

pub Connection is Row {
  from as "from_id"
  to as "to_id"
}

// The listener `to` must hear the source `from`, or must not.
pub data Need is Json { from: Int, to: Int, heard: Bool }

pub data Pair is Json { from: Int, to: Int }

// One scene's view of a rig. Its lists are in order of id, so that none has an id or a pair twice,
// and one routing always has the same fingerprint.
pub data Routing {
  points: List<Point>,
  connections: List<Connection>,
  muted: Set<Int> = Set(),  // The ids of connections.
  picture_delay_ms: Delay = 0,
  needs: List<Need> = [],
}
  where every i in 1..points.size { points[i - 1].id < points[i].id },
    every i in 1..connections.size { connections[i - 1].id < connections[i].id },
    every i in 1..needs.size {
      (needs[i - 1].from, needs[i - 1].to) < (needs[i].from, needs[i].to)
    }

pub proof fn ids_are_distinct(scene: Routing) {
  claim scene.points.all_distinct(point => point.id)
  claim scene.connections.all_distinct(connection => connection.id)
}

pub proof fn needs_are_distinct(scene: Routing) {
  claim scene.needs.all_distinct(need => (need.from, need.to))
}

// The same scene, if no microphone picked up any other sound.
pub fn Routing.without_bleed(self) -> Routing {
  claim result.is_without_bleed(self)

  proof ids_are_distinct(self)
  microphones = @points.filter(point => point.kind is :microphone).map(point => point.id)
  bleeds = @connections.filter(each => microphones.has(each.to)).map(each => each.id)
  prove every id: Int { microphones.has(id) == @is_microphone(id) }
  prove every each in @connections { bleeds.has(each.id) == microphones.has(each.to) }
  without_bleed = Routing { ..self, muted: @muted.union(Set.of(bleeds)) }
  prove every step: Connection {
    without_bleed.carries(step) == (@carries(step) and not @is_microphone(step.to))
  }

  without_bleed
}

pub fn Routing.muting(self, ids: [Int]) -> Routing {
  claim result.is_muted_from(self)
  claim every id: Int { result.muted.has(id) == (@muted.has(id) or ids.has(id)) }

  Routing { ..self, muted: @muted.union(Set.of(ids)) }
}

// Whether this is the scene with nothing unmuted, and nothing else changed but its mutes.
pub spec fn Routing.is_muted_from(self, scene: Routing) -> Bool {
  @points == scene.points
    and @connections == scene.connections
    and @picture_delay_ms == scene.picture_delay_ms
    and @needs == scene.needs
    and every id: Int {
      if scene.muted.has(id) { @muted.has(id) }
    }
}

pub data Path is Json { from: Int, to: Int, delay_ms: Int, steps: List<Connection> }

pub fn Path.passes(self, point: Int) -> Bool { @steps.any(step => step.from == point) }

pub spec fn Routing.carries(self, connection: Connection) -> Bool {
  @connections.has(connection) and not @muted.has(connection.id)
}

pub spec fn Routing.is_guest(self, id: Int) -> Bool {
  any point in @points { point.id == id and point.kind is :guest }
}

pub spec fn Routing.is_microphone(self, id: Int) -> Bool {
  any point in @points { point.id == id and point.kind is :microphone }
}

// Whether sound can take these steps. Every point passes on what reaches it, except a guest.
pub spec fn Routing.leads(self, steps: [Connection], from: Int, to: Int) -> Bool {
  steps.size > 0
    and steps[0].from == from
    and steps[steps.size - 1].to == to
    and (every step in steps { @carries(step) })
    and every i in 1..steps.size {
      steps[i - 1].to == steps[i].from and not @is_guest(steps[i].from)
    }
}

pub spec fn Routing.reaches(self, from: Int, to: Int) -> Bool {
  any steps: List<Connection> { @leads(steps, from, to) }
}

// Whether sound from this point can take the step next, if that's live.
pub spec fn Routing.feeds(self, from: Int, step: Connection) -> Bool {
  from == step.from or not @is_guest(step.from) and @reaches(from, step.from)
}

// Whether sound that has taken the step can get to this point.
pub spec fn Routing.delivers(self, step: Connection, to: Int) -> Bool {
  step.to == to or not @is_guest(step.to) and @reaches(step.to, to)
}

pub spec fn total_delay(steps: [Connection]) -> Int { steps.sum(step => step.delay_ms) }

// Whether sound really takes this path, and its delay is the exact sum of its steps.
pub spec fn Routing.has_path(self, path: Path) -> Bool {
  @leads(path.steps, path.from, path.to) and path.delay_ms == total_delay(path.steps)
}

// Whether sound can get there in this time, and no sooner.
pub spec fn Routing.first_arrives(self, from: Int, to: Int, delay_ms: Int) -> Bool {
  (any steps: List<Connection> { @leads(steps, from, to) and total_delay(steps) == delay_ms })
    and every steps: List<Connection> {
      if @leads(steps, from, to) { total_delay(steps) >= delay_ms }
    }
}

// An *own path* enters no microphone, and any other path is *bleed*. No guest passes sound on, so a
// delay that's added to another voice adds nothing to an own path.
pub spec fn Routing.is_own_path(self, steps: [Connection], from: Int, to: Int) -> Bool {
  @leads(steps, from, to) and every step in steps { not @is_microphone(step.to) }
}

pub spec fn Routing.has_own_path(self, from: Int, to: Int) -> Bool {
  any steps: List<Connection> { @is_own_path(steps, from, to) }
}

pub spec fn Routing.first_arrives_by_own_path(self, from: Int, to: Int, delay_ms: Int) -> Bool {
  (any steps: List<Connection> {
    @is_own_path(steps, from, to) and total_delay(steps) == delay_ms
  })
    and every steps: List<Connection> {
      if @is_own_path(steps, from, to) { total_delay(steps) >= delay_ms }
    }
}

// Whether this has the scene's points, and its own paths but no bleed.
pub spec fn Routing.is_without_bleed(self, scene: Routing) -> Bool {
  @points == scene.points and every steps: List<Connection> {
    every from: Int {
      every to: Int {
        @leads(steps, from, to) == scene.is_own_path(steps, from, to)
      }
    }
  }
}

// Whether these are two different paths by which sound gets there.
pub spec fn Routing.are_two_paths(
  self,
  a: [Connection],
  b: [Connection],
  from: Int,
  to: Int,
) -> Bool {
  a != b and @leads(a, from, to) and @leads(b, from, to)
}

pub spec fn Routing.is_doubled(self, from: Int, to: Int) -> Bool {
  any a: List<Connection> {
    any b: List<Connection> { @are_two_paths(a, b, from, to) }
  }
}

// Whether sound can get there for a second time after this long, and no sooner.
pub spec fn Routing.next_arrives(self, from: Int, to: Int, delay_ms: Int) -> Bool {
  (any a: List<Connection> {
    any b: List<Connection> {
      @are_two_paths(a, b, from, to) and total_delay(a) <= delay_ms and total_delay(b) == delay_ms
    }
  })
    and every a: List<Connection> {
      every b: List<Connection> {
        if @are_two_paths(a, b, from, to) {
          total_delay(a) >= delay_ms or total_delay(b) >= delay_ms
        }
      }
    }
}

pub spec fn Routing.is_source(self, id: Int) -> Bool {
  any point in @points {
    point.id == id and point.kind is :microphone | :playback | :guest
  }
}

pub spec fn Routing.is_listener(self, id: Int) -> Bool {
  any point in @points {
    point.id == id and point.kind is :guest | :headphones | :broadcast
  }
}

pub spec fn Routing.is_broadcast(self, id: Int) -> Bool {
  any point in @points { point.id == id and point.kind is :broadcast }
}

pub spec fn Routing.is_on_air(self, id: Int) -> Bool {
  any point in @points { point.kind is :broadcast and @reaches(id, point.id) }
}

// No private source reaches a broadcast, and no guest's voice returns to that guest.
pub spec fn Routing.is_safe(self) -> Bool {
  (every point in @points { not (point.is_private and @is_on_air(point.id)) })
    and every point in @points { not (point.kind is :guest and @reaches(point.id, point.id)) }
}

pub spec fn Routing.has_unwanted(self) -> Bool {
  any need in @needs { not need.heard and @reaches(need.from, need.to) }
}

pub spec fn Routing.has_missing(self) -> Bool {
  any need in @needs { need.heard and not @reaches(need.from, need.to) }
}

// It's safe, and each listener hears all that they must, and nothing that they must not.
pub spec fn Routing.is_clear(self) -> Bool {
  @is_safe() and every need in @needs { need.heard == @reaches(need.from, need.to) }
}
