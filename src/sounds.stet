// What's heard in a scene before a fix, and which of those sounds have to end or to be kept.
import ./reach { Reach }
import ./routing { Need, Point, Routing }

// An arrival, and what it means for a fix.
pub data Sound {
  from: Int,
  to: Int,
  has_own_path: Bool,
  is_fault: Bool,
  is_needed: Bool,
  is_on_air: Bool,
}

// Whether this pair would be a leak, an echo or an unwanted sound, if it were heard.
pub spec fn is_forbidden(scene: Routing, from: Int, to: Int) -> Bool {
  (any point in scene.points { point.id == from and point.is_private }) and scene.is_broadcast(to)
    or from == to and scene.is_guest(from)
    or any need in scene.needs { need.from == from and need.to == to and not need.heard }
}

pub spec fn is_sound_of(scene: Routing, sound: Sound) -> Bool {
  scene.is_source(sound.from)
    and scene.is_listener(sound.to)
    and scene.reaches(sound.from, sound.to)
    and sound.has_own_path == scene.has_own_path(sound.from, sound.to)
    and sound.is_fault == is_forbidden(scene, sound.from, sound.to)
    and sound.is_needed == scene.needs.has(Need { from: sound.from, to: sound.to, heard: true })
}

pub spec fn are_sounds_of(scene: Routing, sounds: [Sound]) -> Bool {
  (every sound in sounds { is_sound_of(scene, sound) }) and every source in scene.points {
    every listener in scene.points {
      if source.kind.is_source
          and listener.kind.is_listener
          and scene.reaches(source.id, listener.id) {
        sounds.any(sound => sound.from == source.id and sound.to == listener.id)
      }
    }
  }
}

// Returns them in order of `from`, and then `to`.
pub fn sounds_in(now: Reach) -> List<Sound> {
  claim are_sounds_of(now.routing, result)

  without_bleed = now.without_bleed()
  var sounds = List<Sound>()
  for source in now.routing.points {
    if not source.kind.is_source { continue }
    for listener in now.routing.points {
      if listener.kind.is_listener and now.reaches(source.id, listener.id) {
        has_own_path = without_bleed.reaches(source.id, listener.id)
        sounds.push(Sound.between(now.routing, source, listener, has_own_path))
      }
    }
  }

  sounds
}

fn Sound.between(scene: Routing, source: Point, listener: Point, has_own_path: Bool) -> Sound {
  proved require scene.points.has(source) and scene.points.has(listener)
  claim result.from == source.id
    and result.to == listener.id
    and result.has_own_path == has_own_path
  claim result.is_fault == is_forbidden(scene, source.id, listener.id)
  claim result.is_needed == scene.needs.has(Need { from: source.id, to: listener.id, heard: true })

  proof routing.ids_are_distinct(scene)
  (from, to, is_on_air) = (source.id, listener.id, listener.kind is :broadcast)
  is_leak = source.is_private and is_on_air
  is_echo = source.kind is :guest and from == to
  is_fault = is_leak or is_echo or scene.needs.has(Need { from, to, heard: false })
  Sound {
    from,
    to,
    has_own_path,
    is_fault,
    is_needed: scene.needs.has(Need { from, to, heard: true }),
    is_on_air,
  }
}
