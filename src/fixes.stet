// Finds the mutes that end a scene's leaks, echoes and unwanted sounds. Only a *suspect* is worth
// muting, which is a live connection on some path of one of those. search.stet chooses among them.
part proofs/fixes

import json { Json }
import server/row_ids
import ./approval { fingerprint_of }
import ./faults
import ./reach { Reach }
import ./routing { Connection, Need, Pair, Point, Routing }
import ./search { Fault, Links, OwnPaths, Puzzle, Source, is_cut, traps }
import ./small_set { SmallSet }
import ./tracing { Tracer }

const most_suspects = 30

pub data Fix is Json {
  fingerprint: Text,
  mute: List<Int>,
  silences: List<Pair>,
  bleed_only: List<Pair>,  // The arrivals that lose their own path, but are still heard.
}

// A fingerprint is no row's text, so a retried request may be sent it again.
pub Fix is row_ids.Searchable { skip fingerprint }

pub type Refusal = no_fix | too_tangled

// Whether `after` only adds mutes, has no leak, echo or unwanted sound, and keeps each must-hear
// need that's met in the scene.
pub spec fn is_fixed_by(scene: Routing, after: Routing) -> Bool {
  after.is_muted_from(scene)
    and after.is_safe()
    and not after.has_unwanted()
    and every need in scene.needs {
      if need.heard and scene.reaches(need.from, need.to) { after.reaches(need.from, need.to) }
    }
}

// Whether `after` adds no mute of these connections.
spec fn spares(scene: Routing, after: Routing, ids: [Int]) -> Bool {
  every id in ids { after.muted.has(id) == scene.muted.has(id) }
}

// Whether this pair would be a leak, an echo or an unwanted sound, if it were heard.
spec fn is_forbidden(scene: Routing, from: Int, to: Int) -> Bool {
  (any point in scene.points { point.id == from and point.is_private }) and scene.is_broadcast(to)
    or from == to and scene.is_guest(from)
    or any need in scene.needs { need.from == from and need.to == to and not need.heard }
}

spec fn is_suspect(scene: Routing, step: Connection) -> Bool {
  scene.carries(step) and any from: Int {
    any to: Int {
      is_forbidden(scene, from, to) and scene.feeds(from, step) and scene.delivers(step, to)
    }
  }
}

spec fn is_silenced(scene: Routing, after: Routing, from: Int, to: Int) -> Bool {
  scene.is_source(from)
    and scene.is_listener(to)
    and scene.reaches(from, to)
    and not after.reaches(from, to)
    and not is_forbidden(scene, from, to)
}

spec fn is_left_as_bleed(scene: Routing, after: Routing, from: Int, to: Int) -> Bool {
  scene.is_source(from)
    and scene.is_listener(to)
    and scene.has_own_path(from, to)
    and after.reaches(from, to)
    and not after.has_own_path(from, to)
}

// `cannot_mute` has the ids of the connections that can't be muted.
pub fn Fix.of(scene: Routing, cannot_mute: [Int]) -> Fix {
  claim if succeeds { is_fixed_by(scene, scene.muting(result.mute)) }
  claim if succeeds {
    every id in result.mute { not cannot_mute.has(id) }
  }

  claim if succeeds { result.fingerprint == fingerprint_of(scene) }
  claim if succeeds {
    every pair: Pair {
      result.silences.has(pair) == is_silenced(scene, scene.muting(result.mute), pair.from, pair.to)
    }
  }

  claim if succeeds {
    every pair: Pair {
      result.bleed_only.has(pair)
        == is_left_as_bleed(scene, scene.muting(result.mute), pair.from, pair.to)
    }
  }

  // Nobody loses a source's own path without being told, unless that sound was a fault.
  claim if succeeds {
    every pair: Pair {
      if scene.is_source(pair.from)
          and scene.is_listener(pair.to)
          and scene.has_own_path(pair.from, pair.to)
          and not is_forbidden(scene, pair.from, pair.to) {
        scene.muting(result.mute).has_own_path(pair.from, pair.to)
          or result.silences.has(pair)
          or result.bleed_only.has(pair)
      }
    }
  }

  claim if fails :no_fix {
    every after: Routing {
      not (is_fixed_by(scene, after) and spares(scene, after, cannot_mute))
    }
  }

  claim if fails :too_tangled {
    scene.connections.count(step => is_suspect(scene, step)) > 30
  }

  now = Reach(scene)
  sounds = sounds_in(now)
  suspects = find_suspects(now, sounds)
  if suspects.size > most_suspects { fail Refusal.too_tangled }
  mute = choose_mutes(scene, sounds, suspects, cannot_mute) else fail Refusal.no_fix
  after = Reach(scene.muting(mute))
  if not is_fixed(now, after) { panic("the search's mutes fix the scene") }
  Fix {
    fingerprint: fingerprint_of(scene),
    mute,
    silences: find_silences(now, sounds, after),
    bleed_only: find_bleed_only(now, sounds, after),
  }
}

fn is_fixed(now: Reach, after: Reach) -> Bool {
  proved require after.routing.is_muted_from(now.routing)
  claim result == is_fixed_by(now.routing, after.routing)

  tracer = Tracer(after.routing)
  is_safe = faults.leaks(tracer).is_empty() and faults.echoes(tracer).is_empty()
  prove is_safe == after.routing.is_safe()
  is_safe and now.routing.needs.all(need => {
    after.reaches(need.from, need.to) == (need.heard and now.reaches(need.from, need.to))
  })
}

// ## What's heard now

// An arrival, and what it means for a fix.
data Sound {
  from: Int,
  to: Int,
  has_own_path: Bool,
  is_fault: Bool,
  is_needed: Bool,
  is_on_air: Bool,
}

spec fn is_sound_of(scene: Routing, sound: Sound) -> Bool {
  scene.is_source(sound.from)
    and scene.is_listener(sound.to)
    and scene.reaches(sound.from, sound.to)
    and sound.has_own_path == scene.has_own_path(sound.from, sound.to)
    and sound.is_fault == is_forbidden(scene, sound.from, sound.to)
    and sound.is_needed == scene.needs.has(Need { from: sound.from, to: sound.to, heard: true })
}

spec fn are_sounds_of(scene: Routing, sounds: [Sound]) -> Bool {
  (every sound in sounds { is_sound_of(scene, sound) }) and every source in scene.points {
    every listener in scene.points {
      if source.kind.is_source
          and listener.kind.is_listener
          and scene.reaches(source.id, listener.id) {
        sounds.any(sound => sound.from == source.id and sound.to == listener.id)
      }
    }
  }
}

// Returns them in order of `from`, and then `to`.
fn sounds_in(now: Reach) -> List<Sound> {
  claim are_sounds_of(now.routing, result)

  without_bleed = now.without_bleed()
  var sounds = List<Sound>()
  for source in now.routing.points {
    if not source.kind.is_source { continue }
    for listener in now.routing.points {
      if listener.kind.is_listener and now.reaches(source.id, listener.id) {
        has_own_path = without_bleed.reaches(source.id, listener.id)
        sounds.push(Sound.between(now.routing, source, listener, has_own_path))
      }
    }
  }

  sounds
}

fn Sound.between(scene: Routing, source: Point, listener: Point, has_own_path: Bool) -> Sound {
  proved require scene.points.has(source) and scene.points.has(listener)
  claim result.from == source.id
    and result.to == listener.id
    and result.has_own_path == has_own_path
  claim result.is_fault == is_forbidden(scene, source.id, listener.id)
  claim result.is_needed == scene.needs.has(Need { from: source.id, to: listener.id, heard: true })

  proof routing.ids_are_distinct(scene)
  (from, to, is_on_air) = (source.id, listener.id, listener.kind is :broadcast)
  is_leak = source.is_private and is_on_air
  is_echo = source.kind is :guest and from == to
  is_fault = is_leak or is_echo or scene.needs.has(Need { from, to, heard: false })
  Sound {
    from,
    to,
    has_own_path,
    is_fault,
    is_needed: scene.needs.has(Need { from, to, heard: true }),
    is_on_air,
  }
}

fn find_suspects(now: Reach, sounds: [Sound]) -> List<Connection> {
  proved require every sound in sounds { is_sound_of(now.routing, sound) }
  claim every step in result { now.routing.carries(step) }
  claim result.size <= now.routing.connections.count(step => is_suspect(now.routing, step))

  faulty = sounds.filter(sound => sound.is_fault)
  now.routing.connections.filter(step => {
    not now.routing.muted.has(step.id)
      and faulty.any(sound => now.feeds(sound.from, step) and now.delivers(step, sound.to))
  })
}

fn find_silences(now: Reach, sounds: [Sound], after: Reach) -> List<Pair> {
  proved require are_sounds_of(now.routing, sounds)
  claim every pair: Pair {
    result.has(pair) == is_silenced(now.routing, after.routing, pair.from, pair.to)
  }

  silenced = sounds.filter(sound => not sound.is_fault and not after.reaches(sound.from, sound.to))
  prove every pair: Pair {
    if is_silenced(now.routing, after.routing, pair.from, pair.to) {
      silenced.any(sound => sound.from == pair.from and sound.to == pair.to)
    }
  }

  silenced.map(sound => Pair { from: sound.from, to: sound.to })
}

fn find_bleed_only(now: Reach, sounds: [Sound], after: Reach) -> List<Pair> {
  proved require are_sounds_of(now.routing, sounds)
  claim every pair: Pair {
    result.has(pair) == is_left_as_bleed(now.routing, after.routing, pair.from, pair.to)
  }

  without_bleed = after.without_bleed()
  bleeding = sounds.filter(sound => {
    sound.has_own_path
      and after.reaches(sound.from, sound.to)
      and not without_bleed.reaches(sound.from, sound.to)
  })

  prove every pair: Pair {
    if is_left_as_bleed(now.routing, after.routing, pair.from, pair.to) {
      bleeding.any(sound => sound.from == pair.from and sound.to == pair.to)
    }
  }

  bleeding.map(sound => Pair { from: sound.from, to: sound.to })
}

// ## The scene as a puzzle

fn choose_mutes(
  scene: Routing,
  sounds: [Sound],
  suspects: [Connection],
  cannot_mute: [Int],
) -> List<Int>? {
  proved require suspects.size <= 32 and every step in suspects { scene.carries(step) }
  proved require every sound in sounds { is_sound_of(scene, sound) }
  claim if result is some(mute) {
    every id in mute { not cannot_mute.has(id) }
  }

  claim if result is none {
    every after: Routing {
      not (is_fixed_by(scene, after) and spares(scene, after, cannot_mute))
    }
  }

  rest = Reach(scene.muting(suspects.map(step => step.id)))
  puzzle = puzzle_of(scene, rest, sounds, suspects, cannot_mute)
  slots = puzzle.best_mutes() else {
    prove every after: Routing {
      not (is_fixed_by(scene, after) and spares(scene, after, cannot_mute))
    } by {
      fix_solves(scene, rest.routing, suspects, cannot_mute, puzzle, after)
    }

    return none
  }

  slots.map(slot => suspects[slot].id)
}

// `rest` is the scene without its suspects.
fn puzzle_of(
  scene: Routing,
  rest: Reach,
  sounds: [Sound],
  suspects: [Connection],
  cannot_mute: [Int],
) -> Puzzle {
  proved require suspects.size <= 32 and every sound in sounds { is_sound_of(scene, sound) }
  claim is_puzzle_of(scene, rest.routing, suspects, result)
  claim are_slots_of(suspects, cannot_mute, result.cannot_mute)

  var after = [SmallSet.empty(); 32], onward = [SmallSet.empty(); 32]
  for slot, step in suspects {
    invariant are_links_of(rest.routing, suspects, slot, after, onward)

    if not rest.passes_on(step.to) { continue }
    after[slot] = leaving(suspects, step.to)
    onward[slot] = fed_by(rest, suspects, step.to)
  }

  var ending = List<Fault>(), sources = List<Source>()
  for point in scene.points {
    its = sounds.filter(sound => sound.from == point.id)
    if its.any(sound => sound.is_fault) { ending.push(fault_from(scene, suspects, point.id, its)) }

    // `own_paths` has the cost of a sound with an own path, so that's only here if it's needed.
    at_risk = its.filter(sound => {
      (sound.is_needed or not sound.has_own_path) and not rest.reaches(sound.from, sound.to)
    })

    if not at_risk.is_empty() {
      sources.push(source_at(scene, rest, suspects, point.id, at_risk))
    }
  }

  cannot_mute_slots = SmallSet.of_flags(suspects.map(step => cannot_mute.has(step.id)))
  Puzzle(
    after,
    ending,
    onward,
    sources,
    own_paths(scene, rest, sounds, suspects),
    cannot_mute_slots,
  )
}

// The sounds whose own paths all take a suspect, with the links between suspects that avoid bleed.
fn own_paths(scene: Routing, rest: Reach, sounds: [Sound], suspects: [Connection]) -> OwnPaths {
  proved require suspects.size <= 32

  without_bleed = rest.without_bleed()
  var onward = [SmallSet.empty(); 32]
  for slot, step in suspects {
    if without_bleed.passes_on(step.to) { onward[slot] = fed_by(without_bleed, suspects, step.to) }
  }

  at_risk = sounds.filter(sound => {
    sound.has_own_path and not sound.is_fault and not without_bleed.reaches(sound.from, sound.to)
  })

  var sources = List<Source>()
  for from, its in at_risk.group_by(sound => sound.from) {
    var source = Source { first: fed_by(without_bleed, suspects, from) }
    for sound in its {
      source.add_cost(delivering(without_bleed, suspects, sound.to), sound.is_on_air)
    }

    sources.push(source)
  }

  microphones = scene.points.filter(point => point.kind is :microphone).map(point => point.id)
  bleeds = SmallSet.of_flags(suspects.map(step => microphones.has(step.to)))
  OwnPaths { onward, sources, bleeds }
}

fn fault_from(scene: Routing, suspects: [Connection], from: Int, sounds: [Sound]) -> Fault {
  proved require suspects.size <= 32
    and every sound in sounds { sound.from == from and is_sound_of(scene, sound) }
  claim is_fault_from(scene, suspects, from, result)

  ends = suspects.map(step => sounds.any(sound => sound.is_fault and sound.to == step.to))
  Fault { first: leaving(suspects, from), last: SmallSet.of_flags(ends) }
}

fn source_at(
  scene: Routing,
  rest: Reach,
  suspects: [Connection],
  from: Int,
  at_risk: [Sound],
) -> Source {
  proved require suspects.size <= 32 and every sound in at_risk {
    sound.from == from and is_sound_of(scene, sound) and not rest.routing.reaches(from, sound.to)
  }

  claim is_source_at(scene, rest.routing, suspects, from, result)

  var source = Source { first: fed_by(rest, suspects, from) }
  for sound in at_risk {
    last = delivering(rest, suspects, sound.to)
    if sound.is_needed { source.needed.push(last) }
    if not sound.is_fault and not sound.has_own_path { source.add_cost(last, sound.is_on_air) }
  }

  source
}

fn leaving(suspects: [Connection], point: Int) -> SmallSet {
  proved require suspects.size <= 32
  claim every n in 0..32 {
    result.has(n) == (n < suspects.size and suspects[n].from == point)
  }

  SmallSet.of_flags(suspects.map(step => step.from == point))
}

fn fed_by(rest: Reach, suspects: [Connection], point: Int) -> SmallSet {
  proved require suspects.size <= 32
  claim every n in 0..32 {
    result.has(n) == (n < suspects.size and rest.routing.feeds(point, suspects[n]))
  }

  SmallSet.of_flags(suspects.map(step => rest.feeds(point, step)))
}

fn delivering(rest: Reach, suspects: [Connection], point: Int) -> SmallSet {
  proved require suspects.size <= 32
  claim every n in 0..32 {
    result.has(n) == (n < suspects.size and rest.routing.delivers(suspects[n], point))
  }

  SmallSet.of_flags(suspects.map(step => rest.delivers(step, point)))
}
