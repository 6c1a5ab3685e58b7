// Turns a scene into a puzzle for search.stet, in which each suspect has a slot.
part proofs/puzzles

import ./reach { Reach }
import ./routing { Connection, Routing }
import ./search { Fault, Links, OwnPaths, Puzzle, Source }
import ./small_set { SmallSet, slot_count }
import ./sounds { Sound, is_forbidden, is_sound_of }

// `rest` is the scene without its suspects.
pub fn puzzle_of(
  scene: Routing,
  rest: Reach,
  sounds: [Sound],
  suspects: [Connection],
  cannot_mute: [Int],
) -> Puzzle {
  proved require suspects.size <= slot_count and every sound in sounds { is_sound_of(scene, sound) }
  claim is_puzzle_of(scene, rest.routing, suspects, result)
  claim are_slots_of(suspects, cannot_mute, result.cannot_mute)

  var direct_links = [SmallSet.empty(); slot_count], any_links = [SmallSet.empty(); slot_count]
  for slot, step in suspects {
    invariant are_links_of(rest.routing, suspects, slot, direct_links, any_links)

    if not rest.passes_on(step.to) { continue }
    direct_links[slot] = leaving(suspects, step.to)
    any_links[slot] = fed_by(rest, suspects, step.to)
  }

  var ending = List<Fault>(), sources = List<Source>()
  for point in scene.points {
    its = sounds.filter(sound => sound.from == point.id)
    if its.any(sound => sound.is_fault) { ending.push(fault_from(scene, suspects, point.id, its)) }

    // `own_paths` has the cost of a sound with an own path, so that's only here if it's needed.
    at_risk = its.filter(sound => {
      (sound.is_needed or not sound.has_own_path) and not rest.reaches(sound.from, sound.to)
    })

    if not at_risk.is_empty() {
      sources.push(source_at(scene, rest, suspects, point.id, at_risk))
    }
  }

  cannot_mute_slots = SmallSet.of_flags(suspects.map(step => cannot_mute.has(step.id)))
  Puzzle(
    direct_links,
    ending,
    any_links,
    sources,
    own_paths(scene, rest, sounds, suspects),
    cannot_mute_slots,
  )
}

// The sounds whose own paths all take a suspect, with the links between suspects that avoid bleed.
fn own_paths(scene: Routing, rest: Reach, sounds: [Sound], suspects: [Connection]) -> OwnPaths {
  proved require suspects.size <= slot_count

  without_bleed = rest.without_bleed()
  var links = [SmallSet.empty(); slot_count]
  for slot, step in suspects {
    if without_bleed.passes_on(step.to) { links[slot] = fed_by(without_bleed, suspects, step.to) }
  }

  at_risk = sounds.filter(sound => {
    sound.has_own_path and not sound.is_fault and not without_bleed.reaches(sound.from, sound.to)
  })

  var sources = List<Source>()
  for from, its in at_risk.group_by(sound => sound.from) {
    var source = Source { first: fed_by(without_bleed, suspects, from) }
    for sound in its {
      source.add_cost(delivering(without_bleed, suspects, sound.to), sound.is_on_air)
    }

    sources.push(source)
  }

  microphones = scene.points.filter(point => point.kind is :microphone).map(point => point.id)
  bleeds = SmallSet.of_flags(suspects.map(step => microphones.has(step.to)))
  OwnPaths { links, sources, bleeds }
}

fn fault_from(scene: Routing, suspects: [Connection], from: Int, sounds: [Sound]) -> Fault {
  proved require suspects.size <= slot_count
    and every sound in sounds { sound.from == from and is_sound_of(scene, sound) }
  claim is_fault_from(scene, suspects, from, result)

  ends = suspects.map(step => sounds.any(sound => sound.is_fault and sound.to == step.to))
  Fault { first: leaving(suspects, from), last: SmallSet.of_flags(ends) }
}

fn source_at(
  scene: Routing,
  rest: Reach,
  suspects: [Connection],
  from: Int,
  at_risk: [Sound],
) -> Source {
  proved require suspects.size <= slot_count and every sound in at_risk {
    sound.from == from and is_sound_of(scene, sound) and not rest.routing.reaches(from, sound.to)
  }

  claim is_source_at(scene, rest.routing, suspects, from, result)

  var source = Source { first: fed_by(rest, suspects, from) }
  for sound in at_risk {
    last = delivering(rest, suspects, sound.to)
    if sound.is_needed { source.needed.push(last) }
    if not sound.is_fault and not sound.has_own_path { source.add_cost(last, sound.is_on_air) }
  }

  source
}

fn leaving(suspects: [Connection], point: Int) -> SmallSet {
  proved require suspects.size <= slot_count
  claim every n in 0..slot_count {
    result.has(n) == (n < suspects.size and suspects[n].from == point)
  }

  SmallSet.of_flags(suspects.map(step => step.from == point))
}

fn fed_by(rest: Reach, suspects: [Connection], point: Int) -> SmallSet {
  proved require suspects.size <= slot_count
  claim every n in 0..slot_count {
    result.has(n) == (n < suspects.size and rest.routing.feeds(point, suspects[n]))
  }

  SmallSet.of_flags(suspects.map(step => rest.feeds(point, step)))
}

fn delivering(rest: Reach, suspects: [Connection], point: Int) -> SmallSet {
  proved require suspects.size <= slot_count
  claim every n in 0..slot_count {
    result.has(n) == (n < suspects.size and rest.routing.delivers(suspects[n], point))
  }

  SmallSet.of_flags(suspects.map(step => rest.delivers(step, point)))
}
