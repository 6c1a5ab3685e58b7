// Says what a fix is: the mutes that end a scene's leaks, echoes and unwanted sounds, and what they
// take away. Only a *suspect* is worth muting, which is a live connection on some path of one of
// those faults. puzzles.stet makes a puzzle of the suspects, and search.stet solves it.
part proofs/fixes

import json { Json }
import server/row_ids
import ./approval { fingerprint_of }
import ./faults
import ./puzzles {
  are_slots_of, has_links_of, is_fault_from, is_needed_by, is_puzzle_of, is_source_at, puzzle_of,
}
import ./reach { Reach }
import ./routing { Connection, Pair, Routing }
import ./search { Fault, Puzzle, is_cut, traps }
import ./small_set { SmallSet, slot_count }
import ./sounds { Sound, are_sounds_of, is_forbidden, is_sound_of, sounds_in }
import ./tracing { Tracer }

// README.md gives this limit, which keeps the search quick. Each suspect needs a slot in a puzzle,
// so it can't be raised past `slot_count`.
pub const most_suspects = 30

claim most_suspects <= slot_count

pub data Fix is Json {
  fingerprint: Text,
  mute: List<Int>,
  silences: List<Pair>,
  bleed_only: List<Pair>,  // The arrivals that lose their own path, but are still heard.
}

// A fingerprint is no row's text, so a retried request may be sent it again.
pub Fix is row_ids.Searchable { skip fingerprint }

pub type Refusal = no_fix | too_tangled

// Whether `after` only adds mutes, has no leak, echo or unwanted sound, and keeps each must-hear
// need that's met in the scene.
pub spec fn is_fixed_by(scene: Routing, after: Routing) -> Bool {
  after.is_muted_from(scene)
    and after.is_safe()
    and not after.has_unwanted()
    and every need in scene.needs {
      if need.heard and scene.reaches(need.from, need.to) { after.reaches(need.from, need.to) }
    }
}

// Whether `after` adds no mute of these connections.
spec fn spares(scene: Routing, after: Routing, ids: [Int]) -> Bool {
  every id in ids { after.muted.has(id) == scene.muted.has(id) }
}

spec fn is_suspect(scene: Routing, step: Connection) -> Bool {
  scene.carries(step) and any from: Int {
    any to: Int {
      is_forbidden(scene, from, to) and scene.feeds(from, step) and scene.delivers(step, to)
    }
  }
}

spec fn is_silenced(scene: Routing, after: Routing, from: Int, to: Int) -> Bool {
  scene.is_source(from)
    and scene.is_listener(to)
    and scene.reaches(from, to)
    and not after.reaches(from, to)
    and not is_forbidden(scene, from, to)
}

spec fn is_left_as_bleed(scene: Routing, after: Routing, from: Int, to: Int) -> Bool {
  scene.is_source(from)
    and scene.is_listener(to)
    and scene.has_own_path(from, to)
    and after.reaches(from, to)
    and not after.has_own_path(from, to)
}

// `cannot_mute` has the ids of the connections that can't be muted.
pub fn Fix.of(scene: Routing, cannot_mute: [Int]) -> Fix {
  claim if succeeds { is_fixed_by(scene, scene.muting(result.mute)) }
  claim if succeeds {
    every id in result.mute { not cannot_mute.has(id) }
  }

  claim if succeeds { result.fingerprint == fingerprint_of(scene) }
  claim if succeeds {
    every pair: Pair {
      result.silences.has(pair) == is_silenced(scene, scene.muting(result.mute), pair.from, pair.to)
    }
  }

  claim if succeeds {
    every pair: Pair {
      result.bleed_only.has(pair)
        == is_left_as_bleed(scene, scene.muting(result.mute), pair.from, pair.to)
    }
  }

  // Nobody loses a source's own path without being told, unless that sound was a fault.
  claim if succeeds {
    every pair: Pair {
      if scene.is_source(pair.from)
          and scene.is_listener(pair.to)
          and scene.has_own_path(pair.from, pair.to)
          and not is_forbidden(scene, pair.from, pair.to) {
        scene.muting(result.mute).has_own_path(pair.from, pair.to)
          or result.silences.has(pair)
          or result.bleed_only.has(pair)
      }
    }
  }

  claim if fails :no_fix {
    every after: Routing {
      not (is_fixed_by(scene, after) and spares(scene, after, cannot_mute))
    }
  }

  // This has README.md's own number, so that it would notice a slip in `most_suspects`.
  claim if fails :too_tangled {
    scene.connections.count(step => is_suspect(scene, step)) > 30
  }

  now = Reach(scene)
  sounds = sounds_in(now)
  suspects = find_suspects(now, sounds)
  if suspects.size > most_suspects { fail Refusal.too_tangled }
  mute = choose_mutes(scene, sounds, suspects, cannot_mute) else fail Refusal.no_fix
  after = Reach(scene.muting(mute))
  if not is_fixed(now, after) { panic("the search's mutes fix the scene") }
  Fix {
    fingerprint: fingerprint_of(scene),
    mute,
    silences: find_silences(now, sounds, after),
    bleed_only: find_bleed_only(now, sounds, after),
  }
}

fn is_fixed(now: Reach, after: Reach) -> Bool {
  proved require after.routing.is_muted_from(now.routing)
  claim result == is_fixed_by(now.routing, after.routing)

  tracer = Tracer(after.routing)
  is_safe = faults.leaks(tracer).is_empty() and faults.echoes(tracer).is_empty()
  prove is_safe == after.routing.is_safe()
  is_safe and now.routing.needs.all(need => {
    after.reaches(need.from, need.to) == (need.heard and now.reaches(need.from, need.to))
  })
}

// ## Choosing the mutes

fn find_suspects(now: Reach, sounds: [Sound]) -> List<Connection> {
  proved require every sound in sounds { is_sound_of(now.routing, sound) }
  claim every step in result { now.routing.carries(step) }
  claim result.size <= now.routing.connections.count(step => is_suspect(now.routing, step))

  faulty = sounds.filter(sound => sound.is_fault)
  now.routing.connections.filter(step => {
    not now.routing.muted.has(step.id)
      and faulty.any(sound => now.feeds(sound.from, step) and now.delivers(step, sound.to))
  })
}

fn choose_mutes(
  scene: Routing,
  sounds: [Sound],
  suspects: [Connection],
  cannot_mute: [Int],
) -> List<Int>? {
  proved require suspects.size <= slot_count and every step in suspects { scene.carries(step) }
  proved require every sound in sounds { is_sound_of(scene, sound) }
  claim if result is some(mute) {
    every id in mute { not cannot_mute.has(id) }
  }

  claim if result is none {
    every after: Routing {
      not (is_fixed_by(scene, after) and spares(scene, after, cannot_mute))
    }
  }

  rest = Reach(scene.muting(suspects.map(step => step.id)))
  puzzle = puzzle_of(scene, rest, sounds, suspects, cannot_mute)
  slots = puzzle.best_mutes() else {
    prove every after: Routing {
      not (is_fixed_by(scene, after) and spares(scene, after, cannot_mute))
    } by {
      fix_solves(scene, rest.routing, suspects, cannot_mute, puzzle, after)
    }

    return none
  }

  slots.map(slot => suspects[slot].id)
}

// ## What the mutes take away

fn find_silences(now: Reach, sounds: [Sound], after: Reach) -> List<Pair> {
  proved require are_sounds_of(now.routing, sounds)
  claim every pair: Pair {
    result.has(pair) == is_silenced(now.routing, after.routing, pair.from, pair.to)
  }

  silenced = sounds.filter(sound => not sound.is_fault and not after.reaches(sound.from, sound.to))
  prove every pair: Pair {
    if is_silenced(now.routing, after.routing, pair.from, pair.to) {
      silenced.any(sound => sound.from == pair.from and sound.to == pair.to)
    }
  }

  silenced.map(sound => Pair { from: sound.from, to: sound.to })
}

fn find_bleed_only(now: Reach, sounds: [Sound], after: Reach) -> List<Pair> {
  proved require are_sounds_of(now.routing, sounds)
  claim every pair: Pair {
    result.has(pair) == is_left_as_bleed(now.routing, after.routing, pair.from, pair.to)
  }

  without_bleed = after.without_bleed()
  bleeding = sounds.filter(sound => {
    sound.has_own_path
      and after.reaches(sound.from, sound.to)
      and not without_bleed.reaches(sound.from, sound.to)
  })

  prove every pair: Pair {
    if is_left_as_bleed(now.routing, after.routing, pair.from, pair.to) {
      bleeding.any(sound => sound.from == pair.from and sound.to == pair.to)
    }
  }

  bleeding.map(sound => Pair { from: sound.from, to: sound.to })
}
