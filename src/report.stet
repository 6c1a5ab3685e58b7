// All that the service has to say about one scene.
part proofs/report

import json { Json }
import ./approval { fingerprint_of }
import ./arrivals { Arrival, are_doubled_in, is_all_heard }
import ./faults
import ./lip_sync { Plan, are_plans_for }
import ./routing { Connection, Pair, Path, Routing, total_delay }
import ./tracing { Tracer, are_paths_from, count_by, is_listed, is_trace }

// A scene has `lapsed` if it could be approved, but its last approval was for another routing.
pub type Status = blocked | ready | lapsed | approved

pub data Report is Json {
  status: Status,
  fingerprint: Text,
  leaks: List<Path>,
  echoes: List<Path>,
  unwanted: List<Path>,
  missing: List<Pair>,
  loops: List<Path>,
  doubled: List<Arrival>,
  arrivals: List<Arrival>,
  lip_sync: List<Plan>,
  clashing_voices: List<Int>,
}

// `approved` is the fingerprint that was last approved for this scene, if any was.
pub fn Report.of(scene: Routing, approved: Text?) -> Report {
  claim (result.status is :blocked) == not scene.is_clear()
  claim (result.status is :approved) == (scene.is_clear() and approved == fingerprint_of(scene))
  claim (result.status is :ready) == (scene.is_clear() and approved is none)
  claim result.fingerprint == fingerprint_of(scene)
  claim faults.are_leaks_of(scene, result.leaks)
  claim faults.are_echoes_of(scene, result.echoes)
  claim faults.are_unwanted_in(scene, result.unwanted)
  claim faults.are_missing_in(scene, result.missing)
  claim faults.are_loops_of(scene, result.loops)
  claim is_all_heard(scene, result.arrivals)
  claim are_doubled_in(scene, result.doubled)
  claim are_plans_for(scene, result.lip_sync)
  claim lip_sync.are_clashing_in(result.lip_sync, result.clashing_voices)
  claim lip_sync.all_line_up_except(result.lip_sync, result.clashing_voices)

  tracer = Tracer(scene)
  (leaks, echoes) = (faults.leaks(tracer), faults.echoes(tracer))

  // Without these steps, the proof needs a long search.
  prove scene.is_safe() == (leaks.is_empty() and echoes.is_empty())
  (unwanted, missing) = (faults.unwanted(tracer), faults.missing(tracer))
  is_clear = leaks.is_empty() and echoes.is_empty() and unwanted.is_empty() and missing.is_empty()
  prove scene.is_clear()
    == (scene.is_safe() and not scene.has_unwanted() and not scene.has_missing())
  heard = arrivals.find_all(tracer)
  proof arrivals.filter_finds_doubled(scene, heard)
  fingerprint = fingerprint_of(scene)
  plans = lip_sync.plans(scene, heard)
  Report {
    status: status_of(is_clear, fingerprint, approved),
    fingerprint,
    leaks,
    echoes,
    unwanted,
    missing,
    loops: faults.loops(tracer),
    doubled: heard.filter(arrival => arrival.is_doubled()),
    clashing_voices: lip_sync.clashing_voices(plans),
    lip_sync: plans,
    arrivals: heard,
  }
}

fn status_of(is_clear: Bool, fingerprint: Str, approved: Text?) -> Status {
  if not is_clear { return :blocked }
  last = approved else return :ready
  if last == fingerprint { :approved } else { :lapsed }
}

const most_paths_listed = 10

// The earliest paths from one point to another.
pub data Paths is Json { paths: List<Path>, has_more: Bool }

// Whether these are real paths, all different and earliest first, and `has_more` is true just if
// one is left out. That only happens once ten are listed, and none of them is later than it.
spec fn are_ten_earliest(
  scene: Routing,
  from: Int,
  to: Int,
  paths: [Path],
  has_more: Bool,
) -> Bool {
  are_paths_from(scene, from, paths)
    and paths.size <= 10
    and has_more == (any steps: List<Connection> {
      scene.leads(steps, from, to) and not is_listed(paths, steps)
    })
    and every steps: List<Connection> {
      if scene.leads(steps, from, to) and not is_listed(paths, steps) {
        paths.size == 10 and every path in paths { path.delay_ms <= total_delay(steps) }
      }
    }
}

pub fn Paths.between(scene: Routing, from: Int, to: Int) -> Paths {
  claim every path in result.paths { path.from == from and path.to == to and scene.has_path(path) }
  claim result.paths.is_empty() == not scene.reaches(from, to)
  claim are_ten_earliest(scene, from, to, result.paths, result.has_more)

  traced = Tracer(scene).follow(from, most_paths_listed + 1)
  found = traced.filter(path => path.to == to)
  proof first_ten_are_earliest(scene, from, to, traced, found)
  Paths { paths: found.first_items(most_paths_listed), has_more: found.size > most_paths_listed }
}
