// All that the service has to say about one scene.
import json { Json }
import ./arrivals { Arrival, is_all_heard }
import ./faults
import ./lip_sync { Plan, are_plans_for }
import ./routing { Path, Routing }
import ./tracing { Tracer }

pub type Status = blocked | ready

pub data Report is Json {
  status: Status,
  leaks: List<Path>,
  echoes: List<Path>,
  loops: List<Path>,
  doubled: List<Arrival>,
  arrivals: List<Arrival>,
  lip_sync: List<Plan>,
}

pub fn Report.of(scene: Routing) -> Report {
  claim (result.status is :blocked) == not scene.is_safe()
  claim faults.are_leaks_of(scene, result.leaks)
  claim faults.are_echoes_of(scene, result.echoes)
  claim faults.are_loops_of(scene, result.loops)
  claim is_all_heard(scene, result.arrivals)
  claim are_plans_for(scene, result.lip_sync)

  tracer = Tracer(scene)
  (leaks, echoes) = (faults.leaks(tracer), faults.echoes(tracer))
  heard = arrivals.find_all(tracer)
  Report {
    status: if leaks.is_empty() and echoes.is_empty() { :ready } else { :blocked },
    leaks,
    echoes,
    loops: faults.loops(tracer),
    doubled: heard.filter(arrival => arrival.is_doubled()),
    lip_sync: lip_sync.plans(scene, heard),
    arrivals: heard,
  }
}
