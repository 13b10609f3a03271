// Chooses which remedies to offer an owner, and works out what each would come to.
import time { Date }
import ../share/clash
import ../share/event { Effect }
import ../share/trial { Trial }
import ./outcome
import ./remedies { Remedy }
import ./state { Experiment }
import ./summary { Summary }

// `blockers` is how many of the clashes that would be left are with approved experiments.
pub data WayOut { remedy: Remedy, effect: Effect, blockers: Int, clashes: Int }

const most_offered = 6

// Returns the remedies that could be saved and would help, with those that leave the least first.
// `saved` is none for a new proposal.
pub fn find(saved: Experiment?, trial: Trial, others: [Summary], today: Date) -> List<WayOut> {
  rivals = others.filter(it => it.proposal.trial.setting == trial.setting)
  all = rivals.map(it => it.proposal.trial)
  approved = rivals.filter(it => it.stage.is_approved()).map(it => it.proposal.trial)
  at_present = (count_clashes(trial, approved, today), count_clashes(trial, all, today))
  is_late = outcome.of_saving(saved, trial, today).problem is not none
  is_running = saved?.stage(today) == :running

  var ways = List<WayOut>()
  for remedy in candidates(trial, all, approved, today) {
    // For one that's running, "start later" would really mean "stop now", and so would a move.
    if is_running and remedy.change is :first_day | :moved { continue }
    planned = outcome.of_saving(saved, remedy.trial, today)
    (blockers, clashes) =
      (count_clashes(remedy.trial, approved, today), count_clashes(remedy.trial, all, today))
    is_better = is_late or (blockers, clashes) < at_present
    if is_better
        and planned.problem is none
        and not ways.any(it => it.remedy.trial == remedy.trial) {
      ways.push(WayOut { remedy, effect: planned.effect, blockers, clashes })
    }
  }

  ways.sort_by(it => (it.blockers, it.clashes, it.effect is :loses_approval))
  ways.truncate(min(ways.size, most_offered))
  ways
}

// A proposal may never be approved, so one postponement steps around only those that are.
fn candidates(trial: Trial, all: [Trial], approved: [Trial], today: Date) -> List<Remedy> {
  clashing = all.filter(rival => clash.exists_from(today, trial, rival))
  var found = clashing.flat_map(rival => remedies.narrowings(trial, rival))
  move = remedies.move(trial, all, today) else remedies.move(trial, approved, today)
  if move is some(remedy) { found.push(remedy) }
  if remedies.postponement(trial, approved, today) is some(remedy) { found.push(remedy) }
  if remedies.postponement(trial, all, today) is some(remedy) { found.push(remedy) }
  found
}

fn count_clashes(trial: Trial, rivals: [Trial], today: Date) -> Int {
  rivals.count(rival => clash.exists_from(today, trial, rival))
}
