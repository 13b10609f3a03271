// Chooses which remedies to offer an owner, and works out what each would come to.
import time { Date }
import ../share/clash
import ../share/event { Effect }
import ../share/trial { Trial }
import ./clash_count { ClashCount }
import ./outcome
import ./remedies { Remedy }
import ./state { Experiment }
import ./summary { Summary }

// A remedy, with what it would do to an approval, and the ClashCount that it would leave.
pub data WayOut { remedy: Remedy, effect: Effect, blockers: Int, clashes: Int }

const most_offered = 6

// Returns the remedies that could be saved and would help, with those that leave the least first.
// `saved` is none for a new proposal.
pub fn find(saved: Experiment?, trial: Trial, others: [Summary], today: Date) -> List<WayOut> {
  rivals = others.filter(it => it.proposal.trial.setting == trial.setting)
  at_present = ClashCount.of(trial, rivals, today)
  is_refused_as_it_is = outcome.of_saving(saved, trial, today).problem is not none
  is_running = saved?.stage(today) == :running

  var ways = List<WayOut>()
  for remedy in candidates(trial, rivals, today) {
    // For one that's running, "start later" would really mean "stop now", and so would a move.
    if is_running and remedy.change is :first_day | :moved { continue }
    planned = outcome.of_saving(saved, remedy.trial, today)
    if planned.problem is not none { continue }
    ClashCount { clashes, blockers } = ClashCount.of(remedy.trial, rivals, today)

    // A trial that would be refused, as when its first day has come, can't stay as it is. So any
    // remedy that can be saved helps it, even one that leaves as many clashes.
    helps = is_refused_as_it_is or (blockers, clashes) < (at_present.blockers, at_present.clashes)
    if helps and not ways.any(it => it.remedy.trial == remedy.trial) {
      ways.push(WayOut { remedy, effect: planned.effect, blockers, clashes })
    }
  }

  ways.sort_by(it => (it.blockers, it.clashes, it.effect is :loses_approval))
  ways.truncate(min(ways.size, most_offered))
  ways
}

// A proposal may never be approved, so one postponement steps around only the rivals that block.
fn candidates(trial: Trial, rivals: [Summary], today: Date) -> List<Remedy> {
  all = rivals.map(it => it.proposal.trial)
  blocking = rivals.filter(it => it.stage.blocks_rivals()).map(it => it.proposal.trial)
  clashing = all.filter(rival => clash.exists_from(today, trial, rival))
  var found = clashing.flat_map(rival => remedies.narrowings(trial, rival))
  move = remedies.move(trial, all, today) else remedies.move(trial, blocking, today)
  if move is some(remedy) { found.push(remedy) }
  if remedies.postponement(trial, blocking, today) is some(remedy) { found.push(remedy) }
  if remedies.postponement(trial, all, today) is some(remedy) { found.push(remedy) }
  found
}
