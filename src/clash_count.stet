// How many clashes a trial has, and whether they block it. The board, the queue and the ways out
// all count here. An approval doesn't rest on this, but on the proved search in rivals.stet.
import time { Date }
import ../share/clash
import ../share/trial { Trial }
import ./summary { Summary }

// `blockers` is how many of the clashes block it.
pub data ClashCount { clashes: Int = 0, blockers: Int = 0 }

// Counts the clashes that are still to come. No trial clashes with itself, so its own experiment
// may be among the others.
pub fn ClashCount.of(trial: Trial, others: [Summary], today: Date) -> ClashCount {
  var count = ClashCount {}
  for other in others {
    if not clash.exists_from(today, trial, other.proposal.trial) { continue }
    count.clashes += 1
    if other.stage.blocks_rivals() { count.blockers += 1 }
  }

  count
}

pub fn ClashCount.is_blocked(self) -> Bool { @blockers > 0 }
