// "Approve all", which approves a list of proposals in one change.
part of reviews

pub data LeftOut { number: Int, reason: Text }

// What came of one press of "Approve all". Both lists are in the order that was sent.
pub data Tally { approved: List<Int> = [], left_out: List<LeftOut> = [] }

// Each that's counted went from review to approved, as it was listed, and is counted once. No other
// experiment changed.
spec fn Tally.counts_the_changes(self, before: State, after: State, listed: [Version]) -> Bool {
  every i in 0..@approved.size {
    every j in 0..i { @approved[i] != @approved[j] }
  }
    and every number in @approved {
      before.experiments.row(number) is some(was)
        and after.experiments.row(number) is some(now)
        and was.status is :waiting
        and now.status is :approved
        and now.proposal == was.proposal
        and any version in listed {
          version.number == number and version.revision == was.revision
        }
    }
    and every number: Int {
      @approved.has(number)
        or identical(after.experiments.row(number), before.experiments.row(number))
    }
}

// Each that was listed is either counted or named as left out, and there's nothing more.
spec fn Tally.accounts_for(self, listed: [Version]) -> Bool {
  @approved.size + @left_out.size == listed.size and every version in listed {
    @approved.has(version.number) or any it in @left_out { it.number == version.number }
  }
}

// It's still in review, though this analyst could approve it as it was listed.
spec fn is_passed_over(version: Version, db: State, analyst_id: Str, today: Date) -> Bool {
  db.experiments.row(version.number) is some(saved)
    and saved.revision == version.revision
    and not version.is_running
    and saved.status is :waiting
    and today < saved.proposal.trial.period.first_day
    and saved.owner_id != analyst_id
    and rivals.is_unopposed(db, version.number, saved.proposal.trial)
}

// Approves each in turn, as its own button would. So of two that clash, the first blocks the other.
export mutation approve_all(_: Staff, edit db: State, edit tx: Tx, listed: List<Version>) -> Tally {
  claim if succeeds { old tx.role >= Role.analyst.rank() }
  claim if succeeds { result.counts_the_changes(old db, db, listed) }
  claim if succeeds { result.accounts_for(listed) }

  // None is left out for nothing.
  claim if succeeds {
    every version in listed {
      not is_passed_over(version, db, old tx.user_id, period.today(old tx.now))
    }
  }

  roles.check_at_least(tx.role, :analyst)  // `Staff` has checked, but the claim can't see that.
  var tally = Tally {}
  for done, version in listed {
    invariant tally.counts_the_changes(old db, db, listed)
    invariant tally.accounts_for(listed[..done])
    invariant every i in 0..done {
      not is_passed_over(listed[i], db, old tx.user_id, period.today(old tx.now))
    }

    // No claim above needs these. They carry `State.rules` and `State.invariants` through the loop.
    invariant are_recorded_so_far(tally.approved, old db, db)
    invariant db.history.has_same_origin(old db.history)
    invariant if rivals.is_harmless(old db) { rivals.is_harmless(db) }

    approve(edit db, edit tx, Seen.of(version)) catch CallError(refusal) {
      tally.left_out.push(LeftOut { number: version.number, reason: reason_to_leave_out(refusal) })
      continue
    }

    tally.approved.push(version.number)
  }

  tally
}

// Each of these approvals has a new entry, and no other kind of entry was written. This is only a
// step in a proof: the promise is in the rules about the history, which hold for every route.
spec fn are_recorded_so_far(approved: [Int], before: State, after: State) -> Bool {
  every number in approved {
    any id: Text {
      before.history.row((number, id)) is none
        and after.history.row((number, id))?.event == :approved
    }
  }
    and every key: (Int, Text) {
      after.history.row(key) == before.history.row(key)
        or after.history.row(key)?.event == :approved
    }
}

// The usual words for a change are meant for someone who can press the same button again.
fn reason_to_leave_out(refusal: CallError) -> Text {
  if refusal.code == "changed_elsewhere" { return "It has changed since it was listed." }
  refusal.message
}
