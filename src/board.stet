// The list of all the experiments, and the figures above it.
import time { Date }
import server/backend { Now, User }
import ./access { Caller }
import ./clash_count { ClashCount }
import ./state { State }
import ./summary { Summary, lasting_until, summarize }

pub type Scope = current | mine | past

// An experiment, with its ClashCount.
pub data Listing { experiment: Summary, clashes: Int, blockers: Int }

pub data Totals { running: Int, scheduled: Int, in_review: Int, clashes: Int }

// `needing_me` has the caller's experiments that can't be approved until they do something.
pub data Board {
  today: Date,
  totals: Totals,
  needing_me: List<Listing>,
  scope: Scope,
  listings: List<Listing>,
}

export query overview(user: User, now: Now, db: State, scope: Scope) -> Board {
  caller = Caller(user.id, user.role, now)
  all = listings(db, caller)
  Board {
    today: caller.today,
    totals: Totals {
      running: all.count(it => it.experiment.stage is :running),
      scheduled: all.count(it => it.experiment.stage is :scheduled),
      in_review: all.count(it => it.experiment.stage is :waiting),
      clashes: all.sum(it => it.clashes) / 2,  // Each is counted from both of its sides.
    },
    needing_me: all.filter(it => it.experiment.is_mine and is_stuck(it)),
    scope,
    listings: all.filter(it => is_in(scope, it.experiment, caller.today)),
  }
}

fn listings(db: State, caller: Caller) -> List<Listing> {
  upcoming = lasting_until(db, caller, caller.today)
  db.experiments.all().map(row => {
    experiment = summarize(db, caller, row.key(), row.value())
    count = if experiment.stage.is_over() {
      ClashCount {}
    } else {
      ClashCount.of(experiment.proposal.trial, upcoming, caller.today)
    }

    Listing { experiment, clashes: count.clashes, blockers: count.blockers }
  })
}

fn is_stuck(listing: Listing) -> Bool {
  listing.blockers > 0 or listing.experiment.stage is :overdue | :sent_back
}

// A proposal that was never approved is past once its days are, even if its owner has left.
fn is_in(scope: Scope, experiment: Summary, today: Date) -> Bool {
  is_past = experiment.stage is :withdrawn or experiment.proposal.trial.period.last_day < today
  match scope {
    :current => not is_past
    :mine => experiment.is_mine
    :past => is_past
  }
}
