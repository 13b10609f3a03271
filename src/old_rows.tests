// Starts the server on rows in the shape that was saved before there were buckets.
import server/rules
import server/saved_state
import server/scenarios
import server/store
import ../share/audience { Audience }
import ../share/event { Effect, Revision }
import ../share/period { Period }
import ../share/proposal { Proposal, Status }
import ../share/samples { days, during, green_button, march, split }
import ../share/trial { Trial }
import ./clashes
import ./helpers/company { proposals }
import ./helpers/requests { shown }
import ./helpers/users { signed_in }
import ./history
import ./main { play_after }

data OldTrial { setting: Text, value: Text, audience: Audience, period: Period }
data OldProposal { title: Text, hypothesis: Text, trial: OldTrial }
data OldExperiment { owner_id: Text, proposal: OldProposal, status: Status, revision: Int }
data OldRevision { was: OldProposal, now: OldProposal, effect: Effect }
type OldEvent = proposed | edited(OldRevision) | approved
data OldEntry { author_id: Text, at: Moment, event: OldEvent }

type OldState {
  experiments: store.Table<Int, OldExperiment> = store.Table(),
  history: store.Table<(Int, Text), OldEntry> = store.Table(),
}

OldState is store.Tables

OldState is saved_state.Stored {
  fn rules(_before: OldState, _after: OldState, edit _tx: saved_state.Tx) {}
}

const old_database = saved_state.Database<OldState>.new()

fn OldProposal.new(proposal: Proposal) -> OldProposal {
  Trial { setting, value, audience, period, buckets: _ } = proposal.trial
  trial = OldTrial { setting, value, audience, period }
  OldProposal { title: proposal.title, hypothesis: proposal.hypothesis, trial }
}

fn longer_green_button() -> Proposal { during(green_button(), days(8, 28)) }

// Saves the company's green, orange and purple buttons, and a history for the green one.
fn save_old_rows() {
  statuses: [Status] = [:approved, :waiting, :approved]
  (was, now) = (OldProposal(longer_green_button()), OldProposal(green_button()))
  events: List<OldEvent> = [
    :proposed,
    :approved,
    :edited(OldRevision { was, now, effect: :keeps_approval }),
  ]
  with saved_state.Store = old_database.open() {
    old_database.change(rules.no_caller(), (db, _) => {
      for i, status in statuses {
        proposal = OldProposal(proposals()[i])
        db.experiments.put(i + 1, OldExperiment { owner_id: "ana", proposal, status, revision: 3 })
      }

      for i, event in events {
        db.history.put((1, "{i}"), OldEntry {
          author_id: "ana",
          at: march(1).start_of_day(),
          event,
        })
      }
    })
  }
}

test "rows from before buckets open at trial 0–99, with their stages, histories and clashes"
    with scenarios {
  play_after(
    () => save_old_rows(),
    () => {
      admin = signed_in("admin")
      opened = [1, 2, 3].map(number => shown(admin, number))
      expect opened.all(it => it.proposal.trial.buckets == split((0, 99)))
      expect opened.map(it => it.proposal) == proposals()[..3]
      expect opened.map(it => it.stage) == [:scheduled, :waiting, :scheduled]

      cut = Revision { was: longer_green_button(), now: green_button(), effect: :keeps_approval }
      expect admin.send(Server.history.of(1)).map(it => it.event)
        == [:proposed, :approved, :edited(cut)]

      outlook = admin.send(Server.clashes.of(2)) else panic("it's in review")
      expect outlook.conflicts.map(it => it.rival.number) == [1, 3]
      expect outlook.ways_out.map(it => it.remedy.change)
        == [:postponed, :plans, :regions, :ages, :first_day, :plans]
    },
  )
}
