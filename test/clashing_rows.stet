// Starts the built server on rows that it didn't save itself, as when they come from a backup, or
// from a release that had a bug. It has to refuse them only if both sides of a clash are approved.
//
// The server may skip its check on rows from a program that has its invariants built in. So this
// can't be a scene, and mustn't import src/state.stet.
import exec
import io
import time { Date }
import server/rules
import server/saved_state
import server/store
import ../share/audience { AgeRange, Audience }
import ../share/period { Period }
import ../share/proposal { Proposal, Status }
import ../share/trial { Trial, TrialValue }

// A row as src/state.stet saves it.
data Experiment { owner_id: Text, proposal: Proposal, status: Status, revision: Int = 1 }

type CarelessState { experiments: store.Table<Int, Experiment> = store.Table() }

CarelessState is store.Tables

CarelessState is saved_state.Stored {
  fn rules(_before: CarelessState, _after: CarelessState, edit _tx: saved_state.Tx) {}
}

const careless_database = saved_state.Database<CarelessState>.new()

fn button(value: TrialValue, status: Status) -> Experiment {
  day = Date { year: 2027, month: 3, day: 8 }
  trial = Trial {
    setting: "checkout.button_color",
    value,
    audience: Audience {
      plans: [:plus],
      regions: [:sul],
      ages: AgeRange { youngest: 0, oldest: none },
    },
    period: Period { first_day: day, last_day: day },
  }

  Experiment {
    owner_id: "ann",
    proposal: Proposal { title: "A button", hypothesis: "", trial },
    status,
  }
}

// Saves an approved experiment, and its rival with this status.
fn save_carelessly(status: Status) {
  with saved_state.Store = careless_database.open() {
    careless_database.change(rules.no_caller(), (db, _) => {
      db.experiments.put(1, button("green", :approved))
      db.experiments.put(2, button("orange", status))
    })
  }
}

type Listening {}

// Returns what the server logged if it exits, or none if it gets as far as listening. It's then
// stopped.
fn refusal_to_start() -> Text? {
  server = exec.any_program(Env.get("PROGRAM") else panic("run this with `stet test --scripts`"))
  stop = exec.StopOptions { error_bytes: 10_000 }
  ended = exec.run_streaming(server, timeout: 1m, stop: stop, printed => {
    if printed.contains("ready") { fail Listening {} }
  }) catch Listening(_) {
    return none
  }

  ended.error.utf8_lossy()
}

fn main() {
  if io.exists("data") or Env.get("DATA") is not none { panic("this would overwrite a real store") }
  for status in [Status.waiting, :sent_back, :withdrawn] {
    save_carelessly(status)
    if refusal_to_start() is some(log) {
      Console.print(log)
      panic("it didn't start, though only one side of the clash is approved")
    }

    io.remove_tree("data")
  }

  save_carelessly(:approved)
  log = refusal_to_start() else panic("it started with approved experiments that clash")
  if not log.contains(`break its invariant "approved experiments never clash"`) {
    Console.print(log)
    panic("it stopped for some other reason")
  }
}
