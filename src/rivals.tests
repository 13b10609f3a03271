// These test what a release does with rows that it didn't save itself, as when they come from a
// backup, or from a release that had a bug.
import server/rules
import server/saved_state
import server/scenarios { anonymous, becomes_true, checkpoint, start_build, stored_rows }
import server/store
import ../share/proposal { Status }
import ../share/samples { days, during, green_button, orange_button }
import ./main
import ./state { Entry, ExperimentIndexes, UserName }

// It saves the same tables as State does, and has no rules.
type CarelessState {
  names: store.Table<Text, UserName> = store.Table(),
  experiments: store.Table<Int, Experiment, store.InMemory, ExperimentIndexes> = store.Table(),
  history: store.Table<(Int, Text), Entry> = store.Table(),
}

CarelessState is store.Tables

CarelessState is saved_state.Stored {
  keeps_members = true
  keeps_jobs = true

  fn rules(_before: CarelessState, _after: CarelessState, edit _tx: saved_state.Tx) {}
}

const careless_database = saved_state.Database<CarelessState>.new()

// Saves the green button as approved, and the orange one with this status.
fn save_carelessly(status: Status) {
  with saved_state.Store = careless_database.open(state.store_options) {
    careless_database.change(rules.no_caller(), (db, _) => {
      db.experiments.put(1, Experiment {
        owner_id: "ann",
        proposal: green_button(),
        status: :approved,
      })

      db.experiments.put(2, Experiment { owner_id: "bo", proposal: orange_button(), status })
    })
  }
}

// With ORANGE set to a status, this plays an earlier release that saves those two rows and stops.
fn either_build() -> u8 {
  status = Status.from_name(Env.get("ORANGE") else "") else return main.main()
  save_carelessly(status) catch _ { return 1 }
  0
}

fn deploy_over(orange: Status) {
  since = checkpoint()
  start_build(0, ["ORANGE={orange.name}"])
  expect becomes_true(10s, () => since.exit_codes() == [0])
  start_build(1, ["ORANGE="])
}

test "a release doesn't start with approved experiments that clash" with scenarios {
  scenarios.run(either_build, autostart: false, () => {
    since = checkpoint()
    deploy_over(:approved)
    expect becomes_true(10s, () => since.exit_codes() == [0, 2])
    expect since.was_logged(`break its invariant "approved experiments never clash"`)
    expect stored_rows("experiments").size == 2
  })
}

test "a release starts if only one side of a clash is approved" with scenarios {
  scenarios.run(either_build, autostart: false, () => {
    deploy_over(each(Status.waiting, Status.sent_back, Status.withdrawn))
    expect becomes_true(10s, () => anonymous().get("/healthz").end is :status(200))
    expect stored_rows("experiments").size == 2
  })
}

// At a start the other guard finds a clash first, so the scenes above never see this one refuse.
test "the check of all the rows finds a clash wherever it is, and only between approved ones" {
  (green_status, orange_status) = (each(Status.all), each(Status.all))
  (green, orange) = each((1, 2), (3, 1), (2, 3))
  var db = State {}
  for number in 1..=3 {
    proposal = during(green_button(), days(1, 2))
    db.experiments.put(number, Experiment { owner_id: "cy", proposal, status: :approved })
  }

  db.experiments.put(green, Experiment {
    owner_id: "ann",
    proposal: green_button(),
    status: green_status,
  })

  db.experiments.put(orange, Experiment {
    owner_id: "bo",
    proposal: orange_button(),
    status: orange_status,
  })

  expect are_all_clear(db) == (green_status is not :approved or orange_status is not :approved)
}
