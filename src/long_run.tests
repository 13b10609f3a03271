// Four people propose, edit and decide while days pass, and the real server has to do just what the
// plain model in model.tests does.
import calls { CallError, Edit }
import random { Rng }
import sim
import server/scenarios { TestClient, kill, move_clock, start }
import ./access { Version }
import ./board { Scope }
import ./calendar
import ./draws { Step, steps_per_run }
import ./experiments
import ./helpers/chance { one_of }
import ./helpers/requests { standing, version }
import ./helpers/users { id_of, invited, signed_in }
import ./history
import ./main { play }
import ./model { Model, Person, Refusal, Request, Visit, reason_for_sending_back, visits }
import ./model_screens { Viewer }
import ./people
import ./reviews
import ./roles { Role }

data Team { clients: List<TestClient>, admin: TestClient, gils_id: Text }

fn Team.new(model: Model) -> Team {
  clients = Person.all.map(
    it => invited(it.name, role: if model.analysts.has(it) { :analyst } else { :member })
  )
  admin = signed_in("admin")
  Team { clients, admin, gils_id: id_of(admin, "gil") }
}

fn send(client: TestClient, request: Request) fails CallError {
  match request {
    :propose(proposal) => _ = client.send(Server.experiments.propose(proposal))
    :revise(number, stage, was, now) =>
      _ = client.send(Server.experiments.revise(standing(number, stage), Edit.of(was, now)))
    :comment(number, text) => client.send(Server.history.comment(number, text))
    :decide(action, number, revision, is_running) => {
      seen = version(number, revision: revision, is_running: is_running)
      match action {
        :approve => client.send(Server.reviews.approve(seen))
        :send_back => client.send(Server.reviews.send_back(seen, reason_for_sending_back))
        :resubmit => client.send(Server.experiments.resubmit(seen))
        :withdraw => client.send(Server.experiments.withdraw(seen))
        :revise => panic("an edit isn't a decision")
      }
    }
  }
}

fn refusal_of(client: TestClient, request: Request) -> Refusal? {
  send(client, request) catch error {
    if error.kind is :not_found { return :not_found }
    if error.kind is :forbidden { return :forbidden }
    if error.code == "changed_elsewhere" { return :changed_since }
    if error.message.starts_with("It clashes with") { return :blocked }
    if (error.field else "").starts_with("trial.period.") { return :bad_dates }
    panic("nothing should be refused with: {error}")
  }

  none
}

// `model` is as it was before the step.
fn Team.take_step(self, model: Model, step: Step) {
  match step {
    :ask(person, request) => {
      reasons = model.refusals(person, request)
      match refusal_of(@clients[Int(person)], request) {
        some(reason) => expect reasons.has(reason)
        none => expect reasons == []
      }
    }
    :approve_all(person, listed) => @check_approving_all(model, person, listed)
    :pass(hours) => move_clock(1h * hours)
    :switch_role => {
      role: Role = if model.analysts.has(:gil) { :member } else { :analyst }
      @admin.send(Server.people.set_role(@gils_id, role))
    }
    :crash => {
      kill()
      start([])
    }
  }
}

fn Team.check_approving_all(self, take model: Model, person: Person, listed: [(Int, Int)]) {
  client = @clients[Int(person)]
  request =
    Server.reviews.approve_all(listed.map(((number, revision)) => Version { number, revision }))
  if not model.analysts.has(person) {
    expect client.send(request) fails e and e.kind is :forbidden
    return
  }

  (tally, approved) = (client.send(request), model.approve_all(person, listed))
  expect tally.approved == approved
  expect tally.left_out.map(it => it.number)
    == listed.map(it => it.0).filter(it => not approved.has(it))
}

fn Team.viewer(self, person: Person) -> Viewer { Viewer { person, client: @clients[Int(person)] } }

// An owner sees the preview of a trial before they save it.
fn Team.look_before(self, model: Model, step: Step) {
  match step {
    :ask(person, :propose(proposal)) => @viewer(person).check_preview(model, none, proposal.trial)
    :ask(person, :revise(number, _, _, now)) => {
      row = model.rows[number - 1]
      if model.may(person, :revise, row) { @viewer(person).check_preview(model, row, now.trial) }
    }
    else => {}
  }
}

// Somebody opens each of the screens.
fn Team.look_around(self, edit rng: Rng, model: Model) {
  viewer = @viewer(one_of(edit rng, Person.all))
  viewer.check_board(model, one_of(edit rng, Scope.all))
  viewer.check_queue(model)
  if rng.choice(model.rows) is some(row) { viewer.check_experiment(model, row) }
  viewer.check_calendar(model, model.day(rng.below(11) - 5).year_month(), rng.chance(0.5))
  viewer.check_lookup(model, draws.customer(edit rng), model.day(rng.below(6) - 1))
}

// The harm itself, judged by the server's calendar and none of the model's rules. `given` has each
// value that a customer has had for a setting on a day, at any hour of that day. That's none
// for the usual value, which a control group is promised.
fn Team.check_nobody_gets_two_values(self, edit given: Map<(Text, Visit), Text?>) {
  sheet = @admin.send(Server.calendar.sheet(none, false))
  for experiment in sheet.lanes.flat_map(lane => lane.experiments) {
    trial = experiment.proposal.trial
    for visit, group in visits(trial) {
      if visit.1 != sheet.today { continue }
      value: Text? = if group is :trial { trial.value } else { none }
      expect given.get_or_insert((trial.setting, visit), value) == value
    }
  }
}

test "over a long run, the server accepts and shows just what the model does" (seed: sim.Seed)
    with scenarios {
  set_time_limit(5m)
  play(() => {
    var model = Model {}, given = Map<(Text, Visit), Text?>()
    var for_steps = random.new(seed), for_looks = random.stream(seed, 1)

    // A run lasts about two weeks, so this has it cross into April, and end before its sessions do.
    move_clock(23 * 24h)
    model.hours += 23 * 24
    team = Team(model)
    for _ in 0..steps_per_run {
      step = draws.step(edit for_steps, model)
      team.look_before(model, step)
      team.take_step(model, step)
      draws.follow(edit model, step)
      team.look_around(edit for_looks, model)
      team.check_nobody_gets_two_values(edit given)
    }

    for row in model.rows { team.viewer(row.owner).check_experiment(model, row) }
  })
}
