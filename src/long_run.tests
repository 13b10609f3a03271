// Four people propose, edit and decide while days pass, and the real server has to do just what the
// plain model in model.tests does.
import calls { CallError, Edit }
import random
import sim
import server/scenarios { TestClient, kill, move_clock, start }
import ./account { signed_in }
import ./draws { Step, steps_per_run }
import ./experiments
import ./history
import ./main { play }
import ./model { Model, Person, Refusal, Request, reason_for_sending_back }
import ./people { invited }
import ./reviews { version }
import ./roles { Role }

data Team { clients: List<TestClient>, admin: TestClient, gils_id: Text }

fn Team.new(model: Model) -> Team {
  members = Person.all.map(
    it => invited(it.name, role: if model.analysts.has(it) { :analyst } else { :member })
  )
  Team {
    clients: members.map(it => it.0),
    admin: signed_in("admin"),
    gils_id: members[Int(Person.gil)].1,
  }
}

fn send(client: TestClient, request: Request) fails CallError {
  match request {
    :propose(proposal) => _ = client.send(Server.experiments.propose(proposal))
    :revise(number, was, now) =>
      _ = client.send(Server.experiments.revise(number, Edit.of(was, now)))
    :comment(number, text) => client.send(Server.history.comment(number, text))
    :decide(action, number, revision) => {
      seen = version(number, revision: revision)
      match action {
        :approve => client.send(Server.reviews.approve(seen))
        :send_back => client.send(Server.reviews.send_back(seen, reason_for_sending_back))
        :resubmit => client.send(Server.experiments.resubmit(seen))
        :withdraw => client.send(Server.experiments.withdraw(seen))
        :revise => panic("an edit isn't a decision")
      }
    }
  }
}

fn refusal_of(client: TestClient, request: Request) -> Refusal? {
  send(client, request) catch error {
    if error.kind is :not_found { return :not_found }
    if error.kind is :forbidden { return :forbidden }
    if error.code == "changed_elsewhere" { return :changed_since }
    if error.message.starts_with("It clashes with") { return :blocked }
    if (error.field else "").starts_with("trial.period.") { return :bad_dates }
    panic("nothing should be refused with: {error}")
  }

  none
}

// `model` is as it was before the step.
fn Team.take_step(self, model: Model, step: Step) {
  match step {
    :ask(person, request) => {
      reasons = model.refusals(person, request)
      match refusal_of(@clients[Int(person)], request) {
        some(reason) => expect reasons.has(reason)
        none => expect reasons == []
      }
    }
    :pass(hours) => move_clock(1h * hours)
    :switch_role => {
      role: Role = if model.analysts.has(:gil) { :member } else { :analyst }
      @admin.send(Server.people.set_role(@gils_id, role))
    }
    :crash => {
      kill()
      start([])
    }
  }
}

test "over a long run, the server accepts and records just what the model does" (seed: sim.Seed)
    with scenarios {
  set_time_limit(5m)
  play(() => {
    var model = Model {}, rng = random.new(seed)
    team = Team(model)
    for _ in 0..steps_per_run {
      step = draws.step(edit rng, model)
      team.take_step(model, step)
      draws.follow(edit model, step)
    }

    for row in model.rows {
      told = team.admin.send(Server.history.of(row.number)).map(it => (it.author, it.event))
      expect told == row.history.map(((person, event)) => (Text(person.name), event))
    }
  })
}
