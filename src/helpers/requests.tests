// What a person asks the server to do with an experiment, for a scene that skips the page.
//
// `Server.FILE.NAME(…)` makes the call that the page would. A client's `send` sends it and returns
// the result, or fails as it would on the page. `post_call` returns the whole reply.
import calls { CallError, Edit, Seen }
import server/scenarios { TestClient }
import ../../share/proposal { Proposal, Stage }
import ../access { Version }
import ../experiments { Standing }
import ../reviews
import ../summary { Summary }
import ./users { signed_in }

pub fn shown(member: TestClient, number: Int) -> Summary {
  member.send(Server.experiments.one(number))
}

// What a decision says that its sender saw. By default, that's the experiment as it was proposed.
pub fn version(number: Int, revision: Int = 1, is_running: Bool = false) -> Seen<Version> {
  Seen.of(Version { number, revision, is_running })
}

// What an edit says that its sender saw.
pub fn standing(number: Int, stage: Stage) -> Seen<Standing> { Seen.of(Standing { number, stage }) }

// Has the owner propose an experiment and the admin approve it, and returns its number.
pub fn approved(owner: TestClient, proposal: Proposal) -> Int {
  number = owner.send(Server.experiments.propose(proposal))
  signed_in("admin").send(Server.reviews.approve(version(number)))
  number
}

// Edits the experiment as it now is.
pub fn revise_to(member: TestClient, number: Int, proposal: Proposal) {
  was = shown(member, number)
  change = Edit.of(was.proposal, proposal)
  _ = member.send(Server.experiments.revise(standing(number, was.stage), change))
}

pub type Decision = approve | send_back(reason: Text) | resubmit | withdraw

// Decides on the experiment as it now is.
pub fn decide(member: TestClient, number: Int, decision: Decision) fails CallError {
  experiment = shown(member, number)
  seen = version(number, revision: experiment.revision, is_running: experiment.stage is :running)
  match decision {
    :approve => member.send(Server.reviews.approve(seen))
    :send_back(reason) => member.send(Server.reviews.send_back(seen, reason))
    :resubmit => member.send(Server.experiments.resubmit(seen))
    :withdraw => member.send(Server.experiments.withdraw(seen))
  }
}
