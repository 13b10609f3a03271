import calls { CallError }
import server/scenarios { TestClient, wait }
import ../share/event { Revision }
import ../share/samples { days, during, green_button, orange_button }
import ./access { Action }
import ./account { joined }
import ./experiments { approved, revise_to, shown }
import ./main { play }
import ./reviews { analyst, version }

fn act(member: TestClient, number: Int, action: Action) fails CallError {
  experiment = shown(member, number)
  seen = version(number, revision: experiment.revision)
  match action {
    :revise => revise_to(member, number, during(experiment.proposal, days(20, 21)))
    :withdraw => member.send(Server.experiments.withdraw(seen))
    :resubmit => member.send(Server.experiments.resubmit(seen))
    :approve => member.send(Server.reviews.approve(seen))
    :send_back => member.send(Server.reviews.send_back(seen, "Too broad."))
  }
}

test "the history has each step, with who took it" with scenarios {
  play(() => {
    (ann, bo, eva) = (joined("ann"), joined("bo"), analyst("eva"))
    number = ann.send(Server.experiments.propose(green_button()))
    _ = bo.send(Server.experiments.propose(orange_button()))
    act(eva, number, :send_back)
    bo.send(Server.history.comment(number, "I like it."))
    act(ann, number, :resubmit)
    act(eva, number, :approve)
    act(ann, number, :revise)
    act(ann, number, :withdraw)

    shorter = during(green_button(), days(20, 21))
    happenings = bo.send(Server.history.of(number))
    expect happenings.map(it => it.author) == ["ann", "eva", "bo", "ann", "eva", "ann", "ann"]
    expect happenings.map(it => it.event) == [
      :proposed,
      :sent_back("Too broad."),
      :commented("I like it."),
      :resubmitted,
      :approved,
      :edited(Revision { was: green_button(), now: shorter, effect: :keeps_approval }),
      :withdrawn,
    ]
    expect bo.send(Server.history.comment(3, "Hello?")) fails e and e.kind is :not_found
  })
}

test "withdrawing or sending back an approved experiment makes room for its rival" with scenarios {
  play(() => {
    (ann, bo, eva) = (joined("ann"), joined("bo"), analyst("eva"))
    green = approved(ann, green_button())
    orange = bo.send(Server.experiments.propose(orange_button()))
    if each(true, false) { act(ann, green, :withdraw) } else { act(eva, green, :send_back) }
    eva.send(Server.reviews.approve(version(orange)))
    expect act(eva, green, :approve) fails _
  })
}

test "at every stage, each person is offered just what the server then allows" with scenarios {
  play(() => {
    (ann, bo, eva) = (analyst("ann"), joined("bo"), analyst("eva"))
    number = ann.send(Server.experiments.propose(during(green_button(), days(2, 3))))
    match each(Action.revise, Action.withdraw, Action.approve, Action.send_back) {
      :revise => {}
      :withdraw => act(ann, number, :withdraw)
      step => act(eva, number, step)
    }

    wait(each(0h, 24h, 72h))
    action = each(Action.all)
    for member in [bo, eva, ann] {
      is_offered = shown(member, number).allowed.has(action)
      if is_offered {
        act(member, number, action)
      } else {
        expect act(member, number, action) fails e and e.kind is :forbidden
      }
    }
  })
}
