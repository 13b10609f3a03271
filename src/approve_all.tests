// Approving everything that's ready in one go. In the company, number 12 is Ana's "Grid", 13 is
// Bruno's "List", and 5 is his "Boleto for firms".
import tasks
import server/scenarios { TestClient, anonymous, move_clock }
import ../share/event { Event }
import ../share/proposal { Proposal, Stage }
import ./access { Version }
import ./account { signed_in }
import ./company { company, company_with_three_ready }
import ./experiments { revise_to, shown }
import ./history { act }
import ./main { play }
import ./reviews { LeftOut, Tally }

// Each is as it was proposed.
fn listed(numbers: [Int]) -> List<Version> {
  numbers.map(number => Version { number, revision: 1 })
}

fn stages(viewer: TestClient, numbers: [Int]) -> List<Stage> {
  numbers.map(number => shown(viewer, number).stage)
}

// Who did what to an experiment after it was proposed.
fn later_entries(viewer: TestClient, number: Int) -> List<(Text, Event)> {
  viewer.send(Server.history.of(number))[1..].map(it => (it.author, it.event))
}

test "a member's request is refused, and so is a visitor's" with scenarios {
  play(() => {
    team = company_with_three_ready()
    request = Server.reviews.approve_all(listed([12, 13, 5]))
    expect team.carla.send(request) fails e and e.kind is :forbidden
    expect anonymous().send(request) fails e and e.kind is :signed_out
    expect stages(team.eva, [12, 13, 5]) == [:waiting, :waiting, :waiting]
    expect signed_in("admin").send(request) == Tally { approved: [12, 13, 5] }
  })
}

test "a request can't get anything approved that its own button couldn't" with scenarios {
  play(() => {
    team = company_with_three_ready()
    own = team.eva.send(Server.experiments.propose(shown(team.eva, 9).proposal))
    tally = team.eva.send(Server.reviews.approve_all(listed([own, 8, 10, 99, 12, 12])))
    expect tally.approved == [12]
    expect tally.left_out.map(it => (it.number, it.reason)) == [
      (own, "Another analyst has to review your own experiment."),
      (8, "It clashes with “Guided tour”, which has been approved."),
      (10, "Its first day has come, so its owner has to choose new dates."),
      (99, "There's no experiment number 99."),
      (12, "It has already been approved."),
    ]
    expect later_entries(team.eva, 12) == [("Eva Rocha", :approved)]
    expect [own, 8, 10].all(number => later_entries(team.eva, number).is_empty())
  })
}

test "of two ready proposals that clash, the first is approved and the other is left out"
    with scenarios {
  play(() => {
    eva = company().eva
    reason = "It clashes with “Guided tour”, which has been approved."
    expect eva.send(Server.reviews.approve_all(listed([7, 8, 5])))
      == Tally { approved: [7, 5], left_out: [LeftOut { number: 8, reason }] }
    expect stages(eva, [7, 8, 5]) == [:scheduled, :waiting, :scheduled]
  })
}

test "one that has changed since it was listed is left out, even if it's ready again"
    with scenarios {
  play(() => {
    team = company_with_three_ready()
    if each(true, false) {
      revise_to(team.ana, 12, Proposal { ..shown(team.ana, 12).proposal, hypothesis: "Tidier." })
    } else {
      act(signed_in("admin"), 12, :send_back)
      act(team.ana, 12, :resubmit)
    }

    reason = "It has changed since it was listed."
    expect team.eva.send(Server.reviews.approve_all(listed([12, 13, 5])))
      == Tally { approved: [13, 5], left_out: [LeftOut { number: 12, reason }] }
    expect shown(team.eva, 12).stage is :waiting
  })
}

test "those whose first day has come since they were listed are left out" with scenarios {
  play(() => {
    eva = company_with_three_ready().eva
    move_clock(3 * 24h)
    tally = eva.send(Server.reviews.approve_all(listed([12, 13, 5])))
    expect tally.approved == [5] and tally.left_out.map(it => it.number) == [12, 13]
    expect stages(eva, [12, 13, 5]) == [:overdue, :overdue, :scheduled]
  })
}

test "two analysts approve all at once, and each is told of just their own approvals"
    with scenarios {
  play(() => {
    analysts = [company().eva, signed_in("admin")]
    names: List<Text> = ["Eva Rocha", "Admin"]
    lists = [listed([7, 5]), listed([8, 5])]
    simulate(only: [], () => {
      tallies = tasks.map_index(2, i => analysts[i].send(Server.reviews.approve_all(lists[i])))
      expect tallies.map(it => (it.approved.size, it.left_out.size)).sorted() == [(0, 2), (2, 0)]
      for i, tally in tallies {
        in_their_name =
          [7, 8, 5].filter(number => later_entries(analysts[i], number) == [(names[i], :approved)])
        expect tally.approved == in_their_name
      }
    })
  })
}

test "a press is saved once and its repeat has the same count, even if the server crashes"
    with scenarios {
  play(() => {
    eva = company_with_three_ready().eva
    request = Server.reviews.approve_all(listed([12, 13, 5]))
    same_call = eva.with_header("idempotency-key", "approving-all")
    _ = simulate(() => same_call.post_call(request))
    expect same_call.send(request) == Tally { approved: [12, 13, 5] }
    for number in [12, 13, 5] {
      expect later_entries(eva, number) == [("Eva Rocha", :approved)]
    }
  })
}
