import tasks
import server/scenarios { TestClient, wait }
import ../share/samples { green_button, orange_button }
import ./account { joined }
import ./main { play }
import ./people { invited }
import ./experiments

pub fn analyst(name: Str) -> TestClient { invited(name, :analyst).0 }

pub fn version(number: Int, revision: Int = 1) -> Seen<Version> {
  Seen.of(Version { number, revision })
}

test "only an analyst can approve, and not their own experiment" with scenarios {
  play(() => {
    (bo, eva, gil) = (joined("bo"), analyst("eva"), analyst("gil"))
    approving =
      Server.reviews.approve(version(eva.send(Server.experiments.propose(green_button()))))
    expect bo.send(approving) fails e and e.message == "Only an analyst can review an experiment."
    expect eva.send(approving) fails e and e.message.contains("Another analyst has to review")
    gil.send(approving)
    expect gil.send(approving) fails e and e.message == "It has already been approved."
    expect gil.send(Server.reviews.approve(version(2))) fails e and e.kind is :not_found
  })
}

test "an experiment that clashes with an approved one is refused, by name" with scenarios {
  play(() => {
    (ann, eva) = (joined("ann"), analyst("eva"))
    green = ann.send(Server.experiments.propose(green_button()))
    orange = ann.send(Server.experiments.propose(orange_button()))
    eva.send(Server.reviews.approve(version(green)))
    expect eva.send(Server.reviews.approve(version(orange))) fails e
      and e.message == "It clashes with “Green button”, which has been approved."
  })
}

test "two analysts approve rival experiments at once, and exactly one succeeds" with scenarios {
  play(() => {
    (ann, analysts) = (joined("ann"), [analyst("eva"), analyst("gil")])
    numbers = [green_button(), orange_button()].map(it => ann.send(Server.experiments.propose(it)))
    simulate(only: [], () => {
      replies =
        tasks.map_index(2, i => analysts[i].post_call(Server.reviews.approve(version(numbers[i]))))
      expect replies.count(reply => reply.status() < 300) == 1
    })
  })
}

test "an experiment can be approved until its first day begins in Brasília" with scenarios {
  play(() => {
    (ann, eva) = (joined("ann"), analyst("eva"))
    for _ in 0..2 { _ = ann.send(Server.experiments.propose(green_button())) }
    wait(6 * 24h + 17h)  // It's 23:00 on March 7 there, and already March 8 in UTC.
    eva.send(Server.reviews.approve(version(1)))
    wait(1h)
    expect eva.send(Server.reviews.approve(version(2))) fails e
      and e.message.contains("Its first day has come")
  })
}
