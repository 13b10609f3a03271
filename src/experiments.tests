import server/scenarios { anonymous, kill, start }
import ../share/samples { days, green_button }
import ../share/trial { Trial }
import ./account { joined }
import ./main { play }

test "a proposal is saved once, even if it's sent again after the server is killed" with scenarios {
  play(() => {
    ann = joined("ann")
    same_call = ann.with_header("idempotency-key", "k1")
    expect same_call.send(Server.experiments.propose(green_button())) == 1
    kill()
    start([])
    expect same_call.send(Server.experiments.propose(green_button())) == 1
    expect ann.send(Server.experiments.list()) == [green_button()]
    expect anonymous().send(Server.experiments.list()) fails e and e.kind is :signed_out
  })
}

test "a proposal has to start after today" with scenarios {
  play(() => {
    (ann, green) = (joined("ann"), green_button())
    from_today = Proposal { ..green, trial: Trial { ..green.trial, period: days(1, 9) } }
    from_tomorrow = Proposal { ..green, trial: Trial { ..green.trial, period: days(2, 9) } }
    expect ann.send(Server.experiments.propose(from_today)) fails e
      and e.message.contains("after today")
    expect ann.send(Server.experiments.propose(from_tomorrow)) == 1
  })
}
