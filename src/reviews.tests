import calls { Edit }
import tasks
import test_tabs { css }
import server/scenarios { move_clock, wait }
import ../share/event { Event }
import ../share/samples { days, during, green_button, in_buckets, orange_button, split }
import ./experiments
import ./helpers/company { company }
import ./helpers/requests { decide, revise_to, shown, standing, version }
import ./helpers/screens { toasts }
import ./helpers/users { id_of, invited, signed_in }
import ./history
import ./main { play }
import ./people

test "only an analyst can approve, and not their own experiment" with scenarios {
  play(() => {
    (bo, eva, gil) = (invited("bo"), invited("eva", :analyst), invited("gil", :analyst))
    approving =
      Server.reviews.approve(version(eva.send(Server.experiments.propose(green_button()))))
    expect bo.send(approving) fails e and e.message == "Only an analyst can review an experiment."
    expect eva.send(approving) fails e and e.message.contains("Another analyst has to review")
    gil.send(approving)
    expect gil.send(approving) fails e and e.message == "It has already been approved."
    expect gil.send(Server.reviews.approve(version(2))) fails e and e.kind is :not_found
  })
}

test "an experiment that clashes with an approved one is refused, by name" with scenarios {
  play(() => {
    (ann, eva) = (invited("ann"), invited("eva", :analyst))
    green = ann.send(Server.experiments.propose(green_button()))
    orange = ann.send(Server.experiments.propose(orange_button()))
    eva.send(Server.reviews.approve(version(green)))
    expect eva.send(Server.reviews.approve(version(orange))) fails e
      and e.message == "It clashes with “Green button”, which has been approved."
  })
}

test "two analysts approve rival experiments at once, and exactly one succeeds" with scenarios {
  play(() => {
    (ann, analysts) = (invited("ann"), [invited("eva", :analyst), invited("gil", :analyst)])
    rival = each(orange_button(), in_buckets(green_button(), split((0, 9), control: (10, 19))))
    numbers = [green_button(), rival].map(it => ann.send(Server.experiments.propose(it)))
    simulate(only: [], () => {
      replies =
        tasks.map_index(2, i => analysts[i].post_call(Server.reviews.approve(version(numbers[i]))))
      expect replies.count(reply => reply.status() < 300) == 1
    })
  })
}

test "an experiment can be approved until its first day begins in Brasília" with scenarios {
  play(() => {
    (ann, eva) = (invited("ann"), invited("eva", :analyst))
    for _ in 0..2 { _ = ann.send(Server.experiments.propose(green_button())) }
    wait(6 * 24h + 17h)  // It's 23:00 on March 7 there, and already March 8 in UTC.
    eva.send(Server.reviews.approve(version(1)))
    wait(1h)
    expect eva.send(Server.reviews.approve(version(2))) fails e
      and e.message.contains("Its first day has come")
  })
}

test "an owner widens while an analyst approves, and the wider one is never left approved"
    with scenarios {
  play(() => {
    (ann, eva) = (invited("ann"), invited("eva", :analyst))
    number = ann.send(Server.experiments.propose(green_button()))
    wider = during(green_button(), days(8, 31))
    simulate(only: [], () => {
      replies = tasks.map_index(2, i => {
        if i == 0 {
          return eva.post_call(Server.reviews.approve(version(number)))
        }

        change = Edit.of(green_button(), wider)
        ann.post_call(Server.experiments.revise(standing(number, :waiting), change))
      })

      // Whichever comes second is refused, since its sender hadn't seen the first.
      expect replies.count(reply => reply.status() < 300) == 1
      after = shown(ann, number)
      if replies[0].status() < 300 {
        expect after.proposal == green_button() and after.stage is :scheduled
      } else {
        expect after.proposal == wider and after.stage is :waiting
      }
    })
  })
}

test "of three decisions at once on the same revision, just one is saved, and the history has that one"
    with scenarios {
  play(() => {
    (ann, admin) = (invited("ann"), signed_in("admin"))
    seen = version(ann.send(Server.experiments.propose(green_button())))
    events: List<Event> = [:approved, :sent_back("No."), :withdrawn]
    simulate(only: [], () => {
      replies = tasks.map_index(3, i => match i {
        0 => admin.post_call(Server.reviews.approve(seen))
        1 => admin.post_call(Server.reviews.send_back(seen, "No."))
        else => ann.post_call(Server.experiments.withdraw(seen))
      })

      expect replies.count(reply => reply.status() < 300) == 1
      winner = replies.find_where(reply => reply.status() < 300) else panic("one succeeded")
      expect ann.send(Server.history.of(1)).map(it => it.event) == [:proposed, events[winner]]
    })
  })
}

test "an approval is saved once and blocks its rival, even if the server crashes" with scenarios {
  play(() => {
    (ann, eva) = (invited("ann"), invited("eva", :analyst))
    green = ann.send(Server.experiments.propose(green_button()))
    orange = ann.send(Server.experiments.propose(orange_button()))
    same_call = eva.with_header("idempotency-key", "approving-green")
    _ = simulate(() => same_call.post_call(Server.reviews.approve(version(green))))
    same_call.send(Server.reviews.approve(version(green)))
    expect ann.send(Server.history.of(green)).map(it => it.event) == [:proposed, :approved]
    expect eva.send(Server.reviews.approve(version(orange))) fails e
      and e.message.contains("It clashes with")
  })
}

test "someone who has been demoted can't review, and someone who has left can't read"
    with scenarios {
  play(() => {
    (eva, admin) = (invited("eva", :analyst), signed_in("admin"))
    eva_id = id_of(admin, "eva")
    number = admin.send(Server.experiments.propose(green_button()))
    admin.send(Server.people.set_role(eva_id, :member))
    expect eva.send(Server.reviews.approve(version(number))) fails e and e.kind is :forbidden
    admin.send(Server.people.set_disabled(eva_id, true))
    expect eva.send(Server.experiments.one(number)) fails e and e.kind is :signed_out
  })
}

// ## Through the page

test "the queue has what's ready and what's blocked, and an approval moves its rival across"
    with scenarios, test_tabs {
  play(() => {
    tab = company().eva.open_tab("/review")
    expect tab.texts(css(".ready h3")) == ["Guided tour", "Two-step welcome", "Boleto for firms"]
    expect tab.texts(css(".ready-count")) == ["3"]
      and tab.is_visible("#7 · Carla Mendes · starts in 5 days")
    expect tab.texts(css(".ready .verdict"))
      == ["Approving this would block Two-step welcome", "Approving this would block Guided tour"]
    expect tab.texts(css(".blocked .verdict"))
      == ["Blocked by Green button", "Blocked by Purple for veterans"]

    tab.click("Approve Guided tour")
    expect tab.texts(css(".ready h3")) == ["Boleto for firms"]
      and tab.texts(css(".ready-count")) == ["1"]
    expect tab.texts(css(".blocked h3")) == ["Orange button", "Two-step welcome"]
    expect tab.is_disabled("Approve Two-step welcome")
  })
}

test "a proposal that starts tomorrow says so, and its approval is announced"
    with scenarios, test_tabs {
  play(() => {
    eva = company().eva
    move_clock(4 * 24h)
    tab = eva.open_tab("/review")
    expect tab.is_visible("#7 · Carla Mendes · starts tomorrow")
    tab.click("Approve Guided tour")
    expect toasts(tab) == ["“Guided tour” is on the calendar."]
  })
}

test "an analyst sees the buckets that they'd approve" with scenarios, test_tabs {
  play(() => {
    proposal = in_buckets(green_button(), split((50, 74), control: (0, 9)))
    _ = invited("ann").send(Server.experiments.propose(proposal))
    expect invited("eva", :analyst).open_tab("/review").texts(css(".terms")) == [
      "Free, Plus · Nordeste, Sudeste · Accounts 0 to 90 days old · Mar 8 – Mar 21, 2027",
      "Trial 50–74 (25%) · Control 0–9 (10%)",
    ]
  })
}

test "Approve is refused once if the owner has edited since the analyst looked"
    with scenarios, test_tabs {
  play(() => {
    team = company()
    tab = team.eva.open_tab("/review")
    tab.hide()
    revise_to(team.carla, 7, during(shown(team.carla, 7).proposal, days(10, 31)))
    tab.show()
    tab.click("Approve Guided tour")
    expect tab.has_text(css("body"), "has changed since") and shown(team.eva, 7).stage is :waiting
    tab.click("Approve Guided tour")
    expect shown(team.eva, 7).stage is :scheduled
  })
}

test "a member has no queue, and an analyst's leaves out their own" with scenarios, test_tabs {
  play(() => {
    (bo, eva) = (invited("bo"), invited("eva", :analyst))
    _ = eva.send(Server.experiments.propose(green_button()))
    expect eva.open_tab("/review").is_visible("Nothing is waiting for your approval.")
    expect bo.open_tab("/").count(css("a[href='/review']")) == 0
    expect bo.send(Server.reviews.queue()) fails e and e.kind is :forbidden
  })
}

test "a card with many clashes shows the blocking one first, and links to the rest"
    with scenarios, test_tabs {
  play(() => {
    (ann, eva) = (invited("ann"), invited("eva", :analyst))
    _ = ann.send(Server.experiments.propose(green_button()))
    for _ in 0..4 { _ = ann.send(Server.experiments.propose(orange_button())) }
    eva.send(Server.reviews.approve(version(5)))
    tab = eva.open_tab("/review")
    expect tab.texts(css(".blocked .verdict .status"))
      == ["Blocked by", "Also clashes with", "Also clashes with"]
    expect tab.is_visible("See all 4 clashes")
  })
}

const long_reason = "Legal has to see these two steps first, since they skip the terms."

test "whatever happens to a proposal, a reason that's being typed can still be read"
    with scenarios, test_tabs {
  play(() => {
    (team, admin) = (company(), signed_in("admin"))
    tab = team.eva.open_tab(each("/review", "/experiments/8"))
    tab.click("Send back Two-step welcome")
    tab.type("What should Ana Souza change?", long_reason)
    match each("blocked", "edited", "approved", "sent back", "withdrawn", "overdue") {
      "blocked" => decide(admin, 7, :approve)
      "edited" => revise_to(team.ana, 8, during(shown(team.ana, 8).proposal, days(20, 21)))
      "approved" => decide(admin, 8, :approve)
      "sent back" => decide(admin, 8, :send_back("Too broad."))
      "withdrawn" => decide(team.ana, 8, :withdraw)
      else => move_clock(17 * 24h)
    }

    wait(5s)
    expect tab.screen().contains(long_reason)
  })
}
