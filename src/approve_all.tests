// Approving everything that's ready in one go. In the company, number 12 is Ana's "Grid", 13 is
// Bruno's "List", and 5 is his "Boleto for firms".
import tasks
import test_tabs { BrowserTab, css }
import server/scenarios { TestClient, anonymous, becomes_true, move_clock, wait }
import ../share/event { Event }
import ../share/proposal { Proposal, Stage }
import ../share/samples { green_button, orange_button, split }
import ./access { Version }
import ./experiments
import ./helpers/company { company, company_with_three_ready, layout }
import ./helpers/requests { decide, revise_to, shown }
import ./helpers/screens { is_in_sight, toasts }
import ./helpers/users { id_of, invited, signed_in }
import ./history
import ./main { play }
import ./people
import ./reviews { LeftOut, Tally }

// Each is as it was proposed.
fn listed(numbers: [Int]) -> List<Version> {
  numbers.map(number => Version { number, revision: 1 })
}

fn stages(viewer: TestClient, numbers: [Int]) -> List<Stage> {
  numbers.map(number => shown(viewer, number).stage)
}

// Who did what to an experiment after it was proposed.
fn later_entries(viewer: TestClient, number: Int) -> List<(Text, Event)> {
  viewer.send(Server.history.of(number))[1..].map(it => (it.author, it.event))
}

test "a member's request is refused, and so is a visitor's" with scenarios {
  play(() => {
    team = company_with_three_ready()
    request = Server.reviews.approve_all(listed([12, 13, 5]))
    expect team.carla.send(request) fails e and e.kind is :forbidden
    expect anonymous().send(request) fails e and e.kind is :signed_out
    expect stages(team.eva, [12, 13, 5]) == [:waiting, :waiting, :waiting]
    expect signed_in("admin").send(request) == Tally { approved: [12, 13, 5] }
  })
}

test "an analyst who has been demoted is refused, even with an empty list" with scenarios {
  play(() => {
    (gil, admin) = (invited("gil", :analyst), signed_in("admin"))
    expect gil.send(Server.reviews.approve_all([])) == Tally {}
    admin.send(Server.people.set_role(id_of(admin, "gil"), :member))
    expect gil.send(Server.reviews.approve_all([])) fails e and e.kind is :forbidden
  })
}

test "a request can't get anything approved that its own button couldn't" with scenarios {
  play(() => {
    team = company_with_three_ready()
    own = team.eva.send(Server.experiments.propose(shown(team.eva, 9).proposal))
    tally = team.eva.send(Server.reviews.approve_all(listed([own, 8, 10, 99, 12, 12])))
    expect tally.approved == [12]
    expect tally.left_out.map(it => (it.number, it.reason)) == [
      (own, "Another analyst has to review your own experiment."),
      (8, "It clashes with “Guided tour”, which has been approved."),
      (10, "Its first day has come, so its owner has to choose new dates."),
      (99, "There's no experiment number 99."),
      (12, "It has already been approved."),
    ]
    expect later_entries(team.eva, 12) == [("Eva Rocha", :approved)]
    expect [own, 8, 10].all(number => later_entries(team.eva, number).is_empty())
  })
}

test "of two ready proposals that clash, the first is approved and the other is left out"
    with scenarios {
  play(() => {
    eva = company().eva
    reason = "It clashes with “Guided tour”, which has been approved."
    expect eva.send(Server.reviews.approve_all(listed([7, 8, 5])))
      == Tally { approved: [7, 5], left_out: [LeftOut { number: 8, reason }] }
    expect stages(eva, [7, 8, 5]) == [:scheduled, :waiting, :scheduled]
  })
}

test "one that has changed since it was listed is left out, even if it's ready again"
    with scenarios {
  play(() => {
    team = company_with_three_ready()
    if each(true, false) {
      revise_to(team.ana, 12, Proposal { ..shown(team.ana, 12).proposal, hypothesis: "Tidier." })
    } else {
      decide(signed_in("admin"), 12, :send_back("Too broad."))
      decide(team.ana, 12, :resubmit)
    }

    reason = "It has changed since it was listed."
    expect team.eva.send(Server.reviews.approve_all(listed([12, 13, 5])))
      == Tally { approved: [13, 5], left_out: [LeftOut { number: 12, reason }] }
    expect shown(team.eva, 12).stage is :waiting
  })
}

test "those whose first day has come since they were listed are left out" with scenarios {
  play(() => {
    eva = company_with_three_ready().eva
    move_clock(3 * 24h)
    tally = eva.send(Server.reviews.approve_all(listed([12, 13, 5])))
    expect tally.approved == [5] and tally.left_out.map(it => it.number) == [12, 13]
    expect stages(eva, [12, 13, 5]) == [:overdue, :overdue, :scheduled]
  })
}

test "two analysts approve all at once, and each is told of just their own approvals"
    with scenarios {
  play(() => {
    (ann, analysts) = (invited("ann"), [invited("eva", :analyst), signed_in("admin")])
    names: List<Text> = ["eva", "Admin"]
    for proposal in [green_button(), orange_button(), big_search()] {
      _ = ann.send(Server.experiments.propose(proposal))
    }

    // The first two clash, and both analysts list the third.
    lists = [listed([1, 3]), listed([2, 3])]
    simulate(only: [], () => {
      tallies = tasks.map_index(2, i => analysts[i].send(Server.reviews.approve_all(lists[i])))
      expect tallies.map(it => (it.approved.size, it.left_out.size)).sorted() == [(0, 2), (2, 0)]
      for i, tally in tallies {
        in_their_name =
          [1, 2, 3].filter(number => later_entries(analysts[i], number) == [(names[i], :approved)])
        expect tally.approved == in_their_name
      }
    })
  })
}

test "a press is saved once and its repeat has the same count, even if the server crashes"
    with scenarios {
  play(() => {
    eva = company_with_three_ready().eva
    request = Server.reviews.approve_all(listed([12, 13, 5]))
    same_call = eva.with_header("idempotency-key", "approving-all")
    _ = simulate(() => same_call.post_call(request))
    expect same_call.send(request) == Tally { approved: [12, 13, 5] }
    for number in [12, 13, 5] {
      expect later_entries(eva, number) == [("Eva Rocha", :approved)]
    }
  })
}

// ## Through the page

fn big_search() -> Proposal {
  var proposal = layout("Big search", "big", split((0, 99)))
  proposal.trial.setting = "search.box"
  proposal
}

fn button(tab: BrowserTab) -> List<Text> { tab.texts(css(".ready-heading > button")) }

// Returns their tab, with the confirmation open.
fn press_approve_all(analyst: TestClient) -> BrowserTab {
  tab = analyst.open_tab("/review")
  tab.click("Approve all 3")
  tab
}

test "the confirmation lists what's ready in the queue's order, and cancelling changes nothing"
    with scenarios, test_tabs {
  play(() => {
    eva = company_with_three_ready().eva
    tab = press_approve_all(eva)
    expect tab.texts(css("dialog li")) == ["Grid", "List", "Boleto for firms"]
    expect tab.count(css("dialog .alert")) == 0
    if each(true, false) { tab.click("Cancel") } else { tab.press("escape") }
    expect tab.count(css("dialog li")) == 0 and toasts(tab) == []
    expect stages(eva, [12, 13, 5]) == [:waiting, :waiting, :waiting]
    expect [12, 13, 5].all(number => later_entries(eva, number).is_empty())
  })
}

test "confirming approves them all in the analyst's name, and leaves the blocked ones"
    with scenarios, test_tabs {
  play(() => {
    eva = company_with_three_ready().eva
    tab = press_approve_all(eva)
    tab.click("Approve them")
    expect toasts(tab) == ["Approved 3 experiments."]
    expect stages(eva, [12, 13, 5, 2, 8])
      == [:scheduled, :scheduled, :scheduled, :waiting, :waiting]
    for number in [12, 13, 5] {
      expect later_entries(eva, number) == [("Eva Rocha", :approved)]
    }

    expect tab.is_visible("Nothing is waiting for your approval.") and button(tab) == []
    expect tab.texts(css(".blocked h3")) == ["Orange button", "Two-step welcome"]
    tab.visit("/calendar")
    expect tab.has_text(css("main"), "Grid") and tab.has_text(css("main"), "List")
  })
}

test "the button counts down, and goes when just one is ready" with scenarios, test_tabs {
  play(() => {
    tab = company_with_three_ready().eva.open_tab("/review")
    tab.click("Approve Grid")
    expect button(tab) == ["Approve all 2"]
    tab.click("Approve List")
    expect button(tab) == [] and tab.texts(css(".ready h3")) == ["Boleto for firms"]
  })
}

test "one that's withdrawn meanwhile is named until that's dismissed, and a new one isn't included"
    with scenarios, test_tabs {
  play(() => {
    team = company_with_three_ready()
    tab = press_approve_all(team.eva)
    decide(team.bruno, 13, :withdraw)
    _ = team.carla.send(Server.experiments.propose(big_search()))
    wait(each(0s, 5s))  // The queue behind the confirmation may or may not have caught up.
    expect tab.texts(css("dialog li")) == ["Grid", "List", "Boleto for firms"]
    tab.click("Approve them")
    expect stages(team.eva, [12, 13, 5]) == [:scheduled, :withdrawn, :scheduled]
    expect tab.texts(css(".ready h3")) == ["Big search"]
    wait(5m)
    expect toasts(tab)
      == ["Approved 2 experiments. “List” was left out. This experiment has been withdrawn."]
    tab.click("Dismiss")
    expect becomes_true(2s, () => toasts(tab) == [])
  })
}

test "those that someone else decides on meanwhile are named, and not counted"
    with scenarios, test_tabs {
  play(() => {
    (eva, admin) = (company_with_three_ready().eva, signed_in("admin"))
    tab = press_approve_all(eva)
    decide(admin, 12, :approve)
    decide(admin, 13, :send_back("Too broad."))
    expect becomes_true(5s, () => button(tab) == [])
    tab.click("Approve them")
    expect toasts(tab) == [
      "Approved 1 experiment. “Grid” was left out. It has already been approved. “List” was left out. It has been sent back to its owner.",
    ]
    expect later_entries(eva, 12) == [("Admin", :approved)]
    expect stages(eva, [13, 5]) == [:sent_back, :scheduled]
  })
}

test "if they've all gone meanwhile, nothing was approved" with scenarios, test_tabs {
  play(() => {
    tab = press_approve_all(company_with_three_ready().eva)
    _ = signed_in("admin").send(Server.reviews.approve_all(listed([12, 13, 5])))
    wait(5s)
    tab.click("Approve them")
    titles: List<Text> = ["Grid", "List", "Boleto for firms"]
    reasons = titles.map(it => "“{it}” was left out. It has already been approved.")
    expect toasts(tab) == ["Nothing was approved. {reasons.join(" ")}"]
  })
}

test "an analyst's own proposal is neither counted nor approved" with scenarios, test_tabs {
  play(() => {
    eva = company_with_three_ready().eva
    own = eva.send(Server.experiments.propose(big_search()))
    expect button(signed_in("admin").open_tab("/review")) == ["Approve all 4"]
    tab = press_approve_all(eva)
    tab.click("Approve them")
    expect toasts(tab) == ["Approved 3 experiments."] and shown(eva, own).stage is :waiting
  })
}

test "the confirmation warns that only the first of two rivals is approved"
    with scenarios, test_tabs {
  play(() => {
    tab = press_approve_all(company().eva)
    expect tab.texts(css("dialog .alert"))
      == ["If two of these clash with each other, only the first is approved."]
    tab.click("Approve them")
    expect toasts(tab) == [
      "Approved 2 experiments. “Two-step welcome” was left out. It clashes with “Guided tour”, which has been approved.",
    ]
    expect tab.texts(css(".blocked h3")) == ["Orange button", "Two-step welcome"]
  })
}

test "one that's edited meanwhile is left out under the title that was listed"
    with scenarios, test_tabs {
  play(() => {
    team = company_with_three_ready()
    tab = press_approve_all(team.eva)
    revise_to(team.ana, 12, layout("Tiles", "tiles", split((0, 9))))
    expect becomes_true(5s, () => tab.texts(css(".ready h3")).has("Tiles"))
    tab.click("Approve them")
    expect toasts(tab)
      == ["Approved 2 experiments. “Grid” was left out. It has changed since it was listed."]
    expect shown(team.eva, 12).stage is :waiting
  })
}

test "the confirmation points out what was added or edited while the queue was being read"
    with scenarios, test_tabs {
  play(() => {
    team = company_with_three_ready()
    tab = team.eva.open_tab("/review")
    revise_to(team.ana, 12, layout("Grid", "tiles", split((0, 9))))
    _ = team.carla.send(Server.experiments.propose(big_search()))
    wait(5s)
    tab.click("Approve all 4")
    expect tab.texts(css("dialog .alert"))
      == ["Added or edited since you opened this screen: “Grid”, “Big search”."]
    tab.click("Approve them")
    expect toasts(tab) == ["Approved 4 experiments."]
  })
}

test "the message is right if the reply is lost, or comes after they've left the screen"
    with scenarios, test_tabs {
  play(() => {
    eva = company_with_three_ready().eva
    tab = press_approve_all(eva)
    tab.set_network(each(:lost_reply(1), :late_request(3s)))
    tab.click("Approve them")
    tab.set_network(:ok)
    if each(false, true) { tab.click("Calendar") }
    expect becomes_true(20s, () => toasts(tab) == ["Approved 3 experiments."])
    wait(5s)
    expect later_entries(eva, 12) == [("Eva Rocha", :approved)]
  })
}

test "with a long list, a phone still shows the buttons to confirm and dismiss"
    with scenarios, test_tabs {
  set_time_limit(2m)
  play(() => {
    (ann, eva) = (invited("ann"), invited("eva", :analyst))
    for i in 0..120 {
      rival = layout("A rather long title for home layout number {i}", "{i}", split((0, 9)))
      _ = ann.send(Server.experiments.propose(rival))
    }

    tab = eva.open_tab("/review")
    tab.resize(390, 700)
    tab.click("Approve all 120")
    expect is_in_sight(tab, "Approve them", 700.0)
    tab.click("Approve them")
    wait(1s)
    expect tab.has_text(css(".toast"), "number 119” was left out.")
    expect is_in_sight(tab, css(".toast"), 700.0)
  })
}
