import test_tabs { BrowserTab, css }
import server/scenarios { move_clock, wait }
import ../share/samples { days, during, green_button, in_buckets, orange_button, split }
import ./experiments
import ./helpers/company { carlas_layout, company, layout }
import ./helpers/requests { approved, revise_to, shown, version }
import ./helpers/screens { caught_buckets, type_buckets, typed_buckets }
import ./helpers/users { invited }
import ./main { play }
import ./reviews

fn offered(tab: BrowserTab) -> List<Text> { tab.texts(css(".ways-out li")) }

test "an owner narrows their way out of two clashes, and can then be approved"
    with scenarios, test_tabs {
  play(() => {
    team = company()
    tab = team.bruno.open_tab("/experiments/2")
    blocked = "Leaves 1 clash, and it's still blocked."
    expect offered(tab) == [
      "Postpone to Apr 8 – Apr 21, 2027 Leaves no clashes.",
      "Narrow to Premium {blocked}",
      "Narrow to Sul {blocked}",
      "Narrow to accounts 91 days or older {blocked}",
      "Start later, on Mar 22, 2027 {blocked}",
      "Narrow to Plus {blocked}",
    ]
    for way in ["Narrow to Sul", "Narrow to Plus"] {
      tab.click(way)
      tab.click("Save the change")
    }

    expect offered(tab).is_empty() and tab.count(css(".clash")) == 0
    team.eva.send(Server.reviews.approve(version(2, revision: 3)))
  })
}

test "only the owner is offered a way out, and is told what it does to their approval"
    with scenarios, test_tabs {
  play(() => {
    team = company()
    expect offered(team.eva.open_tab("/experiments/1")).is_empty()
    tab = team.ana.open_tab("/experiments/1")
    keeps = "Leaves no clashes. It keeps its approval."
    expect offered(tab) == [
      "Narrow to Free {keeps}",
      "Narrow to Nordeste {keeps}",
      "Narrow to accounts 0 to 29 days old {keeps}",
      "End sooner, on Mar 14, 2027 {keeps}",
      "Postpone to Mar 29 – Apr 11, 2027 Leaves no clashes. It needs a new approval.",
    ]
    tab.click("End sooner, on Mar 14, 2027")
    tab.click("Save the change")
    expect shown(team.ana, 1).stage is :scheduled
  })
}

test "everyone reads that an approved experiment keeps its place, and its owner is asked for room"
    with scenarios, test_tabs {
  play(() => {
    team = company()
    for (member, is_owner) in [(team.ana, true), (team.bruno, false)] {
      tab = member.open_tab("/experiments/1")
      expect tab.is_visible(
        "This experiment keeps its place. The others can't be approved while they clash with it."
      )
      expect tab.is_visible("If you'd like to make room") == is_owner
    }
  })
}

test "an approved experiment is offered a later start until its first day"
    with scenarios, test_tabs {
  play(() => {
    ann = invited("ann")
    _ = approved(ann, during(orange_button(), days(2, 28)))
    _ = ann.send(Server.experiments.propose(green_button()))
    expect offered(ann.open_tab("/experiments/1"))
      .has("Start later, on Mar 22, 2027 Leaves no clashes. It keeps its approval.")
    move_clock(24h)
    expect not ann.open_tab("/experiments/1").is_visible("Start later, on Mar 22, 2027")
  })
}

test "a proposal that missed its start can be postponed to tomorrow" with scenarios, test_tabs {
  play(() => {
    tab = company().bruno.open_tab("/experiments/10")
    tab.click("Postpone to Mar 6 – Mar 20, 2027")
    tab.click("Save the change")
    expect tab.texts(css("hgroup .stage")) == ["In review"]
  })
}

test "a way out doesn't undo an edit that was made while it was being confirmed"
    with scenarios, test_tabs {
  play(() => {
    bruno = company().bruno
    tab = bruno.open_tab("/experiments/2")
    tab.click("Narrow to Sul")
    revise_to(bruno, 2, during(orange_button(), days(16, 28)))
    tab.click("Save the change")
    expect shown(bruno, 2).proposal == during(orange_button(), days(16, 28))
    expect tab.has_text(css("body"), "changed")
  })
}

test "a way out doesn't throw away an approval that came while it was being confirmed"
    with scenarios, test_tabs {
  play(() => {
    team = company()
    tab = team.carla.open_tab("/experiments/7")
    tab.click("Postpone to Apr 5 – Apr 19, 2027")
    team.eva.send(Server.reviews.approve(version(7)))
    tab.click("Save the change")
    expect shown(team.carla, 7).stage is :scheduled
    expect tab.has_text(css("body"), "changed")
  })
}

test "in the editor, a way out fills in the form and saves nothing" with scenarios, test_tabs {
  play(() => {
    bruno = company().bruno
    tab = bruno.open_tab("/experiments/2/edit")
    tab.click("Postpone to Apr 8 – Apr 21, 2027")
    expect tab.value("First day") == "2027-04-08" and tab.count(css(".clash")) == 0
    expect shown(bruno, 2).proposal == orange_button()
  })
}

test "a postponement may step around just the approved experiments" with scenarios, test_tabs {
  play(() => {
    ann = invited("ann")
    _ = approved(ann, during(green_button(), days(8, 10)))
    _ = ann.send(Server.experiments.propose(during(green_button(), days(11, 20))))
    _ = ann.send(Server.experiments.propose(during(orange_button(), days(9, 10))))
    expect offered(ann.open_tab("/experiments/3")).filter(it => it.starts_with("Postpone")) == [
      "Postpone to Mar 21 – Mar 22, 2027 Leaves no clashes.",
      "Postpone to Mar 11 – Mar 12, 2027 Leaves 1 clash, but nothing blocks it.",
    ]
  })
}

test "a proposal that has missed its start is only offered what has new dates"
    with scenarios, test_tabs {
  play(() => {
    bruno = company().bruno
    wait(10 * 24h)  // It's March 15, the orange button's first day.
    expect bruno.open_tab("/experiments/2").texts(css(".ways-out b"))
      == ["Postpone to Apr 8 – Apr 21, 2027", "Start later, on Mar 22, 2027"]
  })
}

// ## Buckets

test "two teams share an audience, once one has cut its buckets and the other narrowed its own"
    with scenarios, test_tabs {
  play(() => {
    team = company()
    revise_to(team.carla, 4, in_buckets(shown(team.carla, 4).proposal, split((0, 49))))
    tab = team.bruno.open_tab("/propose")
    tab.type("Title", "Card first")
    tab.type("Setting", "checkout.default_payment")
    tab.type("Trial value", "card")
    tab.type("Last day", "2027-03-14")
    type_buckets(tab, ["49", "74", "75", "99"])
    tab.click("Send for review")
    expect tab.texts(css(".clash h3")) == ["Blocked by Pix first"]
    expect caught_buckets(tab) == ["Bucket 49"]

    tab.click("Narrow to trial 50–74, control 75–99")
    tab.click("Save the change")
    team.eva.open_tab("/review").click("Approve Card first")
    card = shown(team.bruno, 12)
    expect card.stage is :scheduled and card.proposal.trial.period == days(8, 14)
    expect card.proposal.trial.buckets == split((50, 74), control: (75, 99))
  })
}

test "a trial that's wholly caught can move or be postponed" with scenarios, test_tabs {
  play(() => {
    tab = carlas_layout("cards", split((0, 9), control: (10, 19)))
    expect tab.texts(css(".clash h3")) == ["Blocked by Grid"]
    expect caught_buckets(tab) == ["Buckets 0–9"]
    expect offered(tab) == [
      "Move to trial 30–39, control 40–49 Leaves no clashes.",
      "Postpone to Mar 15 – Mar 21, 2027 Leaves no clashes.",
    ]

    tab.click("Edit")
    tab.click("Move to trial 30–39, control 40–49")
    expect typed_buckets(tab) == ["30", "39", "40", "49"] and tab.count(css(".clash")) == 0
  })
}

test "a narrowing of the buckets is ranked with the other ways out" with scenarios, test_tabs {
  play(() => {
    tab = carlas_layout("wide", split((10, 39), control: (0, 4)))
    expect offered(tab) == [
      "Move to trial 40–69, control 30–34 Leaves no clashes.",
      "Postpone to Mar 15 – Mar 21, 2027 Leaves no clashes.",
      "Narrow to trial 30–39, control 0–4 Leaves 1 clash, and it's still blocked.",
    ]
    tab.click("Narrow to trial 30–39, control 0–4")
    tab.click("Save the change")
    expect tab.texts(css(".clash h3")) == ["Blocked by Grid"]
  })
}

fn moves(tab: BrowserTab) -> List<Text> { offered(tab).filter(it => it.starts_with("Move")) }

test "a move steps around just the approved experiments only if it can't clear them all"
    with scenarios, test_tabs {
  play(() => {
    ann = invited("ann")
    (last_taken, expected) = each(
      (89, "Move to trial 90–99 Leaves no clashes."),
      (90, "Move to trial 10–19 Leaves 1 clash, but nothing blocks it."),
    )
    _ = approved(ann, layout("A", "a", split((0, 9))))
    _ = ann.send(Server.experiments.propose(layout("B", "b", split((11, last_taken)))))
    _ = ann.send(Server.experiments.propose(layout("C", "c", split((0, 9)))))
    expect moves(ann.open_tab("/experiments/3")) == [expected]
  })
}

test "a move that leaves as many clashes isn't offered" with scenarios, test_tabs {
  play(() => {
    ann = invited("ann")
    _ = ann.send(Server.experiments.propose(layout("A", "a", split((0, 99)))))
    _ = ann.send(Server.experiments.propose(layout("B", "b", split((50, 59)))))
    expect offered(ann.open_tab("/experiments/2"))
      == ["Postpone to Mar 15 – Mar 21, 2027 Leaves no clashes."]
  })
}

test "an approved experiment is offered a move until it's running, whatever its first day says"
    with scenarios, test_tabs {
  play(() => {
    ann = invited("ann")
    _ = approved(ann, during(layout("A", "a", split((0, 9))), days(2, 14)))
    _ = ann.send(Server.experiments.propose(layout("B", "b", split((5, 14)))))
    expect moves(ann.open_tab("/experiments/1"))
      == ["Move to trial 15–24 Leaves no clashes. It needs a new approval."]

    move_clock(24h)
    tab = ann.open_tab("/experiments/1/edit")
    expect moves(tab) == []
    expect offered(tab).has("Narrow to trial 0–4 Leaves no clashes. It keeps its approval.")
    tab.type("First day", "2027-03-08")
    expect moves(tab) == [] and not offered(tab).is_empty()
  })
}
